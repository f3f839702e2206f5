// Runs of consecutive numbers, which are what a set is built from.

pub data Run { first: Int, last: Int }

// Adds a number that's no lower than any before it.
pub fn add(edit runs: List<Run>, number: Int) {
  if edit runs.last() is some(run) and number <= run.last + 1 {
    run.last = number
  } else {
    runs.push(Run { first: number, last: number })
  }
}
