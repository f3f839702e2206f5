import random

fn crowd_of(runs: [Run], barred: [Int]) -> Crowd {
  var bytes = List<u8>()
  sets.put(edit bytes, 4, runs)
  Crowd(bytes, 4, Matcher(barred))
}

test "narrow gaps are listed, barred ones are left out and wide ones have their edges" {
  runs = [
    Run { first: 1000, last: 1067 },
    Run { first: 1071, last: 6899 },
    Run { first: 7000, last: 9998 },
  ]

  crowd = crowd_of(runs, [69])
  expect crowd.items[margin..crowd.items.size - margin] == [1, 1999, 2 * 1068, 2 * 1070, 2 * 9999]
  expect crowd.position_of(each(0, 500, 999)) is none
  expect crowd.position_of(each(1000, 1068)) == margin + 2
}

test "a number between two wide gaps has a position, though nothing is listed there" {
  crowd = crowd_of([Run { first: 1000, last: 1068 }, Run { first: 1070, last: 8999 }], [69])
  expect crowd.position_of(each(1000, 1069, 8999)) == margin + 2
  expect crowd.position_of(each(999, 9000, 9500, 9999)) is none
}

test "a position has the closest free ending on each side, or an edge before it" (seed: u64) {
  var rng = random.new(seed), runs = List<Run>(), first = rng.below(30)
  while first < 10_000 {
    last = min(first + 40 + rng.below(400), 9999)
    runs.push(Run { first, last })
    first = last + 2 + rng.below([1, 12, 200][rng.below(3)])
  }

  barred = List.filled_by(rng.below(4), _ => rng.below(120))
  (crowd, matcher) = (crowd_of(runs, barred), Matcher(barred))
  free = List.filled_by(10_000, number => number).filter(number => {
    not matcher.bars(Ending { digits: 4, number })
      and not runs.any(run => run.first <= number <= run.last)
  })

  for number in 0..10_000 {
    position = crowd.position_of(number) else continue
    (below, above) = (crowd.items[position - 1], crowd.items[position])
    next = free.partition_point(other => other < number)
    (free_below, free_above) = (free.get(next - 1) else -1, free.get(next) else 10_000)
    expect below >> 1 < number <= above >> 1
    expect if below & 1 == 0 { below / 2 == free_below } else { below >> 1 >= free_below }
    expect if above & 1 == 0 { above / 2 == free_above } else { above >> 1 <= free_above }
  }
}
