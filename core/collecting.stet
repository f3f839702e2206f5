// Collects folded names in any order, and packs them into a table of stems and their endings.

import ./barred { Matcher }
import ./endings { Ending, power_of_ten }
import ./runs { Run }
import ./sets
import ./stems { StemTable }

// Each stem is kept once, and its id is its position in the map.
pub type Collector { barred: Matcher, stem_ids: Map<List<u8>, Int> = Map(), names: List<Name> = [] }

type Name { stem_id: Int, code: Int }

pub fn Collector.new(barred: [Int]) -> Collector {
  Collector { barred: Matcher.for_folded_names(barred) }
}

// A name with a barred ending is left out, since it's refused whether or not it's taken.
pub fn Collector.add(edit self, folded: [u8]) {
  (stem, ending) = endings.split(folded)
  if @barred.bars(ending) { return }
  next_id = @stem_ids.size
  @names.push(Name { stem_id: @stem_ids.get_or_insert(stem, next_id), code: to_code(ending) })
}

// The table also has the endings in any gap between two names that's wholly barred. Nobody can take
// those, so a stem that's otherwise full would be riddled with them, and a search would stop at
// each.
pub fn Collector.finish(take self) -> StemTable {
  var (codes, starts) = group_by_stem(take @names, @stem_ids.size)
  var sorted = @stem_ids.map((stem, id) => (stem[..], id))
  sorted.sort_by(((stem, _)) => stem)

  var writer = stems.Writer(), value = List<u8>(), scratch = List<Run>()
  for (stem, id) in sorted {
    edit own_codes = codes[starts[id]..starts[id + 1]]
    own_codes.sort()
    value.clear()
    put_sets(edit value, own_codes, @barred, edit scratch)

    // allow(slow-guard): it only compares the stem with the one before it.
    writer.add(stem, value)
  }

  writer.finish()
}

// A counting sort. Each stem's codes lie between its start and the next stem's.
fn group_by_stem(take names: List<Name>, stem_count: Size) -> (List<Int>, List<Int>) {
  var starts = List.filled(stem_count + 1, 0), codes = List.filled(names.size, 0)
  for name in names { starts[name.stem_id] += 1 }
  for id in 0..stem_count { starts[id + 1] += starts[id] }
  for name in names {
    starts[name.stem_id] -= 1
    codes[starts[name.stem_id]] = name.code
  }

  (codes, starts)
}

// Appends a set for each length of ending that the sorted codes have.
fn put_sets(edit out: List<u8>, codes: [Int], barred: Matcher, edit scratch: List<Run>) {
  var at = 0
  while at < codes.size {
    digits = u64(codes[at]).ilog10()
    base = power_of_ten(digits)
    scratch.clear()
    while at < codes.size and codes[at] < 2 * base {
      number = codes[at] - base
      if edit scratch.last() is some(run)
          and barred.bars_all(digits, Run { first: run.last + 1, last: number - 1 }) {
        run.last = number
      } else {
        scratch.push(Run { first: number, last: number })
      }

      at += 1
    }

    sets.put(edit out, digits, scratch)
  }
}

// A code is the ending with a 1 in front, so codes sort by length and then by number.
fn to_code(ending: Ending) -> Int { power_of_ten(ending.digits) + ending.number }
