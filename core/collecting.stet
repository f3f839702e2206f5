// Collects folded names in any order, and packs them into a table of stems and their endings.

import ./barred { Matcher }
import ./endings { Ending }
import ./runs { Run }
import ./sets
import ./stems { StemTable }

// The names lie end to end as records. Each has the stem, a zero byte (which no folded name has),
// the ending's count of digits, and its number in eight big-endian bytes. So sorting them as bytes
// sorts by stem, then by length of ending, and then by number.
pub type Collector { barred: Matcher, records: List<u8> = [], record_ends: List<Size> = [] }

const size_after_stem = 10

pub fn Collector.new(barred: [Int]) -> Collector {
  Collector { barred: Matcher.for_folded_names(barred) }
}

// A name with a barred ending is left out, since it's refused whether or not it's taken.
pub fn Collector.add(edit self, folded: [u8]) {
  (stem, ending) = endings.split(folded)
  if @barred.bars(ending) { return }
  @records.extend(stem)
  @records.extend([0, u8(ending.digits)])
  @records.put_be64(u64(ending.number))
  @record_ends.push(@records.size)
}

// The table also has the endings in any gap between two names that's wholly barred. Nobody can take
// those, so a stem that's otherwise full would be riddled with them, and a search would stop at
// each.
pub fn Collector.finish(take self) -> StemTable {
  var sorted = List.filled_by(@record_ends.size, i => {
    @records[(@record_ends.get(i - 1) else 0)..@record_ends[i]]
  })

  sorted.sort_by(record => record)

  var writer = stems.Writer(), value = List<u8>(), scratch = List<Run>(), start = 0
  var sections = List<stems.Section>()
  while start < sorted.size {
    stem = stem_of(sorted[start])
    if start > 0 and prefix_of(stem) != prefix_of(stem_of(sorted[start - 1])) {
      sections.push(replace(edit writer, stems.Writer()).finish())
    }

    var end = start
    while end < sorted.size and stem_of(sorted[end]) == stem {
      // The records are scattered now, so it pays to fetch them well ahead.
      if sorted.get(end + 16) is some(later) {
        later.prefetch(0)
        later.prefetch(later.size - 1)
      }

      end += 1
    }

    value.clear()
    put_sets(edit value, sorted[start..end], @barred, edit scratch)

    // allow(slow-guard): it only compares the stem with the one before it.
    writer.add(stem, value)
    start = end
  }

  sections.push(writer.finish())
  stems.join(sections)
}

// Stems are in the same section if they have the same first two bytes.
pub fn prefix_of(stem: [u8]) -> u16 { u16.wrap(stem.load_le64_padded()).swap_bytes() }

// Appends a set for each length of ending that one stem's sorted records have.
fn put_sets(edit out: List<u8>, records: [[u8]], barred: Matcher, edit scratch: List<Run>) {
  for at, record in records {
    Ending { digits, number } = ending_of(record)
    if edit scratch.last() is some(run)
        and barred.bars_all(digits, Run { first: run.last + 1, last: number - 1 }) {
      run.last = number
    } else {
      scratch.push(Run { first: number, last: number })
    }

    if at + 1 == records.size or ending_of(records[at + 1]).digits != digits {
      sets.put(edit out, digits, scratch)
      scratch.clear()
    }
  }
}

fn stem_of(record: [u8]) -> [u8] { record[..record.size - size_after_stem] }

fn ending_of(record: [u8]) -> Ending {
  at = record.size - size_after_stem
  Ending { digits: record[at + 1], number: Int(record.load_be64(at + 2)) }
}
