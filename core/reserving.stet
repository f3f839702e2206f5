// The table of reserved names, behind a filter that rules out nearly every other name.

import ./endings { Ending, power_of_ten }
import ./filters { Filter, Mark }
import ./keys { Stem }
import ./sets
import ./stems { StemTable }

pub type ReservedNames { pub readonly table: StemTable, filter: Filter }

const bits_per_name = 32

pub fn ReservedNames.new(take table: StemTable) -> ReservedNames {
  var count = 0
  for section in 0..table.section_ends.size {
    table.each_in(section, (_, _, value, _) => {
      for set in sets.all_in(value) { count += min(set.size(), Size.largest() - count) }
    })
  }

  // Long runs hold more names than it's worth marking, and then every name passes the filter.
  if count > 8 * table.bytes.size {
    var filter = Filter(0)
    filter.fill(0)
    return ReservedNames { table, filter }
  }

  var filter = Filter(bits_per_name * count)
  for section in 0..table.section_ends.size {
    table.each_in(section, (_, stem, value, _) => {
      for set in sets.all_in(value) {
        for run in set.runs() {
          for number in run.first..=run.last {
            filter.add(mark_of(stem, Ending { digits: set.digits, number }))
          }
        }
      }
    })
  }

  ReservedNames { table, filter }
}

pub inline fn ReservedNames.has(self, stem: Stem, ending: Ending) -> Bool {
  @filter.may_have(mark_of(stem, ending)) and @search(stem.bytes, ending)
}

fn ReservedNames.search(self, stem: [u8], ending: Ending) -> Bool {
  @table.get(stem) is some(value) and sets.find(value, ending.digits).has(ending.number)
}

inline fn mark_of(stem: Stem, ending: Ending) -> Mark {
  stem.key.hash ^ (u64(power_of_ten(ending.digits) + ending.number) *% 0x9e37_79b9_7f4a_7c15)
}
