// The table of reserved names, behind a filter that rules out nearly every other name.

import ./contents { has_name, has_sound_sets }
import ./endings { DigitCount, Ending, Number, code_of, max_digits }
import ./filters { Filter, Token }
import ./signatures { Stem, signature_for }
import ./sets { EndingSet }
import ./stems { StemTable }

pub type ReservedNames { pub readonly table: StemTable, filter: Filter }
  // The filter never hides a name that's in the table.
  claim has_sound_sets(@table) and admits_entries(@filter, @table, @table.bytes.size)

spec fn admits_entries(filter: Filter, table: StemTable, end: Int) -> Bool {
  every at in 0..end {
    if table.has_entry(at) {
      admits_sets(filter, signature_for(table.stem_at(at)).hash, table.value_at(at), max_digits + 1)
    }
  }
}

spec fn admits_sets(filter: Filter, hash: u64, value: [u8], end: Int) -> Bool {
  every digits: DigitCount {
    if digits < end { admits_numbers(filter, hash, value, digits, pow10(digits)) }
  }
}

spec fn admits_numbers(
  filter: Filter,
  hash: u64,
  value: [u8],
  digits: DigitCount,
  end: Int,
) -> Bool {
  every number: Number {
    if number < end and sets.have(value, digits, number) {
      filter.has(token_of(hash, digits, number))
    }
  }
}

const bits_per_name = 32

pub fn ReservedNames.new(take table: StemTable) -> ReservedNames {
  proved require has_sound_sets(table)
  claim result.table == table

  var count = 0
  table.each_entry((_, value) => {
    for set in sets.all_in(value) { count += min(set.size(), Size.largest() - count) }
  })

  // Long runs hold more names than it's worth adding, and then every name passes the filter.
  if count > 8 * table.bytes.size { return ReservedNames { table, filter: Filter.full() } }

  var filter = Filter(bits_per_name * count)
  for section in 0..table.section_ends.size {
    invariant admits_entries(filter, table, table.section_start(section))

    table.each_in(section, (at, stem, value, _) => {
      invariant admits_entries(filter, table, at)

      add_sets(edit filter, stem.signature.hash, value)
    })
  }

  ReservedNames { table, filter }
}

fn add_sets(edit filter: Filter, hash: u64, value: [u8]) {
  claim filter.keeps(old filter)
  claim if sets.are_sound(value) { admits_sets(filter, hash, value, max_digits + 1) }

  for set in sets.all_in(value) {
    invariant if sets.are_sound(value) { admits_sets(filter, hash, value, _rest.min_digits) }

    add_set(edit filter, hash, set)
  }
}

fn add_set(edit filter: Filter, hash: u64, set: EndingSet) {
  claim filter.keeps(old filter)
  claim if set.is_sound() { admits_set(filter, hash, set, pow10(set.digits)) }

  for run in set.runs() {
    invariant if set.is_sound() { admits_set(filter, hash, set, _rest.done) }

    for number in run.first..run.last + 1 {
      invariant if set.is_sound() { admits_set(filter, hash, set, number) }

      filter.add(token_of(hash, set.digits, number))
    }
  }
}

spec fn admits_set(filter: Filter, hash: u64, set: EndingSet, end: Int) -> Bool {
  every number: Number {
    if number < end and set.contains(number) { filter.has(token_of(hash, set.digits, number)) }
  }
}

pub inline fn ReservedNames.has(self, stem: Stem, ending: Ending) -> Bool {
  claim if ending.fits() {
    result == has_name(@table, stem.bytes, ending.digits, ending.number)
  }

  @filter.may_have(token_of(stem.signature.hash, ending.digits, ending.number))
    and @search(stem.bytes, ending)
}

fn ReservedNames.search(self, stem: [u8], ending: Ending) -> Bool {
  claim result == has_name(@table, stem, ending.digits, ending.number)

  @table.get(stem) is some(value) and sets.find(value, ending.digits).has(ending.number)
}

inline fn token_of(hash: u64, digits: DigitCount, number: Number) -> Token {
  hash ^ (u64(code_of(digits, number)) *% 0x9e37_79b9_7f4a_7c15)
}
