// Why a search of a table finds a stem wherever it is.

part of stems

// Whether a block starts after the stem. The first never does, and those past the last all do.
spec fn starts_after(table: StemTable, block: Int, stem: [u8]) -> Bool {
  block > 0
    and (block >= table.blocks.starts.size
      or stem.less(whole_stem(table.bytes, table.blocks.starts[block])))
}

spec fn is_between(table: StemTable, first: Int, end: Int, stem: [u8]) -> Bool {
  not starts_after(table, first, stem) and starts_after(table, end, stem)
}

spec fn are_below(table: StemTable, end: Int, stem: [u8]) -> Bool {
  every at in 0..end {
    if is_entry(table.bytes, at) { whole_stem(table.bytes, at).less(stem) }
  }
}

proof fn parting_orders(first: [u8], second: [u8], size: Int) {
  require part_at(first, second, size)
  claim first.less(second)
}

proof fn no_entry_is_inside(bytes: [u8], position: Int) {
  require position >= 0
  decreases position
  claim entry_over(bytes, entry_over(bytes, position)) == entry_over(bytes, position)
  claim every at in entry_over(bytes, position) + 1..position + 1 { entry_over(bytes, at) != at }

  if position > 0 { no_entry_is_inside(bytes, position - 1) }
}

pub proof fn stems_rise(table: StemTable, earlier: Int, later: Int) {
  require table.has_entry(earlier), table.has_entry(later), earlier < later
  decreases later
  claim table.stem_at(earlier).less(table.stem_at(later))

  previous = entry_over(table.bytes, later - 1)
  no_entry_is_inside(table.bytes, later - 1)
  prove is_in_order(table.bytes, table.blocks.starts, later, 0)
  if not table.blocks.starts.has(later) {
    parting_orders(table.stem_at(previous), table.stem_at(later), shared_in(table.bytes, later))
  }

  if earlier < previous { stems_rise(table, earlier, previous) }
}

proof fn no_stem_is_there_twice(table: StemTable) {
  claim every later in 0..table.bytes.size {
    every at in 0..later {
      if table.has_entry(at) and table.has_entry(later) {
        table.stem_at(at) != table.stem_at(later)
      }
    }
  } by {
    stems_rise(table, at, later)
  }
}

proof fn later_stems_are_above(table: StemTable, at: Int) {
  require table.has_entry(at)
  claim every later in at + 1..table.bytes.size {
    if table.has_entry(later) { table.stem_at(at).less(table.stem_at(later)) }
  } by {
    stems_rise(table, at, later)
  }
}

proof fn later_blocks_start_after(table: StemTable, block: Int, later: Int, stem: [u8]) {
  require starts_after(table, block, stem), block <= later
  claim starts_after(table, later, stem)

  if block < later < table.blocks.starts.size {
    stems_rise(table, table.blocks.starts[block], table.blocks.starts[later])
  }
}

proof fn only_in_block(table: StemTable, block: Int, stem: [u8]) {
  spec end = table.blocks.starts.get(block + 1) else table.bytes.size

  require 0 <= block < table.blocks.starts.size, is_between(table, block, block + 1, stem)

  claim are_below(table, table.blocks.starts[block], stem)
  claim every at in end..table.bytes.size {
    if table.has_entry(at) { stem.less(table.stem_at(at)) }
  }

  prove every at in 0..table.blocks.starts[block] {
    if table.has_entry(at) { table.stem_at(at).less(stem) }
  } by {
    stems_rise(table, at, table.blocks.starts[block])
  }
}

proof fn span_is_power(level: Int) {
  require level >= 0
  claim span_of(level) == Int(group_size).power(level)
}

// Where two keys differ, they're in the same order as their stems.
proof fn keys_order_stems(key: SortKey, stem: [u8], other: SortKey, other_stem: [u8]) {
  require is_sort_key_of(key, stem),
    is_sort_key_of(other, other_stem),
    stem.size <= 1 << 48,
    other_stem.size <= 1 << 48
  claim if key.is_below(other) { stem.less(other_stem) }

  same = stem.common_prefix(other_stem).size
  less_past(stem, other_stem, same)
}
