// What a table's bytes mean, and what's known of them once they've been checked.

part of stems

pub spec fn end_of(bytes: [u8], at: Int) -> Int {
  if entry_at(bytes, at) is some(entry) { entry.end } else { -1 }
}

spec fn shared_in(bytes: [u8], at: Int) -> Int {
  if entry_at(bytes, at) is some(entry) { entry.shared } else { -1 }
}

pub spec fn value_in(bytes: [u8], at: Int) -> [u8] {
  if entry_at(bytes, at) is some(entry) { entry.value } else { [] }
}

// Where the entry that has this byte starts.
pub spec fn entry_over(bytes: [u8], position: Int) -> Int {
  decreases max(position, 0)
  claim 0 <= result <= max(position, 0)

  if position <= 0 { return 0 }
  start = entry_over(bytes, position - 1)
  if position <= bytes.size and end_of(bytes, start) == position { position } else { start }
}

pub spec fn is_entry(bytes: [u8], at: Int) -> Bool {
  0 <= at < bytes.size and entry_over(bytes, at) == at
}

pub spec fn whole_stem(bytes: [u8], at: Int) -> [u8] {
  decreases max(at, 0)

  if not 0 <= at < bytes.size { return [] }
  entry = entry_at(bytes, at) else return []
  before = if at == 0 { [] } else { whole_stem(bytes, entry_over(bytes, at - 1)) }
  before[..min(entry.shared, before.size)] + entry.rest
}

spec fn stem_before(bytes: [u8], at: Int) -> [u8] {
  if at <= 0 { [] } else { whole_stem(bytes, entry_over(bytes, at - 1)) }
}

// Whether the first sorts before the second, and they have just this many bytes in common.
spec fn part_at(first: [u8], second: [u8], size: Int) -> Bool {
  0 <= size <= first.size
    and size < second.size
    and first[..size] == second[..size]
    and (size == first.size or first[size] < second[size])
}

spec fn is_in_order(bytes: [u8], block_starts: [Int], at: Int, first: Int) -> Bool {
  at < end_of(bytes, at)
    and if block_starts.has(at) {
      shared_in(bytes, at) == 0
        and (at == first or stem_before(bytes, at).less(whole_stem(bytes, at)))
    } else {
      part_at(stem_before(bytes, at), whole_stem(bytes, at), shared_in(bytes, at))
    }
}

// Whether the entries in a range are whole and in order, and these are their blocks.
spec fn are_in_order(bytes: [u8], blocks: Blocks, start: Int, end: Int) -> Bool {
  0 <= start
    and blocks.starts.size == blocks.keys.size
    and (start >= end or blocks.starts.first() == start)
    and (every b in 0..blocks.starts.size {
      start <= blocks.starts[b] < end
        and is_entry(bytes, blocks.starts[b])
        and is_sort_key_of(blocks.keys[b], whole_stem(bytes, blocks.starts[b]))
        and every earlier in 0..b { blocks.starts[earlier] < blocks.starts[b] }
    })
    and every at in start..end {
      if is_entry(bytes, at) { is_in_order(bytes, blocks.starts, at, start) }
    }
}

spec fn is_sort_key_of(key: SortKey, stem: [u8]) -> Bool {
  every k in 0..8 {
    byte_from_top(key.high, k) == (stem.get(k) else 0)
      and byte_from_top(key.low, k) == (stem.get(8 + k) else 0)
  }
}

spec fn byte_from_top(word: u64, k: Int) -> u8 {
  require 0 <= k < 8

  u8.wrap(word >> (56 - 8 * k))
}

spec fn are_sections_of(ends: [Size], bytes: [u8], end: Int) -> Bool {
  (ends.last() else 0) == end and every section in 0..ends.size {
    start = ends.get(section - 1) else 0
    start < ends[section] <= end <= bytes.size
      and entry_over(bytes, start) == start
      and entry_over(bytes, ends[section]) == ends[section]
      and shared_in(bytes, start) == 0
  }
}

// How many blocks each key of a level stands for. The blocks' own keys are level 0.
spec fn span_of(level: Int) -> Int {
  decreases max(level, 0)
  claim result >= 1

  if level <= 0 { 1 } else { group_size * span_of(level - 1) }
}

spec fn is_level_of(keys: [SortKey], block_keys: [SortKey], span: Int) -> Bool {
  keys.size * span >= block_keys.size
    and every at in 0..keys.size { block_keys.get(at * span) == keys[at] }
}

spec fn are_levels_of(levels: [List<SortKey>], block_keys: [SortKey]) -> Bool {
  span_of(levels.size + 1) >= block_keys.size
    and every level in 0..levels.size { is_level_of(levels[level], block_keys, span_of(level + 1)) }
}

// The next entry starts where this one ends.
proof fn next_entry(bytes: [u8], at: Int) {
  spec end = end_of(bytes, at)

  require entry_over(bytes, at) == at, at < end

  claim every position in at..end { entry_over(bytes, position) == at }
  claim entry_over(bytes, end) == end and stem_before(bytes, end) == whole_stem(bytes, at)
}

proof fn parts_join(
  bytes: [u8],
  first: Blocks,
  second: Blocks,
  both: Blocks,
  middle: Int,
  end: Int,
) {
  require middle < end,
    are_in_order(bytes, first, 0, middle),
    are_in_order(bytes, second, middle, end)
  require both.starts == first.starts + second.starts, both.keys == first.keys + second.keys
  require middle == 0 or stem_before(bytes, middle).less(whole_stem(bytes, middle))
  claim are_in_order(bytes, both, 0, end)
}
