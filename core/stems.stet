// A sorted table of stems, with their shared beginnings removed, and some bytes for each.
//
// Each entry has:
//
//   1 byte    how many bytes it shares with the stem before it, in the high half, and how many more
//             it has, in the low half
//   LEB128    for each of those halves that's 15, in the same order, the amount to add to it
//   bytes     the part of the stem that isn't shared
//   LEB128    the size of its value
//   bytes     its value
//
// A table is made of sections, which can be written and checked on separate cores. Every 16th entry
// of a section begins a block and shares nothing, so a search can start there.

part proofs/stem_search, proofs/stems

import leb128
import parallel

import ./signatures { Stem }

const block_size = 16
const long_size = 15
const group_size = 32

pub type StemTable {
  pub readonly bytes: List<u8> = [],
  pub readonly section_ends: List<Size> = [],
  blocks: Blocks = Blocks {},
  // The key of each group of blocks, and then of each group of those, until few are left.
  levels: List<List<SortKey>> = [],
}
  claim are_in_order(@bytes, @blocks, 0, @bytes.size)
    and are_sections_of(@section_ends, @bytes, @bytes.size)
  claim are_levels_of(@levels, @blocks.keys)

// Whether an entry starts at this position.
pub spec fn StemTable.has_entry(self, at: Int) -> Bool { is_entry(@bytes, at) }

pub spec fn StemTable.stem_at(self, at: Int) -> [u8] { whole_stem(@bytes, at) }

pub spec fn StemTable.value_at(self, at: Int) -> [u8] { value_in(@bytes, at) }

pub spec fn StemTable.end_at(self, at: Int) -> Int { end_of(@bytes, at) }

// A stem's value, found by looking at every entry. It's empty if the stem isn't there.
pub spec fn StemTable.value_of(self, stem: [u8]) -> [u8] {
  opaque

  claim every at in 0..@bytes.size {
    if @has_entry(at) and @stem_at(at) == stem { result == @value_at(at) }
  } by {
    no_stem_is_there_twice(self)
  }

  claim result.size == 0 or any at in 0..@bytes.size { @has_entry(at) and @stem_at(at) == stem }

  found = range_list(0, @bytes.size).find_where(at => @has_entry(at) and @stem_at(at) == stem)
  if found is some(at) { @value_at(at) } else { [] }
}

// The section that has the byte at a position.
pub spec fn StemTable.section_over(self, at: Int) -> Int {
  claim if 0 <= at < @bytes.size {
    0 <= result < @section_ends.size and @section_start(result) <= at < @section_ends[result]
  }

  @section_ends.find_where(end => end > at) else 0
}

pub spec fn StemTable.section_start(self, section: Int) -> Int {
  @section_ends.get(section - 1) else 0
}

// Where each block starts, and its first stem's sort key. These are kept apart, so that a binary
// search only has to read the keys.
type Blocks { starts: List<Int> = [], keys: List<SortKey> = [] }

// A stem's first 16 bytes. Where two keys differ, they're in the same order as their stems.
type SortKey { high: u64, low: u64 }

type Entry { shared: Size, rest: [u8], rest_start: Int, value: [u8], end: Int }

// The stem that a run of entries has come to, with zeros after it.
type WholeStem { padded: List<u8> = [], size: Size = 0 }
  claim @size <= @padded.size

pub type Section { bytes: List<u8> = [] }

pub type Writer { section: Section = Section {}, previous: List<u8> = [], count: Size = 0 }

pub fn Writer.new() -> Writer { Writer {} }

pub fn Writer.add(edit self, stem: [u8], value: [u8]) {
  require @count == 0 or @previous.less(stem)

  shared = if @count % block_size == 0 { 0 } else { stem.common_prefix(@previous).size }
  put_entry(edit @section.bytes, shared, stem[shared..], value)
  @previous.truncate(shared)
  @previous.extend(stem[shared..])
  @count += 1
}

pub fn Writer.finish(take self) -> Section { take @section }

// Each section's stems have to come after those of the one before. Empty ones are left out. The
// table is checked as a saved one is, so a search never relies on how it was written.
pub fn join(take sections: List<Section>, is_valid_value: pure fn([u8]) -> Bool) -> StemTable {
  claim every at in 0..result.bytes.size {
    if result.has_entry(at) { is_valid_value(result.value_at(at)) }
  }

  var bytes = List<u8>(), section_ends = List<Size>()
  bytes.reserve_exact(sections.sum(section => section.bytes.size))
  for section in take sections {
    if section.bytes.is_empty() { continue }
    bytes.extend(section.bytes)
    section_ends.push(bytes.size)
  }

  load(bytes, section_ends, is_valid_value) else panic("a new table is valid")
}

// Returns the table that has these bytes, or none if they aren't whole entries in order, with
// values that pass the test.
pub fn load(
  take bytes: List<u8>,
  section_ends: [Size],
  is_valid_value: pure fn([u8]) -> Bool,
) -> StemTable? {
  claim if result is some(table) {
    table.bytes == bytes and table.section_ends == section_ends and every at in 0..bytes.size {
      if table.has_entry(at) { is_valid_value(table.value_at(at)) }
    }
  }

  if (section_ends.last() else 0) != bytes.size or not section_ends.is_sorted() { return none }
  checked = parallel.filled_by(section_ends.size, section => {
    check_section(bytes, start_of(section_ends, section), section_ends[section], is_valid_value)
  })

  var blocks = Blocks {}, previous = List<u8>()
  blocks.reserve(checked.sum(found => found?.blocks.keys.size else 0))
  for section, found in checked {
    spec done = section_ends.get(section - 1) else 0

    invariant done <= bytes.size
      and entry_over(bytes, done) == done
      and are_in_order(bytes, blocks, 0, done)
    invariant are_sections_of(section_ends[..section], bytes, done)
    invariant previous == stem_before(bytes, done)
    invariant every at in 0..done {
      if is_entry(bytes, at) { is_valid_value(value_in(bytes, at)) }
    }

    start = start_of(section_ends, section)
    prove identical(found, check_section(bytes, start, section_ends[section], is_valid_value))
    CheckedSection { blocks: more, last_stem } = try found
    if section > 0 and not previous.less(first_stem(bytes, start)) { return none }
    spec before = blocks
    blocks.extend(more)
    proof parts_join(bytes, before, more, blocks, start, section_ends[section])
    previous = last_stem
  }

  levels = levels_above(blocks.keys)
  StemTable { bytes, section_ends, blocks, levels }
}

type CheckedSection { blocks: Blocks, last_stem: List<u8> }

simd fn check_section(
  bytes: [u8],
  start: Size,
  end: Size,
  is_valid_value: pure fn([u8]) -> Bool,
) -> CheckedSection? {
  // Only the check of the section before this one can tell whether an entry ends at `start`.
  spec is_in_step = entry_over(bytes, start) == start

  claim if is_in_step and result is some(found) {
    start < end <= bytes.size
      and entry_over(bytes, end) == end
      and are_in_order(bytes, found.blocks, start, end)
      and found.last_stem == stem_before(bytes, end)
      and every at in start..end {
        if is_entry(bytes, at) { is_valid_value(value_in(bytes, at)) }
      }
  }

  if start >= end { return none }
  var blocks = Blocks {}, stem = WholeStem {}, at: Int = start, count = 0
  while at < end {
    invariant start <= at
      and count >= 0
      and (count == 0) == (at == start)
      and (count == 0 or at <= bytes.size)
    invariant if is_in_step {
      entry_over(bytes, at) == at
        and are_in_order(bytes, blocks, start, at)
        and (count == 0 or stem.bytes() == stem_before(bytes, at))
    }

    invariant if is_in_step {
      every done in start..at {
        if is_entry(bytes, done) { is_valid_value(value_in(bytes, done)) }
      }
    }

    entry = try entry_at(bytes, at)
    if count % block_size == 0 {
      if entry.shared > 0 or (count > 0 and not stem.bytes().less(entry.rest)) { return none }
      blocks.add(at, entry.rest)
    } else {
      // It has to differ at once, since a search would miss a stem that doesn't share all it could.
      if entry.shared > stem.size or entry.rest.is_empty() { return none }
      if (entry.shared < stem.size) & (entry.rest[0] <= stem.padded[entry.shared]) { return none }
    }

    if not is_valid_value(entry.value) { return none }
    proof if is_in_step { next_entry(bytes, at) }

    stem.move_to(entry, bytes)
    at = entry.end
    count += 1
  }

  if at != end { return none }
  CheckedSection { blocks, last_stem: copy stem.bytes() }
}

fn WholeStem.bytes(self) -> [u8] { @padded[..@size] }

// Nearly every copy here has a fixed size, so that it needn't branch on the entry's.
inline fn WholeStem.move_to(edit self, entry: Entry, bytes: [u8]) {
  proved require entry.shared <= @size and appears_at(bytes, entry.rest, entry.rest_start)
  claim @padded[..@size] == (old @padded)[..entry.shared] + entry.rest
  claim @padded.size >= @size + signatures.row_size
    and every at in @size..@size + signatures.row_size { @padded[at] == 0 }

  @size = entry.shared + entry.rest.size
  if @padded.size < @size + signatures.row_size { @padded.grow_to(@size + signatures.row_size, 0) }
  if entry.rest.size <= 32 and bytes.slice(entry.rest_start, entry.rest_start + 32) is some(row) {
    @padded[entry.shared..entry.shared + 32].copy_from(row)
  } else {
    @padded[entry.shared..@size].copy_from(entry.rest)
  }

  @padded[@size..@size + signatures.row_size].fill(0)
}

fn start_of(section_ends: [Size], section: Size) -> Size {
  if section == 0 { 0 } else { section_ends[section - 1] }
}

pub fn StemTable.size_of(self, section: Size) -> Int {
  @section_ends[section] - start_of(@section_ends, section)
}

// Calls visit with each stem and its value, in order.
pub inline fn StemTable.each_entry(self, visit: fn([u8], [u8])) {
  for section in 0..@section_ends.size {
    @each_in(section, (_, stem, value, _) => visit(stem.bytes, value))
  }
}

// Calls visit with each entry of a section: where it starts, its stem, its value and where it ends.
pub inline fn StemTable.each_in(self, section: Size, visit: fn(Int, Stem, [u8], Int)) {
  var stem = WholeStem {}, at: Int = start_of(@section_ends, section)
  end = @section_ends[section]
  while at < end {
    invariant @section_start(section) <= at <= end and entry_over(@bytes, at) == at
    invariant at == @section_start(section) or stem.bytes() == stem_before(@bytes, at)

    entry = entry_at(@bytes, at) else panic("a table's entries are whole")
    proof next_entry(@bytes, at)
    stem.move_to(entry, @bytes)
    prove @has_entry(at)
      and stem.bytes() == @stem_at(at)
      and entry.value == @value_at(at)
      and entry.end == @end_at(at)
    visit(at, Stem.of_row(stem.padded, stem.size), entry.value, entry.end)
    at = entry.end
  }
}

fn Blocks.reserve(edit self, count: Int) {
  @starts.reserve_exact(count)
  @keys.reserve_exact(count)
}

fn Blocks.add(edit self, start: Int, stem: [u8]) {
  @starts.push(start)
  @keys.push(sort_key(stem))
}

fn Blocks.extend(edit self, more: Blocks) {
  @starts.extend(more.starts)
  @keys.extend(more.keys)
}

// Returns a stem's value, without putting together any of the stems that it passes.
pub simd fn StemTable.get(self, stem: [u8]) -> [u8]? {
  from self
  claim every at in 0..@bytes.size {
    if @has_entry(at) and @stem_at(at) == stem { result == @value_at(at) }
  }

  claim if result is some(value) {
    any at in 0..@bytes.size {
      @has_entry(at) and @stem_at(at) == stem and value == @value_at(at)
    }
  }

  claim (result else []) == @value_of(stem)

  block = try @block_for(stem)
  end = if block + 1 < @blocks.starts.size { @blocks.starts[block + 1] } else { @bytes.size }
  @bytes.prefetch(@blocks.starts[block] + 64)
  @bytes.prefetch(@blocks.starts[block] + 128)

  // The entry before this one sorts below the stem, and has its first `matched` bytes.
  var at = @blocks.starts[block], matched = 0
  proof only_in_block(self, block, stem)
  while at < end {
    invariant @blocks.starts[block] <= at <= end
      and entry_over(@bytes, at) == at
      and are_below(self, at, stem)
    invariant if at == @blocks.starts[block] {
      matched == 0
    } else {
      part_at(stem_before(@bytes, at), stem, matched)
    }

    entry = entry_at(@bytes, at) else panic("a table's entries are whole")
    spec start = at
    spec whole = whole_stem(@bytes, at)
    proof next_entry(@bytes, at)
    proof later_stems_are_above(self, at)
    prove if at == @blocks.starts[block] {
      entry.shared == 0
    } else {
      part_at(stem_before(@bytes, at), whole, entry.shared)
    }

    prove whole.size == entry.shared + entry.rest.size and whole[entry.shared..] == entry.rest
    at = entry.end
    if entry.shared > matched {
      prove part_at(whole, stem, matched)
      continue
    }

    if entry.shared < matched {
      proof parting_orders(stem, whole, entry.shared)
      return none
    }

    wanted = stem[matched..]
    same = wanted.common_prefix(entry.rest).size
    proof less_past(stem, whole, matched + same)
    if same == wanted.size {
      prove if same == entry.rest.size { @has_entry(start) and @stem_at(start) == stem }
      return if same == entry.rest.size { entry.value } else { none }
    }

    if same < entry.rest.size and entry.rest[same] > wanted[same] { return none }
    matched += same
  }

  none
}

// Returns the only block that could have the stem, or none if there are no blocks.
inline fn StemTable.block_for(self, stem: [u8]) -> Size? {
  claim if result is some(block) {
    block < @blocks.starts.size and is_between(self, block, block + 1, stem)
  } else {
    @bytes.size == 0
  }

  key = sort_key(stem)
  if @blocks.keys.is_empty() { return none }

  var group = 0, blocks_each = group_size.pow(@levels.size)
  proof span_is_power(@levels.size)
  for level, keys in reverse @levels {
    invariant blocks_each == span_of(level)
      and 0 <= group
      and group * span_of(level + 1) < @blocks.keys.size
    invariant is_between(self, group * span_of(level + 1), (group + 1) * span_of(level + 1), stem)

    group = @search_group(keys, group, blocks_each, key, stem)
    blocks_each /= group_size
  }

  for k in 0..=group_size by 8 { @blocks.starts.prefetch(group * group_size + k) }
  @search_group(@blocks.keys, group, 1, key, stem)
}

// Returns the position of a group's last key that isn't after the stem, or else of its first. It
// fetches them all at once, and has no branch to mispredict.
inline fn StemTable.search_group(
  self,
  keys: [SortKey],
  group: Int,
  blocks_each: Int,
  key: SortKey,
  stem: [u8],
) -> Size {
  spec span = group_size * blocks_each

  proved require blocks_each >= 1
    and is_level_of(keys, @blocks.keys, blocks_each)
    and is_sort_key_of(key, stem)
  proved require 0 <= group
    and group * span < @blocks.keys.size
    and is_between(self, group * span, (group + 1) * span, stem)
  claim result * blocks_each < @blocks.keys.size
    and is_between(self, result * blocks_each, (result + 1) * blocks_each, stem)

  var position = group * group_size, left = min(keys.size - position, group_size)
  for k in 0..group_size by 4 { keys.prefetch(position + k) }
  while left > 1 {
    invariant 0 <= position and left >= 1 and position + left <= keys.size
    invariant is_between(self, position * blocks_each, (position + left) * blocks_each, stem)

    half = left / 2
    other = keys[position + half]
    spec middle = (position + half) * blocks_each
    prove 0 < middle < @blocks.keys.size and other == @blocks.keys[middle]
    proof keys_order_stems(other, whole_stem(@bytes, @blocks.starts[middle]), key, stem)
    var is_before = key.is_below(other)
    if key == other {
      is_before = stem.less(first_stem(@bytes, @blocks.starts[(position + half) * blocks_each]))
    }

    proof if is_before {
      later_blocks_start_after(self, middle, (position + left - half) * blocks_each, stem)
    }

    position += half * Int(not is_before)
    left -= half
  }

  position
}

fn levels_above(block_keys: [SortKey]) -> List<List<SortKey>> {
  claim are_levels_of(result, block_keys)

  var levels = List<List<SortKey>>(), blocks_each = group_size
  while blocks_each < block_keys.size {
    invariant blocks_each == span_of(levels.size + 1)

    count = block_keys.size.ceil_div(blocks_each)
    levels.push(List.filled_by(count, at => block_keys[at * blocks_each]))
    blocks_each *= group_size
  }

  levels
}

// Returns the stem of an entry that starts a block.
fn first_stem(bytes: [u8], start: Int) -> [u8] {
  (entry_at(bytes, start) else panic("a table's entries are whole")).rest
}

fn sort_key(stem: [u8]) -> SortKey {
  claim is_sort_key_of(result, stem)

  SortKey {
    high: stem.load_le64_padded().swap_bytes(),
    low: stem[min(stem.size, 8)..].load_le64_padded().swap_bytes(),
  }
}

fn SortKey.is_below(self, other: SortKey) -> Bool {
  (@high < other.high) | ((@high == other.high) & (@low < other.low))
}

fn put_entry(edit out: List<u8>, shared: Size, rest: [u8], value: [u8]) {
  out.push(u8(min(shared, long_size) * 16 + min(rest.size, long_size)))
  for size in [shared, rest.size] {
    if size >= long_size { leb128.put(edit out, u64(size - long_size)) }
  }

  out.extend(rest)
  leb128.put(edit out, u64(value.size))
  out.extend(value)
}

// Returns the entry at a position, or none if no whole entry is there.
inline fn entry_at(bytes: [u8], start: Int) -> Entry? {
  claim if result is some(entry) {
    0 <= start < entry.end - entry.value.size
      and entry.end <= bytes.size
      and appears_at(bytes, entry.rest, entry.rest_start)
      and entry.value == bytes[entry.end - entry.value.size..entry.end]
  }

  var at = start
  sizes = Int(try bytes.get(at))
  at += 1
  var shared = sizes / 16, rest_size = sizes % 16
  if shared == long_size { shared += try read_size(bytes, edit at) }
  if rest_size == long_size { rest_size += try read_size(bytes, edit at) }

  rest_start = at
  rest = try bytes.slice(at, at + rest_size)
  at += rest_size
  value_size = try read_size(bytes, edit at)
  value = try bytes.slice(at, at + value_size)
  Entry { shared: try Size.of(shared), rest, rest_start, value, end: at + value_size }
}

inline fn read_size(bytes: [u8], edit at: Int) -> Size? { Size.of(try leb128.read(bytes, edit at)) }
