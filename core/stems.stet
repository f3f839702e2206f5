// A sorted table of stems, with their shared beginnings removed, and some bytes for each.
//
// Each entry has:
//
//   1 byte    how many bytes it shares with the stem before it, in the high half, and how many more
//             it has, in the low half
//   LEB128    for each of those halves that's 15, in the same order, the amount to add to it
//   bytes     the part of the stem that isn't shared
//   LEB128    the size of its value
//   bytes     its value
//
// A table is made of sections, which can be written and checked on separate cores. Every 16th entry
// of a section begins a block and shares nothing, so a search can start there.

import leb128
import parallel

import ./keys { Stem }

const block_size = 16
const long_size = 15
const group_size = 32

pub type StemTable {
  pub readonly bytes: List<u8> = [],
  pub readonly section_ends: List<Size> = [],
  blocks: Blocks = Blocks {},
  // The key of each group of blocks, and then of each group of those, until few are left.
  levels: List<List<SortKey>> = [],
}

// Where each block starts, and its first stem's sort key. These are kept apart, so that a binary
// search only has to read the keys.
type Blocks { starts: List<Int> = [], keys: List<SortKey> = [] }

// A stem's first 16 bytes. Where two keys differ, they're in the same order as their stems.
type SortKey { high: u64, low: u64 }

type Entry { shared: Size, rest: [u8], rest_start: Int, value: [u8] }

// The stem that a run of entries has come to, with zeros after it.
type WholeStem { padded: List<u8> = [], size: Size = 0 }

pub type Section { bytes: List<u8> = [], blocks: Blocks = Blocks {} }

pub type Writer { section: Section = Section {}, previous: List<u8> = [], count: Size = 0 }

pub fn Writer.new() -> Writer { Writer {} }

pub fn Writer.add(edit self, stem: [u8], value: [u8]) {
  require @count == 0 or @previous.less(stem)

  var shared = 0
  if @count % block_size == 0 {
    @section.blocks.add(@section.bytes.size, stem)
  } else {
    shared = stem.common_prefix(@previous).size
  }

  put_entry(edit @section.bytes, shared, stem[shared..], value)
  @previous.truncate(shared)
  @previous.extend(stem[shared..])
  @count += 1
}

pub fn Writer.finish(take self) -> Section { take @section }

// Each section's stems have to come after those of the one before. Empty ones are left out.
pub fn join(take sections: List<Section>) -> StemTable {
  var table = StemTable {}
  table.bytes.reserve_exact(sections.sum(section => section.bytes.size))
  table.blocks.reserve(sections.sum(section => section.blocks.keys.size))
  for section in take sections {
    if section.bytes.is_empty() { continue }
    table.blocks.extend(section.blocks, offset: table.bytes.size)
    table.bytes.extend(section.bytes)
    table.section_ends.push(table.bytes.size)
  }

  table.levels = levels_above(table.blocks.keys)
  table
}

// Returns the table that has these bytes, or none if they aren't whole entries in order, with
// values that pass the test.
pub fn load(
  bytes: [u8],
  section_ends: [Size],
  is_valid_value: pure fn([u8]) -> Bool,
) -> StemTable? {
  if (section_ends.last() else 0) != bytes.size or not section_ends.is_sorted() { return none }
  checked = parallel.filled_by(section_ends.size, section => {
    check_section(bytes[start_of(section_ends, section)..section_ends[section]], is_valid_value)
  })

  var table = StemTable { bytes, section_ends }, previous = List<u8>()
  table.blocks.reserve(checked.sum(found => found?.blocks.keys.size else 0))
  for section, found in checked {
    CheckedSection { blocks, last_stem } = try found
    first_block = table.blocks.keys.size
    table.blocks.extend(blocks, offset: start_of(section_ends, section))
    if section > 0 and not previous.less(table.first_stem(first_block)) { return none }
    previous = last_stem
  }

  table.levels = levels_above(table.blocks.keys)
  table
}

type CheckedSection { blocks: Blocks, last_stem: List<u8> }

simd fn check_section(bytes: [u8], is_valid_value: pure fn([u8]) -> Bool) -> CheckedSection? {
  if bytes.is_empty() { return none }
  var blocks = Blocks {}, stem = WholeStem {}, at = 0, count = 0
  while at < bytes.size {
    start = at
    entry = try read_entry(bytes, edit at)
    if count % block_size == 0 {
      if entry.shared > 0 or (count > 0 and not stem.bytes().less(entry.rest)) { return none }
      blocks.add(start, entry.rest)
    } else {
      // It has to differ at once, since a search would miss a stem that doesn't share all it could.
      if entry.shared > stem.size or entry.rest.is_empty() { return none }
      if (entry.shared < stem.size) & (entry.rest[0] <= stem.padded[entry.shared]) { return none }
    }

    if not is_valid_value(entry.value) { return none }
    stem.move_to(entry, bytes)
    count += 1
  }

  CheckedSection { blocks, last_stem: copy stem.bytes() }
}

fn WholeStem.bytes(self) -> [u8] { @padded[..@size] }

// Nearly every copy here has a fixed size, so that it needn't branch on the entry's.
inline fn WholeStem.move_to(edit self, entry: Entry, bytes: [u8]) {
  @size = entry.shared + entry.rest.size
  if @padded.size < @size + keys.row_size { @padded.grow_to(@size + keys.row_size, 0) }
  if entry.rest.size <= 32 and bytes.slice(entry.rest_start, entry.rest_start + 32) is some(row) {
    @padded[entry.shared..entry.shared + 32].copy_from(row)
  } else {
    @padded[entry.shared..@size].copy_from(entry.rest)
  }

  @padded[@size..@size + keys.row_size].fill(0)
}

fn start_of(section_ends: [Size], section: Size) -> Size {
  if section == 0 { 0 } else { section_ends[section - 1] }
}

pub fn StemTable.size_of(self, section: Size) -> Int {
  @section_ends[section] - start_of(@section_ends, section)
}

// Calls visit with each stem of a section, its value, and where that ends in the table's bytes.
pub inline fn StemTable.each_in(self, section: Size, visit: fn(Stem, [u8], Int)) {
  var stem = WholeStem {}, at: Int = start_of(@section_ends, section)
  while at < @section_ends[section] {
    entry = read_entry(@bytes, edit at) else panic("a table's entries are whole")
    stem.move_to(entry, @bytes)
    visit(Stem.of_row(stem.padded, stem.size), entry.value, at)
  }
}

fn Blocks.reserve(edit self, count: Int) {
  @starts.reserve_exact(count)
  @keys.reserve_exact(count)
}

fn Blocks.add(edit self, start: Int, stem: [u8]) {
  @starts.push(start)
  @keys.push(sort_key(stem))
}

fn Blocks.extend(edit self, more: Blocks, offset: Size) {
  for start in more.starts { @starts.push(offset + start) }
  @keys.extend(more.keys)
}

// Returns a stem's value, without putting together any of the stems that it passes.
pub simd fn StemTable.get(self, stem: [u8]) -> [u8]? {
  from self

  block = try @block_for(stem)
  end = if block + 1 < @blocks.starts.size { @blocks.starts[block + 1] } else { @bytes.size }
  @bytes.prefetch(@blocks.starts[block] + 64)
  @bytes.prefetch(@blocks.starts[block] + 128)

  // The entry before this one sorts below the stem, and has its first `matched` bytes.
  var at = @blocks.starts[block], matched = 0
  while at < end {
    entry = read_entry(@bytes, edit at) else panic("a table's entries are whole")
    if entry.shared > matched { continue }
    if entry.shared < matched { return none }

    wanted = stem[matched..]
    same = wanted.common_prefix(entry.rest).size
    if same == wanted.size {
      return if same == entry.rest.size { entry.value } else { none }
    }

    if same < entry.rest.size and entry.rest[same] > wanted[same] { return none }
    matched += same
  }

  none
}

// Returns the only block that could have the stem, or none if there are no blocks.
inline fn StemTable.block_for(self, stem: [u8]) -> Size? {
  key = sort_key(stem)
  if @blocks.keys.is_empty() { return none }

  var group = 0, blocks_each = group_size.pow(@levels.size)
  for keys in reverse @levels {
    group = @search_group(keys, group, blocks_each, key, stem)
    blocks_each /= group_size
  }

  for k in 0..=group_size by 8 { @blocks.starts.prefetch(group * group_size + k) }
  @search_group(@blocks.keys, group, 1, key, stem)
}

// Returns the position of a group's last key that isn't after the stem, or else of its first. It
// fetches them all at once, and has no branch to mispredict.
inline fn StemTable.search_group(
  self,
  keys: [SortKey],
  group: Int,
  blocks_each: Int,
  key: SortKey,
  stem: [u8],
) -> Size {
  var position = group * group_size, left = min(keys.size - position, group_size)
  for k in 0..group_size by 4 { keys.prefetch(position + k) }
  while left > 1 {
    half = left / 2
    other = keys[position + half]
    var is_before = key.is_below(other)
    if key == other {
      is_before = stem.less(@first_stem((position + half) * blocks_each))
    }

    position += half * Int(not is_before)
    left -= half
  }

  position
}

fn levels_above(block_keys: [SortKey]) -> List<List<SortKey>> {
  var levels = List<List<SortKey>>(), blocks_each = group_size
  while blocks_each < block_keys.size {
    count = block_keys.size.ceil_div(blocks_each)
    levels.push(List.filled_by(count, at => block_keys[at * blocks_each]))
    blocks_each *= group_size
  }

  levels
}

fn StemTable.first_stem(self, block: Size) -> [u8] {
  var at = @blocks.starts[block]
  (read_entry(@bytes, edit at) else panic("a table's entries are whole")).rest
}

fn sort_key(stem: [u8]) -> SortKey {
  SortKey {
    high: stem.load_le64_padded().swap_bytes(),
    low: stem[min(stem.size, 8)..].load_le64_padded().swap_bytes(),
  }
}

fn SortKey.is_below(self, other: SortKey) -> Bool {
  (@high < other.high) | ((@high == other.high) & (@low < other.low))
}

fn put_entry(edit out: List<u8>, shared: Size, rest: [u8], value: [u8]) {
  out.push(u8(min(shared, long_size) * 16 + min(rest.size, long_size)))
  for size in [shared, rest.size] {
    if size >= long_size { leb128.put(edit out, u64(size - long_size)) }
  }

  out.extend(rest)
  leb128.put(edit out, u64(value.size))
  out.extend(value)
}

// Reads the entry at a position, and moves past it. Returns none if no whole entry is there.
inline fn read_entry(bytes: [u8], edit at: Int) -> Entry? {
  sizes = Int(try bytes.get(at))
  at += 1
  var shared = sizes / 16, rest_size = sizes % 16
  if shared == long_size { shared += try read_size(bytes, edit at) }
  if rest_size == long_size { rest_size += try read_size(bytes, edit at) }

  rest_start = at
  rest = try bytes.slice(at, at + rest_size)
  at += rest_size
  value_size = try read_size(bytes, edit at)
  value = try bytes.slice(at, at + value_size)
  at += value_size
  Entry { shared: try Size.of(shared), rest, rest_start, value }
}

inline fn read_size(bytes: [u8], edit at: Int) -> Size? { Size.of(try leb128.read(bytes, edit at)) }
