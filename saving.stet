// Turns a snapshot into bytes and back. Numbers are in LEB128 unless a size is given.
//
//   4 bytes   "NAMS"
//   1 byte    the version of the format and of the folding
//   number    the length limit
//   numbers   how many numbers are barred, and then each of them
//   table     the taken and reserved names: how many sections it has, the size in bytes of each, and
//             then the sections (core/stems.stet)
//   table     the same, for the reserved names alone
//   4 bytes   the CRC-32C of all the above, little-endian
//
// Versions 1 to 4 are still read. They folded names in other ways (core/upgrading.stet), and
// version 1's tables were a size and then one section, which could be empty.

part of names

import crc
import leb128

import ./core/repacking { Change }
import ./core/upgrading

const magic = "NAMS"
const version: u8 = 5
const checksum_size = 4

pub type LoadError = not_a_snapshot | unknown_version(u8) | damaged

LoadError is Shown {
  fn text(self) -> Text {
    match self {
      :not_a_snapshot => "this isn't a snapshot of names"
      :unknown_version(found) => "the snapshot has version {found}, and not 1 to {version}"
      :damaged => "the snapshot is damaged or incomplete"
    }
  }
}

// The same rules and names always give the same bytes, whatever order the names were added in.
pub fn Snapshot.to_bytes(self) -> List<u8> { bytes_of(@rules, @unavailable.table, @reserved.table) }

// Returns the bytes of a snapshot built from the names that are now taken and reserved.
pub fn OpenSnapshot.to_bytes(self) -> List<u8> {
  var unavailable = List<Change>(), reserved = List<Change>()
  for folded, status in @changed {
    (stem, ending) = endings.split(folded)
    unavailable.push(Change { stem, ending, is_held: is_in(status, :unavailable) })
    reserved.push(Change { stem, ending, is_held: is_in(status, :reserved) })
  }

  bytes_of(
    @base.rules,
    repacking.with_changes(@base.unavailable.table, unavailable, @surely_barred),
    repacking.with_changes(@base.reserved.table, reserved, @surely_barred),
  )
}

fn bytes_of(rules: Rules, unavailable: StemTable, reserved: StemTable) -> List<u8> {
  var out = header_of(rules)

  // With room for all of it, the large table is copied only once.
  out.reserve_exact(room_for(unavailable) + room_for(reserved) + checksum_size)

  put_table(edit out, unavailable)
  put_table(edit out, reserved)
  out.put_le32(crc.crc32c(0, out))
  out
}

fn header_of(rules: Rules) -> List<u8> {
  var out = concat([magic, [version]])
  leb128.put(edit out, u64(rules.max_length))
  leb128.put(edit out, u64(rules.barred.size))
  for number in rules.barred { leb128.put(edit out, u64(number)) }
  out
}

fn room_for(table: StemTable) -> Int {
  leb128.max_size * (table.section_ends.size + 1) + table.bytes.size
}

fn put_table(edit out: List<u8>, table: StemTable) {
  leb128.put(edit out, u64(table.section_ends.size))
  for section in 0..table.section_ends.size { leb128.put(edit out, u64(table.size_of(section))) }
  out.extend(table.bytes)
}

// Every entry is checked here, so a snapshot that loads is safe to search. The checksum catches
// accidents, and not someone who changes the names on purpose.
pub fn Snapshot.from_bytes(bytes: [u8]) -> Snapshot fails LoadError {
  after_magic = bytes.strip_prefix(magic) else fail :not_a_snapshot
  found = after_magic.first() else fail :damaged
  if not 1 <= found <= version { fail :unknown_version(found) }

  end = bytes.size - checksum_size
  if bytes.le32(end) != crc.crc32c(0, bytes[..end]) { fail :damaged }
  read_contents(bytes[..end], magic.size + 1, found) else fail :damaged
}

fn read_contents(bytes: [u8], start: Int, saved_version: u8) -> Snapshot? {
  var at = start
  var rules = Rules { max_length: try Size.of(try leb128.read(bytes, edit at)) }
  barred_count = try Size.of(try leb128.read(bytes, edit at))
  for _ in 0..barred_count {
    rules.barred.push(try BarredNumber.of(try leb128.read(bytes, edit at)))
  }

  unavailable = try read_table(bytes, edit at, saved_version, rules)
  reserved = try read_table(bytes, edit at, saved_version, rules)
  if at != bytes.size { return none }
  Snapshot.of(rules, unavailable, reserved)
}

fn read_table(bytes: [u8], edit at: Int, saved_version: u8, rules: Rules) -> StemTable? {
  claim if result is some(table) { has_sound_sets(table) }

  has_sections = saved_version > 1
  section_count = if not has_sections { 1 } else { try Size.of(try leb128.read(bytes, edit at)) }
  var section_ends = List<Size>(), size: Size = 0
  for _ in 0..section_count {
    size = try Size.of(size + (try Size.of(try leb128.read(bytes, edit at))))
    if size > 0 or has_sections { section_ends.push(size) }
  }

  table_bytes = try bytes.slice(at, at + size)
  at += size
  var table = try stems.load(table_bytes, section_ends, sets.are_valid)
  if saved_version <= 1 { table = try upgrading.from_version_1(table) }
  if saved_version < version {
    table = try upgrading.refold(table, SurelyBarred(rules.barred))
  }

  table
}
