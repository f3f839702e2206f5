// Folds and splits a plain name all at once, with vector code. Nearly every name is plain: it has
// up to 32 bytes of visible ASCII, no pair of letters that would join, and up to 8 digits in its
// ending. So it folds byte for byte.

import masks

import ./endings { Ending }
import ./words { byte_masks }

pub const max_size = 32
const max_digits = 8

pub type StemSize = Int where 0 <= it <= max_size

type PlainDigits = Int where 0 <= it <= max_digits

pub data PlainName {
  // The name as it was typed, and then bytes that mean nothing.
  typed: [u8; max_size],
  // The folded stem, and then zeros.
  stem: [u8; max_size],
  stem_size: StemSize,
  ending: Ending,
  // The ending's two parts. The last is as much as was written with digits and not with letters.
  letters: Ending,
  written: Ending,
  // Whether any digit was written before that.
  has_other_digits: Bool,
}

// Returns none if the name isn't plain. Call it from a `simd fn`.
pub inline fn read(name: [u8]) -> PlainName? {
  if not 1 <= name.size <= max_size { return none }
  typed = load_row(name)
  var folded = [u8(0); max_size]
  for k in 0..max_size {
    byte = typed[k] | (if typed[k] -% 'A' < 26 { u8(0x20) } else { 0 })
    is_one = (byte == 'i') | (byte == 'l') | (byte == '|')
    folded[k] = if byte == 'o' { '0' } else if is_one { '1' } else { byte }
  }

  inside = (u64(1) << name.size) - 1
  unseen = u64(masks.bitmask_x32(k => typed[k] -% '!' > '~' - '!'))
  after_r = u64(masks.bitmask_x32(k => folded[k] == 'r')) << 1
  after_v = u64(masks.bitmask_x32(k => folded[k] == 'v')) << 1
  joined = (after_r & masks.bitmask_x32(k => folded[k] == 'n'))
    | (after_v & masks.bitmask_x32(k => (folded[k] | 1) == 'w'))
  if ((unseen | joined) & inside) != 0 { return none }

  digits = u64(masks.bitmask_x32(k => folded[k] -% '0' < 10))
  written_digits = u64(masks.bitmask_x32(k => typed[k] -% '0' < 10))
  stem_size = StemSize((~digits & inside).bit_width())
  written_start = (~written_digits & inside).bit_width()
  digit_count = try PlainDigits.of(name.size - stem_size)
  written_count = PlainDigits(name.size - written_start)

  var stem = [u8(0); max_size]
  for k in 0..max_size {
    stem[k] = if u8(k) < u8(stem_size) { folded[k] } else { 0 }
  }

  values = digit_values(last_word(name, typed))
  PlainName {
    typed,
    stem,
    stem_size,
    ending: parse_ending(values, digit_count),
    letters: parse_ending(
      values.rotate_left(8 * written_count),
      PlainDigits(digit_count - written_count),
    ),
    written: parse_ending(values, written_count),
    has_other_digits: written_digits.trailing_zeros() < written_start,
  }
}

const no_bytes = [u8(0); 8]

pub inline fn load_row(name: [u8]) -> [u8; max_size] {
  var row = [u8(0); max_size]
  each_word(name, (at, word) => row.store_le64(at, word))
  row
}

// Calls visit with each word of a row that starts with the name. The bytes after the name mean
// nothing. The loads overlap, so that it needn't branch on the size.
pub inline fn each_word(name: [u8], visit: fn(Int, u64)) {
  second = min(name.size - 4, 4)
  first_word = if second < 0 {
    name.load_le64_padded()
  } else {
    u64(name.load_le32(0)) | (u64(name.load_le32(second)) << (8 * second))
  }

  visit(0, first_word)
  long = if name.size >= 8 { name } else { no_bytes[..] }
  for at in 8..max_size by 8 {
    start = min(at, long.size - 8)
    visit(at, long.load_le64(start) >> (8 * (at - start) % 64))
  }
}

// Returns the name's last 8 bytes, or all that it has at the top of the word.
inline fn last_word(name: [u8], row: [u8; max_size]) -> u64 {
  require name.size > 0

  long = if name.size >= 8 { name } else { no_bytes[..] }
  missing = max(8 - name.size, 0)
  short = if missing > 0 { row.load_le64(0) <<% (8 * missing) } else { 0 }
  long.load_le64(long.size - 8) | short
}

// Turns each byte that folds to a digit into that digit's value. Of those bytes, the ones that
// aren't digits have bit 6 set, and of them only o and O have bit 1 set.
inline fn digit_values(word: u64) -> u64 {
  letters = (word >> 6) & 0x0101_0101_0101_0101
  (word & 0x0f0f_0f0f_0f0f_0f0f & ~(letters * 15)) | (letters & ~(word >> 1))
}

// Reads the digits' values at the top of a word. Each product adds up pairs of neighboring groups.
inline fn parse_ending(values: u64, digits: PlainDigits) -> Ending {
  ones = values & ~byte_masks[max_digits - digits]
  twos = ((ones *% ((10 << 8) + 1)) >> 8) & 0x00ff_00ff_00ff_00ff
  fours = ((twos *% ((100 << 16) + 1)) >> 16) & 0x0000_ffff_0000_ffff
  Ending { digits, number: Int((fours *% ((10_000 << 32) + 1)) >> 32) }
}
