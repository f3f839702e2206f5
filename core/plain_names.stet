// Folds and splits a plain name all at once, with vector code. Nearly every name is plain: it has
// up to 32 bytes of visible ASCII, no pair of letters that would join, and up to 8 digits in its
// ending. So it folds byte for byte.

part proofs/plain_names

import masks

import ./endings { Ending, is_ending_of }
import ./folding { folded_byte, folded_bytes, folds_bytewise, would_join }
import ./words { byte_masks }

pub const max_size = 32
const max_digits = 8

pub type StemSize = Int where 0 <= it <= max_size

type PlainDigits = Int where 0 <= it <= max_digits

pub data PlainName {
  // The name as it was typed, and then bytes that mean nothing.
  typed: [u8; max_size],
  // The folded stem, and then zeros.
  stem: [u8; max_size],
  stem_size: StemSize,
  ending: Ending,
  // The ending's two parts. The last is as much as was written with digits and not with letters.
  letters: Ending,
  written: Ending,
  // Whether any digit was written before that.
  has_other_digits: Bool,
}

// Whether these are the parts that folding the name and splitting it would give.
pub spec fn PlainName.is_read_from(self, name: [u8]) -> Bool {
  folded = folded_bytes(name)
  written_start = name.size - @written.digits
  1 <= name.size <= max_size
    and folds_bytewise(name)
    and (every k in 0..name.size { @typed[k] == name[k] })
    and @stem_size + @ending.digits == name.size
    and (every k in 0..max_size {
      @stem[k] == if k < @stem_size { folded[k] } else { 0 }
    })
    and @ending.digits <= max_digits
    and @letters.digits + @written.digits == @ending.digits
    and is_ending_of(folded, @ending)
    and is_ending_of(name, @written)
    and is_ending_of(folded[..written_start], @letters)
    and @has_other_digits == any k in 0..written_start { name[k].is_digit() }
}

// Returns none if the name isn't plain. Call it from a `simd fn`.
pub inline fn read(name: [u8]) -> PlainName? {
  claim if result is some(plain) { plain.is_read_from(name) }

  if not 1 <= name.size <= max_size { return none }
  typed = load_row(name)
  var folded = [u8(0); max_size]
  for k in 0..max_size {
    byte = typed[k] | (if typed[k] -% 'A' < 26 { u8(0x20) } else { 0 })
    is_one = (byte == 'i') | (byte == 'l') | (byte == '|')
    folded[k] = if byte == 'o' { '0' } else if is_one { '1' } else { byte }
  }

  prove every k in 0..max_size { folded[k] == folded_byte(typed[k]) }

  inside = (u64(1) << name.size) - 1
  unseen = u64(masks.bitmask_x32(k => typed[k] -% '!' > '~' - '!'))
  after_r = u64(masks.bitmask_x32(k => folded[k] == 'r')) << 1
  after_v = u64(masks.bitmask_x32(k => folded[k] == 'v')) << 1
  joined = (after_r & masks.bitmask_x32(k => folded[k] == 'n'))
    | (after_v & masks.bitmask_x32(k => (folded[k] | 1) == 'w'))
  if ((unseen | joined) & inside) != 0 { return none }
  prove folds_bytewise(name)

  digits = u64(masks.bitmask_x32(k => folded[k] -% '0' < 10))
  written_digits = u64(masks.bitmask_x32(k => typed[k] -% '0' < 10))
  stem_size = StemSize(start_of_last_run(digits, name.size))
  written_start = start_of_last_run(written_digits, name.size)
  prove every k in 0..max_size { has_bit(written_digits, k) == typed[k].is_digit() }
  prove every k in stem_size..name.size { folded_byte(name[k]).is_digit() }
  prove every k in written_start..name.size { name[k].is_digit() }
  prove stem_size == 0 or not folded_byte(name[stem_size - 1]).is_digit()
  prove written_start == 0 or not name[written_start - 1].is_digit()
  prove (written_digits.trailing_zeros() < written_start)
    == any k in 0..written_start { name[k].is_digit() }
  digit_count = try PlainDigits.of(name.size - stem_size)
  written_count = PlainDigits(name.size - written_start)

  var stem = [u8(0); max_size]
  for k in 0..max_size {
    stem[k] = if u8(k) < u8(stem_size) { folded[k] } else { 0 }
  }

  values = digit_values(last_word(name, typed))
  spec all_folded = folded_bytes(name)
  proof rotating_drops_digits(values, all_folded[stem_size..], written_count)
  proof digits_parse(values, all_folded[stem_size..])
  proof digits_parse(values, name[written_start..])
  proof digits_parse(
    values.rotate_left(8 * written_count),
    all_folded[..written_start][stem_size..],
  )
  PlainName {
    typed,
    stem,
    stem_size,
    ending: parse_ending(values, digit_count),
    letters: parse_ending(
      values.rotate_left(8 * written_count),
      PlainDigits(digit_count - written_count),
    ),
    written: parse_ending(values, written_count),
    has_other_digits: written_digits.trailing_zeros() < written_start,
  }
}

// Returns where the set bits that end at `size` begin.
inline fn start_of_last_run(bits: u64, size: StemSize) -> Int {
  claim 0 <= result <= size and (result == 0 or not has_bit(bits, result - 1))
  claim every k in 0..max_size {
    if result <= k < size { has_bit(bits, k) }
  }

  (~bits & ((u64(1) << size) - 1)).bit_width()
}

const no_bytes = [u8(0); 8]

pub inline fn load_row(name: [u8]) -> [u8; max_size] {
  claim every k in 0..max_size { k >= name.size or result[k] == name[k] }

  var row = [u8(0); max_size]
  each_word(name, (at, word) => {
    invariant every k in 0..at { k >= name.size or row[k] == name[k] }

    row.store_le64(at, word)
    prove every k in 0..8 { row[at + k] == byte_at(word, k) }
  })

  row
}

// Calls visit with each word of a row that starts with the name. The bytes after the name mean
// nothing. The loads overlap, so that it needn't branch on the size.
pub inline fn each_word(name: [u8], visit: fn(Int, u64)) {
  visit(0, first_word(name))
  for at in 8..max_size by 8 { visit(at, later_word(name, at)) }
}

inline fn first_word(name: [u8]) -> u64 {
  claim every k in 0..8 { k >= name.size or byte_at(result, k) == name[k] } by {
    cases min(name.size, 8)
  }

  second = min(name.size - 4, 4)
  if second < 0 {
    name.load_le64_padded()
  } else {
    u64(name.load_le32(0)) | (u64(name.load_le32(second)) << (8 * second))
  }
}

inline fn later_word(name: [u8], at: Int) -> u64 {
  proved require at >= 8
  claim every k in 0..8 { at + k >= name.size or byte_at(result, k) == name[at + k] }

  long = if name.size >= 8 { name } else { no_bytes[..] }
  start = min(at, long.size - 8)
  long.load_le64(start) >> (8 * (at - start) % 64)
}

// Returns the name's last 8 bytes, or all that it has at the top of the word.
inline fn last_word(name: [u8], row: [u8; max_size]) -> u64 {
  require name.size > 0
  proved require every k in 0..8 { k >= name.size or row[k] == name[k] }
  claim every k in 0..8 {
    k < 8 - name.size or byte_at(result, k) == name[name.size - 8 + k]
  }

  long = if name.size >= 8 { name } else { no_bytes[..] }
  missing = max(8 - name.size, 0)
  short = if missing > 0 { row.load_le64(0) <<% (8 * missing) } else { 0 }
  long.load_le64(long.size - 8) | short
}

// Turns each byte that folds to a digit into that digit's value. Of those bytes, the ones that
// aren't digits have bit 6 set, and of them only o and O have bit 1 set.
inline fn digit_values(word: u64) -> u64 {
  claim every k in 0..8 {
    if folded_byte(byte_at(word, k)).is_digit() {
      byte_at(result, k) == folded_byte(byte_at(word, k)) - '0'
    }
  }

  letters = (word >> 6) & 0x0101_0101_0101_0101
  (word & 0x0f0f_0f0f_0f0f_0f0f & ~(letters * 15)) | (letters & ~(word >> 1))
}

// Reads the digits' values at the top of a word.
inline fn parse_ending(values: u64, digits: PlainDigits) -> Ending {
  Ending { digits, number: Int(parse_eight(values & ~byte_masks[max_digits - digits])) }
}

// Each product adds up pairs of neighboring groups.
inline fn parse_eight(ones: u64) -> u64 {
  claim if every k in 0..8 { byte_at(ones, k) < 10 } { result == value_of_word(ones) }

  twos = ((ones *% ((10 << 8) + 1)) >> 8) & 0x00ff_00ff_00ff_00ff
  fours = ((twos *% ((100 << 16) + 1)) >> 16) & 0x0000_ffff_0000_ffff
  (fours *% ((10_000 << 32) + 1)) >> 32
}
