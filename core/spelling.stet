// Writes a suggestion out: the stem as it was typed, and then an ending.

part proofs/spelling

import ./endings { Ending, digits_of }
import ./plain_names
import ./tables { tabulate }

const max_quick_digits = 8
const row_size = plain_names.max_size

// Writes the suggestions for one stem. It's quicker if it has the row of a plain name.
pub type Speller { pub readonly stem: Str, row: [Ascii; row_size]? }
  claim if @row is some(row) {
    @stem.size <= row_size and every k in 0..@stem.size { row[k] == @stem[k] }
  }

pub inline fn Speller.new(stem: Str) -> Speller { Speller { stem, row: none } }

pub inline fn Speller.of_plain(stem: Str, typed: [u8; row_size]) -> Speller {
  proved require stem.size <= row_size
    and every k in 0..stem.size { typed[k] == stem[k] and stem[k] < 128 }
  claim result.stem == stem

  Speller { stem, row: row_of(typed) }
}

pub inline fn Speller.spell(self, ending: Ending) -> Text {
  claim if ending.digits > 0 and ending.fits() { result == @stem + ending.text() }

  if @row is some(row) { spell_plain(@stem, row, ending) } else { spell(@stem, ending) }
}

fn spell(stem: Str, ending: Ending) -> Text {
  claim if ending.digits > 0 and ending.fits() { result == stem + ending.text() }

  proof if ending.digits > 0 and ending.fits() {
    endings.padding_gives_digits(ending.number, ending.digits)
  }

  var name = ""
  name.reserve(stem.size + ending.digits)
  name.add(stem)
  name.add_padded(ending.number, ending.digits)
  name
}

// Returns the bytes of a plain name, for `spell_plain`.
inline fn row_of(bytes: [u8; row_size]) -> [Ascii; row_size] {
  claim every k in 0..row_size { bytes[k] >= 128 or result[k] == bytes[k] }

  var row = [Ascii(0); row_size]
  for k in 0..row_size { row[k] = bytes[k] & 0x7f }
  row
}

// The same as `spell`, for a stem that also starts the row. Every copy has a fixed size, so it
// doesn't branch on the size of the stem or of the ending.
inline fn spell_plain(stem: Str, row: [Ascii; row_size], ending: Ending) -> Text {
  proved require stem.size <= row_size and every k in 0..stem.size { row[k] == stem[k] }
  claim if ending.digits > 0 and ending.fits() { result == stem + ending.text() }

  if stem.size > row_size - max_quick_digits or not 1 <= ending.digits <= max_quick_digits {
    return spell(stem, ending)
  }

  word = eight_digits(ending.number) >> (8 * (max_quick_digits - ending.digits))
  var digits = [Ascii(0); max_quick_digits]
  for k in 0..max_quick_digits { digits[k] = u8.wrap(word >> (8 * k)) & 0x7f }
  prove every k in 0..max_quick_digits {
    k >= ending.digits or digits[k] == digit_at(ending.number, ending.digits - 1 - k)
  }

  proof each_digit(ending.number, ending.digits)

  var name = List<Ascii>()
  name.reserve_exact(row_size)
  name.extend(row)
  name[stem.size..stem.size + max_quick_digits].copy_from(digits)
  name.truncate(stem.size + ending.digits)
  Text.of(name)
}

// The first is in the lowest byte.
inline fn eight_digits(number: Int) -> u64 {
  require 0 <= number < 100_000_000
  claim every k in 0..8 { u8.wrap(result >> (8 * k)) == digit_at(number, 7 - k) }

  (millions, thousands) = (number / 1_000_000, number / 1000)
  proof three_digits_are_right(millions)
  proof three_digits_are_right(thousands - 1000 * millions)
  proof three_digits_are_right(number - 1000 * thousands)
  u64(three_digits[millions] >> 8)
    | (u64(three_digits[thousands - 1000 * millions]) << 16)
    | (u64(three_digits[number - 1000 * thousands]) << 40)
}

type ThreeBytes = u32 where it < 1 << 24

const three_digits =
  tabulate([ThreeBytes(0); 1000], number => ThreeBytes(number.zero_pad(3).bytes.load_le64_padded()))
