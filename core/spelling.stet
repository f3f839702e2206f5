// Writes a suggestion out: the stem as it was typed, and then a number.

import hint

import ./endings
import ./plain_names
import ./wishes { Wish }

const max_quick_digits = 8
const row_size = plain_names.max_size

pub inline fn spell(wish: Wish, number: Int) -> Text {
  var name = ""
  name.reserve(wish.stem.size + endings.max_digits)
  name.add(wish.stem)
  name.add_padded(number, wish.min_digits)
  name
}

// Returns the bytes of a plain name, for `spell_plain`.
pub inline fn row_of(name: Str) -> [Ascii; row_size] {
  bytes = plain_names.load_row(name)
  var row = [Ascii(0); row_size]
  for k in 0..row_size { row[k] = bytes[k] & 0x7f }
  row
}

// The same as `spell`, for a stem that starts the row. Every copy has a fixed size, so it doesn't
// branch on the size of the stem or of the number.
pub inline fn spell_plain(wish: Wish, row: [Ascii; row_size], number: Int) -> Text {
  at = wish.stem.size
  if at > row_size - max_quick_digits
      or wish.min_digits > max_quick_digits
      or not 0 <= number < 100_000_000 {
    return spell_slowly(wish, number)
  }

  values = digit_values(u64(number))
  dropped = min(values.trailing_zeros() / 8, max_quick_digits - max(wish.min_digits, 1))
  word = (values | 0x3030_3030_3030_3030) >> (8 * dropped)
  var digits = [Ascii(0); max_quick_digits]
  for k in 0..max_quick_digits { digits[k] = u8.wrap(word >> (8 * k)) & 0x7f }

  var name = List<Ascii>()
  name.reserve_exact(row_size)
  name.extend(row)
  name[at..at + max_quick_digits].copy_from(digits)
  name.truncate(at + max_quick_digits - dropped)
  Text.of(name)
}

fn spell_slowly(wish: Wish, number: Int) -> Text {
  hint.no_inline()
  spell(wish, number)
}

// Returns a number's eight digits, one to a byte, with the highest first. It halves each group in
// turn, and the products are divisions by 100 and by 10.
inline fn digit_values(number: u64) -> u64 {
  require number < 100_000_000

  fours = (number / 10_000) | ((number % 10_000) << 32)
  high_twos = ((fours * 10_486) >> 20) & 0x0000_007f_0000_007f
  twos = high_twos | ((fours -% 100 * high_twos) <<% 16)
  high_ones = ((twos *% 103) >> 10) & 0x000f_000f_000f_000f
  high_ones | ((twos -% 10 * high_ones) <<% 8)
}
