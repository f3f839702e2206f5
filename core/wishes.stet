// Reads the name that a player typed as a stem and the range of numbers that may follow it.

import ./endings { DigitCount, Ending, Number, max_digits, power_of_ten }

pub data Wish {
  // The name without its last digits, spelled as it was typed.
  stem: Str,
  // The number that was typed, which may be too long to use.
  number: Number?,
  // Shorter numbers are padded with zeros to this many digits.
  min_digits: DigitCount,
  // The highest number that fits in the length limit, or -1 if none does.
  highest: Int,
}

pub fn Wish.new(name: Str, max_length: Size) -> Wish {
  // No number up to the highest has too many digits for the limit, even once it's padded.
  spec spare = max_length - result.stem.char_count()

  claim (result.highest >= 0) == (spare > 0)
  claim if spare > 0 {
    result.min_digits <= spare and result.highest + 1 == power_of_ten(min(spare, max_digits))
  }

  (stem_bytes, typed) = endings.split(name)
  stem = name[..stem_bytes.size]

  // The neighbors of 007 are 006 and 008. The end of an even longer number keeps its length too.
  is_padded = name.get(stem.size) == '0' or (stem_bytes.last() is some(byte) and byte.is_digit())
  Wish.of_parts(stem, typed, is_padded, spare: max_length - stem.char_count())
}

// The same, for a name in ASCII whose last digits, and no more, are known to be `typed`.
pub inline fn Wish.of_ascii(name: Str, typed: Ending, max_length: Size) -> Wish {
  spec spare = max_length - result.stem.size

  claim (result.highest >= 0) == (spare > 0)
  claim if spare > 0 {
    result.min_digits <= spare and result.highest + 1 == power_of_ten(min(spare, max_digits))
  }

  stem = name[..name.size - typed.digits]
  is_padded = (typed.digits > 0) & (typed.number < power_of_ten(max(typed.digits - 1, 0)))
  Wish.of_parts(stem, typed, is_padded, spare: max_length - stem.size)
}

inline fn Wish.of_parts(stem: Str, typed: Ending, is_padded: Bool, spare: Int) -> Wish {
  room = spare.clamp(0, max_digits)
  Wish {
    stem,
    number: if typed.digits > 0 { typed.number } else { none },
    min_digits: if is_padded and room > 0 { min(typed.digits, room) } else { 1 },
    highest: if room > 0 { power_of_ten(room) - 1 } else { -1 },
  }
}

pub inline fn Wish.digits_for(self, number: Int) -> DigitCount {
  max(@min_digits, u64(number | 1).ilog10() + 1)
}

// Returns the lowest number that's written with this many digits.
pub inline fn Wish.lowest_with(self, digits: DigitCount) -> Int {
  if digits > @min_digits { power_of_ten(digits - 1) } else { 0 }
}
