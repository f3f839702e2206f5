// Reads the name that a player typed as a stem and the range of numbers that may follow it.

import ./endings {
  DigitCount, Ending, Number, digit_count, digits_of, is_ending_of, max_digits, power_of_ten,
}

pub type Wish {
  // The name without its last digits, spelled as it was typed.
  pub readonly stem: Str,
  // The number that was typed, which may be too long to use.
  pub readonly number: Number?,
  // Shorter numbers are padded with zeros to this many digits.
  pub readonly min_digits: DigitCount,
  // The highest number that fits in the length limit, or -1 if none does.
  pub readonly highest: Int,
}
  claim @min_digits >= 1
  claim @highest == -1
    or (@highest + 1 == pow10(digit_count(@highest))
      and @min_digits <= digit_count(@highest) <= max_digits)

// Whether this is what a player who typed the name is asking for.
pub spec fn Wish.is_for(self, name: [u8], max_length: Int) -> Bool {
  typed = name[min(@stem.size, name.size)..]
  room = min(max_length - @stem.char_count(), max_digits)
  follows_digit = @stem.size > 0 and @stem[@stem.size - 1].is_digit()
  is_padded = typed.size > 0 and (typed[0] == '0' or follows_digit)
  name == @stem + typed
    and (every byte in typed { byte.is_digit() })
    and (if follows_digit { typed.size == max_digits } else { typed.size <= max_digits })
    and (if @number is some(n) {
      typed.size > 0 and n == value_of_digits(typed, 10)
    } else {
      typed.size == 0
    })
    and @min_digits == (if is_padded and room > 0 { min(typed.size, room) } else { 1 })
    and @has_limit(max_length)
}

// Whether the highest number fills the room that the stem leaves.
pub spec fn Wish.has_limit(self, max_length: Int) -> Bool {
  room = min(max_length - @stem.char_count(), max_digits)
  @highest == if room > 0 { pow10(room) - 1 } else { -1 }
}

// A number with a lower rank is suggested first: the closest, and the higher of a tie.
pub spec fn Wish.rank_of(self, number: Int) -> Int {
  target = @number else 1
  if number >= target { 2 * (number - target) } else { 2 * (target - number) + 1 }
}

// The suggestion that has this number.
pub spec fn Wish.name_with(self, number: Int) -> [u8] {
  @stem + digits_of(number, @width_of(number))
}

// How many digits a number is written with.
pub spec fn Wish.width_of(self, number: Int) -> Int { max(@min_digits, digit_count(number)) }

pub fn Wish.new(name: Str, max_length: Size) -> Wish {
  claim result.is_for(name, max_length)
  claim never panics
  claim terminates

  (stem_bytes, typed) = endings.split(name)
  stem = name[..stem_bytes.size]

  // The neighbors of 007 are 006 and 008. The end of an even longer number keeps its length too.
  is_padded = name.get(stem.size) == '0' or (stem_bytes.last() is some(byte) and byte.is_digit())
  Wish.of_parts(stem, typed, is_padded, spare: max_length - stem.char_count())
}

// The same, for a name in ASCII whose last digits, and no more, are known to be `typed`.
pub inline fn Wish.of_ascii(name: Str, typed: Ending, max_length: Size) -> Wish {
  proved require name.is_ascii() and is_ending_of(name, typed) and typed.digits < max_digits
  claim result.is_for(name, max_length)

  stem = name[..name.size - typed.digits]
  proof endings.ascii_adds_its_size([], stem)
  proof if typed.digits > 0 {
    endings.first_digit_counts_most(name[stem.size..])
    endings.digits_read_back(name[stem.size..][1..])
  }

  is_padded = (typed.digits > 0) & (typed.number < power_of_ten(max(typed.digits - 1, 0)))
  Wish.of_parts(stem, typed, is_padded, spare: max_length - stem.size)
}

inline fn Wish.of_parts(stem: Str, typed: Ending, is_padded: Bool, spare: Int) -> Wish {
  proved require typed.digits > 0 or not is_padded

  room = spare.clamp(0, max_digits)

  Wish {
    stem,
    number: if typed.digits > 0 { typed.number } else { none },
    min_digits: if is_padded and room > 0 { min(typed.digits, room) } else { 1 },
    highest: if room > 0 { power_of_ten(room) - 1 } else { -1 },
  }
}

// The same number and padding after another stem, which has to leave room for that padding.
pub fn Wish.with_stem(self, stem: Str, max_length: Size) -> Wish {
  from stem
  require stem.char_count() + @min_digits <= max_length
  claim result.stem == stem and result.has_limit(max_length)
  claim result.number == @number and result.min_digits == @min_digits

  room = min(max_length - stem.char_count(), max_digits)
  Wish { stem, number: @number, min_digits: @min_digits, highest: power_of_ten(room) - 1 }
}

pub inline fn Wish.digits_for(self, number: Int) -> DigitCount {
  claim result == @width_of(number)

  digits = u64(number | 1).ilog10() + 1
  proof endings.log_counts_digits(u64(number | 1))
  proof endings.count_is_at_most(number, digits)
  proof if digits > 1 { endings.count_is_at_most(number, digits - 1) }
  max(@min_digits, digits)
}

// Returns the lowest number that's written with this many digits.
pub inline fn Wish.lowest_with(self, digits: DigitCount) -> Int {
  claim result == if digits > @min_digits { pow10(digits - 1) } else { 0 }

  if digits > @min_digits { power_of_ten(digits - 1) } else { 0 }
}

pub proof fn a_name_has_one_wish(a: Wish, b: Wish, name: [u8], max_length: Int) {
  require a.is_for(name, max_length), b.is_for(name, max_length)
  claim a == b
}

// The numbers up to the highest are just those that fit in the length limit.
pub proof fn Wish.fits_up_to_highest(self, max_length: Int, number: Int) {
  require @has_limit(max_length), number >= 0
  claim (number <= @highest)
    == (number < pow10(max_digits) and @name_with(number).char_count() <= max_length)

  endings.ascii_adds_its_size(@stem, digits_of(number, @width_of(number)))
  endings.count_is_at_most(number, max_digits)
}

pub proof fn Wish.name_tells_number(self, number: Int) {
  spec name = @name_with(number)

  require number >= 0

  claim name.size > @stem.size and value_of_digits(name[@stem.size..], 10) == number

  endings.digits_have_their_value(number, @width_of(number))
}
