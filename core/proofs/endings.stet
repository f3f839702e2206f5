// Lemmas about digits and their values.

part of endings

// A name is its stem and then its ending's digits. So two names that differ, if only in a leading
// zero, never have the same stem and ending.
pub proof fn a_name_is_its_parts(name: [u8], ending: Ending) {
  require is_ending_of(name, ending)
  claim name == name[..name.size - ending.digits] + ending.text() and ending.fits()

  digits_read_back(name[name.size - ending.digits..])
}

pub proof fn first_digit_counts_most(digits: [u8]) {
  require digits.size > 0
  decreases digits.size
  claim value_of_digits(digits, 10)
    == digit_of(digits[0]) * pow10(digits.size - 1) + value_of_digits(digits[1..], 10)

  if digits.size > 1 { first_digit_counts_most(digits[..digits.size - 1]) }
}

pub proof fn digits_read_back(digits: [u8]) {
  require every byte in digits { byte.is_digit() }
  decreases digits.size
  claim digits_of(value_of_digits(digits, 10), digits.size) == digits
  claim value_of_digits(digits, 10) < pow10(digits.size)

  if digits.size > 0 { digits_read_back(digits[..digits.size - 1]) }
}

pub proof fn digits_have_their_value(number: Int, count: Int) {
  require count >= 0, 0 <= number < pow10(count)
  decreases count
  claim value_of_digits(digits_of(number, count), 10) == number

  if count > 0 { digits_have_their_value(number / 10, count - 1) }
}

pub proof fn count_is_at_most(number: Int, digits: Int) {
  require digits >= 1
  claim (digit_count(number) <= digits) == (number < pow10(digits))
}

pub proof fn count_is(number: Int, digits: Int) {
  require digits >= 1, number < pow10(digits), digits == 1 or number >= pow10(digits - 1)
  claim digit_count(number) == digits
}

pub proof fn padding_gives_digits(number: Int, count: Int) {
  require count >= 1, 0 <= number < pow10(count)
  decreases count
  claim zero_padded(number, count) == digits_of(number, count)

  if count > 1 { padding_gives_digits(number / 10, count - 1) }
}

// Each ASCII byte is one character.
pub proof fn ascii_adds_its_size(text: [u8], ascii: [u8]) {
  require every byte in ascii { byte < 128 }
  decreases ascii.size
  claim (text + ascii).char_count() == text.char_count() + ascii.size

  if ascii.size > 0 { ascii_adds_its_size(text, ascii[..ascii.size - 1]) }
}

pub proof fn log_counts_digits(number: u64) {
  require number > 0
  claim pow10(number.ilog10()) <= number < pow10(number.ilog10() + 1)
}

pub proof fn digits_join(high: Int, high_count: Int, low: Int, low_count: Int) {
  require high >= 0, high_count >= 0, low_count >= 0, 0 <= low < pow10(low_count)
  decreases low_count
  claim digits_of(high * pow10(low_count) + low, high_count + low_count)
    == digits_of(high, high_count) + digits_of(low, low_count)

  if low_count > 0 { digits_join(high, high_count, low / 10, low_count - 1) }
}

// Cuts a number's digits before its last few.
pub proof fn digits_cut(number: Int, count: Int, low_count: Int) {
  require 0 <= number < pow10(count), 0 <= low_count <= count
  claim 0 <= number / pow10(low_count) < pow10(count - low_count)
  claim digits_of(number, count)
    == digits_of(number / pow10(low_count), count - low_count)
      + digits_of(number % pow10(low_count), low_count)

  pow10_of_sum(count - low_count, low_count)
  digits_join(number / pow10(low_count), count - low_count, number % pow10(low_count), low_count)
}
