// Lemmas about digits and their values.

part of endings

// A name is its stem and then its ending's digits. So two names that differ, if only in a leading
// zero, never have the same stem and ending.
pub proof fn a_name_is_its_parts(name: [u8], ending: Ending) {
  require is_ending_of(name, ending)
  claim name == name[..name.size - ending.digits] + ending.text() and ending.fits()

  digits_read_back(name[name.size - ending.digits..])
}

pub proof fn first_digit_counts_most(digits: [u8]) {
  require digits.size > 0
  decreases digits.size
  claim value_of_digits(digits, 10)
    == digit_of(digits[0]) * pow10(digits.size - 1) + value_of_digits(digits[1..], 10)

  if digits.size > 1 { first_digit_counts_most(digits[..digits.size - 1]) }
}

pub proof fn digits_read_back(digits: [u8]) {
  require every byte in digits { byte.is_digit() }
  decreases digits.size
  claim digits_of(value_of_digits(digits, 10), digits.size) == digits
  claim value_of_digits(digits, 10) < pow10(digits.size)

  if digits.size > 0 { digits_read_back(digits[..digits.size - 1]) }
}
