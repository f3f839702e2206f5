// Splits a folded name into a stem and a number ending.
//
// The split comes after folding, so "Hero7" has the stem "her" and the ending "07", as "Her07"
// does.

part proofs/endings

import ./tables { tabulate }

// An Int holds any number of 18 digits. In a longer one, the leading digits belong to the stem.
pub const max_digits = 18

pub type DigitCount = Int where 0 <= it <= max_digits

pub type Number = Int where 0 <= it < 1_000_000_000_000_000_000

// The count of digits keeps 7, 07 and 007 apart. A name with no ending has the number 0, in no
// digits.
pub data Ending { digits: DigitCount, number: Number }

pub type Power = Int where 1 <= it <= 1_000_000_000_000_000_000

const powers_of_ten = tabulate([Power(1); max_digits + 1], digits => Power(10.pow(digits)))

pub fn power_of_ten(digits: DigitCount) -> Power {
  claim result == pow10(digits)

  powers_of_ten[digits]
}

// An ending as one number, with a 1 before its digits, so that 7 and 07 are 17 and 107. Codes sort
// by length and then by number. The one after a length's last, such as 200, is no ending's.
//
// Fingerprints hash these, so a change here needs a new version of the format.
pub inline fn code_of(digits: DigitCount, number: Int) -> Int { power_of_ten(digits) + number }

// Whether the number can be written in the ending's count of digits.
pub spec fn Ending.fits(self) -> Bool { @number < pow10(@digits) }

// How many digits a number has, with no leading zeros.
pub spec fn digit_count(number: Int) -> Int {
  decreases max(number, 0)
  claim result >= 1 and number < pow10(result) and (result == 1 or number >= pow10(result - 1))

  if number < 10 { 1 } else { 1 + digit_count(number / 10) }
}

// The last digits of a number, with zeros before them if it has too few.
pub spec fn digits_of(number: Int, count: Int) -> [u8] {
  decreases max(count, 0)
  claim result.size == max(count, 0)
  claim every byte in result { byte.is_digit() }

  if count <= 0 { return [] }
  digits_of(number / 10, count - 1) + [u8(Int('0') + number.floor_mod(10))]
}

pub spec fn Ending.text(self) -> [u8] { digits_of(@number, @digits) }

// Whether these are a name's last digits: all of them, or as many as an ending can have.
pub spec fn is_ending_of(name: [u8], ending: Ending) -> Bool {
  start = name.size - ending.digits
  start >= 0
    and (every at in start..name.size { name[at].is_digit() })
    and ending.number == value_of_digits(name[start..], 10)
    and (start == 0 or ending.digits == max_digits or not name[start - 1].is_digit())
}

// With `added_zeros`, it splits the name as if that many zeros came after it.
pub fn split(name: [u8], added_zeros: DigitCount = 0) -> ([u8], Ending) {
  spec stem = result.0
  spec ending = result.1

  // Every byte is in the stem or the ending, so no leading zero is lost.
  claim name.starts_with(stem) and stem.size + ending.digits == name.size + added_zeros
  claim every byte in name[stem.size..] { byte.is_digit() }
  claim 0 <= ending.number < power_of_ten(ending.digits)

  // The ending has the value of its digits, and has all the digits that it can.
  claim ending.number == value_of_digits(name[stem.size..], 10) * pow10(added_zeros)
  claim stem.size == 0 or ending.digits == max_digits or not name[stem.size - 1].is_digit()
  claim if added_zeros == 0 { is_ending_of(name, ending) }

  var stem_size = name.size, digits = added_zeros, number = 0
  while stem_size > 0 and digits < max_digits and name[stem_size - 1].is_digit() {
    proof first_digit_counts_most(name[stem_size - 1..])
    proof pow10_of_sum(name.size - stem_size, added_zeros)
    number += Int(name[stem_size - 1] - '0') * power_of_ten(digits)
    stem_size -= 1
    digits += 1
  }

  (name[..stem_size], Ending { digits, number })
}
