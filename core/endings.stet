// Splits a folded name into a stem and a number ending.
//
// The split comes after folding, so "Hero7" has the stem "her" and the ending "07", as "Her07"
// does.

import ./tables { tabulate }

// An Int holds any number of 18 digits. In a longer one, the leading digits belong to the stem.
pub const max_digits = 18

pub type DigitCount = Int where 0 <= it <= max_digits

pub type Number = Int where 0 <= it < 1_000_000_000_000_000_000

// The count of digits keeps 7, 07 and 007 apart. A name with no ending has the number 0, in no
// digits.
pub data Ending { digits: DigitCount, number: Number }

pub type Power = Int where 1 <= it <= 1_000_000_000_000_000_000

const powers_of_ten = tabulate([Power(1); max_digits + 1], digits => Power(10.pow(digits)))

pub fn power_of_ten(digits: DigitCount) -> Power { powers_of_ten[digits] }

// With `added_zeros`, it splits the name as if that many zeros came after it.
pub fn split(name: [u8], added_zeros: DigitCount = 0) -> ([u8], Ending) {
  spec stem = result.0
  spec ending = result.1

  // Every byte is in the stem or the ending, so no leading zero is lost.
  claim name.starts_with(stem) and stem.size + ending.digits == name.size + added_zeros
  claim every byte in name[stem.size..] { byte.is_digit() }
  claim 0 <= ending.number < power_of_ten(ending.digits)

  var stem_size = name.size, digits = added_zeros, number = 0
  while stem_size > 0 and digits < max_digits and name[stem_size - 1].is_digit() {
    number += Int(name[stem_size - 1] - '0') * power_of_ten(digits)
    stem_size -= 1
    digits += 1
  }

  (name[..stem_size], Ending { digits, number })
}
