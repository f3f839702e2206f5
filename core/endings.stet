// Splits a folded name into a stem and a number ending.
//
// The split comes after folding, so "Hero7" has the stem "her" and the ending "07", as "Her07"
// does.

// An Int holds any number of 18 digits. In a longer one, the leading digits belong to the stem.
pub const max_digits = 18

pub type DigitCount = Int where 0 <= it <= max_digits

// The count of digits keeps 7, 07 and 007 apart. A name with no ending has the number 0, in no
// digits.
pub data Ending { digits: DigitCount, number: Int }

const powers_of_ten: List<Int> = List.filled_by(max_digits + 1, digits => 10.pow(digits))

pub fn power_of_ten(digits: DigitCount) -> Int { powers_of_ten[digits] }

pub fn split(folded: [u8]) -> ([u8], Ending) {
  var stem_size = folded.size, number = 0
  while stem_size > 0
      and folded.size - stem_size < max_digits
      and folded[stem_size - 1].is_digit() {
    number += Int(folded[stem_size - 1] - '0') * power_of_ten(folded.size - stem_size)
    stem_size -= 1
  }

  (folded[..stem_size], Ending { digits: folded.size - stem_size, number })
}
