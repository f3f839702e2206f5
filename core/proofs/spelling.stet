// Lemmas about the digits that a suggestion is written with.

part of spelling

// The byte for a number's digit, counting from its last.
spec fn digit_at(number: Int, place: Int) -> Int {
  decreases max(place, 0)

  if place <= 0 { Int('0') + number % 10 } else { digit_at(number / 10, place - 1) }
}

proof fn each_digit(number: Int, count: Int) {
  require number >= 0
  decreases max(count, 0)
  claim every k in 0..count {
    digits_of(number, count)[k] == digit_at(number, count - 1 - k)
  }

  if count > 0 { each_digit(number / 10, count - 1) }
}

proof fn three_digits_are_right(number: Int) {
  require 0 <= number < 1000
  claim three_digits[number] & 0xff == 48 + number / 100
  claim (three_digits[number] >> 8) & 0xff == 48 + number / 10 % 10
  claim three_digits[number] >> 16 == 48 + number % 10
}
