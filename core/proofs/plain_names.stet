// Lemmas about the digits in a word.

part of plain_names

spec fn byte_at(word: u64, k: Int) -> u8 {
  require 0 <= k < 8

  u8.wrap(word >> (8 * k))
}

spec fn pair_at(word: u64, k: Int) -> Int {
  require 0 <= k < 7

  10 * Int(byte_at(word, k)) + byte_at(word, k + 1)
}

spec fn value_of_word(word: u64) -> Int {
  10_000 * (100 * pair_at(word, 0) + pair_at(word, 2)) + 100 * pair_at(word, 4) + pair_at(word, 6)
}

// Whether the word's top bytes are the values of these digits.
spec fn holds_digits(values: u64, digits: [u8]) -> Bool {
  digits.size <= 8 and every k in 0..8 {
    at = k - 8 + digits.size
    at < 0 or (digits[at].is_digit() and byte_at(values, k) == digits[at] - '0')
  }
}

proof fn digits_parse(values: u64, digits: [u8]) {
  require holds_digits(values, digits)
  claim parse_eight(values & ~byte_masks[8 - digits.size]) == value_of_digits(digits, 10)

  ones = values & ~byte_masks[8 - digits.size]
  masking_clears_bytes(values, 8 - digits.size)
  prove every k in 0..8 { byte_at(ones, k) < 10 }
  prove value_of_word(ones) == value_of_digits(digits, 10) by {
    unfold value_of_digits(digits, 10) 9
  }
}

proof fn masking_clears_bytes(word: u64, count: Int) {
  require 0 <= count <= 8
  claim every k in 0..8 {
    byte_at(word & ~byte_masks[count], k) == if k < count { 0 } else { byte_at(word, k) }
  }
}

proof fn rotating_drops_digits(values: u64, digits: [u8], count: Int) {
  require holds_digits(values, digits), 0 <= count <= digits.size
  claim holds_digits(values.rotate_left(8 * count), digits[..digits.size - count])
}
