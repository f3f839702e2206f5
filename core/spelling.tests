fn expect_spelled(stem: Str, min_digits: Int, number: Int) {
  written = number.zero_pad(min_digits)
  ending = Ending { digits: written.size, number }
  expect spell(stem, ending) == stem + written
  expect spell_plain(stem, row_of(plain_names.load_row("{stem}7")), ending) == stem + written
}

test "every group of four digits is spelled right, in both places" {
  for group in 0..10_000 { expect_spelled("Wolf", 1, group * 10_000 + 9999 - group) }
}

test "stems and numbers of each size are spelled right" {
  for size in 0..32 {
    for digits in 0..=10 {
      for min_digits in [1, 3, 8, 9] {
        for number in [10.pow(digits) - 1, 10.pow(digits)] {
          expect_spelled("TheQuickBrownFoxJumpsOverTheLazyDog"[..size], min_digits, number)
        }
      }
    }
  }
}
