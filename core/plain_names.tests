import random

import ./folding { fold }

expect read("Hero42")?.ending == Ending { digits: 3, number: 42 }
expect read("Hero42")?.written == Ending { digits: 2, number: 42 }
expect read("x".repeat(24) + "12345678")?.ending == Ending { digits: 8, number: 12_345_678 }

test "some names aren't plain" {
  expect read(each("", "a b", "Zoë", "Barn", "vV", "vw", "o12345678", "x".repeat(33))) is none
}

test "every visible character is plain, and folds as it does in any name" {
  for byte in 0..128 {
    for size in 1..=max_size {
      name = "x".repeat(size - 1) + "{Char(u8(byte))}"
      expect (read(name) is not none) == (' ' < byte < 0x7f)
      expect_same_parts(name)
    }
  }
}

test "a plain name has the parts that folding and splitting it give" (seed: u64) {
  var rng = random.new(seed)
  for _ in 0..100 {
    var name = ""
    for letters in ["aZrRnmvVW_|o5", "oOiL|10", "0123456789"] {
      for _ in 0..rng.below(letters.size + 2) { name.push(letters[rng.below(letters.size)]) }
    }

    expect_same_parts(name)
  }
}

fn expect_same_parts(name: Str) {
  plain = read(name) else return
  folded = fold(name)
  (stem, ending) = endings.split(folded)
  (before, written) = endings.split(name)
  expect plain.stem[..] == concat([stem, List.filled(max_size - stem.size, u8(0))])
  expect (plain.stem_size, plain.ending, plain.written) == (stem.size, ending, written)
  expect plain.letters == endings.split(folded[..before.size]).1
  expect plain.has_other_digits == before.any(byte => byte.is_digit())
}
