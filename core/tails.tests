import random

// There are more than 256 tails in some runs, which leaves fewer of a tail's bytes in each item.
test "tails are put in order, with the same ones flagged" (seed: u64) {
  var rng = random.new(seed), tails = Tails(), added = List<List<u8>>()
  shared = "x".repeat(rng.below(20))
  for _ in 0..rng.below([12, 600][rng.below(2)]) {
    bytes = concat([shared, List.filled_by(rng.below(14), _ => [u8(1), 0xff][rng.below(2)])])
    high = bytes[min(bytes.size, 8)..].load_le64_padded()
    tails.push(Tail { bytes, low: bytes.load_le64_padded(), high })
    added.push(bytes)
  }

  (order, expected) = (tails.sorted(), added.sorted())
  expect Set.of(order.map(ranked => ranked / 2)).size == added.size
  expect order.map(ranked => copy tails.get(Int(ranked / 2))) == expected
  for at, ranked in order {
    expect (ranked % 2 == 1) == (expected.get(at + 1) == expected[at])
  }
}

test "more tails than two bytes can count are put in order" {
  var tails = Tails()
  added = List.filled_by(70_000, i => copy "{i * 7919 % 70_000}".bytes)
  for bytes in added {
    tails.push(Tail { bytes, low: bytes.load_le64_padded(), high: 0 })
  }

  expect tails.sorted().map(ranked => copy tails.get(Int(ranked / 2))) == added.sorted()
}
