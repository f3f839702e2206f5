// Only a hash tells these apart at first. It's zero for both long ones, so it's also the same as
// the second word of the short one.
test "stems whose hashes collide stay apart" {
  start = concat(["ab", "12345678"])
  blinding = u64(0x9e37_79b9_7f4a_7c15).le_bytes()
  (first, second) = (concat([start, blinding, "x"]), concat([start, blinding, "y"]))
  expect words.mix_bytes(blinding.load_le64(0), each("x", "y")) == 0

  var collector = Collector()
  for digits, stem in [first, second, start, first] {
    collector.lanes[0].piles.add(stem, Ending { digits, number: 0 })
  }

  table = collector.finish(SurelyBarred([]))
  for (stem, lengths) in [(first, [0, 3][..]), (second, [1][..]), (start, [2][..])] {
    value = try table.get(stem)
    for digits in 0..4 {
      expect sets.find(value, digits).has(0) == lengths.has(digits)
    }
  }
}
