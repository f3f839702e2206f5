fn parts(name: Str) -> (Text, Int, Int) {
  (stem, ending) = split(name)
  (stem.utf8_lossy(), ending.digits, ending.number)
}

expect parts("") == ("", 0, 0)
expect parts("ace") == ("ace", 0, 0)
expect parts("ace0") == ("ace", 1, 0)
expect parts("4ce007") == ("4ce", 3, 7)
expect parts("42") == ("", 2, 42)
expect parts("ace12999999999999999999") == ("ace12", 18, 999_999_999_999_999_999)

// If this holds, then two different names never have the same stem and ending.
test "a name can be put back together from its parts" (start: Text, zeros: u8, number: u64) {
  name = start + "0".repeat(zeros % 4) + "{number}"
  (stem, ending) = split(name)
  expect concat([stem, ending.number.zero_pad(ending.digits)]) == name.bytes
}

test "added zeros count as written ones" (start: Text, number: u32, zeros: DigitCount) {
  name = "{start}{number}"
  longer = name + "0".repeat(zeros)
  expect split(name, zeros) == split(longer)
}
