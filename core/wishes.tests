test "a wish in ASCII is the same either way" (number: u32?, zeros: u8, max_length: u8) {
  name = "Ace" + "0".repeat(zeros % 4) + (number.map(n => "{n}") else "")
  limit = max_length % 30
  expect Wish.of_ascii(name, endings.split(name).1, limit) == Wish(name, limit)
}
