import unicode

test "the misleading characters are just those that Unicode calls direction controls" {
  ranges = try unicode.property_ranges("Bidi_Control")
  for code in 0..0x3000 {
    name = "é{try Char.of(u32(code))}"
    expect is_misleading(name) == ranges.chunks(2).any(range => range[0] <= code <= range[1])
  }
}
