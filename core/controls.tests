import /tests/properties { chars_with }

test "the misleading characters are just Unicode's controls and its two separators" {
  listed = Set.of(["Bidi_Control", "Cc", "Zl", "Zp"].flat_map(property => chars_with(property)))
  for code in 0..0x3000 {
    char = try Char.of(u32(code))
    expect is_misleading("é{char}") == listed.has(char)
  }
}
