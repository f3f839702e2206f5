fn stems_of(name: Str, max_length: Size = 16) -> List<Text> {
  ShorterWishes(name, max_length).map(wish => "{wish.stem}")
}

test "a stem loses a character at a time, until it would be blank" {
  expect stems_of("Wolf") == ["Wol", "Wo", "W"]
  expect stems_of("\u{200b}狼王7") == ["\u{200b}狼"]
  expect stems_of(each("A", "A7", "007", "", "\u{e31}\u{e31}")).is_empty()
}

test "the spaces that are left at the end go too" {
  expect stems_of("A \u{3000}B c") == ["A \u{3000}B", "A"]
  expect stems_of("Ab  42") == ["Ab", "A"]
}

test "a character's marks go with it, even past what's ignored" {
  expect stems_of("Abe" + each("\u{301}", "\u{301}\u{489}", "\u{200d}\u{301}", " \u{301}"))
    == ["Ab", "A"]
  expect stems_of("कमलाक") == ["कमला", "कम", "क"]
  expect stems_of("Ab\u{200b}") == ["Ab", "A"]
}

test "a cut inside what shows as one character is passed over" {
  whole = each("b\u{200d}", "क्षा", "\u{1100}\u{1161}", "\u{600}b", "\u{600} b\u{200b}\u{301}")
  expect stems_of("A{whole}c") == ["A{whole}", "A"]
}

test "a stem is passed over unless the whole typed ending fits, or one digit if there's none" {
  expect stems_of("Otters", max_length: 4) == ["Ott", "Ot", "O"]
  expect stems_of("Otter42", max_length: 4) == ["Ot", "O"]
  expect stems_of("Otter007", max_length: 4) == ["O"]
  expect stems_of("Otter1984", max_length: each(0..=4)).is_empty()
  expect stems_of("Abe\u{301}x", max_length: 4) == ["Ab", "A"]
}

test "a shorter stem keeps the typed number and its padding, and has more room" {
  wishes = ShorterWishes("R2Dx007", 5).list()
  expect wishes.map(wish => "{wish.stem} {wish.highest}") == ["R2 999", "R 9999"]
  expect wishes.all(wish => wish.number == 7 and wish.min_digits == 3)
}
