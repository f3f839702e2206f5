type Name = (List<u8>, Ending)

fn names_in(take piles: Piles) -> List<Name> {
  var names = List<Name>()
  for pile in merge([piles]) {
    for page in pile.pages {
      var at = 0
      while at < page.used {
        (tail, ending) = page.read(edit at)
        expect tail.low == tail.bytes.load_le64_padded()
        expect tail.high == tail.bytes[min(tail.bytes.size, 8)..].load_le64_padded()
        names.push((concat([pile.prefix.be_bytes().cut(0).0, tail.bytes]), ending))
      }
    }
  }

  names
}

test "names come back by their first two bytes, and then in the order they were added" {
  var piles = Piles(), added = List<Name>()
  for round in 0..200 {
    for stem in ["", "z", "za", "a", "azure", "я", "az" + "x".repeat(200 + round)] {
      ending = Ending { digits: round % 19, number: endings.power_of_ten(round % 19) - 1 }
      piles.add(stem, ending)
      added.push((copy stem.bytes, ending))
    }
  }

  piles.add("y".repeat(page_size + 1), Ending { digits: 0, number: 0 })
  added.push((copy "y".repeat(page_size + 1).bytes, Ending { digits: 0, number: 0 }))
  expect names_in(piles) == added.sorted_by(name => prefix_of(name.0))
}

test "a plain name is stored as any other is" {
  var plain = Piles(), other = Piles()
  for size in 0..=24 {
    for digits in 1..=8 {
      name = "x".repeat(size) + "87654321"[..digits]
      plain.add_plain(try plain_names.read(name))
      (stem, ending) = endings.split(name)
      other.add(stem, ending)
    }
  }

  expect names_in(plain) == names_in(other)
}
