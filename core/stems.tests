import random

// Each stem's value is the stem reversed. A section has up to 100 stems.
fn table_of(stems: [List<u8>]) -> StemTable {
  sorted = Set.of(stems).keys().sorted()
  sections = sorted.chunks(100).map(chunk => {
    var writer = Writer()
    for stem in chunk { writer.add(stem, stem.reversed()) }
    writer.finish()
  })

  join(sections, _ => true)
}

fn load_section(bytes: [u8]) -> StemTable? { load(bytes, [bytes.size], _ => true) }

// Every string of up to five letters from three, after the prefix.
fn words_after(prefix: [u8]) -> List<List<u8>> {
  var words: List<List<u8>> = [copy prefix]
  for i in 0..121 {
    for letter in [u8(0), 'a', 0xff] { words.push(concat([words[i], [letter]])) }
  }

  words
}

test "a shared beginning is stored once" {
  var writer = Writer()
  writer.add("drag", [7])
  writer.add("dragon", [8, 9])
  writer.add("drake", [])
  expect writer.finish().bytes
    == concat([[0x04], "drag", [1, 7, 0x42], "on", [2, 8, 9, 0x32], "ke", [0]])
}

test "an empty table has no stems" {
  expect table_of([]).get("") is none and table_of([]).get("a") is none
}

// The prefixes put the differences before, across and after the sort key's end and the long size.
test "a table has just the stems that it was given" (seed: u32, chance: u8) {
  var rng = random.new(seed)
  for prefix_size in [0, 6, 12, 200] {
    words = words_after("x".repeat(prefix_size))
    stems = words.filter(_ => rng.below(255) < chance)
    table = table_of(stems)
    members = Set.of(stems)
    for word in words {
      expect table.get(word).map(value => value.reversed())
        == if members.has(word) { word } else { none }
    }
  }
}

test "a table is loaded from its bytes" {
  table = table_of(words_after("x".repeat(each(0, 20))))
  expect load(table.bytes, table.section_ends, _ => true) == table
  expect load(table.bytes, table.section_ends, value => value.size != 25 and value.size != 5)
    is none
}

test "entries that a search couldn't follow are refused" {
  bytes: List<u8> = each(
    [0x02, 'a'],                        // It's cut short.
    [0x11, 'a', 0],                     // There's nothing before it to share.
    [0x01, 'b', 0, 0x01, 'a', 0],       // They're out of order.
    [0x01, 'a', 0, 0x10, 0],            // It's there twice.
    [0x01, 'a', 0, 0x02, 'a', 'b', 0],  // It could share more.
  )

  expect load_section(bytes) is none
}

test "a block has to begin with a whole stem" {
  first_block = table_of(List.filled_by(block_size, i => [u8(i)])).bytes
  expect load_section(concat([first_block, [0x02, 15, 'a', 0]])) is not none
  expect load_section(concat([first_block, [0x11, 'a', 0]])) is none
}

test "sections have to be whole, in order and not empty" {
  (a, b) = (concat([[0x01], "a", [0]]), concat([[0x01], "b", [0]]))
  expect load(a + b, [3, 6], _ => true) is not none
  expect load(each(a + a, b + a), [3, 6], _ => true) is none
  section_ends: List<Size> = each([], [3], [2, 6], [3, 3, 6], [0, 6], [7, 6], [3, 7])
  expect load(a + b, section_ends, _ => true) is none
}

test "a table with two levels above its blocks finds each stem, and none between them" {
  prefix = "x".repeat(each(0, 16))
  stem_of = List.filled_by(40_000, i => copy "{prefix}{i.zero_pad(5)}".bytes)
  table = table_of(List.filled_by(20_000, i => stem_of[2 * i + 1]))
  expect table.levels.size == 2
  for i in 0..stem_of.size by 7 { expect (table.get(stem_of[i]) is none) == (i % 2 == 0) }
}
