// Disguises names in every way that mustn't make a new one, and expects the plain name's verdict.
// The disguises come from Unicode's tables and from the README, and not from the package's lists.

import names { BarredNumber, Rules, Snapshot }
import random { Rng }
import unicode

import ./old_formats
import ./properties { chars_with }
import ./snapshots { snapshot_of }

const marks: List<Char> = chars_with("M")
const ignored: List<Text> = [" ", "\u{a0}", "\u{200b}", "\u{34f}", "\u{301}", "\u{488}"]

// Each kind of invisible character, but for those that make a name misleading.
const invisibles: List<List<Char>> = [
  but_directions(chars_with("DI")),
  but_directions(chars_with("Cf")),
  chars_with("Zs"),
  ['\u{2800}', '\u{fffc}', '\u{1d159}'],
]

fn but_directions(chars: [Char]) -> List<Char> {
  directions = chars_with("Bidi_Control")
  chars.filter(char => not directions.has(char))
}

// The other ways to write each letter and digit.
const lookalikes: Map<Char, List<Char>> = all_lookalikes()

const alphabets: List<(Text, Text)> = [
  ("aenowx69", "аéñøｗ×❻９"),
  ("n", "п"),
  ("abcdefghijklmnoprstuvwxyz", "ꓮꓐꓚꓓꓰꓝꓖꓧꓲꓙꓗꓡꓟꓠꓳꓑꓣꓢꓔꓴꓦꓪꓫꓬꓜ"),
  ("abcdeghijklmprstvwyz", "ᎪᏴᏟᎠᎬᏀᎻᎥᎫᏦᏞᎷᏢᏒᏚᎢᏙᎳᎩᏃ"),
  ("abcdefghijklmnopqrstuvwxyz", "🇦🇧🇨🇩🇪🇫🇬🇭🇮🇯🇰🇱🇲🇳🇴🇵🇶🇷🇸🇹🇺🇻🇼🇽🇾🇿"),
]

fn all_lookalikes() -> Map<Char, List<Char>> {
  var others = Map<Char, List<Char>>()
  for (plain, disguised) in alphabets {
    for at, char in disguised.char_list() {
      edit of_plain = others.get_or_insert(Char(plain[at]), [])
      of_plain.push_unique(unicode.lower_char(char))
      of_plain.push_unique(unicode.upper_char(char))
    }
  }

  // Unicode promises that each script's digits are in a row, from 0 to 9.
  for at, char in chars_with("Nd") { others.get_or_insert(Char('0' + u8(at % 10)), []).push(char) }

  others
}

fn pick<T: Copy>(edit rng: Rng, choices: [T]) -> T { choices[rng.below(choices.size)] }

fn disguise(edit rng: Rng, name: Str) -> Text {
  chance = pick(edit rng, [0.0, 0.2, 0.7])
  var disguised = ""
  for char in name.chars {
    disguised.add(some_invisibles(edit rng, chance / 3.0))
    if lookalikes.get(char.lower_ascii()) is some(others) and rng.chance(chance) {
      disguised.push_char(pick(edit rng, others))
    } else {
      disguised.push_char(char)
    }

    while rng.chance(chance / 2.0) {
      if rng.chance(0.3) { disguised.add(pick(edit rng, ignored)) }
      disguised.add(some_invisibles(edit rng, 0.2))
      disguised.push_char(if Int(char) < 128 { pick(edit rng, marks) } else { '\u{489}' })
    }
  }

  disguised + some_invisibles(edit rng, chance / 3.0)
}

fn some_invisibles(edit rng: Rng, chance: F64) -> Text {
  var text = ""
  while rng.chance(chance) {
    kind = rng.below(invisibles.size)
    text.push_char(pick(edit rng, invisibles[kind]))
  }

  text
}

// Some of these join, some fold to digits, and some put a stem's digits beyond an ending's 18.
const pieces: List<Text> = [
  "r", "n", "m", "v", "w", "o", "I", "x", "Ace", "6", "9", "0", "_", "Д", "狼", "1234567012345",
]

fn plain_name(edit rng: Rng, stems: [Text]) -> Text {
  stem = pick(edit rng, stems)
  if rng.chance(0.1) { stem } else { stem + (55 + rng.below(60)).zero_pad(rng.below(4)) }
}

test "a disguise changes no verdict, whichever version saved the snapshot" (seed: u64) {
  set_time_limit(120s)
  var rng = random.new(seed)
  barred: List<BarredNumber> =
    List.filled_by(rng.below(4), _ => pick(edit rng, [69, 7, 101, 60, 96]))
  rules = Rules { max_length: 1000, barred }
  stems = List.filled_by(3, _ => List.filled_by(rng.below(4), _ => pick(edit rng, pieces)).join(""))
  taken = List.filled_by(rng.below(200), _ => plain_name(edit rng, stems))
  reserved = List.filled_by(rng.below(20), _ => plain_name(edit rng, stems))
  plain = snapshot_of(taken, reserved, rules)

  disguised_taken = taken.map(name => disguise(edit rng, name))
  disguised_reserved = reserved.map(name => disguise(edit rng, name))
  snapshots = [
    snapshot_of(disguised_taken, disguised_reserved, rules),
    Snapshot.from_bytes(old_formats.save(:version_1, disguised_taken, disguised_reserved, rules)),
    Snapshot.from_bytes(old_formats.save(:version_3, disguised_taken, disguised_reserved, rules)),
    Snapshot.from_bytes(old_formats.save(:version_4, disguised_taken, disguised_reserved, rules)),
  ]

  for snapshot in snapshots {
    expect snapshot.to_bytes() == plain.to_bytes()
    for name in taken + reserved + List.filled_by(50, _ => plain_name(edit rng, stems)) {
      expect snapshot.check(disguise(edit rng, name)) == plain.check(name)
    }

    for name in List.filled_by(5, _ => plain_name(edit rng, stems)) {
      expect snapshot.suggest(name) == plain.suggest(name)
    }
  }
}

test "no mark in Unicode frees a name" {
  snapshot = snapshot_of(["Wolf7"], ["Admin"], Rules { max_length: 16, barred: [69] })
  for mark in marks {
    expect snapshot.check("A{mark}dmin") == :reserved
    expect snapshot.check("Wolf7{mark}") == :taken
    expect snapshot.check("Wolf6{mark}9") == :barred
  }
}

test "no invisible character frees a name, wherever it's put" {
  snapshot = snapshot_of(["Wolf7", "कुल"], ["Admin"], Rules { max_length: 16, barred: [69] })
  name = each("Adrnin", "Wolf7", "Wolf69", "कुल")
  for at in 0..=name.char_count() {
    before = name.first_chars(at)
    for char in invisibles.join([]) {
      expect snapshot.check("{before}{char}{name[before.size..]}") == snapshot.check(name)
    }
  }
}

test "nothing invisible after a name's number changes its suggestions" (seed: u64) {
  var rng = random.new(seed)
  stems = List.filled_by(3, _ => List.filled_by(rng.below(4), _ => pick(edit rng, pieces)).join(""))
  taken = List.filled_by(50, _ => plain_name(edit rng, stems))
  snapshot = snapshot_of(taken, [], Rules { max_length: rng.below(24), barred: [69] })
  open = snapshot.open()
  for _ in 0..10 {
    name = disguise(edit rng, pick(edit rng, stems)) + rng.below(120).zero_pad(rng.below(4))
    pasted = name + some_invisibles(edit rng, 0.8)
    expect snapshot.suggest(pasted) == snapshot.suggest(name)
    expect open.suggest(pasted) == snapshot.suggest(name)
    expect snapshot.suggest_with_shortening(pasted) == snapshot.suggest_with_shortening(name)
    expect open.suggest_with_shortening(pasted) == snapshot.suggest_with_shortening(name)
  }
}

test "each lookalike, in either case, stands for its own letter or digit and no other" {
  rules = Rules { max_length: 16 }
  for plain, others in lookalikes {
    snapshot = snapshot_of([], ["{plain}"], rules)
    for other_plain, its_others in lookalikes {
      for other in its_others {
        expect snapshot.check("{other}\u{e31}") == snapshot.check("{other_plain}")
      }
    }

    for other in others {
      saved = Snapshot.from_bytes(old_formats.save(:version_3, [], ["{other}"], rules))
      expect saved.check("{plain}") == :reserved
    }
  }
}
