// Asks for suggestions with shortening.

import names { Rules, Snapshot }
import random { Rng }

import ./helpers { ask }
import ./properties { chars_with }
import ./snapshots { numbered, snapshot_of }

fn rangers(taken: [Text] = [], reserved: [Text] = [], max_length: Size = 16) -> Snapshot {
  snapshot_of(["NightStormRanger", "Wolf68"] + taken, reserved, Rules { max_length, barred: [69] })
}

test "a name that fills the limit is shortened only if that's asked for, and needed" {
  snapshot = rangers()
  expect ask(snapshot, "NightStormRanger", 3).shortened
    == ["NightStormRange1", "NightStormRange2", "NightStormRange3"]
  expect snapshot.suggest("NightStormRanger", 3).is_empty()
  expect ask(snapshot, "Wolf68", 3).shortened == ["Wolf67", "Wolf70", "Wolf66"]
  expect snapshot.suggest("Wolf68", 3) == ["Wolf67", "Wolf70", "Wolf66"]
  expect ask(snapshot, "NightStormRanger", 0).shortened.is_empty()
}

test "another character is dropped once a stem's endings run out" {
  snapshot = rangers(numbered("NightStormRange", 1, 7), reserved: ["NightStormRang1"])
  expect ask(snapshot, "NightStormRanger").shortened
    == numbered("NightStormRange", 8, 9) + numbered("NightStormRang", 2, 4)
}

test "a full stem is shortened, and isn't filled up with another padding" {
  taken = numbered("Wolf", 0, 99) + ["Wolf"]
  snapshot = snapshot_of(taken, ["Admin"], Rules { max_length: 6, barred: [69] })
  expect ask(snapshot, "Wolf07").verdict == :free
  expect ask(snapshot, each("Wolf", "Wolf42"), 3).unshortened.is_empty()
  expect ask(snapshot, "Wolf", 3).shortened == ["Wol1", "Wol2", "Wol3"]
  expect ask(snapshot, "Wolf42", 3).shortened == ["Wol42", "Wol43", "Wol41"]
}

test "an open snapshot's shortened names follow its changes" {
  var open = rangers().open()
  expect open.sign_up("NightStormRange1") == :free
  expect open.suggest_with_shortening("NightStormRanger", 2) == numbered("NightStormRange", 2, 3)
  open.release("NightStormRanger")
  expect open.suggest_with_shortening("NightStormRanger", 3)
    == ["NightStormRanger", "NightStormRange2", "NightStormRange3"]
}

test "the whole typed ending is kept, with its padding" {
  snapshot = rangers()
  expect ask(snapshot, "NightStormRanger42", 3).shortened
    == ["NightStormRang42", "NightStormRang43", "NightStormRang41"]
  expect ask(snapshot, " NightStormRanger007 ", 3).shortened
    == ["NightStormRan007", "NightStormRan008", "NightStormRan006"]
}

test "the suggestions without shortening come first, even if they've lost a digit" {
  snapshot = rangers(numbered("NightStormRange", 0, 8))
  expect ask(snapshot, "NightStormRange42", 2).shortened == ["NightStormRange9", "NightStormRang42"]
}

test "marks and spaces are dropped with the last character" {
  taken: List<Text> = ["NightStormRang X", "NightStormRange\u{301}"]
  expect ask(rangers(taken), each(taken), 2).shortened == ["NightStormRang1", "NightStormRang2"]
}

test "an emoji is dropped whole" {
  (name, stem) = each(
    ("NightStormRang🇺🇸", "NightStormRang"),
    ("NightStormRang👍🏽", "NightStormRang"),
    ("NightStormRa🇺🇸🇩🇪", "NightStormRa🇺🇸"),
    ("NightStormRan\u{1f468}\u{200d}\u{1f469}\u{200d}\u{1f467}", "NightStormRan"),
  )

  expect ask(rangers([name]), name, 2).shortened == numbered(stem, 1, 2)
}

test "a name that's one emoji can't be shortened" {
  expect ask(rangers(["🇺🇸"], max_length: 2), "🇺🇸", 2).shortened.is_empty()
}

test "a long row of flags is cut between two of them" {
  expect ask(rangers(), "🇺🇸".repeat(50_000), 1).shortened == ["🇺🇸".repeat(7) + "1"]
}

test "a stem is never blank, and never offered without a number" {
  expect ask(rangers(["Ab"], max_length: 2), "Ab", 12).shortened == numbered("A", 1, 9)
  expect ask(rangers(["Ab"], max_length: 2), "Ab", Size.largest()).shortened == numbered("A", 1, 9)
  expect ask(rangers(["A"], max_length: 1), "A").shortened.is_empty()
  expect ask(rangers(max_length: 2), "\u{200b}Ab").shortened.is_empty()
}

test "a name that's far too long is shortened" {
  expect ask(rangers(), "x".repeat(100_000), 1).shortened == ["x".repeat(15) + "1"]
}

test "a blank, misleading or barred name isn't mended by shortening it" {
  name = each(
    "",
    "\u{200b}".repeat(20),
    "Night69StormRanger",
    "NightStormRanger69x",
    "NightStormRanger\u{202e}",
    "NightStormRanger\u{202e}7",
  )

  expect ask(rangers(), name).shortened.is_empty()
}

test "digits that are left at the end of a stem aren't varied, but can start a barred number" {
  expect ask(rangers(max_length: 3), "R2D5", 3).shortened == ["R25", "R26", "R24"]
  expect ask(rangers(max_length: 3), "R6D9", 2).shortened == ["R68", "R67"]
  expect ask(rangers(), "NightStormRanger69", 2).shortened
    == ["NightStormRang70", "NightStormRang68"]
}

test "all but the last 18 digits of an ending are shortened with the stem" {
  ending = "0".repeat(17)
  expect ask(rangers(max_length: 22), "Fox1{"2".repeat(20)}{ending}7", 2).shortened
    == ["Fox1{ending}7", "Fox1{ending}8"]
}

test "a name that two stems lead to is offered once, and so are lookalikes" {
  expect ask(rangers(), "NightStormRangel", 2).shortened == ["NightStormRangel", "NightStormRange2"]
  expect ask(rangers(["Wolf"], max_length: 4), "Wolf", 20).shortened
    == numbered("Wol", 1, 9) + numbered("Wo", 1, 10) + ["Wo20"]
  expect ask(rangers(["R2D"], max_length: 3), "R2D", 30).shortened
    == numbered("R2", 1, 9) + numbered("R", 1, 20) + ["R30"]
}

// This looks at the harm and not at the model.
test "any name's suggestions can all be signed up, and start with those without shortening" (
  stem: Text,
  number: u64?,
  limit: u8,
  count: u8,
) {
  name = stem + (number.map(n => "{n}") else "")
  snapshot = rangers([name], max_length: limit % 24)
  suggestions = ask(snapshot, name, count).shortened
  expect suggestions.size <= count and suggestions.starts_with(snapshot.suggest(name, count))
  var open = snapshot.open()
  for suggestion in suggestions { expect open.sign_up(suggestion) == :free }
}

const pictures: List<Char> = chars_with("Extended_Pictographic")
const people: List<Char> = chars_with("Emoji_Modifier_Base")
const skin_tones: List<Char> = chars_with("Emoji_Modifier")
const flag_letters: List<Char> = chars_with("Regional_Indicator")

fn one_of(edit rng: Rng, chars: [Char]) -> Text { "{chars[rng.below(chars.size)]}" }

fn picture(edit rng: Rng) -> Text {
  match rng.below(3) {
    0 => one_of(edit rng, pictures)
    1 => one_of(edit rng, pictures) + "\u{fe0f}"
    else => one_of(edit rng, people) + one_of(edit rng, skin_tones)
  }
}

// A letter, or an emoji of any of Unicode's kinds.
fn symbol(edit rng: Rng) -> Text {
  match rng.below(5) {
    0 => "x"
    1 => "#\u{fe0f}\u{20e3}"
    2 => one_of(edit rng, flag_letters) + one_of(edit rng, flag_letters)
    3 => "🏴\u{e0067}\u{e0062}\u{e0077}\u{e006c}\u{e0073}\u{e007f}"
    else => List.filled_by(1 + rng.below(4), _ => picture(edit rng)).join("\u{200d}")
  }
}

// This knows where each emoji ends because it made them. With only 9s allowed, a list is short
// enough to show every stem.
test "a name is cut between each two of its emoji, and never inside one" (seed: u64) {
  var rng = random.new(seed)
  symbols = List.filled_by(1 + rng.below(8), _ => symbol(edit rng))
  name = symbols.join("")
  max_length = rng.below(name.char_count() + 1)
  snapshot = snapshot_of([], rules: Rules { max_length, barred: [0, 1, 2, 3, 4, 5, 6, 7, 8] })
  stems = ask(snapshot, name, Size.largest()).shortened
    .filter(suggestion => suggestion != name)
    .map(suggestion => "{suggestion.trim_end_chars("9")}")
  whole = List.filled_by(symbols.size - 1, at => symbols[..at + 1].join(""))
  expect Set.of(stems) == Set.of(whole.filter(stem => stem.char_count() < max_length))
}
