// Names with characters that don't show.

import names { Rules, Snapshot, key_of }

import ./helpers { ask, guarded_snapshot }
import ./snapshots { numbered, snapshot_of }
import ./wolves

fn snapshot_with(more: [Text] = []) -> Snapshot {
  Snapshot.from_bytes(wolves.saved(["Wolf7", "Wolf68"] + more)) catch e { panic("{e}") }
}

test "a name with a control character is misleading, and has no suggestions" {
  name = each(
    "x\u{8}Admin",
    "x\nAdmin",
    "Admin\u{1b}[m",
    "Admin\u{0}x",
    "x\u{2028}Admin",
    "Fox\u{9b}",
    "Wolf68\t",
    "\nFox",
  )

  snapshot = snapshot_with()
  expect ask(snapshot, name).verdict == :misleading
  expect ask(snapshot, name, 5).either_way().is_empty()

  var open = snapshot.open()
  expect open.sign_up(name) == :misleading and open.rename("Wolf68", name) == :misleading
  expect open.to_bytes() == snapshot.to_bytes()
}

test "a tab alone is blank, and a space isn't a control character" {
  expect ask(snapshot_with(), "\t").verdict == :blank
  expect ask(snapshot_with(), "Red Fox").verdict == :free
}

test "a control character is ignored in a name that's added" {
  expect ask(snapshot_with(["Fo\u{8}x"]), "Fox").verdict == :taken

  var open = snapshot_with().open()
  open.add_taken("Fo\u{8}x")
  open.add_reserved("Mod\n")
  expect open.check("Fox") == :taken and open.check("Mod") == :reserved
}

test "a format character, U+FFFC or U+1D159 doesn't make a new name" {
  unseen = each("\u{fff9}\u{fffa}\u{fffb}\u{fffc}\u{600}\u{13430}\u{1343f}\u{1d159}".char_list())
  snapshot = snapshot_with()
  expect ask(snapshot, "Admin{unseen}").verdict == :reserved
  expect key_of("Admin{unseen}") == key_of("Admin")
  expect ask(snapshot, "Wolf{unseen}7").verdict == :taken
  expect ask(snapshot, "Wolf6{unseen}9").verdict == :barred
  expect ask(snapshot, "{unseen}").verdict == :blank
  expect ask(snapshot, "Wolf{unseen}7", 1).either_way() == ["Wolf{unseen}8"]
}

test "spaces and invisible characters after the number don't hide it" {
  snapshot = snapshot_with()
  expect ask(snapshot, "Wolf68\u{200b}", 2).either_way() == ["Wolf67", "Wolf70"]
  expect ask(snapshot, "Wolf69\u{200b} \u{fff9}", 2).either_way() == ["Wolf70", "Wolf71"]
  expect ask(snapshot, "Bond007\u{2060}", 2).either_way() == ["Bond007", "Bond008"]
  expect ask(snapshot, "Wolf68" + each("\u{200e}", "\u{200b}\t", "\u{0}"), 2)
    .either_way()
    .is_empty()
}

test "an invisible character before a bare number takes up room, but one after it doesn't" {
  snapshot = snapshot_of(numbered("", 0, 8), ["Admin"], Rules { max_length: 1, barred: [69] })
  expect ask(snapshot, each("7", " 7\u{200b}"), 3).either_way() == ["9"]
  expect ask(snapshot, "\u{200b}7", 3).either_way().is_empty()
}

test "a name with an invisible end is shortened, unless it's misleading or its stem is barred" {
  snapshot = snapshot_of([], ["Admin"], wolves.rules)
  answers = ask(snapshot, "NightStormRanger42\u{200b}", 3)
  expect answers.unshortened.is_empty()
  expect answers.shortened == ["NightStormRang42", "NightStormRang43", "NightStormRang41"]
  refused = each("NightStormRanger42\u{200b}\r", "NightStormRanger6\u{200b}9x")
  expect ask(snapshot, refused, 3).either_way().is_empty()
}

test "any other name keeps its invisible characters" {
  snapshot = snapshot_with()
  free = each("Fox❤\u{fe0f}", "Fox1\u{fe0f}\u{20e3}", "Fox７\u{200b}", "R2D\u{200b}")
  expect ask(snapshot, free, 2).either_way() == [free, "{free}1"]
  expect ask(snapshot, "Wolf68\u{301}", 2).either_way() == ["Wolf68\u{301}1", "Wolf68\u{301}2"]
}

// An Arabic shadda is typed before its vowel, but Unicode's order puts it after.
test "an invisible character between two marks doesn't make a new name" {
  (before, after) = ("محم\u{651}", "\u{64e}د")
  snapshot = snapshot_of([before + after])
  disguised = before + each("\u{34f}", "\u{200b}", " ") + after
  expect snapshot.check(disguised) == :taken
  expect snapshot.suggest(disguised, 1) == ["{disguised}1"]
}

test "a name that changes the direction of its text is refused, and has no suggestions" {
  snapshot = guarded_snapshot()
  name = each("\u{202e}nimdA", "Wolf\u{202e}96", "Wolf\u{200f}9\u{200f}6", "Wolf69\u{2066}")
  expect snapshot.check(name) == :misleading
  expect snapshot.suggest(name).is_empty()
}

test "a name is too long or blank before it's misleading" {
  snapshot = guarded_snapshot()
  long = "\u{202e}" + "a".repeat(16)
  expect snapshot.check("\u{202e}") == :blank and snapshot.check(long) == :too_long
  expect snapshot.suggest(each("\u{202e}", long, "\u{202e}7", " x1234567890123456\u{61c} "))
    .is_empty()
}

test "a direction control is ignored in a name that's added" {
  snapshot = guarded_snapshot(["Fox\u{200e}3"])
  expect snapshot.check("Fox3") == :taken and snapshot.suggest("Fox3", 2) == ["Fox4", "Fox2"]
  expect snapshot_of([], reserved: ["\u{2067}Mod\u{2069}"]).check("Mod") == :reserved
}
