// Names with characters that don't show.

import names { Snapshot, Verdict }

import ./wolves

fn snapshot_with(more: [Text] = []) -> Snapshot {
  Snapshot.from_bytes(wolves.saved(["Wolf7", "Wolf68"] + more)) catch e { panic("{e}") }
}

// This and `suggested` also try each case once the snapshot is open.
fn checked(snapshot: Snapshot, name: Str) -> Verdict {
  expect snapshot.open().check(name) == snapshot.check(name)
  snapshot.check(name)
}

// None of these lists is short for want of room, so shortening adds nothing.
fn suggested(snapshot: Snapshot, name: Str, count: Size) -> List<Text> {
  (suggestions, open) = (snapshot.suggest(name, count), snapshot.open())
  expect open.suggest(name, count) == suggestions
  expect snapshot.suggest_with_shortening(name, count) == suggestions
  expect open.suggest_with_shortening(name, count) == suggestions
  suggestions
}

test "a name with a control character is misleading, and has no suggestions" {
  name = each(
    "x\u{8}Admin",
    "x\nAdmin",
    "Admin\u{1b}[m",
    "Admin\u{0}x",
    "x\u{2028}Admin",
    "Fox\u{9b}",
    "Wolf68\t",
    "\nFox",
  )

  snapshot = snapshot_with()
  expect checked(snapshot, name) == :misleading
  expect suggested(snapshot, name, 5).is_empty()

  var open = snapshot.open()
  expect open.sign_up(name) == :misleading and open.rename("Wolf68", name) == :misleading
  expect open.to_bytes() == snapshot.to_bytes()
}

test "a tab alone is blank, and a space isn't a control character" {
  expect checked(snapshot_with(), "\t") == :blank
  expect checked(snapshot_with(), "Red Fox") == :free
}

test "a control character is ignored in a name that's added" {
  expect checked(snapshot_with(["Fo\u{8}x"]), "Fox") == :taken

  var open = snapshot_with().open()
  open.add_taken("Fo\u{8}x")
  open.add_reserved("Mod\n")
  expect open.check("Fox") == :taken and open.check("Mod") == :reserved
}
