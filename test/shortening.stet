// Asks for suggestions with shortening in a game of a million names, and for very long names.

import names { Rules }

import /bench/made_up
import /tests/model { Model }
import /tests/snapshots { snapshot_of }

const rules = Rules { max_length: 12, barred: [69, 101] }

// Each long name takes under a second. Reading all of it again for each stem would take hours.
const time_limit = 30s

fn main() {
  compare_with_model()
  many = 1_000_000
  shorten("x".repeat(many), "xxxxxxxxxxx1")
  shorten("狼".repeat(many) + "007", "狼".repeat(9) + "007")
  shorten("e\u{301}".repeat(many), "e\u{301}".repeat(5) + "1")
  shorten("Wolf" + "\u{5b1}\u{5b0}".repeat(many), "Wol1")
  shorten("Wolf" + "\u{200b}".repeat(many) + "\u{301}", "Wol1")
  shorten("Wolf" + " ".repeat(many) + "x", "Wolf1")
  shorten("🇺🇸".repeat(many), "🇺🇸".repeat(5) + "1")
  shorten("Wolf" + "👩\u{200d}".repeat(many), "Wolf1")
  shorten("7".repeat(many) + "x", "777777777771")
}

fn compare_with_model() {
  taken = made_up.names(1_000_000, seed: 1)
  (snapshot, model) = (snapshot_of(taken, [], rules), Model.of(taken, [], rules))
  var open = snapshot_of([], [], rules).open()
  for name in taken { open.add_taken(name) }
  for name in taken[..10_000] {
    suggestions = snapshot.suggest_with_shortening(name)
    if suggestions.size != 5 { panic("{name} has too few suggestions") }
    if suggestions != model.suggest_with_shortening(name, 5) { panic("{name} isn't the model's") }
    if suggestions != open.suggest_with_shortening(name) { panic("{name} differs once it's open") }
  }
}

fn shorten(name: Str, expected: Str) {
  snapshot = snapshot_of([], [], rules)
  deadline = Clock.monotonic() + time_limit
  if snapshot.suggest_with_shortening(name, 1) != [expected]
      or snapshot.open().suggest_with_shortening(name, 1) != [expected] {
    panic("a long name doesn't lead to {expected}")
  }

  if Clock.monotonic() > deadline { panic("shortening a name to {expected} is too slow") }
}
