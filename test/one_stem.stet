// Has 100,000 players ask for a stem that millions have already, and then as many leave it.

import names { BarredNumber, Builder, OpenSnapshot, Rules, Snapshot }

import /tests/snapshots { numbered, snapshot_of }

const player_count = 100_000

// Each part takes a second or two. A search that stopped at every gap would take many minutes.
const time_limit = 30s

fn main() {
  var open = opened("Ace", [69])
  open.release("Ace500000")
  first_names = sign_up_all(edit open, "Ace1")[..3]
  if first_names != ["Ace0", "Ace500000", "Ace1000001"] { panic("the first got {first_names}") }

  // A table can't close the gaps that these leave, since letters could spell them.
  come_and_go("Ace", [69, 101])
  come_and_go("Bill", [11])
  come_and_go("Ace", List.filled_by(10, digit => 10 + digit))
  release_from_bitmap()
}

// The stem has each ending from 1 to a million that the rules allow.
fn opened(stem: Str, barred: [BarredNumber]) -> OpenSnapshot {
  rules = Rules { max_length: 16, barred }
  empty = snapshot_of([], [], rules)
  taken = numbered(stem, 1, 1_000_000).filter(name => empty.check(name) == :free)
  Snapshot.from_bytes(snapshot_of(taken, ["Admin"], rules).to_bytes()).open()
}

fn sign_up_all(edit open: OpenSnapshot, wanted: Str) -> List<Text> {
  deadline = Clock.monotonic() + time_limit
  var given = List<Text>()
  for _ in 0..player_count {
    [name] = open.suggest(wanted, 1) else panic("{wanted} has no suggestion")
    if open.sign_up(name) != :free { panic("{name} was offered, but isn't free") }
    if Clock.monotonic() > deadline { panic("signing up for {wanted} is too slow") }
    given.push(name)
  }

  given
}

fn come_and_go(stem: Str, barred: [BarredNumber]) {
  var open = opened(stem, barred)
  saved = open.to_bytes()
  given = sign_up_all(edit open, "{stem}2")
  if given != Snapshot.from_bytes(saved).suggest("{stem}2", player_count) {
    panic("the players didn't get the closest names, with {barred} barred")
  }

  deadline = Clock.monotonic() + time_limit
  for name in reverse given {
    open.release(name)
    if open.suggest("{stem}2", 1) != [name] { panic("{name} isn't offered once it's released") }
    if Clock.monotonic() > deadline { panic("releasing {stem} is too slow") }
  }

  if open.to_bytes() != saved { panic("the releases didn't undo the sign-ups") }
}

// Nine million endings in a row and then a patchy million make one bitmap, with a very long run.
fn release_from_bitmap() {
  var builder = Builder(Rules { max_length: 16 })
  for number in 0..10_000_000 {
    if number < 9_000_000 or number % 2 == 0 { builder.add_taken("Ace{number}") }
  }

  var open = builder.finish().open()
  deadline = Clock.monotonic() + time_limit
  for step in 0..player_count {
    name = "Ace{8_000_000 - 3 * step}"
    open.release(name)
    if open.suggest("Ace5000000")[0] != name { panic("{name} isn't offered once it's released") }
    if Clock.monotonic() > deadline { panic("releasing from a bitmap is too slow") }
  }
}
