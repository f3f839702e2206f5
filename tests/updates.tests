// Keeps screens in step with a server.

import names { Rules, Snapshot }

import ./helpers { from_hex, with_checksum }
import ./wolves

// The update of a server that has signed up Fox1, and nothing else.
fn first_update() -> List<u8> {
  var server = wolves.opened()
  _ = server.sign_up("Fox1")
  server.write_update()
}

test "updates are applied in order, from the start or from a later snapshot" {
  var server = wolves.opened()
  _ = server.sign_up("Fox1")
  a = server.write_update()
  server.release("Wolf68")
  _ = server.sign_up("Fox2")
  b = server.write_update()
  saved = server.to_bytes()
  _ = server.sign_up("Fox3")
  c = server.write_update()

  var screen = wolves.opened()
  expect screen.apply_update(b) fails :does_not_fit
  screen.apply_update(a)
  expect screen.apply_update(a) fails :does_not_fit
  screen.apply_update(b)
  screen.apply_update(c)

  var second = Snapshot.from_bytes(saved).open()
  second.apply_update(c)
  expect screen.to_bytes() == server.to_bytes() and second.to_bytes() == server.to_bytes()
  last = Snapshot.from_bytes(server.to_bytes())
  expect ["Fox1", "Fox2", "Fox3"].all(name => last.check(name) == :taken)
  expect last.check("Wolf68") == :free
}

test "an old update fits again if the names are back as they were, and then the next one doesn't" {
  var server = wolves.opened(["Wolf"]), screen = wolves.opened(["Wolf"])
  server.release("Wolf")
  a = server.write_update()
  expect server.sign_up("Wolf") == :free
  b = server.write_update()
  expect server.sign_up("Fox") == :free
  c = server.write_update()

  for update in [a, b, a] { screen.apply_update(update) }
  expect screen.check("Wolf") == :free
  expect screen.apply_update(c) fails :does_not_fit
  expect screen.check("Fox") == :free
}

test "a screen notices that it missed a rename, even between names that a player chose" {
  (first, second) = each(("Wolf", "Otter"), ("?kdɐþvፔ:㼽}", "_^c15w,jፔ:4q0g"))
  var server = wolves.opened(["Wolf7", "Wolf68"]), screen = wolves.opened(["Wolf7", "Wolf68"])
  expect server.sign_up(first) == :free
  a = server.write_update()
  expect server.rename(first, second) == :free
  b = server.write_update()
  expect server.sign_up("Fox") == :free
  c = server.write_update()

  screen.apply_update(a)
  expect screen.apply_update(c) fails :does_not_fit
  expect screen.check("Fox") == :free
  screen.apply_update(b)
  screen.apply_update(c)
  expect screen.check(first) == :free
  expect screen.check(second) == :taken and screen.check("Fox") == :taken
}

// Opening deals the endings of so large a stem out to several cores.
test "a screen fits a server that got its many names one at a time" {
  var server = wolves.opened()
  for step in 0..each(2000, 4001, 9002) { server.add_taken("Player{step * 7919}") }
  _ = server.write_update()
  var screen = Snapshot.from_bytes(server.to_bytes()).open()
  _ = server.sign_up("Fox")
  screen.apply_update(server.write_update())
  expect screen.check("Fox") == :taken
}

test "a copy with other rules refuses an update" {
  var screen = wolves.opened(
    game_rules: each(
      Rules { max_length: 12, barred: [69] },
      Rules { max_length: 16, barred: [69, 420] },
      Rules { max_length: 16, barred: [69, 69] },
    )
  )

  expect screen.apply_update(first_update()) fails :does_not_fit
}

test "a copy has to list the barred numbers in the same order" {
  rules = Rules { max_length: 16, barred: [69, 420] }
  var server = wolves.opened([], rules), screen = wolves.opened([], rules)
  expect server.sign_up("Fox") == :free
  update = server.write_update()
  screen.apply_update(update)
  expect screen.check("Fox") == :taken

  var other = wolves.opened([], Rules { ..rules, barred: [420, 69] })
  expect other.apply_update(update) fails :does_not_fit
  expect other.check("Fox") == :free
}

test "a copy with other names refuses an update, until it has the same ones again" {
  var screen = wolves.opened()
  _ = screen.sign_up("Otter")
  expect screen.apply_update(first_update()) fails :does_not_fit
  screen.release("Otter")
  screen.unreserve("Admin")
  expect screen.apply_update(first_update()) fails :does_not_fit
  screen.add_reserved("Admin")

  // A name with a barred ending isn't saved, so it makes no difference.
  screen.add_taken("Wolf69")
  screen.apply_update(first_update())
  expect screen.check("Fox1") == :taken
}

test "an update with any bit flipped, or cut short anywhere, is refused as damaged" {
  update = first_update()
  var screen = wolves.opened(each(wolves.taken, []))
  before = screen.to_bytes()
  for bit in 0..8 * update.size {
    var changed = copy update
    changed[bit / 8] ^= u8(1) << (bit % 8)
    expect screen.apply_update(changed) fails :damaged
  }

  for size in 0..update.size { expect screen.apply_update(update[..size]) fails :damaged }
  expect screen.apply_update(concat([update, [0]])) fails :damaged
  expect screen.apply_update(wolves.saved()) fails :damaged
  expect screen.check("Fox1") == :free and screen.to_bytes() == before
}

test "an update with no changes fits the same copies, as often as it's applied" {
  var server = wolves.opened(), screen = wolves.opened()
  empty = server.write_update()
  _ = server.sign_up("Otter")
  server.release("Otter")
  expect server.write_update() == empty

  screen.apply_update(empty)
  screen.apply_update(empty)
  expect screen.to_bytes() == wolves.saved()
  screen.release("Bond7")
  expect screen.apply_update(empty) fails :does_not_fit
}

test "saving doesn't affect an update" {
  var server = wolves.opened()
  _ = server.sign_up("Fox1")
  _ = server.to_bytes()
  expect server.write_update() == first_update()
}

test "the changes that a copy applies are in its own next update" {
  var relay = wolves.opened(), screen = wolves.opened()
  relay.apply_update(first_update())
  relay.add_reserved("Mod")
  screen.apply_update(relay.write_update())
  expect screen.check("Fox1") == :taken and screen.check("Mod") == :reserved
}

// If this fails, a screen and a server of different builds won't keep in step. The fingerprint was
// added up a name at a time, with another program's SHA-256.
test "the format of an update, worked by hand" {
  fingerprint = from_hex("5c9c6095a6b448be539fde9ae8535317e40059de3a59b3bc2fd51ab5a5ee1395")
  expect first_update() == with_checksum(concat(["NAMU", [5], fingerprint, [1, 1, 4], "f0x1"]))
}

test "an update from another version doesn't fit" {
  var contents = first_update(), screen = wolves.opened()
  contents.truncate(contents.size - 4)
  contents[4] = each(4, 6)
  expect screen.apply_update(with_checksum(contents)) fails :does_not_fit
}

test "a forged update is applied whole or not at all, and leaves a snapshot that loads" (mask: u8) {
  var server = wolves.opened()
  _ = server.rename("Wolf68", "Fox1")
  server.add_reserved("Дракон7")
  update = server.write_update()
  for at in 0..update.size - 4 {
    var contents = copy update[..update.size - 4], screen = wolves.opened()
    contents[at] ^= mask
    screen.apply_update(with_checksum(contents)) catch _ {
      expect screen.to_bytes() == wolves.saved()
    }

    expect Snapshot.from_bytes(screen.to_bytes()).suggest("Wolf68") == screen.suggest("Wolf68")
  }
}
