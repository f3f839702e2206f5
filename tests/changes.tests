// Changes a snapshot that has been saved, loaded and opened.

import cores
import names { OpenSnapshot, Rules, Snapshot }

import ./wolves

test "a sign-up returns the verdict that the name had, and takes only a free one" {
  var open = wolves.opened()
  expect open.sign_up("Wolf66") == :free
  expect open.sign_up("W0IF66") == :taken and open.sign_up("Adrnin") == :reserved
  expect open.sign_up("Wolf69") == :barred and open.sign_up("\u{202e}Fox") == :misleading
  expect open.sign_up("F o x" + " ".repeat(12)) == :too_long and open.sign_up(" ") == :blank
  expect open.check("Fox") == :free
  expect open.suggest("Wolf68", 3) == ["Wolf71", "Wolf65", "Wolf72"]
}

test "a release goes by lookalikes, and frees no other name" {
  var open = wolves.opened()
  open.release("VVOLF68")
  open.release("Bond07")
  expect open.check("Wolf68") == :free and open.check("Wolf69") == :barred
  expect open.check("Bond7") == :taken and open.check("Bond007") == :taken
  expect open.suggest("Wolf70", 3) == ["Wolf71", "Wolf72", "Wolf68"]
  expect open.to_bytes() == wolves.saved(["Wolf67", "Wolf70", "Bond7", "Bond007"])
}

test "a reserved name has to be unreserved before it can be released" {
  var open = wolves.opened()
  open.release("Admin")
  open.add_taken("Admin")
  expect open.check("Admin") == :reserved
  open.unreserve("Admin")
  expect open.check("Admin") == :taken
  open.release("Admin")
  expect open.check("Admin") == :free
  open.unreserve("Fox")
  expect open.check("Fox") == :free
  open.add_reserved("Wolf67")
  expect open.check("Wolf67") == :reserved
}

test "a rename releases the old name only if the new one can be had" {
  var open = wolves.opened()
  expect open.rename("Wolf67", "WOLF67") == :free and open.check("Wolf67") == :taken
  expect open.rename("Wolf67", "Wolf68") == :taken
  expect open.check("Wolf67") == :taken and open.check("Wolf68") == :taken
  expect open.rename("Wolf67", "Fox") == :free
  expect open.check("Wolf67") == :free and open.check("Fox") == :taken
  expect open.rename("Wolf69", "Otter") == :free
  expect open.rename("Admin", "ADMIN") == :reserved
  expect open.rename("Nobody", "Bond7") == :taken and open.check("Nobody") == :free
}

test "a rename frees the old name, however many accounts had it or a lookalike" {
  var open = wolves.opened(["Wolf", "W0lf"])
  expect open.rename("Wolf", "Fox") == :free and open.check("W0lf") == :free
  expect open.sign_up("WOLF") == :free
  expect open.sign_up("Wolf") == :taken
}

test "a name that breaks the rules can be added, released and renamed from" {
  var open = wolves.opened()
  name = each("Fox\u{200e}3", "Fox3" + " ".repeat(16))
  open.add_taken(name)
  expect open.check("Fox3") == :taken
  expect open.rename("Fox3", name) != :free and open.check("Fox3") == :taken
  expect open.rename(name, "Fox3") == :free and open.check("Fox3") == :taken
  open.release(name)
  expect open.check("Fox3") == :free
}

test "a name that's released from a full stem is offered from any distance" {
  var open = wolves.opened(List.filled_by(1500, number => "Ace{number}"))
  for number in 1500..2100 { _ = open.sign_up("Ace{number}") }
  released = each(7, 68, 70, 999, 1000, 1499, 1500, 1999)
  open.release("Ace{released}")
  expect open.suggest("Ace1", 2) == ["Ace{released}", "Ace2100"]
  expect open.suggest("Ace2050", 3000).has("Ace{released}")
  expect open.sign_up("Ace{released}") == :free and open.suggest("Ace1", 1) == ["Ace2100"]
}

// "Bill" and a digit is b1110 to b1119, all of which would be barred if they were typed so.
test "an ending that's barred only when it's typed in digits is still offered in letters" {
  var open = wolves.opened(["Bill"], Rules { max_length: 5, barred: [11] })
  for number in 1000..1220 { _ = open.sign_up("b{number}") }
  expect open.suggest("b1105", 1) == ["b999"] and open.suggest("Bill", 2) == ["Bill2", "Bill3"]
  for number in 0..10 { _ = open.sign_up("Bill{number}") }
  expect open.suggest("Bill").is_empty()
  open.release("b1115")
  expect open.suggest("Bill") == ["Bill5"] and open.suggest("b1105", 1) == ["b999"]
}

test "the end of a stem can start a barred number, once there are over 18 digits" {
  zeros = "0".repeat(17)
  var open = wolves.opened([], Rules { max_length: 30, barred: [69] })
  expect open.sign_up("x68{"9".repeat(17)}") == :free
  expect open.suggest("x69{zeros}", 1) == ["x68{"9".repeat(16)}8"]
  expect open.suggest("x59{zeros}", 1) == ["x59{zeros}"]
}

test "a barred gap is saved as closed just while there's a name on each side" {
  var open = wolves.opened([])
  for name in ["x68999", "x69500", "x70000"] { open.add_taken(name) }
  expect open.to_bytes() == wolves.saved(["x68999", "x70000"])

  var again = Snapshot.from_bytes(open.to_bytes()).open()
  again.release("x69500")
  expect again.to_bytes() == open.to_bytes()
  again.release("x70000")
  expect again.to_bytes() == wolves.saved(["x68999"])
}

test "any text can be added and released" (names: List<Text>, rules: Rules) {
  var open = wolves.opened([], rules)
  for name in names { open.add_taken(name) }
  expect open.to_bytes() == wolves.saved(names, rules)

  open = Snapshot.from_bytes(open.to_bytes()).open()
  for name in names { open.release(name) }
  expect open.to_bytes() == wolves.saved([], rules)
}

locked port Server = OpenSnapshot { sign_up }

test "of the players who ask for lookalikes at the same time, just one gets each name" {
  simulate(only: [], () => {
    with Server = wolves.opened() {
      won = cores.map(["Fox", "F0X", "Fóx"], stem => {
        [1, 2, 3].filter(number => Server.sign_up("{stem}{number}") == :free)
      })

      expect won.flat_map(numbers => numbers).sorted() == [1, 2, 3]
    }
  })
}
