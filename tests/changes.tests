// Changes a snapshot that has been saved, loaded and opened.

import cores
import names { OpenSnapshot }

import ./wolves

test "a sign-up returns the verdict that the name had, and takes only a free one" {
  var open = wolves.opened()
  expect open.sign_up("Wolf66") == :free
  expect open.sign_up("W0IF66") == :taken and open.sign_up("Adrnin") == :reserved
  expect open.sign_up("Wolf69") == :barred and open.sign_up("\u{202e}Fox") == :misleading
  expect open.sign_up("F o x" + " ".repeat(12)) == :too_long and open.sign_up(" ") == :blank
  expect open.check("Fox") == :free
}

test "a release goes by lookalikes, and frees no other name" {
  var open = wolves.opened()
  open.release("VVOLF68")
  open.release("Bond07")
  expect open.check("Wolf68") == :free and open.check("Wolf69") == :barred
  expect open.check("Bond7") == :taken and open.check("Bond007") == :taken
}

test "a reserved name has to be unreserved before it can be released" {
  var open = wolves.opened()
  open.release("Admin")
  open.add_taken("Admin")
  expect open.check("Admin") == :reserved
  open.unreserve("Admin")
  expect open.check("Admin") == :taken
  open.release("Admin")
  expect open.check("Admin") == :free
  open.unreserve("Fox")
  expect open.check("Fox") == :free
  open.add_reserved("Wolf67")
  expect open.check("Wolf67") == :reserved
}

test "a rename releases the old name only if the new one can be had" {
  var open = wolves.opened()
  expect open.rename("Wolf67", "WOLF67") == :free and open.check("Wolf67") == :taken
  expect open.rename("Wolf67", "Wolf68") == :taken
  expect open.check("Wolf67") == :taken and open.check("Wolf68") == :taken
  expect open.rename("Wolf67", "Fox") == :free
  expect open.check("Wolf67") == :free and open.check("Fox") == :taken
  expect open.rename("Wolf69", "Otter") == :free
  expect open.rename("Admin", "ADMIN") == :reserved
  expect open.rename("Nobody", "Bond7") == :taken and open.check("Nobody") == :free
}

test "a name that breaks the rules can be added, released and renamed from" {
  var open = wolves.opened()
  name = each("Fox\u{200e}3", "Fox3" + " ".repeat(16))
  open.add_taken(name)
  expect open.check("Fox3") == :taken
  expect open.rename("Fox3", name) != :free and open.check("Fox3") == :taken
  expect open.rename(name, "Fox3") == :free and open.check("Fox3") == :taken
  open.release(name)
  expect open.check("Fox3") == :free
}

locked port Server = OpenSnapshot { sign_up }

test "of the players who ask for lookalikes at the same time, just one gets each name" {
  simulate(only: [], () => {
    with Server = wolves.opened() {
      won = cores.map(["Fox", "F0X", "Fóx"], stem => {
        [1, 2, 3].filter(number => Server.sign_up("{stem}{number}") == :free)
      })

      expect won.flat_map(numbers => numbers).sorted() == [1, 2, 3]
    }
  })
}
