// Cases of checks and suggestions. tests/ has a file for each other subject.

import ./tests/helpers { ask, with_checksum }
import ./tests/snapshots { numbered, roomy, snapshot_of }

test "a check tells taken, reserved and free names apart" {
  snapshot = snapshot_of(["Wolf", "Wolf7", "Wolf7", "Admin", "42"], reserved: ["Admin"])
  expect snapshot.check("Wolf") == :taken and snapshot.check("Wolf7") == :taken
  expect snapshot.check("42") == :taken
  expect snapshot.check("Adrn1n") == :reserved
  expect snapshot.check("Wolf8") == :free and snapshot.check("Admin1") == :free
  expect snapshot.check("") == :blank and snapshot.check(" \u{200b}") == :blank
}

test "an empty snapshot has every name free" { expect snapshot_of([]).check("Wolf") == :free }

test "the length limit counts characters as they were typed" {
  snapshot = snapshot_of(["Wolf123"], rules: Rules { max_length: 6 })
  expect snapshot.check(each("Wolf12", "mmmmmm", "Дракон")) == :free
  expect snapshot.check(each("Wolf123", "Дракон1", "Wolf 12")) == :too_long
}

test "a name with a barred number is refused, whether or not it's taken" {
  snapshot = snapshot_of(["Wolf69"], rules: Rules { ..roomy, barred: [69, 420] })
  expect snapshot.check(each("Wolf69", "Wolf069", "69Wolf", "Wolf42O")) == :barred
  expect snapshot.check("Wolf42") == :free
}

test "suggestions are the closest free numbers, and the higher of a tie comes first" {
  snapshot = snapshot_of(["Wolf", "Wolf1", "Wolf9", "W0lfIO", "Wolf11"], reserved: ["Wolf12"])
  expect snapshot.suggest("Wolf10") == ["Wolf8", "Wolf13", "Wolf7", "Wolf14", "Wolf6"]
  expect snapshot.suggest("WOLF", 2) == ["WOLF2", "WOLF3"]
  expect snapshot.suggest("Wolf1", 3) == ["Wolf2", "Wolf0", "Wolf3"]
  expect snapshot.suggest("Wolf", 0).is_empty() and snapshot.suggest("Fox", 0).is_empty()
}

test "a free name is its own first suggestion" {
  expect snapshot_of([]).suggest("Fox", 2) == ["Fox", "Fox1"]
  expect snapshot_of([]).suggest("Fox7", 2) == ["Fox7", "Fox8"]
}

test "suggestions keep leading zeros" {
  snapshot = snapshot_of(["Bond007", "Bond8", "Bond06", "Bond099"])
  expect snapshot.suggest("Bond007", 2) == ["Bond008", "Bond006"]
  expect snapshot.suggest("Bond099", 2) == ["Bond100", "Bond098"]
}

test "suggestions fit the length limit" {
  snapshot = snapshot_of(["Wolf99"], rules: Rules { max_length: 6 })
  expect snapshot.suggest("Wolf99", 2) == ["Wolf98", "Wolf97"]
  expect snapshot.suggest("Wolf2027", 2) == ["Wolf98", "Wolf97"]
  expect snapshot.suggest("Bond007", 2) == ["Bond07", "Bond08"]
  expect snapshot.suggest("Дракон") == ["Дракон"]
  expect snapshot.suggest("Dragons").is_empty()
  expect snapshot.suggest("Tiger", Size.largest()).size == 10
}

test "suggestions jump over barred numbers" {
  snapshot = snapshot_of([], rules: Rules { ..roomy, barred: [69, 1488] })
  expect snapshot.suggest("x69500000000", 2) == ["x70000000000", "x70000000001"]
  expect snapshot.suggest("x69400000000", 1) == ["x68999999999"]
  expect snapshot.suggest("Bill488", 2) == ["Bill489", "Bill487"]
  expect snapshot.suggest("x69x").is_empty()
  expect snapshot_of([], rules: Rules { ..roomy, barred: List.filled_by(10, digit => digit) })
    .suggest("x5")
    .is_empty()
}

test "letters alone don't make a barred number, but one digit among them does" {
  snapshot = snapshot_of([], ["Admin"], Rules { max_length: 16, barred: [11] })
  expect ask(snapshot, each("Foxll", "FoxII")).verdict == :free
  expect ask(snapshot, each("Fox1l", "Foxl1")).verdict == :barred
  expect ask(snapshot, "Foxll", 3).either_way() == ["Foxll", "Foxll2", "Foxll3"]
  expect ask(snapshot, "Foxl1", 3).either_way() == ["Foxl2", "Foxl0", "Foxl3"]
  expect ask(snapshot, "Fox1l5", 3).either_way().is_empty()
}

test "a blank name has no suggestions, but a bare number does" {
  expect snapshot_of([]).suggest(each("", " ")).is_empty()
  expect snapshot_of(["7"]).suggest("7", 2) == ["8", "6"]
}

test "only the last 18 digits of an ending vary" {
  nines = "9".repeat(18)
  snapshot = snapshot_of(["x{nines}", "x1{"0".repeat(18)}", "Bi11{nines}"])
  expect snapshot.suggest("x{nines}", 1) == ["x{nines[1..]}8"]
  expect snapshot.suggest("x1{"0".repeat(18)}", 1) == ["x1{"0".repeat(17)}1"]
  expect snapshot.suggest("Bill{nines}", 1) == ["Bill{nines[1..]}8"]
}

test "spaces around a name don't reach its suggestions" {
  expect snapshot_of(["Wolf12"]).suggest(" Wolf12\u{a0} ", 2) == ["Wolf13", "Wolf11"]
  expect snapshot_of([]).suggest("Wolf ", 2) == ["Wolf", "Wolf1"]
}

// "xl" and two digits is x100 to x199, so x200 being free says nothing of "xl100".
test "a free ending just past a wish's part of a crowd isn't offered" {
  taken = numbered("x", 100, 199) + numbered("x", 201, 899) + ["xl100"]
  expect snapshot_of(taken, rules: Rules { max_length: 9 }).suggest("xl95", 1) == ["xl101"]
}

test "the first free number is found, however many short ones are taken" {
  taken = each(9, 10, 68, 100, 999, 1050, 10_000, 10_001)
  rules = Rules { max_length: 9, barred: [69, 101] }
  snapshot = snapshot_of(numbered("x", 0, taken - 1), [], rules)
  expect snapshot.suggest(each("x5", "x8"), 1) == ["x{taken}"]
  expect snapshot.suggest("x{taken + 3}", 40).has("x{taken}")
  expect snapshot.suggest("x005", 6)[5] == "x008" and snapshot.suggest("xo5", 6)[5] == "xo8"
}

// The rest are here because they read private fields.

test "a stem that's full but for its barred numbers is one run" {
  taken = numbered("x", 1000, 9999).filter(name => not name.contains("69"))
  snapshot = snapshot_of(taken, rules: Rules { max_length: 8, barred: [69] })
  expect snapshot.unavailable.table.get("x").map(value => value.size) == 5
  expect snapshot.check("x1069") == :barred
  expect snapshot.suggest("x5500", 3) == ["x10000", "x10001", "x999"]
}

// Version 3 left an upgraded stem's barred endings in, and its barred gaps open.
fn loosely_packed_bytes() -> List<u8> {
  x = concat([[0x01], "x", [3, 64 + 6, 68, 70]])
  y = concat([[0x01], "y", [2, 6, 69]])
  with_checksum(concat(["NAMS", [3, 32, 1, 69, 2, 6, 5], x, y, [0]]))
}

test "an open snapshot is saved as the builder would pack it, however it was packed before" {
  (loose, built) = (
    Snapshot.from_bytes(loosely_packed_bytes()),
    snapshot_of(["x68", "x70"], rules: Rules { ..roomy, barred: [69] }),
  )
  expect loose != built and loose.open().to_bytes() == built.to_bytes()
  expect loose.open().fingerprint == built.open().fingerprint
}

test "copies have one fingerprint just when they'd save the same bytes, however they got there" {
  set_time_limit(120s)
  rules = Rules { ..roomy, barred: [each(69, 9), 11] }
  names: List<Text> = ["x68", "x69", "x70", "x99", "x11", "x070", "x", "y70"]
  var pairs = Set<(List<u8>, Fingerprint)>()
  for start in [snapshot_of([], [], rules), snapshot_of(names, ["x68", "x70"], rules)] {
    for chosen in 0..512 {
      var open = start.open()
      for at, name in names {
        open.unreserve(name)
        if (chosen >> at) & 1 == 1 { open.add_taken(name) } else { open.release(name) }
      }

      if chosen >= 256 { open.add_reserved("x70") }
      expect Snapshot.from_bytes(open.to_bytes()).open().fingerprint == open.fingerprint
      pairs.add((open.to_bytes(), open.fingerprint))
    }
  }

  expect Set.of(pairs.map(pair => pair.0)).size == pairs.size
  expect Set.of(pairs.map(pair => pair.1)).size == pairs.size
}
