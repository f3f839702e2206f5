import ./tests/helpers { guarded_snapshot, with_checksum }
import ./tests/snapshots { numbered, roomy, snapshot_of }

test "a check tells taken, reserved and free names apart" {
  snapshot = snapshot_of(["Wolf", "Wolf7", "Wolf7", "Admin", "42"], reserved: ["Admin"])
  expect snapshot.check("Wolf") == :taken and snapshot.check("Wolf7") == :taken
  expect snapshot.check("42") == :taken
  expect snapshot.check("Adrn1n") == :reserved
  expect snapshot.check("Wolf8") == :free and snapshot.check("Admin1") == :free
  expect snapshot.check("") == :blank and snapshot.check(" \u{200b}") == :blank
}

test "an empty snapshot has every name free" { expect snapshot_of([]).check("Wolf") == :free }

test "a lookalike is taken, even where it moves the start of the ending" {
  snapshot = snapshot_of(["Hero7", "WolfIO", "Bi11"])
  expect snapshot.check(each("Her07", "Неrо7", "wolf10", "vvolf1o", "Bill")) == :taken
  expect snapshot.check(each("Her7", "Hero07", "Wolf1", "Bil")) == :free
}

// An Arabic shadda is typed before its vowel, but Unicode's order puts it after.
test "an invisible character between two marks doesn't make a new name" {
  (before, after) = ("محم\u{651}", "\u{64e}د")
  snapshot = snapshot_of([before + after])
  disguised = before + each("\u{34f}", "\u{200b}", " ") + after
  expect snapshot.check(disguised) == :taken
  expect snapshot.suggest(disguised, 1) == ["{disguised}1"]
}

test "white letters and digits on black are just another style" {
  snapshot = snapshot_of(["Wolf12"], reserved: ["Admin"], rules: Rules { ..roomy, barred: [69] })
  expect snapshot.check(each("Ⓐⓓⓜⓘⓝ", "🅐🅓🅜🅘🅝", "🅰🅳🅼🅸🅽")) == :reserved
  expect snapshot.check(each("Wolf⑥⑨", "Wolf❻❾")) == :barred
  expect snapshot.suggest("🅦🅞🅛🅕12", 1) == ["🅦🅞🅛🅕13"]
  expect snapshot.suggest("Wolf❻9", 1) == ["Wolf❻10"]
}

test "a name that changes the direction of its text is refused, and has no suggestions" {
  snapshot = guarded_snapshot()
  name = each("\u{202e}nimdA", "Wolf\u{202e}96", "Wolf\u{200f}9\u{200f}6", "Wolf69\u{2066}")
  expect snapshot.check(name) == :misleading
  expect snapshot.suggest(name).is_empty()
}

test "a name is too long or blank before it's misleading" {
  snapshot = guarded_snapshot()
  long = "\u{202e}" + "a".repeat(16)
  expect snapshot.check("\u{202e}") == :blank and snapshot.check(long) == :too_long
  expect snapshot.suggest(each("\u{202e}", long, "\u{202e}7", " x1234567890123456\u{61c} "))
    .is_empty()
}

test "a direction control is ignored in a name that's added" {
  snapshot = guarded_snapshot(["Fox\u{200e}3"])
  expect snapshot.check("Fox3") == :taken and snapshot.suggest("Fox3", 2) == ["Fox4", "Fox2"]
  expect snapshot_of([], reserved: ["\u{2067}Mod\u{2069}"]).check("Mod") == :reserved
}

test "a decorating mark doesn't make a new name, but a script's own vowel does" {
  snapshot = guarded_snapshot()
  name = each("A҉d҉m҉i҉n҉", "Ад҉мин", "Admin\u{e31}", "Admin\u{200b}\u{652}")
  expect snapshot.check(name) == :reserved and not snapshot.suggest(name).has(name)
  expect snapshot.check("Wolf6\u{0489}9") == :barred
  expect snapshot.check("कमला") == :free
}

test "Cyrillic п, Lisu, Cherokee and flag letters count as the Latin ones that they look like" {
  snapshot = guarded_snapshot()
  name = each("Admiп", "ADMIП", "Adrпin", "ꓮꓓꓟꓲꓠ", "Ꭺdmin", "\u{ab7a}dmin", "🇦🇩🇲🇮🇳")
  expect snapshot.check(name) == :reserved and not snapshot.suggest(name).has(name)
  expect snapshot.check("ꓪꓳꓡꓝ7") == :taken
}

test "another script's digit counts as its value, but only ASCII digits are varied" {
  snapshot = guarded_snapshot()
  expect snapshot.check(each("Wolf६९", "Wolf\u{666}\u{669}")) == :barred
  expect snapshot.check("Wolf७") == :taken and snapshot.check("Wolf०७") == :free
  expect snapshot.suggest("Wolf६9", 3) == ["Wolf६10", "Wolf६8", "Wolf६11"]
}

test "a reserved name with a number, leetspeak and Greek capitals are other names" {
  expect guarded_snapshot().check(each("Admin1", "4dmin", "ΕΛΕΝΗ")) == :free
}

test "leading zeros make a different name" {
  names = ["Bond", "Bond0", "Bond00", "Bond7", "Bond07", "Bond007", "Bond0000000000000000007"]
  taken = names[each(0..7)]
  snapshot = snapshot_of([taken])
  for name in names { expect (snapshot.check(name) == :taken) == (name == taken) }
}

test "lookalikes have one key, and leading zeros make another" {
  expect key_of(each("W0lfIO", "Ｗólf 10")) == key_of("Wolf10")
  expect Set.of([key_of("Bond7"), key_of("Bond07"), key_of("Bond007")]).size == 3
}

test "any text has a key, which is that of the name that it takes" (name: Text, other: Text) {
  expect (key_of(name) == key_of(other))
    == (snapshot_of([name]).to_bytes() == snapshot_of([other]).to_bytes())
}

test "the length limit counts characters as they were typed" {
  snapshot = snapshot_of(["Wolf123"], rules: Rules { max_length: 6 })
  expect snapshot.check(each("Wolf12", "mmmmmm", "Дракон")) == :free
  expect snapshot.check(each("Wolf123", "Дракон1", "Wolf 12")) == :too_long
}

test "a name with a barred number is refused, whether or not it's taken" {
  snapshot = snapshot_of(["Wolf69"], rules: Rules { ..roomy, barred: [69, 420] })
  expect snapshot.check(each("Wolf69", "Wolf069", "69Wolf", "Wolf42O")) == :barred
  expect snapshot.check("Wolf42") == :free
}

test "suggestions are the closest free numbers, and the higher of a tie comes first" {
  snapshot = snapshot_of(["Wolf", "Wolf1", "Wolf9", "W0lfIO", "Wolf11"], reserved: ["Wolf12"])
  expect snapshot.suggest("Wolf10") == ["Wolf8", "Wolf13", "Wolf7", "Wolf14", "Wolf6"]
  expect snapshot.suggest("WOLF", 2) == ["WOLF2", "WOLF3"]
  expect snapshot.suggest("Wolf1", 3) == ["Wolf2", "Wolf0", "Wolf3"]
  expect snapshot.suggest("Wolf", 0).is_empty() and snapshot.suggest("Fox", 0).is_empty()
}

test "a free name is its own first suggestion" {
  expect snapshot_of([]).suggest("Fox", 2) == ["Fox", "Fox1"]
  expect snapshot_of([]).suggest("Fox7", 2) == ["Fox7", "Fox8"]
}

test "suggestions keep leading zeros" {
  snapshot = snapshot_of(["Bond007", "Bond8", "Bond06", "Bond099"])
  expect snapshot.suggest("Bond007", 2) == ["Bond008", "Bond006"]
  expect snapshot.suggest("Bond099", 2) == ["Bond100", "Bond098"]
}

test "suggestions fit the length limit" {
  snapshot = snapshot_of(["Wolf99"], rules: Rules { max_length: 6 })
  expect snapshot.suggest("Wolf99", 2) == ["Wolf98", "Wolf97"]
  expect snapshot.suggest("Wolf2027", 2) == ["Wolf98", "Wolf97"]
  expect snapshot.suggest("Bond007", 2) == ["Bond07", "Bond08"]
  expect snapshot.suggest("Дракон") == ["Дракон"]
  expect snapshot.suggest("Dragons").is_empty()
  expect snapshot.suggest("Tiger", Size.largest()).size == 10
}

test "suggestions jump over barred numbers" {
  snapshot = snapshot_of([], rules: Rules { ..roomy, barred: [69, 1488] })
  expect snapshot.suggest("x69500000000", 2) == ["x70000000000", "x70000000001"]
  expect snapshot.suggest("x69400000000", 1) == ["x68999999999"]
  expect snapshot.suggest("Bill488", 2) == ["Bill489", "Bill487"]
  expect snapshot.suggest("x69x").is_empty()
  expect snapshot_of([], rules: Rules { ..roomy, barred: List.filled_by(10, digit => digit) })
    .suggest("x5")
    .is_empty()
}

test "a blank name has no suggestions, but a bare number does" {
  expect snapshot_of([]).suggest(each("", " ")).is_empty()
  expect snapshot_of(["7"]).suggest("7", 2) == ["8", "6"]
}

test "only the last 18 digits of an ending vary" {
  nines = "9".repeat(18)
  snapshot = snapshot_of(["x{nines}", "x1{"0".repeat(18)}", "Bi11{nines}"])
  expect snapshot.suggest("x{nines}", 1) == ["x{nines[1..]}8"]
  expect snapshot.suggest("x1{"0".repeat(18)}", 1) == ["x1{"0".repeat(17)}1"]
  expect snapshot.suggest("Bill{nines}", 1) == ["Bill{nines[1..]}8"]
}

// Version 3 left an upgraded stem's barred endings in, and its barred gaps open.
fn loosely_packed_bytes() -> List<u8> {
  x = concat([[0x01], "x", [3, 64 + 6, 68, 70]])
  y = concat([[0x01], "y", [2, 6, 69]])
  with_checksum(concat(["NAMS", [3, 32, 1, 69, 2, 6, 5], x, y, [0]]))
}

test "an open snapshot is saved as the builder would pack it, however it was packed before" {
  (loose, built) = (
    Snapshot.from_bytes(loosely_packed_bytes()),
    snapshot_of(["x68", "x70"], rules: Rules { ..roomy, barred: [69] }),
  )
  expect loose != built and loose.open().to_bytes() == built.to_bytes()
  expect loose.open().fingerprint == built.open().fingerprint
}

test "copies have one fingerprint just when they'd save the same bytes, however they got there" {
  set_time_limit(120s)
  rules = Rules { ..roomy, barred: [each(69, 9), 11] }
  names: List<Text> = ["x68", "x69", "x70", "x99", "x11", "x070", "x", "y70"]
  var pairs = Set<(List<u8>, Fingerprint)>()
  for start in [snapshot_of([], [], rules), snapshot_of(names, ["x68", "x70"], rules)] {
    for chosen in 0..512 {
      var open = start.open()
      for at, name in names {
        open.unreserve(name)
        if (chosen >> at) & 1 == 1 { open.add_taken(name) } else { open.release(name) }
      }

      if chosen >= 256 { open.add_reserved("x70") }
      expect Snapshot.from_bytes(open.to_bytes()).open().fingerprint == open.fingerprint
      pairs.add((open.to_bytes(), open.fingerprint))
    }
  }

  expect Set.of(pairs.map(pair => pair.0)).size == pairs.size
  expect Set.of(pairs.map(pair => pair.1)).size == pairs.size
}

test "a stem that's full but for its barred numbers is one run" {
  taken = numbered("x", 1000, 9999).filter(name => not name.contains("69"))
  snapshot = snapshot_of(taken, rules: Rules { max_length: 8, barred: [69] })
  expect snapshot.unavailable.table.get("x").map(value => value.size) == 5
  expect snapshot.check("x1069") == :barred
  expect snapshot.suggest("x5500", 3) == ["x10000", "x10001", "x999"]
}

test "a barred gap doesn't take a name that spells it in letters" {
  snapshot = snapshot_of(["B10", "B12"], rules: Rules { ..roomy, barred: [11] })
  expect snapshot.check("B11") == :barred and snapshot.check("Bil") == :free
}

test "a name with a barred ending takes no room" {
  expect snapshot_of(["x5", "x69001", "x69800", "y69"], rules: Rules { ..roomy, barred: [69] })
      .to_bytes()
    == snapshot_of(["x5"], rules: Rules { ..roomy, barred: [69] }).to_bytes()
}

test "stems that begin with each other are kept apart" {
  taken: List<Text> = ["a!", "a9", "a", "a99x", "aa", "a!5", "a_", "aя1"]
  snapshot = snapshot_of(taken)
  expect taken.all(name => snapshot.check(name) == :taken)
  expect snapshot.check(each("a5", "a!9", "a99", "aя")) == :free
}

test "spaces around a name don't reach its suggestions" {
  expect snapshot_of(["Wolf12"]).suggest(" Wolf12\u{a0} ", 2) == ["Wolf13", "Wolf11"]
  expect snapshot_of([]).suggest("Wolf ", 2) == ["Wolf", "Wolf1"]
}

test "a stem that the builder forgets between its names still has one entry" {
  taken = [0, 1, 2].flat_map(round => List.filled_by(500, i => "ab{i}x{round}"))
  snapshot = Snapshot.from_bytes(snapshot_of(taken, rules: Rules { max_length: 9 }).to_bytes())
  for i in 0..500 { expect snapshot.suggest("ab{i}x0", 1) == ["ab{i}x3"] }
}

test "a long run of reserved names is told from the taken ones beside it" {
  snapshot = snapshot_of(["Mod2000"], numbered("Mod", 1000, 1999), Rules { max_length: 12 })
  expect snapshot.check(each("Mod1000", "Mod1999")) == :reserved
  expect snapshot.check("Mod2000") == :taken and snapshot.check("Mod999") == :free
}

test "names that fill every lane's batch, and more, are all kept" {
  set_time_limit(120s)
  names = List.filled_by(50_000, i => "{["Ace", "Zoë", "Ax"][i % 3]}_of_the_long_names_{i}")
  snapshot = snapshot_of(names)
  expect names.all(name => snapshot.check(name) == :taken)
  expect snapshot.check("Ace_of_the_long_names_1") == :free
}

// "xl" and two digits is x100 to x199, so x200 being free says nothing of "xl100".
test "a free ending just past a wish's part of a crowd isn't offered" {
  taken = numbered("x", 100, 199) + numbered("x", 201, 899) + ["xl100"]
  expect snapshot_of(taken, rules: Rules { max_length: 9 }).suggest("xl95", 1) == ["xl101"]
}

test "the first free number is found, however many short ones are taken" {
  taken = each(9, 10, 68, 100, 999, 1050, 10_000, 10_001)
  rules = Rules { max_length: 9, barred: [69, 101] }
  snapshot = snapshot_of(numbered("x", 0, taken - 1), [], rules)
  expect snapshot.suggest(each("x5", "x8"), 1) == ["x{taken}"]
  expect snapshot.suggest("x{taken + 3}", 40).has("x{taken}")
  expect snapshot.suggest("x005", 6)[5] == "x008" and snapshot.suggest("xo5", 6)[5] == "xo8"
}

test "names that differ in one letter, wherever it is, are kept apart" {
  for size in 1..=44 {
    for at in 0..size {
      (before, after) = ("x".repeat(at), "x".repeat(size - 1 - at))
      taken = List.filled_by(20, i => "{before}{["a", "b"][i % 2]}{after}{i}")
      snapshot = snapshot_of(taken, rules: Rules { max_length: 50 })
      for i in 0..20 {
        expect (snapshot.check("{before}a{after}{i}") == :taken) == (i % 2 == 0)
        expect (snapshot.check("{before}b{after}{i}") == :taken) == (i % 2 == 1)
      }
    }
  }
}
