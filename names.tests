import ./tests/helpers { from_hex, with_checksum }
import ./tests/snapshots { numbered, roomy, snapshot_of }

test "a check tells taken, reserved and free names apart" {
  snapshot = snapshot_of(["Wolf", "Wolf7", "Wolf7", "Admin", "42"], reserved: ["Admin"])
  expect snapshot.check("Wolf") == :taken and snapshot.check("Wolf7") == :taken
  expect snapshot.check("42") == :taken
  expect snapshot.check("Adrn1n") == :reserved
  expect snapshot.check("Wolf8") == :free and snapshot.check("Admin1") == :free
  expect snapshot.check("") == :blank and snapshot.check(" \u{200b}") == :blank
}

test "an empty snapshot has every name free" { expect snapshot_of([]).check("Wolf") == :free }

test "a lookalike is taken, even where it moves the start of the ending" {
  snapshot = snapshot_of(["Hero7", "WolfIO", "Bi11"])
  expect snapshot.check(each("Her07", "Неrо7", "wolf10", "vvolf1o", "Bill")) == :taken
  expect snapshot.check(each("Her7", "Hero07", "Wolf1", "Bil")) == :free
}

// An Arabic shadda is typed before its vowel, but Unicode's order puts it after.
test "an invisible character between two marks doesn't make a new name" {
  (before, after) = ("محم\u{651}", "\u{64e}د")
  snapshot = snapshot_of([before + after])
  disguised = before + each("\u{34f}", "\u{200b}", " ") + after
  expect snapshot.check(disguised) == :taken
  expect snapshot.suggest(disguised, 1) == ["{disguised}1"]
}

test "white letters and digits on black are just another style" {
  snapshot = snapshot_of(["Wolf12"], reserved: ["Admin"], rules: Rules { ..roomy, barred: [69] })
  expect snapshot.check(each("Ⓐⓓⓜⓘⓝ", "🅐🅓🅜🅘🅝", "🅰🅳🅼🅸🅽")) == :reserved
  expect snapshot.check(each("Wolf⑥⑨", "Wolf❻❾")) == :barred
  expect snapshot.suggest("🅦🅞🅛🅕12", 1) == ["🅦🅞🅛🅕13"]
  expect snapshot.suggest("Wolf❻9", 1) == ["Wolf❻10"]
}

// The cases of disguises share these names.
fn guarded_snapshot(more: [Text] = []) -> Snapshot {
  snapshot_of(["Wolf7", "कमल", "Ελένη"] + more, ["Admin", "Админ"], Rules {
    max_length: 16,
    barred: [69],
  })
}

test "a name that changes the direction of its text is refused, and has no suggestions" {
  snapshot = guarded_snapshot()
  name = each("\u{202e}nimdA", "Wolf\u{202e}96", "Wolf\u{200f}9\u{200f}6", "Wolf69\u{2066}")
  expect snapshot.check(name) == :misleading
  expect snapshot.suggest(name).is_empty()
}

test "a name is too long or blank before it's misleading" {
  snapshot = guarded_snapshot()
  long = "\u{202e}" + "a".repeat(16)
  expect snapshot.check("\u{202e}") == :blank and snapshot.check(long) == :too_long
  expect snapshot.suggest(each("\u{202e}", long, "\u{202e}7", " x1234567890123456\u{61c} "))
    .is_empty()
}

test "a direction control is ignored in a name that's added" {
  snapshot = guarded_snapshot(["Fox\u{200e}3"])
  expect snapshot.check("Fox3") == :taken and snapshot.suggest("Fox3", 2) == ["Fox4", "Fox2"]
  expect snapshot_of([], reserved: ["\u{2067}Mod\u{2069}"]).check("Mod") == :reserved
}

test "a decorating mark doesn't make a new name, but a script's own vowel does" {
  snapshot = guarded_snapshot()
  name = each("A҉d҉m҉i҉n҉", "Ад҉мин", "Admin\u{e31}", "Admin\u{200b}\u{652}")
  expect snapshot.check(name) == :reserved and not snapshot.suggest(name).has(name)
  expect snapshot.check("Wolf6\u{0489}9") == :barred
  expect snapshot.check("कमला") == :free
}

test "Cyrillic п, Lisu, Cherokee and flag letters count as the Latin ones that they look like" {
  snapshot = guarded_snapshot()
  name = each("Admiп", "ADMIП", "Adrпin", "ꓮꓓꓟꓲꓠ", "Ꭺdmin", "\u{ab7a}dmin", "🇦🇩🇲🇮🇳")
  expect snapshot.check(name) == :reserved and not snapshot.suggest(name).has(name)
  expect snapshot.check("ꓪꓳꓡꓝ7") == :taken
}

test "another script's digit counts as its value, but only ASCII digits are varied" {
  snapshot = guarded_snapshot()
  expect snapshot.check(each("Wolf६९", "Wolf\u{666}\u{669}")) == :barred
  expect snapshot.check("Wolf७") == :taken and snapshot.check("Wolf०७") == :free
  expect snapshot.suggest("Wolf६9", 3) == ["Wolf६10", "Wolf६8", "Wolf६11"]
}

test "a reserved name with a number, leetspeak and Greek capitals are other names" {
  expect guarded_snapshot().check(each("Admin1", "4dmin", "ΕΛΕΝΗ")) == :free
}

test "leading zeros make a different name" {
  names = ["Bond", "Bond0", "Bond00", "Bond7", "Bond07", "Bond007", "Bond0000000000000000007"]
  taken = names[each(0..7)]
  snapshot = snapshot_of([taken])
  for name in names { expect (snapshot.check(name) == :taken) == (name == taken) }
}

test "lookalikes have one key, and leading zeros make another" {
  expect key_of(each("W0lfIO", "Ｗólf 10")) == key_of("Wolf10")
  expect Set.of([key_of("Bond7"), key_of("Bond07"), key_of("Bond007")]).size == 3
}

test "any text has a key, which is that of the name that it takes" (name: Text, other: Text) {
  expect (key_of(name) == key_of(other))
    == (snapshot_of([name]).to_bytes() == snapshot_of([other]).to_bytes())
}

test "the length limit counts characters as they were typed" {
  snapshot = snapshot_of(["Wolf123"], rules: Rules { max_length: 6 })
  expect snapshot.check(each("Wolf12", "mmmmmm", "Дракон")) == :free
  expect snapshot.check(each("Wolf123", "Дракон1", "Wolf 12")) == :too_long
}

test "a name with a barred number is refused, whether or not it's taken" {
  snapshot = snapshot_of(["Wolf69"], rules: Rules { ..roomy, barred: [69, 420] })
  expect snapshot.check(each("Wolf69", "Wolf069", "69Wolf", "Wolf42O")) == :barred
  expect snapshot.check("Wolf42") == :free
}

test "suggestions are the closest free numbers, and the higher of a tie comes first" {
  snapshot = snapshot_of(["Wolf", "Wolf1", "Wolf9", "W0lfIO", "Wolf11"], reserved: ["Wolf12"])
  expect snapshot.suggest("Wolf10") == ["Wolf8", "Wolf13", "Wolf7", "Wolf14", "Wolf6"]
  expect snapshot.suggest("WOLF", 2) == ["WOLF2", "WOLF3"]
  expect snapshot.suggest("Wolf1", 3) == ["Wolf2", "Wolf0", "Wolf3"]
  expect snapshot.suggest("Wolf", 0).is_empty() and snapshot.suggest("Fox", 0).is_empty()
}

test "a free name is its own first suggestion" {
  expect snapshot_of([]).suggest("Fox", 2) == ["Fox", "Fox1"]
  expect snapshot_of([]).suggest("Fox7", 2) == ["Fox7", "Fox8"]
}

test "suggestions keep leading zeros" {
  snapshot = snapshot_of(["Bond007", "Bond8", "Bond06", "Bond099"])
  expect snapshot.suggest("Bond007", 2) == ["Bond008", "Bond006"]
  expect snapshot.suggest("Bond099", 2) == ["Bond100", "Bond098"]
}

test "suggestions fit the length limit" {
  snapshot = snapshot_of(["Wolf99"], rules: Rules { max_length: 6 })
  expect snapshot.suggest("Wolf99", 2) == ["Wolf98", "Wolf97"]
  expect snapshot.suggest("Wolf2027", 2) == ["Wolf98", "Wolf97"]
  expect snapshot.suggest("Bond007", 2) == ["Bond07", "Bond08"]
  expect snapshot.suggest("Дракон") == ["Дракон"]
  expect snapshot.suggest("Dragons").is_empty()
  expect snapshot.suggest("Tiger", Size.largest()).size == 10
}

test "suggestions jump over barred numbers" {
  snapshot = snapshot_of([], rules: Rules { ..roomy, barred: [69, 1488] })
  expect snapshot.suggest("x69500000000", 2) == ["x70000000000", "x70000000001"]
  expect snapshot.suggest("x69400000000", 1) == ["x68999999999"]
  expect snapshot.suggest("Bill488", 2) == ["Bill489", "Bill487"]
  expect snapshot.suggest("x69x").is_empty()
  expect snapshot_of([], rules: Rules { ..roomy, barred: List.filled_by(10, digit => digit) })
    .suggest("x5")
    .is_empty()
}

test "a blank name has no suggestions, but a bare number does" {
  expect snapshot_of([]).suggest(each("", " ")).is_empty()
  expect snapshot_of(["7"]).suggest("7", 2) == ["8", "6"]
}

test "only the last 18 digits of an ending vary" {
  nines = "9".repeat(18)
  snapshot = snapshot_of(["x{nines}", "x1{"0".repeat(18)}", "Bi11{nines}"])
  expect snapshot.suggest("x{nines}", 1) == ["x{nines[1..]}8"]
  expect snapshot.suggest("x1{"0".repeat(18)}", 1) == ["x1{"0".repeat(17)}1"]
  expect snapshot.suggest("Bill{nines}", 1) == ["Bill{nines[1..]}8"]
}

// It has several blocks of stems, a long stem, and each form of set.
fn varied_snapshot(more: [Text] = []) -> Snapshot {
  taken = List.filled_by(20, i => "a{i}x")
    + numbered("Ace", 0, 99)
    + List.filled_by(30, i => "Ace{100 + 3 * i}")
    + ["TheLongestNameOfAll007"]
  snapshot_of(taken + more, ["Admin"], Rules { max_length: 30, barred: [69, 1488] })
}

test "the saved format, worked by hand" {
  bytes =
    snapshot_of(["Ace", "Ace07", "Aces"], ["Gm"], Rules { max_length: 16, barred: [69] }).to_bytes()
  ace = concat([[0x03], "ace", [3, 0, 6, 7]])
  aces = concat([[0x31], "s", [1, 0]])
  gm = concat([[0x02], "gm", [1, 0]])
  contents = concat(["NAMS", [5, 16, 1, 69, 2, 12, 5], ace, aces, gm, [1, 5], gm])
  expect bytes == with_checksum(contents)
}

test "a loaded snapshot is the one that was saved" {
  expect Snapshot.from_bytes(varied_snapshot().to_bytes()) == varied_snapshot()
  expect Snapshot.from_bytes(snapshot_of([]).to_bytes()) == snapshot_of([])
}

// Version 1 of the package saved these, from the names in the next test.
fn version_1_bytes() -> List<u8> {
  hex = """
    4e414d53011e0245d00be1010002062a036130780100133130780100223178010022327801002233780100223478
    01002235780100223678010022377801002238780100223978010021780100123278010012337801001234780100
    036135780100123678010012377801001238780100123978010012636515040009070a638b056400499224499224
    49920449921564726e316e0100046e307261020305037261740100136e617801001375627901000f037468653130
    6e676573746e61726e65306661040fff2a0003766578010014763031660203072276760100037a3065010007d0b4
    70616b3068010009066164726e316e010053f8b276
    """

  from_hex(hex)
}

test "a snapshot of version 1 loads as the one that its names make now" {
  more: List<Text> = ["Max", "Rat", "Nora5", "Ruby", "Vex", "Wolf7", "Vvw", "Zoë", "Дракон", "42"]
  snapshot = Snapshot.from_bytes(version_1_bytes())
  expect snapshot == varied_snapshot(more)
  expect more.all(name => snapshot.check(name) == :taken) and snapshot.check("Adrnin") == :reserved
}

test "an empty snapshot of version 1 loads" {
  expect Snapshot.from_bytes(with_checksum(concat(["NAMS", [1, 32, 0, 0, 0]]))) == snapshot_of([])
}

// Version 2 of the package saved these, from the names in the next test.
fn version_2_bytes() -> List<u8> {
  hex = """
    4e414d53021e014504070a1a0c0361636502063207d0b470616b306801000cd985d8add985d98ed991d8af020307
    7591d98ed8af0343070809e0b89be0b988e0b8b90100010c09e0b89be0b988e0b8b9010022d8bdf1
    """

  from_hex(hex)
}

test "a snapshot of version 2 loads as the one that its names make now" {
  (plain, disguised) = ("محم\u{651}\u{64e}د", "محم\u{651}\u{34f}\u{64e}د")
  taken = ["{plain}7", "{disguised}7", "{disguised}8", "Ace50", "Дракон"]
  snapshot = Snapshot.from_bytes(version_2_bytes())
  expect snapshot
    == snapshot_of(taken, ["ป\u{e48}\u{200b}\u{e39}"], Rules { max_length: 30, barred: [69] })
  expect snapshot.check("{plain}8") == :taken and snapshot.check("ป\u{e39}\u{e48}") == :reserved
}

test "the styles that version 2 kept in a stem can become a part of its ending" {
  // Version 2 saved these from the names below.
  hex = """
    4e414d53021e0145040b110f2a07686572f09f85be0203070477303166040302060d43e29db60203020478e293ac
    0933555583747d6c76000f01f09f85a6f09f859ef09f859bf09f85950203013f02b0f09f85b3f09f85bcf09f85b8
    f09f85bd010001180f05f09f85b0f09f85b3f09f85bcf09f85b8f09f85bd01006f260dc6
    """

  taken: List<Text> = ["🅦🅞🅛🅕1", "Wolf2", "Wolf❶2", "Wolf13", "Her🅾7", "x⓬33333333333333333"]
  snapshot = Snapshot.from_bytes(from_hex(hex))
  expect snapshot == snapshot_of(taken, ["🅰🅳🅼🅸🅽"], Rules { max_length: 30, barred: [69] })
  expect snapshot.check(each("Wolf1", "Wolf12", "Hero7", "x1233333333333333333")) == :taken
}

// Version 3 of the package saved these, from the names in the next test.
fn version_3_bytes() -> List<u8> {
  hex = """
    4e414d530310014507080a0d090a080c0561646d316e01000761d0b46dd0b86801000364616e02030622d0bf0203
    050665cebb65766e010006663078e0a5aa020302047730316602030709e0a495e0a4aee0a4b2010002080a056164
    6d316e01000761d0b46dd0b868010057a7c6ec
    """

  from_hex(hex)
}

test "a snapshot of version 3 loads as the one that its names make now" {
  loaded = Snapshot.from_bytes(version_3_bytes())
  snapshot = each(loaded, Snapshot.from_bytes(loaded.to_bytes()))
  expect snapshot.check("Dan5") == :taken and snapshot.check("Fox42") == :taken
  expect snapshot.check("Fox2") == :free
  expect snapshot.suggest("Dan5", 3) == ["Dan4", "Dan7", "Dan3"]
  expect snapshot == guarded_snapshot(["Daп5", "Dan6", "Fox४2"])
}

test "upgrading leaves out the barred endings that it finds, and closes the gaps that they leave" {
  // Version 3 saved these from the names below.
  hex = """
    4e414d530310014508080a09080d08120c0561646d316e01000761d0b46dd0b86801000665cebb65766e01000477
    3031660203070478e0a5ac02030831ad0203000479e0a5ac020309047ae0a5aa02064431ac02030931ad02030009
    e0a495e0a4aee0a4b2010002080a0561646d316e01000761d0b46dd0b86801005f48b8f6
    """

  taken: List<Text> = ["x६8", "x७0", "y६9", "z६9", "z७0", "z४68", "z४69"]
  expect Snapshot.from_bytes(from_hex(hex)) == guarded_snapshot(taken)
}

test "version 1 never had two stems that fold together" {
  table = concat([[0x01], "m", [1, 0, 0x02], "rn", [1, 0]])
  expect Snapshot.from_bytes(with_checksum(concat([
    "NAMS",
    [1, 9, 0, 9],
    table,
    [0],
  ]))) fails :damaged
}

test "any names can be saved, and their order doesn't matter" (taken: List<Text>, rules: Rules) {
  loaded = Snapshot.from_bytes(snapshot_of(taken, [], rules).to_bytes())
  expect loaded == snapshot_of(taken.reversed(), [], rules)
  expect taken.all(name => loaded.check(name) != :free)
}

test "other files and versions are named as such" {
  expect Snapshot.from_bytes("Wolf\nFox\n") fails :not_a_snapshot
  expect Snapshot.from_bytes(concat(["NAMS", [0]])) fails :unknown_version(0)
  expect Snapshot.from_bytes(concat(["NAMS", [6]])) fails :unknown_version(6)
}

test "a snapshot that's cut short, added to or changed anywhere is refused" {
  bytes = varied_snapshot().to_bytes()
  for size in 4..bytes.size { expect Snapshot.from_bytes(bytes[..size]) fails :damaged }
  expect Snapshot.from_bytes(with_checksum(bytes)) fails :damaged
  for at in 5..bytes.size {
    var changed = copy bytes
    changed[at] ^= u8(1) << (at % 8)
    expect Snapshot.from_bytes(changed) fails :damaged
  }
}

test "a forged snapshot is either refused or safe to search" (mask: u8) {
  bytes =
    each(version_1_bytes(), version_2_bytes(), version_3_bytes(), varied_snapshot().to_bytes())
  for at in 5..bytes.size - 4 {
    var contents = copy bytes[..bytes.size - 4]
    contents[at] ^= mask
    snapshot = Snapshot.from_bytes(with_checksum(contents)) catch :damaged { continue }
    for name in ["Ace", "Ace50", "Ace130", "a7x", "Admin", "TheLongestNameOfAll007"] {
      expect snapshot.suggest(name).all(suggestion => snapshot.check(suggestion) == :free)
    }
  }
}

// Version 3 left an upgraded stem's barred endings in, and its barred gaps open.
fn loosely_packed_bytes() -> List<u8> {
  x = concat([[0x01], "x", [3, 64 + 6, 68, 70]])
  y = concat([[0x01], "y", [2, 6, 69]])
  with_checksum(concat(["NAMS", [3, 32, 1, 69, 2, 6, 5], x, y, [0]]))
}

test "an open snapshot is saved as the builder would pack it, however it was packed before" {
  (loose, built) = (
    Snapshot.from_bytes(loosely_packed_bytes()),
    snapshot_of(["x68", "x70"], rules: Rules { ..roomy, barred: [69] }),
  )
  expect loose != built and loose.open().to_bytes() == built.to_bytes()
  expect loose.open().fingerprint == built.open().fingerprint
}

test "copies have one fingerprint just when they'd save the same bytes, however they got there" {
  set_time_limit(120s)
  rules = Rules { ..roomy, barred: [each(69, 9), 11] }
  names: List<Text> = ["x68", "x69", "x70", "x99", "x11", "x070", "x", "y70"]
  var pairs = Set<(List<u8>, Fingerprint)>()
  for start in [snapshot_of([], [], rules), snapshot_of(names, ["x68", "x70"], rules)] {
    for chosen in 0..512 {
      var open = start.open()
      for at, name in names {
        open.unreserve(name)
        if (chosen >> at) & 1 == 1 { open.add_taken(name) } else { open.release(name) }
      }

      if chosen >= 256 { open.add_reserved("x70") }
      expect Snapshot.from_bytes(open.to_bytes()).open().fingerprint == open.fingerprint
      pairs.add((open.to_bytes(), open.fingerprint))
    }
  }

  expect Set.of(pairs.map(pair => pair.0)).size == pairs.size
  expect Set.of(pairs.map(pair => pair.1)).size == pairs.size
}

test "a forged snapshot that loads is safe to change and save" (mask: u8) {
  set_time_limit(120s)
  bytes = varied_snapshot().to_bytes()
  for at in 5..bytes.size - 4 {
    var contents = copy bytes[..bytes.size - 4]
    contents[at] ^= mask
    var open = (Snapshot.from_bytes(with_checksum(contents)) catch :damaged { continue }).open()
    for name in ["Ace50", "Ace130", "a7x", "Admin"] {
      open.release(name)
      for suggestion in open.suggest(name, 2) { expect open.sign_up(suggestion) == :free }
    }

    expect Snapshot.from_bytes(open.to_bytes()) succeeds
  }
}

test "a stem that's full but for its barred numbers is one run" {
  taken = numbered("x", 1000, 9999).filter(name => not name.contains("69"))
  snapshot = snapshot_of(taken, rules: Rules { max_length: 8, barred: [69] })
  expect snapshot.unavailable.table.get("x").map(value => value.size) == 5
  expect snapshot.check("x1069") == :barred
  expect snapshot.suggest("x5500", 3) == ["x10000", "x10001", "x999"]
}

test "a barred gap doesn't take a name that spells it in letters" {
  snapshot = snapshot_of(["B10", "B12"], rules: Rules { ..roomy, barred: [11] })
  expect snapshot.check("B11") == :barred and snapshot.check("Bil") == :free
}

test "a name with a barred ending takes no room" {
  expect snapshot_of(["x5", "x69001", "x69800", "y69"], rules: Rules { ..roomy, barred: [69] })
      .to_bytes()
    == snapshot_of(["x5"], rules: Rules { ..roomy, barred: [69] }).to_bytes()
}

test "stems that begin with each other are kept apart" {
  taken: List<Text> = ["a!", "a9", "a", "a99x", "aa", "a!5", "a_", "aя1"]
  snapshot = snapshot_of(taken)
  expect taken.all(name => snapshot.check(name) == :taken)
  expect snapshot.check(each("a5", "a!9", "a99", "aя")) == :free
}

test "spaces around a name don't reach its suggestions" {
  expect snapshot_of(["Wolf12"]).suggest(" Wolf12\u{a0} ", 2) == ["Wolf13", "Wolf11"]
  expect snapshot_of([]).suggest("Wolf ", 2) == ["Wolf", "Wolf1"]
}

test "a stem that the builder forgets between its names still has one entry" {
  taken = [0, 1, 2].flat_map(round => List.filled_by(500, i => "ab{i}x{round}"))
  snapshot = Snapshot.from_bytes(snapshot_of(taken, rules: Rules { max_length: 9 }).to_bytes())
  for i in 0..500 { expect snapshot.suggest("ab{i}x0", 1) == ["ab{i}x3"] }
}

test "a long run of reserved names is told from the taken ones beside it" {
  snapshot = snapshot_of(["Mod2000"], numbered("Mod", 1000, 1999), Rules { max_length: 12 })
  expect snapshot.check(each("Mod1000", "Mod1999")) == :reserved
  expect snapshot.check("Mod2000") == :taken and snapshot.check("Mod999") == :free
}

test "names that fill every lane's batch, and more, are all kept" {
  set_time_limit(120s)
  names = List.filled_by(50_000, i => "{["Ace", "Zoë", "Ax"][i % 3]}_of_the_long_names_{i}")
  snapshot = snapshot_of(names)
  expect names.all(name => snapshot.check(name) == :taken)
  expect snapshot.check("Ace_of_the_long_names_1") == :free
}

// "xl" and two digits is x100 to x199, so x200 being free says nothing of "xl100".
test "a free ending just past a wish's part of a crowd isn't offered" {
  taken = numbered("x", 100, 199) + numbered("x", 201, 899) + ["xl100"]
  expect snapshot_of(taken, rules: Rules { max_length: 9 }).suggest("xl95", 1) == ["xl101"]
}

test "the first free number is found, however many short ones are taken" {
  taken = each(9, 10, 68, 100, 999, 1050, 10_000, 10_001)
  rules = Rules { max_length: 9, barred: [69, 101] }
  snapshot = snapshot_of(numbered("x", 0, taken - 1), [], rules)
  expect snapshot.suggest(each("x5", "x8"), 1) == ["x{taken}"]
  expect snapshot.suggest("x{taken + 3}", 40).has("x{taken}")
  expect snapshot.suggest("x005", 6)[5] == "x008" and snapshot.suggest("xo5", 6)[5] == "xo8"
}

test "a forged bitmap that runs past the last ending is safe to load and search" {
  last = 999_999_999_999_999_999
  set = concat([[0xb8, 0x10], u64(last).le_bytes(), List.filled(33, u8(0xff))])
  section = concat([[0x01], "x", [u8(set.size)], set])
  table = concat([[1, u8(section.size)], section])
  snapshot = Snapshot.from_bytes(with_checksum(concat(["NAMS", [2, 30, 0], table, table])))
  expect snapshot.check("x{last}") == :reserved
  expect snapshot.suggest("x{last}", 1) == ["x{last - 1}"]
}

test "names that differ in one letter, wherever it is, are kept apart" {
  for size in 1..=44 {
    for at in 0..size {
      (before, after) = ("x".repeat(at), "x".repeat(size - 1 - at))
      taken = List.filled_by(20, i => "{before}{["a", "b"][i % 2]}{after}{i}")
      snapshot = snapshot_of(taken, rules: Rules { max_length: 50 })
      for i in 0..20 {
        expect (snapshot.check("{before}a{after}{i}") == :taken) == (i % 2 == 0)
        expect (snapshot.check("{before}b{after}{i}") == :taken) == (i % 2 == 1)
      }
    }
  }
}
