// Cases of names that count as the same, and of names that don't. disguises.tests makes up more.

import names { Rules, key_of }

import ./helpers { ask, guarded_snapshot }
import ./snapshots { roomy, snapshot_of }

test "a lookalike is taken, even where it moves the start of the ending" {
  snapshot = snapshot_of(["Hero7", "WolfIO", "Bi11"])
  expect snapshot.check(each("Her07", "Неrо7", "wolf10", "vvolf1o", "Bill")) == :taken
  expect snapshot.check(each("Her7", "Hero07", "Wolf1", "Bil")) == :free
}

test "white letters and digits on black are just another style" {
  snapshot = snapshot_of(["Wolf12"], reserved: ["Admin"], rules: Rules { ..roomy, barred: [69] })
  expect snapshot.check(each("Ⓐⓓⓜⓘⓝ", "🅐🅓🅜🅘🅝", "🅰🅳🅼🅸🅽")) == :reserved
  expect snapshot.check(each("Wolf⑥⑨", "Wolf❻❾")) == :barred
  expect snapshot.suggest("🅦🅞🅛🅕12", 1) == ["🅦🅞🅛🅕13"]
  expect snapshot.suggest("Wolf❻9", 1) == ["Wolf❻10"]
}

test "a decorating mark doesn't make a new name, but a script's own vowel does" {
  snapshot = guarded_snapshot()
  name = each("A҉d҉m҉i҉n҉", "Ад҉мин", "Admin\u{e31}", "Admin\u{200b}\u{652}")
  expect snapshot.check(name) == :reserved and not snapshot.suggest(name).has(name)
  expect snapshot.check("Wolf6\u{0489}9") == :barred
  expect snapshot.check("कमला") == :free
}

test "Cyrillic п, Lisu, Cherokee and flag letters count as the Latin ones that they look like" {
  snapshot = guarded_snapshot()
  name = each("Admiп", "ADMIП", "Adrпin", "ꓮꓓꓟꓲꓠ", "Ꭺdmin", "\u{ab7a}dmin", "🇦🇩🇲🇮🇳")
  expect snapshot.check(name) == :reserved and not snapshot.suggest(name).has(name)
  expect snapshot.check("ꓪꓳꓡꓝ7") == :taken
}

test "another script's digit counts as its value, but only ASCII digits are varied" {
  snapshot = guarded_snapshot()
  expect snapshot.check(each("Wolf६९", "Wolf\u{666}\u{669}")) == :barred
  expect snapshot.check("Wolf७") == :taken and snapshot.check("Wolf०७") == :free
  expect snapshot.suggest("Wolf६9", 3) == ["Wolf६10", "Wolf६8", "Wolf६11"]
}

test "a reserved name with a number, leetspeak and Greek capitals are other names" {
  expect guarded_snapshot().check(each("Admin1", "4dmin", "ΕΛΕΝΗ")) == :free
}

test "parentheses aren't a style, and a vowel counts on a letter that isn't ASCII, or on none" {
  snapshot = snapshot_of(["Þor"], ["Admin"], Rules { max_length: 16, barred: [69] })
  expect ask(snapshot, each("⒜⒟⒨⒤⒩", "Fox⑹⑼", "\u{e31}Admin", "Þ\u{e31}or")).verdict == :free
  expect ask(snapshot, "Þo\u{e31}r").verdict == :taken
}

test "leading zeros make a different name" {
  names = ["Bond", "Bond0", "Bond00", "Bond7", "Bond07", "Bond007", "Bond0000000000000000007"]
  taken = names[each(0..7)]
  snapshot = snapshot_of([taken])
  for name in names { expect (snapshot.check(name) == :taken) == (name == taken) }
}

test "lookalikes have one key, and leading zeros make another" {
  expect key_of(each("W0lfIO", "Ｗólf 10")) == key_of("Wolf10")
  expect Set.of([key_of("Bond7"), key_of("Bond07"), key_of("Bond007")]).size == 3
}

test "any text has a key, which is that of the name that it takes" (name: Text, other: Text) {
  expect (key_of(name) == key_of(other))
    == (snapshot_of([name]).to_bytes() == snapshot_of([other]).to_bytes())
}
