// Gives the builder names that are awkward to pack.

import names { Rules, Snapshot }

import ./snapshots { numbered, roomy, snapshot_of }

test "a barred gap doesn't take a name that spells it in letters" {
  snapshot = snapshot_of(["B10", "B12"], rules: Rules { ..roomy, barred: [11] })
  expect snapshot.check("B11") == :barred and snapshot.check("Bil") == :free
}

test "a name with a barred ending takes no room" {
  expect snapshot_of(["x5", "x69001", "x69800", "y69"], rules: Rules { ..roomy, barred: [69] })
      .to_bytes()
    == snapshot_of(["x5"], rules: Rules { ..roomy, barred: [69] }).to_bytes()
}

test "stems that begin with each other are kept apart" {
  taken: List<Text> = ["a!", "a9", "a", "a99x", "aa", "a!5", "a_", "aя1"]
  snapshot = snapshot_of(taken)
  expect taken.all(name => snapshot.check(name) == :taken)
  expect snapshot.check(each("a5", "a!9", "a99", "aя")) == :free
}

test "a stem that the builder forgets between its names still has one entry" {
  taken = [0, 1, 2].flat_map(round => List.filled_by(500, i => "ab{i}x{round}"))
  snapshot = Snapshot.from_bytes(snapshot_of(taken, rules: Rules { max_length: 9 }).to_bytes())
  for i in 0..500 { expect snapshot.suggest("ab{i}x0", 1) == ["ab{i}x3"] }
}

test "a long run of reserved names is told from the taken ones beside it" {
  snapshot = snapshot_of(["Mod2000"], numbered("Mod", 1000, 1999), Rules { max_length: 12 })
  expect snapshot.check(each("Mod1000", "Mod1999")) == :reserved
  expect snapshot.check("Mod2000") == :taken and snapshot.check("Mod999") == :free
}

test "names that fill every lane's batch, and more, are all kept" {
  set_time_limit(120s)
  names = List.filled_by(50_000, i => "{["Ace", "Zoë", "Ax"][i % 3]}_of_the_long_names_{i}")
  snapshot = snapshot_of(names)
  expect names.all(name => snapshot.check(name) == :taken)
  expect snapshot.check("Ace_of_the_long_names_1") == :free
}

test "names that differ in one letter, wherever it is, are kept apart" {
  for size in 1..=44 {
    for at in 0..size {
      (before, after) = ("x".repeat(at), "x".repeat(size - 1 - at))
      taken = List.filled_by(20, i => "{before}{["a", "b"][i % 2]}{after}{i}")
      snapshot = snapshot_of(taken, rules: Rules { max_length: 50 })
      for i in 0..20 {
        expect (snapshot.check("{before}a{after}{i}") == :taken) == (i % 2 == 0)
        expect (snapshot.check("{before}b{after}{i}") == :taken) == (i % 2 == 1)
      }
    }
  }
}
