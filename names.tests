fn snapshot_of(
  taken: [Str],
  reserved: [Str] = [],
  max_length: Size = 32,
  barred: [BarredNumber] = [],
) -> Snapshot {
  var builder = Builder(Rules { max_length, barred })
  for name in taken { builder.add_taken(name) }
  for name in reserved { builder.add_reserved(name) }
  builder.finish()
}

test "a check tells taken, reserved and free names apart" {
  snapshot = snapshot_of(["Wolf", "Wolf7", "Wolf7", "Admin", "42"], reserved: ["Admin"])
  expect snapshot.check("Wolf") == :taken and snapshot.check("Wolf7") == :taken
  expect snapshot.check("42") == :taken
  expect snapshot.check("Adrn1n") == :reserved
  expect snapshot.check("Wolf8") == :free and snapshot.check("Admin1") == :free
  expect snapshot.check("") == :blank and snapshot.check(" \u{200b}") == :blank
}

test "an empty snapshot has every name free" { expect snapshot_of([]).check("Wolf") == :free }

test "a lookalike is taken, even where it moves the start of the ending" {
  snapshot = snapshot_of(["Hero7", "WolfIO", "Bi11"])
  expect snapshot.check(each("Her07", "Неrо7", "wolf10", "vvolf1o", "Bill")) == :taken
  expect snapshot.check(each("Her7", "Hero07", "Wolf1", "Bil")) == :free
}

test "leading zeros make a different name" {
  names = ["Bond", "Bond0", "Bond00", "Bond7", "Bond07", "Bond007", "Bond0000000000000000007"]
  taken = names[each(0..7)]
  snapshot = snapshot_of([taken])
  for name in names { expect (snapshot.check(name) == :taken) == (name == taken) }
}

test "the length limit counts characters as they were typed" {
  snapshot = snapshot_of(["Wolf123"], max_length: 6)
  expect snapshot.check(each("Wolf12", "mmmmmm", "Дракон")) == :free
  expect snapshot.check(each("Wolf123", "Дракон1", "Wolf 12")) == :too_long
}

test "a name with a barred number is refused, whether or not it's taken" {
  snapshot = snapshot_of(["Wolf69"], barred: [69, 420])
  expect snapshot.check(each("Wolf69", "Wolf069", "69Wolf", "Wolf42O")) == :barred
  expect snapshot.check("Wolf42") == :free
}
