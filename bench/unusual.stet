// Times what bench/main.stet leaves out: a tiny snapshot, stems that are nearly full, and names and
// rules that miss the fast paths.

import names { BarredNumber, Builder, Rules, Snapshot }
import random

import ./made_up

const rules = Rules { max_length: 80, barred: [69, 420, 666, 1488] }

fn main() {
  time_tiny()

  // Players have every ending up to two million, but for those that the rules never allowed.
  empty = Builder(rules).finish()
  time_crowd("all but the barred", number => empty.check("Wolf{number}") == :free)

  // Players have the first million and a half endings, and then half of the rest.
  var rng = random.new(3)
  time_crowd("full, then patchy", number => number < 1_500_000 or rng.chance(0.5))

  time_names("spaces", rules, name => "The {name}")
  time_names("Cyrillic", rules, name => "Дракон{name}")
  time_names("Chinese", rules, name => "狼王{name}")
  time_names("a long shared start", rules, name => "TheVeryLongestNameThatAnyoneHasEverHad_{name}")
  time_names("long endings", rules, name => "{name}1234567012345")

  many: List<BarredNumber> = List.filled_by(2000, _ => rng.below(1_000_000))
  time_names("2,000 barred numbers", Rules { ..rules, barred: many }, name => name)
}

fn time_tiny() {
  start = Clock.monotonic()
  var offered = 0
  for round in 0..10_000 {
    var builder = Builder(rules)
    for name in ["Wolf", "Wolf1", "Fox{round}"] { builder.add_taken(name) }
    builder.add_reserved("Admin")
    snapshot = Snapshot.from_bytes(builder.finish().to_bytes()) catch e { panic("{e}") }
    offered += snapshot.suggest("Wolf").size
  }

  Console.print("tiny: {nanoseconds_each(start, 10_000)} ns in all, {offered} offered")
}

fn time_crowd(title: Str, is_taken: fn(Int) -> Bool) {
  var taken = List<Text>()
  for number in 0..2_000_000 {
    if is_taken(number) { taken.push("Wolf{number}") }
  }

  time_calls(title, rules, taken, List.filled_by(100_000, i => "Wolf{i * 15}"))
}

fn time_names(title: Str, game_rules: Rules, respell: fn(Text) -> Text) {
  taken = made_up.names(1_000_000, seed: 1).map(name => respell(name))
  wanted = made_up.names(300_000, seed: 2).map(name => respell(name))
  time_calls(title, game_rules, taken, wanted)
}

fn time_calls(title: Str, game_rules: Rules, taken: [Text], wanted: [Text]) {
  var start = Clock.monotonic(), builder = Builder(game_rules)
  for name in taken { builder.add_taken(name) }
  snapshot = Snapshot.from_bytes(builder.finish().to_bytes()) catch e { panic("{e}") }
  building = nanoseconds_each(start, taken.size)

  start = Clock.monotonic()
  free = wanted.count(name => snapshot.check(name) == :free)
  checking = nanoseconds_each(start, wanted.size)

  start = Clock.monotonic()
  offered = wanted.sum(name => snapshot.suggest(name).size)
  suggesting = nanoseconds_each(start, wanted.size)
  times = "{building} ns to build, {checking} to check, {suggesting} to suggest"
  Console.print("{title}: {times}, {free} free, {offered} offered")
}

fn nanoseconds_each(start: MonotonicTime, count: Size) -> Int {
  (Clock.monotonic() - start).micros() * 1000 / count
}
