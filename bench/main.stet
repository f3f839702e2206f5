// Times a snapshot of millions of made-up names, and searches in stems that are nearly full.

import names { Builder, Rules, Snapshot }
import random

import ./made_up

const rules = Rules { max_length: 32, barred: [69, 420, 666, 1488] }

fn main() {
  time_population(10_000_000)

  // Players have every ending up to two million, but for those that the rules never allowed.
  empty = Builder(rules).finish()
  time_crowd("all but the barred", number => empty.check("Wolf{number}") == :free)

  // Players have the first million and a half endings, and then half of the rest.
  var rng = random.new(3)
  time_crowd("full, then patchy", number => number < 1_500_000 or rng.chance(0.5))
}

fn time_population(count: Size) {
  taken = made_up.names(count, seed: 1)
  var start = Clock.monotonic(), builder = Builder(rules)
  for name in taken { builder.add_taken(name) }
  bytes = builder.finish().to_bytes()
  Console.print(
    "built from {count.with_commas()} sign-ups in {(Clock.monotonic() - start).ms()} ms"
  )

  distinct = Set.of(taken).keys()
  text_size = distinct.sum(name => name.size + 1)
  Console.print(
    "{distinct.size.with_commas()} different names, {text_size.with_commas()} bytes of text"
  )
  Console.print("saved in {bytes.size.with_commas()} bytes")

  start = Clock.monotonic()
  snapshot = Snapshot.from_bytes(bytes) catch e { panic("{e}") }
  Console.print("loaded in {(Clock.monotonic() - start).ms()} ms")

  wanted = made_up.names(1_000_000, seed: 2)
  time_calls("check", wanted, name => Int(snapshot.check(name) == :free))
  time_calls("suggest", wanted, name => snapshot.suggest(name).size)
}

fn time_crowd(title: Str, is_taken: fn(Int) -> Bool) {
  var builder = Builder(rules)
  for number in 0..2_000_000 {
    if is_taken(number) { builder.add_taken("Wolf{number}") }
  }

  snapshot = builder.finish()
  wanted = List.filled_by(1000, i => "Wolf{i * 1500}")
  label = "{title} ({snapshot.to_bytes().size.with_commas()} bytes), suggest"
  time_calls(label, wanted, name => snapshot.suggest(name).size)
}

fn time_calls(label: Str, wanted: [Text], count_free: fn(Text) -> Int) {
  start = Clock.monotonic()
  free = wanted.sum(count_free)
  nanoseconds = (Clock.monotonic() - start).micros() * 1000 / wanted.size
  Console.print("{label}: {nanoseconds.with_commas()} ns a call, {free.with_commas()} free names")
}
