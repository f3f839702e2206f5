// Builds a snapshot of three million made-up names, saves and loads it, and compares its answers
// with the plain model's.

import names { Builder, Rules, Snapshot }

import /bench/made_up
import /tests/model { Model }

fn main() {
  rules = Rules { max_length: 18, barred: [69, 101, 420, 1488] }
  var builder = Builder(rules), model = Model(rules)
  taken = made_up.names(3_000_000, seed: 1)
  for name in taken {
    builder.add_taken(name)
    model.add_taken(name)
  }

  for name in made_up.names(1000, seed: 2) {
    builder.add_reserved(name)
    model.add_reserved(name)
  }

  bytes = builder.finish().to_bytes()
  if bytes.size > 5 * taken.size { panic("the snapshot has grown to {bytes.size} bytes") }
  snapshot = Snapshot.from_bytes(bytes)

  for name in taken {
    if snapshot.check(name) == :free { panic("{name} was lost") }
  }

  for name in made_up.names(300_000, seed: 3) {
    if snapshot.check(name) != model.check(name) { panic("the checks of {name} differ") }
  }

  for name in made_up.names(5000, seed: 4) {
    if snapshot.suggest(name) != model.suggest(name, 5) {
      panic("the suggestions for {name} differ")
    }
  }
}
