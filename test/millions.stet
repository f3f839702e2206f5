// Builds a snapshot of three million made-up names, saves and loads it, and compares its answers
// with the plain model's.

import names { Rules, Snapshot }

import /bench/made_up
import /tests/model { Model }
import /tests/snapshots { snapshot_of }

fn main() {
  rules = Rules { max_length: 18, barred: [69, 101, 420, 1488] }
  (taken, reserved) = (made_up.names(3_000_000, seed: 1), made_up.names(1000, seed: 2))
  model = Model.of(taken, reserved, rules)
  bytes = snapshot_of(taken, reserved, rules).to_bytes()
  if bytes.size > 5 * taken.size { panic("the snapshot has grown to {bytes.size} bytes") }
  snapshot = Snapshot.from_bytes(bytes)

  for name in taken {
    if snapshot.check(name) == :free { panic("{name} was lost") }
  }

  for name in made_up.names(300_000, seed: 3) {
    if snapshot.check(name) != model.check(name) { panic("the checks of {name} differ") }
  }

  for name in made_up.names(5000, seed: 4) {
    if snapshot.suggest(name) != model.suggest(name, 5) {
      panic("the suggestions for {name} differ")
    }
  }
}
