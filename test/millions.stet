// Builds a snapshot of three million made-up names, saves and loads it, and compares its answers
// with the plain model's.

import names { Rules, Snapshot }

import /bench/made_up
import /tests/large_worlds { compare_answers }
import /tests/model { Model }
import /tests/snapshots { snapshot_of }

fn main() {
  rules = Rules { max_length: 18, barred: [69, 101, 420, 1488] }
  (taken, reserved) = (made_up.names(3_000_000, seed: 1), made_up.names(1000, seed: 2))
  bytes = snapshot_of(taken, reserved, rules).to_bytes()
  if bytes.size > 5 * taken.size { panic("the snapshot has grown to {bytes.size} bytes") }
  compare_answers(
    Snapshot.from_bytes(bytes),
    Model.of(taken, reserved, rules),
    taken,
    to_check: made_up.names(300_000, seed: 3),
    to_suggest: made_up.names(5000, seed: 4),
  )
}
