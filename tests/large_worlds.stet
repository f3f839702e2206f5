// Compares a snapshot of millions of names with the plain model.

import names { Snapshot }

import ./model { Model }

// Panics if a taken name is free, or at the first check or list of suggestions that differs.
pub fn compare_answers(
  snapshot: Snapshot,
  model: Model,
  taken: [Text],
  to_check: [Text],
  to_suggest: [Text],
) {
  for name in taken {
    if snapshot.check(name) == :free { panic("{name} was lost") }
  }

  for name in to_check {
    if snapshot.check(name) != model.check(name) { panic("the checks of {name} differ") }
  }

  for name in to_suggest {
    if snapshot.suggest(name) != model.suggest(name, 5) {
      panic("the suggestions for {name} differ")
    }
  }
}
