// Builds the snapshots that tests and scripts start from.

import names { Builder, Rules, Snapshot }

import ./model { Model }

// These rules bar nothing, and leave room for most names.
pub const roomy = Rules { max_length: 32 }

pub fn snapshot_of(taken: [Text], reserved: [Text] = [], rules: Rules = roomy) -> Snapshot {
  var builder = Builder(rules)
  for name in taken { builder.add_taken(name) }
  for name in reserved { builder.add_reserved(name) }
  builder.finish()
}

pub fn built_from(model: Model) -> Snapshot {
  snapshot_of(model.taken.keys(), model.reserved.keys(), model.rules)
}

// Returns the stem with each number from `first` to `last`.
pub fn numbered(stem: Str, first: Int, last: Int) -> List<Text> {
  List.filled_by(last - first + 1, step => "{stem}{first + step}")
}
