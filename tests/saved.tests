// Loads files that each version of the package really saved.

import names { Snapshot }

import ./model { Model }
import ./saved/sample
import ./snapshots { snapshot_of }
import ./version_1
import ./version_3
import ./version_4

const version_1_file: [u8] = embed "saved/version_1.bin"
const version_2_file: [u8] = embed "saved/version_2.bin"
const version_3_file: [u8] = embed "saved/version_3.bin"
const version_4_file: [u8] = embed "saved/version_4.bin"
const version_5_file: [u8] = embed "saved/version_5.bin"

fn sample_model() -> Model { Model.of(sample.taken(), sample.reserved(), sample.rules) }

test "a file from each version gives the model's answers" {
  snapshot = Snapshot.from_bytes(
    each(version_1_file, version_2_file, version_3_file, version_4_file, version_5_file)
  )
  model = sample_model()
  for at, name in sample.taken() + sample.reserved() {
    expect snapshot.check(name) == model.check(name)
    expect snapshot.check("{name}0") == model.check("{name}0")
    if at % 97 == 0 or not name.starts_with("Wo") {
      expect snapshot.suggest(name) == model.suggest(name, 5)
    }
  }
}

// If this fails, files that are out there may be misread, so the format needs a new version.
test "the same names still give version 5's file" {
  expect snapshot_of(sample.taken(), sample.reserved(), sample.rules).to_bytes() == version_5_file
  expect Snapshot.from_bytes(each(version_1_file, version_2_file, version_3_file, version_4_file))
      .to_bytes()
    == version_5_file
}

test "a file from each version can be changed, and saved as its names would be now" {
  var open = Snapshot.from_bytes(
    each(version_1_file, version_2_file, version_3_file, version_4_file, version_5_file)
  ).open()
  expect open.to_bytes() == version_5_file

  var added = List<Text>()
  for name in sample.taken() { open.release(name) }
  for at, name in sample.taken() + ["Wolf1200", "Newcomer"] {
    if at % 7 == 0 { continue }
    open.add_taken(name)
    added.push(name)
  }

  expect open.to_bytes() == snapshot_of(added, sample.reserved(), sample.rules).to_bytes()
}

test "the tests' own writer of version 1 gives that version's file" {
  expect version_1.save(sample_model()) == version_1_file
}

test "the tests' own writer of version 3 gives that version's file" {
  expect version_3.save_names(sample.rules, sample.taken(), sample.reserved()) == version_3_file
}

test "the tests' own writer of version 4 gives that version's file" {
  expect version_4.save_names(sample.rules, sample.taken(), sample.reserved()) == version_4_file
}

test "a file of version 1 that's cut short or changed anywhere is refused" {
  for at in 5..version_1_file.size {
    var changed = copy version_1_file
    changed[at] ^= u8(1) << (at % 8)
    expect Snapshot.from_bytes(changed) fails :damaged
    expect Snapshot.from_bytes(version_1_file[..at]) fails :damaged
  }
}
