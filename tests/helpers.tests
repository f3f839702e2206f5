// What several files of tests share. snapshots.stet has what the scripts use too.

import codec
import crc
import names { Rules, Snapshot, Verdict }

import ./snapshots { numbered, snapshot_of }

// The cases of disguises share these names.
pub fn guarded_snapshot(more: [Text] = []) -> Snapshot {
  snapshot_of(["Wolf7", "कमल", "Ελένη"] + more, ["Admin", "Админ"], Rules {
    max_length: 16,
    barred: [69],
  })
}

// It has several blocks of stems, a long stem, and each form of set.
pub fn varied_snapshot(more: [Text] = []) -> Snapshot {
  taken = List.filled_by(20, i => "a{i}x")
    + numbered("Ace", 0, 99)
    + List.filled_by(30, i => "Ace{100 + 3 * i}")
    + ["TheLongestNameOfAll007"]
  snapshot_of(taken + more, ["Admin"], Rules { max_length: 30, barred: [69, 1488] })
}

pub data Answers { verdict: Verdict, unshortened: List<Text>, shortened: List<Text> }

// Returns all that a snapshot says of a name, and expects it to say the same once it's open.
pub fn ask(snapshot: Snapshot, name: Str, count: Size = 5) -> Answers {
  answers = Answers {
    verdict: snapshot.check(name),
    unshortened: snapshot.suggest(name, count),
    shortened: snapshot.suggest_with_shortening(name, count),
  }

  open = snapshot.open()
  expect open.check(name) == answers.verdict
  expect open.suggest(name, count) == answers.unshortened
  expect open.suggest_with_shortening(name, count) == answers.shortened
  answers
}

// Returns the suggestions, and expects shortening to add none.
pub fn Answers.either_way(self) -> List<Text> {
  expect @shortened == @unshortened
  @unshortened
}

pub fn with_checksum(contents: [u8]) -> List<u8> {
  concat([contents, crc.crc32c(0, contents).le_bytes()])
}

pub fn from_hex(lines: Text) -> List<u8> {
  codec.from_hex(lines.replace("\n", "")) else panic("it's hex")
}
