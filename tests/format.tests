// Saves and loads snapshots, whole, damaged and forged. versions.tests has the older versions'.

import names { Rules, Snapshot }

import ./helpers { varied_snapshot, with_checksum }
import ./snapshots { snapshot_of }
import ./versions { version_1_bytes, version_2_bytes, version_3_bytes }

test "the saved format, worked by hand" {
  bytes =
    snapshot_of(["Ace", "Ace07", "Aces"], ["Gm"], Rules { max_length: 16, barred: [69] }).to_bytes()
  ace = concat([[0x03], "ace", [3, 0, 6, 7]])
  aces = concat([[0x31], "s", [1, 0]])
  gm = concat([[0x02], "gm", [1, 0]])
  contents = concat(["NAMS", [5, 16, 1, 69, 2, 12, 5], ace, aces, gm, [1, 5], gm])
  expect bytes == with_checksum(contents)
}

test "a loaded snapshot is the one that was saved" {
  expect Snapshot.from_bytes(varied_snapshot().to_bytes()) == varied_snapshot()
  expect Snapshot.from_bytes(snapshot_of([]).to_bytes()) == snapshot_of([])
}

test "any names can be saved, and their order doesn't matter" (taken: List<Text>, rules: Rules) {
  loaded = Snapshot.from_bytes(snapshot_of(taken, [], rules).to_bytes())
  expect loaded == snapshot_of(taken.reversed(), [], rules)
  expect taken.all(name => loaded.check(name) != :free)
}

test "other files and versions are named as such" {
  expect Snapshot.from_bytes("Wolf\nFox\n") fails :not_a_snapshot
  expect Snapshot.from_bytes(concat(["NAMS", [0]])) fails :unknown_version(0)
  expect Snapshot.from_bytes(concat(["NAMS", [6]])) fails :unknown_version(6)
}

test "a snapshot that's cut short, added to or changed anywhere is refused" {
  bytes = varied_snapshot().to_bytes()
  for size in 4..bytes.size { expect Snapshot.from_bytes(bytes[..size]) fails :damaged }
  expect Snapshot.from_bytes(with_checksum(bytes)) fails :damaged
  for at in 5..bytes.size {
    var changed = copy bytes
    changed[at] ^= u8(1) << (at % 8)
    expect Snapshot.from_bytes(changed) fails :damaged
  }
}

test "a forged snapshot is either refused or safe to search" (mask: u8) {
  bytes =
    each(version_1_bytes(), version_2_bytes(), version_3_bytes(), varied_snapshot().to_bytes())
  for at in 5..bytes.size - 4 {
    var contents = copy bytes[..bytes.size - 4]
    contents[at] ^= mask
    snapshot = Snapshot.from_bytes(with_checksum(contents)) catch :damaged { continue }
    for name in ["Ace", "Ace50", "Ace130", "a7x", "Admin", "TheLongestNameOfAll007"] {
      expect snapshot.suggest(name).all(suggestion => snapshot.check(suggestion) == :free)
    }
  }
}

test "a forged snapshot that loads is safe to change and save" (mask: u8) {
  set_time_limit(120s)
  bytes = varied_snapshot().to_bytes()
  for at in 5..bytes.size - 4 {
    var contents = copy bytes[..bytes.size - 4]
    contents[at] ^= mask
    var open = (Snapshot.from_bytes(with_checksum(contents)) catch :damaged { continue }).open()
    for name in ["Ace50", "Ace130", "a7x", "Admin"] {
      open.release(name)
      for suggestion in open.suggest(name, 2) { expect open.sign_up(suggestion) == :free }
    }

    expect Snapshot.from_bytes(open.to_bytes()) succeeds
  }
}

test "a forged bitmap that runs past the last ending is safe to load and search" {
  last = 999_999_999_999_999_999
  set = concat([[0xb8, 0x10], u64(last).le_bytes(), List.filled(33, u8(0xff))])
  section = concat([[0x01], "x", [u8(set.size)], set])
  table = concat([[1, u8(section.size)], section])
  snapshot = Snapshot.from_bytes(with_checksum(concat(["NAMS", [2, 30, 0], table, table])))
  expect snapshot.check("x{last}") == :reserved
  expect snapshot.suggest("x{last}", 1) == ["x{last - 1}"]
}
