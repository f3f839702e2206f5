// The small game that the cases of changes and updates start from.

import names { OpenSnapshot, Rules, Snapshot }

import ./snapshots { snapshot_of }

pub const rules = Rules { max_length: 16, barred: [69] }
pub const taken: List<Text> = ["Wolf67", "Wolf68", "Wolf70", "Bond7", "Bond007"]

pub fn saved(players: [Text] = taken, game_rules: Rules = rules) -> List<u8> {
  snapshot_of(players, ["Admin"], game_rules).to_bytes()
}

pub fn opened(players: [Text] = taken, game_rules: Rules = rules) -> OpenSnapshot {
  Snapshot.from_bytes(saved(players, game_rules)).open()
}
