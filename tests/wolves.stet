// The small game that the cases of changes and updates start from.

import names { Builder, OpenSnapshot, Rules, Snapshot }

pub const rules = Rules { max_length: 16, barred: [69] }
pub const taken: List<Text> = ["Wolf67", "Wolf68", "Wolf70", "Bond7", "Bond007"]

pub fn saved(players: [Text] = taken, game_rules: Rules = rules) -> List<u8> {
  var builder = Builder(game_rules)
  for name in players { builder.add_taken(name) }
  builder.add_reserved("Admin")
  builder.finish().to_bytes()
}

pub fn opened(players: [Text] = taken, game_rules: Rules = rules) -> OpenSnapshot {
  Snapshot.from_bytes(saved(players, game_rules)).open()
}
