// Builds the benchmark's game, with its accents and its crowded stems, saves and loads it, and
// compares its answers with the plain model's. It also loads that game as version 1 saved it.

import names { Builder, Snapshot }

import /bench/game

import ./model { Model }
import ./version_1

pub fn compare_with_model(game_size: Size) {
  var builder = Builder(game.rules), model = Model(game.rules)
  taken = game.sign_ups(game_size, seed: 1)
  for name in taken {
    builder.add_taken(name)
    model.add_taken(name)
  }

  for name in game.reserved_names(seed: 2) {
    builder.add_reserved(name)
    model.add_reserved(name)
  }

  snapshot = Snapshot.from_bytes(builder.finish().to_bytes())
  upgraded = Snapshot.from_bytes(version_1.save(model))
  for name in taken {
    if snapshot.check(name) == :free { panic("{name} was lost") }
    if upgraded.check(name) == :free { panic("{name} was lost in upgrading") }
  }

  for name in game.requests(game_size / 20, game_size, seed: 3) {
    if snapshot.check(name) != model.check(name) { panic("the checks of {name} differ") }
    if upgraded.check(name) != snapshot.check(name)
        or upgraded.suggest(name) != snapshot.suggest(name) {
      panic("upgrading changed the answers for {name}")
    }
  }

  for name in game.requests(game_size / 5000, game_size, seed: 4) {
    if snapshot.suggest(name) != model.suggest(name, 5) {
      panic("the suggestions for {name} differ")
    }
  }
}
