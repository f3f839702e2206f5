// Builds the benchmark's game, with its accents and its crowded stems, saves and loads it, and
// compares its answers with the plain model's. It also loads that game as version 1 saved it.
// Then players come and go, and updates keep that older copy in step.

import names { OpenSnapshot, Snapshot }

import /bench/game

import ./large_worlds { compare_answers }
import ./model { Model }
import ./old_formats
import ./snapshots { built_from, snapshot_of }

pub fn compare_with_model(game_size: Size) {
  (taken, reserved) = (game.sign_ups(game_size, seed: 1), game.reserved_names(seed: 2))
  var model = Model.of(taken, reserved, game.rules)
  snapshot = Snapshot.from_bytes(snapshot_of(taken, reserved, game.rules).to_bytes())
  to_check = game.requests(game_size / 20, game_size, seed: 3)
  to_suggest = game.requests(game_size / 5000, game_size, seed: 4)
  compare_answers(snapshot, model, taken, to_check, to_suggest)

  upgraded = Snapshot.from_bytes(old_formats.save_as_version_1(model))
  for name in taken {
    if upgraded.check(name) == :free { panic("{name} was lost in upgrading") }
  }

  for name in to_check {
    if upgraded.check(name) != snapshot.check(name)
        or upgraded.suggest(name) != snapshot.suggest(name) {
      panic("upgrading changed the answers for {name}")
    }
  }

  var server = snapshot.open(), screen = upgraded.open()
  for at, wanted in game.requests(game_size / 100, game_size, seed: 5).chunks(1000) {
    come_and_go(edit server, edit model, wanted, leaving: taken[200 * at..200 * (at + 1)])
    update = server.write_update()
    if update.size >= 50_000 { panic("an update has grown to {update.size} bytes") }
    screen.apply_update(update)
  }

  fresh = built_from(model)
  if server.to_bytes() != fresh.to_bytes() { panic("the server doesn't save the model's names") }
  if screen.to_bytes() != fresh.to_bytes() { panic("the screen doesn't save the model's names") }
  for name in game.requests(game_size / 100, game_size, seed: 6) {
    if screen.check(name) != fresh.check(name) or screen.suggest(name) != fresh.suggest(name) {
      panic("the screen's answers for {name} aren't a new snapshot's")
    }
  }
}

fn come_and_go(edit server: OpenSnapshot, edit model: Model, wanted: [Text], leaving: [Text]) {
  for name in wanted {
    [first] = server.suggest(name, 1) else continue
    if server.sign_up(first) != :free or model.sign_up(first) != :free {
      panic("{first} was offered, but isn't free")
    }
  }

  for name in leaving {
    server.release(name)
    model.release(name)
  }
}
