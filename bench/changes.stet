// Times changes to a large game: ten million names, and then 100,000 sign-ups and releases of each
// kind.

import names { Builder, OpenSnapshot, Rules, Snapshot }

import ./game

const game_size = 10_000_000
const change_count = 100_000

fn main() {
  taken = game.sign_ups(game_size, seed: 1)
  wanted = game.requests(change_count, game_size, seed: 3)

  var lap = Clock.monotonic(), builder = Builder(game.rules)
  for name in taken { builder.add_taken(name) }
  for name in game.reserved_names(seed: 2) { builder.add_reserved(name) }
  snapshot = builder.finish()
  log_lap("build", edit lap)
  var screen = Snapshot.from_bytes(snapshot.to_bytes()).open()
  lap = Clock.monotonic()
  var server = snapshot.open()
  log_lap("open", edit lap)

  sign_up_all(edit server, wanted[..1000])
  lap = Clock.monotonic()
  update = server.write_update()
  log_lap("write an update of 1,000 sign-ups, in {update.size} bytes", edit lap)
  screen.apply_update(update)
  log_lap("apply it", edit lap)

  sign_up_all(edit server, wanted)
  log_lap("ordinary sign-ups", edit lap)
  for name in taken[..change_count] {
    _ = server.suggest(name)
    server.release(name)
  }

  log_lap("ordinary releases", edit lap)

  // These are a crowded stem, a new one, one whose letters spell a barred number, and a long
  // ending.
  for name in ["dragon1", "Newcomer", "Lol5", "x123456123456123456"] {
    sign_up_all(edit server, List.filled_by(change_count, _ => name))
    log_lap("sign-ups for {name}", edit lap)
  }

  for number in 0..change_count {
    _ = server.suggest("dragon1000000")
    server.release("dragon{number * 7}")
  }

  log_lap("releases of dragon", edit lap)
  log_lap("save {server.to_bytes().size} bytes", edit lap)
}

// Each player takes the first of five suggestions.
fn sign_up_all(edit server: OpenSnapshot, wanted: [Text]) {
  for name in wanted {
    if server.suggest(name).first() is some(first) and server.sign_up(first) != :free {
      panic("{first} was offered, but isn't free")
    }
  }
}

fn log_lap(label: Str, edit lap: MonotonicTime) {
  now = Clock.monotonic()
  Console.print("{label}: {(F64((now - lap).micros()) / 1000.0).to_fixed(1)} ms")
  lap = now
}
