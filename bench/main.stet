// Times a large game: ten million sign-ups, five million checks and five million requests for
// suggestions.

import crc
import names { Builder, Snapshot }

import ./game

const game_size = 10_000_000
const request_count = 5_000_000

fn main() {
  taken = game.sign_ups(game_size, seed: 1)
  reserved = game.reserved_names(seed: 2)
  checked = game.requests(request_count, game_size, seed: 3)
  wanted = game.requests(request_count, game_size, seed: 4)

  start = Clock.monotonic()
  var lap = start, builder = Builder(game.rules)
  for name in taken { builder.add_taken(name) }
  for name in reserved { builder.add_reserved(name) }
  log_lap("add", edit lap)
  built = builder.finish()
  log_lap("finish", edit lap)
  bytes = built.to_bytes()
  log_lap("save", edit lap)
  snapshot = Snapshot.from_bytes(bytes)
  log_lap("load", edit lap)

  var verdicts = [0; 7]
  for name in checked { verdicts[Int(snapshot.check(name))] += 1 }
  log_lap("check", edit lap)

  var offered = 0, last_bytes = 0
  for name in wanted {
    for suggestion in snapshot.suggest(name) {
      offered += 1
      last_bytes += suggestion[suggestion.size - 1]
    }
  }

  log_lap("suggest", edit lap)
  Console.print("total: {(lap - start).ms()} ms")
  Console.print("saved: {bytes.size} bytes, with CRC {crc.crc32(0, bytes)}")
  Console.print("verdicts: {verdicts}")
  Console.print("{offered} suggestions, whose last bytes add up to {last_bytes}")
}

fn log_lap(label: Str, edit lap: MonotonicTime) {
  now = Clock.monotonic()
  Console.print("{label}: {(now - lap).ms()} ms")
  lap = now
}
