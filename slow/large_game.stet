// Checks the benchmark's game at its full size, which takes the model over a minute.

import /tests/whole_game

fn main() { whole_game.compare_with_model(10_000_000) }
