// Checks a game of two million sign-ups. slow/large_game.stet has the benchmark's ten million.

import /tests/whole_game

fn main() { whole_game.compare_with_model(2_000_000) }
