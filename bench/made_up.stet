// Makes up player names. A few nicknames are asked for again and again, and most are rare.

import random { Rng }

const syllables: List<Text> = [
  "dark", "wolf", "fire", "ice", "star", "sky", "red", "fox", "night", "ace",
  "zen", "kit", "pix", "el", "ka", "ra", "mi", "to", "lu", "na",
  "shadow", "storm", "neo", "max", "jay", "bee", "rex", "vex", "ny", "ko",
  "sa", "ber", "tan", "gor", "dra", "gon", "cat", "owl", "ash", "zed",
]

pub fn names(count: Size, seed: Int) -> List<Text> {
  var rng = random.new(seed)
  List.filled_by(count, _ => nickname(edit rng) + ending(edit rng))
}

// The chance of the nickname with rank n is about 1 / n.
pub fn nickname(edit rng: Rng) -> Text {
  var rank = F64(100_000_000).pow(rng.float()).to_int() else panic("the power is finite")
  var name = ""
  while rank > 0 {
    name.add(syllables[rank % syllables.size])
    rank /= syllables.size
  }

  name
}

pub fn ending(edit rng: Rng) -> Text {
  match rng.below(20) {
    0..=2 => ""
    3..=4 => "{rng.between(1970, 2020)}"
    5 => rng.below(1000).zero_pad(3)
    else => "{rng.below(10.pow(rng.between(1, 6)))}"
  }
}
