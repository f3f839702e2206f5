// Makes up the sign-ups of a large game. They're made_up's names in mixed case and now and then in
// disguise, and three favorite nicknames that have nearly every allowed ending taken.

import names { Rules }
import random { Rng }

import ./made_up

pub const rules = Rules { max_length: 24, barred: [69, 88, 101, 420, 666, 911, 1488] }

const favorites: List<Text> = ["dragon", "shadow", "ninja"]

const disguises: Map<Char, Text> = Map.of_pairs([
  ('a', "áäа"),
  ('c', "çс"),
  ('e', "éèе"),
  ('i', "íі"),
  ('k', "к"),
  ('n', "ñ"),
  ('o', "öóо"),
  ('u', "ü"),
  ('x', "х"),
  ('y', "ýу"),
])

// The favorites' endings go up to a tenth of the count, so they're about a quarter of the names.
pub fn sign_ups(count: Size, seed: Int) -> List<Text> {
  var rng = random.new(seed), crowd = List<(Int, Int)>()
  for number in 0..count / 10 {
    if rules.barred.any(barred => "{number}".contains("{barred}")) { continue }
    for favorite in 0..favorites.size {
      if rng.chance(0.999) { crowd.push((favorite, number)) }
    }
  }

  rng.shuffle(edit crowd)
  List.filled_by(count, done => {
    if rng.below(count - done) < crowd.size and crowd.pop() is some((favorite, number)) {
      typed(favorites[favorite], edit rng) + "{number}"
    } else {
      ordinary_name(edit rng)
    }
  })
}

// Names that new players ask for, drawn in the same way as a game of this size drew its own.
pub fn requests(count: Size, game_size: Size, seed: Int) -> List<Text> {
  var rng = random.new(seed)
  List.filled_by(count, _ => {
    if rng.chance(0.26) {
      typed(favorites[rng.below(favorites.size)], edit rng) + "{rng.below(game_size / 10)}"
    } else {
      ordinary_name(edit rng)
    }
  })
}

pub fn reserved_names(seed: Int) -> List<Text> {
  var rng = random.new(seed)
  List.filled_by(1000, _ => ordinary_name(edit rng))
}

fn ordinary_name(edit rng: Rng) -> Text {
  nickname = made_up.nickname(edit rng)
  typed(nickname, edit rng) + made_up.ending(edit rng)
}

fn typed(nickname: Str, edit rng: Rng) -> Text {
  spelled = if rng.chance(0.03) { disguised(nickname, edit rng) } else { copy nickname }
  capitals = match rng.below(10) {
    0..=3 => 0
    4..=8 => 1
    else => spelled.size
  }

  start = spelled.first_bytes(capitals)
  start.upper_ascii() + spelled[start.size..]
}

// Gives one letter an accent, or swaps it for a Cyrillic one.
fn disguised(nickname: Str, edit rng: Rng) -> Text {
  var chars = nickname.char_list()
  first = rng.below(chars.size)
  for step in 0..chars.size {
    at = (first + step) % chars.size
    if disguises.get(chars[at]) is some(others) and rng.choice(others.char_list()) is some(other) {
      chars[at] = other
      break
    }
  }

  Text.from_chars(chars)
}
