// Compares the package with the plain model, in small and crowded worlds.

import names { BarredNumber, Builder, OpenSnapshot, Rules, Snapshot, key_of }
import random { Rng }

import ./model { Model }
import ./old_formats
import ./plain_folding { look_of }
import ./snapshots { built_from, snapshot_of }

// Many of these look alike, or end in letters that look like digits.
const stems: List<Text> = ["", "x", "X", "xo", "xl", "xI", "xlo", "x ", "x6_", "m", "rn", "o", "l"]

fn random_name(edit rng: Rng) -> Text {
  stem = stems[rng.below(stems.size)]
  digits = rng.below(5)
  if digits == 0 { stem } else { stem + rng.below(10.pow(digits)).zero_pad(digits) }
}

fn random_rules(edit rng: Rng) -> Rules {
  barred: List<BarredNumber> = List.filled_by(rng.below(4), _ => match rng.below(4) {
    0 => rng.below(10)
    1 => [0, 1, 10, 11, 101][rng.below(5)]
    2 => rng.below(100)
    else => rng.below(200)
  })

  Rules { max_length: rng.below(6), barred }
}

// Takes stretches of endings at several densities, so that every form of set turns up. As in a real
// game, most stretches leave out the names that the rules forbid.
fn random_world(edit rng: Rng) -> (Snapshot, Model) {
  rules = random_rules(edit rng)
  var builder = Builder(rules), model = Model(rules)
  for _ in 0..rng.below(12) {
    stem = stems[rng.below(stems.size)]
    width = rng.below(4)
    first = [0, 0, 90, 900][rng.below(4)]
    chance = [0.02, 0.5, 0.95, 1.0][rng.below(4)]
    follows_rules = rng.chance(0.7)
    for number in first..first + rng.below(300) {
      name = stem + number.zero_pad(width)
      if rng.chance(chance) and not (follows_rules and model.check(name) == :barred) {
        builder.add_taken(name)
        model.add_taken(name)
      }
    }
  }

  for _ in 0..rng.below(20) {
    name = random_name(edit rng)
    builder.add_reserved(name)
    model.add_reserved(name)
  }

  snapshot = builder.finish()
  (if rng.chance(0.5) { snapshot } else { Snapshot.from_bytes(snapshot.to_bytes()) }, model)
}

test "checks agree with the model" (seed: u64) {
  var rng = random.new(seed)
  (snapshot, model) = random_world(edit rng)
  for _ in 0..500 {
    name = random_name(edit rng)
    expect snapshot.check(name) == model.check(name)

    // The same name, with letters for its zeros and ones.
    disguised = name.replace("0", "O").replace("1", "l")
    expect snapshot.check(disguised) == model.check(disguised)
  }
}

test "suggestions agree with the model" (seed: u64) {
  set_time_limit(120s)
  var rng = random.new(seed)
  (snapshot, model) = random_world(edit rng)
  for _ in 0..20 {
    name = random_name(edit rng)
    count = [1, 2, 5, 40][rng.below(4)]
    expect snapshot.suggest(name, count) == model.suggest(name, count)
  }
}

// This looks at the harm and not at the model, and takes any text, not just ASCII.
test "a suggestion is short enough, not barred and never comes back once it's taken" (
  stem: Text,
  number: u64?,
  room: u8,
  barred: u8,
) {
  name = stem + (number.map(n => "{n}") else "")
  max_length = stem.char_count() + room % 24
  var builder = Builder(Rules { max_length, barred: [barred] }), offered = Set<Text>()
  for round in 0..4 {
    snapshot = builder.finish()
    for suggestion in snapshot.suggest(name) {
      expect offered.add(suggestion)
      expect suggestion.char_count() <= max_length and not suggestion.contains("{barred}")
      expect snapshot.check(suggestion) == :free
      disguised = suggestion.replace("0", "О").replace("1", "ｌ")
      if round % 2 == 0 { builder.add_taken(disguised) } else { builder.add_reserved(disguised) }
    }
  }
}

// Names that are made of these have pairs that join, accents, marks that are put in order, digits
// in other forms and places, and sizes on both sides of any that the package might treat apart.
const pieces: List<Text> = [
  "a",
  "Z",
  "r",
  "n",
  "M",
  "v",
  "W",
  "o",
  "I",
  "|",
  "6",
  "9",
  "0",
  "1",
  "_",
  "@[`\{",
  " ",
  "\t",
  "\u{7f}",
  "é",
  "Ñ",
  "о",
  "м",
  "п",
  "Ꮩ",
  "Д",
  "ß",
  "²",
  "７",
  "६",
  "\u{669}",
  "❻",
  "🅾",
  "狼",
  "😀",
  "🏽",
  "🇺",
  "🇺🇸",
  "👩\u{200d}",
  "क्",
  "\u{1100}\u{1161}",
  "\u{301}",
  "\u{5b0}",
  "\u{5b1}",
  "\u{489}",
  "\u{200b}",
  "\u{600}",
  "\u{fffc}",
  "\u{a0}",
  "Dragon",
  "TheGreatest",
]

fn varied_stem(edit rng: Rng) -> Text {
  choices = pieces[..if rng.chance(0.5) { 16 } else { pieces.size }]
  size = rng.below([3, 8, 40][rng.below(3)])
  List.filled_by(size, _ => choices[rng.below(choices.size)]).join("")
}

// The numbers of one world gather around a few places, of up to 20 digits.
type Place { stem: Text, number: Int, width: Int }

fn varied_place(edit rng: Rng, stem: Str) -> Place {
  digits = rng.below([5, 11, 19][rng.below(3)])
  number = match rng.below(3) {
    0 => 10.pow(digits)
    1 => rng.below(10.pow(digits)).round_down(1000)
    else => rng.below(10.pow(digits))
  }

  Place { stem, number, width: if rng.chance(0.2) { digits + rng.below(3) } else { 1 } }
}

fn Place.name(self, step: Int) -> Text {
  if @number + step < 0 { @stem } else { @stem + (@number + step).zero_pad(@width) }
}

fn varied_world(edit rng: Rng) -> (Snapshot, Model, List<Place>) {
  rules = Rules { ..random_rules(edit rng), max_length: [8, 24, 60, 400][rng.below(4)] }
  var builder = Builder(rules), model = Model(rules), places = List<Place>()
  for _ in 0..1 + rng.below(8) {
    stem = varied_stem(edit rng)
    for _ in 0..1 + rng.below(3) {
      place = varied_place(edit rng, stem)
      reach = [0, 3, 40, 200][rng.below(4)]
      chance = [0.05, 0.5, 0.97, 1.0][rng.below(4)]
      for step in -reach..=reach {
        if not rng.chance(chance) { continue }
        builder.add_taken(place.name(step))
        model.add_taken(place.name(step))
      }

      reserved = place.name(rng.below(3))
      builder.add_reserved(reserved)
      model.add_reserved(reserved)
      places.push(place)
    }
  }

  snapshot = builder.finish()
  (if rng.chance(0.5) { snapshot } else { Snapshot.from_bytes(snapshot.to_bytes()) }, model, places)
}

// A name near one of the places, which may be spelled in another way.
fn name_near(edit rng: Rng, places: [Place]) -> Text {
  place = places[rng.below(places.size)]
  reach = [3, 50, 250][rng.below(3)]
  name = place.name(rng.between(-reach, reach))
  match rng.below(12) {
    0 => name.replace_first("0", "O").replace_first("1", "l")
    1 => name.replace("M", "rn").replace("W", "vv")
    2 => name.replace("rn", "m").replace("vv", "w").replace("a", "á")
    3 => place.stem
    4 => name.replace_first("a", "a\u{61c}").replace_first("1", "\u{202e}1")
    5 => name + ["\t", "\r\n", "\u{85}", "\u{2029}", " "][rng.below(5)]
    6 => name + ["\u{200b}", " \u{fe0f}", "\u{fffc}\u{a0}", "\u{301}\u{200b}", "´"][rng.below(5)]
    else => name
  }
}

test "checks of any text agree with the model" (seed: u64) {
  set_time_limit(120s)
  var rng = random.new(seed)
  (snapshot, model, places) = varied_world(edit rng)
  for _ in 0..200 {
    name = name_near(edit rng, places)
    expect snapshot.check(name) == model.check(name)
  }
}

test "two names have the same key just when they look the same to the model" (seed: u64) {
  var rng = random.new(seed)
  typed = List.filled_by(300, _ => varied_stem(edit rng))
  pair_count = Set.of(typed.map(name => (key_of(name), look_of(name)))).size
  expect Set.of(typed.map(name => key_of(name))).size == pair_count
  expect Set.of(typed.map(name => look_of(name))).size == pair_count
}

test "suggestions for any text agree with the model, as far as it looks" (seed: u64) {
  set_time_limit(120s)
  var rng = random.new(seed)
  (snapshot, model, places) = varied_world(edit rng)
  for _ in 0..10 {
    name = name_near(edit rng, places)
    count = [1, 5, 5, 70][rng.below(4)]
    suggestions = snapshot.suggest(name, count)
    expect suggestions.starts_with(model.suggest(name, count, max_tries: 300))
    expect suggestions.size <= count and Set.of(suggestions).size == suggestions.size
    expect suggestions.all(suggestion => model.check(suggestion) == :free)
  }
}

test "shortening agrees with the model in a crowded world" (seed: u64) {
  set_time_limit(120s)
  var rng = random.new(seed)
  (snapshot, model) = random_world(edit rng)
  for _ in 0..10 {
    name = stems[rng.below(stems.size)] + random_name(edit rng)
    count = [0, 1, 5, 40][rng.below(4)]
    expect snapshot.suggest_with_shortening(name, count)
      == model.suggest_with_shortening(name, count)
  }
}

// The limit is near the name's length, and players keep taking most of what they're offered.
test "shortening any text agrees with the model, as its stems fill" (seed: u64) {
  set_time_limit(120s)
  var rng = random.new(seed)
  stem = List.filled_by(1 + rng.below(5), _ => pieces[rng.below(pieces.size)]).join("")
  name = stem + ["", "", "0", "7", "10", "07", "99", "007"][rng.below(8)]
  rules = Rules { ..random_rules(edit rng), max_length: 2 + rng.below(4) }
  var builder = Builder(rules), model = Model(rules), open = builder.finish().open()
  for _ in 0..5 {
    (snapshot, count) = (builder.finish(), [1, 5, 30][rng.below(3)])
    suggestions = snapshot.suggest_with_shortening(name, count)
    expect suggestions == model.suggest_with_shortening(name, count)
    expect open.suggest_with_shortening(name, count) == suggestions
    for suggestion in suggestions.filter(_ => rng.chance(0.8)) {
      expect open.sign_up(suggestion) == :free
      builder.add_taken(suggestion)
      model.add_taken(suggestion)
    }
  }
}

test "a crowded world that version 1 saved agrees with the model" (seed: u64) {
  set_time_limit(120s)
  var rng = random.new(seed)
  (_, model) = random_world(edit rng)
  snapshot = Snapshot.from_bytes(old_formats.save_as_version_1(model))
  for round in 0..200 {
    name = random_name(edit rng)
    expect snapshot.check(name) == model.check(name)
    if round % 20 == 0 { expect snapshot.suggest(name) == model.suggest(name, 5) }
  }
}

test "a world of any text that version 1 saved agrees with the model" (seed: u64) {
  set_time_limit(120s)
  var rng = random.new(seed)
  (built, model, places) = varied_world(edit rng)
  snapshot = Snapshot.from_bytes(old_formats.save_as_version_1(model))
  expect Snapshot.from_bytes(snapshot.to_bytes()) == snapshot
  for _ in 0..100 {
    name = name_near(edit rng, places)
    expect snapshot.check(name) == model.check(name)
    expect snapshot.suggest(name) == built.suggest(name)
  }
}

// Older versions kept apart some stems that are made of these, and that now fold together.
const disguises: List<Text> = [
  "\u{5b0}",
  "\u{5b1}",
  "\u{5b1}\u{200b}\u{5b0}",
  "\u{5b1}\u{5b0}",
  " ",
  "v",
  "🅥",
  "🅾",
  "1",
  "❶",
  "⓫",
  "१",
  "\u{489}",
]

test "stems that an older version kept apart share their endings once it's loaded" (seed: u64) {
  set_time_limit(120s)
  var rng = random.new(seed)
  rules = Rules { ..random_rules(edit rng), max_length: 60 }
  var taken = List<Text>(), reserved = List<Text>(), places = List<Place>()
  center = varied_place(edit rng, "")
  for _ in 0..20 {
    stem = List.filled_by(1 + rng.below(2), _ => disguises[rng.below(disguises.size)]).join("")
    place = if rng.chance(0.7) { Place { ..center, stem } } else { varied_place(edit rng, stem) }
    (first, chance) = (rng.between(-50, 50), [0.05, 0.5, 1.0][rng.below(3)])
    for step in first..first + rng.below(50) {
      if rng.chance(chance) { taken.push(place.name(step)) }
    }

    reserved.push(place.name(rng.below(3)))
    places.push(place)
  }

  model = Model.of(taken, reserved, rules)
  snapshot = Snapshot.from_bytes(old_formats.save(:version_1, taken, reserved, rules))
  expect Snapshot.from_bytes(snapshot.to_bytes()) == snapshot
  for name in taken + reserved + List.filled_by(200, _ => name_near(edit rng, places)) {
    expect snapshot.check(name) == model.check(name)
  }
}

// The letters at the end of these stems make their endings a part of a longer one's set.
test "crowded stems agree with the model" (seed: u64) {
  set_time_limit(120s)
  var rng = random.new(seed)
  rules = Rules { ..random_rules(edit rng), max_length: 5 + rng.below(2) }
  var builder = Builder(rules), model = Model(rules)
  chance = [0.95, 0.97, 0.995, 1.0][rng.below(4)]
  for (stem, width) in [("x", 1), ("x", 3), ("xo", 1), ("xl", 3), ("xlol", 1)] {
    for number in 0..if stem == "xlol" { 100 } else { 1200 } {
      name = stem + number.zero_pad(width)
      if rng.chance(chance) and model.check(name) != :barred {
        builder.add_taken(name)
        model.add_taken(name)
      }
    }
  }

  snapshot = builder.finish()
  for _ in 0..15 {
    stem = ["x", "xo", "xl", "xlo", "xll", "xlol"][rng.below(6)]
    name = stem + rng.below([12, 120, 1200][rng.below(3)]).zero_pad(rng.below(4))
    expect snapshot.check(name) == model.check(name)
    suggestions = snapshot.suggest(name, 12)
    expect suggestions.starts_with(model.suggest(name, 12, max_tries: 1500))
    expect suggestions.all(suggestion => snapshot.check(suggestion) == :free)
  }
}

// Makes one change of any kind to both. A rename goes from `other` to `name`.
fn change(edit rng: Rng, edit open: OpenSnapshot, edit model: Model, name: Str, other: Str) {
  match rng.below(8) {
    0 | 1 => expect open.sign_up(name) == model.sign_up(name)
    2 => expect open.rename(other, name) == model.rename(other, name)
    3 => {
      open.add_taken(name)
      model.add_taken(name)
    }
    4 => {
      open.add_reserved(name)
      model.add_reserved(name)
    }
    5 => {
      open.unreserve(name)
      model.unreserve(name)
    }
    else => {
      open.release(name)
      model.release(name)
    }
  }
}

test "a crowded world agrees with the model as it changes" (seed: u64) {
  set_time_limit(120s)
  var rng = random.new(seed)
  (snapshot, before) = random_world(edit rng)
  var open = snapshot.open(), model = before
  for round in 0..400 {
    (name, other) = (random_name(edit rng), random_name(edit rng))
    change(edit rng, edit open, edit model, name, other)
    expect open.check(name) == model.check(name) and open.check(other) == model.check(other)
    if round % 40 == 0 {
      expect open.suggest(name) == model.suggest(name, 5)
      expect open.suggest_with_shortening(name + other)
        == model.suggest_with_shortening(name + other, 5)
    }
  }

  expect open.to_bytes() == built_from(model).to_bytes()
}

test "a world of any text agrees with the model as it changes" (seed: u64) {
  set_time_limit(120s)
  var rng = random.new(seed)
  (snapshot, before, places) = varied_world(edit rng)
  var open = snapshot.open(), model = before
  for _ in 0..150 {
    (name, other) = (name_near(edit rng, places), name_near(edit rng, places))
    change(edit rng, edit open, edit model, name, other)
    expect open.check(name) == model.check(name) and open.check(other) == model.check(other)
  }

  fresh = built_from(model)
  expect open.to_bytes() == fresh.to_bytes()
  for _ in 0..30 {
    name = name_near(edit rng, places)
    expect open.suggest(name) == fresh.suggest(name)
    expect open.suggest_with_shortening(name, 30) == fresh.suggest_with_shortening(name, 30)
  }
}

// Players take up the suggestions until whole blocks of endings are full, and then some leave.
test "suggestions stay those of a new snapshot, as stems fill and empty" (seed: u64) {
  set_time_limit(120s)
  var rng = random.new(seed)
  rules = Rules { ..random_rules(edit rng), max_length: [4, 6, 60][rng.below(3)] }
  base = if rng.chance(0.5) { "x" } else { varied_stem(edit rng) }
  center = if rng.chance(0.5) {
    Place { stem: "", number: 50, width: 1 }
  } else {
    varied_place(edit rng, "")
  }

  places = ["", "o", "l", "lol", "6o"].map(letters => Place { ..center, stem: base + letters })
  var taken = List.filled_by(rng.below(300), _ => name_near(edit rng, places))
  var open = snapshot_of(taken, [], rules).open()
  for _ in 0..8 {
    for name in open.suggest(name_near(edit rng, places), rng.below(150)) {
      expect open.sign_up(name) == :free
      taken.push(name)
    }

    leaving = Set.of(taken.filter(_ => rng.chance(0.02)).map(name => look_of(name)))
    for name in taken.filter(name => leaving.has(look_of(name))) { open.release(name) }
    taken.retain(name => not leaving.has(look_of(name)))

    fresh = snapshot_of(taken, [], rules)
    expect open.to_bytes() == fresh.to_bytes()
    for _ in 0..10 {
      (name, count) = (name_near(edit rng, places), [0, 1, 5, 30][rng.below(4)])
      expect open.suggest(name, count) == fresh.suggest(name, count)
      expect open.suggest_with_shortening(name, count) == fresh.suggest_with_shortening(name, count)
    }
  }
}

test "screens keep in step with a server, whichever snapshot they start from" (seed: u64) {
  set_time_limit(120s)
  var rng = random.new(seed)
  (snapshot, before) = random_world(edit rng)
  var server = snapshot.open(), model = before, screens: List<OpenSnapshot> = [copy server]
  for _ in 0..6 {
    behind = Snapshot.from_bytes(server.to_bytes())
    screens.push(behind.open())
    touched = List.filled_by(rng.below([3, 60][rng.below(2)]), _ => random_name(edit rng))
    for name in touched {
      change(edit rng, edit server, edit model, name, random_name(edit rng))
    }

    (update, saved) = (server.write_update(), built_from(model).to_bytes())
    for edit screen in screens {
      screen.apply_update(update)
      expect screen.to_bytes() == saved
      expect touched.all(name => screen.check(name) == model.check(name))
      expect touched.all(name => screen.suggest(name) == server.suggest(name))
      if saved == behind.to_bytes() {
        screen.apply_update(update)
      } else {
        expect screen.apply_update(update) fails :does_not_fit
      }
    }
  }
}
