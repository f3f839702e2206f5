import random

import ./runs { Run }
import ./stems

type Name = (List<u8>, Ending)

fn index_of(names: [Name]) -> Index {
  var writer = stems.Writer()
  sorted = Set.of(names).keys().sorted_by(((stem, ending)) => (stem, ending.digits, ending.number))
  for of_stem in sorted.chunks_by(name => name.0[..]) {
    var value = List<u8>()
    for of_length in of_stem.chunks_by(name => name.1.digits) {
      var runs = List<Run>()
      for (_, Ending { number, .. }) in of_length {
        if edit runs.last() is some(run) and run.last + 1 == number {
          run.last = number
        } else {
          runs.push(Run { first: number, last: number })
        }
      }

      sets.put(edit value, of_length[0].1.digits, runs)
    }

    writer.add(of_stem[0].0, value)
  }

  Index(stems.join([writer.finish()], sets.are_valid), Matcher([]))
}

fn Index.has(self, stem: Stem, ending: Ending) -> Bool {
  var finder = @finder(stem)
  has = finder.has(ending)
  expect has == ((finder.bits_from(ending) & 1) == 1)
  expect has == finder.has(ending, is_allowed: true)
  has
}

// These are on both sides of the size that a slot holds. Only a forged table has a zero byte.
const odd_stems: List<Text> = [
  "",
  "a",
  "a\u{0}",
  "x".repeat(15),
  "x".repeat(16),
  "x".repeat(17),
  "x".repeat(40),
  "x".repeat(41),
]

test "an index has just the names of its table" (seed: u64) {
  var rng = random.new(seed), names = List<Name>()
  for stem in odd_stems + List.filled_by(rng.below(60), i => "s{i}_") {
    for _ in 0..rng.below([3, 12, 60][rng.below(3)]) {
      digits = DigitCount(rng.below(9))
      end = endings.power_of_ten(digits)
      number = if rng.chance(0.5) { rng.below(end) } else { end - 1 - rng.below(min(end, 20)) }
      names.push((copy stem.bytes, Ending { digits, number }))
    }
  }

  (index, members) = (index_of(names), Set.of(names))
  for (stem, ending) in names {
    for asked in [stem, names[rng.below(names.size)].0] {
      // Folding drops zero bytes, so nobody can ask for a stem that has one.
      if asked.has(0) { continue }
      expect index.has(Stem(asked), ending) == members.has((asked, ending))
    }
  }
}

test "stems that crowd one bucket are still found" {
  buckets = 30 / 5 + 1
  crowding = List
    .filled_by(400, i => "s{i}_")
    .filter(stem => { Stem(stem).signature.hash.mul_high(u64(buckets)) == 0 })[..30]
    .list()

  index = index_of(crowding.flat_map(stem => List.filled_by(20, number => {
    (copy stem.bytes, Ending { digits: 4, number })
  })))

  expect crowding.count(stem => index.popular.slot_of(Stem(stem).signature) is none) >= 22
  for stem in crowding {
    expect index.has(Stem(stem), Ending { digits: 4, number: 19 })
    expect not index.has(Stem(stem), Ending { digits: 4, number: 20 })
  }
}

test "a stem in a row has the same hash as its bytes" {
  for size in 0..=32 {
    row = List.filled_by(32, i => if i < size { u8(i + 1) } else { 0 })
    expect Stem.of_row(row, size) == Stem(row[..size])
  }
}

test "a long list is found in its pieces" (seed: u64, digits: DigitCount) {
  var rng = random.new(seed)
  end = endings.power_of_ten(digits)
  numbers = [0, end - 1] + List.filled_by(300, _ => rng.below(end) / rng.between(1, 9))
  index = index_of(numbers.map(number => (copy "x".bytes, Ending { digits, number })))
  for number in numbers {
    expect index.has(Stem("x"), Ending { digits, number })
    next = (number + 1) % end
    expect index.has(Stem("x"), Ending { digits, number: next }) == numbers.has(next)
  }
}
