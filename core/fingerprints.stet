// Tells whether two tables would be saved as the same bytes, without saving either.
//
// A table's fingerprint is the sum of its names' shares, so a change only adds or subtracts one. A
// name's share is the hash of the next ending that isn't barred, less the hash of its own. So a
// whole run takes two hashes, and a barred ending counts for nothing, whether or not it's stored.
//
// Updates hold fingerprints, so a change here needs a new version of the format.

import parallel
import xxh

import ./barred { Matcher, start }
import ./endings { DigitCount, Ending, power_of_ten }
import ./runs { Run }
import ./sets
import ./stems { StemTable }

// It tells accidents apart, but not names that someone chose to collide.
pub data Fingerprint { low: u64 = 0, high: u64 = 0 }

// Keeps a name's share in one table from cancelling out its share in the other.
pub table Role | seed: Fingerprint {
  unavailable  | Fingerprint { low: 1, high: 2 }
  reserved     | Fingerprint { low: 3, high: 4 }
}

pub fn of_bytes(bytes: [u8]) -> Fingerprint { hash(bytes, Fingerprint { low: 5, high: 6 }) }

// `barred` has to come from `Matcher.for_folded_names`, here and in `of_name`.
pub fn of_table(table: StemTable, role: Role, barred: Matcher) -> Fingerprint {
  var total = Fingerprint {}
  for part in parallel.filled_by(
    table.section_ends.size,
    at => of_section(table, at, role, barred),
  ) {
    total.add(part)
  }

  total
}

fn of_section(table: StemTable, section: Size, role: Role, barred: Matcher) -> Fingerprint {
  var total = Fingerprint {}
  table.each_in(section, (_, stem, value, _) => {
    seed = hash(stem.bytes, role.seed)
    for set in sets.all_in(value) {
      for run in set.runs() { total.add(of_run(seed, set.digits, run, barred)) }
    }
  })

  total
}

pub fn of_name(stem: [u8], ending: Ending, role: Role, barred: Matcher) -> Fingerprint {
  run = Run { first: ending.number, last: ending.number }
  of_run(hash(stem, role.seed), ending.digits, run, barred)
}

fn of_run(seed: Fingerprint, digits: DigitCount, run: Run, barred: Matcher) -> Fingerprint {
  var share = of_next_allowed(seed, digits, run.last + 1, barred)
  share.subtract(of_next_allowed(seed, digits, run.first, barred))
  share
}

// Hashes the first ending from this one on that isn't barred, or else the end of that length's.
fn of_next_allowed(
  seed: Fingerprint,
  digits: DigitCount,
  from: Int,
  barred: Matcher,
) -> Fingerprint {
  var number = from
  while number < power_of_ten(digits) and barred.bars(Ending { digits, number }) {
    block = barred.block_around(start, Ending { digits, number })
      else panic("the bits agree with the nodes")
    number = block.last + 1
  }

  hash(u64(power_of_ten(digits) + number).le_bytes(), seed)
}

inline fn hash(bytes: [u8], seed: Fingerprint) -> Fingerprint {
  Fingerprint { low: xxh.xxh64(bytes, seed.low), high: xxh.xxh64(bytes, seed.high) }
}

pub fn Fingerprint.add(edit self, other: Fingerprint) {
  (@low, @high) = (@low +% other.low, @high +% other.high)
}

pub fn Fingerprint.subtract(edit self, other: Fingerprint) {
  (@low, @high) = (@low -% other.low, @high -% other.high)
}
