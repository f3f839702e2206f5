// Tells whether two tables would be saved as the same bytes, without saving either.
//
// A table's fingerprint is the sum of its names' shares, so a change only adds or subtracts one. A
// name's share is the hash of the next ending that isn't barred, less the hash of its own. So a
// whole run takes two hashes, and a barred ending counts for nothing, whether or not it's stored.
//
// Players choose the names, so the hash is SHA-256 and the sum keeps all its bits. Finding two
// names with the same share is then out of reach, though finding dozens whose shares cancel out
// isn't.
//
// Updates hold fingerprints, so a change here needs a new version of the format.

import parallel
import sha256 { Sha256 }

import ./endings { DigitCount, Ending, code_of, power_of_ten }
import ./runs { Run }
import ./sets
import ./stems { StemTable }
import ./surely_barred { SurelyBarred }

pub const size = 32

// Each word is added up by itself.
pub type Fingerprint { words: [u64; size / 8] = [0; size / 8] }

pub fn Fingerprint.from_bytes(bytes: [u8]) -> Fingerprint {
  require bytes.size == size

  var loaded = Fingerprint {}
  for at in 0..size / 8 { loaded.words[at] = bytes.load_le64(8 * at) }
  loaded
}

pub fn Fingerprint.to_bytes(self) -> List<u8> { @words.flat_map(word => word.le_bytes()) }

// Keeps a name's share in one table from cancelling out its share in the other.
pub table Role | tag: u8 {
  unavailable  | 1
  reserved     | 2
}

pub fn of_bytes(bytes: [u8]) -> Fingerprint { hash(seed_of(0, []), bytes) }

pub fn of_table(table: StemTable, role: Role, surely_barred: SurelyBarred) -> Fingerprint {
  var jobs = List<Job>()
  for section in 0..table.section_ends.size {
    step = 1 + table.size_of(section) * max_extra_jobs / max(table.bytes.size, large_table_size)
    for first in 0..step { jobs.push(Job { section, first, step }) }
  }

  var total = Fingerprint {}
  for part in parallel.map(jobs, job => of_job(table, job, role, surely_barred)) { total.add(part) }
  total
}

// One in every `step` of a section's runs, from `first` on. This lets cores share a section that
// has most of a large table's names. Each job still reads all of its section, so only a few are
// added.
data Job { section: Size, first: Int, step: Int }

const max_extra_jobs = 3
const large_table_size = 10_000

fn of_job(table: StemTable, job: Job, role: Role, surely_barred: SurelyBarred) -> Fingerprint {
  var total = Fingerprint {}, seen = 0
  table.each_in(job.section, (_, stem, value, _) => {
    seed = seed_of(role.tag, stem.bytes)
    for set in sets.all_in(value) {
      for run in set.runs() {
        if seen % job.step == job.first { total.add(of_run(seed, set.digits, run, surely_barred)) }
        seen += 1
      }
    }
  })

  total
}

pub fn of_name(stem: [u8], ending: Ending, role: Role, surely_barred: SurelyBarred) -> Fingerprint {
  run = Run { first: ending.number, last: ending.number }
  of_run(seed_of(role.tag, stem), ending.digits, run, surely_barred)
}

fn of_run(seed: Sha256, digits: DigitCount, run: Run, surely_barred: SurelyBarred) -> Fingerprint {
  var share = of_next_allowed(seed, digits, run.last + 1, surely_barred)
  share.subtract(of_next_allowed(seed, digits, run.first, surely_barred))
  share
}

// Hashes the first ending from this one on that isn't barred, or else the end of that length's.
fn of_next_allowed(
  seed: Sha256,
  digits: DigitCount,
  from: Int,
  surely_barred: SurelyBarred,
) -> Fingerprint {
  var number = from
  while number < power_of_ten(digits) and surely_barred.bars(Ending { digits, number }) {
    block = surely_barred.block_around(Ending { digits, number })
      else panic("the bits agree with the nodes")
    number = block.last + 1
  }

  hash(seed, u64(code_of(digits, number)).le_bytes())
}

fn seed_of(tag: u8, stem: [u8]) -> Sha256 {
  var seed = Sha256()
  seed.add([tag])
  seed.add(stem)
  seed
}

inline fn hash(seed: Sha256, rest: [u8]) -> Fingerprint {
  Fingerprint.from_bytes(seed.digest_with(rest))
}

pub fn Fingerprint.add(edit self, other: Fingerprint) {
  for at, word in other.words { @words[at] = @words[at] +% word }
}

pub fn Fingerprint.subtract(edit self, other: Fingerprint) {
  for at, word in other.words { @words[at] = @words[at] -% word }
}
