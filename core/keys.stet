// What's needed to find a folded stem by hashing.

import ./words

// A stem's first 16 bytes, with zeros for any that it lacks, and a hash of all of it.
pub data Key { low: u64, high: u64, hash: u64 }

pub data Stem { bytes: [u8], key: Key }

pub const row_size = 32

pub inline fn Stem.new(bytes: [u8]) -> Stem {
  stem_of(bytes, at => bytes[min(at, bytes.size)..].load_le64_padded())
}

// The same, for a stem that starts a row, with zeros after it as far as `row_size`.
pub inline fn Stem.of_row(row: [u8], size: Size) -> Stem {
  stem_of(row[..size], at => row.load_le64(at))
}

inline fn stem_of(bytes: [u8], word_at: fn(Int) -> u64) -> Stem {
  (low, high) = (word_at(0), word_at(8))
  var hash = words.mix(
    low +% word_at(24) *% 0xc2b2_ae3d_27d4_eb4f,
    high +% word_at(16) *% 0x1656_67b1_9e37_79f9,
  )

  if bytes.size > row_size { hash = words.mix_bytes(hash, bytes[row_size..]) }
  Stem { bytes, key: Key { low, high, hash } }
}
