// What's needed to find a folded stem by hashing.

import ./words

// A stem's first 16 bytes, with zeros for any that it lacks, and a hash of all of it.
pub data Key { low: u64, high: u64, hash: u64 }

pub data Stem { bytes: [u8], key: Key }

pub inline fn Key.new(stem: [u8]) -> Key {
  var key = key_of(word_at(stem, 0), word_at(stem, 8), word_at(stem, 16), word_at(stem, 24))
  if stem.size > 32 { key.hash = words.mix_bytes(key.hash, stem[32..]) }
  key
}

pub inline fn Stem.new(bytes: [u8]) -> Stem { Stem { bytes, key: Key(bytes) } }

// The same, for a stem that zeros follow in a row of 32 bytes.
pub inline fn Stem.of_row(row: [u8], size: Size) -> Stem {
  key = key_of(row.load_le64(0), row.load_le64(8), row.load_le64(16), row.load_le64(24))
  Stem { bytes: row[..size], key }
}

inline fn word_at(bytes: [u8], at: Size) -> u64 { bytes[min(at, bytes.size)..].load_le64_padded() }

inline fn key_of(low: u64, high: u64, third: u64, fourth: u64) -> Key {
  hash = words.mix(low +% fourth *% 0xc2b2_ae3d_27d4_eb4f, high +% third *% 0x1656_67b1_9e37_79f9)
  Key { low, high, hash }
}
