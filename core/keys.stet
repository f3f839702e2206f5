// A folded stem, with what's needed to find it by hashing.

import ./words

pub data Stem {
  bytes: [u8],
  // Its first 16 bytes, and then zeros.
  low: u64,
  high: u64,
  hash: u64,
}

pub inline fn Stem.new(bytes: [u8]) -> Stem {
  (low, high) = (word_at(bytes, 0), word_at(bytes, 8))
  var hash = hash_of(low, high, word_at(bytes, 16), word_at(bytes, 24))
  if bytes.size > 32 { hash = words.mix_bytes(hash, bytes[32..]) }
  Stem { bytes, low, high, hash }
}

// The same, for a stem that's followed by zeros.
pub inline fn Stem.of_row(row: [u8], size: Size) -> Stem {
  (low, high) = (row.load_le64(0), row.load_le64(8))
  Stem {
    bytes: row[..size],
    low,
    high,
    hash: hash_of(low, high, row.load_le64(16), row.load_le64(24)),
  }
}

inline fn word_at(bytes: [u8], at: Size) -> u64 { bytes[min(at, bytes.size)..].load_le64_padded() }

inline fn hash_of(first: u64, second: u64, third: u64, fourth: u64) -> u64 {
  words.mix(first +% fourth *% 0xc2b2_ae3d_27d4_eb4f, second +% third *% 0x1656_67b1_9e37_79f9)
}
