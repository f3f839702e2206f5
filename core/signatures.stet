// What's needed to find a folded stem by hashing.

import ./words

// A stem's first 16 bytes, with zeros for any that it lacks, and a hash of all of it.
pub data Signature { low: u64, high: u64, hash: u64 }

pub type Stem { pub readonly bytes: [u8], pub readonly signature: Signature }
  claim @signature == signature_for(@bytes)

// The same as `signature_of`, for a proof's bytes, which may be more than a list can hold.
pub spec fn signature_for(bytes: [u8]) -> Signature {
  signature_of(bytes[..min(bytes.size, 1 << 48)])
}

pub const row_size = 32

pub inline fn Stem.new(bytes: [u8]) -> Stem { Stem { bytes, signature: signature_of(bytes) } }

pub inline fn signature_of(bytes: [u8]) -> Signature {
  claim never panics
  claim terminates
  claim result.low == padded_word(bytes, 0) and result.high == padded_word(bytes, 8)

  signature_from(bytes, at => padded_word(bytes, at))
}

pub inline fn padded_word(bytes: [u8], at: Size) -> u64 {
  bytes[min(at, bytes.size)..].load_le64_padded()
}

// The same, for a stem that starts a row, with zeros after it as far as `row_size`.
pub inline fn Stem.of_row(row: [u8], size: Size) -> Stem {
  proved require size <= row.size
    and row.size >= row_size
    and every at in size..row_size { row[at] == 0 }
  claim result.bytes == row[..size]

  proof {
    row_is_padded(row, size, 0)
    row_is_padded(row, size, 8)
    row_is_padded(row, size, 16)
    row_is_padded(row, size, 24)
  }

  Stem { bytes: row[..size], signature: signature_from(row[..size], at => row.load_le64(at)) }
}

proof fn row_is_padded(row: [u8], size: Size, at: Size) {
  require size <= row.size,
    at + 8 <= row_size <= row.size,
    every k in size..row_size { row[k] == 0 }
  claim row.load_le64(at) == padded_word(row[..size], at)

  prove every k in 0..8 {
    u8.wrap(row.load_le64(at) >> (8 * k)) == u8.wrap(padded_word(row[..size], at) >> (8 * k))
  }
}

// Whether these are the first two words of a stem that could be asked for. Folding drops zero
// bytes.
pub spec fn spells(low: u64, high: u64, stem: [u8]) -> Bool {
  (every byte in stem { byte != 0 }) and every k in 0..8 {
    u8.wrap(low >> (8 * k)) == (stem.get(k) else 0)
      and u8.wrap(high >> (8 * k)) == (stem.get(8 + k) else 0)
  }
}

pub proof fn Stem.signature_spells_it(self) {
  require every byte in @bytes { byte != 0 }
  claim spells(@signature.low, @signature.high, @bytes)
}

// Two words tell a stem from every other only if they end in a zero, and it has none itself.
pub fn Stem.fits_in_signature(self) -> Bool {
  claim if result {
    every other: List<u8> {
      if spells(@signature.low, @signature.high, other) { other == @bytes }
    }
  }

  proof if not @bytes.has(0) { @signature_spells_it() }

  @bytes.size < 16 and not @bytes.has(0)
}

inline fn signature_from(bytes: [u8], word_at: fn(Size) -> u64) -> Signature {
  (low, high) = (word_at(0), word_at(8))
  var hash = words.mix(
    low +% word_at(24) *% 0xc2b2_ae3d_27d4_eb4f,
    high +% word_at(16) *% 0x1656_67b1_9e37_79f9,
  )

  if bytes.size > row_size { hash = words.mix_bytes(hash, bytes[row_size..]) }
  Signature { low, high, hash }
}
