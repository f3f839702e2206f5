// Helpers for working on eight bytes at once.

part proofs/words

import ./tables { tabulate }

// The mask for a word's first bytes, by their count.
pub const byte_masks = tabulate([u64(0); 9], count => {
  if count == 8 { u64.max_value() } else { low_bits(8 * count) }
})

pub inline fn low_bits(count: Int) -> u64 {
  require 0 <= count < 64
  claim every k in 0..64 { has_bit(result, k) == (k < count) }

  (u64(1) << count) - 1
}

pub inline fn neither(a: u64, b: u64) -> u64 {
  claim every k in 0..64 { has_bit(result, k) != (has_bit(a, k) or has_bit(b, k)) }

  ~(a | b)
}

pub inline fn without_lowest(bits: u64) -> u64 {
  claim every k in 0..64 {
    has_bit(result, k) == (has_bit(bits, k) and k > bits.trailing_zeros())
  }

  bits & (bits -% 1)
}

// Whether a bit is set, with the lowest first. Every position outside the bytes counts as clear.
pub spec fn is_set(bytes: [u8], position: Int) -> Bool {
  0 <= position < 8 * bytes.size and has_bit(bytes[position / 8], position % 8)
}

pub inline fn load(bytes: [u8], at: Int) -> u64 {
  claim every k in 0..64 { has_bit(result, k) == is_set(bytes, 8 * at + k) }

  word = bytes.load_le64(at)
  proof word_has_bits(bytes, at)
  word
}

pub inline fn store(edit bytes: [u8], at: Int, word: u64) {
  claim every position in 8 * at..8 * at + 64 {
    is_set(bytes, position) == has_bit(word, position - 8 * at)
  }

  claim are_same_outside(old bytes, bytes, 8 * at, 8 * at + 64)

  bytes.store_le64(at, word)
}

pub spec fn are_same_outside(a: [u8], b: [u8], start: Int, end: Int) -> Bool {
  a.size == b.size and every position in 0..8 * a.size {
    start <= position < end or is_set(a, position) == is_set(b, position)
  }
}

// Hashes two words. It isn't keyed, so whatever uses it has to stay fast when names collide.
pub inline fn mix(a: u64, b: u64) -> u64 {
  (x, y) = (a ^ 0x9e37_79b9_7f4a_7c15, b ^ 0xd6e8_feb8_6659_fd93)
  x.mul_high(y) ^ (x *% y)
}

// Hashes more bytes into a hash.
pub fn mix_bytes(hash: u64, bytes: [u8]) -> u64 {
  var mixed = hash
  for at in 0..bytes.size by 8 { mixed = mix(mixed, bytes[at..].load_le64_padded()) }
  mixed
}
