// Lemmas about the bits of a word.

part of words

// A word that's loaded from some bytes has their bits.
pub proof fn word_has_bits(bytes: [u8], at: Int) {
  require 0 <= at <= bytes.size
  claim every k in 0..64 {
    has_bit(bytes[at..].load_le64_padded(), k) == is_set(bytes, 8 * at + k)
  }
}

pub proof fn lowest_bit(bits: u64) {
  claim bits.trailing_zeros() == 64 or has_bit(bits, bits.trailing_zeros())
  claim every k in 0..64 { k >= bits.trailing_zeros() or not has_bit(bits, k) }
}

pub proof fn highest_bit(bits: u64) {
  claim 0 <= bits.leading_zeros() <= 64
  claim bits.leading_zeros() == 64 or has_bit(bits, 63 - bits.leading_zeros())
  claim every k in 0..64 { k <= 63 - bits.leading_zeros() or not has_bit(bits, k) }
}

pub proof fn masked_load(bytes: [u8], size: Int) {
  require 0 <= size <= 8, size <= bytes.size
  claim bytes.load_le64_padded() & byte_masks[size] == little_endian(bytes[..size]) by {
    unfold little_endian(bytes[..size]) 9
  }
}

pub proof fn one_bit_fewer(bits: u64) {
  claim (bits & (bits -% 1)).count_ones() == max(bits.count_ones() - 1, 0)
    and (bits == 0) == (bits.count_ones() == 0)
}
