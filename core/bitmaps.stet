// Bitmaps, stored as bytes with the lowest bit first. Every position outside one counts as clear.
//
// A large one is followed by a summary, which has a set bit for each 64-bit word that's full. A
// search passes over 4,096 set bits with each word of that.

import ./runs { Run }

pub data Bitmap { bits: [u8], summary: [u8] }

// A smaller bitmap can be scanned in a few dozen steps anyway.
const min_summarized_size = 512

// The bytes of bits that it takes to span the runs.
pub fn bits_size(runs: [Run]) -> Int { (runs[runs.size - 1].last - runs[0].first) / 8 + 1 }

pub fn summary_size(bits_size: Size) -> Size {
  if bits_size < min_summarized_size { 0 } else { bits_size.ceil_div(64) }
}

// Appends a bitmap whose first bit stands for the first number of the runs, and then its summary.
pub fn put(edit out: List<u8>, runs: [Run]) {
  base = runs[0].first
  var bits = List.filled(bits_size(runs), u8(0))
  for run in runs {
    for position in run.first - base..=run.last - base { set_bit(edit bits, position) }
  }

  var summary = List.filled(summary_size(bits.size), u8(0))
  for index in 0..summary.size * 8 {
    if word_at(bits, index) == u64.max_value() { set_bit(edit summary, index) }
  }

  out.extend(bits)
  out.extend(summary)
}

// Returns the first clear position at or after the given one.
pub fn Bitmap.gap_from(self, position: Int) -> Int {
  if position < 0 { return position }
  scan_up(@bits, position, index => scan_up(@summary, index, next => next))
}

// Returns the last clear position at or before the given one, which may be -1.
pub fn Bitmap.gap_up_to(self, position: Int) -> Int {
  scan_down(@bits, position, index => scan_down(@summary, index, next => next))
}

// `skip_full` is given the next word's index, and returns the first from there that may have a gap.
inline fn scan_up(bits: [u8], position: Int, skip_full: fn(Int) -> Int) -> Int {
  var index = position / 64
  var gaps = ~word_at(bits, index) & (u64.max_value() <<% (position % 64))
  while gaps == 0 {
    index = skip_full(index + 1)
    gaps = ~word_at(bits, index)
  }

  index * 64 + gaps.trailing_zeros()
}

inline fn scan_down(bits: [u8], position: Int, skip_full: fn(Int) -> Int) -> Int {
  if position < 0 { return position }
  var index = position / 64
  var gaps = ~word_at(bits, index) & (u64.max_value() >> (63 - position % 64))
  while gaps == 0 {
    index = skip_full(index - 1)
    gaps = ~word_at(bits, index)
  }

  index * 64 + 63 - gaps.leading_zeros()
}

fn word_at(bits: [u8], index: Int) -> u64 {
  if 0 <= index * 8 < bits.size { bits[index * 8..].load_le64_padded() } else { 0 }
}

fn set_bit(edit bits: [u8], position: Int) { bits[position / 8] |= u8(1) << (position % 8) }
