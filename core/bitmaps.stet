// Bitmaps, stored as bytes with the lowest bit first. Every position outside one counts as clear.

import ./runs { Run }

pub fn size_for(bits: Int) -> Int { bits.ceil_div(8) }

// Appends a bitmap whose first bit stands for the first number of the runs.
pub fn put(edit out: List<u8>, runs: [Run]) {
  require not runs.is_empty()

  base = runs[0].first
  start = out.size
  out.grow_by(size_for(runs[runs.size - 1].last - base + 1), 0)
  for run in runs {
    for bit in run.first - base..=run.last - base { out[start + bit / 8] |= u8(1) << (bit % 8) }
  }
}

// Returns the first clear position at or after the given one.
pub fn gap_from(bits: [u8], position: Int) -> Int {
  if position < 0 { return position }
  var index = position / 64
  var gaps = ~word_at(bits, index) & (u64.max_value() <<% (position % 64))
  while gaps == 0 {
    index += 1
    gaps = ~word_at(bits, index)
  }

  index * 64 + gaps.trailing_zeros()
}

// Returns the last clear position at or before the given one, which may be -1.
pub fn gap_up_to(bits: [u8], position: Int) -> Int {
  if position < 0 { return position }
  var index = position / 64
  var gaps = ~word_at(bits, index) & (u64.max_value() >> (63 - position % 64))
  while gaps == 0 {
    index -= 1
    gaps = ~word_at(bits, index)
  }

  index * 64 + 63 - gaps.leading_zeros()
}

fn word_at(bits: [u8], index: Int) -> u64 {
  if 0 <= index * 8 < bits.size { bits[index * 8..].load_le64_padded() } else { 0 }
}
