// Bitmaps, stored as bytes with the lowest bit first. Every position outside one counts as clear.
//
// A large one is followed by a summary, which has a set bit for each 64-bit word that's full. A
// search passes over 4,096 set bits with each word of that.

import ./runs { Run }
import ./words { is_set }

pub data Bitmap { bits: [u8], summary: [u8] }

// Whether each word that the summary calls full really is.
pub spec fn is_summary_of(summary: [u8], bits: [u8]) -> Bool {
  every position in 0..512 * summary.size {
    if is_set(summary, position / 64) { is_set(bits, position) }
  }
}

pub spec fn Bitmap.is_sound(self) -> Bool { is_summary_of(@summary, @bits) }

// A smaller bitmap can be scanned in a few dozen steps anyway.
const min_summarized_size = 512

// The bytes of bits that it takes to span the runs.
pub fn bits_size(runs: [Run]) -> Int { (runs[runs.size - 1].last - runs[0].first) / 8 + 1 }

pub fn summary_size(bits_size: Size) -> Size {
  if bits_size < min_summarized_size { 0 } else { bits_size.ceil_div(64) }
}

// Appends a bitmap whose first bit stands for the first number of the runs, and then its summary.
pub fn put(edit out: List<u8>, runs: [Run]) {
  base = runs[0].first
  var bits = List.filled(bits_size(runs), u8(0))
  for run in runs {
    for position in run.first - base..=run.last - base { set_bit(edit bits, position) }
  }

  var summary = List.filled(summary_size(bits.size), u8(0))
  for index in 0..summary.size * 8 {
    if word_at(bits, index) == u64.max_value() { set_bit(edit summary, index) }
  }

  out.extend(bits)
  out.extend(summary)
}

// With a wrong summary, a search would pass over free endings.
pub fn Bitmap.is_valid(self) -> Bool {
  claim if result { @is_sound() }

  for index in 0..8 * @summary.size {
    invariant every position in 0..64 * index {
      if is_set(@summary, position / 64) { is_set(@bits, position) }
    }

    is_called_full = (@summary[index / 8] >> (index % 8)) & 1 == 1
    word = word_at(@bits, index)
    if is_called_full and word != u64.max_value() { return false }
  }

  true
}

// Returns the first clear position at or after the given one.
pub fn Bitmap.gap_from(self, position: Int) -> Int {
  claim result >= position and not is_set(@bits, result)
  claim if @is_sound() {
    every passed in position..result { is_set(@bits, passed) }
  }

  var at = position
  loop {
    if at < 0 { return at }
    gap = gap_in_word_from(@bits, at)
    if gap / 64 == at / 64 { return gap }
    at = 64 * scan_up(@summary, gap / 64)
  }
}

// Whether every position in a run is set. It doesn't look past the run, as `gap_from` would.
pub fn Bitmap.has_all(self, run: Run) -> Bool {
  require run.first <= run.last

  if run.first < 0 { return false }
  start = Bitmap {
    bits: @bits.first_items(run.last / 8 + 1),
    summary: @summary.first_items(run.last / 512 + 1),
  }

  start.gap_from(run.first) > run.last
}

// Returns the last clear position at or before the given one, which may be -1.
pub fn Bitmap.gap_up_to(self, position: Int) -> Int {
  claim result <= position and not is_set(@bits, result)
  claim if @is_sound() {
    every passed in result + 1..position + 1 { is_set(@bits, passed) }
  }

  var at = position
  while at >= 0 {
    invariant if @is_sound() {
      every passed in at + 1..position + 1 { is_set(@bits, passed) }
    }

    gap = gap_in_word_up_to(@bits, at)
    if gap >= at / 64 * 64 { return gap }
    at = 64 * scan_down(@summary, at / 64 - 1) + 63
  }

  at
}

// These two do the same with no summary.
inline fn scan_up(bits: [u8], position: Int) -> Int {
  proved require position >= 0
  claim result >= position and every passed in position..result { is_set(bits, passed) }

  var at = position
  loop {
    gap = gap_in_word_from(bits, at)
    if gap / 64 == at / 64 { return gap }
    at = gap
  }
}

inline fn scan_down(bits: [u8], position: Int) -> Int {
  claim result <= position and every passed in result + 1..position + 1 { is_set(bits, passed) }

  var at = position
  while at >= 0 {
    gap = gap_in_word_up_to(bits, at)
    if gap >= at / 64 * 64 { return gap }
    at = gap
  }

  at
}

// If the position's word has no gap from there, returns the next word's start.
inline fn gap_in_word_from(bits: [u8], position: Int) -> Int {
  spec end = position / 64 * 64 + 64

  proved require position >= 0
  claim position <= result <= end and (result == end or not is_set(bits, result))
  claim every passed in position..result { is_set(bits, passed) }

  word = word_at(bits, position / 64)
  gaps = ~word & (u64.max_value() <<% (position % 64))

  position / 64 * 64 + gaps.trailing_zeros()
}

inline fn gap_in_word_up_to(bits: [u8], position: Int) -> Int {
  spec start = position / 64 * 64

  proved require position >= 0
  claim start - 1 <= result <= position and (result < start or not is_set(bits, result))
  claim every passed in result + 1..position + 1 { is_set(bits, passed) }

  word = word_at(bits, position / 64)
  gaps = ~word & (u64.max_value() >> (63 - position % 64))

  proof words.highest_bit(gaps)

  position / 64 * 64 + 63 - gaps.leading_zeros()
}

fn word_at(bits: [u8], index: Int) -> u64 {
  claim every k in 0..64 { has_bit(result, k) == is_set(bits, 64 * index + k) }

  proof if 0 <= index * 8 < bits.size { words.word_has_bits(bits, index * 8) }
  if 0 <= index * 8 < bits.size { bits[index * 8..].load_le64_padded() } else { 0 }
}

fn set_bit(edit bits: [u8], position: Int) { bits[position / 8] |= u8(1) << (position % 8) }
