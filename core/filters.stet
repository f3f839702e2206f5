// A Bloom filter that keeps each mark's bits in one word, so a question costs one load. It never
// says no to a mark that it was given.

pub type Filter { words: List<u64> }

// The high half chooses a word, and the low half its bits.
pub type Mark = u64

// Marks that have the same `place` are in the same word.
pub inline fn mark_of(place: u64, detail: u64) -> Mark {
  (place & 0xffff_ffff_0000_0000) | (((place +% detail) *% 0x9e37_79b9_7f4a_7c15) >> 32)
}

pub fn Filter.new(bits: Size) -> Filter { Filter { words: List.filled(bits / 64 + 1, 0) } }

pub inline fn Filter.add(edit self, mark: Mark) { @words[@word_for(mark)] |= bits_of(mark) }

pub simd fn Filter.add_all(edit self, marks: [Mark]) {
  for at, mark in marks {
    if marks.get(at + 24) is some(later) { @prefetch(later) }
    @add(mark)
  }
}

// Adds every mark that has this place.
pub fn Filter.fill(edit self, place: u64) { @words[@word_for(place)] = u64.max_value() }

pub inline fn Filter.may_have(self, mark: Mark) -> Bool {
  (~@words[@word_for(mark)] & bits_of(mark)) == 0
}

pub inline fn Filter.prefetch(self, place: u64) { @words.prefetch(@word_for(place)) }

inline fn Filter.word_for(self, mark: Mark) -> Int {
  Int((mark & 0xffff_ffff_0000_0000).mul_high(u64(@words.size)))
}

inline fn bits_of(mark: Mark) -> u64 {
  bit_at(mark >> 8) | bit_at(mark >> 14) | bit_at(mark >> 20) | bit_at(mark >> 26)
}

inline fn bit_at(position: u64) -> u64 { u64(1) << Int(position % 64) }
