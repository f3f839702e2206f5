// A Bloom filter that keeps each mark's bits in one word, so a question costs one load. It never
// says no to a mark that it was given.

pub type Filter { words: List<u64> }
  claim @words.size > 0

pub spec fn Filter.has(self, mark: Mark) -> Bool {
  opaque

  word = @words[index_for(mark, @words.size)]
  word & bits_of(mark) == bits_of(mark)
}

// Whether it still has every mark that it had.
pub spec fn Filter.keeps(self, earlier: Filter) -> Bool {
  every mark: Mark {
    if earlier.has(mark) { @has(mark) }
  }
}

pub spec fn place_of(mark: Mark) -> u64 { mark & 0xffff_ffff_0000_0000 }

// The high half chooses a word, and the low half its bits.
pub type Mark = u64

// Marks that have the same `place` are in the same word.
pub inline fn mark_of(place: u64, detail: u64) -> Mark {
  claim place_of(result) == place_of(place)

  (place & 0xffff_ffff_0000_0000) | (((place +% detail) *% 0x9e37_79b9_7f4a_7c15) >> 32)
}

pub fn Filter.new(bits: Size) -> Filter { Filter { words: List.filled(bits / 64 + 1, 0) } }

// Returns a filter that has every mark.
pub fn Filter.full() -> Filter {
  claim every mark: Mark { result.has(mark) }

  Filter { words: [u64.max_value()] }
}

pub inline fn Filter.add(edit self, mark: Mark) {
  claim @has(mark) and @keeps(old self)

  spec before = self
  @words[@word_for(mark)] |= bits_of(mark)
  prove @has(mark) by { unfold @has(mark) }
  prove every other: Mark {
    if before.has(other) { @has(other) }
  } by {
    unfold @has(other)
  }
}

pub simd fn Filter.add_all(edit self, marks: [Mark]) {
  claim @keeps(old self) and every mark in marks { @has(mark) }

  for at, mark in marks {
    if marks.get(at + 24) is some(later) { @prefetch(later) }
    @add(mark)
  }
}

// Adds every mark that has this place.
pub fn Filter.fill(edit self, place: u64) {
  claim @keeps(old self) and every mark: Mark {
    if place_of(mark) == place_of(place) { @has(mark) }
  }

  @words[@word_for(place)] = u64.max_value()
}

pub inline fn Filter.may_have(self, mark: Mark) -> Bool {
  claim result == @has(mark)

  (~@words[@word_for(mark)] & bits_of(mark)) == 0
}

pub inline fn Filter.prefetch(self, place: u64) { @words.prefetch(@word_for(place)) }

inline fn Filter.word_for(self, mark: Mark) -> Int { index_for(mark, @words.size) }

inline fn index_for(mark: Mark, count: Size) -> Int {
  claim if count > 0 { 0 <= result < count }

  Int((mark & 0xffff_ffff_0000_0000).mul_high(u64(count)))
}

inline fn bits_of(mark: Mark) -> u64 {
  bit_at(mark >> 8) | bit_at(mark >> 14) | bit_at(mark >> 20) | bit_at(mark >> 26)
}

inline fn bit_at(position: u64) -> u64 { u64(1) << Int(position % 64) }
