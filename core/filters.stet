// A Bloom filter that keeps each token's bits in one word, so a question costs one load. It never
// says no to a token that it was given.

pub type Filter { words: List<u64> }
  claim @words.size > 0

pub spec fn Filter.has(self, token: Token) -> Bool {
  opaque

  word = @words[index_for(token, @words.size)]
  word & bits_of(token) == bits_of(token)
}

// Whether it still has every token that it had.
pub spec fn Filter.keeps(self, earlier: Filter) -> Bool {
  every token: Token {
    if earlier.has(token) { @has(token) }
  }
}

pub spec fn place_of(token: Token) -> u64 { token & 0xffff_ffff_0000_0000 }

// A hash that stands for something in the filter. Its high half chooses a word, and the low half
// that word's bits.
pub type Token = u64

// Tokens that have the same `place` are in the same word.
pub inline fn token_of(place: u64, detail: u64) -> Token {
  claim place_of(result) == place_of(place)

  (place & 0xffff_ffff_0000_0000) | (((place +% detail) *% 0x9e37_79b9_7f4a_7c15) >> 32)
}

pub fn Filter.new(bits: Size) -> Filter { Filter { words: List.filled(bits / 64 + 1, 0) } }

// Returns a filter that has every token.
pub fn Filter.full() -> Filter {
  claim every token: Token { result.has(token) }

  Filter { words: [u64.max_value()] }
}

pub inline fn Filter.add(edit self, token: Token) {
  claim @has(token) and @keeps(old self)

  spec before = self
  @words[@word_for(token)] |= bits_of(token)
  prove @has(token) by { unfold @has(token) }
  prove every other: Token {
    if before.has(other) { @has(other) }
  } by {
    unfold @has(other)
  }
}

pub simd fn Filter.add_all(edit self, tokens: [Token]) {
  claim @keeps(old self) and every token in tokens { @has(token) }

  for at, token in tokens {
    if tokens.get(at + 24) is some(later) { @prefetch(later) }
    @add(token)
  }
}

// Adds every token that has this place.
pub fn Filter.fill(edit self, place: u64) {
  claim @keeps(old self) and every token: Token {
    if place_of(token) == place_of(place) { @has(token) }
  }

  @words[@word_for(place)] = u64.max_value()
}

pub inline fn Filter.may_have(self, token: Token) -> Bool {
  claim result == @has(token)

  (~@words[@word_for(token)] & bits_of(token)) == 0
}

pub inline fn Filter.prefetch(self, place: u64) { @words.prefetch(@word_for(place)) }

inline fn Filter.word_for(self, token: Token) -> Int { index_for(token, @words.size) }

inline fn index_for(token: Token, count: Size) -> Int {
  claim if count > 0 { 0 <= result < count }

  Int((token & 0xffff_ffff_0000_0000).mul_high(u64(count)))
}

inline fn bits_of(token: Token) -> u64 {
  bit_at(token >> 8) | bit_at(token >> 14) | bit_at(token >> 20) | bit_at(token >> 26)
}

inline fn bit_at(position: u64) -> u64 { u64(1) << Int(position % 64) }
