// A hash table of the stems that have many endings. Each has one cache line, which holds its short
// endings and the places of most of its other sets.

import ./endings { DigitCount, Ending, max_digits, power_of_ten }
import ./signatures { Signature }
import ./places { Place, nowhere }
import ./sets { EndingSet }
import ./words { is_set }

pub type PopularStems {
  // A byte of each stem's hash, in buckets of eight. A zero means that a slot is empty.
  tags: List<u64>,
  lines: List<Line>,
  // Each slot's position in `long_places`, whose first row is for the stems that have none.
  long_rows: List<u32>,
  long_places: List<[Place; long_count]> = [[nowhere; long_count]],
}
  claim @tags.size > 0 and @lines.size == 8 * @tags.size and @long_rows.size == @lines.size
  claim @long_places.first() == [nowhere; long_count]
    and every row in @long_rows { row < @long_places.size }

// All that a slot holds.
pub type PopularStem { line: Line, long_places: [Place; long_count] = [nowhere; long_count] }

pub spec fn PopularStems.slot_count(self) -> Int { @lines.size }

pub spec fn PopularStems.stem_in(self, slot: Int) -> PopularStem {
  require 0 <= slot < @slot_count()

  PopularStem { line: @lines[slot], long_places: @long_places[@long_rows[slot]] }
}

// Whether a search for this stem could take this slot for its own.
pub spec fn PopularStem.is_for(self, stem: [u8]) -> Bool {
  signatures.spells(@line.low, @line.high, stem)
}

pub spec fn PopularStem.has_short(self, digits: Int, number: Int) -> Bool {
  0 <= digits <= max_short_digits
    and 0 <= number < pow10(digits)
    and is_set(@line.short_endings, short_starts[digits] + number)
}

pub spec fn PopularStem.place_for(self, digits: Int) -> Place {
  column = digits - max_short_digits - 1
  @line.places.get(column) else @long_places.get(column - in_line_count) else nowhere
}

pub spec fn PopularStem.full_below(self) -> Int { @line.short_endings.load_le16(full_below_at) }

// Whether the two differ only in their short endings' bits, and in `full_below`.
pub spec fn PopularStem.has_places_of(self, other: PopularStem) -> Bool {
  @line.places == other.line.places
    and @long_places == other.long_places
    and @has_signature_of(other)
}

pub spec fn PopularStem.has_signature_of(self, other: PopularStem) -> Bool {
  @line.low == other.line.low and @line.high == other.line.high
}

pub spec fn PopularStem.has_shorts_of(self, other: PopularStem) -> Bool {
  every digits in 0..max_short_digits + 1 {
    every number in 0..100 {
      @has_short(digits, number) == other.has_short(digits, number)
    }
  }
}

// Endings of up to this many digits are bits in a line.
pub const max_short_digits = 2

// This many lengths after those have their places in the line, and the rest are apart.
const in_line_count = 4
const long_count = max_digits - max_short_digits - in_line_count

type Line {
  // No folded stem has a zero byte before another byte, so none is taken for an empty line's.
  low: u64 = 0,
  high: u64 = 1,
  short_endings: [u8; 16] = [0; 16],
  places: [Place; in_line_count] = [nowhere; in_line_count],
}

// Where the bits for each short length start. The last two bytes hold `full_below` instead.
const short_starts: [u8; max_short_digits + 1] = [0, 1, 11]
const full_below_at = 14

const stems_per_bucket = 5

pub fn PopularStems.new(count: Size) -> PopularStems {
  claim every slot in 0..result.slot_count() {
    every stem: List<u8> { not result.stem_in(slot).is_for(stem) }
  }

  buckets = count / stems_per_bucket + 1
  PopularStems {
    tags: List.filled(buckets, 0),
    lines: List.filled(8 * buckets, Line {}),
    long_rows: List.filled(8 * buckets, 0),
  }
}

// Returns the stem's slot, or none if its bucket is full or already has the same tag.
pub fn PopularStems.claim_slot(edit self, signature: Signature) -> Size? {
  claim @slot_count() == (old self).slot_count()
    and every slot in 0..@slot_count() { @stem_in(slot) == (old self).stem_in(slot) }

  bucket = @bucket_for(signature.hash)
  used = @tags[bucket].bit_width().ceil_div(8)
  if used == 8 or matches_in(@tags[bucket], signature.hash) != 0 { return none }
  @tags[bucket] |= tag_of(signature.hash) << (8 * used)
  8 * bucket + used
}

pub inline fn PopularStems.prefetch(self, slot: Size) { @lines.prefetch(slot) }

pub inline fn PopularStems.put(edit self, slot: Size, stem: PopularStem) {
  claim @slot_count() == (old self).slot_count()
  claim every other in 0..@slot_count() {
    @stem_in(other) == if other == slot { stem } else { (old self).stem_in(other) }
  }

  @lines[slot] = stem.line
  @long_rows[slot] = 0
  if stem.long_places != [nowhere; long_count] {
    @long_rows[slot] = u32(@long_places.size)
    @long_places.push(stem.long_places)
  }
}

pub inline fn PopularStem.new(signature: Signature) -> PopularStem {
  claim every stem: List<u8> {
    result.is_for(stem) == signatures.spells(signature.low, signature.high, stem)
  }

  claim every digits in 0..max_digits + 1 {
    result.place_for(digits) == nowhere
      and every number in 0..100 { not result.has_short(digits, number) }
  }

  PopularStem { line: Line { low: signature.low, high: signature.high } }
}

pub fn PopularStem.add_short_set(edit self, set: EndingSet) {
  proved require set.digits <= max_short_digits and set.is_sound()
  claim @has_places_of(old self)
  claim every digits in 0..max_short_digits + 1 {
    every number in 0..pow10(digits) {
      @has_short(digits, number)
        == ((old self).has_short(digits, number) or (digits == set.digits and set.contains(number)))
    }
  }

  (first, end) = (Int(short_starts[set.digits]), power_of_ten(set.digits))
  var number = 0
  while number < end {
    invariant (number == 0 or number == min(end, 50) or number == end) and @has_places_of(old self)
    invariant every at in 0..128 {
      is_set(@line.short_endings, at)
        == (is_set((old @line).short_endings, at)
          or (first <= at < first + number and set.contains(at - first)))
    }

    bits = set.bits_from(number)

    add_bits(edit @line.short_endings, first + number, bits, min(end, 50))
    number += min(end, 50)
  }
}

inline fn add_bits(edit bytes: [u8; 16], position: Int, bits: u64, count: Int) {
  proved require 0 <= position < 64 and 0 <= count <= 50
  claim every at in 0..128 {
    is_set(bytes, at)
      == (is_set(old bytes, at)
        or (position <= at < position + count and has_bit(bits, at - position)))
  }

  word = words.load(bytes, position / 8)
  added = word | ((bits & words.low_bits(count)) << (position % 8))

  words.store(edit bytes, position / 8, added)
}

pub inline fn PopularStem.add_place(edit self, digits: DigitCount, place: Place) {
  claim @has_signature_of(old self) and @has_shorts_of(old self)
  claim every other in 0..max_digits + 1 {
    @place_for(other) == if other == digits { place } else { (old self).place_for(other) }
  }

  column = digits - max_short_digits - 1
  if column < in_line_count {
    @line.places[column] = place
  } else {
    @long_places[column - in_line_count] = place
  }
}

pub inline fn PopularStem.set_full_below(edit self, number: u16) {
  claim @full_below() == number and @has_places_of(old self) and @has_shorts_of(old self)

  @line.short_endings.store_le16(full_below_at, number)
}

pub inline fn PopularStems.slot_of(self, signature: Signature) -> Size? {
  claim never panics
  claim if result is some(slot) {
    slot < @slot_count() and every stem: List<u8> {
      @stem_in(slot).is_for(stem) == signatures.spells(signature.low, signature.high, stem)
    }
  }

  bucket = @bucket_for(signature.hash)
  matches = matches_in(@tags[bucket], signature.hash)
  if matches == 0 { return none }
  slot = 8 * bucket + matches.trailing_zeros() / 8
  if @lines[slot].low == signature.low and @lines[slot].high == signature.high {
    slot
  } else {
    none
  }
}

// Returns the bits from a short ending on. Those past the last of its length mean nothing.
pub inline fn PopularStems.short_bits(self, slot: Size, ending: Ending) -> u64 {
  claim slot < @slot_count() and every k in 0..56 {
    if ending.number + k < pow10(ending.digits) {
      has_bit(result, k) == @stem_in(slot).has_short(ending.digits, ending.number + k)
    }
  }

  position = short_starts[ending.digits] + ending.number
  at = min(position / 8, 8)
  word = words.load(@lines[slot].short_endings, at)
  shift = position - 8 * at

  word >> shift
}

// Every number below this one is taken or barred, if it's written with no leading zero.
pub inline fn PopularStems.full_below(self, slot: Size) -> u16 {
  claim slot < @slot_count() and result == @stem_in(slot).full_below()

  @lines[slot].short_endings.load_le16(full_below_at)
}

pub inline fn PopularStems.place_of(self, slot: Size, digits: DigitCount) -> Place {
  claim slot < @slot_count() and result == @stem_in(slot).place_for(digits)

  column = digits - max_short_digits - 1
  if column < in_line_count { return @lines[slot].places[column] }
  @long_places[@long_rows[slot]][column - in_line_count]
}

inline fn PopularStems.bucket_for(self, hash: u64) -> Size { Size(hash.mul_high(u64(@tags.size))) }

inline fn tag_of(hash: u64) -> u64 { max(hash & 0xff, 1) }

// The lowest bit that's set, if any is, is in the first byte that has the hash's tag.
inline fn matches_in(tags: u64, hash: u64) -> u64 {
  differences = tags ^ (tag_of(hash) * 0x0101_0101_0101_0101)
  (differences -% 0x0101_0101_0101_0101) & ~differences & 0x8080_8080_8080_8080
}
