// A hash table of the stems that have many endings. Each has one cache line, which holds its short
// endings and the places of most of its other sets.

import ./endings { DigitCount, Ending, max_digits, power_of_ten }
import ./keys { Key }
import ./places { Place, nowhere }
import ./sets { EndingSet }
import ./words

pub type PopularStems {
  // A byte of each stem's hash, in buckets of eight. A zero means that a slot is empty.
  tags: List<u64>,
  lines: List<Line>,
  // Each slot's position in `long_places`, whose first row is for the stems that have none.
  long_rows: List<u32>,
  long_places: List<[Place; long_count]> = [[nowhere; long_count]],
}

// Endings of up to this many digits are bits in a line.
pub const max_short_digits = 2

// This many lengths after those have their places in the line, and the rest are apart.
const in_line_count = 4
const long_count = max_digits - max_short_digits - in_line_count

type Line {
  low: u64 = 0,
  high: u64 = 0,
  short_endings: [u8; 16] = [0; 16],
  places: [Place; in_line_count] = [nowhere; in_line_count],
}

// Where the bits for each short length start. The last two bytes hold `full_below` instead.
const short_starts: [u8; max_short_digits + 1] = [0, 1, 11]
const full_below_at = 14

const stems_per_bucket = 5

pub fn PopularStems.new(count: Size) -> PopularStems {
  buckets = count / stems_per_bucket + 1
  PopularStems {
    tags: List.filled(buckets, 0),
    lines: List.filled(8 * buckets, Line {}),
    long_rows: List.filled(8 * buckets, 0),
  }
}

// A line's 16 bytes tell a stem from every other only if they end in a zero, and it has none
// itself.
pub fn can_hold(stem: [u8]) -> Bool { stem.size < 16 and not stem.has(0) }

// Returns the stem's slot, or none if its bucket is full or already has the same tag.
pub fn PopularStems.claim_slot(edit self, key: Key) -> Size? {
  bucket = @bucket_for(key.hash)
  used = @tags[bucket].bit_width().ceil_div(8)
  if used == 8 or matches_in(@tags[bucket], key.hash) != 0 { return none }
  @tags[bucket] |= tag_of(key.hash) << (8 * used)
  8 * bucket + used
}

pub inline fn PopularStems.prefetch(self, slot: Size) { @lines.prefetch(slot) }

pub fn PopularStems.set_key(edit self, slot: Size, key: Key) {
  @lines[slot] = Line { low: key.low, high: key.high }
}

pub fn PopularStems.add_short_set(edit self, slot: Size, set: EndingSet) {
  edit bytes = @lines[slot].short_endings
  end = power_of_ten(set.digits)
  for number in 0..end by 50 {
    bits = set.bits_from(number) & words.low_bits(min(end, 50))
    position = short_starts[set.digits] + number
    at = min(position / 8, 8)
    bytes.store_le64(at, bytes.load_le64(at) | (bits << (position - 8 * at)))
  }
}

pub fn PopularStems.add_place(edit self, slot: Size, digits: DigitCount, place: Place) {
  column = digits - max_short_digits - 1
  if column < in_line_count {
    @lines[slot].places[column] = place
    return
  }

  if @long_rows[slot] == 0 {
    @long_rows[slot] = u32(@long_places.size)
    @long_places.push([nowhere; long_count])
  }

  @long_places[@long_rows[slot]][column - in_line_count] = place
}

pub inline fn PopularStems.slot_of(self, key: Key) -> Size? {
  bucket = @bucket_for(key.hash)
  matches = matches_in(@tags[bucket], key.hash)
  if matches == 0 { return none }
  slot = 8 * bucket + matches.trailing_zeros() / 8
  if @lines[slot].low == key.low and @lines[slot].high == key.high { slot } else { none }
}

// Returns the bits from a short ending on. Those past the last of its length mean nothing.
pub inline fn PopularStems.short_bits(self, slot: Size, ending: Ending) -> u64 {
  position = short_starts[ending.digits] + ending.number
  at = min(position / 8, 8)
  @lines[slot].short_endings.load_le64(at) >> (position - 8 * at)
}

// Every number below this one is taken or barred, if it's written with no leading zero.
pub inline fn PopularStems.full_below(self, slot: Size) -> u16 {
  @lines[slot].short_endings.load_le16(full_below_at)
}

pub fn PopularStems.set_full_below(edit self, slot: Size, number: u16) {
  @lines[slot].short_endings.store_le16(full_below_at, number)
}

pub inline fn PopularStems.place_of(self, slot: Size, digits: DigitCount) -> Place {
  column = digits - max_short_digits - 1
  if column < in_line_count { return @lines[slot].places[column] }
  @long_places[@long_rows[slot]][column - in_line_count]
}

inline fn PopularStems.bucket_for(self, hash: u64) -> Size { Size(hash.mul_high(u64(@tags.size))) }

inline fn tag_of(hash: u64) -> u64 { max(hash & 0xff, 1) }

// The lowest bit that's set, if any is, is in the first byte that has the hash's tag.
inline fn matches_in(tags: u64, hash: u64) -> u64 {
  differences = tags ^ (tag_of(hash) * 0x0101_0101_0101_0101)
  (differences -% 0x0101_0101_0101_0101) & ~differences & 0x8080_8080_8080_8080
}
