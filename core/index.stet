// A table of stems, with shortcuts that spare nearly every search of it. They're worked out from
// the table, and aren't saved.
//
// Most requests are for the few stems that have many endings. Each of those has a cache line in a
// hash table, which holds its short endings and says where its other sets are. For all the other
// stems, a filter says whether any ending is taken in the same thousand, and seldom is one.
//
// Names that are chosen to collide only lose their shortcut.

import parallel

import ./barred { Matcher }
import ./crowds { Crowd }
import ./endings { DigitCount, Ending }
import ./filters { Filter, Mark }
import ./keys { Stem }
import ./sets { EndingSet, Form }
import ./stems { StemTable }
import ./words

pub type Index {
  pub readonly table: StemTable,
  // A byte of each popular stem's hash, in buckets of eight. A zero means that a slot is empty.
  tags: List<u64>,
  popular: List<Popular>,
  // Each slot's position in `long_places`, whose first row is for the stems that have none.
  long_rows: List<u32>,
  long_places: List<LongPlaces> = [no_long_places],
  crowds: List<CrowdedSet> = [],
  rare: Filter,
}

const min_popular_endings = 8
const bits_per_mark = 12

// Endings of up to this many digits are bits, and those of up to the next have a place each.
const max_short_digits = 2
const max_placed_digits = 6

type Popular {
  low: u64 = 0,
  high: u64 = 0,
  short_endings: [u8; 16] = [0; 16],
  places: [Place; max_placed_digits - max_short_digits] = [Place {}; 4],
}

// Where the bits for each short length start.
const short_starts: [u8; 3] = [0, 1, 11]

// Where a set's body starts in the table, and its count * 4 + its form. If the shape is `crowded`,
// the start is a position in `crowds` instead.
type Place { start: u32 = 0, shape: u32 = 0 }

const crowded: u32 = 3

type LongPlaces = [Place; endings.max_digits - max_placed_digits]

const no_long_places: LongPlaces = [Place {}; 12]

type CrowdedSet { place: Place, crowd: Crowd }

// What one section adds to the index.
type Findings { marks: List<Mark> = [], candidates: List<Candidate> = [] }

type Candidate { hash: u64, endings: Int, entry: Entry? }
type Entry { popular: Popular, long_places: Box<LongPlaces>? = none }

pub fn Index.new(take table: StemTable, barred: Matcher) -> Index {
  findings = parallel.filled_by(table.section_ends.size, section => survey(table, section))
  var rare = Filter(bits_per_mark * findings.sum(found => found.marks.size + found.candidates.size))
  for found in findings {
    for mark in found.marks { rare.add(mark) }
  }

  // The most popular go first, so those that find their bucket full matter least.
  var candidates = findings.flat_map(found => found.candidates)
  candidates.sort_by_int(candidate => -candidate.endings)

  buckets = candidates.size / 5 + 1
  var index = Index {
    table,
    tags: List.filled(buckets, 0),
    popular: List.filled(8 * buckets, Popular {}),
    long_rows: List.filled(8 * buckets, 0),
    rare,
  }

  for candidate in candidates {
    if candidate.entry is some(entry) and index.claim_slot(candidate.hash) is some(slot) {
      index.fill_slot(slot, entry, barred)
    } else {
      index.rare.fill(candidate.hash)
    }
  }

  index
}

fn Index.fill_slot(edit self, slot: Size, entry: Entry, barred: Matcher) {
  var popular = entry.popular
  @list_crowds(edit popular.places, max_short_digits + 1, barred)
  @popular[slot] = popular
  if entry.long_places is some(boxed) {
    var places: LongPlaces = boxed.value
    @list_crowds(edit places, max_placed_digits + 1, barred)
    @long_rows[slot] = u32(@long_places.size)
    @long_places.push(places)
  }
}

fn Index.list_crowds(edit self, edit places: [Place], first_digits: DigitCount, barred: Matcher) {
  for at, edit place in places {
    set = @set_at(place, DigitCount(first_digits + at))
    if set.form is :runs and set.count > 1 {
      @crowds.push(CrowdedSet { place, crowd: Crowd(set, barred) })
      place = Place { start: u32(@crowds.size - 1), shape: crowded }
    }
  }
}

simd fn survey(table: StemTable, section: Size) -> Findings {
  var found = Findings {}
  table.each_in(section, (bytes, value, value_end) => {
    stem = Stem(bytes)
    marks_before = found.marks.size
    var endings = 0
    sets.each_in(value, set => {
      endings += set.size()
      if endings >= min_popular_endings { return }
      set.each_run(
        run => for thousand in run.first / 1000..=run.last / 1000 {
          found.marks.push(mark_of(stem, set.digits, thousand))
        }
      )
    })

    if endings >= min_popular_endings {
      found.marks.truncate(marks_before)
      entry = entry_for(stem, value, value_end)
      found.candidates.push(Candidate { hash: stem.hash, endings, entry })
    }
  })

  found
}

// Returns none if the stem or its positions don't fit. Its 16 bytes have to end in a zero, and have
// no zero of their own, to tell it from every other stem.
fn entry_for(stem: Stem, value: [u8], value_end: Int) -> Entry? {
  if stem.bytes.size >= 16 or stem.bytes.has(0) { return none }
  if value_end > u32.max_value() or value.size > u32.max_value() / 4 { return none }
  var entry = Entry { popular: Popular { low: stem.low, high: stem.high } }
  sets.each_in(value, set => {
    place = Place {
      start: u32(value_end - set.body.size),
      shape: u32(set.count * 4 + Int(set.form)),
    }

    if set.digits > max_placed_digits {
      var long_places = entry.long_places.take() else Box.of(no_long_places)
      long_places.value[set.digits - max_placed_digits - 1] = place
      entry.long_places = long_places
    } else if set.digits > max_short_digits {
      entry.popular.places[set.digits - max_short_digits - 1] = place
    } else {
      entry.popular.add_short(set)
    }
  })

  entry
}

fn Popular.add_short(edit self, set: EndingSet) {
  for number in 0..endings.power_of_ten(set.digits) by 50 {
    bits = set.bits_from(number) & words.low_bits(min(endings.power_of_ten(set.digits), 50))
    position = short_starts[set.digits] + number
    at = min(position / 8, 8)
    @short_endings.store_le64(at, @short_endings.load_le64(at) | (bits << (position - 8 * at)))
  }
}

// Returns none if the bucket is full, or already has the same tag.
fn Index.claim_slot(edit self, hash: u64) -> Size? {
  bucket = @bucket_for(hash)
  used = @tags[bucket].bit_width().ceil_div(8)
  if used == 8 or matches_in(@tags[bucket], hash) != 0 { return none }
  @tags[bucket] |= tag_of(hash) << (8 * used)
  8 * bucket + used
}

inline fn Index.bucket_for(self, hash: u64) -> Size { Size(hash.mul_high(u64(@tags.size))) }

inline fn tag_of(hash: u64) -> u64 { max(hash & 0xff, 1) }

// The lowest bit that's set, if any is, is in the first byte that has the hash's tag.
inline fn matches_in(tags: u64, hash: u64) -> u64 {
  differences = tags ^ (tag_of(hash) * 0x0101_0101_0101_0101)
  (differences -% 0x0101_0101_0101_0101) & ~differences & 0x8080_8080_8080_8080
}

inline fn mark_of(stem: Stem, digits: DigitCount, thousand: Int) -> Mark {
  filters.mark_of(stem.hash, u64(thousand * 32 + digits))
}

inline fn Index.slot_of(self, stem: Stem) -> Size? {
  bucket = @bucket_for(stem.hash)
  matches = matches_in(@tags[bucket], stem.hash)
  if matches == 0 { return none }
  slot = 8 * bucket + matches.trailing_zeros() / 8
  if @popular[slot].low == stem.low and @popular[slot].high == stem.high { slot } else { none }
}

// Answers questions about one stem's endings.
pub type Finder {
  pub readonly index: read Index,
  pub readonly stem: Stem,
  slot: Size?,
  // The stem's sets, once the table has had to be searched.
  value: [u8]? = none,
}

pub inline fn Index.finder(self, stem: Stem) -> Finder {
  @rare.prefetch(stem.hash)
  Finder { index: self, stem, slot: @slot_of(stem) }
}

// It's quicker if the ending is known to have no barred number's digits.
pub inline fn Finder.has(edit self, ending: Ending, is_allowed: Bool = false) -> Bool {
  if @slot is some(slot) and ending.digits <= max_short_digits {
    return (@index.short_bits(slot, ending) & 1) == 1
  }

  if is_allowed
      and @crowd_for(ending.digits) is some(crowd)
      and crowd.position_of(ending.number) is some(position) {
    return crowd.items[position] != 2 * ending.number
  }

  @set_near(ending).has(ending.number)
}

// Returns a bit for each ending in the window from this one, which is set if it's in the table.
// They only count as far as the next thousand or the next length of ending.
pub inline fn Finder.bits_from(edit self, ending: Ending) -> u64 {
  if @slot is some(slot) and ending.digits <= max_short_digits {
    return @index.short_bits(slot, ending)
  }

  @set_near(ending).bits_from(ending.number)
}

pub inline fn Finder.crowd_for(self, digits: DigitCount) -> read Crowd? {
  slot = try @slot
  if digits <= max_short_digits { return none }
  place = @index.place_of(slot, digits)
  if place.shape == crowded { @index.crowds[place.start].crowd } else { none }
}

// Returns the stem's set for this length of ending, or an empty one if that's as good: if the set
// has nothing in the ending's thousand, or is so short that two windows cover it.
pub inline fn Finder.set_near(edit self, ending: Ending) -> EndingSet {
  if @slot is some(slot) {
    if ending.digits <= max_short_digits { return sets.empty(ending.digits) }
    return @index.popular_set(slot, ending)
  }

  if not @index.rare.may_have(mark_of(@stem, ending.digits, ending.number / 1000)) {
    return sets.empty(ending.digits)
  }

  value = @value else @index.table.get(@stem.bytes) else []
  @value = value
  sets.find(value, ending.digits)
}

// Returns the bits from a short ending on. Those past the last of its length mean nothing.
inline fn Index.short_bits(self, slot: Size, ending: Ending) -> u64 {
  position = short_starts[ending.digits] + ending.number
  at = min(position / 8, 8)
  @popular[slot].short_endings.load_le64(at) >> (position - 8 * at)
}

// Returns the set for an ending that isn't short.
inline fn Index.popular_set(self, slot: Size, ending: Ending) -> EndingSet {
  from self

  place = @place_of(slot, ending.digits)
  @set_at(if place.shape == crowded { @crowds[place.start].place } else { place }, ending.digits)
}

inline fn Index.place_of(self, slot: Size, digits: DigitCount) -> Place {
  if digits <= max_placed_digits { return @popular[slot].places[digits - max_short_digits - 1] }
  @long_places[@long_rows[slot]][digits - max_placed_digits - 1]
}

inline fn Index.set_at(self, place: Place, digits: DigitCount) -> EndingSet {
  form = if place.shape % 4 == 0 {
    Form.sparse
  } else if place.shape % 4 == 1 {
    :runs
  } else {
    :bitmap
  }

  EndingSet { digits, form, count: place.shape / 4, body: @table.bytes[place.start..] }
}
