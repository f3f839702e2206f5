// A table of stems, with shortcuts that spare nearly every search of it. They're worked out from
// the table, and aren't saved.
//
// Most requests are for the few stems that have many endings. Each of those has a cache line in a
// hash table, which holds its short endings and says where its other sets are. For all the other
// stems, a filter says whether any ending is taken in the same thousand, and seldom is one.
//
// Names that are chosen to collide only lose their shortcut.

import parallel

import ./endings { DigitCount, Ending }
import ./filters { Filter, Mark }
import ./keys { Stem }
import ./sets { EndingSet, Form }
import ./stems { StemTable }

pub type Index {
  pub readonly table: StemTable,
  // A byte of each popular stem's hash, in buckets of eight. A zero means that a slot is empty.
  tags: List<u64>,
  popular: List<Popular>,
  // Where each popular stem's sets of longer endings are.
  long_sets: List<Span>,
  rare: Filter,
}

const min_popular_endings = 8
const bits_per_mark = 12

// Endings of up to this many digits are bits, and those of up to the next have a place each.
const max_short_digits = 2
const max_placed_digits = 6

type Popular {
  low: u64 = 0,
  high: u64 = 0,
  short_endings: [u8; 16] = [0; 16],
  places: [Place; max_placed_digits - max_short_digits] = [Place {}; 4],
}

// Where the bits for each short length start.
const short_starts: [u8; 3] = [0, 1, 11]

// Where a set's body starts in the table, and its count * 4 + its form.
type Place { start: u32 = 0, shape: u32 = 0 }

type Span { start: u32 = 0, end: u32 = 0 }

// What one section adds to the index.
type Findings { marks: List<Mark> = [], candidates: List<Candidate> = [] }

type Candidate { hash: u64, endings: Int, entry: Entry? }
type Entry { popular: Popular, long_sets: Span }

pub fn Index.new(take table: StemTable) -> Index {
  findings = parallel.filled_by(table.section_ends.size, section => survey(table, section))
  var rare = Filter(bits_per_mark * findings.sum(found => found.marks.size + found.candidates.size))
  for found in findings {
    for mark in found.marks { rare.add(mark) }
  }

  // The most popular go first, so those that find their bucket full matter least.
  var candidates = findings.flat_map(found => found.candidates)
  candidates.sort_by_int(candidate => -candidate.endings)

  buckets = candidates.size / 5 + 1
  var index = Index {
    table,
    tags: List.filled(buckets, 0),
    popular: List.filled(8 * buckets, Popular {}),
    long_sets: List.filled(8 * buckets, Span {}),
    rare,
  }

  for candidate in candidates {
    if candidate.entry is some(entry) and index.claim_slot(candidate.hash) is some(slot) {
      index.popular[slot] = entry.popular
      index.long_sets[slot] = entry.long_sets
    } else {
      index.rare.fill(candidate.hash)
    }
  }

  index
}

simd fn survey(table: StemTable, section: Size) -> Findings {
  var found = Findings {}
  table.each_in(section, (bytes, value, value_end) => {
    stem = Stem(bytes)
    marks_before = found.marks.size
    var endings = 0
    sets.each_in(value, set => {
      endings += set.size()
      if endings >= min_popular_endings { return }
      set.each_run(
        run => for thousand in run.first / 1000..=run.last / 1000 {
          found.marks.push(mark_of(stem, set.digits, thousand))
        }
      )
    })

    if endings >= min_popular_endings {
      found.marks.truncate(marks_before)
      entry = entry_for(stem, value, value_end)
      found.candidates.push(Candidate { hash: stem.hash, endings, entry })
    }
  })

  found
}

// Returns none if the stem or its positions don't fit. Its 16 bytes have to end in a zero, and have
// no zero of their own, to tell it from every other stem.
fn entry_for(stem: Stem, value: [u8], value_end: Int) -> Entry? {
  if stem.bytes.size >= 16 or stem.bytes.has(0) { return none }
  end = try u32.of(value_end)
  var popular = Popular { low: stem.low, high: stem.high }, at = 0
  while at < value.size {
    start = value_end - value.size + at
    set = sets.read(value, edit at) else panic("a stem's sets are whole")
    if set.digits > max_placed_digits {
      return Entry { popular, long_sets: Span { start: u32(start), end } }
    } else if set.digits > max_short_digits {
      shape = try u32.of(set.count * 4 + Int(set.form))
      popular.places[set.digits - max_short_digits - 1] = Place {
        start: u32(value_end - set.body.size),
        shape,
      }
    } else {
      set.each_run(
        run => for number in run.first..=min(run.last, endings.power_of_ten(set.digits) - 1) {
          position = short_starts[set.digits] + number
          popular.short_endings[position / 8] |= u8(1) << (position % 8)
        }
      )
    }
  }

  Entry { popular, long_sets: Span {} }
}

// Returns none if the bucket is full, or already has the same tag.
fn Index.claim_slot(edit self, hash: u64) -> Size? {
  bucket = @bucket_for(hash)
  used = @tags[bucket].bit_width().ceil_div(8)
  if used == 8 or matches_in(@tags[bucket], hash) != 0 { return none }
  @tags[bucket] |= tag_of(hash) << (8 * used)
  8 * bucket + used
}

inline fn Index.bucket_for(self, hash: u64) -> Size { Size(hash.mul_high(u64(@tags.size))) }

inline fn tag_of(hash: u64) -> u64 { max(hash & 0xff, 1) }

// The lowest bit that's set, if any is, is in the first byte that has the hash's tag.
inline fn matches_in(tags: u64, hash: u64) -> u64 {
  differences = tags ^ (tag_of(hash) * 0x0101_0101_0101_0101)
  (differences -% 0x0101_0101_0101_0101) & ~differences & 0x8080_8080_8080_8080
}

inline fn mark_of(stem: Stem, digits: DigitCount, thousand: Int) -> Mark {
  filters.mark_of(stem.hash, u64(thousand * 32 + digits))
}

inline fn Index.slot_of(self, stem: Stem) -> Size? {
  bucket = @bucket_for(stem.hash)
  matches = matches_in(@tags[bucket], stem.hash)
  if matches == 0 { return none }
  slot = 8 * bucket + matches.trailing_zeros() / 8
  if @popular[slot].low == stem.low and @popular[slot].high == stem.high { slot } else { none }
}

// Answers questions about one stem's endings.
pub type Finder {
  pub readonly index: read Index,
  pub readonly stem: Stem,
  slot: Size?,
  // The stem's sets, once the table has had to be searched.
  value: [u8]? = none,
}

pub inline fn Index.finder(self, stem: Stem) -> Finder {
  @rare.prefetch(stem.hash)
  Finder { index: self, stem, slot: @slot_of(stem) }
}

pub inline fn Finder.has(edit self, ending: Ending) -> Bool {
  if @slot is some(slot) and ending.digits <= max_short_digits {
    return (@index.short_bits(slot, ending) & 1) == 1
  }

  @set_near(ending).has(ending.number)
}

// Returns a bit for each ending in the window from this one, which is set if it's in the table.
// They only count as far as the next thousand or the next length of ending.
pub inline fn Finder.bits_from(edit self, ending: Ending) -> u64 {
  if @slot is some(slot) and ending.digits <= max_short_digits {
    return @index.short_bits(slot, ending)
  }

  @set_near(ending).bits_from(ending.number)
}

// Returns the stem's set for this length of ending, or an empty one if that's as good: if the set
// has nothing in the ending's thousand, or is so short that two windows cover it.
pub inline fn Finder.set_near(edit self, ending: Ending) -> EndingSet {
  if @slot is some(slot) {
    if ending.digits <= max_short_digits { return sets.empty(ending.digits) }
    return @index.popular_set(slot, ending)
  }

  if not @index.rare.may_have(mark_of(@stem, ending.digits, ending.number / 1000)) {
    return sets.empty(ending.digits)
  }

  value = @value else @index.table.get(@stem.bytes) else []
  @value = value
  sets.find(value, ending.digits)
}

// Returns the bits from a short ending on. Those past the last of its length mean nothing.
inline fn Index.short_bits(self, slot: Size, ending: Ending) -> u64 {
  position = short_starts[ending.digits] + ending.number
  at = min(position / 8, 8)
  @popular[slot].short_endings.load_le64(at) >> (position - 8 * at)
}

// Returns the set for an ending that isn't short.
inline fn Index.popular_set(self, slot: Size, ending: Ending) -> EndingSet {
  from self

  digits = ending.digits
  if digits > max_placed_digits {
    Span { start, end } = @long_sets[slot]
    return sets.find(@table.bytes[start..end], digits)
  }

  Place { start, shape } = @popular[slot].places[digits - max_short_digits - 1]
  EndingSet { digits, form: Form.all[shape % 4], count: shape / 4, body: @table.bytes[start..] }
}
