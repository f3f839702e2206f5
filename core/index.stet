// A table of stems, with shortcuts that spare nearly every search of it. They're worked out from
// the table, and aren't saved.
//
// Most requests are for the few stems that have many endings, and those are found by hashing. For
// all the other stems, a filter says whether any ending is taken in the same thousand, and seldom
// is one. A stem that the hash table can't hold passes the filter, so names that are chosen to
// collide only lose their shortcut.

import parallel

import ./barred { Matcher }
import ./crowds { Crowd }
import ./endings { DigitCount, Ending }
import ./filters { Filter, Mark }
import ./keys { Key, Stem }
import ./places { Places }
import ./popular { PopularStems, max_short_digits }
import ./sets { EndingSet }
import ./stems { StemTable }

pub type Index {
  pub readonly table: StemTable,
  popular: PopularStems,
  places: Places,
  rare: Filter,
}

const min_popular_endings = 8
const bits_per_mark = 10

// What one section adds to the index.
type Findings { marks: List<Mark> = [], candidates: List<Candidate> = [] }

// A stem with many endings, and where its sets are in the table.
type Candidate { key: Key, endings: Int, fits: Bool, start: Int, end: Int, slot: Size? = none }

pub fn Index.new(take table: StemTable, barred: Matcher) -> Index {
  findings = parallel.filled_by(table.section_ends.size, section => survey(table, section))
  var candidates = findings.flat_map(found => found.candidates)
  mark_count = findings.sum(found => found.marks.size) + candidates.size
  var rare = Filter(bits_per_mark * mark_count), places = Places()
  (popular, _) = parallel.both_complete(
    () => hash_stems(table, edit candidates, edit places, barred),
    () => {
      for found in findings { rare.add_all(found.marks) }
    },
  )

  for candidate in candidates {
    if candidate.slot is none { rare.fill(candidate.key.hash) }
  }

  Index { table, popular, places, rare }
}

// Gives a slot to each candidate that can have one.
fn hash_stems(
  table: StemTable,
  edit candidates: [Candidate],
  edit places: Places,
  barred: Matcher,
) -> PopularStems {
  // The most popular go first, so those that find their bucket full matter least.
  var popular = PopularStems(candidates.size), order = List.filled_by(candidates.size, at => at)
  order.sort_by_int(at => -candidates[at].endings)
  for at in order {
    if candidates[at].fits { candidates[at].slot = popular.claim_slot(candidates[at].key) }
  }

  for at, candidate in candidates {
    if candidates.get(at + 8) is some(later) {
      table.bytes.prefetch(later.start)
      popular.prefetch(later.slot else 0)
    }

    slot = candidate.slot else continue
    popular.set_key(slot, candidate.key)
    value = table.bytes[candidate.start..candidate.end]
    popular.set_full_below(slot, full_below(value, barred))
    for set in sets.all_in(value) {
      if set.digits <= max_short_digits {
        popular.add_short_set(slot, set)
      } else {
        popular.add_place(
          slot,
          set.digits,
          places.add(proof_only(table.bytes), value, set, candidate.end - set.body.size, barred),
        )
      }
    }
  }

  popular
}

// Returns the lowest number that's free for a stem with these sets, but stops looking at 10,000.
fn full_below(value: [u8], barred: Matcher) -> u16 {
  var start = 0
  for digits in 1..=4 {
    set = sets.find(value, digits)
    while start < endings.power_of_ten(digits) {
      end = min(start.round_down(50) + 50, endings.power_of_ten(digits))
      free = ~(set.bits_from(start) | barred.bits_for(Ending { digits, number: start }))
      if start + free.trailing_zeros() < end { return u16(start + free.trailing_zeros()) }
      start = end
    }
  }

  u16(start)
}

simd fn survey(table: StemTable, section: Size) -> Findings {
  var found = Findings {}
  table.each_in(section, (_, stem, value, end) => {
    key = stem.key
    marks_before = found.marks.size
    var endings = 0
    for set in sets.all_in(value) {
      endings += set.size()
      if endings >= min_popular_endings { continue }
      for run in set.runs() {
        for thousand in run.first / 1000..=run.last / 1000 {
          found.marks.push(mark_of(key, set.digits, thousand))
        }
      }
    }

    if endings >= min_popular_endings {
      found.marks.truncate(marks_before)
      fits = popular.can_hold(stem.bytes) and places.can_reach(end)
      found.candidates.push(Candidate { key, endings, fits, start: end - value.size, end })
    }
  })

  found
}

inline fn mark_of(key: Key, digits: DigitCount, thousand: Int) -> Mark {
  filters.mark_of(key.hash, u64(thousand * 32 + digits))
}

// Answers questions about one stem's endings.
pub type Finder {
  pub readonly index: read Index,
  pub readonly stem: Stem,
  slot: Size?,
  // The stem's sets, once the table has had to be searched.
  value: [u8]? = none,
}

pub inline fn Index.finder(self, stem: Stem) -> Finder {
  @rare.prefetch(stem.key.hash)
  Finder { index: self, stem, slot: @popular.slot_of(stem.key) }
}

// It's quicker if the ending is known to have no barred number's digits.
pub inline fn Finder.has(edit self, ending: Ending, is_allowed: Bool = false) -> Bool {
  if @slot is some(slot) and ending.digits <= max_short_digits {
    return (@index.popular.short_bits(slot, ending) & 1) == 1
  }

  if is_allowed
      and @crowd_for(ending.digits) is some(crowd)
      and crowd.position_of(ending.number) is some(position) {
    return crowd.items[position] != 2 * ending.number
  }

  @set_near(ending).has(ending.number)
}

// Returns a bit for each ending in the window from this one, which is set if it's in the table.
// They only count as far as the next thousand or the next length of ending.
pub inline fn Finder.bits_from(edit self, ending: Ending) -> u64 {
  if @slot is some(slot) and ending.digits <= max_short_digits {
    return @index.popular.short_bits(slot, ending)
  }

  @set_near(ending).bits_from(ending.number)
}

// Every number below this one is taken or barred, if it's written with no leading zero.
pub inline fn Finder.full_below(self) -> Int {
  if @slot is some(slot) { @index.popular.full_below(slot) } else { 0 }
}

pub inline fn Finder.crowd_for(self, digits: DigitCount) -> read Crowd? {
  slot = try @slot
  if digits <= max_short_digits { return none }
  @index.places.crowd_at(@index.popular.place_of(slot, digits))
}

// Returns some of the stem's endings of this length, with all those in this one's thousand. But a
// popular stem's short endings are only bits, and are left out.
pub inline fn Finder.set_near(edit self, ending: Ending) -> EndingSet {
  if @slot is some(slot) {
    if ending.digits <= max_short_digits { return sets.empty(ending.digits) }
    place = @index.popular.place_of(slot, ending.digits)
    return @index.places.set_near(@index.table.bytes, place, ending)
  }

  if not @index.rare.may_have(mark_of(@stem.key, ending.digits, ending.number / 1000)) {
    return sets.empty(ending.digits)
  }

  value = @value else @index.table.get(@stem.bytes) else []
  @value = value
  sets.find(value, ending.digits)
}
