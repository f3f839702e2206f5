// A table of stems, with shortcuts that spare nearly every search of it. They're worked out from
// the table, and aren't saved.
//
// Most requests are for the few stems that have many endings, and those are found by hashing. For
// all the other stems, a filter says whether any ending is taken in the same thousand, and seldom
// is one. A stem that the hash table can't hold passes the filter, so names that are chosen to
// collide only lose their shortcut.

part proofs/index

import parallel

import ./barred { Matcher }
import ./contents { has_sound_sets, is_open }
import ./crowds { Crowd }
import ./endings { DigitCount, Ending, Number, digit_count, max_digits }
import ./filters { Filter, Token }
import ./signatures { Signature, Stem, signature_for }
import ./places { Places, nowhere }
import ./popular { PopularStem, PopularStems, max_short_digits }
import ./sets { EndingSet }
import ./stems { StemTable }
import ./words

pub type Index {
  pub readonly table: StemTable,
  pub readonly barred: Matcher,
  popular: PopularStems,
  places: Places,
  rare: Filter,
}
  claim has_sound_sets(@table)
  // Whatever a slot says of a stem is what the table says.
  claim agree_with(@popular, @places, @table, @barred)
  // The filter never hides a name whose stem has no slot.
  claim every at in 0..@table.bytes.size {
    signature = signature_for(@table.stem_at(at))
    if @table.has_entry(at) and @popular.slot_of(signature) is none {
      passes(@rare, signature, @table.value_at(at))
    }
  }

const min_popular_endings = 8
const bits_per_token = 10

// What one section adds to the index.
type Findings { tokens: List<Token> = [], candidates: List<Candidate> = [] }

// A stem with many endings, and where its sets are in the table.
type Candidate { signature: Signature, endings: Int, fits: Bool, start: Int, end: Int }

pub fn Index.new(take table: StemTable, take barred: Matcher) -> Index {
  proved require has_sound_sets(table)
  claim result.table == table and result.barred == barred

  findings = parallel.filled_by(table.section_ends.size, section => survey(table, section))
  prove every section in 0..findings.size {
    covers(findings[section], table, table.section_start(section), table.section_ends[section])
  }

  candidates = findings.flat_map(found => found.candidates)
  prove every found in findings {
    every candidate in found.candidates { candidates.has(candidate) }
  }

  var places = Places()
  (popular, of_tokens) = parallel.both_complete(
    () => hash_stems(table, candidates, edit places, barred),
    () => filter_of(findings, candidates.size),
  )

  spec unfilled = of_tokens
  var rare = of_tokens
  for at, candidate in candidates {
    invariant rare.keeps(unfilled)
    invariant every done in 0..at {
      if popular.slot_of(candidates[done].signature) is none {
        lets_through(rare, candidates[done].signature)
      }
    }

    if popular.slot_of(candidate.signature) is none { rare.fill(candidate.signature.hash) }
  }

  prove every at in 0..table.bytes.size {
    signature = signature_for(table.stem_at(at))
    if table.has_entry(at) and popular.slot_of(signature) is none {
      passes(rare, signature, table.value_at(at))
    }
  } by {
    section = table.section_over(at)
    prove is_covered(findings[section], signature_for(table.stem_at(at)), table.value_at(at))
  }

  Index { table, barred, popular, places, rare }
}

fn filter_of(findings: [Findings], candidate_count: Size) -> Filter {
  claim every found in findings {
    every token in found.tokens { result.has(token) }
  }

  var filter = Filter(bits_per_token * (findings.sum(found => found.tokens.size) + candidate_count))
  for found in findings { filter.add_all(found.tokens) }

  filter
}

// Gives a slot to each candidate that can have one.
fn hash_stems(
  table: StemTable,
  candidates: [Candidate],
  edit places: Places,
  barred: Matcher,
) -> PopularStems {
  proved require every candidate in candidates { is_candidate_in(candidate, table) }
  claim agree_with(result, places, table, barred)

  // The most popular go first, so those that find their bucket full matter least.
  var popular = PopularStems(candidates.size), order = List.filled_by(candidates.size, at => at)
  var slots = List<Size?>.filled(candidates.size, none)
  order.sort_by_int(at => -candidates[at].endings)
  for at in order {
    if candidates[at].fits { slots[at] = popular.claim_slot(candidates[at].signature) }
  }

  for at, candidate in candidates {
    invariant agree_with(popular, places, table, barred)

    if candidates.get(at + 8) is some(later) {
      table.bytes.prefetch(later.start)
      popular.prefetch(slots[at + 8] else 0)
    }

    if candidate.fits and slots[at] is some(slot) {
      spec earlier = places
      stem = gather(table.bytes, candidate, edit places, barred)
      proof slots_keep_their_places(popular, earlier, places, table, barred)
      popular.put(slot, stem)
    }
  }

  popular
}

// Returns all that a candidate's slot has to hold.
inline fn gather(
  bytes: [u8],
  candidate: Candidate,
  edit places: Places,
  barred: Matcher,
) -> PopularStem {
  proved require 0 <= candidate.start <= candidate.end <= bytes.size
    and sets.are_sound(bytes[candidate.start..candidate.end])
  claim places.extends(old places)
    and describes(result, places, bytes, bytes[candidate.start..candidate.end], barred)
  claim every stem: List<u8> {
    result.is_for(stem)
      == signatures.spells(candidate.signature.low, candidate.signature.high, stem)
  }

  value = bytes[candidate.start..candidate.end]
  var stem = PopularStem(candidate.signature)
  for set in sets.all_in(value) {
    invariant has_shorts_below(stem, value, _rest.min_digits)
    invariant has_places_below(stem, places, bytes, value, barred, _rest.min_digits)

    if set.digits <= max_short_digits {
      stem.add_short_set(set)
    } else {
      start = candidate.end - set.body.size
      stem.add_place(set.digits, places.add(proof_only(bytes), value, set, start, barred))
    }
  }

  proof skip_lengths(places, bytes, value, barred)
  stem.set_full_below(full_below(value, barred))
  stem
}

// Returns the lowest number that's free for a stem with these sets, but stops looking at 10,000.
fn full_below(value: [u8], barred: Matcher) -> u16 {
  proved require sets.are_sound(value)
  claim is_full_below(value, barred, result)

  var start = 0
  for digits in 1..5 {
    invariant start == (if digits == 1 { 0 } else { pow10(digits - 1) })
      and is_full_below(value, barred, start)

    set = sets.find(value, digits)
    while start < endings.power_of_ten(digits) {
      // Every number below `start` is taken or barred.
      invariant (if digits == 1 { 0 } else { pow10(digits - 1) }) <= start <= pow10(digits)
        and is_full_below(value, barred, start)

      end = min(start.round_down(50) + 50, endings.power_of_ten(digits))
      free = words.neither(set.bits_from(start), barred.bits_for(Ending { digits, number: start }))
      first_free = start + free.trailing_zeros()
      proof words.lowest_bit(free)
      prove every number in start..min(first_free, end) {
        not is_open(value, barred, digit_count(number), number)
      } by {
        endings.count_is(number, digits)
      }

      if first_free < end { return u16(first_free) }
      start = end
    }
  }

  u16(start)
}

simd fn survey(table: StemTable, section: Size) -> Findings {
  claim section < table.section_ends.size
  claim if has_sound_sets(table) {
    covers(result, table, table.section_start(section), table.section_ends[section])
  }

  var found = Findings {}
  table.each_in(section, (at, stem, value, end) => {
    invariant if has_sound_sets(table) { covers(found, table, table.section_start(section), at) }

    spec before = found
    endings = list_sets(edit found.tokens, stem.signature, value)
    if endings >= min_popular_endings {
      fits = stem.fits_in_signature() and places.can_reach(end)
      candidate = Candidate {
        signature: stem.signature,
        endings,
        fits,
        start: end - value.size,
        end,
      }

      prove if has_sound_sets(table)
          and table.has_entry(at)
          and stem.bytes == table.stem_at(at)
          and value == table.value_at(at)
          and end == table.end_at(at) {
        is_candidate_in(candidate, table)
      }

      found.candidates.push(candidate)
    }

    proof findings_only_grow(before, found)
  })

  found
}

// Returns how many endings a stem has, and adds their tokens if those are few.
inline fn list_sets(edit tokens: List<Token>, signature: Signature, value: [u8]) -> Int {
  claim (old tokens).is_prefix_of(tokens)
  claim if sets.are_sound(value) and result < min_popular_endings {
    lists_sets(tokens, signature, value, max_digits + 1)
  }

  size_before = tokens.size
  var endings = 0
  for set in sets.all_in(value) {
    invariant if sets.are_sound(value) and endings < min_popular_endings {
      lists_sets(tokens, signature, value, _rest.min_digits)
    }

    endings += set.size()
    if endings < min_popular_endings { list_set(edit tokens, signature, set) }
  }

  if endings >= min_popular_endings { tokens.truncate(size_before) }
  endings
}

inline fn list_set(edit tokens: List<Token>, signature: Signature, set: EndingSet) {
  claim (old tokens).is_prefix_of(tokens) and every token in old tokens { tokens.has(token) }
  claim if set.is_sound() { lists_set(tokens, signature, set, pow10(set.digits)) }

  for run in set.runs() {
    invariant if set.is_sound() { lists_set(tokens, signature, set, _rest.done) }

    for thousand in run.first / 1000..run.last / 1000 + 1 {
      invariant if set.is_sound() {
        lists_set(tokens, signature, set, min(max(1000 * thousand, run.first), run.last + 1))
      }

      tokens.push(token_of(signature, set.digits, thousand))
    }
  }
}

inline fn token_of(signature: Signature, digits: DigitCount, thousand: Int) -> Token {
  claim filters.place_of(result) == filters.place_of(signature.hash)

  filters.token_of(signature.hash, u64.wrap(thousand *% 32 +% digits))
}

// Answers questions about one stem's endings.
pub type Finder {
  pub readonly index: read Index,
  pub readonly stem: Stem,
  slot: Size?,
  // The stem's sets, once the table has had to be searched.
  value: [u8]? = none,
}
  claim @slot == @index.popular.slot_of(@stem.signature) and every byte in @stem.bytes { byte != 0 }
  claim if @value is some(value) { value == @index.table.value_of(@stem.bytes) }

// The stem's sets, as the table has them.
pub spec fn Finder.sets(self) -> [u8] { @index.table.value_of(@stem.bytes) }

pub inline fn Index.finder(self, stem: Stem) -> Finder {
  proved require every byte in stem.bytes { byte != 0 }
  claim result.index == self and result.stem == stem

  @rare.prefetch(stem.signature.hash)
  Finder { index: self, stem, slot: @popular.slot_of(stem.signature) }
}

// It's quicker if the ending is known to have no barred number's digits.
pub inline fn Finder.has(edit self, ending: Ending, is_allowed: Bool = false) -> Bool {
  proved require ending.fits()
    and not (is_allowed and @index.barred.meets(barred.start, ending.text()))
  claim @index == old @index and @stem == old @stem
  claim result == sets.have(@sets(), ending.digits, ending.number)

  proof finder_is_right(self)
  if @slot is some(slot) and ending.digits <= max_short_digits {
    return (@index.popular.short_bits(slot, ending) & 1) == 1
  }

  if is_allowed
      and @crowd_for(ending.digits) is some(crowd)
      and crowd.position_of(ending.number) is some(position) {
    prove (crowd.items[position] == 2 * ending.number)
      == is_open(@sets(), @index.barred, ending.digits, ending.number)
    return crowd.items[position] != 2 * ending.number
  }

  @set_near(ending).has(ending.number)
}

// Returns a bit for each ending in the window from this one, which is set if it's in the table.
// They only count as far as the next thousand or the next length of ending.
pub inline fn Finder.bits_from(edit self, ending: Ending) -> u64 {
  proved require ending.fits()
  claim @index == old @index and @stem == old @stem
  claim every k in 0..56 {
    if ending.number % 1000 + k < 1000 and ending.number + k < pow10(ending.digits) {
      has_bit(result, k) == sets.have(@sets(), ending.digits, ending.number + k)
    }
  }

  proof finder_is_right(self)
  if @slot is some(slot) and ending.digits <= max_short_digits {
    return @index.popular.short_bits(slot, ending)
  }

  @set_near(ending).bits_from(ending.number)
}

// Every number below this one is taken or barred, if it's written with no leading zero.
pub inline fn Finder.full_below(self) -> Int {
  claim result >= 0 and is_full_below(@sets(), @index.barred, result)

  if @slot is some(slot) { @index.popular.full_below(slot) } else { 0 }
}

pub inline fn Finder.crowd_for(self, digits: DigitCount) -> read Crowd? {
  claim if result is some(crowd) { crowd.is_for(@sets(), @index.barred, digits) }

  proof finder_is_right(self)
  slot = try @slot
  if digits <= max_short_digits { return none }
  @index.places.crowd_at(@index.popular.place_of(slot, digits))
}

// Returns some of the stem's endings of this length, with all those in this one's thousand. But a
// popular stem's short endings are only bits, and are left out.
pub inline fn Finder.set_near(edit self, ending: Ending) -> EndingSet {
  proved require ending.fits()
  claim @index == old @index and @stem == old @stem and @is_popular() == (old self).is_popular()
  claim result.digits == ending.digits and result.is_sound()
  claim every number: Int {
    if result.contains(number) { sets.have(@sets(), ending.digits, number) }
  }

  claim if ending.digits > max_short_digits or not @is_popular() {
    every number: Number {
      if number / 1000 == ending.number / 1000
          and number < pow10(ending.digits)
          and sets.have(@sets(), ending.digits, number) {
        result.contains(number)
      }
    }
  }

  proof finder_is_right(self)
  if @slot is some(slot) {
    if ending.digits <= max_short_digits { return sets.empty(ending.digits) }
    place = @index.popular.place_of(slot, ending.digits)
    proof @index.places.place_is_near(place, @index.table.bytes, @sets(), @index.barred, ending)
    return @index.places.set_near(@index.table.bytes, place, ending)
  }

  if not @index.rare.may_have(token_of(@stem.signature, ending.digits, ending.number / 1000)) {
    return sets.empty(ending.digits)
  }

  value = @value else @index.table.get(@stem.bytes) else []
  @value = value
  sets.find(value, ending.digits)
}

pub spec fn Finder.is_popular(self) -> Bool { @slot is not none }
