// A compact snapshot of taken player names, for a sign-up screen.
//
// Add the taken and reserved names to a Builder, and finish it to get a Snapshot. That can check a
// name, or suggest the closest free ones. Names that look alike, such as "Wolf10" and "W0IfIO",
// count as the same name. Open a snapshot to keep it up to date as players come and go.

pub module

part changing, filling, harms, promises, proofs/names, saving, updating

import ./core/barred { Matcher, has_barred }
import ./core/collecting { Collector }
import ./core/contents { has_folded, has_name, has_sound_sets }
import ./core/controls { has_control, is_misleading }
import ./core/endings { Ending, digits_of, is_ending_of }
import ./core/folding { fold, fold_of, latin_of, visible_part }
import ./core/goals { Goal }
import ./core/index { Index }
import ./core/signatures { Stem }
import ./core/plain_names { PlainName }
import ./core/reserving { ReservedNames }
import ./core/search { Search }
import ./core/sets
import ./core/spelling { Speller }
import ./core/stems { StemTable }
import ./core/surely_barred { SurelyBarred }
import ./core/trimming { trim }
import ./core/vetting { VettedWish, vet, vet_wish }
import ./core/wishes { Wish }

pub type BarredNumber = Int where it >= 0

pub data Rules {
  // The most characters that a name may have, counted as Unicode code points before it's folded.
  max_length: Size,
  // A name may not have the digits of any of these in a row, so 69 also bars "x1690x".
  barred: List<BarredNumber> = [],
}

// Whether a name can be had. If there are several reasons why not, it's the first that's listed.
// A misleading name has a control character, such as a backspace or a newline, or one that changes
// the direction of text, such as U+202E.
pub type Verdict = too_long | blank | misleading | barred | reserved | taken | free

// Returns text that's equal exactly when two names count as the same. It isn't meant to be shown.
pub fn key_of(name: Str) -> Text {
  claim result == fold_of(latin_of(name))

  fold(name).into_text() else panic("folding keeps each character whole")
}

pub type Builder { rules: Rules, unavailable: Collector, reserved: Collector }

// The reserved names are in both tables, so that a search only has to look in one.
pub type Snapshot { pub readonly rules: Rules, unavailable: Index, reserved: ReservedNames }
  claim @unavailable.barred.is_for(@rules.barred)

fn Snapshot.of(
  take rules: Rules,
  take unavailable: StemTable,
  take reserved: StemTable,
) -> Snapshot {
  proved require has_sound_sets(unavailable) and has_sound_sets(reserved)
  claim result.rules == rules
    and result.unavailable.table == unavailable
    and result.reserved.table == reserved

  index = Index(unavailable, Matcher(rules.barred))
  Snapshot { rules, unavailable: index, reserved: ReservedNames(reserved) }
}

inline fn Snapshot.barred(self) -> read Matcher { @unavailable.barred }

pub fn Builder.new(take rules: Rules) -> Builder {
  Builder { unavailable: Collector(), reserved: Collector(), rules }
}

// Adds a name that a player has. Names can come in any order and more than once, and needn't
// follow the rules.
pub fn Builder.add_taken(edit self, name: Str) { @unavailable.add(name) }

// Adds a name that no player may have, such as "Admin". That doesn't reserve "Admin1".
pub fn Builder.add_reserved(edit self, name: Str) {
  @unavailable.add(name)
  @reserved.add(name)
}

pub fn Builder.finish(take self) -> Snapshot {
  Builder { rules, unavailable, reserved } = take self
  surely_barred = SurelyBarred(rules.barred)
  Snapshot.of(rules, unavailable.finish(surely_barred), reserved.finish(surely_barred))
}

pub simd fn Snapshot.check(self, name: Str) -> Verdict {
  claim (result == :too_long) == (name.char_count() > @rules.max_length)
  claim result == :too_long or result == @verdict_for(name)

  if name.size > @rules.max_length and name.char_count() > @rules.max_length { return :too_long }
  plain = plain_names.read(name) else return @check_any(name)
  proof plain_name_is_read(self, name, plain)
  proof @unavailable.barred.flags_what_is_barred(@rules.barred, name)

  // This has to come first, since whether the tables have a barred name doesn't say if it's taken.
  is_allowed = not @barred().bars(plain.ending)
  if plain.has_other_digits or not is_allowed {
    if @barred().bars(plain.written) or @barred().scan(name) is none { return :barred }
  }

  @look_up(Stem.of_row(plain.stem, plain.stem_size), plain.ending, is_allowed)
}

// This and `suggest_any` take the names that aren't plain.
simd fn Snapshot.check_any(self, name: Str) -> Verdict {
  claim result == @verdict_for(name)

  folded = fold(name)
  proof any_name_is_read(self, latin_of(name))
  if folded.is_empty() { return :blank }
  if is_misleading(name) { return :misleading }
  is_allowed = not @barred().finds_in(folded)
  if not is_allowed and @barred().scan(name) is none { return :barred }
  (stem, ending) = endings.split(folded)
  proof name_is_split(self, folded, ending)
  @look_up(Stem(stem), ending, is_allowed)
}

inline fn Snapshot.look_up(self, stem: Stem, ending: Ending, is_allowed: Bool) -> Verdict {
  proved require (every byte in stem.bytes { byte != 0 }) and ending.fits()
  proved require not (is_allowed and @unavailable.barred.meets(barred.start, ending.text()))
  claim result
    == if not has_name(@unavailable.table, stem.bytes, ending.digits, ending.number) {
      :free
    } else if has_name(@reserved.table, stem.bytes, ending.digits, ending.number) {
      :reserved
    } else {
      :taken
    }

  var finder = @unavailable.finder(stem)
  is_unavailable = finder.has(ending, is_allowed)
  if @reserved.has(stem, ending) and is_unavailable { return :reserved }
  if is_unavailable { :taken } else { :free }
}

// Returns up to `count` free names that differ from this one only in their number, closest first.
// If the name itself is free, it comes first. There are fewer only if no more are free with the
// typed padding. A name with no number counts up from 1, and a misleading one has none.
pub simd fn Snapshot.suggest(self, name: Str, count: Size = 5) -> List<Text> {
  claim @are_suggestions(result, Wish(trim(name), @rules.max_length), count)

  @suggest_unless_refused(name, count) else []
}

// Returns none if the name gets no suggestions, even with shortening.
inline fn Snapshot.suggest_unless_refused(self, name: Str, count: Size) -> List<Text>? {
  claim @are_suggestions(result else [], Wish(trim(name), @rules.max_length), count)

  // Only `vet` refuses a name. A plain one whose stem can't have a barred number is sure to pass
  // it.
  plain = plain_names.read(name) else return @suggest_any(name, count)
  proof plain_stem_is_read(self, name, plain)
  finder = @unavailable.finder(Stem.of_row(plain.stem, plain.stem_size))
  if plain.has_other_digits or @barred().bars(plain.letters) { return @suggest_any(name, count) }

  wish = Wish.of_ascii(name, plain.written, @rules.max_length)
  proof wishes.a_name_has_one_wish(wish, Wish(name, @rules.max_length), name, @rules.max_length)
  speller = Speller.of_plain(wish.stem, plain.typed)
  @list_free(Search(wish, finder, plain.letters), count, speller)
}

simd fn Snapshot.suggest_any(self, name: Str, count: Size) -> List<Text>? {
  claim @are_suggestions(result else [], Wish(trim(name), @rules.max_length), count)

  vetted = vet(name, @rules.max_length, @barred()) else {
    proof refused_wish_has_no_suggestions(self, Wish(trim(name), @rules.max_length), count)
    return none
  }

  @list_free(@search_for(vetted), count, Speller(vetted.wish.stem))
}

// Returns what `suggest` does, and if those are too few, goes on with the free endings of shorter
// and shorter stems. Each of those has a number, and leaves room for the whole typed ending. So
// "NightStormRanger" can lead to "NightStormRange1".
pub simd fn Snapshot.suggest_with_shortening(self, name: Str, count: Size = 5) -> List<Text> {
  claim @suggest(name, count).is_prefix_of(result) and result.size <= count
  claim every suggestion in result { @is_free(suggestion) }
  claim are_new_from(result, @suggest(name, count).size)

  names = @suggest_unless_refused(name, count) else return []
  proof suggestions_are_free(self, names, Wish(trim(name), @rules.max_length), count)
  @fill_by_shortening(names, name, count, wish => @suggest_numbered(wish, count))
}

simd fn Snapshot.suggest_numbered(self, wish: Wish, count: Size) -> List<Text> {
  proved require wish.has_limit(@rules.max_length)
  claim every name in result { @is_free(name) }

  vetted = vet_wish(wish, @barred()) else return []
  search = @search_for(vetted)
  spec goal = search.goal()
  proof goal_is_the_rules(self, goal)
  var names = List<Text>()
  _ = search.add_closest(count, Speller(wish.stem), edit names)
  names
}

inline fn Snapshot.search_for(self, vetted: VettedWish) -> Search {
  proved require vetted.is_for(@unavailable.barred)
  claim result.wish == vetted.wish and is_goal_in(self, result.goal())

  proof any_name_is_read(self, latin_of(vetted.wish.stem))
  proof name_is_split(self, vetted.folded, vetted.letters)
  stem = Stem(vetted.folded[..vetted.folded.size - vetted.letters.digits])
  Search(vetted.wish, @unavailable.finder(stem), vetted.letters, vetted.scanned)
}

inline fn Snapshot.list_free(
  self,
  take search: Search,
  count: Size,
  speller: Speller,
) -> List<Text> {
  spec goal = (old search).goal()

  proved require is_goal_in(self, goal)
    and goal.wish.has_limit(@rules.max_length)
    and speller.stem == goal.wish.stem
  claim @are_suggestions(result, goal.wish, count)

  var names = List<Text>()

  // A fixed size is quicker to allocate, and the count may be far more than there are.
  names.reserve_exact(5)
  proof goal_is_the_rules(self, goal)
  if count > 0 and search.wish.number is none and search.is_stem_free(@rules.max_length) {
    names.push(search.wish.stem)
  }

  _ = search.add_closest(count - names.size, speller, edit names)

  names
}
