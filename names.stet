// A compact snapshot of taken player names, for a sign-up screen.
//
// Add the taken and reserved names to a Builder, and finish it to get a Snapshot. That can check a
// name, or suggest the closest free ones. Names that look alike, such as "Wolf10" and "W0IfIO",
// count as the same name.

pub module

part saving

import unicode

import ./core/barred { Matcher }
import ./core/collecting { Collector }
import ./core/endings
import ./core/folding { fold }
import ./core/search
import ./core/sets
import ./core/stems { StemTable }
import ./core/wishes { Wish }

pub type BarredNumber = Int where it >= 0

pub data Rules {
  // The most characters that a name may have, counted as Unicode code points before it's folded.
  max_length: Size,
  // A name may not have the digits of any of these in a row, so 69 also bars "x1690x".
  barred: List<BarredNumber> = [],
}

// Whether a name can be had. If there are several reasons why not, it's the first that's listed.
pub type Verdict = too_long | blank | barred | reserved | taken | free

pub type Builder { rules: Rules, unavailable: Collector, reserved: Collector }

// The reserved names are in both tables, so that a search only has to look in one.
pub type Snapshot {
  pub readonly rules: Rules,
  barred: Matcher,
  unavailable: StemTable,
  reserved: StemTable,
}

pub fn Builder.new(take rules: Rules) -> Builder {
  Builder { unavailable: Collector(), reserved: Collector(), rules }
}

// Adds a name that a player has. Names can come in any order and more than once, and needn't
// follow the rules.
pub fn Builder.add_taken(edit self, name: Str) { @unavailable.add(name) }

// Adds a name that no player may have, such as "Admin". That doesn't reserve "Admin1".
pub fn Builder.add_reserved(edit self, name: Str) {
  @unavailable.add(name)
  @reserved.add(name)
}

pub fn Builder.finish(take self) -> Snapshot {
  Builder { rules, unavailable, reserved } = take self
  barred = Matcher(rules.barred)
  surely_barred = Matcher.for_folded_names(rules.barred)
  Snapshot {
    rules,
    barred,
    unavailable: unavailable.finish(surely_barred),
    reserved: reserved.finish(surely_barred),
  }
}

pub fn Snapshot.check(self, name: Str) -> Verdict {
  claim (result == :too_long) == (name.char_count() > @rules.max_length)

  if name.char_count() > @rules.max_length { return :too_long }
  folded = fold(name)
  if folded.is_empty() { return :blank }

  // This has to come first, since whether the tables have a barred name doesn't say if it's taken.
  if @barred.scan(name) is none { return :barred }
  if not has_name(@unavailable, folded) { return :free }
  if has_name(@reserved, folded) { :reserved } else { :taken }
}

// Returns up to `count` free names that differ from this one only in their number, closest first.
// If the name itself is free, it comes first. There are fewer only if the rules leave no more.
pub fn Snapshot.suggest(self, name: Str, count: Size = 5) -> List<Text> {
  var names = List<Text>()

  // A phone's keyboard often adds a space, which mustn't hide the ending before it.
  trimmed = unicode.trim(name)
  wish = Wish(trimmed, @rules.max_length)
  if count > 0 and wish.number is none and @check(trimmed) == :free { names.push(trimmed) }
  search.each_closest(wish, @unavailable, @barred, count - names.size, number => {
    names.push(wish.spell(number))
  })

  names
}

fn has_name(table: StemTable, folded: [u8]) -> Bool {
  (stem, ending) = endings.split(folded)
  table.get(stem) is some(value) and sets.find(value, ending.digits).has(ending.number)
}
