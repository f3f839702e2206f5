// Brings a table from an older version of the saved format up to date.

import ./barred { Matcher, start }
import ./contents { has_sound_sets }
import ./endings { DigitCount, Ending }
import ./folding
import ./piles
import ./runs { Run }
import ./sets { EndingSet }
import ./stems { StemTable }

data Entry { stem: List<u8>, value: List<u8> }

// Version 1's stems have rn for m and vv for w, so they're folded and sorted again. Their sets stay
// as they are. Returns none if two stems fold together, which only happens in a table that was
// forged.
pub fn from_version_1(old_table: StemTable) -> StemTable? {
  claim if result is some(table) { has_sound_sets(table) }

  var entries = List<Entry>()
  each_entry(old_table, (old_stem, value) => {
    var stem = copy old_stem
    folding.fold_in_place(edit stem)
    entries.push(Entry { stem, value })
  })

  table_of(entries)
}

// Some of a stem's endings of one length.
data Stretch { digits: DigitCount, run: Run }

// The older versions kept some lookalikes apart, so a stem that isn't ASCII may now fold to
// another, which gets its endings. A table with no such stem stays as it is. This relies on a name
// folding just as what an older version made of it does.
//
// `barred` has to come from `Matcher.for_folded_names`, as the builder's does.
pub fn refold(take old_table: StemTable, barred: Matcher) -> StemTable? {
  proved require has_sound_sets(old_table)
  claim if result is some(table) { has_sound_sets(table) }

  var moved = Map<List<u8>, List<Stretch>>()
  each_entry(old_table, (old_stem, value) => {
    folded = refolded(old_stem) else return
    for set in sets.all_in(value) {
      // The stem may now end in digits, as "x❼" does. Those go before each of its endings.
      (stem, lowest) = endings.split(folded, added_zeros: set.digits)
      add_stretches(edit moved.get_or_insert(stem, []), set, lowest)
    }
  })

  if moved.is_empty() { return old_table }

  var entries = List<Entry>()
  each_entry(old_table, (stem, value) => {
    if refolded(stem) is not none { return }
    if edit moved.get(stem) is some(stretches) {
      for set in sets.all_in(value) {
        add_stretches(edit stretches, set, Ending { digits: set.digits, number: 0 })
      }
    } else {
      entries.push(Entry { stem, value })
    }
  })

  for stem, stretches in moved {
    value = sets_of(stretches, barred)
    if not value.is_empty() { entries.push(Entry { stem, value }) }
  }

  table_of(entries)
}

// Returns what a stem folds to now, if that has changed. Only a forged stem isn't text.
fn refolded(stem: [u8]) -> List<u8>? {
  if stem.is_ascii() { return none }
  folded = folding.fold(try stem.utf8())
  if folded == stem { none } else { folded }
}

// Adds a set's endings. `lowest` is what its ending of all zeros becomes.
fn add_stretches(edit stretches: List<Stretch>, set: EndingSet, lowest: Ending) {
  for Run { first, last } in set.runs() {
    run = Run { first: lowest.number + first, last: lowest.number + last }
    stretches.push(Stretch { digits: lowest.digits, run })
  }
}

// Returns the sets that have these endings, which may overlap and be in any order. As in a new
// table, a barred ending is there only if it's in a wholly barred gap between two names.
fn sets_of(stretches: [Stretch], barred: Matcher) -> List<u8> {
  in_order = stretches.sorted_by(stretch => (stretch.digits, stretch.run.first))
  var value = List<u8>()
  for of_length in in_order.chunks_by(stretch => stretch.digits) {
    digits = of_length[0].digits
    var runs = List<Run>()
    for stretch in of_length {
      run = without_barred_ends(stretch, barred) else continue
      if edit runs.last() is some(previous)
          and barred.bars_all(digits, Run { first: previous.last + 1, last: run.first - 1 }) {
        previous.last = max(previous.last, run.last)
      } else {
        runs.push(run)
      }
    }

    if not runs.is_empty() { sets.put(edit value, digits, runs) }
  }

  value
}

// Returns none if every ending is barred.
fn without_barred_ends(stretch: Stretch, barred: Matcher) -> Run? {
  digits = stretch.digits
  var first = stretch.run.first, last = stretch.run.last
  while barred.block_around(start, Ending { digits, number: first }) is some(block) {
    if block.last >= last { return none }
    first = block.last + 1
  }

  while barred.block_around(start, Ending { digits, number: last }) is some(block) {
    last = block.first - 1
  }

  Run { first, last }
}

inline fn each_entry(table: StemTable, visit: fn([u8], [u8])) {
  for section in 0..table.section_ends.size {
    table.each_in(section, (_, stem, value, _) => visit(stem.bytes, value))
  }
}

// Returns none if two entries have the same stem.
fn table_of(take unsorted: List<Entry>) -> StemTable? {
  claim if result is some(table) { has_sound_sets(table) }

  var entries = unsorted
  entries.sort_by(entry => entry.stem[..])
  for at in 1..entries.size {
    if entries[at - 1].stem == entries[at].stem { return none }
  }

  sections = entries.chunks_by(entry => piles.prefix_of(entry.stem)).map(section => {
    var writer = stems.Writer()

    // allow(slow-guard): it only compares the stem with the one before it.
    for entry in section { writer.add(entry.stem, entry.value) }
    writer.finish()
  })

  stems.join(sections, sets.are_valid)
}
