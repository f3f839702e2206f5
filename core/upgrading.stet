// Brings a table from an older version of the saved format up to date.

import ./contents { has_sound_sets }
import ./endings { DigitCount, Ending }
import ./folding
import ./piles
import ./runs { Run }
import ./sets { EndingSet }
import ./stems { StemTable }

data Entry { stem: List<u8>, value: List<u8> }

// Version 1's stems have rn for m and vv for w, so they're folded and sorted again. Their sets stay
// as they are. Returns none if two stems fold together, which only happens in a table that was
// forged.
pub fn from_version_1(old_table: StemTable) -> StemTable? {
  claim if result is some(table) { has_sound_sets(table) }

  var entries = List<Entry>()
  each_entry(old_table, (old_stem, value) => {
    var stem = copy old_stem
    folding.fold_in_place(edit stem)
    entries.push(Entry { stem, value })
  })

  table_of(entries)
}

// Some of a stem's endings of one length.
data Stretch { digits: DigitCount, run: Run }

// The older versions kept some lookalikes apart, so a stem that isn't ASCII may now fold to
// another, which gets its endings. A table with no such stem stays as it is. This relies on a name
// folding just as what an older version made of it does.
pub fn refold(take old_table: StemTable) -> StemTable? {
  proved require has_sound_sets(old_table)
  claim if result is some(table) { has_sound_sets(table) }

  var moved = Map<List<u8>, List<Stretch>>()
  each_entry(old_table, (old_stem, value) => {
    folded = refolded(old_stem) else return
    for set in sets.all_in(value) {
      // The stem may now end in digits, as "x❼" does. Those go before each of its endings.
      (stem, lowest) = endings.split(folded, added_zeros: set.digits)
      add_stretches(edit moved.get_or_insert(stem, []), set, lowest)
    }
  })

  if moved.is_empty() { return old_table }

  var entries = List<Entry>()
  each_entry(old_table, (stem, value) => {
    if refolded(stem) is not none { return }
    if edit moved.get(stem) is some(stretches) {
      for set in sets.all_in(value) {
        add_stretches(edit stretches, set, Ending { digits: set.digits, number: 0 })
      }
    } else {
      entries.push(Entry { stem, value })
    }
  })

  for stem, stretches in moved { entries.push(Entry { stem, value: sets_of(stretches) }) }
  table_of(entries)
}

// Returns what a stem folds to now, if that has changed. Only a forged stem isn't text.
fn refolded(stem: [u8]) -> List<u8>? {
  if stem.is_ascii() { return none }
  folded = folding.fold(try stem.utf8())
  if folded == stem { none } else { folded }
}

// Adds a set's endings. `lowest` is what its ending of all zeros becomes.
fn add_stretches(edit stretches: List<Stretch>, set: EndingSet, lowest: Ending) {
  for Run { first, last } in set.runs() {
    run = Run { first: lowest.number + first, last: lowest.number + last }
    stretches.push(Stretch { digits: lowest.digits, run })
  }
}

// Returns the sets that have these endings, which may overlap and be in any order.
fn sets_of(stretches: [Stretch]) -> List<u8> {
  in_order = stretches.sorted_by(stretch => (stretch.digits, stretch.run.first))
  var value = List<u8>()
  for of_length in in_order.chunks_by(stretch => stretch.digits) {
    var runs = List<Run>()
    for Stretch { run, .. } in of_length {
      if edit runs.last() is some(previous) and run.first <= previous.last + 1 {
        previous.last = max(previous.last, run.last)
      } else {
        runs.push(run)
      }
    }

    sets.put(edit value, of_length[0].digits, runs)
  }

  value
}

inline fn each_entry(table: StemTable, visit: fn([u8], [u8])) {
  for section in 0..table.section_ends.size {
    table.each_in(section, (_, stem, value, _) => visit(stem.bytes, value))
  }
}

// Returns none if two entries have the same stem.
fn table_of(take unsorted: List<Entry>) -> StemTable? {
  claim if result is some(table) { has_sound_sets(table) }

  var entries = unsorted
  entries.sort_by(entry => entry.stem[..])
  for at in 1..entries.size {
    if entries[at - 1].stem == entries[at].stem { return none }
  }

  sections = entries.chunks_by(entry => piles.prefix_of(entry.stem)).map(section => {
    var writer = stems.Writer()

    // allow(slow-guard): it only compares the stem with the one before it.
    for entry in section { writer.add(entry.stem, entry.value) }
    writer.finish()
  })

  stems.join(sections, sets.are_valid)
}
