// Brings a table from an older version of the saved format up to date.

import ./contents { has_sound_sets }
import ./endings { Ending }
import ./folding
import ./repacking { Stretch, TableWriter, sets_of }
import ./runs { Run }
import ./sets { EndingSet }
import ./stems { StemTable }
import ./surely_barred { SurelyBarred }

data Entry { stem: List<u8>, value: List<u8> }

// Version 1's stems have rn for m and vv for w, so they're folded and sorted again. Their sets stay
// as they are. Returns none if two stems fold together, which only happens in a table that was
// forged.
pub fn from_version_1(old_table: StemTable) -> StemTable? {
  claim if result is some(table) { has_sound_sets(table) }

  var entries = List<Entry>()
  old_table.each_entry((old_stem, value) => {
    var stem = copy old_stem
    folding.fold_in_place(edit stem)
    entries.push(Entry { stem, value })
  })

  table_of(entries)
}

// The older versions kept some lookalikes apart, so a stem that isn't ASCII may now fold to
// another, which gets its endings. A table with no such stem stays as it is. This relies on a name
// folding just as what an older version made of it does.
pub fn refold(take old_table: StemTable, surely_barred: SurelyBarred) -> StemTable? {
  proved require has_sound_sets(old_table)
  claim if result is some(table) { has_sound_sets(table) }

  var moved = Map<List<u8>, List<Stretch>>()
  old_table.each_entry((old_stem, value) => {
    folded = refolded(old_stem) else return
    for set in sets.all_in(value) {
      // The stem may now end in digits, as "x❼" does. Those go before each of its endings.
      (stem, lowest) = endings.split(folded, added_zeros: set.digits)
      add_stretches(edit moved.get_or_insert(stem, []), set, lowest)
    }
  })

  if moved.is_empty() { return old_table }

  var entries = List<Entry>()
  old_table.each_entry((stem, value) => {
    if refolded(stem) is not none { return }
    if edit moved.get(stem) is some(stretches) {
      for set in sets.all_in(value) {
        add_stretches(edit stretches, set, Ending { digits: set.digits, number: 0 })
      }
    } else {
      entries.push(Entry { stem, value })
    }
  })

  for stem, stretches in moved {
    value = sets_of(stretches, surely_barred)
    if not value.is_empty() { entries.push(Entry { stem, value }) }
  }

  table_of(entries)
}

// Returns what a stem folds to now, if that has changed. Only a forged stem isn't text.
fn refolded(stem: [u8]) -> List<u8>? {
  if stem.is_ascii() { return none }
  folded = folding.fold(try stem.utf8())
  if folded == stem { none } else { folded }
}

// Adds a set's endings. `lowest` is what its ending of all zeros becomes.
fn add_stretches(edit stretches: List<Stretch>, set: EndingSet, lowest: Ending) {
  for Run { first, last } in set.runs() {
    run = Run { first: lowest.number + first, last: lowest.number + last }
    stretches.push(Stretch { digits: lowest.digits, run })
  }
}

// Returns none if two entries have the same stem.
fn table_of(take unsorted: List<Entry>) -> StemTable? {
  claim if result is some(table) { has_sound_sets(table) }

  var entries = unsorted
  entries.sort_by(entry => entry.stem[..])
  for at in 1..entries.size {
    if entries[at - 1].stem == entries[at].stem { return none }
  }

  var writer = TableWriter()
  for entry in entries { writer.add(entry.stem, entry.value) }
  writer.finish()
}
