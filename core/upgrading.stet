// Brings a table from version 1 of the saved format up to date. Its stems have rn for m and vv for
// w, so they're folded and sorted again. Their sets stay as they are.

import ./folding
import ./stems { StemTable }

data Entry { stem: List<u8>, value: List<u8> }

// Returns none if two stems fold together, which only happens in a table that was forged.
pub fn upgrade(old_table: StemTable) -> StemTable? {
  var entries = List<Entry>()
  old_table.each((old_stem, value) => {
    var stem = copy old_stem
    folding.fold_in_place(edit stem)
    entries.push(Entry { stem, value })
  })

  entries.sort_by(entry => entry.stem[..])

  var writer = stems.Writer()
  for at, entry in entries {
    if at > 0 and entries[at - 1].stem == entry.stem { return none }

    // allow(slow-guard): it only compares the stem with the one before it.
    writer.add(entry.stem, entry.value)
  }

  writer.finish()
}
