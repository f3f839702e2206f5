// Brings a table from version 1 of the saved format up to date. Its stems have rn for m and vv for
// w, so they're folded and sorted again. Their sets stay as they are.

import ./contents { has_sound_sets }
import ./folding
import ./piles
import ./sets
import ./stems { StemTable }

data Entry { stem: List<u8>, value: List<u8> }

// Returns none if two stems fold together, which only happens in a table that was forged.
pub fn upgrade(old_table: StemTable) -> StemTable? {
  claim if result is some(table) { has_sound_sets(table) }

  var entries = List<Entry>()
  for section in 0..old_table.section_ends.size {
    old_table.each_in(section, (_, old_stem, value, _) => {
      var stem = copy old_stem.bytes
      folding.fold_in_place(edit stem)
      entries.push(Entry { stem, value })
    })
  }

  entries.sort_by(entry => entry.stem[..])
  for at in 1..entries.size {
    if entries[at - 1].stem == entries[at].stem { return none }
  }

  sections = entries.chunks_by(entry => piles.prefix_of(entry.stem)).map(section => {
    var writer = stems.Writer()

    // allow(slow-guard): it only compares the stem with the one before it.
    for entry in section { writer.add(entry.stem, entry.value) }
    writer.finish()
  })

  stems.join(sections, sets.are_valid)
}
