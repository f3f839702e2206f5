// Says which names a table has, for the claims of all that searches one.

import ./sets
import ./stems { StemTable }

pub spec fn has_sound_sets(table: StemTable) -> Bool {
  every at in 0..table.bytes.size {
    if table.has_entry(at) { sets.are_sound(table.value_at(at)) }
  }
}

pub spec fn has_name(table: StemTable, stem: [u8], digits: Int, number: Int) -> Bool {
  sets.have(table.value_of(stem), digits, number)
}
