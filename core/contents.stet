// Says which names a table has, for the claims of all that searches one.

import ./barred { Matcher, start }
import ./endings { Ending, digits_of, is_ending_of }
import ./sets
import ./stems { StemTable }

pub spec fn has_sound_sets(table: StemTable) -> Bool {
  every at in 0..table.bytes.size {
    if table.has_entry(at) { sets.are_sound(table.value_at(at)) }
  }
}

pub spec fn has_name(table: StemTable, stem: [u8], digits: Int, number: Int) -> Bool {
  sets.have(table.value_of(stem), digits, number)
}

// Whether the table has a folded name, under that name's stem and ending.
pub spec fn has_folded(table: StemTable, folded: [u8]) -> Bool {
  opaque

  any ending: Ending {
    is_ending_of(folded, ending)
      and has_name(table, folded[..folded.size - ending.digits], ending.digits, ending.number)
  }
}

// Whether an ending is neither in a stem's sets nor barred by its own digits.
pub spec fn is_open(value: [u8], barred: Matcher, digits: Int, number: Int) -> Bool {
  0 <= number < pow10(digits)
    and not sets.have(value, digits, number)
    and not barred.meets(start, digits_of(number, digits))
}
