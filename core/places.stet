// Says in eight bytes where a set is in a table, and keeps the shortcuts into large sets.

import ./barred { Matcher }
import ./crowds { Crowd }
import ./endings { DigitCount, Ending, power_of_ten }
import ./sets { EndingSet, Form }

// What `start` is a position in depends on the shape:
//
//   4 * count + form    the table's bytes, where the set's body starts
//   crowded             `crowds`
//   in_pieces + 8 * n   `pieces`, where each piece spans 2 to the power of n thousands
pub type Place { start: u32, shape: u32 }

const crowded: u32 = 3
const in_pieces: u32 = 7

// The place of an empty list.
pub const nowhere = Place { start: 0, shape: 0 }

pub type Places {
  crowds: List<CrowdedSet> = [],
  // For each long sparse list, where in the table each of its pieces starts and the last one ends.
  // Searching a piece reads only a line or two of memory.
  pieces: List<u32> = [],
}

type CrowdedSet { place: Place, crowd: Crowd }

const min_crowded_bytes = 32
const min_count_in_pieces = 32
const items_per_piece = 6

// Whether there can be places for the sets that end here in a table.
pub fn can_reach(end: Int) -> Bool { end <= u32.max_value() / 4 }

pub fn Places.new() -> Places { Places {} }

// `start` is where the set's body is in the table.
pub fn Places.add(edit self, value: [u8], set: EndingSet, start: Int, barred: Matcher) -> Place {
  proved require sets.are_sound(value)

  place = Place { start: u32(start), shape: u32(4 * set.count + Int(set.form)) }
  if is_crowded(set) {
    @crowds.push(CrowdedSet { place, crowd: Crowd(value, set.digits, barred) })
    Place { start: u32(@crowds.size - 1), shape: crowded }
  } else if set.form is :sparse and set.count >= min_count_in_pieces and set.digits > 3 {
    @add_pieces(set, start)
  } else {
    place
  }
}

// A bitmap that has more than one gap in 16 is as quick to search as a list of its gaps would be.
fn is_crowded(set: EndingSet) -> Bool {
  match set.form {
    :sparse => false
    :runs => set.count > 1
    :bitmap => set.count >= min_crowded_bytes and 16 * set.size() >= 15 * 8 * set.count
  }
}

fn Places.add_pieces(edit self, set: EndingSet, start: Int) -> Place {
  thousands = power_of_ten(set.digits - 3)
  shift = u64(thousands / (set.count / items_per_piece)).bit_width()
  first_piece = @pieces.size
  @pieces.grow_by(thousands.ceil_div(1 << shift) + 1, 0)

  // This counts the bytes in each piece, and then adds them up.
  edit bounds = @pieces[first_piece..]
  bounds[0] = u32(start)
  for index in 0..set.count {
    bounds[((set.item(index) / 1000) >> shift) + 1] += u32(sets.item_size(set.digits))
  }

  for piece in 1..bounds.size { bounds[piece] += bounds[piece - 1] }
  Place { start: u32(first_piece), shape: in_pieces + 8 * u32(shift) }
}

pub inline fn Places.crowd_at(self, place: Place) -> read Crowd? {
  if place.shape == crowded { @crowds[place.start].crowd } else { none }
}

// Returns the set, or a piece of it that has all of this ending's thousand.
pub inline fn Places.set_near(self, bytes: [u8], place: Place, ending: Ending) -> EndingSet {
  from bytes

  digits = ending.digits
  if place.shape % 8 == in_pieces {
    piece = place.start + ((ending.number / 1000) >> (place.shape / 8))
    (start, end) = (@pieces[piece], @pieces[piece + 1])
    bytes.prefetch(start)
    bytes.prefetch(end)
    count = (end - start) / u32(sets.item_size(digits))
    return EndingSet { digits, form: :sparse, count, body: bytes[start..] }
  }

  Place { start, shape } = if place.shape == crowded { @crowds[place.start].place } else { place }
  bytes.prefetch(start)
  bytes.prefetch(Int(start) + shape / 4 * 2)
  form = if shape % 4 == 0 { Form.sparse } else if shape % 4 == 1 { :runs } else { :bitmap }
  EndingSet { digits, form, count: shape / 4, body: bytes[start..] }
}
