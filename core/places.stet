// Says in eight bytes where a set is in a table, and keeps the shortcuts into large sets.

part proofs/places

import ./barred { Matcher }
import ./crowds { Crowd }
import ./endings { DigitCount, Ending, power_of_ten }
import ./sets { EndingSet, Form }

// What `start` is a position in depends on the shape:
//
//   4 * count + form    the table's bytes, where the set's body starts
//   crowded             `crowds`
//   in_pieces + 8 * n   `pieces`, where each piece spans 2 to the power of n thousands
pub type Place { start: u32, shape: u32 }

const crowded: u32 = 3
const in_pieces: u32 = 7

// The place of an empty list.
pub const nowhere = Place { start: 0, shape: 0 }

pub type Places {
  crowds: List<CrowdedSet> = [],
  // For each long sparse list, where in the table each of its pieces starts and the last one ends.
  // Searching a piece reads only a line or two of memory.
  pieces: List<u32> = [],
}

type CrowdedSet { place: Place, crowd: Crowd }

const min_crowded_bytes = 32
const min_count_in_pieces = 32
const items_per_piece = 6

// Whether there can be places for the sets that end here in a table.
pub fn can_reach(end: Int) -> Bool { end <= u32.max_value() / 4 }

pub fn Places.new() -> Places { Places {} }

// `start` is where the set's body is in the table.
pub fn Places.add(
  edit self,
  bytes: ProofOnly<List<u8>>,
  value: [u8],
  set: EndingSet,
  start: Int,
  barred: Matcher,
) -> Place {
  proved require sets.are_sound(value)
    and set.is_in(value)
    and appears_at(bytes, set.body, start)
    and bytes.size <= Size.max_items()
    and set.body_size() <= set.body.size
  claim @extends(old self) and @is_place_of(result, bytes, value, barred, set.digits)

  place = Place { start: u32(start), shape: u32(4 * set.count + Int(set.form)) }
  proof place_has_set(place, bytes, set, value)
  if is_crowded(set) {
    @crowds.push(CrowdedSet { place, crowd: Crowd(value, set.digits, barred) })
    Place { start: u32(@crowds.size - 1), shape: crowded }
  } else if set.form is :sparse and set.count >= min_count_in_pieces and set.digits > 3 {
    @add_pieces(bytes, proof_only(value), set, start)
  } else {
    place
  }
}

// A bitmap that has more than one gap in 16 is as quick to search as a list of its gaps would be.
fn is_crowded(set: EndingSet) -> Bool {
  match set.form {
    :sparse => false
    :runs => set.count > 1
    :bitmap => set.count >= min_crowded_bytes and 16 * set.size() >= 15 * 8 * set.count
  }
}

fn Places.add_pieces(
  edit self,
  bytes: ProofOnly<List<u8>>,
  value: ProofOnly<List<u8>>,
  set: EndingSet,
  start: Int,
) -> Place {
  proved require set.form is :sparse
    and set.digits > 3
    and set.is_in(value)
    and appears_at(bytes, set.body, start)
    and bytes.size <= Size.max_items()
  claim @extends(old self)
    and result.shape % 8 == in_pieces
    and are_pieces_of(@pieces, result, bytes, value, set.digits)

  thousands = power_of_ten(set.digits - 3)
  shift = u64(thousands / (set.count / items_per_piece)).bit_width()
  (first_piece, piece_count) = (@pieces.size, ((thousands - 1) >> shift) + 1)
  var index = 0
  spec var firsts = List<Int>()
  for piece in 0..piece_count + 1 {
    invariant @extends(old self) and @pieces.size == first_piece + piece and firsts.size == piece
    invariant every done in 0..piece {
      starts_piece(set, shift, done, firsts[done])
        and @pieces[first_piece + done] == start + firsts[done] * sets.item_size(set.digits)
    }

    while index < set.count and (set.item(index) / 1000) >> shift < piece { index += 1 }

    proof first_item_starts_piece(set, shift, piece, index)
    @pieces.push(u32(start + index * sets.item_size(set.digits)))
    spec firsts = firsts + [index]
  }

  prove every thousand in 0..thousands {
    has_piece(@pieces, first_piece + (thousand >> shift), bytes, value, set.digits, thousand)
  } by {
    piece = thousand >> shift
    prove piece <= (thousands - 1) >> shift
    piece_has_thousand(bytes, value, set, start, shift, thousand, firsts[piece], firsts[piece + 1])
  }

  Place { start: u32(first_piece), shape: in_pieces + 8 * u32(shift) }
}

pub inline fn Places.crowd_at(self, place: Place) -> read Crowd? {
  claim result == @crowd_of(place)

  if place.shape == crowded { @crowds[place.start].crowd } else { none }
}

// Returns the set, or a piece of it that has all of this ending's thousand.
pub inline fn Places.set_near(self, bytes: [u8], place: Place, ending: Ending) -> EndingSet {
  from bytes
  claim result == @set_of(bytes, place, ending.digits, ending.number / 1000)

  digits = ending.digits
  if place.shape % 8 == in_pieces {
    piece = place.start + ((ending.number / 1000) >> (place.shape / 8))
    (start, end) = (@pieces[piece], @pieces[piece + 1])
    bytes.prefetch(start)
    bytes.prefetch(end)
    count = (end - start) / u32(sets.item_size(digits))
    return EndingSet { digits, form: :sparse, count, body: bytes[start..] }
  }

  Place { start, shape } = if place.shape == crowded { @crowds[place.start].place } else { place }
  bytes.prefetch(start)
  bytes.prefetch(Int(start) + shape / 4 * 2)
  EndingSet { digits, form: form_of(shape), count: shape / 4, body: bytes[start..] }
}

inline fn form_of(shape: u32) -> Form {
  if shape % 4 == 0 { :sparse } else if shape % 4 == 1 { :runs } else { :bitmap }
}
