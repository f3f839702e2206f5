// What it means for a place to have one of a stem's sets.

part of places

pub spec fn Places.extends(self, earlier: Places) -> Bool {
  earlier.crowds.is_prefix_of(@crowds) and earlier.pieces.is_prefix_of(@pieces)
}

// The part of the table from a position on.
spec fn body_at(bytes: [u8], start: Int) -> [u8] {
  claim result.size <= Size.max_items()

  if 0 <= start <= bytes.size <= Size.max_items() { bytes[start..] } else { [] }
}

spec fn whole_set(bytes: [u8], place: Place, digits: DigitCount) -> EndingSet {
  EndingSet {
    digits,
    form: form_of(place.shape),
    count: place.shape / 4,
    body: body_at(bytes, place.start),
  }
}

spec fn piece_set(bytes: [u8], start: u32, end: u32, digits: DigitCount) -> EndingSet {
  count = max(Int(end) - start, 0) / max(sets.item_size(digits), 1)
  EndingSet { digits, form: :sparse, count, body: body_at(bytes, start) }
}

pub spec fn Places.set_of(
  self,
  bytes: [u8],
  place: Place,
  digits: DigitCount,
  thousand: Int,
) -> EndingSet {
  if place.shape % 8 == in_pieces {
    piece = place.start + (thousand >> (place.shape / 8))
    return piece_set(bytes, @pieces.get(piece) else 0, @pieces.get(piece + 1) else 0, digits)
  }

  whole_set(
    bytes,
    if place.shape == crowded and place.start < @crowds.size {
      @crowds[place.start].place
    } else {
      place
    },
    digits,
  )
}

pub spec fn Places.crowd_of(self, place: Place) -> Crowd? {
  if place.shape == crowded and place.start < @crowds.size {
    @crowds[place.start].crowd
  } else {
    none
  }
}

spec fn has_piece(
  pieces: [u32],
  piece: Int,
  bytes: [u8],
  value: [u8],
  digits: DigitCount,
  thousand: Int,
) -> Bool {
  0 <= piece
    and piece + 1 < pieces.size
    and piece_set(bytes, pieces[piece], pieces[piece + 1], digits).is_near(value, thousand)
}

spec fn are_pieces_of(
  pieces: [u32],
  place: Place,
  bytes: [u8],
  value: [u8],
  digits: DigitCount,
) -> Bool {
  every thousand in 0..pow10(digits - 3) {
    has_piece(pieces, place.start + (thousand >> (place.shape / 8)), bytes, value, digits, thousand)
  }
}

pub spec fn Places.is_place_of(
  self,
  place: Place,
  bytes: [u8],
  value: [u8],
  barred: Matcher,
  digits: DigitCount,
) -> Bool {
  if place.shape % 8 == in_pieces { return are_pieces_of(@pieces, place, bytes, value, digits) }
  if place.shape != crowded { return whole_set(bytes, place, digits).is_in(value) }
  place.start < @crowds.size
    and whole_set(bytes, @crowds[place.start].place, digits).is_in(value)
    and @crowds[place.start].crowd.is_for(value, barred, digits)
}

pub proof fn Places.place_is_near(
  self,
  place: Place,
  bytes: [u8],
  value: [u8],
  barred: Matcher,
  ending: Ending,
) {
  spec set = @set_of(bytes, place, ending.digits, ending.number / 1000)

  require @is_place_of(place, bytes, value, barred, ending.digits),
    ending.fits(),
    ending.digits >= 3

  claim set.digits == ending.digits and set.is_near(value, ending.number / 1000)
  claim if @crowd_of(place) is some(crowd) { crowd.is_for(value, barred, ending.digits) }
}

proof fn place_has_set(place: Place, bytes: [u8], set: EndingSet, value: [u8]) {
  require place.shape == 4 * set.count + Int(set.form), bytes.size <= Size.max_items()
  require set.is_in(value),
    appears_at(bytes, set.body, place.start),
    set.body_size() <= set.body.size
  claim whole_set(bytes, place, set.digits).is_in(value) and place.shape % 4 != 3

  other = whole_set(bytes, place, set.digits)
  sets.later_bytes_change_nothing(set, other)
}

spec fn piece_of(number: Int, shift: Int) -> Int { (number / 1000) >> max(shift, 0) }

spec fn starts_piece(set: EndingSet, shift: Int, piece: Int, first: Int) -> Bool {
  0 <= first <= set.count
    and every at in 0..set.count { (piece_of(set.item_at(at), shift) < piece) == (at < first) }
}

proof fn first_item_starts_piece(set: EndingSet, shift: Int, piece: Int, first: Int) {
  require set.form is :sparse, set.is_sound(), 0 <= first <= set.count, shift >= 0
  require every at in 0..first { piece_of(set.item_at(at), shift) < piece }
  require first == set.count or piece_of(set.item_at(first), shift) >= piece
  claim starts_piece(set, shift, piece, first)
}

proof fn piece_has_thousand(
  bytes: [u8],
  value: [u8],
  set: EndingSet,
  start: Int,
  shift: Int,
  thousand: Int,
  first: Int,
  end: Int,
) {
  spec size = sets.item_size(set.digits)

  require set.form is :sparse,
    set.digits > 3,
    set.is_in(value),
    appears_at(bytes, set.body, start),
    bytes.size <= Size.max_items()
  require shift >= 0,
    starts_piece(set, shift, thousand >> shift, first),
    starts_piece(set, shift, (thousand >> shift) + 1, end)
  require 0 <= start + first * size <= u32.max_value(), 0 <= start + end * size <= u32.max_value()

  claim piece_set(bytes, u32(start + first * size), u32(start + end * size), set.digits)
    .is_near(value, thousand)

  piece = piece_set(bytes, u32(start + first * size), u32(start + end * size), set.digits)

  sets.part_of_a_list(set, piece, first)
}
