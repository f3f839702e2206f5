// Lemmas about sets that share their bytes.

part of sets

pub proof fn later_bytes_change_nothing(set: EndingSet, other: EndingSet) {
  require set.digits == other.digits, set.form == other.form, set.count == other.count
  require set.is_sound(), set.body.is_prefix_of(other.body)
  claim other.is_sound() and every number: Int { other.contains(number) == set.contains(number) }

  prove every at in 0..set.item_count() { other.item_at(at) == set.item_at(at) }
}

pub proof fn part_of_a_list(set: EndingSet, piece: EndingSet, first: Int) {
  spec size = item_size(set.digits)

  require set.digits == piece.digits, set.form is :sparse, piece.form is :sparse, set.is_sound()
  require 0 <= first,
    first + piece.count <= set.count,
    set.body[first * size..].is_prefix_of(piece.body)

  claim piece.is_sound()
    and every at in 0..piece.count { piece.item_at(at) == set.item_at(first + at) }

  prove every at in 0..piece.count { piece.item_at(at) == set.item_at(first + at) }
}
