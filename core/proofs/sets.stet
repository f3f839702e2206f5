// Lemmas about sets that share their bytes.

part of sets

pub proof fn later_bytes_change_nothing(set: EndingSet, other: EndingSet) {
  require set.digits == other.digits, set.form == other.form, set.count == other.count
  require set.is_sound(), set.body.is_prefix_of(other.body)
  claim other.is_sound() and every number: Int { other.contains(number) == set.contains(number) }

  size = item_sizes[set.digits]
  prove every at in 0..set.item_count() { other.item_at(at) == set.item_at(at) } by {
    unfold other.item_at(at)
    unfold set.item_at(at)
    prove (at + 1) * size <= set.body.size
    prove other.body[at * size..(at + 1) * size] == set.body[at * size..(at + 1) * size]
  }

  if set.form is :bitmap {
    end = size + set.count + bitmaps.summary_size(set.count)
    prove other.bits() == set.bits()
      and other.body[size + set.count..end] == set.body[size + set.count..end]
  }
}

pub proof fn part_of_a_list(set: EndingSet, piece: EndingSet, first: Int) {
  spec size = item_size(set.digits)

  require set.digits == piece.digits, set.form is :sparse, piece.form is :sparse, set.is_sound()
  require 0 <= first,
    first + piece.count <= set.count,
    set.body[first * size..].is_prefix_of(piece.body)

  claim piece.is_sound()
    and every at in 0..piece.count { piece.item_at(at) == set.item_at(first + at) }

  prove (first + piece.count) * size <= set.count * size
  prove every at in 0..piece.count { piece.item_at(at) == set.item_at(first + at) } by {
    unfold piece.item_at(at)
    unfold set.item_at(first + at)
    prove (first + at + 1) * size <= set.body.size
    prove piece.body[at * size..(at + 1) * size]
      == set.body[(first + at) * size..(first + at + 1) * size]
  }
}
