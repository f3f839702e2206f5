// Lemmas for the search.

part of search

spec fn is_in_window(digits: Int, start: Int, k: Int) -> Bool {
  start % 1000 + k < 1000 and start + k < pow10(digits)
}

// With the letters before it, a window is still within one thousand and one length.
proof fn window_folds(goal: Goal, digits: Int, start: Int) {
  spec offset = goal.offset_for(digits)

  require goal.letters.fits(),
    digits >= 1,
    goal.letters.digits + digits <= max_digits,
    0 <= start < pow10(digits)

  claim offset == goal.letters.number * pow10(digits)
    and offset + pow10(digits) <= pow10(goal.letters.digits + digits)
  claim goal.stem_for(digits) == goal.stem and goal.kept(digits) == goal.letters.digits
  claim every k in 0..window_size {
    if is_in_window(digits, start, k) { (offset + start) % 1000 + k < 1000 }
  }

  pow10_of_sum(goal.letters.digits, digits)
}

// If the letters aren't barred, they and some digits are barred just when those digits would be
// after the wish's stem.
proof fn letters_bar_alike(search: Search, digits: Int) {
  spec goal = search.goal()

  require search.scanned is none, digits >= 1, goal.letters.digits + digits <= max_digits

  claim every number in 0..pow10(digits) {
    goal.is_barred(digits, number) == goal.barred.meets(
      barred.start,
      digits_of(goal.offset_for(digits) + number, goal.letters.digits + digits),
    )
  } by {
    endings.digits_join(goal.letters.number, goal.letters.digits, number, digits)
    goal.barred.texts_join(barred.start, goal.letters.text(), digits_of(number, digits))
  }

  window_folds(goal, digits, 0)
}

spec fn are_gone(goal: Goal, first: Int, end: Int) -> Bool {
  every number in first..end { not goal.is_free(number) }
}

// Whether a side's entry is at least this far from the target, with no free number on the way.
// `sign` is 1 above the target, and -1 below it.
spec fn resumes(goal: Goal, entry: Int, target: Int, sign: Int, distance: Int) -> Bool {
  entry >> 1 >= distance
    and if sign > 0 {
      are_gone(goal, target + distance, target + (entry >> 1))
    } else {
      are_gone(goal, target - (entry >> 1) + 1, target - distance + 1)
    }
}

// An even entry is a free number, and the next entry resumes just past it.
spec fn goes_on(goal: Goal, entry: Int, next: Int, target: Int, sign: Int) -> Bool {
  entry & 1 == 1
    or (goal.is_free(if sign > 0 { target + (entry >> 1) } else { target - (entry >> 1) })
      and resumes(goal, next, target, sign, (entry >> 1) + 1))
}

spec fn is_side(goal: Goal, side: Side, target: Int, sign: Int) -> Bool {
  side[side_size - 1] & 1 == 1
    and every k in 0..side_size - 1 { goes_on(goal, side[k], side[k + 1], target, sign) }
}

// Whether a side's first entries are a window's set bits in turn, and then its end.
spec fn lists_bits(side: Side, count: Int, free: u64, distance: Int, width: Int) -> Bool {
  every k in 0..min(count, side_size) {
    step = (side[k] >> 1) - distance
    passed = if k == 0 { -1 } else { (side[k - 1] >> 1) - distance }
    0 <= step <= width
      and (side[k] & 1 == 1) == (step == width or k == side_size - 1)
      and (step == width or has_bit(free, step))
      and (step > passed or passed == width)
      and every at in passed + 1..step { not has_bit(free, at) }
  }
}

proof fn window_is_side(
  goal: Goal,
  side: Side,
  free: u64,
  target: Int,
  sign: Int,
  distance: Int,
  width: Int,
) {
  require lists_bits(side, side_size, free, distance, width)
  require every k in 0..width {
    has_bit(free, k)
      == goal.is_free(if sign > 0 { target + distance + k } else { target - distance - k })
  }

  claim is_side(goal, side, target, sign) and resumes(goal, side[0], target, sign, distance)

  prove every number in target + distance..target + distance + width {
    sign <= 0 or goal.is_free(number) == has_bit(free, number - target - distance)
  }

  prove every number in target - distance - width + 1..target - distance + 1 {
    sign > 0 or goal.is_free(number) == has_bit(free, target - distance - number)
  }
}

// The wish's number for a crowd's item.
spec fn number_at(crowd: Crowd, offset: Int, at: Int) -> Int {
  ((crowd.items.get(at) else 0) >> 1) - offset
}

spec fn is_position_of(crowd: Crowd, position: Int, number: Int) -> Bool {
  0 < position < crowd.items.size
    and crowd.items[position - 1] >> 1 < number
    and (crowd.items[position] == 2 * number or crowd.items[position] >> 1 > number)
    and not crowd.ends_wide_gap_at(position)
}

// Among the wish's numbers of one length, an even item is free. None is free between an item and
// the one before it, unless those are the edges of a wide gap.
spec fn has_neighbors(crowd: Crowd, goal: Goal, digits: Int, at: Int) -> Bool {
  (offset, lowest) = (goal.offset_for(digits), goal.lowest_with(digits))
  (before, number) = (number_at(crowd, offset, at - 1), number_at(crowd, offset, at))
  0 <= at < crowd.items.size
    and (crowd.items[at] & 1 == 1 or not lowest <= number < pow10(digits) or goal.is_free(number))
    and (at == 0
      or crowd.ends_wide_gap_at(at)
      or are_gone(goal, max(before + 1, lowest), min(number, pow10(digits))))
}

spec fn lists_free(crowd: Crowd, goal: Goal, digits: Int) -> Bool {
  every at in 0..crowd.items.size { has_neighbors(crowd, goal, digits, at) }
}

proof fn crowd_lists_free(search: Search, crowd: Crowd, digits: Int) {
  spec goal = search.goal()
  spec value = goal.table.value_of(goal.stem)

  require search.scanned is none, goal.allows(digits), goal.letters.digits + digits <= max_digits
  require crowd.is_for(value, goal.barred, goal.letters.digits + digits)

  claim lists_free(crowd, goal, digits)

  window_folds(goal, digits, 0)
  letters_bar_alike(search, digits)
  goal.one_length(digits)
  prove every number in goal.lowest_with(digits)..pow10(digits) {
    goal.is_free(number)
      == is_open(value, goal.barred, goal.letters.digits + digits, goal.offset_for(digits) + number)
  }
}

proof fn highest_is_a_number(goal: Goal) { claim goal.wish.highest < pow10(max_digits) }

// Whether these are all the wanted numbers that are closer than each side's distance, and they all
// come before whatever is at those distances.
spec fn are_within(goal: Goal, numbers: [Int], up: Int, down: Int) -> Bool {
  target = goal.wish.number else 1
  up >= 0
    and down >= max(target - goal.wish.highest, 1)
    and (every number in numbers { goal.wish.rank_of(number) < min(2 * up, 2 * down + 1) })
    and every number: Int {
      if goal.is_wanted(number) and target - down < number < target + up { numbers.has(number) }
    }
}

proof fn closest_is_next(
  goal: Goal,
  numbers: [Int],
  up: Int,
  down: Int,
  next_up: Int,
  next_down: Int,
) {
  spec target = goal.wish.number else 1
  spec next = if up <= down { target + up } else { target - down }

  require goal.lead(numbers), are_within(goal, numbers, up, down), goal.is_wanted(next)
  require if up <= down {
    next_down == down and next_up > up and are_gone(goal, next + 1, target + next_up)
  } else {
    next_up == up and next_down > down and are_gone(goal, target - next_down + 1, next)
  }

  claim goal.lead(numbers + [next]) and are_within(goal, numbers + [next], next_up, next_down)
}
