// Lemmas for the search.

part of search

spec fn is_in_window(digits: Int, start: Int, k: Int) -> Bool {
  start % 1000 + k < 1000 and start + k < pow10(digits)
}

// With the letters before it, a window is still within one thousand and one length.
proof fn window_folds(goal: Goal, digits: Int, start: Int) {
  spec offset = goal.offset_for(digits)

  require goal.letters.fits(),
    digits >= 1,
    goal.letters.digits + digits <= max_digits,
    0 <= start < pow10(digits)

  claim offset == goal.letters.number * pow10(digits)
    and offset + pow10(digits) <= pow10(goal.letters.digits + digits)
  claim goal.stem_for(digits) == goal.stem and goal.kept(digits) == goal.letters.digits
  claim every k in 0..window_size {
    if is_in_window(digits, start, k) { (offset + start) % 1000 + k < 1000 }
  }

  unfold goal.offset_for(digits)
  pow10_of_sum(goal.letters.digits, digits)
  if digits >= 3 {
    pow10_of_sum(digits - 3, 3)
    prove offset == 1000 * (goal.letters.number * pow10(digits - 3))
  } else {
    cases digits
  }
}

// If the letters aren't barred, they and some digits are barred just when those digits would be
// after the wish's stem.
proof fn letters_bar_alike(search: Search, digits: Int) {
  spec goal = search.goal()

  require search.scanned is none, digits >= 1, goal.letters.digits + digits <= max_digits

  claim every number in 0..pow10(digits) {
    goal.is_barred(digits, number) == goal.barred.meets(
      barred.start,
      digits_of(goal.offset_for(digits) + number, goal.letters.digits + digits),
    )
  } by {
    endings.digits_join(goal.letters.number, goal.letters.digits, number, digits)
    goal.barred.texts_join(barred.start, goal.letters.text(), digits_of(number, digits))
  }

  window_folds(goal, digits, 0)
}
