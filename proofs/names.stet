// Ties the parts' claims to a snapshot's.

part of names

proof fn name_is_split(snapshot: Snapshot, folded: [u8], ending: Ending) {
  spec stem = folded[..folded.size - ending.digits]
  spec matcher = snapshot.unavailable.barred

  require is_ending_of(folded, ending)

  claim ending.fits() and folded == stem + ending.text() and folded[stem.size..] == ending.text()
  claim has_folded(snapshot.unavailable.table, folded)
    == has_name(snapshot.unavailable.table, stem, ending.digits, ending.number)
  claim has_folded(snapshot.reserved.table, folded)
    == has_name(snapshot.reserved.table, stem, ending.digits, ending.number)
  claim if not matcher.meets(barred.start, folded) {
    not matcher.meets(barred.start, ending.text())
      and (ending.digits == endings.max_digits
        or matcher.after(barred.start, ending.text()) == matcher.after(barred.start, folded))
  }

  endings.a_name_is_its_parts(folded, ending)
  if not matcher.meets(barred.start, folded) {
    matcher.last_part_meets_none(snapshot.rules.barred, folded, stem.size)
  }
}

proof fn any_name_is_read(snapshot: Snapshot, latin: [u8]) {
  spec matcher = snapshot.unavailable.barred
  spec written = visible_part(latin)

  claim matcher.flags(written) == has_barred(snapshot.rules.barred, written)
  claim if not matcher.meets(barred.start, fold_of(latin)) {
    not matcher.flags(written)
      and matcher.after(barred.start, fold_of(latin)) == matcher.state_of(written)
  }

  matcher.flags_what_is_barred(snapshot.rules.barred, written)
  if not matcher.meets(barred.start, fold_of(latin)) { matcher.folded_name_is_enough(latin) }
}

// What a plain name is before its written digits.
proof fn plain_stem_is_read(snapshot: Snapshot, name: [u8], plain: PlainName) {
  spec matcher = snapshot.unavailable.barred
  spec before = name[..name.size - plain.written.digits]

  require plain.is_read_from(name)

  claim is_ending_of(fold_of(before), plain.letters)
    and plain.letters.fits()
    and visible_part(before) == before
  claim fold_of(before) == plain.stem[..plain.stem_size] + plain.letters.text()
  claim if not plain.has_other_digits and not matcher.meets(barred.start, plain.letters.text()) {
    not matcher.flags(before)
      and matcher.after(barred.start, plain.letters.text()) == matcher.state_of(before)
  }

  folding.plain_name_folds_bytewise(before)
  name_is_split(snapshot, fold_of(before), plain.letters)
  if not plain.has_other_digits and not matcher.meets(barred.start, plain.letters.text()) {
    barred.letters_are_not_barred(snapshot.rules.barred, before)
    matcher.flags_what_is_barred(snapshot.rules.barred, before)
    matcher.only_last_digits_count(before, plain.stem_size)
  }
}

proof fn plain_name_is_read(snapshot: Snapshot, name: [u8], plain: PlainName) {
  spec matcher = snapshot.unavailable.barred
  spec stem = plain.stem[..plain.stem_size]
  spec is_barred = has_barred(snapshot.rules.barred, name)

  require plain.is_read_from(name)

  claim fold_of(name).size > 0 and visible_part(name) == name and every byte in name { byte < 128 }
  claim plain.ending.fits() and plain.written.fits() and every byte in stem { byte != 0 }
  claim has_folded(snapshot.unavailable.table, fold_of(name))
    == has_name(snapshot.unavailable.table, stem, plain.ending.digits, plain.ending.number)
  claim has_folded(snapshot.reserved.table, fold_of(name))
    == has_name(snapshot.reserved.table, stem, plain.ending.digits, plain.ending.number)
  claim if matcher.meets(barred.start, plain.written.text()) { is_barred }
  claim if is_barred {
    plain.has_other_digits or matcher.meets(barred.start, plain.ending.text())
  }

  (before, digits) = (name[..name.size - plain.written.digits], plain.written.text())
  folding.plain_name_folds_bytewise(name)
  name_is_split(snapshot, fold_of(name), plain.ending)
  prove fold_of(name)[..plain.stem_size] == stem
  endings.a_name_is_its_parts(name, plain.written)
  plain_stem_is_read(snapshot, name, plain)
  folding.digits_fold_apart(before, digits)
  matcher.texts_join(barred.start, plain.letters.text(), digits)
  matcher.flags_what_is_barred(snapshot.rules.barred, name)
  if not matcher.flags(before) { matcher.digits_add(before, digits) }
  if matcher.meets(barred.start, digits) {
    matcher.barred_digits_stay_barred(snapshot.rules.barred, before, digits)
  }
}

// Whether a search's goal has been worked out right from its wish, which isn't blank,
// misleading or barred.
spec fn is_goal_in(snapshot: Snapshot, goal: Goal) -> Bool {
  latin = latin_of(goal.wish.stem)
  goal.table == snapshot.unavailable.table
    and goal.barred == snapshot.unavailable.barred
    and fold_of(latin) == goal.stem + goal.letters.text()
    and is_ending_of(fold_of(latin), goal.letters)
    and vetting.gets_suggestions(goal.wish, goal.barred)
    and goal.state == goal.barred.state_of(visible_part(latin))
}

proof fn goal_is_the_rules(snapshot: Snapshot, goal: Goal) {
  spec wish = goal.wish

  require is_goal_in(snapshot, goal), wish.has_limit(snapshot.rules.max_length)

  claim wish.number is not none or snapshot.verdict_for(wish.stem) != :blank
  claim wish.number is not none
    or (snapshot.verdict_for(wish.stem) == :free)
      != has_name(goal.table, goal.stem, goal.letters.digits, goal.letters.number)
  claim every number: Int { snapshot.can_offer(wish, number) == goal.is_wanted(number) } by {
    if number >= 0 {
      wish.fits_up_to_highest(snapshot.rules.max_length, number)
      if number <= wish.highest { number_is_free_alike(snapshot, goal, number) }
    }
  }
}

proof fn number_is_free_alike(snapshot: Snapshot, goal: Goal, number: Int) {
  require is_goal_in(snapshot, goal), 0 <= number <= goal.wish.highest
  claim goal.is_free(number) == (snapshot.verdict_for(goal.wish.name_with(number)) == :free)

  (latin, width) = (latin_of(goal.wish.stem), goal.wish.width_of(number))
  digits = digits_of(number, width)
  goal.width_is_allowed(number)
  controls.digits_add_no_control(goal.wish.stem, digits)
  folding.digits_latinize_apart(goal.wish.stem, digits)
  folding.digits_fold_apart(latin, digits)
  endings.a_name_is_its_parts(fold_of(latin), goal.letters)
  goal.whole_name_decides(width, number)
  goal.barred.digits_add(visible_part(latin), digits)
  goal.barred.flags_what_is_barred(snapshot.rules.barred, visible_part(latin) + digits)
}

proof fn refused_wish_has_no_suggestions(snapshot: Snapshot, wish: Wish, count: Int) {
  spec written = visible_part(latin_of(wish.stem))

  require not vetting.gets_suggestions(wish, snapshot.unavailable.barred), count >= 0

  claim snapshot.are_suggestions([], wish, count)

  snapshot.unavailable.barred.flags_what_is_barred(snapshot.rules.barred, written)
  if has_control(wish.stem) {
    misleading_stem_has_no_suggestions(snapshot, wish, count)
  } else if has_barred(snapshot.rules.barred, written) {
    barred_stem_has_no_suggestions(snapshot, wish, count)
  }
}

proof fn barred_stem_has_no_suggestions(snapshot: Snapshot, wish: Wish, count: Int) {
  spec latin = latin_of(wish.stem)

  require has_barred(snapshot.rules.barred, visible_part(latin)), count >= 0

  claim snapshot.are_suggestions([], wish, count)

  prove every number: Int { not snapshot.can_offer(wish, number) } by {
    digits = digits_of(number, wish.width_of(number))
    folding.digits_latinize_apart(wish.stem, digits)
    folding.digits_fold_apart(latin, digits)
    barred.barred_start_bars(snapshot.rules.barred, visible_part(latin), digits)
  }

  prove snapshot.are_closest([], wish, count)
}

proof fn misleading_stem_has_no_suggestions(snapshot: Snapshot, wish: Wish, count: Int) {
  require has_control(wish.stem), count >= 0
  claim snapshot.are_suggestions([], wish, count)

  prove every number: Int { not snapshot.can_offer(wish, number) } by {
    // Every name that could be offered still has the stem's control.
    controls.digits_add_no_control(wish.stem, digits_of(number, wish.width_of(number)))
  }

  prove snapshot.are_closest([], wish, count)
}

proof fn misleading_name_has_no_suggestions(
  snapshot: Snapshot,
  name: Str,
  names: [Text],
  count: Int,
) {
  spec wish = Wish(name, snapshot.rules.max_length)

  require has_control(name), snapshot.are_suggestions(names, wish, count)

  claim names.is_empty()

  controls.digits_add_no_control(wish.stem, name.bytes[wish.stem.size..])
  prove every number: Int { not snapshot.can_offer(wish, number) } by {
    controls.digits_add_no_control(wish.stem, digits_of(number, wish.width_of(number)))
  }
}

proof fn suggestions_are_free(snapshot: Snapshot, names: [Text], wish: Wish, count: Int) {
  require snapshot.are_suggestions(names, wish, count)
  claim every name in names { snapshot.is_free(name) }
}

proof fn suggestions_are_apart(snapshot: Snapshot, names: [Text], wish: Wish, count: Int) {
  require snapshot.are_suggestions(names, wish, count), count >= 0
  claim names.size <= count and every at in 0..names.size {
    every earlier in 0..at { names[earlier] != names[at] }
  }

  prove every number: Int {
    name = wish.name_with(number)
    if snapshot.can_offer(wish, number) {
      name.size > wish.stem.size and value_of_digits(name[wish.stem.size..], 10) == number
    }
  } by {
    if number >= 0 { wish.name_tells_number(number) }
  }
}
