// Ties the parts' claims to a snapshot's.

part of names

proof fn name_is_split(snapshot: Snapshot, folded: [u8], ending: Ending) {
  spec stem = folded[..folded.size - ending.digits]
  spec matcher = snapshot.unavailable.barred

  require is_ending_of(folded, ending)

  claim ending.fits() and folded == stem + ending.text() and folded[stem.size..] == ending.text()
  claim has_folded(snapshot.unavailable.table, folded)
    == has_name(snapshot.unavailable.table, stem, ending.digits, ending.number)
  claim has_folded(snapshot.reserved.table, folded)
    == has_name(snapshot.reserved.table, stem, ending.digits, ending.number)
  claim if not matcher.meets(barred.start, folded) {
    not matcher.meets(barred.start, ending.text())
      and (ending.digits == endings.max_digits
        or matcher.after(barred.start, ending.text()) == matcher.after(barred.start, folded))
  }

  endings.a_name_is_its_parts(folded, ending)
  contents.one_ending_decides(snapshot.unavailable.table, folded, ending)
  contents.one_ending_decides(snapshot.reserved.table, folded, ending)
  if not matcher.meets(barred.start, folded) {
    matcher.last_part_meets_none(snapshot.rules.barred, folded, stem.size)
  }
}

proof fn any_name_is_read(snapshot: Snapshot, latin: [u8]) {
  spec matcher = snapshot.unavailable.barred
  spec written = visible_part(latin)

  claim matcher.flags(written) == has_barred(snapshot.rules.barred, written)
  claim if not matcher.meets(barred.start, fold_of(latin)) {
    not matcher.flags(written)
      and matcher.after(barred.start, fold_of(latin)) == matcher.state_of(written)
  }

  matcher.flags_what_is_barred(snapshot.rules.barred, written)
  if not matcher.meets(barred.start, fold_of(latin)) { matcher.folded_name_is_enough(latin) }
}

// What a plain name is before its written digits.
proof fn plain_stem_is_read(snapshot: Snapshot, name: [u8], plain: PlainName) {
  spec matcher = snapshot.unavailable.barred
  spec before = name[..name.size - plain.written.digits]

  require plain.is_read_from(name)

  claim is_ending_of(fold_of(before), plain.letters)
    and plain.letters.fits()
    and visible_part(before) == before
  claim fold_of(before) == plain.stem[..plain.stem_size] + plain.letters.text()
  claim if not plain.has_other_digits and not matcher.meets(barred.start, plain.letters.text()) {
    not matcher.flags(before)
      and matcher.after(barred.start, plain.letters.text()) == matcher.state_of(before)
  }

  folding.plain_name_folds_bytewise(before)
  prove fold_of(before) == folding.folded_bytes(name)[..before.size]
  name_is_split(snapshot, fold_of(before), plain.letters)
  prove fold_of(before)[..plain.stem_size] == plain.stem[..plain.stem_size]
  if not plain.has_other_digits and not matcher.meets(barred.start, plain.letters.text()) {
    barred.letters_are_not_barred(snapshot.rules.barred, before)
    matcher.flags_what_is_barred(snapshot.rules.barred, before)
    matcher.only_last_digits_count(before, plain.stem_size)
  }
}

proof fn plain_name_is_read(snapshot: Snapshot, name: [u8], plain: PlainName) {
  spec matcher = snapshot.unavailable.barred
  spec stem = plain.stem[..plain.stem_size]
  spec is_barred = has_barred(snapshot.rules.barred, name)

  require plain.is_read_from(name)

  claim fold_of(name).size > 0 and visible_part(name) == name and every byte in name { byte < 128 }
  claim plain.ending.fits() and plain.written.fits() and every byte in stem { byte != 0 }
  claim has_folded(snapshot.unavailable.table, fold_of(name))
    == has_name(snapshot.unavailable.table, stem, plain.ending.digits, plain.ending.number)
  claim has_folded(snapshot.reserved.table, fold_of(name))
    == has_name(snapshot.reserved.table, stem, plain.ending.digits, plain.ending.number)
  claim if matcher.meets(barred.start, plain.written.text()) { is_barred }
  claim if is_barred {
    plain.has_other_digits or matcher.meets(barred.start, plain.ending.text())
  }

  (before, digits) = (name[..name.size - plain.written.digits], plain.written.text())
  folding.plain_name_folds_bytewise(name)
  name_is_split(snapshot, fold_of(name), plain.ending)
  prove fold_of(name)[..plain.stem_size] == stem
  endings.a_name_is_its_parts(name, plain.written)
  plain_stem_is_read(snapshot, name, plain)
  folding.digits_fold_apart(before, digits)
  prove fold_of(name)[plain.stem_size..] == plain.letters.text() + digits
  matcher.texts_join(barred.start, plain.letters.text(), digits)
  matcher.flags_what_is_barred(snapshot.rules.barred, name)
  if not matcher.flags(before) { matcher.digits_add(before, digits) }
  if matcher.meets(barred.start, digits) {
    matcher.barred_digits_stay_barred(snapshot.rules.barred, before, digits)
  }
}
