// What must never happen to a player. These are claimed of the public calls, and not in terms of
// promises.stet, so that a slip in how that words the rules would show up here.

part of names

// I'm never offered a name that a check would refuse, or one that's over the length limit.
pub proof fn suggestions_can_be_had(snapshot: Snapshot, name: Str, count: Size) {
  claim if snapshot.suggest(name, count) returns names {
    every suggestion in names {
      suggestion.char_count() <= snapshot.rules.max_length
        and if snapshot.check(suggestion) returns verdict { verdict == :free }
    }
  }

  if snapshot.suggest(name, count) returns names {
    suggestions_are_free(snapshot, names, Wish(trim(name), snapshot.rules.max_length), count)
  }
}

// I'm never offered the same name twice, or more names than I asked for.
pub proof fn suggestions_differ(snapshot: Snapshot, name: Str, count: Size) {
  spec names = snapshot.suggest(name, count)

  claim names.size <= count and every at in 0..names.size {
    every earlier in 0..at { names[earlier] != names[at] }
  }

  suggestions_are_apart(snapshot, names, Wish(trim(name), snapshot.rules.max_length), count)
}

// Shortening never costs me a suggestion, or offers me one that's refused, too long or repeated.
pub proof fn shortening_does_no_harm(snapshot: Snapshot, name: Str, count: Size) {
  spec names = snapshot.suggest_with_shortening(name, count)

  claim if snapshot.suggest_with_shortening(name, count) returns longer
      and snapshot.suggest(name, count) returns plain {
    plain.is_prefix_of(longer)
  }

  claim every suggestion in names {
    suggestion.char_count() <= snapshot.rules.max_length
      and if snapshot.check(suggestion) returns verdict { verdict == :free }
  }

  claim every at in 0..names.size {
    every earlier in 0..at { names[earlier] != names[at] }
  }

  suggestions_differ(snapshot, name, count)
}

// If a name is taken or reserved, then nothing that folds as it does is free.
pub proof fn lookalikes_are_not_free(snapshot: Snapshot, name: Str, lookalike: Str) {
  require fold_of(latin_of(lookalike)) == fold_of(latin_of(name))
  claim if snapshot.check(name) returns verdict and snapshot.check(lookalike) returns other {
    verdict is not :taken | :reserved or other != :free
  }
}

// A free name in ASCII never shows a barred number. Other names are checked once they're in ASCII.
pub proof fn free_names_show_no_barred_number(
  snapshot: Snapshot,
  name: Str,
  number: BarredNumber,
  at: Size,
) {
  require name.is_ascii(), snapshot.rules.barred.has(number)
  claim if snapshot.check(name) == :free { not appears_at(name, signed_decimal(number), at) }

  if appears_at(name, signed_decimal(number), at) {
    barred.shown_number_bars(snapshot.rules.barred, name, number, at)
  }
}

// A name with a control character, a line break or one of Unicode's twelve direction controls is
// never called free and never offered, by any call. It has no suggestions of its own either.
pub proof fn misleading_names_are_refused(
  snapshot: Snapshot,
  open: OpenSnapshot,
  name: Str,
  at: Size,
  wanted: Str,
  count: Size,
) {
  require at < name.size
  require name[at] is 0x00..=0x1f | 0x7f
    or name.bytes[at..] is [0xc2, 0x80..=0x9f, ..]  // U+0080 to U+009F
    or name.contains("\u{2028}")
    or name.contains("\u{2029}")
    or name.contains("\u{61c}")
    or name.contains("\u{200e}")
    or name.contains("\u{200f}")
    or name.contains("\u{202a}")
    or name.contains("\u{202b}")
    or name.contains("\u{202c}")
    or name.contains("\u{202d}")
    or name.contains("\u{202e}")
    or name.contains("\u{2066}")
    or name.contains("\u{2067}")
    or name.contains("\u{2068}")
    or name.contains("\u{2069}")
  claim if snapshot.check(name) returns verdict { verdict != :free }
  claim if open.check(name) returns verdict { verdict != :free }
  claim if snapshot.suggest(wanted, count) returns names { not names.has(name) }
  claim if open.suggest(wanted, count) returns names { not names.has(name) }
  claim if snapshot.suggest_with_shortening(wanted, count) returns names { not names.has(name) }
  claim if open.suggest_with_shortening(wanted, count) returns names { not names.has(name) }
  claim if snapshot.suggest(name, count) returns names { names.is_empty() }

  prove has_control(name)

  if snapshot.suggest(wanted, count) returns names {
    suggestions_are_free(snapshot, names, Wish(trim(wanted), snapshot.rules.max_length), count)
  }

  if snapshot.suggest(name, count) returns names {
    misleading_name_has_no_suggestions(snapshot, name, names, count)
  }
}
