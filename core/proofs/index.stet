// What it means for an index's shortcuts to agree with its table.

part of index

spec fn agree_with(
  popular: PopularStems,
  places: Places,
  table: StemTable,
  barred: Matcher,
) -> Bool {
  every slot in 0..popular.slot_count() {
    every stem: List<u8> {
      if popular.stem_in(slot).is_for(stem) {
        describes(popular.stem_in(slot), places, table.bytes, table.value_of(stem), barred)
      }
    }
  }
}

// Whether a slot says just what a stem's sets do.
spec fn describes(
  stem: PopularStem,
  places: Places,
  bytes: [u8],
  value: [u8],
  barred: Matcher,
) -> Bool {
  has_shorts_below(stem, value, max_digits + 1)
    and has_places_below(stem, places, bytes, value, barred, max_digits + 1)
    and is_full_below(value, barred, stem.full_below())
}

spec fn has_shorts_below(stem: PopularStem, value: [u8], end: Int) -> Bool {
  every digits in 0..max_short_digits + 1 {
    every number in 0..pow10(digits) {
      stem.has_short(digits, number) == (digits < end and sets.have(value, digits, number))
    }
  }
}

spec fn has_places_below(
  stem: PopularStem,
  places: Places,
  bytes: [u8],
  value: [u8],
  barred: Matcher,
  end: Int,
) -> Bool {
  every digits in max_short_digits + 1..max_digits + 1 {
    if digits < end {
      places.is_place_of(stem.place_for(digits), bytes, value, barred, digits)
    } else {
      stem.place_for(digits) == nowhere
    }
  }
}

pub spec fn is_full_below(value: [u8], barred: Matcher, end: Int) -> Bool {
  every number in 0..end { not is_open(value, barred, digit_count(number), number) }
}

proof fn skip_lengths(places: Places, bytes: [u8], value: [u8], barred: Matcher) {
  claim every digits in 0..max_digits + 1 {
    if sets.have_none(value, digits) { places.is_place_of(nowhere, bytes, value, barred, digits) }
  }
}

proof fn slots_keep_their_places(
  popular: PopularStems,
  earlier: Places,
  places: Places,
  table: StemTable,
  barred: Matcher,
) {
  require places.extends(earlier), agree_with(popular, earlier, table, barred)
  claim agree_with(popular, places, table, barred)
}

// Whether the filter has the token of every ending in a stem's sets.
spec fn passes(filter: Filter, signature: Signature, value: [u8]) -> Bool {
  every digits: DigitCount {
    every number: Number {
      if number < pow10(digits) and sets.have(value, digits, number) {
        filter.has(token_of(signature, digits, number / 1000))
      }
    }
  }
}

spec fn lets_through(filter: Filter, signature: Signature) -> Bool {
  every token: Token {
    if filters.place_of(token) == filters.place_of(signature.hash) { filter.has(token) }
  }
}

spec fn lists_sets(tokens: [Token], signature: Signature, value: [u8], end: Int) -> Bool {
  every digits: DigitCount {
    every number: Number {
      if digits < end and number < pow10(digits) and sets.have(value, digits, number) {
        tokens.has(token_of(signature, digits, number / 1000))
      }
    }
  }
}

spec fn lists_set(tokens: [Token], signature: Signature, set: EndingSet, end: Int) -> Bool {
  every number: Number {
    if number < end and set.contains(number) {
      tokens.has(token_of(signature, set.digits, number / 1000))
    }
  }
}

// If a candidate fits in a slot, any stem that its signature could be taken for has its sets.
spec fn is_candidate_in(candidate: Candidate, table: StemTable) -> Bool {
  not candidate.fits
    or (0 <= candidate.start <= candidate.end <= table.bytes.size
      and sets.are_sound(table.bytes[candidate.start..candidate.end])
      and every stem: List<u8> {
        if signatures.spells(candidate.signature.low, candidate.signature.high, stem) {
          table.value_of(stem) == table.bytes[candidate.start..candidate.end]
        }
      })
}

spec fn is_covered(found: Findings, signature: Signature, value: [u8]) -> Bool {
  lists_sets(found.tokens, signature, value, max_digits + 1)
    or any candidate in found.candidates { candidate.signature == signature }
}

// Whether each entry in a range is a candidate, or else has all its tokens.
spec fn covers(found: Findings, table: StemTable, start: Int, end: Int) -> Bool {
  (every candidate in found.candidates { is_candidate_in(candidate, table) })
    and every at in start..end {
      if table.has_entry(at) {
        is_covered(found, signature_for(table.stem_at(at)), table.value_at(at))
      }
    }
}

proof fn findings_only_grow(earlier: Findings, found: Findings) {
  require earlier.tokens.is_prefix_of(found.tokens),
    earlier.candidates.is_prefix_of(found.candidates)
  claim every token in earlier.tokens { found.tokens.has(token) }
  claim every candidate in earlier.candidates { found.candidates.has(candidate) }
}

proof fn finder_is_right(finder: Finder) {
  spec index = finder.index

  claim sets.are_sound(finder.sets())
  claim if finder.slot is some(slot) {
    slot < index.popular.slot_count()
      and describes(
        index.popular.stem_in(slot),
        index.places,
        index.table.bytes,
        finder.sets(),
        index.barred,
      )
  } else {
    passes(index.rare, finder.stem.signature, finder.sets())
  }

  finder.stem.signature_spells_it()
}
