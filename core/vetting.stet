// Decides whether a name gets any suggestions, whether or not the snapshot is open, and with or
// without shortening. It gets none if it's blank or misleading, or if its stem has a barred number,
// since no ending could mend those.

import ./barred { Matcher, State }
import ./controls { has_control, is_misleading }
import ./endings { Ending, is_ending_of }
import ./folding { fold, fold_of, latin_of, visible_part }
import ./trimming { trim }
import ./wishes { Wish }

// A wish that gets suggestions, with what was worked out on the way.
pub type VettedWish {
  pub readonly wish: Wish,
  // What the wish's stem folds to, and the digits that this ends in.
  pub readonly folded: List<u8>,
  pub readonly letters: Ending,
  // The matcher's state after the wish's stem, if `letters` alone may not tell it.
  pub readonly scanned: State?,
}
  claim @folded == fold_of(latin_of(@wish.stem)) and is_ending_of(@folded, @letters)

pub spec fn gets_suggestions(wish: Wish, matcher: Matcher) -> Bool {
  latin = latin_of(wish.stem)
  (fold_of(latin).size > 0 or wish.number is not none)
    and not has_control(wish.stem)
    and not matcher.flags(visible_part(latin))
}

// Whether this matcher vetted it.
pub spec fn VettedWish.is_for(self, matcher: Matcher) -> Bool {
  gets_suggestions(@wish, matcher)
    and if @scanned is some(state) {
      state == matcher.state_of(visible_part(latin_of(@wish.stem)))
    } else {
      not matcher.meets(barred.start, @folded) and @letters.digits < endings.max_digits
    }
}

pub inline fn vet(name: Str, max_length: Size, matcher: Matcher) -> VettedWish? {
  from name

  vet_wish(Wish(trim(name), max_length), matcher)
}

pub inline fn vet_wish(wish: Wish, matcher: Matcher) -> VettedWish? {
  from wish
  claim if result is some(vetted) {
    vetted.wish == wish and vetted.is_for(matcher)
  } else {
    not gets_suggestions(wish, matcher)
  }

  folded = fold(wish.stem)
  if (folded.is_empty() and wish.number is none) or is_misleading(wish.stem) { return none }

  // Scanning reads the typed stem again, so it's left out where the folded one is enough. If the
  // letters are as long as an ending can be, there may be more digits before them.
  (_, letters) = endings.split(folded)
  proof if not matcher.meets(barred.start, folded) {
    matcher.folded_name_is_enough(latin_of(wish.stem))
  }

  var scanned: State? = none
  if matcher.finds_in(folded) or letters.digits == endings.max_digits {
    scanned = try matcher.scan(wish.stem)
  }

  VettedWish { wish, folded, letters, scanned }
}
