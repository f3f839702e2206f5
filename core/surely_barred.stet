// The barred numbers that letters can't spell, which are those with a digit over 1.
//
// A table has folded names, which don't say whether a 0 or a 1 was typed as a digit. With 11
// barred, "Fox11" is barred but its lookalike "Foxll" isn't. So whatever packs a table or takes its
// fingerprint goes by these alone. What's typed is checked by a `Matcher` of all the barred
// numbers.

import ./barred { Matcher, start }
import ./endings { DigitCount, Ending }
import ./runs { Run }

pub type SurelyBarred { matcher: Matcher }

pub fn SurelyBarred.new(barred_numbers: [Int]) -> SurelyBarred {
  numbers = barred_numbers.filter(number => "{number}".bytes.any(digit => digit > '1'))
  SurelyBarred { matcher: Matcher(numbers) }
}

// Whether a name with this folded ending is barred, however it was typed.
pub inline fn SurelyBarred.bars(self, ending: Ending) -> Bool { @matcher.bars(ending) }

// If an ending is barred, returns all those of its length that are barred by the same first digits.
pub inline fn SurelyBarred.block_around(self, ending: Ending) -> Run? {
  @matcher.block_around(start, ending)
}

// Stretches a run over the next one, which mustn't start before it, if every ending between them is
// barred. Returns whether it did.
//
// Nobody can take the endings in such a gap, so a stem that's otherwise full would be riddled with
// them, and a search would stop at each. Building and repacking both close gaps here, since they
// have to write the same bytes.
pub inline fn SurelyBarred.close_gap(self, digits: DigitCount, edit run: Run, next: Run) -> Bool {
  if not @matcher.bars_all(digits, Run { first: run.last + 1, last: next.first - 1 }) {
    return false
  }

  run.last = max(run.last, next.last)
  true
}
