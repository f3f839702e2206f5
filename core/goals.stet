// Says what a search has to find, for its claims. None of this is compiled.

import ./barred { Matcher }
import ./contents { has_folded, has_name }
import ./endings { Ending, digits_of, is_ending_of, max_digits }
import ./stems { StemTable }
import ./wishes { Wish }

pub spec data Goal {
  wish: Wish,
  // The wish's stem folds to this stem and then these digits.
  stem: List<u8>,
  letters: Ending,
  table: StemTable,
  barred: Matcher,
  // The matcher's state after the wish's stem.
  state: Int,
}

// How many of the letters' digits are in the ending, once this many more follow them.
pub spec fn Goal.kept(self, digits: Int) -> Int { (max_digits - digits).clamp(0, @letters.digits) }

pub spec fn Goal.stem_for(self, digits: Int) -> [u8] {
  @stem + @letters.text()[..@letters.digits - @kept(digits)]
}

pub spec fn Goal.offset_for(self, digits: Int) -> Int {
  opaque

  claim result >= 0

  @letters.number % pow10(@kept(digits)) * pow10(digits)
}

pub spec fn Goal.is_taken(self, digits: Int, number: Int) -> Bool {
  has_name(@table, @stem_for(digits), @kept(digits) + digits, @offset_for(digits) + number)
}

pub spec fn Goal.is_barred(self, digits: Int, number: Int) -> Bool {
  @barred.meets(@state, digits_of(number, digits))
}

pub spec fn Goal.is_free(self, number: Int) -> Bool {
  opaque

  claim if result { 0 <= number <= @wish.highest }

  digits = @wish.width_of(number)
  0 <= number <= @wish.highest and not @is_taken(digits, number) and not @is_barred(digits, number)
}

// A wish with no number counts up from 1.
pub spec fn Goal.is_wanted(self, number: Int) -> Bool {
  @is_free(number) and (@wish.number is not none or number >= 1)
}

// Whether these are the first of the wanted numbers, in order.
pub spec fn Goal.lead(self, numbers: [Int]) -> Bool {
  (every at in 0..numbers.size {
    @is_wanted(numbers[at])
      and every earlier in 0..at { @wish.rank_of(numbers[earlier]) < @wish.rank_of(numbers[at]) }
  })
    and every number: Int {
      if @is_wanted(number) and not numbers.has(number) {
        every listed in numbers { @wish.rank_of(listed) < @wish.rank_of(number) }
      }
    }
}

// Whether they're also as many as were asked for, or else all that there are.
pub spec fn Goal.are_closest(self, numbers: [Int], count: Int) -> Bool {
  @lead(numbers)
    and numbers.size <= count
    and (numbers.size == count or every number: Int {
      if @is_wanted(number) { numbers.has(number) }
    })
}

// Whether the names are those for the numbers.
pub spec fn Goal.spells(self, names: [Text], numbers: [Int]) -> Bool {
  names.size == numbers.size
    and every at in 0..numbers.size { names[at] == @wish.name_with(numbers[at]) }
}

// Whether this many digits fit in the length limit, and aren't fewer than the padding.
pub spec fn Goal.allows(self, digits: Int) -> Bool {
  @wish.min_digits <= digits <= max_digits and pow10(digits) <= @wish.highest + 1
}

pub spec fn Goal.lowest_with(self, digits: Int) -> Int {
  if digits > @wish.min_digits { pow10(digits - 1) } else { 0 }
}

pub proof fn Goal.width_is_allowed(self, number: Int) {
  spec digits = @wish.width_of(number)

  require 0 <= number <= @wish.highest

  claim @allows(digits) and @lowest_with(digits) <= number < pow10(digits)
}

// The numbers of one length are free if they're neither taken nor barred at that length.
pub proof fn Goal.one_length(self, digits: Int) {
  require @allows(digits)
  claim every number in @lowest_with(digits)..pow10(digits) {
    @wish.width_of(number) == digits
      and @is_free(number) == (not @is_taken(digits, number) and not @is_barred(digits, number))
  } by {
    endings.count_is_at_most(number, digits)
    if digits > 1 { endings.count_is_at_most(number, digits - 1) }
  }
}

// An ending is taken just when the table has the whole folded name.
pub proof fn Goal.whole_name_decides(self, digits: Int, number: Int) {
  spec folded = @stem + @letters.text()

  require is_ending_of(folded, @letters),
    @letters.fits(),
    1 <= digits <= max_digits,
    0 <= number < pow10(digits)

  claim @is_taken(digits, number) == has_folded(@table, folded + digits_of(number, digits))

  (kept, whole) = (@kept(digits), folded + digits_of(number, digits))
  (low, count) = (@letters.number % pow10(kept), @kept(digits) + digits)
  endings.digits_cut(@letters.number, @letters.digits, kept)
  endings.digits_join(low, kept, number, digits)
  pow10_of_sum(kept, digits)
  pow10_grows(count, max_digits)
  ending = Ending { digits: count, number: @offset_for(digits) + number }
  endings.digits_have_their_value(ending.number, count)
  prove whole[whole.size - count..] == ending.text()
    and whole[..whole.size - count] == @stem_for(digits)
  prove is_ending_of(whole, ending)
}
