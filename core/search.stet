// Finds the free numbers that are closest to a wish, by jumping over each stretch of taken endings
// and each block of barred ones.

import ./barred { Matcher, State }
import ./endings { DigitCount, Ending, power_of_ten }
import ./folding { fold }
import ./sets { EndingSet }
import ./stems { StemTable }
import ./wishes { Wish }

type Search {
  wish: Wish,
  folded_stem: [u8],
  unavailable: read StemTable,
  barred: read Matcher,
  state_after_stem: State,
}

// Where the wish's endings of one length lie in a set. They start at an offset if the stem ends in
// letters that fold to digits: "Bill" and two digits is "b" and a number from 11100 to 11199.
type Window { digits: DigitCount, set: EndingSet, offset: Int }

// Calls visit with up to `count` free numbers, closest first. Of two that are equally close, the
// higher comes first. A wish with no number counts up from 1.
pub fn each_closest(
  wish: Wish,
  unavailable: StemTable,
  barred: Matcher,
  count: Size,
  visit: fn(Int),
) {
  if count == 0 or wish.highest < 0 { return }
  state_after_stem = barred.scan(wish.stem) else return
  folded_stem = fold(wish.stem)
  if folded_stem.is_empty() and wish.number is none { return }

  search = Search { wish, folded_stem, unavailable, barred, state_after_stem }
  target = wish.number else 1
  var upper = search.window(wish.digits_for(min(target, wish.highest)))
  var lower = copy upper
  var above = search.free_from(target, edit upper)
  var below: Int? = none
  if wish.number is not none {
    below = search.free_up_to(min(target - 1, wish.highest), edit lower)
  }

  for left in reverse 0..count {
    if above is some(high) and high - target <= (below.map(low => target - low) else high) {
      visit(high)
      if left > 0 { above = search.free_from(high + 1, edit upper) }
    } else {
      low = below else return
      visit(low)
      if left > 0 { below = search.free_up_to(low - 1, edit lower) }
    }
  }
}

// Returns the lowest free number that's at least `start`.
fn Search.free_from(self, start: Int, edit window: Window) -> Int? {
  from self

  var number = start
  while number <= @wish.highest {
    digits = @wish.digits_for(number)
    if digits != window.digits { window = @window(digits) }

    gap = window.set.gap_from(window.offset + number) - window.offset
    if gap >= power_of_ten(digits) {
      number = power_of_ten(digits)
    } else {
      block =
        @barred.block_around(@state_after_stem, Ending { digits, number: gap }) else return gap
      number = block.last + 1
    }
  }

  none
}

// Returns the highest free number that's at most `start`.
fn Search.free_up_to(self, start: Int, edit window: Window) -> Int? {
  from self

  var number = start
  while number >= 0 {
    digits = @wish.digits_for(number)
    if digits != window.digits { window = @window(digits) }

    gap = window.set.gap_up_to(window.offset + number) - window.offset
    if gap < @wish.lowest_with(digits) {
      number = @wish.lowest_with(digits) - 1
    } else {
      block =
        @barred.block_around(@state_after_stem, Ending { digits, number: gap }) else return gap
      number = block.first - 1
    }
  }

  none
}

fn Search.window(self, digits: DigitCount) -> Window {
  (stem, first) = endings.split(@folded_stem, added_zeros: digits)
  value = @unavailable.get(stem) else []
  Window { digits, set: sets.find(value, first.digits), offset: first.number }
}
