// Finds the free numbers that are closest to a wish. It reads the taken and the barred endings a
// window of bits at a time, and jumps over each stretch of taken ones and each block of barred
// ones.

import hint

import ./barred { Matcher, State }
import ./endings { DigitCount, Ending, max_digits, power_of_ten }
import ./index { Finder }
import ./runs { Run }
import ./sets { EndingSet, window_size }
import ./wishes { Wish }
import ./words { low_bits }

pub data Search {
  wish: Wish,
  // The wish's stem folds to the finder's stem and then these digits. So "Bill" and two more digits
  // is "b" and a number from 11100 to 11199.
  finder: Finder,
  letters: Ending,
  barred: read Matcher,
  state_after_stem: State,
}

// The free numbers on one side of the target. The lowest bit is for the given distance, and the
// rest lead away from the target. The highest that's set only marks where the next window starts.
type Side { distance: Int, bits: u64 }

// This is farther than any two endings are from each other.
const exhausted = Side { distance: 1 << 62, bits: 1 }

// Whether the wish's stem is a free name by itself. It's known not to be blank or barred.
pub inline fn Search.is_stem_free(edit self, max_length: Size) -> Bool {
  (@wish.highest >= 0 or @wish.stem.char_count() <= max_length) and not @finder.has(@letters)
}

// Calls visit with up to `count` free numbers, closest first. Of two that are equally close, the
// higher comes first. A wish with no number counts up from 1.
pub inline fn Search.each_closest(edit self, count: Size, visit: fn(Int)) {
  if @wish.highest < 0 { return }
  target = @wish.number else 1
  var (above, below) = @sides_around(target)
  var left = count
  while left > 0 {
    up = above.distance + above.bits.trailing_zeros()
    down = below.distance + below.bits.trailing_zeros()

    // Which side is closer can't be predicted, so nothing branches on it.
    is_up = up <= down
    above.bits &= above.bits - u64(Int(is_up))
    below.bits &= below.bits - u64(Int(not is_up))
    if above.bits == 0 {
      if up == exhausted.distance { return }
      above = @side_from(target + up, target)
    } else if below.bits == 0 {
      below = @side_up_to(target - down, target)
    } else {
      visit(target + (if is_up { up } else { -down }))
      left -= 1
    }
  }
}

// One window nearly always has all that's wanted, so it's shared between the two sides.
inline fn Search.sides_around(edit self, target: Int) -> (Side, Side) {
  if target > @wish.highest {
    return (exhausted, Side { distance: target - @wish.highest, bits: 1 })
  }

  digits = @wish.digits_for(target)
  start = max(target - window_size / 2, @floor_of(target, digits))
  end = min(start + window_size, ceiling_of(target, digits))
  free = @free_bits(digits, start, end)
  above = side_above(free >> (target - start), target, end, target)
  below = side_below(free & low_bits(target - start), start, target, target)
  (above, if @wish.number is none { exhausted } else { below })
}

// Returns the first window with a free number, from this number up.
simd fn Search.side_from(edit self, first: Int, target: Int) -> Side {
  hint.no_inline()
  var start = first
  while start <= @wish.highest {
    digits = @wish.digits_for(start)
    end = min(start + window_size, ceiling_of(start, digits))
    free = @free_bits(digits, start, end)
    if free != 0 { return side_above(free, start, end, target) }

    offset = @offset_for(digits)
    gap = @set_near(digits, start).gap_from(offset + end) - offset
    past_barred = @block_around(digits, end - 1).map(block => block.last + 1) else end
    start = min(max(gap, past_barred), power_of_ten(digits))
  }

  exhausted
}

// Returns the first window with a free number, from this number down.
simd fn Search.side_up_to(edit self, last: Int, target: Int) -> Side {
  hint.no_inline()
  var end = last + 1
  while end > 0 {
    digits = @wish.digits_for(end - 1)
    start = max(end - window_size, @floor_of(end - 1, digits))
    free = @free_bits(digits, start, end)
    if free != 0 { return side_below(free, start, end, target) }

    offset = @offset_for(digits)
    gap = @set_near(digits, start).gap_up_to(offset + start - 1) - offset
    first_barred = @block_around(digits, start).map(block => block.first) else start
    end = max(min(gap + 1, first_barred), @wish.lowest_with(digits))
  }

  exhausted
}

inline fn side_above(free: u64, start: Int, end: Int, target: Int) -> Side {
  Side { distance: start - target, bits: free | (u64(1) << (end - start)) }
}

inline fn side_below(free: u64, start: Int, end: Int, target: Int) -> Side {
  bits = (free.reverse_bits() >> 1) >> (63 - (end - start))
  Side { distance: target - end + 1, bits: bits | (u64(1) << (end - start)) }
}

// A window stays within one thousand, and one length of ending.
inline fn Search.floor_of(self, number: Int, digits: DigitCount) -> Int {
  max(number / 1000 * 1000, @wish.lowest_with(digits))
}

inline fn ceiling_of(number: Int, digits: DigitCount) -> Int {
  min(number / 1000 * 1000 + 1000, power_of_ten(digits))
}

// Returns a bit for each number in a window, which is set if it's free.
inline fn Search.free_bits(edit self, digits: DigitCount, start: Int, end: Int) -> u64 {
  barred = @barred.bits_from(@state_after_stem, Ending { digits, number: start })
  taken = if @letters.digits + digits <= max_digits {
    @finder.bits_from(@folded_ending(digits, start))
  } else {
    @set_of_longer_stem(digits).bits_from(@offset_for(digits) + start)
  }

  ~(taken | barred) & low_bits(end - start)
}

// Returns a set of endings that are taken, which has all those in this number's thousand.
inline fn Search.set_near(edit self, digits: DigitCount, number: Int) -> EndingSet {
  if @letters.digits + digits <= max_digits {
    @finder.set_near(@folded_ending(digits, number))
  } else {
    @set_of_longer_stem(digits)
  }
}

// Returns the block of barred endings around this one, if it's barred.
inline fn Search.block_around(self, digits: DigitCount, number: Int) -> Run? {
  ending = Ending { digits, number }
  if (@barred.bits_from(@state_after_stem, ending) & 1) == 0 { return none }
  @barred.block_around(@state_after_stem, ending)
}

inline fn Search.folded_ending(self, digits: DigitCount, number: Int) -> Ending {
  Ending {
    digits: @letters.digits + digits,
    number: @letters.number * power_of_ten(digits) + number,
  }
}

// Where the wish's endings of one length start in their set.
inline fn Search.offset_for(self, digits: DigitCount) -> Int {
  if @letters.digits + digits <= max_digits { return @folded_ending(digits, 0).number }
  @letters.number % power_of_ten(max_digits - digits) * power_of_ten(digits)
}

// If the letters' digits and these are too many for an ending, the first belong to the stem.
fn Search.set_of_longer_stem(self, digits: DigitCount) -> EndingSet {
  hint.no_inline()
  folded = concat([@finder.stem.bytes, @letters.number.zero_pad(@letters.digits)])
  (stem, _) = endings.split(folded, added_zeros: digits)
  sets.find(@finder.index.table.get(stem) else [], max_digits)
}
