// Finds the free numbers that are closest to a wish. It reads the taken and the barred endings a
// window of bits at a time, and jumps over each stretch of taken ones and each block of barred
// ones.

part nearby, proofs/nearby, proofs/search

import ./barred { Matcher, State }
import ./contents { has_name, is_open }
import ./crowds { Crowd }
import ./endings { DigitCount, Ending, digits_of, max_digits, power_of_ten }
import ./goals { Goal }
import ./index { Finder }
import ./runs { Run }
import ./sets { EndingSet, window_size }
import ./spelling { Speller }
import ./wishes { Wish }
import ./words { low_bits }

pub type Search {
  pub readonly wish: Wish,
  // The wish's stem folds to the finder's stem and then these digits. So "Bill" and two more digits
  // is "b" and a number from 11100 to 11199.
  finder: Finder,
  letters: Ending,
  // The matcher's state after the wish's stem, if it has been scanned. It has to be if the letters
  // spell a barred number by themselves, since a folded ending then seems barred when it isn't.
  scanned: State?,
}
  claim @letters.fits() and can_start(@finder.index.barred, @letters, @scanned)
  claim every method { @goal() == (old self).goal() and @scanned == old @scanned }

pub spec fn can_start(matcher: Matcher, letters: Ending, scanned: State?) -> Bool {
  if scanned is some(state) {
    matcher.has_state(state)
  } else {
    not matcher.meets(barred.start, letters.text())
  }
}

pub spec fn Search.goal(self) -> Goal {
  (table, matcher) = (@finder.index.table, @finder.index.barred)
  state = if @scanned is some(scanned) {
    Int(scanned)
  } else {
    matcher.after(barred.start, @letters.text()) else 0
  }

  Goal { wish: @wish, stem: @finder.stem.bytes, letters: @letters, table, barred: matcher, state }
}

pub inline fn Search.new(
  take wish: Wish,
  take finder: Finder,
  letters: Ending,
  scanned: State? = none,
) -> Search {
  proved require letters.fits() and can_start(finder.index.barred, letters, scanned)
  claim result.wish == wish and result.goal().wish == wish and result.goal().letters == letters
  claim result.goal().stem == finder.stem.bytes
    and result.goal().table == finder.index.table
    and result.goal().barred == finder.index.barred
  claim if scanned is some(state) {
    result.goal().state == state
  } else {
    finder.index.barred.after(barred.start, letters.text()) == result.goal().state
  }

  Search { wish, finder, letters, scanned }
}

inline fn Search.matcher(self) -> read Matcher { @finder.index.barred }

// The next free numbers on one side of the target, each as twice its distance. The first that's odd
// ends them, and says instead from what distance the side has to be searched again.
type Side = [Int; side_size]

const side_size = 6

// This is odd, and farther than any two endings are from each other.
const too_far = Int.max_value()

fn unsearched(distance: Int) -> Side { [2 * distance + 1; side_size] }

const exhausted: Side = [too_far; side_size]

// Whether the wish's stem is a free name by itself. It's known not to be blank or barred.
pub inline fn Search.is_stem_free(edit self, max_length: Size) -> Bool {
  claim result
    == ((@wish.highest >= 0 or @wish.stem.char_count() <= max_length)
      and not has_name(@goal().table, @goal().stem, @letters.digits, @letters.number))

  (@wish.highest >= 0 or @wish.stem.char_count() <= max_length) and not @finder.has(@letters)
}

// Adds up to `count` free names, closest first. Of two that are equally close, the higher comes
// first. A wish with no number counts up from 1. Proofs are given the names' numbers.
pub inline fn Search.add_closest(
  take self,
  count: Size,
  speller: Speller,
  edit names: List<Text>,
) -> ProofOnly<List<Int>> {
  spec goal = (old self).goal()

  proved require speller.stem == @wish.stem
  claim goal.are_closest(result, count)
  claim (old names).is_prefix_of(names) and goal.spells(names[old names.size..], result)

  // Only the copy has to be in memory.
  (digits, numbers) =
    @nearby(count) else return Search { ..self }.add_at_any_distance(count, speller, edit names)
  for k in 0..count {
    proof goal.width_is_allowed(numbers[k])
    names.push(speller.spell(Ending { digits, number: numbers[k] }))
  }

  proof_only(numbers[..count])
}

simd fn Search.add_at_any_distance(
  take self,
  count: Size,
  speller: Speller,
  edit names: List<Text>,
) -> ProofOnly<List<Int>> {
  spec goal = (old self).goal()

  proved require speller.stem == @wish.stem
  claim goal.are_closest(result, count)
  claim (old names).is_prefix_of(names) and goal.spells(names[old names.size..], result)

  if @wish.highest < 0 { return proof_only([]) }
  target = @wish.number else 1
  var above = unsearched(0), below = exhausted
  if @wish.number is not none { below = unsearched(max(target - @wish.highest, 1)) }
  var left = count, next_above = 0, next_below = 0
  spec var numbers = List<Int>()
  proof highest_is_a_number(goal)
  while left > 0 {
    invariant is_side(goal, above, target, 1) and is_side(goal, below, target, -1)
    invariant @wish.number is not none or below == exhausted
    invariant are_within(goal, numbers, above[next_above] >> 1, below[next_below] >> 1)
    invariant goal.lead(numbers) and numbers.size + left == count

    // The names added so far are those numbers, spelled out.
    invariant (old names).is_prefix_of(names) and goal.spells(names[old names.size..], numbers)

    (up, down) = (above[next_above], below[next_below])

    // Which side is closer can't be predicted, so the common case doesn't branch on it.
    is_up = (up & ~1) <= down
    prove is_up == (up >> 1 <= down >> 1)
    closest = if is_up { up } else { down }
    if (closest & 1) == 0 {
      number = target + (if is_up { up >> 1 } else { -(down >> 1) })

      proof goal.width_is_allowed(number)
      names.push(speller.spell(Ending { digits: @wish.digits_for(number), number }))
      next_above += Int(is_up)
      next_below += Int(not is_up)
      left -= 1
      proof closest_is_next(
        goal,
        numbers,
        up >> 1,
        down >> 1,
        above[next_above] >> 1,
        below[next_below] >> 1,
      )
      spec numbers = numbers + [number]
    } else if closest == too_far {
      break
    } else if is_up {
      (above, next_above) = (@side_from(target + up / 2, target), 0)
    } else {
      (below, next_below) = (@side_up_to(target - down / 2, target), 0)
    }
  }

  proof_only(numbers)
}

// Searches up from this number, until it finds a free one or a crowd's list.
simd fn Search.side_from(edit self, first: Int, target: Int) -> Side {
  spec goal = (old self).goal()

  proved require 0 <= target <= first and first - target <= too_far >> 1
  claim is_side(goal, result, target, 1) and resumes(goal, result[0], target, 1, first - target)

  var start = max(first, @full_below())
  while start <= @wish.highest {
    invariant @goal() == goal
      and @scanned == old @scanned
      and start >= first
      and are_gone(goal, first, start)

    digits = @wish.digits_for(start)
    proof goal.width_is_allowed(start)
    if @in_crowd(digits, start) is some((crowd, position)) {
      side = @listed_above(crowd, position, digits, target, proof_only(start))
      return side
    }

    end = min(start + window_size, ceiling_of(start, digits))
    free = @free_bits(digits, start, end)
    if free != 0 {
      side = side_of(free, start - target, end - start)

      // The window's bits are just its free numbers, so the side skips none of them.
      proof window_is_side(goal, side, free, target, 1, start - target, end - start)
      return side
    }

    start = @skip_up(digits, start, end)
  }

  exhausted
}

// Returns where to go on from, after a window with no free number.
inline fn Search.skip_up(edit self, digits: DigitCount, start: Int, end: Int) -> Int {
  spec goal = (old self).goal()

  proved require goal.allows(digits) and goal.lowest_with(digits) <= start < end <= pow10(digits)
  claim result >= end and are_gone(goal, end, result)

  offset = @offset_for(digits)
  set = @set_near(digits, start)
  gap = set.gap_from(offset + end) - offset
  past_barred = if @block_around(digits, end - 1) is some(block) { block.last + 1 } else { end }
  proof goal.one_length(digits)

  min(max(gap, past_barred), power_of_ten(digits))
}

// Searches down from this number, in the same way.
simd fn Search.side_up_to(edit self, last: Int, target: Int) -> Side {
  spec goal = (old self).goal()

  proved require last < target < pow10(max_digits)
    and last <= @wish.highest
    and target - last <= too_far >> 1
  claim is_side(goal, result, target, -1) and resumes(goal, result[0], target, -1, target - last)

  var end = last + 1
  while end > @full_below() {
    invariant @goal() == goal
      and @scanned == old @scanned
      and end <= last + 1
      and are_gone(goal, end, last + 1)

    digits = @wish.digits_for(end - 1)
    proof goal.width_is_allowed(end - 1)
    if @in_crowd(digits, end - 1) is some((crowd, position)) {
      is_free = crowd.items[position] == 2 * (@offset_for(digits) + end - 1)
      side = @listed_below(crowd, position + Int(is_free), digits, target, proof_only(end))
      return side
    }

    start = max(end - window_size, @floor_of(end - 1, digits))
    free = @free_bits(digits, start, end)
    if free != 0 {
      downward = reversed(free, end - start)
      side = side_of(downward, target - end + 1, end - start)
      proof window_is_side(goal, side, downward, target, -1, target - end + 1, end - start)
      return side
    }

    end = @skip_down(digits, start)
  }

  exhausted
}

inline fn Search.skip_down(edit self, digits: DigitCount, start: Int) -> Int {
  spec goal = (old self).goal()

  proved require goal.allows(digits) and goal.lowest_with(digits) <= start < pow10(digits)
  claim result <= start and are_gone(goal, result, start)

  offset = @offset_for(digits)
  set = @set_near(digits, start)
  gap = set.gap_up_to(offset + start - 1) - offset
  first_barred = if @block_around(digits, start) is some(block) { block.first } else { start }
  proof goal.one_length(digits)

  max(min(gap + 1, first_barred), @wish.lowest_with(digits))
}

inline fn reversed(bits: u64, width: Int) -> u64 {
  proved require 1 <= width <= window_size
  claim every k in 0..64 {
    has_bit(result, k) == (k < width and has_bit(bits, width - 1 - k))
  }

  bits.reverse_bits() >> (64 - width)
}

// The window's lowest bit is at the given distance, and its others lead away from the target.
inline fn side_of(free: u64, distance: Int, width: Int) -> Side {
  proved require 0 <= width <= window_size and every k in width..64 { not has_bit(free, k) }
  claim lists_bits(result, side_size, free, distance, width)

  var side = exhausted, bits = free
  for k in 0..side_size {
    invariant lists_bits(side, k, free, distance, width)
    invariant k == side_size or every at in 0..64 {
      has_bit(bits, at) == (has_bit(free, at) and (k == 0 or distance + at > side[k - 1] >> 1))
    }

    step = first_or_width(bits, width)
    side[k] = 2 * (distance + step) + Int(bits == 0 or k == side_size - 1)
    bits = words.without_lowest(bits)
  }

  side
}

inline fn first_or_width(bits: u64, width: Int) -> Int {
  proved require 0 <= width <= window_size
    and every k in 0..64 { k < width or not has_bit(bits, k) }
  claim if bits == 0 { result == width } else { result == bits.trailing_zeros() and result < width }

  (bits | (u64(1) << width)).trailing_zeros()
}

// A crowd's list leaves out whatever is barred once it's folded, which may be too much.
inline fn Search.in_crowd(self, digits: DigitCount, number: Int) -> (read Crowd, Size)? {
  proved require @goal().allows(digits) and 0 <= number < pow10(digits)
  claim if result is some((crowd, position)) {
    lists_free(crowd, @goal(), digits)
      and is_position_of(crowd, position, @goal().offset_for(digits) + number)
  }

  if not @folds_simply(digits) { return none }
  ending = @folded_ending(digits, number)
  crowd = try @finder.crowd_for(ending.digits)
  proof crowd_lists_free(self, crowd, digits)
  (crowd, try crowd.position_of(ending.number))
}

// Takes the items from a position on. The wish's endings may be only a part of the crowd's.
inline fn Search.listed_above(
  self,
  crowd: Crowd,
  position: Size,
  digits: DigitCount,
  target: Int,
  start: ProofOnly<Int>,
) -> Side {
  proved require lists_free(crowd, @goal(), digits)
    and is_position_of(crowd, position, @goal().offset_for(digits) + start)
  proved require @goal().lowest_with(digits) <= start < pow10(digits)
  claim is_side(@goal(), result, target, 1)
    and resumes(@goal(), result[0], target, 1, start - target)

  offset = @offset_for(digits)
  end = 2 * (offset + power_of_ten(digits))
  items = crowd.items[position..position + side_size]
  var side = exhausted
  for k in 0..side_size {
    invariant every done in 0..k {
      side[done] == (if items[done] < end { items[done] } else { end + 1 }) - 2 * (offset + target)
    }

    side[k] = (if items[k] < end { items[k] } else { end + 1 }) - 2 * (offset + target)
  }

  prove every k in 0..side_size {
    side[k] >> 1 == min(number_at(crowd, offset, position + k), pow10(digits)) - target
  }

  prove every k in 0..side_size - 1 { goes_on(@goal(), side[k], side[k + 1], target, 1) } by {
    prove has_neighbors(crowd, @goal(), digits, position + k)
      and has_neighbors(crowd, @goal(), digits, position + k + 1)
  }

  ended(side)
}

// Takes the items before a position.
inline fn Search.listed_below(
  self,
  crowd: Crowd,
  position: Size,
  digits: DigitCount,
  target: Int,
  end: ProofOnly<Int>,
) -> Side {
  spec at_end = @goal().offset_for(digits) + end - 1

  proved require lists_free(crowd, @goal(), digits)
    and @goal().lowest_with(digits) < end <= pow10(digits)
  proved require (crowd.items.get(position - 1) == 2 * at_end)
    or (is_position_of(crowd, position, at_end) and crowd.items[position] != 2 * at_end)
  claim is_side(@goal(), result, target, -1)
    and resumes(@goal(), result[0], target, -1, target - end + 1)

  offset = @offset_for(digits)
  limit = 2 * (offset + @wish.lowest_with(digits)) - 1
  items = crowd.items[position - side_size..position]
  var side = exhausted
  for k in 0..side_size {
    invariant every done in 0..k {
      side[done] >> 1
          == target
            - max(number_at(crowd, offset, position - 1 - done), @goal().lowest_with(digits) - 1)
        and side[done] & 1 == max(crowd.items[position - 1 - done], limit) & 1
    }

    item = max(items[side_size - 1 - k], limit)
    side[k] = 2 * (offset + target - (item >> 1)) + (item & 1)
  }

  prove every k in 0..side_size - 1 { goes_on(@goal(), side[k], side[k + 1], target, -1) } by {
    prove has_neighbors(crowd, @goal(), digits, position - 1 - k)
  }

  ended(side)
}

// Makes a side's last entry one to search again from.
inline fn ended(side: Side) -> Side {
  claim result[side_size - 1] & 1 == 1 and result[side_size - 1] >> 1 == side[side_size - 1] >> 1
  claim every k in 0..side_size - 1 { result[k] == side[k] }

  var changed = side
  changed[side_size - 1] |= 1
  changed
}

// A popular stem has no short number left, and this spares finding that out for each length.
inline fn Search.full_below(self) -> Int {
  claim result >= 0
  claim every number in 0..result { not @goal().is_free(number) } by {
    unfold @goal().is_free(number)
  }

  is_bare = @letters.digits == 0 and @wish.min_digits == 1 and @scanned is none
  prove every digits in 0..max_digits + 1 { not is_bare or @goal().offset_for(digits) == 0 }

  if is_bare { @finder.full_below() } else { 0 }
}

// A window stays within one thousand, and one length of ending.
inline fn Search.floor_of(self, number: Int, digits: DigitCount) -> Int {
  max(number / 1000 * 1000, @wish.lowest_with(digits))
}

inline fn ceiling_of(number: Int, digits: DigitCount) -> Int {
  min(number / 1000 * 1000 + 1000, power_of_ten(digits))
}

// Returns a bit for each number in a window, which is set if it's free.
inline fn Search.free_bits(edit self, digits: DigitCount, start: Int, end: Int) -> u64 {
  spec goal = (old self).goal()

  proved require goal.allows(digits) and goal.lowest_with(digits) <= start < end <= pow10(digits)
  proved require end <= start + window_size and end <= start / 1000 * 1000 + 1000
  claim every k in 0..64 {
    has_bit(result, k) == (start + k < end and goal.is_free(start + k))
  }

  taken = @taken_bits(digits, start)
  free = words.neither(taken, @barred_bits(digits, start))
  proof goal.one_length(digits)

  free & low_bits(end - start)
}

inline fn Search.taken_bits(edit self, digits: DigitCount, start: Int) -> u64 {
  spec goal = (old self).goal()

  proved require digits >= 1 and 0 <= start < pow10(digits)
  claim every k in 0..window_size {
    if is_in_window(digits, start, k) { has_bit(result, k) == goal.is_taken(digits, start + k) }
  }

  if @letters.digits + digits > max_digits {
    return @set_of_longer_stem(digits).bits_from(@offset_for(digits) + start)
  }

  proof window_folds(goal, digits, start)
  @finder.bits_from(@folded_ending(digits, start))
}

// Whether the letters and this many digits are one ending, which is barred only if the name is.
inline fn Search.folds_simply(self, digits: DigitCount) -> Bool {
  @letters.digits + digits <= max_digits and @scanned is none
}

inline fn Search.barred_bits(self, digits: DigitCount, start: Int) -> u64 {
  proved require digits >= 1 and 0 <= start < pow10(digits)
  claim every k in 0..window_size {
    if is_in_window(digits, start, k) { has_bit(result, k) == @goal().is_barred(digits, start + k) }
  }

  if @folds_simply(digits) {
    proof window_folds(@goal(), digits, start)
    proof letters_bar_alike(self, digits)
    return @matcher().bits_for(@folded_ending(digits, start))
  }

  @matcher().bits_from(@state_after_stem(), Ending { digits, number: start })
}

inline fn Search.state_after_stem(self) -> State {
  claim result == @goal().state and @matcher().has_state(result)

  @scanned else @matcher().state_after(@letters) else panic("barred letters have been scanned")
}

// Returns a set of endings that are taken, which has all those in this number's thousand.
inline fn Search.set_near(edit self, digits: DigitCount, number: Int) -> EndingSet {
  spec goal = (old self).goal()

  proved require digits >= 1 and 0 <= number < pow10(digits)
  claim result.is_sound()
  claim every other in 0..pow10(digits) {
    if result.contains(goal.offset_for(digits) + other) { goal.is_taken(digits, other) }
  }

  if @letters.digits + digits <= max_digits {
    proof window_folds(goal, digits, number)
    @finder.set_near(@folded_ending(digits, number))
  } else {
    @set_of_longer_stem(digits)
  }
}

// Returns the block of barred endings around this one, if it's barred.
inline fn Search.block_around(self, digits: DigitCount, number: Int) -> Run? {
  proved require digits >= 1 and 0 <= number < pow10(digits)
  claim if result is some(block) {
    block.first <= number <= block.last
      and every other in block.first..block.last + 1 { @goal().is_barred(digits, other) }
  }

  if (@barred_bits(digits, number) & 1) == 0 { return none }
  @matcher().block_around(@state_after_stem(), Ending { digits, number })
}

inline fn Search.folded_ending(self, digits: DigitCount, number: Int) -> Ending {
  claim result.digits == @letters.digits + digits
    and result.number == @goal().offset_for(digits) + number

  Ending {
    digits: @letters.digits + digits,
    number: @letters.number * power_of_ten(digits) + number,
  }
}

// Where the wish's endings of one length start in their set.
inline fn Search.offset_for(self, digits: DigitCount) -> Int {
  claim result == @goal().offset_for(digits)

  if @letters.digits + digits <= max_digits { return @folded_ending(digits, 0).number }

  @letters.number % power_of_ten(max_digits - digits) * power_of_ten(digits)
}

// If the letters' digits and these are too many for an ending, the first belong to the stem.
fn Search.set_of_longer_stem(self, digits: DigitCount) -> EndingSet {
  proved require @letters.digits + digits > max_digits
  claim result.digits == max_digits
    and result.is_in(@goal().table.value_of(@goal().stem_for(digits)))

  proof endings.padding_gives_digits(@letters.number, @letters.digits)
  folded = concat([@finder.stem.bytes, @letters.number.zero_pad(@letters.digits)])
  (stem, _) = endings.split(folded, added_zeros: digits)
  sets.find(@finder.index.table.get(stem) else [], max_digits)
}
