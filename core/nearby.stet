// Answers the usual request in one look: a few suggestions, which are all close by or all in a
// crowd's list. Nothing here branches on which numbers are free.

part of search

const max_nearby = 5

type Nearby = [Int; max_nearby]

// Returns the `count` closest free numbers and then others that mean nothing, with the count of
// digits that they all have. Returns none if it would take more than one look to be sure of them.
inline fn Search.nearby(edit self, count: Size) -> (DigitCount, Nearby)? {
  spec goal = (old self).goal()

  claim if result is some((digits, numbers)) {
    count <= max_nearby and are_nearest(goal, numbers[..count], digits)
  }

  target = @wish.number else 1
  if count > max_nearby or target > @wish.highest { return none }
  digits = @wish.digits_for(target)
  proof goal.width_is_allowed(target)
  if not @folds_simply(digits) { return none }
  numbers = if @wish.number is not none and @in_crowd(digits, target) is some((crowd, position)) {
    @nearby_in_crowd(crowd, position, digits, target)
  } else {
    @nearby_in_window(count, digits, target)
  }

  (digits, try numbers)
}

// Merges the items on each side of the target's position.
inline fn Search.nearby_in_crowd(
  self,
  crowd: Crowd,
  position: Size,
  digits: DigitCount,
  target: Int,
) -> Nearby? {
  spec goal = @goal()

  proved require @wish.number == target and goal.allows(digits) and lists_free(crowd, goal, digits)
  proved require is_position_of(crowd, position, goal.offset_for(digits) + target)
  claim if result is some(numbers) { are_nearest(goal, numbers, digits) }

  offset = @offset_for(digits)
  items = crowd.items[position - max_nearby..position + max_nearby]
  if not are_all_even(items)
      or items[0] < 2 * (offset + @wish.lowest_with(digits))
      or items[2 * max_nearby - 1] >= 2 * (offset + power_of_ten(digits)) {
    return none
  }

  spec listed = items.map(item => (item >> 1) - offset)
  proof items_are_in_a_row(crowd, goal, digits, position, listed)
  var numbers = [0; max_nearby], taken_above = 0
  for k in 0..max_nearby {
    // The numbers so far are the closest.
    invariant 0 <= taken_above <= k and are_nearest(goal, numbers[..k], digits)

    // Every free one that's left lies at or past the next item on its side.
    invariant k == max_nearby
      or are_within(
        goal,
        numbers[..k],
        listed[max_nearby + taken_above] - target,
        target - listed[max_nearby - 1 - k + taken_above],
      )

    (high, low) = (items[max_nearby + taken_above], items[max_nearby - 1 - k + taken_above])
    is_up = high + low <= 4 * (offset + target)
    spec before = numbers[..k]
    proof merging_leads(goal, digits, listed, before, taken_above)
    numbers[k] = ((if is_up { high } else { low }) >> 1) - offset
    taken_above += Int(is_up)
  }

  numbers
}

inline fn are_all_even(items: [Int]) -> Bool {
  claim result == every k in 0..2 * max_nearby { items[k] & 1 == 0 }

  var all_bits = 0
  for k in 0..2 * max_nearby { all_bits |= items[k] }

  (all_bits & 1) == 0
}

// The window has up to this many numbers below the target, and as many from the target up.
const reach = 16

inline fn Search.nearby_in_window(
  edit self,
  count: Size,
  digits: DigitCount,
  target: Int,
) -> Nearby? {
  spec goal = (old self).goal()

  proved require count <= max_nearby and target == (@wish.number else 1)
  proved require goal.allows(digits) and goal.lowest_with(digits) <= target < pow10(digits)
  claim if result is some(numbers) { are_nearest(goal, numbers[..count], digits) }

  down = if @wish.number is none { 0 } else { min(target - @floor_of(target, digits), reach) }
  up = min(ceiling_of(target, digits) - target, reach)
  free = @free_bits(digits, target - down, target + up)

  // Past the nearer edge of the window, a closer number could be missed.
  is_open_below = (@wish.number is not none) & (down < target)
  sure = min(2 * up, if is_open_below { 2 * down + 3 } else { 2 * reach })
  ranked = ranked_bits(free, down, sure)
  proof window_is_ranked(goal, digits, free, down, up, ranked, sure)
  if ranked.count_ones() < count { return none }

  var bits = ranked, numbers = [0; max_nearby]
  spec var passed = 0
  for k in 0..max_nearby {
    invariant are_nearest(goal, numbers[..min(k, count)], digits)
    invariant k > count
      or (bits.count_ones() >= count - k and are_ranked_below(goal, numbers[..k], passed))
    invariant k > count
      or (passed >= 0 and every rank in 0..64 {
        has_bit(bits, rank) == (has_bit(ranked, rank) and rank >= passed)
      })

    rank = bits.trailing_zeros()
    spec before = numbers[..k]
    proof words.one_bit_fewer(bits)
    proof words.lowest_bit(bits)
    proof if k < count {
      lowest_rank_leads(goal, digits, before, ranked, sure, passed, rank)
    }

    prove steps[rank] == step_for(rank)
    numbers[k] = target + steps[rank]
    prove numbers[..k + 1] == before + [numbers[k]]
      and (k < count or numbers[..count] == before[..count])
    bits = words.without_lowest(bits)
    spec passed = rank + 1
  }

  numbers
}

// Returns the first `sure` bits in order of rank, for a window that starts `down` below the target.
inline fn ranked_bits(free: u64, down: Int, sure: Int) -> u64 {
  proved require 0 <= down <= reach and 0 <= sure <= 2 * reach
  claim every rank in 0..64 {
    has_bit(result, rank) == (rank < sure and rank != 1 and has_bit(free, down + step_for(rank)))
  }

  window = u32(free << (reach - down))
  spread_out = by_distance(window)

  spread_out & low_bits(sure)
}

// Reorders a window whose bit 16 is the target's. The number at distance d gets bit 2d if it's
// above the target, and the next bit if it's below.
inline fn by_distance(window: u32) -> u64 {
  claim every rank in 0..32 {
    has_bit(result, rank) == (rank != 1 and has_bit(window, reach + step_for(rank)))
  }

  [lowest, low, high, highest] = window.le_bytes()
  proof {
    byte_is_spread(high)
    byte_is_spread(highest)
    byte_is_spread(low)
    byte_is_spread(lowest)
  }

  above = u64(spread[high]) | (u64(spread[highest]) << 16)
  below = u64(spread_reversed[low]) | (u64(spread_reversed[lowest]) << 16)
  above | (below << 3)
}

// How far from the target each of those bits is.
const steps: List<i8> =
  List.filled_by(65, bit => i8(if bit % 2 == 0 { bit / 2 } else { -(bit / 2) }))

// Each byte, with a zero after each of its bits.
const spread: List<u16> = List.filled_by(256, byte => {
  var bits = u16(0)
  for k in 0..8 { bits |= u16((byte >> k) & 1) << (2 * k) }
  bits
})

const spread_reversed: List<u16> = List.filled_by(256, byte => spread[u8(byte).reverse_bits()])
