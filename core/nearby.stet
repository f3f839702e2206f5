// Answers the usual request in one look: a few suggestions, which are all close by or all in a
// crowd's list. Nothing here branches on which numbers are free.

part of search

const max_nearby = 5

type Nearby = [Int; max_nearby]

// Returns the `count` closest free numbers and then others that mean nothing, with the count of
// digits that they all have. Returns none if it would take more than one look to be sure of them.
inline fn Search.nearby(edit self, count: Size) -> (DigitCount, Nearby)? {
  target = @wish.number else 1
  if count > max_nearby or target > @wish.highest { return none }
  digits = @wish.digits_for(target)
  if not @folds_simply(digits) { return none }
  numbers = if @wish.number is not none and @in_crowd(digits, target) is some((crowd, position)) {
    @nearby_in_crowd(crowd.items[position - max_nearby..position + max_nearby], digits, target)
  } else {
    @nearby_in_window(count, digits, target)
  }

  (digits, try numbers)
}

// Half of the items are below the target.
inline fn Search.nearby_in_crowd(self, items: [Int], digits: DigitCount, target: Int) -> Nearby? {
  offset = @offset_for(digits)
  var all_bits = 0
  for k in 0..2 * max_nearby { all_bits |= items[k] }
  if (all_bits & 1) == 1
      or items[0] < 2 * (offset + @wish.lowest_with(digits))
      or items[2 * max_nearby - 1] >= 2 * (offset + power_of_ten(digits)) {
    return none
  }

  var numbers = [0; max_nearby], taken_above = 0
  for k in 0..max_nearby {
    (high, low) = (items[max_nearby + taken_above], items[max_nearby - 1 - k + taken_above])
    is_up = high + low <= 4 * (offset + target)
    numbers[k] = ((if is_up { high } else { low }) >> 1) - offset
    taken_above += Int(is_up)
  }

  numbers
}

// The window has up to this many numbers below the target, and as many from the target up.
const reach = 16

inline fn Search.nearby_in_window(
  edit self,
  count: Size,
  digits: DigitCount,
  target: Int,
) -> Nearby? {
  down = if @wish.number is none { 0 } else { min(target - @floor_of(target, digits), reach) }
  up = min(ceiling_of(target, digits) - target, reach)
  free = @free_bits(digits, target - down, target + up)

  // Past the nearer edge of the window, a closer number could be missed.
  is_open_below = (@wish.number is not none) & (down < target)
  sure = min(2 * up, if is_open_below { 2 * down + 3 } else { 2 * reach })
  var bits = by_distance(u32(free << (reach - down))) & low_bits(sure), numbers = [0; max_nearby]
  if bits.count_ones() < count { return none }
  for k in 0..max_nearby {
    numbers[k] = target + steps[bits.trailing_zeros()]
    bits &= bits -% 1
  }

  numbers
}

// Reorders a window whose bit 16 is the target's. The number at distance d gets bit 2d if it's
// above the target, and the next bit if it's below.
inline fn by_distance(window: u32) -> u64 {
  [lowest, low, high, highest] = window.le_bytes()
  above = u64(spread[high]) | (u64(spread[highest]) << 16)
  below = u64(spread_reversed[low]) | (u64(spread_reversed[lowest]) << 16)
  above | (below << 3)
}

// How far from the target each of those bits is.
const steps: List<i8> =
  List.filled_by(65, bit => i8(if bit % 2 == 0 { bit / 2 } else { -(bit / 2) }))

// Each byte, with a zero after each of its bits.
const spread: List<u16> = List.filled_by(256, byte => {
  var bits = u16(0)
  for k in 0..8 { bits |= u16((byte >> k) & 1) << (2 * k) }
  bits
})

const spread_reversed: List<u16> = List.filled_by(256, byte => spread[u8(byte).reverse_bits()])
