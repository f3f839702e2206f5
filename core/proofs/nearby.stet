// Why one look finds the closest free numbers.

part of search

spec fn are_nearest(goal: Goal, numbers: [Int], digits: Int) -> Bool {
  goal.lead(numbers) and every number in numbers { goal.wish.width_of(number) == digits }
}

// Whether these are free numbers of one length with none between them, and half are below the
// target.
spec fn are_in_a_row(goal: Goal, digits: Int, listed: [Int]) -> Bool {
  listed.size == 2 * max_nearby
    and goal.wish.number is some(target)
    and listed[max_nearby - 1] < target <= listed[max_nearby]
    and every at in 0..listed.size {
      goal.is_free(listed[at])
        and goal.wish.width_of(listed[at]) == digits
        and (every earlier in 0..at { listed[earlier] < listed[at] })
        and (at == 0 or are_gone(goal, listed[at - 1] + 1, listed[at]))
    }
}

proof fn items_are_in_a_row(crowd: Crowd, goal: Goal, digits: Int, position: Int, listed: [Int]) {
  spec offset = goal.offset_for(digits)
  spec first = position - max_nearby

  require goal.allows(digits), lists_free(crowd, goal, digits), listed.size == 2 * max_nearby
  require goal.wish.number is some(target)
    and target <= goal.wish.highest
    and is_position_of(crowd, position, offset + target)
  require 0 <= first, position + max_nearby <= crowd.items.size
  require every at in 0..listed.size { crowd.items[first + at] == 2 * (offset + listed[at]) }
  require goal.lowest_with(digits) <= listed[0], listed[2 * max_nearby - 1] < pow10(digits)

  claim are_in_a_row(goal, digits, listed)
  claim are_within(
    goal,
    [],
    listed[max_nearby] - (goal.wish.number else 1),
    (goal.wish.number else 1) - listed[max_nearby - 1],
  )

  goal.one_length(digits)
  prove every at in 0..listed.size {
    every earlier in 0..at { listed[earlier] < listed[at] }
  }

  prove every at in 0..listed.size {
    goal.is_free(listed[at]) and (at == 0 or are_gone(goal, listed[at - 1] + 1, listed[at]))
  } by {
    prove has_neighbors(crowd, goal, digits, first + at)
  }
}

// Takes the closer of the next two items, when `above` of those taken so far were above the target.
proof fn merging_leads(goal: Goal, digits: Int, listed: [Int], numbers: [Int], above: Int) {
  spec target = goal.wish.number else 1
  spec high = max_nearby + above
  spec low = max_nearby - 1 - numbers.size + above
  spec is_up = listed[high] - target <= target - listed[low]
  spec more = numbers + [if is_up { listed[high] } else { listed[low] }]

  require 0 <= above <= numbers.size < max_nearby,
    are_in_a_row(goal, digits, listed),
    are_nearest(goal, numbers, digits)
  require are_within(goal, numbers, listed[high] - target, target - listed[low])

  claim are_nearest(goal, more, digits)
  claim more.size == max_nearby
    or are_within(
      goal,
      more,
      listed[high + Int(is_up)] - target,
      target - listed[low - Int(not is_up)],
    )
}

// How far from the target the number with a rank is.
spec fn step_for(rank: Int) -> Int {
  if rank % 2 == 0 { rank / 2 } else { -(rank / 2) }
}

// Whether the bits are set for just the wanted numbers, as far as the rank `sure`.
spec fn are_ranks_of(goal: Goal, digits: Int, ranked: u64, sure: Int) -> Bool {
  target = goal.wish.number else 1
  0 <= sure <= 64 and every rank in 0..64 {
    number = target + step_for(rank)
    has_bit(ranked, rank) == (rank < sure and rank != 1 and goal.is_wanted(number))
      and (not has_bit(ranked, rank) or goal.wish.width_of(number) == digits)
  }
}

proof fn window_is_ranked(
  goal: Goal,
  digits: Int,
  free: u64,
  down: Int,
  up: Int,
  ranked: u64,
  sure: Int,
) {
  spec target = goal.wish.number else 1

  require goal.allows(digits), 0 <= down <= reach, 0 <= up <= reach, 0 <= sure <= 2 * up
  require goal.lowest_with(digits) <= target - down, target + up <= pow10(digits)
  require if goal.wish.number is none { down == 0 } else { down == target or sure <= 2 * down + 3 }
  require every k in 0..64 {
    has_bit(free, k) == (k < down + up and goal.is_free(target - down + k))
  }

  require every rank in 0..64 {
    has_bit(ranked, rank) == (rank < sure and rank != 1 and has_bit(free, down + step_for(rank)))
  }

  claim are_ranks_of(goal, digits, ranked, sure)

  goal.one_length(digits)
}

// Whether these are just the wanted numbers whose ranks are below this one.
spec fn are_ranked_below(goal: Goal, numbers: [Int], rank: Int) -> Bool {
  (every number in numbers { goal.wish.rank_of(number) < rank }) and every number: Int {
    if goal.is_wanted(number) and goal.wish.rank_of(number) < rank { numbers.has(number) }
  }
}

proof fn lowest_rank_leads(
  goal: Goal,
  digits: Int,
  numbers: [Int],
  ranked: u64,
  sure: Int,
  passed: Int,
  rank: Int,
) {
  spec next = (goal.wish.number else 1) + step_for(rank)

  require are_ranks_of(goal, digits, ranked, sure),
    are_nearest(goal, numbers, digits),
    are_ranked_below(goal, numbers, passed)
  require 0 <= passed <= rank,
    has_bit(ranked, rank),
    every lower in passed..rank { not has_bit(ranked, lower) }

  claim are_nearest(goal, numbers + [next], digits)
    and are_ranked_below(goal, numbers + [next], rank + 1)

  prove every number: Int {
    if goal.is_wanted(number) and passed <= goal.wish.rank_of(number) <= rank { number == next }
  } by {
    prove (goal.wish.number else 1) + step_for(goal.wish.rank_of(number)) == number
  }
}

proof fn byte_is_spread(byte: u8) {
  claim every k in 0..16 {
    has_bit(spread[byte], k) == (k % 2 == 0 and has_bit(byte, k / 2))
  }

  claim every k in 0..16 {
    has_bit(spread_reversed[byte], k) == (k % 2 == 0 and has_bit(byte, 7 - k / 2))
  }
}
