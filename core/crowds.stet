// Lists the gaps of a set, for a stem that has nearly every ending taken. Its few free endings lie
// far apart, with many gaps between them that are only barred. Here they lie side by side, and a
// directory finds the closest at once.

import ./barred { Matcher, start }
import ./contents { is_open }
import ./endings { DigitCount, Ending, power_of_ten }
import ./runs { Run }
import ./sets

// Twice a number, if that ending is neither in the set nor barred. If it's one more than twice, the
// list doesn't say what the ending is: it's at an edge of a gap that's too wide to list, or it's
// out of range.
pub type Item = Int

pub type Crowd {
  pub readonly items: List<Item>,
  // The position of the first item that's at or after each multiple of 2 to the power of `shift`.
  directory: List<u32>,
  // The position of the item that ends each wide gap.
  wide_ends: List<Size>,
  shift: Int where 0 <= it < 64,
}
  claim @items.first() == -1 and are_in_order(@items, @wide_ends)
  claim every cell in 0..@directory.size {
    @directory[cell] < @items.size
      and every at in 0..@directory[cell] { @items[at] < 2 * (cell << @shift) }
  }

spec fn are_in_order(items: [Item], wide_ends: [Size]) -> Bool {
  (every at in 0..items.size {
    every earlier in 0..at {
      items[earlier] <= items[at]
        and (items[earlier] >> 1 < items[at] >> 1
          or (items[earlier] & 1 == 1 and items[at] & 1 == 1))
    }
  })
    and every k in 0..wide_ends.size {
      0 < wide_ends[k] < items.size
        and items[wide_ends[k] - 1] & 1 == 1
        and items[wide_ends[k]] & 1 == 1
        and every earlier in 0..k { wide_ends[earlier] < wide_ends[k] }
    }
}

// Whether the list agrees with a stem's sets: each even item is an open ending, and none lies
// between two items unless they're the edges of a wide gap.
pub spec fn Crowd.is_for(self, value: [u8], barred: Matcher, digits: Int) -> Bool {
  are_right(@items, @wide_ends, value, barred, digits)
}

spec fn are_right(
  items: [Item],
  wide_ends: [Size],
  value: [u8],
  barred: Matcher,
  digits: Int,
) -> Bool {
  every at in 0..items.size {
    (items[at] & 1 == 1 or is_open(value, barred, digits, items[at] >> 1))
      and (at == 0
        or (any end in wide_ends { end == at })
        or are_shut(value, barred, digits, (items[at - 1] >> 1) + 1, items[at] >> 1))
  }
}

pub spec fn are_shut(value: [u8], barred: Matcher, digits: Int, first: Int, end: Int) -> Bool {
  every number in first..end { not is_open(value, barred, digits, number) }
}

// The same, for a list that has been made as far as `done`.
spec fn are_listed(
  items: [Item],
  wide_ends: [Size],
  value: [u8],
  barred: Matcher,
  digits: Int,
  done: Int,
) -> Bool {
  items.first() == -1
    and are_in_order(items, wide_ends)
    and are_right(items, wide_ends, value, barred, digits)
    and items.last() is some(last)
    and last >> 1 < done
    and are_shut(value, barred, digits, (last >> 1) + 1, done)
}

// There are this many items out of range at each end, so a reader can take several without looking.
pub const margin = 8

// A wider gap has enough free endings close together.
const max_listed_gap = 8

pub fn Crowd.new(value: [u8], digits: DigitCount, barred: Matcher) -> Crowd {
  proved require sets.are_sound(value)
  claim result.is_for(value, barred, digits)

  (set, end) = (sets.find(value, digits), power_of_ten(digits))
  var items = List.filled(margin, -1), wide_ends = List<Size>(), gap_start = 0
  for run in set.runs() {
    invariant _rest.set == set and gap_start == _rest.done and gap_start <= end

    add_gap(
      edit items,
      edit wide_ends,
      proof_only(value),
      digits,
      Run { first: gap_start, last: run.first - 1 },
      barred,
    )
    gap_start = run.last + 1
  }

  add_gap(
    edit items,
    edit wide_ends,
    proof_only(value),
    digits,
    Run { first: gap_start, last: end - 1 },
    barred,
  )
  items.grow_by(margin, 2 * end + 1)
  items.shrink_to_fit()
  prove are_in_order(items, wide_ends) and are_right(items, wide_ends, value, barred, digits)

  shift = u64(end / items.size / 2).bit_width()
  Crowd { directory: directory_of(items, (end >> shift) + 1, shift), items, wide_ends, shift }
}

fn directory_of(items: [Item], cells: Size, shift: Int) -> List<u32> {
  require 0 <= shift < 64
  claim every cell in 0..result.size {
    result[cell] < items.size and every at in 0..result[cell] { items[at] < 2 * (cell << shift) }
  }

  var directory = List<u32>(), position = 0
  directory.reserve_exact(cells)
  for cell in 0..cells {
    while items[position] < 2 * (cell << shift) { position += 1 }

    directory.push(u32(position))
  }

  directory
}

// With odd rules, a gap could hold no end of barred blocks, so those are limited too.
const max_steps_in_gap = 64

fn add_gap(
  edit items: List<Item>,
  edit wide_ends: List<Size>,
  value: ProofOnly<List<u8>>,
  digits: DigitCount,
  gap: Run,
  barred: Matcher,
) {
  proved require are_listed(items, wide_ends, value, barred, digits, gap.first)
  proved require 0 <= gap.first <= gap.last + 1 <= pow10(digits)
  proved require every number in gap.first..gap.last + 1 { not sets.have(value, digits, number) }
  claim are_listed(items, wide_ends, value, barred, digits, gap.last + 1)

  size_before = items.size
  var number = gap.first
  for step in 0..max_steps_in_gap {
    invariant (old items).is_prefix_of(items)
      and number >= gap.first
      and (step == 0 or gap.first <= gap.last)
    invariant are_listed(items, wide_ends, value, barred, digits, min(number, gap.last + 1))

    if number > gap.last { return }
    if items.size - size_before == max_listed_gap { break }
    ending = Ending { digits, number }
    if barred.bars(ending) and barred.block_around(start, ending) is some(block) {
      number = block.last + 1
    } else {
      items.push(2 * number)
      number += 1
    }
  }

  items.truncate(size_before)
  items.extend([2 * gap.first + 1, 2 * gap.last + 1])
  wide_ends.push(items.size - 1)
}

// Returns the position of the first item that's at least this number, or none if the number is in a
// wide gap.
pub inline fn Crowd.position_of(self, number: Int) -> Size? {
  claim if result is some(position) {
    0 < position < @items.size
      and @items[position - 1] >> 1 < number
      and (@items[position] == 2 * number or @items[position] >> 1 > number)
      and not @ends_wide_gap_at(position)
  }

  var position = Int(@directory[number >> @shift])

  // A cell seldom has more items than this, and then nothing branches on how many it has.
  prove (number >> @shift) << @shift <= number
  for _ in 0..2 {
    invariant 0 <= position <= @items.size and every at in 0..position { @items[at] < 2 * number }

    position += Int(@items[position] < 2 * number)
  }

  if @items[position] < 2 * number {
    position += @items[position..].partition_point(item => item < 2 * number)
  }

  item = @items[position]
  if (item & 1) == 1 and (item == 2 * number + 1 or @ends_wide_gap(position)) {
    none
  } else {
    position
  }
}

pub spec fn Crowd.ends_wide_gap_at(self, position: Int) -> Bool {
  any end in @wide_ends { end == position }
}

fn Crowd.ends_wide_gap(self, position: Int) -> Bool {
  claim result == @ends_wide_gap_at(position)

  @wide_ends.get(@wide_ends.partition_point(end => end < position)) == position
}
