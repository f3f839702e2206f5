// Lists the gaps of a set, for a stem that has nearly every ending taken. Its few free endings lie
// far apart, with many gaps between them that are only barred. Here they lie side by side, and a
// directory finds the closest at once.

import ./barred { Matcher, start }
import ./endings { DigitCount, Ending, power_of_ten }
import ./runs { Run }
import ./sets { EndingSet }

// Twice a number, if that ending is neither in the set nor barred. If it's one more than twice, the
// list doesn't say what the ending is: it's at an edge of a gap that's too wide to list, or it's
// out of range.
pub type Item = Int

pub type Crowd {
  pub readonly items: List<Item>,
  // The position of the first item that's at or after each multiple of 2 to the power of `shift`.
  directory: List<u32>,
  // The position of the item that ends each wide gap.
  wide_ends: List<Size>,
  shift: Int where 0 <= it < 64,
}

// There are this many items out of range at each end, so a reader can take several without looking.
pub const margin = 8

// A wider gap has enough free endings close together.
const max_listed_gap = 8

pub fn Crowd.new(set: EndingSet, barred: Matcher) -> Crowd {
  end = power_of_ten(set.digits)
  var items = List.filled(margin, -1), wide_ends = List<Size>(), gap_start = 0
  for run in set.runs() {
    add_gap(
      edit items,
      edit wide_ends,
      set.digits,
      Run { first: gap_start, last: run.first - 1 },
      barred,
    )
    gap_start = run.last + 1
  }

  add_gap(edit items, edit wide_ends, set.digits, Run { first: gap_start, last: end - 1 }, barred)
  items.grow_by(margin, 2 * end + 1)
  items.shrink_to_fit()

  shift = u64(end / items.size / 2).bit_width()
  var position = 0
  directory = List.filled_by((end >> shift) + 1, cell => {
    while items[position] < 2 * (cell << shift) { position += 1 }
    u32(position)
  })

  Crowd { items, directory, wide_ends, shift }
}

// With odd rules, a gap could hold no end of barred blocks, so those are limited too.
const max_steps_in_gap = 64

fn add_gap(
  edit items: List<Item>,
  edit wide_ends: List<Size>,
  digits: DigitCount,
  gap: Run,
  barred: Matcher,
) {
  size_before = items.size
  var number = gap.first
  for _ in 0..max_steps_in_gap {
    if number > gap.last { return }
    if items.size - size_before == max_listed_gap { break }
    ending = Ending { digits, number }
    if barred.bars(ending) and barred.block_around(start, ending) is some(block) {
      number = block.last + 1
    } else {
      items.push(2 * number)
      number += 1
    }
  }

  items.truncate(size_before)
  items.extend([2 * gap.first + 1, 2 * gap.last + 1])
  wide_ends.push(items.size - 1)
}

// Returns the position of the first item that's at least this number, or none if the number is in a
// wide gap.
pub inline fn Crowd.position_of(self, number: Int) -> Size? {
  var position = Int(@directory[number >> @shift])

  // A cell seldom has more items than this, and then nothing branches on how many it has.
  for _ in 0..2 { position += Int(@items[position] < 2 * number) }
  if @items[position] < 2 * number {
    position += @items[position..].partition_point(item => item < 2 * number)
  }

  item = @items[position]
  if (item & 1) == 1 and (item == 2 * number + 1 or @ends_wide_gap(position)) {
    none
  } else {
    position
  }
}

fn Crowd.ends_wide_gap(self, position: Int) -> Bool {
  @wide_ends.get(@wide_ends.partition_point(end => end < position)) == position
}
