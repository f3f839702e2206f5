// Finds the closest free endings in a table whose names keep changing.
//
// A stem's endings of one length make a tree of blocks, with a level for each digit. A block is
// full if each of its endings is held, or ends a barred number in the digits that vary within it.
// A search passes over a full block in one step, however the changes, the table's runs and the
// barred numbers are mixed in it.
//
// A barred number that ends in the digits that a block's endings share doesn't make it full, since
// those may have been typed as letters: barring 11 doesn't bar "Bill5".

import ./barred { Matcher, State }
import ./endings { DigitCount, Ending, power_of_ten }
import ./index { Index }
import ./runs { Run }
import ./sets { EndingSet }
import ./wishes { Wish }

// The endings that are the same as `first` but for their last `varying` digits.
data Block { digits: DigitCount, varying: DigitCount, first: Int }

// Whether a block is full, where the table alone would say otherwise. A block that isn't here
// counts as full if the table has all its endings. So one may be full unnoticed, which only costs
// time.
type Overrides = Map<Block, Bool>

const no_overrides = Overrides()

// Every call has to be given the same index.
pub type Vacancies { stems: Map<List<u8>, Overrides> = Map() }

// A table can't close a gap that's barred by a number of only 0s and 1s, so this records the blocks
// that are full but for those.
pub fn Vacancies.new(index: Index) -> Vacancies {
  var vacancies = Vacancies {}
  index.table.each_entry((stem, value) => {
    for set in sets.all_in(value) {
      gaps = barred_gaps(set, index.barred)
      if gaps.is_empty() { continue }
      edit overrides = vacancies.stems.get_or_insert_by(stem, () => Overrides())
      Tree(index, stem, set.digits).refresh(edit overrides, gaps)
      if overrides.is_empty() { vacancies.stems.swap_remove(stem) }
    }
  })

  vacancies
}

// Returns the first ending of each gap between two runs that's wholly barred.
fn barred_gaps(set: EndingSet, matcher: Matcher) -> List<Int> {
  var gaps = List<Int>(), previous: Run? = none
  for run in set.runs() {
    before = replace(edit previous, run) else continue
    gap = Run { first: before.last + 1, last: run.first - 1 }
    if gap.first <= gap.last and matcher.bars_all(set.digits, gap) { gaps.push(gap.first) }
  }

  gaps
}

// Records whether a name is now held, which is to say taken or reserved.
pub fn Vacancies.set(edit self, index: Index, stem: [u8], ending: Ending, is_held: Bool) {
  tree = Tree(index, stem, ending.digits)
  edit overrides = @stems.get_or_insert_by(stem, () => Overrides())
  tree.record(edit overrides, tree.block_around(ending.number, varying: 0), is_held)
  tree.refresh(edit overrides, [ending.number])
  if overrides.is_empty() { @stems.swap_remove(stem) }
}

// Returns up to `count` free numbers for a wish whose stem isn't barred, and folds to `folded`. The
// closest come first, and the higher of a tie. A wish with no number counts up from 1.
pub fn Vacancies.closest(self, index: Index, wish: Wish, folded: [u8], count: Size) -> List<Int> {
  claim result.size <= count

  target = wish.number else 1
  var numbers = List<Int>(), above = @next(index, wish, folded, target, :up), below: Int? = none
  if wish.number is not none {
    below = @next(index, wish, folded, min(target - 1, wish.highest), :down)
  }

  while numbers.size < count {
    if above is some(high) and not (below is some(low) and target - low < high - target) {
      numbers.push(high)
      above = @next(index, wish, folded, high + 1, :up)
    } else {
      low = below else break
      numbers.push(low)
      below = @next(index, wish, folded, low - 1, :down)
    }
  }

  numbers
}

type Direction = up | down

// Returns the wish's first free number from this one on, trying each length of ending in turn.
fn Vacancies.next(
  self,
  index: Index,
  wish: Wish,
  folded: [u8],
  from: Int,
  direction: Direction,
) -> Int? {
  var number = from
  while 0 <= number <= wish.highest {
    digits = wish.digits_for(number)
    left = match direction {
      :up => Run { first: number, last: power_of_ten(digits) - 1 }
      :down => Run { first: wish.lowest_with(digits), last: number }
    }

    // If the folded stem ends in digits, the wish's numbers are one block of a longer ending's.
    (stem, Ending { digits: all_digits, number: offset }) = endings.split(folded, digits)
    tree = Tree(index, stem, all_digits)
    block = tree.block_around(offset, digits)
    wanted = Run { first: offset + left.first, last: offset + left.last }
    overrides = @stems.get(stem) else no_overrides
    if tree.first_free(overrides, block, tree.state_at(block), wanted, direction) is some(found) {
      return found - offset
    }

    number = if direction == :up { left.last + 1 } else { left.first - 1 }
  }

  none
}

// One stem's endings of one length, as the table has them.
type Tree { set: EndingSet, index: read Index, after_stem: State }

fn Tree.new(index: Index, stem: [u8], digits: DigitCount) -> Tree {
  from index

  var after_stem = barred.start
  for byte in stem { after_stem = index.barred.follow(after_stem, byte) }
  Tree { set: sets.find(index.table.get(stem) else [], digits), index, after_stem }
}

fn Tree.block_around(self, number: Int, varying: DigitCount) -> Block {
  Block { digits: @set.digits, varying, first: number.round_down(power_of_ten(varying)) }
}

fn Block.numbers(self) -> Run {
  Run { first: @first, last: @first + power_of_ten(@varying) - 1 }
}

// The matcher's state after the digits that a block's endings share.
fn Tree.state_at(self, block: Block) -> State {
  var state = @after_stem
  for place in reverse block.varying..block.digits {
    state = @index.barred.follow(state, '0' + u8(block.first / power_of_ten(place) % 10))
  }

  state
}

// Returns the first free ending that's both in a block and wanted.
fn Tree.first_free(
  self,
  overrides: Overrides,
  block: Block,
  state: State,
  wanted: Run,
  direction: Direction,
) -> Int? {
  if overrides.get(block) else @has_all(block) { return none }
  if block.varying == 0 {
    block.first
  } else {
    // allow(may-not-terminate): each level has one varying digit fewer, of at most 18.
    @first_in_parts(overrides, block, state, wanted, direction)
  }
}

// The same, but it looks into the block's ten parts even if it counts as full.
fn Tree.first_in_parts(
  self,
  overrides: Overrides,
  block: Block,
  state: State,
  wanted: Run,
  direction: Direction,
) -> Int? {
  varying = DigitCount(block.varying - 1)
  for step in 0..10 {
    digit = if direction == :up { step } else { 9 - step }
    part = Block { ..block, varying, first: block.first + digit * power_of_ten(varying) }
    if part.numbers().last < wanted.first or part.first > wanted.last { continue }
    next = @index.barred.follow(state, '0' + u8(digit))
    if @index.barred.ends_number(next) { continue }
    if @first_free(overrides, part, next, wanted, direction) is some(found) { return found }
  }

  none
}

fn Tree.has_all(self, block: Block) -> Bool { @set.has_all(block.numbers()) }

fn Tree.record(self, edit overrides: Overrides, block: Block, is_full: Bool) {
  if is_full == @has_all(block) { overrides.swap_remove(block) } else { overrides[block] = is_full }
}

// Works out again whether each block around these rising numbers is full. The smallest go first,
// since a larger one relies on its parts.
fn Tree.refresh(self, edit overrides: Overrides, numbers: [Int]) {
  for varying in 1..@set.digits + 1 {
    for together in numbers.chunks_by(number => number / power_of_ten(varying)) {
      block = @block_around(together[0], varying)
      free = @first_in_parts(overrides, block, @state_at(block), block.numbers(), :up)
      @record(edit overrides, block, is_full: free is none)
    }
  }
}
