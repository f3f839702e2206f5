// Finds barred numbers in a name, with one step for each digit however many are barred
// (Aho-Corasick). For an ending, the last three digits are looked up in a bitmap instead, which
// answers for its neighbors too.

part proofs/barred_tables

import ./endings { DigitCount, Ending, digits_of, power_of_ten }
import ./folding
import ./runs { Run }
import ./tables { tabulate }
import ./words { are_same_outside, is_set }

// Stands for the longest start of a barred number that the digits so far end with.
pub type State = Size

pub const start: State = 0

type Node {
  next: [State; 10] = [start; 10],
  // The length of the longest barred number that ends here, or 0 if none does.
  match_size: Size = 0,
}

// A digit, or 10 for a step that stays where it is.
type Step = u8 where it <= 10

pub type Matcher {
  nodes: List<Node>,
  // The nodes' steps again, but a barred number leads to one more state, which is never left.
  steps: List<[State; 16]>,
  // For each of those states, a row of bits that says which one, two or three more digits would end
  // in the last of them.
  rows: List<u8>,
  // The state that each of the triples leads to from the start.
  first_states: List<State>,
}
  claim stay_inside(@nodes) and are_steps_of(@steps, @nodes)
  claim are_rows_of(@rows, @steps, 3) and are_first_states_of(@first_states, @steps)

// The state that some more text leads to, or none if a barred number ends anywhere in it.
pub spec fn Matcher.after(self, state: Int, text: [u8]) -> Int? {
  last = run(@steps, state, text)
  if last < @nodes.size { last } else { none }
}

pub spec fn Matcher.meets(self, state: Int, text: [u8]) -> Bool {
  run(@steps, state, text) == @nodes.size
}

pub spec fn Matcher.has_state(self, state: Int) -> Bool { 0 <= state < @nodes.size }

// Whether these bits say which endings are barred, from this one to the end of its window.
pub spec fn Matcher.has_window(self, bits: u64, before: Int, digits: Int, number: Int) -> Bool {
  every k in 0..56 {
    if number % 1000 + k < 1000 and number + k < pow10(digits) {
      has_bit(bits, k) == @meets(before, digits_of(number + k, digits))
    }
  }
}

// Where a row's bits start, by the count of digits. The one for no digits is the state's own.
const row_starts =
  tabulate([u16(0); endings.max_digits + 1], digits => [u16(1216), 0, 16, 128][min(digits, 3)])

// This leaves room to load or store a word at any of a row's bits.
const row_size = 160

// The steps for each string of up to three digits, shortest first.
const triples = Triples.all()

type Triples { steps: List<[Step; 3]> }
  claim @steps.size == 1111 and every at in 0..1111 { @steps[at] == triple_at(at) }

fn Triples.all() -> Triples { Triples { steps: List.filled_by(1111, at => triple_at(at)) } }

fn triple_at(at: Int) -> [Step; 3] {
  require 0 <= at < 1111

  if at >= 111 {
    return [Step((at - 111) / 100), Step((at - 111) / 10 % 10), Step((at - 111) % 10)]
  }

  if at >= 11 { return [10, Step((at - 11) / 10), Step((at - 11) % 10)] }
  [10, 10, if at >= 1 { Step(at - 1) } else { 10 }]
}

const triple_starts: [u8; 4] = [0, 1, 11, 111]

pub fn Matcher.new(numbers: [Int]) -> Matcher {
  require numbers.all(number => number >= 0)

  var nodes: List<Node> = [Node {}]
  for number in numbers {
    invariant stay_inside(nodes)

    text = "{number}"
    var state = start
    for byte in text.bytes {
      invariant stay_inside(nodes) and state < nodes.size

      if nodes[state].next[byte - '0'] == start {
        nodes[state].next[byte - '0'] = nodes.size
        nodes.push(Node {})
      }

      state = nodes[state].next[byte - '0']
    }

    nodes[state].match_size = text.size
  }

  add_fallbacks(edit nodes)
  steps = tabulate_steps(nodes)
  Matcher { nodes, rows: tabulate_rows(steps), first_states: tabulate_first_states(steps), steps }
}

// Fills in the steps that a trie lacks. A state's fallback is the one for its digits without the
// first, and going breadth first means that the fallback has always been filled in already.
fn add_fallbacks(edit nodes: List<Node>) {
  proved require stay_inside(nodes)
  claim stay_inside(nodes)

  var queue = Deque<(State, State)>()
  for child in nodes[start].next {
    if child != start { queue.push_back((child, start)) }
  }

  while queue.pop_front() is some((state, fallback)) {
    nodes[state].match_size = max(nodes[state].match_size, nodes[fallback].match_size)
    for digit in 0..10 {
      (child, other) = (nodes[state].next[digit], nodes[fallback].next[digit])
      if child == start {
        nodes[state].next[digit] = other
      } else {
        queue.push_back((child, other))
      }
    }
  }
}

fn tabulate_steps(nodes: [Node]) -> List<[State; 16]> {
  proved require stay_inside(nodes)
  claim are_steps_of(result, nodes)

  var steps = List<[State; 16]>.filled_by(nodes.size + 1, state => [state; 16])
  for state, node in nodes {
    invariant steps.size == nodes.size + 1
    invariant every s in 0..steps.size {
      every d in 0..11 {
        steps[s][d] == if s < state { step_of(nodes, s, d) } else { s }
      }
    }

    for digit, next in node.next {
      invariant steps.size == nodes.size + 1
      invariant every s in 0..steps.size {
        every d in 0..11 {
          steps[s][d]
            == if s < state or (s == state and d < digit) { step_of(nodes, s, d) } else { s }
        }
      }

      steps[state][digit] = if nodes[next].match_size > 0 { nodes.size } else { next }
    }
  }

  steps
}

fn tabulate_first_states(steps: [[State; 16]]) -> List<State> {
  claim are_first_states_of(result, steps)

  var states: List<State> = [start]
  states.reserve_exact(triples.steps.size - 1)
  for shorter in 0..triple_starts[3] {
    invariant states.size == 1 + 10 * shorter and lead_on(states, steps)

    states.extend(steps[states[shorter]][..10])
  }

  states
}

fn tabulate_rows(steps: [[State; 16]]) -> List<u8> {
  proved require are_closed(steps)
  claim are_rows_of(result, steps, 3)

  var rows = List.filled(steps.size * row_size, u8(0))
  rows[rows.size - row_size + row_starts[0] / 8] = 1
  prove every state in 0..steps.size { is_row_of(rows, steps, state, 0) }
  for digits in 1..4 {
    invariant are_rows_of(rows, steps, digits - 1)

    for state in 0..steps.size {
      invariant are_rows_of(rows, steps, digits - 1)
      invariant every earlier in 0..state { is_row_of(rows, steps, earlier, digits) }

      spec before = rows
      fill_row(edit rows, steps[state], state, digits)
      proof row_is_filled(before, rows, steps, state, digits)
    }
  }

  rows
}

// The bits for more digits are those for one fewer, from each of the ten next states in turn.
inline fn fill_row(edit rows: [u8], step: [State; 16], state: State, digits: DigitCount) {
  spec before = old rows
  spec row = bit_of(state, digits)

  proved require 1 <= digits <= 3
  claim is_filled(before, rows, step, state, digits)

  size = power_of_ten(digits - 1)
  width = min(size, 50)
  var position = 8 * state * row_size + row_starts[digits], pending = u64(0)
  for first in 0..10 {
    invariant position == row + first * size and is_pending(pending, rows, position)
    invariant are_same_outside(before, rows, row, position + 64)
    invariant every d in 0..first {
      is_copied(before, rows, bit_of(step[d], digits - 1), row + d * size, size)
    }

    var done = 0
    while done < size {
      invariant done == 0 or done == width or done == size
      invariant position == row + first * size + done and is_pending(pending, rows, position)
      invariant are_same_outside(before, rows, row, position + 64)
      invariant every d in 0..first {
        is_copied(before, rows, bit_of(step[d], digits - 1), row + d * size, size)
      }

      invariant is_copied(before, rows, bit_of(step[first], digits - 1), row + first * size, done)

      bits = row_bits(rows, step[first], row_starts[digits - 1] + done)
      spec earlier = rows
      put_bits(edit rows, position, edit pending, bits, width)
      prove every d in 0..first {
        is_copied(before, rows, bit_of(step[d], digits - 1), row + d * size, size)
      } by {
        prove is_copied(before, earlier, bit_of(step[d], digits - 1), row + d * size, size)
        prove row + d * size + size <= position by { cases digits }
      }

      prove every at in position..position + width {
        is_set(rows, at) == is_set(before, at - position + done + bit_of(step[first], digits - 1))
      } by {
        prove is_set(earlier, at - position + done + bit_of(step[first], digits - 1))
          == has_bit(bits, at - position)
        prove not row
            <= at - position + done + bit_of(step[first], digits - 1)
            < row + 10 * size + 64 by {
          cases digits
        }
      }

      position += width
      done += width
    }
  }
}

// `pending` has the bits of the position's byte that come before it, so that it needn't be loaded.
inline fn put_bits(edit rows: [u8], position: Size, edit pending: u64, bits: u64, width: Int) {
  proved require 0 <= width <= 50 and is_pending(pending, rows, position)
  claim is_pending(pending, rows, position + width)
  claim are_same_outside(old rows, rows, position, position + 64)
  claim every at in position..position + width { is_set(rows, at) == has_bit(bits, at - position) }

  spec before = rows
  word = pending | ((bits & words.low_bits(width)) << (position % 8))
  prove every k in 0..64 {
    has_bit(word, k)
      == if k < position % 8 {
        has_bit(pending, k)
      } else {
        k < position % 8 + width and has_bit(bits, k - position % 8)
      }
  }

  words.store(edit rows, position / 8, word)
  pending = word >> ((position % 8 + width) / 8 * 8)
  prove every k in 0..64 {
    has_bit(pending, k) == has_bit(word, k + (position % 8 + width) / 8 * 8)
  }
}

inline fn row_bits(rows: [u8], state: State, position: Size) -> u64 {
  claim every k in 0..56 {
    has_bit(result, k) == is_set(rows, 8 * row_size * state + position + k)
  }

  word = words.load(rows, state * row_size + position / 8)
  prove every k in 0..56 {
    has_bit(word >> (position % 8), k) == has_bit(word, k + position % 8)
  }

  word >> (position % 8)
}

// Returns a bit for this ending and each one after it, which is set if that ending completes a
// barred number. Only the first 56 count, as far as the next thousand or the next length of ending.
pub inline fn Matcher.bits_from(self, before: State, ending: Ending) -> u64 {
  claim if ending.fits() and @has_state(before) {
    @has_window(result, before, ending.digits, ending.number)
  }

  number = ending.number
  state = @step_over(before, max(ending.digits - 3, 0), number / 1000)
  proof if ending.fits() and @has_state(before) {
    window_is_in_row(self, before, ending.digits, number)
  }

  row_bits(@rows, state, row_starts[ending.digits] + number % 1000)
}

// The same, for an ending that follows no other digits.
pub inline fn Matcher.bits_for(self, ending: Ending) -> u64 {
  claim if ending.fits() { @has_window(result, start, ending.digits, ending.number) }

  if ending.digits > 6 { return @bits_for_long(ending) }
  number = ending.number
  state = @first_states[triple_starts[max(ending.digits - 3, 0)] + number / 1000]
  proof if ending.fits() {
    window_is_in_row(self, start, ending.digits, number)
    first_state_is_run(@first_states, @steps, max(ending.digits - 3, 0), number / 1000)
  }

  row_bits(@rows, state, row_starts[ending.digits] + number % 1000)
}

fn Matcher.bits_for_long(self, ending: Ending) -> u64 { @bits_from(start, ending) }

// Returns the state after an ending that follows no other digits, or none if it has a barred
// number.
pub inline fn Matcher.state_after(self, ending: Ending) -> State? {
  claim if ending.fits() { result == @after(start, ending.text()) }

  state = @step_over(start, ending.digits, ending.number)
  if state < @nodes.size { state } else { none }
}

inline fn Matcher.step_over(self, before: State, digits: DigitCount, number: Int) -> State {
  spec is_valid = 0 <= number < pow10(digits) and before < @steps.size

  claim if is_valid { result == run(@steps, before, digits_of(number, digits)) }

  var state = before, left = digits, rest = number
  while left > 3 {
    invariant if is_valid {
      0 <= rest < pow10(left)
        and state < @steps.size
        and run(@steps, state, digits_of(rest, left))
          == run(@steps, before, digits_of(number, digits))
    }

    proof if is_valid {
      endings.digits_cut(rest, left, left - 3)
      runs_join(
        @steps,
        state,
        digits_of(rest / pow10(left - 3), 3),
        digits_of(rest % pow10(left - 3), left - 3),
      )
    }

    left -= 3
    state = @step_over_triple(state, 3, rest / power_of_ten(left))
    rest %= power_of_ten(left)
  }

  @step_over_triple(state, left, rest)
}

inline fn Matcher.step_over_triple(self, before: State, digits: Int, number: Int) -> State {
  proved require 0 <= digits <= 3
  claim if 0 <= number < pow10(digits) {
    result == run(@steps, before, digits_of(number, digits))
  } by {
    cases digits
    unfold digits_of(number, digits) 4
    unfold run(@steps, before, digits_of(number, digits)) 4
  }

  [first, second, third] = triples.steps[triple_starts[digits] + number]
  @steps[@steps[@steps[before][first]][second]][third]
}

// Returns the state at the end of a name, or none if the name has a barred number. A letter can
// stand for a digit, as in "42O", but letters alone aren't a number: barring 11 doesn't bar "Bill".
pub fn Matcher.scan(self, name: Str) -> State? {
  var state = start, letters_since_digit = 0, is_barred = false
  folding.each_folded(name, (byte, is_written_digit) => {
    state = if byte.is_digit() { @nodes[state].next[byte - '0'] } else { start }
    letters_since_digit = if is_written_digit { 0 } else { letters_since_digit + 1 }
    if @nodes[state].match_size > letters_since_digit { is_barred = true }
  })

  if is_barred { none } else { state }
}

// Whether a folded name has a barred number's digits. They may all have been letters, which only
// `scan` can tell.
pub fn Matcher.finds_in(self, folded: [u8]) -> Bool {
  claim result == @meets(start, folded)

  var state = start
  for at, byte in folded {
    invariant state < @nodes.size and state == run(@steps, start, folded[..at])

    proof runs_join(@steps, start, folded[..at + 1], folded[at + 1..])
    state = if byte.is_digit() { @steps[state][byte - '0'] } else { start }
    if state == @nodes.size { return true }
  }

  false
}

// If an ending completes a barred number, returns all the endings of its length that do so with the
// same first digits. With 69 barred, that's 16900 to 16999 for 16942.
pub fn Matcher.block_around(self, before: State, ending: Ending) -> Run? {
  if @nodes.size == 1 { return none }

  var digits = [u8(0); endings.max_digits], rest = ending.number
  for place in 0..ending.digits {
    digits[place] = u8(rest % 10)
    rest /= 10
  }

  var state = before
  for place in reverse 0..ending.digits {
    state = @nodes[state].next[digits[place]]
    if @nodes[state].match_size > 0 {
      first = ending.number.round_down(power_of_ten(place))
      return Run { first, last: first + power_of_ten(place) - 1 }
    }
  }

  none
}

// Returns a matcher for the barred numbers that letters can't spell, which are those with a digit
// over 1. If a folded name has one of them, then it's barred however it was written.
pub fn Matcher.for_folded_names(numbers: [Int]) -> Matcher {
  Matcher(numbers.filter(number => "{number}".bytes.any(digit => digit > '1')))
}

pub inline fn Matcher.bars(self, ending: Ending) -> Bool {
  claim if ending.fits() { result == @meets(start, ending.text()) }

  (@bits_for(ending) & 1) == 1
}

// Whether every ending in the run has a barred number.
pub inline fn Matcher.bars_all(self, digits: DigitCount, run: Run) -> Bool {
  var number = run.first
  while number <= run.last {
    ending = Ending { digits, number }
    if not @bars(ending) { return false }
    block = @block_around(start, ending) else panic("the bits agree with the nodes")
    number = block.last + 1
  }

  true
}
