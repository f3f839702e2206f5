// Finds barred numbers in a name, with one step for each digit however many are barred
// (Aho-Corasick). For an ending, the last three digits are looked up in a bitmap instead, which
// answers for its neighbors too.

import ./endings { DigitCount, Ending, power_of_ten }
import ./folding
import ./runs { Run }
import ./tables { tabulate }
import ./words

// Stands for the longest start of a barred number that the digits so far end with.
pub type State = Size

pub const start: State = 0

type Node {
  next: [State; 10] = [start; 10],
  // The length of the longest barred number that ends here, or 0 if none does.
  match_size: Size = 0,
}

// A digit, or 10 for a step that stays where it is.
type Step = u8 where it <= 10

pub type Matcher {
  nodes: List<Node>,
  // The nodes' steps again, but a barred number leads to one more state, which is never left.
  steps: List<[State; 16]>,
  // For each of those states, a row of bits that says which one, two or three more digits would end
  // in the last of them.
  rows: List<u8>,
  // The state that each of the triples leads to from the start.
  first_states: List<State>,
}

// Where a row's bits start, by the count of digits. The one for no digits is the state's own.
const row_starts =
  tabulate([u16(0); endings.max_digits + 1], digits => [u16(1216), 0, 16, 128][min(digits, 3)])

// This leaves room to load or store a word at any of a row's bits.
const row_size = 160

// The steps for each string of up to three digits, shortest first.
const triples: List<[Step; 3]> = [0, 1, 2, 3].flat_map(digits => {
  List.filled_by(10.pow(digits), number => tabulate([Step(0); 3], at => {
    place = 2 - at
    Step(if place < digits { number / 10.pow(place) % 10 } else { 10 })
  }))
})

const triple_starts: [u8; 4] = [0, 1, 11, 111]

pub fn Matcher.new(numbers: [Int]) -> Matcher {
  require numbers.all(number => number >= 0)

  var nodes: List<Node> = [Node {}]
  for number in numbers {
    text = "{number}"
    var state = start
    for byte in text.bytes {
      if nodes[state].next[byte - '0'] == start {
        nodes[state].next[byte - '0'] = nodes.size
        nodes.push(Node {})
      }

      state = nodes[state].next[byte - '0']
    }

    nodes[state].match_size = text.size
  }

  add_fallbacks(edit nodes)
  steps = tabulate_steps(nodes)
  Matcher { nodes, rows: tabulate_rows(steps), first_states: tabulate_first_states(steps), steps }
}

// Fills in the steps that a trie lacks. A state's fallback is the one for its digits without the
// first, and going breadth first means that the fallback has always been filled in already.
fn add_fallbacks(edit nodes: List<Node>) {
  var queue = Deque<(State, State)>()
  for child in nodes[start].next {
    if child != start { queue.push_back((child, start)) }
  }

  while queue.pop_front() is some((state, fallback)) {
    nodes[state].match_size = max(nodes[state].match_size, nodes[fallback].match_size)
    for digit in 0..10 {
      (child, other) = (nodes[state].next[digit], nodes[fallback].next[digit])
      if child == start {
        nodes[state].next[digit] = other
      } else {
        queue.push_back((child, other))
      }
    }
  }
}

fn tabulate_steps(nodes: [Node]) -> List<[State; 16]> {
  var steps = List<[State; 16]>.filled_by(nodes.size + 1, state => [state; 16])
  for state, node in nodes {
    for digit, next in node.next {
      steps[state][digit] = if nodes[next].match_size > 0 { nodes.size } else { next }
    }
  }

  steps
}

fn tabulate_first_states(steps: [[State; 16]]) -> List<State> {
  var states: List<State> = [start]
  states.reserve_exact(triples.size - 1)
  for shorter in 0..triple_starts[3] { states.extend(steps[states[shorter]][..10]) }
  states
}

// The bits for more digits are those for one fewer, from each of the ten next states in turn.
fn tabulate_rows(steps: [[State; 16]]) -> List<u8> {
  var rows = List.filled(steps.size * row_size, u8(0))
  rows[rows.size - row_size + row_starts[0] / 8] = 1
  for digits in 1..=3 {
    width = min(power_of_ten(digits - 1), 50)
    for state, step in steps {
      var at = state * row_size + row_starts[digits] / 8, pending = u64(0), pending_count = 0
      for next in step[..10] {
        for done in 0..power_of_ten(digits - 1) by 50 {
          bits = row_bits(rows, next, row_starts[digits - 1] + done) & words.low_bits(width)
          pending |= bits << pending_count
          rows.store_le64(at, pending)
          whole_bytes = (pending_count + width) / 8
          at += whole_bytes
          pending >>= 8 * whole_bytes
          pending_count = (pending_count + width) % 8
        }
      }
    }
  }

  rows
}

inline fn row_bits(rows: [u8], state: State, position: Size) -> u64 {
  rows.load_le64(state * row_size + position / 8) >> (position % 8)
}

// Returns a bit for this ending and each one after it, which is set if that ending completes a
// barred number. Only the first 56 count, as far as the next thousand or the next length of ending.
pub inline fn Matcher.bits_from(self, before: State, ending: Ending) -> u64 {
  number = ending.number
  state = @step_over(before, max(ending.digits - 3, 0), number / 1000)
  row_bits(@rows, state, row_starts[ending.digits] + number % 1000)
}

// The same, for an ending that follows no other digits.
pub inline fn Matcher.bits_for(self, ending: Ending) -> u64 {
  if ending.digits > 6 { return @bits_for_long(ending) }
  number = ending.number
  state = @first_states[triple_starts[max(ending.digits - 3, 0)] + number / 1000]
  row_bits(@rows, state, row_starts[ending.digits] + number % 1000)
}

fn Matcher.bits_for_long(self, ending: Ending) -> u64 { @bits_from(start, ending) }

// Returns the state after an ending that follows no other digits, or none if it has a barred
// number.
pub inline fn Matcher.state_after(self, ending: Ending) -> State? {
  state = @step_over(start, ending.digits, ending.number)
  if state < @nodes.size { state } else { none }
}

inline fn Matcher.step_over(self, before: State, digits: DigitCount, number: Int) -> State {
  var state = before, left = digits, rest = number
  while left > 3 {
    left -= 3
    state = @step_over_triple(state, triple_starts[3] + rest / power_of_ten(left))
    rest %= power_of_ten(left)
  }

  @step_over_triple(state, triple_starts[left] + rest)
}

inline fn Matcher.step_over_triple(self, before: State, triple: Int) -> State {
  [first, second, third] = triples[triple]
  @steps[@steps[@steps[before][first]][second]][third]
}

// Returns the state at the end of a name, or none if the name has a barred number. A letter can
// stand for a digit, as in "42O", but letters alone aren't a number: barring 11 doesn't bar "Bill".
pub fn Matcher.scan(self, name: Str) -> State? {
  var state = start, letters_since_digit = 0, is_barred = false
  folding.each_folded(name, (byte, is_written_digit) => {
    state = if byte.is_digit() { @nodes[state].next[byte - '0'] } else { start }
    letters_since_digit = if is_written_digit { 0 } else { letters_since_digit + 1 }
    if @nodes[state].match_size > letters_since_digit { is_barred = true }
  })

  if is_barred { none } else { state }
}

// Whether a folded name has a barred number's digits. They may all have been letters, which only
// `scan` can tell.
pub fn Matcher.finds_in(self, folded: [u8]) -> Bool {
  var state = start
  for byte in folded {
    state = if byte.is_digit() { @steps[state][byte - '0'] } else { start }
    if state == @nodes.size { return true }
  }

  false
}

// If an ending completes a barred number, returns all the endings of its length that do so with the
// same first digits. With 69 barred, that's 16900 to 16999 for 16942.
pub fn Matcher.block_around(self, before: State, ending: Ending) -> Run? {
  if @nodes.size == 1 { return none }

  var digits = [u8(0); endings.max_digits], rest = ending.number
  for place in 0..ending.digits {
    digits[place] = u8(rest % 10)
    rest /= 10
  }

  var state = before
  for place in reverse 0..ending.digits {
    state = @nodes[state].next[digits[place]]
    if @nodes[state].match_size > 0 {
      first = ending.number.round_down(power_of_ten(place))
      return Run { first, last: first + power_of_ten(place) - 1 }
    }
  }

  none
}

// Returns a matcher for the barred numbers that letters can't spell, which are those with a digit
// over 1. If a folded name has one of them, then it's barred however it was written.
pub fn Matcher.for_folded_names(numbers: [Int]) -> Matcher {
  Matcher(numbers.filter(number => "{number}".bytes.any(digit => digit > '1')))
}

pub inline fn Matcher.bars(self, ending: Ending) -> Bool { (@bits_for(ending) & 1) == 1 }

// Whether every ending in the run has a barred number.
pub inline fn Matcher.bars_all(self, digits: DigitCount, run: Run) -> Bool {
  var number = run.first
  while number <= run.last {
    ending = Ending { digits, number }
    if not @bars(ending) { return false }
    block = @block_around(start, ending) else panic("the bits agree with the nodes")
    number = block.last + 1
  }

  true
}
