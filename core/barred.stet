// Finds barred numbers in a name, with one step for each digit however many are barred
// (Aho-Corasick). For an ending, the last three digits are looked up in a bitmap instead, which
// answers for its neighbors too.

part proofs/barred_names, proofs/barred_nodes, proofs/barred_tables

import ./endings { DigitCount, Ending, digits_of, power_of_ten }
import ./folding { fold_of, folded_byte, folded_bytes, visible_part }
import ./runs { Run }
import ./tables { tabulate }
import ./words { are_same_outside, is_set }

// Stands for the longest start of a barred number that the digits so far end with.
pub type State = Size

pub const start: State = 0

type Node {
  next: [State; 10] = [start; 10],
  // The length of the longest barred number that ends here, or 0 if none does.
  match_size: Size = 0,
}

// A digit, or 10 for a step that stays where it is.
type Step = u8 where it <= 10

pub type Matcher {
  nodes: List<Node>,
  // The nodes' steps again, but a barred number leads to one more state, which is never left.
  steps: List<[State; 16]>,
  // For each of those states, a row of bits that says which one, two or three more digits would end
  // in the last of them.
  rows: List<u8>,
  // The state that each of the triples leads to from the start.
  first_states: List<State>,
}
  claim stay_inside(@nodes) and are_steps_of(@steps, @nodes)
  claim are_rows_of(@rows, @steps, 3) and are_first_states_of(@first_states, @steps)

// The state that some more text leads to, or none if a barred number ends anywhere in it.
pub spec fn Matcher.after(self, state: Int, text: [u8]) -> Int? {
  last = run(@steps, state, text)
  if last < @nodes.size { last } else { none }
}

pub spec fn Matcher.meets(self, state: Int, text: [u8]) -> Bool {
  run(@steps, state, text) == @nodes.size
}

pub spec fn Matcher.has_state(self, state: Int) -> Bool { 0 <= state < @nodes.size }

// Whether these bits say which endings are barred, from this one to the end of its window.
pub spec fn Matcher.has_window(self, bits: u64, before: Int, digits: Int, number: Int) -> Bool {
  every k in 0..56 {
    if number % 1000 + k < 1000 and number + k < pow10(digits) {
      has_bit(bits, k) == @meets(before, digits_of(number + k, digits))
    }
  }
}

// Where a row's bits start, by the count of digits. The one for no digits is the state's own.
const row_starts =
  tabulate([u16(0); endings.max_digits + 1], digits => [u16(1216), 0, 16, 128][min(digits, 3)])

// This leaves room to load or store a word at any of a row's bits.
const row_size = 160

// The steps for each string of up to three digits, shortest first.
const triples = Triples.all()

type Triples { steps: List<[Step; 3]> }
  claim @steps.size == 1111 and every at in 0..1111 { @steps[at] == triple_at(at) }

fn Triples.all() -> Triples { Triples { steps: List.filled_by(1111, at => triple_at(at)) } }

fn triple_at(at: Int) -> [Step; 3] {
  require 0 <= at < 1111

  if at >= 111 {
    return [Step((at - 111) / 100), Step((at - 111) / 10 % 10), Step((at - 111) % 10)]
  }

  if at >= 11 { return [10, Step((at - 11) / 10), Step((at - 11) % 10)] }
  [10, 10, if at >= 1 { Step(at - 1) } else { 10 }]
}

const triple_starts: [u8; 4] = [0, 1, 11, 111]

// Whether these digits are one of the numbers.
pub spec fn is_one_of(numbers: [Int], text: [u8]) -> Bool {
  any number in numbers { text == signed_decimal(number) }
}

pub fn Matcher.new(numbers: [Int]) -> Matcher {
  require numbers.all(number => number >= 0)
  claim result.is_for(numbers)

  texts = numbers.map(number => "{number}")
  var labels: ProofOnly<List<List<u8>>> = proof_only([])
  var nodes = trie_of(texts, edit labels)

  add_fallbacks(edit nodes, labels, proof_only(numbers))
  proof every_text_is_followed(nodes, labels, numbers)
  steps = tabulate_steps(nodes)
  Matcher { nodes, rows: tabulate_rows(steps), first_states: tabulate_first_states(steps), steps }
}

// Adds all the first digits, and then all the second ones, so that shorter starts come first. A
// state's label is the digits that lead to it.
fn trie_of(texts: [Text], edit labels: ProofOnly<List<List<u8>>>) -> List<Node> {
  proved require every text in texts { text.size > 0 }
  claim is_trie(result, labels) and matches_only_texts(result, labels, texts)
  claim every text in texts {
    any state in 0..labels.size { labels[state] == text and result[state].match_size > 0 }
  }

  var nodes: List<Node> = [Node {}], states = List.filled(texts.size, start)
  labels = proof_only([[]])
  longest = texts.map(text => text.size).max() else 0
  for depth in 0..longest {
    for at, text in texts {
      invariant is_trie(nodes, labels)
        and matches_only_texts(nodes, labels, texts)
        and states.size == texts.size
      invariant every label in labels { label.size <= depth + 1 }
      invariant every i in 0..texts.size {
        has_reached(nodes, labels, states[i], texts[i], depth + Int(i < at))
      }

      byte = text.get(depth) else continue
      states[at] = child_of(edit nodes, edit labels, states[at], byte)
      if depth + 1 == text.size { nodes[states[at]].match_size = text.size }
    }
  }

  nodes
}

// Returns the state after one more digit, which it adds if it's new.
inline fn child_of(
  edit nodes: List<Node>,
  edit labels: ProofOnly<List<List<u8>>>,
  state: State,
  byte: u8,
) -> State {
  proved require is_trie(nodes, labels) and state < nodes.size
  proved require every label in labels { label.size <= labels[state].size + 1 }
  claim is_trie(nodes, labels)
    and 0 < result < nodes.size
    and labels[result] == (old labels)[state] + [byte]
  claim nodes.size == old nodes.size
    or (nodes.size == old nodes.size + 1
      and result == old nodes.size
      and nodes[result].match_size == 0)
  claim every s in 0..old nodes.size {
    labels[s] == (old labels)[s] and nodes[s].match_size == (old nodes)[s].match_size
  }

  if nodes[state].next[byte - '0'] == start {
    nodes[state].next[byte - '0'] = nodes.size
    nodes.push(Node {})
    labels = proof_only(labels + [labels[state] + [byte]])
  }

  nodes[state].next[byte - '0']
}

// Fills in the steps that a trie lacks. A state's fallback is the one for its digits without the
// first. That's shorter, so it has always been filled in already.
fn add_fallbacks(
  edit nodes: List<Node>,
  labels: ProofOnly<List<List<u8>>>,
  numbers: ProofOnly<List<Int>>,
) {
  spec trie = old nodes

  proved require is_trie(nodes, labels)
    and are_labels(labels, numbers)
    and matches_just_numbers(nodes, labels, numbers)
  claim nodes.size == labels.size
    and every state in 0..nodes.size { is_finished(nodes[state], labels, numbers, state) }

  var fallbacks = List.filled(nodes.size, start)
  for state in 1..nodes.size {
    invariant every s in 0..nodes.size {
      if s < state { is_finished(nodes[s], labels, numbers, s) } else { nodes[s] == trie[s] }
    }

    fallback = fallbacks[state]
    proof fallback_is_earlier(trie, labels, fallbacks, state)
    other = nodes[fallback]
    var node = nodes[state]
    proof match_is_longest(trie, labels, numbers, state, fallback, other.match_size)
    node.match_size = max(node.match_size, other.match_size)
    for digit in 0..10 {
      invariant every d in 0..10 {
        if d < digit {
          is_longest_label(labels, labels[state] + [digit_byte(d)], node.next[d])
        } else {
          node.next[d] == trie[state].next[d]
        }
      }

      invariant every s in 0..state + 1 {
        every d in 0..10 {
          (s == state and d >= digit) or has_fallback(labels, fallbacks, trie[s].next[d])
        }
      }

      proof step_is_longest(trie, labels, state, fallback, digit, other.next[digit])
      child = node.next[digit]
      if child == start {
        node.next[digit] = other.next[digit]
      } else {
        fallbacks[child] = other.next[digit]
      }
    }

    nodes[state] = node
  }
}

fn tabulate_steps(nodes: [Node]) -> List<[State; 16]> {
  proved require stay_inside(nodes)
  claim are_steps_of(result, nodes)

  var steps = List<[State; 16]>.filled_by(nodes.size + 1, state => [state; 16])
  for state, node in nodes {
    for digit, next in node.next {
      invariant every s in 0..steps.size {
        every d in 0..11 {
          steps[s][d]
            == if s < state or (s == state and d < digit) { step_of(nodes, s, d) } else { s }
        }
      }

      steps[state][digit] = if nodes[next].match_size > 0 { nodes.size } else { next }
    }
  }

  steps
}

fn tabulate_first_states(steps: [[State; 16]]) -> List<State> {
  claim are_first_states_of(result, steps)

  var states: List<State> = [start]
  states.reserve_exact(triples.steps.size - 1)
  for shorter in 0..triple_starts[3] { states.extend(steps[states[shorter]][..10]) }

  states
}

fn tabulate_rows(steps: [[State; 16]]) -> List<u8> {
  proved require are_closed(steps)
  claim are_rows_of(result, steps, 3)

  var rows = List.filled(steps.size * row_size, u8(0))
  rows[rows.size - row_size + row_starts[0] / 8] = 1
  prove every state in 0..steps.size { is_row_of(rows, steps, state, 0) }
  for digits in 1..4 {
    for state in 0..steps.size {
      invariant every earlier in 0..state { is_row_of(rows, steps, earlier, digits) }

      spec before = rows
      fill_row(edit rows, steps[state], state, digits)
      proof row_is_filled(before, rows, steps, state, digits)
    }
  }

  rows
}

// The bits for more digits are those for one fewer, from each of the ten next states in turn.
inline fn fill_row(edit rows: [u8], step: [State; 16], state: State, digits: DigitCount) {
  spec before = old rows
  spec row = bit_of(state, digits)

  proved require 1 <= digits <= 3
  claim is_filled(before, rows, step, state, digits)

  size = power_of_ten(digits - 1)
  width = min(size, 50)
  var position = 8 * state * row_size + row_starts[digits], pending = u64(0)
  for first in 0..10 {
    invariant position == row + first * size and is_pending(pending, rows, position)
    invariant are_same_outside(before, rows, row, position + 64)

    var done = 0
    while done < size {
      invariant done == 0 or done == width or done == size
      invariant position == row + first * size + done and is_pending(pending, rows, position)
      invariant every d in 0..first {
        is_copied(before, rows, bit_of(step[d], digits - 1), row + d * size, size)
      }

      invariant is_copied(before, rows, bit_of(step[first], digits - 1), row + first * size, done)

      bits = row_bits(rows, step[first], row_starts[digits - 1] + done)
      put_bits(edit rows, position, edit pending, bits, width)

      prove every at in position..position + width {
        is_set(rows, at) == is_set(before, at - position + done + bit_of(step[first], digits - 1))
      } by {
        prove not row
          <= at - position + done + bit_of(step[first], digits - 1)
          < row + 10 * size + 64
      }

      position += width
      done += width
    }
  }
}

// `pending` has the bits of the position's byte that come before it, so that it needn't be loaded.
inline fn put_bits(edit rows: [u8], position: Size, edit pending: u64, bits: u64, width: Int) {
  proved require 0 <= width <= 50 and is_pending(pending, rows, position)
  claim is_pending(pending, rows, position + width)
  claim are_same_outside(old rows, rows, position, position + 64)
  claim every at in position..position + width { is_set(rows, at) == has_bit(bits, at - position) }

  spec before = rows
  word = pending | ((bits & words.low_bits(width)) << (position % 8))

  words.store(edit rows, position / 8, word)
  pending = word >> ((position % 8 + width) / 8 * 8)
}

inline fn row_bits(rows: [u8], state: State, position: Size) -> u64 {
  claim every k in 0..56 {
    has_bit(result, k) == is_set(rows, 8 * row_size * state + position + k)
  }

  word = words.load(rows, state * row_size + position / 8)

  word >> (position % 8)
}

// Returns a bit for this ending and each one after it, which is set if that ending completes a
// barred number. Only the first 56 count, as far as the next thousand or the next length of ending.
pub inline fn Matcher.bits_from(self, before: State, ending: Ending) -> u64 {
  claim if ending.fits() and @has_state(before) {
    @has_window(result, before, ending.digits, ending.number)
  }

  number = ending.number
  state = @step_over(before, max(ending.digits - 3, 0), number / 1000)
  proof if ending.fits() and @has_state(before) {
    window_is_in_row(self, before, ending.digits, number)
  }

  row_bits(@rows, state, row_starts[ending.digits] + number % 1000)
}

// The same, for an ending that follows no other digits.
pub inline fn Matcher.bits_for(self, ending: Ending) -> u64 {
  claim if ending.fits() { @has_window(result, start, ending.digits, ending.number) }

  if ending.digits > 6 { return @bits_for_long(ending) }
  number = ending.number
  state = @first_states[triple_starts[max(ending.digits - 3, 0)] + number / 1000]
  proof if ending.fits() {
    window_is_in_row(self, start, ending.digits, number)
    first_state_is_run(@first_states, @steps, max(ending.digits - 3, 0), number / 1000)
  }

  row_bits(@rows, state, row_starts[ending.digits] + number % 1000)
}

fn Matcher.bits_for_long(self, ending: Ending) -> u64 { @bits_from(start, ending) }

// Returns the state after an ending that follows no other digits, or none if it has a barred
// number.
pub inline fn Matcher.state_after(self, ending: Ending) -> State? {
  claim if ending.fits() { result == @after(start, ending.text()) }

  state = @step_over(start, ending.digits, ending.number)
  if state < @nodes.size { state } else { none }
}

inline fn Matcher.step_over(self, before: State, digits: DigitCount, number: Int) -> State {
  spec is_valid = 0 <= number < pow10(digits) and before < @steps.size

  claim if is_valid { result == run(@steps, before, digits_of(number, digits)) }

  var state = before, left = digits, rest = number
  while left > 3 {
    invariant if is_valid {
      0 <= rest < pow10(left)
        and state < @steps.size
        and run(@steps, state, digits_of(rest, left))
          == run(@steps, before, digits_of(number, digits))
    }

    proof if is_valid {
      endings.digits_cut(rest, left, left - 3)
      runs_join(
        @steps,
        state,
        digits_of(rest / pow10(left - 3), 3),
        digits_of(rest % pow10(left - 3), left - 3),
      )
    }

    left -= 3
    state = @step_over_triple(state, 3, rest / power_of_ten(left))
    rest %= power_of_ten(left)
  }

  @step_over_triple(state, left, rest)
}

inline fn Matcher.step_over_triple(self, before: State, digits: Int, number: Int) -> State {
  proved require 0 <= digits <= 3
  claim if 0 <= number < pow10(digits) {
    result == run(@steps, before, digits_of(number, digits))
  } by {
    unfold run(@steps, before, digits_of(number, digits)) 4
  }

  [first, second, third] = triples.steps[triple_starts[digits] + number]
  @steps[@steps[@steps[before][first]][second]][third]
}

// Whether a name has a barred number, given its visible bytes before they're folded. That's when
// some of them fold to the number's digits, and at least one of those was written as a digit.
pub spec fn has_barred(numbers: [Int], written: [u8]) -> Bool {
  decreases written.size

  written.size > 0
    and (ends_barred(numbers, written) or has_barred(numbers, written[..written.size - 1]))
}

pub spec fn ends_barred(numbers: [Int], written: [u8]) -> Bool {
  any first in 0..written.size {
    is_one_of(numbers, folded_bytes(written)[first..])
      and any at in first..written.size { written[at].is_digit() }
  }
}

// The state at the end of those bytes.
pub spec fn Matcher.state_of(self, written: [u8]) -> Int { walk(@nodes, folded_bytes(written)) }

// Whether this is the state at the end of a name, or none if the name has a barred number.
pub spec fn Matcher.has_scanned(self, written: [u8], state: State?) -> Bool {
  (state is none) == @flags(written) and if state is some(last) { last == @state_of(written) }
}

// Returns the state at the end of a name, or none if the name has a barred number. A letter can
// stand for a digit, as in "42O", but letters alone aren't a number: barring 11 doesn't bar "Bill".
pub fn Matcher.scan(self, name: Str) -> State? {
  claim @has_scanned(visible_part(folding.latin_of(name)), result)

  latin = folding.latinize(name)
  var state = start, letters_since_digit = 0, is_barred = false
  for at, written in latin {
    spec before = visible_part(latin[..at])

    invariant state == @state_of(before)
      and letters_since_digit == letters_at_end(before)
      and is_barred == @flags(before)

    byte = folding.fold_byte(written)
    if byte == 0 { continue }
    prove visible_part(latin[..at + 1]) == before + [written]
      and folded_bytes(before + [written]) == folded_bytes(before) + [byte]
    state = if byte.is_digit() { @nodes[state].next[byte - '0'] } else { start }
    letters_since_digit = if written.is_digit() { 0 } else { letters_since_digit + 1 }
    if @nodes[state].match_size > letters_since_digit { is_barred = true }
  }

  if is_barred { none } else { state }
}

// Returns the state after one more folded byte. It goes on past a barred number.
pub inline fn Matcher.follow(self, state: State, byte: u8) -> State {
  if byte.is_digit() { @nodes[state].next[byte - '0'] } else { start }
}

// Whether a barred number ends at the byte that led to this state.
pub inline fn Matcher.ends_number(self, state: State) -> Bool { @nodes[state].match_size > 0 }

// Whether a folded name has a barred number's digits. They may all have been letters, which only
// `scan` can tell.
pub fn Matcher.finds_in(self, folded: [u8]) -> Bool {
  claim result == @meets(start, folded)

  var state = start
  for at, byte in folded {
    invariant state < @nodes.size and state == run(@steps, start, folded[..at])

    proof runs_join(@steps, start, folded[..at + 1], folded[at + 1..])
    state = if byte.is_digit() { @steps[state][byte - '0'] } else { start }
    if state == @nodes.size { return true }
  }

  false
}

// If an ending completes a barred number, returns all the endings of its length that do so with the
// same first digits. With 69 barred, that's 16900 to 16999 for 16942.
pub fn Matcher.block_around(self, before: State, ending: Ending) -> Run? {
  spec is_valid = ending.fits() and @has_state(before)

  claim if is_valid { (result is not none) == @meets(before, ending.text()) }
  claim if is_valid and result is some(block) {
    0 <= block.first <= ending.number <= block.last < pow10(ending.digits)
      and every number in block.first..block.last + 1 {
        @meets(before, digits_of(number, ending.digits))
      }
  }

  proof if @nodes.size == 1 { one_node_bars_nothing(self, ending.text()) }
  if @nodes.size == 1 { return none }

  var digits = [u8(0); endings.max_digits], rest = ending.number
  for place in 0..ending.digits {
    invariant rest == ending.number / pow10(place)
    invariant every done in 0..place { digits[done] == ending.number / pow10(done) % 10 }

    digits[place] = u8(rest % 10)
    rest /= 10
  }

  var state = before
  for place in reverse 0..ending.digits {
    invariant if is_valid {
      state < @nodes.size
        and state
          == run(@steps, before, digits_of(ending.number / pow10(place), ending.digits - place))
    }

    prove if is_valid {
      run(@steps, before, digits_of(ending.number / pow10(place), ending.digits - place))
        == step_of(@nodes, state, digits[place])
    }

    state = @nodes[state].next[digits[place]]
    if @nodes[state].match_size > 0 {
      proof if is_valid {
        block_is_barred(self, before, ending.digits, ending.number, place)
      }

      first = ending.number.round_down(power_of_ten(place))
      prove first == ending.number / pow10(place) * pow10(place)
      return Run { first, last: first + power_of_ten(place) - 1 }
    }
  }

  none
}

pub inline fn Matcher.bars(self, ending: Ending) -> Bool {
  claim if ending.fits() { result == @meets(start, ending.text()) }

  (@bits_for(ending) & 1) == 1
}

// Whether every ending in the run has a barred number.
pub inline fn Matcher.bars_all(self, digits: DigitCount, run: Run) -> Bool {
  claim if result and run.last < pow10(digits) {
    every number in run.first..run.last + 1 { @meets(start, digits_of(number, digits)) }
  }

  var number = run.first
  while number <= run.last {
    ending = Ending { digits, number }
    if not @bars(ending) { return false }
    block = @block_around(start, ending) else panic("the bits agree with the nodes")
    number = block.last + 1
  }

  true
}
