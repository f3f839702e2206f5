// What a matcher's tables hold, in terms of its nodes.

part of barred

spec fn stay_inside(nodes: [Node]) -> Bool {
  nodes.size > 0 and nodes[start].match_size == 0 and every state in 0..nodes.size {
    every digit in 0..10 { nodes[state].next[digit] < nodes.size }
  }
}

spec fn step_of(nodes: [Node], state: Int, digit: Int) -> Int {
  if not (0 <= state < nodes.size and 0 <= digit < 10) { return state }
  next = nodes[state].next[digit]
  if next < nodes.size and nodes[next].match_size == 0 { next } else { nodes.size }
}

spec fn are_steps_of(steps: [[State; 16]], nodes: [Node]) -> Bool {
  steps.size == nodes.size + 1 and every state in 0..steps.size {
    every digit in 0..11 { steps[state][digit] == step_of(nodes, state, digit) }
  }
}

// Whether every step leads to a state, and none leaves the last.
spec fn are_closed(steps: [[State; 16]]) -> Bool {
  steps.size > 0 and every state in 0..steps.size {
    every digit in 0..10 {
      steps[state][digit] < steps.size and (state < steps.size - 1 or steps[state][digit] == state)
    }
  }
}

// The state that a text leads to. Anything but a digit leads back to the start.
spec fn run(steps: [[State; 16]], state: Int, text: [u8]) -> Int {
  decreases text.size
  claim if 0 <= state < steps.size { 0 <= result < steps.size }
  claim if state == steps.size - 1 { result == state }

  byte = text.last() else return state
  before = run(steps, state, text[..text.size - 1])
  if not 0 <= before < steps.size - 1 { return before }
  if byte.is_digit() { min(steps[before][byte - '0'], steps.size - 1) } else { start }
}

proof fn runs_join(steps: [[State; 16]], state: Int, a: [u8], b: [u8]) {
  decreases b.size
  claim run(steps, state, a + b) == run(steps, run(steps, state, a), b)

  if b.size > 0 { runs_join(steps, state, a, b[..b.size - 1]) }
}

pub proof fn Matcher.texts_join(self, state: Int, a: [u8], b: [u8]) {
  require @has_state(state)
  claim if @after(state, a) is some(middle) {
    @has_state(middle) and not @meets(state, a) and @meets(state, a + b) == @meets(middle, b)
  } else {
    @meets(state, a) and @meets(state, a + b)
  }

  runs_join(@steps, state, a, b)
}

// Each state after the first is one step from the state for its digits but the last.
spec fn lead_on(states: [State], steps: [[State; 16]]) -> Bool {
  states.size > 0 and states[0] == start and every at in 1..states.size {
    states[(at - 1) / 10] < steps.size and states[at] == steps[states[(at - 1) / 10]][(at - 1) % 10]
  }
}

spec fn are_first_states_of(states: [State], steps: [[State; 16]]) -> Bool {
  states.size == 1111 and lead_on(states, steps)
}

proof fn first_state_is_run(states: [State], steps: [[State; 16]], digits: Int, number: Int) {
  require are_closed(steps),
    are_first_states_of(states, steps),
    0 <= digits <= 3,
    0 <= number < pow10(digits)
  decreases digits
  claim triple_starts[digits] + number < states.size
    and states[triple_starts[digits] + number] == run(steps, start, digits_of(number, digits))

  if digits > 0 { first_state_is_run(states, steps, digits - 1, number / 10) }
}

// Where a state's bits for a count of digits start.
spec fn bit_of(state: Int, digits: Int) -> Int {
  8 * row_size * state + row_starts[digits.clamp(0, 3)]
}

spec fn is_row_of(rows: [u8], steps: [[State; 16]], state: Int, digits: Int) -> Bool {
  every number in 0..pow10(digits) {
    is_set(rows, bit_of(state, digits) + number)
      == (run(steps, state, digits_of(number, digits)) == steps.size - 1)
  }
}

spec fn are_rows_of(rows: [u8], steps: [[State; 16]], most_digits: Int) -> Bool {
  rows.size == steps.size * row_size and every state in 0..steps.size {
    every digits in 0..most_digits + 1 { is_row_of(rows, steps, state, digits) }
  }
}

spec fn is_pending(pending: u64, rows: [u8], position: Int) -> Bool {
  every k in 0..64 {
    has_bit(pending, k) == (k < position % 8 and is_set(rows, position / 8 * 8 + k))
  }
}

spec fn is_copied(source: [u8], target: [u8], from_bit: Int, to_bit: Int, count: Int) -> Bool {
  every at in to_bit..to_bit + count {
    is_set(target, at) == is_set(source, at - to_bit + from_bit)
  }
}

spec fn is_filled(before: [u8], rows: [u8], step: [State; 16], state: Int, digits: Int) -> Bool {
  (row, size) = (bit_of(state, digits), pow10(digits - 1))
  are_same_outside(before, rows, row, row + 10 * size + 64) and every d in 0..10 {
    is_copied(before, rows, bit_of(step[d], digits - 1), row + d * size, size)
  }
}

proof fn row_is_filled(before: [u8], rows: [u8], steps: [[State; 16]], state: Int, digits: Int) {
  require are_closed(steps), 0 <= state < steps.size, 1 <= digits <= 3
  require are_rows_of(before, steps, digits - 1),
    is_filled(before, rows, steps[state], state, digits)
  claim are_rows_of(rows, steps, digits - 1) and is_row_of(rows, steps, state, digits)
  claim every other in 0..state {
    if is_row_of(before, steps, other, digits) { is_row_of(rows, steps, other, digits) }
  }

  size = pow10(digits - 1)
  prove every number in 0..pow10(digits) {
    is_set(rows, bit_of(state, digits) + number)
      == (run(steps, state, digits_of(number, digits)) == steps.size - 1)
  } by {
    endings.digits_cut(number, digits, digits - 1)
    runs_join(steps, state, digits_of(number / size, 1), digits_of(number % size, digits - 1))
    prove is_row_of(before, steps, steps[state][number / size], digits - 1)
  }

  prove every other in 0..steps.size {
    every count in 0..digits + 1 {
      if (count < digits or other < state) and is_row_of(before, steps, other, count) {
        is_row_of(rows, steps, other, count)
      }
    }
  }
}

// The endings of a window differ only in their last three digits.
proof fn window_is_in_row(matcher: Matcher, before: Int, digits: Int, number: Int) {
  spec high = max(digits - 3, 0)
  spec state = run(matcher.steps, before, digits_of(number / 1000, high))

  require matcher.has_state(before), 0 <= digits <= endings.max_digits, 0 <= number < pow10(digits)

  claim number / 1000 < pow10(high)
  claim every k in 0..56 {
    if number % 1000 + k < 1000 and number + k < pow10(digits) {
      is_set(matcher.rows, 8 * row_size * state + row_starts[digits] + number % 1000 + k)
        == matcher.meets(before, digits_of(number + k, digits))
    }
  } by {
    low = min(digits, 3)
    endings.digits_join(number / 1000, high, number % 1000 + k, low)
    runs_join(
      matcher.steps,
      before,
      digits_of(number / 1000, high),
      digits_of(number % 1000 + k, low),
    )
    prove is_row_of(matcher.rows, matcher.steps, state, low)
  }
}

// Endings that begin with the same barred digits are all barred.
proof fn block_is_barred(matcher: Matcher, before: Int, digits: Int, number: Int, place: Int) {
  spec size = pow10(place)
  spec first = number / size * size

  require matcher.has_state(before), 0 <= place <= digits, 0 <= number < pow10(digits)
  require matcher.meets(before, digits_of(number / size, digits - place))

  claim 0 <= first <= number < first + size <= pow10(digits) by {
    pow10_of_sum(digits - place, place)
  }

  claim every other in first..first + size { matcher.meets(before, digits_of(other, digits)) } by {
    endings.digits_join(number / size, digits - place, other - first, place)
    runs_join(
      matcher.steps,
      before,
      digits_of(number / size, digits - place),
      digits_of(other - first, place),
    )
  }
}

proof fn one_node_bars_nothing(matcher: Matcher, text: [u8]) {
  require matcher.nodes.size == 1
  decreases text.size
  claim run(matcher.steps, start, text) == start

  if text.size > 0 { one_node_bars_nothing(matcher, text[..text.size - 1]) }
}
