// Finds barred numbers in a name, with one step for each digit however many are barred
// (Aho-Corasick).

import ./endings { DigitCount, Ending, power_of_ten }
import ./folding
import ./runs { Run }

// Stands for the longest start of a barred number that the digits so far end with.
pub type State = Size

const start: State = 0

type Node {
  next: [State; 10] = [start; 10],
  // The length of the longest barred number that ends here, or 0 if none does.
  match_size: Size = 0,
}

pub type Matcher { nodes: List<Node> }

pub fn Matcher.new(numbers: [Int]) -> Matcher {
  require numbers.all(number => number >= 0)

  var nodes: List<Node> = [Node {}]
  for number in numbers {
    text = "{number}"
    var state = start
    for byte in text.bytes {
      if nodes[state].next[byte - '0'] == start {
        nodes[state].next[byte - '0'] = nodes.size
        nodes.push(Node {})
      }

      state = nodes[state].next[byte - '0']
    }

    nodes[state].match_size = text.size
  }

  add_fallbacks(edit nodes)
  Matcher { nodes }
}

// Fills in the steps that a trie lacks. A state's fallback is the one for its digits without the
// first, and going breadth first means that the fallback has always been filled in already.
fn add_fallbacks(edit nodes: List<Node>) {
  var queue = Deque<(State, State)>()
  for child in nodes[start].next {
    if child != start { queue.push_back((child, start)) }
  }

  while queue.pop_front() is some((state, fallback)) {
    nodes[state].match_size = max(nodes[state].match_size, nodes[fallback].match_size)
    for digit in 0..10 {
      (child, other) = (nodes[state].next[digit], nodes[fallback].next[digit])
      if child == start {
        nodes[state].next[digit] = other
      } else {
        queue.push_back((child, other))
      }
    }
  }
}

// Returns the state at the end of a name, or none if the name has a barred number. A letter can
// stand for a digit, as in "42O", but letters alone aren't a number: barring 11 doesn't bar "Bill".
pub fn Matcher.scan(self, name: Str) -> State? {
  var state = start, letters_since_digit = 0, is_barred = false
  folding.each_folded(name, (byte, is_written_digit) => {
    state = if byte.is_digit() { @nodes[state].next[byte - '0'] } else { start }
    letters_since_digit = if is_written_digit { 0 } else { letters_since_digit + 1 }
    if @nodes[state].match_size > letters_since_digit { is_barred = true }
  })

  if is_barred { none } else { state }
}

// If an ending completes a barred number, returns all the endings of its length that do so with the
// same first digits. With 69 barred, that's 16900 to 16999 for 16942.
pub fn Matcher.block_around(self, before: State, ending: Ending) -> Run? {
  if @nodes.size == 1 { return none }

  var digits = [u8(0); endings.max_digits], rest = ending.number
  for place in 0..ending.digits {
    digits[place] = u8(rest % 10)
    rest /= 10
  }

  var state = before
  for place in reverse 0..ending.digits {
    state = @nodes[state].next[digits[place]]
    if @nodes[state].match_size > 0 {
      first = ending.number.round_down(power_of_ten(place))
      return Run { first, last: first + power_of_ten(place) - 1 }
    }
  }

  none
}

// Returns a matcher for the barred numbers that letters can't spell, which are those with a digit
// over 1. If a folded name has one of them, then it's barred however it was written.
pub fn Matcher.for_folded_names(numbers: [Int]) -> Matcher {
  Matcher(numbers.filter(number => "{number}".bytes.any(digit => digit > '1')))
}

pub fn Matcher.bars(self, ending: Ending) -> Bool { @block_around(start, ending) is not none }

// Whether every ending in the run has a barred number.
pub fn Matcher.bars_all(self, digits: DigitCount, run: Run) -> Bool {
  var number = run.first
  while number <= run.last {
    block = @block_around(start, Ending { digits, number }) else return false
    number = block.last + 1
  }

  true
}
