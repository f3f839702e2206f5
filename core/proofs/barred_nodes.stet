// Why a matcher's nodes find every barred number, and nothing else.

part of barred

// A text of any size.
spec data AnyText { bytes: List<u8> }

// Whether, after any text, the state knows the longest barred number that the text ends with.
pub spec fn Matcher.is_for(self, numbers: [Int]) -> Bool {
  opaque

  are_for(@nodes, numbers)
}

spec fn are_for(nodes: [Node], numbers: [Int]) -> Bool {
  stay_inside(nodes) and every text: AnyText {
    is_longest_number(numbers, text.bytes, nodes[walk(nodes, text.bytes)].match_size)
  }
}

// The state that a text leads to from the start, whatever it meets on the way.
spec fn walk(nodes: [Node], text: [u8]) -> Int {
  decreases text.size
  claim 0 <= result < max(nodes.size, 1)

  byte = text.last() else return start
  if nodes.size == 0 or not byte.is_digit() { return start }
  min(nodes[walk(nodes, text[..text.size - 1])].next[byte - '0'], nodes.size - 1)
}

spec fn is_longest_number(numbers: [Int], text: [u8], size: Int) -> Bool {
  0 <= size <= text.size
    and (size == 0 or is_one_of(numbers, text[text.size - size..]))
    and every at in 0..text.size - size { not is_one_of(numbers, text[at..]) }
}

spec fn is_suffix(part: [u8], text: [u8]) -> Bool {
  part.size <= text.size and text[text.size - part.size..] == part
}

spec fn is_longest_label(labels: [List<u8>], text: [u8], state: Int) -> Bool {
  0 <= state < labels.size and is_suffix(labels[state], text) and every other in 0..labels.size {
    if is_suffix(labels[other], text) { labels[other].size <= labels[state].size }
  }
}

spec fn digit_byte(digit: Int) -> u8 { u8(48 + digit.clamp(0, 9)) }

// Each label but the first is an earlier one and a digit, and shorter ones come first.
spec fn are_ordered(labels: [List<u8>]) -> Bool {
  labels.size > 0
    and labels[start].size == 0
    and (every s in 1..labels.size {
      any parent in 0..s {
        any d in 0..10 { labels[s] == labels[parent] + [digit_byte(d)] }
      }
    })
    and every s in 0..labels.size {
      every t in 0..s { labels[t].size <= labels[s].size and labels[t] != labels[s] }
    }
}

spec fn is_trie(nodes: [Node], labels: [List<u8>]) -> Bool {
  nodes.size == labels.size and are_ordered(labels) and every s in 0..nodes.size {
    every d in 0..10 {
      is_child(labels, labels[s] + [digit_byte(d)], nodes[s].next[d])
    }
  }
}

// A step leads to the state with this label, or to the start if there's none.
spec fn is_child(labels: [List<u8>], label: [u8], child: Int) -> Bool {
  if child == start {
    every other in labels { other != label }
  } else {
    0 < child < labels.size and labels[child] == label
  }
}

spec fn matches_only_texts(nodes: [Node], labels: [List<u8>], texts: [Text]) -> Bool {
  nodes.size == labels.size and every s in 0..nodes.size {
    nodes[s].match_size == 0
      or (nodes[s].match_size == labels[s].size and any text in texts { labels[s] == text })
  }
}

spec fn has_reached(nodes: [Node], labels: [List<u8>], state: Int, text: [u8], depth: Int) -> Bool {
  0 <= state < min(nodes.size, labels.size)
    and labels[state] == text[..depth.clamp(0, text.size)]
    and (depth < text.size or nodes[state].match_size > 0)
}

spec fn are_labels(labels: [List<u8>], numbers: [Int]) -> Bool {
  are_ordered(labels) and every number in numbers {
    any s in 0..labels.size { labels[s] == signed_decimal(number) }
  }
}

spec fn matches_just_numbers(nodes: [Node], labels: [List<u8>], numbers: [Int]) -> Bool {
  nodes.size == labels.size and every s in 0..nodes.size {
    nodes[s].match_size == if is_one_of(numbers, labels[s]) { labels[s].size } else { 0 }
  }
}

spec fn is_finished(node: Node, labels: [List<u8>], numbers: [Int], state: Int) -> Bool {
  0 <= state < labels.size
    and is_longest_number(numbers, labels[state], node.match_size)
    and every d in 0..10 {
      is_longest_label(labels, labels[state] + [digit_byte(d)], node.next[d])
    }
}

spec fn has_fallback(labels: [List<u8>], fallbacks: [State], state: Int) -> Bool {
  state == start
    or (0 < state < min(labels.size, fallbacks.size)
      and labels[state].size > 0
      and is_longest_label(labels, labels[state][1..], fallbacks[state]))
}

// So does the longest barred number, since each of those is a label.
proof fn longest_number_is_the_labels(
  labels: [List<u8>],
  numbers: [Int],
  text: [u8],
  state: Int,
  size: Int,
) {
  require are_labels(labels, numbers),
    is_longest_label(labels, text, state),
    is_longest_number(numbers, labels[state], size)
  claim is_longest_number(numbers, text, size)

  skipped = text.size - labels[state].size
  prove every at in 0..text.size - size { not is_one_of(numbers, text[at..]) } by {
    prove text[at..] == labels[state][at - skipped..]
  }
}

proof fn fallback_is_earlier(trie: [Node], labels: [List<u8>], fallbacks: [State], state: Int) {
  require is_trie(trie, labels), 0 < state < labels.size, fallbacks.size == labels.size
  require every s in 0..state {
    every d in 0..10 { has_fallback(labels, fallbacks, trie[s].next[d]) }
  }

  claim has_fallback(labels, fallbacks, state) and fallbacks[state] < state
}

proof fn match_is_longest(
  trie: [Node],
  labels: [List<u8>],
  numbers: [Int],
  state: Int,
  fallback: Int,
  size: Int,
) {
  require are_labels(labels, numbers),
    matches_just_numbers(trie, labels, numbers),
    0 < state < labels.size,
    labels[state].size > 0
  require is_longest_label(labels, labels[state][1..], fallback),
    is_longest_number(numbers, labels[fallback], size)
  claim is_longest_number(numbers, labels[state], max(trie[state].match_size, size))

  label = labels[state]
  longest_number_is_the_labels(labels, numbers, label[1..], fallback, size)
}

proof fn step_is_longest(
  trie: [Node],
  labels: [List<u8>],
  state: Int,
  fallback: Int,
  digit: Int,
  other: Int,
) {
  spec text = labels[state] + [digit_byte(digit)]
  spec child = trie[state].next[digit]

  require is_trie(trie, labels), 0 < state < labels.size, labels[state].size > 0, 0 <= digit < 10
  require is_longest_label(labels, labels[state][1..], fallback),
    is_longest_label(labels, labels[fallback] + [digit_byte(digit)], other)

  claim is_longest_label(labels, text, if child == start { other } else { child })
  claim child == start
    or (child < labels.size
      and labels[child].size > 0
      and is_longest_label(labels, labels[child][1..], other))

  prove is_child(labels, text, child)
}

proof fn every_text_is_followed(nodes: [Node], labels: [List<u8>], numbers: [Int]) {
  require are_labels(labels, numbers), nodes.size == labels.size
  require every state in 0..nodes.size { is_finished(nodes[state], labels, numbers, state) }
  claim are_for(nodes, numbers)

  prove every text: AnyText {
    is_longest_number(numbers, text.bytes, nodes[walk(nodes, text.bytes)].match_size)
  } by {
    text_is_followed(nodes, labels, numbers, text.bytes)
    state = walk(nodes, text.bytes)
    longest_number_is_the_labels(labels, numbers, text.bytes, state, nodes[state].match_size)
  }
}

proof fn text_is_followed(nodes: [Node], labels: [List<u8>], numbers: [Int], text: [u8]) {
  require are_ordered(labels), nodes.size == labels.size
  require every state in 0..nodes.size { is_finished(nodes[state], labels, numbers, state) }
  decreases text.size
  claim is_longest_label(labels, text, walk(nodes, text))

  if text.last() is some(byte) {
    before = text[..text.size - 1]
    text_is_followed(nodes, labels, numbers, before)
  }
}
