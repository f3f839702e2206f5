// Ties the matcher's states to what it means for a name to have a barred number.

part of barred

spec fn letters_at_end(written: [u8]) -> Int {
  decreases written.size
  claim 0 <= result <= written.size
    and (result == written.size or written[written.size - 1 - result].is_digit())
  claim every at in written.size - result..written.size { not written[at].is_digit() }

  byte = written.last() else return 0
  if byte.is_digit() { 0 } else { letters_at_end(written[..written.size - 1]) + 1 }
}

// Whether a scan meets a number that reaches back to a written digit.
pub spec fn Matcher.flags(self, written: [u8]) -> Bool {
  decreases written.size

  written.size > 0
    and (@nodes[@state_of(written)].match_size > letters_at_end(written)
      or @flags(written[..written.size - 1]))
}

pub proof fn Matcher.flags_what_is_barred(self, numbers: [Int], written: [u8]) {
  require @is_for(numbers)
  decreases written.size
  claim @flags(written) == has_barred(numbers, written)

  if written.size > 0 {
    @flags_what_is_barred(numbers, written[..written.size - 1])
    text = AnyText { bytes: folded_bytes(written) }
    size = @nodes[walk(@nodes, text.bytes)].match_size
    prove is_longest_number(numbers, text.bytes, size)
  }
}

// Each digit that's added to a name is a written one, so any number that ends there bars it.
pub proof fn Matcher.digits_add(self, written: [u8], digits: [u8]) {
  spec state = @state_of(written)

  require not @flags(written), every byte in digits { byte.is_digit() }
  decreases digits.size

  claim @has_state(state) and @flags(written + digits) == @meets(state, digits)
  claim @meets(state, digits) or run(@steps, state, digits) == @state_of(written + digits)

  if digits.last() is some(byte) {
    before = digits[..digits.size - 1]
    @digits_add(written, before)
    prove written + digits == (written + before) + [byte]
  }
}

pub proof fn letters_are_not_barred(numbers: [Int], written: [u8]) {
  require every byte in written { not byte.is_digit() }
  decreases written.size
  claim not has_barred(numbers, written)

  if written.size > 0 { letters_are_not_barred(numbers, written[..written.size - 1]) }
}

// Joining pairs changes only letters, so a folded name has the same digits in a row.
pub proof fn Matcher.folded_name_is_enough(self, latin: [u8]) {
  spec written = visible_part(latin)

  require not @meets(start, fold_of(latin))
  decreases latin.size

  claim not @flags(written) and run(@steps, start, fold_of(latin)) == @state_of(written)

  if latin.last() is some(byte) {
    before = latin[..latin.size - 1]
    folded = fold_of(before)
    if folding.is_kept_byte(byte) {
      prove folded_bytes(written) == folded_bytes(visible_part(before)) + [folded_byte(byte)]
    }

    prove not @meets(start, folded)
    @folded_name_is_enough(before)
  }
}

// Only the digits at the end of a text count toward its state.
pub proof fn Matcher.only_last_digits_count(self, written: [u8], first: Int) {
  spec folded = folded_bytes(written)

  require 0 <= first <= written.size, first == 0 or not folded[first - 1].is_digit()
  require not @meets(start, folded[first..])
  decreases written.size

  claim @state_of(written) == run(@steps, start, folded[first..])

  if written.size > first {
    before = written[..written.size - 1]
    prove folded_bytes(before) == folded[..written.size - 1]
      and folded_bytes(before)[first..] == folded[first..][..written.size - first - 1]
    @only_last_digits_count(before, first)
  }
}

// Digits that have a barred number by themselves have one after any name.
pub proof fn Matcher.barred_digits_stay_barred(self, numbers: [Int], written: [u8], digits: [u8]) {
  require @is_for(numbers), (every byte in digits { byte.is_digit() }), @meets(start, digits)
  claim has_barred(numbers, written + digits)

  @digits_add([], digits)
  @flags_what_is_barred(numbers, digits)
  barred_part_bars(numbers, written, digits)
}

proof fn barred_part_bars(numbers: [Int], before: [u8], part: [u8]) {
  require has_barred(numbers, part)
  decreases part.size
  claim has_barred(numbers, before + part)

  if ends_barred(numbers, part) {} else { barred_part_bars(numbers, before, part[..part.size - 1]) }
}

// A name stays barred whatever is added to it.
pub proof fn barred_start_bars(numbers: [Int], written: [u8], more: [u8]) {
  require has_barred(numbers, written)
  decreases more.size
  claim has_barred(numbers, written + more)

  if more.size > 0 { barred_start_bars(numbers, written, more[..more.size - 1]) }
}

// If a text meets no barred number, then nor does its last part.
pub proof fn Matcher.last_part_meets_none(self, numbers: [Int], text: [u8], first: Int) {
  require @is_for(numbers), 0 <= first <= text.size, not @meets(start, text)
  decreases text.size
  claim not @meets(start, text[first..])
  claim @after(start, text[first..]) == walk(@nodes, text[first..])
    and @after(start, text) == walk(@nodes, text)
  claim if first == 0 or not text[first - 1].is_digit() {
    @after(start, text[first..]) == @after(start, text)
  }

  if text.size > 0 {
    @last_part_meets_none(numbers, text[..text.size - 1], min(first, text.size - 1))
    (whole, last) = (AnyText { bytes: text }, AnyText { bytes: text[first..] })
    size = @nodes[walk(@nodes, last.bytes)].match_size
    prove is_longest_number(numbers, whole.bytes, 0)
      and is_longest_number(numbers, last.bytes, size)
    prove last.bytes[last.bytes.size - size..] == text[text.size - size..] and size == 0
  }
}

pub proof fn shown_number_bars(numbers: [Int], name: [u8], number: Int, at: Int) {
  spec digits = signed_decimal(number)

  require number >= 0, numbers.has(number), appears_at(name, digits, at)

  claim has_barred(numbers, visible_part(name))

  (before, after) = (name[..at], name[at + digits.size..])
  prove ends_barred(numbers, digits)
  folding.digits_fold_apart(before, digits)
  folding.visible_parts_join(before + digits, after)
  barred_start_bars(numbers, visible_part(before + digits), visible_part(after))
}
