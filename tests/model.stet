// A plain version of the package. It keeps whole names in sets, tries every ending one by one, and
// calls nothing of the real code's.

import names { Rules, Verdict }
import unicode

import ./plain_folding { as_seen, is_mark, is_space_or_invisible, look_of, with_digits }

const digits = ascii_set("0123456789")

pub type Model {
  pub readonly rules: Rules,
  pub readonly taken: Set<Text> = Set(),
  pub readonly reserved: Set<Text> = Set(),
}

pub fn Model.new(take rules: Rules) -> Model { Model { rules } }

pub fn Model.of(taken: [Text], reserved: [Text], rules: Rules) -> Model {
  var model = Model(rules)
  for name in taken { model.add_taken(name) }
  for name in reserved { model.add_reserved(name) }
  model
}

pub fn Model.add_taken(edit self, name: Str) { @taken.add(look_of(name)) }

pub fn Model.add_reserved(edit self, name: Str) { @reserved.add(look_of(name)) }

pub fn Model.sign_up(edit self, name: Str) -> Verdict {
  verdict = @check(name)
  if verdict == :free { @add_taken(name) }
  verdict
}

pub fn Model.release(edit self, name: Str) { @taken.swap_remove(look_of(name)) }

pub fn Model.unreserve(edit self, name: Str) {
  if @reserved.swap_remove(look_of(name)) { @add_taken(name) }
}

pub fn Model.rename(edit self, old_name: Str, new_name: Str) -> Verdict {
  was_taken = @taken.has(look_of(old_name))
  @release(old_name)
  verdict = @sign_up(new_name)
  if verdict != :free and was_taken { @add_taken(old_name) }
  verdict
}

pub fn Model.check(self, name: Str) -> Verdict {
  if name.char_count() > @rules.max_length { return :too_long }
  look = look_of(name)
  if look.is_empty() { return :blank }
  if name.chars.any(is_control) { return :misleading }
  if @rules.barred.any(number => uses_number(name, "{number}")) { return :barred }
  if @reserved.has(look) { return :reserved }
  if @taken.has(look) { :taken } else { :free }
}

// Gives up after it has tried `max_tries` numbers on each side, since a barred block can be huge.
pub fn Model.suggest(
  self,
  untrimmed: Str,
  count: Size,
  max_tries: Size = Size.largest(),
) -> List<Text> {
  name = trim(untrimmed)
  if look_of(name).is_empty() or untrimmed.chars.any(is_control) { return [] }
  (stem, typed, is_padded) = parts_of(name)
  var found = List<Text>()
  if typed.is_empty() and @check(name) == :free { found.push(name) }
  found += @numbered(stem, typed, is_padded, count - found.size, max_tries)
  found.truncate(count)
  found
}

// Tries every place where the stem can be cut, and every ending after it.
pub fn Model.suggest_with_shortening(self, untrimmed: Str, count: Size) -> List<Text> {
  name = trim(untrimmed)
  (stem, typed, is_padded) = parts_of(name)
  if untrimmed.chars.any(is_control) { return [] }
  if @rules.barred.any(number => uses_number(stem, "{number}")) { return [] }

  var found = @suggest(name, count)
  chars = stem.char_list()
  var whole_sizes = Set<Int>(), seen = 0
  for grapheme in unicode.graphemes(name) {
    seen += grapheme.char_count()
    whole_sizes.add(seen)
  }

  for size in reverse 1..chars.size {
    shorter = Text.from_chars(chars[..size])
    if found.size == count or look_of(shorter).is_empty() { break }
    if chars[size - 1].is_space() or size + typed.size > @rules.max_length { continue }

    // A cut mustn't split what shows as one character, or part one from a mark that's on it.
    if not whole_sizes.has(size) { continue }
    next = chars[size..].first_where(char => is_mark(char) or not look_of("{char}").is_empty())
    if next is some(char) and is_mark(char) { continue }

    listed = Set.of(found.map(suggestion => look_of(suggestion)))
    found += @numbered(shorter, typed, is_padded, count + listed.size, Size.largest())
      .filter(candidate => not listed.has(look_of(candidate)))
    found.truncate(count)
  }

  found
}

fn trim(name: Str) -> Str {
  if name.bytes.find_last_where(byte => byte.is_digit()) is some(last)
      and name[last + 1..].chars.all(is_space_or_invisible) {
    return unicode.trim(name[..last + 1])
  }

  unicode.trim(name)
}

// Returns a name's stem and its typed ending, and whether that ending keeps its length.
fn parts_of(name: Str) -> (Str, Str, Bool) {
  number_start = name.trim_end_chars(digits).size
  stem = name[..max(number_start, name.size - 18)]
  typed = name[stem.size..]
  (stem, typed, typed.starts_with("0") or stem.size > number_start)
}

// Returns at least `count` free names with a number after the stem, if it finds that many.
fn Model.numbered(
  self,
  stem: Str,
  typed: Str,
  is_padded: Bool,
  count: Int,
  max_tries: Size,
) -> List<Text> {
  room = min(@rules.max_length - stem.char_count(), 18)
  width = if is_padded { min(typed.size, room) } else { 1 }
  wanted = typed.to_int() else 0
  highest = if room > 0 { 10.pow(room) - 1 } else { -1 }

  var found = List<Text>()
  var distance = max(wanted - highest, if typed.is_empty() { 1 } else { 0 })
  farthest = min(max(wanted, highest), distance + max_tries)
  while found.size < count and distance <= farthest {
    for number in Set.of([wanted + distance, wanted - distance]) {
      candidate = "{stem}{number.zero_pad(width)}"
      if 0 <= number <= highest and @check(candidate) == :free { found.push(candidate) }
    }

    distance += 1
  }

  found
}

fn is_control(char: Char) -> Bool {
  Int(char) is 0..=0x1f | 0x7f..=0x9f | 0x2028 | 0x2029
    or Int(char) is 0x61c | 0x200e | 0x200f | 0x202a..=0x202e | 0x2066..=0x2069
}

fn uses_number(name: Str, number: Str) -> Bool {
  written = as_seen(name)
  for start in 0..=written.size - number.size {
    part = written.slice(start, start + number.size) else continue
    if with_digits(part) == number and part.bytes.any(byte => byte.is_digit()) { return true }
  }

  false
}
