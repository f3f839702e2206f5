// A compressed set of endings that all have the same count of digits.
//
// A set begins with one LEB128 number, (count - 1) * 64 + digits * 3 + form. An item is a
// little-endian number, in the fewest bytes that hold any ending of that length. What follows
// depends on the form:
//
//   0  sparse   count items, in rising order
//   1  runs     count pairs of items, the first and last of each run. Runs rise, and never touch
//   2  bitmap   an item for the number that the first bit stands for, count bytes of bits, and
//               their summary if they have one (bitmaps.stet)

part listing, proofs/sets

import leb128

import ./bitmaps { Bitmap }
import ./endings { DigitCount, max_digits, power_of_ten }
import ./runs { Run }
import ./words { byte_masks, is_set, low_bits }

pub type Form = sparse | runs | bitmap

// A set is searched where it lies, and never unpacked.
pub data EndingSet {
  digits: DigitCount,
  form: Form,
  count: Size,
  // This may run on past the set's end, so that an item can be read with one load of a word.
  body: [u8],
}

pub spec fn EndingSet.item_at(self, index: Int) -> Int {
  opaque

  claim result >= 0

  size = item_sizes[@digits]
  if 0 <= index and (index + 1) * size <= @body.size {
    little_endian(@body[index * size..(index + 1) * size])
  } else {
    0
  }
}

pub spec fn EndingSet.bits(self) -> [u8] {
  @body[min(item_sizes[@digits], @body.size)..min(item_sizes[@digits] + @count, @body.size)]
}

// What a set means, in each of its forms.
pub spec fn EndingSet.contains(self, number: Int) -> Bool {
  match @form {
    :sparse => any i in 0..@count { @item_at(i) == number }
    :runs => any i in 0..@count { @item_at(2 * i) <= number <= @item_at(2 * i + 1) }
    :bitmap => is_set(@bits(), number - @item_at(0))
  }
}

// Whether a set is whole and in order, as every search of it supposes.
pub spec fn EndingSet.is_sound(self) -> Bool {
  size = item_sizes[@digits]
  end = pow10(@digits)
  match @form {
    :sparse => @count * size <= @body.size and every j in 0..@count {
      @item_at(j) < end and every i in 0..j { @item_at(i) - i <= @item_at(j) - j }
    }
    :runs => 2 * @count * size <= @body.size and every j in 0..@count {
      @item_at(2 * j) <= @item_at(2 * j + 1) < end
        and every i in 0..j { @item_at(2 * i + 1) + 1 < @item_at(2 * j) }
    }
    :bitmap => size + @count + bitmaps.summary_size(@count) <= @body.size
      and @item_at(0) < end
      and bitmaps.is_summary_of(
        @body[size + @count..size + @count + bitmaps.summary_size(@count)],
        @bits(),
      )
  }
}

pub fn empty(digits: DigitCount) -> EndingSet {
  EndingSet { digits, form: :sparse, count: 0, body: [] }
}

// How many numbers `bits_from` answers for. A load from any bit of a byte gives at least this many.
pub const window_size = 56

type ItemSize = Int where 0 <= it <= 8

const item_sizes: List<ItemSize> = List.filled_by(max_digits + 1, digits => {
  ItemSize(u64(power_of_ten(digits) - 1).bit_width().ceil_div(8))
})

pub fn item_size(digits: DigitCount) -> ItemSize { item_sizes[digits] }

// Appends the set of the runs' numbers, in whichever form is smallest.
pub fn put(edit out: List<u8>, digits: DigitCount, runs: [Run]) {
  // Most sets have one number, for which no form is smaller than a list.
  if runs is [Run { first, last }] and first == last {
    out.push(u8(header(:sparse, digits, 1)))
    put_item(edit out, digits, first)
    return
  }

  var smallest = Form.sparse, smallest_size = Int.max_value()
  for form in Form.all {
    // A sparse list of one long run could need more bytes than an Int can count.
    count = Size.of(count_in(form, runs)) else continue
    size =
      u64(header(form, digits, count) | 1).bit_width().ceil_div(7) + body_size(form, digits, count)
    if size < smallest_size { (smallest, smallest_size) = (form, size) }
  }

  put_as(edit out, smallest, digits, runs)
}

fn put_as(edit out: List<u8>, form: Form, digits: DigitCount, runs: [Run]) {
  require not runs.is_empty()

  leb128.put(edit out, header(form, digits, count_in(form, runs)))
  match form {
    :sparse => for run in runs {
      for number in run.first..=run.last { put_item(edit out, digits, number) }
    }
    :runs => for run in runs {
      put_item(edit out, digits, run.first)
      put_item(edit out, digits, run.last)
    }
    :bitmap => {
      put_item(edit out, digits, runs[0].first)
      bitmaps.put(edit out, runs)
    }
  }
}

fn put_item(edit out: List<u8>, digits: DigitCount, number: Int) {
  end = out.size + item_sizes[digits]
  out.put_le64(u64(number))
  out.truncate(end)
}

fn count_in(form: Form, runs: [Run]) -> Int {
  match form {
    :sparse => runs.sum(run => run.last - run.first + 1)
    :runs => runs.size
    :bitmap => bitmaps.bits_size(runs)
  }
}

fn header(form: Form, digits: DigitCount, count: Size) -> u64 {
  u64((count - 1) * 64 + digits * 3 + Int(form))
}

fn body_size(form: Form, digits: DigitCount, count: Size) -> Int {
  match form {
    :sparse => count * item_sizes[digits]
    :runs => 2 * count * item_sizes[digits]
    :bitmap => item_sizes[digits] + count + bitmaps.summary_size(count)
  }
}

// Returns the set that the bytes start with, or none if no whole set is there.
pub inline fn first_in(bytes: [u8]) -> EndingSet? {
  claim if result is some(set) {
    set.count > 0
      and set.body_size() <= set.body.size < bytes.size
      and set.body == bytes[bytes.size - set.body.size..]
  }

  var at = 0
  packed = try leb128.read(bytes, edit at)
  kind = Int(packed % 64)
  digits = try DigitCount.of(kind / 3)
  form = Form.all[kind % 3]
  count = try Size.of(Int(packed / 64) + 1)
  body = bytes[at..]
  if body_size(form, digits, count) > body.size { return none }
  EndingSet { digits, form, count, body }
}

pub spec fn EndingSet.body_size(self) -> Int {
  claim result >= 0

  @item_count() * item_sizes[@digits]
    + if @form is :bitmap { @count + bitmaps.summary_size(@count) } else { 0 }
}

// Returns the bytes after the set.
pub inline fn EndingSet.rest(self) -> [u8] {
  claim @body_size() <= @body.size and result == @body[@body_size()..]

  @body[body_size(@form, @digits, @count)..]
}

// Whether the bytes are sound sets, each with more digits than the last.
pub spec fn are_sound(bytes: [u8]) -> Bool { are_sound_from(bytes, 0) }

pub spec fn are_sound_from(bytes: [u8], min_digits: Int) -> Bool {
  decreases bytes.size

  if bytes.size > Size.max_items() { return false }
  set = first_in(bytes) else return bytes.size == 0
  set.digits >= min_digits
    and set.is_sound()
    and are_sound_from(set.body[set.body_size()..], set.digits + 1)
}

// Whether one of the sets in these bytes has the ending.
pub spec fn have(bytes: [u8], digits: Int, number: Int) -> Bool {
  decreases bytes.size

  if bytes.size > Size.max_items() { return false }
  set = first_in(bytes) else return false
  (set.digits == digits and set.contains(number))
    or have(set.body[set.body_size()..], digits, number)
}

pub proof fn none_are_shorter(bytes: [u8], min_digits: Int) {
  require are_sound_from(bytes, min_digits)
  decreases bytes.size
  claim every digits: Int {
    every number: Int { digits >= min_digits or not have(bytes, digits, number) }
  }

  if first_in(bytes) is some(set) {
    none_are_shorter(set.body[set.body_size()..], set.digits + 1)
  }
}

// Whether the bytes are whole sets that can be searched, each with more digits than the last.
pub fn are_valid(bytes: [u8]) -> Bool {
  claim if result { are_sound(bytes) }

  var rest = bytes, min_digits = 0
  while not rest.is_empty() {
    set = first_in(rest) else return false
    if set.digits < min_digits or not set.is_valid() { return false }
    (rest, min_digits) = (set.rest(), set.digits + 1)
  }

  true
}

fn EndingSet.is_valid(self) -> Bool {
  proved require @body_size() <= @body.size
  claim if result { @is_sound() }

  item_count = match @form {
    :sparse => @count
    :runs => 2 * @count
    :bitmap => 1
  }

  var lowest = 0
  for index in 0..item_count {
    invariant every j in 0..index { @item_at(j) < pow10(@digits) }
    invariant if @form is :sparse {
      every j in 0..index {
        @item_at(j) - j <= lowest - index and every i in 0..j { @item_at(i) - i <= @item_at(j) - j }
      }
    }

    invariant if @form is :runs {
      (index % 2 == 0 or @item_at(index - 1) == lowest)
        and (every j in 0..index / 2 {
          @item_at(2 * j) <= @item_at(2 * j + 1) and @item_at(2 * j + 1) + 1 < lowest
        })
        and every j in 0..(index + 1) / 2 {
          every i in 0..j { @item_at(2 * i + 1) + 1 < @item_at(2 * j) }
        }
    }

    item = @raw_item(index)
    if item < u64(lowest) or item >= u64(power_of_ten(@digits)) { return false }
    lowest = Int(item) + if @form is :runs { 2 * (index % 2) } else { 1 }
  }

  @form is not :bitmap or @bitmap().is_valid()
}

// Returns the set with this count of digits, from bytes that pass `are_valid`. If there's none, the
// result is empty.
pub fn find(bytes: [u8], digits: DigitCount) -> EndingSet {
  claim result.digits == digits
  claim if are_sound(bytes) {
    result.is_sound()
      and every number: Int { result.contains(number) == have(bytes, digits, number) }
  }

  var rest = bytes
  spec var min_digits = 0
  while not rest.is_empty() {
    invariant if are_sound(bytes) {
      are_sound_from(rest, min_digits)
        and every number: Int { have(rest, digits, number) == have(bytes, digits, number) }
    }

    set = first_in(rest) else panic("a stem's sets are whole")
    proof if are_sound(bytes) {
      none_are_shorter(set.body[set.body_size()..], set.digits + 1)
    }

    if set.digits == digits { return set }
    if set.digits > digits { break }
    rest = set.rest()
    spec min_digits = set.digits + 1
  }

  empty(digits)
}

// How many numbers the set has.
pub inline fn EndingSet.size(self) -> Int {
  claim if @is_sound() { result >= 0 }

  var size = 0
  match @form {
    :sparse => size = @count
    :runs => for i in 0..@count { size += @run(i).last - @run(i).first + 1 }
    :bitmap => for position in 0..8 * @count by window_size {
      size += @bitmap_bits(position).count_ones()
    }
  }

  size
}

pub inline fn EndingSet.has(self, number: Int) -> Bool {
  claim if @is_sound() { result == @contains(number) }

  if @count == 0 { return false }
  match @form {
    :sparse => @item(@last_up_to(number, stride: 1)) == number
    :runs => {
      run = @run(@last_up_to(number, stride: 2))
      (run.first <= number) & (number <= run.last)
    }
    :bitmap => (@bitmap_bits(number - @item(0)) & 1) == 1
  }
}

pub spec fn EndingSet.has_window(self, bits: u64, number: Int) -> Bool {
  every k in 0..64 {
    has_bit(bits, k) == (k < window_size and @contains(number + k))
  }
}

// Returns a bit for each number in the window that starts at this one, which is set if it's in the
// set.
pub inline fn EndingSet.bits_from(self, number: Int) -> u64 {
  claim if @is_sound() { @has_window(result, number) }

  if @count == 0 { return 0 }
  var bits = u64(0)
  match @form {
    :sparse => {
      var index = @last_up_to(number - 1, stride: 1)
      index += Int(@item(index) < number)
      while index < @count and @item(index) - number < window_size {
        invariant if @is_sound() {
          (index == @count or @item_at(index) >= number) and every k in 0..64 {
            has_bit(bits, k)
              == (k < window_size and any i in 0..index { @item_at(i) == number + k })
          }
        }

        bits = with_bit(bits, @item(index) - number)
        index += 1
      }
    }
    :runs => {
      var index = @last_up_to(number, stride: 2)
      while index < @count and @run(index).first - number < window_size {
        invariant if @is_sound() {
          every k in 0..64 {
            has_bit(bits, k)
              == (k < window_size
                and any i in 0..index { @item_at(2 * i) <= number + k <= @item_at(2 * i + 1) })
          }
        }

        Run { first, last } = @run(index)
        end = (last + 1 - number).clamp(0, window_size)
        bits = with_bits(bits, max(first - number, 0), end)
        index += 1
      }
    }
    :bitmap => bits = @bitmap_bits(number - @item(0))
  }

  bits
}

inline fn with_bit(bits: u64, position: Int) -> u64 {
  claim every k in 0..64 { has_bit(result, k) == (has_bit(bits, k) or k == position) }

  bits | (u64(1) << position)
}

inline fn with_bits(bits: u64, start: Int, end: Int) -> u64 {
  claim every k in 0..64 { has_bit(result, k) == (has_bit(bits, k) or start <= k < end) }

  bits | (low_bits(end) & ~low_bits(start))
}

// Returns a bitmap's window from a position, which may be outside it.
inline fn EndingSet.bitmap_bits(self, position: Int) -> u64 {
  claim if item_sizes[@digits] + @count <= @body.size {
    every k in 0..64 {
      has_bit(result, k) == (k < window_size and is_set(@bits(), position + k))
    }
  }

  start = position.clamp(0, 8 * @count)
  word = @body[item_sizes[@digits] + start / 8..].load_le64_padded()
  part_of(word, start % 8, min(8 * @count - start, window_size), (-position).clamp(0, window_size))
}

// Returns a window that has some of a word's bits, from `start` on, at the position `to`.
inline fn part_of(word: u64, start: Int, count: Int, to: Int) -> u64 {
  proved require 0 <= start < 8 and 0 <= count <= window_size and 0 <= to <= window_size
  claim every k in 0..64 {
    has_bit(result, k)
      == (k < window_size and 0 <= k - to < count and has_bit(word, start + k - to))
  }

  (((word >> start) & low_bits(count)) <<% to) & low_bits(window_size)
}

// Returns the lowest number that's not in the set and is at least the given one.
pub fn EndingSet.gap_from(self, number: Int) -> Int {
  claim if @is_sound() {
    result >= number
      and not @contains(result)
      and every passed in number..result { @contains(passed) }
  }

  match @form {
    :sparse => {
      index = @index_of(number) else return number

      // An item less its index counts the gaps below it, and is the same all through a run.
      end = first_failing(index, @count, i => @item(i) - i == number - index)
      prove if @is_sound() {
        every passed in number..number + end - index { @contains(passed) }
      } by {
        prove every passed in number..number + end - index {
          @item_at(index + passed - number) == passed
        }
      }

      number + end - index
    }
    :runs => if @run_around(number) is some(run) { run.last + 1 } else { number }
    :bitmap => @item(0) + @bitmap().gap_from(number - @item(0))
  }
}

// Whether the set has every number of a run that isn't empty.
pub fn EndingSet.has_all(self, run: Run) -> Bool {
  if @form is not :bitmap { return @gap_from(run.first) > run.last }
  @bitmap().has_all(Run { first: run.first - @item(0), last: run.last - @item(0) })
}

// Returns the highest number that's not in the set and is at most the given one. It may be -1.
pub fn EndingSet.gap_up_to(self, number: Int) -> Int {
  claim if @is_sound() {
    result <= number
      and not @contains(result)
      and every passed in result + 1..number + 1 { @contains(passed) }
  }

  match @form {
    :sparse => {
      index = @index_of(number) else return number
      start = first_failing(0, index, i => @item(i) - i < number - index)
      prove if @is_sound() {
        every passed in @item_at(start)..number + 1 { @contains(passed) }
      } by {
        prove every passed in @item_at(start)..number + 1 {
          @item_at(index + passed - number) == passed
        }
      }

      @item(start) - 1
    }
    :runs => if @run_around(number) is some(run) { run.first - 1 } else { number }
    :bitmap => @item(0) + @bitmap().gap_up_to(number - @item(0))
  }
}

fn EndingSet.index_of(self, number: Int) -> Int? {
  claim if @is_sound() and @form is :sparse {
    if result is some(index) {
      0 <= index < @count and @item_at(index) == number
    } else {
      not @contains(number)
    }
  }

  index = first_failing(0, @count, i => @item(i) < number)
  if index < @count and @item(index) == number { index } else { none }
}

fn EndingSet.run_around(self, number: Int) -> Run? {
  claim if @is_sound() and @form is :runs {
    if result is some(run) {
      run.first <= number <= run.last and any i in 0..@count {
        run.first == @item_at(2 * i) and run.last == @item_at(2 * i + 1)
      }
    } else {
      not @contains(number)
    }
  }

  index = first_failing(0, @count, i => @item(2 * i + 1) < number)
  if index == @count or @item(2 * index) > number { return none }
  @run(index)
}

inline fn EndingSet.run(self, index: Int) -> Run {
  Run { first: @item(2 * index), last: @item(2 * index + 1) }
}

pub spec fn EndingSet.item_count(self) -> Int {
  match @form {
    :sparse => @count
    :runs => 2 * @count
    :bitmap => 1
  }
}

pub inline fn EndingSet.item(self, index: Int) -> Int {
  claim if 0 <= index < @item_count() and @is_sound() { result == @item_at(index) }

  Int(@raw_item(index))
}

inline fn EndingSet.raw_item(self, index: Int) -> u64 {
  claim if 0 <= index and (index + 1) * item_sizes[@digits] <= @body.size {
    result == @item_at(index)
  }

  size = item_sizes[@digits]
  proof if 0 <= index * size and index * size + size <= @body.size {
    words.masked_load(@body[index * size..], size)
  }

  @body[index * size..].load_le64_padded() & byte_masks[size]
}

fn EndingSet.bitmap(self) -> Bitmap {
  start = item_sizes[@digits]
  end = start + @count
  Bitmap { bits: @body[start..end], summary: @body[end..end + bitmaps.summary_size(@count)] }
}

// Returns the first index in start..end that fails the test, or end. Those that pass come first.
inline fn first_failing(start: Int, end: Int, passes: fn(Int) -> Bool) -> Int {
  var low = start, high = end
  while low < high {
    invariant if start <= end { start <= low <= high <= end }
    invariant (low == start or passes(low - 1)) and (high == end or not passes(high))

    middle = low + (high - low) / 2
    if passes(middle) { low = middle + 1 } else { high = middle }
  }

  low
}

// Returns the last item or run that starts at or below the number, or 0 if none does. It has no
// branch on the test, which would be mispredicted half of the time.
inline fn EndingSet.last_up_to(self, number: Int, stride: Int) -> Int {
  proved require @count > 0
    and ((@form is :sparse and stride == 1) or (@form is :runs and stride == 2))
  claim 0 <= result < @count
  claim if @is_sound() {
    (result == 0 or @item_at(stride * result) <= number)
      and (result + 1 == @count or @item_at(stride * (result + 1)) > number)
  }

  var index = 0, left = @count
  while left > 1 {
    invariant 0 <= index and left >= 1 and index + left <= @count
    invariant if @is_sound() {
      (index == 0 or @item_at(stride * index) <= number)
        and (index + left == @count or @item_at(stride * (index + left)) > number)
    }

    half = left / 2
    index += half & -Int(@item(stride * (index + half)) <= number)
    left -= half
  }

  index
}
