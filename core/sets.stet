// A compressed set of endings that all have the same count of digits.
//
// A set begins with one LEB128 number, (count - 1) * 64 + digits * 3 + form. An item is a
// little-endian number, in the fewest bytes that hold any ending of that length. What follows
// depends on the form:
//
//   0  sparse   count items, in rising order
//   1  runs     count pairs of items, the first and last of each run. Runs rise, and never touch
//   2  bitmap   an item for the number that the first bit stands for, count bytes of bits, and
//               their summary if they have one (bitmaps.stet)

import leb128

import ./bitmaps { Bitmap }
import ./endings { DigitCount, max_digits, power_of_ten }
import ./runs { Run }
import ./words { byte_masks, low_bits }

pub type Form = sparse | runs | bitmap

// A set is searched where it lies, and never unpacked.
pub data EndingSet {
  digits: DigitCount,
  form: Form,
  count: Size,
  // This may run on past the set's end, so that an item can be read with one load of a word.
  body: [u8],
}

pub fn empty(digits: DigitCount) -> EndingSet {
  EndingSet { digits, form: :sparse, count: 0, body: [] }
}

// How many numbers `bits_from` answers for. A load from any bit of a byte gives at least this many.
pub const window_size = 56

type ItemSize = Int where 0 <= it <= 8

const item_sizes: List<ItemSize> = List.filled_by(max_digits + 1, digits => {
  ItemSize(u64(power_of_ten(digits) - 1).bit_width().ceil_div(8))
})

pub fn item_size(digits: DigitCount) -> ItemSize { item_sizes[digits] }

// Appends the set of the runs' numbers, in whichever form is smallest.
pub fn put(edit out: List<u8>, digits: DigitCount, runs: [Run]) {
  // Most sets have one number, for which no form is smaller than a list.
  if runs is [Run { first, last }] and first == last {
    out.push(u8(header(:sparse, digits, 1)))
    put_item(edit out, digits, first)
    return
  }

  var smallest = Form.sparse, smallest_size = Int.max_value()
  for form in Form.all {
    // A sparse list of one long run could need more bytes than an Int can count.
    count = Size.of(count_in(form, runs)) else continue
    size =
      u64(header(form, digits, count) | 1).bit_width().ceil_div(7) + body_size(form, digits, count)
    if size < smallest_size { (smallest, smallest_size) = (form, size) }
  }

  put_as(edit out, smallest, digits, runs)
}

fn put_as(edit out: List<u8>, form: Form, digits: DigitCount, runs: [Run]) {
  require not runs.is_empty()

  leb128.put(edit out, header(form, digits, count_in(form, runs)))
  match form {
    :sparse => for run in runs {
      for number in run.first..=run.last { put_item(edit out, digits, number) }
    }
    :runs => for run in runs {
      put_item(edit out, digits, run.first)
      put_item(edit out, digits, run.last)
    }
    :bitmap => {
      put_item(edit out, digits, runs[0].first)
      bitmaps.put(edit out, runs)
    }
  }
}

fn put_item(edit out: List<u8>, digits: DigitCount, number: Int) {
  end = out.size + item_sizes[digits]
  out.put_le64(u64(number))
  out.truncate(end)
}

fn count_in(form: Form, runs: [Run]) -> Int {
  match form {
    :sparse => runs.sum(run => run.last - run.first + 1)
    :runs => runs.size
    :bitmap => bitmaps.bits_size(runs)
  }
}

fn header(form: Form, digits: DigitCount, count: Size) -> u64 {
  u64((count - 1) * 64 + digits * 3 + Int(form))
}

fn body_size(form: Form, digits: DigitCount, count: Size) -> Int {
  match form {
    :sparse => count * item_sizes[digits]
    :runs => 2 * count * item_sizes[digits]
    :bitmap => item_sizes[digits] + count + bitmaps.summary_size(count)
  }
}

// Reads the set at a position, and moves past it. Returns none if no whole set is there.
pub inline fn read(bytes: [u8], edit at: Int) -> EndingSet? {
  packed = try leb128.read(bytes, edit at)
  kind = Int(packed % 64)
  digits = try DigitCount.of(kind / 3)
  form = Form.all[kind % 3]
  count = try Size.of(Int(packed / 64) + 1)
  body = bytes[at..]
  size = body_size(form, digits, count)
  if size > body.size { return none }
  at += size
  EndingSet { digits, form, count, body }
}

// Whether the bytes are whole sets that can be searched, each with more digits than the last.
pub fn are_valid(bytes: [u8]) -> Bool {
  var at = 0, previous_digits = -1
  while at < bytes.size {
    set = read(bytes, edit at) else return false
    if set.digits <= previous_digits or not set.is_valid() { return false }
    previous_digits = set.digits
  }

  true
}

fn EndingSet.is_valid(self) -> Bool {
  item_count = match @form {
    :sparse => @count
    :runs => 2 * @count
    :bitmap => 1
  }

  var lowest = 0
  for index in 0..item_count {
    item = @raw_item(index)
    if item < u64(lowest) or item >= u64(power_of_ten(@digits)) { return false }
    lowest = Int(item) + if @form is :runs { 2 * (index % 2) } else { 1 }
  }

  true
}

// Returns the set with this count of digits, from bytes that pass `are_valid`. If there's none, the
// result is empty.
pub fn find(bytes: [u8], digits: DigitCount) -> EndingSet {
  var at = 0
  while at < bytes.size {
    set = read(bytes, edit at) else panic("a stem's sets are whole")
    if set.digits == digits { return set }
    if set.digits > digits { break }
  }

  empty(digits)
}

// Calls visit with each set in bytes that pass `are_valid`.
pub inline fn each_in(bytes: [u8], visit: fn(EndingSet)) {
  var at = 0
  while at < bytes.size {
    visit(read(bytes, edit at) else panic("a stem's sets are whole"))
  }
}

// Calls visit with runs that make up the set, in order. They may touch.
pub inline fn EndingSet.each_run(self, visit: fn(Run)) {
  match @form {
    :sparse => for i in 0..@count { visit(Run { first: @item(i), last: @item(i) }) }
    :runs => for i in 0..@count { visit(@run(i)) }
    :bitmap => for position in 0..8 * @count by window_size {
      // A forged bitmap could go on past the last ending of its length.
      base = @item(0) + position
      var bits =
        @bitmap_bits(position) & low_bits((power_of_ten(@digits) - base).clamp(0, window_size))
      while bits != 0 {
        past_run = bits + (u64(1) << bits.trailing_zeros())
        visit(Run {
          first: base + bits.trailing_zeros(),
          last: base + past_run.trailing_zeros() - 1,
        })

        bits &= past_run
      }
    }
  }
}

// How many numbers the set has.
pub inline fn EndingSet.size(self) -> Int {
  var size = 0
  match @form {
    :sparse => size = @count
    :runs => for i in 0..@count { size += @run(i).last - @run(i).first + 1 }
    :bitmap => for position in 0..8 * @count by window_size {
      size += @bitmap_bits(position).count_ones()
    }
  }

  size
}

pub inline fn EndingSet.has(self, number: Int) -> Bool {
  if @count == 0 { return false }
  match @form {
    :sparse => @item(last_passing(@count, i => @item(i) <= number)) == number
    :runs => {
      run = @run(last_passing(@count, i => @item(2 * i) <= number))
      (run.first <= number) & (number <= run.last)
    }
    :bitmap => (@bitmap_bits(number - @item(0)) & 1) == 1
  }
}

// Returns a bit for each number in the window that starts at this one, which is set if it's in the
// set.
pub inline fn EndingSet.bits_from(self, number: Int) -> u64 {
  if @count == 0 { return 0 }
  var bits = u64(0)
  match @form {
    :sparse => {
      var index = last_passing(@count, i => @item(i) < number)
      index += Int(@item(index) < number)
      while index < @count and @item(index) - number < window_size {
        bits |= u64(1) << (@item(index) - number)
        index += 1
      }
    }
    :runs => {
      var index = last_passing(@count, i => @item(2 * i) <= number)
      while index < @count and @run(index).first - number < window_size {
        Run { first, last } = @run(index)
        end = (last + 1 - number).clamp(0, window_size)
        bits |= low_bits(end) & ~low_bits(max(first - number, 0))
        index += 1
      }
    }
    :bitmap => bits = @bitmap_bits(number - @item(0))
  }

  bits
}

// Returns a bitmap's window from a position, which may be outside it.
inline fn EndingSet.bitmap_bits(self, position: Int) -> u64 {
  start = position.clamp(0, 8 * @count)
  word = @body[item_sizes[@digits] + start / 8..].load_le64_padded() >> (start % 8)
  inside = word & low_bits(min(8 * @count - start, window_size))
  (inside <<% (-position).clamp(0, window_size)) & low_bits(window_size)
}

// Returns the lowest number that's not in the set and is at least the given one.
pub fn EndingSet.gap_from(self, number: Int) -> Int {
  match @form {
    :sparse => {
      index = @index_of(number) else return number

      // An item less its index counts the gaps below it, and is the same all through a run.
      number + first_failing(index, @count, i => @item(i) - i == number - index) - index
    }
    :runs => if @run_around(number) is some(run) { run.last + 1 } else { number }
    :bitmap => @item(0) + @bitmap().gap_from(number - @item(0))
  }
}

// Returns the highest number that's not in the set and is at most the given one. It may be -1.
pub fn EndingSet.gap_up_to(self, number: Int) -> Int {
  match @form {
    :sparse => {
      index = @index_of(number) else return number
      @item(first_failing(0, index, i => @item(i) - i < number - index)) - 1
    }
    :runs => if @run_around(number) is some(run) { run.first - 1 } else { number }
    :bitmap => @item(0) + @bitmap().gap_up_to(number - @item(0))
  }
}

fn EndingSet.index_of(self, number: Int) -> Int? {
  index = first_failing(0, @count, i => @item(i) < number)
  if index < @count and @item(index) == number { index } else { none }
}

fn EndingSet.run_around(self, number: Int) -> Run? {
  index = first_failing(0, @count, i => @item(2 * i + 1) < number)
  if index == @count or @item(2 * index) > number { return none }
  @run(index)
}

inline fn EndingSet.run(self, index: Int) -> Run {
  Run { first: @item(2 * index), last: @item(2 * index + 1) }
}

pub inline fn EndingSet.item(self, index: Int) -> Int { Int(@raw_item(index)) }

inline fn EndingSet.raw_item(self, index: Int) -> u64 {
  size = item_sizes[@digits]
  @body[index * size..].load_le64_padded() & byte_masks[size]
}

fn EndingSet.bitmap(self) -> Bitmap {
  start = item_sizes[@digits]
  end = start + @count
  Bitmap { bits: @body[start..end], summary: @body[end..end + bitmaps.summary_size(@count)] }
}

// Returns the first index in start..end that fails the test, or end. Those that pass come first.
inline fn first_failing(start: Int, end: Int, passes: fn(Int) -> Bool) -> Int {
  var low = start, high = end
  while low < high {
    middle = low + (high - low) / 2
    if passes(middle) { low = middle + 1 } else { high = middle }
  }

  low
}

// Returns the last index below count that passes the test, or 0 if none does. Those that pass come
// first. It has no branch on the test, which would be mispredicted half of the time.
inline fn last_passing(count: Size, passes: fn(Int) -> Bool) -> Int {
  var index = 0, left = count
  while left > 1 {
    half = left / 2
    index += half & -Int(passes(index + half))
    left -= half
  }

  index
}
