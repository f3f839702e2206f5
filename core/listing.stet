// Goes through a stem's sets, and through a set's runs.

part of sets

pub type Sets { pub readonly bytes: [u8], rest: [u8], pub readonly min_digits: Int = 0 }
  claim @min_digits >= 0
    and @rest.size <= @bytes.size
    and @rest == @bytes[@bytes.size - @rest.size..]
  claim if are_sound(@bytes) {
    are_sound_from(@rest, @min_digits) and every digits: Int {
      every number: Int {
        digits < @min_digits or have(@rest, digits, number) == have(@bytes, digits, number)
      }
    }
  }

// Returns the sets in bytes that pass `are_valid`, shortest endings first.
pub inline fn all_in(bytes: [u8]) -> Sets { Sets { bytes, rest: bytes } }

// Whether this is the set for its length of ending, among those in the bytes.
pub spec fn EndingSet.is_in(self, bytes: [u8]) -> Bool {
  @is_sound() and every number: Int { @contains(number) == have(bytes, @digits, number) }
}

// Whether this set has only endings that those bytes have, and all of them in one thousand.
pub spec fn EndingSet.is_near(self, bytes: [u8], thousand: Int) -> Bool {
  @is_sound() and every number: Int {
    if @contains(number) {
      have(bytes, @digits, number)
    } else {
      number / 1000 != thousand or not have(bytes, @digits, number)
    }
  }
}

pub spec fn have_none(bytes: [u8], digits: Int) -> Bool {
  every number: Int { not have(bytes, digits, number) }
}

pub Sets is Iterator {
  inline fn next(edit self) -> EndingSet? {
    claim @bytes == old @bytes
    claim if result is some(set) {
      @min_digits == set.digits + 1
        and set.body_size() <= set.body.size <= @bytes.size
        and set.body == @bytes[@bytes.size - set.body.size..]
    }

    claim if are_sound(@bytes) {
      every digits in old @min_digits..(result?.digits else max_digits + 1) {
        have_none(@bytes, digits)
      }
    }

    claim if are_sound(@bytes) and result is some(set) {
      set.digits >= old @min_digits and set.is_in(@bytes)
    }

    if @rest.is_empty() { return none }
    set = first_in(@rest) else panic("a stem's sets are whole")
    proof if are_sound(@bytes) {
      none_are_shorter(set.body[set.body_size()..], set.digits + 1)
    }

    (@rest, @min_digits) = (set.rest(), set.digits + 1)
    set
  }
}

// `index` counts items, runs or bits, by the set's form. Every number below `done` has been passed.
pub type Runs { pub readonly set: EndingSet, index: Int = 0, pub readonly done: Int = 0 }
  claim if @set.is_sound() { @index >= 0 and @done >= 0 }
  claim if @set.is_sound() {
    if @index == 0 {
      @done == 0
    } else {
      match @set.form {
        :sparse => @index <= @set.count and @done == @set.item_at(@index - 1) + 1
        :runs => @index <= @set.count and @done == @set.item_at(2 * @index - 1) + 1
        :bitmap => @done == min(@set.item_at(0) + @index, pow10(@set.digits))
      }
    }
  }

// Returns runs that make up the set, in order. They may touch.
pub inline fn EndingSet.runs(self) -> Runs { Runs { set: self } }

pub Runs is Iterator {
  inline fn next(edit self) -> Run? {
    spec end = pow10((old @set).digits)

    claim @set == old @set
    claim if @set.is_sound() {
      if result is some(run) {
        old @done <= run.first <= run.last < end
          and @done == run.last + 1
          and every number in old @done..@done { @set.contains(number) == (number >= run.first) }
      } else {
        every number in old @done..end { not @set.contains(number) }
      }
    }

    var run = Run { first: 0, last: 0 }
    if @set.form is :bitmap {
      run = try @set.bitmap_run_from(@index)
      @index = run.last + 1 - @set.item(0)
    } else {
      if @index >= @set.count { return none }
      run = if @set.form is :runs {
        @set.run(@index)
      } else {
        Run { first: @set.item(@index), last: @set.item(@index) }
      }

      @index += 1
    }

    @done = run.last + 1
    run
  }
}

// Returns the first run from a position in a bitmap, or as much of it as one window has.
inline fn EndingSet.bitmap_run_from(self, start: Int) -> Run? {
  spec base = @item_at(0)

  proved require @form is :bitmap
  claim if @is_sound() and result is some(run) {
    base + start <= run.first <= run.last < pow10(@digits)
  }

  claim if @is_sound() {
    if result is some(run) {
      every number in base + start..run.last + 1 { @contains(number) == (number >= run.first) }
    } else {
      every number in base + start..pow10(@digits) { not @contains(number) }
    }
  }

  var position = start
  while position < 8 * @count {
    invariant if @is_sound() {
      every number in base + start..base + position { not @contains(number) }
    }

    bits = @bitmap_bits(position)
    skipped = bits.trailing_zeros()
    proof words.lowest_bit(bits)

    if skipped >= window_size {
      position += window_size
      continue
    }

    // A forged bitmap could go on past the last ending of its length.
    first = @item(0) + position + skipped
    if first >= power_of_ten(@digits) { return none }
    size = min(ones_from(bits, skipped), window_size - skipped)
    return Run { first, last: min(first + size, power_of_ten(@digits)) - 1 }
  }

  none
}

inline fn ones_from(bits: u64, start: Int) -> Int {
  proved require has_bit(bits, start)
  claim result >= 1 and every k in 0..64 {
    if start <= k < start + result { has_bit(bits, k) }
  }

  (~(bits >> start)).trailing_zeros()
}
