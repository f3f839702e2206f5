fn runs_of(numbers: [Int]) -> List<Run> {
  var runs = List<Run>()
  for number in numbers {
    if edit runs.last() is some(run) and run.last + 1 == number {
      run.last = number
    } else {
      runs.push(Run { first: number, last: number })
    }
  }

  runs
}

fn encoded(digits: DigitCount, numbers: [Int]) -> List<u8> {
  var out = List<u8>()
  put(edit out, digits, runs_of(numbers))
  out
}

fn encoded_as(form: Form, digits: DigitCount, numbers: [Int]) -> List<u8> {
  var out = List<u8>()
  put_as(edit out, form, digits, runs_of(numbers))
  out
}

// A run of up to 256 numbers, after a gap of up to 3 or up to 255.
data Stretch { gap: u8, is_gap_wide: Bool, extra: u8 }

type Stretches = List<Stretch> where 1 <= it.size <= 6

fn numbers_of(stretches: [Stretch], start: Int) -> List<Int> {
  var numbers = List<Int>(), next = start
  for stretch in stretches {
    next += if stretch.is_gap_wide { stretch.gap } else { stretch.gap % 4 }
    for _ in 0..=stretch.extra {
      numbers.push(next)
      next += 1
    }
  }

  numbers
}

test "the three forms, worked by hand" {
  expect encoded(0, [0]) == [0]
  expect encoded(3, [7, 900]) == [64 + 9, 7, 0, 0x84, 3]
  expect encoded(2, List.filled_by(50, i => 10 + i)) == [6 + 1, 10, 59]
  expect encoded(2, [20, 22, 24, 26, 29]) == [64 + 6 + 2, 20, 0b0101_0101, 0b10]
}

test "a set takes its smallest form" (stretches: Stretches) {
  numbers = numbers_of(stretches, 0)
  expect encoded(4, numbers).size == Form.all.map(form => encoded_as(form, 4, numbers).size).min()
}

test "every form finds the gaps that counting one by one does" (
  stretches: Stretches,
  is_long: Bool,
) {
  (digits, start) = if is_long { (18, 999_999_999_999_990_000) } else { (4, 0) }
  expect_right_gaps(digits, numbers_of(stretches, start), start)
}

// The holes are at the edges of words and of the summary's words, and far apart.
test "a bitmap with a summary finds its gaps" {
  holes: List<Int> = each([], [63, 64], [4095], [4096, 8191], [1, 12_286])
  size = each(4088, 4089, 4096, 12_288, 12_289)
  expect_right_gaps(5, List.filled_by(size, i => i).filter(i => not holes.has(i)), 0)
}

test "a bitmap's summary counts toward its size" {
  // The bits alone would take 1,024 bytes, against 1,030 for the list.
  numbers = List.filled_by(514, i => 15 * i) + [8191]
  expect find(encoded(4, numbers), 4).form == :sparse
}

fn expect_right_gaps(digits: DigitCount, numbers: [Int], start: Int) {
  members = Set.of(numbers)
  end = numbers[numbers.size - 1] + 70
  for form in Form.all {
    bytes = encoded_as(form, digits, numbers)
    expect are_valid(bytes)

    // What comes after a set mustn't be taken for a part of it.
    followed = bytes + List.filled(9, u8(0xff))
    set = find(followed, digits)
    var gap = start - 1
    for number in start..end {
      if not members.has(number) { gap = number }
      expect set.gap_up_to(number) == gap and set.has(number) == members.has(number)
    }

    for number in reverse start..end {
      if not members.has(number) { gap = number }
      expect set.gap_from(number) == gap
      expect gap == number or set.has_all(Run { first: number, last: (number + gap - 1) / 2 })
      expect gap == number or set.has_all(Run { first: number, last: gap - 1 })
      expect not set.has_all(Run { first: number, last: gap })
    }

    var window = u64(0)
    for number in reverse start - 70..end {
      window = ((window << 1) | u64(Int(members.has(number)))) & low_bits(window_size)
      expect set.bits_from(number) == window
    }

    var listed = List<Int>()
    for run in set.runs() {
      for number in run.first..=run.last { listed.push(number) }
    }

    expect listed == numbers and set.size() == numbers.size
  }
}

test "a run of every 18-digit ending takes 17 bytes" {
  var bytes = List<u8>()
  put(edit bytes, 18, [Run { first: 0, last: power_of_ten(18) - 1 }])
  expect bytes.size == 17 and find(bytes, 18).gap_from(5) == power_of_ten(18)
}

test "each length of ending has its own set" {
  bytes = encoded(0, [0]) + encoded(1, [7]) + encoded(3, [8])
  expect find(bytes, 0).has(0) and find(bytes, 1).has(7) and find(bytes, 3).has(8)
  expect not find(bytes, 2).has(7) and not find(bytes, 3).has(7) and not find(bytes, 4).has(8)
}

test "sets that couldn't be searched are refused" {
  bytes: List<u8> = each(
    [57],                             // It has 19 digits.
    [64 + 3, 1],                      // It's cut short.
    [3, 10],                          // One digit can't be 10.
    [54, 0, 0, 0, 0, 0, 0, 0, 0xff],  // It doesn't fit in an Int.
    [64 + 3, 5, 5],                   // The list doesn't rise.
    [4, 5, 4],                        // The run goes backward.
    [64 + 4, 1, 2, 3, 4],             // The runs touch.
    [3, 1, 3, 2],                     // Two sets have the same length.
  )

  expect not are_valid(bytes)
}

test "a summary that calls a word with a gap full is refused" {
  var bytes = encoded_as(:bitmap, 5, List.filled_by(4096, i => i).filter(i => i != 4000))
  expect are_valid(bytes) and bytes.last() == 0b1011_1111
  bytes[bytes.size - 1] = 0xff
  expect not are_valid(bytes)
}

test "a set with more numbers than two bytes can count is written whole" {
  numbers = List.filled_by(100_000, i => i + i / 3)
  bytes = encoded_as(each(Form.all), 6, numbers)
  expect are_valid(bytes)
  var listed = List<Int>()
  for run in find(bytes, 6).runs() {
    for number in run.first..=run.last { listed.push(number) }
  }

  expect listed == numbers
}
