fn is_barred(numbers: [Int], name: Str) -> Bool { Matcher(numbers).scan(name) is none }

expect not is_barred([], "Wolf69")
expect is_barred([69], "Wolf69") and is_barred([69], "Wolf069") and is_barred([69], "x1690x")
expect not is_barred([69], "6x9") and not is_barred([69], "Wolf96")
expect is_barred([420], "Wolf42O") and is_barred([1488], "Bill488") and is_barred([69], "６ ９")
expect not is_barred([11], "Bill") and is_barred([11], "Bil1") and is_barred([11], "B1l")
expect is_barred([0], "Wolf0") and not is_barred([0], "Wolf")
expect is_barred([12345, 23], "1234") and is_barred([1213], "121213")

test "only what was written as a digit counts as one" {
  expect not is_barred([each(1, 0, 10)], "Lo4m２") and is_barred([each(4, 2, 104)], "Lo4m２")
}

// With only three digits, the numbers often overlap each other.
type Digit = Int where 0 <= it <= 2
type Digits = List<Digit> where 1 <= it.size <= 4

test "the matcher agrees with searching for each number" (barred: List<Digits>, name: List<Digit>) {
  numbers = barred.filter_map(digits => digits.map(digit => "{digit}").join("").to_int())
  text = name.map(digit => "{digit}").join("")
  expect is_barred(numbers, text) == numbers.any(number => text.contains("{number}"))
}

test "a block has the endings that are barred by the same first digits" {
  matcher = Matcher([69, 942])
  expect matcher.block_around(start, Ending { digits: 5, number: 16942 })
    == Run { first: 16900, last: 16999 }
  expect matcher.block_around(start, Ending { digits: 2, number: 93 }) is none
  expect matcher.block_around(try matcher.scan("x6"), Ending { digits: 2, number: 93 })
    == Run { first: 90, last: 99 }
}

test "a run is barred only if all of it is" {
  matcher = Matcher([69, 70])
  expect matcher.bars_all(3, Run { first: 690, last: 709 })
  expect not matcher.bars_all(3, Run { first: 689, last: 709 })
  expect not matcher.bars_all(3, Run { first: 690, last: 710 })
}

test "the bits agree with scanning each name" (
  barred: List<Digits>,
  stem: List<Digit>,
  thousands: List<Digit>,
  digits: DigitCount,
  low: u16,
) {
  matcher = Matcher(barred.filter_map(number => text_of(number).to_int()))
  before = matcher.scan(text_of(stem)) else start
  prefix = if matcher.scan(text_of(stem)) is none { "" } else { text_of(stem) }
  first = (text_of(thousands.first_items(15)).to_int() else 0) * 1000 + low % 1000
  number = first % power_of_ten(digits)
  bits = matcher.bits_from(before, Ending { digits, number })
  for step in 0..min(56, min(1000 - number % 1000, power_of_ten(digits) - number)) {
    ending = if digits == 0 { "" } else { (number + step).zero_pad(digits) }
    expect ((bits >> step) & 1 == 1) == (matcher.scan(prefix + ending) is none)
    expect matcher.bars(Ending { digits, number: number + step }) == (matcher.scan(ending) is none)
    expect matcher.state_after(Ending { digits, number: number + step }) == matcher.scan(ending)
  }
}

fn text_of(digits: [Digit]) -> Text { digits.map(digit => "{digit}").join("") }
