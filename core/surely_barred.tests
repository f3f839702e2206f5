// Returns the run that a name makes with a later one, if the gap between them is closed.
fn joined(digits: DigitCount, number: Int, later: Int) -> Run? {
  var run = Run { first: number, last: number }
  next = Run { first: later, last: later }
  if SurelyBarred([69, 70, 11]).close_gap(digits, edit run, next) { run } else { none }
}

test "a gap is closed only if all of it is barred, however it's written" {
  expect joined(3, 689, 710) == Run { first: 689, last: 710 }
  expect joined(3, 688, 710) is none and joined(3, 689, 711) is none
  expect joined(2, 10, 12) is none
}
