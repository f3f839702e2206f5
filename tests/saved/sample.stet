// The names that the files in this folder were saved from, each by its own version of the package.
// Neither these nor the files may change. When the format does, add a file for the new version.

import names { Rules }

pub const rules = Rules { max_length: 40, barred: [69, 101, 1488] }

pub fn reserved() -> List<Text> {
  List.filled_by(30, number => "Mod{number}") + ["Admin", "Owner", "Vvarden007", "Модератор"]
}

pub fn taken() -> List<Text> {
  // Every stem of three strokes, which version 1 folded and sorted in another way.
  var names = List.filled_by(125, at => {
    [at / 25, at / 5 % 5, at % 5].map(stroke => ["r", "n", "m", "v", "w"][stroke]).join("") + "{at}"
  })

  // Runs with a barred gap, a small bitmap, one with a summary, and a long sparse list.
  for number in 0..1200 { names.push("Wolf{number}") }
  for step in 0..60 { names.push("Marrow{100 + 3 * step}") }
  for number in 20_000..24_400 {
    if number % 9 != 0 or 21_000 < number < 21_300 { names.push("Worm{number}") }
  }

  for step in 0..50 { names.push("Storm{(step * step * 39_989).zero_pad(8)}") }
  for digits in 0..=20 { names.push("Bond" + "7".pad_start(digits, '0')) }
  for step in 0..20 { names.push("TheWarmestMorningOfTheWinter_{step}_") }
  names + [
    "", "42", "Bill", "Bil101", "x69", "Zoë", "Дракон", "Ｗｏｌｆ５０００", "狼7", "ᴍ ᴡ", "ΝΥΜΡΗ",
  ]
}
