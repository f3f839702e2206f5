import random

import /tests/properties { chars_with }

expect fold("Dragon_42") == "drag0n_42".bytes
expect fold("Willow") == "w1110w".bytes
expect fold("Max Power") == "maxp0wer".bytes
expect fold("r narrn vvv vw") == "marmwww".bytes
expect fold(" \t").is_empty()

test "names that look alike fold together" {
  (a, b) = each(
    ("Wolf", "wOLF"),
    ("Wolf10", "W0IfIO"),
    ("Bill", "B|11"),
    ("modern", "rnodem"),
    ("vw", "wv"),
    ("Zoë", "Zoe"),
    ("Zoe\u{308}", "Zoe"),
    ("Ｗｏｌｆ１２", "Wolf12"),
    ("𝓦𝓸𝓵𝓯²", "Wolf2"),
    ("ᴡᴏʟꜰ", "Wolf"),
    ("Wo\u{200b}lf\u{a0}\u{2800}", "Wolf"),
    ("РЕАСЕ", "peace"),  // The first is Cyrillic.
    ("ΝΥΜΡΗ", "nymph"),  // The first is Greek.
    ("νiper", "viper"),
    ("Łøß", "loss"),
    ("ДРАКОН", "дракон"),
    ("x–x", "x-x"),
  )

  expect fold(a) == fold(b)
}

test "names that look different stay apart" {
  (a, b) = each(
    ("Bond7", "Bond07"),
    ("Boss", "Bo55"),
    ("a_b", "a-b"),
    ("a_b", "ab"),
    ("nine", "vine"),
    ("狼", "犬"),
    ("कुल", "कल"),
  )

  expect fold(a) != fold(b)
}

test "digits after a stem don't change how it folds" (stem: Text, number: u32) {
  expect fold("{stem}{number}") == concat([fold(stem), "{number}"])
}

test "folding again changes nothing" (name: Text) {
  folded = fold(name)
  expect fold(try folded.utf8()) == folded
}

// Piles and signatures pad a stem with them.
test "a folded name has no zero byte" (name: Text) { expect not fold("{name}\u{0}").has(0) }

test "the table agrees with latinizing, beside letters and marks" {
  for code in 0..0x900 {
    char = try Char.of(u32(code))
    for name in ["{char}", "é{char}\u{301}{char}x", "\u{5b1}{char}\u{5b0}", "{char}\u{5b0}"] {
      expect latinize(name).lower_ascii().filter(byte => fold_byte(byte) != 0)
        == latinize_in_full(name).bytes
    }
  }
}

// The table relies on this, since it only leaves marks to be put in order.
test "only marks change places" {
  for code in 0..0x800 {
    char = try Char.of(u32(code))
    name = "\u{345}{char}\u{334}"
    if unicode.nfkd("{char}") == "{char}" and not is_mark(char) {
      expect unicode.nfkd(name) == name
    }
  }
}

type Stroke = r | n | m | v | w

test "joining pairs makes the same names alike as splitting m and w does" (strokes: List<Stroke>) {
  name = strokes.map(stroke => "{stroke}").join("")
  split = name.replace("m", "rn").replace("w", "vv")
  expect fold(name) == fold(split)
  expect fold(name).replace("m", "rn").replace("w", "vv") == split.bytes
}

test "spaces, accents and invisible characters are ignored wherever they are" (seed: u64) {
  var rng = random.new(seed)
  accents: List<Char> = ['\u{301}', '\u{323}', '\u{345}', '\u{1abe}', '\u{20dd}', '\u{20e3}']
  ignored = [
    chars_with("White_Space"),
    chars_with("Cc"),
    chars_with("DI"),
    chars_with("Cf"),
    accents,
  ]
  shown = ["rnvwo7éßДη狼한ཱི゛".char_list(), chars_with("Mn"), chars_with("Mc")]
  for _ in 0..50 {
    var name = "", disguised = ""
    for _ in 0..rng.below(8) {
      char = try rng.choice(shown[rng.below(shown.size)])
      name.push_char(char)
      disguised.push_char(char)
      if rng.chance(0.5) {
        disguised.push_char(try rng.choice(ignored[rng.below(ignored.size)]))
      }
    }

    expect fold(disguised) == fold(name)
    expect fold(try fold(disguised).utf8()) == fold(name)
  }
}

test "each style's whole alphabet folds as the plain one does" {
  alphabet = each(
    "ⓐⓑⓒⓓⓔⓕⓖⓗⓘⓙⓚⓛⓜⓝⓞⓟⓠⓡⓢⓣⓤⓥⓦⓧⓨⓩ",
    "🅐🅑🅒🅓🅔🅕🅖🅗🅘🅙🅚🅛🅜🅝🅞🅟🅠🅡🅢🅣🅤🅥🅦🅧🅨🅩",
    "🄰🄱🄲🄳🄴🄵🄶🄷🄸🄹🄺🄻🄼🄽🄾🄿🅀🅁🅂🅃🅄🅅🅆🅇🅈🅉",
    "🅰🅱🅲🅳🅴🅵🅶🅷🅸🅹🅺🅻🅼🅽🅾🅿🆀🆁🆂🆃🆄🆅🆆🆇🆈🆉",
    "ᴀʙᴄᴅᴇꜰɢʜɪᴊᴋʟᴍɴᴏᴘꞯʀꜱᴛᴜᴠᴡxʏᴢ",
  )

  expect fold(alphabet) == fold("abcdefghijklmnopqrstuvwxyz")
}

test "each style's numbers fold to their digits" {
  (first, step, numbers) = each(
    (0, 1, "⓪①②③④⑤⑥⑦⑧⑨⑩⑪⑫⑬⑭⑮⑯⑰⑱⑲⑳"),
    (0, 1, "⓿❶❷❸❹❺❻❼❽❾❿⓫⓬⓭⓮⓯⓰⓱⓲⓳⓴"),
    (0, 1, "🄋➀➁➂➃➄➅➆➇➈➉"),
    (0, 1, "🄌➊➋➌➍➎➏➐➑➒➓"),
    (1, 1, "⓵⓶⓷⓸⓹⓺⓻⓼⓽⓾"),
    (10, 10, "㉈㉉㉊㉋㉌㉍㉎㉏"),
  )

  for at, char in numbers.char_list() { expect fold("{char}") == "{first + step * at}".bytes }
}

// A capital that belongs to no script can only be a style of some other letter.
test "no style of capitals in Unicode is left as it is" {
  for char in chars_with("Uppercase") {
    if unicode.script(char) is :common {
      folded = try fold("{char}").utf8()
      expect folded.chars.all(plain => Int(plain) < 128 or unicode.script(plain) is not :common)
    }
  }
}

test "a mark that isn't an accent counts on any other character, and on none" {
  for mark in ["\u{5b0}", "\u{652}", "\u{93e}", "\u{e31}", "\u{a670}"] {
    for before in ["", " ", "क", "aд", "aд\u{200b}", "aд҉", "aक\u{93c}", "þ"] {
      expect fold("{before}{mark}x") != fold("{before}x")
    }
  }
}

test "U+0483 to U+0489 are accents wherever they stand" {
  for code in 0x483..=0x489 {
    mark = try Char.of(u32(code))
    expect fold("{mark}д{mark}狼{mark}क\u{93c}{mark}") == fold("д狼क\u{93c}")
  }
}
