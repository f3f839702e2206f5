// How the model folds a name today. It's a copy on purpose: saved snapshots hold folded names, so a
// change to the package's own lists should fail a test. old_folding.stet has the earlier versions.

import unicode

import ./properties { chars_with }

pub const unseen = ascii_set_where(byte => byte <= ' ' or byte == 0x7f)

// Two names count as the same just when they have the same look.
pub fn look_of(name: Str) -> Text {
  with_digits(as_seen(name)).replace("m", "rn").replace("w", "vv")
}

pub fn with_digits(seen: Str) -> Text {
  seen.lower_ascii().replace("o", "0").replace("i", "1").replace("l", "1").replace("|", "1")
}

// The same as `latinize` but for case, and quicker for a name in ASCII.
pub fn as_seen(name: Str) -> Text {
  if name.is_ascii() { name.split_in(unseen).join("") } else { latinize(name) }
}

// Drops spaces, accents and invisible characters, and replaces what looks like ASCII with ASCII.
// Letters that look like nothing in ASCII only lose their case.
pub fn latinize(name: Str) -> Text {
  var latin = "", is_on_ascii = false
  for char in unicode.nfkd(name).chars {
    if is_space_or_invisible(char) or is_accent(char) { continue }
    if is_mark(char) {
      if not is_on_ascii { latin.push_char(char) }
      continue
    }

    // A capital's own shape counts first, since Greek Ν looks like N, but its ν looks like v.
    caseless = unicode.fold_char(char)
    plain = in_ascii.get(char) else in_ascii.get(caseless) else "{caseless}"
    latin.add(plain)
    is_on_ascii = plain.is_ascii()
  }

  unicode.nfd(latin)
}

pub fn is_space_or_invisible(char: Char) -> Bool {
  char.is_space()
    or unicode.is_default_ignorable(char)
    or unicode.category(char).label == "Cf"
    or Int(char) is 0..=0x1f | 0x7f..=0x9f | 0x2800 | 0xfffc | 0x1d159
}

pub fn is_mark(char: Char) -> Bool { unicode.category(char).label.starts_with("M") }

// Other marks can count, since scripts such as Devanagari and Thai write their vowels with them.
fn is_accent(char: Char) -> Bool {
  Int(char) is 0x300..=0x36f | 0x483..=0x489 | 0x1ab0..=0x1aff | 0x1dc0..=0x1dff | 0x20d0..=0x20ff
    | 0xfe20..=0xfe2f
}

// What each lookalike, style and digit stands for, where Unicode doesn't decompose it.
const in_ascii: Map<Char, Text> = all_in_ascii()

fn all_in_ascii() -> Map<Char, Text> {
  var plain = Map<Char, Text>()
  for (ascii, others) in lookalikes {
    for char in others.chars { plain[char] = ascii }
  }

  for alphabet in [
    "🅐🅑🅒🅓🅔🅕🅖🅗🅘🅙🅚🅛🅜🅝🅞🅟🅠🅡🅢🅣🅤🅥🅦🅧🅨🅩", "🅰🅱🅲🅳🅴🅵🅶🅷🅸🅹🅺🅻🅼🅽🅾🅿🆀🆁🆂🆃🆄🆅🆆🆇🆈🆉", "🇦🇧🇨🇩🇪🇫🇬🇭🇮🇯🇰🇱🇲🇳🇴🇵🇶🇷🇸🇹🇺🇻🇼🇽🇾🇿",
  ] {
    for at, char in alphabet.char_list() { plain[char] = "abcdefghijklmnopqrstuvwxyz"[at..at + 1] }
  }

  for from_zero in ["⓿❶❷❸❹❺❻❼❽❾❿⓫⓬⓭⓮⓯⓰⓱⓲⓳⓴", "🄋➀➁➂➃➄➅➆➇➈➉", "🄌➊➋➌➍➎➏➐➑➒➓"] {
    for at, char in from_zero.char_list() { plain[char] = "{at}" }
  }

  for at, char in "⓵⓶⓷⓸⓹⓺⓻⓼⓽⓾".char_list() { plain[char] = "{at + 1}" }
  for at, char in "㉈㉉㉊㉋㉌㉍㉎㉏".char_list() { plain[char] = "{at + 1}0" }
  for at, char in chars_with("Nd") { plain[char] = "{at % 10}" }
  plain
}

const lookalikes: List<(Text, Text)> = [
  ("a", "аαɑᴀꓮᎪ"),
  ("b", "вьβʙꓐᏴ"),
  ("c", "сᴄꓚᏟ"),
  ("d", "ԁđðᴅꓓᎠ"),
  ("e", "еεᴇꓰᎬ"),
  ("f", "ϝꜰꓝ"),
  ("g", "ɡɢԍꓖᏀ"),
  ("h", "нһΗħʜꓧᎻ"),
  ("i", "іιıɩɪꓲᎥ"),
  ("j", "јϳȷᴊꓙᎫ"),
  ("k", "кκᴋꓗᏦ"),
  ("l", "ӏłǀʟꓡᏞ"),
  ("m", "мμᴍꓟᎷ"),
  ("n", "Νηոɴпꓠ"),
  ("o", "оοօøᴏꓳ"),
  ("p", "рρᴘꓑᏢ"),
  ("q", "ԛꞯ"),
  ("r", "ʀꓣᏒ"),
  ("s", "ѕꜱꓢᏚ"),
  ("t", "тτŧᴛꓔᎢ"),
  ("u", "υսᴜꓴ"),
  ("v", "νѵᴠꓦᏙ"),
  ("w", "ԝѡωᴡꓪᎳ"),
  ("x", "хχ×ꓫ"),
  ("y", "уүΥγʏꓬᎩ"),
  ("z", "ζᴢꓜᏃ"),
  ("ae", "æӕ"),
  ("oe", "œ"),
  ("ss", "ß"),
  ("-", "‐‒–—−"),
  ("'", "‘’ʼ"),
]
