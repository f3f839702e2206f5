// How versions 1 to 4 of the format folded a name. Each built on the one before. None of this may
// change, so it shares nothing with today's rule in plain_folding.stet.

import unicode

import ./properties { chars_with }

const unseen = ascii_set_where(byte => byte <= ' ' or byte == 0x7f)

// Version 2 isn't here, since it only joined version 1's strokes again, and had version 3's layout.
pub table Version | number: u8 {
  version_1       | 1
  version_3       | 3
  version_4       | 4
}

// Version 1 split each m and w into its strokes.
pub fn Version.look_of(self, name: Str) -> Text {
  if self == :version_1 { with_strokes(@latinize(name)) } else { with_joins(@latinize(name)) }
}

pub fn Version.latinize(self, name: Str) -> Text {
  match self {
    :version_1 => latinize_as_version_1(name)
    :version_3 => latinize_as_version_3(name)
    :version_4 => latinize_as_version_4(name)
  }
}

fn with_joins(seen: Str) -> Text { with_strokes(seen).replace("rn", "m").replace("vv", "w") }

fn with_strokes(seen: Str) -> Text { with_digits(seen).replace("m", "rn").replace("w", "vv") }

fn with_digits(seen: Str) -> Text {
  seen.lower_ascii().replace("o", "0").replace("i", "1").replace("l", "1").replace("|", "1")
}

// Version 4 added more lookalikes and the digits of every script, and dropped the marks on ASCII.
fn latinize_as_version_4(name: Str) -> Text {
  var latin = "", is_on_ascii = false
  for char in latinize_as_version_3(name).chars {
    if version_4_lookalikes.get(char) is some(plain) {
      latin.push_char(plain)
      is_on_ascii = true
    } else if not unicode.category(char).label.starts_with("M") {
      latin.push_char(char)
      is_on_ascii = Int(char) < 128
    } else if not (is_on_ascii or 0x483 <= Int(char) <= 0x489) {
      latin.push_char(char)
    }
  }

  unicode.nfd(latin)
}

// What version 3 left as it was, in the case that it folded it to.
const version_4_lookalikes: Map<Char, Char> = all_version_4_lookalikes()

fn all_version_4_lookalikes() -> Map<Char, Char> {
  var plain = Map<Char, Char>()
  for (alphabet, latin) in [
    ("п", "n"),
    ("ꓮꓐꓚꓓꓰꓝꓖꓧꓲꓙꓗꓡꓟꓠꓳꓑꓣꓢꓔꓴꓦꓪꓫꓬꓜ", "abcdefghijklmnoprstuvwxyz"),
    ("ᎪᏴᏟᎠᎬᏀᎻᎥᎫᏦᏞᎷᏢᏒᏚᎢᏙᎳᎩᏃ", "abcdeghijklmprstvwyz"),
    ("🇦🇧🇨🇩🇪🇫🇬🇭🇮🇯🇰🇱🇲🇳🇴🇵🇶🇷🇸🇹🇺🇻🇼🇽🇾🇿", "abcdefghijklmnopqrstuvwxyz"),
  ] {
    for at, char in alphabet.char_list() { plain[char] = Char(latin[at]) }
  }

  for at, char in chars_with("Nd") { plain[char] = Char('0' + u8(at % 10)) }
  plain
}

// Version 3 added more styles, and put the marks in order.
fn latinize_as_version_3(name: Str) -> Text {
  var latin = ""
  for char in latinize_as_version_1(name).chars {
    if styles.get(char) is some(plain) { latin.add(plain) } else { latin.push_char(char) }
  }

  unicode.nfd(latin)
}

// What versions 1 and 2 left as they were, and what each stands for.
const styles: Map<Char, Text> = all_styles()

fn all_styles() -> Map<Char, Text> {
  var plain = Map<Char, Text>()
  plain['ꞯ'] = "q"
  for alphabet in ["🅐🅑🅒🅓🅔🅕🅖🅗🅘🅙🅚🅛🅜🅝🅞🅟🅠🅡🅢🅣🅤🅥🅦🅧🅨🅩", "🅰🅱🅲🅳🅴🅵🅶🅷🅸🅹🅺🅻🅼🅽🅾🅿🆀🆁🆂🆃🆄🆅🆆🆇🆈🆉"] {
    for at, char in alphabet.char_list() { plain[char] = "abcdefghijklmnopqrstuvwxyz"[at..at + 1] }
  }

  for from_zero in ["⓿❶❷❸❹❺❻❼❽❾❿⓫⓬⓭⓮⓯⓰⓱⓲⓳⓴", "🄋➀➁➂➃➄➅➆➇➈➉", "🄌➊➋➌➍➎➏➐➑➒➓"] {
    for at, char in from_zero.char_list() { plain[char] = "{at}" }
  }

  for at, char in "⓵⓶⓷⓸⓹⓺⓻⓼⓽⓾".char_list() { plain[char] = "{at + 1}" }
  for at, char in "㉈㉉㉊㉋㉌㉍㉎㉏".char_list() { plain[char] = "{at + 1}0" }
  plain
}

fn latinize_as_version_1(name: Str) -> Text {
  var latin = ""
  for char in unicode.nfkd(name).chars {
    if is_accent(char) or is_invisible(char) { continue }

    // A capital's own shape counts first, since Greek Ν looks like N, but its ν looks like v.
    caseless = unicode.fold_char(char)
    match (ascii_lookalike(char) else ascii_lookalike(caseless)) {
      some(text) => latin.add(text)
      none => latin.push_char(caseless)
    }
  }

  latin.split_in(unseen).join("")
}

// Other marks are kept, since scripts such as Devanagari and Thai write their vowels with them.
fn is_accent(char: Char) -> Bool {
  Int(char) is 0x300..=0x36f | 0x1ab0..=0x1aff | 0x1dc0..=0x1dff | 0x20d0..=0x20ff | 0xfe20..=0xfe2f
}

// Most spaces have been decomposed to ASCII's by now. These are the rest, with the control
// characters and the blank Braille cell.
fn is_invisible(char: Char) -> Bool {
  Int(char) is 0x80..=0x9f | 0x1680 | 0x2028 | 0x2029 | 0x2800 or unicode.is_default_ignorable(char)
}

fn ascii_lookalike(char: Char) -> Str? {
  match char {
    'а' | 'α' | 'ɑ' | 'ᴀ' => "a"
    'в' | 'ь' | 'β' | 'ʙ' => "b"
    'с' | 'ᴄ' => "c"
    'ԁ' | 'đ' | 'ð' | 'ᴅ' => "d"
    'е' | 'ε' | 'ᴇ' => "e"
    'ϝ' | 'ꜰ' => "f"
    'ɡ' | 'ɢ' | 'ԍ' => "g"
    'н' | 'һ' | 'Η' | 'ħ' | 'ʜ' => "h"
    'і' | 'ι' | 'ı' | 'ɩ' | 'ɪ' => "i"
    'ј' | 'ϳ' | 'ȷ' | 'ᴊ' => "j"
    'к' | 'κ' | 'ᴋ' => "k"
    'ӏ' | 'ł' | 'ǀ' | 'ʟ' => "l"
    'м' | 'μ' | 'ᴍ' => "m"
    'Ν' | 'η' | 'ո' | 'ɴ' => "n"
    'о' | 'ο' | 'օ' | 'ø' | 'ᴏ' => "o"
    'р' | 'ρ' | 'ᴘ' => "p"
    'ԛ' => "q"
    'ʀ' => "r"
    'ѕ' | 'ꜱ' => "s"
    'т' | 'τ' | 'ŧ' | 'ᴛ' => "t"
    'υ' | 'ս' | 'ᴜ' => "u"
    'ν' | 'ѵ' | 'ᴠ' => "v"
    'ԝ' | 'ѡ' | 'ω' | 'ᴡ' => "w"
    'х' | 'χ' | '×' => "x"
    'у' | 'ү' | 'Υ' | 'γ' | 'ʏ' => "y"
    'ζ' | 'ᴢ' => "z"
    'æ' | 'ӕ' => "ae"
    'œ' => "oe"
    'ß' => "ss"
    '‐' | '‒' | '–' | '—' | '−' => "-"
    '‘' | '’' | 'ʼ' => "'"
    else => none
  }
}
