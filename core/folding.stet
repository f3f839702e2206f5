// Folds a name, so that names that look alike have the same bytes.
//
// Letters fold to digits and not the other way round, so that "Wolf1O" and "Wolf10" end in the same
// number. Each character folds without regard to those after it, which is why m becomes rn and not
// the reverse. The search for endings relies on that, since it folds a stem once and adds digits.
//
// A saved snapshot holds folded names, so a change here needs a new version of its format.

import unicode

pub fn fold(name: Str) -> List<u8> {
  var folded = List<u8>()
  folded.reserve(2 * name.size)
  each_folded(name, (byte, _) => folded.push(byte))
  folded
}

// Calls visit with each byte of the folded name, and with whether it was written as a digit.
pub inline fn each_folded(name: Str, visit: fn(u8, Bool)) {
  if name.is_ascii() { fold_bytes(name, visit) } else { fold_bytes(latinize(name), visit) }
}

inline fn fold_bytes(bytes: [u8], visit: fn(u8, Bool)) {
  for byte in bytes {
    pair = ascii_folds[byte]
    if pair == 0 { continue }
    visit(u8.wrap(pair), byte.is_digit())
    if pair > 0xff { visit(u8(pair >> 8), false) }
  }
}

// What each byte folds to: nothing, one byte, or two with the first in the low half.
const ascii_folds: [u16; 256] = tabulate_folds()

fn tabulate_folds() -> [u16; 256] {
  var folds = [u16(0); 256]
  for byte in 0..256 {
    folds[byte] = match u8(byte).lower_ascii() {
      0..=' ' | 0x7f => 0
      'o' => '0'
      'i' | 'l' | '|' => '1'
      'm' => byte_pair('r', 'n')
      'w' => byte_pair('v', 'v')
      else => u8(byte).lower_ascii()
    }
  }

  folds
}

fn byte_pair(first: u8, second: u8) -> u16 { u16(first) | (u16(second) << 8) }

// Drops accents and invisible characters, and replaces what looks like ASCII with ASCII. Letters
// that look like nothing in ASCII only lose their case.
fn latinize(name: Str) -> Text {
  var latin = ""
  for char in unicode.nfkd(name).chars {
    if is_accent(char) or is_invisible(char) { continue }

    // A capital's own shape counts first, since Greek Ν looks like N, but its ν looks like v.
    caseless = unicode.fold_char(char)
    match (ascii_lookalike(char) else ascii_lookalike(caseless)) {
      some(text) => latin.add(text)
      none => latin.push_char(caseless)
    }
  }

  latin
}

// Other marks are kept, since scripts such as Devanagari and Thai write their vowels with them.
fn is_accent(char: Char) -> Bool {
  Int(char) is 0x300..=0x36f | 0x1ab0..=0x1aff | 0x1dc0..=0x1dff | 0x20d0..=0x20ff | 0xfe20..=0xfe2f
}

// Most spaces have been decomposed to ASCII's by now. These are the rest, with the control
// characters and the blank Braille cell.
fn is_invisible(char: Char) -> Bool {
  Int(char) is 0x80..=0x9f | 0x1680 | 0x2028 | 0x2029 | 0x2800 or unicode.is_default_ignorable(char)
}

fn ascii_lookalike(char: Char) -> Str? {
  match char {
    'а' | 'α' | 'ɑ' | 'ᴀ' => "a"
    'в' | 'ь' | 'β' | 'ʙ' => "b"
    'с' | 'ᴄ' => "c"
    'ԁ' | 'đ' | 'ð' | 'ᴅ' => "d"
    'е' | 'ε' | 'ᴇ' => "e"
    'ϝ' | 'ꜰ' => "f"
    'ɡ' | 'ɢ' | 'ԍ' => "g"
    'н' | 'һ' | 'Η' | 'ħ' | 'ʜ' => "h"
    'і' | 'ι' | 'ı' | 'ɩ' | 'ɪ' => "i"
    'ј' | 'ϳ' | 'ȷ' | 'ᴊ' => "j"
    'к' | 'κ' | 'ᴋ' => "k"
    'ӏ' | 'ł' | 'ǀ' | 'ʟ' => "l"
    'м' | 'μ' | 'ᴍ' => "m"
    'Ν' | 'η' | 'ո' | 'ɴ' => "n"
    'о' | 'ο' | 'օ' | 'ø' | 'ᴏ' => "o"
    'р' | 'ρ' | 'ᴘ' => "p"
    'ԛ' => "q"
    'ʀ' => "r"
    'ѕ' | 'ꜱ' => "s"
    'т' | 'τ' | 'ŧ' | 'ᴛ' => "t"
    'υ' | 'ս' | 'ᴜ' => "u"
    'ν' | 'ѵ' | 'ᴠ' => "v"
    'ԝ' | 'ѡ' | 'ω' | 'ᴡ' => "w"
    'х' | 'χ' | '×' => "x"
    'у' | 'ү' | 'Υ' | 'γ' | 'ʏ' => "y"
    'ζ' | 'ᴢ' => "z"
    'æ' | 'ӕ' => "ae"
    'œ' => "oe"
    'ß' => "ss"
    '‐' | '‒' | '–' | '—' | '−' => "-"
    '‘' | '’' | 'ʼ' => "'"
    else => none
  }
}
