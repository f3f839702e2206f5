// Folds a name, so that names that look alike have the same bytes.
//
// Letters fold to digits and not the other way round, so that "Wolf1O" and "Wolf10" end in the same
// number. The pairs rn and vv join into m and w, so that most names fold byte for byte. Digits
// never join anything. The search for endings relies on that, since it folds a stem once and adds
// digits.
//
// There are two steps. `latinize` deals with the characters that aren't ASCII, and `fold_in_place`
// does the rest, a byte at a time.
//
// A saved snapshot holds folded names, so a change here needs a new version of its format, and a
// way to upgrade the older ones (upgrading.stet).

part proofs/folding

import unicode

// What a visible ASCII character folds to, if it joins nothing.
pub spec fn folded_byte(byte: u8) -> u8 {
  match byte {
    'o' | 'O' => '0'
    'i' | 'I' | 'l' | 'L' | '|' => '1'
    'A'..='Z' => byte | 0x20
    else => byte
  }
}

pub spec fn would_join(first: u8, second: u8) -> Bool {
  (first == 'r' and second == 'n') or (first == 'v' and second is 'v' | 'w')
}

// Whether a name is all visible ASCII, with no pair of letters that would join.
pub spec fn folds_bytewise(name: [u8]) -> Bool {
  (every at in 0..name.size { '!' <= name[at] <= '~' }) and every at in 1..name.size {
    not would_join(folded_byte(name[at - 1]), folded_byte(name[at]))
  }
}

pub spec fn folded_bytes(name: [u8]) -> [u8] { name.map(byte => folded_byte(byte)) }

// The second step drops ASCII's spaces and control characters, and keeps every other byte.
pub spec fn is_kept_byte(byte: u8) -> Bool { byte > ' ' and byte != 0x7f }

pub spec fn visible_part(latin: [u8]) -> [u8] {
  decreases latin.size

  byte = latin.last() else return []
  visible_part(latin[..latin.size - 1]) + if is_kept_byte(byte) { [byte] } else { [] }
}

// What a name folds to, given what `latin_of` makes of it.
pub spec fn fold_of(latin: [u8]) -> [u8] {
  decreases latin.size
  claim result.size <= latin.size and every byte in result { byte != 0 }

  byte = latin.last() else return []
  before = fold_of(latin[..latin.size - 1])
  if not is_kept_byte(byte) { return before }
  next = folded_byte(byte)
  if not would_join(before.last() else 0, next) { return before + [next] }
  before[..before.size - 1]
    + if next == 'n' { ['m'] } else if next == 'v' { ['w'] } else { ['w', 'v'] }
}

pub fn fold(name: Str) -> List<u8> {
  claim result == fold_of(latin_of(name))

  var bytes = latinize(name)
  fold_in_place(edit bytes)
  bytes
}

// Folds bytes that came from `latinize`, or that version 1 of the format had folded.
pub fn fold_in_place(edit bytes: List<u8>) {
  spec typed = old bytes

  claim bytes == fold_of(typed)

  var size = 0, last = u8(0)
  for at in 0..bytes.size {
    invariant bytes.size == typed.size and 0 <= size <= at and bytes[at..] == typed[at..]
    invariant bytes[..size] == fold_of(typed[..at]) and last == (bytes[..size].last() else 0)

    var byte = fold_byte(bytes[at])
    if byte == 0 { continue }
    if ((last == 'r') & (byte == 'n')) | ((last == 'v') & (byte == 'v')) {
      size -= 1
      byte = if byte == 'n' { 'm' } else { 'w' }
    } else if (last == 'v') & (byte == 'w') {
      // Both vw and wv look like vvv.
      bytes[size - 1] = 'w'
      byte = 'v'
    }

    bytes[size] = byte
    last = byte
    size += 1
  }

  bytes.truncate(size)
}

// Returns what a byte folds to before any pairs join, or 0 if it's dropped.
pub inline fn fold_byte(byte: u8) -> u8 {
  claim result == if is_kept_byte(byte) { folded_byte(byte) } else { 0 }

  byte_folds[byte]
}

const byte_folds: List<u8> = List.filled_by(256, byte => match u8(byte).lower_ascii() {
  0..=' ' | 0x7f => 0
  'o' => '0'
  'i' | 'l' | '|' => '1'
  else => u8(byte).lower_ascii()
})

// What a name is once its accents are dropped, and its lookalikes of ASCII replaced. Proofs know
// only that this leaves ASCII as it is, and that digits at the end don't change what's before them.
pub spec fn latin_of(name: [u8]) -> [u8] {
  decreases name.size
  claim if every byte in name { byte < 128 } { result == name }

  if name.last() is some(byte) and byte.is_digit() {
    return latin_of(name[..name.size - 1]) + [byte]
  }

  if every byte in name { byte < 128 } { return name }
  if name.size <= Size.max_items() and is_utf8(name) {
    latinize_if_it_returns(name) else []
  } else {
    []
  }
}

// This is only for `latin_of`. To a proof, it's none if the call wouldn't return.
fn latinize_if_it_returns(text: Str) -> List<u8>? { latinize_by_table(text) }

// Works out `latin_of`. The last digits are copied as they are, so that a proof can see that they
// don't change the rest.
pub fn latinize(name: Str) -> List<u8> {
  claim result == latin_of(name)

  text = name.trim_end_chars(ascii_digits)
  var latin = latinize_by_table(text)
  proof digits_latinize_apart(text, name.bytes[text.size..])
  latin.extend(name.bytes[text.size..])
  latin
}

const ascii_digits = ascii_set("0123456789")

// Most endings fit in this much more room.
const spare_room = 8

// Returns what `latinize_in_full` does, but may leave ASCII's capitals, spaces and control
// characters for `fold_in_place`. It takes the characters of two bytes from a table, which covers
// Latin, Greek and Cyrillic, and leaves any other name to `latinize_in_full`.
fn latinize_by_table(name: Str) -> List<u8> {
  claim if name.is_ascii() { result == name }

  var latin = List<u8>(), at = 0
  latin.reserve_exact(name.size + spare_room)
  while at < name.size {
    byte = name[at]
    if byte < 0x80 {
      latin.push(byte)
      at += 1
      continue
    }

    if byte >= 0xe0 { return latinize_in_full(name).into_bytes() }
    short = short_latins[Int(byte & 0x1f) * 64 + Int(name[at + 1] & 0x3f)]
    if short.size > 2 { return latinize_in_full(name).into_bytes() }
    if short.size > 0 { latin.push(short.first) }
    if short.size > 1 { latin.push(short.second) }
    at += 2
  }

  latin
}

// A size over 2 means that the table doesn't have the answer.
type ShortLatin { size: u8, first: u8 = 0, second: u8 = 0 }

const short_latins: List<ShortLatin> = List.filled_by(0x800, code => {
  latin =
    latinize_in_full(Text.from_chars([Char.of(u32(code)) else panic("these are all characters")]))

  // A mark that's kept alone is dropped on ASCII, and may change places with the marks around it.
  if latin.size > 2 or latin.chars.any(is_mark) { return ShortLatin { size: 3 } }
  ShortLatin { size: u8(latin.size), first: latin.get(0) else 0, second: latin.get(1) else 0 }
})

pub fn is_mark(char: Char) -> Bool {
  unicode.category(char) is :nonspacing_mark | :spacing_mark | :enclosing_mark
}

// Drops accents and invisible characters, and replaces what looks like ASCII with ASCII. Letters
// that look like nothing in ASCII only lose their case.
fn latinize_in_full(name: Str) -> Text {
  var latin = ""
  for char in unicode.nfkd(name).chars {
    if char is '!'..='~' {
      latin.push_char(char.lower_ascii())
      continue
    }

    if is_accent(char) or is_space_or_invisible(char) { continue }

    // A mark on ASCII only decorates it. Since those are dropped, the last byte is what it's on.
    if latin.bytes.last() is some(0..=0x7f) and is_mark(char) { continue }

    if (unicode.digit_value(char) else circled_number(char)) is some(number) {
      latin.add_int(number)
      continue
    }

    // A capital's own shape counts first, since Greek Ν looks like N, but its ν looks like v.
    caseless = enclosed_letter(char) else unicode.fold_char(char)
    match (ascii_lookalike(char) else ascii_lookalike(caseless)) {
      some(text) => latin.add(text)
      none => latin.push_char(caseless)
    }
  }

  // What was dropped may have stood between two marks, and kept them from being put in order.
  unicode.nfd(latin)
}

// These are accents on any character. Other marks can count, since scripts such as Devanagari and
// Thai write their vowels with them.
fn is_accent(char: Char) -> Bool {
  Int(char) is 0x300..=0x36f | 0x483..=0x489 | 0x1ab0..=0x1aff | 0x1dc0..=0x1dff | 0x20d0..=0x20ff
    | 0xfe20..=0xfe2f
}

// Every format character counts, though some fonts show a few of them. The last three are the blank
// Braille cell, the stand-in for an object and the null notehead.
pub fn is_space_or_invisible(char: Char) -> Bool {
  unicode.category(char) is :control | :format | :space_separator | :line_separator
      | :paragraph_separator
    or unicode.is_default_ignorable(char)
    or Int(char) is 0x2800 | 0xfffc | 0x1d159
}

// Unicode decomposes Ⓐ and ⑥, but not the styles here and in `circled_number`.
fn enclosed_letter(char: Char) -> Char? {
  match char {
    '🅐'..='🅩' => Char(u8(Int('a') + Int(char) - Int('🅐')))
    '🅰'..='🆉' => Char(u8(Int('a') + Int(char) - Int('🅰')))
    '🇦'..='🇿' => Char(u8(Int('a') + Int(char) - Int('🇦')))  // Two of these can show as a flag.
    else => none
  }
}

fn circled_number(char: Char) -> Int? {
  match char {
    '⓿' | '🄋' | '🄌' => 0
    '⓵'..='⓾' => 1 + Int(char) - Int('⓵')
    '❶'..='➓' => 1 + (Int(char) - Int('❶')) % 10  // There are three styles in a row.
    '⓫'..='⓴' => 11 + Int(char) - Int('⓫')
    '㉈'..='㉏' => 10 * (1 + Int(char) - Int('㉈'))
    else => none
  }
}

// A letter that's listed in the case that it folds to counts in both. For Cherokee, that's the
// capital.
fn ascii_lookalike(char: Char) -> Str? {
  match char {
    'а' | 'α' | 'ɑ' | 'ᴀ' | 'ꓮ' | 'Ꭺ' => "a"
    'в' | 'ь' | 'β' | 'ʙ' | 'ꓐ' | 'Ᏼ' => "b"
    'с' | 'ᴄ' | 'ꓚ' | 'Ꮯ' => "c"
    'ԁ' | 'đ' | 'ð' | 'ᴅ' | 'ꓓ' | 'Ꭰ' => "d"
    'е' | 'ε' | 'ᴇ' | 'ꓰ' | 'Ꭼ' => "e"
    'ϝ' | 'ꜰ' | 'ꓝ' => "f"
    'ɡ' | 'ɢ' | 'ԍ' | 'ꓖ' | 'Ꮐ' => "g"
    'н' | 'һ' | 'Η' | 'ħ' | 'ʜ' | 'ꓧ' | 'Ꮋ' => "h"
    'і' | 'ι' | 'ı' | 'ɩ' | 'ɪ' | 'ꓲ' | 'Ꭵ' => "i"
    'ј' | 'ϳ' | 'ȷ' | 'ᴊ' | 'ꓙ' | 'Ꭻ' => "j"
    'к' | 'κ' | 'ᴋ' | 'ꓗ' | 'Ꮶ' => "k"
    'ӏ' | 'ł' | 'ǀ' | 'ʟ' | 'ꓡ' | 'Ꮮ' => "l"
    'м' | 'μ' | 'ᴍ' | 'ꓟ' | 'Ꮇ' => "m"
    'Ν' | 'η' | 'ո' | 'ɴ' | 'п' | 'ꓠ' => "n"
    'о' | 'ο' | 'օ' | 'ø' | 'ᴏ' | 'ꓳ' => "o"
    'р' | 'ρ' | 'ᴘ' | 'ꓑ' | 'Ꮲ' => "p"
    'ԛ' | 'ꞯ' => "q"
    'ʀ' | 'ꓣ' | 'Ꮢ' => "r"
    'ѕ' | 'ꜱ' | 'ꓢ' | 'Ꮪ' => "s"
    'т' | 'τ' | 'ŧ' | 'ᴛ' | 'ꓔ' | 'Ꭲ' => "t"
    'υ' | 'ս' | 'ᴜ' | 'ꓴ' => "u"
    'ν' | 'ѵ' | 'ᴠ' | 'ꓦ' | 'Ꮩ' => "v"
    'ԝ' | 'ѡ' | 'ω' | 'ᴡ' | 'ꓪ' | 'Ꮃ' => "w"
    'х' | 'χ' | '×' | 'ꓫ' => "x"
    'у' | 'ү' | 'Υ' | 'γ' | 'ʏ' | 'ꓬ' | 'Ꭹ' => "y"
    'ζ' | 'ᴢ' | 'ꓜ' | 'Ꮓ' => "z"
    'æ' | 'ӕ' => "ae"
    'œ' => "oe"
    'ß' => "ss"
    '‐' | '‒' | '–' | '—' | '−' => "-"
    '‘' | '’' | 'ʼ' => "'"
    else => none
  }
}
