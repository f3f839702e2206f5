// Finds the controls that keep a name from showing as it was typed. Unicode's direction controls
// change its order, and a control character or a line break can hide a part of it. Folding drops
// them all as invisible, so this looks at the name as it was typed.

pub spec fn has_control(name: [u8]) -> Bool {
  any at in 0..name.size { is_control_at(name, at) }
}

spec fn is_control_at(name: [u8], at: Int) -> Bool {
  require 0 <= at < name.size

  name[at] is 0x00..=0x1f | 0x7f
    or (name[at] == 0xc2 and at + 1 < name.size and name[at + 1] is 0x80..=0x9f)
    or appears_at(name, "\u{2028}", at)
    or appears_at(name, "\u{2029}", at)
    or appears_at(name, "\u{61c}", at)
    or appears_at(name, "\u{200e}", at)
    or appears_at(name, "\u{200f}", at)
    or appears_at(name, "\u{202a}", at)
    or appears_at(name, "\u{202b}", at)
    or appears_at(name, "\u{202c}", at)
    or appears_at(name, "\u{202d}", at)
    or appears_at(name, "\u{202e}", at)
    or appears_at(name, "\u{2066}", at)
    or appears_at(name, "\u{2067}", at)
    or appears_at(name, "\u{2068}", at)
    or appears_at(name, "\u{2069}", at)
}

pub fn is_misleading(name: [u8]) -> Bool {
  claim result == has_control(name)

  // Each control has one of these bytes, and few names do.
  if not name.any(byte => byte is 0x00..=0x1f | 0x7f | 0x9c | 0xc2 | 0xe2) { return false }
  for at in 0..name.size {
    if name[at..] is [0x00..=0x1f | 0x7f, ..]
        | [0xc2, 0x80..=0x9f, ..]
        | [0xd8, 0x9c, ..]
        | [0xe2, 0x80, 0x8e | 0x8f | 0xa8..=0xae, ..]
        | [0xe2, 0x81, 0xa6..=0xa9, ..] {
      return true
    }
  }

  false
}

// So a search only has to look at the stem.
pub proof fn digits_add_no_control(stem: [u8], digits: [u8]) {
  require every byte in digits { byte.is_digit() }
  claim has_control(stem + digits) == has_control(stem)
}
