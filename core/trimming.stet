// Drops what a player didn't mean to type around a name, before suggestions are made from it.

import unicode

import ./controls { has_control, is_misleading }
import ./folding { is_space_or_invisible }

// A phone's keyboard often adds a space, and pasting can add an invisible character. Neither may
// hide the ending before it. A misleading name stays whole, since a tab at its end would otherwise
// go unnoticed.
pub fn trim(name: Str) -> Str {
  from name
  claim if has_control(name) { result == name }
  claim if every byte in name { '!' <= byte <= '~' } { result == name }

  trimmed = without_invisible_end(unicode.trim(name))
  if trimmed.size == name.size or is_misleading(name) { name } else { trimmed }
}

// Only drops what follows an ASCII digit, since an emoji can need its invisible end.
inline fn without_invisible_end(name: Str) -> Str {
  if name.bytes.last() is some('!'..='~') { return name }
  (shown, _) = unicode.split_suffix_where(name, is_space_or_invisible)
  if shown.bytes.last() is some('0'..='9') { shown } else { name }
}
