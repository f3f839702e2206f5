// Drops what a player didn't mean to type around a name, before suggestions are made from it.

import unicode

import ./controls { has_control, is_misleading }

// A phone's keyboard often adds a space, which mustn't hide the ending before it. A misleading name
// stays whole, since a tab at its end would otherwise go unnoticed.
pub fn trim(name: Str) -> Str {
  from name
  claim if has_control(name) { result == name }
  claim if every byte in name { '!' <= byte <= '~' } { result == name }

  trimmed = unicode.trim(name)
  if trimmed.size == name.size or is_misleading(name) { name } else { trimmed }
}
