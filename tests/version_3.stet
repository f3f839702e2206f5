// Folds and saves names as version 3 of the package did, and calls nothing of the real code's.
// versions.tests compares it with a file that version 3 itself saved.

import crc
import leb128
import names { Rules }

import ./old_folding { version_3_look_of }
import ./version_1 { header_of, section_of, sorted_names, surely_barred }

pub fn save_names(rules: Rules, taken: [Text], reserved: [Text]) -> List<u8> {
  save_as(3, rules, taken, reserved, version_3_look_of)
}

// Version 4 has the same layout, and only folds in another way.
pub fn save_as(
  version: u8,
  rules: Rules,
  taken: [Text],
  reserved: [Text],
  look_of: fn(Str) -> Text,
) -> List<u8> {
  var out = header_of(version, rules)
  barred = surely_barred(rules)
  for typed in [taken + reserved, copy reserved] {
    sections = sorted_names(Set.of(typed.map(name => look_of(name))), barred)
      .chunks_by(name => name.stem.first_items(2))
      .map(section => section_of(section, barred))

    leb128.put(edit out, u64(sections.size))
    for section in sections { leb128.put(edit out, u64(section.size)) }
    for section in sections { out.extend(section) }
  }

  concat([out, crc.crc32c(0, out).le_bytes()])
}
