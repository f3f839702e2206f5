// Folds and saves names as version 4 of the package did, and calls nothing of the real code's.
// versions.tests compares it with a file that version 4 itself saved.

import names { Rules }

import ./old_folding { version_4_look_of }
import ./version_3

pub fn save_names(rules: Rules, taken: [Text], reserved: [Text]) -> List<u8> {
  version_3.save_as(4, rules, taken, reserved, version_4_look_of)
}
