// Compares how every character is put into ASCII with the model's own list: alone, between letters
// and marks, and before digits. No proof covers that step.

import /core/folding
import /tests/plain_folding

fn main() {
  for code in 0..=0x10_ffff {
    char = Char.of(u32(code)) else continue
    for name in ["{char}", "é{char}\u{5b0}x", "д\u{5b1}{char}\u{5b0}", "{char}07"] {
      seen = folding.latin_bytes(name).filter(byte => not plain_folding.unseen.has(byte))
      if seen.lower_ascii() != plain_folding.latinize(name).bytes {
        panic("U+{code.hex(4)} isn't folded as the model folds it")
      }
    }
  }
}
