// Compares how every character is put into ASCII with the model's own list: alone, between letters
// and marks, and before digits. No proof covers that step.
//
// Upgrading relies on a name folding just as what an older version made of it does, so that's
// checked here too.

import /core/folding
import /tests/old_folding
import /tests/plain_folding

fn main() {
  for code in 0..=0x10_ffff {
    char = Char.of(u32(code)) else continue
    for name in ["{char}", "é{char}\u{5b0}x", "д\u{5b1}{char}\u{5b0}", "{char}07"] {
      expected = plain_folding.latinize(name)
      if latinized(name) != expected.bytes {
        panic("U+{code.hex(4)} isn't folded as the model folds it")
      }

      for version in old_folding.Version.all {
        if latinized(version.latinize(name)) != expected.bytes {
          panic("U+{code.hex(4)} isn't upgraded as it's folded")
        }
      }
    }
  }
}

fn latinized(name: Str) -> List<u8> {
  folding.latinize(name).filter(byte => not plain_folding.unseen.has(byte)).lower_ascii()
}
