// Lemmas about folding.

part of folding

pub proof fn plain_name_folds_bytewise(name: [u8]) {
  require folds_bytewise(name)
  decreases name.size
  claim fold_of(name) == folded_bytes(name) and visible_part(name) == name

  if name.size > 0 { plain_name_folds_bytewise(name[..name.size - 1]) }
}

// Digits never join anything, so a search can fold a stem once and add digits.
pub proof fn digits_fold_apart(latin: [u8], digits: [u8]) {
  require every byte in digits { byte.is_digit() }
  decreases digits.size
  claim fold_of(latin + digits) == fold_of(latin) + digits
  claim visible_part(latin + digits) == visible_part(latin) + digits

  if digits.size > 0 { digits_fold_apart(latin, digits[..digits.size - 1]) }
}

pub proof fn digits_latinize_apart(name: [u8], digits: [u8]) {
  require every byte in digits { byte.is_digit() }
  decreases digits.size
  claim latin_of(name + digits) == latin_of(name) + digits

  if digits.size > 0 { digits_latinize_apart(name, digits[..digits.size - 1]) }
}

pub proof fn visible_parts_join(a: [u8], b: [u8]) {
  decreases b.size
  claim visible_part(a + b) == visible_part(a) + visible_part(b)

  if b.size > 0 { visible_parts_join(a, b[..b.size - 1]) }
}
