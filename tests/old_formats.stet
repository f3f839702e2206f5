// Saves names as the earlier versions of the package did. It calls nothing of the real code's, so a
// change there can't make an old snapshot seem to load right. versions.tests compares it with files
// that those versions themselves saved.

import crc
import leb128
import names { Rules }

import ./model { Model }
import ./old_folding { Version }

data Name { stem: List<u8>, digits: Int, number: Int }
data Run { first: Int, last: Int }

// This folds the names as that version did, which kept some apart that the model doesn't.
pub fn save(version: Version, taken: [Text], reserved: [Text], rules: Rules) -> List<u8> {
  save_looks(
    version,
    Set.of(taken.map(name => version.look_of(name))),
    Set.of(reserved.map(name => version.look_of(name))),
    rules,
  )
}

// The model's looks split m and w as version 1's did, so they needn't be folded again.
pub fn save_as_version_1(model: Model) -> List<u8> {
  save_looks(:version_1, model.taken, model.reserved, model.rules)
}

fn save_looks(version: Version, taken: Set<Text>, reserved: Set<Text>, rules: Rules) -> List<u8> {
  var out = header_of(version.number, rules)
  barred = surely_barred(rules)
  for looks in [taken.union(reserved), reserved] {
    names = sorted_names(looks, barred)
    out.extend(
      if version == :version_1 {
        whole_table(names, barred)
      } else {
        table_in_sections(names, barred)
      }
    )
  }

  concat([out, crc.crc32c(0, out).le_bytes()])
}

fn whole_table(names: [Name], barred: [Text]) -> List<u8> {
  var out = List<u8>()
  section = section_of(names, barred)
  leb128.put(edit out, u64(section.size))
  concat([out, section])
}

fn table_in_sections(names: [Name], barred: [Text]) -> List<u8> {
  var out = List<u8>()
  sections =
    names.chunks_by(name => name.stem.first_items(2)).map(section => section_of(section, barred))
  leb128.put(edit out, u64(sections.size))
  for section in sections { leb128.put(edit out, u64(section.size)) }
  for section in sections { out.extend(section) }
  out
}

fn header_of(version: u8, rules: Rules) -> List<u8> {
  var out = concat(["NAMS", [version]])
  leb128.put(edit out, u64(rules.max_length))
  leb128.put(edit out, u64(rules.barred.size))
  for number in rules.barred { leb128.put(edit out, u64(number)) }
  out
}

// Letters could spell the other barred numbers.
fn surely_barred(rules: Rules) -> List<Text> {
  rules.barred.map(n => "{n}").filter(n => n.bytes.any(digit => digit > '1'))
}

fn sorted_names(looks: Set<Text>, barred: [Text]) -> List<Name> {
  var names = looks.map(split).filter(name => not is_barred(name.digits, name.number, barred))
  names.sort_by(name => (name.stem[..], name.digits, name.number))
  names
}

fn section_of(names: [Name], barred: [Text]) -> List<u8> {
  var out = List<u8>(), previous = List<u8>()
  for at, of_stem in names.chunks_by(name => name.stem[..]) {
    stem = of_stem[0].stem
    shared = if at % 16 == 0 { 0 } else { stem.common_prefix(previous).size }
    out.push(u8(16 * min(shared, 15) + min(stem.size - shared, 15)))
    for size in [shared, stem.size - shared] {
      if size >= 15 { leb128.put(edit out, u64(size - 15)) }
    }

    sets = of_stem
      .chunks_by(name => name.digits)
      .flat_map(names_of_length => smallest_set(names_of_length, barred))

    out.extend(stem[shared..])
    leb128.put(edit out, u64(sets.size))
    out.extend(sets)
    previous = stem
  }

  out
}

fn split(look: Text) -> Name {
  size = max(look.trim_end_chars(ascii_set("0123456789")).size, look.size - 18)
  Name { stem: look.bytes[..size], digits: look.size - size, number: look[size..].to_int() else 0 }
}

fn is_barred(digits: Int, number: Int, barred: [Text]) -> Bool {
  digits > 0 and barred.any(text => number.zero_pad(digits).contains(text))
}

// Each version closed a barred gap of any width, but a wider one would take too long to look
// through.
const max_closed_gap = 2000

fn smallest_set(names: [Name], barred: [Text]) -> List<u8> {
  digits = names[0].digits
  var runs = List<Run>()
  for Name { number, .. } in names {
    if edit runs.last() is some(run)
        and number - run.last <= max_closed_gap
        and every other in run.last + 1..number { is_barred(digits, other, barred) } {
      run.last = number
    } else {
      runs.push(Run { first: number, last: number })
    }
  }

  numbers = runs.flat_map(run => List.filled_by(run.last - run.first + 1, at => run.first + at))
  var forms: List<List<u8>> = [
    set_of(0, digits, numbers.size, numbers),
    set_of(1, digits, runs.size, runs.flat_map(run => [run.first, run.last])),
  ]

  if numbers[numbers.size - 1] - numbers[0] < 64 * numbers.size {
    forms.push(bitmap_of(digits, numbers))
  }

  copy forms.min_by(form => form.size) else panic("there are forms")
}

fn set_of(form: Int, digits: Int, count: Int, items: [Int]) -> List<u8> {
  var out = List<u8>()
  leb128.put(edit out, u64((count - 1) * 64 + digits * 3 + form))
  item_size = u64(10.pow(digits) - 1).bit_width().ceil_div(8)
  for item in items { out.extend(u64(item).le_bytes()[..item_size]) }
  out
}

fn bitmap_of(digits: Int, numbers: [Int]) -> List<u8> {
  var bits = List.filled((numbers[numbers.size - 1] - numbers[0]) / 8 + 1, u8(0))
  for number in numbers { set_bit(edit bits, number - numbers[0]) }

  var summary = List.filled(if bits.size < 512 { 0 } else { bits.size.ceil_div(64) }, u8(0))
  for word in 0..8 * summary.size {
    if bits.le64(8 * word) == u64.max_value() { set_bit(edit summary, word) }
  }

  concat([set_of(2, digits, bits.size, [numbers[0]]), bits, summary])
}

fn set_bit(edit bits: [u8], position: Int) { bits[position / 8] |= u8(1) << (position % 8) }
