// Loads snapshots that each version of the package really saved. The sample's files come first, and
// then small snapshots of the names that each version folded in its own way.

import names { Rules, Snapshot }

import ./helpers { ask, from_hex, guarded_snapshot, varied_snapshot, with_checksum }
import ./model { Model }
import ./old_formats
import ./saved/sample
import ./snapshots { snapshot_of }

const version_1_file: [u8] = embed "saved/version_1.bin"
const version_2_file: [u8] = embed "saved/version_2.bin"
const version_3_file: [u8] = embed "saved/version_3.bin"
const version_4_file: [u8] = embed "saved/version_4.bin"
const version_5_file: [u8] = embed "saved/version_5.bin"

fn sample_model() -> Model { Model.of(sample.taken(), sample.reserved(), sample.rules) }

test "a file from each version gives the model's answers" {
  snapshot = Snapshot.from_bytes(
    each(version_1_file, version_2_file, version_3_file, version_4_file, version_5_file)
  )
  model = sample_model()
  for at, name in sample.taken() + sample.reserved() {
    expect snapshot.check(name) == model.check(name)
    expect snapshot.check("{name}0") == model.check("{name}0")
    if at % 97 == 0 or not name.starts_with("Wo") {
      expect snapshot.suggest(name) == model.suggest(name, 5)
    }
  }
}

// If this fails, files that are out there may be misread, so the format needs a new version.
test "the same names still give version 5's file" {
  expect snapshot_of(sample.taken(), sample.reserved(), sample.rules).to_bytes() == version_5_file
  expect Snapshot.from_bytes(each(version_1_file, version_2_file, version_3_file, version_4_file))
      .to_bytes()
    == version_5_file
}

test "a file from each version can be changed, and saved as its names would be now" {
  var open = Snapshot.from_bytes(
    each(version_1_file, version_2_file, version_3_file, version_4_file, version_5_file)
  ).open()
  expect open.to_bytes() == version_5_file

  var added = List<Text>()
  for name in sample.taken() { open.release(name) }
  for at, name in sample.taken() + ["Wolf1200", "Newcomer"] {
    if at % 7 == 0 { continue }
    open.add_taken(name)
    added.push(name)
  }

  expect open.to_bytes() == snapshot_of(added, sample.reserved(), sample.rules).to_bytes()
}

test "the tests' own writer of version 1 gives that version's file" {
  expect old_formats.save_as_version_1(sample_model()) == version_1_file
}

test "the tests' own writer of version 3 gives that version's file" {
  expect old_formats.save(:version_3, sample.taken(), sample.reserved(), sample.rules)
    == version_3_file
}

test "the tests' own writer of version 4 gives that version's file" {
  expect old_formats.save(:version_4, sample.taken(), sample.reserved(), sample.rules)
    == version_4_file
}

test "a file of version 1 that's cut short or changed anywhere is refused" {
  for at in 5..version_1_file.size {
    var changed = copy version_1_file
    changed[at] ^= u8(1) << (at % 8)
    expect Snapshot.from_bytes(changed) fails :damaged
    expect Snapshot.from_bytes(version_1_file[..at]) fails :damaged
  }
}

// Version 1 of the package saved these, from the names in the next test.
pub fn version_1_bytes() -> List<u8> {
  hex = """
    4e414d53011e0245d00be1010002062a036130780100133130780100223178010022327801002233780100223478
    01002235780100223678010022377801002238780100223978010021780100123278010012337801001234780100
    036135780100123678010012377801001238780100123978010012636515040009070a638b056400499224499224
    49920449921564726e316e0100046e307261020305037261740100136e617801001375627901000f037468653130
    6e676573746e61726e65306661040fff2a0003766578010014763031660203072276760100037a3065010007d0b4
    70616b3068010009066164726e316e010053f8b276
    """

  from_hex(hex)
}

test "a snapshot of version 1 loads as the one that its names make now" {
  more: List<Text> = ["Max", "Rat", "Nora5", "Ruby", "Vex", "Wolf7", "Vvw", "Zoë", "Дракон", "42"]
  snapshot = Snapshot.from_bytes(version_1_bytes())
  expect snapshot == varied_snapshot(more)
  expect more.all(name => snapshot.check(name) == :taken) and snapshot.check("Adrnin") == :reserved
}

test "an empty snapshot of version 1 loads" {
  expect Snapshot.from_bytes(with_checksum(concat(["NAMS", [1, 32, 0, 0, 0]]))) == snapshot_of([])
}

test "version 1 never had two stems that fold together" {
  table = concat([[0x01], "m", [1, 0, 0x02], "rn", [1, 0]])
  expect Snapshot.from_bytes(with_checksum(concat([
    "NAMS",
    [1, 9, 0, 9],
    table,
    [0],
  ]))) fails :damaged
}

// Version 2 of the package saved these, from the names in the next test.
pub fn version_2_bytes() -> List<u8> {
  hex = """
    4e414d53021e014504070a1a0c0361636502063207d0b470616b306801000cd985d8add985d98ed991d8af020307
    7591d98ed8af0343070809e0b89be0b988e0b8b90100010c09e0b89be0b988e0b8b9010022d8bdf1
    """

  from_hex(hex)
}

test "a snapshot of version 2 loads as the one that its names make now" {
  (plain, disguised) = ("محم\u{651}\u{64e}د", "محم\u{651}\u{34f}\u{64e}د")
  taken = ["{plain}7", "{disguised}7", "{disguised}8", "Ace50", "Дракон"]
  snapshot = Snapshot.from_bytes(version_2_bytes())
  expect snapshot
    == snapshot_of(taken, ["ป\u{e48}\u{200b}\u{e39}"], Rules { max_length: 30, barred: [69] })
  expect snapshot.check("{plain}8") == :taken and snapshot.check("ป\u{e39}\u{e48}") == :reserved
}

test "the styles that version 2 kept in a stem can become a part of its ending" {
  // Version 2 saved these from the names below.
  hex = """
    4e414d53021e0145040b110f2a07686572f09f85be0203070477303166040302060d43e29db60203020478e293ac
    0933555583747d6c76000f01f09f85a6f09f859ef09f859bf09f85950203013f02b0f09f85b3f09f85bcf09f85b8
    f09f85bd010001180f05f09f85b0f09f85b3f09f85bcf09f85b8f09f85bd01006f260dc6
    """

  taken: List<Text> = ["🅦🅞🅛🅕1", "Wolf2", "Wolf❶2", "Wolf13", "Her🅾7", "x⓬33333333333333333"]
  snapshot = Snapshot.from_bytes(from_hex(hex))
  expect snapshot == snapshot_of(taken, ["🅰🅳🅼🅸🅽"], Rules { max_length: 30, barred: [69] })
  expect snapshot.check(each("Wolf1", "Wolf12", "Hero7", "x1233333333333333333")) == :taken
}

// Version 3 of the package saved these, from the names in the next test.
pub fn version_3_bytes() -> List<u8> {
  hex = """
    4e414d530310014507080a0d090a080c0561646d316e01000761d0b46dd0b86801000364616e02030622d0bf0203
    050665cebb65766e010006663078e0a5aa020302047730316602030709e0a495e0a4aee0a4b2010002080a056164
    6d316e01000761d0b46dd0b868010057a7c6ec
    """

  from_hex(hex)
}

test "a snapshot of version 3 loads as the one that its names make now" {
  loaded = Snapshot.from_bytes(version_3_bytes())
  snapshot = each(loaded, Snapshot.from_bytes(loaded.to_bytes()))
  expect snapshot.check("Dan5") == :taken and snapshot.check("Fox42") == :taken
  expect snapshot.check("Fox2") == :free
  expect snapshot.suggest("Dan5", 3) == ["Dan4", "Dan7", "Dan3"]
  expect snapshot == guarded_snapshot(["Daп5", "Dan6", "Fox४2"])
}

test "upgrading leaves out the barred endings that it finds, and closes the gaps that they leave" {
  // Version 3 saved these from the names below.
  hex = """
    4e414d530310014508080a09080d08120c0561646d316e01000761d0b46dd0b86801000665cebb65766e01000477
    3031660203070478e0a5ac02030831ad0203000479e0a5ac020309047ae0a5aa02064431ac02030931ad02030009
    e0a495e0a4aee0a4b2010002080a0561646d316e01000761d0b46dd0b86801005f48b8f6
    """

  taken: List<Text> = ["x६8", "x७0", "y६9", "z६9", "z७0", "z४68", "z४69"]
  expect Snapshot.from_bytes(from_hex(hex)) == guarded_snapshot(taken)
}

test "the invisible characters that version 4 kept are ignored once its snapshot is loaded" {
  // Version 4 saved these from the names below.
  hex = """
    4e414d530410014504080b0b0a0561646d316e01000766307835efbfb902030708676172efbfbc6e650100047730
    3166040307064402080b0561646d316e010008676172efbfbc6e6501005d3cec26
    """

  built = snapshot_of(["Wolf7", "Wolf68", "Fox5\u{fff9}7"], ["Admin", "Gar\u{fffc}ne"], Rules {
    max_length: 16,
    barred: [69],
  })

  loaded = Snapshot.from_bytes(from_hex(hex))
  expect ask(loaded, "Fox57").verdict == :taken and ask(loaded, "Game").verdict == :reserved
  expect loaded.to_bytes() == built.to_bytes()
}
