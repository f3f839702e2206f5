// Turns an open snapshot's latest changes into bytes, which bring another copy up to date. Numbers
// are in LEB128 unless a size is given, and are little-endian if it is.
//
//   4 bytes   "NAMU"
//   1 byte    the version, as in a saved snapshot
//   32 bytes  the source's fingerprint before the changes (core/fingerprints.stet)
//   number    how many names have changed, and then for each:
//     1 byte    its status now: 0 for free, 1 for taken and 2 for reserved
//     number    the size of the folded name
//     bytes     the folded name
//   4 bytes   the CRC-32C of all the above

part of names

const update_magic = "NAMU"

pub type UpdateError = damaged | does_not_fit

UpdateError is Shown {
  fn text(self) -> Text {
    match self {
      :damaged => "the update is damaged or incomplete"
      :does_not_fit => "the update is for a snapshot with other names, rules or version"
    }
  }
}

// How a snapshot stood when it was opened or last wrote an update.
type Checkpoint {
  fingerprint: Fingerprint,
  // The status that it gave each folded name that now has another.
  statuses: Map<List<u8>, Status> = Map(),
}
  claim every folded, _ in @statuses {
    every byte in folded { byte != 0 }
  }

// Returns the changes since the snapshot was opened or last wrote an update, including those that
// it applied. They aren't written again, so keep the bytes until every screen has them.
pub fn OpenSnapshot.write_update(edit self) -> List<u8> {
  claim @base == old @base and every key: List<u8> { @status_of(key) == (old self).status_of(key) }

  since = replace(edit @checkpoint, Checkpoint { fingerprint: @fingerprint })
  var out = concat([update_magic, [version], since.fingerprint.to_bytes()])
  leb128.put(edit out, u64(since.statuses.size))
  for folded, _ in since.statuses {
    out.push(u8(Int(@status(folded))))
    leb128.put(edit out, u64(folded.size))
    out.extend(folded)
  }

  out.put_le32(crc.crc32c(0, out))
  out
}

// Makes all of an update's changes, or else fails and makes none. An update fits just the copies
// that would save the same bytes as its source would have before those changes.
pub fn OpenSnapshot.apply_update(edit self, bytes: [u8]) fails UpdateError {
  claim if fails { identical(self, old self) }
  claim if succeeds {
    @base == old @base and every key: List<u8> {
      @status_of(key) == (read_update(bytes).changes.get(key) else (old self).status_of(key))
    }
  }

  update = read_update(bytes)
  if update.fingerprint != @fingerprint { fail :does_not_fit }
  for folded, status in update.changes { @set(folded, status) }
}

type Update { fingerprint: Fingerprint, changes: Map<List<u8>, Status> }
  claim every folded, _ in @changes {
    every byte in folded { byte != 0 }
  }

// The checksum comes first, so that a damaged version isn't taken for another one.
fn read_update(bytes: [u8]) -> Update fails UpdateError {
  end = bytes.size - checksum_size
  checksum = bytes.le32(end) else fail :damaged
  if checksum != crc.crc32c(0, bytes[..end]) { fail :damaged }
  after_magic = bytes[..end].strip_prefix(update_magic) else fail :damaged
  found = after_magic.first() else fail :damaged
  if found != version { fail :does_not_fit }
  read_changes(after_magic[1..]) else fail :damaged
}

fn read_changes(bytes: [u8]) -> Update? {
  fingerprint = Fingerprint.from_bytes(try bytes.slice(0, fingerprints.size))
  var at = fingerprints.size, changes = Map<List<u8>, Status>()
  count = try Size.of(try leb128.read(bytes, edit at))
  for _ in 0..count {
    status = try Status.all.get(try bytes.get(at))
    at += 1
    size = try Size.of(try leb128.read(bytes, edit at))
    folded = try bytes.slice(at, at + size)
    at += size

    // Folding drops zero bytes, and a search for a stem relies on that.
    if folded.has(0) { return none }
    changes[folded] = status
  }

  if at != bytes.size { return none }
  Update { fingerprint, changes }
}
