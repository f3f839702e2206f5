// A snapshot that's open for changes. The one that it was opened from stays as it is, and the names
// that have changed since are kept beside it.

part of names

import parallel

import ./core/fingerprints { Fingerprint, Role }
import ./core/vacancies { Vacancies }

pub type OpenSnapshot {
  base: Snapshot,
  surely_barred: SurelyBarred,
  // Each folded name whose status isn't the one that the base gives it.
  changed: Map<List<u8>, Status> = Map(),
  // The same changes, arranged for finding suggestions.
  vacancies: Vacancies,
  // This is the same in all the copies that would save the same bytes.
  fingerprint: Fingerprint,
  checkpoint: Checkpoint,
}

// A name that the rules forbid has a status too, though a check never shows it. Updates rely on the
// order of these.
table Status | verdict: Verdict {
  free       | :free
  taken      | :taken
  reserved   | :reserved
}

table is_in(status: Status, role: Role) -> Bool {
  :free  | _         => false
  :taken | :reserved => false
  _      | _         => true
}

// Opens the snapshot for changes. Every change goes by lookalikes, as a check does.
pub fn Snapshot.open(take self) -> OpenSnapshot {
  claim result.base == old self
  claim every key: List<u8> { result.status_of(key) == (old self).status_of(key) }

  surely_barred = SurelyBarred(@rules.barred)
  (fingerprint, vacancies) =
    parallel.both_complete(() => @fingerprint(surely_barred), () => Vacancies(@unavailable))
  OpenSnapshot {
    base: self,
    surely_barred,
    vacancies,
    fingerprint,
    checkpoint: Checkpoint { fingerprint },
  }
}

fn Snapshot.fingerprint(self, surely_barred: SurelyBarred) -> Fingerprint {
  var total = fingerprints.of_bytes(header_of(@rules))
  total.add(fingerprints.of_table(@unavailable.table, :unavailable, surely_barred))
  total.add(fingerprints.of_table(@reserved.table, :reserved, surely_barred))
  total
}

pub fn OpenSnapshot.check(self, name: Str) -> Verdict {
  claim result == @verdict_for(name)

  verdict = @base.check(name)
  if verdict is not :reserved | :taken | :free { return verdict }
  @changed.get(fold(name))?.verdict else verdict
}

// Returns what `Snapshot.suggest` would, for the names that are now taken and reserved.
pub fn OpenSnapshot.suggest(self, name: Str, count: Size = 5) -> List<Text> {
  claim result.size <= count and every suggestion in result { @verdict_for(suggestion) == :free }

  @suggest_unless_refused(name, count) else []
}

// Returns none if the name gets no suggestions, even with shortening.
fn OpenSnapshot.suggest_unless_refused(self, name: Str, count: Size) -> List<Text>? {
  claim if result is some(names) {
    names.size <= count and every suggestion in names { @verdict_for(suggestion) == :free }
  }

  vetted = try vet(name, @base.rules.max_length, @base.barred())
  wish = vetted.wish
  var names = List<Text>()
  if count > 0 and wish.number is none and @check(wish.stem) == :free { names.push(wish.stem) }
  @add_closest(wish, vetted.folded, count - names.size, edit names)
  names
}

// Returns what `Snapshot.suggest_with_shortening` would, in the same way.
pub fn OpenSnapshot.suggest_with_shortening(self, name: Str, count: Size = 5) -> List<Text> {
  claim @suggest(name, count).is_prefix_of(result) and result.size <= count
  claim every suggestion in result { @verdict_for(suggestion) == :free }
  claim are_new_from(result, @suggest(name, count).size)

  unshortened = @suggest_unless_refused(name, count) else return []
  @base.fill_by_shortening(unshortened, name, count, wish => {
    var names = List<Text>()
    @add_closest(wish, fold(wish.stem), count, edit names)
    names
  })
}

// Adds up to `count` free names for a wish whose stem isn't refused, and folds to `folded`.
fn OpenSnapshot.add_closest(self, wish: Wish, folded: [u8], count: Size, edit names: List<Text>) {
  claim (old names).is_prefix_of(names) and names.size <= old names.size + count
  claim every at in old names.size..names.size { @verdict_for(names[at]) == :free }

  for number in @vacancies.closest(@base.unavailable, wish, folded, count) {
    suggestion = Speller(wish.stem).spell(Ending { digits: wish.digits_for(number), number })
    if @check(suggestion) != :free { panic("a vacancy is a free name") }
    names.push(suggestion)
  }
}

// Returns the verdict that the name had, and takes it only if that was `:free`.
pub fn OpenSnapshot.sign_up(edit self, name: Str) -> Verdict {
  claim result == (old self).verdict_for(name)
  claim if result == :free {
    @follows(old self, key_for(name), :taken)
  } else {
    identical(self, old self)
  }

  verdict = @check(name)
  if verdict == :free { @add_taken(name) }
  verdict
}

// Adds a name that a player has, which needn't follow the rules. A reserved name stays reserved.
pub fn OpenSnapshot.add_taken(edit self, name: Str) {
  claim @follows(old self, key_for(name), (old self).moved(key_for(name), from: :free, to: :taken))

  @move(fold(name), from: :free, to: :taken)
}

// Adds a name that no player may have, whether or not one has it already.
pub fn OpenSnapshot.add_reserved(edit self, name: Str) {
  claim @follows(old self, key_for(name), :reserved)

  @set(fold(name), :reserved)
}

// Makes a name no longer taken, however many players have it or its lookalikes. A reserved name
// stays reserved.
pub fn OpenSnapshot.release(edit self, name: Str) {
  claim @follows(old self, key_for(name), (old self).moved(key_for(name), from: :taken, to: :free))

  @move(fold(name), from: :taken, to: :free)
}

// Turns a reserved name into a taken one, since a player may have it.
pub fn OpenSnapshot.unreserve(edit self, name: Str) {
  claim @follows(
    old self,
    key_for(name),
    (old self).moved(key_for(name), from: :reserved, to: :taken),
  )

  @move(fold(name), from: :reserved, to: :taken)
}

// Releases the old name and signs up the new one, and returns that sign-up's verdict. If that isn't
// `:free`, nothing changes. The old name needn't be taken, or follow the rules.
pub fn OpenSnapshot.rename(edit self, old_name: Str, new_name: Str) -> Verdict {
  spec old_key = key_for(old_name)
  spec new_key = key_for(new_name)
  spec released = (old self).moved(old_key, from: :taken, to: :free)

  claim result == (old self).verdict_with(
    new_name,
    if new_key == old_key { released } else { (old self).status_of(new_key) },
  )
  claim result == :free or identical(self, old self)
  claim if result == :free {
    @base == old @base and every key: List<u8> {
      @status_of(key)
        == if key == new_key {
          :taken
        } else if key == old_key {
          released
        } else {
          (old self).status_of(key)
        }
    }
  }

  verdict = @check(new_name)
  if verdict == :taken and fold(new_name) == fold(old_name) { return :free }
  if verdict == :free {
    @release(old_name)
    @add_taken(new_name)
  }

  verdict
}

// Changes a folded name's status only if it has the given one.
fn OpenSnapshot.move(edit self, folded: [u8], from: Status, to: Status) {
  proved require every byte in folded { byte != 0 }
  claim @follows(old self, folded, (old self).moved(folded, from, to))

  if @status(folded) == from { @set(folded, to) }
}

fn OpenSnapshot.set(edit self, folded: [u8], status: Status) {
  proved require every byte in folded { byte != 0 }
  claim @follows(old self, folded, status)

  before = @status(folded)
  if @checkpoint.statuses.get_or_insert(folded, before) == status {
    @checkpoint.statuses.swap_remove(folded)
  }

  if status == @base.status(folded) {
    @changed.swap_remove(folded)
  } else {
    @changed[folded] = status
  }

  (stem, ending) = endings.split(folded)
  @vacancies.set(@base.unavailable, stem, ending, is_held: status != :free)
  for role in Role.all {
    if is_in(before, role) == is_in(status, role) { continue }
    share = fingerprints.of_name(stem, ending, role, @surely_barred)
    if is_in(status, role) { @fingerprint.add(share) } else { @fingerprint.subtract(share) }
  }
}

fn OpenSnapshot.status(self, folded: [u8]) -> Status {
  proved require every byte in folded { byte != 0 }
  claim result == @status_of(folded)

  @changed.get(folded) else @base.status(folded)
}

simd fn Snapshot.status(self, folded: [u8]) -> Status {
  proved require every byte in folded { byte != 0 }
  claim result == @status_of(folded)

  (stem, ending) = endings.split(folded)
  proof name_is_split(self, folded, ending)
  match @look_up(Stem(stem), ending, is_allowed: false) {
    :reserved => :reserved
    :taken => :taken
    else => :free
  }
}
