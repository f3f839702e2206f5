// Says what a snapshot's answers have to be, for the claims in names.stet and changing.stet. None
// of this is compiled.

part of names

// The verdict for a name that's short enough.
spec fn Snapshot.verdict_for(self, name: [u8]) -> Verdict {
  latin = latin_of(name)
  folded = fold_of(latin)
  if folded.size == 0 { return :blank }
  if has_control(name) { return :misleading }
  if has_barred(@rules.barred, visible_part(latin)) { return :barred }
  if not has_folded(@unavailable.table, folded) { return :free }
  if has_folded(@reserved.table, folded) { :reserved } else { :taken }
}

spec fn Snapshot.is_free(self, name: [u8]) -> Bool {
  name.char_count() <= @rules.max_length and @verdict_for(name) == :free
}

// A wish with no number counts up from 1.
spec fn Snapshot.can_offer(self, wish: Wish, number: Int) -> Bool {
  opaque

  Int(wish.number is none) <= number < pow10(endings.max_digits)
    and @is_free(wish.name_with(number))
}

// Whether these are the closest numbers that can be offered, in order. One is left out only if
// there are already enough, and those are all closer.
spec fn Snapshot.are_closest(self, numbers: [Int], wish: Wish, count: Int) -> Bool {
  numbers.size <= count
    and (every at in 0..numbers.size {
      @can_offer(wish, numbers[at])
        and every earlier in 0..at { wish.rank_of(numbers[earlier]) < wish.rank_of(numbers[at]) }
    })
    and every number: Int {
      if @can_offer(wish, number) and not numbers.has(number) {
        numbers.size == count
          and every listed in numbers { wish.rank_of(listed) < wish.rank_of(number) }
      }
    }
}

// Whether these are the suggestions for a wish: its stem, if that's all of it and is free, and then
// the names with the closest numbers. A blank name has none.
spec fn Snapshot.are_suggestions(self, names: [Text], wish: Wish, count: Int) -> Bool {
  if wish.number is none and @verdict_for(wish.stem) == :blank { return names.size == 0 }
  bare_count = Int(count > 0 and wish.number is none and @is_free(wish.stem))
  any numbers: List<Int> {
    @are_closest(numbers, wish, count - bare_count)
      and names.size == bare_count + numbers.size
      and every at in 0..names.size {
        names[at]
          == if at < bare_count { wish.stem } else { wish.name_with(numbers[at - bare_count]) }
      }
  }
}

spec fn key_for(name: [u8]) -> [u8] { fold_of(latin_of(name)) }

// Whether no name from this position on is an earlier one, or a lookalike of one.
spec fn are_new_from(names: [Text], first: Size) -> Bool {
  every at in first..names.size {
    every earlier in 0..at { key_for(names[earlier]) != key_for(names[at]) }
  }
}

spec fn Snapshot.status_of(self, key: [u8]) -> Status {
  if not has_folded(@unavailable.table, key) { return :free }
  if has_folded(@reserved.table, key) { :reserved } else { :taken }
}

spec fn OpenSnapshot.status_of(self, key: [u8]) -> Status {
  @changed.get(key) else @base.status_of(key)
}

// The verdict for a name with this status, by the rules of the snapshot that was opened.
spec fn OpenSnapshot.verdict_with(self, name: [u8], status: Status) -> Verdict {
  if name.char_count() > @base.rules.max_length { return :too_long }
  at_opening = @base.verdict_for(name)
  if at_opening is :blank | :misleading | :barred { return at_opening }
  match status {
    :free => :free
    :taken => :taken
    :reserved => :reserved
  }
}

spec fn OpenSnapshot.verdict_for(self, name: [u8]) -> Verdict {
  @verdict_with(name, @status_of(key_for(name)))
}

// Whether this is an earlier snapshot with one key's status set, and with no other change.
spec fn OpenSnapshot.follows(self, before: OpenSnapshot, key: [u8], status: Status) -> Bool {
  @base == before.base and every other: List<u8> {
    @status_of(other) == if other == key { status } else { before.status_of(other) }
  }
}

// A key's status once it has gone from one to another, which leaves the third as it is.
spec fn OpenSnapshot.moved(self, key: [u8], from: Status, to: Status) -> Status {
  if @status_of(key) == from { to } else { @status_of(key) }
}
