// What must never happen to a player as a snapshot changes. Each law is a function that makes the
// public calls, and nothing imports this file.

import ./names { OpenSnapshot, Verdict, key_of }

pub type Change =
  | sign_up(Text)
  | add_taken(Text)
  | add_reserved(Text)
  | release(Text)
  | unreserve(Text)
  | rename(Text, Text)
  | write_update

// A player gets a name by signing up, or by a rename from an old one.
pub data Request { name: Text, old_name: Text? }

// Once I have a name, nobody gets it or a lookalike, whatever else changes, until it's released.
pub fn no_name_is_given_twice(
  edit open: OpenSnapshot,
  mine: Request,
  changes: [Change],
  theirs: Request,
) -> Bool {
  claim result

  if ask(edit open, mine) != :free { return true }
  key = key_of(mine.name)
  for change in changes {
    invariant open.check(mine.name) is :taken | :reserved

    if change is :release(name) | :rename(name, _) and key_of(name) == key { return true }
    make(edit open, change)
  }

  if theirs.old_name is some(name) and key_of(name) == key { return true }
  key_of(theirs.name) != key or ask(edit open, theirs) != :free
}

// A reserved name stays reserved, whatever else changes, until it's unreserved.
pub fn a_reserved_name_stays_reserved(
  edit open: OpenSnapshot,
  reserved: Str,
  changes: [Change],
) -> Bool {
  claim result

  if open.check(reserved) != :reserved { return true }
  for change in changes {
    invariant open.check(reserved) == :reserved

    if change is :unreserve(name) and key_of(name) == key_of(reserved) { return true }
    make(edit open, change)
  }

  open.check(reserved) == :reserved
}

fn ask(edit open: OpenSnapshot, request: Request) -> Verdict {
  match request.old_name {
    some(old_name) => open.rename(old_name, request.name)
    none => open.sign_up(request.name)
  }
}

fn make(edit open: OpenSnapshot, change: Change) {
  match change {
    :sign_up(name) => _ = open.sign_up(name)
    :add_taken(name) => open.add_taken(name)
    :add_reserved(name) => open.add_reserved(name)
    :release(name) => open.release(name)
    :unreserve(name) => open.unreserve(name)
    :rename(old_name, new_name) => _ = open.rename(old_name, new_name)
    :write_update => _ = open.write_update()
  }
}
