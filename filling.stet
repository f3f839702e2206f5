// Fills a short list of suggestions with those for shorter stems, whether or not the snapshot is
// open.

part of names

import ./core/shortening { ShorterWishes }

// This is only for a name that has passed `vet`, since shortening could hide why one didn't.
// `suggest_numbered` has to return a wish's closest `count` free names that end in a number.
inline fn Snapshot.fill_by_shortening(
  self,
  take names: List<Text>,
  name: Str,
  count: Size,
  suggest_numbered: fn(Wish) -> List<Text>,
) -> List<Text> {
  if names.size == count { return names }
  shorter = ShorterWishes(trim(name), @rules.max_length)

  // Two stems can lead to one name, as "Wol" and "Wo" do to "Wol1" and "Wo11". Each name in the
  // list rules out at most one of a stem's, so `count` of those are enough.
  var keys = Set.of(names.map(listed => fold(listed)))
  spec first = names.size
  for wish in shorter {
    invariant names.size >= first and are_new_from(names, first)
    invariant every listed in names { keys.has(key_for(listed)) }

    for suggestion in take suggest_numbered(wish) {
      invariant names.size >= first and are_new_from(names, first)
      invariant every listed in names { keys.has(key_for(listed)) }

      if keys.add(fold(suggestion)) { names.push(suggestion) }
      if names.size == count { return names }
    }
  }

  names
}
