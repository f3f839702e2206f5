# names
A compact snapshot of taken player names, for a sign-up screen. It checks a name, with lookalikes folded together, and finds the closest free number endings without trying them one by one. It can be kept up to date as players come and go.

Add it to a program with `stet add DIR game/names`, where DIR is this folder.

```stet
import game/names { Builder, Rules, Snapshot }

fn main() {
  var builder = Builder(Rules { max_length: 16, barred: [69, 420] })
  for name in ["Wolf67", "Wolf68", "Wolf70", "NightStormRanger"] { builder.add_taken(name) }
  builder.add_reserved("Admin")
  bytes = builder.finish().to_bytes()  // Save these, or send them to the screen.

  snapshot = Snapshot.from_bytes(bytes)
  Console.print("{snapshot.check("W0IF68")}")  // taken
  Console.print(snapshot.suggest("Wolf68", 3).join(" "))  // Wolf66 Wolf71 Wolf65

  // This name fills the limit, so a number only fits once it's shortened.
  others = snapshot.suggest_with_shortening("NightStormRanger", 2)
  Console.print(others.join(" "))  // NightStormRange1 NightStormRange2
}
```

| Call | What it does |
|-|-|
| `Builder(rules)` | Starts a snapshot, with a length limit in characters and the barred numbers. |
| `add_taken(name)`, `add_reserved(name)` | Add a name, in any order. Any text will do. |
| `finish()` | Returns the snapshot, which never changes. |
| `check(name)` | Returns the first that applies of `:too_long`, `:blank`, `:misleading`, `:barred`, `:reserved`, `:taken` and `:free`. |
| `suggest(name, count = 5)` | Returns the closest free names, spelled as the player typed them but for the number. |
| `suggest_with_shortening(name, count = 5)` | Returns the same, and if those are too few, goes on with shorter stems. |
| `to_bytes()`, `Snapshot.from_bytes(bytes)` | Save and load it. Loading fails on damaged bytes. saving.stet has the format, which is at version 5. Versions 1 to 4 still load, more slowly, so save them again. |
| `open()` | Returns an `OpenSnapshot`, which takes the changes below. |
| `names.key_of(name)` | Returns text that's equal exactly when two names count as the same. |

Suggesting a name doesn't hold it, and a screen may be behind. So a name is a player's only once the server's `sign_up` or `rename` has returned `:free`.

A snapshot doesn't record its version of Unicode, which is the toolchain's (now 17.0). When that version changes, build the snapshot again from the names, or one with a newly assigned character could seem free. Work out any stored keys again too, and also when the format's version changes.

A name is `:misleading`, and has no suggestions, if it has one of these anywhere in it:
- A control character or a line break: U+0000 to U+001F, U+007F to U+009F, U+2028 or U+2029. A terminal shows `x`, a backspace and `Admin` as `Admin`. A tab or a newline at the end counts too, so take the line's end off a name that you read.
- One of Unicode's twelve direction controls: U+061C, U+200E, U+200F, U+202A to U+202E, or U+2066 to U+2069. U+202E, for one, makes `nimdA` show as `Admin`.

In a name that's added as taken or reserved, they're ignored. The package refuses no other characters.

demo/main.stet is a small sign-up screen: `stet build demo/main.stet -o tmp/demo && tmp/demo Wolf42`.

## Keeping it up to date
Any snapshot can be opened for changes, without its list of names. Here a server takes the sign-ups, and sends a screen small updates.

```stet
import game/names { Builder, Rules, Snapshot }

fn main() {
  var builder = Builder(Rules { max_length: 16 })
  builder.add_taken("Wolf68")
  var server = builder.finish().open()
  var screen = Snapshot.from_bytes(server.to_bytes()).open()

  Console.print("{server.sign_up("Wolf69")} {server.sign_up("W0IF69")}")  // free taken
  server.release("Wolf68")
  update = server.write_update()  // Send this to every screen.

  screen.apply_update(update) catch _ {
    // It's damaged, or the screen has missed one. Start again from what the server saved just after
    // its latest update.
    screen = Snapshot.from_bytes(server.to_bytes()).open()
  }

  Console.print(screen.suggest("Wolf69", 2).join(" "))  // Wolf70 Wolf68
}
```

| Call | What it does |
|-|-|
| `check`, `suggest`, `suggest_with_shortening` | Answer as a snapshot does, and follow each change at once. |
| `sign_up(name)` | Returns the verdict that the name had, and takes it only if that was `:free`. |
| `add_taken(name)`, `add_reserved(name)` | Add any text, as when building. |
| `release(name)` | Makes a name no longer taken. A reserved name stays reserved. |
| `unreserve(name)` | Turns a reserved name into a taken one, since a player may hold it. |
| `rename(old_name, new_name)` | Releases the old name and signs up the new, and returns that sign-up's verdict. If that isn't `:free`, nothing changes. |
| `to_bytes()` | Saves an ordinary snapshot, with the bytes that building it from the names would give. |
| `write_update()` | Returns the changes since it was opened or last wrote an update, including any that it applied. Saving doesn't affect that. updating.stet has the format. |
| `apply_update(bytes)` | Makes all of an update's changes, or else fails with `:damaged` or `:does_not_fit` and makes none. |

- Every change goes by lookalikes. The length limit and the barred numbers stay as they were.
- An update fits just the copies that would save the same bytes as its source would have before those changes. So for a new screen, save just after writing an update, and send it the updates from the next on. An update that another version of the format wrote never fits.
- **Apply each update once, in order.** An old one fits again if the names are back as they were, and would undo what has happened since.
- Let one copy take all the sign-ups. If several cores share it, put it behind a `locked port`, as tests/changes.tests does.
- **A snapshot doesn't count a name's holders,** and two old accounts may be lookalikes. So store `names.key_of(name)` with each account, and release a name only when the last account with its key has gone. A rename releases the old name too, so while another account has that key, call `sign_up` with the new name instead.
- Each changed name takes a few hundred bytes of memory. To get those back, write an update, save, and open what was saved. The screens can carry on as they were.

## Which names are the same
- Case, accents, spaces and invisible characters are ignored, and so are styles such as `Ｗｏｌｆ`, `𝓦𝓸𝓵𝓯` and `🅦🅞🅛🅕❼`. But case counts for Greek Η, Ν and Υ, so `ΕΛΕΝΗ` and `Ελένη` are two names, and letters and digits in parentheses, such as `⒜`, aren't a style.
- The invisible characters are just these: the control characters (category Cc), U+2028 and U+2029, all the format characters (Cf), those that Unicode calls default ignorable, such as variation selectors and Hangul fillers, and U+2800, U+FFFC and U+1D159. Some fonts do show a few of them. Those that make a name misleading still do.
- Any mark on a character that folds to ASCII is an accent, so `Admin` with a Thai vowel on it is `Admin`, while `कमल` and `कमला` are two names. U+0483 to U+0489, as in `A҉d҉m҉i҉n҉`, are accents on any character.
- `o` is `0`, and `i`, `l` and `|` are `1`. `m` is `rn`, and `w` is `vv`.
- Common Cyrillic, Greek, Lisu, Cherokee and other letters that look Latin count as Latin, and so do flag letters such as `🇦`. The list is in core/folding.stet. It's fixed, and shorter than Unicode's list of confusables. It leaves out leetspeak, so `4dmin` isn't `Admin`.
- A decimal digit of any script counts as its value, so `Wolf७` is `Wolf7`.
- Names are compared in the order that they were typed, also in scripts that run from right to left.
- Leading zeros count, so `Bond7`, `Bond07` and `Bond007` are three names.

## Which endings are suggested
- The closest numbers come first, and the higher of a tie. A free name is its own first suggestion. A name with no ending counts up from 1.
- Spaces around the name are dropped. Where only spaces and invisible characters follow its last ASCII digit, those are too, so `Wolf68` and a pasted U+200B leads to `Wolf67`. Any other name keeps its invisible characters, which emoji need.
- Zero padding is kept, so `Bond007` leads to `Bond008` and `Bond006`.
- No name has a barred number's digits in a row, so barring 69 also rules out `Wolf069` and `Wolf1690`.
- `suggest` never shortens the stem. If the rules leave too few endings, the list is short or empty.

`suggest_with_shortening` starts with that list. While it's short, it drops the stem's last character, with any marks on it and any spaces that this leaves at the end, and goes on with all of that stem's free endings in the same order.
- A shorter stem is never blank, and is never offered without a number.
- It never ends inside what Unicode counts as one character on screen (an extended grapheme cluster), though the limit counts code points. So `NightStormRang🇺🇸` leads to `NightStormRang1`.
- It has to leave room for the whole typed ending. So with a limit of 16, `NightStormRanger007` leads to `NightStormRan007`.
- A name that's in the list already isn't offered again, and nor is a lookalike. So `Wo11` is left out after `Wol1`.
- A name that's blank or misleading, or whose typed stem has a barred number, still has no suggestions.
- A name that's too long is shortened in the same way, which takes about 2 ms for 100,000 letters. Each stem that's tried is read afresh, so a limit in the tens of thousands, with rules that bar every ending, can take seconds.

## How it works
A folded name is split into a stem and an ending. The stems are sorted, and stored in blocks of 16 with their shared beginnings removed. A stem's endings of each length become runs, a sparse list or a bitmap, whichever is smallest. A search reads the taken and the barred endings 56 at a time, and jumps to the next gap in those bytes directly. A barred number of only 0s and 1s can leave it many gaps to stop at, and then suggestions for a stem with three million endings take up to 20 ms.

The rest is for speed:
- A plain name, of up to 32 ASCII characters, is folded and split at once with vector code (core/plain_names.stet). Any other takes a slower path.
- The builder sorts names into piles by their first two bytes, and packs each pile by itself (core/collecting.stet). Building and loading use every core, while a check or a suggestion uses just the caller's.
- An index is worked out when a snapshot is built or loaded, and isn't saved (core/index.stet). It has a hash table of the popular stems, a filter for the rare ones, and a list of the free endings of each crowded set.

bench/main.stet times a large game: ten million made-up sign-ups, which take 132 MB as text, and then five million checks and five million requests for five suggestions. These are the medians of seven runs on four shared cores, where one run can be a third faster or slower than the next.

| | Now | Before it was tuned |
|-|-|-|
| Building | 0.66 s | 4.7 s |
| Saving and loading | 0.08 s | 0.12 s |
| A check | 0.21 µs | 0.84 µs |
| Five suggestions | 0.41 µs | 2.1 µs |
| All of it | 3.9 s | 19.6 s |
| Saved size | 27 MB | 28 MB |
| Peak memory to build, besides the names | 150 MB | 890 MB |
| Peak memory to load, besides the saved bytes | 75 MB | 41 MB |

The proofs came after those runs. With the changes made for them, such as checking a table once it's built, the whole benchmark takes about 4% longer.

bench/unusual.stet times tiny snapshots, full stems, other scripts and long names. Making, saving and loading a tiny snapshot takes about 18 µs, most of it for the tables of barred numbers.

### Changes
An open snapshot leaves its tables as they are, and keeps the names that have changed beside them (changing.stet). It has a search of its own, which marks each block of 10, 100 or more endings as it fills, and passes over those (core/vacancies.stet). An update says which copies it fits by a 256-bit fingerprint of the rules and the names. That's a sum of SHA-256 hashes, so it can follow each change (core/fingerprints.stet).

bench/changes.stet times these on the same ten million names and the same machine.

| | Time |
|-|-|
| Opening, most of which is hashing | 0.26 s, or 0.8 s on one core |
| 100,000 sign-ups or releases, each after five suggestions, for ordinary names or all for one stem | 0.6 to 1.7 s |
| Writing an update of 1,000 sign-ups, which takes 14 KB | 0.1 ms |
| Applying it | 4 ms |
| Saving, which packs every stem again on one core | 1.4 s |

The slowest case that we found is one stem with all ten million names in a bitmap, where the 100,000 take up to 3 s. This machine has instructions for SHA-256, and opening is slower on one that doesn't.

## What's proved, and what's tested
### Proved
These hold for every `Snapshot`, whether it was built or loaded, and for every name. A snapshot stores names, once they're folded, in two tables: one of all that are taken or reserved, and one of just the reserved. A name is *held* if the first has it.

- **`check` gives the right verdict.** It says `:too_long`, `:blank`, `:misleading` or `:barred` exactly when that's the first to apply. Otherwise it says `:free` exactly when the name isn't held, and `:reserved` for a held name exactly when the table of reserved names has it too.
- **A suggestion can be had.** It fits the length limit, and `check` calls it free. So it isn't held, and has no barred number. Letters alone don't count as one, so barring 11 rules out `Fox11` and `Fox1l`, but not `Foxll`.
- **The suggestions are the closest.** Each is the typed stem and a number of up to 18 digits, with as much of the typed padding as fits. If no ending was typed, the name itself comes first if it's free, and the numbers count from 1. They're in order, with none repeated and no free one skipped. The list is short only if no other such name is free, or the typed name is blank. So `Wolf` can have no suggestions while `Wolf0` or `Wolf07` is free.
- **A list with shortening begins with the list without it.** Each name that it adds can be had too, and isn't an earlier one in the list or a lookalike of one.
- **A name with a control character, a line break or a direction control is never called free, and never offered.**
- **A lookalike isn't free.** If `check` calls a name taken or reserved, it calls nothing free that folds the same.
- **A name keeps its leading zeros.** It's looked up by its stem and by its ending's length and value, which together give the folded name back. So holding `Bond07` doesn't hold `Bond7`.

promises.stet words the verdicts and the suggestions in full, and harms.stet claims separately what must never happen to a player. The proofs cover the code that runs, with all its shortcuts: the vector code for plain names, the matcher of barred numbers, each form of set, the table's search, and the index's hash table, filters and lists of free endings. Their longer steps are in proofs/ and core/proofs/.

These hold for every `OpenSnapshot`. In it, a name and its lookalikes are together free, taken or reserved, and opening a snapshot doesn't change which.

- **`check` follows the changes.** It gives the first rule that the name breaks, or else says whether it's now free, taken or reserved.
- **Signing up, adding, releasing, unreserving and renaming do just what the list of calls above says,** and leave every other name as it was. A sign-up or a rename that isn't `:free` changes nothing, and writing an update changes no name.
- **No name is given twice.** Once a sign-up or a rename has got a name, no other gets it or a lookalike until it's released. The package doesn't know whose name it is, so any `release` of it or a lookalike releases it, and so does a rename from either.
- **A reserved name stays reserved** until it or a lookalike is unreserved.
- **An update is applied whole, or changes nothing.** If it's accepted, each name that it lists becomes free, taken or reserved as it says, and no other name changes.
- **A list with shortening begins with the list without it,** and adds no name that's an earlier one in the list or a lookalike of one.
- **`key_of` gives what a name folds to,** which is what checks and changes go by.

That no name is given twice, and that a reserved one stays reserved, are in proved.stet. Both are about one copy while it stays open and applies no update, since an update may release or unreserve a name. That they last through saving and opening again is only tested.

### Where the proofs stop
- **They start from what the tables hold.** That the builder puts in just the names that were added is only tested, and so is that saving, loading and upgrading keep them, and that a snapshot has the rules that its builder was given. So "a name that I added as taken is never offered" is proved only from the table onwards.
- **What a table's bytes hold is defined by the code that reads one entry and one set's header** (`entry_at` in core/stems.stet, and `first_in` in core/sets.stet). That these read what the writers wrote is only tested.
- **Folding is proved only for ASCII.** What becomes of any other character is only tested: other scripts and their case, marks, digits, styles and invisible characters. So no proof says that such a disguise can't make a name free. The proofs take over once those characters have been replaced or dropped.
- **For suggestions, they take a name once the spaces around it and any invisible end have been dropped** (core/trimming.stet). It's proved that nothing is dropped from a name in visible ASCII or from a misleading one. What's dropped from any other is only tested.
- **For an open snapshot, they leave out the search, saving and most of updates.** It's only tested that its suggestions are the closest, that it saves the bytes of a new snapshot, that an update is read as just the changes that its source made, and that it fits just the right copies.
- **They don't say which names shortening adds, or that it adds any.** It's only tested that it tries the right stems, keeps emoji whole, offers their closest endings with none skipped, and gives the same list whether or not the snapshot is open.
- **They're about calls that return.** That no call panics or loops forever is only tested.

### Checked at run time
A snapshot's checksum is checked each time that it's loaded. The structure of its tables is checked then too, and also when it's built, where a bad table would panic. It's proved that a table which passes has all that the searches rely on. That a damaged file fails the checksum is only tested. It catches accidents, but not someone who edits the names and the checksum on purpose.

An update's checksum and fingerprint are checked each time that it's applied. Neither stops someone who can edit the update, so send it by a way that you trust. To hide one missed sign-up or rename from the fingerprint, a player would have to work out about 2^128 hashes, which is out of reach. **The limit that remains is that it's a sum,** so many names can be chosen to cancel out. By the generalized birthday attack, that takes about 2^55 hashes for 16 names, 2^43 for 64, and fewer for more. A screen would have to miss the changes to just those names, and no others. It would then be wrong about only those, and the server would still be right. These are estimates, and aren't proved.

Each suggestion from an open snapshot is checked to be free before it's returned, and one that wasn't would panic.

### Tested
- From adding names to the answers, the package is compared with a plain model that tries every ending (tests/model.stet): in small crowded worlds, on names in several scripts, and with millions of names (test/). slow/large_game.stet does that for the benchmark's ten million, and takes over a minute: `stet build slow/large_game.stet -o tmp/large_game && tmp/large_game`.
- Those worlds, and the benchmark's game, are also written in version 1 of the format (tests/version_1.stet), loaded, and compared again. So are worlds whose lookalikes the older versions kept apart. tests/saved/ has a file that each version really saved.
- Those worlds and the game are also opened and changed, and updates carry the changes to other copies. Their answers and saved bytes are compared with the model's and a new snapshot's. test/one_stem.stet has 100,000 players come and go on one crowded stem, against a time limit.
- Shortening is compared with the model in those small worlds, as they fill and change, and with a million names and a limit of 12. Names that are made of every kind of emoji have to be cut just between those. test/shortening.stet also shortens names of a million characters, against a time limit.
- Names are disguised with any of Unicode's marks, digits and invisible characters, and with the Lisu, Cherokee and flag alphabets, and have to keep their verdicts (tests/disguises.tests). Snapshots of those names in versions 1, 3 and 4 have to load as the very one that the plain names build.
- Every Unicode character's folding is compared with a plain version's (test/characters.stet). That shares the package's list of lookalikes, so core/folding.tests separately tries whole alphabets of styles, and invisible characters among all of Unicode's marks.
- The builder is given stems whose hashes collide, stems that differ in one letter, and very large piles and sets. Each form of set is compared with counting one by one.
