# names
This package tells a game's sign-up screen whether a player name can be had, and offers the closest free ones when it can't. It keeps millions of taken names in a compact *snapshot*, where names that look alike, such as `Wolf68` and `W0IF68`, count as the same. A snapshot can be saved, sent to a screen, and kept up to date as players come and go.

## Checking a name and suggesting others
Add the package to your program with `stet add DIR game/names`, where DIR is this folder. Then save this example as main.stet in that program's folder, and run it with `stet run main.stet`. The comments show what it prints.

```stet
import game/names { Builder, Rules, Snapshot }

fn main() {
  var builder = Builder(Rules { max_length: 16, barred: [69, 420] })
  for name in ["Wolf67", "Wolf68", "Wolf70", "NightStormRanger"] { builder.add_taken(name) }
  builder.add_reserved("Admin")
  bytes = builder.finish().to_bytes()  // Save these, or send them to the screen.

  snapshot = Snapshot.from_bytes(bytes)
  Console.print("{snapshot.check("W0IF68")}")  // taken
  Console.print(snapshot.suggest("Wolf68", 3).join(" "))  // Wolf66 Wolf71 Wolf65

  // This name fills the limit, so a number only fits once it's shortened.
  others = snapshot.suggest_with_shortening("NightStormRanger", 2)
  Console.print(others.join(" "))  // NightStormRange1 NightStormRange2
}
```

Suggesting a name doesn't hold it, and a screen may be behind. So a name is a player's only once the server's `sign_up` or `rename` has returned `:free`, as [Keeping it up to date](#keeping-it-up-to-date) shows.

To try a small sign-up screen, run `stet run demo/main.stet -- Wolf42` in this folder.

## What's proved, and what's only tested
To compare names, the package *folds* them, so that lookalikes become the same text. It then splits each into a *stem* and a number *ending*, such as `Wolf` and `68`. A snapshot stores the names in two tables: one of all that are taken or reserved, and one of just the reserved.

In short, it's proved that checks are right and that suggestions are free, going by what those tables hold. It's only tested that the tables hold the names that you added, and that names which aren't ASCII fold as they should. To run the proofs and the tests, use `stet prove --thorough` and then `stet test --thorough --scripts`.

### Proved
These hold for every name, and for every `Snapshot`, whether it was built or loaded.

- **`check` gives the right verdict.** It says `:too_long`, `:blank`, `:misleading` or `:barred` exactly when that's the first to apply. Otherwise it says `:free` exactly when the first table doesn't have the name, and `:reserved` exactly when both have it.
- **A suggestion can be had.** It fits the length limit, and `check` calls it free.
- **The suggestions are the closest.** Each is the typed stem and a number of up to 18 digits, with as much of the typed padding as fits. If no ending was typed, the name itself comes first if it's free, and the numbers count from 1. They're in order, with none repeated and no free one skipped. The list is short only if no other such name is free, or the typed name is blank.
- **A list with shortening begins with the list without it.** Each name that it adds can be had too, and isn't an earlier one in the list or a lookalike of one.
- **A name with a control character, a line break or a direction control is never called free, and never offered.** That holds for an open snapshot too.
- **A lookalike isn't free.** If `check` calls a name taken or reserved, it calls nothing free that folds the same.
- **A name keeps its leading zeros.** So a table that has `Bond07` doesn't thereby have `Bond7`.

These hold for every `OpenSnapshot`, which is a snapshot that takes changes. In it, a name and its lookalikes are together free, taken or reserved, and opening a snapshot doesn't change which.

- **`check` follows the changes.** It gives the first rule that the name breaks, or else says whether it's now free, taken or reserved.
- **Signing up, adding, releasing, unreserving and renaming do just what [their list](#keeping-it-up-to-date) says,** and leave every other name as it was. A sign-up or a rename that isn't `:free` changes nothing, and writing an update changes no name.
- **No name is given twice.** Once a sign-up or a rename has got a name, no other gets it or a lookalike until it's released. The package doesn't know whose name it is, so any `release` of it or a lookalike releases it, and so does a rename from either.
- **A reserved name stays reserved** until it or a lookalike is unreserved.
- **An update is applied whole, or changes nothing.** If it's accepted, each name that it lists becomes free, taken or reserved as it says, and no other name changes.
- **A list with shortening begins with the list without it,** and adds no name that's an earlier one in the list or a lookalike of one.
- **`key_of` gives what a name folds to,** which is what checks and changes go by.

That no name is given twice, and that a reserved one stays reserved, are proved of one copy while it stays open and applies no update, since an update may release or unreserve a name.

promises.stet words the verdicts and the suggestions in full. harms.stet and proved.stet claim separately what must never happen to a player. The proofs cover the code that runs, with all its shortcuts, and their longer steps are in proofs/ and core/proofs/.

### Only tested
- **The tables hold the right names.** The proofs start from what the tables hold, as `entry_at` in core/stems.stet and `first_in` in core/sets.stet read them. It's only tested that the builder puts in just the names and rules that it was given, and that saving, loading and upgrading keep them.
- **A disguise that isn't ASCII doesn't free a name.** That covers other scripts and their case, marks, digits, styles and invisible characters. The proofs take over once those characters have been replaced or dropped.
- **The right characters are trimmed from a name before suggestions are made.** It's proved only that nothing is dropped from a name in visible ASCII, or from a misleading one.
- **Shortening adds the right names.** It's only tested that it adds any, tries the right stems, keeps emoji whole, offers their closest endings with none skipped, and gives the same list whether or not the snapshot is open.
- **An open snapshot suggests the closest names, and saves the bytes that a new snapshot would.** So it's also only tested that a name stays taken or reserved through saving and opening again.
- **An update is read as just the changes that its source made, and fits just the right copies.**
- **A damaged snapshot or update is refused.**
- **No call panics or loops forever.** The proofs are about calls that return.

Many of these tests compare the package with a plain model that tries every ending. [Finding your way around](#finding-your-way-around) says where they are.

### Checked on every call
- Loading checks a snapshot's checksum. Loading and building both check the structure of its tables, and it's proved that a table which passes has all that the searches rely on. Building would panic at a bad one.
- Applying an update checks its checksum and its fingerprint, which says what copies it fits.
- An open snapshot checks that each suggestion is free before it returns it, and would panic at one that wasn't.

## The calls
| Call | What it does |
|-|-|
| `Builder(rules)` | Starts a snapshot, with a length limit and the barred numbers. |
| `add_taken(name)`, `add_reserved(name)` | Add a name, in any order. Any text will do. |
| `finish()` | Returns the snapshot, which never changes. |
| `check(name)` | Returns a verdict on the name. |
| `suggest(name, count = 5)` | Returns the closest free names, spelled as the player typed them but for the number. |
| `suggest_with_shortening(name, count = 5)` | Returns the same, and if those are too few, goes on with shorter stems. |
| `to_bytes()`, `Snapshot.from_bytes(bytes)` | Save and load it. Loading fails on damaged bytes. |
| `open()` | Returns an `OpenSnapshot`, which takes changes. |
| `names.key_of(name)` | Returns text that's equal exactly when two names count as the same. |

`check` returns the first of these verdicts that applies.

| Verdict | What it means |
|-|-|
| `:too_long` | The name is over the limit, which counts Unicode code points as they were typed. |
| `:blank` | Nothing is left of it once it's folded. |
| `:misleading` | It has a [control character, a line break or a direction control](#which-names-are-misleading). |
| `:barred` | It has a barred number's digits in a row, anywhere. So barring 69 also rules out `Wolf069`, `Wolf1690` and `69Wolf`. A letter can stand for a digit, but letters alone never make a number, so barring 11 rules out `Fox11` and `Fox1l`, but not `Foxll`. |
| `:reserved` | It or a lookalike is reserved. |
| `:taken` | It or a lookalike is taken. |
| `:free` | It can be had. |

## Which endings are suggested
- The closest numbers come first, and the higher of a tie. A free name is its own first suggestion. A name with no ending counts up from 1.
- Zero padding is kept, so `Bond007` leads to `Bond008` and `Bond006`.
- If the typed ending is too long, suggestions start from the closest number that fits, with as much of its padding as fits.
- `suggest` never shortens the stem or tries another padding. If the rules leave too few endings, the list is short or empty. So `Wolf` can have no suggestions while `Wolf0` or `Wolf07` is free.
- A name has no suggestions, even with shortening, if it's blank or misleading, or if its typed stem has a barred number, as `x69x` does.
- Spaces around the name are dropped. Where only spaces and invisible characters follow its last ASCII digit, those are too, so `Wolf68` and a pasted U+200B leads to `Wolf67`. Any other name keeps its invisible characters, which emoji need.

`suggest_with_shortening` starts with that list. While it's short, it drops the stem's last character, with any marks on it and any spaces that this leaves at the end, and goes on with all of that stem's free endings in the same order.
- A shorter stem is never blank, and is never offered without a number.
- It never ends inside what Unicode counts as one character on screen (an extended grapheme cluster), though the limit counts code points. So `NightStormRang🇺🇸` leads to `NightStormRang1`.
- It has to leave room for the whole typed ending. So with a limit of 16, `NightStormRanger007` leads to `NightStormRan007`.
- A name that's in the list already isn't offered again, and nor is a lookalike. So `Wo11` is left out after `Wol1`.

## Keeping it up to date
Any snapshot can be opened for changes, without its list of names. Here a server takes the sign-ups, and sends a screen small updates.

```stet
import game/names { Builder, Rules, Snapshot }

fn main() {
  var builder = Builder(Rules { max_length: 16 })
  builder.add_taken("Wolf68")
  var server = builder.finish().open()
  var screen = Snapshot.from_bytes(server.to_bytes()).open()

  Console.print("{server.sign_up("Wolf69")} {server.sign_up("W0IF69")}")  // free taken
  server.release("Wolf68")
  update = server.write_update()  // Send this to every screen.

  screen.apply_update(update) catch _ {
    // It's damaged, or the screen has missed one. Start again from what the server saved just after
    // its latest update.
    screen = Snapshot.from_bytes(server.to_bytes()).open()
  }

  Console.print(screen.suggest("Wolf69", 2).join(" "))  // Wolf70 Wolf68
}
```

| Call | What it does |
|-|-|
| `check`, `suggest`, `suggest_with_shortening` | Answer as a snapshot does, and follow each change at once. |
| `sign_up(name)` | Returns the verdict that the name had, and takes it only if that was `:free`. |
| `add_taken(name)`, `add_reserved(name)` | Add any text, as when building. |
| `release(name)` | Makes a name no longer taken. A reserved name stays reserved. |
| `unreserve(name)` | Turns a reserved name into a taken one, since a player may hold it. |
| `rename(old_name, new_name)` | Releases the old name and signs up the new, and returns that sign-up's verdict. If that isn't `:free`, nothing changes. |
| `to_bytes()` | Saves an ordinary snapshot, with the bytes that building it from the names would give. |
| `write_update()` | Returns the changes since it was opened or last wrote an update, including any that it applied. Saving doesn't affect that. updating.stet has the format. |
| `apply_update(bytes)` | Makes all of an update's changes, or else fails with `:damaged` or `:does_not_fit` and makes none. |

- Every change goes by lookalikes. The length limit and the barred numbers stay as they were.
- An update fits just the copies that would save the same bytes as its source would have before those changes. So for a new screen, save just after writing an update, and send it the updates from the next on. An update that another version of the format wrote never fits.
- **Apply each update once, in order.** An old one fits again if the names are back as they were, and would undo what has happened since.
- Let one copy take all the sign-ups. If several cores share it, put it behind a `locked port`, as tests/changes.tests does.
- **A snapshot doesn't count a name's holders,** and two old accounts may be lookalikes. So store `names.key_of(name)` with each account, and release a name only when the last account with its key has gone. A rename releases the old name too, so while another account has that key, call `sign_up` with the new name instead.
- Each changed name takes a few hundred bytes of memory. To get those back, write an update, save, and open what was saved. The screens can carry on as they were.

## Which names are the same
- Case, accents, spaces and invisible characters are ignored, and so are styles such as `Ｗｏｌｆ`, `𝓦𝓸𝓵𝓯` and `🅦🅞🅛🅕❼`. But case counts for Greek Η, Ν and Υ, so `ΕΛΕΝΗ` and `Ελένη` are two names, and letters and digits in parentheses, such as `⒜`, aren't a style.
- The invisible characters are just these: the control characters (category Cc), U+2028 and U+2029, all the format characters (Cf), those that Unicode calls default ignorable, such as variation selectors and Hangul fillers, and U+2800, U+FFFC and U+1D159. Some fonts do show a few of them. Those that make a name misleading still do.
- Any mark on a character that folds to ASCII is an accent, so `Admin` with a Thai vowel on it is `Admin`, while `कमल` and `कमला` are two names. U+0483 to U+0489, as in `A҉d҉m҉i҉n҉`, are accents on any character.
- `o` is `0`, and `i`, `l` and `|` are `1`. `m` is `rn`, and `w` is `vv`.
- Common Cyrillic, Greek, Lisu, Cherokee and other letters that look Latin count as Latin, and so do flag letters such as `🇦`. The list is in core/folding.stet. It's fixed, and shorter than Unicode's list of confusables. It leaves out leetspeak, so `4dmin` isn't `Admin`.
- A decimal digit of any script counts as its value, so `Wolf७` is `Wolf7`.
- Names are compared in the order that they were typed, also in scripts that run from right to left.
- Leading zeros count, so `Bond7`, `Bond07` and `Bond007` are three names.

## Which names are misleading
A name is `:misleading` if it has one of these anywhere in it:
- A control character or a line break: U+0000 to U+001F, U+007F to U+009F, U+2028 or U+2029. A terminal shows `x`, a backspace and `Admin` as `Admin`. A tab or a newline at the end counts too, so take the line's end off a name that you read.
- One of Unicode's twelve direction controls: U+061C, U+200E, U+200F, U+202A to U+202E, or U+2066 to U+2069. U+202E, for one, makes `nimdA` show as `Admin`.

In a name that's added as taken or reserved, they're ignored. The package refuses no other characters.

## Limits and warnings
- **Save an old snapshot again.** The format is at version 5, and saving.stet describes it. Versions 1 to 4 still load, but more slowly.
- **Build the snapshot again from the names when the toolchain's version of Unicode changes** (it's now 17.0). A snapshot doesn't record that version, so a name with a newly assigned character could seem free. Work out any stored keys again then, and also when the format's version changes.
- **Send snapshots and updates by a way that you trust.** Their checksums and fingerprints catch accidents, but don't stop someone who can edit the bytes.
- **Many chosen names can cancel out in a fingerprint,** since it's a sum of SHA-256 hashes. To hide one missed sign-up or rename, a player would have to work out about 2^128 hashes, which is out of reach. But by the generalized birthday attack, it takes about 2^55 for 16 names, 2^43 for 64, and fewer for more. A screen would have to miss the changes to just those names, and no others. It would then be wrong about only those, and the server would still be right. These are estimates, and aren't proved.
- **A huge length limit can make shortening slow.** A name of 100,000 letters is shortened in about 2 ms. But each stem that's tried is read afresh, so a limit in the tens of thousands, with rules that bar every ending, can take seconds.
- **A barred number of only 0s and 1s can slow a search,** since it leaves many gaps to stop at. Suggestions for a stem with three million endings then take up to 20 ms.

## Speed and size
bench/main.stet and bench/changes.stet time a game of ten million made-up names, which take 132 MB as text. These figures are from four shared cores, where one run can be a third faster or slower than the next. Building, loading and opening use several cores, while a check or a suggestion uses just the caller's.

| Job | Cost |
|-|-|
| Building | 0.45 s, and 150 MB besides the names |
| Saving and loading | 0.05 s, and 75 MB besides the 27 MB that are saved |
| A check | 0.15 µs |
| Five suggestions | 0.25 µs |
| Opening | 0.2 s, or 0.7 s on one core |
| 100,000 sign-ups or releases, each after five suggestions | 0.4 to 1 s |
| Writing an update of 1,000 sign-ups, which takes 14 KB | 0.1 ms |
| Applying it | 3 ms |
| Saving an open snapshot | 0.8 s |

Opening is mostly hashing, so it's slower on a processor without instructions for SHA-256. The slowest changes that we found are to one stem with all ten million names, where the 100,000 take up to 3 s. bench/unusual.stet times tiny snapshots, full stems, other scripts and long names.

## Finding your way around
The stems are sorted, and stored in blocks of 16 with their shared beginnings removed (core/stems.stet). A stem's endings of each length become runs, a sparse list or a bitmap, whichever is smallest (core/sets.stet). core/vetting.stet decides whether a name gets any suggestions. A search then reads the taken and the barred endings 56 at a time, and jumps to the next gap directly (core/search.stet).

Three parts are only there for speed:
- A plain name, of up to 32 ASCII characters, is folded and split at once with vector code (core/plain_names.stet). Any other takes a slower path.
- The builder sorts names into piles by their first two bytes, and packs each pile by itself (core/collecting.stet).
- An index is worked out when a snapshot is built or loaded, and isn't saved (core/index.stet). It has a hash table of the popular stems, a filter for the rare ones, and a list of the free endings of each crowded set.

An open snapshot leaves its tables as they are, and keeps the names that have changed beside them (changing.stet). It has a search of its own, which passes over each block of 10, 100 or more endings once it's full (core/vacancies.stet). Its fingerprint is a sum, so that it can follow each change (core/fingerprints.stet).

| Tests | What they try |
|-|-|
| names.tests | It has cases of checks and suggestions. |
| tests/agreement.tests | It compares small random worlds with the model in tests/model.stet, as they're built, saved, upgraded, shortened, changed and updated. |
| tests/lookalikes.tests, tests/unseen.tests | They have cases of lookalikes, and of invisible and control characters. |
| tests/disguises.tests | It disguises names with any of Unicode's marks, digits and invisible characters, and expects them to keep their verdicts. |
| tests/shortening.tests | It has cases of shortening, and cuts names that are made of every kind of emoji. |
| tests/changes.tests, tests/updates.tests | They have cases of changes and updates, including sign-ups from several cores at once. |
| tests/building.tests, tests/format.tests | They try names that are awkward to pack, and snapshots that are damaged or forged. |
| tests/versions.tests | It loads snapshots that each version really saved. |
| core/*.tests | Each tries one part, such as each form of set against counting one by one. |
| test/ | These scripts compare millions of names with the model, and hold crowded stems and huge names to a time limit. One compares how every Unicode character folds with the model's rule, which has a copy of the package's list of lookalikes. |
| slow/large_game.stet | It compares the benchmark's ten million names with the model. That can take over a minute, so run it by hand: `stet build slow/large_game.stet -o tmp/large_game && tmp/large_game`. |
