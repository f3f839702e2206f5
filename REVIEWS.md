# Reviews

## 2027-01-09, at 916ae77
One bug, in folding. None was found in searching, shortening, saving or updates.

### Bug: some invisible characters make a new name
The limit is 16, 69 is barred, `Admin` is reserved and `Wolf7` is taken. Here · stands for any one of U+FFF9, U+FFFA and U+FFFB.

| Input | Right answer | What it did |
|-|-|-|
| `check` or `sign_up` of `Admin·` | `:reserved` | `:free` |
| `check` of `Wolf·7` | `:taken` | `:free` |
| `check` of `Wolf6·9` | `:barred` | `:free` |
| `check` of `·` alone | `:blank` | `:free` |
| One suggestion for `Wolf·7` | `Wolf·8` | `Wolf·7` |

README.md says that invisible characters are ignored, and rule 1 of NOTES.md says that a name which looks like a taken or reserved one is never free or offered. With U+200B for ·, each answer is right. Unicode lets a font show these three, but in DejaVu Sans and Serif each has no outline and no width, just like U+200B, and glibc's `wcwidth` gives each 0 columns. So there a player can pose as `Admin`.

`Admin` is also free with U+FFFC after it (as invisible in those fonts), U+13430 (0 columns) or U+1D159 (the null notehead, which is meant to be blank).

### For the owner to decide
These look deliberate, but could hurt a player. Each was tried.
- **Should letters alone get round a barred number of 0s and 1s?** With 11 barred, `Fox11` is barred, but its lookalikes `Foxll` and `FoxII` are free. NOTES.md allows that so as to spare `Bill`, but its rule 8 says that swapping digits for their lookalikes never makes a barred name free.
- **Should shortening drop a whole emoji?** With a limit of 16, a taken `NightStormRang🇺🇸` leads to `NightStormRang🇺1`, with half a flag. `NightStormRan👨‍👩‍👧` leads to `NightStormRan👨`, a stray U+200D and `1`.
- **Are letters and digits in parentheses a style?** `⒜⒟⒨⒤⒩` is free when `Admin` is reserved, and so is `Fox⑹⑼` when 69 is barred. The circled ones count as plain.
- **Should a screen refuse an old update that arrives again?** The server releases `Wolf` in update A, and signs it up in B. A screen that applies A, B and A again calls `Wolf` free, and only finds out when it refuses the next update. The ticket's rule for fitting allows this, and the server would still refuse the name.
- **Should the package count a name's holders?** If two old accounts are `Wolf` and `W0lf`, both can rename to `WOLF`. If one renames to `Fox`, a stranger can sign up `Wolf`. README.md tells the caller how to avoid both.

The two open questions in NOTES.md, and the mark at the start of a name, behave as it says.

### What was tried
All of it was through a separate program that added the package with `stet add`.
- A new model, written in Python: 7 million answers in 18,000 random worlds all agreed. They had limits near the name's length, barred 0s and 1s, endings of up to 20 digits, marks and other scripts, and every kind of change. Built, open and updated copies gave the same lists and the same bytes.
- Versions 1 to 3, built from this history, saved 3,700 random worlds, and saved each other's files again. Each file, once loaded and opened, saved the bytes of a new build and took its updates.
- A snapshot and an update were cut short at each byte, had each bit flipped, and were doubled and swapped for each other. All were refused. 20,000 edited snapshots with a mended checksum caused no panic.
- Every Unicode character was folded, and compared with its other cases and normal forms. Besides Η, Ν and Υ, case counts only for the iota subscript of ancient Greek (`ᾳ` and `ΑΙ`).
- Ten million endings on one stem, under many lists of barred numbers, took at most 20 ms for five suggestions. 100,000 players who each took the first shortened name took under 2 s. Names of 100,000 characters took at most 0.25 s with a limit of up to 1,000. The slow case that README.md names took 5 s.
- Both examples in README.md print what they say.

## 2027-01-09, at 93327cb
A second look at the same code, where the review above didn't look. No new bug was found. The one above is still there, and U+13431 to U+1343F get past `Admin` as U+13430 does.

### For the owner to decide
README.md or NOTES.md allows each of these, but they could hurt a player. Each was tried, with a limit of 16.
- **Should a name with a control character be `:misleading`?** Folding drops the character, but not what it hides. With `Admin` reserved and 69 barred, `x\bAdmin`, `x\rAdmin`, `Admin\e[m` and `Wolf6x\b9` are free, and are offered. A terminal shows them as `Admin` and `Wolf69`, and the demo prints them unchanged. Also free are `Admin\0x`, which is `Admin` to code that reads a C string, and `x\nAdmin`, which starts a new line of a chat or a log with `Admin`. README.md only says that the package refuses no other characters.
- **Should an update's fingerprint hold against names that a player chose?** README.md says that it's only meant to catch accidents, but a player needs no access to the bytes to fool it. A few seconds' search found `?kdɐþvፔ:㼽}` and `_^c15w,jፔ:4q0g`, which are both free. A player signs up the first, and a screen applies that update. The player renames to the second, and the screen misses the update that has just that change. It should refuse the next one, as it does after a rename from `Wolf` to `Otter`. It accepts that and later ones, and goes on calling the second name free and offering it. The harm is small, since only those two names are wrong, and the server still calls the second one taken.
- **Should an invisible character after the number hide it?** A pasted name can end in U+200B, written here as ·. With `Wolf68` taken, `Wolf68·` is taken too, but leads to `Wolf68·1` and `Wolf68·2`, and not to `Wolf67` and `Wolf70`. With 69 barred, `Wolf69·` has no suggestions. A space in that place is dropped, and gives the closest numbers.

### What was tried
All of it was through programs and copies of the package that aren't committed.
- **Crowded worlds that keep changing.** 3,400 random worlds had up to seven stretches of up to 30,000 endings, from 1% to wholly taken, at the edges of a length or a barred block. Whole stretches were then taken, released, reserved and renamed. In 28 million answers, the verdicts agreed with a new model's, and the server's and a screen's lists and bytes agreed with a new build's.
- **Other targets.** 274,000 answers, keys, updates and saved snapshots were the same in JavaScript, without AVX-512, in a development build and on one core. The project's tests pass as Wasm, but for the one with several cores, which doesn't run there.
- **Upgrading, character by character.** Real builds of versions 1 to 3 saved each of 49,456 characters in nine settings, such as between `r` and `n`, between two marks and before 18 digits. That's every assigned one but Han, Tangut and private use. Each file loaded with a new build's verdicts, and saved its bytes without being opened.
- **Sizes past the code's own thresholds.** 20 million stems with the same first six characters, and a table of 1.2 GB, gave the right verdict for every name, and saved the same bytes once opened.
- **Long use.** Five million sign-ups and releases, with 6,400 updates, stayed within 13 MB and left the screen in step. A million changed names took 290 bytes each.
- **Slow input.** Names of one to three million characters, such as marks out of order, took at most about 1 s a call. With up to 100,000 barred numbers, 50 suggestions took at most 0.14 s.
