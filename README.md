# names
A compact snapshot of taken player names, for a sign-up screen. It checks a name, with lookalikes folded together, and finds the closest free number endings without trying them one by one.

Add it to a program with `stet add DIR game/names`, where DIR is this folder.

```stet
import game/names { Builder, Rules, Snapshot }

fn main() {
  var builder = Builder(Rules { max_length: 16, barred: [69, 420] })
  for name in ["Wolf67", "Wolf68", "Wolf70"] { builder.add_taken(name) }
  builder.add_reserved("Admin")
  bytes = builder.finish().to_bytes()  // Save these, or send them to the screen.

  snapshot = Snapshot.from_bytes(bytes)
  Console.print("{snapshot.check("W0IF68")}")  // taken
  Console.print(snapshot.suggest("Wolf68", 3).join(" "))  // Wolf66 Wolf71 Wolf65
}
```

| Call | What it does |
|-|-|
| `Builder(rules)` | Starts a snapshot, with a length limit in characters and the barred numbers. |
| `add_taken(name)`, `add_reserved(name)` | Add a name, in any order. Any text will do. |
| `finish()` | Returns the snapshot, which never changes. |
| `check(name)` | Returns the first that applies of `:too_long`, `:blank`, `:barred`, `:reserved`, `:taken` and `:free`. |
| `suggest(name, count = 5)` | Returns the closest free names, spelled as the player typed them but for the number. |
| `to_bytes()`, `Snapshot.from_bytes(bytes)` | Save and load it. Loading fails on damaged bytes. saving.stet has the format. |

A snapshot doesn't know of later sign-ups, and suggesting a name doesn't hold it. So whatever registers a name still has to refuse a duplicate. The package doesn't limit which characters a name may have.

demo/main.stet is a small sign-up screen: `stet build demo/main.stet -o tmp/demo && tmp/demo Wolf42`.

## Which names are the same
- Case, accents, spaces and invisible characters are ignored, and so are styles such as `Ｗｏｌｆ` and `𝓦𝓸𝓵𝓯`.
- `o` is `0`, and `i`, `l` and `|` are `1`. `m` is `rn`, and `w` is `vv`.
- Common Cyrillic, Greek and other letters that look Latin count as Latin. The list is in core/folding.stet, and is shorter than Unicode's list of confusables.
- Leading zeros count, so `Bond7`, `Bond07` and `Bond007` are three names.

## Which endings are suggested
- The closest numbers come first, and the higher of a tie. A free name is its own first suggestion. A name with no ending counts up from 1.
- Zero padding is kept, so `Bond007` leads to `Bond008` and `Bond006`.
- No name has a barred number's digits in a row, so barring 69 also rules out `Wolf069` and `Wolf1690`.
- The stem is never shortened. If the rules leave too few endings, the list is short or empty.

## How it works
A folded name is split into a stem and an ending. The stems are sorted, and stored in blocks of 16 with their shared beginnings removed. A stem's endings of each length become runs, a sparse list or a bitmap, whichever is smallest. A search finds the next gap in those bytes directly, by binary search or 4,096 bits at a time, and jumps over barred numbers in blocks.

bench/main.stet measured these on one core, with ten million made-up sign-ups. They have 7.3 million different names, which take 111 MB as text.

| | |
|-|-|
| Saved size | 37 MB |
| Building | 5.7 s. The whole benchmark peaks at 1.3 GB |
| Loading | 0.15 s |
| A check | 1 µs |
| Five suggestions | 2 µs |
| Five suggestions from inside a stretch of over a million taken endings | 1.3 µs |

## What's proved, and what's tested
These are proved:
- `check` says `:too_long` exactly when a name is over the limit.
- Splitting a name puts each byte in the stem or counts it as a digit of the ending, so no leading zero is dropped. That the ending has the right value is only tested.
- The highest number and the padding that a search is given fit in the length limit. That the search stays within them is only tested.

The rest is only tested, including the main promise that a suggestion is never taken, reserved, barred or too long. Checks and suggestions are compared with a plain model that tries every ending (tests/model.stet), in small crowded worlds and with three million names. The model knows only ASCII, so other scripts have examples and generated text. Each form of set is compared with counting one by one.

A snapshot's checksum and structure are checked each time that it's loaded. That catches accidents, but not someone who edits the names and the checksum on purpose.
