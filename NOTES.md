# Notes

## Open questions
- **What does it mean to use a barred number?** We take the safer reading: its digits appear in a row anywhere in the name. So barring 88 also rules out `Wolf1988`. The other reading is that only the ending 88 itself is barred.
- **Does reserving `Admin` reserve `Admin1`?** We say no, since the spec speaks of matching a reserved name. So `Admin1` can be suggested unless it's reserved too.
- **Should case count in Greek?** It does for three letters: Η, Ν and Υ count as H, N and Y, but η, ν and υ count as n, v and u. So `ΕΛΕΝΗ` is free when `Ελένη` is taken. Ignoring their case would let one of each pair pass for its Latin twin.
- **Should a short list be filled with endings of another padding, or with 0?** We say no. So with a limit of 6 and `Wolf` to `Wolf99` taken, `Wolf` has no suggestions, though `Wolf07` is free.
- **Should a saved snapshot record its version of Unicode?** It doesn't, and folding uses the toolchain's tables, now 17.0. With later ones, a saved name that has a newly assigned character could fold another way and seem free, until the snapshot is built again from the names.
- **Is there one set for each stem?** We keep one for each stem and length of ending, and each takes its own smallest form. With just one, a single `Wolf19840212` would keep all of Wolf's short endings out of a bitmap.

## Rules that must always hold
1. I'm never offered a name that's taken or reserved, or that looks like one, and a check never calls such a name free.
2. `Bond7`, `Bond07` and `Bond007` are three names. Taking one leaves the others free.
3. I'm never offered a name that's over the length limit.
4. I'm never offered a name with a barred number in it.
5. I'm offered the closest free endings, with none skipped and none repeated.
6. A saved snapshot gives the same answers once it's loaded, even if an earlier version saved it, and a damaged one is refused.
7. A name with a direction control in it is never called free, and never offered.

## Other rules
- The length limit counts Unicode code points as they were typed, before folding.
- A name is blank if nothing is left of it after folding. It has no suggestions.
- A letter can stand for a digit in a barred number, as in `42O`, but letters alone never make one: barring 11 doesn't bar `Bill`.
- A name with a barred number before its ending, such as `x69x`, has no suggestions.
- Suggestions drop the spaces around a name.
- Only ASCII digits at the end of a typed name are varied. Other digits, such as `７` and `७`, stay, and the number goes after them.
- Only the last 18 digits of an ending are varied.
- If the typed ending is too long, suggestions start from the closest number that fits, with as much of its padding as fits.
- A mark is on the nearest character before it that is neither a mark nor ignored. One that isn't an accent, such as an Arabic or Thai vowel, counts if that character doesn't fold to ASCII, or if there's none. The order that such marks were typed in doesn't count, where Unicode says that it looks the same.
