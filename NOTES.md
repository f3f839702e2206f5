# Notes

## Rules that must always hold
1. I'm never offered a name that's taken or reserved, or that looks like one, and a check never calls such a name free. No disguise frees a taken, reserved or barred name, whether it adds invisible characters, puts marks on the digits or the letters A to Z, or swaps those for their lookalikes. The exception is a barred number whose digits are all swapped for letters, so `Foxll` is free when 11 is barred.
2. `Bond7`, `Bond07` and `Bond007` are three names. Taking one leaves the others free.
3. I'm never offered a name that's over the length limit, or that has a barred number in it.
4. A name with a control character or a direction control in it is never called free, and never offered.
5. I'm offered the closest free endings, with none skipped and none repeated.
6. A list with shortening always begins with the list that I'd get without it, and never leaves me part of an emoji.
7. A saved snapshot gives the same answers once it's loaded, and a damaged one is refused. One that an earlier version saved follows all of today's rules, as if it had been built from the same names.
8. After any changes, the answers, with or without shortening, and the saved bytes are those of a snapshot built afresh from the names that are then taken and reserved.
9. No two sign-ups or renames get the same name, or lookalikes, unless it was released in between.
10. An update is applied whole, or else it's refused and changes nothing.

## Other rules
These are the ones that neither SPEC.md nor README.md gives.

### Checks
- Reserving a name reserves that name alone. So `Admin1` can be suggested unless it's reserved too.
- Greek Η, Ν and Υ count as H, N and Y, but η, ν and υ count as n, v and u.
- A mark is on the nearest character before it that is neither a mark nor ignored. A character that stands for several is taken apart first, so a mark on `½` is on its `2`.
- A mark that isn't an accent, such as an Arabic or Thai vowel, makes a new name if it's on a character that doesn't fold to ASCII, such as `þ`, `ŋ` or `ə`, or on none. So `Þor` with a Thai vowel on its `Þ` is free when `Þor` is taken, and U+0E31 and then `Admin` is free when `Admin` is reserved. The order that such marks were typed in doesn't count, where Unicode says that it looks the same.

### Suggestions
- Only ASCII digits at the end of a typed name are varied. Other digits, such as `７` and `७`, stay, and the number goes after them.
- Only the last 18 digits of an ending are varied. Any before those belong to the stem, and shortening may drop them.
- In shortening, a space or an invisible character counts as a character, unless it's between another and its mark. So `Wolf 42` is shortened to `Wolf42` first.
- Digits that shortening leaves at the end of a stem stay, and the number goes after them. So `R2D5` leads to `R25` and `R26`.

### Changes and updates
- Only a sign-up or a rename's new name has to follow the rules. So a name that's too long, blank or misleading can be added, released or unreserved.
- An update only fits a copy whose barred numbers are listed in the same order. One whose changes cancel out can be applied twice.
- An update is called damaged before it's asked whether it fits, and so are any bytes that aren't an update.
