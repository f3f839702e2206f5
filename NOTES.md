# Notes

## Open questions
- Opening may take up to twice as long as it did before fingerprints used SHA-256. With four cores it takes about 1.4 times as long, but held to one core about three times: 0.8 s for ten million names. Is that limit meant for one core too?

## Rules that must always hold
1. I'm never offered a name that's taken or reserved, or that looks like one, and a check never calls such a name free.
2. `Bond7`, `Bond07` and `Bond007` are three names. Taking one leaves the others free.
3. I'm never offered a name that's over the length limit.
4. I'm never offered a name with a barred number in it.
5. I'm offered the closest free endings, with none skipped and none repeated.
6. A saved snapshot gives the same answers once it's loaded, and a damaged one is refused. One that an earlier version saved follows all of today's rules, as if it had been built from the same names.
7. A name with a control character or a direction control in it is never called free, and never offered.
8. Putting marks on the Latin letters or the digits of a name, or swapping them for their lookalikes, never makes a taken, reserved or barred name free. The exception is a barred number whose digits are all swapped for letters, so `Foxll` is free when 11 is barred.
9. After any changes, the answers and the saved bytes are those of a snapshot built afresh from the names that are then taken and reserved.
10. No two sign-ups or renames get the same name, or lookalikes, unless it was released in between.
11. An update is applied whole, or else it's refused and changes nothing.
12. A list with shortening always begins with the list that I'd get without it.
13. With shortening too, an open snapshot gives me the same list as one built afresh from its names.
14. Putting invisible characters into a taken, reserved or barred name never makes it free.
15. Shortening never leaves me part of an emoji.

## Other rules
- The length limit counts Unicode code points as they were typed, before folding.
- A name is blank if nothing is left of it after folding. It has no suggestions.
- A barred number's digits are barred anywhere in a name, so barring 88 also rules out `Wolf1988` and `88Wolf`.
- A letter can stand for a digit in a barred number, as in `42O`, but letters alone never make one: barring 11 doesn't bar `Bill`.
- A name with a barred number before its ending, such as `x69x`, has no suggestions.
- Reserving a name reserves that name alone. So `Admin1` can be suggested unless it's reserved too.
- Case counts for Greek Η, Ν and Υ. They count as H, N and Y, but η, ν and υ count as n, v and u.
- Letters and digits in parentheses aren't a style, so `⒜⒟⒨⒤⒩` is free when `Admin` is reserved.
- A short list isn't filled with another padding, or with 0. So with a limit of 6 and `Wolf` to `Wolf99` taken, `Wolf` has no suggestions without shortening, though `Wolf07` is free.
- Only ASCII digits at the end of a typed name are varied. Other digits, such as `７` and `७`, stay, and the number goes after them.
- Only the last 18 digits of an ending are varied. Any before those belong to the stem, and shortening may drop them.
- If the typed ending is too long, suggestions start from the closest number that fits, with as much of its padding as fits.
- With shortening, a short list goes on with each shorter stem's free endings in turn, in the usual order. A shorter stem is never blank or without a number, and has to leave room for the whole typed ending.
- Each step of shortening drops the stem's last character, the marks on it, and any spaces that this leaves at the end. A space or an invisible character counts as a character, unless it's between another and its mark. So `Wolf 42` is shortened to `Wolf42` first. A step that ends inside a grapheme cluster is passed over, in any script, so a conjunct such as `क्ष` goes whole too.
- Shortening doesn't offer a name that's in the list already, or a lookalike of one.
- Digits that shortening leaves at the end of a stem stay, and the number goes after them. So `R2D5` leads to `R25` and `R26`.
- Shortening doesn't help a name that's blank or misleading, or whose typed stem has a barred number, even in the part that would be dropped.
- A mark is on the nearest character before it that is neither a mark nor ignored. One that isn't an accent, such as an Arabic or Thai vowel, counts if that character doesn't fold to ASCII, or if there's none. The order that such marks were typed in doesn't count, where Unicode says that it looks the same.
- So a mark on a Latin letter that doesn't fold to ASCII, such as `þ`, `ŋ` or `ə`, can make a new name, and rule 8 is about A to Z and what folds to them. `Þor` with a Thai vowel on its `Þ` is free when `Þor` is taken.
- Such a mark also counts at the very start of a name, so U+0E31 and then `Admin` is free.
- A character that stands for several is taken apart first, so a mark on `½` is on its `2`.
- There's one set for each stem and length of ending, and each takes its own smallest form. So a single `Wolf19840212` doesn't keep Wolf's short endings out of a bitmap.
- A snapshot doesn't record its version of Unicode.
- Every change goes by lookalikes, and only a sign-up or a rename's new name has to follow the rules. So a name that's too long, blank or misleading can be added, released or unreserved.
- A name's holders aren't counted, so one release frees it, however many accounts have it or a lookalike.
- Adding a reserved name as taken leaves it reserved, and so does releasing it or renaming from it.
- A rename to a lookalike of the old name is free if that name was taken, and not reserved.
- An update fits just the copies that would save the same bytes as its source would have before its changes. So the barred numbers have to be listed in the same order, and an update whose changes cancel out can be applied twice.
- An old update fits again if the names are back as they were, so callers have to apply each once, in order.
- An update is called damaged before it's asked whether it fits, and so are any bytes that aren't an update.
- The changes that a copy applies are in the next update that it writes. Saving doesn't affect that update.
- Two names have the same key exactly when they count as the same, whatever the rules say of them.
