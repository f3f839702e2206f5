# Notes

## Open questions
- **What does it mean to use a barred number?** We take the safer reading: its digits appear in a row anywhere in the name. So barring 88 also rules out `Wolf1988`. The other reading is that only the ending 88 itself is barred.
- **Does reserving `Admin` reserve `Admin1`?** We say no, since the spec speaks of matching a reserved name. So `Admin1` can be suggested unless it's reserved too.
- **Which letters are lookalikes?** The spec has no list. Ours is in README.md. It leaves out leetspeak, such as 3 for e and 5 for s.
- **Is there one set for each stem?** We keep one for each stem and length of ending, and each takes its own smallest form. With just one, a single `Wolf19840212` would keep all of Wolf's short endings out of a bitmap.

## Rules that must always hold
1. I'm never offered a name that's taken or reserved, or that looks like one, and a check never calls such a name free.
2. `Bond7`, `Bond07` and `Bond007` are three names. Taking one leaves the others free.
3. I'm never offered a name that's over the length limit.
4. I'm never offered a name with a barred number in it.
5. I'm offered the closest free endings, with none skipped and none repeated.
6. A saved snapshot gives the same answers once it's loaded, and a damaged one is refused.
