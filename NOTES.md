# Notes

## Open questions
None.

## Rules that must always hold
1. An amendment never affects a date before it took effect.
2. I get the wording of the edition that governs my permit's date, with each of its own amendments in force on that date applied once and in order, even if the section has been renumbered. Nothing superseded or lapsed is ever given as in force.
3. An amendment whose target wording is missing changes nothing, and I'm told about it for as long as its edition governs.
4. The parts of a long answer join into exactly the full text, and no clause that fits in a part is cut.
5. A partial reply always says when exceptions follow. A part never says that none follow while any of the section's wording is still to come.
6. Nobody can use the server to flood someone else: a reply, counting all of its datagrams, is never more than three times the size of its request.
7. Entering an amendment again, later in the file, never changes any section's wording or number, on any date.
8. Adding a later edition never changes one byte of a reply for a date before it took effect.
9. Each part that I get with `ALL` is byte for byte the one that I'd get by asking for it alone.
10. The server never starts while ignoring a file that I gave it.
11. An amendment never changes just a piece of a range, a ratio or a hyphenated word, as README.md's rule for marks that join has them.
12. Two numbers that find the same section on a date get the same NOT APPLIED lines, and the same `unapplied`.

## Other rules
- Today's number doesn't find a section for a permit from before the renumbering. If another section had that number on the permit's date, the inspector gets that one, with no warning.
- Amendments apply one at a time, so an ordinance can apply in part. To move 1 to 2 and 2 to 3, list the second first. In the other order, moving 1 is reported as NOT APPLIED.
- Each of today's actions concerns one section, and not its subsections.
- An amendment may name a section by an old number. It's applied to the section that an inspector would get for that number on that day, and the history gives both numbers.
- A renumbering that fails is reported under both of its numbers, and with any section that was in its way. A repeat isn't tried, so no section is in its way.
- A repeat is reported with the section that its number finds when its turn comes, which may not be the one that the first changed. It stays with that section even if the number is later given to another. The same change under a section's old and new numbers isn't a repeat.
- A deleted section's number is free to use again. A section that's added under it is a new one.
- A clause that an amendment leaves blank is dropped. A section that loses all its clauses that way is still in force, with no wording.
- Section numbers and targets are compared exactly, including their case.
- A target can't be part of a decimal, a fraction or a number in thousands, whether that's typed (1 1/2) or typeset (1 ½). A number such as .5 begins at its point, and -40 at its sign.
- "210.8" matches in "210.8(A)", and a plain space between whole numbers parts them.
- A soft hyphen doesn't divide a word or a run of marks, or hide an exception, but a target has to quote it. Other invisible characters part words.
- For marks that join, a typeset Roman numeral (Ⅳ) is a numeral, and a typed one (IV) is letters. Only `:` is a colon, and only two typed hyphens are `--`.
- The server refuses to start if two editions take effect on one day, an edition uses a number twice, or an amendment takes effect before the earliest edition does.
- It also refuses if a `formerly` isn't a number printed in the edition before, or two sections of an edition have the same one. In the earliest edition, `formerly` may be any text, and may repeat.
- An edition never continues a section that the city added. If it prints one under the same number, the city's is deleted, and the number is reused.
- Nor does it continue a section that the edition before it had dropped.
- A section that the city had repealed gets no line in the history when an edition brings it back, even under another number. Its repeal is marked LAPSED, and so is the repeal of one that stays deleted.
- A clause that's too long for a part is cut after a sentence or a semicolon if it can be, or else after a word, or else between characters.
- A clause's line break is part of the wording. So a part that stops just short of the last one says `clause-continues: yes`, and not `exceptions-follow: no`.
- `ALL` gets the answer's parts in order from the first, and stops before the first one that would break rule 6, even if a later one would fit.
- `ALL` in a digest's place, as in `CITE 504.7 2021-05-03 2 ALL`, is `ERROR bad-request`, and not `ERROR changed`. A section may still be numbered ALL.
