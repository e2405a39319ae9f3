# Notes

## Rules that must always hold
1. Neither an amendment nor a later edition ever changes one byte of a reply for a date before it took effect.
2. I get the wording of the edition that governs my permit's date, with each of its own amendments in force on that date applied once and in order, even if the section has been renumbered. Nothing superseded or lapsed is ever given as in force, and entering an amendment again, later in the file, never changes any section's wording or number on any date.
3. An amendment whose target wording is missing changes nothing, and I'm told about it for as long as its edition governs. Two numbers that find the same section on a date get the same NOT APPLIED lines, and the same `unapplied`.
4. The parts of a long answer join into exactly the full text, and no clause that fits in a part is cut. Each part is byte for byte the same, whether I get it with `ALL` or ask for it alone.
5. A partial reply always says when exceptions follow. A part never says that none follow while any of the section's wording is still to come.
6. Nobody can use the server to flood someone else: a reply, counting all of its datagrams, is never more than three times the size of its request.
7. The server never starts while ignoring a file that I gave it.
8. An amendment never changes just a piece of a range, a ratio or a hyphenated word, as README.md's rule for marks that join has them.

## Other rules
Sections and their numbers:
- Today's number doesn't find a section for a permit from before the renumbering. If another section had that number on the permit's date, the inspector gets that one, with no warning.
- A deleted section's number is free to use again. A section that's added under it is a new one.
- Section numbers and targets are compared exactly, including their case.

Amendments:
- Amendments apply one at a time, so an ordinance can apply in part. To move 1 to 2 and 2 to 3, list the second first. In the other order, moving 1 is reported as NOT APPLIED.
- An amendment may name a section by an old number. It's applied to the section that an inspector would get for that number on that day, and the history gives both numbers. The same change under a section's old and new numbers isn't a repeat.
- A renumbering that fails is also reported with any section that was in its way. A repeat isn't tried, so no section is in its way.
- A repeat is reported with the section that its number finds when its turn comes, which may not be the one that the first changed. It stays with that section even if the number is later given to another.
- A clause that an amendment leaves blank is dropped. A section that loses all its clauses that way is still in force, with no wording.

Targets:
- A target can't be part of a decimal, a fraction or a number in thousands, whether that's typed (1 1/2) or typeset (1 ½). A number such as .5 begins at its point, and -40 at its sign.
- A soft hyphen doesn't divide a word or a run of marks, or hide an exception, but a target has to quote it. Other invisible characters part words.
- A soft hyphen or a combining accent that touches a hyphen stands in for a letter. So "one" isn't found in "one- and two-family" if a soft hyphen follows "one-".
- For marks that join, a typeset Roman numeral (Ⅳ) is a numeral, and a typed one (IV) is letters. Only `:` is a colon, and only two typed hyphens are `--`.

Parts:
- A clause that's too long for a part is cut after a sentence or a semicolon if it can be, or else after a word, or else between characters.
- A clause's line break is part of the wording. So a part that stops just short of the last one says `clause-continues: yes`, and not `exceptions-follow: no`.
