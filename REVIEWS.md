# Reviews

## 2027-01-09, of commit 91abc5d
I found two bugs, and saw both in the built server. The program is unchanged.

### What I tried
- 87,500 answers from 2,500 random sets of editions and amendments, against a model that I wrote from README.md and NOTES.md. They differed only by bug 2.
- 395 sections with clauses near the size of a part, or with characters of several bytes, or that look like a header. I fetched each part by part, and with `ALL` at three sizes of request.
- About 40 targets at the edges of words and numbers, which found bug 1.
- Files that were cut short, doubled or swapped, or had misspelled, extra or repeated keys. Each was refused.
- Odd requests, 40 callers at once, a burst of 20,000 junk or abandoned requests, and a restart between two parts, with the same files and with others.
- A 1 MB clause, 12 editions of 10,000 sections, and 40,000 amendments of which half fail. Each started within 2 seconds, and all 20,000 failures were logged.

### Bugs
In both, the edition is in force from 2018-01-01, the amendments are of Ordinance 19-1, effective 2019-01-01, and the request is for 2020-01-01.

**1. A target matches the start of a range that has a unit's sign, so the wrong wording is given with no warning.**
- Input: section 1 is `Space straps 6"–12" apart.` An amendment replaces `6"` with `18"`.
- Right answer: the wording is unchanged, and the amendment is logged and shown as NOT APPLIED, as its target wording was missing. NOTES.md says that a target can't be part of a range, and rule 3 that a missing one is reported. That's what happens to `6` in `6–12"`, and to `12"` in this clause.
- What it did: `Space straps 18"–12" apart.`, with `in-force`, `unapplied: 0` and nothing logged.
- The same goes for `6"` in `6"-12"`, `45°` in `45°–90°`, `1%` in `1%–2%`, `6 in.` in `6 in.–12 in.`, and either end of `$50–$100`.
- It also blocks a good amendment. With the clauses `Bends shall be 45°–90°.` and `Offsets shall be 45°.`, replacing `45°` with `60°` should change the second. It's NOT APPLIED, as its target "appeared more than once".

**2. A repeated `add_section` isn't reported under the section's new number.** This one is minor, since the wording is right.
- Input: the file adds section 5, renumbers 5 as 6, and then has the same addition again. Ask for 6.
- Right answer: `unapplied: 1`, and the repeat's NOT APPLIED line. NOTES.md says that a repeat is reported with the section that its number finds when its turn comes, and 5 then finds section 6.
- What it did: `unapplied: 0`, and no such line. Asking for 5 gives the same section, with `unapplied: 1` and the line. The repeat is logged.

### For the owner to decide
I saw each of these. None is clearly against the rules, but each could hurt a user.

These are new:
- **Should a second `--amendments` be refused?** Today the last one wins, with no warning, though `--edition` may be repeated. A clerk might well give each edition its own file. With both example editions, example/amendments.json and then a file of `[]`, 305.4 for 2021-05-03 is "12 inches", `in-force`, with no amendment in its history. The law was 18 inches.
- **Is a length in feet and inches one number?** Replacing `6'` with `7'` turns `6'-8"` into `7'-8"`, with no warning. README.md gives that limit only for a plain space. Likewise `5 psi` matches in `±5 psi`, and `12 inches` in `6 – 12 inches`.
- **Should two numbers side by side block an amendment?** `3/4-inch pipe` is reported as missing from `Schedule 40 3/4-inch pipe`, as if that were 40¾.

README.md or NOTES.md already gives these:
- **Today's number, with an older permit, can give another section.** After 2 is repealed and 1 is renumbered as 2, asking for 2 for an earlier date gives the old 2, with no warning.
- **An amendment to a vacant number changes the section that left it.** After 1 is renumbered as 7, "delete section 1" repeals 7. The history says so, but nothing is logged.
- **A subsection outlives its section.** After 2 is repealed, 2.1 is `in-force`, with no mention of it.
- **An ordinance can apply in part.** Moving 1 to 2 and then 2 to 4 makes only the second move, and reports the first.
- **A section that an edition merges into another is `deleted`,** with nothing to say where its rule went.
- **A target can match in a longer reference or number.** `210.8` changes `210.8(A)`, and `500 mm` changes `1 500 mm`.
- **`ALL` can stop before an exception.** Of five parts, with "This section shall not apply to sheds." in the last, it sent three, each with `exceptions-follow: maybe`. NOTES.md has the open question.
