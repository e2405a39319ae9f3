# Reviews
These are as they were written. The four bugs have since been fixed, and the owner has decided every question. A second `--amendments` is refused, `6'-8"` is joined, and a failed amendment follows a number that's given out later. The rest keep the answers that the reviews saw.

## 2027-01-09, of commit 91abc5d
I found two bugs, and saw both in the built server. The program is unchanged.

### What I tried
- 87,500 answers from 2,500 random sets of editions and amendments, against a model that I wrote from README.md and NOTES.md. They differed only by bug 2.
- 395 sections with clauses near the size of a part, or with characters of several bytes, or that look like a header. I fetched each part by part, and with `ALL` at three sizes of request.
- About 40 targets at the edges of words and numbers, which found bug 1.
- Files that were cut short, doubled or swapped, or had misspelled, extra or repeated keys. Each was refused.
- Odd requests, 40 callers at once, a burst of 20,000 junk or abandoned requests, and a restart between two parts, with the same files and with others.
- A 1 MB clause, 12 editions of 10,000 sections, and 40,000 amendments of which half fail. Each started within 2 seconds, and all 20,000 failures were logged.

### Bugs
In both, the edition is in force from 2018-01-01, the amendments are of Ordinance 19-1, effective 2019-01-01, and the request is for 2020-01-01.

**1. A target matches the start of a range that has a unit's sign, so the wrong wording is given with no warning.**
- Input: section 1 is `Space straps 6"–12" apart.` An amendment replaces `6"` with `18"`.
- Right answer: the wording is unchanged, and the amendment is logged and shown as NOT APPLIED, as its target wording was missing. NOTES.md says that a target can't be part of a range, and rule 3 that a missing one is reported. That's what happens to `6` in `6–12"`, and to `12"` in this clause.
- What it did: `Space straps 18"–12" apart.`, with `in-force`, `unapplied: 0` and nothing logged.
- The same goes for `6"` in `6"-12"`, `45°` in `45°–90°`, `1%` in `1%–2%`, `6 in.` in `6 in.–12 in.`, and either end of `$50–$100`.
- It also blocks a good amendment. With the clauses `Bends shall be 45°–90°.` and `Offsets shall be 45°.`, replacing `45°` with `60°` should change the second. It's NOT APPLIED, as its target "appeared more than once".

**2. A repeated `add_section` isn't reported under the section's new number.** This one is minor, since the wording is right.
- Input: the file adds section 5, renumbers 5 as 6, and then has the same addition again. Ask for 6.
- Right answer: `unapplied: 1`, and the repeat's NOT APPLIED line. NOTES.md says that a repeat is reported with the section that its number finds when its turn comes, and 5 then finds section 6.
- What it did: `unapplied: 0`, and no such line. Asking for 5 gives the same section, with `unapplied: 1` and the line. The repeat is logged.

### For the owner to decide
I saw each of these. None is clearly against the rules, but each could hurt a user.

These are new:
- **Should a second `--amendments` be refused?** Today the last one wins, with no warning, though `--edition` may be repeated. A clerk might well give each edition its own file. With both example editions, example/amendments.json and then a file of `[]`, 305.4 for 2021-05-03 is "12 inches", `in-force`, with no amendment in its history. The law was 18 inches.
- **Is a length in feet and inches one number?** Replacing `6'` with `7'` turns `6'-8"` into `7'-8"`, with no warning. README.md gives that limit only for a plain space. Likewise `5 psi` matches in `±5 psi`, and `12 inches` in `6 – 12 inches`.
- **Should two numbers side by side block an amendment?** `3/4-inch pipe` is reported as missing from `Schedule 40 3/4-inch pipe`, as if that were 40¾.

README.md or NOTES.md already gives these:
- **Today's number, with an older permit, can give another section.** After 2 is repealed and 1 is renumbered as 2, asking for 2 for an earlier date gives the old 2, with no warning.
- **An amendment to a vacant number changes the section that left it.** After 1 is renumbered as 7, "delete section 1" repeals 7. The history says so, but nothing is logged.
- **A subsection outlives its section.** After 2 is repealed, 2.1 is `in-force`, with no mention of it.
- **An ordinance can apply in part.** Moving 1 to 2 and then 2 to 4 makes only the second move, and reports the first.
- **A section that an edition merges into another is `deleted`,** with nothing to say where its rule went.
- **A target can match in a longer reference or number.** `210.8` changes `210.8(A)`, and `500 mm` changes `1 500 mm`.
- **`ALL` can stop before an exception.** Of five parts, with "This section shall not apply to sheds." in the last, it sent three, each with `exceptions-follow: maybe`. NOTES.md has the open question.

## 2027-01-09, a second review, of commit 94645a7
I looked where the review above didn't, and found two more bugs. Both are in how a target matches, and I saw both in the built server. The program is unchanged, so the two above are still open.

### What I tried
- About 75 more targets, in ratios, hyphenated words, voltages and text with invisible characters. I also cut 121 ratios at every character.
- About 30 odd files: a field that belongs to another action, nulls, empty lists, other forms of date, a byte order mark, and other encodings. Each invalid one was refused.
- Files reached through a link or a pipe, one overwritten while the server ran, and one edition given under two names.
- A log that wasn't read for 7 seconds. It lost none of 10,000 failures.
- A second server on the same port, which was refused. Also IPv6, empty and oversized datagrams, extreme dates and part numbers, and a stop while busy.
- A section of 1,500 clauses with 500 amendments, and one renumbered 9,999 times. Their 295 and 622 parts joined to match their digests. Memory didn't grow over 100,000 requests.
- The gaps in README.md and NOTES.md that the review above doesn't list.

### Bugs
The edition, the ordinance and the dates are as in the review above.

**3. A target matches part of a ratio that has a typeset fraction, so the wrong wording is given with no warning.**
- Input: section 1 is `Slope the roof at least 2½:12.` An amendment replaces `12` with `10`.
- Right answer: the wording is unchanged, and the amendment is logged and shown as NOT APPLIED, as its target wording was missing. NOTES.md says that a target can't be part of a ratio, whether that's typed or typeset. That's what happens with `2 1/2:12`.
- What it did: `Slope the roof at least 2½:10.`, with `in-force`, `unapplied: 0` and nothing logged.
- The same goes for `2½` in that clause, `12` in `¼:12` or `¹/₄:12`, and `1` in `1:½` or `1:.5`. Of the 121 ratios, 65 could be cut: just those with a typeset fraction beside the colon, or a point straight after it.
- It also blocks a good amendment. With the clauses `Slope the roof at least ½:12.` and `Lap each seam by ½ inch.`, replacing `½` with `¾` should change the second, as it does when they're typed `1/2`. It's NOT APPLIED, as its target "appeared more than once".

**4. A target matches part of a hyphenated word that has a point or a sign before a hyphen.** This is like bug 1, but these aren't ranges, so mending that may not mend this.
- Input: section 1 is `Use 1/2-in.-thick board.` An amendment replaces `1/2-in.` with `5/8-in.`
- Right answer: NOT APPLIED and logged, as its target wording was missing. NOTES.md says that a target can't be part of a hyphenated word. That's what happens to `1/2-inch` in `1/2-inch-thick`.
- What it did: `Use 5/8-in.-thick board.`, with `in-force`, `unapplied: 0` and nothing logged.
- The same goes for either half of `100%-rated` or `4"-diameter`, and for `listed` in `U.S.-listed`.
- It also blocks a good amendment. With a second clause, `Leave a 1/2-in. gap.`, replacing `1/2-in.` with `1/4-in.` should change that one. It's NOT APPLIED, as its target "appeared more than once".

### For the owner to decide
I saw each of these. None is clearly against the rules, but each could hurt a user.

These are new:
- **Should a failed amendment follow a number that's given out later?** An ordinance amends "7", and then renumbers 1 as 7, in that order in the file. The first fails, as there's no such section yet, and is logged. Asking for 7 shows it. Asking for 1, the number in the printed book, gives the same section, unamended, with `unapplied: 0` and no such line.
- **Is a voltage such as `480Y/277` one number?** Replacing `277 volts` with `240 volts` gives `480Y/240 volts`, with no warning, though `240 volts` isn't found in `120/240 volts`.
- **Should invisible characters part words?** With a zero-width space (U+200B) after its "un", as pasted text may have, "ungrounded" matches `grounded`, and is changed. Likewise `1/2 inch` matches in `1  1/2 inch`, with two spaces.
- **Should a stray space make an amendment a new one?** If the second copy's ordinance is `"19-1 "`, it isn't a repeat. I got "Use steel or copper or copper pipe.", with `unapplied: 0`.
- **Should an empty list be refused?** `replace_section` with `"clauses": []` leaves the section `in-force` with no wording, and an edition with `"sections": []` deletes the whole code. Nothing is logged.
- **Should the check on a file's keys be possible to turn off?** A `delete_section` with a `target` is refused, but the refusal suggests setting `STET_UNKNOWN_KEYS=warn`. With that, the server logs a warning, and repeals the whole section where the clerk meant to delete a few words.

README.md or NOTES.md already gives these:
- **The same change under a section's old and new numbers is applied twice.** That too gave "or copper or copper", with nothing logged.
- **A section that an edition splits can lose its exception.** After 1 is split into 1.1 and an exception in 1.2, asking for 1 gives 1.1, with `exceptions-follow: no` and no mention of 1.2.
- **A repeal that's marked LAPSED can read as if the section were back.** If the next edition drops the section too, it's `deleted`, and the only line about it is "LAPSED: delete section 1". If the edition brings it back as 5, no line explains the new number.
- **A section whose last clause is deleted is still `in-force`,** with no wording.
- **Starting slows with size.** Twelve editions of 20,000 sections, and then 5,000 added sections, took 17 seconds.
