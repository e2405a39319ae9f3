# The Wording in Force

A UDP server that tells an inspector the building code text that governs a permit. It starts from the edition in force on the permit's date, applies the city's amendments up to that date, follows renumbered sections, and returns the wording with its history.

    stet build
    tmp/main --listen 127.0.0.1:7400 --edition example/edition.json --amendments example/amendments.json

Then, in bash:

    cite() (
      exec 3<>/dev/udp/127.0.0.1/7400
      printf '%-400s' "CITE $*" >&3
      timeout 2 dd bs=1200 count=1 status=none <&3
    )
    cite 305.4 2021-05-03
    cite 504.7 2021-05-03
    cite 504.7 2021-05-03 2 ec41cb212c1f7888

The first of those prints:

    WORDING 305.4 2021-05-03
    status: in-force
    section: 305.6
    number-reused: no
    unapplied: 1
    digest: 9a79d7e51a0fa063
    part: 1/1
    clause-continues: no
    exceptions-follow: no

    Freezing.
    Water pipe shall be buried at least 18 inches below grade.

    Edition: Sample Plumbing Code 2018, in force from 2018-01-01
    2019-07-01 Ordinance 19-14: in 305.4, replace "12 inches" with "18 inches"
    2020-03-01 Ordinance 20-2: renumber 305.4 as 305.6
    2021-02-01 Ordinance 21-3: NOT APPLIED, as its target wording was missing: in 305.6, replace "12 inches" with "24 inches"

## Getting a long answer with one request
End a request with `ALL`, and the server sends the answer's parts one after another, in order from the first. Each is a datagram of its own, and is just what you'd get by asking for that part alone. With the server above, this prints both parts of 504.7:

    cite_all() (
      exec 3<>/dev/udp/127.0.0.1/7400
      printf '%-1200s' "CITE $* ALL" | dd obs=1200 status=none >&3
      timeout 2 cat <&3
    )
    cite_all 504.7 2021-05-03

**Pad it to the full 1,200 bytes, and check `part` for any that didn't come.** So that a forged request can't flood someone else, the server stops before the first part that would take the total, with headers, over three times the request's size. A request of 1,200 bytes always has room for three parts, and one of 400 for one. The two parts of 504.7 come to 1,314 bytes, so they need a request of at least 438.

Nothing is sent a second time. Ask for each part that was lost or held back by its number and the digest, which needn't wait for one another. Asking for `ALL` again starts from the first part.

## Adopting an edition
Keep the old edition's file and the amendments, and add an `--edition` for the new one. Give each section that the publisher renumbered a `formerly`, as 305.5 has in example/edition-2024.json. Then restart:

    tmp/main --listen 127.0.0.1:7400 --edition example/edition.json --edition example/edition-2024.json --amendments example/amendments.json

The permit above gets the same reply as before, and `cite 305.4 2024-05-03` prints:

    WORDING 305.4 2024-05-03
    status: in-force
    section: 305.5
    number-reused: no
    unapplied: 0
    digest: c9a8a54374d6dca9
    part: 1/1
    clause-continues: no
    exceptions-follow: no

    Freezing.
    Water and sewer pipe shall be buried at least 12 inches below grade.

    Edition: Sample Plumbing Code 2024, in force from 2024-01-01
    2019-07-01 Ordinance 19-14: LAPSED: in 305.4, replace "12 inches" with "18 inches"
    2020-03-01 Ordinance 20-2: LAPSED: renumber 305.4 as 305.6
    2023-01-01 Ordinance 23-9: LAPSED: in 305.6, insert 1 clause at the end
    2024-01-01 Edition Sample Plumbing Code 2024: renumber 305.6 as 305.5

The editions may be given in any order. The latest to have taken effect by the permit's date governs, and the history's first line names it. Before the earliest, the answer is `before-edition`, and names that one.

**A new edition replaces the whole code, so every earlier amendment lapses,** including additions, repeals and renumberings. An amendment belongs to the edition that governs its effective date, so one dated on an edition's first day applies to the new wording. To keep the 18 inches, the city enacts them again, and this goes in the same file of amendments:

    {
      "ordinance": "23-40", "effective": "2024-01-01", "section": "305.5",
      "change": {"action": "replace", "target": "12 inches", "wording": "18 inches"}
    }

`formerly` is the section's number as printed in the edition before, whatever the city did with that number. It's ignored in the earliest edition.
- A section with `formerly` continues the section that it names.
- One without continues the section printed under its own number in the edition before. If there was none, or another's `formerly` names that one, it's a new section.
- A continued section takes the new edition's number and wording, even if the city had repealed it. Every other section that was in force is deleted, including any that the city added.
- All this happens at once, so numbers may swap or shift along.

The history runs through every edition up to the permit's date. An earlier edition's amendment is marked LAPSED if it was applied. If it failed, it's left out, though it's still logged at the start. An edition gets a line where it renumbers or deletes a section that was in force the day before.

## The protocol
A request is one datagram, `CITE NUMBER YYYY-MM-DD`. For a later part, add the part's number and the answer's digest. For as many parts as may be sent at once, add just `ALL`, in capitals. Pad it with spaces to between 400 and 1,200 bytes, which keeps a forged request from drawing a much larger reply. The server keeps no sessions, so if no reply comes, ask again. Anyone who can reach it may ask, and replies aren't signed.

A reply is one datagram, or with `ALL` one for each part that's sent. Each is UTF-8: a line that repeats the number and the date, a header, a blank line, and up to 800 bytes of the answer. The parts join, with nothing between them, into the answer, which is the wording with a clause on each line, a blank line, and the history.

| Header | Meaning |
|-|-|
| `status` | `in-force`, `deleted`, `no-such-section` or `before-edition`. Only the first has wording. |
| `section` | The section's number on that date. A number finds the section that had it then, or else the last one to have had it. |
| `number-reused` | `yes` if a different section had the number earlier. The history says what became of it. |
| `unapplied` | How many amendments in the history couldn't be applied. |
| `digest` | The first 16 hex digits of the whole answer's SHA-256. |
| `part` | Which part this is, and how many there are. |
| `clause-continues` | `yes` if this part ends inside a clause, which happens only to a clause that's too long for a part of its own. |
| `exceptions-follow` | `no` if none of the section's wording is still to come, even if history is. Otherwise it's `yes` if the section has an exception that the server recognizes, and `maybe` if not. |

**An inspector must read on after `maybe`, as well as after `yes`.** `yes` goes by three words only: "except", "exempt" and "unless", anywhere in the section's amended wording. An exception such as "This section shall not apply to sheds" has none of them, so it draws only `maybe`.

| Error | Meaning |
|-|-|
| `ERROR pad 400` | The request was too short. |
| `ERROR bad-request` | It couldn't be read, as when `ALL` isn't the only word after the date. |
| `ERROR no-such-part NUMBER DATE` | The answer has no such part. |
| `ERROR changed NUMBER DATE` | The answer no longer has that digest, so start again from its first part. |

An error is always one datagram. A datagram that's too long, or doesn't begin with `CITE `, gets no reply.

## The files
They're JSON, as in example/, and are read when the server starts. If one is invalid, it says why and exits with 2. A section's number is up to 32 ASCII characters with no spaces, and a clause is one line.

All the amendments go in one file, whichever edition they belong to. Only `--edition` may be repeated: if `--amendments` or `--listen` is given more than once, the server names that option and exits with 2.

Amendments apply in order of their effective dates, and on one day in the file's order. Each has one of these changes:

| `action` | Other fields | What it does |
|-|-|-|
| `insert_before`, `insert_after` | `target`, `wording` | Puts the wording beside the target |
| `insert_clauses` | `clauses`, and optionally `after` | Adds clauses after the one with the wording `after`, or at the end |
| `delete` | `target` | Removes the target |
| `replace` | `target`, `wording` | Puts the wording in the target's place |
| `add_section`, `replace_section` | `clauses` | Adds a section, or rewrites all of one |
| `delete_section` | | Repeals the section |
| `renumber` | `to` | Gives the section a number that isn't in use |

A target has to appear exactly once in its section, within one clause, and as whole words, so "6 inches" isn't found in "16 inches". No spaces are added or removed for you: insert `" or copper"`, with its space. An amendment that can't be applied changes nothing. It's logged at the start, and marked NOT APPLIED in the history until the next edition.

A failed amendment is shown under each number that it mentions, and with the section that it was taken to mean. It's also shown, and counted, with each section that one of those numbers finds on the permit's date, whichever of that section's numbers is asked for. So if an ordinance amends 7 and only then renumbers 1 as 7, asking for 1 shows the failure too.

A target can't be a piece of a range, a ratio or a hyphenated word, so quote all of `6"–12"`, `2½:12` or `1/2-in.-thick`. Take the punctuation and signs that stand between two letters or numerals, with no space of any kind among them. A numeral may be typed or typeset.
- They join the two if they include a hyphen or an en dash. A typeset or no-break hyphen, a figure dash and a minus sign count too.
- They also join two numerals if they include a colon.
- A target can't begin or end among or beside marks that join. Such a piece is no match, so it doesn't count as a second appearance either.
- For this rule, an em dash or `--` counts as a space.

An amendment is a repeat if one earlier in the file has the same ordinance, effective date, section and change, whether or not that one was applied. A repeat is never applied. It's reported like any other that fails, and its reason, "it repeats an earlier amendment", comes before every other. **A repeat must match exactly, even in its spaces.** If the second copy's ordinance is `"19-1 "` and the first's is `"19-1"`, it's a new amendment, and the change can be made twice with no warning.

**Don't set `STET_UNKNOWN_KEYS=warn`,** though the refusal of an unknown key suggests it. Mend the file instead. With that setting the key is only logged, so a mistyped amendment can do something else: a `delete_section` with a `target` repeals the whole section, where `delete` would have removed a few words.

## Limits
- **`ALL` draws at most 3,600 bytes,** so an answer of more than three parts may still take further requests. Nothing lifts the limit of three times the request's size.
- **A section that's split is followed to only one of its pieces, and of sections that are merged only one is followed.** The other pieces are new sections, and the other merged ones are `deleted`.
- **Each action concerns one section, and not its subsections.** To renumber or repeal 604.4 and 604.4.1, enter an amendment for each. If the second is left out, 604.4.1 stays as it was, with no warning.
- **`6 – 12`, `±5` and `480Y/277` aren't joined,** so an amendment to `12`, `5` or `277` changes them, with no warning. Nor is a target kept from stopping at marks elsewhere in a joined word: `U` matches in `U.S.-listed`, and `6"–12` in `6"–12"`.
- **"210.8" matches in "210.8(A)",** though not in "210.8.1". So replacing it amends that cross-reference, and it's ambiguous in a section that has both "210.8" and "210.8(A)".
- **A plain space between whole numbers parts them,** as it must in "NFPA 70 210.8". So an amendment to "500 mm" changes "1 500 mm", and one to 6" changes 5' 6".

## What's proved
The proofs start from the files and one request, as they were read. They don't rule out a panic or running out of memory. What they leave to tests is listed after the rules, which are numbered as in NOTES.md.

1. **Earlier dates.** Adding, changing or removing amendments that take effect after a permit's date, anywhere in the file, doesn't change one byte of a reply for that date, so long as the server accepts the file.
2. **The wording.** The wording for a date is built from just the editions and amendments that had taken effect, in order of date. On one day the edition comes first, and then the amendments in the file's order.
   - The history's first line names the latest edition to have taken effect. If none has, it names the earliest, and the status is `before-edition`. No other answer has that status.
   - Once an edition is adopted, each of its numbers finds that section as printed, and nothing else is in force. Each section continues the one that the rules for `formerly` say, or else is new.
   - So a section that's given as in force is just as the governing edition prints it, unless one of that edition's own amendments was applied to it.
   - An amendment is applied unless it's a repeat, its section doesn't exist or is deleted, the number that it gives is in use, or its target doesn't match exactly once. Each kind does what the table above says, and changes no other wording and no other section.
   - A section that's in force is found by its own number, and by an old one until that's given to another section.
   - The answer begins with exactly that wording. The header has the section's number, and says whether it's in force or deleted.
   - A match is the target's exact text, and never begins or ends between two ASCII letters or digits.
   - A target always matches where it has a space, or the clause's start or end, on each side. One of `.,;:` may follow it. A space after a digit counts only if an ASCII letter comes next, since it could be inside a number such as 1 1/2.
   - It isn't proved that a target matches only whole words and numbers. Signs, decimals, fractions and accents are only tested, and so are ranges, ratios and hyphenated words (rule 11).
   - Files that could be read are refused just when two editions take effect on one day, an edition repeats a number, any but the earliest has a `formerly` that's repeated or isn't printed in the edition before, or an amendment is older than the earliest edition.
3. **Failed amendments.** One that can't be applied changes no section, and is logged at the start.
   - From its date until the next edition, it's in every answer for a number that it mentions. The history gives its date and ordinance as NOT APPLIED, with the right reason, and `unapplied` counts it.
   - It's also shown with each section that one of those numbers finds on the permit's date, whichever number is asked for, and with the section that its own number found when its turn came. That last isn't claimed of an `add_section`, unless it's a repeat.
4. **Parts.** They join into exactly the answer, each is sent whole, and each says how many there are. A part ends inside a clause only if the clause, with its line break, wouldn't fit in one. It says `clause-continues: yes` just when it ends in the middle of a line, whether of the wording or the history.
5. **Exceptions.** A part says `exceptions-follow: no` just when none of the section's wording is still to come. Any other part says `yes` if the section has a clause with "except", "exempt" or "unless", and `maybe` if it hasn't.
6. **Floods.** Handling a request sends datagrams only to its sender, and nothing else sends any. None is over 1,200 bytes, and together they're never over three times the size of the request. Only a valid request for `ALL` draws more than one.
7. **Repeats.** Entering an amendment again, anywhere later in the file, doesn't change which section a number finds on any date, or that section's wording or number.
8. **Later editions.** Adding an edition that isn't the earliest doesn't change one byte of a reply for a date before it took effect, so long as the server accepts the files. Nor does the order in which the editions are given change any reply.
9. **`ALL`.** It gets the parts in order from the first, once each, and each is byte for byte the one that's sent for its number and the digest. The first is always sent, and the rest stop only at the answer's end, or where the next would break the limit on floods.

Rules 10 and 11 are only tested. Of rule 12, it's proved that two numbers that find the same section on a date get the same failed amendments, in the same order, and the same `unapplied`. That their lines are worded alike is only tested.

These are only tested too:
- reading the files and the requests, including the word `ALL`
- reading the command line
- that the server answers from the files that it read, that it handles each request just once, as the limit on floods needs, and that a reply does go out
- the digest and `ERROR changed`, which keep the parts of two different answers from being joined after a restart
- that a part has room for 800 bytes
- that a failed amendment is shown under the other numbers of a section that was in its way
- the words of each reason and instruction, the history's lines for editions and for amendments that were applied or have lapsed, its order, and that it has nothing unrelated
- `number-reused` and what the history says of a number's earlier sections
- the status `no-such-section`, the other errors, and the words of a refusal to start

One test generates editions and amendments of every kind, and compares the wording, the history and the header's first four fields with a plain model's. Another generates the marks between two letters or numerals, and tries a target at each place among them. That an edited clause is still one line is checked at run time.

A test runs the built server with 20,000 sections and 40,000 amendments. At that size it starts in about 3 seconds, takes about 120 MB, and answers in under a millisecond. The time to start grows with the square of the size. The test also runs it with 20,000 failed amendments, and with four editions of 5,000 sections and 8,000 amendments, which start in a tenth of a second.
