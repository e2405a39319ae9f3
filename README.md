# The Wording in Force

This is a UDP server that tells a plumbing or electrical inspector which text of the building code governs a permit. A permit may be several years old, and the code may have changed since then.

A city's clerk gives the server each published *edition* of the code, and the city's own *amendments* to it. An inspector's handheld then sends a section's number and the permit's date. The server starts from the edition that was in force on that date, applies the amendments up to that date, and follows the section if it was renumbered. It replies with the section's wording and its history.

## Running it
Build the server, and start it with the sample files:

    stet build
    tmp/main --listen 127.0.0.1:7400 --edition example/edition.json --amendments example/amendments.json

It logs one sample amendment that can't be applied, says that it's listening, and runs until you stop it. In another terminal, use bash to ask about section 305.4, for a permit of 3 May 2021:

    cite() (
      exec 3<>/dev/udp/127.0.0.1/7400
      printf '%-400s' "CITE $*" >&3
      timeout 2 dd bs=1200 count=1 status=none <&3
    )
    cite 305.4 2021-05-03

That prints:

    WORDING 305.4 2021-05-03
    status: in-force
    section: 305.6
    number-reused: no
    unapplied: 1
    digest: 9a79d7e51a0fa063
    part: 1/1
    clause-continues: no
    exceptions-follow: no

    Freezing.
    Water pipe shall be buried at least 18 inches below grade.

    Edition: Sample Plumbing Code 2018, in force from 2018-01-01
    2019-07-01 Ordinance 19-14: in 305.4, replace "12 inches" with "18 inches"
    2020-03-01 Ordinance 20-2: renumber 305.4 as 305.6
    2021-02-01 Ordinance 21-3: NOT APPLIED, as its target wording was missing: in 305.6, replace "12 inches" with "24 inches"

By that date the city had changed the depth to 18 inches, and had renumbered the section as 305.6. A third amendment quoted wording that was no longer there, so it changed nothing, and the reply says so.

## Requests and replies
A request is one datagram, `CITE NUMBER YYYY-MM-DD`. Pad it with spaces to between 400 and 1,200 bytes, which keeps a forged request from drawing a much larger reply. The server keeps no sessions, so if no reply comes, ask again. Anyone who can reach it may ask, and replies aren't signed.

The *answer* is the section's wording with a clause on each line, a blank line, and the history. It's sent in *parts* of up to 800 bytes, which join into the answer with nothing between them. Each part is one datagram of UTF-8. It has a line that repeats the number and the date, a header, a blank line, and its share of the answer.

| Header | Meaning |
|-|-|
| `status` | `in-force`, `deleted`, `no-such-section` or `before-edition`. Only the first has wording. |
| `section` | The section's number on that date. A number finds the section that had it then, or else the last one to have had it. |
| `number-reused` | `yes` if a different section had the number earlier. The history says what became of it. |
| `unapplied` | How many amendments in the history couldn't be applied. |
| `digest` | The first 16 hex digits of the whole answer's SHA-256. |
| `part` | Which part this is, and how many there are. |
| `clause-continues` | `yes` if this part ends inside a clause, which happens only to a clause that's too long for a part of its own. |
| `exceptions-follow` | `no` if none of the section's wording is still to come, even if history is. Otherwise it's `yes` if the section has an exception that the server recognizes, and `maybe` if not. |

**An inspector must read on after `maybe`, as well as after `yes`.** `yes` goes by three words only: "except", "exempt" and "unless", anywhere in the section's amended wording. An exception such as "This section shall not apply to sheds" has none of them, so it draws only `maybe`.

### Getting a long answer
A plain request gets the first part. For a later one, add the part's number and the answer's digest. Section 504.7 has two parts:

    cite 504.7 2021-05-03
    cite 504.7 2021-05-03 2 ec41cb212c1f7888

To get several parts with one request, add just `ALL` after the date, in capitals. The server sends the parts one after another, in order from the first. Each is a datagram of its own, and is just what you'd get by asking for that part alone. This prints both parts of 504.7:

    cite_all() (
      exec 3<>/dev/udp/127.0.0.1/7400
      printf '%-1200s' "CITE $* ALL" | dd obs=1200 status=none >&3
      timeout 2 cat <&3
    )
    cite_all 504.7 2021-05-03

**Pad a request for `ALL` to the full 1,200 bytes, and check `part` for any that didn't come.** So that a forged request can't flood someone else, the server stops before the first part that would take the total, with headers, over three times the request's size. A request of 1,200 bytes always has room for three parts, and one of 400 for one. The two parts of 504.7 come to 1,314 bytes, so they need a request of at least 438.

Nothing is sent a second time. If a part was lost or held back, ask for it by its number and the digest. Those requests needn't wait for one another. Asking for `ALL` again starts from the first part.

### Errors
| Error | Meaning |
|-|-|
| `ERROR pad 400` | The request was too short. |
| `ERROR bad-request` | It couldn't be read, as when `ALL` comes after the date with any other word. |
| `ERROR no-such-part NUMBER DATE` | The answer has no such part. |
| `ERROR changed NUMBER DATE` | The answer no longer has that digest, so start again from its first part. |

An error is always one datagram. A datagram that's too long, or doesn't begin with `CITE `, gets no reply.

## The files
The files are JSON, as in example/, and the server reads them once, when it starts.

Each edition has a file of its own, with a `title`, an `effective` date and its `sections`. A section has a `number`, which is up to 32 ASCII characters with no spaces, and a list of `clauses`, each of which is one line.

All the amendments go in one file, whichever edition they belong to. Each has an `ordinance`, an `effective` date, a `section` and a `change`. They apply in order of their effective dates, and on one day in the file's order. A change is one of these:

| `action` | Other fields | What it does |
|-|-|-|
| `insert_before`, `insert_after` | `target`, `wording` | Puts the wording beside the target |
| `insert_clauses` | `clauses`, and optionally `after` | Adds clauses after the one with the wording `after`, or at the end |
| `delete` | `target` | Removes the target |
| `replace` | `target`, `wording` | Puts the wording in the target's place |
| `add_section`, `replace_section` | `clauses` | Adds a section, or rewrites all of one |
| `delete_section` | | Repeals the section |
| `renumber` | `to` | Gives the section a number that isn't in use |

### Quoting a target
A *target* is the wording that an amendment quotes. It has to appear exactly once in its section, within one clause, and as whole words, so "6 inches" isn't found in "16 inches". No spaces are added or removed for you: insert `" or copper"`, with its space.

A target can't be a piece of a range, a ratio or a hyphenated word, so quote all of `6"–12"`, `2½:12` or `1/2-in.-thick`. Take the punctuation and signs that stand between two letters or numerals, with no space of any kind among them. A numeral may be typed or typeset.
- They join the two if they include a hyphen or an en dash. A typeset or no-break hyphen, a figure dash and a minus sign count too.
- They also join two numerals if they include a colon.
- A target can't begin or end among or beside marks that join. Such a piece is no match, so it doesn't count as a second appearance either.
- For this rule, an em dash or `--` counts as a space.

### When an amendment fails
An amendment that can't be applied changes nothing. It's logged at the start, and marked NOT APPLIED in the history until the next edition.

A failed amendment is shown under each number that it mentions, and with the section that it was taken to mean. It's also shown, and counted, with each section that one of those numbers finds on the permit's date, whichever of that section's numbers is asked for. So if an ordinance amends 7 and only then renumbers 1 as 7, asking for 1 shows the failure too.

An amendment is a repeat if one earlier in the file has the same ordinance, effective date, section and change, whether or not that one was applied. A repeat is never applied. It's reported like any other that fails, and its reason, "it repeats an earlier amendment", comes before every other. **A repeat must match exactly, even in its spaces.** If the second copy's ordinance is `"19-1 "` and the first's is `"19-1"`, it's a new amendment, and the change can be made twice with no warning.

### Adopting an edition
Keep the old edition's file and the amendments, and add an `--edition` for the new one. Give each section that the publisher renumbered a `formerly`, as 305.5 has in example/edition-2024.json. Then restart:

    tmp/main --listen 127.0.0.1:7400 --edition example/edition.json --edition example/edition-2024.json --amendments example/amendments.json

The permit of 2021 gets the same reply as before, and `cite 305.4 2024-05-03` prints:

    WORDING 305.4 2024-05-03
    status: in-force
    section: 305.5
    number-reused: no
    unapplied: 0
    digest: c9a8a54374d6dca9
    part: 1/1
    clause-continues: no
    exceptions-follow: no

    Freezing.
    Water and sewer pipe shall be buried at least 12 inches below grade.

    Edition: Sample Plumbing Code 2024, in force from 2024-01-01
    2019-07-01 Ordinance 19-14: LAPSED: in 305.4, replace "12 inches" with "18 inches"
    2020-03-01 Ordinance 20-2: LAPSED: renumber 305.4 as 305.6
    2023-01-01 Ordinance 23-9: LAPSED: in 305.6, insert 1 clause at the end
    2024-01-01 Edition Sample Plumbing Code 2024: renumber 305.6 as 305.5

The editions may be given in any order. The latest to have taken effect by the permit's date governs, and the history's first line names it. Before the earliest, the answer is `before-edition`, and names that one.

**A new edition replaces the whole code, so every earlier amendment lapses,** including additions, repeals and renumberings. An amendment belongs to the edition that governs its effective date, so one dated on an edition's first day applies to the new wording. To keep the 18 inches, the city enacts them again, and this goes in the same file of amendments:

    {
      "ordinance": "23-40", "effective": "2024-01-01", "section": "305.5",
      "change": {"action": "replace", "target": "12 inches", "wording": "18 inches"}
    }

`formerly` is the section's number as printed in the edition before, whatever the city did with that number. It's ignored in the earliest edition.
- A section with `formerly` continues the section that it names.
- One without continues the section printed under its own number in the edition before. If there was none, or another's `formerly` names that one, it's a new section.
- A continued section takes the new edition's number and wording, even if the city had repealed it. Every other section that was in force is deleted, including any that the city added.
- All this happens at once, so numbers may swap or shift along.

The history runs through every edition up to the permit's date. An earlier edition's amendment is marked LAPSED if it was applied. If it failed, it's left out, though it's still logged at the start. An edition gets a line where it renumbers or deletes a section that was in force the day before. So it gets none where it brings back a section that the city had repealed. That repeal is marked LAPSED, and so is the repeal of a section that stays deleted.

### When the server won't start
The server says why, and exits with 2, if a file is missing or invalid. It also does so if:
- two editions take effect on one day
- an edition uses a number twice
- an edition other than the earliest has a `formerly` that it uses twice, or that isn't printed in the edition before
- an amendment takes effect before the earliest edition does
- `--amendments` or `--listen` is given more than once, since only `--edition` may be repeated

If its address is already in use, it says so and exits with 1.

**Don't set `STET_UNKNOWN_KEYS=warn`,** though the refusal of an unknown key suggests it. Mend the file instead. With that setting the key is only logged, so a mistyped amendment can do something else: a `delete_section` with a `target` repeals the whole section, where `delete` would have removed a few words.

## Limits
- **`ALL` draws at most 3,600 bytes,** so an answer of more than three parts may still take further requests. Nothing lifts the limit of three times the request's size.
- **A section that's split is followed to only one of its pieces, and of sections that are merged only one is followed.** The other pieces are new sections, and the other merged ones are `deleted`.
- **Each action concerns one section, and not its subsections.** To renumber or repeal 604.4 and 604.4.1, enter an amendment for each. If the second is left out, 604.4.1 stays as it was, with no warning.
- **`6 – 12`, `±5` and `480Y/277` aren't joined,** so an amendment to `12`, `5` or `277` changes them, with no warning. Nor is a target kept from stopping at marks elsewhere in a joined word: `U` matches in `U.S.-listed`, and `6"–12` in `6"–12"`.
- **"210.8" matches in "210.8(A)",** though not in "210.8.1". So replacing it amends that cross-reference, and it's ambiguous in a section that has both "210.8" and "210.8(A)".
- **A plain space between whole numbers parts them,** as it must in "NFPA 70 210.8". So an amendment to "500 mm" changes "1 500 mm", and one to 6" changes 5' 6".
- **`Type Ⅱ` matches in `Type ⅡB`,** where the numeral is one typeset character, though `Type II` doesn't match in `Type IIB`.
- **The time to start grows with the square of the files' size.** With 20,000 sections and 40,000 amendments, the server starts in a few seconds, takes up to about 120 MB, and answers in about a millisecond. Four editions of 5,000 sections, with 8,000 amendments, start in a tenth of a second.

## What's proved
`stet prove` proves these rules for every input. The proofs start from the files and one request, as they were read. They don't rule out a panic or running out of memory.

**Later changes don't affect earlier permits.** So long as the server accepts the files, neither of these changes one byte of a reply:
- adding, changing or removing amendments that take effect after the permit's date, anywhere in the file
- adding an edition that takes effect after the permit's date and isn't the earliest, or giving the editions in another order

**The wording is the one in force.** It's built from just the editions and amendments that had taken effect, in order of date. On one day the edition comes first, and then the amendments in the file's order.
- The history's first line names the latest edition to have taken effect. If none has, it names the earliest, and the status is `before-edition`. No other answer has that status.
- Once an edition is adopted, each of its numbers finds that section as printed, and nothing else is in force. Each section continues the one that the rules for `formerly` say, or else is new.
- So a section that's given as in force is just as the governing edition prints it, unless one of that edition's own amendments was applied to it.
- An amendment is applied unless it's a repeat, its section doesn't exist or is deleted, the number that it gives is in use, or its target doesn't match exactly once. Each kind does what the table of changes says, and changes no other wording and no other section.
- A section that's in force is found by its own number, and by an old one until that's given to another section.
- The answer begins with exactly that wording. The header has the section's number, and says whether it's in force or deleted.

**A target is matched exactly.**
- A match is the target's exact text, and never begins or ends between two ASCII letters or digits.
- A target always matches where it has a space, or the clause's start or end, on each side. One of `.,;:` may follow it. A space after a digit counts only if an ASCII letter comes next, since it could be inside a number such as 1 1/2.

**A failed amendment is reported.** It changes no section, and is logged at the start.
- From its date until the next edition, it's in every answer for a number that it mentions. The history gives its date and ordinance as NOT APPLIED, with the right reason, and `unapplied` counts it.
- It's also shown with each section that one of those numbers finds on the permit's date, whichever number is asked for, and with the section that its own number found when its turn came.
- Two numbers that find the same section on a date get the same failed amendments, in the same order, and the same `unapplied`.

**A repeat changes no section.** Entering an amendment again, anywhere later in the file, doesn't change which section a number finds on any date, or that section's wording or number.

**The parts join into exactly the answer.** Each is sent whole, and says how many there are. A part ends inside a clause only if the clause, with its line break, wouldn't fit in one. It says `clause-continues: yes` just when it ends in the middle of a line, whether of the wording or the history.

**A partial reply warns of exceptions.** A part says `exceptions-follow: no` just when none of the section's wording is still to come. Any other part says `yes` if the section has a clause with "except", "exempt" or "unless", and `maybe` if it hasn't.

**`ALL` gets the parts in order.** It gets them once each, from the first, and each is byte for byte the one that's sent for its number and the digest. The first is always sent, and the rest stop only at the answer's end, or where the next would break the limit of three times the request's size.

**Nobody can use the server to flood someone else.** Handling a request sends datagrams only to its sender, and nothing else sends any. None is over 1,200 bytes, and together they're never over three times the size of the request. Only a valid request for `ALL` draws more than one.

**Conflicting files are refused.** Files that could be read are refused just when two editions take effect on one day, an edition repeats a number, any but the earliest has a `formerly` that's repeated or isn't printed in the edition before, or an amendment is older than the earliest edition.

## What's only tested
`stet test --scripts` runs the tests. These things are tested, and aren't proved:
- The command line, the files and the requests are read correctly, including the word `ALL`.
- The server never starts while ignoring a file that it was given, and it answers from the files that it read.
- It handles each request just once, as the limit on floods needs, and a reply does go out.
- A target matches only whole words and numbers, even ones with signs, decimals, fractions, accents or letters outside ASCII.
- An amendment never changes just a piece of a range, a ratio or a hyphenated word.
- The digest and `ERROR changed` keep the parts of two different answers from being joined after a restart.
- A part has room for 800 bytes.
- A failed renumbering is shown under the other numbers of a section that was in its way.
- Two numbers that find the same section get their NOT APPLIED lines in the same words.
- The history has the right lines for editions, and for amendments that were applied or have lapsed. It's in order, has nothing unrelated, and words each reason and instruction correctly.
- `number-reused` is right, and so is what the history says of a number's earlier sections.
- The status `no-such-section`, the other errors and the words of a refusal to start are right.

That an edited clause is still one line is checked at run time.

One test generates editions and amendments of every kind, and compares the wording, the history and the header's first four fields with a plain model's. Another generates the marks between two letters or numerals, and tries a target at each place among them. A script runs the built server at both of the sizes under [Limits](#limits), and with 20,000 failed amendments.
