// These tests run the real main on a simulated network and clock. repeats.tests has a few more.
import json
import tasks
import server/scenarios { checkpoint, run_command, send_sigterm, udp_connect_to, write_bytes }
import ./samples { body, field }

with scenarios

// Files for the server

const sample_edition = """
  \{"title": "Model Code 2018", "effective": "2018-01-01", "sections": [
    \{"number": "305.4", "clauses": ["Freezing.", "Pipe shall be 12 inches below grade."]}
  ]}
  """

// Code 2018, where each section is its number and its one clause.
pub fn edition_json(sections: [(Str, Str)]) -> Text {
  listed = sections.map(((number, clause)) => """
    \{"number": "{number}", "clauses": [{json.encode(Text(clause))}]}
    """)
  """
    \{"title": "Code 2018", "effective": "2018-01-01", "sections": [{listed.join(",")}]}
    """
}

// `change` is the action's name and its other fields. The keys are typed out, and not encoded from
// an Amendment, so that a test fails if the file's format changes.
pub fn amendment_json(effective: Str, section: Str, change: Str, ordinance: Str = "19-1") -> Text {
  """
    \{"ordinance": "{ordinance}", "effective": "{effective}", "section": "{section}",
      "change": \{"action": {change}}}
    """
}

const to_18_inches = `"replace", "target": "12 inches", "wording": "18 inches"`
const deeper_pipe = amendment_json("2019-07-01", "305.4", to_18_inches, ordinance: "19-14")

const stale_deletion =
  amendment_json("2021-02-01", "305.4", `"delete", "target": "12 inches"`, ordinance: "21-3")

const sample_amendments = "[{deeper_pipe},\n{stale_deletion}]"

const code_2018 = """
  \{"title": "Code 2018", "effective": "2018-01-01", "sections": [
    \{"number": "305.4", "clauses": ["Bury pipe 12 inches."]},
    \{"number": "305.5", "clauses": ["Seal openings."]},
    \{"number": "305.8", "clauses": ["Wipe lead joints."]}
  ]}
  """

const code_2024 = """
  \{"title": "Code 2024", "effective": "2024-01-01", "sections": [
    \{"number": "305.4", "clauses": ["Prevent corrosion."]},
    \{"number": "305.5", "formerly": "305.4", "clauses": ["Bury water pipe 12 inches."]},
    \{"number": "305.6", "formerly": "305.5", "clauses": ["Seal all openings."]}
  ]}
  """

const example_2018: Str = embed "../example/edition.json"
const example_2024: Str = embed "../example/edition-2024.json"
const example_amendments: Str = embed "../example/amendments.json"

// Running the server

const arguments = "--listen 127.0.0.1:8090 --edition edition.json --amendments amendments.json"

const edition_names: [Str] = ["edition.json", "another.json"]

fn arguments_for(editions: [Str]) -> Text {
  arguments + edition_names[1..editions.size].map(name => " --edition {name}").join("")
}

fn files_of(editions: [Str], amendments: Str) -> List<(Str, [u8])> {
  List.filled_by(editions.size, at => (edition_names[at], editions[at].bytes))
    + [("amendments.json", amendments.bytes)]
}

pub fn with_server(
  editions: [Str] = [sample_edition],
  amendments: Str = sample_amendments,
  scenario: fn(),
) {
  line = arguments_for(editions)
  scenarios.run(main, settings: line.words().list(), files: files_of(editions, amendments), () => {
    udp_connect_to("handheld", 8090)
    scenario()
  })
}

// Pads a request and sends it. Returns the reply, or an empty text if there's none.
pub fn send(request: Str, from: Str = "handheld") -> Text {
  write_bytes(from, request.pad_end(400), 1s).bytes().utf8_lossy()
}

fn logged_failures() -> List<Text> {
  scenarios.Checkpoint {}.log_lines().filter(line => line.contains("Ordinance"))
}

fn restart_with(amendments: Str) {
  send_sigterm()
  scenarios.write_file("amendments.json", amendments)
  scenarios.start(arguments.words().map(word => Text(word)))
}

// Expects the server to refuse these files, or else this command line, and returns what it says.
fn refusal(
  editions: [Str] = [sample_edition],
  amendments: Str = sample_amendments,
  line: Str? = none,
) -> Text {
  var message = ""
  scenarios.run(main, autostart: false, files: files_of(editions, amendments), () => {
    ended = run_command(line else arguments_for(editions))
    expect ended.exit_code == 2 and not ended.stdout.contains("listening")
    message = ended.stderr
  })

  message
}

// Answers

test "a handheld gets the wording and the history for its permit's date" {
  with_server(() => {
    expect send("CITE 305.4 2020-05-03\n") == """
      WORDING 305.4 2020-05-03
      status: in-force
      section: 305.4
      number-reused: no
      unapplied: 0
      digest: 52ac009be5154f81
      part: 1/1
      clause-continues: no
      exceptions-follow: no

      Freezing.
      Pipe shall be 18 inches below grade.

      Edition: Model Code 2018, in force from 2018-01-01
      2019-07-01 Ordinance 19-14: in 305.4, replace "12 inches" with "18 inches"

      """
  })
}

test "there's no wording for an unknown number, or for a date before the edition" {
  with_server(() => {
    expect send("CITE 305.5 2018-01-01").contains("status: no-such-section\n")
    expect send("CITE 305.4 2017-12-31").contains("status: before-edition\n")
  })
}

// Amendments that fail

test "an amendment whose target is missing is reported to the handheld and to the operator" {
  with_server(() => {
    warning = "Ordinance 21-3: NOT APPLIED, as its target wording was missing: in 305.4, delete \"12 inches\""
    reply = send("CITE 305.4 2021-02-01")
    expect reply.contains("unapplied: 1\n") and reply.contains(warning)
    expect scenarios.Checkpoint {}.was_logged(warning)
  })
}

test "every amendment that fails is logged at the start, whatever the reason" {
  edition = edition_json([("1", "A pipe and a pipe."), ("2", "B."), ("3", "C.")])
  amendments = [
    ("1", `"renumber", "to": "2"`),
    ("1", `"delete", "target": "pipe"`),
    ("1", `"delete", "target": "valve"`),
    ("9", `"delete_section"`),
    ("3", `"delete_section"`),
    ("3", `"delete", "target": "C"`),
    ("3", `"delete_section"`),
  ].map(((section, change)) => amendment_json("2019-01-01", section, change))
  with_server([edition], "[{amendments.join(",")}]", () => {
    expect logged_failures()
      == [
        "that number was in use: renumber 1 as 2",
        `its target wording appeared more than once: in 1, delete "pipe"`,
        `its target wording was missing: in 1, delete "valve"`,
        "there was no such section: delete section 9",
        `the section had been deleted: in 3, delete "C"`,
        "it repeats an earlier amendment: delete section 3",
      ].map(failure => "2019-01-01 Ordinance 19-1: NOT APPLIED, as {failure}")
  })
}

test "a blocked renumbering is shown with the section in its way, as a different section's" {
  amendments = [
    amendment_json("2019-01-01", "1", `"renumber", "to": "3"`),
    amendment_json("2019-01-01", "1", `"renumber", "to": "2"`),
    amendment_json("2019-06-01", "2", `"renumber", "to": "4"`),
  ]
  edition = edition_json([("1", "Use steel."), ("2", "Use brass.")])
  with_server([edition], "[{amendments.join(",")}]", () => {
    warning = "2019-01-01 Ordinance 19-1: NOT APPLIED, as that number was in use: "
      + "renumber 1 as 2 (by then it was 3)"
    expect logged_failures() == [warning]

    for number in ["2", "4"] {
      reply = send("CITE {number} 2020-01-01")
      expect reply.contains("section: 4\nnumber-reused: no\nunapplied: 1\n")
      expect body(reply) == """
        Use brass.

        Edition: Code 2018, in force from 2018-01-01
        {warning} (a different section)
        2019-06-01 Ordinance 19-1: renumber 2 as 4

        """
    }

    for number in ["1", "3"] {
      reply = send("CITE {number} 2020-01-01")
      expect field(reply, "section") == "3" and field(reply, "unapplied") == "1"
      expect body(reply).ends_with("\n{warning}\n")
    }
  })
}

test "an amendment to a piece of a range, a hyphenated word or a ratio is reported as missing" {
  (clause, targets): (Str, List<Str>) = each(
    (`Space straps 6"–12" apart.`, [`6"`, "6", `12"`]),
    (`Space straps 6"-12" apart.`, [`6"`]),
    ("The fee is $50–$100.", ["$50", "$100", "100"]),
    ("Space straps 6 in.–12 in. apart.", ["6 in."]),
    (`Leave 6'-8" of headroom.`, ["6'"]),
    ("See 210.8(A)–(C).", ["210.8(A)"]),
    ("Use 1/2-in.-thick board.", ["1/2-in.", "1/2-in", "thick"]),
    ("Use a 100%-rated breaker.", ["100%", "rated"]),
    ("Use a U.S.-listed valve.", ["listed"]),
    ("Slope the roof at least 2½:12.", ["12", "2½"]),
    ("Slope it at least ¹/₄:12.", ["12"]),
    ("Cut the bank at 1:.5 or less.", ["1"]),
    (`Slope the drain 1/4":12".`, [`1/4"`, `12"`]),
  )
  target = each(targets)
  change = `"replace", "wording": "X", "target": ` + json.encode(Text(target))
  amendment = amendment_json("2019-01-01", "605.3", change)
  with_server([edition_json([("605.3", clause)])], "[{amendment}]", () => {
    warning = "2019-01-01 Ordinance 19-1: NOT APPLIED, as its target wording was missing: "
      + "in 605.3, replace \"{target}\" with \"X\""
    reply = send("CITE 605.3 2020-01-01")
    expect body(reply) == "{clause}\n\nEdition: Code 2018, in force from 2018-01-01\n{warning}\n"
    expect field(reply, "unapplied") == "1" and scenarios.Checkpoint {}.was_logged(warning)
  })
}

// Later editions

const history_of_305_5 = """
  Edition: Code 2024, in force from 2024-01-01
  2019-07-01 Ordinance 19-14: LAPSED: in 305.4, replace "12 inches" with "18 inches"
  2024-01-01 Edition Code 2024: renumber 305.5 as 305.6 (a different section)
  2024-01-01 Edition Code 2024: renumber 305.4 as 305.5

  """

fn expect_answers_of_2024() {
  moved = send("CITE 305.5 2024-01-01")
  expect moved.contains("status: in-force\nsection: 305.5\nnumber-reused: yes\nunapplied: 0\n")
  expect body(moved) == "Bury water pipe 12 inches.\n\n{history_of_305_5}"

  added = send("CITE 305.4 2024-01-01")
  expect added.contains("status: in-force\nsection: 305.4\nnumber-reused: yes\nunapplied: 0\n")
  expect body(added) == """
    Prevent corrosion.

    Edition: Code 2024, in force from 2024-01-01
    2024-01-01 Edition Code 2024: renumber 305.4 as 305.5 (a different section)

    """

  dropped = send("CITE 305.8 2024-01-01")
  expect dropped.contains("status: deleted\nsection: 305.8\nnumber-reused: no\nunapplied: 0\n")
  expect body(dropped) == """

    Edition: Code 2024, in force from 2024-01-01
    2024-01-01 Edition Code 2024: delete section 305.8

    """
}

test "a permit from before an edition gets the same reply as if that hadn't been adopted" {
  requests = ["CITE 305.4 2017-12-31", "CITE 305.4 2023-12-31", "CITE 305.6 2023-12-31"]
  var replies = List<Text>()
  with_server([code_2018], "[{deeper_pipe}]", () => {
    replies = requests.map(request => send(request))
  })

  expect replies.map(reply => field(reply, "status"))
    == ["before-edition", "in-force", "no-such-section"]
  expect body(replies[0]) == "\nEdition: Code 2018, in force from 2018-01-01\n"
  expect body(replies[1]).starts_with("Bury pipe 18 inches.\n\n")

  (first, second) = each((code_2018, code_2024), (code_2024, code_2018))
  with_server([first, second], "[{deeper_pipe}]", () => {
    expect requests.map(request => send(request)) == replies
    expect body(send("CITE 305.4 2024-01-01"))
      .starts_with("Prevent corrosion.\n\nEdition: Code 2024")
  })
}

test "a new edition's answers say what lapsed, and what it renumbered or deleted" {
  (first, second) = each((code_2018, code_2024), (code_2024, code_2018))
  with_server([first, second], "[{deeper_pipe}]", () => expect_answers_of_2024())
}

test "the city keeps an amendment by enacting it again on the edition's first day" {
  again = amendment_json("2024-01-01", "305.5", to_18_inches, ordinance: "23-40")
  with_server([code_2018, code_2024], "[{deeper_pipe}, {again}]", () => {
    line = `2024-01-01 Ordinance 23-40: in 305.5, replace "12 inches" with "18 inches"`
    expect body(send("CITE 305.5 2024-01-01"))
      == "Bury water pipe 18 inches.\n\n{history_of_305_5}{line}\n"
  })
}

test "a failed amendment is always logged, but only counted while its edition governs" {
  failures = [
    amendment_json("2021-02-01", "305.4", `"delete", "target": "copper"`, ordinance: "21-3"),
    amendment_json("2025-01-01", "305.8", `"delete", "target": "lead"`, ordinance: "25-1"),
  ].join(",")
  with_server([code_2018, code_2024], "[{deeper_pipe}, {failures}]", () => {
    expect logged_failures() == [
      `2021-02-01 Ordinance 21-3: NOT APPLIED, as its target wording was missing: in 305.4, delete "copper"`,
      `2025-01-01 Ordinance 25-1: NOT APPLIED, as the section had been deleted: in 305.8, delete "lead"`,
    ]
    expect field(send("CITE 305.4 2023-12-31"), "unapplied") == "1"
    expect_answers_of_2024()

    dropped = send("CITE 305.8 2025-01-01")
    expect field(dropped, "status") == "deleted" and field(dropped, "unapplied") == "1"
  })
}

test "an edition with former numbers can be the only one" {
  with_server([code_2024], "[]", () => {
    reply = send("CITE 305.5 2024-01-01")
    expect field(reply, "number-reused") == "no"
    expect body(reply)
      == "Bury water pipe 12 inches.\n\nEdition: Code 2024, in force from 2024-01-01\n"
  })
}

// Invalid requests

test "a malformed request gets an error" {
  with_server(() => {
    for request in ["305.4", "305.4 2019-02-29", "305.4 2019-01-01 x", "§305.4 2019-01-01"] {
      expect send("CITE {request}") == "ERROR bad-request\n"
    }
  })
}

test "a datagram that isn't a request gets no reply" {
  with_server(() => {
    expect send("ERROR bad-request\n") == ""
    expect send("\0\u{1}\0\0") == ""
  })
}

test "a request has to be from 400 to 1,200 bytes" {
  with_server(() => {
    request = "CITE 305.4 2018-01-01"
    expect write_bytes("handheld", request, 1s).bytes() == "ERROR pad 400\n"
    expect send(request.pad_end(1201)) == ""
    expect field(send(request.pad_end(1200)), "status") == "in-force"
  })
}

// Parts, asked for one at a time

const long_clause = "{"Pipe shall be sleeved. ".repeat(20)}See below."

const long_edition = sample_edition.replace("Freezing.", "{long_clause}\", \"{long_clause}")

test "handhelds that ask at once each get their own part" {
  with_server([long_edition], scenario: () => {
    digest = field(send("CITE 305.4 2018-01-01"), "digest")
    replies = simulate(only: [], () => tasks.map_index(4, i => {
      udp_connect_to("handheld-{i}", 8090)
      send("CITE 305.4 2018-01-01 {i % 2 + 1} {digest}", from: "handheld-{i}")
    }))

    expect replies.map(reply => field(reply, "part")) == ["1/2", "2/2", "1/2", "2/2"]
    expect body(replies[0]) == "{long_clause}\n"
  })
}

test "a part can be fetched after a restart, unless the answer has changed" {
  with_server([long_edition], scenario: () => {
    request = "CITE 305.4 2020-01-01 2 {field(send("CITE 305.4 2020-01-01"), "digest")}"
    second_part = send(request)
    expect field(second_part, "part") == "2/2"

    restart_with(sample_amendments.replace("21-3", "21-4"))  // This one is later than the permit.
    expect send(request) == second_part

    restart_with(sample_amendments.replace("18 inches", "24 inches"))
    expect send(request) == "ERROR changed 305.4 2020-01-01\n"
  })
}

// Parts, asked for with ALL

// Pads a request and sends it. Returns every datagram that comes back before a long silence.
fn datagrams_for(request: Str, size: Size = 1200, from: Str = "handheld") -> List<Text> {
  var datagrams = List<Text>(), reply = write_bytes(from, request.pad_end(size), 1m)
  while not reply.bytes().is_empty() {
    datagrams.push(reply.bytes().utf8_lossy())
    reply = write_bytes(from, "", 1m)
  }

  datagrams
}

test "one request for ALL gets both parts, just as they come when they're asked for alone" {
  editions: List<Str> = each([example_2018], [example_2018, example_2024])
  with_server(editions, example_amendments, () => {
    both = datagrams_for("CITE 504.7 2021-05-03 ALL")
    expect both.map(reply => reply.size) == [940, 374]
    expect both.map(reply => field(reply, "part")) == ["1/2", "2/2"]
    expect both.map(reply => field(reply, "exceptions-follow")) == ["yes", "no"]
    expect both.all(reply => reply.starts_with("WORDING 504.7 2021-05-03\n"))
    expect both.all(reply => field(reply, "digest") == "ec41cb212c1f7888")

    expect datagrams_for("CITE 504.7 2021-05-03") == both[..1]
    expect datagrams_for("CITE 504.7 2021-05-03 2 ec41cb212c1f7888") == both[1..]
  })
}

test "ALL gets one datagram for an answer of one part, whatever its status" {
  (request, size, status) = each(
    ("CITE 305.4 2021-05-03", 546, "in-force"),
    ("CITE 999 2021-05-03", 232, "no-such-section"),
    ("CITE 305.4 2017-12-31", 235, "before-edition"),
  )
  with_server([example_2018], example_amendments, () => {
    replies = datagrams_for("{request} ALL", 400)
    expect replies.map(reply => (reply.size, field(reply, "status"))) == [(size, status)]
    expect replies == datagrams_for(request, 400)
  })
}

test "ALL gets the answer of the edition that governs" {
  with_server([example_2018, example_2024], example_amendments, () => {
    replies = datagrams_for("CITE 504.7 2024-05-03 ALL")
    expect replies.map(reply => (reply.size, field(reply, "part"))) == [(379, "1/1")]
  })
}

test "a request for ALL that's malformed or too short gets one error" {
  with_server([example_2018], example_amendments, () => {
    for ending in ["all", "ALL ALL", "ALL ec41cb212c1f7888", "2 ec41cb212c1f7888 ALL"] {
      expect datagrams_for("CITE 504.7 2021-05-03 {ending}") == ["ERROR bad-request\n"]
    }

    expect datagrams_for("CITE 504.7 2021-05-03 ALL", 399) == ["ERROR pad 400\n"]
  })
}

test "handhelds that ask for ALL at once each get what their own padding allows" {
  with_server([example_2018], example_amendments, () => {
    both = datagrams_for("CITE 504.7 2021-05-03 ALL")  // Their 1,314 bytes are three times 438.
    sizes = [400, 1200, 437, 438]
    replies = simulate(only: [], () => tasks.map_index(sizes.size, i => {
      udp_connect_to("handheld-{i}", 8090)
      datagrams_for("CITE 504.7 2021-05-03 ALL", sizes[i], from: "handheld-{i}")
    }))

    expect replies == [both[..1], both, both[..1], both]
  })
}

// Invalid files

test "an invalid edition stops the server from starting" {
  expect refusal([sample_edition.replace("Freezing.", " ")]).contains("must be one line")
}

test "an edition can't use a number twice" {
  twice =
    sample_edition.replace(`"sections": [`, `"sections": [{"number": "305.4", "clauses": []},`)
  expect refusal([twice]).contains("two sections numbered 305.4")
}

test "an edition that can't follow the one before stops the server from starting" {
  (from, to, fault) = each(
    ("2024-01-01", "2018-01-01", "take effect on the same day"),
    (`"formerly": "305.5"`, `"formerly": "305.4"`, "two sections formerly 305.4"),
    (`"number": "305.6"`, `"number": "305.4"`, "two sections numbered 305.4"),
    (`"formerly": "305.4"`, `"formerly": "305.7"`, "formerly 305.7, which the edition before"),
  )
  renumbering = amendment_json("2020-03-01", "305.4", `"renumber", "to": "305.7"`)
  message = refusal([code_2018, code_2024.replace(from, to)], "[{each("", renumbering)}]")
  expect message.contains("Code 2024") and message.contains(fault)
}

test "an amendment that's older than the edition stops the server from starting" {
  expect refusal(amendments: sample_amendments.replace("2021-02-01", "2017-12-31"))
    .contains("ordinance 21-3 takes effect before the edition does")
}

test "an amendment that's misspelled stops the server from starting" {
  expect refusal(amendments: sample_amendments.replace(`"delete"`, `"remove"`))
    .contains("change must be")
  expect refusal(amendments: sample_amendments.replace(`"target"`, `"where"`))
    .contains(":2: the name at column 35 isn't allowed")
}

// The command line, starting and stopping

test "the server needs an edition" {
  expect refusal(line: arguments.replace("--edition edition.json ", ""))
    .contains("--edition is needed")
}

test "the server doesn't start with a second file of amendments, a second address or a stray file" {
  editions = [example_2018, example_2024]
  with_server(editions, example_amendments, () => {
    reply = send("CITE 305.4 2021-05-03")
    expect reply.contains("at least 18 inches") and field(reply, "digest") == "9a79d7e51a0fa063"
  })

  (extra, complaint) = each(
    ("--amendments none.json", "--amendments was given twice"),
    ("--amendments=none.json", "--amendments was given twice"),
    ("--amendments amendments.json", "--amendments was given twice"),
    ("--listen 127.0.0.1:8091", "--listen was given twice"),
    ("--listen 127.0.0.1:8090", "--listen was given twice"),
    ("none.json", "doesn't take any operands"),
  )
  line = each("{arguments_for(editions)} {extra}", "{extra} {arguments_for(editions)}")
  files = files_of(editions, example_amendments) + [("none.json", "[]".bytes)]
  scenarios.run(main, autostart: false, files: files, () => {
    ended = run_command(line)
    expect ended.exit_code == 2 and ended.stderr.contains(complaint)
    expect not ended.stdout.contains("listening")
  })
}

test "the server names an edition's file that doesn't exist" {
  expect refusal(line: arguments.replace("edition.json", "missing.json")).contains("missing.json")
}

test "the server doesn't start if its address is in use" {
  with_server(() => {
    second = run_command(arguments)
    expect second.exit_code == 1 and second.stderr.contains("in use")
    expect not second.stdout.contains("listening") and not second.stderr.contains("listening")
  })
}

test "the server stops cleanly when it's told to" {
  with_server(() => {
    since = checkpoint()
    send_sigterm()
    expect since.exit_codes() == [0]
  })
}
