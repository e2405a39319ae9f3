import ./amendment { Target }
import ./edition { Line }
import ./samples { adding, amend, ask, body, code_of, fetch_parts, field, renumbering, replacing }

test "the replies' bodies join into the text, and say when they end inside a clause" {
  text = "Scope.\n{"Pipe shall be sleeved. ".repeat(40)}\nTest it.\n"
  replies = fetch_parts(code_of([("1", text)]), "1 2020-01-01")
  expect replies.map(reply => field(reply, "part")) == ["1/3", "2/3", "3/3"]
  expect replies.map(reply => field(reply, "clause-continues")) == ["no", "yes", "no"]
  expect replies.map(reply => body(reply)).join("")
    == "{text}\nEdition: Code 2018, in force from 2018-01-01\n"
}

test "a clause continues wherever it's cut, even with no space there" {
  (clause, first_size) = each(
    ("x".repeat(900), 800),
    ("€".repeat(300), 798),
    ("x.".repeat(450), 800),
    ("pipe ".repeat(180), 800),
  )
  replies = fetch_parts(code_of([("1", clause)]), "1 2020-01-01")
  expect body(replies[0]).size == first_size
  expect replies.map(reply => field(reply, "clause-continues")) == ["yes", "no"]
  expect replies.map(reply => field(reply, "exceptions-follow")) == ["maybe", "no"]
}

test "a part has to exist, and to be asked for with the answer's digest" {
  code = code_of([("1", "Scope.")])
  first = ask(code, "1 2020-01-01")
  digest = field(first, "digest")
  expect ask(code, "1 2020-01-01 1 {digest}") == first
  expect ask(code, "1 2020-01-01 {each(0, 2, Int.max_value())} {digest}")
    == "ERROR no-such-part 1 2020-01-01\n"
  expect ask(code, "1 2020-01-01 1 0123") == "ERROR changed 1 2020-01-01\n"
  expect ask(code, "1 2020-01-01 1") == "ERROR bad-request\n"
  expect ask(code, "1 2020-01-01 {each("-1", "99999999999999999999")} {digest}")
    == "ERROR bad-request\n"
}

// The history's line for the failed amendment is too long for a part.
fn code_with_long_history() -> Code {
  deletion = amend("2019-01-01", "1", :delete(Target { target: Line("x".repeat(900)) }))
  code_of([("1", "Use steel.")], [deletion])
}

test "a line of the history is cut as a clause is, with no warning of exceptions" {
  replies = fetch_parts(code_with_long_history(), "1 2020-01-01")
  expect replies.map(reply => body(reply).size) == [57, 88, 800, 103]
  expect replies.map(reply => field(reply, "clause-continues")) == ["no", "yes", "yes", "no"]
  for reply in replies {
    expect field(reply, "exceptions-follow") == "no" and field(reply, "unapplied") == "1"
    expect field(reply, "digest") == "7e22c9780836045b"
  }
}

test "the digest is checked before the part's number, and has to be in lower case" {
  (ending, error) = each(
    ("9 7e22c9780836045b", "no-such-part"),
    ("9 0123456789abcdef", "changed"),
    ("2 7E22C9780836045B", "changed"),
  )
  expect ask(code_with_long_history(), "1 2020-01-01 {ending}") == "ERROR {error} 1 2020-01-01\n"
}

test "a request's number has at most 32 characters, and CITE has to be in capitals" {
  code = code_with_long_history()
  expect ask(code, "{"9".repeat(33)} 2020-01-01") == "ERROR bad-request\n"
  expect field(ask(code, "{"9".repeat(32)} 2020-01-01"), "status") == "no-such-section"
  expect replies_to(code, "cite 1 2020-01-01".pad_end(400)) == []
}

// Two of these don't fit in one part.
const filler = "Pipe shall be sleeved. ".repeat(25)

fn warnings(code: Code) -> List<Text> {
  fetch_parts(code, "1 2020-01-01").map(reply => field(reply, "exceptions-follow"))
}

test "if a section has an exception, each part before the end of its wording says so" {
  expect warnings(code_of([("1", "{filler}\n{filler}")])) == ["maybe", "no"]
  expect warnings(code_of([("1", "{filler}\n{filler}\n{filler}\nException: Sheds.")]))
    == ["yes", "yes", "no"]
  expect warnings(code_of([("1", "{filler}\n{filler}Except sheds.\n{filler}")]))
    == ["yes", "yes", "no"]
}

// This clause leaves no room in its part for another, or for the edition's line.
const long_clause = "Pipe shall be sleeved. ".repeat(34).trim_end()

test "an exception in the next part is never denied, however it's worded" {
  (exception, expected) = each(
    ("This section shall not apply to sheds.", "maybe"),
    ("Exception: Sheds of any size.", "yes"),
  )
  expect warnings(code_of([("1", "{long_clause}\n{exception}")])) == [expected, "no"]
}

test "no exceptions follow if only the history does" {
  code = code_of([("1", long_clause)])
  expect warnings(code) == ["no", "no"]
  expect body(fetch_parts(code, "1 2020-01-01")[1])
    == "Edition: Code 2018, in force from 2018-01-01\n"
}

test "a clause's line break is part of the wording" {
  (opening, expected) = each(("", "maybe"), ("Except", "yes"))
  expect warnings(code_of([("1", opening.pad_end(799, 'x'))])) == ["no", "no"]
  expect warnings(code_of([("1", opening.pad_end(800, 'x'))])) == [expected, "no"]
}

test "a part that ends inside an exception, or inside a list of them, says that exceptions follow" {
  expect warnings(code_of([("1", "Except in sheds, {filler}{filler}")])) == ["yes", "no"]
  expect warnings(code_of([("1", "Exceptions:\n1. {filler}\n2. {filler}")])) == ["yes", "no"]
}

test "a list of exceptions is warned of even if an ordinary sentence opens it" {
  opening = each(
    "Sleeve it, except in the cases in items 1 and 2.",
    "Sheds are exempt where both conditions are met.",
    "Work exempt from permit.\nA permit shall not be required for:",
  )
  expect warnings(code_of([("1", "{opening}\n1. {filler}\n2. {filler}")])) == ["yes", "no"]
}

test "the warning of exceptions goes by the amended wording, and not by the history" {
  added = amend("2019-01-01", "1", replacing("Always.", "Unless buried."))
  expect warnings(code_of([("1", "{filler}\n{filler}Always.")], [added])) == ["yes", "no"]

  removed = amend("2019-01-01", "1", replacing("Unless buried.", "Always."))
  expect warnings(code_of([("1", "{filler}\n{filler}Unless buried.")], [removed]))
    == ["maybe", "no"]
}

test "a request that's too short is told to pad, in no more than three times its size" {
  code = code_of([("1", "Scope.")])
  request = each("CITE ", "CITE 1 2020-01-01".pad_end(399))
  replies = replies_to(code, request)
  expect replies == ["ERROR pad 400\n"] and replies[0].size <= 3 * request.size
}

test "the longest number and a full part fit in a datagram" {
  number = "9".repeat(32)
  reply = ask(code_of([(number, "a".repeat(5000))]), "{number} 2020-01-01")
  expect body(reply).size == 800 and reply.size <= 1200
}

test "any request gets a reply" (arguments: List<u8>) {
  datagram = concat(["CITE ", arguments, " ".repeat(min_request_size)])
  expect replies_to(code_of([("1", "Scope.")]), datagram).size == 1
}

fn ask_for_all(code: Code, number_and_date: Str, size: Size = 1200) -> List<Text> {
  replies_to(code, "CITE {number_and_date} ALL".pad_end(size))
}

fn total_size(replies: [Text]) -> Int { replies.sum(reply => reply.size) }

test "ALL gets the parts in order, each with its own header" {
  code = code_of([("1", ["a", "b", "c"].map(letter => letter.repeat(500)).join("\n"))])
  replies = ask_for_all(code, "1 2020-01-01")
  expect replies.map(reply => reply.size) == [663, 663, 706]
  expect replies.all(reply => field(reply, "digest") == "83693967096e530b")
  expect replies.map(reply => field(reply, "exceptions-follow")) == ["maybe", "maybe", "no"]
  expect replies == fetch_parts(code, "1 2020-01-01")
}

test "with ALL, a part still says that its clause continues and that exceptions follow" {
  replies = ask_for_all(code_of([("1", "{"a".repeat(900)}\nException: Sheds.")]), "1 2020-01-01")
  expect replies.map(reply => reply.size) == [961, 324]
  expect replies.map(reply => field(reply, "clause-continues")) == ["yes", "no"]
  expect replies.map(reply => field(reply, "exceptions-follow")) == ["yes", "no"]
}

test "ALL gets a part that brings the total to just three times the request, and no more" {
  code = code_of([("1", "a".repeat(902) + "\nException: Sheds.")])
  alone = fetch_parts(code, "1 2020-01-01")
  expect alone.size == 2 and total_size(alone) == 3 * 429
  expect ask_for_all(code, "1 2020-01-01", 429) == alone
  expect ask_for_all(code, "1 2020-01-01", 428) == alone[..1]
}

test "ALL doesn't skip a part to send a shorter one" {
  code = code_of([("1", "a".repeat(1600))])
  alone = fetch_parts(code, "1 2020-01-01")
  expect alone.size == 3 and alone[0].size + alone[2].size <= 3 * 400
  expect ask_for_all(code, "1 2020-01-01", 400) == alone[..1]
}

test "the largest request for ALL gets three full parts, even with the longest number" {
  number = "9".repeat(32)
  replies = ask_for_all(code_of([(number, "a".repeat(50_000))]), "{number} 2020-01-01")
  expect replies.map(reply => field(reply, "part")) == ["1/63", "2/63", "3/63"]
}

type ClauseSize = Int where 1 <= it <= 1000
type RequestSize = Int where 400 <= it <= 1200

test "ALL gets as many of the parts that come one by one as its size allows" (
  sizes: List<ClauseSize>,
  request_size: RequestSize,
) {
  code = code_of([("1", sizes.map(size => "a".repeat(size)).join("\n"))])
  var expected = fetch_parts(code, "1 2020-01-01")
  while total_size(expected) > 3 * request_size { expected.pop() }
  expect not expected.is_empty() and ask_for_all(code, "1 2020-01-01", request_size) == expected
}

test "ALL can't stand for a part or a digest, but it can be a section's number" {
  code = code_of([("ALL", "Scope.")])
  expect ask(code, "ALL 2020-01-01 {each("ALL 1", "1 ALL", "2 ALL", "All", "ALL.")}")
    == "ERROR bad-request\n"
  expect field(ask(code, "ALL 2020-01-01"), "status") == "in-force"
  expect ask(code, "ALL 2020-01-01 ALL") == ask(code, "ALL 2020-01-01")
}

test "the header gives the section's status on the date" {
  code =
    code_of([], [amend("2019-01-01", "1", adding("a")), amend("2020-01-01", "1", :delete_section)])
  (day, status) = each(
    ("2017-12-31", "before-edition"),
    ("2018-01-01", "no-such-section"),
    ("2019-12-31", "in-force"),
    ("2020-01-01", "deleted"),
    ("9999-12-31", "deleted"),
  )
  expect field(ask(code, "1 {day}"), "status") == status
}

test "a reused number says so, and what became of its earlier section, however it changed hands" {
  (leaving, fate) =
    each((renumbering("3"), "renumber 1 as 3"), (:delete_section, "delete section 1"))
  arriving = each(amend("2020-01-01", "1", adding("b")), amend("2020-01-01", "2", renumbering("1")))
  code = code_of([("1", "a"), ("2", "b")], [amend("2019-01-01", "1", leaving), arriving])
  expect field(ask(code, "1 2019-12-31"), "number-reused") == "no"

  reply = ask(code, "1 2020-01-01")
  expect field(reply, "number-reused") == "yes" and field(reply, "unapplied") == "0"
  expect body(reply).starts_with("b\n")
  expect body(reply).contains("\n2019-01-01 Ordinance 19-1: {fate} (a different section)\n")
}
