import ./amendment { Change }
import ./samples { adding, amend, code_of, date, edition_for, lines, renumbering, replacing }

fn Code.wording(self, number: Str, day: Str) -> Text? {
  (try @look_up(number, date(day)).version?.clauses).value.join("\n")
}

fn Code.problems(self, number: Str, day: Str) -> List<Problem?> {
  @look_up(number, date(day)).history.map(entry => entry.problem)
}

test "each kind of change edits its own section's wording, and no other's" {
  (change, expected): (Change, Str) = each(
    (:insert_before(Edit { target: "pipe", wording: "steel " }), "Use steel pipe.\nTest it."),
    (:insert_after(Edit { target: "pipe", wording: " or tube" }), "Use pipe or tube.\nTest it."),
    (
      :insert_clauses(NewClauses { after: "pipe", clauses: lines("A.") }),
      "Use pipe.\nA.\nTest it.",
    ),
    (:insert_clauses(NewClauses { after: none, clauses: lines("A.") }), "Use pipe.\nTest it.\nA."),
    (:delete(Target { target: " it" }), "Use pipe.\nTest."),
    (:replace_section(Clauses { clauses: lines("A.") }), "A."),
    (replacing("pipe", "tube"), "Use tube.\nTest it."),
  )
  code =
    code_of([("1", "Use pipe.\nTest it."), ("2", "Use pipe.")], [amend("2019-07-01", "1", change)])
  expect code.wording("1", "2019-07-01") == expected
  expect code.wording("2", "2019-07-01") == "Use pipe."
}

test "an amendment starts on the day that it takes effect" {
  code = code_of([("1", "12 inches")], [amend("2019-07-01", "1", replacing("12", "18"))])
  expect code.wording("1", "2017-12-31") is none
  expect code.wording("1", "2019-06-30") == "12 inches" and code.problems("1", "2019-06-30") == []
  expect code.wording("1", "2019-07-01") == "18 inches"
    and code.problems("1", "2019-07-01") == [none]
  expect code.wording("1", "9999-12-31") == "18 inches"
}

test "amendments apply by date, and on one day in the file's order" {
  code = code_of(
    [("1", "a")],
    [
      amend("2020-01-01", "1", replacing("b", "c")),
      amend("2020-01-01", "1", replacing("c", "d")),
      amend("2019-01-01", "1", replacing("a", "b")),
    ],
  )
  expect code.wording("1", "2019-12-31") == "b"
  expect code.wording("1", "2020-01-01") == "d"
}

test "an amendment that can't be applied changes nothing, is reported, and doesn't stop the next" {
  code = code_of(
    [("1", "a a b")],
    [
      amend("2019-01-01", "1", replacing("c", "x")),
      amend("2019-01-01", "1", replacing("a", "x")),
      amend("2019-01-01", "2", replacing("b", "x")),
      amend("2020-01-01", "1", replacing("b", "c")),
    ],
  )
  expect code.wording("1", "2019-01-01") == "a a b"
  expect code.wording("1", "2020-01-01") == "a a c"
  expect code.problems("1", "2020-01-01") == [:target_missing, :target_ambiguous, none]
  expect code.problems("2", "2020-01-01") == [:no_such_section]
}

test "an amendment can't be older than the only edition" {
  expect code_of(
    [("1", "a")],
    [amend("2017-12-31", "1", replacing("a", "b"))],
  ) fails :older_than_edition("19-1")
  expect code_of([("1", "a")], [amend("2018-01-01", "1", replacing("a", "b"))])
      .wording("1", "2018-01-01")
    == "b"
}

test "a section is in force from when it's added until it's deleted" {
  code = code_of(
    [],
    [
      amend("2019-01-01", "1", adding("a")),
      amend("2019-06-01", "1", adding("b")),
      amend("2020-01-01", "1", :delete_section),
      amend("2020-06-01", "1", replacing("a", "b")),
    ],
  )
  expect code.wording("1", "2018-12-31") is none
  expect code.wording("1", "2019-12-31") == "a"
  expect code.wording("1", "2020-01-01") is none
  expect code.problems("1", "2021-01-01") == [none, :number_taken, none, :section_deleted]
}

test "a subsection doesn't move or go with its parent" {
  change = each(renumbering("605"), :delete_section)
  code = code_of([("604.4", "a"), ("604.4.1", "b")], [amend("2019-01-01", "604.4", change)])
  expect code.wording("604.4.1", "2019-01-01") == "b"
    and code.problems("604.4.1", "2019-01-01") == []
  expect code.wording("605.1", "2019-01-01") is none
}

test "any number that a section has had finds it, but not one that it has yet to get" {
  code = code_of(
    [("1", "a")],
    [
      amend("2019-01-01", "1", renumbering("2")),
      amend("2020-01-01", "2", renumbering("3")),
      amend("2020-01-01", "1", replacing("a", "b")),
    ],
  )
  expect code.wording(each("1", "2", "3"), "2020-01-01") == "b"
  expect code.wording("2", "2019-12-31") == "a"
  expect code.wording("3", "2019-12-31") is none
}

test "an old number follows its own section, and not a later one with a number that it passed through" {
  code = code_of(
    [("1", "a")],
    [
      amend("2019-01-01", "1", renumbering("2")),
      amend("2019-01-01", "2", renumbering("3")),
      amend("2019-01-01", "2", adding("b")),
    ],
  )
  expect code.wording("1", "2019-01-01") == "a" and code.wording("2", "2019-01-01") == "b"
}

test "two sections can swap numbers by way of a third, but can't share one" {
  code = code_of(
    [("1", "a"), ("2", "b")],
    [
      amend("2019-01-01", "1", renumbering("2")),
      amend("2020-01-01", "1", renumbering("x")),
      amend("2020-01-01", "2", renumbering("1")),
      amend("2020-01-01", "x", renumbering("2")),
    ],
  )
  expect code.problems("1", "2019-01-01") == [:number_taken]
  expect code.wording("1", "2019-01-01") == "a" and code.wording("2", "2019-01-01") == "b"
  expect code.wording("1", "2020-01-01") == "b" and code.wording("2", "2020-01-01") == "a"
}

test "the latest edition to have taken effect governs, with its own amendments alone" {
  code = Code(
    [edition_for(2024, [("1", "", "new a")]), edition_for(2018, [("1", "", "a")])],
    [
      amend("2024-01-01", "1", replacing("new", "local")),
      amend("2023-12-31", "1", replacing("a", "b")),
    ],
  )
  (day, title, wording): (Str, Str, Text?) = each(
    ("2017-12-31", "Code 2018", none),
    ("2023-12-30", "Code 2018", "a"),
    ("2023-12-31", "Code 2018", "b"),
    ("2024-01-01", "Code 2024", "local a"),
    ("9999-12-31", "Code 2024", "local a"),
  )
  expect code.look_up("1", date(day)).edition.title == title and code.wording("1", day) == wording
}

test "an amendment can be older than any edition but the earliest" {
  editions = [edition_for(2024, []), edition_for(2018, [])]
  expect Code(editions, [amend("2017-12-31", "1", adding("a"))]) fails :older_than_edition("19-1")
  expect Code(editions, [amend("2018-01-01", "1", adding("a"))]).wording("1", "2018-01-01") == "a"
}

test "a former number is the printed one, whatever the city did with it" {
  code = Code(
    [
      edition_for(2018, [("1", "", "a"), ("2", "", "b")]),
      edition_for(2024, [("3", "1", "new a"), ("4", "2", "new b")]),
    ],
    [
      amend("2019-01-01", "1", renumbering("x")),
      amend("2019-01-01", "2", renumbering("1")),
      amend("2019-01-01", "1", :delete_section),
    ],
  )
  expect code.wording(each("x", "3"), "2024-01-01") == "new a"
  expect code.wording(each("1", "2", "4"), "2024-01-01") == "new b"
}

test "a section is new if another's former number names the one that had its own" {
  code = Code(
    [edition_for(2018, [("1", "", "a")]), edition_for(2024, [("1", "", "b"), ("2", "1", "new a")])],
    [amend("2019-01-01", "1", renumbering("x"))],
  )
  expect code.wording("1", "2024-01-01") == "b"
  expect code.wording(each("x", "2"), "2024-01-01") == "new a"
}

test "an edition doesn't continue a section that the city added, or that was dropped earlier" {
  code = Code(
    [
      edition_for(2018, [("1", "", "a")]),
      edition_for(2021, []),
      edition_for(2024, [("1", "", "c"), ("2", "", "d")]),
    ],
    [
      amend("2019-01-01", "1", renumbering("x")),
      amend("2022-01-01", "y", adding("b")),
      amend("2022-01-01", "y", renumbering("2")),
    ],
  )
  expect code.wording("1", "2024-01-01") == "c" and code.wording("2", "2024-01-01") == "d"
  expect code.wording(each("x", "y"), "2024-01-01") is none
}
