import ./amendment { Edit, NewClauses, Target }
import ./edition { Edition }
import ./samples { adding, amend, code_of, date, edition_for, renumbering, replacing }

const line_of_2018 = "Edition: Code 2018, in force from 2018-01-01"

fn sample_answer(number: Number, day: Str) -> Answer {
  code = code_of(
    [("1", "Use steel.")],
    [
      amend("2019-01-01", "1", renumbering("2")),
      amend("2019-02-01", "1", replacing("steel", "copper")),
      amend("2020-01-01", "1", adding("Use brass.")),
      amend("2021-01-01", "2", :delete_section),
    ],
  )
  assemble(code, number, date(day))
}

test "a renumbered section is given with its new number and all of its history" {
  answer = sample_answer(each("1", "2"), "2019-12-31")
  expect answer.status == :in_force and answer.section == "2" and not answer.is_reused
  expect answer.text == """
    Use copper.

    {line_of_2018}
    2019-01-01 Ordinance 19-1: renumber 1 as 2
    2019-02-01 Ordinance 19-1: in 1, replace "steel" with "copper" (by then it was 2)

    """
}

test "a number that's used again says where its earlier section went" {
  answer = sample_answer("1", "2020-01-01")
  expect answer.status == :in_force and answer.section == "1" and answer.is_reused
  expect answer.text == """
    Use brass.

    {line_of_2018}
    2019-01-01 Ordinance 19-1: renumber 1 as 2 (a different section)
    2020-01-01 Ordinance 19-1: add section 1

    """
}

test "a deleted section has a history and no wording" {
  answer = sample_answer("2", "2021-01-01")
  expect answer.status == :deleted
  expect answer.text.starts_with("\n{line_of_2018}\n")
  expect answer.text.ends_with("2021-01-01 Ordinance 19-1: delete section 2\n")
}

test "a section that loses its last clause is still in force, and can be given another" {
  code = code_of(
    [("1", "Use steel.")],
    [
      amend("2019-01-01", "1", :delete(Target { target: "Use steel." })),
      amend("2021-01-01", "1", :insert_clauses(NewClauses {
        after: none,
        clauses: ["Use brass."],
      })),
    ],
  )
  (day, wording) = each(("2020-01-01", ""), ("2021-01-01", "Use brass.\n"))
  answer = assemble(code, "1", date(day))
  expect answer.status == :in_force and answer.unapplied == 0
  expect answer.text.starts_with("{wording}\n{line_of_2018}\n")
}

test "each amendment that fails is reported with its own reason" {
  code = code_of(
    [("2", "Use brass.")],
    [
      amend("2019-01-01", "1", replacing("steel", "iron")),
      amend("2019-02-01", "1", adding("Use steel pipe and steel straps.")),
      amend("2019-03-01", "1", replacing("steel", "iron")),
      amend("2019-04-01", "1", replacing("lead", "iron")),
      amend("2019-05-01", "1", renumbering("2")),
      amend("2019-06-01", "1", :delete_section),
      amend("2019-07-01", "1", replacing("pipe", "tube")),
    ],
  )
  answer = assemble(code, "1", date("2020-01-01"))
  expect answer.unapplied == 5 and not answer.is_reused
  expect answer.text == """

    {line_of_2018}
    2019-01-01 Ordinance 19-1: NOT APPLIED, as there was no such section: in 1, replace "steel" with "iron"
    2019-02-01 Ordinance 19-1: add section 1
    2019-03-01 Ordinance 19-1: NOT APPLIED, as its target wording appeared more than once: in 1, replace "steel" with "iron"
    2019-04-01 Ordinance 19-1: NOT APPLIED, as its target wording was missing: in 1, replace "lead" with "iron"
    2019-05-01 Ordinance 19-1: NOT APPLIED, as that number was in use: renumber 1 as 2
    2019-06-01 Ordinance 19-1: delete section 1
    2019-07-01 Ordinance 19-1: NOT APPLIED, as the section had been deleted: in 1, replace "pipe" with "tube"

    """
}

test "a renumbering that fails is reported under the number that it would have given" {
  code = code_of(
    [("1", "Use steel."), ("2", "Use brass.")],
    [
      amend("2019-01-01", "1", renumbering("2")),
      amend("2019-01-01", "2", renumbering("3")),
      amend("2019-01-01", "9", renumbering("4")),
    ],
  )
  (number, failure): (Number, Str) = each(
    ("2", "that number was in use: renumber 1 as 2"),
    ("3", "that number was in use: renumber 1 as 2"),
    ("4", "there was no such section: renumber 9 as 4"),
  )
  answer = assemble(code, number, date("2019-01-01"))
  expect answer.unapplied == 1 and not answer.is_reused
  expect answer.text.contains("NOT APPLIED, as {failure}")
}

// An ordinance amends section 7, and only then gives section 1 that number.
fn amended_before_renumbering(renumbered: Str) -> Code {
  code_of(
    [("1", "Use steel pipe.")],
    [
      amend("2019-01-01", "7", :insert_after(Edit { target: "steel", wording: " or copper" })),
      amend(renumbered, "1", renumbering("7")),
    ],
  )
}

const early_insertion = `2019-01-01 Ordinance 19-1: NOT APPLIED, as there was no such section: in 7, insert " or copper" after "steel"`

test "a failed amendment is shown with the section that later takes its number, by either number" {
  answer = assemble(amended_before_renumbering("2019-01-01"), each("1", "7"), date("2020-01-01"))
  expect answer.section == "7" and answer.unapplied == 1
  expect answer.text == """
    Use steel pipe.

    {line_of_2018}
    {early_insertion}
    2019-01-01 Ordinance 19-1: renumber 1 as 7

    """
}

test "a failed amendment is shown with a section only from the day that its number finds it" {
  (number, day, status, unapplied): (Number, Str, Status, Int) = each(
    ("1", "2019-05-31", :in_force, 0),
    ("7", "2019-05-31", :no_such_section, 1),
    ("1", "2019-06-01", :in_force, 1),
    ("7", "2019-06-01", :in_force, 1),
  )
  answer = assemble(amended_before_renumbering("2019-06-01"), number, date(day))
  expect answer.status == status and answer.unapplied == unapplied
  expect answer.text.count(early_insertion) == unapplied
}

test "an earlier edition's amendment is marked as lapsed, or left out if it failed" {
  code = Code(
    [edition_for(2018, [("1", "", "Use steel.")]), edition_for(2024, [("1", "", "Use pipe.")])],
    [
      amend("2019-01-01", "1", replacing("lead", "iron")),
      amend("2023-12-31", "1", replacing("steel", "copper")),
      amend("2024-01-01", "1", replacing("copper", "brass")),
    ],
  )
  eve = assemble(code, "1", date("2023-12-31"))
  expect eve.unapplied == 1 and not eve.text.contains("LAPSED")

  answer = assemble(code, "1", date("2024-01-01"))
  expect answer.unapplied == 1
  expect answer.text == """
    Use pipe.

    Edition: Code 2024, in force from 2024-01-01
    2023-12-31 Ordinance 19-1: LAPSED: in 1, replace "steel" with "copper"
    2024-01-01 Ordinance 19-1: NOT APPLIED, as its target wording was missing: in 1, replace "copper" with "brass"

    """
}

test "a number is still reused after the amendment that freed it has lapsed" {
  code = Code(
    [edition_for(2018, [("1", "", "A.")]), edition_for(2024, [("1", "", "B."), ("2", "1", "C.")])],
    [amend("2019-01-01", "1", renumbering("2"))],
  )
  answer = assemble(code, "1", date("2024-01-01"))
  expect answer.is_reused
  expect answer.text.ends_with(
    "\n2019-01-01 Ordinance 19-1: LAPSED: renumber 1 as 2 (a different section)\n"
  )
}

fn lettered_edition() -> Edition {
  edition_for(2018, [("1", "", "A."), ("2", "", "B."), ("3", "", "C.")])
}

const line_of_2024 = "Edition: Code 2024, in force from 2024-01-01"

test "a new edition undoes the city's repeals, renumberings and additions" {
  code = Code(
    [
      lettered_edition(),
      edition_for(2024, [("1", "", "New A."), ("2", "", "New B."), ("3", "", "New C.")]),
    ],
    [
      amend("2019-01-01", "1", :delete_section),
      amend("2019-01-01", "2", renumbering("7")),
      amend("2019-01-01", "9", adding("D.")),
    ],
  )
  lapsed = "2019-01-01 Ordinance 19-1: LAPSED:"
  moved = "2024-01-01 Edition Code 2024:"
  (number, section, wording, history): (Number, Str, Str, Text) = each(
    ("3", "3", "New C.\n", ""),
    ("1", "1", "New A.\n", "{lapsed} delete section 1\n"),
    ("2", "2", "New B.\n", "{lapsed} renumber 2 as 7\n{moved} renumber 7 as 2\n"),
    ("7", "2", "New B.\n", "{lapsed} renumber 2 as 7\n{moved} renumber 7 as 2\n"),
    ("9", "9", "", "{lapsed} add section 9\n{moved} delete section 9\n"),
  )
  answer = assemble(code, number, date("2024-01-01"))
  expect answer.status == if number == "9" { Status.deleted } else { Status.in_force }
  expect answer.section == section and not answer.is_reused
  expect answer.text == "{wording}\n{line_of_2024}\n{history}"
}

test "numbers can swap, and a section is followed through every edition" {
  code = Code(
    [
      lettered_edition(),
      edition_for(2021, [("1", "2", "New B."), ("2", "1", "New A."), ("4", "3", "New C.")]),
      edition_for(2024, [("5", "4", "Newest C.")]),
    ],
    [amend("2025-01-01", "3", replacing("Newest", "Local"), ordinance: "25-1")],
  )
  (number, other, wording): (Number, Str, Str) = each(("1", "2", "New B."), ("2", "1", "New A."))
  swapped = assemble(code, number, date("2021-01-01"))
  expect swapped.is_reused and swapped.text == """
    {wording}

    Edition: Code 2021, in force from 2021-01-01
    2021-01-01 Edition Code 2021: renumber {number} as {other} (a different section)
    2021-01-01 Edition Code 2021: renumber {other} as {number}

    """

  followed = assemble(code, "3", date("2025-01-01"))
  expect followed.section == "5" and not followed.is_reused
  expect followed.text == """
    Local C.

    {line_of_2024}
    2021-01-01 Edition Code 2021: renumber 3 as 4
    2024-01-01 Edition Code 2024: renumber 4 as 5
    2025-01-01 Ordinance 25-1: in 3, replace "Newest" with "Local" (by then it was 5)

    """
}
