import ./samples { adding, amend, code_of, date, renumbering, replacing }

const edition_line = "Edition: Model Code, in force from 2018-01-01"

fn sample_answer(number: Number, day: Str) -> Answer {
  code = code_of(
    [("1", "Use steel.")],
    [
      amend("2019-01-01", "1", renumbering("2")),
      amend("2019-02-01", "1", replacing("steel", "copper")),
      amend("2020-01-01", "1", adding("Use brass.")),
      amend("2021-01-01", "2", :delete_section),
    ],
  )
  assemble(code, number, date(day))
}

test "a renumbered section is given with its new number and all of its history" {
  answer = sample_answer(each("1", "2"), "2019-12-31")
  expect answer.status == :in_force and answer.section == "2" and not answer.is_reused
  expect answer.text == """
    Use copper.

    {edition_line}
    2019-01-01 Ordinance 7: renumber 1 as 2
    2019-02-01 Ordinance 7: in 1, replace "steel" with "copper" (by then it was 2)

    """
}

test "a number that's used again says where its earlier section went" {
  answer = sample_answer("1", "2020-01-01")
  expect answer.status == :in_force and answer.section == "1" and answer.is_reused
  expect answer.text == """
    Use brass.

    {edition_line}
    2019-01-01 Ordinance 7: renumber 1 as 2 (a different section)
    2020-01-01 Ordinance 7: add section 1

    """
}

test "a deleted section has a history and no wording" {
  answer = sample_answer("2", "2021-01-01")
  expect answer.status == :deleted
  expect answer.text.starts_with("\n{edition_line}\n")
  expect answer.text.ends_with("2021-01-01 Ordinance 7: delete section 2\n")
}
