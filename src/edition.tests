import ./samples { edition_for }

test "editions are put in the order that they took effect" {
  years = each([2018, 2021, 2024], [2024, 2021, 2018], [2021, 2024, 2018])
  expect in_sequence(years.map(year => edition_for(year, []))).map(edition => edition.title)
    == ["Code 2018", "Code 2021", "Code 2024"]
}

test "two editions can't take effect on one day" {
  reprint = Edition { ..edition_for(2018, []), title: "Reprint" }
  expect in_sequence([edition_for(2018, []), edition_for(2024, []), reprint]) fails :same_day(
    "Reprint",
    "Code 2018",
  )
}

test "no edition can use a number twice" {
  twice = edition_for(2021, [("1", "", "a"), ("2", "", "b"), ("1", "", "c")])
  expect in_sequence([twice, edition_for(each(2018, 2024), [])]) fails :repeated_number(
    "Code 2021",
    "1",
  )
}

test "a former number has to be printed in the edition just before" {
  former = each("1", "3", "2, 4")
  expect in_sequence([
    edition_for(2018, [("1", "", "a")]),
    edition_for(2021, [("2", "1", "a"), ("4", "", "b")]),
    edition_for(2024, [("3", former, "a")]),
  ]) fails :unknown_former("Code 2024", _)
}

test "two sections can't have the same former number" {
  expect in_sequence([
    edition_for(2018, [("1", "", "a")]),
    edition_for(2024, [("1", "1", "a"), ("2", "", "b"), ("3", "1", "c")]),
  ]) fails :repeated_former("Code 2024", "1")
}

test "the earliest edition's former numbers are ignored" {
  earliest = edition_for(2018, [("1", "9", "a"), ("2", "9", "b"), ("3", "7 and 8", "c")])
  later = edition_for(2024, [("2", "1", "a")])
  expect in_sequence([later, earliest]) == [earliest, later]
}
