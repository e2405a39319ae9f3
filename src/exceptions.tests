test "a section with no exception needs no warning" {
  expect clauses_to_read([]) == 0
  expect clauses_to_read(["Pipe shall be as follows:", "1. Steel.", "2. Copper."]) == 0
}

test "an exception within a sentence ends with its clause" {
  clause = each("Sleeve it, except in sand.", "UNLESS buried, paint it.", "Sheds are exempt.")
  expect clauses_to_read(["Scope.", Line(clause), "Test it."]) == 2
  expect clauses_to_read([Line(clause), "Scope.", Line(clause), "Test it."]) == 3
}

test "everything after the start of a list of exceptions is one of them" {
  opening = each(
    "Exceptions:",
    "EXCEPTIONS",
    "Exception No. 1: Sheds.",
    "Exemptions.",
    "Sleeve it, except in:",
    "Sleeve it, except as follows.",
    "Sleeve it unless it's listed below.",
    "Sleeve it unless one of these holds",
  )
  expect clauses_to_read(["Scope.", Line(opening), "1. Sheds.", "2. Barns."]) == 4
}
