test "a clause with none of the words isn't an exception" {
  expect not is_exception(each("Pipe shall be as follows:", "1. Steel.", "2. Copper."))
}

test "an exception may be within a sentence" {
  expect is_exception(
    each("Sleeve it, except in sand.", "UNLESS buried, paint it.", "Sheds are exempt.")
  )
}

test "the start of a list of exceptions counts as an exception" {
  opening = each(
    "Exceptions:",
    "EXCEPTIONS",
    "Ex\u{ad}cep\u{ad}tions:",
    "Exception No. 1: Sheds.",
    "Exemptions.",
    "Sleeve it, except in:",
    "Sleeve it, except as follows.",
    "Sleeve it unless it's listed below.",
    "Sleeve it unless one of these holds",
  )
  expect is_exception(opening)
}
