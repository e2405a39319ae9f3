test "only the target is replaced" {
  expect replace_target(["Depth.", "Bury it 6 inches deep.", "Mark it."], "6 inches", "1 foot")
    == ["Depth.", "Bury it 1 foot deep.", "Mark it."]
}

test "a target may begin or end its clause, or end before punctuation" {
  expect replace_target(["Steel or copper"], "Steel", "Iron") == ["Iron or copper"]
  expect replace_target(["Steel or copper"], " or copper", "") == ["Steel"]
  expect replace_target(["See 604.4, or 605."], "604.4", "1") == ["See 1, or 605."]
  expect replace_target(["See 604.4, or 605."], "605", "1") == ["See 604.4, or 1."]
  expect replace_target(["At 49°C—or “less”"], "less", "more") == ["At 49°C—or “more”"]
}

test "a clause that's left blank is dropped" {
  expect replace_target(["One.", "Two. ", "Three."], "Two.", "") == ["One.", "Three."]
}

test "wording that isn't there, exactly and in one clause, is missing" {
  target = each("lead pipe", "steel pipe", "Steel  pipe", "pipe Copper")
  expect replace_target(["Steel pipe", "Copper pipe"], Line(target), "x") fails :target_missing
  expect replace_target([], "pipe", "x") fails :target_missing
}

test "wording that's there twice is ambiguous, even if the two overlap" {
  expect replace_target(["Steel pipe", "Copper pipe"], "pipe", "x") fails :target_ambiguous
  expect replace_target(["no no no"], "no no", "x") fails :target_ambiguous
}

test "new clauses go after the one that holds the target" {
  expect insert_clauses(["A b c.", "D."], "b", ["X.", "Y."]) == ["A b c.", "X.", "Y.", "D."]
  expect insert_clauses(["A b c.", "D."], "e", ["X."]) fails :target_missing
}

test "a whole clause can always be quoted" (clause: Line, replacement: Line) {
  expect replace_target([clause], clause, replacement) == [replacement]
}
