test "each action in the file is written into the history as what it is" {
  (change, expected) = each(
    (`"insert_before", "target": "a", "wording": "b "`, `in 1, insert "b " before "a"`),
    (`"insert_after", "target": "a", "wording": " b"`, `in 1, insert " b" after "a"`),
    (`"insert_clauses", "after": "a", "clauses": ["b"]`, `in 1, insert 1 clause after "a"`),
    (`"insert_clauses", "clauses": ["b", "c"]`, "in 1, insert 2 clauses at the end"),
    (`"delete", "target": "a"`, `in 1, delete "a"`),
    (`"replace", "target": "a", "wording": "b"`, `in 1, replace "a" with "b"`),
    (`"add_section", "clauses": ["b"]`, "add section 1"),
    (`"replace_section", "clauses": ["b"]`, "replace all of section 1"),
    (`"delete_section"`, "delete section 1"),
    (`"renumber", "to": "2"`, "renumber 1 as 2"),
  )
  amendment = json.decode<Amendment>("""
    \{"ordinance": "7", "effective": "2019-01-01", "section": "1", "change": \{"action": {change}}}
    """)
  expect amendment.instruction() == expected
}
