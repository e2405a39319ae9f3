[
  {
    "ordinance": "19-14", "effective": "2019-07-01", "section": "305.4",
    "change": {"action": "replace", "target": "12 inches", "wording": "18 inches"}
  },
  {
    "ordinance": "20-2", "effective": "2020-03-01", "section": "305.4",
    "change": {"action": "renumber", "to": "305.6"}
  },
  {
    "ordinance": "21-3", "effective": "2021-02-01", "section": "305.6",
    "change": {"action": "replace", "target": "12 inches", "wording": "24 inches"}
  },
  {
    "ordinance": "23-9", "effective": "2023-01-01", "section": "305.6",
    "change": {"action": "insert_clauses", "clauses": ["Exception: Irrigation pipe that is drained in winter."]}
  }
]
