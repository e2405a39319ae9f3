{
  "title": "Sample Plumbing Code 2024",
  "effective": "2024-01-01",
  "sections": [
    {
      "number": "305.5",
      "formerly": "305.4",
      "clauses": [
        "Freezing.",
        "Water and sewer pipe shall be buried at least 12 inches below grade."
      ]
    },
    {
      "number": "504.7",
      "clauses": [
        "Pans under water heaters.",
        "Where a leak from a storage water heater could damage the building, the heater shall stand in an approved pan with a drain."
      ]
    }
  ]
}
