{
  "title": "Sample Plumbing Code 2018",
  "effective": "2018-01-01",
  "sections": [
    {
      "number": "305.4",
      "clauses": [
        "Freezing.",
        "Water pipe shall be buried at least 12 inches below grade."
      ]
    },
    {
      "number": "504.7",
      "clauses": [
        "Pans under water heaters.",
        "Where a leak from a storage water heater could damage the building, the heater shall stand in a pan of galvanized steel, aluminum or another approved material.",
        "The pan shall be at least 1 1/2 inches deep, and large enough to catch all that drips or condenses from the heater and from its fittings.",
        "The pan shall be drained by an indirect waste pipe of at least 3/4 inch, which shall run with a continuous fall, and shall have no trap and no valve.",
        "The drain shall end over a floor drain or a waste receptor, or outside the building between 6 and 24 inches above the ground, where an occupant can see it.",
        "A plastic pan shall not be placed under a heater that burns gas or oil, and no pan shall receive the discharge of a relief valve.",
        "Exceptions:",
        "1. A replacement heater needs no pan drain where none was installed before.",
        "2. A heater on a concrete floor that slopes to a drain needs no pan."
      ]
    }
  ]
}
