// Shows that a lookup passes over what a later amendment or edition adds to the code.
part of code

// A lookup passes over a later entry, and the version that came with it.
proof fn later_entry_is_passed_over(before: Code, after: Code, number: Number, date: Date) {
  require identical(after, Code { ..before, versions: after.versions, history: after.history })
  require after.history.last() is some(entry)
    and entry.amendment.effective > date
    and identical(after.history, before.history + [entry])
  require identical(after.versions, before.versions)
    or (after.versions.last() is some(version)
      and version.since > date
      and identical(after.versions, before.versions + [version]))
  claim identical(after.look_up(number, date), before.look_up(number, date))

  prove after.find(number, date) == before.find(number, date)

  same_entries_are_owed(before, after, after.history[before.history.size..], number, date)
}

proof fn earlier_dates_are_kept(
  before: Code,
  after: Code,
  versions: [Version],
  moves: [Move],
  adoption: Adoption,
) {
  require after.earliest == before.earliest, after.adoptions == before.adoptions + [adoption]
  require identical(after.history, before.history)
  require after.versions == before.versions + versions, after.moves == before.moves + moves
  require every version in versions { version.since == adoption.effective }
  require every move in moves { move.edition == adoption }
  claim every number: Number {
    every date: Date {
      if date < adoption.effective {
        identical(after.look_up(number, date), before.look_up(number, date))
      }
    }
  } by {
    prove after.find(number, date) == before.find(number, date)
    if date < adoption.effective {
      same_entries_are_owed(before, after, [], number, date)
      same_moves_are_found(before, after, moves, number, date)
    }
  }
}

proof fn same_entries_are_owed(
  before: Code,
  after: Code,
  later: [Entry],
  number: Number,
  date: Date,
) {
  require identical(after.history, before.history + later)
  require every entry in later { entry.amendment.effective > date }
  require every other: Text {
    last_named(after.versions, other, date) == last_named(before.versions, other, date)
  }

  spec section = before.find(number, date)?.id
  claim identical(
    after.entries_for(number, section, date),
    before.entries_for(number, section, date),
  )

  filter_same(
    before.history,
    entry => is_owed(entry, before.versions, number, section, date),
    entry => is_owed(entry, after.versions, number, section, date),
  )
}

proof fn same_moves_are_found(
  before: Code,
  after: Code,
  later: [Move],
  number: Number,
  date: Date,
) {
  require after.moves == before.moves + later
  require every move in later { move.edition.effective > date }
  require after.find(number, date) == before.find(number, date)
  claim after.look_up(number, date).moves == before.look_up(number, date).moves
}
