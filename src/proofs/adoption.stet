// Shows what a number finds once an edition has added its versions.
part of code

proof fn later_additions_are_passed_over(
  before: Code,
  after: Code,
  versions: [Version],
  moves: [Move],
  adoption: Adoption,
  number: Number,
  date: Date,
) {
  require date < adoption.effective
  require after.earliest == before.earliest, after.adoptions == before.adoptions + [adoption]
  require identical(after.history, before.history)
  require after.versions == before.versions + versions, after.moves == before.moves + moves
  require every version in versions { version.since == adoption.effective }
  require every move in moves { move.edition == adoption }
  claim identical(after.look_up(number, date), before.look_up(number, date))

  prove after.find(number, date) == before.find(number, date)
  prove after.look_up(number, date).moves == before.look_up(number, date).moves
}

// Whether, on `day`, each section that was in force was repealed, and then others were enacted.
spec fn is_replaced(
  before: Code,
  after: Code,
  repealed: [Version],
  enacted: [Version],
  day: Date,
) -> Bool {
  after.versions == before.versions + repealed + enacted
    and (every version in before.versions { version.since <= day })
    and (every version in enacted { version.since == day })
    and (every j in 0..enacted.size {
      every i in 0..j {
        enacted[i].number != enacted[j].number and enacted[i].id != enacted[j].id
      }
    })
    and (every at, was in before.versions {
      if is_current(before.versions, at) and was.clauses is not none {
        any version in repealed { version.id == was.id }
      }
    })
    and every version in repealed {
      version.since == day and version.clauses is none and any at, was in before.versions {
        is_current(before.versions, at)
          and was.clauses is not none
          and was.id == version.id
          and was.number == version.number
      }
    }
}

proof fn enacted_is_found(
  before: Code,
  after: Code,
  repealed: [Version],
  enacted: [Version],
  day: Date,
  at: Int,
  date: Date,
) {
  require is_replaced(before, after, repealed, enacted, day), 0 <= at < enacted.size, date >= day
  require enacted[at].clauses is not none
  claim after.find(enacted[at].number, date) == enacted[at]
}

proof fn only_enacted_is_in_force(
  before: Code,
  after: Code,
  repealed: [Version],
  enacted: [Version],
  day: Date,
  number: Number,
  date: Date,
) {
  require is_replaced(before, after, repealed, enacted, day), date >= day
  claim if after.find(number, date) is some(found) and found.clauses is not none {
    enacted.has(found)
  }
}

proof fn other_numbers_are_kept(
  before: Code,
  after: Code,
  repealed: [Version],
  enacted: [Version],
  day: Date,
  number: Number,
  date: Date,
) {
  require is_replaced(before, after, repealed, enacted, day), date >= day
  require enacted.all(version => version.number != number)
  claim after.find(number, date)?.id == before.find(number, date)?.id

  named = after.versions.last_where(version => version.since <= date and version.number == number)
  was_named =
    before.versions.last_where(version => version.since <= date and version.number == number)
  prove after.find(number, date)?.id == named?.id
  prove before.find(number, date)?.id == was_named?.id
}
