// Shows what a number finds once an edition has added its versions.
part of code

// Whether, on `day`, each section that was in force was repealed, and then others were enacted.
spec fn is_replaced(
  before: Code,
  after: Code,
  repealed: [Version],
  enacted: [Version],
  day: Date,
) -> Bool {
  after.versions == before.versions + repealed + enacted
    and (every version in before.versions { version.since <= day })
    and (every version in enacted { version.since == day })
    and (every j in 0..enacted.size {
      every i in 0..j {
        enacted[i].number != enacted[j].number and enacted[i].id != enacted[j].id
      }
    })
    and (every at, was in before.versions {
      if is_current(before.versions, at) and was.clauses is not none {
        any version in repealed { version.id == was.id }
      }
    })
    and every version in repealed {
      version.since == day and version.clauses is none and any at, was in before.versions {
        is_current(before.versions, at)
          and was.clauses is not none
          and was.id == version.id
          and was.number == version.number
      }
    }
}

proof fn later_dates_find_enacted(
  before: Code,
  after: Code,
  repealed: [Version],
  enacted: [Version],
  day: Date,
) {
  require is_replaced(before, after, repealed, enacted, day)
  require every version in enacted { version.clauses is not none }
  claim every version in enacted {
    every date: Date {
      if date >= day { after.find(version.number, date) == version }
    }
  }

  claim every number: Number {
    every date: Date {
      if date >= day and after.find(number, date) is some(found) and found.clauses is not none {
        enacted.has(found)
      }
    }
  }

  claim every number: Number {
    every date: Date {
      if date >= day and enacted.all(version => version.number != number) {
        after.find(number, date)?.id == before.find(number, date)?.id
      }
    }
  } by {
    last_holder_is_found(before, number, date)
    last_holder_is_found(after, number, date)
  }
}

proof fn last_holder_is_found(code: Code, number: Number, date: Date) {
  claim code.find(number, date)?.id == last_named(code.versions, number, date)
}
