// Finds what the code said on a date: which section a number means, and what happened to it.
part of code

pub data Finding {
  edition: Adoption,  // the one that governs the date, or else the earliest
  version: Version?,
  history: List<Entry>,  // that edition's amendments
  lapsed: List<Entry>,   // the earlier editions' amendments that were applied
  moves: List<Move>,
}

// There are none if the section didn't exist, or had been deleted.
pub fn Finding.clauses(self) -> [Line] {
  claim if @version?.clauses is some(all) { result == all.value } else { result.is_empty() }

  if @version is some(version) and version.clauses is some(clauses) { clauses.value } else { [] }
}

// Finds the last section to have had this number, as it stood on `date`, whatever its number by
// then.
fn Code.find(self, number: Str, date: Date) -> Version? {
  claim (result is not none)
    == @versions.any(version => version.since <= date and version.number == number)

  // Nobody is given a section that never had their number.
  claim if result is some(found) {
    any version in @versions {
      version.id == found.id and version.since <= date and version.number == number
    }
  }

  // A section that's in force is always found by its own number, as it was last amended.
  claim every at, version in @versions {
    if is_current(@versions, at)
        and version.clauses is not none
        and version.since <= date
        and version.number == number {
      result == version
    }
  }

  named = try @versions.last_where(version => version.since <= date and version.number == number)
  @versions.last_where(version => version.since <= date and version.id == named.id)
}

// Returns every number that finds this section on `date`. It takes one pass, since a `find` for
// each failed amendment would be slow.
fn Code.numbers_finding(self, section: SectionId, date: Date) -> Set<Text> {
  claim every number: Text {
    result.has(number) == (last_named(@versions, number, date) == section)
  }

  var numbers = Set<Text>()
  for at, version in @versions {
    invariant every number: Text {
      numbers.has(number) == (last_named(@versions[..at], number, date) == section)
    }

    if version.since > date { continue }
    if version.id == section {
      numbers.add(version.number)
    } else {
      numbers.swap_remove(version.number)
    }
  }

  numbers
}

// Whether it's one of the section's own amendments, or failed on account of that section. Once a
// section has blocked a renumbering, later amendments to it may have been meant for the other one.
fn Entry.involves(self, section: SectionId) -> Bool {
  @section == section or @found == section or @blocked_by == section
}

// An amendment that failed may have been meant for any section that its numbers now find.
fn Entry.is_failure_under(self, numbers: Set<Text>) -> Bool {
  @problem is not none
    and (numbers.has(@amendment.section)
      or (@amendment.change is :renumber(NewNumber { to }) and numbers.has(to)))
}

// Whoever asks for a number needs to hear what became of the sections that had it before.
fn Entry.vacated(self, number: Str) -> Bool {
  @problem is none and @amendment.change is :renumber(_) | :delete_section and @number == number
}

// Returns the entries that someone who asks for `number` hears of. `section` is the one it finds.
fn Code.entries_for(self, number: Str, section: SectionId?, date: Date) -> List<Entry> {
  claim identical(
    result,
    @history.filter(entry => is_owed(entry, @versions, number, section, date)),
  )

  numbers = if section is some(id) { @numbers_finding(id, date) } else { Set.of([Text(number)]) }
  @history.filter(
    entry => entry.amendment.effective <= date
      and ((section is some(id) and entry.involves(id))
        or entry.is_failure_under(numbers)
        or entry.vacated(number))
  )
}

pub fn Code.look_up(self, number: Str, date: Date) -> Finding {
  claim result.version == @find(number, date)

  // Nothing in the answer is later than the date.
  claim if result.version is some(version) { version.since <= date }
  claim every entry in result.history { entry.amendment.effective <= date }
  claim every entry in result.lapsed { entry.amendment.effective <= date }
  claim every move in result.moves { move.edition.effective <= date }

  // An earlier edition's amendment is only ever given as lapsed, and then only if it was applied.
  spec first_day = result.edition.effective
  claim every entry in result.history { entry.amendment.effective >= first_day }
  claim every entry in result.lapsed {
    entry.amendment.effective < first_day and entry.problem is none
  }

  // Whoever asks for a number hears of each of that edition's failed amendments that mentions it,
  // or is recorded against its section.
  claim every entry in @history {
    if entry.problem is not none
        and first_day <= entry.amendment.effective <= date
        and (mentions(entry.amendment, number)
          or (result.version is some(version) and is_recorded_against(entry, version.id))) {
      result.history.has(entry)
    }
  }

  // They also hear of each that mentions any other number that finds the same section.
  claim every entry in @history {
    every other: Number {
      if entry.problem is not none
          and first_day <= entry.amendment.effective <= date
          and mentions(entry.amendment, other)
          and result.version is some(version)
          and @find(other, date)?.id == version.id {
        result.history.has(entry)
      }
    }
  }

  // They get all of the section's own amendments, too.
  claim every entry in @history {
    if entry.amendment.effective <= date
        and result.version is some(version)
        and entry.section == version.id {
      if entry.amendment.effective >= first_day {
        result.history.has(entry)
      } else {
        entry.problem is not none or result.lapsed.has(entry)
      }
    }
  }

  edition = @adoptions.last_where(adoption => adoption.effective <= date) else @earliest
  version = @find(number, date)
  entries = @entries_for(number, version?.id, date)
  Finding {
    edition,
    version,
    history: entries.filter(entry => entry.amendment.effective >= edition.effective),
    lapsed: entries.filter(
      entry => entry.amendment.effective < edition.effective and entry.problem is none
    ),
    moves: @moves.filter(
      move => move.edition.effective <= date
        and (move.section == version?.id or move.from == number)
    ),
  }
}
