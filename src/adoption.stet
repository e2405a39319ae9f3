// What a new edition does to the code: it repeals all of it, and enacts its own sections, most of
// them under the ids of the sections that they continue.
part of code

fn Adoption.of(edition: Edition) -> Adoption {
  claim result.title == edition.title and result.effective == edition.effective

  Adoption { title: edition.title, effective: edition.effective }
}

spec fn Code.can_adopt(self, edition: Edition) -> Bool {
  not repeats_number(edition.sections)
    and (@printed.is_empty() or not repeats_former(edition.sections))
    and every version in @versions { version.since <= edition.effective }
}

fn Code.adopt(edit self, edition: Edition) {
  proved require @can_adopt(edition)

  // An edition never affects a date before it took effect.
  claim every number: Number {
    every date: Date {
      if date < edition.effective {
        identical(@look_up(number, date), (old self).look_up(number, date))
      }
    }
  }

  claim @adoptions == old @adoptions + [Adoption.of(edition)] and @earliest == old @earliest
  claim identical(@history, old @history)
  claim every version in @versions { version.since <= edition.effective }

  // From then on, each of its numbers finds that section's wording. It's the section that it
  // continues, or else one that there has never been.
  claim every section in edition.sections {
    every date: Date {
      if date >= edition.effective {
        @find(section.number, date) is some(found)
          and is_as_printed(found, section, edition)
          and @printed.get(section.number) == found.id
          and match continued_by(section, edition, old @printed) {
            some(id) => found.id == id
            none => found.id >= SectionId(old @versions.size)
          }
      }
    }
  }

  claim every number, _ in @printed {
    any section in edition.sections { section.number == number }
  }

  // Nothing else is in force, whatever number it's asked for by.
  claim every number: Number {
    every date: Date {
      if date >= edition.effective
          and @find(number, date) is some(found)
          and found.clauses is not none {
        any section in edition.sections { is_as_printed(found, section, edition) }
      }
    }
  }

  // A number that it doesn't print still finds the same section.
  claim every number: Number {
    every date: Date {
      if date >= edition.effective and edition.sections.all(section => section.number != number) {
        @find(number, date)?.id == (old self).find(number, date)?.id
      }
    }
  }

  spec before = self
  outgoing = sections_in_force(@versions)
  repealed = outgoing.map(version => Version { ..version, since: edition.effective, clauses: none })
  incoming = sections_of(edition, @printed, position: @versions.size + repealed.size)
  moves = moves_made(Adoption.of(edition), outgoing, incoming)
  prove every j in 0..incoming.size {
    every i in 0..j {
      incoming[i].number != incoming[j].number and incoming[i].id != incoming[j].id
    }
  }

  spec added = (repealed, incoming, moves)
  @adoptions.push(Adoption.of(edition))
  @printed = Map.of(incoming, version => (version.number, version.id))
  @versions.append(repealed)
  @versions.append(incoming)
  @moves.append(moves)

  proof earlier_dates_are_kept(before, self, added.0 + added.1, added.2, Adoption.of(edition))
  proof later_dates_find_enacted(before, self, added.0, added.1, edition.effective)
}

fn sections_in_force(versions: [Version]) -> List<Version> {
  claim every at, version in versions {
    if is_current(versions, at) and version.clauses is not none { result.has(version) }
  }

  claim every version in result {
    version.clauses is not none
      and any at in 0..versions.size { versions[at] == version and is_current(versions, at) }
  }

  var found = List<Version>(), seen = Set<SectionId>()
  for done, version in reverse versions {
    invariant every id: SectionId {
      seen.has(id) == any at in done..versions.size { versions[at].id == id }
    }

    invariant every at in done..versions.size {
      if is_current(versions, at) and versions[at].clauses is not none { found.has(versions[at]) }
    }

    if seen.add(version.id) and version.clauses is not none { found.push(version) }
  }

  found
}

// `printed` is the edition before, and `position` is where the first of these versions will go.
fn sections_of(edition: Edition, printed: Map<Text, SectionId>, position: Size) -> List<Version> {
  proved require position + edition.sections.size <= 1 << 56
  claim result.size == edition.sections.size
  claim every at, section in edition.sections {
    is_as_printed(result[at], section, edition)
      and result[at].id == (continued_by(section, edition, printed) else SectionId(position + at))
  }

  named = Set.of(edition.sections.filter_map(section => section.formerly))
  var versions = List<Version>()
  for at, section in edition.sections {
    invariant versions.size == at
    invariant every done in 0..at {
      is_as_printed(versions[done], edition.sections[done], edition)
        and versions[done].id
          == (continued_by(edition.sections[done], edition, printed)
            else SectionId(position + done))
    }

    continued = match section.formerly {
      some(former) => printed.get(former)
      none => if named.has(section.number) { none } else { printed.get(section.number) }
    }

    versions.push(Version {
      id: continued else SectionId(position + at),
      since: edition.effective,
      number: section.number,
      clauses: Frozen.of(section.clauses),
    })
  }

  versions
}

fn moves_made(edition: Adoption, outgoing: [Version], incoming: [Version]) -> List<Move> {
  claim every move in result { move.edition == edition }

  new_numbers = Map.of(incoming, version => (version.id, version.number))
  outgoing
    .map(was => Move { edition, section: was.id, from: was.number, to: new_numbers.get(was.id) })
    .filter(move => move.to != move.from)
}
