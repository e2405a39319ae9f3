// What a new edition does to the code: it repeals all of it, and enacts its own sections, most of
// them under the ids of the sections that they continue.
part of code

fn Adoption.of(edition: Edition) -> Adoption {
  Adoption { title: edition.title, effective: edition.effective }
}

fn Code.adopt(edit self, edition: Edition) {
  proved require every version in @versions { version.since <= edition.effective }
  proved require not repeats_number(edition.sections)
  proved require @printed.is_empty() or not repeats_former(edition.sections)

  outgoing = sections_in_force(@versions)
  repealed = outgoing.map(version => Version { ..version, since: edition.effective, clauses: none })
  incoming = sections_of(edition, @printed, position: @versions.size + repealed.size)

  @adoptions.push(Adoption.of(edition))
  @moves.append(moves_made(Adoption.of(edition), outgoing, incoming))
  @printed = Map.of(incoming, version => (version.number, version.id))
  @versions.append(repealed)
  @versions.append(incoming)
}

fn sections_in_force(versions: [Version]) -> List<Version> {
  var found = List<Version>(), seen = Set<SectionId>()
  for version in reverse versions {
    if seen.add(version.id) and version.clauses is not none { found.push(version) }
  }

  found
}

// `printed` is the edition before, and `position` is where the first of these versions will go.
fn sections_of(edition: Edition, printed: Map<Text, SectionId>, position: Size) -> List<Version> {
  named = Set.of(edition.sections.filter_map(section => section.formerly))
  var versions = List<Version>()
  for at, section in edition.sections {
    continued = match section.formerly {
      some(former) => printed.get(former)
      none => if named.has(section.number) { none } else { printed.get(section.number) }
    }

    versions.push(Version {
      id: continued else SectionId(position + at),
      since: edition.effective,
      number: section.number,
      clauses: Frozen.of(section.clauses),
    })
  }

  versions
}

fn moves_made(edition: Adoption, outgoing: [Version], incoming: [Version]) -> List<Move> {
  new_numbers = Map.of(incoming, version => (version.id, version.number))
  outgoing
    .map(was => Move { edition, section: was.id, from: was.number, to: new_numbers.get(was.id) })
    .filter(move => move.to != move.from)
}
