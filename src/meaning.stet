// What an amendment and an edition mean, for the claims of `Code`'s methods. It's
// written apart from the code that does the work, so that one slip can't change both.
part of code

spec fn target_of(change: Change) -> Line? {
  match change {
    :insert_before(found) | :insert_after(found) | :replace(found) => found.target
    :insert_clauses(NewClauses { after, .. }) => after
    :delete(Target { target }) => target
    :add_section(_) | :replace_section(_) | :delete_section | :renumber(_) => none
  }
}

spec fn Code.is_in_use(self, number: Number, date: Date) -> Bool {
  @find(number, date) is some(version) and version.number == number and version.clauses is not none
}

// The only reasons not to apply an amendment, in the order that they're given.
spec fn Code.obstacle_to(self, amendment: Amendment) -> Problem? {
  if @history.any(entry => entry.amendment == amendment) { return :repeated }

  Amendment { section, effective, change, .. } = amendment
  if change is :add_section(_) {
    return if @is_in_use(section, effective) { :number_taken } else { none }
  }

  version = @find(section, effective) else return :no_such_section
  clauses = version.clauses else return :section_deleted
  if change is :renumber(NewNumber { to }) and @is_in_use(to, effective) { return :number_taken }

  target = target_of(change) else return none
  if any place: Place { is_only_at(clauses.value, target, place) } { return none }
  if is_missing(clauses.value, target) { :target_missing } else { :target_ambiguous }
}

// Whether `after` is `before` with this change made at its target, and nowhere else.
spec fn is_edited_at(before: [Line], after: [Line], change: Change, place: Place) -> Bool {
  match change {
    :insert_before(Edit { target, wording }) =>
      is_spliced(before, after, place, target.size, wording.bytes + target.bytes)
    :insert_after(Edit { target, wording }) =>
      is_spliced(before, after, place, target.size, target.bytes + wording.bytes)
    :delete(Target { target }) => is_spliced(before, after, place, target.size, [])
    :replace(Edit { target, wording }) => is_spliced(before, after, place, target.size, wording)
    :insert_clauses(NewClauses { clauses, .. }) => place.clause < before.size
      and after == before[..place.clause + 1] + clauses + before[place.clause + 1..]
    :add_section(_) | :replace_section(_) | :delete_section | :renumber(_) => false
  }
}

// Whether `now` is what the amendment asks for, of a section that stood as `was`.
spec fn is_carried_out(amendment: Amendment, was: Version?, now: Version) -> Bool {
  change = amendment.change
  if change is :add_section(Clauses { clauses }) {
    return now.number == amendment.section and now.clauses?.value == clauses
  }

  some(Version { id, number, clauses: some(before), .. }) = was else return false
  if now.id != id { return false }
  if change is :renumber(NewNumber { to }) { return now.number == to and now.clauses == before }
  if now.number != number { return false }

  after = now.clauses else return change is :delete_section
  if target_of(change) is some(target) {
    return every place: Place {
      if is_only_at(before.value, target, place) {
        is_edited_at(before.value, after.value, change, place)
      }
    }
  }

  match change {
    :replace_section(Clauses { clauses }) => after.value == clauses
    :insert_clauses(NewClauses { clauses, .. }) => after.value == before.value + clauses
    else => false
  }
}

// The number that an amendment gives to a section.
spec fn number_given(amendment: Amendment) -> Number? {
  match amendment.change {
    :add_section(_) => amendment.section
    :renumber(NewNumber { to }) => to
    else => none
  }
}

// Whether someone who has read the amendment might ask for this number.
pub spec fn mentions(amendment: Amendment, number: Str) -> Bool {
  amendment.section == number or (number_given(amendment) is some(given) and given == number)
}

// The last section to have had this number by `date`.
spec fn last_named(versions: [Version], number: Str, date: Date) -> SectionId? {
  versions.last_where(version => version.since <= date and version.number == number)?.id
}

spec fn is_recorded_against(entry: Entry, section: SectionId) -> Bool {
  entry.section == section or entry.found == section or entry.blocked_by == section
}

// Whether someone who asks for `number`, and finds `section`, should hear of this entry.
spec fn is_owed(
  entry: Entry,
  versions: [Version],
  number: Str,
  section: SectionId?,
  date: Date,
) -> Bool {
  amendment = entry.amendment
  if amendment.effective > date { return false }
  if section is some(id) and is_recorded_against(entry, id) { return true }
  if entry.problem is none {
    return entry.number == number and amendment.change is :renumber(_) | :delete_section
  }

  if section is none { return mentions(amendment, number) }
  last_named(versions, amendment.section, date) == section
    or (number_given(amendment) is some(given) and last_named(versions, given, date) == section)
}

// The printed number, in the edition before, of the section that this one continues if there's one.
spec fn former_number(section: Section, edition: Edition) -> Text? {
  if section.formerly is not none { return section.formerly }
  if any other in edition.sections { other.formerly is some(former) and former == section.number } {
    return none
  }

  section.number
}

spec fn continued_by(
  section: Section,
  edition: Edition,
  before: Map<Text, SectionId>,
) -> SectionId? {
  former = former_number(section, edition) else return none
  before.get(former)
}

// Whether the version is that section of the edition, with nothing changed.
spec fn is_as_printed(version: Version, section: Section, edition: Edition) -> Bool {
  version.since == edition.effective
    and version.number == section.number
    and version.clauses?.value == section.clauses
}
