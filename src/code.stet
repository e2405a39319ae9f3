// The building code, and what it said on a given date.
//
// Every edition is adopted and every amendment is applied once, when the server starts. That only
// ever adds to the lists that a lookup reads, and dates what it adds, so a lookup for an earlier
// date passes over it.
part adoption, meaning, proofs/adoption, proofs/code, proofs/editions, proofs/order, proofs/repeats

import time { Date }
import ./amendment { Amendment, Change, Clauses, Edit, NewClauses, NewNumber, Problem, Target }
import ./edition {
  Edition, Line, Number, Section, in_sequence, is_valid_sequence, repeats_former, repeats_number,
}
import ./wording { Place, insert_clauses, is_missing, is_only_at, is_spliced, replace_target }

// A section keeps its id when it's renumbered, and from one edition to the next. It's the position
// of the section's first version.
pub type SectionId = distinct Size

// A section as it stood from one date until its next version. A deleted one has no clauses.
pub data Version { id: SectionId, since: Date, number: Number, clauses: Frozen<List<Line>>? }

// A lookup puts their numbers in a Set, which has room for this many. Memory runs out long before.
type Versions = List<Version> where it.size < 1 << 32

// What became of an amendment.
pub data Entry {
  amendment: Amendment,
  section: SectionId?,  // the section that it was taken to mean
  number: Number,       // that section's number at the time, or else the number that it gave
  problem: Problem?,
  // A failure is also reported with the section that was in a renumbering's way, or the one that a
  // repeat's number found. For an addition, that needn't be `section`.
  bystander: SectionId? = none,
}

// An edition, without its sections.
pub data Adoption { title: Line, effective: Date }

// A section that was in force the day before an edition, which renumbered it or else deleted it.
pub data Move { edition: Adoption, section: SectionId, from: Number, to: Number? }

pub data Finding {
  edition: Adoption,  // the one that governs the date, or else the earliest
  version: Version?,
  history: List<Entry>,  // that edition's amendments
  lapsed: List<Entry>,   // the earlier editions' amendments that were applied
  moves: List<Move>,
}

// There are none if the section didn't exist, or had been deleted.
pub fn Finding.clauses(self) -> [Line] {
  claim if @version?.clauses is some(all) { result == all.value } else { result.is_empty() }

  if @version is some(version) and version.clauses is some(clauses) { clauses.value } else { [] }
}

pub type Code {
  earliest: Adoption,
  adoptions: List<Adoption> = [],
  printed: Map<Text, SectionId> = Map(),  // the latest edition's sections, by their printed numbers
  versions: Versions = [],
  pub readonly history: List<Entry> = [],
  moves: List<Move> = [],
}
  // The next position is an id that no section has yet.
  claim every version in @versions { version.id < SectionId(@versions.size) }
  // Each printed number stands for a section of its own.
  claim are_apart(@printed, SectionId(@versions.size))
  // No section that's in force is hidden by another one with its number.
  claim every at, version in @versions {
    if version.clauses is not none and is_current(@versions, at) {
      every later in at + 1..@versions.size { @versions[later].number != version.number }
    }
  }

spec fn are_apart(printed: Map<Text, SectionId>, unused: SectionId) -> Bool {
  every number, id in printed {
    id < unused and every other, other_id in printed { other == number or other_id != id }
  }
}

spec fn is_current(versions: [Version], at: Int) -> Bool {
  0 <= at < versions.size
    and every later in at + 1..versions.size { versions[later].id != versions[at].id }
}

pub type InvalidCode = older_than_edition(ordinance: Line)

InvalidCode is Shown {
  fn text(self) -> LogLine {
    match self {
      :older_than_edition(ordinance) => "ordinance {ordinance} takes effect before the edition does"
    }
  }
}

// Amendments apply in the order that they took effect, and on one day in the order that they're
// given.
fn in_order(amendments: [Amendment]) -> List<Amendment> {
  claim result.sorted((a, b) => a.effective < b.effective)
  claim keeps_ties(result, amendments, (a, b) => a.effective < b.effective)
  claim result == by_date(amendments) by { by_date_is_the_stable_order(result, amendments) }

  amendments.sorted_by(amendment => amendment.effective)
}

pub fn Code.new(editions: [Edition], amendments: [Amendment]) -> Code {
  require not editions.is_empty()

  spec adopted_in_turn = editions.sorted_by(edition => edition.effective)
  claim fails
    == (not is_valid_sequence(adopted_in_turn)
      or amendments.any(amendment => amendment.effective < adopted_in_turn[0].effective))

  // Each amendment is recorded once, and the code is just the editions and the amendments, each
  // taken in its turn.
  claim if succeeds {
    result.history.map(entry => entry.amendment) == in_order(amendments)
  }

  claim if succeeds {
    replayed(Adoption.of(adopted_in_turn[0]), adopted_in_turn, in_order(amendments))
        is some(expected)
      and identical(result, expected)
  }

  sequence = in_sequence(editions)
  ordered = in_order(amendments)
  earliest = Adoption.of(sequence[0])
  if ordered.first() is some(oldest) and oldest.effective < earliest.effective {
    fail InvalidCode.older_than_edition(oldest.ordinance)
  }

  var code = Code { earliest }, seen = Set<Amendment>(), adopted = 0, applied = 0
  while adopted < sequence.size or applied < ordered.size {
    invariant 0 <= adopted <= sequence.size and 0 <= applied <= ordered.size
    invariant adopted > 0 or code.printed.is_empty()
    invariant adopted == 0
      or applied == ordered.size
      or sequence[adopted - 1].effective <= ordered[applied].effective
    invariant applied == 0
      or adopted == sequence.size
      or ordered[applied - 1].effective < sequence[adopted].effective
    invariant every version in code.versions {
      (adopted == sequence.size or version.since <= sequence[adopted].effective)
        and (applied == ordered.size or version.since <= ordered[applied].effective)
    }

    invariant code.history.map(entry => entry.amendment) == ordered[..applied]
    invariant every earlier: Amendment { seen.has(earlier) == ordered[..applied].has(earlier) }
    invariant replayed(Adoption.of(sequence[0]), sequence[..adopted], ordered[..applied])
        is some(expected)
      and identical(code, expected)

    // An amendment that's dated on an edition's first day applies to the new wording.
    if sequence.get(adopted) is some(edition)
        and (applied == ordered.size or edition.effective <= ordered[applied].effective) {
      prove ends_with_edition(sequence[..adopted + 1], ordered[..applied])
      code.adopt(edition)
      adopted += 1
    } else {
      prove not ends_with_edition(sequence[..adopted], ordered[..applied + 1])
      code.apply(ordered[applied], is_repeat: not seen.add(ordered[applied]))
      applied += 1
    }
  }

  code
}

// The caller says whether it's a repeat, since searching the history for each one would be slow.
fn Code.apply(edit self, amendment: Amendment, is_repeat: Bool) {
  proved require every version in @versions { version.since <= amendment.effective }
  proved require is_repeat == @history.any(entry => entry.amendment == amendment)

  // An amendment never affects a date before it took effect.
  claim every number: Number {
    every date: Date {
      if date < amendment.effective {
        identical(@look_up(number, date), (old self).look_up(number, date))
      }
    }
  } by {
    if date < amendment.effective { later_entry_is_passed_over(old self, self, number, date) }
  }

  // It's no part of any edition.
  claim identical(self, Code { ..old self, versions: @versions, history: @history })

  // Every amendment is recorded, and one that can't be applied changes no section.
  claim @history.last() is some(last)
    and last.amendment == amendment
    and identical(@history, old @history + [last])
    and (last.problem is none or identical(@versions, old @versions))

  // If its target wording isn't in the section, it's recorded as a failure.
  claim if target_of(amendment.change) is some(target)
      and (old self).look_up(amendment.section, amendment.effective)
        .clauses()
        .all(clause => not clause.contains(target)) {
    @history.last() is some(last) and last.problem is not none
  }

  // It's applied unless there's a reason not to, and then that's the reason that's recorded.
  spec obstacle = (old self).obstacle_to(amendment)
  claim @history.last() is some(last) and last.problem == obstacle

  // Applying it does what it asks to its section.
  spec was = (old self).find(amendment.section, amendment.effective)
  claim if obstacle is none {
    @find(amendment.section, amendment.effective) is some(now)
      and is_carried_out(amendment, was, now)
  }

  // It's recorded against the section that it names, so that the section's other numbers find it.
  claim if amendment.change is not :add_section(_) {
    @history.last() is some(last) and last.section == was?.id
  }

  claim if obstacle == :repeated { @history.last() is some(last) and last.bystander == was?.id }
  claim if obstacle is none {
    @history.last() is some(last)
      and last.section == @find(amendment.section, amendment.effective)?.id
  }

  // From then on, every number that found the section finds it as amended, and so does its new
  // number. Any other finds just what it did before.
  claim if obstacle is none {
    every number: Number {
      every date: Date {
        if date >= amendment.effective {
          before = (old self).find(number, date)
          is_its_number = number == number_given(amendment)
            or (amendment.change is not :add_section(_) and before?.id == was?.id)
          @find(number, date)
            == if is_its_number { @find(amendment.section, amendment.effective) } else { before }
        }
      }
    }
  }

  subject = @subject_of(amendment)
  entry = Entry {
    amendment,
    section: subject?.id,
    number: subject?.number else amendment.section,
    problem: none,
  }

  if is_repeat {
    found = @find(amendment.section, amendment.effective)
    return @history.push(Entry { ..entry, problem: :repeated, bystander: found?.id })
  }

  version = @amended(subject, amendment) catch problem {
    rival = if problem is :number_taken and amendment.change is :renumber(NewNumber { to }) {
      @holder(to, amendment.effective)
    } else {
      none
    }

    return @history.push(Entry { ..entry, problem, bystander: rival?.id })
  }

  @history.push(Entry { ..entry, section: version.id })
  @versions.push(version)
}

// An amendment may call a section by an old number, just as an inspector may. But a section that's
// added has nothing to do with one that used to have its number.
fn Code.subject_of(self, amendment: Amendment) -> Version? {
  if amendment.change is :add_section(_) {
    @holder(amendment.section, amendment.effective)
  } else {
    @find(amendment.section, amendment.effective)
  }
}

fn Code.amended(self, subject: Version?, amendment: Amendment) -> Version fails Problem {
  since = amendment.effective
  if subject is none and amendment.change is :add_section(Clauses { clauses: added }) {
    id = SectionId(@versions.size)
    return Version { id, since, number: amendment.section, clauses: Frozen.of(added) }
  }

  version = Version { ..(subject else fail :no_such_section), since }
  clauses = (version.clauses else fail :section_deleted).value
  reworded = match amendment.change {
    :add_section(_) => fail :number_taken
    :delete_section => return Version { ..version, clauses: none }
    :renumber(NewNumber { to }) => {
      if @holder(to, since) is not none { fail :number_taken }
      return Version { ..version, number: to }
    }
    :replace_section(Clauses { clauses: added }) => added
    :insert_before(Edit { target, wording }) => replace_target(clauses, target, wording + target)
    :insert_after(Edit { target, wording }) => replace_target(clauses, target, target + wording)
    :insert_clauses(NewClauses { after, clauses: added }) => insert_clauses(clauses, after, added)
    :delete(Target { target }) => replace_target(clauses, target, "")
    :replace(Edit { target, wording }) => replace_target(clauses, target, wording)
  }

  Version { ..version, clauses: Frozen.of(reworded) }
}

// Finds the last section to have had this number, as it stood on `date`, whatever its number by
// then.
fn Code.find(self, number: Str, date: Date) -> Version? {
  claim (result is not none)
    == @versions.any(version => version.since <= date and version.number == number)

  // Nobody is given a section that never had their number.
  claim if result is some(found) {
    any version in @versions {
      version.id == found.id and version.since <= date and version.number == number
    }
  }

  // A section that's in force is always found by its own number, as it was last amended.
  claim every at, version in @versions {
    if is_current(@versions, at)
        and version.clauses is not none
        and version.since <= date
        and version.number == number {
      result == version
    }
  }

  named = try @versions.last_where(version => version.since <= date and version.number == number)
  @versions.last_where(version => version.since <= date and version.id == named.id)
}

// Finds the section that was in force under this very number.
fn Code.holder(self, number: Str, date: Date) -> Version? {
  version = try @find(number, date)
  if version.number == number and version.clauses is not none { version } else { none }
}

// Returns every number that finds this section on `date`. It takes one pass, since a `find` for
// each failed amendment would be slow.
fn Code.numbers_finding(self, section: SectionId, date: Date) -> Set<Text> {
  claim every number: Text {
    result.has(number) == (last_named(@versions, number, date) == section)
  }

  var numbers = Set<Text>()
  for at, version in @versions {
    invariant every number: Text {
      numbers.has(number) == (last_named(@versions[..at], number, date) == section)
    }

    if version.since > date { continue }
    if version.id == section {
      numbers.add(version.number)
    } else {
      numbers.swap_remove(version.number)
    }
  }

  numbers
}

// Besides the section's own amendments, someone who asks for a number needs to hear of any that
// failed and mentioned one of `numbers`, which are all those that find the same section. They also
// need to hear what became of the sections that had their number before. Once a section has blocked
// a renumbering, later amendments to it may have been meant for the other one.
fn Entry.concerns(self, number: Str, section: SectionId?, numbers: Set<Text>) -> Bool {
  if section is not none and (@section == section or @bystander == section) { return true }
  if @problem is not none {
    return numbers.has(@amendment.section)
      or (@amendment.change is :renumber(NewNumber { to }) and numbers.has(to))
  }

  @number == number and @amendment.change is :renumber(_) | :delete_section
}

// `section` is the one that the number finds.
fn Code.entries_for(self, number: Str, section: SectionId?, date: Date) -> List<Entry> {
  claim identical(
    result,
    @history.filter(entry => is_owed(entry, @versions, number, section, date)),
  )

  numbers = if section is some(id) { @numbers_finding(id, date) } else { Set.of([Text(number)]) }
  @history.filter(
    entry => entry.amendment.effective <= date and entry.concerns(number, section, numbers)
  )
}

pub fn Code.look_up(self, number: Str, date: Date) -> Finding {
  claim result.version == @find(number, date)

  // Nothing in the answer is later than the date.
  claim if result.version is some(version) { version.since <= date }
  claim every entry in result.history { entry.amendment.effective <= date }
  claim every entry in result.lapsed { entry.amendment.effective <= date }
  claim every move in result.moves { move.edition.effective <= date }

  // An earlier edition's amendment is only ever given as lapsed, and then only if it was applied.
  spec first_day = result.edition.effective
  claim every entry in result.history { entry.amendment.effective >= first_day }
  claim every entry in result.lapsed {
    entry.amendment.effective < first_day and entry.problem is none
  }

  // Whoever asks for a number hears of each of that edition's failed amendments that mentions it,
  // or is recorded against its section.
  claim every entry in @history {
    if entry.problem is not none
        and first_day <= entry.amendment.effective <= date
        and (mentions(entry.amendment, number)
          or (result.version is some(version)
            and (entry.section == version.id or entry.bystander == version.id))) {
      result.history.has(entry)
    }
  }

  // They also hear of each that mentions any other number that finds the same section.
  claim every entry in @history {
    every other: Number {
      if entry.problem is not none
          and first_day <= entry.amendment.effective <= date
          and mentions(entry.amendment, other)
          and result.version is some(version)
          and @find(other, date)?.id == version.id {
        result.history.has(entry)
      }
    }
  }

  // They get all of the section's own amendments, too.
  claim every entry in @history {
    if entry.amendment.effective <= date
        and result.version is some(version)
        and entry.section == version.id {
      if entry.amendment.effective >= first_day {
        result.history.has(entry)
      } else {
        entry.problem is not none or result.lapsed.has(entry)
      }
    }
  }

  edition = @adoptions.last_where(adoption => adoption.effective <= date) else @earliest
  version = @find(number, date)
  entries = @entries_for(number, version?.id, date)
  Finding {
    edition,
    version,
    history: entries.filter(entry => entry.amendment.effective >= edition.effective),
    lapsed: entries.filter(
      entry => entry.amendment.effective < edition.effective and entry.problem is none
    ),
    moves: @moves.filter(
      move => move.edition.effective <= date
        and (move.section == version?.id or move.from == number)
    ),
  }
}
