// Carries what's claimed of one amendment over to the code that's built from a whole file.
part of code

// A claim can't call `apply` itself, since that edits the code.
fn Code.applied(self, amendment: Amendment) -> Code? {
  if @versions.any(version => version.since > amendment.effective) { return none }
  var code = copy self
  code.apply(amendment, is_repeat: @history.any(entry => entry.amendment == amendment))
  code
}

// Nor can it call `adopt`. To a proof, both are also none if the call doesn't return.
fn Code.adopted(self, edition: Edition) -> Code? {
  proved require @can_adopt(edition)

  var code = copy self
  code.adopt(edition)
  code
}

// A lookup passes over a later entry, and the version that came with it.
proof fn later_entry_is_passed_over(before: Code, after: Code, number: Number, date: Date) {
  require identical(after, Code { ..before, versions: after.versions, history: after.history })
  require after.history.last() is some(entry)
    and entry.amendment.effective > date
    and identical(after.history, before.history + [entry])
  require identical(after.versions, before.versions)
    or (after.versions.last() is some(version)
      and version.since > date
      and identical(after.versions, before.versions + [version]))
  claim identical(after.look_up(number, date), before.look_up(number, date))

  prove after.find(number, date) == before.find(number, date)
  prove every other: Text {
    last_named(after.versions, other, date) == last_named(before.versions, other, date)
  }

  section = before.find(number, date)?.id
  filter_same(
    before.history,
    entry => is_owed(entry, before.versions, number, section, date),
    entry => is_owed(entry, after.versions, number, section, date),
  )
  prove identical(
    after.entries_for(number, section, date),
    before.entries_for(number, section, date),
  )
}

// Whether the last thing to happen was an edition, and not an amendment. Both lists are in order.
spec fn ends_with_edition(editions: [Edition], amendments: [Amendment]) -> Bool {
  edition = editions.last() else return false
  amendment = amendments.last() else return true
  amendment.effective < edition.effective
}

spec fn replayed(earliest: Adoption, editions: [Edition], amendments: [Amendment]) -> Code? {
  decreases editions.size + amendments.size

  if ends_with_edition(editions, amendments) {
    before = replayed(earliest, editions[..editions.size - 1], amendments) else return none
    edition = editions[editions.size - 1]
    return if before.can_adopt(edition) { before.adopted(edition) } else { none }
  }

  last = amendments.last() else return Code { earliest }
  before = replayed(earliest, editions, amendments[..amendments.size - 1]) else return none
  before.applied(last)
}

// The editions that had taken effect by a date.
pub spec fn adopted_by(editions: [Edition], date: Date) -> [Edition] {
  editions.filter(edition => edition.effective <= date)
}

spec fn in_turn(editions: [Edition]) -> [Edition] {
  editions.sorted_by(edition => edition.effective)
}

// The code after these amendments, and the editions that had taken effect by `date`.
spec fn replayed_to(date: Date, editions: [Edition], ordered: [Amendment]) -> Code? {
  earliest = in_turn(editions).first() else return none
  replayed(Adoption.of(earliest), adopted_by(in_turn(editions), date), ordered)
}

// A replay can stop at the date that's asked about.
proof fn replay_can_stop(
  earliest: Adoption,
  editions: [Edition],
  ordered: [Amendment],
  number: Number,
  date: Date,
) {
  require editions.sorted((a, b) => a.effective < b.effective)
  require ordered.sorted((a, b) => a.effective < b.effective)
  decreases editions.size + ordered.size
  claim if replayed(earliest, editions, ordered) is some(whole) {
    replayed(earliest, adopted_by(editions, date), effective_by(ordered, date)) is some(stopped)
      and identical(whole.look_up(number, date), stopped.look_up(number, date))
  }

  if ends_with_edition(editions, ordered) and editions[editions.size - 1].effective > date {
    others = editions[..editions.size - 1]
    replay_can_stop(earliest, others, ordered, number, date)
    prove adopted_by(editions, date) == adopted_by(others, date)
    if replayed(earliest, editions, ordered) is some(whole)
        and replayed(earliest, others, ordered) is some(before) {
      prove before.can_adopt(editions[editions.size - 1])
      prove before.adopted(editions[editions.size - 1]) is some(after) and identical(after, whole)
      prove identical(whole.look_up(number, date), before.look_up(number, date))
    }
  } else if ordered.last() is some(last) and last.effective > date {
    replay_can_stop(earliest, editions, ordered[..ordered.size - 1], number, date)
  } else {
    filter_all(editions, edition => edition.effective <= date)
    filter_all(ordered, amendment => amendment.effective <= date)
  }
}

// What's found for a date is what's found after taking just the editions and the amendments that
// had taken effect, in order.
pub proof fn only_what_has_taken_effect_counts(
  editions: [Edition],
  amendments: [Amendment],
  number: Number,
  date: Date,
) {
  require not editions.is_empty()
  claim if Code(editions, amendments) returns code {
    replayed_to(date, editions, by_date(effective_by(amendments, date))) is some(expected)
      and identical(code.look_up(number, date), expected.look_up(number, date))
  }

  order_is_kept(amendments, date)
  sequence = in_turn(editions)
  replay_can_stop(Adoption.of(sequence[0]), sequence, in_order(amendments), number, date)
}

// Two files that agree on the amendments up to a date give the same findings for it.
pub proof fn later_amendments_change_no_finding(
  editions: [Edition],
  a: [Amendment],
  b: [Amendment],
  number: Number,
  date: Date,
) {
  require not editions.is_empty(), effective_by(a, date) == effective_by(b, date)
  claim if Code(editions, a) returns one and Code(editions, b) returns other {
    identical(one.look_up(number, date), other.look_up(number, date))
  }

  only_what_has_taken_effect_counts(editions, a, number, date)
  only_what_has_taken_effect_counts(editions, b, number, date)
}

// Whether the amendment's turn comes at `at`, and `problem` then stands in its way.
pub spec fn is_obstructed(
  editions: [Edition],
  amendments: [Amendment],
  at: Size,
  amendment: Amendment,
  problem: Problem,
) -> Bool {
  ordered = by_date(amendments)
  ordered.get(at) == amendment
    and replayed_to(amendment.effective, editions, ordered[..at]) is some(before)
    and before.obstacle_to(amendment) == problem
}

proof fn replay_records_obstacles(
  earliest: Adoption,
  editions: [Edition],
  ordered: [Amendment],
  at: Size,
) {
  require editions.sorted((a, b) => a.effective < b.effective)
  require ordered.sorted((a, b) => a.effective < b.effective)
  decreases editions.size + ordered.size
  claim if replayed(earliest, editions, ordered) is some(code) { code.history.size == ordered.size }
  claim if at < ordered.size
      and replayed(earliest, editions, ordered) is some(code)
      and replayed(earliest, adopted_by(editions, ordered[at].effective), ordered[..at])
        is some(before) {
    code.history.get(at) is some(entry)
      and entry.amendment == ordered[at]
      and entry.problem == before.obstacle_to(ordered[at])
  }

  if ends_with_edition(editions, ordered) {
    replay_records_obstacles(earliest, editions[..editions.size - 1], ordered, at)
  } else if ordered.last() is some(last) {
    filter_all(editions, edition => edition.effective <= last.effective)
    replay_records_obstacles(earliest, editions, ordered[..ordered.size - 1], at)
  }
}

pub proof fn obstacle_is_found(
  editions: [Edition],
  amendments: [Amendment],
  at: Size,
  amendment: Amendment,
  problem: Problem,
  number: Number,
  date: Date,
) {
  require not editions.is_empty()
  require is_obstructed(editions, amendments, at, amendment, problem), amendment.effective <= date
  require mentions(amendment, number)
  require every edition in editions {
    edition.effective <= amendment.effective or date < edition.effective
  }

  claim if Code(editions, amendments) returns code {
    any entry in code.look_up(number, date).history {
      entry.amendment == amendment and entry.problem == problem
    }
  }

  sequence = in_turn(editions)
  by_date_is_stable(amendments)
  replay_records_obstacles(Adoption.of(sequence[0]), sequence, by_date(amendments), at)
  latest_edition_governs(editions, amendments, number, date)
  if Code(editions, amendments) returns code {
    prove code.history.get(at) is some(entry)
      and entry.amendment == amendment
      and entry.problem == problem
    prove sequence[0].effective <= amendment.effective
    prove code.look_up(number, date).edition.effective <= amendment.effective
    prove code.look_up(number, date).history.has(code.history[at])
  }
}

// Which failed amendments are found depends on the section, and not on the number that found it.
pub proof fn failures_go_with_the_section(code: Code, one: Number, other: Number, date: Date) {
  require code.look_up(one, date).version is some(version)
    and code.look_up(other, date).version?.id == version.id
  claim code.look_up(one, date).history.filter(entry => entry.problem is not none)
    == code.look_up(other, date).history.filter(entry => entry.problem is not none)

  section = code.find(one, date)?.id
  first_day = code.look_up(one, date).edition.effective
  failures_are_filtered(code.history, code.versions, one, other, section, first_day, date)
}

proof fn failures_are_filtered(
  history: [Entry],
  versions: [Version],
  one: Number,
  other: Number,
  section: SectionId?,
  first_day: Date,
  date: Date,
) {
  require section is not none
  claim identical(
    history
      .filter(entry => is_owed(entry, versions, one, section, date))
      .filter(entry => entry.amendment.effective >= first_day)
      .filter(entry => entry.problem is not none),
    history
      .filter(entry => is_owed(entry, versions, other, section, date))
      .filter(entry => entry.amendment.effective >= first_day)
      .filter(entry => entry.problem is not none),
  )

  if not history.is_empty() {
    failures_are_filtered(
      history[..history.size - 1],
      versions,
      one,
      other,
      section,
      first_day,
      date,
    )
  }
}
