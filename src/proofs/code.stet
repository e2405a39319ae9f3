// Carries what's claimed of one amendment over to the code that's built from a whole file.
part of code

// A replay can stop at the date that's asked about.
proof fn replay_can_stop(
  earliest: Adoption,
  editions: [Edition],
  ordered: [Amendment],
  number: Number,
  date: Date,
) {
  require editions.sorted((a, b) => a.effective < b.effective)
  require ordered.sorted((a, b) => a.effective < b.effective)
  decreases editions.size + ordered.size
  claim if replayed(earliest, editions, ordered) is some(whole) {
    replayed(earliest, adopted_by(editions, date), effective_by(ordered, date)) is some(stopped)
      and identical(whole.look_up(number, date), stopped.look_up(number, date))
  }

  if ends_with_edition(editions, ordered) and editions[editions.size - 1].effective > date {
    others = editions[..editions.size - 1]
    replay_can_stop(earliest, others, ordered, number, date)
    prove adopted_by(editions, date) == adopted_by(others, date)
    if replayed(earliest, editions, ordered) is some(whole)
        and replayed(earliest, others, ordered) is some(before) {
      prove before.can_adopt(editions[editions.size - 1])
      prove before.adopted(editions[editions.size - 1]) is some(after) and identical(after, whole)
      prove identical(whole.look_up(number, date), before.look_up(number, date))
    }
  } else if ordered.last() is some(last) and last.effective > date {
    replay_can_stop(earliest, editions, ordered[..ordered.size - 1], number, date)
  } else {
    filter_all(editions, edition => edition.effective <= date)
    filter_all(ordered, amendment => amendment.effective <= date)
  }
}

// What's found for a date is what's found after taking just the editions and the amendments that
// had taken effect, in order.
pub proof fn only_what_has_taken_effect_counts(
  editions: [Edition],
  amendments: [Amendment],
  number: Number,
  date: Date,
) {
  require not editions.is_empty()
  claim if Code(editions, amendments) returns code {
    replayed_to(date, editions, by_date(effective_by(amendments, date))) is some(expected)
      and identical(code.look_up(number, date), expected.look_up(number, date))
  }

  order_is_kept(amendments, date)
  sequence = in_turn(editions)
  replay_can_stop(Adoption.of(sequence[0]), sequence, in_order(amendments), number, date)
}

// Two files that agree on the amendments up to a date give the same findings for it.
pub proof fn later_amendments_change_no_finding(
  editions: [Edition],
  a: [Amendment],
  b: [Amendment],
  number: Number,
  date: Date,
) {
  require not editions.is_empty(), effective_by(a, date) == effective_by(b, date)
  claim if Code(editions, a) returns one and Code(editions, b) returns other {
    identical(one.look_up(number, date), other.look_up(number, date))
  }

  only_what_has_taken_effect_counts(editions, a, number, date)
  only_what_has_taken_effect_counts(editions, b, number, date)
}

// Whether the amendment's turn comes at `at`, and `problem` then stands in its way.
pub spec fn is_obstructed(
  editions: [Edition],
  amendments: [Amendment],
  at: Size,
  amendment: Amendment,
  problem: Problem,
) -> Bool {
  ordered = by_date(amendments)
  ordered.get(at) == amendment
    and replayed_to(amendment.effective, editions, ordered[..at]) is some(before)
    and before.obstacle_to(amendment) == problem
}

pub proof fn obstacle_is_found(
  editions: [Edition],
  amendments: [Amendment],
  at: Size,
  amendment: Amendment,
  problem: Problem,
  number: Number,
  date: Date,
) {
  require not editions.is_empty()
  require is_obstructed(editions, amendments, at, amendment, problem), amendment.effective <= date
  require mentions(amendment, number)
  require every edition in editions {
    edition.effective <= amendment.effective or date < edition.effective
  }

  claim if Code(editions, amendments) returns code {
    any entry in code.look_up(number, date).history {
      entry.amendment == amendment and entry.problem == problem
    }
  }

  sequence = in_turn(editions)
  by_date_is_stable(amendments)
  replay_records_obstacles(Adoption.of(sequence[0]), sequence, by_date(amendments), at)
  latest_edition_governs(editions, amendments, number, date)
  if Code(editions, amendments) returns code {
    prove code.history.get(at) is some(entry)
      and entry.amendment == amendment
      and entry.problem == problem
    prove sequence[0].effective <= amendment.effective
    prove code.look_up(number, date).edition.effective <= amendment.effective
    prove code.look_up(number, date).history.has(code.history[at])
  }
}

// Which failed amendments are found depends on the section, and not on the number that found it.
pub proof fn failures_go_with_the_section(code: Code, one: Number, other: Number, date: Date) {
  require code.look_up(one, date).version is some(version)
    and code.look_up(other, date).version?.id == version.id
  claim code.look_up(one, date).history.filter(entry => entry.problem is not none)
    == code.look_up(other, date).history.filter(entry => entry.problem is not none)

  section = code.find(one, date)?.id
  first_day = code.look_up(one, date).edition.effective
  failures_are_filtered(code.history, code.versions, one, other, section, first_day, date)
}

proof fn failures_are_filtered(
  history: [Entry],
  versions: [Version],
  one: Number,
  other: Number,
  section: SectionId?,
  first_day: Date,
  date: Date,
) {
  require section is not none
  claim identical(
    history
      .filter(entry => is_owed(entry, versions, one, section, date))
      .filter(entry => entry.amendment.effective >= first_day)
      .filter(entry => entry.problem is not none),
    history
      .filter(entry => is_owed(entry, versions, other, section, date))
      .filter(entry => entry.amendment.effective >= first_day)
      .filter(entry => entry.problem is not none),
  )

  if not history.is_empty() {
    failures_are_filtered(
      history[..history.size - 1],
      versions,
      one,
      other,
      section,
      first_day,
      date,
    )
  }
}
