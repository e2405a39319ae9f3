// Shows which edition governs a date, and that no other edition's wording is given for it.
part of code

// Whether it's the latest to have taken effect by the date.
pub spec fn governs(edition: Edition, editions: [Edition], date: Date) -> Bool {
  editions.has(edition) and edition.effective <= date and every other in editions {
    other.effective <= edition.effective or other.effective > date
  }
}

proof fn sequence_is_strict(editions: [Edition]) {
  require is_valid_sequence(in_turn(editions))
  claim in_turn(editions).strictly_sorted((a, b) => a.effective < b.effective)
  claim every edition: Edition { in_turn(editions).has(edition) == editions.has(edition) }
}

// The edition that's named is the one that governs. If there's none yet, it's the earliest.
pub proof fn latest_edition_governs(
  editions: [Edition],
  amendments: [Amendment],
  number: Number,
  date: Date,
) {
  require not editions.is_empty()
  claim if Code(editions, amendments) returns code {
    any edition in editions {
      code.look_up(number, date).edition == Adoption.of(edition)
        and (governs(edition, editions, date)
          or every other in editions { date < edition.effective <= other.effective })
    }
  }

  if Code(editions, amendments) returns code {
    sequence = in_turn(editions)
    replay_records_editions(Adoption.of(sequence[0]), sequence, in_order(amendments))
    if code.adoptions.find_last_where(adoption => adoption.effective <= date) is some(at) {
      prove code.look_up(number, date).edition == Adoption.of(sequence[at])
      prove every other in sequence {
        other.effective <= sequence[at].effective or other.effective > date
      }

      prove governs(sequence[at], editions, date)
    }
  }
}

// Whether they have the same editions up to that day, in any order, and at least one of them.
pub spec fn differ_only_after(a: [Edition], b: [Edition], day: Date) -> Bool {
  (any edition in a { edition.effective <= day })
    and (every edition in a { edition.effective > day or b.has(edition) })
    and (every edition in b { edition.effective > day or a.has(edition) })
}

pub proof fn later_editions_change_no_finding(
  a: [Edition],
  b: [Edition],
  day: Date,
  amendments: [Amendment],
  number: Number,
  date: Date,
) {
  require differ_only_after(a, b, day), date <= day
  claim if Code(a, amendments) returns one and Code(b, amendments) returns other {
    identical(one.look_up(number, date), other.look_up(number, date))
  }

  if Code(a, amendments) returns _ and Code(b, amendments) returns _ {
    sequence_is_strict(a)
    sequence_is_strict(b)
    same_editions_are_adopted(in_turn(a), in_turn(b), day, date)
    only_what_has_taken_effect_counts(a, amendments, number, date)
    only_what_has_taken_effect_counts(b, amendments, number, date)
  }
}

proof fn same_editions_are_adopted(a: [Edition], b: [Edition], day: Date, date: Date) {
  require a.strictly_sorted((x, y) => x.effective < y.effective)
  require b.strictly_sorted((x, y) => x.effective < y.effective)
  require differ_only_after(a, b, day), date <= day
  claim a.first() == b.first() and adopted_by(a, date) == adopted_by(b, date)

  same_members_sorted(adopted_by(a, date), adopted_by(b, date), (x, y) => x.effective < y.effective)
}

// Whether what's in force is a section as the edition prints it, or else one of these entries shows
// that one of that edition's own amendments was applied to it.
spec fn is_accounted_for(found: Version?, edition: Edition, entries: [Entry]) -> Bool {
  version = found else return true
  version.clauses is none
    or (any section in edition.sections { is_as_printed(version, section, edition) })
    or any entry in entries {
      entry.section == version.id
        and entry.problem is none
        and entry.amendment.effective >= edition.effective
    }
}

proof fn replay_accounts_for_wording(
  earliest: Adoption,
  editions: [Edition],
  ordered: [Amendment],
  number: Number,
  date: Date,
) {
  require editions.last() is some(edition) and edition.effective <= date
  require every amendment in ordered { amendment.effective <= date }
  claim if replayed(earliest, editions, ordered) is some(code) {
    is_accounted_for(code.find(number, date), editions[editions.size - 1], code.history)
  }

  if not ends_with_edition(editions, ordered) and ordered.last() is some(last) {
    others = ordered[..ordered.size - 1]
    replay_accounts_for_wording(earliest, editions, others, number, date)
    if replayed(earliest, editions, ordered) is some(code)
        and replayed(earliest, editions, others) is some(before) {
      prove before.applied(last) is some(after) and identical(after, code)
      prove code.history.last() is some(entry)
        and identical(code.history, before.history + [entry])
        and entry.amendment == last
      prove code.find(number, date) == before.find(number, date)
        or (code.history.last() is some(entry)
          and entry.problem is none
          and entry.section == code.find(number, date)?.id)
    }
  }
}

// Nothing superseded or lapsed is given as in force. The wording is just as the governing edition
// prints it, unless the history shows one of that edition's own amendments applied to the section.
pub proof fn wording_is_the_governing_editions(
  editions: [Edition],
  amendments: [Amendment],
  edition: Edition,
  number: Number,
  date: Date,
) {
  require governs(edition, editions, date)
  claim if Code(editions, amendments) returns code {
    finding = code.look_up(number, date)
    is_accounted_for(finding.version, edition, finding.history)
  }

  if Code(editions, amendments) returns code {
    sequence = in_turn(editions)
    ordered = by_date(effective_by(amendments, date))
    sequence_is_strict(editions)
    only_what_has_taken_effect_counts(editions, amendments, number, date)
    latest_edition_governs(editions, amendments, number, date)
    order_is_kept(amendments, date)
    prove adopted_by(sequence, date).has(edition)
    prove adopted_by(sequence, date).strictly_sorted((x, y) => x.effective < y.effective)
    prove adopted_by(sequence, date).last() == edition
    replay_accounts_for_wording(
      Adoption.of(sequence[0]),
      adopted_by(sequence, date),
      ordered,
      number,
      date,
    )
    replay_records_amendments(Adoption.of(sequence[0]), adopted_by(sequence, date), ordered)
    prove code.look_up(number, date).edition.effective == edition.effective
    if replayed_to(date, editions, ordered) is some(stopped) {
      prove every entry in stopped.history { entry.amendment.effective <= date }
      prove is_accounted_for(
        stopped.look_up(number, date).version,
        edition,
        stopped.look_up(number, date).history,
      )
    }
  }
}
