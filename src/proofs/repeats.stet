// Shows that entering an amendment again changes no section.
part of code

// Each amendment, where it first appears.
spec fn without_repeats(amendments: [Amendment]) -> [Amendment] {
  claim every amendment: Amendment { result.has(amendment) == amendments.has(amendment) }

  last = amendments.last() else return []
  others = amendments[..amendments.size - 1]
  if others.has(last) { without_repeats(others) } else { without_repeats(others) + [last] }
}

proof fn repeat_is_dropped(before: [Amendment], again: Amendment, after: [Amendment]) {
  require before.has(again)
  claim without_repeats(before + [again] + after) == without_repeats(before + after)

  if not after.is_empty() { repeat_is_dropped(before, again, after[..after.size - 1]) }
}

proof fn repeats_commute_with_dates(amendments: [Amendment], date: Date) {
  claim without_repeats(effective_by(amendments, date))
    == effective_by(without_repeats(amendments), date)
  claim without_repeats(pending(amendments, date)) == pending(without_repeats(amendments), date)

  if not amendments.is_empty() {
    repeats_commute_with_dates(amendments[..amendments.size - 1], date)
  }
}

proof fn repeats_split(first: [Amendment], second: [Amendment]) {
  require every amendment in second { not first.has(amendment) }
  claim without_repeats(first + second) == without_repeats(first) + without_repeats(second)

  if not second.is_empty() { repeats_split(first, second[..second.size - 1]) }
}

proof fn by_date_keeps_members(amendments: [Amendment], amendment: Amendment) {
  claim by_date(amendments).has(amendment) == amendments.has(amendment)

  if not amendments.is_empty() {
    by_date_keeps_members(amendments[..amendments.size - 1], amendment)
  }
}

// A repeat has the date of the amendment that it repeats, so sorting leaves it after that one.
proof fn repeats_commute_with_order(amendments: [Amendment]) {
  claim without_repeats(by_date(amendments)) == by_date(without_repeats(amendments))

  if amendments.last() is some(last) {
    others = amendments[..amendments.size - 1]
    earlier = effective_by(by_date(others), last.effective)
    later = pending(by_date(others), last.effective)
    repeats_commute_with_order(others)
    by_date_keeps_members(others, last)
    prove earlier.has(last) == others.has(last)
    if others.has(last) {
      by_date_is_stable(others)
      splits_at(by_date(others), last.effective)
      repeat_is_dropped(earlier, last, later)
    } else {
      repeats_split(earlier + [last], later)
      repeats_commute_with_dates(by_date(others), last.effective)
    }
  }
}

spec fn have_same_sections(one: Code?, other: Code?) -> Bool {
  some(a) = one else return true
  some(b) = other else return true
  identical(a.versions, b.versions) and identical(a.printed, b.printed)
}

proof fn repeat_is_passed_over(earliest: Adoption, editions: [Edition], ordered: [Amendment]) {
  require ordered.last() is some(last) and ordered[..ordered.size - 1].has(last)
  require not ends_with_edition(editions, ordered)
  claim if replayed(earliest, editions, ordered) is some(code) {
    replayed(earliest, editions, ordered[..ordered.size - 1]) is some(before)
      and have_same_sections(code, before)
  }

  replay_records_amendments(earliest, editions, ordered[..ordered.size - 1])
}

proof fn history_affects_only_repeats(one: Code, other: Code, amendment: Amendment) {
  require have_same_sections(one, other)
  require not one.history.any(entry => entry.amendment == amendment)
  require not other.history.any(entry => entry.amendment == amendment)
  claim have_same_sections(one.applied(amendment), other.applied(amendment))
}

proof fn replay_passes_over_repeats(
  earliest: Adoption,
  editions: [Edition],
  a: [Amendment],
  b: [Amendment],
) {
  require without_repeats(a) == without_repeats(b)
  require a.sorted((x, y) => x.effective < y.effective),
    b.sorted((x, y) => x.effective < y.effective)
  decreases editions.size + a.size + b.size
  claim have_same_sections(replayed(earliest, editions, a), replayed(earliest, editions, b))

  prove every amendment: Amendment { a.has(amendment) == b.has(amendment) }
  prove if a.last() is some(last) {
    b.has(last) and b.last() is some(other) and last.effective <= other.effective
  }

  prove if b.last() is some(last) {
    a.has(last) and a.last() is some(other) and last.effective <= other.effective
  }

  prove ends_with_edition(editions, a) == ends_with_edition(editions, b)

  if ends_with_edition(editions, a) {
    replay_passes_over_repeats(earliest, editions[..editions.size - 1], a, b)
  } else if a.last() is some(a_last) and b.last() is some(b_last) {
    a_others = a[..a.size - 1]
    b_others = b[..b.size - 1]
    replay_records_amendments(earliest, editions, a_others)
    replay_records_amendments(earliest, editions, b_others)
    if a_others.has(a_last) {
      repeat_is_passed_over(earliest, editions, a)
      replay_passes_over_repeats(earliest, editions, a_others, b)
    } else if b_others.has(b_last) {
      repeat_is_passed_over(earliest, editions, b)
      replay_passes_over_repeats(earliest, editions, a, b_others)
    } else {
      prove a_last == b_last
      replay_passes_over_repeats(earliest, editions, a_others, b_others)
      if replayed(earliest, editions, a_others) is some(one)
          and replayed(earliest, editions, b_others) is some(other) {
        history_affects_only_repeats(one, other, a_last)
      }
    }
  }
}

// Entering an amendment again, later in the file, never changes any section's wording or number, on
// any date.
pub proof fn repeat_changes_no_section(
  editions: [Edition],
  once: [Amendment],
  twice: [Amendment],
  at: Size,
  number: Number,
  date: Date,
) {
  require not editions.is_empty()
  require at < twice.size and twice[..at].has(twice[at]) and once == twice.without(at)
  claim if Code(editions, once) returns one and Code(editions, twice) returns other {
    one.look_up(number, date).version == other.look_up(number, date).version
  }

  repeat_is_dropped(twice[..at], twice[at], twice[at + 1..])
  repeats_commute_with_order(once)
  repeats_commute_with_order(twice)  // So once they're sorted, they still differ only in repeats.
  by_date_is_stable(once)
  by_date_is_stable(twice)
  sequence = in_turn(editions)
  replay_passes_over_repeats(Adoption.of(sequence[0]), sequence, by_date(once), by_date(twice))
}
