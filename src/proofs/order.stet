// Shows that the amendments that had taken effect by a date are put in the same order, whatever
// later ones the file has among them.
part of code

// The amendments that had taken effect by a date, including any that had since lapsed.
pub spec fn effective_by(amendments: [Amendment], date: Date) -> [Amendment] {
  amendments.filter(amendment => amendment.effective <= date)
}

spec fn pending(amendments: [Amendment], date: Date) -> [Amendment] {
  amendments.filter(amendment => amendment.effective > date)
}

// An insertion sort, which a proof can follow one amendment at a time.
spec fn by_date(amendments: [Amendment]) -> [Amendment] {
  claim result.size == amendments.size

  last = amendments.last() else return []
  others = by_date(amendments[..amendments.size - 1])
  effective_by(others, last.effective) + [last] + pending(others, last.effective)
}

// Where in the file each of those came from.
spec fn sources(amendments: [Amendment]) -> [Int] {
  claim result.size == amendments.size

  last = amendments.last() else return []
  others = amendments[..amendments.size - 1]
  at = effective_by(by_date(others), last.effective).size
  sources(others)[..at] + [others.size] + sources(others)[at..]
}

proof fn splits_at(ordered: [Amendment], date: Date) {
  require ordered.sorted((a, b) => a.effective < b.effective)
  claim effective_by(ordered, date) + pending(ordered, date) == ordered

  if ordered.last() is some(last) and last.effective > date {
    splits_at(ordered[..ordered.size - 1], date)
  }
}

proof fn by_date_is_stable(amendments: [Amendment]) {
  spec ordered = by_date(amendments)
  spec from = sources(amendments)
  claim ordered.sorted((a, b) => a.effective < b.effective)
  claim is_gathered(ordered, amendments, from)
  claim every j in 0..ordered.size {
    every i in 0..j {
      from[i] < from[j] or ordered[i].effective < ordered[j].effective
    }
  }

  if amendments.last() is some(last) {
    others = amendments[..amendments.size - 1]
    by_date_is_stable(others)
    splits_at(by_date(others), last.effective)
    at = effective_by(by_date(others), last.effective).size
    prove ordered == by_date(others)[..at] + [last] + by_date(others)[at..]
    prove every i in 0..at { by_date(others)[i].effective <= last.effective }
    prove every i in at..others.size { by_date(others)[i].effective > last.effective }
  }
}

proof fn by_date_is_the_stable_order(ordered: [Amendment], amendments: [Amendment]) {
  require ordered.sorted((a, b) => a.effective < b.effective)
  require keeps_ties(ordered, amendments, (a, b) => a.effective < b.effective)
  claim ordered == by_date(amendments)

  by_date_is_stable(amendments)
  keeps_ties_by_indexes(
    by_date(amendments),
    amendments,
    sources(amendments),
    (a, b) => a.effective < b.effective,
  )
  stable_sorts_agree(ordered, by_date(amendments), amendments, (a, b) => a.effective < b.effective)
}

// Leaving out the later amendments doesn't change the order of the rest.
proof fn order_is_kept(amendments: [Amendment], date: Date) {
  claim effective_by(by_date(amendments), date) == by_date(effective_by(amendments, date))

  if amendments.last() is some(last) {
    others = amendments[..amendments.size - 1]
    order_is_kept(others, date)
    filters_commute(by_date(others), last.effective, date)
  }
}

proof fn filters_commute(all: [Amendment], first: Date, second: Date) {
  claim if first <= second {
    effective_by(effective_by(all, first), second) == effective_by(all, first)
  }

  claim effective_by(effective_by(all, first), second)
    == effective_by(effective_by(all, second), first)
  claim effective_by(pending(all, first), second) == pending(effective_by(all, second), first)
  claim if first > second {
    effective_by(effective_by(all, first), second) == effective_by(all, second)
      and effective_by(pending(all, first), second).size == 0
  }
}
