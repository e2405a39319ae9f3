// Describes the code as a replay of the editions and the amendments, one at a time, which a proof
// can follow. Then it shows what a replay records.
part of code

// A claim can't call `apply` itself, since that edits the code.
fn Code.applied(self, amendment: Amendment) -> Code? {
  if @versions.any(version => version.since > amendment.effective) { return none }
  var code = copy self
  code.apply(amendment, is_repeat: @history.any(entry => entry.amendment == amendment))
  code
}

// Nor can it call `adopt`. To a proof, both are also none if the call doesn't return.
fn Code.adopted(self, edition: Edition) -> Code? {
  proved require @can_adopt(edition)

  var code = copy self
  code.adopt(edition)
  code
}

// Whether the last thing to happen was an edition, and not an amendment. Both lists are in order.
spec fn ends_with_edition(editions: [Edition], amendments: [Amendment]) -> Bool {
  edition = editions.last() else return false
  amendment = amendments.last() else return true
  amendment.effective < edition.effective
}

spec fn replayed(earliest: Adoption, editions: [Edition], amendments: [Amendment]) -> Code? {
  decreases editions.size + amendments.size

  if ends_with_edition(editions, amendments) {
    before = replayed(earliest, editions[..editions.size - 1], amendments) else return none
    edition = editions[editions.size - 1]
    return if before.can_adopt(edition) { before.adopted(edition) } else { none }
  }

  last = amendments.last() else return Code { earliest }
  before = replayed(earliest, editions, amendments[..amendments.size - 1]) else return none
  before.applied(last)
}

// The editions that had taken effect by a date.
pub spec fn adopted_by(editions: [Edition], date: Date) -> [Edition] {
  editions.filter(edition => edition.effective <= date)
}

// The code after these amendments, and the editions that had taken effect by `date`.
spec fn replayed_to(date: Date, editions: [Edition], ordered: [Amendment]) -> Code? {
  earliest = in_turn(editions).first() else return none
  replayed(Adoption.of(earliest), adopted_by(in_turn(editions), date), ordered)
}

proof fn replay_records_editions(earliest: Adoption, editions: [Edition], ordered: [Amendment]) {
  decreases editions.size + ordered.size
  claim if replayed(earliest, editions, ordered) is some(code) {
    code.earliest == earliest
      and code.adoptions.size == editions.size
      and every at, edition in editions { code.adoptions[at] == Adoption.of(edition) }
  }

  if ends_with_edition(editions, ordered) {
    replay_records_editions(earliest, editions[..editions.size - 1], ordered)
  } else if not ordered.is_empty() {
    replay_records_editions(earliest, editions, ordered[..ordered.size - 1])
  }
}

proof fn replay_records_amendments(earliest: Adoption, editions: [Edition], ordered: [Amendment]) {
  decreases editions.size + ordered.size
  claim if replayed(earliest, editions, ordered) is some(code) {
    code.history.map(entry => entry.amendment) == ordered
  }

  if ends_with_edition(editions, ordered) {
    replay_records_amendments(earliest, editions[..editions.size - 1], ordered)
  } else if not ordered.is_empty() {
    replay_records_amendments(earliest, editions, ordered[..ordered.size - 1])
  }
}

proof fn replay_records_obstacles(
  earliest: Adoption,
  editions: [Edition],
  ordered: [Amendment],
  at: Size,
) {
  require editions.sorted((a, b) => a.effective < b.effective)
  require ordered.sorted((a, b) => a.effective < b.effective)
  decreases editions.size + ordered.size
  claim if replayed(earliest, editions, ordered) is some(code) { code.history.size == ordered.size }
  claim if at < ordered.size
      and replayed(earliest, editions, ordered) is some(code)
      and replayed(earliest, adopted_by(editions, ordered[at].effective), ordered[..at])
        is some(before) {
    code.history.get(at) is some(entry)
      and entry.amendment == ordered[at]
      and entry.problem == before.obstacle_to(ordered[at])
  }

  if ends_with_edition(editions, ordered) {
    replay_records_obstacles(earliest, editions[..editions.size - 1], ordered, at)
  } else if ordered.last() is some(last) {
    filter_all(editions, edition => edition.effective <= last.effective)
    replay_records_obstacles(earliest, editions, ordered[..ordered.size - 1], at)
  }
}
