// The building code, and how it's built from the editions and the amendments.
//
// Every edition is adopted and every amendment is applied once, when the server starts. That only
// ever adds to the lists that a lookup reads, and dates what it adds, so a lookup for an earlier
// date passes over it.
part adoption, amending, lookup, meaning
part proofs/adoption, proofs/code, proofs/earlier_dates, proofs/editions, proofs/order
part proofs/repeats, proofs/replay

import time { Date }
import ./amendment { Amendment, Change, Clauses, Edit, NewClauses, NewNumber, Problem, Target }
import ./edition {
  Edition, Line, Number, Section, in_sequence, in_turn, is_valid_sequence, repeats_former,
  repeats_number,
}
import ./wording { Place, insert_clauses, is_missing, is_only_at, is_spliced, replace_target }

// A section keeps its id when it's renumbered, and from one edition to the next. It's the position
// of the section's first version.
pub type SectionId = distinct Size

// A section as it stood from one date until its next version. A deleted one has no clauses.
pub data Version { id: SectionId, since: Date, number: Number, clauses: Frozen<List<Line>>? }

// Whether the section is in force under this very number.
fn Version.holds(self, number: Str) -> Bool { @number == number and @clauses is not none }

// A lookup puts their numbers in a Set, which has room for this many. Memory runs out long before.
type Versions = List<Version> where it.size < 1 << 32

// What became of an amendment.
pub data Entry {
  amendment: Amendment,
  section: SectionId?,  // the section that it was taken to mean
  number: Number,       // that section's number at the time, or else the number that it gave
  problem: Problem?,
  // A failure is shown with these sections too.
  found: SectionId? = none,       // the one that its number found when its turn came
  blocked_by: SectionId? = none,  // the one that had the number that a renumbering would have given
}

// An edition, without its sections.
pub data Adoption { title: Line, effective: Date }

// A section that was in force the day before an edition, which renumbered it or else deleted it.
pub data Move { edition: Adoption, section: SectionId, from: Number, to: Number? }

pub type Code {
  earliest: Adoption,
  adoptions: List<Adoption> = [],
  printed: Map<Text, SectionId> = Map(),  // the latest edition's sections, by their printed numbers
  versions: Versions = [],
  pub readonly history: List<Entry> = [],
  moves: List<Move> = [],
}
  // The next position is an id that no section has yet.
  claim every version in @versions { version.id < SectionId(@versions.size) }
  // Each printed number stands for a section of its own.
  claim are_apart(@printed, SectionId(@versions.size))
  // No section that's in force is hidden by another one with its number.
  claim every at, version in @versions {
    if version.clauses is not none and is_current(@versions, at) {
      every later in at + 1..@versions.size { @versions[later].number != version.number }
    }
  }

spec fn are_apart(printed: Map<Text, SectionId>, unused: SectionId) -> Bool {
  every number, id in printed {
    id < unused and every other, other_id in printed { other == number or other_id != id }
  }
}

spec fn is_current(versions: [Version], at: Int) -> Bool {
  0 <= at < versions.size
    and every later in at + 1..versions.size { versions[later].id != versions[at].id }
}

pub type InvalidCode = older_than_edition(ordinance: Line)

InvalidCode is Shown {
  fn text(self) -> LogLine {
    match self {
      :older_than_edition(ordinance) => "ordinance {ordinance} takes effect before the edition does"
    }
  }
}

// Amendments apply in the order that they took effect, and on one day in the order that they're
// given.
fn in_order(amendments: [Amendment]) -> List<Amendment> {
  claim result.sorted((a, b) => a.effective < b.effective)
  claim keeps_ties(result, amendments, (a, b) => a.effective < b.effective)
  claim result == by_date(amendments) by { by_date_is_the_stable_order(result, amendments) }

  amendments.sorted_by(amendment => amendment.effective)
}

pub fn Code.new(editions: [Edition], amendments: [Amendment]) -> Code {
  require not editions.is_empty()

  claim fails
    == (not is_valid_sequence(in_turn(editions))
      or amendments.any(amendment => amendment.effective < in_turn(editions)[0].effective))

  // Each amendment is recorded once, and the code is just the editions and the amendments, each
  // taken in its turn.
  claim if succeeds {
    result.history.map(entry => entry.amendment) == in_order(amendments)
  }

  claim if succeeds {
    replayed(Adoption.of(in_turn(editions)[0]), in_turn(editions), in_order(amendments))
        is some(expected)
      and identical(result, expected)
  }

  sequence = in_sequence(editions)
  ordered = in_order(amendments)
  earliest = Adoption.of(sequence[0])
  if ordered.first() is some(oldest) and oldest.effective < earliest.effective {
    fail InvalidCode.older_than_edition(oldest.ordinance)
  }

  var code = Code { earliest }, seen = Set<Amendment>(), adopted = 0, applied = 0
  while adopted < sequence.size or applied < ordered.size {
    invariant 0 <= adopted <= sequence.size and 0 <= applied <= ordered.size
    invariant adopted > 0 or code.printed.is_empty()
    invariant adopted == 0
      or applied == ordered.size
      or sequence[adopted - 1].effective <= ordered[applied].effective
    invariant applied == 0
      or adopted == sequence.size
      or ordered[applied - 1].effective < sequence[adopted].effective
    invariant every version in code.versions {
      (adopted == sequence.size or version.since <= sequence[adopted].effective)
        and (applied == ordered.size or version.since <= ordered[applied].effective)
    }

    invariant code.history.map(entry => entry.amendment) == ordered[..applied]
    invariant every earlier: Amendment { seen.has(earlier) == ordered[..applied].has(earlier) }
    invariant replayed(Adoption.of(sequence[0]), sequence[..adopted], ordered[..applied])
        is some(expected)
      and identical(code, expected)

    // An amendment that's dated on an edition's first day applies to the new wording.
    if sequence.get(adopted) is some(edition)
        and (applied == ordered.size or edition.effective <= ordered[applied].effective) {
      prove ends_with_edition(sequence[..adopted + 1], ordered[..applied])
      code.adopt(edition)
      adopted += 1
    } else {
      prove not ends_with_edition(sequence[..adopted], ordered[..applied + 1])
      code.apply(ordered[applied], is_repeat: not seen.add(ordered[applied]))
      applied += 1
    }
  }

  code
}
