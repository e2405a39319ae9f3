// Finds the wording that an amendment quotes, and edits the clauses around it.
import ./amendment { Problem }
import ./edition { Line }
import ./words { is_quoted_at }

// Where some wording is: in which clause, and at which of that clause's bytes.
pub data Place { clause: Size, start: Size }

spec fn Place.is_before(self, clause: Int, start: Int) -> Bool {
  @clause < clause or (@clause == clause and @start < start)
}

spec fn is_at(clauses: [Line], target: Line, place: Place) -> Bool {
  place.clause < clauses.size
    and place.start + target.size <= clauses[place.clause].size
    and is_quoted_at(clauses[place.clause], target, place.start)
}

pub spec fn is_only_at(clauses: [Line], target: Line, place: Place) -> Bool {
  is_at(clauses, target, place) and every other: Place {
    if is_at(clauses, target, other) { other == place }
  }
}

pub spec fn is_missing(clauses: [Line], target: Line) -> Bool {
  every place: Place { not is_at(clauses, target, place) }
}

fn locate(clauses: [Line], target: Line) -> Place fails Problem {
  // A target is found just when it's there once, and a failure gives the true reason.
  claim if succeeds {
    result.clause < clauses.size and appears_at(clauses[result.clause], target, result.start)
  }

  claim if succeeds { is_only_at(clauses, target, result) }
  claim every place: Place {
    if is_only_at(clauses, target, place) { succeeds and result == place }
  }

  claim (fails :target_missing) == is_missing(clauses, target)
  claim succeeds or fails :target_missing or fails :target_ambiguous

  var found: Place? = none
  for index, clause in clauses {
    // `found` is a match in an earlier clause.
    invariant if found is some(place) { is_at(clauses, target, place) and place.clause < index }

    // Those clauses have no other.
    invariant every place: Place {
      if is_at(clauses, target, place) and place.clause < index { found == place }
    }

    for start in 0..clause.size {
      invariant if found is some(place) {
        is_at(clauses, target, place) and place.is_before(index, start)
      }

      invariant every place: Place {
        if is_at(clauses, target, place) and place.is_before(index, start) { found == place }
      }

      if not is_quoted_at(clause, target, start) { continue }
      if found is not none { fail :target_ambiguous }
      found = Place { clause: index, start }
    }
  }

  found else fail :target_missing
}

// Whether `after` is `before` with the `size` bytes at `place` replaced, and no other change but to
// drop that clause if it's left blank.
pub spec fn is_spliced(
  before: [Line],
  after: [Line],
  place: Place,
  size: Int,
  replacement: [u8],
) -> Bool {
  Place { clause: index, start } = place
  clause = before.get(index) else return false
  if not (start <= start + size <= clause.size) { return false }
  edited = clause.bytes[..start] + replacement + clause.bytes[start + size..]
  if every char in utf8_chars(edited) { is_blank_char(char) } {
    return after == before.without(index)
  }

  after.size == before.size
    and after[index] == edited
    and after.without(index) == before.without(index)
}

// Puts `replacement` exactly where `target` is. A clause that's left blank is dropped.
pub fn replace_target(clauses: [Line], target: Line, replacement: Str) -> List<Line> fails Problem {
  require not replacement.has_controls()
  claim every place: Place {
    if is_only_at(clauses, target, place) {
      succeeds and is_spliced(clauses, result, place, target.size, replacement)
    }
  }

  Place { clause: index, start } = locate(clauses, target)
  clause = clauses[index]
  edited = "{clause[..start]}{replacement}{clause[start + target.size..]}"
  kept: List<Line> = if edited.is_blank() { [] } else { [Line(edited)] }
  clauses[..index] + kept + clauses[index + 1..]
}

// Puts new clauses after the one that holds the wording `after`, or else at the end.
pub fn insert_clauses(clauses: [Line], after: Line?, added: [Line]) -> List<Line> fails Problem {
  claim if after is none { succeeds and result == clauses + added }
  claim every place: Place {
    if after is some(target) and is_only_at(clauses, target, place) {
      succeeds and result == clauses[..place.clause + 1] + added + clauses[place.clause + 1..]
    }
  }

  next = if after is some(target) { locate(clauses, target).clause + 1 } else { clauses.size }
  clauses[..next] + added + clauses[next..]
}
