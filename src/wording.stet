// Finds the wording that an amendment quotes, and edits the clauses around it.
import unicode
import ./amendment { Problem }
import ./edition { Line }

// Where some wording is: in which clause, and at which of that clause's bytes.
pub data Place { clause: Size, start: Size }

spec fn Place.is_before(self, clause: Int, start: Int) -> Bool {
  @clause < clause or (@clause == clause and @start < start)
}

// A fraction such as ½ counts, and so do the raised and lowered digits of ¹/₂.
fn is_numeral(c: Char) -> Bool { unicode.is_digit(c) or unicode.category(c) is :other_number }

// A combining accent or a soft hyphen.
fn takes_no_room(c: Char) -> Bool { unicode.category(c) is :nonspacing_mark or c == '\u{ad}' }

fn is_word_char(c: Char) -> Bool { unicode.is_letter(c) or is_numeral(c) or takes_no_room(c) }

// Typeset text has several forms of each mark. An em dash isn't one, since it only parts words.
fn plain_form(mark: Char) -> Char {
  match mark {
    '\u{2010}'..='\u{2013}' | '\u{2212}' => '-'
    '\u{2044}' | '\u{2215}' => '/'
    '’' => '\''
    '\u{2007}' | '\u{2009}' | '\u{200a}' | '\u{202f}' => '\u{a0}'  // a no-break space
    else => mark
  }
}

// Whether `mark` holds one word or number together, as in non-metallic, 1,500, 2.5, 1:12 or 1 1/2.
// Print sets off thousands with a space, but a plain one may just be between two numbers.
fn is_joint(before: Str, mark: Char, after: Str) -> Bool {
  left = last_char(before) else ' '
  right = first_char(after) else ' '
  match plain_form(mark) {
    '-' => is_word_char(left) and (is_word_char(right) or starts_with_number(after))
    '\'' => is_word_char(left) and is_word_char(right)
    ',' | ':' => left.is_digit() and right.is_digit()
    '/' => is_numeral(left) and is_numeral(right)
    '.' => is_word_char(left) and right.is_digit()
    ' ' => left.is_digit() and starts_with_fraction(after)
    '\u{a0}' => left.is_digit() and is_numeral(right)
    else => false
  }
}

fn starts_with_number(text: Str) -> Bool {
  first_char(text.trim_prefix(".")) is some(first) and is_numeral(first)
}

fn starts_with_fraction(text: Str) -> Bool {
  claim if result { text.get(0) is some('0'..='9' | 0x80..=0xff) }

  if first_char(text) is some('¼'..='¾' | '⅐'..='⅞') { return true }
  var has_numerator = false
  for c in text.chars {
    if not is_numeral(c) { return has_numerator and plain_form(c) == '/' }
    has_numerator = true
  }

  false
}

fn first_char(text: Str) -> Char? {
  var rest = text
  rest.next_char()
}

fn last_char(text: Str) -> Char? {
  var rest = text
  rest.next_back()
}

// Punctuation or a sign, with any accents and soft hyphens among them. An em dash is like a space.
fn is_mark(c: Char) -> Bool {
  (unicode.is_punctuation_or_symbol(c) and c != '—') or takes_no_room(c)
}

// A typeset Roman numeral counts here, as in Ⅰ–Ⅳ.
fn is_any_numeral(c: Char) -> Bool { is_numeral(c) or unicode.category(c) is :letter_number }

fn is_letter_or_numeral(c: Char) -> Bool { unicode.is_letter(c) or is_any_numeral(c) }

// Returns where the marks that end at `at` begin.
fn start_of_marks(clause: Str, at: Size) -> Size {
  require clause.is_boundary(at)
  claim result <= at and clause.is_boundary(result)
  claim if clause.get(at - 1) == ' ' { result == at }

  var start = at
  while last_char(clause[..start]) is some(c) and is_mark(c) {
    invariant start <= at and clause.is_boundary(start)
    invariant clause.get(at - 1) != ' ' or start == at
    decreases start

    start -= c.utf8_size()
  }

  start
}

// Returns where the marks that begin at `at` end.
fn end_of_marks(clause: Str, at: Size) -> Size {
  require clause.is_boundary(at)
  claim at <= result <= clause.size and clause.is_boundary(result)
  claim every i in at..result { clause[i] != ' ' }

  var end = at
  while first_char(clause[end..]) is some(c) and is_mark(c) {
    invariant every i in at..end { clause[i] != ' ' }
    decreases clause.size - end

    end += c.utf8_size()
  }

  end
}

// Whether `at` is among or beside marks that join a range, a hyphenated word or a ratio, as in
// 6"–12", 1/2-in.-thick or 2½:12.
fn is_at_joining_marks(clause: Str, at: Size) -> Bool {
  claim if is_word_edge(clause, at) { not result }

  (start, end) = (start_of_marks(clause, at), end_of_marks(clause, at))
  left = last_char(clause[..start]) else return false
  right = first_char(clause[end..]) else return false
  marks = clause[start..end]
  if marks.contains("--") { return false }  // This is a typed em dash.
  if marks.has(':') and is_any_numeral(left) and is_any_numeral(right) { return true }
  marks.chars.any(mark => plain_form(mark) == '-')
    and is_letter_or_numeral(left)
    and is_letter_or_numeral(right)
}

fn is_inside_word(clause: Str, at: Size) -> Bool {
  var before = clause[..at], after = clause[at..]
  left = before.next_back() else return false
  right = after.next_char() else return false
  (is_word_char(left) and is_word_char(right))
    or (left == '.' and right.is_digit())  // A number such as .5 begins at its point.
    or (plain_form(left) == '-' and starts_with_number(clause[at..]))  // -40 begins at its sign.
    or is_joint(before, left, clause[at..])
    or is_joint(clause[..at], right, after)
    or is_at_joining_marks(clause, at)
}

spec fn is_alphanumeric(byte: u8) -> Bool { byte is '0'..='9' | 'A'..='Z' | 'a'..='z' }

// Whether `at` is between two ASCII letters or digits.
spec fn splits_word(clause: [u8], at: Int) -> Bool {
  0 < at < clause.size and is_alphanumeric(clause[at - 1]) and is_alphanumeric(clause[at])
}

// Whether `at` is outside the clause, or has a space that can't be part of a number such as 1 1/2.
spec fn is_gap(clause: [u8], at: Int) -> Bool {
  byte = clause.get(at) else return true
  byte == ' '
    and (clause.get(at - 1) is not some('0'..='9')
      or clause.get(at + 1) is some('A'..='Z' | 'a'..='z'))
}

// Whether `at` is beside a gap, or before punctuation that a gap follows.
spec fn is_word_edge(clause: [u8], at: Int) -> Bool {
  is_gap(clause, at - 1)
    or is_gap(clause, at)
    or (clause.get(at) is some('.' | ',' | ';' | ':') and is_gap(clause, at + 1))
}

// Only whole words and numbers match. Otherwise an amendment to "6 inches" would go unreported in a
// section that says "16 inches", and would change it.
fn is_quoted_at(clause: Str, target: Str, start: Size) -> Bool {
  claim never panics
  claim terminates
  claim if result { appears_at(clause, target, start) }
  claim if splits_word(clause, start) or splits_word(clause, start + target.size) { not result }
  claim if not target.is_empty()
      and appears_at(clause, target, start)
      and is_word_edge(clause, start)
      and is_word_edge(clause, start + target.size) {
    result
  }

  clause.slice(start, start + target.size) == target
    and not is_inside_word(clause, start)
    and not is_inside_word(clause, start + target.size)
}

spec fn is_at(clauses: [Line], target: Line, place: Place) -> Bool {
  place.clause < clauses.size
    and place.start + target.size <= clauses[place.clause].size
    and is_quoted_at(clauses[place.clause], target, place.start)
}

pub spec fn is_only_at(clauses: [Line], target: Line, place: Place) -> Bool {
  is_at(clauses, target, place) and every other: Place {
    if is_at(clauses, target, other) { other == place }
  }
}

pub spec fn is_missing(clauses: [Line], target: Line) -> Bool {
  every place: Place { not is_at(clauses, target, place) }
}

fn locate(clauses: [Line], target: Line) -> Place fails Problem {
  // A target is found just when it's there once, and a failure gives the true reason.
  claim if succeeds {
    result.clause < clauses.size and appears_at(clauses[result.clause], target, result.start)
  }

  claim if succeeds { is_only_at(clauses, target, result) }
  claim every place: Place {
    if is_only_at(clauses, target, place) { succeeds and result == place }
  }

  claim (fails :target_missing) == is_missing(clauses, target)
  claim succeeds or fails :target_missing or fails :target_ambiguous

  var found: Place? = none
  for index, clause in clauses {
    // `found` is a match in an earlier clause.
    invariant if found is some(place) { is_at(clauses, target, place) and place.clause < index }

    // Those clauses have no other.
    invariant every place: Place {
      if is_at(clauses, target, place) and place.clause < index { found == place }
    }

    for start in 0..clause.size {
      invariant if found is some(place) {
        is_at(clauses, target, place) and place.is_before(index, start)
      }

      invariant every place: Place {
        if is_at(clauses, target, place) and place.is_before(index, start) { found == place }
      }

      if not is_quoted_at(clause, target, start) { continue }
      if found is not none { fail :target_ambiguous }
      found = Place { clause: index, start }
    }
  }

  found else fail :target_missing
}

// Whether `after` is `before` with the `size` bytes at `place` replaced, and no other change but to
// drop that clause if it's left blank.
pub spec fn is_spliced(
  before: [Line],
  after: [Line],
  place: Place,
  size: Int,
  replacement: [u8],
) -> Bool {
  Place { clause: index, start } = place
  clause = before.get(index) else return false
  if not (start <= start + size <= clause.size) { return false }
  edited = clause.bytes[..start] + replacement + clause.bytes[start + size..]
  if every char in utf8_chars(edited) { is_blank_char(char) } {
    return after == before.without(index)
  }

  after.size == before.size
    and after[index] == edited
    and after.without(index) == before.without(index)
}

// Puts `replacement` exactly where `target` is. A clause that's left blank is dropped.
pub fn replace_target(clauses: [Line], target: Line, replacement: Str) -> List<Line> fails Problem {
  require not replacement.has_controls()
  claim every place: Place {
    if is_only_at(clauses, target, place) {
      succeeds and is_spliced(clauses, result, place, target.size, replacement)
    }
  }

  Place { clause: index, start } = locate(clauses, target)
  clause = clauses[index]
  edited = "{clause[..start]}{replacement}{clause[start + target.size..]}"
  kept: List<Line> = if edited.is_blank() { [] } else { [Line(edited)] }
  clauses[..index] + kept + clauses[index + 1..]
}

// Puts new clauses after the one that holds the wording `after`, or else at the end.
pub fn insert_clauses(clauses: [Line], after: Line?, added: [Line]) -> List<Line> fails Problem {
  claim if after is none { succeeds and result == clauses + added }
  claim every place: Place {
    if after is some(target) and is_only_at(clauses, target, place) {
      succeeds and result == clauses[..place.clause + 1] + added + clauses[place.clause + 1..]
    }
  }

  next = if after is some(target) { locate(clauses, target).clause + 1 } else { clauses.size }
  clauses[..next] + added + clauses[next..]
}
