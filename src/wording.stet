// Finds the wording that an amendment quotes, and edits the clauses around it.
import unicode
import ./amendment { Problem }
import ./edition { Line }

const digits = ascii_set("0123456789")

// Where some wording is: in which clause, and at which of that clause's bytes.
data Place { clause: Size, start: Size }

// A fraction such as ½ counts too, and so does a combining accent.
fn is_word_char(c: Char) -> Bool {
  unicode.is_letter(c)
    or unicode.is_digit(c)
    or unicode.category(c) is :other_number | :nonspacing_mark
}

// Whether `mark` holds one word or number together, as in non-metallic, 1,500, 2.5 or 1 1/2.
fn is_joint(before: Str, mark: Char, after: Str) -> Bool {
  left = last_char(before) else ' '
  right = first_char(after) else ' '
  match mark {
    '-' | '\'' | '’' => is_word_char(left) and is_word_char(right)
    ',' | '/' => left.is_digit() and right.is_digit()
    '.' => right.is_digit()
    ' ' => left.is_digit() and starts_with_fraction(after)
    else => false
  }
}

fn starts_with_fraction(text: Str) -> Bool {
  rest = text.trim_start_chars(digits)
  rest.size < text.size and rest.starts_with("/")
}

fn first_char(text: Str) -> Char? {
  var rest = text
  rest.next_char()
}

fn last_char(text: Str) -> Char? {
  var rest = text
  rest.next_back()
}

fn is_inside_word(clause: Str, at: Size) -> Bool {
  var before = clause[..at], after = clause[at..]
  left = before.next_back() else return false
  right = after.next_char() else return false
  (is_word_char(left) and is_word_char(right))
    or is_joint(before, left, clause[at..])
    or is_joint(clause[..at], right, after)
}

// Only whole words and numbers match. Otherwise an amendment to "6 inches" would go unreported in a
// section that says "16 inches", and would change it.
fn is_quoted_at(clause: Str, target: Str, start: Size) -> Bool {
  clause.slice(start, start + target.size) == target
    and not is_inside_word(clause, start)
    and not is_inside_word(clause, start + target.size)
}

fn locate(clauses: [Line], target: Line) -> Place fails Problem {
  claim if succeeds {
    result.clause < clauses.size and appears_at(clauses[result.clause], target, result.start)
  }

  var found: Place? = none
  for index, clause in clauses {
    for start in 0..clause.size {
      if not is_quoted_at(clause, target, start) { continue }
      if found is not none { fail :target_ambiguous }
      found = Place { clause: index, start }
    }
  }

  found else fail :target_missing
}

// Puts `replacement` exactly where `target` is. A clause that's left blank is dropped.
pub fn replace_target(clauses: [Line], target: Line, replacement: Str) -> List<Line> fails Problem {
  require not replacement.has_controls()

  Place { clause: index, start } = locate(clauses, target)
  clause = clauses[index]
  edited = "{clause[..start]}{replacement}{clause[start + target.size..]}"
  kept: List<Line> = if edited.is_blank() { [] } else { [Line(edited)] }
  clauses[..index] + kept + clauses[index + 1..]
}

// Puts new clauses after the one that holds the wording `after`, or else at the end.
pub fn insert_clauses(clauses: [Line], after: Line?, added: [Line]) -> List<Line> fails Problem {
  next = if after is some(target) { locate(clauses, target).clause + 1 } else { clauses.size }
  clauses[..next] + added + clauses[next..]
}
