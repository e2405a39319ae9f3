// Decides where a word or a number ends, so that a target matches only whole ones.
import unicode

// A fraction such as ½ counts, and so do the raised and lowered digits of ¹/₂.
fn is_numeral(c: Char) -> Bool { unicode.is_digit(c) or unicode.category(c) is :other_number }

// A combining accent or a soft hyphen.
fn takes_no_room(c: Char) -> Bool { unicode.category(c) is :nonspacing_mark or c == '\u{ad}' }

fn is_word_char(c: Char) -> Bool { unicode.is_letter(c) or is_numeral(c) or takes_no_room(c) }

// Typeset text has several forms of each mark. An em dash isn't one, since it only parts words.
fn plain_form(mark: Char) -> Char {
  match mark {
    '\u{2010}'..='\u{2013}' | '\u{2212}' => '-'
    '\u{2044}' | '\u{2215}' => '/'
    '’' => '\''
    '\u{2007}' | '\u{2009}' | '\u{200a}' | '\u{202f}' => '\u{a0}'  // a no-break space
    else => mark
  }
}

// Whether `mark` holds one word or number together, as in non-metallic, 1,500, 2.5, 1:12 or 1 1/2.
// Print sets off thousands with a space, but a plain one may just be between two numbers.
fn is_joint(before: Str, mark: Char, after: Str) -> Bool {
  left = last_char(before) else ' '
  right = first_char(after) else ' '
  match plain_form(mark) {
    '-' => is_word_char(left) and (is_word_char(right) or starts_with_number(after))
    '\'' => is_word_char(left) and is_word_char(right)
    ',' | ':' => left.is_digit() and right.is_digit()
    '/' => is_numeral(left) and is_numeral(right)
    '.' => is_word_char(left) and right.is_digit()
    ' ' => left.is_digit() and starts_with_fraction(after)
    '\u{a0}' => left.is_digit() and is_numeral(right)
    else => false
  }
}

fn starts_with_number(text: Str) -> Bool {
  first_char(text.trim_prefix(".")) is some(first) and is_numeral(first)
}

fn starts_with_fraction(text: Str) -> Bool {
  claim if result { text.get(0) is some('0'..='9' | 0x80..=0xff) }

  if first_char(text) is some('¼'..='¾' | '⅐'..='⅞') { return true }
  var has_numerator = false
  for c in text.chars {
    if not is_numeral(c) { return has_numerator and plain_form(c) == '/' }
    has_numerator = true
  }

  false
}

fn first_char(text: Str) -> Char? {
  var rest = text
  rest.next_char()
}

fn last_char(text: Str) -> Char? {
  var rest = text
  rest.next_back()
}

// Punctuation or a sign, with any accents and soft hyphens among them. An em dash is like a space.
fn is_mark(c: Char) -> Bool {
  (unicode.is_punctuation_or_symbol(c) and c != '—') or takes_no_room(c)
}

// A typeset Roman numeral counts here, as in Ⅰ–Ⅳ.
fn is_any_numeral(c: Char) -> Bool { is_numeral(c) or unicode.category(c) is :letter_number }

fn is_letter_or_numeral(c: Char) -> Bool { unicode.is_letter(c) or is_any_numeral(c) }

// Returns where the marks that end at `at` begin.
fn start_of_marks(clause: Str, at: Size) -> Size {
  require clause.is_boundary(at)
  claim result <= at and clause.is_boundary(result)
  claim if clause.get(at - 1) == ' ' { result == at }

  var start = at
  while last_char(clause[..start]) is some(c) and is_mark(c) {
    invariant start <= at and clause.is_boundary(start)
    invariant clause.get(at - 1) != ' ' or start == at
    decreases start

    start -= c.utf8_size()
  }

  start
}

// Returns where the marks that begin at `at` end.
fn end_of_marks(clause: Str, at: Size) -> Size {
  require clause.is_boundary(at)
  claim at <= result <= clause.size and clause.is_boundary(result)
  claim every i in at..result { clause[i] != ' ' }

  var end = at
  while first_char(clause[end..]) is some(c) and is_mark(c) {
    invariant every i in at..end { clause[i] != ' ' }
    decreases clause.size - end

    end += c.utf8_size()
  }

  end
}

// Whether `at` is among or beside marks that join a range, a hyphenated word or a ratio, as in
// 6"–12", 1/2-in.-thick or 2½:12.
fn is_at_joining_marks(clause: Str, at: Size) -> Bool {
  claim if is_word_edge(clause, at) { not result }

  (start, end) = (start_of_marks(clause, at), end_of_marks(clause, at))
  left = last_char(clause[..start]) else return false
  right = first_char(clause[end..]) else return false
  marks = clause[start..end]
  if marks.contains("--") { return false }  // This is a typed em dash.
  if marks.has(':') and is_any_numeral(left) and is_any_numeral(right) { return true }
  marks.chars.any(mark => plain_form(mark) == '-')
    and is_letter_or_numeral(left)
    and is_letter_or_numeral(right)
}

fn is_inside_word(clause: Str, at: Size) -> Bool {
  var before = clause[..at], after = clause[at..]
  left = before.next_back() else return false
  right = after.next_char() else return false
  (is_word_char(left) and is_word_char(right))
    or (left == '.' and right.is_digit())  // A number such as .5 begins at its point.
    or (plain_form(left) == '-' and starts_with_number(clause[at..]))  // -40 begins at its sign.
    or is_joint(before, left, clause[at..])
    or is_joint(clause[..at], right, after)
    or is_at_joining_marks(clause, at)
}

spec fn is_alphanumeric(byte: u8) -> Bool { byte is '0'..='9' | 'A'..='Z' | 'a'..='z' }

// Whether `at` is between two ASCII letters or digits.
spec fn splits_word(clause: [u8], at: Int) -> Bool {
  0 < at < clause.size and is_alphanumeric(clause[at - 1]) and is_alphanumeric(clause[at])
}

// Whether `at` is outside the clause, or has a space that can't be part of a number such as 1 1/2.
spec fn is_gap(clause: [u8], at: Int) -> Bool {
  byte = clause.get(at) else return true
  byte == ' '
    and (clause.get(at - 1) is not some('0'..='9')
      or clause.get(at + 1) is some('A'..='Z' | 'a'..='z'))
}

// Whether `at` is beside a gap, or before punctuation that a gap follows.
spec fn is_word_edge(clause: [u8], at: Int) -> Bool {
  is_gap(clause, at - 1)
    or is_gap(clause, at)
    or (clause.get(at) is some('.' | ',' | ';' | ':') and is_gap(clause, at + 1))
}

// Only whole words and numbers match. Otherwise an amendment to "6 inches" would go unreported in a
// section that says "16 inches", and would change it.
pub fn is_quoted_at(clause: Str, target: Str, start: Size) -> Bool {
  claim never panics
  claim terminates
  claim if result { appears_at(clause, target, start) }
  claim if splits_word(clause, start) or splits_word(clause, start + target.size) { not result }
  claim if not target.is_empty()
      and appears_at(clause, target, start)
      and is_word_edge(clause, start)
      and is_word_edge(clause, start + target.size) {
    result
  }

  clause.slice(start, start + target.size) == target
    and not is_inside_word(clause, start)
    and not is_inside_word(clause, start + target.size)
}
