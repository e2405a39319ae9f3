// Decides where a word or a number ends, so that a target matches only whole ones.
import unicode

// Only whole words and numbers match. Otherwise an amendment to "6 inches" would go unreported in a
// section that says "16 inches", and would change it.
pub fn is_quoted_at(clause: Str, target: Str, start: Size) -> Bool {
  claim never panics
  claim terminates
  claim if result { appears_at(clause, target, start) }
  claim if splits_word(clause, start) or splits_word(clause, start + target.size) { not result }
  claim if not target.is_empty()
      and appears_at(clause, target, start)
      and is_word_edge(clause, start)
      and is_word_edge(clause, start + target.size) {
    result
  }

  clause.slice(start, start + target.size) == target
    and not is_inside_word(clause, start)
    and not is_inside_word(clause, start + target.size)
}

spec fn is_alphanumeric(byte: u8) -> Bool { byte is '0'..='9' | 'A'..='Z' | 'a'..='z' }

// Whether `at` is between two ASCII letters or digits.
spec fn splits_word(clause: [u8], at: Int) -> Bool {
  0 < at < clause.size and is_alphanumeric(clause[at - 1]) and is_alphanumeric(clause[at])
}

// Whether `at` is outside the clause, or has a space that can't be part of a number such as 1 1/2.
spec fn is_gap(clause: [u8], at: Int) -> Bool {
  byte = clause.get(at) else return true
  byte == ' '
    and (clause.get(at - 1) is not some('0'..='9')
      or clause.get(at + 1) is some('A'..='Z' | 'a'..='z'))
}

// Whether `at` is beside a gap, or before punctuation that a gap follows.
spec fn is_word_edge(clause: [u8], at: Int) -> Bool {
  is_gap(clause, at - 1)
    or is_gap(clause, at)
    or (clause.get(at) is some('.' | ',' | ';' | ':') and is_gap(clause, at + 1))
}

// Characters

// A `digit` may be typeset, as in ½ or ¹/₂, and `roman` is a typeset Roman numeral, such as Ⅳ. An
// `accent` is a combining accent or a soft hyphen, which takes no room of its own. A `mark` is
// punctuation or a sign, but an em dash is `other`, as a space is.
table Kind | makes_words: Bool | is_mark: Bool | can_be_joined: Bool | is_numeral: Bool {
  letter   | true              | false         | true                | false
  digit    | true              | false         | true                | true
  roman    | false             | false         | true                | true
  accent   | true              | true          | false               | false
  mark     | false             | true          | false               | false
  other    | false             | false         | false               | false
}

fn kind_of(c: Char) -> Kind {
  match c {
    '—' => :other
    '\u{ad}' => :accent
    // Nearly all of a code is ASCII, which is quicker to tell without looking it up.
    ' ' => :other
    'A'..='Z' | 'a'..='z' => :letter
    '0'..='9' => :digit
    '!'..='~' => :mark
    else => kind_in(unicode.category(c))
  }
}

fn kind_in(category: unicode.Category) -> Kind {
  match category {
    :uppercase_letter | :lowercase_letter | :titlecase_letter => :letter
    :modifier_letter | :other_letter => :letter
    :decimal_number | :other_number => :digit
    :letter_number => :roman
    :nonspacing_mark => :accent
    :connector_punctuation | :dash_punctuation | :other_punctuation => :mark
    :open_punctuation | :close_punctuation | :initial_punctuation | :final_punctuation => :mark
    :math_symbol | :currency_symbol | :modifier_symbol | :other_symbol => :mark
    else => :other
  }
}

// Typeset text has several forms of each mark. An em dash isn't one, since it only parts words.
fn plain_form(mark: Char) -> Char {
  match mark {
    '\u{2010}'..='\u{2013}' | '\u{2212}' => '-'
    '\u{2044}' | '\u{2215}' => '/'
    '’' => '\''
    '\u{2007}' | '\u{2009}' | '\u{200a}' | '\u{202f}' => '\u{a0}'  // a no-break space
    else => mark
  }
}

fn first_char(text: Str) -> Char? {
  var rest = text
  rest.next_char()
}

fn last_char(text: Str) -> Char? {
  var rest = text
  rest.next_back()
}

// Words and numbers

fn is_inside_word(clause: Str, at: Size) -> Bool {
  var before = clause[..at], after = clause[at..]
  left = before.next_back() else return false
  right = after.next_char() else return false
  (kind_of(left).makes_words and kind_of(right).makes_words)
    or (left == '.' and right.is_digit())  // A number such as .5 begins at its point.
    or (plain_form(left) == '-' and starts_with_number(clause[at..]))  // -40 begins at its sign.
    or is_separator(before, left, clause[at..])
    or is_separator(clause[..at], right, after)
    or is_at_joining_marks(clause, at)
    or is_hyphen_at_accent(before, left, clause[at..])
    or is_hyphen_at_accent(clause[..at], right, after)
}

// Whether `c` stands within a single word or number, as in owner's, 1,500, 2.5 or 1 1/2. Print sets
// off thousands with a space, but a plain one may just be between two numbers.
fn is_separator(before: Str, c: Char, after: Str) -> Bool {
  left = last_char(before) else ' '
  right = first_char(after) else ' '
  match plain_form(c) {
    '\'' => kind_of(left).makes_words and kind_of(right).makes_words
    ',' => left.is_digit() and right.is_digit()
    '/' => kind_of(left) is :digit and kind_of(right) is :digit
    '.' => kind_of(left).makes_words and right.is_digit()
    ' ' => left.is_digit() and starts_with_fraction(after)
    '\u{a0}' => left.is_digit() and kind_of(right) is :digit
    else => false
  }
}

fn starts_with_number(text: Str) -> Bool {
  first_char(text.trim_prefix(".")) is some(first) and kind_of(first) is :digit
}

fn starts_with_fraction(text: Str) -> Bool {
  claim if result { text.get(0) is some('0'..='9' | 0x80..=0xff) }

  if first_char(text) is some('¼'..='¾' | '⅐'..='⅞') { return true }
  var has_numerator = false
  for c in text.chars {
    if kind_of(c) is not :digit { return has_numerator and plain_form(c) == '/' }
    has_numerator = true
  }

  false
}

// Ranges, ratios and hyphenated words

// Whether `at` is among or beside marks that join two letters or numerals, as in non-metallic,
// 6"–12", 1/2-in.-thick or 2½:12. This is README.md's rule for hyphens and colons.
fn is_at_joining_marks(clause: Str, at: Size) -> Bool {
  claim if is_word_edge(clause, at) { not result }

  (start, end) = (start_of_marks(clause, at), end_of_marks(clause, at))
  left = kind_of(last_char(clause[..start]) else return false)
  right = kind_of(first_char(clause[end..]) else return false)
  marks = clause[start..end]
  if marks.contains("--") { return false }  // This is a typed em dash.
  if marks.has(':') and left.is_numeral and right.is_numeral { return true }
  marks.chars.any(mark => plain_form(mark) == '-') and left.can_be_joined and right.can_be_joined
}

// Returns where the marks that end at `at` begin.
fn start_of_marks(clause: Str, at: Size) -> Size {
  require clause.is_boundary(at)
  claim result <= at and clause.is_boundary(result)
  claim if clause.get(at - 1) == ' ' { result == at }

  var start = at
  while last_char(clause[..start]) is some(c) and kind_of(c).is_mark {
    decreases start

    start -= c.utf8_size()
  }

  start
}

// Returns where the marks that begin at `at` end.
fn end_of_marks(clause: Str, at: Size) -> Size {
  require clause.is_boundary(at)
  claim at <= result <= clause.size and clause.is_boundary(result)
  claim every i in at..result { clause[i] != ' ' }

  var end = at
  while first_char(clause[end..]) is some(c) and kind_of(c).is_mark {
    decreases clause.size - end

    end += c.utf8_size()
  }

  end
}

// An accent that touches a hyphen stands in for a letter, even if there's none beyond it for the
// rule above to join. So "one" isn't found in "one- and two-family" if a soft hyphen follows
// "one-".
fn is_hyphen_at_accent(before: Str, c: Char, after: Str) -> Bool {
  if plain_form(c) != '-' { return false }
  left = kind_of(last_char(before) else return false)
  right = kind_of(first_char(after) else return false)
  (left is :accent and (right.makes_words or starts_with_number(after)))
    or (left.makes_words and right is :accent)
}
