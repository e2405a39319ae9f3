import ./edition { Line }
import ./wording { replace_target }

fn can_quote(clause: Str, target: Str) -> Bool {
  _ = replace_target([Line(clause)], Line(target), "X") catch :target_missing { return false }
  true
}

test "a target may begin with a decimal point" {
  expect replace_target(["Leave a .5 inch gap."], ".5 inch", "1 inch") == ["Leave a 1 inch gap."]
  expect replace_target(["Sheet (.030 inch)"], ".030", ".040") == ["Sheet (.040 inch)"]
}

test "a number ends at a parenthesis, or at a plain space before a whole number" {
  expect replace_target(["See 210.8(A)."], "210.8", "X") == ["See X(A)."]
  expect replace_target(["See 210.8 and 210.8(A)."], "210.8", "X") fails :target_ambiguous
  expect replace_target(["See 210.8.1."], "210.8", "X") fails :target_missing
  expect replace_target(["Allow 1 500 mm."], "500 mm", "X") == ["Allow 1 X."]
  expect replace_target([`Allow 5' 6".`], `6"`, "X") == ["Allow 5' X."]
}

test "part of a word or a number isn't a match" {
  (clause, target) = each(
    ("16 inches", "6 inches"),
    ("2.5 feet", "5 feet"),
    ("2.5 feet", ".5 feet"),
    ("a .5 inch gap", "5 inch"),
    ("Section 604.4", "Section 604"),
    ("See Table E.1.", "Table E"),
    ("1,500 watts", "500 watts"),
    ("3/4 inch", "4 inch"),
    ("1-1/2 inch", "1/2 inch"),
    ("1 1/2 inch", "1/2 inch"),
    ("at least 1½ inches", "at least 1"),
    ("1 ½ inch", "½ inch"),
    ("at least 1 ⅜ inches", "at least 1"),
    ("1\u{a0}1/2 inch", "1/2 inch"),
    ("1\u{2044}2 inch", "2 inch"),
    ("1 1\u{2044}2 inch", "1\u{2044}2 inch"),
    ("1\u{2009}½ inch", "½ inch"),
    ("1 ¹/₂ inch", "¹/₂ inch"),
    ("rated for -40°F", "40°F"),
    ("1\u{202f}500 mm", "500 mm"),
    ("6–12 inches", "12 inches"),
    ("a slope of 1:12", "a slope of 1"),
    ("non-metallic", "metallic"),
    ("non\u{2010}metallic", "metallic"),
    ("non\u{2011}metallic", "metallic"),
    ("ungrounded", "grounded"),
    ("un\u{ad}grounded", "grounded"),
    ("the owner’s", "the owner"),
    ("façade", "fa"),
    ("A cafe\u{301} sink.", "cafe"),
  )
  expect replace_target([Line(clause)], Line(target), "x") fails :target_missing
}

test "a soft hyphen doesn't divide a word, wherever it is" {
  word = each("ungrounded", "non-metallic", "owner's")
  cut = each(1..word.size)
  clause = Line("Use {word[..cut]}\u{ad}{word[cut..]} pipe.")
  expect replace_target([clause], Line(each(word[..cut], word[cut..])), "x") fails :target_missing
}

test "a point before a digit joins any label, and one that ends a sentence doesn't" {
  label = each("E", "e", "É", "E\u{301}", "A1", "604")
  clause = Line("See Table {label}.{each(0..=9)}.")
  expect replace_target([clause], Line("Table {label}"), "X") fails :target_missing
  expect replace_target([Line("See Table {label}. 2 rows apply.")], Line("Table {label}"), "X")
    == ["See X. 2 rows apply."]
}

test "a combining accent is part of its word, wherever it is" {
  accent = Char.of(u32(each(0x300..=0x36f))) else panic("an accent is a character")
  clause = Line("A re{accent}sume{accent} form.")
  expect replace_target([clause], Line("re{accent}sume{accent}"), "X") == ["A X form."]
  for piece in ["re", "re{accent}", "sume{accent}", "re{accent}sume"] {
    expect replace_target([clause], Line(piece), "X") fails :target_missing
  }
}

test "an em dash parts the words or numbers on each side of it" {
  left = each("Depth", "Table 5")
  right = each("12 inches", ".5 inch", "½ inch", "see below")
  clause = Line("{left}—{right}.")
  expect replace_target([clause], Line(right), "X") == [Line("{left}—X.")]
  expect replace_target([clause], Line(left), "X") == [Line("X—{right}.")]
}

test "part of a number doesn't make a real match ambiguous" {
  expect replace_target(["16 inches or 6 inches"], "6 inches", "8 inches")
    == ["16 inches or 8 inches"]
  expect replace_target(["from -40°F to 40°F"], "40°F", "50°F") == ["from -40°F to 50°F"]
}

test "a piece of a range, a hyphenated word or a ratio doesn't make a real match ambiguous" {
  (first, second, target): (Line, Line, Line) = each(
    ("Bends shall be 45°–90°.", "Offsets shall be 45°.", "45°"),
    ("Use 1/2-in.-thick board.", "Leave a 1/2-in. gap.", "1/2-in."),
    ("Slope the roof at least ½:12.", "Lap each seam by ½ inch.", "½"),
  )
  expect replace_target([first, second], target, "X") == [first, Line(second.replace(target, "X"))]
}

test "a whole range, hyphenated word or ratio is a match, and so is what a mark doesn't join" {
  (clause, target): (Line, Line) = each(
    (`Space straps 6"–12" apart.`, `6"–12"`),
    ("Use 1/2-in.-thick board.", "1/2-in.-thick"),
    ("Slope the roof at least 2½:12.", "2½:12"),
    ("Use pipe—steel or iron—here.", "steel"),
    ("Use pipe--steel or iron--here.", "steel"),
    ("Use one- and two-family rules.", "one"),
    ("It is rated (-40°F) for cold.", "-40°F"),
    ("Space straps 6 – 12 inches apart.", "12 inches"),
    ("Exception:Sheds.", "Sheds"),
    ("Hold it to ±5 psi.", "5 psi"),
    ("Supply 480Y/277 volts.", "277 volts"),
  )
  expect replace_target([clause], target, "X") == [Line(clause.replace(target, "X"))]
}

test "a target can stop at marks that don't join, even in a word that's joined elsewhere" {
  expect replace_target(["Use a U.S.-listed valve."], "U", "X") == ["Use a X.S.-listed valve."]
  expect replace_target([`Space straps 6"–12" apart.`], `6"–12`, "X") == [`Space straps X" apart.`]
}

test "a typed Roman numeral is letters, and a typeset one is a numeral only to marks that join" {
  expect replace_target(["Mix it I:IV by volume."], "IV", "X") == ["Mix it I:X by volume."]
  expect replace_target(["Mix it Ⅰ:Ⅳ by volume."], "Ⅳ", "X") fails :target_missing
  expect replace_target(["Type IIB"], "Type II", "X") fails :target_missing
  expect replace_target(["Type ⅡB"], "Type Ⅱ", "X") == ["XB"]
}

test "a zero-width space parts words, and a soft hyphen has to be quoted" {
  expect replace_target(["The un\u{200b}grounded conductor."], "grounded", "X")
    == ["The un\u{200b}X conductor."]
  expect replace_target(
    ["The un\u{ad}grounded conductor."],
    "ungrounded",
    "X",
  ) fails :target_missing
}

test "an accent or a soft hyphen that touches a hyphen holds it to the word on its other side" {
  (hyphen, stray) = (each(Dash.all).mark, each("\u{ad}", "\u{301}"))
  expect not can_quote("Use one{hyphen}{stray} and two-family rules.", "one")
  expect not can_quote("Use two-story or {stray}{hyphen}family rules.", "family")
  expect not can_quote("Allow {stray}{hyphen}.5 psi.", "{hyphen}.5 psi")
  expect can_quote("Use one){hyphen}{stray} and two-family rules.", "one)")
}

// The ways that a printed code writes a quantity.
table Dash    | mark: Str {
  hyphen      | "-"
  typeset     | "\u{2010}"
  no_break    | "\u{2011}"
  figure_dash | "\u{2012}"
  en_dash     | "–"
  minus_sign  | "−"
}

table Space | mark: Str {
  no_break  | "\u{a0}"
  figure    | "\u{2007}"
  thin      | "\u{2009}"
  hair      | "\u{200a}"
  narrow    | "\u{202f}"
}

table Slash | mark: Str {
  typed     | "/"
  fraction  | "\u{2044}"
  division  | "\u{2215}"
}

type Fraction = half | eighth | level(u8, Slash, u8) | raised(Slash)

type Amount =
  | whole(u8)
  | decimal(u8?, u8)
  | thousands(u8, Space?)
  | fraction(Fraction)
  | spaced(u8, Space?, Fraction)
  | hyphenated(u8, Dash, Fraction)

type Quantity = plain(Amount) | negative(Dash, Amount) | range(Amount, Dash, Amount) | ratio(u8, u8)

fn Fraction.printed(self) -> Text {
  match self {
    :half => "½"
    :eighth => "⅛"
    :level(top, slash, bottom) => "{top}{slash.mark}{bottom}"
    :raised(slash) => "¹⁵{slash.mark}₁₆"
  }
}

fn Amount.printed(self) -> Text {
  match self {
    :whole(number) => "{number}"
    :decimal(some(units), places) => "{units}.{places}"
    :decimal(none, places) => ".{places}"
    :thousands(count, space) => "{count}{space?.mark else ","}500"
    :fraction(part) => part.printed()
    :spaced(units, space, part) => "{units}{space?.mark else " "}{part.printed()}"
    :hyphenated(units, dash, part) => "{units}{dash.mark}{part.printed()}"
  }
}

fn Quantity.printed(self) -> Text {
  match self {
    :plain(amount) => amount.printed()
    :negative(dash, amount) => "{dash.mark}{amount.printed()}"
    :range(low, dash, high) => "{low.printed()}{dash.mark}{high.printed()}"
    :ratio(rise, run) => "{rise}:{run}"
  }
}

test "a quantity can be quoted whole, and no piece of it can, however it's printed" (
  quantity: Quantity,
) {
  (before, after) =
    each(("", ""), ("Allow ", " psi"), ("Allow (", "°F)"), ("Allow\u{a0}", ", or more"))
  whole = quantity.printed()
  clause = Line("{before}{whole}{after}")
  expect replace_target([clause], Line(whole), "x") == [Line("{before}x{after}")]

  for cut in 1..whole.size {
    head = whole.slice(0, cut) else continue
    expect replace_target([clause], Line("{before}{head}"), "x") fails :target_missing
    expect replace_target([clause], Line("{whole[cut..]}{after}"), "x") fails :target_missing
  }
}

// What may stand on either side of some marks.
table Side | text: Str  | is_numeral: Bool {
  letter   | "x"        | false
  accented | "e\u{301}" | false
  greek    | "Ω"        | false
  digit    | "7"        | true
  fraction | "½"        | true
  lowered  | "₄"        | true
  roman    | "Ⅳ"        | true
}

table Sign    | mark: Str {
  point       | "."
  comma       | ","
  slash       | "/"
  foot        | "'"
  inch        | "\""
  prime       | "\u{2033}"
  degree      | "°"
  percent     | "%"
  dollar      | "$"
  plus_minus  | "±"
  open        | "("
  close       | ")"
  closing     | "”"
  caret       | "^"
  underscore  | "_"
  soft_hyphen | "\u{ad}"
}

type Mark = sign(Sign) | dash(Dash) | colon | space(Space?) | em_dash | two_hyphens
type Marks = List<Mark> where it.size <= 2

fn Mark.printed(self) -> Str {
  match self {
    :sign(sign) => sign.mark
    :dash(dash) => dash.mark
    :colon => ":"
    :space(space) => space?.mark else " "
    :em_dash => "—"
    :two_hyphens => "--"
  }
}

// The rule, as README.md gives it.
fn are_joined(left: Side, marks: [Mark], right: Side) -> Bool {
  for at, mark in marks {
    if mark is :space(_) | :em_dash | :two_hyphens { return false }
    if mark == :dash(:hyphen) and marks.get(at + 1) == mark { return false }
  }

  marks.any(mark => mark is :dash(_))
    or (marks.has(:colon) and left.is_numeral and right.is_numeral)
}

fn expect_joined_by_rule(left: Side, marks: [Mark], right: Side) {
  between = marks.map(mark => mark.printed())
  (head, tail) = ("Use {left.text}", "{right.text} here.")
  clause = "{head}{between.join("")}{tail}"
  expect can_quote(clause, "{left.text}{between.join("")}{right.text}")

  if are_joined(left, marks, right) {
    for cut in 0..=marks.size {
      expect not can_quote(clause, head + between[..cut].join(""))
      expect not can_quote(clause, between[cut..].join("") + tail)
    }
  } else if marks.size > 1 and not marks.has(:sign(:soft_hyphen)) {
    // One mark may join for another reason, as in 1,500, and a number has its own sign and point.
    expect can_quote(clause, head)
    if not (right.is_numeral and marks.last() is some(:dash(_) | :two_hyphens | :sign(:point))) {
      expect can_quote(clause, tail)
    }
  }
}

test "a target stops among or beside marks just when they don't join, whatever they are" (
  before: Marks,
  after: Marks,
) {
  for middle in Dash.all.map(dash => Mark.dash(dash)) + [:colon, :em_dash, :sign(:point)] {
    for left in Side.all {
      for right in Side.all {
        expect_joined_by_rule(left, before + [middle] + after, right)
      }
    }
  }
}
