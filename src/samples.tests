// Short ways for tests to write an edition and its amendments, and to ask about them.
import time { Date }
import ./amendment { Amendment, Change, Clauses, Edit, NewNumber }
import ./code { Code }
import ./edition { Edition, Line, Number, Section }
import ./protocol

pub fn date(text: Str) -> Date { Date.parse(text) else panic("a test's date is valid") }

// Each section is its number, its `formerly` or an empty text, and its clauses, one on each line.
pub fn edition_for(year: Int, sections: [(Str, Str, Str)]) -> Edition {
  Edition {
    title: Line("Code {year}"),
    effective: date("{year}-01-01"),
    sections: sections.map(((number, former, text)) => Section {
      number: Number(number),
      clauses: lines(text),
      formerly: if former.is_empty() { none } else { Text(former) },
    }),
  }
}

pub fn lines(text: Str) -> List<Line> { text.lines().map(line => Line(line)) }

// A code whose only edition is Code 2018. Each section is its number and its clauses.
pub fn code_of(sections: [(Str, Str)], amendments: [Amendment] = []) -> Code {
  Code([edition_for(2018, sections.map(((number, text)) => (number, "", text)))], amendments)
}

pub fn amend(effective: Str, section: Str, change: Change, ordinance: Str = "19-1") -> Amendment {
  Amendment {
    ordinance: Line(ordinance),
    effective: date(effective),
    section: Number(section),
    change,
  }
}

pub fn replacing(target: Str, wording: Str) -> Change {
  :replace(Edit { target: Line(target), wording: Line(wording) })
}

pub fn adding(text: Str) -> Change { :add_section(Clauses { clauses: lines(text) }) }

pub fn renumbering(to: Str) -> Change { :renumber(NewNumber { to: Number(to) }) }

pub fn ask(code: Code, arguments: Str) -> Text {
  replies = protocol.replies_to(code, "CITE {arguments}".pad_end(400))
  [reply] = replies[..] else panic("a request gets one reply")
  reply
}

// Fetches every part of an answer, as a handheld would.
pub fn fetch_parts(code: Code, number_and_date: Str) -> List<Text> {
  first = ask(code, number_and_date)
  count = field(first, "part").cut('/').1?.to_int() else panic("a part says how many there are")
  [first] + List.filled_by(
    count - 1,
    i => ask(code, "{number_and_date} {i + 2} {field(first, "digest")}"),
  )
}

// Returns the value of a line in a reply's header.
pub fn field(reply: Str, name: Str) -> Text {
  header = reply.cut_text("\n\n").0
  (header.cut_text("\n{name}: ").1 else panic("the header has no {name}")).cut('\n').0
}

pub fn body(reply: Str) -> Text { reply.cut_text("\n\n").1 else panic("the reply has no body") }
