// Writes out the whole answer for a section: its wording, a blank line, and its history.
import time { Date }
import ./amendment { Amendment, Problem }
import ./code { Code, Entry, Finding, Move, SectionId }
import ./edition { Line, Number }
import ./exceptions

pub table Status  | label: Str {
  in_force        | "in-force"
  deleted         | "deleted"
  no_such_section | "no-such-section"
  before_edition  | "before-edition"
}

pub data Answer {
  status: Status,
  section: Number,  // the section's number on the date, or else the one that was asked for
  is_reused: Bool,  // whether another section had the number that was asked for
  unapplied: Size,  // how many amendments in the history couldn't be applied
  text: Text,
  wording_size: Size,   // how much of the text is the section's wording
  has_exception: Bool,  // whether any of its clauses was recognized as one
}

// The words that tell an inspector that an amendment failed.
pub spec fn report(amendment: Amendment, problem: Problem) -> [u8] {
  "{amendment.effective} Ordinance {amendment.ordinance}: NOT APPLIED, as {problem.reason}: ".bytes
}

pub fn history_line(entry: Entry, has_lapsed: Bool = false) -> Text {
  claim if entry.problem is some(problem) { report(entry.amendment, problem).is_prefix_of(result) }

  amendment = entry.amendment
  var line = "{amendment.effective} Ordinance {amendment.ordinance}: "
  if entry.problem is some(problem) { line.add("NOT APPLIED, as {problem.reason}: ") }
  if has_lapsed { line.add("LAPSED: ") }
  line.add(amendment.instruction())
  if entry.number != amendment.section { line.add(" (by then it was {entry.number})") }
  line
}

fn move_line(move: Move) -> Text {
  instruction = match move.to {
    some(to) => "renumber {move.from} as {to}"
    none => "delete section {move.from}"
  }

  "{move.edition.effective} Edition {move.edition.title}: {instruction}"
}

fn is_another(section: SectionId?, finding: Finding) -> Bool {
  section is not none and section != finding.version?.id
}

fn line_end(section: SectionId?, finding: Finding) -> Str {
  if is_another(section, finding) { " (a different section)\n" } else { "\n" }
}

fn is_reused(finding: Finding) -> Bool {
  finding.history.any(entry => entry.problem is none and is_another(entry.section, finding))
    or finding.lapsed.any(entry => is_another(entry.section, finding))
    or finding.moves.any(move => is_another(move.section, finding))
}

fn status_of(finding: Finding, date: Date) -> Status {
  if date < finding.edition.effective { return :before_edition }
  version = finding.version else return :no_such_section
  if version.clauses is none { :deleted } else { :in_force }
}

pub spec fn written(clauses: [Line]) -> [u8] { clauses.flat_map(clause => clause.bytes + ['\n']) }

fn wording_text(clauses: [Line]) -> Text {
  claim result == written(clauses)

  var text = ""
  for clause in clauses { text.add("{clause}\n") }
  text
}

spec fn reports_failures(text: [u8], history: [Entry]) -> Bool {
  every entry in history {
    if entry.problem is some(problem) { text.contains(report(entry.amendment, problem)) }
  }
}

// What happened before the governing edition's own amendments.
fn earlier_history_text(finding: Finding) -> Text {
  // The sorts are stable, so on one day an edition's lines come first, and a different section's
  // comes before this one's.
  var lines = finding.moves
    .sorted_by(move => not is_another(move.section, finding))
    .map(move => (move.edition.effective, move_line(move) + line_end(move.section, finding)))
  for entry in finding.lapsed {
    line = history_line(entry, has_lapsed: true) + line_end(entry.section, finding)
    lines.push((entry.amendment.effective, line))
  }

  lines.sorted_by(((date, _)) => date).map(((_, line)) => line).join("")
}

fn history_text(finding: Finding) -> Text {
  claim reports_failures(result, finding.history)

  var text = earlier_history_text(finding)
  for entry in finding.history {
    text.add("{history_line(entry)}{line_end(entry.section, finding)}")
  }

  text
}

pub fn assemble(code: Code, number: Number, date: Date) -> Answer {
  // The text begins with all of the wording that was found.
  spec found = code.look_up(number, date).clauses()
  claim written(found).is_prefix_of(result.text)

  // Nothing is added to that wording, and the history begins by naming the edition that was found.
  spec named = code.look_up(number, date).edition
  claim (
    written(found) + "\nEdition: {named.title}, in force from {named.effective}\n".bytes
  ).is_prefix_of(result.text)
  claim (result.status == :before_edition) == (date < named.effective)

  // The warning of exceptions goes by all of that wording, and by none of the history.
  claim result.wording_size == written(found).size
  claim result.has_exception == any clause in found { exceptions.is_exception(clause) }

  // Each failed amendment that was found is written out, and counted.
  spec history = code.look_up(number, date).history
  claim reports_failures(result.text, history)
  claim result.unapplied == history.count(entry => entry.problem is not none)

  // A section is given under its number on that date, and a deleted one is never called in force.
  claim if date >= named.effective and code.look_up(number, date).version is some(version) {
    result.section == version.number
      and result.status.label == if version.clauses is none { "deleted" } else { "in-force" }
  }

  finding = code.look_up(number, date)
  clauses = finding.clauses()
  wording = wording_text(clauses)
  edition = "Edition: {finding.edition.title}, in force from {finding.edition.effective}"
  Answer {
    status: status_of(finding, date),
    section: finding.version?.number else number,
    is_reused: is_reused(finding),
    unapplied: finding.history.count(entry => entry.problem is not none),
    text: "{wording}\n{edition}\n{history_text(finding)}",
    wording_size: wording.size,
    has_exception: clauses.any(clause => exceptions.is_exception(clause)),
  }
}
