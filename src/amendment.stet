// The city's amendments, as its file gives them.
import json { Json }
import time { Date }
import ./edition { Line, Number }

pub data Target { target: Line }
pub data Edit { target: Line, wording: Line }
pub data NewClauses { after: Line?, clauses: List<Line> }  // With no `after`, they go at the end.
pub data Clauses { clauses: List<Line> }
pub data NewNumber { to: Number }

pub type Change =
  | insert_before(Edit)
  | insert_after(Edit)
  | insert_clauses(NewClauses)
  | delete(Target)
  | replace(Edit)
  | add_section(Clauses)
  | replace_section(Clauses)
  | delete_section
  | renumber(NewNumber)

pub Change is Json { tag = :member("action") }

pub data Amendment { ordinance: Line, effective: Date, section: Number, change: Change }
pub Amendment is Json

// Why an amendment couldn't be applied.
pub table Problem  | reason: Str {
  repeated         | "it repeats an earlier amendment"
  no_such_section  | "there was no such section"
  section_deleted  | "the section had been deleted"
  number_taken     | "that number was in use"
  target_missing   | "its target wording was missing"
  target_ambiguous | "its target wording appeared more than once"
}

// Says what the amendment asks for, whether or not that could be done.
pub fn Amendment.instruction(self) -> Text {
  match @change {
    :insert_before(Edit { target, wording }) =>
      "in {@section}, insert \"{wording}\" before \"{target}\""
    :insert_after(Edit { target, wording }) =>
      "in {@section}, insert \"{wording}\" after \"{target}\""
    :insert_clauses(NewClauses { after, clauses }) => {
      place = if after is some(target) { "after \"{target}\"" } else { "at the end" }
      "in {@section}, insert {clauses.size.with_noun("clause", "clauses")} {place}"
    }
    :delete(Target { target }) => "in {@section}, delete \"{target}\""
    :replace(Edit { target, wording }) => "in {@section}, replace \"{target}\" with \"{wording}\""
    :add_section(_) => "add section {@section}"
    :replace_section(_) => "replace all of section {@section}"
    :delete_section => "delete section {@section}"
    :renumber(NewNumber { to }) => "renumber {@section} as {to}"
  }
}
