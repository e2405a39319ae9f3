// Recognizes exceptions by their words, in the amended text, so that an amendment can add or remove
// one without anyone having to mark it.
import ./edition { Line }

fn mentions_any(clause: Str, words: [Str]) -> Bool {
  lower = clause.lower_ascii()
  words.any(word => lower.contains(word))
}

pub fn is_exception(clause: Str) -> Bool {
  spec lower = clause.lower_ascii()
  claim if lower.contains("except") or lower.contains("exempt") or lower.contains("unless") {
    result
  }

  mentions_any(clause, ["except", "exempt", "unless"])
}

// The items under "Exceptions:" or "except as follows" look like any other clause, and nothing
// marks the last of them.
fn may_open_list(clause: Str) -> Bool {
  not clause.trim_end().ends_with(".")
    or mentions_any(clause, ["exception", "exemption", "follow", "below"])
}

// The plainest ways to begin a list of exceptions.
pub spec fn is_heading(clause: Str) -> Bool {
  lower = clause.bytes.lower_ascii()
  lower.contains("except") and (lower.contains("exception") or clause.ends_with(":"))
}

// Returns how many clauses someone has to read, from the first, to be sure of having seen every
// exception.
pub fn clauses_to_read(clauses: [Line]) -> Size {
  claim result <= clauses.size
  claim every clause in clauses[result..] { not is_exception(clause) }
  claim if any clause in clauses { is_heading(clause) } { result == clauses.size }

  if clauses.any(clause => is_exception(clause) and may_open_list(clause)) { return clauses.size }
  if clauses.find_last_where(clause => is_exception(clause)) is some(last) { last + 1 } else { 0 }
}
