// Recognizes exceptions by their words, in the amended text, so that an amendment can add or remove
// one without anyone having to mark it.

// Typeset text may have one inside any word, where it's seen only at the end of a line.
const soft_hyphen = "\u{ad}"

pub fn is_exception(clause: Str) -> Bool {
  spec lower = clause.replace(soft_hyphen, "").lower_ascii()
  claim result == (lower.contains("except") or lower.contains("exempt") or lower.contains("unless"))

  text = clause.replace(soft_hyphen, "").lower_ascii()
  ["except", "exempt", "unless"].any(word => text.contains(word))
}
