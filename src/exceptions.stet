// Recognizes exceptions by their words, in the amended text, so that an amendment can add or remove
// one without anyone having to mark it.

pub fn is_exception(clause: Str) -> Bool {
  spec lower = clause.lower_ascii()
  claim if lower.contains("except") or lower.contains("exempt") or lower.contains("unless") {
    result
  }

  text = clause.lower_ascii()
  ["except", "exempt", "unless"].any(word => text.contains(word))
}
