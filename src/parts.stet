// Divides a long answer into parts that each fit in a datagram.

pub const max_part_size = 800

// Each line of an answer is a clause, so a part is as many whole lines as fit. Only a clause that's
// too long for a part of its own is cut, at the end of a sentence or a word if it has one.
fn first_part(text: Str) -> Str {
  claim result.size <= text.size and result == text[..result.size]
  claim result.size <= max_part_size and (result.size > 0 or text.is_empty())

  // It ends inside a clause only if that clause is all that it holds, and wouldn't fit.
  claim result == text
    or result.ends_with("\n")
    or (text.size > max_part_size and not text.bytes[..max_part_size].has('\n'))

  if text.size <= max_part_size { return text }
  window = text.first_bytes(max_part_size)
  if window.find_last('\n') is some(at) { return text[..at + 1] }
  if last_sentence_end(window) is some(end) { return text[..end] }
  if window.find_last(' ') is some(at) { return text[..at + 1] }
  window
}

// This may take an abbreviation for the end of a sentence, which only moves the cut.
fn last_sentence_end(text: Str) -> Size? {
  for at in reverse 1..text.size {
    if text[at] == ' ' and text[at - 1] is '.' | ';' { return at + 1 }
  }

  none
}

pub fn split(text: Str) -> List<Str> {
  claim result.join("") == text
  claim every part in result { 1 <= part.size <= max_part_size }
  claim terminates

  var parts = List<Str>(), rest = text
  while not rest.is_empty() {
    decreases rest.size

    part = first_part(rest)
    parts.push(part)
    rest = rest[part.size..]
  }

  parts
}
