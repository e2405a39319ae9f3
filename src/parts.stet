// Divides a long answer into parts that each fit in a datagram.

pub const max_part_size = 800

// A part ends inside a clause only if that clause is all that it holds, and wouldn't fit. `start`
// is where the part begins in the text.
spec fn ends_well(part: [u8], text: [u8], start: Int) -> Bool {
  part.ends_with("\n")
    or start + part.size == text.size
    or (0 <= start < text.size - max_part_size and not text[start..start + max_part_size].has('\n'))
}

// Each line of an answer is a clause, so a part is as many whole lines as fit. Only a clause that's
// too long for a part of its own is cut, at the end of a sentence or a word if it has one.
fn first_part(text: Str) -> Str {
  claim result.size <= text.size and result == text[..result.size]
  claim result.size <= max_part_size and (result.size > 0 or text.is_empty())
  claim ends_well(result, text, 0)

  if text.size <= max_part_size { return text }
  window = text.first_bytes(max_part_size)
  if window.find_last('\n') is some(at) { return text[..at + 1] }
  if last_sentence_end(window) is some(end) { return text[..end] }
  if window.find_last(' ') is some(at) { return text[..at + 1] }
  window
}

// This may take an abbreviation for the end of a sentence, which only moves the cut.
fn last_sentence_end(text: Str) -> Size? {
  for at in reverse 1..text.size {
    if text[at] == ' ' and text[at - 1] is '.' | ';' { return at + 1 }
  }

  none
}

pub fn split(text: Str) -> List<Str> {
  claim result.join("") == text
  claim every part in result { 1 <= part.size <= max_part_size }
  claim terminates
  claim every at, part in result {
    ends_well(part, text, result[..at].sum(earlier => earlier.size))
  }

  var parts = List<Str>(), rest = text
  while not rest.is_empty() {
    decreases rest.size

    // `rest` begins where the parts so far end.
    invariant parts.sum(part => part.size) + rest.size == text.size
      and rest == text.bytes[text.size - rest.size..]

    // Adding a part doesn't move the earlier ones.
    invariant every at, part in parts {
      ends_well(part, text, parts[..at].sum(earlier => earlier.size))
    }

    part = first_part(rest)
    parts.push(part)
    rest = rest[part.size..]
  }

  parts
}
