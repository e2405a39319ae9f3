// A clause that takes this many bytes, with its line break.
fn clause(size: Int) -> Text { "{"a".repeat(size - 1)}\n" }

fn sizes(text: Str) -> List<Int> { split(text).map(part => part.size) }

test "a part has as many whole clauses as fit" {
  expect sizes(clause(400) + clause(400)) == [800]
  expect sizes(clause(400) + clause(401)) == [400, 401]
  expect sizes(clause(400) + clause(400) + clause(1)) == [800, 1]
  expect sizes(clause(1) + clause(800) + clause(300).repeat(3)) == [1, 800, 600, 300]
}

test "a clause that fits isn't cut, even at a sentence" {
  expect sizes(clause(500) + "One. " + clause(495)) == [500, 500]
}

test "a clause that can't fit is cut at a sentence, or else a word, or else a character" {
  expect sizes("One. Two; three four " + clause(785)) == [10, 796]
  expect sizes("one two " + clause(795)) == [8, 795]
  expect sizes(clause(801)) == [800, 1]
  expect sizes("€".repeat(300)) == [798, 102]
}

test "the parts join into the text" (runs: List<(Text, u8)>) {
  text = runs.map(((run, times)) => run.repeat(times)).join("")
  parts = split(text)
  expect parts.join("") == text
  expect parts.all(part => 1 <= part.size <= max_part_size)
}
