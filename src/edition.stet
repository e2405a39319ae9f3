// The editions of the code as they're printed, before any local amendment.
import json { Json }
import time { Date }

// A reply's header repeats the number, and has to fit in a datagram.
pub const max_number_size = 32

// A section's number, such as 604.4 or 210.8(A)(1).
pub type Number = Text
  where 1 <= it.size <= max_number_size and it.bytes.all(byte => byte is '!'..='~'),
    "must be 1 to 32 ASCII characters, with no spaces"

// One line of an answer, such as a clause.
pub type Line = Text
  where not it.is_blank() and not it.has_controls(), "must be one line, and not blank"

// `formerly` is its number as printed in the edition before. It's read as any text, since the
// earliest edition's is ignored, and a later one's is refused with that edition's title.
pub data Section { number: Number, clauses: List<Line>, formerly: Text? = none }

pub data Edition { title: Line, effective: Date, sections: List<Section> }
pub Edition is Json

pub type InvalidEdition =
  | same_day(title: Line, other: Line)
  | repeated_number(title: Line, number: Number)
  | unknown_former(title: Line, former: Text)
  | repeated_former(title: Line, former: Text)

InvalidEdition is Shown {
  fn text(self) -> LogLine {
    match self {
      :same_day(title, other) => "editions {other} and {title} take effect on the same day"
      :repeated_number(title, number) => "edition {title} has two sections numbered {number}"
      :unknown_former(title, former) =>
        "edition {title} has a section formerly {former}, which the edition before doesn't print"
      :repeated_former(title, former) => "edition {title} has two sections formerly {former}"
    }
  }
}

pub spec fn repeats_number(sections: [Section]) -> Bool {
  any later in 0..sections.size {
    any earlier in 0..later { sections[earlier].number == sections[later].number }
  }
}

pub spec fn repeats_former(sections: [Section]) -> Bool {
  any later in 0..sections.size {
    any earlier in 0..later {
      sections[later].formerly is not none
        and sections[earlier].formerly == sections[later].formerly
    }
  }
}

spec fn can_follow(edition: Edition, before: Edition) -> Bool {
  edition.effective != before.effective
    and not repeats_former(edition.sections)
    and every section in edition.sections {
      if section.formerly is some(former) {
        any printed in before.sections { printed.number == former }
      }
    }
}

// The editions in the order that they took effect.
pub spec fn in_turn(editions: [Edition]) -> [Edition] {
  editions.sorted_by(edition => edition.effective)
}

// Whether a city could adopt these editions, one after another.
pub spec fn is_valid_sequence(ordered: [Edition]) -> Bool {
  every at, edition in ordered {
    not repeats_number(edition.sections) and (at == 0 or can_follow(edition, ordered[at - 1]))
  }
}

fn Edition.check_numbers(self) fails InvalidEdition {
  claim fails == repeats_number(@sections)

  var numbers = Set<Text>()
  for section in @sections {
    if not numbers.add(section.number) { fail :repeated_number(@title, section.number) }
  }
}

fn Edition.check_follows(self, before: Edition) fails InvalidEdition {
  claim succeeds == can_follow(self, before)

  if @effective == before.effective { fail :same_day(@title, before.title) }

  var printed = Set<Text>(), named = Set<Text>()
  for at, section in before.sections {
    invariant every number: Text {
      printed.has(number) == any done in 0..at { before.sections[done].number == number }
    }

    printed.add(section.number)
  }

  for at, section in @sections {
    invariant every number: Text {
      named.has(number) == any done in 0..at { @sections[done].formerly == number }
    }

    invariant not repeats_former(@sections[..at])
    invariant every done in 0..at {
      if @sections[done].formerly is some(former) { printed.has(former) }
    }

    former = section.formerly else continue
    if not printed.has(former) { fail :unknown_former(@title, former) }
    if not named.add(former) { fail :repeated_former(@title, former) }
  }
}

// Puts the editions in the order that they took effect, and checks each against the one before.
pub fn in_sequence(editions: [Edition]) -> List<Edition> fails InvalidEdition {
  claim succeeds == is_valid_sequence(in_turn(editions))
  claim if succeeds { result == in_turn(editions) }

  ordered = editions.sorted_by(edition => edition.effective)
  for at, edition in ordered {
    edition.check_numbers()
    if at > 0 { edition.check_follows(ordered[at - 1]) }
  }

  ordered
}
