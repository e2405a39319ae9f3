// The rules in NOTES.md, from the contents of the files to the replies.
part of protocol

// An amendment never affects a date before it took effect. Adding, changing or removing later ones,
// anywhere in the file, doesn't change one byte of a reply.
pub proof fn later_amendments_change_no_reply(
  editions: [Edition],
  a: [Amendment],
  b: [Amendment],
  datagram: [u8],
) {
  require not editions.is_empty()
  require if valid_request(datagram) is some(asked) {
    effective_by(a, asked.date) == effective_by(b, asked.date)
  }

  claim if Code(editions, a) returns one and Code(editions, b) returns other {
    replies_to(one, datagram) == replies_to(other, datagram)
  }

  if valid_request(datagram) is some(asked) {
    later_amendments_change_no_finding(editions, a, b, asked.number, asked.date)
  }
}

// Adding a later edition doesn't change one byte of a reply for a date before it. Nor does the
// order in which the editions are given.
pub proof fn later_editions_change_no_reply(
  a: [Edition],
  b: [Edition],
  day: Date,
  amendments: [Amendment],
  datagram: [u8],
) {
  require differ_only_after(a, b, day)
  require if valid_request(datagram) is some(asked) { asked.date <= day }
  claim if Code(a, amendments) returns one and Code(b, amendments) returns other {
    replies_to(one, datagram) == replies_to(other, datagram)
  }

  if valid_request(datagram) is some(asked) {
    later_editions_change_no_finding(a, b, day, amendments, asked.number, asked.date)
  }
}

// Each part that comes with ALL is byte for byte the one that comes when it's asked for alone.
pub proof fn all_sends_each_part_as_it_comes_alone(
  code: Code,
  for_all: [u8],
  asked: Request,
  for_one: [u8],
  at: Size,
) {
  require valid_request(for_all) == asked, asked.wanted is :all_parts
  claim if answer.assemble(code, asked.number, asked.date) returns whole
      and valid_request(for_one) == asked.for_part(at + 1, whole)
      and replies_to(code, for_all).get(at) is some(reply) {
    replies_to(code, for_one) == [reply]
  }
}

// An amendment in the file that can't be applied, as when its target wording is missing, is
// reported in every answer for a number that it mentions from its date until the next edition,
// whatever is passed after it.
pub proof fn failed_amendment_is_reported(
  editions: [Edition],
  amendments: [Amendment],
  at: Size,
  amendment: Amendment,
  problem: Problem,
  number: Number,
  date: Date,
) {
  require not editions.is_empty()
  require is_obstructed(editions, amendments, at, amendment, problem), amendment.effective <= date
  require mentions(amendment, number)
  require every edition in editions {
    edition.effective <= amendment.effective or date < edition.effective
  }

  claim if Code(editions, amendments) returns code
      and answer.assemble(code, number, date) returns whole {
    whole.unapplied > 0 and whole.text.bytes.contains(answer.report(amendment, problem))
  }

  obstacle_is_found(editions, amendments, at, amendment, problem, number, date)
}

// Two numbers that find the same section on a date get the same failed amendments, in the same
// order, and the same count of them.
pub proof fn warnings_go_with_the_section(code: Code, one: Number, other: Number, date: Date) {
  claim if code.look_up(one, date).version is some(version)
      and code.look_up(other, date).version?.id == version.id {
    code.look_up(one, date).history.filter(entry => entry.problem is not none)
        == code.look_up(other, date).history.filter(entry => entry.problem is not none)
      and answer.assemble(code, one, date).unapplied == answer.assemble(code, other, date).unapplied
  }

  if code.look_up(one, date).version is some(version)
      and code.look_up(other, date).version?.id == version.id {
    failures_go_with_the_section(code, one, other, date)
  }
}
