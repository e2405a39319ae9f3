// Carries what's claimed of one amendment over to the code that's built from a whole file.
part of code

// A claim can't call `apply` itself, since that edits the code.
fn Code.applied(self, amendment: Amendment) -> Code? {
  if @versions.any(version => version.since > amendment.effective) { return none }
  var code = copy self
  code.apply(amendment, is_repeat: @history.any(entry => entry.amendment == amendment))
  code
}

// To a proof, this is also none if the call doesn't return.
fn starting_code(edition: Edition) -> Code? {
  Code.unamended(edition) catch _ { return none }
}

spec fn replayed(edition: Edition, amendments: [Amendment]) -> Code? {
  last = amendments.last() else return starting_code(edition)
  before = replayed(edition, amendments[..amendments.size - 1]) else return none
  before.applied(last)
}

// A replay can stop at the date that's asked about.
proof fn replay_can_stop(edition: Edition, ordered: [Amendment], number: Number, date: Date) {
  require ordered.sorted((a, b) => a.effective < b.effective)
  claim if replayed(edition, ordered) is some(whole) {
    replayed(edition, in_force(ordered, date)) is some(stopped)
      and identical(whole.look_up(number, date), stopped.look_up(number, date))
  }

  if ordered.last() is some(last) {
    if last.effective <= date {
      filter_all(ordered, amendment => amendment.effective <= date)
    } else {
      replay_can_stop(edition, ordered[..ordered.size - 1], number, date)
    }
  }
}

// What's found for a date is what's found after applying just the amendments in force, in order.
pub proof fn only_those_in_force_count(
  edition: Edition,
  amendments: [Amendment],
  number: Number,
  date: Date,
) {
  claim if Code(edition, amendments) returns code {
    replayed(edition, by_date(in_force(amendments, date))) is some(expected)
      and identical(code.look_up(number, date), expected.look_up(number, date))
  }

  order_is_kept(amendments, date)
  replay_can_stop(edition, in_order(amendments), number, date)
}

// Two files that agree on the amendments up to a date give the same findings for it.
pub proof fn later_amendments_change_no_finding(
  edition: Edition,
  a: [Amendment],
  b: [Amendment],
  number: Number,
  date: Date,
) {
  require in_force(a, date) == in_force(b, date)
  claim if Code(edition, a) returns one and Code(edition, b) returns other {
    one.title == other.title
      and one.effective == other.effective
      and identical(one.look_up(number, date), other.look_up(number, date))
  }

  only_those_in_force_count(edition, a, number, date)
  only_those_in_force_count(edition, b, number, date)
}

// Whether the amendment's turn comes at `at`, and `problem` then stands in its way.
pub spec fn is_obstructed(
  edition: Edition,
  amendments: [Amendment],
  at: Size,
  amendment: Amendment,
  problem: Problem,
) -> Bool {
  ordered = by_date(amendments)
  ordered.get(at) == amendment
    and replayed(edition, ordered[..at]) is some(before)
    and before.obstacle_to(amendment) == problem
}

proof fn replay_records_obstacles(edition: Edition, ordered: [Amendment], at: Size) {
  claim if replayed(edition, ordered) is some(code) { code.history.size == ordered.size }
  claim if at < ordered.size
      and replayed(edition, ordered) is some(code)
      and replayed(edition, ordered[..at]) is some(before) {
    code.history.get(at) is some(entry)
      and entry.amendment == ordered[at]
      and entry.problem == before.obstacle_to(ordered[at])
  }

  if not ordered.is_empty() {
    replay_records_obstacles(edition, ordered[..ordered.size - 1], at)
  }
}

pub proof fn obstacle_is_found(
  edition: Edition,
  amendments: [Amendment],
  at: Size,
  amendment: Amendment,
  problem: Problem,
  number: Number,
  date: Date,
) {
  require is_obstructed(edition, amendments, at, amendment, problem), amendment.effective <= date
  require mentions(amendment, number)
  claim if Code(edition, amendments) returns code {
    any entry in code.look_up(number, date).history {
      entry.amendment == amendment and entry.problem == problem
    }
  }

  replay_records_obstacles(edition, by_date(amendments), at)
}
