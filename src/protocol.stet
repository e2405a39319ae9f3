// Turns a request's datagram into the datagrams that reply to it. README.md describes both.
part protocol_meaning, proofs/protocol

import codec
import sha256
import time { Date }
import ./amendment { Amendment, Problem }
import ./answer { Answer }
import ./code {
  Code, differ_only_after, failures_go_with_the_section, effective_by, is_obstructed,
  later_amendments_change_no_finding, later_editions_change_no_finding, mentions, obstacle_is_found,
}
import ./edition { Edition, Number }
import ./parts

pub const max_datagram_size = 1200  // This crosses nearly any network in one piece.

// A sender's address can be forged, so a server that gave long replies to short requests could be
// used to flood someone else. As in QUIC, a request draws at most three times its own size, so it's
// padded to a third of the largest datagram.
const max_amplification = 3
pub const min_request_size = 400

const request_prefix = "CITE "

data Request { number: Number, date: Date, wanted: Wanted }

// A part is asked for by its number and the answer's digest. If the server has been restarted with
// other files meanwhile, that keeps the parts of two different answers from being joined.
type Wanted = first_part | part(number: Int, digest: Text) | all_parts

// The number of the first part that it wants.
fn Request.part(self) -> Int {
  if @wanted is :part(number, _) { number } else { 1 }
}

fn parse_request(arguments: [u8]) -> Request? {
  words = (try arguments.utf8()).words().list()
  [number, date, ..] = words[..] else return none
  wanted: Wanted = match words[2..] {
    [] => :first_part
    ["ALL"] => :all_parts
    // If ALL were read as a digest, the handheld would be told that the answer had changed.
    [_, "ALL"] => return none
    [part, digest] => :part(try part.parse_digits(10), digest)
    else => return none
  }

  Request { number: try Number.of(number), date: try Date.parse(date), wanted }
}

fn digest_of(text: Str) -> Text { codec.hex(sha256.sha256(text)[..8]) }

fn yes_or_no(fact: Bool) -> Str {
  if fact { "yes" } else { "no" }
}

// No list of words finds every exception, so only the end of the wording rules them out. Any clause
// after an exception may be one of its items, so `yes` lasts until then too.
fn exceptions_follow(whole: Answer, part_end: Int) -> Str {
  if part_end >= whole.wording_size { return "no" }
  if whole.has_exception { "yes" } else { "maybe" }
}

// `bodies` is the answer's text in parts. `at` counts them from 0.
fn part_datagram(request: Request, whole: Answer, digest: Str, bodies: [Str], at: Size) -> Text {
  require at < bodies.size

  body = bodies[at]
  end = bodies[..at + 1].sum(sent => sent.size)
  """
    WORDING {request.number} {request.date}
    status: {whole.status.label}
    section: {whole.section}
    number-reused: {yes_or_no(whole.is_reused)}
    unapplied: {whole.unapplied}
    digest: {digest}
    part: {at + 1}/{bodies.size}
    clause-continues: {yes_or_no(not body.ends_with("\n"))}
    exceptions-follow: {exceptions_follow(whole, end)}

    {body}
    """
}

fn render_part(request: Request, whole: Answer) -> Text {
  spec all = parts.split(whole.text)
  spec is_valid = request.is_for_a_part_of(whole)

  // Each part is sent whole. It says whether the handheld then has half a clause, and has a warning
  // unless it has all of the wording.
  claim if is_valid {
    received = all[..request.part()].join("")
    continues = if received.ends_with("\n") { "no" } else { "yes" }
    is_owed = received.size < whole.wording_size
    warning = if not is_owed { "no" } else if whole.has_exception { "yes" } else { "maybe" }
    result.ends_with(
      "clause-continues: {continues}\nexceptions-follow: {warning}\n\n{all[request.part() - 1]}"
    )
  }

  // Each part's header describes the whole answer.
  claim if is_valid {
    (
      "WORDING {request.number} {request.date}\n".bytes
        + "status: {whole.status.label}\nsection: {whole.section}\n".bytes
        + "number-reused: {if whole.is_reused { "yes" } else { "no" }}\n".bytes
        + "unapplied: {whole.unapplied}\ndigest: {digest_of(whole.text)}\n".bytes
        + "part: {request.part()}/{all.size}\n".bytes
    ).is_prefix_of(result)
  }

  asked = "{request.number} {request.date}"
  digest = digest_of(whole.text)
  if request.wanted is :part(_, expected) and expected != digest {
    return "ERROR changed {asked}\n"
  }

  bodies = parts.split(whole.text)
  if not (1 <= request.part() <= bodies.size) { return "ERROR no-such-part {asked}\n" }
  part_datagram(request, whole, digest, bodies, request.part() - 1)
}

// Returns as many of an answer's first parts as fit in `allowance` bytes between them.
fn render_leading_parts(request: Request, whole: Answer, allowance: Size) -> List<Text> {
  spec all = parts.split(whole.text)
  spec total = result.sum(reply => reply.size)
  claim result.size <= all.size and total <= allowance
  claim every reply in result { reply.size <= 1200 }
  claim if allowance >= 1200 and not whole.text.is_empty() { not result.is_empty() }
  claim every at, reply in result {
    if render_part(request.for_part(at + 1, whole), whole) returns alone { reply == alone }
  }

  claim if result.size < all.size
      and render_part(request.for_part(result.size + 1, whole), whole) returns next {
    total + next.size > allowance
  }

  claim every at, reply in result {
    reply.ends_with("exceptions-follow: no\n\n{all[at]}")
      == (all[..at + 1].join("").size >= whole.wording_size)
  }

  digest = digest_of(whole.text)
  bodies = parts.split(whole.text)
  var replies = List<Text>(), left = allowance
  for at in 0..bodies.size {
    reply = part_datagram(request, whole, digest, bodies, at)
    if reply.size > left { break }
    left -= reply.size
    replies.push(reply)
  }

  replies
}

// Only a request gets a reply. Two servers that replied to each other's errors would never stop.
pub fn replies_to(code: Code, datagram: [u8]) -> List<Text> {
  claim result.is_empty() == not datagram.starts_with("CITE ")
  claim every reply in result { reply.size <= 1200 }
  claim result.sum(reply => reply.size) <= 3 * datagram.size
  claim if result.size > 1 { valid_request(datagram)?.wanted == :all_parts }

  // A valid request gets what it wants, of the answer for its own number and date.
  claim if valid_request(datagram) is some(asked) {
    whole = answer.assemble(code, asked.number, asked.date)
    match asked.wanted {
      :first_part | :part(_, _) => result == [render_part(asked, whole)]
      :all_parts => are_leading_parts(result, asked, whole, 3 * datagram.size)
    }
  }

  claim if valid_request(datagram) is some(asked) {
    whole = answer.assemble(code, asked.number, asked.date)
    wording = answer.written(code.look_up(asked.number, asked.date).clauses())
    if asked.is_for_a_part_of(whole) { warn_until_the_end(result, asked, whole, wording) }
  }

  arguments = datagram.strip_prefix(request_prefix) else return []
  if datagram.size < min_request_size { return ["ERROR pad {min_request_size}\n"] }
  request = parse_request(arguments) else return ["ERROR bad-request\n"]
  assembled = answer.assemble(code, request.number, request.date)
  if request.wanted is not :all_parts { return [render_part(request, assembled)] }
  render_leading_parts(request, assembled, max_amplification * datagram.size)
}
