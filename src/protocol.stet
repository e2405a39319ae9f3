// Turns a request's datagram into its reply's. README.md describes both.
import time { Date }
import ./answer
import ./code { Code }
import ./edition { Number }

pub const max_datagram_size = 1200  // This crosses nearly any network in one piece.

const request_prefix = "CITE "

data Request { number: Number, date: Date }

fn parse_request(arguments: [u8]) -> Request? {
  [number, date] = (try arguments.utf8()).words().list()[..] else return none
  Request { number: try Number.of(number), date: try Date.parse(date) }
}

fn yes_or_no(fact: Bool) -> Str {
  if fact { "yes" } else { "no" }
}

fn answer_request(code: Code, request: Request) -> Text {
  whole = answer.assemble(code, request.number, request.date)
  """
    WORDING {request.number} {request.date}
    status: {whole.status.label}
    section: {whole.section}
    number-reused: {yes_or_no(whole.is_reused)}
    unapplied: {whole.unapplied}

    {whole.text}
    """
}

// Only a request gets a reply. Two servers that replied to each other's errors would never stop.
pub fn reply_to(code: Code, datagram: [u8]) -> Text? {
  arguments = try datagram.strip_prefix(request_prefix)
  request = parse_request(arguments) else return "ERROR bad-request\n"
  answer_request(code, request)
}
