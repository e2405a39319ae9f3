// What a request is owed, for the claims in protocol.stet. It's written apart from the code that
// replies, so that one slip can't change both.
part of protocol

// The request that a datagram makes, if it's long enough and can be read.
spec fn valid_request(datagram: [u8]) -> Request? {
  if datagram.size < 400 { return none }
  rest = datagram.strip_prefix("CITE ") else return none
  parse_request(rest)
}

spec fn Request.is_for_a_part_of(self, whole: Answer) -> Bool {
  1 <= @part() <= parts.split(whole.text).size
    and if @wanted is :part(_, digest) { digest == digest_of(whole.text) } else { true }
}

// The request that asks for just one part of the same answer.
spec fn Request.for_part(self, part: Int, whole: Answer) -> Request {
  Request { number: @number, date: @date, wanted: :part(part, digest_of(whole.text)) }
}

// Whether these are the answer's parts in order from the first, each as it would come alone, with
// none held back unless it would take their total over `allowance`.
spec fn are_leading_parts(replies: [Text], asked: Request, whole: Answer, allowance: Int) -> Bool {
  count = parts.split(whole.text).size
  are_as_alone = every at, reply in replies {
    if render_part(asked.for_part(at + 1, whole), whole) returns alone { reply == alone }
  }

  leaves_no_room = if render_part(asked.for_part(replies.size + 1, whole), whole) returns next {
    replies.sum(reply => reply.size) + next.size > allowance
  }

  are_as_alone and (replies.size == count or (replies.size < count and leaves_no_room))
}

// Whether each part denies that exceptions follow just when it leaves none of the wording to come,
// since any of it may be an exception.
spec fn warn_until_the_end(replies: [Text], asked: Request, whole: Answer, wording: [u8]) -> Bool {
  all = parts.split(whole.text)
  every at, reply in replies {
    reply.ends_with("exceptions-follow: no\n\n{all[asked.part() + at - 1]}")
      == (all[..asked.part() + at].join("").size >= wording.size)
  }
}
