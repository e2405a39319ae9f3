// The supplied edition of the code, before any local amendment.
import json { Json }
import time { Date }

// A reply's header repeats the number, and has to fit in a datagram.
pub const max_number_size = 32

// A section's number, such as 604.4 or 210.8(A)(1).
pub type Number = Text
  where 1 <= it.size <= max_number_size and it.bytes.all(byte => byte is '!'..='~'),
    "must be 1 to 32 ASCII characters, with no spaces"

// One line of an answer, such as a clause.
pub type Line = Text
  where not it.is_blank() and not it.has_controls(), "must be one line, and not blank"

pub data Section { number: Number, clauses: List<Line> }

pub data Edition { title: Line, effective: Date, sections: List<Section> }
pub Edition is Json
