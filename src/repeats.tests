// An amendment that's entered again is a repeat. It's never applied, and it's reported.
import server/scenarios
import ./amendment { Amendment, Change, Edit, Target }
import ./answer { assemble }
import ./edition { Number }
import ./main { amendment_json, edition_json, send, with_server }
import ./model { Label, Printing, Step, adoptable, code_for, with_repeats }
import ./samples { adding, amend, ask, body, code_of, date, field, renumbering, replacing }

with scenarios

// What counts as a repeat

const steel_edition = edition_json([("605.3", "Use steel pipe.")])

const copper_insertion = amendment_json(
  "2019-01-01",
  "605.3",
  `"insert_after", "target": "steel", "wording": " or copper"`,
)

test "an amendment that's entered twice is applied once, and the repeat is reported" {
  with_server([steel_edition], "[{copper_insertion}, {copper_insertion}]", () => {
    instruction = `in 605.3, insert " or copper" after "steel"`
    warning =
      "2019-01-01 Ordinance 19-1: NOT APPLIED, as it repeats an earlier amendment: {instruction}"
    reply = send("CITE 605.3 2020-01-01")
    expect field(reply, "unapplied") == "1"
    expect body(reply) == """
      Use steel or copper pipe.

      Edition: Code 2018, in force from 2018-01-01
      2019-01-01 Ordinance 19-1: {instruction}
      {warning}

      """
    expect scenarios.Checkpoint {}.was_logged(warning)

    earlier = send("CITE 605.3 2018-12-31")
    expect field(earlier, "unapplied") == "0" and body(earlier).starts_with("Use steel pipe.\n\n")
  })
}

test "amendments that differ in any field, even by a space, both apply" {
  (from, to, wording) = each(
    ("19-1", "19-2", "Use steel or copper or copper pipe."),
    ("19-1", "19-1 ", "Use steel or copper or copper pipe."),
    ("2019-01-01", "2019-01-02", "Use steel or copper or copper pipe."),
    ("or copper", "or Copper", "Use steel or Copper or copper pipe."),
    ("steel", "pipe", "Use steel or copper pipe or copper."),
    ("insert_after", "insert_before", "Use  or coppersteel or copper pipe."),
  )
  with_server([steel_edition], "[{copper_insertion}, {copper_insertion.replace(from, to)}]", () => {
    reply = send("CITE 605.3 2020-01-01")
    expect field(reply, "unapplied") == "0" and body(reply).starts_with("{wording}\n\n")
  })
}

test "the same change under a section's old and new numbers isn't a repeat" {
  code = code_of(
    [("1", "a")],
    [
      amend("2019-01-01", "1", renumbering("2")),
      amend("2019-01-01", "1", replacing("a", "a b")),
      amend("2019-01-01", "2", replacing("a", "a b")),
    ],
  )
  expect body(ask(code, "2 2019-01-01")).starts_with("a b b\n\n")
}

test "an amendment is a repeat even if the first failed, and others came between them" {
  deletion = amend("2019-01-01", "605.3", :delete(Target { target: " or lead" }))
  insertion =
    amend("2019-01-01", "605.3", :insert_after(Edit { target: "steel", wording: " or lead" }))
  code = code_of([("605.3", "Use steel pipe.")], [deletion, insertion, deletion])
  reply = ask(code, "605.3 2020-01-01")
  expect field(reply, "unapplied") == "2"
  expect body(reply) == """
    Use steel or lead pipe.

    Edition: Code 2018, in force from 2018-01-01
    2019-01-01 Ordinance 19-1: NOT APPLIED, as its target wording was missing: in 605.3, delete " or lead"
    2019-01-01 Ordinance 19-1: in 605.3, insert " or lead" after "steel"
    2019-01-01 Ordinance 19-1: NOT APPLIED, as it repeats an earlier amendment: in 605.3, delete " or lead"

    """
}

// How a repeat is reported

test "a repeat is reported as one, whatever else would have stopped it" {
  (section, change): (Str, Change) = each(
    ("9", :delete_section),
    ("1", :delete_section),
    ("3", adding("b")),
    ("1", renumbering("2")),
    ("1", replacing("c", "x")),
    ("1", replacing("a", "x")),
  )
  amendment = amend("2019-01-01", section, change)
  code = code_of([("1", "a a"), ("2", "b")], [amendment, amendment, amendment])
  history = code.look_up(section, date("2019-01-01")).history
  expect history[1..].map(entry => entry.problem) == [:repeated, :repeated]
}

test "a repeated addition is shown by each of its section's numbers, even if one is used again" {
  addition = amend("2019-01-01", "5", adding("Vent each trap."))
  code = code_of(
    [("1", "Use steel pipe.")],
    [
      addition,
      amend("2019-01-01", "5", renumbering("6")),
      addition,
      amend("2021-01-01", "5", adding("Cap each stub.")),
    ],
  )
  (number, day, section, unapplied): (Number, Str, Str, Int) = each(
    ("5", "2020-01-01", "6", 1),
    ("6", "2020-01-01", "6", 1),
    ("1", "2020-01-01", "1", 0),
    ("5", "2021-01-01", "5", 1),
    ("6", "2021-01-01", "6", 1),
  )
  line =
    "2019-01-01 Ordinance 19-1: NOT APPLIED, as it repeats an earlier amendment: add section 5\n"
  answer = assemble(code, number, date(day))
  expect answer.section == section and answer.unapplied == unapplied
  expect answer.text.count(line) == unapplied
}

// A repeat changes nothing

test "an ordinance that's pasted twice repeals only one section" {
  ordinance: List<Amendment> = [
    amend("2019-01-01", "305.4", :delete_section),
    amend("2019-01-01", "305.5", renumbering("305.4")),
  ]
  code = code_of([("305.4", "Freezing."), ("305.5", "Waterproofing.")], ordinance + ordinance)
  reply = ask(code, "305.4 2020-01-01")
  expect field(reply, "status") == "in-force" and body(reply).starts_with("Waterproofing.\n\n")
  expect field(reply, "number-reused") == "yes" and field(reply, "unapplied") == "2"
}

test "entering amendments again changes no section's wording or number" (
  steps: List<Step>,
  pastes: List<(u8, u8)>,
  later: List<Printing>,
) {
  printings = adoptable(each([], later))
  once = code_for(printings, steps)
  again = code_for(printings, with_repeats(steps, pastes))
  for year in 2018..=2021 {
    day = date("{year}-07-01")
    for label in Label.all {
      expect again.look_up(label.name, day).version == once.look_up(label.name, day).version
    }
  }
}
