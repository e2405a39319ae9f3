// Compares the server with a clerk who starts again from the first edition for each question, and
// edits one copy of it by hand. There are few numbers, words and years, so that amendments and
// editions often collide.
import ./amendment { Amendment, Change, Clauses, Edit, NewClauses, Problem, Target }
import ./answer
import ./code { Code, SectionId }
import ./edition { Edition, Line, Number }
import ./samples {
  adding, amend, body, date, edition_for, fetch_parts, field, lines, renumbering, replacing,
}

pub type Label = one | two | three
pub type Word = pipe | tube | hose
pub type Year = Int where 2018 <= it <= 2021

pub type Action =
  | add(Word)
  | rewrite(Word)
  | repeal
  | renumber(Label)
  | insert_before(target: Word, word: Word)
  | insert_after(target: Word, word: Word)
  | insert_clause(after: Word?, word: Word)
  | delete(Word)
  | replace(target: Word, word: Word)

pub data Step { ordinance: u8, year: Year, label: Label, action: Action }

data Outcome { step: Step, problem: Problem? }

// A later edition, which takes effect on the same day as that year's amendments.
pub data Printed { label: Label, formerly: Label?, word: Word }
pub data Printing { year: Year, sections: List<Printed> }

// What an edition did to a page. With no `to`, it took the page out.
data Shift { year: Year, page: Int, from: Label, to: Label? }

// A note is the position of an outcome in the binder.
data Page {
  label: Label,
  printed_as: Label? = none,  // in the edition that governs
  clauses: List<List<Word>>,
  is_repealed: Bool = false,
  notes: List<Int> = [],
}

// Each number has an index card, which lists the pages that it has been written on.
data Card { pages: List<Int> = [], notes: List<Int> = [] }

data Binder {
  pages: List<Page>,
  cards: Map<Label, Card>,
  edition: Year = 2018,
  outcomes: List<Outcome> = [],
  shifts: List<Shift> = [],
}

fn Binder.is_in_use(self, label: Label) -> Bool {
  @pages.any(page => page.label == label and not page.is_repealed)
}

// Returns which clause has the target, and where in that clause it is.
fn Page.position(self, target: Word) -> (Int, Int) fails Problem {
  if @clauses.sum(words => words.count(word => word == target)) > 1 { fail :target_ambiguous }
  for clause, words in @clauses {
    if words.find(target) is some(at) { return (clause, at) }
  }

  fail :target_missing
}

fn Page.write_over(edit self, target: Word, words: [Word]) fails Problem {
  (clause, at) = @position(target)
  @clauses[clause] = @clauses[clause][..at] + words + @clauses[clause][at + 1..]
  @clauses.retain(kept => not kept.is_empty())
}

fn Binder.carry_out(edit self, step: Step) fails Problem {
  note = @outcomes.size
  is_repeat = @outcomes.any(earlier => earlier.step == step)
  if step.action is :add(word) and not @is_in_use(step.label) and not is_repeat {
    @cards[step.label].pages.push(@pages.size)
    return @pages.push(Page { label: step.label, clauses: [[word]], notes: [note] })
  }

  at = @cards[step.label].pages.last() else {
    fail if is_repeat { Problem.repeated } else { Problem.no_such_section }
  }

  @pages[at].notes.push(note)
  if is_repeat { fail :repeated }
  var page = @pages[at]
  if page.is_repealed { fail :section_deleted }
  match step.action {
    :add(_) => fail :number_taken
    :rewrite(word) => page.clauses = [[word]]
    :repeal => {
      @cards[page.label].notes.push(note)
      page = Page { ..page, clauses: [], is_repealed: true }
    }
    :renumber(label) => {
      if @pages.find_where(other => other.label == label and not other.is_repealed) is some(other) {
        @pages[other].notes.push(note)
        fail :number_taken
      }

      @cards[page.label].notes.push(note)
      @cards[label].pages.push(at)
      page.label = label
    }
    :insert_before(target, word) => page.write_over(target, [word, target])
    :insert_after(target, word) => page.write_over(target, [target, word])
    :insert_clause(some(target), word) => page.clauses.insert(page.position(target).0 + 1, [word])
    :insert_clause(none, word) => page.clauses.push([word])
    :delete(target) => page.write_over(target, [])
    :replace(target, word) => page.write_over(target, [word])
  }

  @pages[at] = page
}

fn Binder.adopt(edit self, printing: Printing) {
  before = copy @pages
  @edition = printing.year
  @pages = before.map(page => Page { ..page, printed_as: none, clauses: [], is_repealed: true })
  for Printed { label, formerly, word } in printing.sections {
    is_taken = formerly is none and printing.sections.any(other => other.formerly == label)
    at = before.find_where(page => not is_taken and page.printed_as == (formerly else label))
      else @pages.size
    page = Page {
      label,
      printed_as: label,
      clauses: [[word]],
      notes: before.get(at)?.notes else [],
    }

    if at < before.size { @pages[at] = page } else { @pages.push(page) }
    @cards[label].pages.push(at)
  }

  for at, was in before {
    to = @pages[at].printed_as
    if not was.is_repealed and to != was.label {
      @shifts.push(Shift { year: printing.year, page: at, from: was.label, to })
    }
  }
}

// Returns the binder at the end of a year.
fn replay(printings: [Printing], steps: [Step], last_year: Year) -> Binder {
  var binder = Binder {
    pages: [
      Page { label: :one, printed_as: :one, clauses: [[:pipe, :tube]] },
      Page { label: :two, printed_as: :two, clauses: [[:hose], [:pipe]] },
    ],
    cards: Map.of_pairs([
      (Label.one, Card { pages: [0] }),
      (Label.two, Card { pages: [1] }),
      (Label.three, Card {}),
    ]),
  }

  for year in 2018..=last_year {
    if printings.first_where(found => found.year == year) is some(printing) {
      binder.adopt(printing)
    }

    for step in steps.filter(step => step.year == year) {
      var outcome = Outcome { step, problem: none }
      binder.carry_out(step) catch problem {
        outcome.problem = problem
        binder.cards[step.label].notes.push(binder.outcomes.size)
        if step.action is :renumber(label) { binder.cards[label].notes.push(binder.outcomes.size) }
      }

      binder.outcomes.push(outcome)
    }
  }

  binder
}

fn change_for(action: Action) -> Change {
  match action {
    :add(word) => adding(word.name)
    :rewrite(word) => :replace_section(Clauses { clauses: lines(word.name) })
    :repeal => :delete_section
    :renumber(label) => renumbering(label.name)
    :insert_before(target, word) =>
      :insert_before(Edit { target: Line(target.name), wording: Line("{word} ") })
    :insert_after(target, word) =>
      :insert_after(Edit { target: Line(target.name), wording: Line(" {word}") })
    :insert_clause(after, word) => :insert_clauses(NewClauses {
      after: after.map(target => Line(target.name)),
      clauses: lines(word.name),
    })
    :delete(target) => :delete(Target { target: Line(target.name) })
    :replace(target, word) => replacing(target.name, word.name)
  }
}

fn amendment_for(step: Step) -> Amendment {
  amend("{step.year}-07-01", step.label.name, change_for(step.action), "{step.ordinance}")
}

// Keeps one edition for each later year, and leaves out of it just what the server would refuse.
pub fn adoptable(drawn: [Printing]) -> List<Printing> {
  var printings = List<Printing>(), printed: List<Label> = [:one, :two]
  for year in 2019..=2021 {
    printing = drawn.first_where(found => found.year == year) else continue
    var sections = List<Printed>()
    for section in printing.sections {
      if sections.any(other => other.label == section.label) { continue }
      is_allowed = section.formerly is some(former)
        and printed.has(former)
        and not sections.any(other => other.formerly == former)
      sections.push(if is_allowed { section } else { Printed { ..section, formerly: none } })
    }

    printed = sections.map(section => section.label)
    printings.push(Printing { year, sections })
  }

  printings
}

fn dated_edition(year: Year, sections: [(Str, Str, Str)]) -> Edition {
  Edition { ..edition_for(year, sections), effective: date("{year}-07-01") }
}

// The editions are given latest first.
pub fn code_for(printings: [Printing], steps: [Step]) -> Code {
  later = printings.reversed().map(
    printing => dated_edition(
      printing.year,
      printing.sections.map(
        section => (section.label.name, section.formerly?.name else "", section.word.name)
      ),
    )
  )
  first = edition_for(2018, [("one", "", "pipe tube"), ("two", "", "hose\npipe")])
  Code(later + [first], steps.map(step => amendment_for(step)))
}

// Returns how each line of the history begins. An edition's line is given whole, with its end.
fn Binder.history(self, label: Label, page: Int?, outcomes: [Outcome]) -> List<Text> {
  var history = List<Text>()
  for year in 2018..=2021 {
    shifts = @shifts.filter(shift => shift.year == year)
    for shift in shifts.filter(shift => shift.page != page and shift.from == label) {
      history.push("{shift.line()} (a different section)\n")
    }

    for shift in shifts.filter(shift => shift.page == page) { history.push("{shift.line()}\n") }
    for Outcome { step, problem } in outcomes.filter(outcome => outcome.step.year == year) {
      warning = problem.map(why => "NOT APPLIED, as {why.reason}: ") else ""
      lapse = if year < @edition { "LAPSED: " } else { "" }
      instruction = amendment_for(step).instruction()
      history.push("{year}-07-01 Ordinance {step.ordinance}: {warning}{lapse}{instruction}")
    }
  }

  history
}

fn Shift.line(self) -> Text {
  change = @to.map(to => "renumber {@from} as {to}") else "delete section {@from}"
  "{@year}-07-01 Edition Code {@year}: {change}"
}

fn Binder.expect_replies(self, label: Label, replies: [Text]) {
  (wording, rest) = replies.map(reply => body(reply)).join("").cut_text("\nEdition: ")
  history = (rest else panic("an answer names its edition")).lines()

  card = @cards[label]
  page = card.pages.last().map(at => @pages[at])
  var notes = Set.of(card.notes + (page?.notes else []))
  for _, other in @cards {  // Any card that leads to the same page has its failures read too.
    if page is not none and other.pages.last() == card.pages.last() {
      notes.extend(other.notes.filter(note => @outcomes[note].problem is not none))
    }
  }

  outcomes = notes.keys()
    .sorted()
    .map(note => @outcomes[note])
    .filter(outcome => outcome.problem is none or outcome.step.year >= @edition)
  expected = @history(label, card.pages.last(), outcomes)
  expect history[0].starts_with("Code {@edition}, in force from {@edition}-")
  expect history.size == expected.size + 1
  for at, start in expected { expect "{history[at + 1]}\n".starts_with(start) }

  expect wording.lines().map(clause => clause.words().list().join(" "))
    == (page?.clauses else []).map(words => words.map(word => word.name).join(" "))

  status = match page?.is_repealed {
    none => "no-such-section"
    some(true) => "deleted"
    some(false) => "in-force"
  }

  for reply in replies {
    expect field(reply, "status") == status
    expect field(reply, "section") == (page?.label else label).name
    expect field(reply, "number-reused") == if Set.of(card.pages).size > 1 { "yes" } else { "no" }
    expect field(reply, "unapplied") == "{outcomes.count(outcome => outcome.problem is not none)}"
  }
}

// Each paste chooses a step, and a later place at which to enter it again.
pub fn with_repeats(steps: [Step], pastes: [(u8, u8)]) -> List<Step> {
  if steps.is_empty() { return [] }
  var file = copy steps
  for (source, distance) in pastes {
    from = Int(source) % file.size
    file.insert(from + 1 + Int(distance) % (file.size - from), file[from])
  }

  file
}

test "the header, the wording and the history are the clerk's" (
  drawn: List<Step>,
  pastes: List<(u8, u8)>,
  later: List<Printing>,
) {
  steps = with_repeats(drawn, each([], pastes))
  printings = adoptable(each([], later))
  code = code_for(printings, steps)
  for year in 2018..=2021 {
    binder = replay(printings, steps, year)
    expect code.history[..binder.outcomes.size].map(entry => entry.problem)
      == binder.outcomes.map(outcome => outcome.problem)
    for label in Label.all {
      binder.expect_replies(label, fetch_parts(code, "{label} {year}-07-01"))
    }
  }
}

test "numbers that find the same section get the same warnings" (
  steps: List<Step>,
  pastes: List<(u8, u8)>,
  later: List<Printing>,
) {
  code = code_for(adoptable(each([], later)), with_repeats(steps, each([], pastes)))
  for year in 2018..=2021 {
    day = date("{year}-07-01")
    var warnings = Map<SectionId, (List<Text>, Int)>()
    for label in Label.all {
      section = code.look_up(label.name, day).version else continue
      whole = answer.assemble(code, Number(label.name), day)
      lines_given = whole.text.lines().filter(line => line.contains("NOT APPLIED"))
      given = (lines_given.map(line => Text(line)), Int(whole.unapplied))
      expect warnings.get_or_insert(section.id, given) == given
    }
  }
}

test "an answer is just what it would be without the later amendments and editions" (
  steps: List<Step>,
  later: List<Printing>,
) {
  printings = adoptable(each([], later))
  code = code_for(printings, steps)
  for year in 2018..=2021 {
    earlier = code_for(
      printings.filter(printing => printing.year < year),
      steps.filter(step => step.year < year),
    )
    eve = date("{year}-06-30")
    for label in Label.all {
      number = Number(label.name)
      expect answer.assemble(code, number, eve) == answer.assemble(earlier, number, eve)
    }
  }
}
