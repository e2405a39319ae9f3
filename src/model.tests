// Compares the server with a clerk who starts again from the edition for each question, and edits
// one copy of it by hand. There are few numbers, words and years, so that amendments often collide.
import ./amendment { Amendment, Edit, Problem, Target }
import ./answer
import ./code { Code }
import ./edition { Line, Number }
import ./samples { adding, amend, code_of, date, renumbering, replacing }

type Label = one | two | three
type Word = pipe | tube | hose
type Year = Int where 2018 <= it <= 2021

type Action =
  | add(Word)
  | repeal
  | renumber(Label)
  | insert(target: Word, word: Word)
  | delete(Word)
  | replace(target: Word, word: Word)

data Step { year: Year, label: Label, action: Action }

data Page { label: Label, words: List<Word>, is_repealed: Bool = false }

// `index` says which page each number was last written on.
data Binder { pages: List<Page>, index: Map<Label, Int> }

fn Binder.is_in_use(self, label: Label) -> Bool {
  @pages.any(page => page.label == label and not page.is_repealed)
}

fn position(words: [Word], target: Word) -> Int fails Problem {
  if words.count(word => word == target) > 1 { fail :target_ambiguous }
  words.find(target) else fail :target_missing
}

fn Binder.carry_out(edit self, step: Step) fails Problem {
  if step.action is :add(word) {
    if @is_in_use(step.label) { fail :number_taken }
    @index[step.label] = @pages.size
    return @pages.push(Page { label: step.label, words: [word] })
  }

  at = @index.get(step.label) else fail :no_such_section
  var page = @pages[at]
  if page.is_repealed { fail :section_deleted }
  match step.action {
    :add(_) => panic("that was handled above")
    :repeal => page = Page { ..page, words: [], is_repealed: true }
    :renumber(label) => {
      if @is_in_use(label) { fail :number_taken }
      page.label = label
      @index[label] = at
    }
    :insert(target, word) => page.words.insert(position(page.words, target) + 1, word)
    :delete(target) => _ = page.words.remove(position(page.words, target))
    :replace(target, word) => page.words[position(page.words, target)] = word
  }

  @pages[at] = page
}

// Returns the binder at the end of a year, and what became of each step up to then.
fn replay(steps: [Step], last_year: Year) -> (Binder, List<(Step, Problem?)>) {
  var binder = Binder {
    pages: [Page { label: :one, words: [:pipe, :tube] }, Page { label: :two, words: [:hose] }],
    index: Map.of_pairs([(Label.one, 0), (Label.two, 1)]),
  }

  var outcomes = List<(Step, Problem?)>()
  for year in 2018..=last_year {
    for step in steps.filter(step => step.year == year) {
      var outcome: Problem? = none
      binder.carry_out(step) catch problem { outcome = problem }
      outcomes.push((step, outcome))
    }
  }

  (binder, outcomes)
}

fn amendment_for(step: Step) -> Amendment {
  amend("{step.year}-07-01", step.label.name, match step.action {
    :add(word) => adding(word.name)
    :repeal => :delete_section
    :renumber(label) => renumbering(label.name)
    :insert(target, word) =>
      :insert_after(Edit { target: Line(target.name), wording: Line(" {word}") })
    :delete(target) => :delete(Target { target: Line(target.name) })
    :replace(target, word) => replacing(target.name, word.name)
  })
}

fn code_for(steps: [Step]) -> Code {
  code_of([("one", "pipe tube"), ("two", "hose")], steps.map(step => amendment_for(step)))
}

test "the wording, the number and the reports are the clerk's" (steps: List<Step>) {
  code = code_for(steps)
  for year in 2018..=2021 {
    (binder, outcomes) = replay(steps, year)
    expect code.history[..outcomes.size].map(entry => entry.problem)
      == outcomes.map(((_, problem)) => problem)
    for label in Label.all {
      given = answer.assemble(code, Number(label.name), date("{year}-07-01"))
      failures = outcomes.count(((step, problem)) => step.label == label and problem is not none)
      expect given.unapplied >= failures and given.text.count("NOT APPLIED") == given.unapplied

      at = binder.index.get(label) else {
        expect given.status == :no_such_section
        continue
      }

      page = binder.pages[at]
      expect given.status == if page.is_repealed { :deleted } else { :in_force }
      expect given.section == page.label.name
      expect given.text.cut_text("\nEdition: ").0.words().list()
        == page.words.map(word => word.name)
    }
  }
}

test "an answer is just what it would be if the later amendments had never been passed" (
  steps: List<Step>,
) {
  code = code_for(steps)
  for year in 2018..=2021 {
    earlier = code_for(steps.filter(step => step.year < year))
    eve = date("{year}-06-30")
    for label in Label.all {
      number = Number(label.name)
      expect answer.assemble(code, number, eve) == answer.assemble(earlier, number, eve)
    }
  }
}
