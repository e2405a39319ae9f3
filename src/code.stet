// The building code, and what it said on a given date.
import time { Date }
import ./edition { Edition, Line, Number, Section }

pub type Code { pub readonly title: Line, pub readonly effective: Date, sections: List<Section> }

pub type InvalidCode = repeated_number(Number)

InvalidCode is Shown {
  fn text(self) -> LogLine {
    match self {
      :repeated_number(number) => "the edition has two sections numbered {number}"
    }
  }
}

pub fn Code.new(edition: Edition) -> Code fails InvalidCode {
  var numbers = Set<Text>()
  for section in edition.sections {
    if not numbers.add(section.number) { fail :repeated_number(section.number) }
  }

  Code { title: edition.title, effective: edition.effective, sections: edition.sections }
}

pub fn Code.look_up(self, number: Str, date: Date) -> read Section? {
  if date < @effective { return none }
  @sections.first_where(section => section.number == number)
}
