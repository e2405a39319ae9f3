// What one amendment does to the code: it adds an entry to the history, and if it can be applied, a
// version of its section.
part of code

// The caller says whether it's a repeat, since searching the history for each one would be slow.
fn Code.apply(edit self, amendment: Amendment, is_repeat: Bool) {
  proved require every version in @versions { version.since <= amendment.effective }
  proved require is_repeat == @history.any(entry => entry.amendment == amendment)

  // An amendment never affects a date before it took effect.
  claim every number: Number {
    every date: Date {
      if date < amendment.effective {
        identical(@look_up(number, date), (old self).look_up(number, date))
      }
    }
  } by {
    if date < amendment.effective { later_entry_is_passed_over(old self, self, number, date) }
  }

  // It's no part of any edition.
  claim identical(self, Code { ..old self, versions: @versions, history: @history })

  // Every amendment is recorded, and one that can't be applied changes no section.
  claim @history.last() is some(last)
    and last.amendment == amendment
    and identical(@history, old @history + [last])
    and (last.problem is none or identical(@versions, old @versions))

  // It's applied unless there's a reason not to, and then that's the reason that's recorded.
  spec obstacle = (old self).obstacle_to(amendment)
  claim @history.last() is some(last) and last.problem == obstacle

  // Applying it does what it asks to its section.
  spec was = (old self).find(amendment.section, amendment.effective)
  claim if obstacle is none {
    @find(amendment.section, amendment.effective) is some(now)
      and is_carried_out(amendment, was, now)
  }

  // It's recorded against the section that it names, so that the section's other numbers find it.
  claim if amendment.change is not :add_section(_) {
    @history.last() is some(last) and last.section == was?.id
  }

  claim if obstacle is not none { @history.last() is some(last) and last.found == was?.id }
  claim if obstacle is none {
    @history.last() is some(last)
      and last.section == @find(amendment.section, amendment.effective)?.id
  }

  // From then on, every number that found the section finds it as amended, and so does its new
  // number. Any other finds just what it did before.
  claim if obstacle is none {
    every number: Number {
      every date: Date {
        if date >= amendment.effective {
          before = (old self).find(number, date)
          is_its_number = number == number_given(amendment)
            or (amendment.change is not :add_section(_) and before?.id == was?.id)
          @find(number, date)
            == if is_its_number { @find(amendment.section, amendment.effective) } else { before }
        }
      }
    }
  }

  found = @find(amendment.section, amendment.effective)
  subject = subject_of(amendment, found)
  entry = Entry {
    amendment,
    section: subject?.id,
    number: subject?.number else amendment.section,
    problem: none,
  }

  if is_repeat {
    return @history.push(Entry { ..entry, problem: :repeated, found: found?.id })
  }

  version = @amended(subject, amendment) catch e {
    return @history.push(match e {
      Problem(problem) => Entry { ..entry, problem, found: found?.id }
      Blocked { by } => Entry { ..entry, problem: :number_taken, found: found?.id, blocked_by: by }
    })
  }

  @history.push(Entry { ..entry, section: version.id })
  @versions.push(version)
}

// An amendment may call a section by an old number, just as an inspector may. But a section that's
// added has nothing to do with one that used to have its number. `found` is what the number finds.
fn subject_of(amendment: Amendment, found: Version?) -> Version? {
  version = try found
  if amendment.change is :add_section(_) and not version.holds(amendment.section) { return none }
  version
}

// A renumbering can't be applied, because this section has the number that it would give.
data Blocked { by: SectionId }

fn Code.amended(self, subject: Version?, amendment: Amendment) -> Version fails Problem | Blocked {
  since = amendment.effective
  if subject is none and amendment.change is :add_section(Clauses { clauses: added }) {
    id = SectionId(@versions.size)
    return Version { id, since, number: amendment.section, clauses: Frozen.of(added) }
  }

  version = Version { ..(subject else fail :no_such_section), since }
  clauses = (version.clauses else fail :section_deleted).value
  reworded = match amendment.change {
    :add_section(_) => fail :number_taken
    :delete_section => return Version { ..version, clauses: none }
    :renumber(NewNumber { to }) => {
      if @find(to, since) is some(other) and other.holds(to) { fail Blocked { by: other.id } }
      return Version { ..version, number: to }
    }
    :replace_section(Clauses { clauses: added }) => added
    :insert_before(Edit { target, wording }) => replace_target(clauses, target, wording + target)
    :insert_after(Edit { target, wording }) => replace_target(clauses, target, target + wording)
    :insert_clauses(NewClauses { after, clauses: added }) => insert_clauses(clauses, after, added)
    :delete(Target { target }) => replace_target(clauses, target, "")
    :replace(Edit { target, wording }) => replace_target(clauses, target, wording)
  }

  Version { ..version, clauses: Frozen.of(reworded) }
}
