// The copy of a solution that's for students. Its lines are private to this module, and the only
// way to them is `sheet`, which gives those that are due.
part secrecy

import json { Json }
import server/store
import ./checker { Rechecked }
import ./draft { Draft }
import ./schedule { Schedule }
import ./solution { Line, Step, place }
import ./steps/definitions { is_right, needs_approval }

pub type Release { draft: Draft, pub readonly schedule: Schedule }
  // allow(slow-guard): a solution has at most 100 lines
  claim is_fit(@draft)

pub Release is store.Row, Equal

pub type Blocker = outdated | mistake(line: Int) | unapproved(line: Int)

// No step is known to be wrong, and each unchecked one has been approved.
fn is_fit(draft: Draft) -> Bool {
  every at, finding in draft.checked.findings {
    finding.verdict is not :mistake
      and (finding.verdict is not :unchecked or draft.approved.has(at + 1))
  }
}

pub fn Release.new(take draft: Draft, fresh: Rechecked, schedule: Schedule) -> Release {
  claim succeeds == (draft.checked == fresh.checked and is_fit(draft))
  claim if succeeds { result.draft == draft and result.schedule == schedule }

  // Whatever the findings say, each step is right, or a lecturer has approved it.
  spec lines = fresh.checked.solution.lines
  claim if succeeds {
    every at in 1..lines.size {
      is_right(place(lines, at - 1), place(lines, at)) == true or draft.approved.has(at + 1)
    }
  }

  // Some kinds of step have been approved even if they're right.
  claim if succeeds {
    every at in 1..lines.size {
      if needs_approval(lines, at) { draft.approved.has(at + 1) }
    }
  }

  if draft.checked != fresh.checked { fail Blocker.outdated }
  if draft.checked.first_mistake() is some(line) { fail Blocker.mistake(line) }
  for at, finding in draft.checked.findings {
    if finding.verdict is :unchecked and not draft.approved.has(at + 1) {
      fail Blocker.unapproved(at + 1)
    }
  }

  Release { draft, schedule }
}

pub fn Release.revision(self) -> Int { @draft.revision }

pub fn Release.has_text_of(self, other: Release) -> Bool { @draft == other.draft }

pub fn Release.reschedule(edit self, hints_at: Moment, solution_at: Moment, now: Moment) {
  @schedule = @schedule.moved(hints_at, solution_at, now)
}

// What a student can see at some moment.
pub data Sheet is Json {
  title: Text,
  problem: Text,
  hints: List<Text>,
  lines: List<SheetLine>,
  solution_at: Moment,
  is_complete: Bool,
}

// `number` is the line's place in the whole solution, even while others are held back.
pub data SheetLine is Json { number: Int, step: Step, expression: Text, note: Text }

spec fn is_due(line: Line, schedule: Schedule, now: Moment) -> Bool {
  now >= if line.is_hint { schedule.hints_at } else { schedule.solution_at }
}

spec fn is_copy_of(shown: SheetLine, line: Line) -> Bool {
  identical(shown.step, line.step)
    and shown.expression == line.expression
    and shown.note == line.note
}

spec fn is_in_order(lines: [SheetLine]) -> Bool {
  every later in 0..lines.size {
    every earlier in 0..later { lines[earlier].number < lines[later].number }
  }
}

pub fn Release.sheet(self, now: Moment) -> Sheet? {
  spec lines = @draft.checked.solution.lines
  claim (result is none) == (now < @schedule.hints_at)

  // No line is shown early, and none is held back once it's due.
  claim if result is some(sheet) {
    every shown in sheet.lines {
      1 <= shown.number <= lines.size
        and is_copy_of(shown, lines[shown.number - 1])
        and is_due(lines[shown.number - 1], @schedule, now)
    }
  }

  claim if result is some(sheet) {
    every at, line in lines {
      if is_due(line, @schedule, now) { sheet.lines.any(shown => shown.number == at + 1) }
    }
  }

  // Each is there once, in order.
  claim if result is some(sheet) { is_in_order(sheet.lines) }

  // Nothing else on the sheet comes from the lines.
  spec written = @draft.checked.solution
  claim if result is some(sheet) {
    sheet.title == written.title
      and sheet.problem == written.problem
      and sheet.hints == written.hints
      and sheet.solution_at == @schedule.solution_at
      and sheet.is_complete == (now >= @schedule.solution_at)
  }

  if not @schedule.has_begun(now) { return none }
  solution = @draft.checked.solution
  is_complete = @schedule.is_complete(now)
  var due = List<SheetLine>()
  for at, line in solution.lines {
    invariant every shown in due {
      1 <= shown.number <= at
        and is_copy_of(shown, lines[shown.number - 1])
        and is_due(lines[shown.number - 1], @schedule, now)
    }

    if is_complete or line.is_hint {
      due.push(SheetLine {
        number: at + 1,
        step: line.step,
        expression: line.expression,
        note: line.note,
      })
    }
  }

  Sheet {
    title: solution.title,
    problem: solution.problem,
    hints: solution.hints.map(hint => "{hint}"),
    lines: due,
    solution_at: @schedule.solution_at,
    is_complete,
  }
}
