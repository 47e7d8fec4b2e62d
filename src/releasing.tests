// Helpers that make drafts, releases and sheets in a test that has no server.
import ./checker
import ./draft { Draft }
import ./marking { checked }
import ./release { Release, Sheet, SheetLine }
import ./schedule { Schedule }
import ./solution { Line }

pub fn draft_of(first: Str, rest: List<Line>) -> Draft { Draft(checked(first, rest)) }

pub fn released(draft: Draft, times: Schedule) -> Release {
  Release(draft, checker.recheck(draft.checked.solution), times)
}

pub fn sheet_line(number: Int, expression: Str) -> SheetLine {
  SheetLine { number, step: :rearrange, expression, note: "" }
}

pub fn sheet_of(lines: List<SheetLine>) -> Sheet {
  Sheet {
    title: "Test",
    problem: "",
    hints: ["Expand."],
    lines,
    solution_at: Moment.epoch(),
    is_complete: false,
  }
}
