// Proves that a sheet gives away nothing about the lines that are held back. Nothing calls this.
part of release

// Whether each line of `other` that's due is in the same place here.
spec fn Release.has_due_lines_of(self, other: Release, now: Moment) -> Bool {
  lines = @draft.checked.solution.lines
  every at, line in other.draft.checked.solution.lines {
    if is_due(line, other.schedule, now) { at < lines.size and identical(lines[at], line) }
  }
}

// Two releases give the same sheet, whatever their other lines say and however many follow.
pub proof fn hidden_lines_change_no_sheet(one: Release, other: Release, now: Moment) {
  require one.schedule == other.schedule
  require one.draft.checked.solution.title == other.draft.checked.solution.title
  require one.draft.checked.solution.problem == other.draft.checked.solution.problem
  require one.draft.checked.solution.hints == other.draft.checked.solution.hints
  require one.has_due_lines_of(other, now), other.has_due_lines_of(one, now)
  claim identical(one.sheet(now), other.sheet(now))

  if one.sheet(now) is some(a) and other.sheet(now) is some(b) { same_lines(a.lines, b.lines) }
}

spec fn has_all(lines: [SheetLine], wanted: [SheetLine]) -> Bool {
  every line in wanted {
    any each in lines { identical(each, line) }
  }
}

proof fn same_lines(one: [SheetLine], other: [SheetLine]) {
  require is_in_order(one), is_in_order(other), has_all(one, other), has_all(other, one)
  claim identical(one, other)

  if one.size > 0 and other.size > 0 { same_lines(one[..one.size - 1], other[..other.size - 1]) }
}
