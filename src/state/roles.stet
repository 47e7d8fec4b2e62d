// The rules on who may change each table. No route can break them, and that's proved.
part of state

fn is_opened_by_administrator(before: State, after: State, tx: Tx) -> Bool {
  after.courses.all_changes(before.courses, (_, was, _) => {
    was is none and tx.role >= administrator_role
  })
}

// Nobody changes their own role, so a course always has a lecturer.
fn is_enrolled_by_lecturer(before: State, after: State, tx: Tx) -> Bool {
  after.enrolments.all_changes(before.enrolments, ((course, member), _, _) => {
    is_opening = after.courses.has(course) and not before.courses.has(course)
    is_opening or (before.role(course, tx.user_id) == :lecturer and member != tx.user_id)
  })
}

fn is_drafted_by_staff(before: State, after: State, tx: Tx) -> Bool {
  after.drafts.all_changes(before.drafts, ((course, _), _, _) => {
    before.role(course, tx.user_id) is some(:tutor | :lecturer)
  })
}

fn is_approved_by_lecturer(before: State, after: State, tx: Tx) -> Bool {
  after.drafts.all_changes(before.drafts, ((course, _), was, now) => {
    reader = private_rows.read_as(course)
    before.role(course, tx.user_id) == :lecturer
      or approvals(now, reader).all(line => approvals(was, reader).has(line))
  })
}

fn approvals(row: Private<Draft>?, reader: Reader) -> List<Int> {
  stored = row else return []
  stored.read(reader)?.approved else []
}

fn is_released_by_lecturer(before: State, after: State, tx: Tx) -> Bool {
  after.releases.all_changes(before.releases, ((course, _), _, _) => {
    before.role(course, tx.user_id) == :lecturer
  })
}

fn is_corrected_by_lecturer(before: State, after: State, tx: Tx) -> Bool {
  after.corrections.all_changes(before.corrections, ((course, _, _), was, _) => {
    was is none and before.role(course, tx.user_id) == :lecturer
  })
}
