// These tests break each rule in `State.rules` on purpose. The routes never do, so nothing else
// would notice if a rule were weakened or removed.
import ./checker
import ./drafting { given, rearranged }
import ./schedule { Schedule }
import ./solution { Solution }

// Course "c" has one member in each role, whose id is that role's name.
fn one_course() -> State {
  var state = State {}
  state.courses.insert("c", Course { title: "Calculus" })
  for role in Role.all { state.enrolments.insert(("c", role.name), role) }
  state
}

fn is_allowed(before: State, member: Str, change: fn(edit State)) -> Bool {
  var after = copy before, tx = saved_state.fake_tx(member, Moment.epoch())
  change(edit after)
  saved_state.run_rules(before, after, edit tx)
  tx.broken_rule is none
}

test "a lecturer can't open or remove a course" {
  expect not is_allowed(one_course(), "lecturer", state => state.courses.put("d", Course {
    title: "D",
  }))

  expect not is_allowed(one_course(), "lecturer", state => state.courses.remove("c"))
}

test "only another of its lecturers changes who is in a course" {
  before = one_course()
  expect is_allowed(before, "lecturer", state => state.enrolments.put(("c", "bo"), :tutor))
  expect not is_allowed(before, "tutor", state => state.enrolments.put(("c", "bo"), :tutor))
  expect not is_allowed(before, "lecturer", state => state.enrolments.put(("d", "bo"), :tutor))
  expect not is_allowed(before, "lecturer", state => state.enrolments.remove(("c", "lecturer")))
}

fn draft_of(answer: Str) -> Draft {
  Draft(checker.check(Solution { title: "Test", lines: [given("x + x"), rearranged(answer)] }))
}

test "only a course's staff change its drafts" {
  member = each("lecturer", "tutor", "student", "outsider")
  row = Private("c", draft_of("2x"))
  expect is_allowed(one_course(), member, state => state.drafts.put(("c", "s"), row))
    == (member is "lecturer" | "tutor")
}

test "only a lecturer approves a step" {
  var before = one_course(), draft = draft_of("2x^2/x")
  before.drafts.put(("c", "s"), Private("c", draft))
  expect draft.approve(2)
  member = each("lecturer", "tutor")
  expect is_allowed(before, member, state => state.drafts.put(("c", "s"), Private("c", draft)))
    == (member == "lecturer")
}

// The tests' changes are made at the epoch, so hints are out if `hints_in` isn't positive.
fn release_of(answer: Str, hints_in: Duration) -> Private<Release> {
  times = Schedule { hints_at: Moment.epoch() + hints_in, solution_at: Moment.epoch() + 9h }
  Private("c", Release(draft_of(answer), times))
}

test "only a lecturer changes a release" {
  (member, row) = (each("lecturer", "tutor"), release_of("2x", 1h))
  expect is_allowed(one_course(), member, state => state.releases.put(("c", "s"), row))
    == (member == "lecturer")
}
