// These tests break each rule in `State.rules` on purpose. The routes never do, so nothing else
// would notice if a rule were weakened or removed.
import ./checker
import ./drafting { given, rearranged }
import ./release { Sheet }
import ./schedule { Schedule }
import ./solution { Solution }

// Course "c" has one member in each role, whose id is that role's name.
fn one_course() -> State {
  var state = State {}
  state.courses.insert("c", Course { title: "Calculus" })
  for role in Role.all { state.enrolments.insert(("c", role.name), role) }
  state
}

fn is_allowed(before: State, member: Str, change: fn(edit State)) -> Bool {
  var after = copy before, tx = saved_state.fake_tx(member, Moment.epoch())
  change(edit after)
  saved_state.run_rules(before, after, edit tx)
  tx.broken_rule is none
}

test "a lecturer can't open or remove a course" {
  expect not is_allowed(one_course(), "lecturer", state => state.courses.put("d", Course {
    title: "D",
  }))

  expect not is_allowed(one_course(), "lecturer", state => state.courses.remove("c"))
}

test "only another of its lecturers changes who is in a course" {
  before = one_course()
  expect is_allowed(before, "lecturer", state => state.enrolments.put(("c", "bo"), :tutor))
  expect not is_allowed(before, "tutor", state => state.enrolments.put(("c", "bo"), :tutor))
  expect not is_allowed(before, "lecturer", state => state.enrolments.put(("d", "bo"), :tutor))
  expect not is_allowed(before, "lecturer", state => state.enrolments.remove(("c", "lecturer")))
}

fn draft_of(answer: Str) -> Draft {
  Draft(checker.check(Solution { title: "Test", lines: [given("x + x"), rearranged(answer)] }))
}

test "only a course's staff change its drafts" {
  member = each("lecturer", "tutor", "student", "outsider")
  row = Private("c", draft_of("2x"))
  expect is_allowed(one_course(), member, state => state.drafts.put(("c", "s"), row))
    == (member is "lecturer" | "tutor")
}

test "only a lecturer approves a step" {
  var before = one_course(), draft = draft_of("2x^2/x")
  before.drafts.put(("c", "s"), Private("c", draft))
  expect draft.approve(2)
  member = each("lecturer", "tutor")
  expect is_allowed(before, member, state => state.drafts.put(("c", "s"), Private("c", draft)))
    == (member == "lecturer")
}

// The tests' changes are made at the epoch, so it's out if `delay` is 0.
fn release_of(answer: Str, delay: Duration) -> Private<Release> {
  times = Schedule { hints_at: Moment.epoch() + delay, solution_at: Moment.epoch() + delay }
  Private("c", Release(draft_of(answer), times))
}

test "only a lecturer changes a release" {
  (member, row) = (each("lecturer", "tutor"), release_of("2x", 1h))
  expect is_allowed(one_course(), member, state => state.releases.put(("c", "s"), row))
    == (member == "lecturer")
}

test "what students have seen changes only by a correction" {
  key = ("c", "s")
  row = release_of("2*x", 0s)
  var before = one_course()
  before.releases.put(key, release_of("2x", 1h))
  expect is_allowed(before, "lecturer", state => state.releases.put(key, row))

  before.releases.put(key, release_of("2x", 0s))
  expect not is_allowed(before, "lecturer", state => state.releases.put(key, row))
  expect not is_allowed(before, "lecturer", state => state.releases.put(key, release_of("2x", 1h)))
  expect not is_allowed(before, "lecturer", state => state.releases.remove(key))
  expect is_allowed(before, "lecturer", state => {
    state.releases.put(key, row)
    state.corrections.put(("c", "s", "1"), some_correction())
  })
}

fn some_correction() -> Private<Correction> {
  now = Moment.epoch()
  sheet = Release(draft_of("2x"), schedule.plan(now, now, now)).sheet(now) else panic("it's out")
  made = Correction.between(Sheet { ..sheet, title: "Old" }, sheet, "A better title", now)
  Private("c", made else panic("the titles differ"))
}

test "only a lecturer adds a correction, and nobody removes one" {
  key = ("c", "s", "1")
  row = some_correction()
  var before = one_course()
  expect not is_allowed(before, "tutor", state => state.corrections.put(key, row))
  before.corrections.put(key, row)
  expect not is_allowed(before, "lecturer", state => state.corrections.remove(key))
}
