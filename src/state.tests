// These tests break each rule in `State.rules` on purpose. The routes never do, so nothing else
// would notice if a rule were weakened or removed.
import ./checker
import ./drafting { given, rearranged }
import ./releasing { draft_of, released }
import ./schedule { Schedule }
import ./solution { Line, Solution }

// Course "c" has one member in each role, whose id is that role's name.
fn one_course() -> State {
  var state = State {}
  state.courses.insert("c", Course { title: "Calculus" })
  for role in Role.all { state.enrolments.insert(("c", role.name), role) }
  state
}

fn is_allowed(before: State, member: Str, change: fn(edit State)) -> Bool {
  broken_rule(before, member, change) is none
}

// The first rule that the change breaks.
fn broken_rule(before: State, member: Str, change: fn(edit State)) -> Text? {
  var after = copy before, tx = saved_state.fake_tx(member, Moment.epoch())
  change(edit after)
  saved_state.run_rules(before, after, edit tx)
  tx.broken_rule.map(name => "{name}")
}

test "a lecturer can't open or remove a course" {
  expect not is_allowed(one_course(), "lecturer", state => state.courses.put("d", Course {
    title: "D",
  }))

  expect not is_allowed(one_course(), "lecturer", state => state.courses.remove("c"))
}

test "only another of its lecturers changes who is in a course" {
  before = one_course()
  expect is_allowed(before, "lecturer", state => state.enrolments.put(("c", "bo"), :tutor))
  expect not is_allowed(before, "tutor", state => state.enrolments.put(("c", "bo"), :tutor))
  expect not is_allowed(before, "lecturer", state => state.enrolments.put(("d", "bo"), :tutor))
  expect not is_allowed(before, "lecturer", state => state.enrolments.remove(("c", "lecturer")))
}

fn answered(answer: Str) -> Draft { draft_of("x + x", [rearranged(answer)]) }

test "only a course's staff change its drafts" {
  member = each("lecturer", "tutor", "student", "outsider")
  row = Private("c", answered("2x"))
  expect is_allowed(one_course(), member, state => state.drafts.put(("c", "s"), row))
    == (member is "lecturer" | "tutor")
}

test "only a lecturer approves a step" {
  var before = one_course(), draft = answered("2x^2/x")
  before.drafts.put(("c", "s"), Private("c", draft))
  expect draft.approve(2)
  member = each("lecturer", "tutor")
  expect is_allowed(before, member, state => state.drafts.put(("c", "s"), Private("c", draft)))
    == (member == "lecturer")
}

// The tests' changes are made at the epoch, so it's out if `delay` is 0.
fn release_of(answer: Str, delay: Duration) -> Private<Release> {
  times = Schedule { hints_at: Moment.epoch() + delay, solution_at: Moment.epoch() + delay }
  Private("c", released(answered(answer), times))
}

test "only a lecturer changes a release" {
  (member, row) = (each("lecturer", "tutor"), release_of("2x", 1h))
  expect is_allowed(one_course(), member, state => state.releases.put(("c", "s"), row))
    == (member == "lecturer")
}

test "what students have seen changes only by a correction" {
  key = ("c", "s")
  row = release_of("2*x", 0s)
  var before = one_course()
  before.releases.put(key, release_of("2x", 1h))
  expect is_allowed(before, "lecturer", state => state.releases.put(key, row))

  before.releases.put(key, release_of("2x", 0s))
  expect not is_allowed(before, "lecturer", state => state.releases.put(key, row))
  expect not is_allowed(before, "lecturer", state => state.releases.put(key, release_of("2x", 1h)))
  expect not is_allowed(before, "lecturer", state => state.releases.remove(key))
  expect is_allowed(before, "lecturer", state => {
    state.releases.put(key, row)
    state.corrections.put(("c", "s", "1"), correction_of("2x", "2*x"))
  })
}

fn correction_of(was: Str, now: Str, made_at: Moment = Moment.epoch()) -> Private<Correction> {
  at_once = Schedule { hints_at: Moment.epoch(), solution_at: Moment.epoch() }
  seen = released(answered(was), at_once).sheet(Moment.epoch()) else panic("it's out")
  shown = released(answered(now), at_once).sheet(Moment.epoch()) else panic("it's out")
  made = Correction.between(seen, shown, "Tidier", made_at)
  Private("c", made else panic("the answers differ"))
}

test "a correction says just what changed for students" {
  key = ("c", "s")
  first = ("c", "s", "1")
  var before = one_course()
  before.releases.put(key, release_of("2x", 0s))
  expect not is_allowed(
    before,
    "lecturer",
    state => state.corrections.put(first, correction_of("2x", "2*x")),
  )

  untrue = each(
    correction_of("2x", "x*2"),
    correction_of("x*2", "2*x"),
    correction_of("2x", "2*x", made_at: Moment.epoch() + 1h),
  )
  expect not is_allowed(before, "lecturer", state => {
    state.releases.put(key, release_of("2*x", 0s))
    state.corrections.put(first, untrue)
  })
}

test "a correction can't quote a line that's held back" {
  times = Schedule { hints_at: Moment.epoch(), solution_at: Moment.epoch() + 1h }
  var before = one_course()
  before.releases.put(("c", "s"), Private("c", released(answered("2x"), times)))
  expect not is_allowed(before, "lecturer", state => {
    state.releases.put(("c", "s"), Private("c", released(answered("2*x"), times)))
    state.corrections.put(("c", "s", "1"), correction_of("2x", "2*x"))
  })
}

test "bringing the solution forward is no cover for changing it" {
  times = Schedule { hints_at: Moment.epoch(), solution_at: Moment.epoch() + 1h }
  var before = one_course()
  before.releases.put(("c", "s"), Private("c", released(answered("2x"), times)))
  answer = each("2x", "2*x")
  row = release_of(answer, 0s)
  expect is_allowed(before, "lecturer", state => state.releases.put(("c", "s"), row))
    == (answer == "2x")
}

test "only a lecturer adds a correction, and nobody removes one" {
  key = ("c", "s", "1")
  row = correction_of("2x", "2*x")
  var before = one_course()
  rule = "only a lecturer adds a correction, and nobody removes one"
  expect broken_rule(before, "tutor", state => state.corrections.put(key, row)) == rule
  before.corrections.put(key, row)
  expect broken_rule(before, "lecturer", state => state.corrections.remove(key)) == rule
}

test "a change to one solution leaves the others alone" {
  original = ("c", "s")
  other = ("c", "t")
  row = Private("c", answered("2x"))
  var before = one_course()
  before.drafts.put(original, row)
  expect is_allowed(before, "lecturer", state => state.drafts.put(other, row))
  harm = each("edit", "remove", "release")
  broken = broken_rule(before, "lecturer", state => {
    state.drafts.put(other, row)
    match harm {
      "edit" => state.drafts.put(original, Private("c", answered("2*x")))
      "remove" => state.drafts.remove(original)
      else => state.releases.put(original, release_of("2x", 1h))
    }
  })

  expect broken == "a change to one solution leaves the others alone"
}

test "a new draft has no release" {
  broken = broken_rule(one_course(), "lecturer", state => {
    state.drafts.put(("c", "s"), Private("c", answered("2x")))
    state.releases.put(("c", "s"), release_of("2x", 0s))
  })

  expect broken == "a new draft has no release"
}

type Fate = kept | reworded | removed | added
data DrawnLine { fate: Fate, was_hint: Bool, is_hint: Bool }

// Whether the line changes where a student who only has the hints can't be told of it.
fn DrawnLine.changes_unseen(self) -> Bool {
  (@fate is :reworded | :removed and not @was_hint)
    or (@fate is :reworded | :added and not @is_hint)
}

// Corrects a solution that was all out at an earlier correction, but now has only its hints out.
fn rule_broken_after_set_back(was: List<Line>, now: List<Line>, title: Str) -> Text? {
  times = Schedule { hints_at: Moment.epoch(), solution_at: Moment.epoch() + 1h }
  [earlier, later] = [("Test", was), ("{title}", now)].map(((named, lines)) => {
    solution = Solution { title: named, lines: [given("x"), rearranged("x")] + lines }
    released(Draft(checker.check(solution)), times)
  }) else panic("there are two")

  var before = one_course()
  before.releases.put(("c", "s"), Private("c", earlier))
  before.corrections.put(("c", "s", "1"), correction_of("2x", "2*x", Moment.epoch() + 2h))
  seen = earlier.sheet(Moment.epoch()) else panic("its hints are out")
  shown = later.sheet(Moment.epoch()) else panic("its hints are out")
  broken_rule(before, "lecturer", state => {
    state.releases.put(("c", "s"), Private("c", later))
    if Correction.between(seen, shown, "Tidier", Moment.epoch()) is some(made) {
      state.corrections.put(("c", "s", "2"), Private("c", made))
    }
  })
}

fn noted(note: Str, is_hint: Bool) -> Line { Line { ..rearranged("x"), note, is_hint } }

const set_back = "students saw this before the server's clock was set back"

test "after the clock is set back, a solution changes just if students are told of each line" (
  drawn: List<DrawnLine>,
  is_retitled: Bool,
) {
  lines = drawn.first_items(6)
  var was = List<Line>(), now = List<Line>()
  for at, line in lines {
    if line.fate is not :added { was.push(noted("{at}", line.was_hint)) }
    if line.fate is not :removed {
      now.push(noted(if line.fate is :kept { "{at}" } else { "new {at}" }, line.is_hint))
    }
  }

  broken = rule_broken_after_set_back(was, now, if is_retitled { "Other" } else { "Test" })
  expect broken == if lines.any(line => line.changes_unseen()) { set_back } else { none }
}

test "after the clock is set back, a line that's held back doesn't change places with a hint" {
  (hint, hidden) = (noted("a", true), noted("b", false))
  expect rule_broken_after_set_back([hint, hidden], [hidden, hint], each("Test", "Other"))
    == set_back
}

test "in the longest solution, one line that's held back is noticed among the hints that change" {
  last = each("old", "new")
  [was, now] = ["old", "new"].map(word => {
    List.filled_by(97, at => noted("n".repeat(2_400) + "{word} {at}", true))
  }) else panic("there are two")

  broken =
    rule_broken_after_set_back(was + [noted("old", false)], now + [noted(last, false)], "Test")
  expect broken == if last == "new" { set_back } else { none }
}
