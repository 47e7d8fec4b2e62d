import ./checker
import ./drafting { given, rearranged }
import ./solution { Solution }

fn at(seconds: Int) -> Moment { Moment.from_seconds(seconds) }

fn draft_of(lines: List<Line>) -> Draft { Draft(checker.check(Solution { title: "Test", lines })) }

fn released(draft: Draft) -> Release {
  Release(draft, checker.recheck(draft.checked.solution), Schedule {
    hints_at: at(10),
    solution_at: at(20),
  })
}

test "a mistake blocks release, even if the answer comes out right" {
  expect released(draft_of([given("x"), rearranged("-x"), rearranged("x")])) fails :mistake(2)
}

test "each unchecked step needs its own approval" {
  var draft = draft_of([given("x"), rearranged("x^2/x"), rearranged("x")])
  expect released(draft) fails :unapproved(2)
  expect draft.approve(2)
  expect released(draft) fails :unapproved(3)
  expect draft.approve(3)
  expect released(draft).revision() == 1
}

test "lines come out at their time, and not a moment before" {
  hint = Line { ..rearranged("x + x"), is_hint: true }
  release = released(draft_of([given("2x"), hint, rearranged("x*2")]))
  expect release.sheet(at(10) - 1us) is none
  expect release.sheet(each(at(10), at(20) - 1us))?.lines.map(line => line.number) == [2]
  expect release.sheet(at(20))?.lines.map(line => line.number) == [1, 2, 3]
}
