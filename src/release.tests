import ./drafting { rearranged }
import ./releasing { draft_of, released }

fn at(seconds: Int) -> Moment { Moment.from_seconds(seconds) }

const times = Schedule { hints_at: at(10), solution_at: at(20) }

test "a mistake blocks release, even if the answer comes out right" {
  expect released(draft_of("x", [rearranged("-x"), rearranged("x")]), times) fails :mistake(2)
}

test "each unchecked step needs its own approval" {
  var draft = draft_of("x", [rearranged("x^2/x"), rearranged("x")])
  expect released(draft, times) fails :unapproved(2)
  expect draft.approve(2)
  expect released(draft, times) fails :unapproved(3)
  expect draft.approve(3)
  expect released(draft, times).revision() == 1
}

test "lines come out at their time, and not a moment before" {
  hint = Line { ..rearranged("x + x"), is_hint: true }
  release = released(draft_of("2x", [hint, rearranged("x*2")]), times)
  expect release.sheet(at(10) - 1us) is none
  expect release.sheet(each(at(10), at(20) - 1us))?.lines.map(line => line.number) == [2]
  expect release.sheet(at(20))?.lines.map(line => line.number) == [1, 2, 3]
}
