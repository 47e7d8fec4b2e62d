// Helpers that check a solution in a test.
import ./checker { Checked, check }
import ./drafting { given }
import ./solution { Line, Solution, place }
import ./steps { Chain }

pub fn checked(first: Str, rest: List<Line>) -> Checked {
  check(Solution { title: "Test", lines: [given(first)] + rest })
}

// The reason that a single step is given, or "" if it has none.
pub fn reason_for(above: Str, line: Line) -> Text {
  checked(above, [line]).findings[1].reason else ""
}

// The verdicts after the first line's, each with the mistakes that it inherits.
pub fn verdicts(first: Str, rest: List<Line>) -> Text {
  checked(first, rest).findings[1..]
    .map(finding => {
      finding.verdict.name + finding.inherits.map(line => " {line}").join("")
    })
    .join(", ")
}

// Each step's outcome, with what was expected of a wrong one.
pub fn judged(first: Str, rest: [Line]) -> Text {
  var chain = Chain()
  lines = [given(first)] + copy rest
  expect chain.judge(place(lines, 0)) is :given
  List
    .filled_by(rest.size, at => place(lines, at + 1))
    .map(line => match chain.judge(line) {
      :given => "given"
      :follows => "follows"
      :wrong(slip) => if slip.expected is some(expected) { "not {expected}" } else { slip.reason }
      :unknown(_) => "unknown"
    })
    .join(", ")
}
