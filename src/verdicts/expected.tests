// The line that a mistake is told it should have been.
import ../drafting { differentiated, equated, integrated, rearranged, substituted }
import ../marking { checked, verdicts }
import ../solution { Line }

test "what's expected is a line that would be right" {
  (above, line, expected) = each(
    ("x/2 + (x-1)/3 = 3", rearranged("x = 5"), "x = 4"),
    ("x^2 = 3x", rearranged("x = 3"), "x^2 - 3*x = 0"),
    ("y = x(x-3)", rearranged("= x^2 + 3x"), "y = x^2 - 3*x"),
    ("y = x^2", substituted([("x", "3")], "2y = 6"), "y - 9 = 0"),
    ("f(x) = x^3", differentiated("x", "f'(x) = 3x"), "3*x^2"),
    ("a = 6t", integrated("t", "v = 6t^2 + C"), "v = 3*t^2"),
    ("y = x^3", differentiated("x", "= 3x"), "3*x^2"),
    ("s = vt", differentiated("t", "v = 0"), "v"),
    ("y = x^2", equated("4", "x = 2"), "x^2 - 4 = 0"),
  )

  expect checked(above, [line]).findings[1].expected == expected
  expect verdicts(above, [Line { ..line, expression: expected }]) == "correct"
}

test "what's expected is left out if it's too long to help" {
  (above, size) = each(("(x+1)^30", some(418)), ("(x+1)^60", none))
  last = checked(above, [rearranged("x")]).findings[1]
  expect last.verdict is :mistake and last.expected?.size == size
}
