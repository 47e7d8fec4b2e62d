// Steps that README.md lists as limits of the checker. These verdicts aren't the ones that a
// lecturer would give, so if one changes, README.md should too.
import ../drafting { differentiated, equated, integrated, rearranged, substituted }
import ../marking { verdicts }

test "only the difference between the sides is checked, and only f and g are functions" {
  (above, line) = each(
    ("x^2 = 4", each(substituted([("x", "3")], "10 = 5"), substituted([("x", "2")], "7 = 7"))),
    ("s = 5t^2", substituted([("t", "2")], "s(2) = 40")),
  )

  expect verdicts(above, [line]) == "correct"
}

test "a wrong step passes where a label, a constant or a lost factor hides it" {
  (above, line) = each(
    ("dy/dx = x + y", differentiated("x", "d^2y/dx^2 = 1")),
    ("f(x) = x^2", substituted([("x", "3")], "f(2) = 9")),
    ("v = 3t^2", integrated("t", "s = t^3 + v")),
    ("x^4 + 5x^2 + 4 = 0", substituted([("u", "x^2")], "u + 1 = 0")),
  )

  expect verdicts(above, [line]) == "correct"
}

test "a forgotten dx/du passes if the substitution replaces x" {
  expect verdicts("(2x + 1)^2", [
    substituted([("x", "(u - 1)/2")], "u^2"),
    integrated("u", "u^3/3"),
    substituted([("u", "2x + 1")], "(2x + 1)^3/3"),
  ]) == "correct, correct, correct"
}

test "a right step is blamed where a function, a label or a formula is misread" {
  (above, line) = each(
    ("s = 5t^2", substituted([("t", "2")], "s(2) = 20")),
    ("dy/dx = x + y", differentiated("x", "d^2y/dx^2 = 1 + x + y")),
    ("x = 2", substituted([("y", "x^2")], "y = 4")),
  )

  expect verdicts(above, [line]) == "mistake"
}

test "a second intercept is judged against the first" {
  expect verdicts("y = 2x + 4", [
    substituted([("x", "0")], "y = 4"),
    substituted([("y", "0")], "0 = 2x + 4"),
  ]) == "correct, mistake"
}

test "a mistake that has gone isn't inherited after a step goes back to its line" {
  expect verdicts("y = x^2 - 4x + 1", [
    rearranged("y = x^2 - 4x + 2"),
    differentiated("x", "dy/dx = 2x - 4"),
    equated("0", "x = 2"),
    substituted([("x", "2")], "y = 4 - 8 + 2"),
    rearranged("y = -2"),
  ]) == "mistake, correct, correct, unchecked, correct"
}

test "a fresh slip is called inherited in a chain of lines that start with =" {
  expect verdicts("(x+3)^2 = (x+3)(x+3)", [rearranged("= x^2+3x+9"), rearranged("= x^2+9")])
    == "mistake, inherited 2"
}
