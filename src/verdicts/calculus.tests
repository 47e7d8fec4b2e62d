// Calculus on formulas and labels, and the check on left sides.
import ../drafting { differentiated, integrated, integrated_between, rearranged, substituted }
import ../marking { reason_for, verdicts }

test "calculus takes a formula or a label, on either line, for its right side" {
  above = each("y = x^3", "f(x) = x^3", "x^3")
  left = each("dy/dx = ", "f'(x) = ", "m = ", "")
  expect verdicts(above, [differentiated("x", "{left}3x^2")]) == "correct"
  expect verdicts(above, [differentiated("x", "{left}3x")]) == "mistake"
  expect verdicts(above, [integrated("x", "{left}x^4/4 + C")]) == "correct"
  expect verdicts(above, [integrated_between("x", "0", "2", "{left}4")]) == "correct"
}

test "a formula from an integral is an equation for the next step" {
  expect verdicts("a = 6t - 2", [
    integrated("t", "v = 3t^2 - 2t + C"),
    substituted([("v", "5"), ("t", "0")], "C = 5"),
  ]) == "correct, correct"
}

test "calculus on an equation that isn't a formula is unchecked" {
  (above, below) = each(
    ("x^2 + y^2 = 25", "2x = 0"),
    ("2y = x^2", "dy/dx = x"),
    ("x^2 = y", "dy/dx = 2x"),
    ("x = t^2", "0"),
    ("y = xy + 1", "dy/dx = y"),
    ("y = ±x", "dy/dx = 1"),
    ("y = x^2", each("x = 2", "m = 2xm", "2m = 4x", "m = 2x or m = 1")),
  )

  expect verdicts(above, [differentiated("x", below)]) == "unchecked"
  expect reason_for(above, differentiated("x", below)).contains("formula")
}

test "calculus that keeps its left side is unchecked if it's otherwise right" {
  (left, kept) = each(("f(x)", "f(x)"), ("y", "y"), ("y", ""), ("dy/dx", "dy / dx"))
  expect verdicts("{left} = x^3", [differentiated("x", "{kept} = 3x^2")]) == "unchecked"
  expect verdicts("{left} = x^3", [integrated("x", "{kept} = x^4/4")]) == "unchecked"
  expect verdicts("{left} = x^3", [differentiated("x", "{kept} = 3x")]) == "mistake"
  expect verdicts("x^3", [differentiated("x", "= 3x^2")]) == "correct"
}

test "a rearrangement from one label to another is unchecked if it's otherwise right" {
  (below, verdict) = each(
    ("g(x) = x + x", "unchecked"),
    ("g(x) = x", "mistake"),
    ("f(x) = x + x", "correct"),
    ("= x + x", "correct"),
    ("x + x", "correct"),
  )

  expect verdicts("f(x) = 2x", [rearranged(below)]) == verdict
}
