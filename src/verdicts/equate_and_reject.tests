// Making an equation from an expression, and dropping roots.
import ../drafting { differentiated, equated, rearranged, rejected }
import ../marking { checked, reason_for, verdicts }

test "equate sets an expression, or a formula's right side, equal to another" {
  above = each("x^2 - 1", "y = x^2 - 1", "f(x) = x^2 - 1")
  (to, below, verdict) = each(
    ("3", each("x^2 - 1 = 3", "x = ±2"), "correct"),
    ("2k", "x^2 = 2k + 1", "correct"),
    ("3", each("x = 2", "x^2 = 2"), "mistake"),
    ("1/0", "x = 1", "mistake"),
    ("2k", "x = 1", "unchecked"),
    ("i", "x^2 = i", "unchecked"),
    (each("sqrt(9)", "3 = 3", "±3"), "x = ±2", "unchecked"),
  )

  expect verdicts(above, [equated(to, below)]) == verdict
}

test "a turning point is found by way of a label" {
  expect verdicts("y = x(x-3)^2", [
    rearranged("= x^3 - 6x^2 + 9x"),
    differentiated("x", "dy/dx = 3x^2 - 12x + 9"),
    equated("0", "x^2 - 4x + 3 = 0"),
    rearranged("x = 1 or x = 3"),
  ]) == "correct, correct, correct, correct"
}

test "reject is unchecked if its line divides the one above, and otherwise a mistake" {
  (above, below, verdict) = each(
    ("t^2 - 4t + 3 = 0", each("t = 1", "2t = 6", "t = 1 or t = 3"), "unchecked"),
    (
      "t^2 - 4t + 3 = 0",
      each("t = 2", "t = 1 or t = 2", "(t - 1)^2 = 0", "t = t", "x = 1"),
      "mistake",
    ),
    ("t = 1", "t = 1 or t = 3", "mistake"),
    ("v^2 = u^2", "v = u", "unchecked"),
    ("z = ±i", "z = i", "unchecked"),
    ("z^2 + 1 = 0", "z = i", "mistake"),
    ("x^1000 = 1", "x = 3", "unchecked"),
  )

  expect verdicts(above, [rejected(below)]) == verdict
  expect checked(above, [rejected(below)]).findings[1].expected is none
}

expect verdicts("x^2 = 4", [rejected("x = sqrt(4)"), rearranged("x = 2")]) == "unchecked, unchecked"

test "equate and reject are unchecked on the wrong kind of line" {
  (above, line) = each(
    (each("2y = x", "y = ±x", "x = 2x"), equated("0", "x = 0")),
    ("x - 1", equated("0", each("x - 1", "f(x) = 0", "= 0"))),
    (each("x^2 - 1", "f(x) = x^2 - 1"), rejected(each("x = 5", "x - 1"))),
    ("x^2 = 1", rejected("x + 5")),
  )

  expect verdicts(above, [line]) == "unchecked"
  expect reason_for(above, line).contains("it should go from")
}

// The right side of line 1 isn't that of line 2.
expect verdicts("v = at", [rearranged("a = v/t"), equated("2", "v = 2at")])
  == "unchecked, unchecked"
