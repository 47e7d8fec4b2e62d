// Which lines inherit a mistake.
import ../drafting { differentiated, equated, integrated, rearranged, rejected, substituted }
import ../marking { verdicts }

test "a right step on a wrong equation is inherited, until the equation is right again" {
  wrong = rearranged("(x-2)(x+3) = 0")
  expect verdicts("x^2 = 5x - 6", [wrong, rearranged("x = 2 or x = -3")]) == "mistake, inherited 2"
  expect verdicts("x^2 = 5x - 6", [
    wrong,
    rearranged("x = 2 or x = 3"),
    rearranged("x = 5/2 ± 1/2"),
  ]) == "mistake, mistake, correct"
  expect verdicts("x^3 = 8", [
    rearranged("x^3 = 27"),
    rearranged("x = 3"),
    rearranged("x = 2"),
    rearranged("2x = 4"),
  ]) == "mistake, inherited 2, mistake, correct"
}

test "a mistake is followed from a formula, through a label, into an equation" {
  expect verdicts("y = x(x-3)^2", [
    rearranged("= x^3 - 6x^2 + 9x + 1"),
    differentiated("x", "dy/dx = 3x^2 - 12x + 9"),
    equated("0", "x^2 - 4x + 3 = 0"),
    rearranged("x = 1 or x = 3"),
  ]) == "mistake, correct, correct, correct"
  expect verdicts("y = x(x-3)^2", [
    rearranged("= x^3 - 6x^2 + 9x"),
    differentiated("x", "dy/dx = 3x^2 + 12x + 9"),
    equated("0", "x^2 + 4x + 3 = 0"),
    rearranged("x = -1 or x = -3"),
  ]) == "correct, mistake, inherited 3, inherited 3"
}

test "a mistake in an equation can vanish" {
  (first, wrong, last) = each(
    ("2y = 2x + 4a", rearranged("y = x + a"), substituted([("a", "0")], "y = x")),
    ("2y = 4x + 2", rearranged("y = 2x + 3"), differentiated("x", "m = 2")),
    ("y = 2x", rearranged("x = y/2 + 1"), differentiated("y", "dx/dy = 1/2")),
    (
      "a = 6t - 2",
      integrated("t", "v = 3t^2 + 2t + C"),
      substituted([("v", "5"), ("t", "0")], "C = 5"),
    ),
    ("x^2", differentiated("x", "4x"), equated("0", "x = 0")),
    ("y = x^3 - 8", rearranged("y = x - 2"), equated("0", "x = 2")),
    ("x + a", equated("1", "x - a = 1"), substituted([("a", "0")], "x = 1")),
  )

  expect verdicts(first, [wrong, last]) == "mistake, correct"
}

test "a mistake in an equation can last through a substitution, calculus or equate" {
  (first, wrong, last) = each(
    ("2y = 2x + 4a", rearranged("y = x + a"), substituted([("a", "1")], "y = x + 1")),
    ("2y = 4x + 2", rearranged("y = 4x + 1"), differentiated("x", "m = 4")),
    (
      "a = 6t - 2",
      integrated("t", "v = 3t^2 + 2t + C"),
      substituted([("v", "5"), ("t", "1")], "C = 0"),
    ),
    ("x^2", differentiated("x", "4x"), equated("4", "x = 1")),
    ("y = x^3 - 8", rearranged("y = x - 2"), equated("1", "x = 3")),
  )

  expect verdicts(first, [wrong, last]) == "mistake, inherited 2"
}

test "each of two mistakes in equations is followed by itself" {
  (last, verdict) = each(
    (substituted([("a", "0")], "y = 2x"), "inherited 3"),
    (substituted([("x", "0")], "y = 2a"), "inherited 2"),
    (substituted([("x", "1")], "y = 2 + 2a"), "inherited 2 3"),
    (substituted([("a", "-x")], "y = 0"), "correct"),
    (differentiated("x", "2"), "inherited 3"),
    (equated("0", "x + a = 0"), "correct"),
  )

  expect verdicts("y = x + a", [rearranged("= x + 2a"), rearranged("= 2x + 2a"), last])
    == "mistake, mistake 2, {verdict}"
}

test "an equation inherits wherever it can't be told whether the mistake has gone" {
  (first, wrong, next, last, verdict) = each(
    ("t^2 = 4t - 3", "(t-1)(t+3) = 0", rejected("t = 1"), "t - 1 = 0", "unchecked 2"),
    ("x^2 = 4", "x^2 = 9", substituted([("u", "x^2")], "u = 9"), "u - 9 = 0", "inherited 2"),
    ("x^2 = 4", "x^2 = 9", rearranged("x^2 - 9"), "(x-3)(x+3)", "unchecked 2"),
    ("x^2", "x", rearranged("x = 0"), "2x = 0", "unchecked 2"),
    ("2x + y = 7", "2x - y = 7", rearranged("3x = 9"), "x = 3", "unchecked 2"),
    ("y^2 = x", "y = x", differentiated("x", "m = 1"), "m - 1 = 0", "inherited 2"),
  )

  expect verdicts(first, [rearranged(wrong), next, rearranged(last)])
    == "mistake, {verdict}, inherited 2"
}
