// Tests of whole solutions that have equations.
import ./drafting {
  differentiated, equated, integrated, integrated_between, rearranged, rejected, substituted,
}
import ./marking { checked, reason_for, verdicts }
import ./solution { Line }

test "a rearrangement that keeps the real roots is correct" {
  (above, below) = each(
    ("x/2 + (x-1)/3 = 3", "x = 4"),
    ("x^3 = 8", "x = 2"),
    ("(x^2-2)^2 = 0", "x^2 = 2"),
    ("v = u + at", "at = v - u"),
    ("x^2 = 5x - 6", "x = 5/2 ± 1/2"),
    ("(x+1)^2", "= x^2 + 2x + 1"),
    ("y = x(x-3)^2", "= x^3 - 6x^2 + 9x"),
    ("iR = 6", "iR/2 = 3"),
  )

  expect verdicts(above, [rearranged(below)]) == "correct"
}

test "a wrong rearrangement is a mistake, whose reason says if a root is lost or gained" {
  (above, below, is_lost, is_gained) = each(
    ("x^2 = 3x", "x = 3", true, false),
    ("(x-1)(x^2-2) = 0", "x = 1", true, false),
    ("x = 3", "x^2 = 9", false, true),
    ("x^3 = 8", "(x-2)(x^2-2x+4) = 0", false, false),
    ("x^2 = 2", "x = ±1.414", true, true),
    ("x = 1 or x = 1 + 10^-99", "x = 1", true, false),
    ("x + 1 = 1 + x", "x = 0", true, false),
    ("v = u + at", "at = v + u", false, false),
  )

  expect verdicts(above, [rearranged(below)]) == "mistake"
  text = reason_for(above, rearranged(below))
  expect (text.contains("lost"), text.contains("gained")) == (is_lost, is_gained)
}

test "if neither equation divides the other, that's a mistake even with roots too large to count" {
  above = "(x^2 - 2)(x - 1 - 10^-12)((x - 1)^2 + 10^-12)(x - 1) = 0"
  below = rearranged("(x^2 + x + 1)^2 = 0")
  expect verdicts(above, [below]) == "mistake" and reason_for(above, below).contains("too large")
}

expect verdicts("2x = 1", [rearranged("x = 1/0")]) == "mistake"

test "a rearrangement that can't be settled is unchecked, and says what to look at" {
  (above, below, advice) = each(
    ("mgh = mv^2/2", "2gh = v^2", "factor"),
    ("2x + y = 7", "3x = 9", "other equation"),
    ("(1+j)z = 2", "z = 1 - j", "imaginary"),
    ("2i = 4", "i = 3", "imaginary"),
    ("x^2 - 4", "x^2 - 4 = 0", "an expression and an equation"),
    ("y = x^2", each("x^2", "f(x) = x^2"), "an expression and an equation"),
    ("x^2 = 2", "x = ±sqrt(2)", "sqrt"),
    ("f(x) = 1/x", "f(x) = x", "divides by a variable"),
    ("2x < 6", "x < 3", "can't be read"),
    ("x = ±1", "= 1", "left side"),
    ("x^1000 = 1", "x = 3", "too large"),
  )

  expect verdicts(above, [rearranged(below)]) == "unchecked"
  expect reason_for(above, rearranged(below)).contains(advice)
}

test "a substitution acts on both sides, and may bring in a name and put it back" {
  expect verdicts("s = 20t - 5t^2", [substituted([("s", "15")], "t^2 - 4t + 3 = 0")]) == "correct"
  expect verdicts("s = 20t - 5t^2", [substituted([("s", "15")], "t = 1")]) == "mistake"
  expect verdicts("f(x) = x^2", [substituted([("x", "3")], "f(3) = 9")]) == "correct"
  expect verdicts("y = x^2", [substituted([("x", "3")], "9")]) == "unchecked"
  expect verdicts("x^4 - 5x^2 + 4 = 0", [
    substituted([("u", "x^2")], "u^2 - 5u + 4 = 0"),
    rearranged("u = 1 or u = 4"),
    substituted([("u", "x^2")], "x^2 = 1 or x^2 = 4"),
    rearranged("x = ±1 or x = ±2"),
  ]) == "correct, correct, correct, correct"
  expect reason_for("x^4 - 5x^2 + 4 = 0", substituted([("u", "x^2")], "u = 1")).contains("lost")
}

test "the rules on names hold for equations" {
  named = substituted([("u", "x + 1")], "u(x + 1) = 4x")
  (line, verdict) = each(
    (rearranged("u^2 = 4x"), "unchecked"),
    (rearranged("u^2 = 5x"), "mistake"),
    (substituted([("u", "x - 1")], "(x - 1)(x + 1) = 4x"), "unchecked"),
    (substituted([("x", "1")], "2u = 4"), "unchecked"),
  )

  expect verdicts("(x + 1)^2 = 4x", [named, line]) == "correct, {verdict}"
}

test "what a name stands for only excuses a step that it makes right" {
  (above, value, named, below, verdict) = each(
    ("x^4 = 3x^2 + 4", "x^2", "u^2 = 3u + 4", "u = 4", "unchecked"),
    ("x^4 = 3x^2 + 4", "x^2", "u^2 = 3u + 4", "u = -1", "mistake"),
    ("(x + y)^2 = 3(x + y)", "x + y", "u^2 = 3u", "u = 3", "mistake"),
    ("(1 + i)^4 = (1 + i)w", "1 + i", "u^4 = uw", "-4 = uw", "unchecked"),
    ("(1 + i)^4 = (1 + i)w", "1 + i", "u^4 = uw", "4 = uw", "mistake"),
    ("x + y + z + 1 = 2", "x + y + z + 1", "u = 2", "u^99 = 3", "mistake"),
  )

  expect verdicts(above, [substituted([("u", value)], named), rearranged(below)])
    == "correct, {verdict}"
}

test "the allowance for du is for expressions only" {
  (left, verdict) = each(("y", "mistake"), ("f(x)", "unchecked"))
  expect verdicts("{left} = 2x(x^2+1)^3", [substituted([("u", "x^2+1")], "= u^3")]) == verdict
  expect verdicts("2x(x^2+1)^3 = 0", [substituted([("u", "x^2+1")], "u^3 = 0")]) == "mistake"
}

test "an equation that can't be read doesn't hide a mistake" {
  (below, verdict) = each(("x = ±2", "unchecked"), ("x = 2", "mistake"))
  expect verdicts("x^2 = 4", [rearranged("x = sqrt(4)"), rearranged(below)])
    == "unchecked, {verdict}"
}

test "nothing is carried through an unreadable line of the wrong kind" {
  expect verdicts("x^2 = 4", [rearranged("x < 3"), rearranged("x = 2")]) == "unchecked, unchecked"
  expect verdicts("x^2", [rearranged("y = sin(x)"), rearranged("x")]) == "unchecked, unchecked"
}

test "what's expected is a line that would be right" {
  (above, line, expected) = each(
    ("x/2 + (x-1)/3 = 3", rearranged("x = 5"), "x = 4"),
    ("x^2 = 3x", rearranged("x = 3"), "x^2 - 3*x = 0"),
    ("y = x(x-3)", rearranged("= x^2 + 3x"), "y = x^2 - 3*x"),
    ("y = x^2", substituted([("x", "3")], "2y = 6"), "y - 9 = 0"),
    ("f(x) = x^3", differentiated("x", "f'(x) = 3x"), "3*x^2"),
    ("a = 6t", integrated("t", "v = 6t^2 + C"), "v = 3*t^2"),
    ("y = x^3", differentiated("x", "= 3x"), "3*x^2"),
    ("s = vt", differentiated("t", "v = 0"), "v"),
    ("y = x^2", equated("4", "x = 2"), "x^2 - 4 = 0"),
  )

  expect checked(above, [line]).findings[1].expected == expected
  expect verdicts(above, [Line { ..line, expression: expected }]) == "correct"
}

test "calculus takes a formula or a label, on either line, for its right side" {
  above = each("y = x^3", "f(x) = x^3", "x^3")
  left = each("dy/dx = ", "f'(x) = ", "m = ", "")
  expect verdicts(above, [differentiated("x", "{left}3x^2")]) == "correct"
  expect verdicts(above, [differentiated("x", "{left}3x")]) == "mistake"
  expect verdicts(above, [integrated("x", "{left}x^4/4 + C")]) == "correct"
  expect verdicts(above, [integrated_between("x", "0", "2", "{left}4")]) == "correct"
}

test "a formula from an integral is an equation for the next step" {
  expect verdicts("a = 6t - 2", [
    integrated("t", "v = 3t^2 - 2t + C"),
    substituted([("v", "5"), ("t", "0")], "C = 5"),
  ]) == "correct, correct"
}

test "calculus on an equation that isn't a formula is unchecked" {
  (above, below) = each(
    ("x^2 + y^2 = 25", "2x = 0"),
    ("2y = x^2", "dy/dx = x"),
    ("x^2 = y", "dy/dx = 2x"),
    ("x = t^2", "0"),
    ("y = xy + 1", "dy/dx = y"),
    ("y = ±x", "dy/dx = 1"),
    ("y = x^2", each("x = 2", "m = 2xm", "2m = 4x", "m = 2x or m = 1")),
  )

  expect verdicts(above, [differentiated("x", below)]) == "unchecked"
  expect reason_for(above, differentiated("x", below)).contains("formula")
}

test "calculus that keeps its left side is unchecked if it's otherwise right" {
  (left, kept) = each(("f(x)", "f(x)"), ("y", "y"), ("y", ""), ("dy/dx", "dy / dx"))
  expect verdicts("{left} = x^3", [differentiated("x", "{kept} = 3x^2")]) == "unchecked"
  expect verdicts("{left} = x^3", [integrated("x", "{kept} = x^4/4")]) == "unchecked"
  expect verdicts("{left} = x^3", [differentiated("x", "{kept} = 3x")]) == "mistake"
  expect verdicts("x^3", [differentiated("x", "= 3x^2")]) == "correct"
}

test "a rearrangement from one label to another is unchecked if it's otherwise right" {
  (below, verdict) = each(
    ("g(x) = x + x", "unchecked"),
    ("g(x) = x", "mistake"),
    ("f(x) = x + x", "correct"),
    ("= x + x", "correct"),
    ("x + x", "correct"),
  )

  expect verdicts("f(x) = 2x", [rearranged(below)]) == verdict
}

test "the rules on names hold for calculus on a formula" {
  (line, verdict) = each(
    (differentiated("u", "dy/du = 2u"), "correct"),
    (differentiated("x", "dy/dx = 0"), "unchecked"),
    (integrated("u", "A = u^3/3"), "unchecked"),
    (integrated("u", "A = u^3"), "mistake"),
    (integrated("u", "A = u^3 + x"), "unchecked"),
  )

  expect verdicts("y = (2x+1)^2", [substituted([("u", "2x+1")], "y = u^2"), line])
    == "correct, {verdict}"
}

test "a formula that can't be read doesn't hide a mistake" {
  expect verdicts("y = x^2", [rearranged("= x^3/x"), differentiated("x", "y' = 3x")])
    == "unchecked, mistake"
  expect verdicts("s = t^2", [differentiated("t", "v = 2t^2/t"), rearranged("= 3t")])
    == "unchecked, mistake"

  // The right side of line 1 isn't that of line 2.
  expect verdicts("v = at", [rearranged("a = v/t"), differentiated("t", "j = -a")])
    == "unchecked, unchecked"
}

test "equate sets an expression, or a formula's right side, equal to another" {
  above = each("x^2 - 1", "y = x^2 - 1", "f(x) = x^2 - 1")
  (to, below, verdict) = each(
    ("3", each("x^2 - 1 = 3", "x = ±2"), "correct"),
    ("2k", "x^2 = 2k + 1", "correct"),
    ("3", each("x = 2", "x^2 = 2"), "mistake"),
    ("1/0", "x = 1", "mistake"),
    ("2k", "x = 1", "unchecked"),
    ("i", "x^2 = i", "unchecked"),
    (each("sqrt(9)", "3 = 3", "±3"), "x = ±2", "unchecked"),
  )

  expect verdicts(above, [equated(to, below)]) == verdict
}

test "a turning point is found by way of a label" {
  expect verdicts("y = x(x-3)^2", [
    rearranged("= x^3 - 6x^2 + 9x"),
    differentiated("x", "dy/dx = 3x^2 - 12x + 9"),
    equated("0", "x^2 - 4x + 3 = 0"),
    rearranged("x = 1 or x = 3"),
  ]) == "correct, correct, correct, correct"
}

test "reject is unchecked if its line divides the one above, and otherwise a mistake" {
  (above, below, verdict) = each(
    ("t^2 - 4t + 3 = 0", each("t = 1", "2t = 6", "t = 1 or t = 3"), "unchecked"),
    (
      "t^2 - 4t + 3 = 0",
      each("t = 2", "t = 1 or t = 2", "(t - 1)^2 = 0", "t = t", "x = 1"),
      "mistake",
    ),
    ("t = 1", "t = 1 or t = 3", "mistake"),
    ("v^2 = u^2", "v = u", "unchecked"),
    ("z = ±i", "z = i", "unchecked"),
    ("z^2 + 1 = 0", "z = i", "mistake"),
    ("x^1000 = 1", "x = 3", "unchecked"),
  )

  expect verdicts(above, [rejected(below)]) == verdict
  expect checked(above, [rejected(below)]).findings[1].expected is none
}

expect verdicts("x^2 = 4", [rejected("x = sqrt(4)"), rearranged("x = 2")]) == "unchecked, unchecked"

test "equate and reject are unchecked on the wrong kind of line" {
  (above, line) = each(
    (each("2y = x", "y = ±x", "x = 2x"), equated("0", "x = 0")),
    ("x - 1", equated("0", each("x - 1", "f(x) = 0", "= 0"))),
    (each("x^2 - 1", "f(x) = x^2 - 1"), rejected(each("x = 5", "x - 1"))),
    ("x^2 = 1", rejected("x + 5")),
  )

  expect verdicts(above, [line]) == "unchecked"
  expect reason_for(above, line).contains("it should go from")
}

test "equate uses what a name stands for as a rearrangement does" {
  (below, verdict) =
    each(("ux = 4", "correct"), ("u(u - 1) = 4", "unchecked"), ("x(x + 1) = 2u - ux", "mistake"))
  expect verdicts("x(x + 1)", [substituted([("u", "x + 1")], "ux"), equated("4", below)])
    == "correct, {verdict}"
}

// The right side of line 1 isn't that of line 2.
expect verdicts("v = at", [rearranged("a = v/t"), equated("2", "v = 2at")])
  == "unchecked, unchecked"

test "a right step on a wrong equation is inherited, until the equation is right again" {
  wrong = rearranged("(x-2)(x+3) = 0")
  expect verdicts("x^2 = 5x - 6", [wrong, rearranged("x = 2 or x = -3")]) == "mistake, inherited 2"
  expect verdicts("x^2 = 5x - 6", [
    wrong,
    rearranged("x = 2 or x = 3"),
    rearranged("x = 5/2 ± 1/2"),
  ]) == "mistake, mistake, correct"
  expect verdicts("x^3 = 8", [
    rearranged("x^3 = 27"),
    rearranged("x = 3"),
    rearranged("x = 2"),
    rearranged("2x = 4"),
  ]) == "mistake, inherited 2, mistake, correct"
}

test "a mistake is followed from a formula, through a label, into an equation" {
  expect verdicts("y = x(x-3)^2", [
    rearranged("= x^3 - 6x^2 + 9x + 1"),
    differentiated("x", "dy/dx = 3x^2 - 12x + 9"),
    equated("0", "x^2 - 4x + 3 = 0"),
    rearranged("x = 1 or x = 3"),
  ]) == "mistake, correct, correct, correct"
  expect verdicts("y = x(x-3)^2", [
    rearranged("= x^3 - 6x^2 + 9x"),
    differentiated("x", "dy/dx = 3x^2 + 12x + 9"),
    equated("0", "x^2 + 4x + 3 = 0"),
    rearranged("x = -1 or x = -3"),
  ]) == "correct, mistake, inherited 3, inherited 3"
}

test "a mistake in an equation can vanish" {
  (first, wrong, last) = each(
    ("2y = 2x + 4a", rearranged("y = x + a"), substituted([("a", "0")], "y = x")),
    ("2y = 4x + 2", rearranged("y = 2x + 3"), differentiated("x", "m = 2")),
    ("y = 2x", rearranged("x = y/2 + 1"), differentiated("y", "dx/dy = 1/2")),
    (
      "a = 6t - 2",
      integrated("t", "v = 3t^2 + 2t + C"),
      substituted([("v", "5"), ("t", "0")], "C = 5"),
    ),
    ("x^2", differentiated("x", "4x"), equated("0", "x = 0")),
    ("y = x^3 - 8", rearranged("y = x - 2"), equated("0", "x = 2")),
    ("x + a", equated("1", "x - a = 1"), substituted([("a", "0")], "x = 1")),
  )

  expect verdicts(first, [wrong, last]) == "mistake, correct"
}

test "a mistake in an equation can last through a substitution, calculus or equate" {
  (first, wrong, last) = each(
    ("2y = 2x + 4a", rearranged("y = x + a"), substituted([("a", "1")], "y = x + 1")),
    ("2y = 4x + 2", rearranged("y = 4x + 1"), differentiated("x", "m = 4")),
    (
      "a = 6t - 2",
      integrated("t", "v = 3t^2 + 2t + C"),
      substituted([("v", "5"), ("t", "1")], "C = 0"),
    ),
    ("x^2", differentiated("x", "4x"), equated("4", "x = 1")),
    ("y = x^3 - 8", rearranged("y = x - 2"), equated("1", "x = 3")),
  )

  expect verdicts(first, [wrong, last]) == "mistake, inherited 2"
}

test "each of two mistakes in equations is followed by itself" {
  (last, verdict) = each(
    (substituted([("a", "0")], "y = 2x"), "inherited 3"),
    (substituted([("x", "0")], "y = 2a"), "inherited 2"),
    (substituted([("x", "1")], "y = 2 + 2a"), "inherited 2 3"),
    (substituted([("a", "-x")], "y = 0"), "correct"),
    (differentiated("x", "2"), "inherited 3"),
    (equated("0", "x + a = 0"), "correct"),
  )

  expect verdicts("y = x + a", [rearranged("= x + 2a"), rearranged("= 2x + 2a"), last])
    == "mistake, mistake 2, {verdict}"
}

test "an equation inherits wherever it can't be told whether the mistake has gone" {
  (first, wrong, next, last, verdict) = each(
    ("t^2 = 4t - 3", "(t-1)(t+3) = 0", rejected("t = 1"), "t - 1 = 0", "unchecked 2"),
    ("x^2 = 4", "x^2 = 9", substituted([("u", "x^2")], "u = 9"), "u - 9 = 0", "inherited 2"),
    ("x^2 = 4", "x^2 = 9", rearranged("x^2 - 9"), "(x-3)(x+3)", "unchecked 2"),
    ("x^2", "x", rearranged("x = 0"), "2x = 0", "unchecked 2"),
    ("2x + y = 7", "2x - y = 7", rearranged("3x = 9"), "x = 3", "unchecked 2"),
    ("y^2 = x", "y = x", differentiated("x", "m = 1"), "m - 1 = 0", "inherited 2"),
  )

  expect verdicts(first, [rearranged(wrong), next, rearranged(last)])
    == "mistake, {verdict}, inherited 2"
}

test "+- isn't taken for a minus on a line with an equals sign" {
  above = each("x^2 = 9", "x^2 + 6x + 9 = 0")
  below = rearranged("x = {each("+-", "-+", "+−", "−+")}3")
  expect verdicts(above, [below]) == "unchecked"
  expect reason_for(above, below).contains("±") and reason_for(above, below).contains("space")
}

expect verdicts("x + 3 = 0", [rearranged("x = 0 + -3")]) == "correct"
expect verdicts("x+-3", [rearranged("x - 3")]) == "correct"

test "a line with +- doesn't hide a root that's lost" {
  (below, verdict) = each(("x = 2 or x = 3", "unchecked"), ("x = 2", "mistake"))
  expect verdicts("x^2 - 5x + 6 = 0", [rearranged("x = (5 +- 1)/2"), rearranged(below)])
    == "unchecked, {verdict}"
}

test "a first line with +- passes its reason on to the second" {
  expect reason_for("x = +-3", rearranged("x^2 = 9")).contains("write ±")
}

test "+- is still a minus in a step's own expressions" {
  expect verdicts("y = x", [substituted([("x", "+-3")], "y = -3")]) == "correct"
  expect verdicts("y = x", [equated("+-3", "x = -3")]) == "correct"
}

test "only the difference between the sides is checked, and only f and g are functions" {
  (above, line) = each(
    ("x^2 = 4", each(substituted([("x", "3")], "10 = 5"), substituted([("x", "2")], "7 = 7"))),
    ("s = 5t^2", substituted([("t", "2")], "s(2) = 40")),
  )

  expect verdicts(above, [line]) == "correct"
}
