// Substitutions, and the names that they bring in.
import ../drafting {
  differentiated, equated, integrated, integrated_between, rearranged, substituted,
}
import ../marking { reason_for, verdicts }

test "a substitution acts on both sides, and may bring in a name and put it back" {
  expect verdicts("s = 20t - 5t^2", [substituted([("s", "15")], "t^2 - 4t + 3 = 0")]) == "correct"
  expect verdicts("s = 20t - 5t^2", [substituted([("s", "15")], "t = 1")]) == "mistake"
  expect verdicts("f(x) = x^2", [substituted([("x", "3")], "f(3) = 9")]) == "correct"
  expect verdicts("y = x^2", [substituted([("x", "3")], "9")]) == "unchecked"
  expect verdicts("x^4 - 5x^2 + 4 = 0", [
    substituted([("u", "x^2")], "u^2 - 5u + 4 = 0"),
    rearranged("u = 1 or u = 4"),
    substituted([("u", "x^2")], "x^2 = 1 or x^2 = 4"),
    rearranged("x = ±1 or x = ±2"),
  ]) == "correct, correct, correct, correct"
  expect reason_for("x^4 - 5x^2 + 4 = 0", substituted([("u", "x^2")], "u = 1")).contains("lost")
}

test "the rules on names hold for equations" {
  named = substituted([("u", "x + 1")], "u(x + 1) = 4x")
  (line, verdict) = each(
    (rearranged("u^2 = 4x"), "unchecked"),
    (rearranged("u^2 = 5x"), "mistake"),
    (substituted([("u", "x - 1")], "(x - 1)(x + 1) = 4x"), "unchecked"),
    (substituted([("x", "1")], "2u = 4"), "unchecked"),
  )

  expect verdicts("(x + 1)^2 = 4x", [named, line]) == "correct, {verdict}"
}

test "what a name stands for only excuses a step that it makes right" {
  (above, value, named, below, verdict) = each(
    ("x^4 = 3x^2 + 4", "x^2", "u^2 = 3u + 4", "u = 4", "unchecked"),
    ("x^4 = 3x^2 + 4", "x^2", "u^2 = 3u + 4", "u = -1", "mistake"),
    ("(x + y)^2 = 3(x + y)", "x + y", "u^2 = 3u", "u = 3", "mistake"),
    ("(1 + i)^4 = (1 + i)w", "1 + i", "u^4 = uw", "-4 = uw", "unchecked"),
    ("(1 + i)^4 = (1 + i)w", "1 + i", "u^4 = uw", "4 = uw", "mistake"),
    ("x + y + z + 1 = 2", "x + y + z + 1", "u = 2", "u^99 = 3", "mistake"),
  )

  expect verdicts(above, [substituted([("u", value)], named), rearranged(below)])
    == "correct, {verdict}"
}

test "the allowance for du is for expressions only" {
  (left, verdict) = each(("y", "mistake"), ("f(x)", "unchecked"))
  expect verdicts("{left} = 2x(x^2+1)^3", [substituted([("u", "x^2+1")], "= u^3")]) == verdict
  expect verdicts("2x(x^2+1)^3 = 0", [substituted([("u", "x^2+1")], "u^3 = 0")]) == "mistake"
}

test "the rules on names hold for calculus on a formula" {
  (line, verdict) = each(
    (differentiated("u", "dy/du = 2u"), "correct"),
    (differentiated("x", "dy/dx = 0"), "unchecked"),
    (integrated("u", "A = u^3/3"), "unchecked"),
    (integrated("u", "A = u^3"), "mistake"),
    (integrated("u", "A = u^3 + x"), "unchecked"),
  )

  expect verdicts("y = (2x+1)^2", [substituted([("u", "2x+1")], "y = u^2"), line])
    == "correct, {verdict}"
}

test "equate uses what a name stands for as a rearrangement does" {
  (below, verdict) =
    each(("ux = 4", "correct"), ("u(u - 1) = 4", "unchecked"), ("x(x + 1) = 2u - ux", "mistake"))
  expect verdicts("x(x + 1)", [substituted([("u", "x + 1")], "ux"), equated("4", below)])
    == "correct, {verdict}"
}

test "an integration by a name is unchecked if it's right as written, and otherwise a mistake" {
  named = substituted([("u", "2x+1")], "u^2")
  restored = substituted([("u", "2x+1")], "(2x+1)^3/3 + C")
  expect verdicts("(2x+1)^2", [named, integrated("u", "u^3/3 + C"), restored])
    == "correct, unchecked, correct"
  expect verdicts("(2x+1)^2", [named, integrated("u", "u^3/2")]) == "correct, mistake"
  expect verdicts("(2x+1)^2", [named, integrated_between("u", "1", "3", "26/3")])
    == "correct, unchecked"
  expect verdicts("(2x+1)^2", [named, integrated_between("u", "1", "3", "13/3")])
    == "correct, mistake"
}

test "a name needn't be written until the integration by it" {
  expect verdicts("3", [substituted([("u", "2x+1")], "3"), integrated("u", "3u")])
    == "correct, unchecked"
}

test "an integration by a letter that isn't a name is judged as it's written" {
  expect verdicts("v", [substituted([("v", "3t^2")], "3t^2"), integrated("t", "t^3 + C")])
    == "correct, correct"
  expect verdicts("x^2", [substituted([("x", "2t")], "4t^2"), integrated("t", "4t^3/3")])
    == "correct, correct"
  expect verdicts("3", [substituted([("x", each("1", "x + h"))], "3"), integrated("x", "3x")])
    == "correct, correct"
}

test "a substitution that takes in its value's derivative is unchecked, and isn't inherited" {
  expect verdicts("2x(x^2+1)^3", [
    substituted([("u", "x^2+1")], "u^3"),
    integrated("u", "u^4/4 + C"),
    substituted([("u", "x^2+1")], "(x^2+1)^4/4 + C"),
  ]) == "unchecked, unchecked, correct"
  expect verdicts("(2x+1)^2", [
    substituted([("u", "2x+1")], "u^2/2"),
    integrated_between("u", "1", "3", "13/3"),
  ]) == "unchecked, unchecked"
  expect verdicts(each("a(ax+b)^2", "x(ax+b)^2"), [substituted([("u", "ax+b")], "u^2")])
    == "unchecked"
  expect verdicts("2x", [substituted([("u", "x^2+1")], "1"), integrated("u", "u")])
    == "unchecked, unchecked"
}

test "a wrong substitution that no derivative makes right is a mistake" {
  (above, line) = each(
    ("(2x+1)^2", substituted([("u", "2x+1")], "2u^2")),
    ("ax(ax+b)^2", substituted([("u", "ax+b")], "u^2")),
    ("2x(x^2+1)^3y", substituted([("u", "x^2+1"), ("v", "y")], "u^3v")),
    ("0", substituted([("u", "2")], "u")),
    ("x^2", substituted([("x", "2t")], "x^2/2")),
    ("2x", substituted([("x", "2t")], "x")),
    ("3", substituted([("x", "3x")], "1")),
  )

  expect verdicts(above, [line]) == "mistake"
}

test "a wrong rearrangement below a name is a mistake, even if the name is too large to put back" {
  expect verdicts("(x+1)^2", [substituted([("u", "x+1")], "u^2"), rearranged("u^2 + 1")])
    == "correct, mistake"
  expect verdicts("x+y+z+1", [
    substituted([("u", "x+y+z+1")], "u"),
    rearranged(each("u^99", "iu^99")),
  ]) == "correct, mistake"
}
