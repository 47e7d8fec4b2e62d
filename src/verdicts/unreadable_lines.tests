// Lines that can't be read, or could mean two things, and the steps around them.
import ../drafting { differentiated, equated, rearranged, substituted }
import ../marking { reason_for, verdicts }

test "an equation that can't be read doesn't hide a mistake" {
  (below, verdict) = each(("x = ±2", "unchecked"), ("x = 2", "mistake"))
  expect verdicts("x^2 = 4", [rearranged("x = sqrt(4)"), rearranged(below)])
    == "unchecked, {verdict}"
}

test "nothing is carried through an unreadable line of the wrong kind" {
  expect verdicts("x^2 = 4", [rearranged("x < 3"), rearranged("x = 2")]) == "unchecked, unchecked"
  expect verdicts("x^2", [rearranged("y = sin(x)"), rearranged("x")]) == "unchecked, unchecked"
}

test "a formula that can't be read doesn't hide a mistake" {
  expect verdicts("y = x^2", [rearranged("= x^3/x"), differentiated("x", "y' = 3x")])
    == "unchecked, mistake"
  expect verdicts("s = t^2", [differentiated("t", "v = 2t^2/t"), rearranged("= 3t")])
    == "unchecked, mistake"

  // The right side of line 1 isn't that of line 2.
  expect verdicts("v = at", [rearranged("a = v/t"), differentiated("t", "j = -a")])
    == "unchecked, unchecked"
}

test "+- isn't taken for a minus on a line with an equals sign" {
  above = each("x^2 = 9", "x^2 + 6x + 9 = 0")
  below = rearranged("x = {each("+-", "-+", "+−", "−+")}3")
  expect verdicts(above, [below]) == "unchecked"
  expect reason_for(above, below).contains("±") and reason_for(above, below).contains("space")
}

expect verdicts("x + 3 = 0", [rearranged("x = 0 + -3")]) == "correct"
expect verdicts("x+-3", [rearranged("x - 3")]) == "correct"

test "a line with +- doesn't hide a root that's lost" {
  (below, verdict) = each(("x = 2 or x = 3", "unchecked"), ("x = 2", "mistake"))
  expect verdicts("x^2 - 5x + 6 = 0", [rearranged("x = (5 +- 1)/2"), rearranged(below)])
    == "unchecked, {verdict}"
}

test "a first line with +- passes its reason on to the second" {
  expect reason_for("x = +-3", rearranged("x^2 = 9")).contains("write ±")
}

test "+- is still a minus in a step's own expressions" {
  expect verdicts("y = x", [substituted([("x", "+-3")], "y = -3")]) == "correct"
  expect verdicts("y = x", [equated("+-3", "x = -3")]) == "correct"
}
