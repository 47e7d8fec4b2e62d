// Lines that can't be read, or could mean two things, and the steps around them.
import ../drafting {
  differentiated, equated, integrated, integrated_between, rearranged, substituted,
}
import ../marking { checked, judged, reason_for, verdicts }
import ../solution { Line }

test "an equation that can't be read doesn't hide a mistake" {
  (below, verdict) = each(("x = ±2", "unchecked"), ("x = 2", "mistake"))
  expect verdicts("x^2 = 4", [rearranged("x = sqrt(4)"), rearranged(below)])
    == "unchecked, {verdict}"
}

test "nothing is carried through an unreadable line of the wrong kind" {
  expect verdicts("x^2 = 4", [rearranged("x < 3"), rearranged("x = 2")]) == "unchecked, unchecked"
  expect verdicts("x^2", [rearranged("y = sin(x)"), rearranged("x")]) == "unchecked, unchecked"
}

test "a formula that can't be read doesn't hide a mistake" {
  expect verdicts("y = x^2", [rearranged("= x^3/x"), differentiated("x", "y' = 3x")])
    == "unchecked, mistake"
  expect verdicts("s = t^2", [differentiated("t", "v = 2t^2/t"), rearranged("= 3t")])
    == "unchecked, mistake"

  // The right side of line 1 isn't that of line 2.
  expect verdicts("v = at", [rearranged("a = v/t"), differentiated("t", "j = -a")])
    == "unchecked, unchecked"
}

test "+- isn't taken for a minus on a line with an equals sign" {
  above = each("x^2 = 9", "x^2 + 6x + 9 = 0")
  below = rearranged("x = {each("+-", "-+", "+−", "−+")}3")
  expect verdicts(above, [below]) == "unchecked"
  expect reason_for(above, below).contains("±") and reason_for(above, below).contains("space")
}

expect verdicts("x + 3 = 0", [rearranged("x = 0 + -3")]) == "correct"
expect verdicts("x+-3", [rearranged("x - 3")]) == "correct"

test "a line with +- doesn't hide a root that's lost" {
  (below, verdict) = each(("x = 2 or x = 3", "unchecked"), ("x = 2", "mistake"))
  expect verdicts("x^2 - 5x + 6 = 0", [rearranged("x = (5 +- 1)/2"), rearranged(below)])
    == "unchecked, {verdict}"
}

test "a first line with +- passes its reason on to the second" {
  expect reason_for("x = +-3", rearranged("x^2 = 9")).contains("write ±")
}

test "+- is still a minus in a step's own expressions" {
  expect verdicts("y = x", [substituted([("x", "+-3")], "y = -3")]) == "correct"
  expect verdicts("y = x", [equated("+-3", "x = -3")]) == "correct"
}

test "a mistake below a line that can't be read is traced to the last line that can" {
  lines: List<Line> = [rearranged("x^2 + 2x + 1)"), rearranged("x^2 + 3x + 1")]
  expect verdicts("(x+1)^2", lines) == "unchecked, mistake"
  last = checked("(x+1)^2", lines).findings[2]
  expect last.reason
    == "it doesn't follow from line 1, so this step or an unchecked one between them is wrong"
  expect last.expected == "x^2 + 2*x + 1"
}

test "a function or a differential isn't read as a product" {
  expect verdicts("f(x+y)", [rearranged("f(x)+f(y)")]) == "unchecked"
  expect verdicts("f(x+h) - f(x)", [rearranged("(x+h)^2 - x^2"), rearranged("h(2x+h)")])
    == "unchecked, correct"
  expect verdicts("x^2 dx", [integrated("x", "x^3/3")]) == "unchecked"
}

test "f, g and d are letters wherever they can't be a function or a differential" {
  (above, line) = each(
    ("f*(x+y)", rearranged("fx+fy")),
    ("mg(h+1)", rearranged("mgh + mg")),
    ("(a+b)(c+d)", rearranged("ac+ad+bc+bd")),
    ("d*x + πd^2/4", differentiated("x", "d")),
    ("h(x) + xf(x)", rearranged("hx + fx^2")),
  )

  expect verdicts(above, [line]) == "correct"
}

test "the reason says how to write the product, wherever it's needed" {
  (text, product) = each(("f(x+y)", "f*("), ("2g(y)", "g*("), ("x^2 dx", "d*x"), ("dθ_1", "d*θ_1"))
  for (first, rest) in [
    (text, [rearranged("x"), rearranged("x")]),
    ("x", [rearranged(text), rearranged("x")]),
    ("x", [substituted([("x", text)], "1"), integrated_between("x", "0", text, "1")]),
  ] {
    findings = checked(first, copy rest[..]).findings
    expect findings[1].reason?.contains(product) == true
    if first == "x" { expect findings[2].reason?.contains(product) == true }
  }
}

// A draft whose findings change has to be saved again before it can be released.
expect checked("sin(x)", [rearranged("x")]).findings[1].reason == "the line above can't be read"

test "steps to and from a line that can't be read are unknown" {
  expect judged("sin(x)", [differentiated("x", "cos(x)"), substituted([("x", "0")], "1")])
    == "unknown, unknown"
  expect judged("x + 1", [
    rearranged("(x^2 - 1)/(x - 1)"),
    rearranged("1 + x"),
    rearranged("x + 1"),
  ]) == "unknown, unknown, follows"
  expect judged("2x", [integrated("x", "x^2 + ln(2)"), substituted([("x", "0")], "5")])
    == "unknown, unknown"
}

test "a line that can't be read doesn't hide a mistake" {
  expect judged("x + 1", [rearranged("(x^2 - 1)/(x - 1)"), differentiated("x", "2")])
    == "unknown, not 1"
}
