// A substitution that goes back to an earlier equation is left to the lecturer.
import ../checker { Verdict }
import ../drafting { differentiated, equated, rearranged, substituted }
import ../marking { checked, reason_for, verdicts }
import ../paper { Ratio }
import ../solution { Line }
import ./drawing { Layout, Tidying }

// Finds how high a ball rises, with these as the last three lines.
fn highest_point(time: Str, value: Str, height: Str) -> Text {
  verdicts("s = 20t - 5t^2", [
    differentiated("t", "v = 20 - 10t"),
    equated("0", "10t = 20"),
    rearranged(time),
    substituted([("t", value)], "s = 20({value}) - 5({value})^2"),
    rearranged(height),
  ])
}

test "a value that's put back is unchecked, and the lines below are checked from it" {
  expect highest_point("t = 2", "2", "s = 20") == "correct, correct, correct, unchecked, correct"
  expect highest_point("t = 2", "2", "s = 30") == "correct, correct, correct, unchecked, mistake"
  expect reason_for("t = 2", substituted([("t", "2")], "s = 20")).contains("the earlier equation")
}

test "a wrong value that's put back is inherited, and one that wasn't found is a mistake" {
  expect highest_point("t = 3", "3", "s = 15")
    == "correct, correct, mistake, unchecked 4, inherited 4"
  expect highest_point("t = 2", "3", "s = 15") == "correct, correct, correct, mistake, inherited 5"
}

test "simultaneous equations go back twice" {
  expect verdicts("2x + y = 7", [
    rearranged("y = 7 - 2x"),
    substituted([("y", "7 - 2x")], "3x + 2(7 - 2x) = 12"),
    rearranged("x = 2"),
    substituted([("x", "2")], "y = 7 - 2(2)"),
    rearranged("y = 3"),
  ]) == "correct, unchecked, correct, unchecked, correct"
}

test "each root goes back in turn, even from a line that can't be read" {
  (roots, verdict) = each(("x = 1 or x = 3", "correct"), ("x = 1, x = 3", "unchecked"))
  expect verdicts("y = x^3 - 6x^2 + 9x", [
    differentiated("x", "dy/dx = 3x^2 - 12x + 9"),
    equated("0", roots),
    substituted([("x", "1")], "y = 4"),
    substituted([("x", "3")], "y = 0"),
  ]) == "correct, {verdict}, unchecked, unchecked"
}

test "a second value goes back, whatever its line says" {
  expect verdicts("f(x) = x^2 + 1", [
    substituted([("x", "1")], "f(1) = 2"),
    substituted([("x", "2")], each("f(2) = 5", "f(2) = 2")),
  ]) == "correct, unchecked"
}

test "a second value only goes back if its line and the one above both have an equals sign" {
  (first, second) = each(("2", "5"), ("2", "f(2) = 5"), ("f(1) = 2", "5"))
  expect verdicts("x^2 + 1", [substituted([("x", "1")], first), substituted([("x", "2")], second)])
    == "correct, mistake"
}

test "a substitution that doesn't go back is judged against the line above" {
  (below, verdict) =
    each((each("x = 5", "3(2) + 1 = 8", "y = 1/0"), "mistake"), ("3(2) + 1 = 7", "correct"))

  expect verdicts("x = 2", [substituted([("x", "2")], below)]) == verdict
  expect verdicts("y = 3x + 1", [
    differentiated("x", "dy/dx = 3"),
    substituted([("x", "2")], "dy/dx = 6"),
  ]) == "correct, mistake"
}

test "a step that comes close to going back is judged as usual" {
  (first, middle, last, verdict) = each(
    ("x = 2", rearranged("2x = 4"), substituted([("x", "2")], "x^2 = 5"), "mistake"),
    ("f(x) = x - 2", rearranged("= -2 + x"), substituted([("x", "2")], "f(2) = k"), "mistake"),
    ("y = 3", substituted([("a", "1")], "y = 3"), substituted([("x", "1")], "y = 4"), "mistake"),
    (
      "y = ax",
      substituted([("a", "1")], "y = x"),
      substituted([("a", "2"), ("x", "3")], "y = 3"),
      "correct",
    ),
  )

  expect verdicts(first, [middle, last]) == "correct, {verdict}"
}

test "a substitution that's meant for an earlier line, but doesn't go back, is judged as usual" {
  expect verdicts("f(x) = x^2", [
    differentiated("x", "f'(x) = 2x"),
    substituted([("x", "3")], "f(3) = 9"),
  ]) == "correct, mistake"
  expect verdicts("3x = 1", [substituted([("x", "0.33")], "y = 0.66")]) == "mistake"
}

test "one letter that had a value is enough to go back, however it got it" {
  (first, earlier) = each(
    ("y = x^2", substituted([("x", "1"), ("b", "1")], "y = 1")),
    ("y = x^2", substituted([("x", "t")], "y = t^2")),
    ("y = x^2", substituted([("x", "sqrt(2)")], "y = 2")),
  )

  last = checked(first, [earlier, substituted([("a", "1"), ("x", "3")], "y = 9")]).findings[2]
  expect last.verdict is :unchecked and last.reason?.contains("the earlier equation") == true
}

test "a mistake is inherited past a step that goes back, even where the value would remove it" {
  expect verdicts("x^2 = x", [
    rearranged("x^2 = 2x"),
    substituted([("x", "0")], "y = 1"),
    rearranged("2y = 2"),
    differentiated("t", "0"),
  ]) == "mistake, unchecked 2, inherited 2, unchecked 2"
}

test "a step that goes back is a mistake only if it divides by zero" {
  (value, below, verdict) = each(
    ("1/0", "f(2) = 5", "mistake"),
    (each("2", "sqrt(2)"), "f(2) = 1/0", "mistake"),
    ("sqrt(2)", "f(sqrt(2)) = 3", "unchecked"),
    ("2", "f(2) = sqrt(25)", "unchecked"),
  )

  last = checked("f(x) = x^2 + 1", [
    substituted([("x", "1")], "f(1) = 2"),
    substituted([("x", value)], below),
  ]).findings[2]

  expect last.verdict.name == verdict
  expect last.reason?.contains("the earlier equation") == (verdict == "unchecked")
}

test "a line that can't be read goes back by the letters that are typed on it" {
  (unread, verdict) = each(
    (each("h = sqrt(3^2 + 4^2)", "2h = 10sin(pi/2)"), "unchecked"),
    (each("h = sqrt(t^2 + 4^2)", "sqrt(9) = 3", "= sqrt(9)"), "mistake"),
  )

  expect verdicts("t = 3", [substituted([("t", "3")], unread), rearranged("h = 5")])
    == "unchecked, {verdict}"
}

// In this model, a tutor finds some roots, and puts each into a formula that's further up or
// in the problem. Any answer may be the right one or a wrong one, so only a lecturer can judge it.
table Naming | left: Str {
  letter     | "y"
  multiple   | "2θ"
  label      | "f(k)"
}

data Answer {
  root: Ratio,
  naming: Naming,
  value: Ratio,
  has_surd: Bool,
  tidying: Tidying?,  // whether a rearrangement comes next
}

test "whatever a root is put back into, that's unchecked, and the work below it is judged fairly" (
  first: Answer,
  others: List<Answer>,
  layout: Layout,
  has_wrong_root: Bool,
) {
  answers = [first] + copy others.first_items(4)
  factors = answers.map(answer => "(t - ({answer.root.value()}))")
  roots = match layout {
    :product => "{factors.join("")} = 0"
    :alternatives => factors.map(factor => "{factor} = 0").join(" or ")
    :both_sides => "t + {factors.join("")} = t"
  }

  var lines: List<Line> = [rearranged(roots)], mistakes = List<Int>()
  var wanted: List<(Verdict, List<Int>)> = [(if has_wrong_root { :mistake } else { :correct }, [])]
  if has_wrong_root { mistakes.push(2) }
  for answer in answers {
    side = "{answer.naming.left} = {answer.value.value()}"
    values: List<(Text, Text)> = [("t", "{answer.root.value()}")]
    lines.push(substituted(values, if answer.has_surd { "{side}*sqrt(1)" } else { side }))
    wanted.push((:unchecked, mistakes))

    tidying = answer.tidying else continue
    lines.push(rearranged(if tidying is :well { "{side} + 0" } else { "{side} + 1" }))
    verdict: Verdict = match tidying {
      _ if answer.has_surd => :unchecked
      :badly => :mistake
      :well => if mistakes.is_empty() { :correct } else { :inherited }
    }

    wanted.push((verdict, mistakes))
    if verdict is :mistake { mistakes.push(lines.size + 1) }
  }

  start = if has_wrong_root { "t = 7" } else { "0 = {factors.join("")}" }
  findings = checked(start, lines).findings[1..]
  expect findings.map(finding => (finding.verdict, finding.inherits)) == wanted
}
