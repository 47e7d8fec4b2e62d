// Which lines inherit a mistake.
import ../checker { Verdict }
import ../drafting {
  differentiated, equated, integrated, integrated_between, rearranged, rejected, substituted,
}
import ../marking { checked, verdicts }
import ../solution { Line }

test "one wrong sign is blamed once, and the lines after it inherit it" {
  lines: List<Line> = [
    rearranged("x^2 + 6x + 9"),
    differentiated("x", "2x + 6"),
    substituted([("x", "1")], "8"),
  ]

  expect verdicts("(x - 3)^2", lines) == "mistake, inherited 2, inherited 2"
  expect checked("(x - 3)^2", lines).first_mistake() == 2
  expect checked("(x - 3)^2", lines).findings[1].expected == "x^2 - 6*x + 9"
  expect verdicts("(x + 3)^2", lines) == "correct, correct, correct"
  expect checked("(x + 3)^2", lines).first_mistake() is none
}

test "a fresh mistake is told from an inherited one, and each is followed by itself" {
  lines: List<Line> = [rearranged("x^2 + 1"), rearranged("2x^2 + 1"), differentiated("x", "4x")]
  expect verdicts("x^2", lines) == "mistake, mistake 2, inherited 3"
}

test "two wrongs that cancel are both mistakes, and nothing inherits them" {
  lines: List<Line> = [rearranged("-x"), rearranged("x"), differentiated("x", "1")]
  expect verdicts("x", lines) == "mistake, mistake, correct"
}

test "a mistake in an expression can vanish" {
  expect verdicts("x + 1", [rearranged("1 - x"), substituted([("x", "0")], "1")])
    == "mistake, correct"
  expect verdicts("x", [rearranged("-x"), integrated_between("x", "-1", "1", "0")])
    == "mistake, correct"
}

test "a mistake is followed through integrals, names and unchecked lines" {
  wrong = rearranged("2x + 1")
  expect verdicts("2(x + 1)", [wrong, integrated("x", "x^2 + x + C")]) == "mistake, inherited 2"
  expect verdicts("2(x + 1)", [wrong, substituted([("u", "2x")], "u + 1")])
    == "mistake, inherited 2"
  expect verdicts("2(x + 1)", [wrong, rearranged("x(2 + 1/x)"), wrong, wrong])
    == "mistake, unchecked 2, unchecked 2, inherited 2"
}

test "a name in a mistake isn't taken for a constant, even if the line has lost it" {
  lines: List<Line> = [
    substituted([("u", "x + 1")], "u"),
    rearranged("1"),
    differentiated("x", "0"),
  ]
  expect verdicts("x + 1", lines) == "correct, mistake, inherited 3"
}

expect verdicts("x/0", [rearranged("x"), rearranged("x")]) == "unchecked 1, inherited 1"

test "a right step on a wrong equation is inherited, until the equation is right again" {
  wrong = rearranged("(x-2)(x+3) = 0")
  expect verdicts("x^2 = 5x - 6", [wrong, rearranged("x = 2 or x = -3")]) == "mistake, inherited 2"
  expect verdicts("x^2 = 5x - 6", [
    wrong,
    rearranged("x = 2 or x = 3"),
    rearranged("x = 5/2 ± 1/2"),
  ]) == "mistake, mistake, correct"
  expect verdicts("x^3 = 8", [
    rearranged("x^3 = 27"),
    rearranged("x = 3"),
    rearranged("x = 2"),
    rearranged("2x = 4"),
  ]) == "mistake, inherited 2, mistake, correct"
}

test "a mistake is followed from a formula, through a label, into an equation" {
  expect verdicts("y = x(x-3)^2", [
    rearranged("= x^3 - 6x^2 + 9x + 1"),
    differentiated("x", "dy/dx = 3x^2 - 12x + 9"),
    equated("0", "x^2 - 4x + 3 = 0"),
    rearranged("x = 1 or x = 3"),
  ]) == "mistake, correct, correct, correct"
  expect verdicts("y = x(x-3)^2", [
    rearranged("= x^3 - 6x^2 + 9x"),
    differentiated("x", "dy/dx = 3x^2 + 12x + 9"),
    equated("0", "x^2 + 4x + 3 = 0"),
    rearranged("x = -1 or x = -3"),
  ]) == "correct, mistake, inherited 3, inherited 3"
}

test "a mistake in an equation can vanish" {
  (first, wrong, last) = each(
    ("2y = 2x + 4a", rearranged("y = x + a"), substituted([("a", "0")], "y = x")),
    ("2y = 4x + 2", rearranged("y = 2x + 3"), differentiated("x", "m = 2")),
    ("y = 2x", rearranged("x = y/2 + 1"), differentiated("y", "dx/dy = 1/2")),
    (
      "a = 6t - 2",
      integrated("t", "v = 3t^2 + 2t + C"),
      substituted([("v", "5"), ("t", "0")], "C = 5"),
    ),
    ("x^2", differentiated("x", "4x"), equated("0", "x = 0")),
    ("y = x^3 - 8", rearranged("y = x - 2"), equated("0", "x = 2")),
    ("x + a", equated("1", "x - a = 1"), substituted([("a", "0")], "x = 1")),
  )

  expect verdicts(first, [wrong, last]) == "mistake, correct"
}

test "a mistake in an equation can last through a substitution, calculus or equate" {
  (first, wrong, last) = each(
    ("2y = 2x + 4a", rearranged("y = x + a"), substituted([("a", "1")], "y = x + 1")),
    ("2y = 4x + 2", rearranged("y = 4x + 1"), differentiated("x", "m = 4")),
    (
      "a = 6t - 2",
      integrated("t", "v = 3t^2 + 2t + C"),
      substituted([("v", "5"), ("t", "1")], "C = 0"),
    ),
    ("x^2", differentiated("x", "4x"), equated("4", "x = 1")),
    ("y = x^3 - 8", rearranged("y = x - 2"), equated("1", "x = 3")),
  )

  expect verdicts(first, [wrong, last]) == "mistake, inherited 2"
}

test "each of two mistakes in equations is followed by itself" {
  (last, verdict) = each(
    (substituted([("a", "0")], "y = 2x"), "inherited 3"),
    (substituted([("x", "0")], "y = 2a"), "inherited 2"),
    (substituted([("x", "1")], "y = 2 + 2a"), "inherited 2 3"),
    (substituted([("a", "-x")], "y = 0"), "correct"),
    (differentiated("x", "2"), "inherited 3"),
    (equated("0", "x + a = 0"), "correct"),
  )

  expect verdicts("y = x + a", [rearranged("= x + 2a"), rearranged("= 2x + 2a"), last])
    == "mistake, mistake 2, {verdict}"
}

test "an equation inherits wherever it can't be told whether the mistake has gone" {
  (first, wrong, next, last, verdict) = each(
    ("t^2 = 4t - 3", "(t-1)(t+3) = 0", rejected("t = 1"), "t - 1 = 0", "unchecked 2"),
    ("x^2 = 4", "x^2 = 9", substituted([("u", "x^2")], "u = 9"), "u - 9 = 0", "inherited 2"),
    ("x^2 = 4", "x^2 = 9", rearranged("x^2 - 9"), "(x-3)(x+3)", "unchecked 2"),
    ("x^2", "x", rearranged("x = 0"), "2x = 0", "unchecked 2"),
    ("2x + y = 7", "2x - y = 7", rearranged("3x = 9"), "x = 3", "unchecked 2"),
    ("y^2 = x", "y = x", differentiated("x", "m = 1"), "m - 1 = 0", "inherited 2"),
  )

  expect verdicts(first, [rearranged(wrong), next, rearranged(last)])
    == "mistake, {verdict}, inherited 2"
}

// This model keeps a polynomial in x as its list of coefficients. It works the solution as the
// tutor wrote it, and beside it as it should have been.
type Coefficient = Int where -2 <= it <= 2
type Move = tidy | differentiate | negate_x | evaluate(Coefficient)
data Turn { move: Move, slip: (Coefficient, Coefficient)? }

fn moved(line: [Int; 4], move: Move) -> [Int; 4] {
  [a, b, c, d] = line
  match move {
    :tidy => line
    :differentiate => [b, 2 * c, 3 * d, 0]
    :negate_x => [a, -b, c, -d]
    :evaluate(x) => [a + b * x + c * x * x + d * x * x * x, 0, 0, 0]
  }
}

fn typed(line: [Int; 4]) -> Text { "{line[0]} + x({line[1]} + x({line[2]} + {line[3]}x))" }

test "verdicts agree with working the solution twice" (start: [Coefficient; 4], turns: List<Turn>) {
  first = [Int(start[0]), Int(start[1]), Int(start[2]), Int(start[3])]
  var written = copy first, right = first, lines = List<Line>(), wanted = List<Verdict>()
  for turn in [Turn { move: :tidy, slip: none }] + copy turns.first_items(90) {
    (written, right) = (moved(written, turn.move), moved(right, turn.move))
    sound = written
    if turn.slip is some((constant, slope)) {
      written[0] += constant

      // An x that appears from nowhere in a substitution would be read as a name.
      if turn.move is :tidy | :differentiate { written[1] += slope }
    }

    wanted.push(
      if written != sound { :mistake } else if written != right { :inherited } else { :correct }
    )
    lines.push(match turn.move {
      :tidy => rearranged(typed(written))
      :differentiate => differentiated("x", typed(written))
      :negate_x => substituted([("x", "-x")], typed(written))
      :evaluate(x) => substituted([("x", "{x}")], typed(written))
    })
  }

  findings = checked(typed(first), lines).findings
  expect findings[1..].map(finding => finding.verdict) == wanted
  for at, finding in findings {
    expect finding.inherits.all(line => line <= at and findings[line - 1].verdict is :mistake)
  }
}
