// Calculus is left to the lecturer once its variable has been given a value.
import ../drafting { differentiated, integrated, integrated_between, rearranged, substituted }
import ../marking { checked, verdicts }
import ../paper { Letter, Ratio, Sum, Term, constant }
import ../solution { Line }
import ./drawing { Tidying, expect_left_to_lecturer }

// Finds the slope of a tangent, with these as the last three lines.
fn tangent(height: Str, slope: Str, answer: Str) -> Text {
  verdicts("y = x^2", [
    substituted([("x", "2")], height),
    differentiated("x", slope),
    substituted([("x", "2")], answer),
  ])
}

test "calculus after the value is put in is unchecked, and the lines below are checked from it" {
  expect tangent("y = 4", "dy/dx = 2x", "dy/dx = 4") == "correct, unchecked, correct"
  expect tangent("y = 4", "dy/dx = 2x", "dy/dx = 5") == "correct, unchecked, mistake"
  expect tangent("y = 5", "dy/dx = 2x", "dy/dx = 4") == "mistake, unchecked 2, inherited 2"
}

test "calculus after the value is unchecked whatever its line says, unless it divides by zero" {
  (first, value, line, verdict) = each(
    ("y = x^2", "y = 4", differentiated("x", each("dy/dx = 0", "= 0", "y' = sin(x)")), "unchecked"),
    ("y = x^2", "y = 4", differentiated("x", "dy/dx = x/0"), "mistake"),
    ("f(x) = x^2", "f(2) = 4", differentiated("x", "f'(2) = 0"), "unchecked"),
    ("v = 3x^2", "v = 12", integrated("x", each("s = 12x + C", "s = x^3 + C")), "unchecked"),
    ("v = 3x^2", "v = 12", integrated_between("x", "0", each("2", "pi"), "s = 8"), "unchecked"),
    ("v = 3x^2", "v = 12", integrated_between("x", "0", "1/0", "s = 8"), "mistake"),
  )

  findings = checked(first, [substituted([("x", "2")], value), line]).findings
  expect findings[1].verdict is :correct and findings[2].verdict.name == verdict
  expect findings[2].reason?.contains("before x was given a value") == (verdict == "unchecked")
}

test "calculus that doesn't come after its variable's value is judged against the line above" {
  (first, middle, last) = each(
    ("z = x^2 y", substituted([("x", "2")], "z = 4y"), differentiated("y", "dz/dy = 4")),
    ("y = 3x", differentiated("x", "dy/dx = 3"), differentiated("x", "d^2y/dx^2 = 0")),
    (each("x^2", "f(x) = x^2"), substituted([("x", "2")], "4"), differentiated("x", "0")),
    ("y = x^2", substituted([("x", "2x")], "y = 4x^2"), differentiated("x", "dy/dx = 8x")),
  )

  expect verdicts(first, [middle, last]) == "correct, correct"
}

test "calculus after the value goes by what an unreadable line is worth, or else by what's typed" {
  (first, letter, value, unread, is_doubted) = each(
    ("y = x^2", "x", "2", "y = sqrt(16)", true),
    ("y = x^2", "x", "2x", "y = sqrt(16x^4)", false),
    ("y = sin(x)", "x", "2", "y = sin(2)", true),
    ("y = sin(2x)", "u", "2x", "y = sin(u)", false),
  )

  last = checked(first, [
    substituted([(letter, value)], unread),
    differentiated(letter, "y' = 0"),
  ]).findings[2]
  expect last.reason?.contains("was given a value") == is_doubted
}

// In this model, a tutor finds a formula's value at some x, and then does calculus by x. The
// right line comes from the formula and a wrong one from its value, so only a lecturer can judge
// it.
type Calculus = differentiate | integrate | integrate_to(Ratio)
type Source = formula | value | guess(Term)

table Sides | first: Str | at_value: Str | last: Str {
  letters   | "y"        | "y"           | "m"
  labels    | "f(x)"     | "f(k)"        | "g(x)"
  kept      | "y"        | ""            | ""
}

fn Calculus.applied_to(self, right: Sum) -> Sum {
  match self {
    :differentiate => right.derivative(:x)
    :integrate => right.integral(:x)
    :integrate_to(limit) => right.integral(:x).replaced([(Letter.x, constant(limit.value()))])
  }
}

fn Calculus.line(self, expression: Str) -> Line {
  match self {
    :differentiate => differentiated("x", expression)
    :integrate => integrated("x", expression)
    :integrate_to(limit) => integrated_between("x", "0", "{limit.value()}", expression)
  }
}

test "calculus on a value is neither passed nor blamed, and the work below it is judged fairly" (
  start: [Term; 3],
  sides: Sides,
  value: Ratio,
  has_wrong_value: Bool,
  is_restated: Bool,
  calculus: Calculus,
  source: Source,
  has_surd: Bool,
  tidying: Tidying,
) {
  formula = paper.sum_of(start)
  at_value = formula.replaced([(Letter.x, constant(value.value()))])
  text = "{sides.at_value} = {at_value.typed()} + {if has_wrong_value { 1 } else { 0 }}"
  var lines: List<Line> = [substituted([("x", "{value.value()}")], text)]
  if is_restated { lines.push(rearranged(text)) }

  written = match source {
    :formula => calculus.applied_to(formula)
    :value => calculus.applied_to(at_value)
    :guess(term) => term.sum()
  }

  surd = if has_surd { " + sqrt(0)" } else { "" }
  lines.push(calculus.line("{sides.last} = {written.typed()}{surd}"))
  expect_left_to_lecturer("{sides.first} = {formula.typed()}", lines, has_wrong_value, tidying)
}
