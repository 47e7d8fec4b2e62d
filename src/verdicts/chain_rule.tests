// A step is left to the lecturer if its label is a derivative by another letter than its work.
import ../drafting { differentiated, equated, integrated, rearranged, substituted }
import ../marking { reason_for, verdicts }
import ../paper { Letter, Ratio, constant }
import ../solution { Line }
import ./drawing { Tidying, expect_left_to_lecturer }

// The verdicts on the lines after y = (2x + 1)^2 has become y = u^2.
fn after_naming(lines: List<Line>) -> Text {
  verdicts("y = (2x + 1)^2", [substituted([("u", "2x + 1")], "y = u^2")] + lines)
    .trim_prefix("correct, ")
}

test "a differentiation is unchecked if its label is a derivative by another letter" {
  (below, verdict) = each(
    (each("dy/dx = 2u", "dy/dx = 4u", "f'(x) = 2u", "d^2y/dx^2 = 2u"), "unchecked"),
    (each("dy/du = 2u", "y' = 2u", "f'(u) = 2u", "f'(2) = 2u", "f(x) = 2u"), "correct"),
    (each("dy/du = 3u", "dy/dx = u/0"), "mistake"),
  )

  expect after_naming([differentiated("u", below)]) == verdict
}

test "a rearrangement or a substitution is unchecked below a derivative by another letter" {
  by_u = differentiated("u", "dy/du = 2u")
  put_back = substituted([("u", "2x + 1")], "dy/dx = 8x + 4")
  expect after_naming([by_u, rearranged("dy/dx = 4u"), put_back]) == "correct, unchecked, correct"

  (left, verdict) = each(("dy/dx", "unchecked"), (each("dy/du", "", "y'"), "correct"))
  expect after_naming([by_u, substituted([("u", "2x + 1")], "{left} = 2(2x + 1)")])
    == "correct, {verdict}"
}

test "the chain rule's reason names both letters, even if either line can't be read" {
  (above, line) = each(
    ("y = u^2", differentiated("u", each("dy/dx = 2u", "dy/dx = sin(u)"))),
    ("dy/dx = u^2", differentiated("u", "= u")),
    (each("dy/du = 2u", "dy/du = cos(u)"), rearranged("dy/dx = 4u")),
    ("g''(u) = 2u", substituted([("u", each("x", "ln(x)"))], "g''(x) = 2x")),
  )

  text = reason_for(above, line)
  expect verdicts(above, [line]) == "unchecked"
  expect text.contains("by x") and text.contains("by u") and text.contains("chain rule")
}

test "an integration or an equate may go from a derivative by any letter" {
  expect verdicts("d^2y/du^2 = 2u", [integrated("u", "dy/dx = u^2")]) == "correct"
  expect verdicts("dy/du = 2u", [equated("2", "u = 1")]) == "correct"
}

test "the chain rule is only asked about where the labels show it" {
  expect after_naming([differentiated("u", "y' = 4u")]) == "mistake"
  expect after_naming([differentiated("u", "2u"), rearranged("dy/dx = 2u")]) == "correct, correct"
  expect verdicts("f'(x) = 2x", [substituted([("x", "a")], "f'(a) = 2a")]) == "unchecked"
}

// In this model, a tutor differentiates by u, and at some step calls that the derivative by
// x. It's right only with the factor du/dx, which the lines alone needn't show.
table Notation | by_x: Str   | by_u: Str {
  quotient     | "dy/dx"     | "dy/du"
  spaced       | "dx_1 / dx" | "dx / du"
  second       | "d^2u/dx^2" | "d^2y/du^2"
  primed       | "f'(x)"     | "f'(u)"
  curly        | "g′′( x )"  | "g′′(u)"
  subscripted  | "dy/dx_1"   | "dy/dx_2"
}

type Crossing = differentiate | rearrange | put_back

test "a derivative by another letter is neither passed nor blamed, and the work below it is judged" (
  lower: [Ratio; 2],
  inner: [Ratio; 2],
  has_mistake: Bool,
  crossing: Crossing,
  notations: [Notation; 2],
  has_factor: Bool,
  has_surd: Bool,
  tidying: Tidying,
) {
  (u, slope) = (Letter.u.sum(), constant(inner[0].value()))
  meaning = slope.times(Letter.x.sum()).plus(constant(inner[1].value()))
  formula = u.plus(constant(lower[0].value())).times(u).plus(constant(lower[1].value()))

  // The mistake is one that reaches the line above the crossing.
  slip = if crossing is :differentiate { constant(paper.ratio(1, 1)) } else { u }
  copied = if has_mistake { formula.plus(slip) } else { formula }
  var lines: List<Line> = [rearranged("y = {copied.typed()}")], written = copied.derivative(:u)
  if crossing is not :differentiate {
    lines.push(differentiated("u", "y' = {written.typed()}"))
    lines.push(rearranged("{notations[0].by_u} = {written.typed()}"))
  }

  if has_factor { written = written.times(slope) }
  if crossing is :put_back { written = written.replaced([(Letter.u, meaning)]) }
  text = "{notations[1].by_x} = {written.typed()}{if has_surd { " + sqrt(0)" } else { "" }}"
  lines.push(match crossing {
    :differentiate => differentiated("u", text)
    :rearrange => rearranged(text)
    :put_back => substituted([("u", meaning.typed())], text)
  })

  expect_left_to_lecturer("y = {formula.typed()}", lines, has_mistake, tidying)
}
