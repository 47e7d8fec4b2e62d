// A false equation with no letters passes only with the very numbers that its step gives.
import ../checker { Verdict }
import ../drafting { equated, rearranged, substituted }
import ../marking { checked, reason_for, verdicts }
import ../paper { Letter, Ratio, Sum, constant }
import ../solution { Line }

test "a false equation with no letters passes only with the numbers that its step gives" {
  (above, line, verdict) = each(
    ("x^3 - 2x + 5 = 0", substituted([("x", "2")], "7 = 0"), "unchecked"),
    ("x^3 - 2x + 5 = 0", substituted([("x", "2")], "0 = 0"), "mistake"),
    ("h(t) = 20t - 5t^2 + 2", substituted([("t", "0")], "h(0) = 2"), "correct"),
    ("h(t) = 20t - 5t^2 + 2", substituted([("t", "0")], "h(0) = 7"), "unchecked"),
    ("x^2 = 4", substituted([("x", "3")], each("9 = 4", "5 = 0")), "correct"),
    ("x^2 = 4", substituted([("x", "3")], "8 = 4"), "unchecked"),
    ("z^2 + 4 = 0", substituted([("z", "2i")], "4 + 4 = 0"), "unchecked"),
    ("2x + 3 = 2x + 5", rearranged("3 = 5"), "correct"),
    ("x = 2", substituted([("x", "2")], "3(2) + 2 = 8"), "correct"),
    ("x^2 + 1 = 0", rearranged("1 = 0"), "unchecked"),
    ("1 = 0", rearranged("x^2 + 1 = 0"), "correct"),
  )

  expect verdicts(above, [line]) == verdict
  expect reason_for(above, line).contains("check its numbers") == (verdict == "unchecked")
}

test "a false equation's left minus right has to have the sign that its step gives" {
  (last, verdict) = each(("9 = 0", "correct"), (each("7 = 0", "-9 = 0", "0 = 9"), "unchecked"))
  expect verdicts("x^3 - 2x + 5 = 0", [
    substituted([("x", "2")], "8 - 4 + 5 = 0"),
    rearranged(last),
  ]) == "correct, {verdict}"
}

test "the reason for a false equation gives its own number and the step's" {
  expect reason_for("x^2 = 4", substituted([("x", "3")], "8 = 4"))
    .starts_with("its left minus right is 4, where the step gives 5")
}

test "a wrong number inherits just the mistakes that change it" {
  (value, numbers, verdict) = each(
    ("2", "8 + 4 + 3 = 0", "inherited 2 3"),
    ("0", "3 = 0", "inherited 3"),
    ("-1", "-1 - 2 + 3 = 0", "inherited 3"),  // It's true, so only the roots count.
    ("-2", "-8 - 4 + 3 = 0", "correct"),
  )

  expect verdicts("x^3 + x + 1 = 0", [
    rearranged("x^3 + 2x + 1 = 0"),
    rearranged("x^3 + 2x + 3 = 0"),
    substituted([("x", value)], numbers),
  ]) == "mistake, mistake 2, {verdict}"
}

test "a wrong number that comes from a mistake inherits it" {
  (height, verdict) = each(("7", "inherited 2"), ("2", "unchecked"))
  expect verdicts("h(t) = 20t - 5t^2 + 2", [
    rearranged("h(t) = 5t(4 - t) + 7"),
    substituted([("t", "0")], "h(0) = {height}"),
  ]) == "mistake, {verdict}"
}

// In this model, a tutor puts a number into a cubic, and works out both sides. Students read
// those numbers, so it isn't enough that the equation stays false.
type Sums = exact | scaled(Ratio) | shifted(Ratio)
data Tally { sums: Sums, right: Ratio }
type Evaluation = substitute | equate | cancel

fn Sums.applied_to(self, gap: Sum) -> Sum {
  match self {
    :exact => gap
    :scaled(factor) => gap.times(constant(factor.value()))
    :shifted(error) => gap.plus(constant(error.value()))
  }
}

test "numbers pass only if they're the ones that the work gives, and inherit a mistake in it" (
  lower: [Ratio; 2],
  slip: Ratio?,
  value: Ratio,
  evaluation: Evaluation,
  tallies: [Tally; 2],
) {
  x = Letter.x.sum()
  cubic = x.times(x).plus(constant(lower[0].value())).times(x).plus(constant(lower[1].value()))
  copied = cubic.plus(slip.map(error => constant(error.value())) else Sum {})
  var gap = copied.replaced([(Letter.x, constant(value.value()))])
  values: List<(Text, Text)> = [("x", "{value.value()}")]

  // Each way leaves the next step to give `gap` as left minus right.
  (left, right) = if evaluation is :equate { ("f(x) = ", "") } else { ("", " = 0") }
  var lines: List<Line> = [rearranged("{left}{copied.typed()}{right}")]
  match evaluation {
    :substitute => {}
    :equate => lines.push(substituted(values, gap.typed()))
    :cancel => lines.push(substituted(values, "θ + {gap.typed()} = θ"))
  }

  skipped = lines.size + 1
  var wanted = List<Verdict>()
  for at, tally in tallies {
    written = tally.sums.applied_to(gap)
    side = constant(tally.right.value())
    text = "{written.plus(side).typed()} = {side.typed()}"
    lines.push(match evaluation {
      :substitute if at == 0 => substituted(values, text)
      :equate if at == 0 => equated("0", text)
      else => rearranged(text)
    })

    if written != gap {
      wanted.push(if written == Sum {} or gap == Sum {} { :mistake } else { :unchecked })
      break
    }

    wanted.push(if copied == cubic { :correct } else { :inherited })
  }

  findings = checked("{left}{cubic.typed()}{right}", lines).findings[skipped..]
  expect findings.map(finding => finding.verdict) == wanted
}
