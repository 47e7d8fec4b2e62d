// Rearranging one equation to another.
import ../checker { Verdict }
import ../drafting { rearranged, rejected }
import ../marking { checked, reason_for, verdicts }
import ../solution { Line }
import ./drawing { Layout }

test "a rearrangement that keeps the real roots is correct" {
  (above, below) = each(
    ("x/2 + (x-1)/3 = 3", "x = 4"),
    ("x^3 = 8", "x = 2"),
    ("(x^2-2)^2 = 0", "x^2 = 2"),
    ("v = u + at", "at = v - u"),
    ("x^2 = 5x - 6", "x = 5/2 ± 1/2"),
    ("(x+1)^2", "= x^2 + 2x + 1"),
    ("y = x(x-3)^2", "= x^3 - 6x^2 + 9x"),
    ("iR = 6", "iR/2 = 3"),
  )

  expect verdicts(above, [rearranged(below)]) == "correct"
}

test "a wrong rearrangement is a mistake, whose reason says if a root is lost or gained" {
  (above, below, is_lost, is_gained) = each(
    ("x^2 = 3x", "x = 3", true, false),
    ("(x-1)(x^2-2) = 0", "x = 1", true, false),
    ("x = 3", "x^2 = 9", false, true),
    ("x^3 = 8", "(x-2)(x^2-2x+4) = 0", false, false),
    ("x^2 = 2", "x = ±1.414", true, true),
    ("x = 1 or x = 1 + 10^-99", "x = 1", true, false),
    ("x + 1 = 1 + x", "x = 0", true, false),
    ("v = u + at", "at = v + u", false, false),
  )

  expect verdicts(above, [rearranged(below)]) == "mistake"
  text = reason_for(above, rearranged(below))
  expect (text.contains("lost"), text.contains("gained")) == (is_lost, is_gained)
}

test "if neither equation divides the other, that's a mistake even with roots too large to count" {
  above = "(x^2 - 2)(x - 1 - 10^-12)((x - 1)^2 + 10^-12)(x - 1) = 0"
  below = rearranged("(x^2 + x + 1)^2 = 0")
  expect verdicts(above, [below]) == "mistake" and reason_for(above, below).contains("too large")
}

expect verdicts("2x = 1", [rearranged("x = 1/0")]) == "mistake"

test "a rearrangement that can't be settled is unchecked, and says what to look at" {
  (above, below, advice) = each(
    ("mgh = mv^2/2", "2gh = v^2", "factor"),
    ("2x + y = 7", "3x = 9", "other equation"),
    ("(1+j)z = 2", "z = 1 - j", "imaginary"),
    ("2i = 4", "i = 3", "imaginary"),
    ("x^2 - 4", "x^2 - 4 = 0", "an expression and an equation"),
    ("y = x^2", each("x^2", "f(x) = x^2"), "an expression and an equation"),
    ("x^2 = 2", "x = ±sqrt(2)", "sqrt"),
    ("f(x) = 1/x", "f(x) = x", "divides by a variable"),
    ("2x < 6", "x < 3", "can't be read"),
    ("x = ±1", "= 1", "left side"),
    ("x^1000 = 1", "x = 3", "too large"),
  )

  expect verdicts(above, [rearranged(below)]) == "unchecked"
  expect reason_for(above, rearranged(below)).contains(advice)
}

// In this model, an equation in x is a list of factors that can't be factored further. So one
// divides another if the other has all of its factors, and no two factors share a root.
table Factor | typed: Str          | has_roots: Bool {
  one        | "x - 1"             | true
  near_one   | "x - 1 - 10^-4"     | true
  surds      | "x^2 - 2"           | true
  complex    | "x^2 + x + 1"       | false
  near_miss  | "(x - 1)^2 + 10^-4" | false
}

fn typed(factors: [Factor], layout: Layout) -> Text {
  product = "-2/3*" + factors.map(factor => "({factor.typed})").join("")
  match layout {
    :product => "{product} = 0"
    :alternatives => factors.map(factor => "{factor.typed} = 0").join(" or ")
    :both_sides => "x^2 + y = {product} + y + x^2"
  }
}

fn divides(one: [Factor], other: [Factor]) -> Bool {
  Factor.all.all(factor => one.count(each => each == factor) <= other.count(each => each == factor))
}

fn loses_root(before: [Factor], after: [Factor]) -> Bool {
  before.any(factor => factor.has_roots and not after.has(factor))
}

fn follows(before: [Factor], after: [Factor]) -> Bool {
  (divides(before, after) or divides(after, before))
    and not loses_root(before, after)
    and not loses_root(after, before)
}

type Change = keep | drop | add(Factor) | swap(Factor) | start_again
data Move { change: Change, layout: Layout, is_rejection: Bool? }

fn Change.applied_to(self, above: List<Factor>, first: List<Factor>) -> List<Factor> {
  match self {
    :drop if above.size > 1 => copy above[1..]
    :add(factor) if above.size < 3 => above + [factor]
    :swap(factor) => copy above[1..] + [factor]
    :start_again => first
    else => above
  }
}

test "equations in one letter get the verdicts that their factors call for" (
  start: [Factor; 2],
  moves: List<Move>,
) {
  first = copy start[..]
  var above = copy first, lines = List<Line>(), wanted = List<(Verdict, Bool, Bool)>()

  // While a mistake lasts, `right` is the equation without any, or none if that can't be told.
  var is_wrong = false, right: List<Factor>? = none
  for move in [Move { change: :keep, layout: :alternatives, is_rejection: none }]
      + copy moves.first_items(10) {
    written = move.change.applied_to(above, first)
    text = typed(written, move.layout)
    if move.is_rejection == true {
      lines.push(rejected(text))
      wanted.push((if divides(written, above) { :unchecked } else { :mistake }, false, false))
      (is_wrong, right) = (is_wrong or not divides(written, above), none)
    } else {
      lines.push(rearranged(text))
      if not is_wrong { right = above }
      is_wrong = (is_wrong or not follows(above, written))
        and (right is not some(goal) or not follows(goal, written))
      verdict: Verdict = if not follows(above, written) {
        :mistake
      } else if is_wrong {
        :inherited
      } else {
        :correct
      }

      wanted.push((verdict, loses_root(above, written), loses_root(written, above)))
    }

    above = written
  }

  for at, finding in checked(typed(first, :product), lines).findings[1..] {
    reason = finding.reason else ""
    expect (finding.verdict, reason.contains("lost"), reason.contains("gained")) == wanted[at]
  }
}
