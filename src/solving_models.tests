// Whole solutions with equations, against models that share no algebra with the checker.
import ./checker { Verdict }
import ./drafting { differentiated, equated, integrated, rearranged, rejected, substituted }
import ./marking { checked }
import ./paper { Letter, Ratio, Sum, Term, constant }
import ./solution { Line }
import ./verdicts/drawing { Layout }

// In this model, an equation in x is a list of factors that can't be factored further. So one
// divides another if the other has all of its factors, and no two factors share a root.
table Factor | typed: Str          | has_roots: Bool {
  one        | "x - 1"             | true
  near_one   | "x - 1 - 10^-4"     | true
  surds      | "x^2 - 2"           | true
  complex    | "x^2 + x + 1"       | false
  near_miss  | "(x - 1)^2 + 10^-4" | false
}

fn typed(factors: [Factor], layout: Layout) -> Text {
  product = "-2/3*" + factors.map(factor => "({factor.typed})").join("")
  match layout {
    :product => "{product} = 0"
    :alternatives => factors.map(factor => "{factor.typed} = 0").join(" or ")
    :both_sides => "x^2 + y = {product} + y + x^2"
  }
}

fn divides(one: [Factor], other: [Factor]) -> Bool {
  Factor.all.all(factor => one.count(each => each == factor) <= other.count(each => each == factor))
}

fn loses_root(before: [Factor], after: [Factor]) -> Bool {
  before.any(factor => factor.has_roots and not after.has(factor))
}

fn follows(before: [Factor], after: [Factor]) -> Bool {
  (divides(before, after) or divides(after, before))
    and not loses_root(before, after)
    and not loses_root(after, before)
}

type Change = keep | drop | add(Factor) | swap(Factor) | start_again
data Move { change: Change, layout: Layout, is_rejection: Bool? }

fn Change.applied_to(self, above: List<Factor>, first: List<Factor>) -> List<Factor> {
  match self {
    :drop if above.size > 1 => copy above[1..]
    :add(factor) if above.size < 3 => above + [factor]
    :swap(factor) => copy above[1..] + [factor]
    :start_again => first
    else => above
  }
}

test "equations in one letter get the verdicts that their factors call for" (
  start: [Factor; 2],
  moves: List<Move>,
) {
  first = copy start[..]
  var above = copy first, lines = List<Line>(), wanted = List<(Verdict, Bool, Bool)>()

  // While a mistake lasts, `right` is the equation without any, or none if that can't be told.
  var is_wrong = false, right: List<Factor>? = none
  for move in [Move { change: :keep, layout: :alternatives, is_rejection: none }]
      + copy moves.first_items(10) {
    written = move.change.applied_to(above, first)
    text = typed(written, move.layout)
    if move.is_rejection == true {
      lines.push(rejected(text))
      wanted.push((if divides(written, above) { :unchecked } else { :mistake }, false, false))
      (is_wrong, right) = (is_wrong or not divides(written, above), none)
    } else {
      lines.push(rearranged(text))
      if not is_wrong { right = above }
      is_wrong = (is_wrong or not follows(above, written))
        and (right is not some(goal) or not follows(goal, written))
      verdict: Verdict = if not follows(above, written) {
        :mistake
      } else if is_wrong {
        :inherited
      } else {
        :correct
      }

      wanted.push((verdict, loses_root(above, written), loses_root(written, above)))
    }

    above = written
  }

  for at, finding in checked(typed(first, :product), lines).findings[1..] {
    reason = finding.reason else ""
    expect (finding.verdict, reason.contains("lost"), reason.contains("gained")) == wanted[at]
  }
}

// In this model, each line is a formula, and the right side is worked twice: as the tutor
// wrote it, and without the mistakes.
type Method = tidy | differentiate | integrate | evaluate(Ratio)
data Turn { method: Method, slip: Term?, repeats_left: Bool }

fn Method.applied_to(self, right: Sum) -> Sum {
  match self {
    :tidy => right
    :differentiate => right.derivative(:x)
    :integrate => right.integral(:x)
    :evaluate(value) => right.replaced([(Letter.theta, constant(value.value()))])
  }
}

fn letters_of(right: Sum) -> List<Letter> { Letter.all.filter(letter => right.has(letter)) }

data Page {
  written: Sum,
  right: Sum,
  left: Int = 0,
  has_evaluated: Bool = false,
  is_lost: Bool = false,  // whether a mistake has reached a step that goes back
  lines: List<Line> = [],
  wanted: List<Verdict> = [],
}

fn Page.write(edit self, turn: Turn) {
  sound = turn.method.applied_to(@written)
  slip = turn.slip?.sum() else Sum {}

  // A θ that outlives its substitution could be read as a name.
  written =
    sound.plus(if turn.method is :evaluate(_) { turn.method.applied_to(slip) } else { slip })
  if written.typed().size > 450 { return }

  var right = turn.method.applied_to(@right), verdict = Verdict.mistake
  is_calculus = turn.method is :differentiate | :integrate
  if turn.method is :evaluate(_) and @has_evaluated and not @written.has(:theta) {
    // It goes back, so its line starts afresh.
    (verdict, right) = (:unchecked, written)
    if @written != @right { @is_lost = true }
  } else if written == sound or (turn.method is :integrate and not slip.has(:x)) {
    right = right.plus(written.minus(sound))
    verdict = if written == right and not @is_lost { :correct } else { :inherited }
  } else if turn.method is :integrate {
    right = right.plus(slip.replaced([(Letter.x, Sum {})]))
  } else if not is_calculus and letters_of(written) != letters_of(sound) {
    verdict = :unchecked
    if @written == @right { right = written }
  }

  if is_calculus { @left += 1 }
  if turn.method is :evaluate(_) { @has_evaluated = true }
  text = if is_calculus or turn.repeats_left {
    "y_{@left} = {written.typed()}"
  } else {
    "= {written.typed()}"
  }

  @lines.push(match turn.method {
    :tidy => rearranged(text)
    :differentiate => differentiated("x", text)
    :integrate => integrated("x", text)
    :evaluate(value) => substituted([("θ", "{value.value()}")], text)
  })

  @wanted.push(verdict)
  (@written, @right) = (written, right)
}

test "formulas get the verdicts of working their right sides twice" (
  start: [Term; 3],
  turns: List<Turn>,
) {
  first = paper.sum_of(start)
  var page = Page { written: first, right: first }
  for turn in turns.first_items(8) { page.write(turn) }

  last = equated("k", "2k = 2({page.written.typed()})")
  findings = checked("y_0 = {first.typed()}", page.lines + [last]).findings
  is_right = page.written == page.right and not page.is_lost
  expect findings[1..].map(finding => finding.verdict)
    == page.wanted + [if is_right { Verdict.correct } else { :inherited }]
}
