// Whole solutions with equations, against models that share no algebra with the checker.
import ./checker { Verdict }
import ./drafting {
  differentiated, equated, integrated, integrated_between, rearranged, rejected, substituted,
}
import ./marking { checked }
import ./paper { Letter, Ratio, Sum, Term, constant }
import ./solution { Line }

// In the first model, an equation in x is a list of factors that can't be factored further. So one
// divides another if the other has all of its factors, and no two factors share a root.
table Factor | typed: Str          | has_roots: Bool {
  one        | "x - 1"             | true
  near_one   | "x - 1 - 10^-4"     | true
  surds      | "x^2 - 2"           | true
  complex    | "x^2 + x + 1"       | false
  near_miss  | "(x - 1)^2 + 10^-4" | false
}

type Layout = product | alternatives | both_sides

fn typed(factors: [Factor], layout: Layout) -> Text {
  product = "-2/3*" + factors.map(factor => "({factor.typed})").join("")
  match layout {
    :product => "{product} = 0"
    :alternatives => factors.map(factor => "{factor.typed} = 0").join(" or ")
    :both_sides => "x^2 + y = {product} + y + x^2"
  }
}

fn divides(one: [Factor], other: [Factor]) -> Bool {
  Factor.all.all(factor => one.count(each => each == factor) <= other.count(each => each == factor))
}

fn loses_root(before: [Factor], after: [Factor]) -> Bool {
  before.any(factor => factor.has_roots and not after.has(factor))
}

fn follows(before: [Factor], after: [Factor]) -> Bool {
  (divides(before, after) or divides(after, before))
    and not loses_root(before, after)
    and not loses_root(after, before)
}

type Change = keep | drop | add(Factor) | swap(Factor) | start_again
data Move { change: Change, layout: Layout, is_rejection: Bool? }

fn Change.applied_to(self, above: List<Factor>, first: List<Factor>) -> List<Factor> {
  match self {
    :drop if above.size > 1 => copy above[1..]
    :add(factor) if above.size < 3 => above + [factor]
    :swap(factor) => copy above[1..] + [factor]
    :start_again => first
    else => above
  }
}

test "equations in one letter get the verdicts that their factors call for" (
  start: [Factor; 2],
  moves: List<Move>,
) {
  first = copy start[..]
  var above = copy first, lines = List<Line>(), wanted = List<(Verdict, Bool, Bool)>()

  // While a mistake lasts, `right` is the equation without any, or none if that can't be told.
  var is_wrong = false, right: List<Factor>? = none
  for move in [Move { change: :keep, layout: :alternatives, is_rejection: none }]
      + copy moves.first_items(10) {
    written = move.change.applied_to(above, first)
    text = typed(written, move.layout)
    if move.is_rejection == true {
      lines.push(rejected(text))
      wanted.push((if divides(written, above) { :unchecked } else { :mistake }, false, false))
      (is_wrong, right) = (is_wrong or not divides(written, above), none)
    } else {
      lines.push(rearranged(text))
      if not is_wrong { right = above }
      is_wrong = (is_wrong or not follows(above, written))
        and (right is not some(goal) or not follows(goal, written))
      verdict: Verdict = if not follows(above, written) {
        :mistake
      } else if is_wrong {
        :inherited
      } else {
        :correct
      }

      wanted.push((verdict, loses_root(above, written), loses_root(written, above)))
    }

    above = written
  }

  for at, finding in checked(typed(first, :product), lines).findings[1..] {
    reason = finding.reason else ""
    expect (finding.verdict, reason.contains("lost"), reason.contains("gained")) == wanted[at]
  }
}

// In the second model, each line is a formula, and the right side is worked twice: as the tutor
// wrote it, and without the mistakes.
type Method = tidy | differentiate | integrate | evaluate(Ratio)
data Turn { method: Method, slip: Term?, repeats_left: Bool }

fn Method.applied_to(self, right: Sum) -> Sum {
  match self {
    :tidy => right
    :differentiate => right.derivative(:x)
    :integrate => right.integral(:x)
    :evaluate(value) => right.replaced([(Letter.theta, constant(value.value()))])
  }
}

fn letters_of(right: Sum) -> List<Letter> { Letter.all.filter(letter => right.has(letter)) }

data Page {
  written: Sum,
  right: Sum,
  left: Int = 0,
  has_evaluated: Bool = false,
  is_lost: Bool = false,  // whether a mistake has reached a step that goes back
  lines: List<Line> = [],
  wanted: List<Verdict> = [],
}

fn Page.write(edit self, turn: Turn) {
  sound = turn.method.applied_to(@written)
  slip = turn.slip?.sum() else Sum {}

  // A θ that outlives its substitution could be read as a name.
  written =
    sound.plus(if turn.method is :evaluate(_) { turn.method.applied_to(slip) } else { slip })
  if written.typed().size > 450 { return }

  var right = turn.method.applied_to(@right), verdict = Verdict.mistake
  is_calculus = turn.method is :differentiate | :integrate
  if turn.method is :evaluate(_) and @has_evaluated and not @written.has(:theta) {
    // It goes back, so its line starts afresh.
    (verdict, right) = (:unchecked, written)
    if @written != @right { @is_lost = true }
  } else if written == sound or (turn.method is :integrate and not slip.has(:x)) {
    right = right.plus(written.minus(sound))
    verdict = if written == right and not @is_lost { :correct } else { :inherited }
  } else if turn.method is :integrate {
    right = right.plus(slip.replaced([(Letter.x, Sum {})]))
  } else if not is_calculus and letters_of(written) != letters_of(sound) {
    verdict = :unchecked
    if @written == @right { right = written }
  }

  if is_calculus { @left += 1 }
  if turn.method is :evaluate(_) { @has_evaluated = true }
  text = if is_calculus or turn.repeats_left {
    "y_{@left} = {written.typed()}"
  } else {
    "= {written.typed()}"
  }

  @lines.push(match turn.method {
    :tidy => rearranged(text)
    :differentiate => differentiated("x", text)
    :integrate => integrated("x", text)
    :evaluate(value) => substituted([("θ", "{value.value()}")], text)
  })

  @wanted.push(verdict)
  (@written, @right) = (written, right)
}

test "formulas get the verdicts of working their right sides twice" (
  start: [Term; 3],
  turns: List<Turn>,
) {
  first = paper.sum_of(start)
  var page = Page { written: first, right: first }
  for turn in turns.first_items(8) { page.write(turn) }

  last = equated("k", "2k = 2({page.written.typed()})")
  findings = checked("y_0 = {first.typed()}", page.lines + [last]).findings
  is_right = page.written == page.right and not page.is_lost
  expect findings[1..].map(finding => finding.verdict)
    == page.wanted + [if is_right { Verdict.correct } else { :inherited }]
}

// In the third model, a tutor finds some roots, and puts each into a formula that's further up or
// in the problem. Any answer may be the right one or a wrong one, so only a lecturer can judge it.
table Naming | left: Str {
  letter     | "y"
  multiple   | "2θ"
  label      | "f(k)"
}

type Tidying = well | badly

data Answer {
  root: Ratio,
  naming: Naming,
  value: Ratio,
  has_surd: Bool,
  tidying: Tidying?,  // whether a rearrangement comes next
}

test "whatever a root is put back into, that's unchecked, and the work below it is judged fairly" (
  first: Answer,
  others: List<Answer>,
  layout: Layout,
  has_wrong_root: Bool,
) {
  answers = [first] + copy others.first_items(4)
  factors = answers.map(answer => "(t - ({answer.root.value()}))")
  roots = match layout {
    :product => "{factors.join("")} = 0"
    :alternatives => factors.map(factor => "{factor} = 0").join(" or ")
    :both_sides => "t + {factors.join("")} = t"
  }

  var lines: List<Line> = [rearranged(roots)], mistakes = List<Int>()
  var wanted: List<(Verdict, List<Int>)> = [(if has_wrong_root { :mistake } else { :correct }, [])]
  if has_wrong_root { mistakes.push(2) }
  for answer in answers {
    side = "{answer.naming.left} = {answer.value.value()}"
    values: List<(Text, Text)> = [("t", "{answer.root.value()}")]
    lines.push(substituted(values, if answer.has_surd { "{side}*sqrt(1)" } else { side }))
    wanted.push((:unchecked, mistakes))

    tidying = answer.tidying else continue
    lines.push(rearranged(if tidying is :well { "{side} + 0" } else { "{side} + 1" }))
    verdict: Verdict = match tidying {
      _ if answer.has_surd => :unchecked
      :badly => :mistake
      :well => if mistakes.is_empty() { :correct } else { :inherited }
    }

    wanted.push((verdict, mistakes))
    if verdict is :mistake { mistakes.push(lines.size + 1) }
  }

  start = if has_wrong_root { "t = 7" } else { "0 = {factors.join("")}" }
  findings = checked(start, lines).findings[1..]
  expect findings.map(finding => (finding.verdict, finding.inherits)) == wanted
}

// In the fourth model, a tutor puts a number into a cubic, and works out both sides. Students read
// those numbers, so it isn't enough that the equation stays false.
type Sums = exact | scaled(Ratio) | shifted(Ratio)
data Tally { sums: Sums, right: Ratio }
type Evaluation = substitute | equate | cancel

fn Sums.applied_to(self, gap: Sum) -> Sum {
  match self {
    :exact => gap
    :scaled(factor) => gap.times(constant(factor.value()))
    :shifted(error) => gap.plus(constant(error.value()))
  }
}

test "numbers pass only if they're the ones that the work gives, and inherit a mistake in it" (
  lower: [Ratio; 2],
  slip: Ratio?,
  value: Ratio,
  evaluation: Evaluation,
  tallies: [Tally; 2],
) {
  x = Letter.x.sum()
  cubic = x.times(x).plus(constant(lower[0].value())).times(x).plus(constant(lower[1].value()))
  copied = cubic.plus(slip.map(error => constant(error.value())) else Sum {})
  var gap = copied.replaced([(Letter.x, constant(value.value()))])
  values: List<(Text, Text)> = [("x", "{value.value()}")]

  // Each way leaves the next step to give `gap` as left minus right.
  (left, right) = if evaluation is :equate { ("f(x) = ", "") } else { ("", " = 0") }
  var lines: List<Line> = [rearranged("{left}{copied.typed()}{right}")]
  match evaluation {
    :substitute => {}
    :equate => lines.push(substituted(values, gap.typed()))
    :cancel => lines.push(substituted(values, "θ + {gap.typed()} = θ"))
  }

  skipped = lines.size + 1
  var wanted = List<Verdict>()
  for at, tally in tallies {
    written = tally.sums.applied_to(gap)
    side = constant(tally.right.value())
    text = "{written.plus(side).typed()} = {side.typed()}"
    lines.push(match evaluation {
      :substitute if at == 0 => substituted(values, text)
      :equate if at == 0 => equated("0", text)
      else => rearranged(text)
    })

    if written != gap {
      wanted.push(if written == Sum {} or gap == Sum {} { :mistake } else { :unchecked })
      break
    }

    wanted.push(if copied == cubic { :correct } else { :inherited })
  }

  findings = checked("{left}{cubic.typed()}{right}", lines).findings[skipped..]
  expect findings.map(finding => finding.verdict) == wanted
}

// In the fifth model, a tutor finds a formula's value at some x, and then does calculus by x. The
// right line comes from the formula and a wrong one from its value, so only a lecturer can judge
// it.
type Calculus = differentiate | integrate | integrate_to(Ratio)
type Source = formula | value | guess(Term)

table Sides | first: Str | at_value: Str | last: Str {
  letters   | "y"        | "y"           | "m"
  labels    | "f(x)"     | "f(k)"        | "g(x)"
  kept      | "y"        | ""            | ""
}

fn Calculus.applied_to(self, right: Sum) -> Sum {
  match self {
    :differentiate => right.derivative(:x)
    :integrate => right.integral(:x)
    :integrate_to(limit) => right.integral(:x).replaced([(Letter.x, constant(limit.value()))])
  }
}

fn Calculus.line(self, expression: Str) -> Line {
  match self {
    :differentiate => differentiated("x", expression)
    :integrate => integrated("x", expression)
    :integrate_to(limit) => integrated_between("x", "0", "{limit.value()}", expression)
  }
}

// The last line has to be unchecked, and a rearrangement of it has to be judged as usual. Both
// inherit the mistake on line 2, if there is one.
fn expect_left_to_lecturer(first: Str, lines: List<Line>, has_mistake: Bool, tidying: Tidying) {
  text = lines[lines.size - 1].expression
  below: Verdict = match tidying {
    _ if text.contains("sqrt") => :unchecked
    :badly => :mistake
    :well => if has_mistake { :inherited } else { :correct }
  }

  tidied = rearranged(if tidying is :well { "{text} + 0" } else { "{text} + 1" })
  findings = checked(first, lines + [tidied]).findings[lines.size..]
  expect findings.map(finding => finding.verdict) == [:unchecked, below]
  expect findings.all(finding => finding.inherits == if has_mistake { [2] } else { [] })
}

test "calculus on a value is neither passed nor blamed, and the work below it is judged fairly" (
  start: [Term; 3],
  sides: Sides,
  value: Ratio,
  has_wrong_value: Bool,
  is_restated: Bool,
  calculus: Calculus,
  source: Source,
  has_surd: Bool,
  tidying: Tidying,
) {
  formula = paper.sum_of(start)
  at_value = formula.replaced([(Letter.x, constant(value.value()))])
  text = "{sides.at_value} = {at_value.typed()} + {if has_wrong_value { 1 } else { 0 }}"
  var lines: List<Line> = [substituted([("x", "{value.value()}")], text)]
  if is_restated { lines.push(rearranged(text)) }

  written = match source {
    :formula => calculus.applied_to(formula)
    :value => calculus.applied_to(at_value)
    :guess(term) => term.sum()
  }

  surd = if has_surd { " + sqrt(0)" } else { "" }
  lines.push(calculus.line("{sides.last} = {written.typed()}{surd}"))
  expect_left_to_lecturer("{sides.first} = {formula.typed()}", lines, has_wrong_value, tidying)
}

// In the sixth model, a tutor differentiates by u, and at some step calls that the derivative by
// x. It's right only with the factor du/dx, which the lines alone needn't show.
table Notation | by_x: Str   | by_u: Str {
  quotient     | "dy/dx"     | "dy/du"
  spaced       | "dx_1 / dx" | "dx / du"
  second       | "d^2u/dx^2" | "d^2y/du^2"
  primed       | "f'(x)"     | "f'(u)"
  curly        | "g′′( x )"  | "g′′(u)"
  subscripted  | "dy/dx_1"   | "dy/dx_2"
}

type Crossing = differentiate | rearrange | put_back

test "a derivative by another letter is neither passed nor blamed, and the work below it is judged" (
  lower: [Ratio; 2],
  inner: [Ratio; 2],
  has_mistake: Bool,
  crossing: Crossing,
  notations: [Notation; 2],
  has_factor: Bool,
  has_surd: Bool,
  tidying: Tidying,
) {
  (u, slope) = (Letter.u.sum(), constant(inner[0].value()))
  meaning = slope.times(Letter.x.sum()).plus(constant(inner[1].value()))
  formula = u.plus(constant(lower[0].value())).times(u).plus(constant(lower[1].value()))

  // The mistake is one that reaches the line above the crossing.
  slip = if crossing is :differentiate { constant(paper.ratio(1, 1)) } else { u }
  copied = if has_mistake { formula.plus(slip) } else { formula }
  var lines: List<Line> = [rearranged("y = {copied.typed()}")], written = copied.derivative(:u)
  if crossing is not :differentiate {
    lines.push(differentiated("u", "y' = {written.typed()}"))
    lines.push(rearranged("{notations[0].by_u} = {written.typed()}"))
  }

  if has_factor { written = written.times(slope) }
  if crossing is :put_back { written = written.replaced([(Letter.u, meaning)]) }
  text = "{notations[1].by_x} = {written.typed()}{if has_surd { " + sqrt(0)" } else { "" }}"
  lines.push(match crossing {
    :differentiate => differentiated("u", text)
    :rearrange => rearranged(text)
    :put_back => substituted([("u", meaning.typed())], text)
  })

  expect_left_to_lecturer("y = {formula.typed()}", lines, has_mistake, tidying)
}
