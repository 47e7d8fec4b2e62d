// Solutions that are made of formulas, against a model that shares no algebra with the checker.
import ../checker { Verdict }
import ../drafting { differentiated, equated, integrated, rearranged, substituted }
import ../marking { checked }
import ../paper { Letter, Ratio, Sum, Term, constant }
import ../solution { Line }

// Each line is a formula, and the right side is worked twice: as the tutor
// wrote it, and without the mistakes.
type Method = tidy | differentiate | integrate | evaluate(Ratio)
data Turn { method: Method, slip: Term?, repeats_left: Bool }

fn Method.applied_to(self, right: Sum) -> Sum {
  match self {
    :tidy => right
    :differentiate => right.derivative(:x)
    :integrate => right.integral(:x)
    :evaluate(value) => right.replaced([(Letter.theta, constant(value.value()))])
  }
}

fn letters_of(right: Sum) -> List<Letter> { Letter.all.filter(letter => right.has(letter)) }

data Page {
  written: Sum,
  right: Sum,
  left: Int = 0,
  has_evaluated: Bool = false,
  is_lost: Bool = false,  // whether a mistake has reached a step that goes back
  lines: List<Line> = [],
  wanted: List<Verdict> = [],
}

fn Page.write(edit self, turn: Turn) {
  sound = turn.method.applied_to(@written)
  slip = turn.slip?.sum() else Sum {}

  // A θ that outlives its substitution could be read as a name.
  written =
    sound.plus(if turn.method is :evaluate(_) { turn.method.applied_to(slip) } else { slip })
  if written.typed().size > 450 { return }

  var right = turn.method.applied_to(@right), verdict = Verdict.mistake
  is_calculus = turn.method is :differentiate | :integrate
  if turn.method is :evaluate(_) and @has_evaluated and not @written.has(:theta) {
    // It goes back, so its line starts afresh.
    (verdict, right) = (:unchecked, written)
    if @written != @right { @is_lost = true }
  } else if written == sound or (turn.method is :integrate and not slip.has(:x)) {
    right = right.plus(written.minus(sound))
    verdict = if written == right and not @is_lost { :correct } else { :inherited }
  } else if turn.method is :integrate {
    right = right.plus(slip.replaced([(Letter.x, Sum {})]))
  } else if not is_calculus and letters_of(written) != letters_of(sound) {
    verdict = :unchecked
    if @written == @right { right = written }
  }

  if is_calculus { @left += 1 }
  if turn.method is :evaluate(_) { @has_evaluated = true }
  text = if is_calculus or turn.repeats_left {
    "y_{@left} = {written.typed()}"
  } else {
    "= {written.typed()}"
  }

  @lines.push(match turn.method {
    :tidy => rearranged(text)
    :differentiate => differentiated("x", text)
    :integrate => integrated("x", text)
    :evaluate(value) => substituted([("θ", "{value.value()}")], text)
  })

  @wanted.push(verdict)
  (@written, @right) = (written, right)
}

test "formulas get the verdicts of working their right sides twice" (
  start: [Term; 3],
  turns: List<Turn>,
) {
  first = paper.sum_of(start)
  var page = Page { written: first, right: first }
  for turn in turns.first_items(8) { page.write(turn) }

  last = equated("k", "2k = 2({page.written.typed()})")
  findings = checked("y_0 = {first.typed()}", page.lines + [last]).findings
  is_right = page.written == page.right and not page.is_lost
  expect findings[1..].map(finding => finding.verdict)
    == page.wanted + [if is_right { Verdict.correct } else { :inherited }]
}
