import ./drafting { differentiated, given, integrated, integrated_between, rearranged, substituted }
import ./paper { Letter, Ratio, Sum, Term, constant }

fn checked(first: Str, rest: List<Line>) -> Checked {
  check(Solution { title: "Test", lines: [given(first)] + rest })
}

// The verdicts after the first line's, each with the mistakes that it inherits.
fn verdicts(first: Str, rest: List<Line>) -> Text {
  checked(first, rest).findings[1..]
    .map(finding => {
      finding.verdict.name + finding.inherits.map(line => " {line}").join("")
    })
    .join(", ")
}

test "one wrong sign is blamed once, and the lines after it inherit it" {
  lines: List<Line> = [
    rearranged("x^2 + 6x + 9"),
    differentiated("x", "2x + 6"),
    substituted([("x", "1")], "8"),
  ]

  expect verdicts("(x - 3)^2", lines) == "mistake, inherited 2, inherited 2"
  expect checked("(x - 3)^2", lines).first_mistake() == 2
  expect checked("(x - 3)^2", lines).findings[1].expected == "x^2 - 6*x + 9"
  expect verdicts("(x + 3)^2", lines) == "correct, correct, correct"
  expect checked("(x + 3)^2", lines).first_mistake() is none
}

test "a fresh mistake is told from an inherited one, and each is followed by itself" {
  lines: List<Line> = [rearranged("x^2 + 1"), rearranged("2x^2 + 1"), differentiated("x", "4x")]
  expect verdicts("x^2", lines) == "mistake, mistake 2, inherited 3"
}

test "two wrongs that cancel are both mistakes, and nothing inherits them" {
  lines: List<Line> = [rearranged("-x"), rearranged("x"), differentiated("x", "1")]
  expect verdicts("x", lines) == "mistake, mistake, correct"
}

test "a mistake can vanish" {
  expect verdicts("x + 1", [rearranged("1 - x"), substituted([("x", "0")], "1")])
    == "mistake, correct"
  expect verdicts("x", [rearranged("-x"), integrated_between("x", "-1", "1", "0")])
    == "mistake, correct"
}

test "a mistake is followed through integrals, names and unchecked lines" {
  wrong = rearranged("2x + 1")
  expect verdicts("2(x + 1)", [wrong, integrated("x", "x^2 + x + C")]) == "mistake, inherited 2"
  expect verdicts("2(x + 1)", [wrong, substituted([("u", "2x")], "u + 1")])
    == "mistake, inherited 2"
  expect verdicts("2(x + 1)", [wrong, rearranged("x(2 + 1/x)"), wrong, wrong])
    == "mistake, unchecked 2, unchecked 2, inherited 2"
}

test "a name in a mistake isn't taken for a constant, even if the line has lost it" {
  lines: List<Line> = [
    substituted([("u", "x + 1")], "u"),
    rearranged("1"),
    differentiated("x", "0"),
  ]
  expect verdicts("x + 1", lines) == "correct, mistake, inherited 3"
}

expect verdicts("x/0", [rearranged("x"), rearranged("x")]) == "unchecked 1, inherited 1"

// The model keeps a polynomial in x as its list of coefficients. It works the solution as the tutor
// wrote it, and beside it as it should have been.
type Coefficient = Int where -2 <= it <= 2
type Move = tidy | differentiate | negate_x | evaluate(Coefficient)
data Turn { move: Move, slip: (Coefficient, Coefficient)? }

fn moved(line: [Int; 4], move: Move) -> [Int; 4] {
  [a, b, c, d] = line
  match move {
    :tidy => line
    :differentiate => [b, 2 * c, 3 * d, 0]
    :negate_x => [a, -b, c, -d]
    :evaluate(x) => [a + b * x + c * x * x + d * x * x * x, 0, 0, 0]
  }
}

fn typed(line: [Int; 4]) -> Text { "{line[0]} + x({line[1]} + x({line[2]} + {line[3]}x))" }

test "verdicts agree with working the solution twice" (start: [Coefficient; 4], turns: List<Turn>) {
  first = [Int(start[0]), Int(start[1]), Int(start[2]), Int(start[3])]
  var written = copy first, right = first, lines = List<Line>(), wanted = List<Verdict>()
  for turn in [Turn { move: :tidy, slip: none }] + copy turns.first_items(90) {
    (written, right) = (moved(written, turn.move), moved(right, turn.move))
    sound = written
    if turn.slip is some((constant, slope)) {
      written[0] += constant

      // An x that appears from nowhere in a substitution would be read as a name.
      if turn.move is :tidy | :differentiate { written[1] += slope }
    }

    wanted.push(
      if written != sound { :mistake } else if written != right { :inherited } else { :correct }
    )
    lines.push(match turn.move {
      :tidy => rearranged(typed(written))
      :differentiate => differentiated("x", typed(written))
      :negate_x => substituted([("x", "-x")], typed(written))
      :evaluate(x) => substituted([("x", "{x}")], typed(written))
    })
  }

  findings = checked(typed(first), lines).findings
  expect findings[1..].map(finding => finding.verdict) == wanted
  for at, finding in findings {
    expect finding.inherits.all(line => line <= at and findings[line - 1].verdict is :mistake)
  }
}

// The model below has several letters, fractions and every kind of step. For each mistake, it also
// works the solution as it would have been without that one, to see which lines it changes.
data Linear { slope: Ratio, letter: Letter, offset: Ratio }

fn Linear.sum(self) -> Sum {
  constant(@slope.value()).times(@letter.sum()).plus(constant(@offset.value()))
}

type Method =
  | rearrange
  | differentiate(Letter)
  | integrate(Letter)
  | integrate_between(Letter, Linear, Linear)
  | substitute(Letter, Linear)
  | swap_x_and_theta

// What a substitution replaces.
fn Method.values(self) -> List<(Letter, Sum)> {
  match self {
    :substitute(letter, value) => [(letter, value.sum())]
    :swap_x_and_theta => [(Letter.x, Letter.theta.sum()), (Letter.theta, Letter.x.sum())]
    else => []
  }
}

fn Method.applied_to(self, above: Sum) -> Sum {
  match self {
    :rearrange => above
    :differentiate(letter) => above.derivative(letter)
    :integrate(letter) => above.integral(letter)
    :integrate_between(letter, from, to) => {
      integral = above.integral(letter)
      integral.replaced([(letter, to.sum())]).minus(integral.replaced([(letter, from.sum())]))
    }
    :substitute(_, _) | :swap_x_and_theta => above.replaced(@values())
  }
}

fn Method.line(self, expression: Str) -> Line {
  match self {
    :rearrange => rearranged(expression)
    :differentiate(letter) => differentiated(letter.typed, expression)
    :integrate(letter) => integrated(letter.typed, expression)
    :integrate_between(letter, from, to) =>
      integrated_between(letter.typed, from.sum().typed(), to.sum().typed(), expression)
    :substitute(_, _) | :swap_x_and_theta =>
      substituted(@values().map(((letter, value)) => ("{letter.typed}", value.typed())), expression)
  }
}

// What `written` should have been. An antiderivative keeps whichever constant the tutor chose.
fn Method.mended(self, above: Sum, written: Sum) -> Sum {
  worked = @applied_to(above)
  if self is :integrate(letter) {
    worked.plus(written.replaced([(letter, Sum {})]))
  } else {
    worked
  }
}

type Lapse = extra(Term) | tiny(Term) | wrong_sign | undo_latest_mistake
data Stroke { method: Method, lapse: Lapse? }

// The current line, as it would be if the mistake on line `number` hadn't been made.
data Twin { number: Int, line: Sum }

data Working { line: Sum, size: Int = 1, twins: List<Twin> = [] }

fn Working.next_line(self, stroke: Stroke) -> Sum {
  sound = stroke.method.applied_to(@line)
  match stroke.lapse else return sound {
    :extra(term) => sound.plus(term.sum())
    :tiny(term) => sound.plus(term.sum().times(constant(paper.ratio(1, 1 << 62))))
    :wrong_sign => Sum {}.minus(sound)
    :undo_latest_mistake => stroke.method.applied_to(@twins.last()?.line else @line)
  }
}

// Returns the verdict that the line should get, and the mistakes that it inherits.
fn Working.write(edit self, method: Method, written: Sum) -> (Verdict, List<Int>) {
  @size += 1
  added = written.minus(method.applied_to(@line))
  for edit twin in @twins { twin.line = method.applied_to(twin.line).plus(added) }
  @twins.retain(twin => twin.line != written)

  mended = method.mended(@line, written)
  if written != mended { @twins.push(Twin { number: @size, line: mended }) }
  @line = written
  if @without_mistakes() == written { @twins.clear() }

  inherits = @twins.map(twin => twin.number).filter(number => number < @size)
  if written != mended { return (:mistake, inherits) }
  (if inherits.is_empty() { :correct } else { :inherited }, inherits)
}

fn Working.without_mistakes(self) -> Sum {
  var right = copy @line
  for twin in @twins { right = right.plus(twin.line).minus(@line) }
  right
}

// Within these sizes, no step is too large to check.
fn is_small(line: Sum) -> Bool { line.degree() <= 5 and line.typed().size <= 450 }

test "each line gets the model's verdict, and inherits just the mistakes that change it" (
  start: [Term; 3],
  strokes: List<Stroke>,
) {
  first = paper.sum_of(start)
  var working = Working { line: first }, lines = List<Line>(), wanted = List<(Verdict, List<Int>)>()
  for stroke in strokes.first_items(12) {
    written = working.next_line(stroke)
    if not is_small(written) { continue }

    // A letter that appears from nowhere in a substitution would be read as a name.
    if stroke.method.values()
        .any(((letter, _)) => written.has(letter) and not working.line.has(letter)) {
      continue
    }

    lines.push(stroke.method.line(written.typed()))
    wanted.push(working.write(stroke.method, written))
  }

  if lines.is_empty() { return }
  findings = checked(first.typed(), lines).findings
  expect findings[1..].map(finding => (finding.verdict, finding.inherits)) == wanted
}
