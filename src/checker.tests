import json
import server/private_rows { Private }
import server/rules
import server/saved_state
import server/scenarios { kill, main_host, start }
import ./campus { open_class, with_server, worked }
import ./draft { Draft }
import ./drafting { differentiated, given, integrated, integrated_between, rearranged, substituted }
import ./marking { checked, verdicts }
import ./paper { Letter, Ratio, Sum, Term, constant }
import ./solution { Line }
import ./state { database }

test "one wrong sign is blamed once, and the lines after it inherit it" {
  lines: List<Line> = [
    rearranged("x^2 + 6x + 9"),
    differentiated("x", "2x + 6"),
    substituted([("x", "1")], "8"),
  ]

  expect verdicts("(x - 3)^2", lines) == "mistake, inherited 2, inherited 2"
  expect checked("(x - 3)^2", lines).first_mistake() == 2
  expect checked("(x - 3)^2", lines).findings[1].expected == "x^2 - 6*x + 9"
  expect verdicts("(x + 3)^2", lines) == "correct, correct, correct"
  expect checked("(x + 3)^2", lines).first_mistake() is none
}

test "a fresh mistake is told from an inherited one, and each is followed by itself" {
  lines: List<Line> = [rearranged("x^2 + 1"), rearranged("2x^2 + 1"), differentiated("x", "4x")]
  expect verdicts("x^2", lines) == "mistake, mistake 2, inherited 3"
}

test "two wrongs that cancel are both mistakes, and nothing inherits them" {
  lines: List<Line> = [rearranged("-x"), rearranged("x"), differentiated("x", "1")]
  expect verdicts("x", lines) == "mistake, mistake, correct"
}

test "a mistake can vanish" {
  expect verdicts("x + 1", [rearranged("1 - x"), substituted([("x", "0")], "1")])
    == "mistake, correct"
  expect verdicts("x", [rearranged("-x"), integrated_between("x", "-1", "1", "0")])
    == "mistake, correct"
}

test "a mistake is followed through integrals, names and unchecked lines" {
  wrong = rearranged("2x + 1")
  expect verdicts("2(x + 1)", [wrong, integrated("x", "x^2 + x + C")]) == "mistake, inherited 2"
  expect verdicts("2(x + 1)", [wrong, substituted([("u", "2x")], "u + 1")])
    == "mistake, inherited 2"
  expect verdicts("2(x + 1)", [wrong, rearranged("x(2 + 1/x)"), wrong, wrong])
    == "mistake, unchecked 2, unchecked 2, inherited 2"
}

test "a name in a mistake isn't taken for a constant, even if the line has lost it" {
  lines: List<Line> = [
    substituted([("u", "x + 1")], "u"),
    rearranged("1"),
    differentiated("x", "0"),
  ]
  expect verdicts("x + 1", lines) == "correct, mistake, inherited 3"
}

expect verdicts("x/0", [rearranged("x"), rearranged("x")]) == "unchecked 1, inherited 1"

test "an integration by a name is unchecked if it's right as written, and otherwise a mistake" {
  named = substituted([("u", "2x+1")], "u^2")
  restored = substituted([("u", "2x+1")], "(2x+1)^3/3 + C")
  expect verdicts("(2x+1)^2", [named, integrated("u", "u^3/3 + C"), restored])
    == "correct, unchecked, correct"
  expect verdicts("(2x+1)^2", [named, integrated("u", "u^3/2")]) == "correct, mistake"
  expect verdicts("(2x+1)^2", [named, integrated_between("u", "1", "3", "26/3")])
    == "correct, unchecked"
  expect verdicts("(2x+1)^2", [named, integrated_between("u", "1", "3", "13/3")])
    == "correct, mistake"
}

test "a name needn't be written until the integration by it" {
  expect verdicts("3", [substituted([("u", "2x+1")], "3"), integrated("u", "3u")])
    == "correct, unchecked"
}

test "an integration by a letter that isn't a name is judged as it's written" {
  expect verdicts("v", [substituted([("v", "3t^2")], "3t^2"), integrated("t", "t^3 + C")])
    == "correct, correct"
  expect verdicts("x^2", [substituted([("x", "2t")], "4t^2"), integrated("t", "4t^3/3")])
    == "correct, correct"
  expect verdicts("3", [substituted([("x", each("1", "x + h"))], "3"), integrated("x", "3x")])
    == "correct, correct"
}

test "a substitution that takes in its value's derivative is unchecked, and isn't inherited" {
  expect verdicts("2x(x^2+1)^3", [
    substituted([("u", "x^2+1")], "u^3"),
    integrated("u", "u^4/4 + C"),
    substituted([("u", "x^2+1")], "(x^2+1)^4/4 + C"),
  ]) == "unchecked, unchecked, correct"
  expect verdicts("(2x+1)^2", [
    substituted([("u", "2x+1")], "u^2/2"),
    integrated_between("u", "1", "3", "13/3"),
  ]) == "unchecked, unchecked"
  expect verdicts(each("a(ax+b)^2", "x(ax+b)^2"), [substituted([("u", "ax+b")], "u^2")])
    == "unchecked"
  expect verdicts("2x", [substituted([("u", "x^2+1")], "1"), integrated("u", "u")])
    == "unchecked, unchecked"
}

test "any other wrong substitution is still a mistake" {
  (above, line) = each(
    ("(2x+1)^2", substituted([("u", "2x+1")], "2u^2")),
    ("ax(ax+b)^2", substituted([("u", "ax+b")], "u^2")),
    ("2x(x^2+1)^3y", substituted([("u", "x^2+1"), ("v", "y")], "u^3v")),
    ("0", substituted([("u", "2")], "u")),
    ("x^2", substituted([("x", "2t")], "x^2/2")),
    ("2x", substituted([("x", "2t")], "x")),
    ("3", substituted([("x", "3x")], "1")),
  )

  expect verdicts(above, [line]) == "mistake"
}

test "a function or a differential isn't read as a product" {
  expect verdicts("f(x+y)", [rearranged("f(x)+f(y)")]) == "unchecked"
  expect verdicts("f(x+h) - f(x)", [rearranged("(x+h)^2 - x^2"), rearranged("h(2x+h)")])
    == "unchecked, correct"
  expect verdicts("x^2 dx", [integrated("x", "x^3/3")]) == "unchecked"
}

test "f, g and d are still letters anywhere else" {
  (above, line) = each(
    ("f*(x+y)", rearranged("fx+fy")),
    ("mg(h+1)", rearranged("mgh + mg")),
    ("(a+b)(c+d)", rearranged("ac+ad+bc+bd")),
    ("d*x + πd^2/4", differentiated("x", "d")),
    ("h(x) + xf(x)", rearranged("hx + fx^2")),
  )

  expect verdicts(above, [line]) == "correct"
}

test "the reason says how to write the product, wherever it's needed" {
  (text, product) = each(("f(x+y)", "f*("), ("2g(y)", "g*("), ("x^2 dx", "d*x"), ("dθ_1", "d*θ_1"))
  for (first, rest) in [
    (text, [rearranged("x"), rearranged("x")]),
    ("x", [rearranged(text), rearranged("x")]),
    ("x", [substituted([("x", text)], "1"), integrated_between("x", "0", text, "1")]),
  ] {
    findings = checked(first, copy rest[..]).findings
    expect findings[1].reason?.contains(product) == true
    if first == "x" { expect findings[2].reason?.contains(product) == true }
  }
}

// A draft whose findings change has to be saved again before it can be released.
expect checked("sin(x)", [rearranged("x")]).findings[1].reason == "the line above can't be read"

test "a step that needs complex numbers is unchecked, and isn't inherited" {
  expect verdicts("(1+i)^2", [rearranged("1+2i+i^2"), rearranged("2i"), rearranged("i + i")])
    == "correct, unchecked, correct"
  expect verdicts("(1+i)^2", [substituted([("z", "1+i")], "z^2"), rearranged("2i")])
    == "correct, unchecked"

  (above, line) = each(
    ("(3+4j)(3-4j)", rearranged("25")),
    ("i^999 + j^2", rearranged("j^2 - i")),
    ("x^2 + 4", substituted([("x", "2i")], "0")),
    ("x^2 + 2jx - 1", substituted([("z", "x + j")], "z^2")),
    ("(ix)^2", differentiated("x", "-2x")),
    ("2(ix)^3", integrated("x", "-ix^4/2 + C")),
    ("2x", integrated_between("x", "0", "j", "-1")),
  )

  expect verdicts(above, [line]) == "unchecked"
  expect checked(above, [line]).findings[1].reason?.contains("is -1") == true
}

test "otherwise i and j are ordinary letters" {
  expect verdicts("i^2 R", [differentiated("i", "2iR")]) == "correct"
  (above, below) =
    each(("(3+4j)(3-4j)", "-7"), ("i^2 + j^2", "-2"), ("ij", "-1"), ("i_1^2", "-1"), ("I^2", "-1"))
  expect verdicts(above, [rearranged(below)]) == "mistake"
}

test "a wrong rearrangement below a name is a mistake, even if the name is too large to put back" {
  expect verdicts("(x+1)^2", [substituted([("u", "x+1")], "u^2"), rearranged("u^2 + 1")])
    == "correct, mistake"
  expect verdicts("x+y+z+1", [
    substituted([("u", "x+y+z+1")], "u"),
    rearranged(each("u^99", "iu^99")),
  ]) == "correct, mistake"
}

test "a mistake below a line that can't be read is traced to the last line that can" {
  lines: List<Line> = [rearranged("x^2 + 2x + 1)"), rearranged("x^2 + 3x + 1")]
  expect verdicts("(x+1)^2", lines) == "unchecked, mistake"
  last = checked("(x+1)^2", lines).findings[2]
  expect last.reason
    == "it doesn't follow from line 1, so this step or an unchecked one between them is wrong"
  expect last.expected == "x^2 + 2*x + 1"
}

test "what's expected is left out if it's too long to help" {
  (above, size) = each(("(x+1)^30", some(418)), ("(x+1)^60", none))
  last = checked(above, [rearranged("x")]).findings[1]
  expect last.verdict is :mistake and last.expected?.size == size
}

// The model keeps a polynomial in x as its list of coefficients. It works the solution as the tutor
// wrote it, and beside it as it should have been.
type Coefficient = Int where -2 <= it <= 2
type Move = tidy | differentiate | negate_x | evaluate(Coefficient)
data Turn { move: Move, slip: (Coefficient, Coefficient)? }

fn moved(line: [Int; 4], move: Move) -> [Int; 4] {
  [a, b, c, d] = line
  match move {
    :tidy => line
    :differentiate => [b, 2 * c, 3 * d, 0]
    :negate_x => [a, -b, c, -d]
    :evaluate(x) => [a + b * x + c * x * x + d * x * x * x, 0, 0, 0]
  }
}

fn typed(line: [Int; 4]) -> Text { "{line[0]} + x({line[1]} + x({line[2]} + {line[3]}x))" }

test "verdicts agree with working the solution twice" (start: [Coefficient; 4], turns: List<Turn>) {
  first = [Int(start[0]), Int(start[1]), Int(start[2]), Int(start[3])]
  var written = copy first, right = first, lines = List<Line>(), wanted = List<Verdict>()
  for turn in [Turn { move: :tidy, slip: none }] + copy turns.first_items(90) {
    (written, right) = (moved(written, turn.move), moved(right, turn.move))
    sound = written
    if turn.slip is some((constant, slope)) {
      written[0] += constant

      // An x that appears from nowhere in a substitution would be read as a name.
      if turn.move is :tidy | :differentiate { written[1] += slope }
    }

    wanted.push(
      if written != sound { :mistake } else if written != right { :inherited } else { :correct }
    )
    lines.push(match turn.move {
      :tidy => rearranged(typed(written))
      :differentiate => differentiated("x", typed(written))
      :negate_x => substituted([("x", "-x")], typed(written))
      :evaluate(x) => substituted([("x", "{x}")], typed(written))
    })
  }

  findings = checked(typed(first), lines).findings
  expect findings[1..].map(finding => finding.verdict) == wanted
  for at, finding in findings {
    expect finding.inherits.all(line => line <= at and findings[line - 1].verdict is :mistake)
  }
}

// The model below has several letters, fractions and every kind of step. For each mistake, it also
// works the solution as it would have been without that one, to see which lines it changes.
data Linear { slope: Ratio, letter: Letter, offset: Ratio }

fn Linear.sum(self) -> Sum {
  constant(@slope.value()).times(@letter.sum()).plus(constant(@offset.value()))
}

type Method =
  | rearrange
  | differentiate(Letter)
  | integrate(Letter)
  | integrate_between(Letter, Linear, Linear)
  | substitute(Letter, Linear)
  | swap_x_and_theta
  | name_as_u(Letter, offset: Ratio, is_partial: Bool)

// What a substitution replaces.
fn Method.values(self) -> List<(Letter, Sum)> {
  match self {
    :substitute(letter, value) => [(letter, value.sum())]
    :name_as_u(letter, offset, _) => [(Letter.u, letter.sum().plus(constant(offset.value())))]
    :swap_x_and_theta => [(Letter.x, Letter.theta.sum()), (Letter.theta, Letter.x.sum())]
    else => []
  }
}

fn Method.letters(self) -> List<Letter> {
  match self {
    :differentiate(letter) | :integrate(letter) | :integrate_between(letter, _, _) => [letter]
    else => @values().map(pair => pair.0)
  }
}

fn Method.applied_to(self, above: Sum) -> Sum {
  match self {
    :rearrange => above
    :differentiate(letter) => above.derivative(letter)
    :integrate(letter) => above.integral(letter)
    :integrate_between(letter, from, to) => {
      integral = above.integral(letter)
      integral.replaced([(letter, to.sum())]).minus(integral.replaced([(letter, from.sum())]))
    }
    else => above.replaced(@values())
  }
}

fn Method.line(self, expression: Str) -> Line {
  match self {
    :rearrange => rearranged(expression)
    :differentiate(letter) => differentiated(letter.typed, expression)
    :integrate(letter) => integrated(letter.typed, expression)
    :integrate_between(letter, from, to) =>
      integrated_between(letter.typed, from.sum().typed(), to.sum().typed(), expression)
    else =>
      substituted(@values().map(((letter, value)) => ("{letter.typed}", value.typed())), expression)
  }
}

// What a tutor writes who makes no mistake.
fn Method.done_well(self, above: Sum) -> Sum {
  :name_as_u(letter, offset, is_partial) = self else return @applied_to(above)
  if above.has(:u) { return @applied_to(above) }
  left = if is_partial { above.replaced([(Letter.theta, Sum {})]) } else { Sum {} }
  in_u = Letter.u.sum().minus(constant(offset.value()))
  above.minus(left).replaced([(letter, in_u)]).plus(left)
}

// What `written` should have been. An antiderivative keeps whichever constant the tutor chose.
fn Method.mended(self, above: Sum, written: Sum) -> Sum {
  worked = @applied_to(above)
  if self is :integrate(letter) {
    worked.plus(written.replaced([(letter, Sum {})]))
  } else {
    worked
  }
}

type Lapse = extra(Term) | tiny(Term) | imaginary_zero(Term) | wrong_sign | undo_latest_mistake
type Unreadable = line | step
data Stroke { method: Method, lapse: Lapse?, unreadable: Unreadable?? }

// `unreadable` is optional twice over, so that most drawn lines can be read.
fn Stroke.hides(self, part: Unreadable) -> Bool {
  @unreadable == some(some(part)) and (part is :line or @method is :substitute(_, _))
}

fn Stroke.line(self, written: Sum) -> Line {
  if @hides(:step) and @method is :substitute(letter, value) {
    return substituted([("{letter.typed}", "({value.sum().typed()})ln(e)")], written.typed())
  }

  @method.line(if @hides(:line) { "({written.typed()})ln(e)" } else { written.typed() })
}

// The current line, as it would be if the mistake on line `number` hadn't been made. It's none
// where NOTES.md says that this can't be told.
data Twin { number: Int, line: Sum? }

data Working {
  line: Sum,  // what the tutor means, whether or not it can be read
  known: Sum?,  // the same, or if it can't be read, what the last line that can should have led to
  is_complex: Bool = false,  // whether θ is typed as i or j
  is_read: Bool = true,
  size: Int = 1,
  twins: List<Twin> = [],
  names: List<Letter> = [],
  unwritten_names: List<Letter> = [],
  dependents: List<Letter> = [],
  parts: List<Letter> = [],
  meanings: List<(Letter, Sum)> = [],
}

fn Working.next_line(self, stroke: Stroke) -> Sum {
  sound = stroke.method.done_well(@line)
  match stroke.lapse else return sound {
    :extra(term) => sound.plus(term.sum())
    :tiny(term) => sound.plus(term.sum().times(constant(paper.ratio(1, 1 << 62))))
    :imaginary_zero(term) => {
      square = Letter.theta.sum().times(Letter.theta.sum())
      sound.plus(term.sum()).plus(term.sum().times(square))
    }
    :wrong_sign => Sum {}.minus(sound)
    :undo_latest_mistake => stroke.method.done_well(@twins.last()?.line else @line)
  }
}

fn Working.brings_in(self, letter: Letter, stroke: Stroke, written: Sum) -> Bool {
  @known?.has(letter) != true and (stroke.hides(:line) or written.has(letter))
}

fn Working.is_name(self, letter: Letter) -> Bool { (@names + @unwritten_names).has(letter) }

// Returns whether the step brings in a letter.
fn Working.learn_names(edit self, stroke: Stroke, written: Sum) -> Bool {
  var is_naming = false
  for (letter, value) in stroke.method.values() {
    parts = Letter.all.filter(part => value.has(part))
    if @brings_in(letter, stroke, written) {
      is_naming = true
      @names.push(letter)
      @meanings.retain(((other, meaning)) => other != letter and not meaning.has(letter))
    } else {
      // A value that can't be read may have other letters.
      has_letters = stroke.hides(:step) or not parts.is_empty()
      if not has_letters or stroke.method.letters().any(other => value.has(other)) { continue }
      if @known?.has(letter) != true { @unwritten_names.push(letter) }
      if @dependents.has(letter) {
        @dependents.extend(parts.filter(part => not @parts.has(part)))
      }
    }

    @dependents.push(letter)
    @parts.extend(parts)
  }

  is_naming
}

// Every value is linear, so an equation can be solved for any letter that it has.
fn Working.learn_meanings(edit self, stroke: Stroke, written: Sum) {
  for (letter, value) in stroke.method.values() {
    is_tie = @brings_in(letter, stroke, written) or value.degree() > 0
    if not is_tie or stroke.method.letters().any(other => value.has(other)) { continue }
    gap = letter.sum().minus(value).replaced(@meanings)
    unknowns = Letter.all.filter(other => gap.has(other) and (other == letter or value.has(other)))
    unknown = if gap.has(letter) { letter } else { unknowns.first() else continue }
    scale = gap.derivative(unknown).terms[[0, 0, 0]].reciprocal() else panic("it has the letter")
    solved = [(unknown, unknown.sum().minus(gap.times(constant(scale))))]
    @meanings =
      @meanings.map(((other, meaning)) => (other, meaning.replaced(solved))) + copy solved[..]
  }
}

fn Working.clashes(self, stroke: Stroke, written: Sum) -> Bool {
  above = @known else return false
  values = stroke.method.values().filter(((letter, _)) => {
    above.has(letter) or (@brings_in(letter, stroke, written) and not @names.has(letter))
  })

  tied = @dependents + @parts
  involved = Letter.all.filter(letter => {
    above.has(letter) or values.any(((key, value)) => key == letter or value.has(letter))
  })

  has_pair =
    involved.any(one => involved.any(other => one != other and @may_vary_together(one, other)))
  values.any(((letter, value)) => {
    is_number = @names.has(letter)
      and not @meanings.any(((other, meaning)) => other == letter and meaning.degree() > 0)
    tied.has(letter)
      and letter.sum().replaced(@meanings) != value.replaced(@meanings)
      and (has_pair or is_number)
  })
}

fn Working.is_tied(self, method: Method, line: Sum) -> Bool {
  acted_on = method.letters()
  is_calculus = method.values().is_empty()
  not acted_on.is_empty() and Letter.all.any(letter => {
    line.has(letter)
      and not acted_on.has(letter)
      and (@names.has(letter) or (is_calculus and @may_vary_together(letter, acted_on[0])))
  })
}

fn Working.may_vary_together(self, one: Letter, other: Letter) -> Bool {
  [one, other].all(letter => @dependents.has(letter) or @parts.has(letter))
    and [one, other].any(letter => @dependents.has(letter))
}

// Returns the verdict that the line should get, and the mistakes that it inherits.
fn Working.write(edit self, stroke: Stroke, written: Sum) -> (Verdict, List<Int>) {
  method = stroke.method
  clashes = @clashes(stroke, written)
  is_naming = @learn_names(stroke, written)
  is_murky = stroke.hides(:step) or (@known is some(known) and @is_tied(method, known))
  @move_twins(method, written, can_tell: not is_naming and not is_murky)

  @size += 1
  verdict = if is_murky or stroke.hides(:line) {
    :unchecked
  } else {
    @judge(method, written, is_naming, clashes)
  }

  if not clashes and not stroke.hides(:step) { @learn_meanings(stroke, written) }
  @known = if not stroke.hides(:line) {
    written
  } else if is_naming or is_murky or method is :integrate(_) {
    none
  } else {
    @known.map(known => method.applied_to(known))
  }

  (@line, @is_read) = (written, not stroke.hides(:line))
  if @without_mistakes() == written { @twins.clear() }
  inherits = @twins.map(twin => twin.number).filter(number => number < @size)
  (if verdict is :correct and not inherits.is_empty() { :inherited } else { verdict }, inherits)
}

// Each twin takes the same step, and has the same thing added to it.
fn Working.move_twins(edit self, method: Method, written: Sum, can_tell: Bool) {
  added = written.minus(method.applied_to(@line))
  @twins = @twins.map(twin => {
    line = twin.line else return twin
    is_told = can_tell and not @is_tied(method, line.minus(@line))
    Twin { ..twin, line: if is_told { method.applied_to(line).plus(added) } else { none } }
  })

  @twins.retain(twin => twin.line != written)
}

// Judges a line that can be read, and gives it a twin if it's a mistake.
fn Working.judge(
  edit self,
  method: Method,
  written: Sum,
  is_naming: Bool,
  clashes: Bool,
) -> Verdict {
  above = @known else return :unchecked
  if method is :integrate(_) and @is_tied(method, written) { return :unchecked }
  if is_naming and method.letters().any(letter => above.has(letter)) { return :unchecked }

  mended = method.mended(above, written)
  follows = if is_naming { method.applied_to(written) == above } else { written == mended }
  if follows {
    is_by_name = method.values().is_empty()
      and method is not :differentiate(_)
      and method.letters().any(letter => @is_name(letter))
    return if @is_read and not clashes and not is_by_name { :correct } else { :unchecked }
  }

  gap = if is_naming { method.applied_to(written).minus(above) } else { written.minus(mended) }
  if gap.replaced(@meanings) == Sum {} { return :unchecked }
  if @is_complex
      and gap.with_imaginary(:theta).replaced(@meanings).with_imaginary(:theta) == Sum {} {
    return :unchecked
  }

  if method.values() is [(name, value)] and @is_name(name) and not above.has(name) {
    restored = method.applied_to(written)
    if Letter.all.any(by => value.has(by) and restored.times(value.derivative(by)) == above) {
      return :unchecked
    }
  }

  @twins.push(Twin { number: @size, line: if is_naming { none } else { mended } })
  :mistake
}

fn Working.without_mistakes(self) -> Sum? {
  var right = copy @line
  for twin in @twins { right = right.plus(try twin.line).minus(@line) }
  right
}

// Within these sizes, no step is too large to check.
fn is_small(line: Sum) -> Bool { line.degree() <= 5 and line.typed().size <= 450 }

// A letter whose square may be -1.
type Unit = i | j

test "each line gets the model's verdict, and inherits just the mistakes that change it" (
  start: [Term; 3],
  strokes: List<Stroke>,
  unit: Unit?,
) {
  first = paper.sum_of(start)
  var working = Working { line: first, known: first, is_complex: unit is not none }
  var lines = List<Line>(), wanted = List<(Verdict, List<Int>)>()
  for stroke in strokes.first_items(12) {
    written = working.next_line(stroke)
    if not is_small(written) { continue }
    lines.push(stroke.line(written))
    wanted.push(working.write(stroke, written))
  }

  if lines.is_empty() { return }
  solution = json.encode(Solution { title: "Test", lines: [given(first.typed())] + lines })
  findings = check(json.decode<Solution>(solution.replace("θ", unit?.name else "θ"))).findings
  expect findings[1..].map(finding => (finding.verdict, finding.inherits)) == wanted
}

// This uses none of the model's rules. It only knows what the tutor did.
test "good work is never blamed, and bad work is never passed" (
  start: [Term; 3],
  strokes: List<Stroke>,
) {
  first = paper.sum_of(start)
  var above = copy first, lines = List<Line>(), is_good = List<Bool>()
  for stroke in strokes.first_items(12) {
    method = stroke.method
    written = Working { line: above, known: none }.next_line(stroke)
    if not is_small(written) { continue }
    is_naming =
      not method.values().is_empty() and not method.letters().any(letter => above.has(letter))
    is_good.push(
      written == method.mended(above, written)
        or (is_naming and method.applied_to(written) == above)
    )
    lines.push(stroke.line(written))
    above = written
  }

  if lines.is_empty() { return }
  var has_unseen_fault = false
  for at, finding in checked(first.typed(), lines).findings[1..] {
    if finding.verdict is :correct | :inherited { expect is_good[at] }

    // A fault in a line that can't be read is found at the next line that can.
    if finding.verdict is :mistake { expect not is_good[at] or has_unseen_fault }
    has_unseen_fault = lines[at].expression.contains("ln") and (has_unseen_fault or not is_good[at])
  }
}

// With the server stopped, this gives a draft the verdicts of an earlier build that passed every
// step.
fn save_as_all_correct(id: Str, solution: Solution) {
  findings = List.filled_by(solution.lines.size, at => Finding {
    verdict: if at == 0 { :given } else { :correct },
    inherits: [],
  })

  store = database.open_in("data")
  operator = store.operator()
  with saved_state.Store = take store {
    database.change(rules.no_caller(), (state, tx) => {
      (course, tutor) = state.enrolments.all()
          .keys()
          .first_where(key => { state.enrolments.get(key) == :tutor })
        else panic("the class has a tutor")
      tx.act_for(operator, tutor)
      state.drafts.put((course, id), Private(course, Draft(Checked { solution, findings })))
    })

    database.close()
  }
}

test "a step that an earlier build passed doesn't reach students on its word" with scenarios {
  (slope, refusal) = each(("2x + 6", "has_mistake"), ("sin(x)", "needs_approval"))
  is_correction = each(false, true)
  with_server(() => {
    class = open_class("ann")
    id = class.write(worked())
    if is_correction { expect class.release(id, 1, "now", "now").status() == 200 }
    kill()
    main_host().run_function(() => save_as_all_correct(id, worked(slope: slope)))
    start([])
    expect class.tutor.get("{class.path}/drafts/{id}").text_at("findings.2.verdict") == "correct"

    for (revision, error) in [(1, "outdated_findings"), (2, refusal)] {
      reply = if is_correction {
        class.correct(id, revision)
      } else {
        class.release(id, revision, "now", "now")
      }

      expect not class.read(id).contains(slope) and reply.text_at("error") == error
      expect class.revise(id, revision, worked(slope: slope)).status() == 200
    }
  })
}

test "a copy is checked afresh, and its original keeps an earlier build's findings" with scenarios {
  with_server(() => {
    class = open_class("ann")
    id = class.write(worked())
    kill()
    main_host().run_function(() => save_as_all_correct(id, worked(slope: "2x + 6")))
    start([])
    expect class.copy_draft(class.lecturer, id, 1, class.id()).int_at("first_mistake") == 3
    expect class.tutor.get("{class.path}/drafts/{id}").text_at("findings.2.verdict") == "correct"
  })
}

test "a copy keeps only the approvals of steps that are still unchecked" {
  lines = [given("x"), rearranged("x"), rearranged("2x"), rearranged("2x^2/x"), rearranged("2x")]
  solution = Solution { title: "Test", lines }

  // An earlier build could check none of these, and a lecturer approved all but the last.
  findings = List.filled(lines.size, Finding { verdict: :unchecked, inherits: [] })
  var original = Draft(Checked { solution, findings })
  for line in 2..=4 { expect original.approve(line) }
  expect original.copy_with_approvals(check(solution)).approved == [4]
}
