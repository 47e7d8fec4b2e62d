// Solutions that are made of expressions, against a model that shares no algebra with the checker.
import json
import ../checker { Verdict, check }
import ../drafting {
  differentiated, given, integrated, integrated_between, rearranged, substituted,
}
import ../marking { checked }
import ../paper { Letter, Ratio, Sum, Term, constant }
import ../solution { Line, Solution }

// The model has several letters, fractions and every kind of step. For each mistake, it also
// works the solution as it would have been without that one, to see which lines it changes.
data Linear { slope: Ratio, letter: Letter, offset: Ratio }

fn Linear.sum(self) -> Sum {
  constant(@slope.value()).times(@letter.sum()).plus(constant(@offset.value()))
}

type Method =
  | rearrange
  | differentiate(Letter)
  | integrate(Letter)
  | integrate_between(Letter, Linear, Linear)
  | substitute(Letter, Linear)
  | swap_x_and_theta
  | name_as_u(Letter, offset: Ratio, is_partial: Bool)

// What a substitution replaces.
fn Method.values(self) -> List<(Letter, Sum)> {
  match self {
    :substitute(letter, value) => [(letter, value.sum())]
    :name_as_u(letter, offset, _) => [(Letter.u, letter.sum().plus(constant(offset.value())))]
    :swap_x_and_theta => [(Letter.x, Letter.theta.sum()), (Letter.theta, Letter.x.sum())]
    else => []
  }
}

fn Method.letters(self) -> List<Letter> {
  match self {
    :differentiate(letter) | :integrate(letter) | :integrate_between(letter, _, _) => [letter]
    else => @values().map(pair => pair.0)
  }
}

fn Method.applied_to(self, above: Sum) -> Sum {
  match self {
    :rearrange => above
    :differentiate(letter) => above.derivative(letter)
    :integrate(letter) => above.integral(letter)
    :integrate_between(letter, from, to) => {
      integral = above.integral(letter)
      integral.replaced([(letter, to.sum())]).minus(integral.replaced([(letter, from.sum())]))
    }
    else => above.replaced(@values())
  }
}

fn Method.line(self, expression: Str) -> Line {
  match self {
    :rearrange => rearranged(expression)
    :differentiate(letter) => differentiated(letter.typed, expression)
    :integrate(letter) => integrated(letter.typed, expression)
    :integrate_between(letter, from, to) =>
      integrated_between(letter.typed, from.sum().typed(), to.sum().typed(), expression)
    else =>
      substituted(@values().map(((letter, value)) => ("{letter.typed}", value.typed())), expression)
  }
}

// What a tutor writes who makes no mistake.
fn Method.done_well(self, above: Sum) -> Sum {
  :name_as_u(letter, offset, is_partial) = self else return @applied_to(above)
  if above.has(:u) { return @applied_to(above) }
  left = if is_partial { above.replaced([(Letter.theta, Sum {})]) } else { Sum {} }
  in_u = Letter.u.sum().minus(constant(offset.value()))
  above.minus(left).replaced([(letter, in_u)]).plus(left)
}

// What `written` should have been. An antiderivative keeps whichever constant the tutor chose.
fn Method.mended(self, above: Sum, written: Sum) -> Sum {
  worked = @applied_to(above)
  if self is :integrate(letter) {
    worked.plus(written.replaced([(letter, Sum {})]))
  } else {
    worked
  }
}

type Lapse = extra(Term) | tiny(Term) | imaginary_zero(Term) | wrong_sign | undo_latest_mistake
type Unreadable = line | step
data Stroke { method: Method, lapse: Lapse?, unreadable: Unreadable?? }

// `unreadable` is optional twice over, so that most drawn lines can be read.
fn Stroke.hides(self, part: Unreadable) -> Bool {
  @unreadable == some(some(part)) and (part is :line or @method is :substitute(_, _))
}

fn Stroke.line(self, written: Sum) -> Line {
  if @hides(:step) and @method is :substitute(letter, value) {
    return substituted([("{letter.typed}", "({value.sum().typed()})ln(e)")], written.typed())
  }

  @method.line(if @hides(:line) { "({written.typed()})ln(e)" } else { written.typed() })
}

// The current line, as it would be if the mistake on line `number` hadn't been made. It's none
// where NOTES.md says that this can't be told.
data Twin { number: Int, line: Sum? }

data Working {
  line: Sum,  // what the tutor means, whether or not it can be read
  known: Sum?,  // the same, or if it can't be read, what the last line that can should have led to
  is_complex: Bool = false,  // whether θ is typed as i or j
  is_read: Bool = true,
  size: Int = 1,
  twins: List<Twin> = [],
  names: List<Letter> = [],
  unwritten_names: List<Letter> = [],
  dependents: List<Letter> = [],
  parts: List<Letter> = [],
  meanings: List<(Letter, Sum)> = [],
}

fn Working.next_line(self, stroke: Stroke) -> Sum {
  sound = stroke.method.done_well(@line)
  match stroke.lapse else return sound {
    :extra(term) => sound.plus(term.sum())
    :tiny(term) => sound.plus(term.sum().times(constant(paper.ratio(1, 1 << 62))))
    :imaginary_zero(term) => {
      square = Letter.theta.sum().times(Letter.theta.sum())
      sound.plus(term.sum()).plus(term.sum().times(square))
    }
    :wrong_sign => Sum {}.minus(sound)
    :undo_latest_mistake => stroke.method.done_well(@twins.last()?.line else @line)
  }
}

fn Working.brings_in(self, letter: Letter, stroke: Stroke, written: Sum) -> Bool {
  @known?.has(letter) != true and (stroke.hides(:line) or written.has(letter))
}

fn Working.is_name(self, letter: Letter) -> Bool { (@names + @unwritten_names).has(letter) }

// Returns whether the step brings in a letter.
fn Working.learn_names(edit self, stroke: Stroke, written: Sum) -> Bool {
  var is_naming = false
  for (letter, value) in stroke.method.values() {
    parts = Letter.all.filter(part => value.has(part))
    if @brings_in(letter, stroke, written) {
      is_naming = true
      @names.push(letter)
      @meanings.retain(((other, meaning)) => other != letter and not meaning.has(letter))
    } else {
      // A value that can't be read may have other letters.
      has_letters = stroke.hides(:step) or not parts.is_empty()
      if not has_letters or stroke.method.letters().any(other => value.has(other)) { continue }
      if @known?.has(letter) != true { @unwritten_names.push(letter) }
      if @dependents.has(letter) {
        @dependents.extend(parts.filter(part => not @parts.has(part)))
      }
    }

    @dependents.push(letter)
    @parts.extend(parts)
  }

  is_naming
}

// Every value is linear, so an equation can be solved for any letter that it has.
fn Working.learn_meanings(edit self, stroke: Stroke, written: Sum) {
  for (letter, value) in stroke.method.values() {
    is_tie = @brings_in(letter, stroke, written) or value.degree() > 0
    if not is_tie or stroke.method.letters().any(other => value.has(other)) { continue }
    gap = letter.sum().minus(value).replaced(@meanings)
    unknowns = Letter.all.filter(other => gap.has(other) and (other == letter or value.has(other)))
    unknown = if gap.has(letter) { letter } else { unknowns.first() else continue }
    scale = gap.derivative(unknown).terms[[0, 0, 0]].reciprocal() else panic("it has the letter")
    solved = [(unknown, unknown.sum().minus(gap.times(constant(scale))))]
    @meanings =
      @meanings.map(((other, meaning)) => (other, meaning.replaced(solved))) + copy solved[..]
  }
}

fn Working.clashes(self, stroke: Stroke, written: Sum) -> Bool {
  above = @known else return false
  values = stroke.method.values().filter(((letter, _)) => {
    above.has(letter) or (@brings_in(letter, stroke, written) and not @names.has(letter))
  })

  tied = @dependents + @parts
  involved = Letter.all.filter(letter => {
    above.has(letter) or values.any(((key, value)) => key == letter or value.has(letter))
  })

  has_pair =
    involved.any(one => involved.any(other => one != other and @may_vary_together(one, other)))
  values.any(((letter, value)) => {
    is_number = @names.has(letter)
      and not @meanings.any(((other, meaning)) => other == letter and meaning.degree() > 0)
    tied.has(letter)
      and letter.sum().replaced(@meanings) != value.replaced(@meanings)
      and (has_pair or is_number)
  })
}

fn Working.is_tied(self, method: Method, line: Sum) -> Bool {
  acted_on = method.letters()
  is_calculus = method.values().is_empty()
  not acted_on.is_empty() and Letter.all.any(letter => {
    line.has(letter)
      and not acted_on.has(letter)
      and (@names.has(letter) or (is_calculus and @may_vary_together(letter, acted_on[0])))
  })
}

fn Working.may_vary_together(self, one: Letter, other: Letter) -> Bool {
  [one, other].all(letter => @dependents.has(letter) or @parts.has(letter))
    and [one, other].any(letter => @dependents.has(letter))
}

// Returns the verdict that the line should get, and the mistakes that it inherits.
fn Working.write(edit self, stroke: Stroke, written: Sum) -> (Verdict, List<Int>) {
  method = stroke.method
  clashes = @clashes(stroke, written)
  is_naming = @learn_names(stroke, written)
  is_murky = stroke.hides(:step) or (@known is some(known) and @is_tied(method, known))
  @move_twins(method, written, can_tell: not is_naming and not is_murky)

  @size += 1
  verdict = if is_murky or stroke.hides(:line) {
    :unchecked
  } else {
    @judge(method, written, is_naming, clashes)
  }

  if not clashes and not stroke.hides(:step) { @learn_meanings(stroke, written) }
  @known = if not stroke.hides(:line) {
    written
  } else if is_naming or is_murky or method is :integrate(_) {
    none
  } else {
    @known.map(known => method.applied_to(known))
  }

  (@line, @is_read) = (written, not stroke.hides(:line))
  if @without_mistakes() == written { @twins.clear() }
  inherits = @twins.map(twin => twin.number).filter(number => number < @size)
  (if verdict is :correct and not inherits.is_empty() { :inherited } else { verdict }, inherits)
}

// Each twin takes the same step, and has the same thing added to it.
fn Working.move_twins(edit self, method: Method, written: Sum, can_tell: Bool) {
  added = written.minus(method.applied_to(@line))
  @twins = @twins.map(twin => {
    line = twin.line else return twin
    is_told = can_tell and not @is_tied(method, line.minus(@line))
    Twin { ..twin, line: if is_told { method.applied_to(line).plus(added) } else { none } }
  })

  @twins.retain(twin => twin.line != written)
}

// Judges a line that can be read, and gives it a twin if it's a mistake.
fn Working.judge(
  edit self,
  method: Method,
  written: Sum,
  is_naming: Bool,
  clashes: Bool,
) -> Verdict {
  above = @known else return :unchecked
  if method is :integrate(_) and @is_tied(method, written) { return :unchecked }
  if is_naming and method.letters().any(letter => above.has(letter)) { return :unchecked }

  mended = method.mended(above, written)
  follows = if is_naming { method.applied_to(written) == above } else { written == mended }
  if follows {
    is_by_name = method.values().is_empty()
      and method is not :differentiate(_)
      and method.letters().any(letter => @is_name(letter))
    return if @is_read and not clashes and not is_by_name { :correct } else { :unchecked }
  }

  gap = if is_naming { method.applied_to(written).minus(above) } else { written.minus(mended) }
  if gap.replaced(@meanings) == Sum {} { return :unchecked }
  if @is_complex
      and gap.with_imaginary(:theta).replaced(@meanings).with_imaginary(:theta) == Sum {} {
    return :unchecked
  }

  if method.values() is [(name, value)] and @is_name(name) and not above.has(name) {
    restored = method.applied_to(written)
    if Letter.all.any(by => value.has(by) and restored.times(value.derivative(by)) == above) {
      return :unchecked
    }
  }

  @twins.push(Twin { number: @size, line: if is_naming { none } else { mended } })
  :mistake
}

fn Working.without_mistakes(self) -> Sum? {
  var right = copy @line
  for twin in @twins { right = right.plus(try twin.line).minus(@line) }
  right
}

// Within these sizes, no step is too large to check.
fn is_small(line: Sum) -> Bool { line.degree() <= 5 and line.typed().size <= 450 }

// A letter whose square may be -1.
type Unit = i | j

test "each line gets the model's verdict, and inherits just the mistakes that change it" (
  start: [Term; 3],
  strokes: List<Stroke>,
  unit: Unit?,
) {
  first = paper.sum_of(start)
  var working = Working { line: first, known: first, is_complex: unit is not none }
  var lines = List<Line>(), wanted = List<(Verdict, List<Int>)>()
  for stroke in strokes.first_items(12) {
    written = working.next_line(stroke)
    if not is_small(written) { continue }
    lines.push(stroke.line(written))
    wanted.push(working.write(stroke, written))
  }

  if lines.is_empty() { return }
  solution = json.encode(Solution { title: "Test", lines: [given(first.typed())] + lines })
  findings = check(json.decode<Solution>(solution.replace("θ", unit?.name else "θ"))).findings
  expect findings[1..].map(finding => (finding.verdict, finding.inherits)) == wanted
}

// This uses none of the model's rules. It only knows what the tutor did.
test "good work is never blamed, and bad work is never passed" (
  start: [Term; 3],
  strokes: List<Stroke>,
) {
  first = paper.sum_of(start)
  var above = copy first, lines = List<Line>(), is_good = List<Bool>()
  for stroke in strokes.first_items(12) {
    method = stroke.method
    written = Working { line: above, known: none }.next_line(stroke)
    if not is_small(written) { continue }
    is_naming =
      not method.values().is_empty() and not method.letters().any(letter => above.has(letter))
    is_good.push(
      written == method.mended(above, written)
        or (is_naming and method.applied_to(written) == above)
    )
    lines.push(stroke.line(written))
    above = written
  }

  if lines.is_empty() { return }
  var has_unseen_fault = false
  for at, finding in checked(first.typed(), lines).findings[1..] {
    if finding.verdict is :correct | :inherited { expect is_good[at] }

    // A fault in a line that can't be read is found at the next line that can.
    if finding.verdict is :mistake { expect not is_good[at] or has_unseen_fault }
    has_unseen_fault = lines[at].expression.contains("ln") and (has_unseen_fault or not is_good[at])
  }
}
