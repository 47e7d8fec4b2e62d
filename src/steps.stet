// Judges each step against the line above it as that's written, whether or not it's right.
import ./algebra/notation { DivisionByZero, Unreadable }
import ./algebra/polynomial { Budget, Polynomial, TooLarge }
import ./names { Names }
import ./solution { Line, Step }

pub type Outcome = given | follows | wrong(Slip) | unknown(reason: Text)

// Where they're known, `expected` is what the step should have given, and `error` is how far from
// that the line is.
pub data Slip { reason: Text, expected: Polynomial? = none, error: Polynomial? = none }

// A step whose own expressions have been read.
type Operation =
  | keep
  | substitute(values: Map<Text, Polynomial>)
  | differentiate(letter: Text)
  | integrate(letter: Text)
  | integrate_between(letter: Text, from: Polynomial, to: Polynomial)

fn read_operation(step: Step, edit budget: Budget) -> Operation {
  match step {
    :start | :rearrange => :keep
    :substitute(substitution) => {
      var values = Map<Text, Polynomial>()
      for letter, text in substitution.values {
        values[letter] = notation.read_polynomial(text, edit budget)
      }

      :substitute(values)
    }
    :differentiate(differentiation) => :differentiate(differentiation.variable)
    :integrate(integration) => {
      limits = integration.limits else return :integrate(integration.variable)
      from = notation.read_polynomial(limits.from, edit budget)
      to = notation.read_polynomial(limits.to, edit budget)
      :integrate_between(integration.variable, from, to)
    }
  }
}

fn Operation.apply(self, to: Polynomial, edit budget: Budget) -> Polynomial {
  match self {
    :keep => to
    :substitute(values) => to.substituted(values, edit budget)
    :differentiate(letter) => to.derivative(letter, edit budget)
    :integrate(letter) => to.integral(letter, edit budget)
    :integrate_between(letter, lower, upper) => {
      integral = to.integral(letter, edit budget)
      at_upper = integral.substituted(Map.of_pairs([(letter, upper)]), edit budget)
      at_lower = integral.substituted(Map.of_pairs([(letter, lower)]), edit budget)
      at_upper.minus(at_lower, edit budget)
    }
  }
}

type Attempt<T> = done(T) | stuck(reason: Text) | undefined

// Each piece of work has its own budget, so a heavy line can't stop another from being checked.
fn attempt<T: Owned>(
  work: fn(edit Budget) -> T fails Unreadable | TooLarge | DivisionByZero,
) -> Attempt<T> {
  var budget = Budget()
  :done(work(edit budget) catch failure {
    return match failure {
      Unreadable(unreadable) => :stuck(unreadable.reason)
      TooLarge(_) => :stuck("it's too large to work out")
      DivisionByZero(_) => :undefined
    }
  })
}

fn read_line(line: Line) -> Attempt<Polynomial> {
  attempt(budget => notation.read_polynomial(line.expression, edit budget))
}

fn read_step(line: Line) -> Attempt<Operation> {
  claim if result is :done(operation) {
    (operation is :substitute(_)) == (line.step is :substitute(_))
      and (operation is :keep) == (line.step is :start | :rearrange)
  }

  attempt(budget => read_operation(line.step, edit budget))
}

fn Operation.worked_on(self, value: Polynomial) -> Attempt<Polynomial> {
  attempt(budget => @apply(value, edit budget))
}

// What `line` has, and what its step says that it should have, with no regard to any other line.
// It's none if something can't be read or worked out.
spec fn sides(above: Line, line: Line) -> (Polynomial, Polynomial)? {
  :done(from) = read_line(above) else return none
  :done(written) = read_line(line) else return none
  :done(operation) = read_step(line) else return none
  if line.step is :substitute(_) and brings_in_letter(line.step, from, written) {
    :done(restored) = operation.worked_on(written) else return none
    return (restored, from)
  }

  :done(expected) = operation.worked_on(from) else return none
  (if operation is :integrate(letter) { written.terms_with(letter) } else { written }, expected)
}

// Whether `line` is what its step makes of `above`.
pub spec fn is_right(above: Line, line: Line) -> Bool? {
  (found, expected) = sides(above, line) else return none
  found == expected
}

// It's wrong as written, but shown to be right if the square of i is -1, or if that of j is.
pub spec fn needs_imaginary(above: Line, line: Line) -> Bool {
  opaque
  (found, expected) = sides(above, line) else return false
  found != expected and Names().show_equal_if_imaginary(found, expected)
}

spec fn brings_in_letter(step: Step, from: Polynomial, written: Polynomial) -> Bool {
  step.letters().any(letter => written.has_letter(letter) and not from.has_letter(letter))
}

// Whether the step to `line` makes the letter a name.
pub spec fn brings_in(above: Line, line: Line, letter: Str) -> Bool {
  :substitute(substitution) = line.step else return false
  :done(from) = read_line(above) else return false
  :done(written) = read_line(line) else return false
  substitution.values.has(letter) and written.has_letter(letter) and not from.has_letter(letter)
}

pub spec fn integrates_by_name(lines: [Line], at: Int) -> Bool {
  if not (0 <= at < lines.size) { return false }
  :integrate(integration) = lines[at].step else return false
  any earlier in 1..at {
    brings_in(lines[earlier - 1], lines[earlier], integration.variable)
  }
}

pub spec fn can_be_read(line: Line) -> Bool { read_line(line) is :done(_) }

pub spec fn divides_by_zero(line: Line) -> Bool {
  read_line(line) is :undefined or read_step(line) is :undefined
}

// What a line is worth. If it couldn't be read, then that's worked out from the last one that
// could, which is `read_at`.
data Known { value: Polynomial, read_at: Int }

// The lines that have been judged so far.
pub type Chain {
  size: Int = 0,
  last: Known? = none,
  names: Names = Names(),
  last_step: Step = :start,
  last_expression: Text = "",
  last_operation: Operation? = none,  // none if there's no telling what it does to an error
}
  claim if @last is some(known) { known.read_at <= @size }

pub fn Chain.new() -> Chain {
  claim not result.has_names()

  Chain {}
}

pub spec fn Chain.has_names(self) -> Bool { not @names.is_empty() }

pub spec fn Chain.has_name(self, letter: Str) -> Bool { @names.has(letter) }

pub spec fn Chain.ends_with(self, line: Line) -> Bool {
  match read_line(line) {
    :done(value) =>
      @last is some(known) and known.read_at == @size and identical(known.value, value)
    else => @last is not some(known) or known.read_at < @size
  }
}

// It's wrong as written, but shown to be right by what the chain's letters stand for, with or
// without a square that's -1.
pub spec fn Chain.needs_meanings(self, above: Line, line: Line) -> Bool {
  opaque
  (found, expected) = sides(above, line) else return false
  found != expected
    and (@names.show_equal(found, expected) or @names.show_equal_if_imaginary(found, expected))
}

// The chain of the first `count` lines.
pub spec fn chain_of(lines: [Line], count: Int) -> Chain? {
  if not (1 <= count <= lines.size) { return Chain() }
  chain_of(lines, count - 1)?.followed_by(lines[count - 1])
}

// Only claims use this, since they can't edit a chain.
fn Chain.followed_by(self, line: Line) -> Chain? {
  var next = copy self
  _ = next.judge(line)
  next
}

pub fn Chain.judge(edit self, line: Line) -> Outcome {
  claim @ends_with(line)
  claim if @has_names() { (old self).has_names() or line.step is :substitute(_) }
  claim if result is :given { line.step is :start }

  // A name stays one, and an integration by it never follows.
  claim every letter: Text {
    if (old self).has_name(letter) { @has_name(letter) }
  }

  claim every above: Line, letter: Text {
    if (old self).ends_with(above) and brings_in(above, line, letter) { @has_name(letter) }
  }

  claim if result is :follows and line.step is :integrate(by) { not @has_name(by.variable) }
  claim every above: Line {
    if (old self).ends_with(above) {
      match result {
        :given => true
        :follows => is_right(above, line) == true
        :wrong(_) =>
          is_right(above, line) == false or divides_by_zero(line) or not can_be_read(above)
        :unknown(_) => is_right(above, line) is none
          or needs_imaginary(above, line)
          or line.step is :substitute(_)
          or (@has_names()
            and (line.step is not :rearrange or (old self).needs_meanings(above, line)))
      }
    }
  }

  @size += 1
  @last_step = line.step
  @last_operation = none
  text_above = replace(edit @last_expression, line.expression)
  above = @last.take()
  reading = read_line(line)
  if reading is :done(value) { @last = Known { value, read_at: @size } }

  new_letters = line.step.letters().filter(letter => not was_there(letter, above))
  new_names = names_brought_in(line.step, above, reading)
  step_reading = read_step(line)
  clashes = step_reading is :done(:substitute(values))
    and above is some(known)
    and @names.clash(new_names, values, known.value)
  @names.add(new_letters, new_names, line.step)

  operation = match step_reading {
    :done(operation) => operation
    :stuck(reason) if reading is not :undefined =>
      return :unknown("the step can't be read: {reason}")
    else => return division_by_zero()
  }

  is_confused = above is some(known) and @names.confuse(line.step, known.value)
  if new_names.is_empty() and not is_confused { @last_operation = operation }

  var outcome = match reading {
    :undefined => division_by_zero()
    _ if line.step is :start => :given
    _ if is_confused => depends_on_name("the line above")
    :done(written) if operation is :integrate(_) and @names.confuse(line.step, written) =>
      depends_on_name("this line")
    :stuck(reason) => {
      if above is some(known) and new_names.is_empty() { @last = known.carried_through(operation) }
      :unknown("this line can't be read: {reason}")
    }
    :done(written) => match above {
      none => above_is_unread(text_above)
      some(known) if new_names.is_empty() => judge_step(known, operation, written, @size, @names)
      some(known) => judge_naming(known, line.step, operation, written, @size, @names)
    }
  }

  if outcome is :wrong(_) and above is some(known) and reading is :done(written) {
    if change_of_variable(known, operation, written, @names) is some(reason) {
      outcome = :unknown(reason)
    }
  }

  if outcome is :follows and above?.read_at != @size - 1 { outcome = above_is_unread(text_above) }

  if clashes and outcome is :follows {
    return :unknown("the values may not agree with an earlier substitution")
  }

  if outcome is :follows and line.step is :integrate(by) and @names.has(by.variable) {
    return by_name(by.variable)
  }

  if not clashes and operation is :substitute(values) { @names.learn(new_names, values) }
  outcome
}

// What an error in the line above has become in the line that was just judged, if that can be told.
// Every operation is linear, so it acts on each error separately from the rest of the line.
pub fn Chain.carry_error(self, error: Polynomial, edit budget: Budget) -> Polynomial? {
  claim if result is some(carried) { budget.has_paid_for(carried, old budget) }

  operation = try @last_operation
  if @names.confuse(@last_step, error) { return none }
  match operation {
    :keep => error.copied(edit budget)
    else => operation.apply(error, edit budget)
  } catch TooLarge {} {
    return none
  }
}

// A line that can't be read may have any letter.
fn names_brought_in(step: Step, above: Known?, reading: Attempt<Polynomial>) -> List<Text> {
  claim if step is not :substitute(_) { result.is_empty() }
  claim if step is :substitute(substitution)
      and above is some(known)
      and reading is :done(written) {
    result.is_empty() != brings_in_letter(step, known.value, written)
      and every letter, _ in substitution.values {
        if written.has_letter(letter) and not known.value.has_letter(letter) { result.has(letter) }
      }
  }

  if step is not :substitute(_) { return [] }
  step.letters().filter(letter => {
    is_absent = reading is :done(written) and not written.has_letter(letter)
    not was_there(letter, above) and not is_absent
  })
}

fn was_there(letter: Str, above: Known?) -> Bool {
  above is some(known) and known.value.has_letter(letter)
}

fn division_by_zero() -> Outcome { :wrong(Slip { reason: "it divides by zero" }) }

// The first line has no reason of its own, so this passes on how to write a product.
fn above_is_unread(text: Str) -> Outcome {
  claim result is :unknown(_)

  advice = notation.doubtful_product(text) else return :unknown("the line above can't be read")
  :unknown("the line above can't be read: {advice}")
}

fn depends_on_name(which: Str) -> Outcome {
  :unknown("{which} has a letter that a substitution ties to another, so put that back first")
}

// A line has no dx, so nothing says whether the tutor allowed for the change of variable.
fn by_name(name: Str) -> Outcome {
  :unknown("it integrates by the name {name}, so check the factor for d{name}, and any limits")
}

fn too_large() -> Outcome { :unknown("the step is too large to work out") }

// Works out what a line that can't be read should be worth, so that it can't hide a mistake.
fn Known.carried_through(self, operation: Operation) -> Known? {
  if operation is :integrate(_) { return none }  // Its constant could be anything.
  :done(value) = operation.worked_on(@value) else return none
  Known { value, read_at: @read_at }
}

fn judge_step(
  above: Known,
  operation: Operation,
  written: Polynomial,
  number: Int,
  names: Names,
) -> Outcome {
  :done(expected) = operation.worked_on(above.value) else return too_large()
  found = if operation is :integrate(letter) { written.terms_with(letter) } else { written }
  compare(found, expected, above.read_at, number, names)
}

// A step that brings in names is right if putting their values back gives the line above.
fn judge_naming(
  above: Known,
  step: Step,
  operation: Operation,
  written: Polynomial,
  number: Int,
  names: Names,
) -> Outcome {
  if step.letters().any(letter => above.value.has_letter(letter)) {
    return :unknown("the step replaces one letter and brings in another, so make it two steps")
  }

  :done(restored) = operation.worked_on(written) else return too_large()
  match compare(restored, above.value, above.read_at, number, names) {
    // The error is in the old letters, which later steps won't act on.
    :wrong(slip) => :wrong(Slip { reason: slip.reason })
    outcome => outcome
  }
}

// In an integral, going from 2x(x^2 + 1)^3 to u^3 takes the 2x into du. If the step may be doing
// that, this says what to look at. It's none if that's too much to work out.
fn change_of_variable(
  above: Known,
  operation: Operation,
  written: Polynomial,
  names: Names,
) -> Text? {
  claim if result is not none { operation is :substitute(_) }

  :substitute(values) = operation else return none
  [name] = values.keys() else return none
  if above.value.has_letter(name) or not names.has(name) { return none }
  :done(restored) = operation.worked_on(written) else return none
  var budget = Budget()
  for letter in values[name].letters().keys().sorted() {
    slope = values[name].derivative(letter, edit budget) catch TooLarge {} { continue }
    product = restored.times(slope, edit budget) catch TooLarge {} { continue }
    if product == above.value {
      return "it only follows with a factor of d{name}/d{letter}, so check that it's part of an integral by {letter}"
    }
  }

  none
}

// Compares line `number` with what the steps since line `from` should have given.
fn compare(
  found: Polynomial,
  expected: Polynomial,
  from: Int,
  number: Int,
  names: Names,
) -> Outcome {
  claim result is not :given
  claim (result is :follows) == (found == expected)
  claim if result is :unknown(_) {
    (not names.is_empty() and names.show_equal(found, expected))
      or names.show_equal_if_imaginary(found, expected)
  }

  claim if result is :wrong(_) {
    not names.equate(found, expected) and names.imaginary_unit(found, expected) is none
  }

  if found == expected { return :follows }

  if names.equate(found, expected) {
    return :unknown("it only follows by what a letter stands for, so put that back first")
  }

  if names.imaginary_unit(found, expected) is some(unit) {
    return :unknown(
      "it only follows if the square of {unit} is -1, so check that {unit} is imaginary"
    )
  }

  reason = if from == number - 1 {
    "it doesn't follow from line {from}"
  } else {
    "it doesn't follow from line {from}, so this step or an unchecked one between them is wrong"
  }

  :wrong(Slip { reason, expected, error: difference(found, expected) })
}

fn difference(found: Polynomial, expected: Polynomial) -> Polynomial? {
  var budget = Budget()
  found.minus(expected, edit budget) catch TooLarge {} { return none }
}
