// Judges each step against the line above it as that's written, whether or not it's right.
import ./algebra/equations
import ./algebra/notation
import ./algebra/polynomial { Budget, Polynomial, TooLarge }
import ./algebra/statement { Formula, Statement }
import ./names { Names }
import ./solution { Line, Placed, Step, place }
import ./steps/definitions {
  brings_in, brings_in_letter, can_be_read, compares_equations, divides_by_zero, gives_exactly,
  gives_value, has_doubtful_left, has_i_or_j, has_other_numbers, is_right, leaves_behind,
  may_change_roots, needs_chain_rule, needs_imaginary, sides, variable_gone,
}
import ./steps/readings { Attempt, Operation, gives_equation, input, output, read_line, read_step }
import ./steps/reasons

pub type Outcome = given | follows | wrong(Slip) | unknown(reason: Text)

// Where they're known, `expected` is what the step should have given, and `effect` is how the
// line differs from that.
pub data Slip { reason: Text, expected: Statement? = none, effect: Effect? = none }

// A mistake `adds` an error to an expression. It `replaces` the equation that the steps would give
// without it or any later mistake.
pub type Effect = adds(Polynomial) | replaces(Polynomial)

// What a line is worth. If it couldn't be read, then that's worked out from the last one that
// could, which is `read_at`.
data Known { statement: Statement, read_at: Int }

// The lines that have been judged so far.
pub type Chain {
  size: Int = 0,
  last: Known? = none,
  above: Statement? = none,  // the line before the last
  names: Names = Names(),
  valued: Set<Text> = Set(),  // the letters that substitutions have given values to
  last_step: Step = :start,
  last_has_equals: Bool = false,
  last_typed: Set<Text> = Set(),      // the letters on the last line, if it couldn't be read
  last_advice: Text? = none,          // how to mend the last line, if it couldn't be read
  last_operation: Operation? = none,  // none if there's no telling what it does to an error
}
  claim if @last is some(known) { known.read_at <= @size }

pub fn Chain.new() -> Chain {
  claim not result.has_names()
  claim every letter: Text { not result.has_valued(letter) }

  Chain {}
}

pub spec fn Chain.has_names(self) -> Bool { not @names.is_empty() }

pub spec fn Chain.has_name(self, letter: Str) -> Bool { @names.has(letter) }

pub spec fn Chain.has_valued(self, letter: Str) -> Bool { @valued.has(letter) }

// Whether `line` goes back from `above`, given the chain's substitutions.
pub spec fn Chain.sees_going_back(self, above: Placed, line: Placed) -> Bool {
  leaves_behind(above, line, line.step.letters().any(letter => @valued.has(letter)))
}

// Whether `line` is calculus after the value is put in, given the chain's substitutions.
pub spec fn Chain.sees_value_gone(self, above: Placed, line: Placed) -> Bool {
  variable_gone(above, line) is some(letter) and @valued.has(letter)
}

pub spec fn Chain.ends_with(self, line: Placed) -> Bool {
  @last_has_equals == line.expression.has('=') and match read_line(line) {
    :done(statement) =>
      @last is some(known) and known.read_at == @size and identical(known.statement, statement)
    else => @last is not some(known) or known.read_at < @size
  }
}

// It's wrong as written, but shown to be right by what the chain's letters stand for, with or
// without a square that's -1.
pub spec fn Chain.needs_meanings(self, above: Placed, line: Placed) -> Bool {
  opaque
  if line.step is :reject { return false }
  (found, expected) = sides(above, line) else return false
  if compares_equations(above, line) {
    return equations.are_equivalent(expected, found) == false
      and @names.show_equivalent(expected, found)
  }

  found != expected
    and (@names.show_equal(found, expected) or @names.show_equal_if_imaginary(found, expected))
}

// The chain of the first `count` lines.
pub spec fn chain_of(lines: [Line], count: Int) -> Chain? {
  if not (1 <= count <= lines.size) { return Chain() }
  chain_of(lines, count - 1)?.followed_by(lines, count - 1)
}

// Only claims use this, since they can't edit a chain.
fn Chain.followed_by(self, lines: [Line], at: Int) -> Chain? {
  var next = copy self
  _ = next.judge(place(lines, at))
  next
}

pub fn Chain.judge(edit self, line: Placed) -> Outcome {
  claim @ends_with(line)
  claim if @has_names() { (old self).has_names() or line.step is :substitute(_) }
  claim if result is :given { line.step is :start }
  claim if result is :follows { line.step is not :reject }

  // A name stays one, and an integration by it never follows.
  claim every letter: Text {
    if (old self).has_name(letter) { @has_name(letter) }
  }

  claim every above: Placed, letter: Text {
    if (old self).ends_with(above) and brings_in(above, line, letter) { @has_name(letter) }
  }

  claim every above: Placed {
    if (old self).ends_with(above) and result is :follows { not may_change_roots(above, line) }
  }

  claim every above: Placed {
    if (old self).ends_with(above) and result is :follows { not has_other_numbers(above, line) }
  }

  // A substitution that goes back is unchecked, unless it divides by zero. So is calculus after the
  // value is put in, and a derivative by another letter.
  claim every letter: Text {
    @has_valued(letter) == ((old self).has_valued(letter) or gives_value(line.step, letter))
  }

  claim every above: Placed {
    if (old self).ends_with(above)
        and ((old self).sees_going_back(above, line)
          or (old self).sees_value_gone(above, line)
          or needs_chain_rule(line)) {
      result is :unknown(_) or (result is :wrong(_) and divides_by_zero(line))
    }
  }

  claim if result is :follows and line.step is :integrate(by) { not @has_name(by.variable) }
  claim every above: Placed {
    if (old self).ends_with(above) {
      match result {
        :given => true
        :follows => is_right(above, line) == true and not has_doubtful_left(above, line)
        :wrong(_) =>
          is_right(above, line) == false or divides_by_zero(line) or not can_be_read(above)
        :unknown(_) => is_right(above, line) is none
          or needs_imaginary(above, line)
          or (is_right(above, line) == true and has_doubtful_left(above, line))
          or (is_right(above, line) == true and has_other_numbers(above, line))
          or needs_chain_rule(line)
          or (old self).sees_value_gone(above, line)
          or line.step is :substitute(_)
          or (@has_names() and (line.step.is_calculus() or (old self).needs_meanings(above, line)))
      }
    }
  }

  reading = read_line(line)
  step_reading = read_step(line)
  doubt = @doubt_about(line, reading, step_reading)

  @size += 1
  @last_step = line.step
  @last_has_equals = line.expression.has('=')
  @last_operation = none
  above = @last.take()
  @above = above?.statement
  advice_above = replace(edit @last_advice, advice(line, reading))
  if reading is :done(statement) {
    @last = Known { statement, read_at: @size }
  } else {
    @last_typed = statement.typed_letters(line.expression, line.left_above)
  }

  new_letters = line.step.letters().filter(letter => not was_there(letter, above))
  new_names = names_brought_in(line.step, above, reading)
  clashes = step_reading is :done(:substitute(values))
    and above is some(known)
    and @names.clash(new_names, values, known.statement.value)
  @names.add(new_letters, new_names, line.step)
  if line.step is :substitute(_) { @valued.extend(line.step.letters()) }

  operation = match step_reading {
    :done(operation) => operation
    :stuck(reason) if reading is not :undefined =>
      return cannot_read(reasons.unread_step(reason), doubt)
    else => return division_by_zero()
  }

  is_confused = above is some(known) and has_tied_letter(line.step, known.statement, @names)
  if new_names.is_empty() and not is_confused and doubt is none and line.step is not :reject {
    @last_operation = operation
  }

  var outcome = match reading {
    :undefined => division_by_zero()
    _ if line.step is :start => :given
    :stuck(reason) if doubt is not none => cannot_read(reasons.unread_line(reason), doubt)
    _ if doubt is some(reason) => :unknown(reason)
    _ if is_confused => :unknown(reasons.tied_letter("the line above"))
    :done(written) if operation is :integrate(_) and has_tied_letter(line.step, written, @names) =>
      :unknown(reasons.tied_letter("this line"))
    :stuck(reason) => {
      if above is some(known) and new_names.is_empty() {
        @last = known.carried_through(line, operation)
      }

      cannot_read(reasons.unread_line(reason), doubt)
    }
    :done(written) => match above {
      none => :unknown(reasons.unread_above(advice_above))
      some(known) if new_names.is_empty() =>
        judge_step(known, line, operation, written, @size, @names)
      some(known) => judge_naming(known, line.step, operation, written, @size, @names)
    }
  }

  if outcome is :wrong(_) and above is some(known) and reading is :done(written) {
    if change_of_variable(known.statement, operation, written, @names) is some(reason) {
      outcome = :unknown(reason)
    }
  }

  if outcome is :follows and above?.read_at != @size - 1 {
    outcome = :unknown(reasons.unread_above(advice_above))
  }

  if clashes and outcome is :follows { return :unknown(reasons.clash) }

  if outcome is :follows and line.step is :integrate(by) and @names.has(by.variable) {
    return :unknown(reasons.integration_by_name(by.variable))
  }

  if outcome is :follows and above is some(known) and reading is :done(written) {
    if doubt_about_numbers(line.step, operation, known.statement, written) is some(reason) {
      outcome = :unknown(reason)
    }
  }

  if not clashes and operation is :substitute(values) { @names.learn(new_names, values) }
  outcome
}

// Some steps may not be meant to follow from the line above as it's written, so nothing on their
// own line shows them to be right or wrong. For those, this says what the lecturer has to check.
fn Chain.doubt_about(
  self,
  line: Placed,
  reading: Attempt<Statement>,
  step_reading: Attempt<Operation>,
) -> Text? {
  proved require identical(reading, read_line(line)) and identical(step_reading, read_step(line))
  claim if needs_chain_rule(line) { result is not none }
  claim if line.step is :start { result is none }
  claim every above: Placed {
    if @ends_with(above) and can_be_read(above) {
      (if @sees_going_back(above, line) or @sees_value_gone(above, line) { result is not none })
        and (if result is not none {
          line.step is :substitute(_) or @sees_value_gone(above, line) or needs_chain_rule(line)
        })
    }
  }

  if @is_left_behind_by(line, reading, step_reading) { return reasons.going_back }

  if @lost_variable(line) is some(letter) { return reasons.calculus_after_value(letter) }

  (worked, labeled) = try crossed_variables(line)
  reasons.chain_rule(worked, labeled)
}

// The letter that the step's derivative is by, and the one that its label says, if they differ.
fn crossed_variables(line: Placed) -> (Text, Text)? {
  claim (result is not none) == needs_chain_rule(line)

  labeled = try line.left().derivative_by()
  worked: Text = match line.step {
    :differentiate(differentiation) => differentiation.variable
    :rearrange | :substitute(_) => try line.left_above.derivative_by()
    :start | :integrate(_) | :equate(_) | :reject => return none
  }

  if worked == labeled { none } else { (worked, labeled) }
}

// The next line's variable, if that's calculus after the value is put in. If the last line can't be
// read, this goes by what it's worth, or failing that, by the letters that are typed on it.
fn Chain.lost_variable(self, line: Placed) -> Text? {
  if not line.step.is_calculus() or not line.expression.has('=') { return none }
  letter = line.step.letters()[0]
  is_above = @statement()?.value.has_letter(letter) else @last_typed.has(letter)
  if @valued.has(letter) and not is_above { letter } else { none }
}

// Whether the next line is a substitution that goes back. If the last line can't be read, this goes
// by what it's worth. If the next one can't, it goes by the letters that are typed on it.
fn Chain.is_left_behind_by(
  self,
  line: Placed,
  reading: Attempt<Statement>,
  step_reading: Attempt<Operation>,
) -> Bool {
  proved require identical(reading, read_line(line)) and identical(step_reading, read_step(line))
  claim if result { line.step is :substitute(_) }
  claim every above: Placed {
    if @ends_with(above) and can_be_read(above) and can_be_read(line) {
      result == @sees_going_back(above, line)
    }
  }

  if line.step is not :substitute(_) or not @last_has_equals or not line.expression.has('=') {
    return false
  }

  above = @statement() else return false
  letters = line.step.letters()
  written = if reading is :done(said) {
    said.value.letters()
  } else {
    statement.typed_letters(line.expression, line.left_above)
  }

  if letters.any(letter => written.has(letter)) { return false }
  if letters.any(letter => @valued.has(letter))
      and not letters.any(letter => above.value.has_letter(letter)) {
    return true
  }

  if written.is_empty() or not above.is_equation() { return false }
  :done(operation) = step_reading else return false
  operation.worked_on(above.value) is :done(rest) and rest.is_zero()
}

// What a mistake's effect on the line above has become in the line that was just judged, if that
// can be told. Every operation is linear, so it acts on an error separately from the rest of the
// line.
pub fn Chain.carry(self, effect: Effect, edit budget: Budget) -> Effect? {
  claim if result is some(:adds(carried) | :replaces(carried)) {
    budget.has_paid_for(carried, old budget)
  }

  match effect {
    :adds(error) => :adds(try @carried(error, edit budget))
    :replaces(_) if @last_step is not :rearrange | :substitute(_) => none
    :replaces(equation) => :replaces(try @carried(equation, edit budget))
  }
}

fn Chain.carried(self, value: Polynomial, edit budget: Budget) -> Polynomial? {
  operation = try @last_operation
  if @names.confuse(@last_step, value) { return none }
  match operation {
    :keep | :equate(_) => value.copied(edit budget)
    else => operation.apply(value, edit budget)
  } catch TooLarge {} {
    return none
  }
}

// What the line that was just judged says, or is worth if it can't be read.
pub fn Chain.statement(self) -> read Statement? { @last?.statement }

// The formula above that line, if its step works on just the right side.
pub fn Chain.formula_used(self) -> Formula? {
  :formula(formula) = (try @above).form else return none
  takes_right = @last_step is :equate(_)
    or (@last_step.is_calculus() and not @last_step.letters().has(formula.letter))
  if takes_right { formula } else { none }
}

// If its step makes an equation from an expression, this is that expression less the other side.
pub fn Chain.equation_made(self, edit budget: Budget) -> Polynomial? {
  if @last_operation is some(:equate(other)) {
    return (try input(@last_step, try @above)).minus(other, edit budget)
  }

  :formula(formula) = (try @last).statement.form else return none
  if not @last_step.is_calculus() or @last_step.letters().has(formula.letter) { return none }
  formula.right.minus(Polynomial.letter(formula.letter), edit budget)
}

// A line that can't be read may have any letter.
fn names_brought_in(step: Step, above: Known?, reading: Attempt<Statement>) -> List<Text> {
  claim if step is not :substitute(_) { result.is_empty() }
  claim if step is :substitute(substitution)
      and above is some(known)
      and reading is :done(written) {
    result.is_empty() != brings_in_letter(step, known.statement.value, written.value)
      and every letter, _ in substitution.values {
        if written.value.has_letter(letter) and not known.statement.value.has_letter(letter) {
          result.has(letter)
        }
      }
  }

  if step is not :substitute(_) { return [] }
  step.letters().filter(letter => {
    is_absent = reading is :done(written) and not written.value.has_letter(letter)
    not was_there(letter, above) and not is_absent
  })
}

fn has_tied_letter(step: Step, statement: Statement, names: Names) -> Bool {
  input(step, statement) is some(value) and names.confuse(step, value)
}

fn was_there(letter: Str, above: Known?) -> Bool {
  above is some(known) and known.statement.value.has_letter(letter)
}

fn division_by_zero() -> Outcome { :wrong(Slip { reason: reasons.division_by_zero }) }

// The first line has no reason of its own, so the next one passes this on. With no equals sign,
// it's only how to write a product, since a saved draft goes out of date if a reason changes.
fn advice(line: Placed, reading: Attempt<Statement>) -> Text? {
  :stuck(reason) = reading else return none
  if line.expression.has('=') { reason } else { notation.doubtful_product(line.expression) }
}

fn cannot_read(problem: Str, doubt: Text?) -> Outcome {
  claim result is :unknown(_)

  :unknown(if doubt is some(text) { reasons.with_note(text, "{problem}") } else { problem })
}

// Works out what a line that can't be read should be worth, so that it can't hide a mistake.
fn Known.carried_through(self, line: Placed, operation: Operation) -> Known? {
  if operation is :integrate(_) { return none }  // Its constant could be anything.
  if line.step is :reject { return none }        // It could have dropped any root.
  :done(value) = operation.worked_on(try input(line.step, @statement)) else return none
  statement = as_line(value, @statement, line)
  if statement.is_equation() != line.left().starts_equation() { return none }
  Known { statement, read_at: @read_at }
}

// What `line` would say if its step gave this value. It's a formula where its left side allows.
fn as_line(value: Polynomial, above: Statement, line: Placed) -> Statement {
  left = line.left()
  if gives_equation(line.step, above) { return statement.equation_with(left, value) }
  if line.step.is_calculus()
      and statement.formula_with(left, value) is some(formula)
      and doubt_about_left(line.step, above, formula) is none {
    return formula
  }

  Statement { value, form: :expression }
}

fn judge_step(
  above: Known,
  line: Placed,
  operation: Operation,
  written: Statement,
  number: Int,
  names: Names,
) -> Outcome {
  from = input(line.step, above.statement) else return :unknown(reasons.wrong_kind(line.step))
  to = output(line.step, above.statement, written)
    else return :unknown(reasons.wrong_kind(line.step))
  :done(expected) = operation.worked_on(from) else return :unknown(reasons.large_step)
  if line.step is :reject { return judge_rejection(to, expected, above.read_at, number) }
  found = if operation is :integrate(letter) { to.terms_with(letter) } else { to }
  outcome = if gives_equation(line.step, above.statement) {
    compare_equations(found, expected, above.read_at, number, names)
  } else {
    compare(found, expected, above.read_at, number, names)
  }

  match outcome {
    :wrong(slip) => :wrong(Slip { ..slip, expected: as_line(expected, above.statement, line) })
    :follows if doubt_about_left(line.step, above.statement, written) is some(reason) =>
      :unknown(reason)
    else => outcome
  }
}

// Only a person can tell which roots suit the problem, so this never follows.
fn judge_rejection(kept: Polynomial, all: Polynomial, from: Int, number: Int) -> Outcome {
  match equations.divides(kept, all) {
    some(true) => :unknown(reasons.rejection)
    some(false) =>
      :wrong(Slip { reason: "{reasons.does_not_follow(from, number)}: {reasons.not_a_factor}" })
    none => :unknown(reasons.large_rejection)
  }
}

// Apart from the chain rule, this is the only check on labels, and on the left sides in calculus.
fn doubt_about_left(step: Step, above: Statement, written: Statement) -> Text? {
  match (above.form, written.form) {
    (:labeled(was), :labeled(now)) if step is :rearrange and was != now =>
      reasons.changed_label(was, now)
    (:labeled(was), :labeled(now)) if step.is_calculus() and was == now => reasons.kept_left(now)
    (:formula(was), :formula(now)) if step.is_calculus() and was.letter == now.letter =>
      reasons.kept_left(now.letter)
    else => none
  }
}

// Any false equation has the same roots as any other, so those can't show its numbers to be right.
fn doubt_about_numbers(
  step: Step,
  operation: Operation,
  above: Statement,
  written: Statement,
) -> Text? {
  claim (result is not none)
    == (written.is_false() and not gives_exactly(step, operation, above, written))

  if not written.is_false() { return none }
  from = input(step, above) else panic("the step follows, so it takes this kind of line")
  :done(expected) = operation.worked_on(from) else panic("the step follows, so it was worked out")
  if written.value == expected { return none }
  reasons.other_numbers(written.value, expected)
}

// A step that brings in names is right if putting their values back gives the line above.
fn judge_naming(
  above: Known,
  step: Step,
  operation: Operation,
  written: Statement,
  number: Int,
  names: Names,
) -> Outcome {
  from = above.statement.value
  to = output(step, above.statement, written) else return :unknown(reasons.wrong_kind(step))
  if step.letters().any(letter => from.has_letter(letter)) {
    return :unknown(reasons.replaces_and_names)
  }

  :done(restored) = operation.worked_on(to) else return :unknown(reasons.large_step)
  outcome = if written.is_equation() {
    compare_equations(restored, from, above.read_at, number, names)
  } else {
    compare(restored, from, above.read_at, number, names)
  }

  // The effect is in the old letters, which later steps won't act on.
  if outcome is :wrong(slip) { :wrong(Slip { reason: slip.reason }) } else { outcome }
}

// In an integral, going from 2x(x^2 + 1)^3 to u^3 takes the 2x into du. If the step may be doing
// that, this says what to look at. It's none if that's too much to work out.
fn change_of_variable(
  above: Statement,
  operation: Operation,
  written: Statement,
  names: Names,
) -> Text? {
  claim if result is not none { operation is :substitute(_) }

  :substitute(values) = operation else return none
  [name] = values.keys() else return none
  if above.is_equation() or above.value.has_letter(name) or not names.has(name) { return none }
  :done(restored) = operation.worked_on(written.value) else return none
  var budget = Budget()
  for letter in values[name].letters().keys().sorted() {
    slope = values[name].derivative(letter, edit budget) catch TooLarge {} { continue }
    product = restored.times(slope, edit budget) catch TooLarge {} { continue }
    if product == above.value { return reasons.change_of_variable(name, letter) }
  }

  none
}

// Compares line `number` with what the steps since line `from` should have given.
fn compare(
  found: Polynomial,
  expected: Polynomial,
  from: Int,
  number: Int,
  names: Names,
) -> Outcome {
  claim result is not :given
  claim (result is :follows) == (found == expected)
  claim if result is :unknown(_) {
    (not names.is_empty() and names.show_equal(found, expected))
      or names.show_equal_if_imaginary(found, expected)
  }

  claim if result is :wrong(_) {
    not names.equate(found, expected) and names.imaginary_unit(found, expected) is none
  }

  if found == expected { return :follows }
  if names.equate(found, expected) { return :unknown(reasons.by_meaning) }
  if names.imaginary_unit(found, expected) is some(unit) {
    return :unknown(reasons.imaginary_square(unit))
  }

  :wrong(Slip { reason: reasons.does_not_follow(from, number), effect: added(found, expected) })
}

// The same, for the polynomials of two equations.
fn compare_equations(
  found: Polynomial,
  expected: Polynomial,
  from: Int,
  number: Int,
  names: Names,
) -> Outcome {
  spec is_equivalent = equations.are_equivalent(expected, found)
  claim result is not :given
  claim (result is :follows) == (is_equivalent == true)
  claim if result is :follows { equations.keeps_roots(expected, found) }
  claim if result is :wrong(_) { is_equivalent == false and not has_i_or_j(found, expected) }
  claim if result is :unknown(_) and is_equivalent == false {
    has_i_or_j(found, expected) or (not names.is_empty() and names.show_equivalent(expected, found))
  }

  match equations.compare(expected, found) {
    :equivalent => return :follows
    :has_extra_factor => return :unknown(reasons.extra_factor)
    :has_other_letters => return :unknown(reasons.other_letters)
    :too_large => return :unknown(reasons.large_equations)
    :different => {}
  }

  for unit in ["i", "j"] {
    if found.has_letter(unit) or expected.has_letter(unit) {
      return :unknown(reasons.imaginary_equation(unit))
    }
  }

  if names.link(expected, found) { return :unknown(reasons.by_meaning) }
  reason = "{reasons.does_not_follow(from, number)}: {what_differs(expected, found)}"
  :wrong(Slip { reason, effect: :replaces(expected) })
}

fn what_differs(before: Polynomial, after: Polynomial) -> Text {
  if equations.letters_between(before, after).size > 1 { return reasons.not_a_multiple }

  reasons.other_roots(equations.root_change(before, after))
}

fn added(found: Polynomial, expected: Polynomial) -> Effect? {
  var budget = Budget()
  :adds(found.minus(expected, edit budget) catch TooLarge {} { return none })
}
