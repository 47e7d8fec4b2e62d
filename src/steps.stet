// Judges each step against the line above it as that's written, whether or not it's right.
import ./algebra/equations
import ./algebra/notation
import ./algebra/polynomial { Budget, Polynomial, TooLarge }
import ./algebra/statement { Formula, Statement }
import ./names { Names }
import ./solution { Line, Placed, Step, place }
import ./steps/comparisons
import ./steps/definitions {
  brings_in, brings_in_letter, can_be_read, compares_equations, divides_by_zero, gives_value,
  has_doubtful_left, has_i_or_j, has_other_numbers, is_right, leaves_behind, may_change_roots,
  needs_chain_rule, needs_imaginary, sides, variable_gone,
}
import ./steps/hold_ups
import ./steps/outcomes { Effect, Outcome, Slip }
import ./steps/readings {
  Attempt, Operation, Transition, gives_equation, input, read_line, read_step,
}
import ./steps/reasons

// What a line is worth. If it couldn't be read, then that's worked out from the last one that
// could, which is `read_at`.
data Known { statement: Statement, read_at: Int }

// The lines that have been judged so far.
pub type Chain {
  size: Int = 0,
  last: Known? = none,
  above: Statement? = none,  // the line before the last
  names: Names = Names(),
  valued: Set<Text> = Set(),  // the letters that substitutions have given values to
  last_step: Step = :start,
  last_has_equals: Bool = false,
  last_typed: Set<Text> = Set(),      // the letters on the last line, if it couldn't be read
  last_advice: Text? = none,          // how to mend the last line, if it couldn't be read
  last_operation: Operation? = none,  // none if there's no telling what it does to an error
}
  claim if @last is some(known) { known.read_at <= @size }

pub fn Chain.new() -> Chain {
  claim not result.has_names()
  claim every letter: Text { not result.has_valued(letter) }

  Chain {}
}

pub spec fn Chain.has_names(self) -> Bool { not @names.is_empty() }

pub spec fn Chain.has_name(self, letter: Str) -> Bool { @names.has(letter) }

pub spec fn Chain.has_valued(self, letter: Str) -> Bool { @valued.has(letter) }

// Whether `line` goes back from `above`, given the chain's substitutions.
pub spec fn Chain.sees_going_back(self, above: Placed, line: Placed) -> Bool {
  leaves_behind(above, line, line.step.letters().any(letter => @valued.has(letter)))
}

// Whether `line` is calculus after the value is put in, given the chain's substitutions.
pub spec fn Chain.sees_value_gone(self, above: Placed, line: Placed) -> Bool {
  variable_gone(above, line) is some(letter) and @valued.has(letter)
}

pub spec fn Chain.ends_with(self, line: Placed) -> Bool {
  @last_has_equals == line.expression.has('=') and match read_line(line) {
    :done(statement) =>
      @last is some(known) and known.read_at == @size and identical(known.statement, statement)
    else => @last is not some(known) or known.read_at < @size
  }
}

// It's wrong as written, but shown to be right by what the chain's letters stand for, with or
// without a square that's -1.
pub spec fn Chain.needs_meanings(self, above: Placed, line: Placed) -> Bool {
  opaque
  if line.step is :reject { return false }
  (found, expected) = sides(above, line) else return false
  if compares_equations(above, line) {
    return equations.are_equivalent(expected, found) == false
      and @names.show_equivalent(expected, found)
  }

  found != expected
    and (@names.show_equal(found, expected) or @names.show_equal_if_imaginary(found, expected))
}

// The chain of the first `count` lines.
pub spec fn chain_of(lines: [Line], count: Int) -> Chain? {
  if not (1 <= count <= lines.size) { return Chain() }
  chain_of(lines, count - 1)?.followed_by(lines, count - 1)
}

// Only claims use this, since they can't edit a chain.
fn Chain.followed_by(self, lines: [Line], at: Int) -> Chain? {
  var next = copy self
  _ = next.judge(place(lines, at))
  next
}

pub fn Chain.judge(edit self, line: Placed) -> Outcome {
  claim @ends_with(line)
  claim if @has_names() { (old self).has_names() or line.step is :substitute(_) }
  claim if result is :given { line.step is :start }
  claim if result is :follows { line.step is not :reject }

  // A name stays one, and an integration by it never follows.
  claim every letter: Text {
    if (old self).has_name(letter) { @has_name(letter) }
  }

  claim every above: Placed, letter: Text {
    if (old self).ends_with(above) and brings_in(above, line, letter) { @has_name(letter) }
  }

  claim every above: Placed {
    if (old self).ends_with(above) and result is :follows { not may_change_roots(above, line) }
  }

  claim every above: Placed {
    if (old self).ends_with(above) and result is :follows { not has_other_numbers(above, line) }
  }

  // A substitution that goes back is unchecked, unless it divides by zero. So is calculus after the
  // value is put in, and a derivative by another letter.
  claim every letter: Text {
    @has_valued(letter) == ((old self).has_valued(letter) or gives_value(line.step, letter))
  }

  claim every above: Placed {
    if (old self).ends_with(above)
        and ((old self).sees_going_back(above, line)
          or (old self).sees_value_gone(above, line)
          or needs_chain_rule(line)) {
      result is :unknown(_) or (result is :wrong(_) and divides_by_zero(line))
    }
  }

  claim if result is :follows and line.step is :integrate(by) { not @has_name(by.variable) }
  claim every above: Placed {
    if (old self).ends_with(above) {
      match result {
        :given => true
        :follows => is_right(above, line) == true and not has_doubtful_left(above, line)
        :wrong(_) =>
          is_right(above, line) == false or divides_by_zero(line) or not can_be_read(above)
        :unknown(_) => is_right(above, line) is none
          or needs_imaginary(above, line)
          or (is_right(above, line) == true and has_doubtful_left(above, line))
          or (is_right(above, line) == true and has_other_numbers(above, line))
          or needs_chain_rule(line)
          or (old self).sees_value_gone(above, line)
          or line.step is :substitute(_)
          or (@has_names() and (line.step.is_calculus() or (old self).needs_meanings(above, line)))
      }
    }
  }

  reading = read_line(line)
  step_reading = read_step(line)
  doubt = @doubt_about(line, reading, step_reading)

  @size += 1
  @last_step = line.step
  @last_has_equals = line.expression.has('=')
  @last_operation = none
  above = @last.take()
  @above = above?.statement
  advice_above = replace(edit @last_advice, advice(line, reading))
  if reading is :done(statement) {
    @last = Known { statement, read_at: @size }
  } else {
    @last_typed = statement.typed_letters(line.expression, line.left_above)
  }

  new_letters = line.step.letters().filter(letter => not was_there(letter, above))
  new_names = names_brought_in(line.step, above, reading)
  clashes = step_reading is :done(:substitute(values))
    and above is some(known)
    and @names.clash(new_names, values, known.statement.value)
  @names.add(new_letters, new_names, line.step)
  if line.step is :substitute(_) { @valued.extend(line.step.letters()) }

  operation = match step_reading {
    :done(operation) => operation
    :stuck(reason) if reading is not :undefined =>
      return cannot_read(reasons.unread_step(reason), doubt)
    else => return division_by_zero()
  }

  is_confused = above is some(known) and has_tied_letter(line.step, known.statement, @names)
  if new_names.is_empty() and not is_confused and doubt is none and line.step is not :reject {
    @last_operation = operation
  }

  outcome = match reading {
    :undefined => division_by_zero()
    _ if line.step is :start => :given
    :stuck(reason) if doubt is not none => cannot_read(reasons.unread_line(reason), doubt)
    _ if doubt is some(reason) => :unknown(reason)
    _ if is_confused => :unknown(reasons.tied_letter("the line above"))
    :done(written) if operation is :integrate(_) and has_tied_letter(line.step, written, @names) =>
      :unknown(reasons.tied_letter("this line"))
    :stuck(reason) => {
      if above is some(known) and new_names.is_empty() {
        @last = known.carried_through(line, operation)
      }

      cannot_read(reasons.unread_line(reason), doubt)
    }
    :done(written) => match above {
      none => :unknown(reasons.unread_above(advice_above))
      some(known) => judge_transition(
        Transition {
          line,
          number: @size,
          operation,
          written,
          above: known.statement,
          from: known.read_at,
          advice: advice_above,
          names: @names,
          clashes,
        },
        is_naming: not new_names.is_empty(),
      )
    }
  }

  if not clashes and operation is :substitute(values) { @names.learn(new_names, values) }
  outcome
}

fn judge_transition(transition: Transition, is_naming: Bool) -> Outcome {
  outcome = if is_naming {
    comparisons.judge_naming(transition)
  } else {
    comparisons.judge_step(transition)
  }

  match outcome {
    :wrong(_) if comparisons.change_of_variable(transition) is some(reason) => :unknown(reason)
    :follows if hold_ups.reason(transition) is some(reason) => :unknown(reason)
    else => outcome
  }
}

// Some steps may not be meant to follow from the line above as it's written, so nothing on their
// own line shows them to be right or wrong. For those, this says what the lecturer has to check.
fn Chain.doubt_about(
  self,
  line: Placed,
  reading: Attempt<Statement>,
  step_reading: Attempt<Operation>,
) -> Text? {
  proved require identical(reading, read_line(line)) and identical(step_reading, read_step(line))
  claim if needs_chain_rule(line) { result is not none }
  claim if line.step is :start { result is none }
  claim every above: Placed {
    if @ends_with(above) and can_be_read(above) {
      (if @sees_going_back(above, line) or @sees_value_gone(above, line) { result is not none })
        and (if result is not none {
          line.step is :substitute(_) or @sees_value_gone(above, line) or needs_chain_rule(line)
        })
    }
  }

  if @is_left_behind_by(line, reading, step_reading) { return reasons.going_back }

  if @lost_variable(line) is some(letter) { return reasons.calculus_after_value(letter) }

  (worked, labeled) = try crossed_variables(line)
  reasons.chain_rule(worked, labeled)
}

// The letter that the step's derivative is by, and the one that its label says, if they differ.
fn crossed_variables(line: Placed) -> (Text, Text)? {
  claim (result is not none) == needs_chain_rule(line)

  labeled = try line.left().derivative_by()
  worked: Text = match line.step {
    :differentiate(differentiation) => differentiation.variable
    :rearrange | :substitute(_) => try line.left_above.derivative_by()
    :start | :integrate(_) | :equate(_) | :reject => return none
  }

  if worked == labeled { none } else { (worked, labeled) }
}

// The next line's variable, if that's calculus after the value is put in. If the last line can't be
// read, this goes by what it's worth, or failing that, by the letters that are typed on it.
fn Chain.lost_variable(self, line: Placed) -> Text? {
  if not line.step.is_calculus() or not line.expression.has('=') { return none }
  letter = line.step.letters()[0]
  is_above = @statement()?.value.has_letter(letter) else @last_typed.has(letter)
  if @valued.has(letter) and not is_above { letter } else { none }
}

// Whether the next line is a substitution that goes back. If the last line can't be read, this goes
// by what it's worth. If the next one can't, it goes by the letters that are typed on it.
fn Chain.is_left_behind_by(
  self,
  line: Placed,
  reading: Attempt<Statement>,
  step_reading: Attempt<Operation>,
) -> Bool {
  proved require identical(reading, read_line(line)) and identical(step_reading, read_step(line))
  claim if result { line.step is :substitute(_) }
  claim every above: Placed {
    if @ends_with(above) and can_be_read(above) and can_be_read(line) {
      result == @sees_going_back(above, line)
    }
  }

  if line.step is not :substitute(_) or not @last_has_equals or not line.expression.has('=') {
    return false
  }

  above = @statement() else return false
  letters = line.step.letters()
  written = if reading is :done(said) {
    said.value.letters()
  } else {
    statement.typed_letters(line.expression, line.left_above)
  }

  if letters.any(letter => written.has(letter)) { return false }
  if letters.any(letter => @valued.has(letter))
      and not letters.any(letter => above.value.has_letter(letter)) {
    return true
  }

  if written.is_empty() or not above.is_equation() { return false }
  :done(operation) = step_reading else return false
  operation.worked_on(above.value) is :done(rest) and rest.is_zero()
}

// What a mistake's effect on the line above has become in the line that was just judged, if that
// can be told. Every operation is linear, so it acts on an error separately from the rest of the
// line.
pub fn Chain.carry(self, effect: Effect, edit budget: Budget) -> Effect? {
  claim if result is some(:adds(carried) | :replaces(carried)) {
    budget.has_paid_for(carried, old budget)
  }

  match effect {
    :adds(error) => :adds(try @carried(error, edit budget))
    :replaces(_) if @last_step is not :rearrange | :substitute(_) => none
    :replaces(equation) => :replaces(try @carried(equation, edit budget))
  }
}

fn Chain.carried(self, value: Polynomial, edit budget: Budget) -> Polynomial? {
  operation = try @last_operation
  if @names.confuse(@last_step, value) { return none }
  match operation {
    :keep | :equate(_) => value.copied(edit budget)
    else => operation.apply(value, edit budget)
  } catch TooLarge {} {
    return none
  }
}

// What the line that was just judged says, or is worth if it can't be read.
pub fn Chain.statement(self) -> read Statement? { @last?.statement }

// The formula above that line, if its step works on just the right side.
pub fn Chain.formula_used(self) -> Formula? {
  :formula(formula) = (try @above).form else return none
  takes_right = @last_step is :equate(_)
    or (@last_step.is_calculus() and not @last_step.letters().has(formula.letter))
  if takes_right { formula } else { none }
}

// If its step makes an equation from an expression, this is that expression less the other side.
pub fn Chain.equation_made(self, edit budget: Budget) -> Polynomial? {
  if @last_operation is some(:equate(other)) {
    return (try input(@last_step, try @above)).minus(other, edit budget)
  }

  :formula(formula) = (try @last).statement.form else return none
  if not @last_step.is_calculus() or @last_step.letters().has(formula.letter) { return none }
  formula.right.minus(Polynomial.letter(formula.letter), edit budget)
}

// A line that can't be read may have any letter.
fn names_brought_in(step: Step, above: Known?, reading: Attempt<Statement>) -> List<Text> {
  claim if step is not :substitute(_) { result.is_empty() }
  claim if step is :substitute(substitution)
      and above is some(known)
      and reading is :done(written) {
    result.is_empty() != brings_in_letter(step, known.statement.value, written.value)
      and every letter, _ in substitution.values {
        if written.value.has_letter(letter) and not known.statement.value.has_letter(letter) {
          result.has(letter)
        }
      }
  }

  if step is not :substitute(_) { return [] }
  step.letters().filter(letter => {
    is_absent = reading is :done(written) and not written.value.has_letter(letter)
    not was_there(letter, above) and not is_absent
  })
}

fn has_tied_letter(step: Step, statement: Statement, names: Names) -> Bool {
  input(step, statement) is some(value) and names.confuse(step, value)
}

fn was_there(letter: Str, above: Known?) -> Bool {
  above is some(known) and known.statement.value.has_letter(letter)
}

fn division_by_zero() -> Outcome { :wrong(Slip { reason: reasons.division_by_zero }) }

// The first line has no reason of its own, so the next one passes this on. With no equals sign,
// it's only how to write a product, since a saved draft goes out of date if a reason changes.
fn advice(line: Placed, reading: Attempt<Statement>) -> Text? {
  :stuck(reason) = reading else return none
  if line.expression.has('=') { reason } else { notation.doubtful_product(line.expression) }
}

fn cannot_read(problem: Str, doubt: Text?) -> Outcome {
  claim result is :unknown(_)

  :unknown(if doubt is some(text) { reasons.with_note(text, "{problem}") } else { problem })
}

// Works out what a line that can't be read should be worth, so that it can't hide a mistake.
fn Known.carried_through(self, line: Placed, operation: Operation) -> Known? {
  if operation is :integrate(_) { return none }  // Its constant could be anything.
  if line.step is :reject { return none }        // It could have dropped any root.
  :done(value) = operation.worked_on(try input(line.step, @statement)) else return none
  statement = comparisons.as_line(value, @statement, line)
  if statement.is_equation() != line.left().starts_equation() { return none }
  Known { statement, read_at: @read_at }
}
