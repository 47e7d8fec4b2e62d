// Compares a line with what its step makes of the line above.
import ../algebra/equations
import ../algebra/polynomial { Budget, Polynomial, TooLarge }
import ../algebra/statement { Statement }
import ../solution { Placed }
import ./definitions { has_i_or_j }
import ./hold_ups
import ./outcomes { Effect, Outcome, Slip }
import ./readings { Transition, gives_equation, input, output }
import ./reasons

// The line has to be what the step gives, apart from an antiderivative's constant.
pub fn judge_step(transition: Transition) -> Outcome {
  Transition { line, operation, above, written, .. } = transition
  from = input(line.step, above) else return :unknown(reasons.wrong_kind(line.step))
  to = output(line.step, above, written) else return :unknown(reasons.wrong_kind(line.step))
  :done(expected) = operation.worked_on(from) else return :unknown(reasons.large_step)
  if line.step is :reject { return judge_rejection(transition, to, expected) }

  found = if operation is :integrate(letter) { to.terms_with(letter) } else { to }
  outcome = compare(transition, found, expected)
  :wrong(slip) = outcome else return outcome
  :wrong(Slip { ..slip, expected: as_line(expected, above, line) })
}

// A step that brings in names is right if putting their values back gives the line above.
pub fn judge_naming(transition: Transition) -> Outcome {
  Transition { line, operation, above, written, .. } = transition
  to = output(line.step, above, written) else return :unknown(reasons.wrong_kind(line.step))
  if line.step.letters().any(letter => above.value.has_letter(letter)) {
    return :unknown(reasons.replaces_and_names)
  }

  :done(restored) = operation.worked_on(to) else return :unknown(reasons.large_step)
  outcome = compare(transition, restored, above.value)

  // The effect is in the old letters, which later steps won't act on.
  if outcome is :wrong(slip) { :wrong(Slip { reason: slip.reason }) } else { outcome }
}

// Only a person can tell which roots suit the problem, so this never follows.
fn judge_rejection(transition: Transition, kept: Polynomial, all: Polynomial) -> Outcome {
  match equations.divides(kept, all) {
    some(true) => :unknown(reasons.rejection)
    some(false) => :wrong(Slip { reason: "{does_not_follow(transition)}: {reasons.not_a_factor}" })
    none => :unknown(reasons.large_rejection)
  }
}

fn compare(transition: Transition, found: Polynomial, expected: Polynomial) -> Outcome {
  if gives_equation(transition.line.step, transition.above) {
    compare_equations(transition, found, expected)
  } else {
    compare_expressions(transition, found, expected)
  }
}

fn compare_expressions(transition: Transition, found: Polynomial, expected: Polynomial) -> Outcome {
  claim result is not :given
  claim (result is :follows) == (found == expected)
  claim if result is :unknown(_) {
    (not transition.names.is_empty() and transition.names.show_equal(found, expected))
      or transition.names.show_equal_if_imaginary(found, expected)
  }

  claim if result is :wrong(_) {
    not transition.names.are_equal_by_meaning(found, expected)
      and transition.names.imaginary_unit(found, expected) is none
  }

  if found == expected { return :follows }
  if transition.names.are_equal_by_meaning(found, expected) { return :unknown(reasons.by_meaning) }
  if transition.names.imaginary_unit(found, expected) is some(unit) {
    return :unknown(reasons.imaginary_square(unit))
  }

  :wrong(Slip { reason: does_not_follow(transition), effect: added(found, expected) })
}

// Each equation is given as its polynomial.
fn compare_equations(transition: Transition, found: Polynomial, expected: Polynomial) -> Outcome {
  spec is_equivalent = equations.are_equivalent(expected, found)
  claim result is not :given
  claim (result is :follows) == (is_equivalent == true)
  claim if result is :follows { equations.keeps_roots(expected, found) }
  claim if result is :wrong(_) { is_equivalent == false and not has_i_or_j(found, expected) }
  claim if result is :unknown(_) and is_equivalent == false {
    has_i_or_j(found, expected)
      or (not transition.names.is_empty() and transition.names.show_equivalent(expected, found))
  }

  match equations.compare(expected, found) {
    :equivalent => return :follows
    :has_extra_factor => return :unknown(reasons.extra_factor)
    :has_other_letters => return :unknown(reasons.other_letters)
    :too_large => return :unknown(reasons.large_equations)
    :different => {}
  }

  for unit in ["i", "j"] {
    if found.has_letter(unit) or expected.has_letter(unit) {
      return :unknown(reasons.imaginary_equation(unit))
    }
  }

  if transition.names.are_equivalent_by_meaning(expected, found) {
    return :unknown(reasons.by_meaning)
  }

  reason = "{does_not_follow(transition)}: {what_differs(expected, found)}"
  :wrong(Slip { reason, effect: :replaces(expected) })
}

fn does_not_follow(transition: Transition) -> Text {
  reasons.does_not_follow(transition.from, transition.number)
}

fn what_differs(before: Polynomial, after: Polynomial) -> Text {
  if equations.letters_between(before, after).size > 1 { return reasons.not_a_multiple }

  reasons.other_roots(equations.root_change(before, after))
}

fn added(found: Polynomial, expected: Polynomial) -> Effect? {
  var budget = Budget()
  :adds(found.minus(expected, edit budget) catch TooLarge {} { return none })
}

// In an integral, going from 2x(x^2 + 1)^3 to u^3 takes the 2x into du. If the step may be doing
// that, this says what to look at. It's none if that's too much to work out.
pub fn change_of_variable(transition: Transition) -> Text? {
  claim if result is not none { transition.operation is :substitute(_) }

  Transition { operation, above, written, names, .. } = transition
  :substitute(values) = operation else return none
  [name] = values.keys() else return none
  if above.is_equation() or above.value.has_letter(name) or not names.has(name) { return none }
  :done(restored) = operation.worked_on(written.value) else return none
  var budget = Budget()
  for letter in values[name].letters().keys().sorted() {
    slope = values[name].derivative(letter, edit budget) catch TooLarge {} { continue }
    product = restored.times(slope, edit budget) catch TooLarge {} { continue }
    if product == above.value { return reasons.change_of_variable(name, letter) }
  }

  none
}

// What `line` would say if its step gave this value. It's a formula where its left side allows.
pub fn as_line(value: Polynomial, above: Statement, line: Placed) -> Statement {
  left = line.left()
  if gives_equation(line.step, above) { return statement.equation_with(left, value) }
  if line.step.is_calculus()
      and statement.formula_with(left, value) is some(formula)
      and hold_ups.doubtful_left(line.step, above, formula) is none {
    return formula
  }

  Statement { value, form: :expression }
}
