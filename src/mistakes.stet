// Follows each mistake down the lines after it, for as long as it has an effect.
//
// An effect has one form on an expression, and another on an equation:
// - On an expression, it's the error that the mistake `adds`. Every operation is linear, so it acts
//   on each error separately from the rest of the line, and a mistake has gone once its error is 0.
// - An equation may be scaled at any step, so nothing can be said to be added to it. There the
//   effect is the whole equation that `replaces` it without this mistake or any later one. A
//   mistake has gone once that's the same as the equation with it.
//
// So effects change form wherever the work does. Calculus and `equate` take a formula's right side
// as an expression, and its mistakes are restated as errors before the step. If the step's line is
// an equation, they're restated as equations after it.
import ./algebra/equations
import ./algebra/polynomial { Budget, Polynomial, TooLarge }
import ./algebra/statement { Formula, Statement }
import ./steps { Chain }
import ./steps/last_line { LastLine }
import ./steps/outcomes { Effect }
import ./steps/readings

// `effect` is what the mistake does to the current line. If that can't be told, it's none, and all
// later lines are taken to inherit it.
pub data Mistake { line: Int, effect: Effect? }

fn Mistake.equation_without(self) -> read Polynomial? {
  if @effect is some(:replaces(equation)) { equation } else { none }
}

// Takes each mistake through the latest step, which may remove it, as differentiating does a
// wrong constant.
pub fn follow(edit mistakes: List<Mistake>, chain: Chain) {
  claim every mistake in mistakes { (old mistakes).any(earlier => earlier.line == mistake.line) }

  if formula_used(chain.last) is some(formula) { restate_as_errors(edit mistakes, formula) }
  var budget = Budget()
  for edit mistake in mistakes {
    effect = mistake.effect else continue
    mistake.effect = carry(effect, chain, edit budget)
  }

  mistakes.retain(mistake => mistake.effect is not some(:adds(error)) or not error.is_zero())
}

// What an effect on the line above has become in the latest line, if that can be told.
fn carry(effect: Effect, chain: Chain, edit budget: Budget) -> Effect? {
  claim if result is some(:adds(carried) | :replaces(carried)) {
    budget.has_paid_for(carried, old budget)
  }

  match effect {
    :adds(error) => :adds(try through_step(error, chain, edit budget))
    :replaces(_) if chain.last.step is not :rearrange | :substitute(_) => none
    :replaces(equation) => :replaces(try through_step(equation, chain, edit budget))
  }
}

fn through_step(value: Polynomial, chain: Chain, edit budget: Budget) -> Polynomial? {
  operation = try chain.last.operation
  if chain.names.takes_tied_letter_for_constant(chain.last.step, value) { return none }
  match operation {
    :keep | :equate(_) => value.copied(edit budget)
    else => operation.apply(value, edit budget)
  } catch TooLarge {} {
    return none
  }
}

// Drops the mistakes that have canceled out on the latest line, which may have one of its own.
pub fn settle(edit mistakes: List<Mistake>, last: LastLine) {
  claim every mistake in mistakes { (old mistakes).any(earlier => earlier.line == mistake.line) }

  if last.statement() is some(line) {
    if line.is_equation() {
      restate_as_equations(edit mistakes, last)
      return settle_equation(edit mistakes, line)
    }

    // An equation says nothing about a line that's an expression.
    for edit mistake in mistakes {
      if mistake.effect is some(:replaces(_)) { mistake.effect = none }
    }
  }

  if cancel_out(mistakes) { mistakes.clear() }
}

fn cancel_out(mistakes: [Mistake]) -> Bool {
  var budget = Budget(), total = Polynomial.zero()
  for mistake in mistakes {
    some(:adds(error)) = mistake.effect else return false
    total = total.plus(error, edit budget) catch TooLarge {} { return false }
  }

  total.is_zero()
}

fn settle_equation(edit mistakes: List<Mistake>, line: Statement) {
  claim every mistake in mistakes { (old mistakes).any(earlier => earlier.line == mistake.line) }

  // They've all gone if the line is correct against the equation without any of them.
  if mistakes.first()?.equation_without() is some(right)
      and are_alike(right, line.value, :equivalent, line) {
    return mistakes.clear()
  }

  var gone = List<Int>()
  for at, mistake in mistakes {
    without = mistake.equation_without() else continue
    with_it = if mistakes.get(at + 1) is some(next) {
      next.equation_without() else continue
    } else {
      line.value
    }

    if are_alike(without, with_it, :multiple, line) { gone.push(mistake.line) }
  }

  mistakes.retain(mistake => not gone.has(mistake.line))
}

// Only the whole line has its roots counted, since that would be too slow for each mistake.
type Likeness = equivalent | multiple

// Whether two versions of the equation on `line` are the same to a student. On a false equation
// with no letters, they'd read its numbers, so those have to be the very same.
fn are_alike(right: Polynomial, wrong: Polynomial, likeness: Likeness, line: Statement) -> Bool {
  if line.is_false() { return right == wrong }
  match likeness {
    :equivalent => equations.compare(right, wrong) is :equivalent
    :multiple => right.is_multiple_of(wrong)
  }
}

// The formula above the latest line, if its step works on just the right side.
fn formula_used(last: LastLine) -> Formula? {
  :formula(formula) = (try last.above).form else return none
  takes_right = last.step is :equate(_)
    or (last.step.is_calculus() and not last.step.letters().has(formula.letter))
  if takes_right { formula } else { none }
}

// Where a step takes a formula's right side, each mistake becomes what it adds to that.
fn restate_as_errors(edit mistakes: List<Mistake>, formula: Formula) {
  claim every mistake in mistakes { (old mistakes).any(earlier => earlier.line == mistake.line) }

  var budget = Budget(), with_it: Polynomial? = formula.right
  for edit mistake in reverse mistakes {
    without = right_side(mistake, formula.letter, edit budget)
    mistake.effect = difference(with_it, without, edit budget).map(error => :adds(error))
    with_it = without
  }
}

fn right_side(mistake: Mistake, letter: Str, edit budget: Budget) -> Polynomial? {
  (try mistake.equation_without()).solved_for(letter, edit budget) catch TooLarge {} { return none }
}

// If the latest step makes an equation from an expression, this is that expression less the other
// side.
fn equation_made(last: LastLine, edit budget: Budget) -> Polynomial? {
  if last.operation is some(:equate(other)) {
    return (try readings.input(last.step, try last.above)).minus(other, edit budget)
  }

  :formula(formula) = (try last.statement()).form else return none
  if not last.step.is_calculus() or last.step.letters().has(formula.letter) { return none }
  formula.right.minus(Polynomial.letter(formula.letter), edit budget)
}

// Where a step makes an equation from an expression, the errors are taken off it, latest first.
fn restate_as_equations(edit mistakes: List<Mistake>, last: LastLine) {
  claim every mistake in mistakes { (old mistakes).any(earlier => earlier.line == mistake.line) }

  var budget = Budget()
  var equation = equation_made(last, edit budget) catch TooLarge {} { none }
  for edit mistake in reverse mistakes {
    match mistake.effect {
      some(:adds(error)) => {
        equation = difference(equation, error, edit budget)
        mistake.effect = equation.map(right => :replaces(right))
      }
      some(:replaces(_)) => {}
      none => equation = none
    }
  }
}

// All of it is paid for, so that many mistakes can't each keep a large equation.
fn difference(one: Polynomial?, other: Polynomial?, edit budget: Budget) -> Polynomial? {
  (from, taken) = (try one, try other)
  from.copied(edit budget).minus(taken, edit budget) catch TooLarge {} { return none }
}
