// Follows each mistake down the lines after it, for as long as it has an effect.
import ./algebra/equations
import ./algebra/polynomial { Budget, Polynomial, TooLarge }
import ./algebra/statement { Formula, Statement }
import ./steps { Chain }
import ./steps/outcomes { Effect }

// `effect` is what the mistake does to the current line. If that can't be told, it's none, and all
// later lines are taken to inherit it.
pub data Mistake { line: Int, effect: Effect? }

fn Mistake.has_gone(self) -> Bool { @effect is some(:adds(error)) and error.is_zero() }

// Takes each mistake through the latest step, which may remove it, as differentiating does a
// wrong constant.
pub fn follow(edit mistakes: List<Mistake>, chain: Chain) {
  claim every mistake in mistakes { (old mistakes).any(earlier => earlier.line == mistake.line) }

  if chain.formula_used() is some(formula) { restate_as_errors(edit mistakes, formula) }
  var budget = Budget()
  for edit mistake in mistakes {
    effect = mistake.effect else continue
    mistake.effect = chain.carry(effect, edit budget)
  }

  mistakes.retain(mistake => not mistake.has_gone())
}

// Drops the mistakes that have canceled out on the latest line, which may have one of its own.
pub fn settle(edit mistakes: List<Mistake>, chain: Chain) {
  claim every mistake in mistakes { (old mistakes).any(earlier => earlier.line == mistake.line) }

  if chain.statement() is some(line) {
    if line.is_equation() { return settle_equation(edit mistakes, chain, line) }
    for edit mistake in mistakes {
      if mistake.effect is some(:replaces(_)) { mistake.effect = none }
    }
  }

  if cancel_out(mistakes) { mistakes.clear() }
}

fn cancel_out(mistakes: [Mistake]) -> Bool {
  var budget = Budget(), total = Polynomial.zero()
  for mistake in mistakes {
    some(:adds(error)) = mistake.effect else return false
    total = total.plus(error, edit budget) catch TooLarge {} { return false }
  }

  total.is_zero()
}

fn settle_equation(edit mistakes: List<Mistake>, chain: Chain, line: Statement) {
  claim every mistake in mistakes { (old mistakes).any(earlier => earlier.line == mistake.line) }

  restate_as_equations(edit mistakes, chain)
  if mistakes.first()?.effect is some(:replaces(right)) and is_correct_against(right, line) {
    return mistakes.clear()
  }

  // One of several has gone if the equation is the same with it as without.
  var with_it: Polynomial? = line.value
  for edit mistake in reverse mistakes {
    without = if mistake.effect is some(:replaces(right)) { copy right } else { none }
    if without is some(right) and with_it is some(wrong) {
      is_same = if line.is_false() { right == wrong } else { right.is_multiple_of(wrong) }
      if is_same { mistake.effect = :adds(Polynomial.zero()) }
    }

    with_it = without
  }

  mistakes.retain(mistake => not mistake.has_gone())
}

// A false equation with no letters needs the very numbers that the steps give.
fn is_correct_against(right: Polynomial, line: Statement) -> Bool {
  if line.is_false() { return line.value == right }
  equations.compare(right, line.value) is :equivalent
}

// Where a step takes a formula's right side, each mistake becomes what it adds to that.
fn restate_as_errors(edit mistakes: List<Mistake>, formula: Formula) {
  claim every mistake in mistakes { (old mistakes).any(earlier => earlier.line == mistake.line) }

  var budget = Budget(), with_it: Polynomial? = formula.right
  for edit mistake in reverse mistakes {
    without = right_side(mistake.effect, formula.letter, edit budget)
    mistake.effect = difference(with_it, without, edit budget).map(error => :adds(error))
    with_it = without
  }
}

fn right_side(effect: Effect?, letter: Str, edit budget: Budget) -> Polynomial? {
  some(:replaces(equation)) = effect else return none
  equation.solved_for(letter, edit budget) catch TooLarge {} { return none }
}

// Where a step makes an equation from an expression, the errors are taken off it, latest first.
fn restate_as_equations(edit mistakes: List<Mistake>, chain: Chain) {
  claim every mistake in mistakes { (old mistakes).any(earlier => earlier.line == mistake.line) }

  var budget = Budget()
  var equation = chain.equation_made(edit budget) catch TooLarge {} { none }
  for edit mistake in reverse mistakes {
    match mistake.effect {
      some(:adds(error)) => {
        equation = difference(equation, error, edit budget)
        mistake.effect = equation.map(right => :replaces(right))
      }
      some(:replaces(_)) => {}
      none => equation = none
    }
  }
}

// All of it is paid for, so that many mistakes can't each keep a large equation.
fn difference(one: Polynomial?, other: Polynomial?, edit budget: Budget) -> Polynomial? {
  (from, taken) = (try one, try other)
  from.copied(edit budget).minus(taken, edit budget) catch TooLarge {} { return none }
}
