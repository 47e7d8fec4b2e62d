// Reads a line and its step, and works out what the step makes of a polynomial.
import ../algebra/notation { DivisionByZero, Unreadable }
import ../algebra/polynomial { Budget, Polynomial, TooLarge }
import ../algebra/statement { Statement }
import ../names { Names }
import ../solution { Placed, Step }
import ./reasons

// A step whose own expressions have been read.
pub type Operation =
  | keep
  | substitute(values: Map<Text, Polynomial>)
  | differentiate(letter: Text)
  | integrate(letter: Text)
  | integrate_between(letter: Text, from: Polynomial, to: Polynomial)
  | equate(other: Polynomial)

fn read_operation(step: Step, edit budget: Budget) -> Operation {
  match step {
    :start | :rearrange | :reject => :keep
    :substitute(substitution) => {
      var values = Map<Text, Polynomial>()
      for letter, text in substitution.values {
        values[letter] = notation.read_polynomial(text, edit budget)
      }

      :substitute(values)
    }
    :differentiate(differentiation) => :differentiate(differentiation.variable)
    :integrate(integration) => {
      limits = integration.limits else return :integrate(integration.variable)
      from = notation.read_polynomial(limits.from, edit budget)
      to = notation.read_polynomial(limits.to, edit budget)
      :integrate_between(integration.variable, from, to)
    }
    :equate(equating) => :equate(notation.read_polynomial(equating.to, edit budget))
  }
}

pub fn Operation.apply(self, to: Polynomial, edit budget: Budget) -> Polynomial {
  match self {
    :keep => to
    :substitute(values) => to.substituted(values, edit budget)
    :differentiate(letter) => to.derivative(letter, edit budget)
    :integrate(letter) => to.integral(letter, edit budget)
    :integrate_between(letter, lower, upper) => {
      integral = to.integral(letter, edit budget)
      at_upper = integral.substituted(Map.of_pairs([(letter, upper)]), edit budget)
      at_lower = integral.substituted(Map.of_pairs([(letter, lower)]), edit budget)
      at_upper.minus(at_lower, edit budget)
    }
    :equate(other) => to.minus(other, edit budget)
  }
}

// What the step works on in the line above. It's none for the wrong kind of line.
pub fn input(step: Step, above: Statement) -> Polynomial? {
  match step {
    :start | :rearrange | :substitute(_) => above.value
    :differentiate(_) | :integrate(_) | :equate(_) => above.as_expression(step.letters())
    :reject => if above.is_equation() { above.value } else { none }
  }
}

// What it should have given, as the line has it. It's none for the wrong kind of line.
pub fn output(step: Step, above: Statement, written: Statement) -> Polynomial? {
  if step.is_calculus() { return written.as_expression(step.letters()) }
  if written.is_equation() == gives_equation(step, above) { written.value } else { none }
}

pub fn gives_equation(step: Step, above: Statement) -> Bool {
  match step {
    :start | :rearrange | :substitute(_) => above.is_equation()
    :differentiate(_) | :integrate(_) => false
    :equate(_) | :reject => true
  }
}

pub type Attempt<T> = done(T) | stuck(reason: Text) | undefined

// Each piece of work has its own budget, so a heavy line can't stop another from being checked.
fn attempt<T: Owned>(
  work: fn(edit Budget) -> T fails Unreadable | TooLarge | DivisionByZero,
) -> Attempt<T> {
  var budget = Budget()
  :done(work(edit budget) catch failure {
    return match failure {
      Unreadable(unreadable) => :stuck(unreadable.reason)
      TooLarge(_) => :stuck("it's too large to work out")
      DivisionByZero(_) => :undefined
    }
  })
}

pub fn read_line(line: Placed) -> Attempt<Statement> {
  attempt(budget => statement.read(line.expression, line.left_above, edit budget))
}

pub fn read_step(line: Placed) -> Attempt<Operation> {
  claim if result is :done(operation) {
    (operation is :substitute(_)) == (line.step is :substitute(_))
      and (operation is :keep) == (line.step is :start | :rearrange | :reject)
  }

  attempt(budget => read_operation(line.step, edit budget))
}

pub fn Operation.worked_on(self, value: Polynomial) -> Attempt<Polynomial> {
  claim if self is :keep { result is :done(same) and identical(same, value) }

  attempt(budget => @apply(value, edit budget))
}

// A line and its step, as far as each can be read.
pub type Reading {
  pub readonly line: Placed,
  pub readonly statement: Attempt<Statement>,
  pub readonly operation: Attempt<Operation>,
}
  claim identical(@statement, read_line(@line)) and identical(@operation, read_step(@line))

pub fn Reading.new(take line: Placed) -> Reading {
  claim identical(result.line, line)

  Reading { statement: read_line(line), operation: read_step(line), line }
}

// Says why the step can't be read, or failing that, why the line can't.
pub fn Reading.problem(self) -> Text? {
  if @operation is :stuck(reason) { return reasons.unread_step(reason) }
  if @statement is :stuck(reason) { reasons.unread_line(reason) } else { none }
}

pub fn Reading.typed_letters(self) -> Set<Text> {
  statement.typed_letters(@line.expression, @line.left_above)
}

// A step that can be compared with the line above, and all that the comparison goes by.
pub data Transition {
  line: read Placed,
  number: Int,  // the line's, counted from 1
  operation: read Operation,
  written: read Statement,
  above: read Statement,  // what the line above says, or is worth if it can't be read
  from: Int,              // the number of the last line above that can be read
  advice: Text?,          // how to mend the line above, if it can't be read
  names: read Names,      // including any that this step brings in
  clashes: Bool,          // whether it's a substitution that may go against an earlier one
}
