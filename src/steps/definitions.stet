// README.md's rules on steps, as terms for claims. None of this runs. It deliberately repeats what
// the code that judges a step does, so that a slip in one doesn't change the other.
import ../algebra/equations
import ../algebra/polynomial { Polynomial }
import ../algebra/statement { Statement }
import ../names { Names }
import ../solution { Line, Placed, Step, place }
import ./readings { Operation, gives_equation, input, output, read_line, read_step }

// What `line` has, and what its step says that it should have, with no regard to any other line.
// It's none if something can't be read or worked out, or is the wrong kind of line.
pub spec fn sides(above: Placed, line: Placed) -> (Polynomial, Polynomial)? {
  :done(before) = read_line(above) else return none
  :done(after) = read_line(line) else return none
  :done(operation) = read_step(line) else return none
  from = try input(line.step, before)
  written = try output(line.step, before, after)
  if line.step is :substitute(_) and brings_in_letter(line.step, from, written) {
    :done(restored) = operation.worked_on(written) else return none
    return (restored, from)
  }

  :done(expected) = operation.worked_on(from) else return none
  (if operation is :integrate(letter) { written.terms_with(letter) } else { written }, expected)
}

// Whether the step's two sides are equations, and not expressions.
pub spec fn compares_equations(above: Placed, line: Placed) -> Bool {
  read_line(above) is :done(before) and gives_equation(line.step, before)
}

// Whether `line` is what its step makes of `above`. The algebra can only show a `reject` to be
// wrong.
pub spec fn is_right(above: Placed, line: Placed) -> Bool? {
  (found, expected) = sides(above, line) else return none
  if line.step is :reject {
    return if equations.divides(found, expected) == false { false } else { none }
  }

  if compares_equations(above, line) {
    equations.are_equivalent(expected, found)
  } else {
    found == expected
  }
}

// It's wrong as written, but shown to be right if the square of i is -1, or if that of j is. For
// equations, it's enough that either has one of those letters.
pub spec fn needs_imaginary(above: Placed, line: Placed) -> Bool {
  opaque
  if line.step is :reject { return false }
  (found, expected) = sides(above, line) else return false
  if compares_equations(above, line) {
    return equations.are_equivalent(expected, found) == false and has_i_or_j(found, expected)
  }

  found != expected and Names().show_equal_if_imaginary(found, expected)
}

// It rearranges one equation to another, and the algebra doesn't show their real roots to be the
// same.
pub spec fn may_change_roots(above: Placed, line: Placed) -> Bool {
  opaque
  :done(before) = read_line(above) else return false
  :done(after) = read_line(line) else return false
  line.step is :rearrange
    and before.is_equation()
    and not equations.keeps_roots(before.value, after.value)
}

// It's calculus that keeps its left side, or a rearrangement from one label to another.
pub spec fn has_doubtful_left(above: Placed, line: Placed) -> Bool {
  opaque
  :done(before) = read_line(above) else return false
  :done(after) = read_line(line) else return false
  match (before.form, after.form) {
    (:labeled(was), :labeled(now)) => if line.step is :rearrange {
      was != now
    } else {
      line.step.is_calculus() and was == now
    }
    (:formula(was), :formula(now)) => line.step.is_calculus() and was.letter == now.letter
    else => false
  }
}

// Its line is a false equation with no letters, whose polynomial isn't what the step gives.
pub spec fn has_other_numbers(above: Placed, line: Placed) -> Bool {
  opaque
  :done(after) = read_line(line) else return false
  if not after.is_false() { return false }
  :done(before) = read_line(above) else return true
  :done(operation) = read_step(line) else return true
  not gives_exactly(line.step, operation, before, after)
}

pub spec fn gives_exactly(
  step: Step,
  operation: Operation,
  above: Statement,
  written: Statement,
) -> Bool {
  opaque
  input(step, above) is some(from)
    and operation.worked_on(from) is :done(expected)
    and written.value == expected
}

pub spec fn has_i_or_j(one: Polynomial, other: Polynomial) -> Bool {
  one.has_letter("i") or one.has_letter("j") or other.has_letter("i") or other.has_letter("j")
}

pub spec fn brings_in_letter(step: Step, from: Polynomial, written: Polynomial) -> Bool {
  step.letters().any(letter => written.has_letter(letter) and not from.has_letter(letter))
}

// Whether the step to `line` makes the letter a name.
pub spec fn brings_in(above: Placed, line: Placed, letter: Str) -> Bool {
  :substitute(substitution) = line.step else return false
  :done(from) = read_line(above) else return false
  :done(written) = read_line(line) else return false
  substitution.values.has(letter)
    and written.value.has_letter(letter)
    and not from.value.has_letter(letter)
}

pub spec fn integrates_by_name(lines: [Line], at: Int) -> Bool {
  if not (0 <= at < lines.size) { return false }
  :integrate(integration) = lines[at].step else return false
  any earlier in 1..at {
    brings_in(place(lines, earlier - 1), place(lines, earlier), integration.variable)
  }
}

pub spec fn can_be_read(line: Placed) -> Bool { read_line(line) is :done(_) }

pub spec fn divides_by_zero(line: Placed) -> Bool {
  read_line(line) is :undefined or read_step(line) is :undefined
}

// Whether the step to `lines[at]` is of a kind that never passes, however right it is as written.
pub spec fn needs_approval(lines: [Line], at: Int) -> Bool {
  if not (1 <= at < lines.size) { return false }
  (above, line) = (place(lines, at - 1), place(lines, at))
  is_overridden(above, line, had_value_before(lines, at))
    or line.step is :reject
    or has_doubtful_left(above, line)
    or integrates_by_name(lines, at)
    or has_other_numbers(above, line)
}

// Whether a rule leaves the step to the lecturer whatever its line says.
pub spec fn is_overridden(above: Placed, line: Placed, had_value: Bool) -> Bool {
  goes_back(above, line, had_value)
    or is_calculus_after_value(above, line, had_value)
    or needs_chain_rule(line)
}

// It's a substitution in an earlier equation than the line above. This speaks only of two lines
// that can be read.
pub spec fn goes_back(above: Placed, line: Placed, had_value: Bool) -> Bool {
  opaque

  claim if result {
    can_be_read(above) and can_be_read(line) and line.step is :substitute(_)
  }

  :done(before) = read_line(above) else return false
  :done(after) = read_line(line) else return false
  letters = line.step.letters()
  is_root = before.is_equation()
    and read_step(line) is :done(operation)
    and operation.worked_on(before.value) is :done(rest)
    and rest.is_zero()

  line.step is :substitute(_)
    and above.expression.has('=')
    and line.expression.has('=')
    and not letters.any(letter => after.value.letters().has(letter))
    and ((is_root and not after.value.letters().is_empty())
      or (had_value and not letters.any(letter => before.value.has_letter(letter))))
}

// This speaks only of a line above that can be read.
pub spec fn is_calculus_after_value(above: Placed, line: Placed, had_value: Bool) -> Bool {
  :done(before) = read_line(above) else return false
  variable: Text = match line.step {
    :differentiate(differentiation) => differentiation.variable
    :integrate(integration) => integration.variable
    else => return false
  }

  had_value and line.expression.has('=') and not before.value.has_letter(variable)
}

// Its label is a derivative by one letter, and it differentiates by another, or rearranges or
// substitutes in a derivative by another.
pub spec fn needs_chain_rule(line: Placed) -> Bool {
  opaque
  line.left().derivative_by() is some(letter)
    and ((line.step is :differentiate(by) and by.variable != letter)
      or (line.step is :rearrange | :substitute(_)
        and line.left_above.derivative_by() is some(other)
        and other != letter))
}

// Whether an earlier substitution gave a value to one of the letters of the step to `lines[at]`.
pub spec fn had_value_before(lines: [Line], at: Int) -> Bool {
  opaque
  0 <= at < lines.size
    and any letter in lines[at].step.letters() { was_given_value(lines, at, letter) }
}

pub spec fn was_given_value(lines: [Line], at: Int, letter: Str) -> Bool {
  any earlier in 0..min(at, lines.size) { gives_value(lines[earlier].step, letter) }
}

pub spec fn gives_value(step: Step, letter: Str) -> Bool {
  step is :substitute(substitution) and substitution.values.has(letter)
}
