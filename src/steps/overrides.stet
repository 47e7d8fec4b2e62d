// The rules that leave a step to the lecturer whatever its line says. Such a step may not be meant
// to follow from the line above as it's written, so nothing on its own line shows it to be right or
// wrong.
//
// `had_value` is whether an earlier substitution gave a value to one of the step's letters.
import ../solution { Placed }
import ./definitions { can_be_read }
import ./last_line { LastLine }
import ./readings { Reading }
import ./reasons

// The first rule that applies gives the reason.
pub fn reason(last: LastLine, next: Reading, had_value: Bool) -> Text? {
  claim if definitions.needs_chain_rule(next.line) { result is not none }
  claim if next.line.step is :start { result is none }
  claim every above: Placed {
    if last.is_from(above) and can_be_read(above) {
      (if definitions.is_overridden(above, next.line, had_value) { result is not none })
        and (if result is not none {
          next.line.step is :substitute(_) or definitions.is_overridden(above, next.line, had_value)
        })
    }
  }

  if goes_back(last, next, had_value) { return reasons.going_back }
  if is_calculus_after_value(last, next.line, had_value) {
    return reasons.calculus_after_value(next.line.step.letters()[0])
  }

  (worked, labeled) = try chain_rule_letters(next.line)
  reasons.chain_rule(worked, labeled)
}

// If the last line can't be read, this goes by what it's worth. If the next one can't, it goes by
// the letters that are typed on it.
fn goes_back(last: LastLine, next: Reading, had_value: Bool) -> Bool {
  claim if result { next.line.step is :substitute(_) }
  claim every above: Placed {
    if last.is_from(above) and can_be_read(above) and can_be_read(next.line) {
      result == definitions.goes_back(above, next.line, had_value)
    }
  }

  line = next.line
  if line.step is not :substitute(_) or not last.has_equals or not line.expression.has('=') {
    return false
  }

  above = last.statement() else return false
  letters = line.step.letters()
  written = if next.statement is :done(said) { said.value.letters() } else { next.typed_letters() }
  if letters.any(letter => written.has(letter)) { return false }
  if had_value and not letters.any(letter => above.value.has_letter(letter)) { return true }

  if written.is_empty() or not above.is_equation() { return false }
  :done(operation) = next.operation else return false
  operation.worked_on(above.value) is :done(rest) and rest.is_zero()
}

// If the last line can't be read, this goes by what it's worth, or failing that, by the letters
// that are typed on it.
fn is_calculus_after_value(last: LastLine, line: Placed, had_value: Bool) -> Bool {
  if not had_value or not line.step.is_calculus() or not line.expression.has('=') { return false }
  variable = line.step.letters()[0]
  is_above = last.statement()?.value.has_letter(variable) else last.typed_letters.has(variable)
  not is_above
}

// The letter that the step's derivative is by, and the one that its label says, if they differ.
fn chain_rule_letters(line: Placed) -> (Text, Text)? {
  claim (result is not none) == definitions.needs_chain_rule(line)

  labeled = try line.left().derivative_by()
  worked: Text = match line.step {
    :differentiate(differentiation) => differentiation.variable
    :rearrange | :substitute(_) => try line.left_above.derivative_by()
    :start | :integrate(_) | :equate(_) | :reject => return none
  }

  if worked == labeled { none } else { (worked, labeled) }
}
