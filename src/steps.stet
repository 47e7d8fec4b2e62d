// Judges each step against the line above it as that's written, whether or not it's right.
//
// `Chain.apply_rules` has the rules in order. A new rule goes in steps/overrides.stet if it applies
// whatever the line says, in steps/comparisons.stet if it excuses a wrong line, and in
// steps/hold_ups.stet if it holds up a right one. Its wording goes in steps/reasons.stet, and its
// spec in steps/definitions.stet.
part steps/chain_terms

import ./algebra/equations
import ./algebra/statement { Statement }
import ./names { Names }
import ./solution { Line, Placed, Step, place }
import ./steps/comparisons
import ./steps/definitions {
  brings_in, brings_in_letter, can_be_read, compares_equations, divides_by_zero, gives_value,
  has_doubtful_left, has_other_numbers, is_calculus_after_value, is_overridden, is_right,
  may_change_roots, needs_chain_rule, needs_imaginary, sides,
}
import ./steps/hold_ups
import ./steps/last_line { LastLine }
import ./steps/outcomes { Outcome, Slip }
import ./steps/overrides
import ./steps/readings { Reading, Transition, input }
import ./steps/reasons

// The lines that have been judged so far.
pub type Chain {
  pub readonly last: LastLine = LastLine(),
  pub readonly names: Names = Names(),
  valued: Set<Text> = Set(),  // the letters that substitutions have given values to
}

pub fn Chain.new() -> Chain {
  claim not result.has_names()
  claim every letter: Text { not result.has_valued(letter) }

  Chain {}
}

pub fn Chain.judge(edit self, line: Placed) -> Outcome {
  claim @ends_with(line)
  claim if @has_names() { (old self).has_names() or line.step is :substitute(_) }
  claim if result is :given { line.step is :start }
  claim if result is :follows { line.step is not :reject }

  // A name stays one, and an integration by it never follows.
  claim every letter: Text {
    if (old self).has_name(letter) { @has_name(letter) }
  }

  claim every above: Placed, letter: Text {
    if (old self).ends_with(above) and brings_in(above, line, letter) { @has_name(letter) }
  }

  claim every above: Placed {
    if (old self).ends_with(above) and result is :follows { not may_change_roots(above, line) }
  }

  claim every above: Placed {
    if (old self).ends_with(above) and result is :follows { not has_other_numbers(above, line) }
  }

  claim every letter: Text {
    @has_valued(letter) == ((old self).has_valued(letter) or gives_value(line.step, letter))
  }

  // A step that a rule overrides is unchecked, unless it divides by zero.
  claim every above: Placed {
    if (old self).ends_with(above)
        and is_overridden(above, line, (old self).has_valued_any(line.step)) {
      result is :unknown(_) or (result is :wrong(_) and divides_by_zero(line))
    }
  }

  claim if result is :follows and line.step is :integrate(by) { not @has_name(by.variable) }
  claim every above: Placed {
    if (old self).ends_with(above) {
      match result {
        :given => true
        :follows => is_right(above, line) == true and not has_doubtful_left(above, line)
        :wrong(_) =>
          is_right(above, line) == false or divides_by_zero(line) or not can_be_read(above)
        :unknown(_) => is_right(above, line) is none
          or needs_imaginary(above, line)
          or (is_right(above, line) == true and has_doubtful_left(above, line))
          or (is_right(above, line) == true and has_other_numbers(above, line))
          or needs_chain_rule(line)
          or is_calculus_after_value(above, line, (old self).has_valued_any(line.step))
          or line.step is :substitute(_)
          or (@has_names() and (line.step.is_calculus() or (old self).needs_meanings(above, line)))
      }
    }
  }

  next = Reading(line)
  context = @take_in(next)
  outcome = @apply_rules(next, context)
  @move_on(next, context)
  outcome
}

// The rules on a step, in order. The first that applies decides, and gives the reason.
fn Chain.apply_rules(self, next: Reading, context: Context) -> Outcome {
  if next.statement is :undefined or next.operation is :undefined {
    return :wrong(Slip { reason: reasons.division_by_zero })
  }

  if next.line.step is :start { return :given }

  // Some steps are left to the lecturer whatever their line says.
  if context.overriding is some(reason) {
    return :unknown(reasons.with_note(reason, next.problem()))
  }

  // Any other is compared with the line above, unless something is in the way.
  transition = @transition_to(next, context) catch Obstacle(obstacle) {
    return :unknown(obstacle.reason)
  }

  outcome = if context.new_names.is_empty() {
    comparisons.judge_step(transition)
  } else {
    comparisons.judge_naming(transition)
  }

  // A wrong step may still be excused, and a right one may be held up.
  match outcome {
    :wrong(_) if comparisons.change_of_variable(transition) is some(reason) => :unknown(reason)
    :follows if hold_ups.reason(transition) is some(reason) => :unknown(reason)
    else => outcome
  }
}

data Obstacle { reason: Text }

// Fails with the first thing that stops the step from being compared with the line above.
fn Chain.transition_to(self, next: Reading, context: Context) -> Transition {
  :done(operation) = next.operation else fail unread(next)
  if context.has_tied_letter {
    fail Obstacle { reason: reasons.tied_letter("the line above") }
  }

  :done(written) = next.statement else fail unread(next)
  if operation is :integrate(_) and has_tied_letter(next.line.step, written, @names) {
    fail Obstacle { reason: reasons.tied_letter("this line") }
  }

  above = @last.known else fail Obstacle { reason: reasons.unread_above(@last.advice) }
  Transition {
    line: next.line,
    number: @last.number + 1,
    operation,
    written,
    above: above.statement,
    from: above.read_at,
    advice: @last.advice,
    names: @names,
    clashes: context.clashes,
  }
}

fn unread(next: Reading) -> Obstacle {
  Obstacle { reason: next.problem() else panic("it would have been blamed for dividing by zero") }
}

// How a step stands with the lines and substitutions above it.
data Context {
  overriding: Text?,      // why it's left to the lecturer whatever its line says
  new_names: List<Text>,  // the names that it brings in
  clashes: Bool,          // whether it's a substitution that may go against an earlier one
  has_tied_letter: Bool,  // whether it would take a tied letter in the line above for a constant
}

// Notes the letters that the step ties together or gives values to. What they stand for is only
// learned afterwards, since a substitution can't vouch for itself.
fn Chain.take_in(edit self, next: Reading) -> Context {
  step = next.line.step
  had_value = step.letters().any(letter => @valued.has(letter))
  overriding = overrides.reason(@last, next, had_value)
  new_names = names_brought_in(next, @last)
  clashes = next.operation is :done(:substitute(values))
    and @last.statement() is some(above)
    and @names.clash(new_names, values, above.value)

  @names.add(step.letters().filter(letter => not @last.has_letter(letter)), new_names, step)
  if step is :substitute(_) { @valued.extend(step.letters()) }
  is_tied = @last.statement() is some(above) and has_tied_letter(step, above, @names)
  Context { overriding, new_names, clashes, has_tied_letter: is_tied }
}

fn Chain.move_on(edit self, next: Reading, context: Context) {
  if not context.clashes and next.operation is :done(:substitute(values)) {
    @names.learn(context.new_names, values)
  }

  is_direct = context.overriding is none
    and context.new_names.is_empty()
    and not context.has_tied_letter
    and next.line.step is not :reject  // It could drop any root.
  @last = @last.followed_by(next, is_direct)
}

// A line that can't be read may have any letter.
fn names_brought_in(next: Reading, above: LastLine) -> List<Text> {
  claim if next.line.step is not :substitute(_) { result.is_empty() }
  claim if next.line.step is :substitute(substitution)
      and above.known is some(known)
      and next.statement is :done(written) {
    result.is_empty() != brings_in_letter(next.line.step, known.statement.value, written.value)
      and every letter, _ in substitution.values {
        if written.value.has_letter(letter) and not known.statement.value.has_letter(letter) {
          result.has(letter)
        }
      }
  }

  if next.line.step is not :substitute(_) { return [] }
  next.line.step.letters().filter(letter => {
    is_absent = next.statement is :done(written) and not written.value.has_letter(letter)
    not above.has_letter(letter) and not is_absent
  })
}

fn has_tied_letter(step: Step, statement: Statement, names: Names) -> Bool {
  input(step, statement) is some(value) and names.takes_tied_letter_for_constant(step, value)
}
