// The rules that hold up a step which is right as it's written, so that a lecturer has to approve
// it. A wrong step stays a mistake.
import ../algebra/statement { Statement }
import ../solution { Step }
import ./definitions { gives_exactly }
import ./readings { Transition, input }
import ./reasons

// The first rule that applies gives the reason.
pub fn reason(transition: Transition) -> Text? {
  doubtful_left(transition.line.step, transition.above, transition.written)
    else unread_above(transition)
    else clash(transition)
    else integration_by_name(transition)
    else other_numbers(transition)
}

// Apart from the chain rule, this is the only check on labels, and on the left sides in calculus.
pub fn doubtful_left(step: Step, above: Statement, written: Statement) -> Text? {
  match (above.form, written.form) {
    (:labeled(was), :labeled(now)) if step is :rearrange and was != now =>
      reasons.changed_label(was.spelling, now.spelling)
    (:labeled(was), :labeled(now)) if step.is_calculus() and was == now =>
      reasons.kept_left(now.spelling)
    (:formula(was), :formula(now)) if step.is_calculus() and was.letter == now.letter =>
      reasons.kept_left(now.letter)
    else => none
  }
}

// The step was only compared with what the line above should have been.
fn unread_above(transition: Transition) -> Text? {
  if transition.from == transition.number - 1 { return none }
  reasons.unread_above(transition.advice)
}

fn clash(transition: Transition) -> Text? {
  if transition.clashes { reasons.clash } else { none }
}

// A line has no dx, so nothing says whether the tutor allowed for the change of variable.
fn integration_by_name(transition: Transition) -> Text? {
  :integrate(by) = transition.line.step else return none
  if transition.names.has(by.variable) { reasons.integration_by_name(by.variable) } else { none }
}

// Any false equation has the same roots as any other, so those can't show its numbers to be right.
fn other_numbers(transition: Transition) -> Text? {
  claim (result is not none)
    == (transition.written.is_false()
      and not gives_exactly(
        transition.line.step, transition.operation, transition.above, transition.written,
      ))

  Transition { line, operation, above, written, .. } = transition
  if not written.is_false() { return none }
  from = input(line.step, above) else panic("the step follows, so it takes this kind of line")
  :done(expected) = operation.worked_on(from) else panic("the step follows, so it was worked out")
  if written.value == expected { none } else { reasons.other_numbers(written.value, expected) }
}
