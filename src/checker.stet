// Gives each line of a solution its verdict, and follows each mistake down the lines after it.
import server/store
import ./algebra/statement { Statement }
import ./mistakes { Mistake, follow, settle }
import ./solution { Line, Solution, place }
import ./steps { Chain, chain_of }
import ./steps/definitions {
  brings_in, can_be_read, divides_by_zero, had_value_before, has_doubtful_left, has_other_numbers,
  is_overridden, is_right, may_change_roots, needs_approval, needs_chain_rule, needs_imaginary,
  was_given_value,
}
import ./steps/outcomes { Outcome }

// A `mistake` doesn't follow from the line above. An `inherited` line does, but is still wrong.
pub type Verdict = given | correct | mistake | inherited | unchecked

pub data Finding {
  verdict: Verdict,
  inherits: List<Int>,     // the numbers of the earlier mistakes that this line still has in it
  reason: Text? = none,    // why it's a mistake, or unchecked
  expected: Text? = none,  // what a mistaken step should have given
}

// A solution with a finding for each line. Only `check` makes one, so the two always go together.
pub type Checked { pub readonly solution: Solution, pub readonly findings: List<Finding> }
  claim @findings.size == @solution.lines.size

pub Checked is store.Row, Equal

// Whether the step to `lines[at]` deserves the verdict.
pub spec fn is_fair(verdict: Verdict, lines: [Line], at: Int) -> Bool {
  opaque
  if not (1 <= at < lines.size) { return false }
  (above, line) = (place(lines, at - 1), place(lines, at))
  match verdict {
    :given => false

    // A wrong step is never passed. Nor is one that may lose or gain a root, or needs an approval.
    :correct | :inherited => is_right(above, line) == true
      and not may_change_roots(above, line)
      and not needs_approval(lines, at)

    // Correct work is never blamed, however wrong the line above is. Nor is work on another line.
    :mistake => (is_right(above, line) == false
        and not is_overridden(above, line, had_value_before(lines, at)))
      or divides_by_zero(line)
      or not can_be_read(above)

    // Only complex numbers, a doubtful left side, other numbers, the chain rule, and letters that a
    // substitution has replaced or tied together, stop a step that can be worked out from being
    // judged. Tied letters never hold up a right rearrangement, and a wrong one is a mistake unless
    // they show it to be right.
    :unchecked => is_right(above, line) is none
      or needs_imaginary(above, line)
      or (is_right(above, line) == true and has_doubtful_left(above, line))
      or (is_right(above, line) == true and has_other_numbers(above, line))
      or needs_chain_rule(line)
      or ((line.step is :substitute(_)
          or line.step.is_calculus()
          or chain_of(lines, at)?.needs_meanings(above, line) == true)
        and any earlier in 0..=at { lines[earlier].step is :substitute(_) })
  }
}

// The algebra never vouches for a step that rejects roots.
spec fn passes_no_rejection(findings: [Finding], lines: [Line]) -> Bool {
  every at, finding in findings {
    if lines.get(at)?.step is some(:reject) { finding.verdict is :mistake | :unchecked }
  }
}

proof fn stays_fair(findings: [Finding], lines: [Line], at: Int) {
  require 0 <= at < findings.size
  require every done in 1..at { is_fair(findings[done].verdict, lines, done) }
  require if at > 0 { is_fair(findings[at].verdict, lines, at) }
  claim every done in 1..at + 1 { is_fair(findings[done].verdict, lines, done) }
}

pub fn check(solution: Solution) -> Checked {
  claim identical(result.solution, solution)
  claim every at in 1..solution.lines.size {
    is_fair(result.findings[at].verdict, solution.lines, at)
  }

  claim passes_no_rejection(result.findings, solution.lines)

  // A line only inherits from a mistake above it.
  claim every at, finding in result.findings {
    every number in finding.inherits {
      1 <= number <= at and result.findings[number - 1].verdict is :mistake
    }
  }

  var chain = Chain(), mistakes = List<Mistake>(), findings = List<Finding>()
  for at in 0..solution.lines.size {
    invariant findings.size == at
    invariant every done in 1..at { is_fair(findings[done].verdict, solution.lines, done) }
    invariant passes_no_rejection(findings, solution.lines)
    invariant chain_of(solution.lines, at) is some(so_far) and identical(so_far, chain)
    invariant if at > 0 { chain.ends_with(place(solution.lines, at - 1)) }
    invariant if chain.has_names() {
      any earlier in 0..at { solution.lines[earlier].step is :substitute(_) }
    }

    invariant every letter: Text {
      chain.has_valued(letter) == was_given_value(solution.lines, at, letter)
    }

    invariant every earlier in 1..at {
      every letter: Text {
        if brings_in(place(solution.lines, earlier - 1), place(solution.lines, earlier), letter) {
          chain.has_name(letter)
        }
      }
    }

    invariant every mistake in mistakes {
      1 <= mistake.line <= at and findings[mistake.line - 1].verdict is :mistake
    }

    invariant every done, earlier in findings {
      every number in earlier.inherits {
        1 <= number <= done and findings[number - 1].verdict is :mistake
      }
    }

    spec before = chain
    line = place(solution.lines, at)
    prove had_value_before(solution.lines, at) == chain.has_valued_any(line.step)
    outcome = chain.judge(line)
    prove if at > 0
        and is_overridden(
          place(solution.lines, at - 1),
          line,
          had_value_before(solution.lines, at),
        ) {
      outcome is :unknown(_) or (outcome is :wrong(_) and divides_by_zero(line))
    }

    prove if at > 0 and before.needs_meanings(place(solution.lines, at - 1), line) {
      chain_of(solution.lines, at)?.needs_meanings(place(solution.lines, at - 1), line) == true
    }

    prove if chain.has_names() {
      any earlier in 0..=at { solution.lines[earlier].step is :substitute(_) }
    }

    prove if at > 0 and outcome is :unknown(_) { is_fair(:unchecked, solution.lines, at) }
    prove if at > 0 and outcome is :wrong(_) { is_fair(:mistake, solution.lines, at) }
    prove if at > 0 and outcome is :follows { is_fair(:correct, solution.lines, at) }
    prove if at > 0 and outcome is :follows { is_fair(:inherited, solution.lines, at) }
    follow(edit mistakes, chain)
    if outcome is :wrong(slip) { mistakes.push(Mistake { line: at + 1, effect: slip.effect }) }
    settle(edit mistakes, chain.last)
    findings.push(finding(outcome, mistakes.map(each => each.line).filter(number => number <= at)))
    proof stays_fair(findings, solution.lines, at)
  }

  Checked { solution, findings }
}

// What this build finds. A `Checked` may have been saved by one with other rules, but this can't
// be.
pub type Rechecked { pub readonly checked: Checked }
  claim every at in 1..@checked.solution.lines.size {
    is_fair(@checked.findings[at].verdict, @checked.solution.lines, at)
  }
  claim passes_no_rejection(@checked.findings, @checked.solution.lines)

pub fn recheck(solution: Solution) -> Rechecked { Rechecked { checked: check(solution) } }

// The number of the first line with a mistake, counted from 1.
pub fn Checked.first_mistake(self) -> Int? {
  claim (result is none) == @findings.all(finding => finding.verdict is not :mistake)
  claim if result is some(number) {
    @findings[number - 1].verdict is :mistake
      and every at in 0..number - 1 { @findings[at].verdict is not :mistake }
  }

  @findings.find_where(finding => finding.verdict is :mistake).map(at => at + 1)
}

// An expansion that's longer than this is no help to a tutor.
const max_expected_bytes = 1_000

fn finding(outcome: Outcome, take inherits: List<Int>) -> Finding {
  // Earlier mistakes never make a step a mistake, and never excuse one.
  claim (result.verdict is :mistake) == (outcome is :wrong(_))
  claim (result.verdict is :unchecked) == (outcome is :unknown(_))
  claim (result.verdict is :given) == (outcome is :given)
  claim result.inherits == inherits
  claim (result.verdict is :correct) == (outcome is :follows and inherits.is_empty())

  match outcome {
    :given => Finding { verdict: :given, inherits }
    :follows => Finding {
      verdict: if inherits.is_empty() { :correct } else { :inherited },
      inherits,
    }
    :unknown(reason) => Finding { verdict: :unchecked, inherits, reason }
    :wrong(slip) => Finding {
      verdict: :mistake,
      inherits,
      reason: slip.reason,
      expected: shown(slip.expected),
    }
  }
}

fn shown(expected: Statement?) -> Text? {
  text = "{try expected}"
  if text.size <= max_expected_bytes { text } else { none }
}
