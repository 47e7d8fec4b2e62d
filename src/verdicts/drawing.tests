// Helpers for the models that draw a tutor's work.
import ../checker { Verdict }
import ../drafting { rearranged }
import ../marking { checked }
import ../solution { Line }

// How an equation's factors are written.
pub type Layout = product | alternatives | both_sides

// Whether a rearrangement is right.
pub type Tidying = well | badly

// The last line has to be unchecked, and a rearrangement of it has to be judged as usual. Both
// inherit the mistake on line 2, if there is one.
pub fn expect_left_to_lecturer(first: Str, lines: List<Line>, has_mistake: Bool, tidying: Tidying) {
  text = lines[lines.size - 1].expression
  below: Verdict = match tidying {
    _ if text.contains("sqrt") => :unchecked
    :badly => :mistake
    :well => if has_mistake { :inherited } else { :correct }
  }

  tidied = rearranged(if tidying is :well { "{text} + 0" } else { "{text} + 1" })
  findings = checked(first, lines + [tidied]).findings[lines.size..]
  expect findings.map(finding => finding.verdict) == [:unchecked, below]
  expect findings.all(finding => finding.inherits == if has_mistake { [2] } else { [] })
}
