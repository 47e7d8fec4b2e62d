// The staff's working copy of a solution. Students never see it.
import server/store
import ./checker { Checked }
import ./solution { Line }

pub type Draft {
  pub readonly revision: Int,  // goes up with each edit, so a request can say which text it's about
  pub readonly checked: Checked,
  pub readonly approved: List<Int> = [],  // the numbers of the unchecked lines that were approved
}

pub Draft is store.Row, Equal

pub fn Draft.new(take checked: Checked) -> Draft {
  claim result.approved.is_empty()

  Draft { revision: 1, checked }
}

// An approval lasts only while the algebra down to its line is what the lecturer saw, since what a
// letter means can depend on any line above.
pub fn Draft.revise(edit self, take checked: Checked) {
  claim @revision > old @revision
  claim every line in @approved {
    (old @approved).has(line) and every at in 0..line {
      @checked.solution.lines[at].step == (old @checked).solution.lines[at].step
        and @checked.solution.lines[at].expression == (old @checked).solution.lines[at].expression
    }
  }

  unchanged = count_unchanged(@checked.solution.lines, checked.solution.lines)
  @approved.retain(line => line <= unchanged)
  @revision += 1
  @checked = checked
}

fn count_unchanged(was: [Line], now: [Line]) -> Int {
  claim 0 <= result <= min(was.size, now.size)
  claim every at in 0..result {
    now[at].step == was[at].step and now[at].expression == was[at].expression
  }

  shared_size = min(was.size, now.size)
  for at in 0..shared_size {
    if now[at].step != was[at].step or now[at].expression != was[at].expression { return at }
  }

  shared_size
}

// Returns false unless that line is unchecked. In particular, a mistake can't be approved.
pub fn Draft.approve(edit self, line: Int) -> Bool {
  claim result
    == (1 <= line <= @checked.findings.size and @checked.findings[line - 1].verdict is :unchecked)
  claim every other: Int {
    @approved.has(other) == ((old @approved).has(other) or (result and other == line))
  }

  if line < 1 or @checked.findings.get(line - 1)?.verdict != :unchecked { return false }
  _ = @approved.push_unique(line)
  true
}

// A new draft of the same solution. `checked` may have other findings, if the checker has changed.
pub fn Draft.copy_with_approvals(self, checked: Checked) -> Draft {
  require checked.solution == @checked.solution
  claim result.revision == 1 and identical(result.checked, checked)
  claim every line: Int {
    result.approved.has(line)
      == (@approved.has(line)
        and 1 <= line <= checked.findings.size
        and checked.findings[line - 1].verdict is :unchecked)
  }

  approved =
    @approved.filter(line => line >= 1 and checked.findings.get(line - 1)?.verdict == :unchecked)
  Draft { revision: 1, checked, approved }
}
