// Drafts whose findings were saved by an earlier build. Only here can a test make up such findings.
import server/private_rows { Private }
import server/rules
import server/saved_state
import server/scenarios { kill, main_host, start }
import ./campus { open_class, with_server, worked }
import ./draft { Draft }
import ./drafting { given, rearranged }
import ./state { database }

// With the server stopped, this gives a draft the verdicts of an earlier build that passed every
// step.
fn save_as_all_correct(id: Str, solution: Solution) {
  findings = List.filled_by(solution.lines.size, at => Finding {
    verdict: if at == 0 { :given } else { :correct },
    inherits: [],
  })

  store = database.open_in("data")
  operator = store.operator()
  with saved_state.Store = take store {
    database.change(rules.no_caller(), (state, tx) => {
      (course, tutor) = state.enrolments.all()
          .keys()
          .first_where(key => { state.enrolments.get(key) == :tutor })
        else panic("the class has a tutor")
      tx.act_for(operator, tutor)
      state.drafts.put((course, id), Private(course, Draft(Checked { solution, findings })))
    })

    database.close()
  }
}

test "a step that an earlier build passed doesn't reach students on its word" with scenarios {
  (slope, refusal) = each(("2x + 6", "has_mistake"), ("sin(x)", "needs_approval"))
  is_correction = each(false, true)
  with_server(() => {
    class = open_class("ann")
    id = class.write(worked())
    if is_correction { expect class.release(id, 1, "now", "now").status() == 200 }
    kill()
    main_host().run_function(() => save_as_all_correct(id, worked(slope: slope)))
    start([])
    expect class.tutor.get("{class.path}/drafts/{id}").text_at("findings.2.verdict") == "correct"

    for (revision, error) in [(1, "outdated_findings"), (2, refusal)] {
      reply = if is_correction {
        class.correct(id, revision)
      } else {
        class.release(id, revision, "now", "now")
      }

      expect not class.read(id).contains(slope) and reply.text_at("error") == error
      expect class.revise(id, revision, worked(slope: slope)).status() == 200
    }
  })
}

test "a copy is checked afresh, and its original keeps an earlier build's findings" with scenarios {
  with_server(() => {
    class = open_class("ann")
    id = class.write(worked())
    kill()
    main_host().run_function(() => save_as_all_correct(id, worked(slope: "2x + 6")))
    start([])
    expect class.copy_draft(class.lecturer, id, 1, class.id()).int_at("first_mistake") == 3
    expect class.tutor.get("{class.path}/drafts/{id}").text_at("findings.2.verdict") == "correct"
  })
}

test "a copy keeps only the approvals of steps that are still unchecked" {
  lines = [given("x"), rearranged("x"), rearranged("2x"), rearranged("2x^2/x"), rearranged("2x")]
  solution = Solution { title: "Test", lines }

  // An earlier build could check none of these, and a lecturer approved all but the last.
  findings = List.filled(lines.size, Finding { verdict: :unchecked, inherits: [] })
  var original = Draft(Checked { solution, findings })
  for line in 2..=4 { expect original.approve(line) }
  expect original.copy_with_approvals(check(solution)).approved == [4]
}
