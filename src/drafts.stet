// The routes by which a course's staff write solutions, and see what the checker found.
import error
import json { Json }
import server/http { Created, Reply, Request, Response, SignedIn }
import server/private_rows { Private }
import server/saved_state { Tx }
import server/verbs { Verbs }
import ./access
import ./checker { Checked, Verdict }
import ./draft { Draft }
import ./paging { Page, Wanted }
import ./solution { Solution }
import ./state { State, database }

pub fn add_routes(edit router: http.Router<Text>) {
  router.read("GET /courses/:course/drafts", list)
  router.read("GET /courses/:course/drafts/:id", show)
  router.write("DELETE /courses/:course/drafts/:id", delete)
  router.write("POST /courses/:course/drafts/:id/approvals", approve)
  router.write("POST /courses/:course/drafts/:id/copies", make_copy)
  router.with(http.Options { max_body: 256 << 10 }, group => {
    group.write("POST /courses/:course/drafts", create)
    group.write("PUT /courses/:course/drafts/:id", revise)
  })
}

const max_drafts = 1_000

data Summary is Json { id: Text, title: Text, revision: Int, first_mistake: Int? }

fn list(caller: SignedIn<Text>, request: Request, course: Str, wanted: Wanted) -> Page<Summary> {
  database.read(request, state => {
    viewer = access.viewer_for(state, caller.id, course)
    viewer.permit(:draft)
    rows = state.drafts.all().under(course)
    paging.reply(rows.page(wanted.from, wanted.limit, ((_, id), stored) => {
      draft = try access.read_draft(viewer, stored)
      Summary {
        id,
        title: draft.checked.solution.title,
        revision: draft.revision,
        first_mistake: draft.checked.first_mistake(),
      }
    }))
  })
}

data Report is Json {
  id: Text,
  revision: Int,
  first_mistake: Int?,
  findings: List<LineReport>,
  solution: Solution,
}

data LineReport {
  line: Int,
  verdict: Verdict,
  inherits: List<Int>,
  reason: Text?,
  expected: Text?,
  is_approved: Bool?,  // only for an unchecked line
}

fn report(id: Str, draft: Draft) -> Report {
  checked = draft.checked
  var findings = List<LineReport>()
  for at, finding in checked.findings {
    findings.push(LineReport {
      line: at + 1,
      verdict: finding.verdict,
      inherits: finding.inherits,
      reason: finding.reason,
      expected: finding.expected,
      is_approved: if finding.verdict is :unchecked { draft.approved.has(at + 1) } else { none },
    })
  }

  Report {
    id,
    revision: draft.revision,
    first_mistake: checked.first_mistake(),
    findings,
    solution: checked.solution,
  }
}

fn show(caller: SignedIn<Text>, course: Str, id: Str) -> Report {
  state = database.state()
  viewer = access.viewer_for(state, caller.id, course)
  report(id, access.draft(state, viewer, id, :draft))
}

// The algebra is done before the change, so that other writers don't wait for it, and only for
// someone who may save the result.
fn check(caller: SignedIn<Text>, request: Request, course: Str, solution: Solution) -> Checked {
  access.viewer_for(database.state(), caller.id, course).permit(:draft)
  request.compute(() => checker.check(solution))
}

fn create(caller: SignedIn<Text>, request: Request, course: Str, new: Solution) -> Response {
  draft = Draft(check(caller, request, course, new))
  database.write(request, caller, (state, tx) => {
    access.viewer_for(state, tx.user_id, course).permit(:draft)
    add(edit state, edit tx, course, draft)
  })
}

fn add(edit state: State, edit tx: Tx, course: Str, draft: Draft) -> Response {
  if state.drafts.count_under(course) >= max_drafts {
    fail error.conflict("a course has at most {max_drafts} solutions", code: "too_many")
  }

  id = tx.new_id()
  state.drafts.insert((course, id), Private(course, draft))
  Created(report(id, draft)).respond()
}

// Nobody edits, copies, approves or releases a text other than the one that they read.
pub fn refuse_if_stale(draft: Draft, revision: Int) {
  claim fails == (draft.revision != revision)

  if draft.revision != revision {
    fail error.conflict("the draft is now at revision {draft.revision}", code: "stale_revision")
  }
}

data Edit is Json { revision: Int, solution: Solution }

fn revise(caller: SignedIn<Text>, request: Request, course: Str, id: Str, new: Edit) -> Response {
  checked = check(caller, request, course, new.solution)
  database.write(request, caller, (state, tx) => {
    viewer = access.viewer_for(state, tx.user_id, course)
    var draft = access.draft(state, viewer, id, :draft)
    refuse_if_stale(draft, new.revision)
    draft.revise(checked)
    state.drafts.put(viewer.key(id), Private(course, draft))
    http.json_of(200, report(id, draft))
  })
}

data NewCopy is Json { revision: Int, to: Text }

fn make_copy(
  caller: SignedIn<Text>,
  request: Request,
  course: Str,
  id: Str,
  new: NewCopy,
) -> Response {
  earlier = database.state()
  seen = access.draft(earlier, access.viewer_for(earlier, caller.id, course), id, :draft)
  checked = check(caller, request, new.to, seen.checked.solution)
  database.write(request, caller, (state, tx) => {
    original = access.draft(state, access.viewer_for(state, tx.user_id, course), id, :draft)
    receiver = access.viewer_for(state, tx.user_id, new.to)
    receiver.permit(:draft)
    refuse_if_stale(original, new.revision)
    refuse_if_stale(original, seen.revision)  // It may have been edited while it was being checked.

    // Only a course's lecturers approve its steps, so nobody else brings approvals into it.
    draft = if receiver.can(:approve) {
      original.copy_with_approvals(checked)
    } else {
      Draft(checked)
    }

    add(edit state, edit tx, new.to, draft)
  })
}

data Approval is Json { revision: Int, line: Int }

fn approve(
  caller: SignedIn<Text>,
  request: Request,
  course: Str,
  id: Str,
  approval: Approval,
) -> Response {
  database.write(request, caller, (state, tx) => {
    viewer = access.viewer_for(state, tx.user_id, course)
    var draft = access.draft(state, viewer, id, :approve)
    refuse_if_stale(draft, approval.revision)
    if not draft.approve(approval.line) {
      fail error.conflict("only an unchecked line can be approved", code: "not_unchecked")
    }

    state.drafts.put(viewer.key(id), Private(course, draft))
    http.json_of(200, report(id, draft))
  })
}

fn delete(caller: SignedIn<Text>, request: Request, course: Str, id: Str) -> Response {
  database.write(request, caller, (state, tx) => {
    viewer = access.viewer_for(state, tx.user_id, course)
    _ = access.draft(state, viewer, id, :draft)
    if state.releases.has(viewer.key(id)) {
      fail error.conflict("a draft that has a release can't be deleted", code: "has_release")
    }

    state.drafts.remove(viewer.key(id))
    http.empty(204)
  })
}
