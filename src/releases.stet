// The routes by which a lecturer releases a draft, and later corrects it.
import error
import json { Json }
import time
import server/http { Request, Response, SignedIn }
import server/private_rows { Private }
import server/verbs { Verbs }
import ./access
import ./checker { Rechecked }
import ./correction { Correction }
import ./drafts
import ./release { Blocker, Release }
import ./schedule { Refusal }
import ./state { database }

pub fn add_routes(edit router: http.Router<Text>) {
  router.read("GET /courses/:course/drafts/:id/release", show)
  router.write("PUT /courses/:course/drafts/:id/release", publish)
  router.write("PATCH /courses/:course/drafts/:id/release", reschedule)
  router.write("DELETE /courses/:course/drafts/:id/release", cancel)
  router.write("POST /courses/:course/drafts/:id/corrections", correct)
}

// A time in a request, where none is "now".
type When { moment: Moment? }

When is Shown {
  fn text(self) -> Text { @moment.map(moment => "{moment}") else "now" }
}

When is FromText {
  misfit = `must be "now", or a time such as "2027-03-01T09:00:00Z"`

  fn read(text: Str) -> When? {
    if text == "now" { When { moment: none } } else { When { moment: try time.parse(text) } }
  }
}

fn When.resolve(self, now: Moment) -> Moment { @moment else now }

data ReleaseReply is Json { revision: Int, hints_at: Moment, solution_at: Moment }

fn reply(release: Release) -> ReleaseReply {
  ReleaseReply {
    revision: release.revision(),
    hints_at: release.schedule.hints_at,
    solution_at: release.schedule.solution_at,
  }
}

fn show(caller: SignedIn<Text>, course: Str, id: Str) -> ReleaseReply {
  state = database.state()
  viewer = access.viewer_for(state, caller.id, course)
  reply(error.found(access.release(state, viewer, id, :draft)))
}

fn blocked(blocker: Blocker) -> error.Error {
  match blocker {
    :outdated => error.conflict(
      "the checker has changed since the draft was saved, so save it again",
      code: "outdated_findings",
    )
    :mistake(line) => error.conflict("line {line} has a mistake", code: "has_mistake")
    :unapproved(line) =>
      error.conflict("line {line} is unchecked, and hasn't been approved", code: "needs_approval")
  }
}

fn refused(refusal: Refusal) -> error.Error {
  match refusal {
    :out_of_order => error.bad_request("hints can't come after the solution", code: "out_of_order")
    :in_the_past => error.bad_request("a release time can't be in the past", code: "in_the_past")
    :already_out => error.conflict("students can already see this", code: "already_out")
  }
}

// The algebra is done before the change, so that other writers don't wait for it.
fn recheck(caller: SignedIn<Text>, request: Request, course: Str, id: Str) -> Rechecked {
  state = database.state()
  draft = access.draft(state, access.viewer_for(state, caller.id, course), id, :release)
  request.compute(() => checker.recheck(draft.checked.solution))
}

data NewRelease is Json { revision: Int, hints_at: When, solution_at: When }

// This may replace an earlier release, as long as students haven't seen any of that.
fn publish(
  caller: SignedIn<Text>,
  request: Request,
  course: Str,
  id: Str,
  new: NewRelease,
) -> Response {
  fresh = recheck(caller, request, course, id)
  database.write(request, caller, (state, tx) => {
    viewer = access.viewer_for(state, tx.user_id, course)
    draft = access.draft(state, viewer, id, :release)
    drafts.refuse_if_stale(draft, new.revision)
    if access.release(state, viewer, id, :release) is some(earlier) {
      if earlier.schedule.has_begun(tx.now) { fail refused(:already_out) }
    }

    (hints_at, solution_at) = (new.hints_at.resolve(tx.now), new.solution_at.resolve(tx.now))
    times = schedule.plan(hints_at, solution_at, tx.now) catch refusal { fail refused(refusal) }
    release = Release(draft, fresh, times) catch blocker { fail blocked(blocker) }
    state.releases.put(viewer.key(id), Private(course, release))
    http.json_of(200, reply(release))
  })
}

data NewTimes is Json { hints_at: When?, solution_at: When? }

fn reschedule(
  caller: SignedIn<Text>,
  request: Request,
  course: Str,
  id: Str,
  new: NewTimes,
) -> Response {
  database.write(request, caller, (state, tx) => {
    viewer = access.viewer_for(state, tx.user_id, course)
    var release = error.found(access.release(state, viewer, id, :release))
    hints_at = new.hints_at?.resolve(tx.now) else release.schedule.hints_at
    solution_at = new.solution_at?.resolve(tx.now) else release.schedule.solution_at
    release.reschedule(hints_at, solution_at, tx.now) catch refusal { fail refused(refusal) }
    state.releases.put(viewer.key(id), Private(course, release))
    http.json_of(200, reply(release))
  })
}

fn cancel(caller: SignedIn<Text>, request: Request, course: Str, id: Str) -> Response {
  database.write(request, caller, (state, tx) => {
    viewer = access.viewer_for(state, tx.user_id, course)
    release = error.found(access.release(state, viewer, id, :release))
    if release.schedule.has_begun(tx.now) { fail refused(:already_out) }
    state.releases.remove(viewer.key(id))
    http.empty(204)
  })
}

const max_corrections = 1_000

type Reason = Text where not it.is_blank() and it.size <= 4_000, "must have 1 to 4000 bytes of text"

data NewCorrection is Json { revision: Int, reason: Reason }
data Corrected is Json { revision: Int, tells_students: Bool }

// Puts the draft in place of a release that has begun, on the same schedule.
fn correct(
  caller: SignedIn<Text>,
  request: Request,
  course: Str,
  id: Str,
  new: NewCorrection,
) -> Response {
  fresh = recheck(caller, request, course, id)
  database.write(request, caller, (state, tx) => {
    viewer = access.viewer_for(state, tx.user_id, course)
    draft = access.draft(state, viewer, id, :release)
    drafts.refuse_if_stale(draft, new.revision)
    earlier = access.release(state, viewer, id, :release) else fail not_out()
    was = earlier.sheet(tx.now) else fail not_out()
    release = Release(draft, fresh, earlier.schedule) catch blocker { fail blocked(blocker) }
    now = release.sheet(tx.now) else panic("both releases have the same schedule")
    state.releases.put(viewer.key(id), Private(course, release))

    made = Correction.between(was, now, new.reason, tx.now)
    if made is some(correction) {
      if state.corrections.count_under((course, id)) >= max_corrections {
        fail error.conflict(
          "a solution has at most {max_corrections} corrections",
          code: "too_many",
        )
      }

      state.corrections.insert((course, id, tx.new_id()), Private(course, correction))
    }

    http.json_of(200, Corrected { revision: release.revision(), tells_students: made is not none })
  })
}

fn not_out() -> error.Error {
  error.conflict("students haven't seen this yet, so release it instead", code: "not_out")
}
