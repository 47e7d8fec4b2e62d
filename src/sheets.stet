// The routes by which students read solutions. Staff get the same answers from them.
import json { Json }
import server/http { SignedIn }
import server/verbs { Verbs }
import ./access
import ./correction { Notice }
import ./paging { Page, Wanted }
import ./release { Sheet }
import ./state { database }

pub fn add_routes(edit router: http.Router<Text>) {
  router.read("GET /courses/:course/solutions", list)
  router.read("GET /courses/:course/solutions/:id", show)
  router.read("GET /courses/:course/solutions/:id/corrections", list_corrections)
}

data Summary is Json {
  id: Text,
  title: Text,
  solution_at: Moment,
  is_complete: Bool,
  corrections: Int,
}

fn list(caller: SignedIn<Text>, course: Str, wanted: Wanted) -> Page<Summary> {
  state = database.state()
  viewer = access.viewer_for(state, caller.id, course)
  rows = state.releases.all().under(course)
  paging.reply(rows.page(wanted.from, wanted.limit, ((_, id), stored) => {
    sheet = try access.read_sheet(viewer, stored)
    Summary {
      id,
      title: sheet.title,
      solution_at: sheet.solution_at,
      is_complete: sheet.is_complete,
      corrections: state.corrections.count_under((course, id)),
    }
  }))
}

fn show(caller: SignedIn<Text>, course: Str, id: Str) -> Sheet {
  state = database.state()
  viewer = access.viewer_for(state, caller.id, course)
  access.sheet(state, viewer, id)
}

// A correction can be as long as two whole solutions, so a page has only a few.
const max_notices = 10

// The newest comes first.
fn list_corrections(caller: SignedIn<Text>, course: Str, id: Str, wanted: Wanted) -> Page<Notice> {
  state = database.state()
  viewer = access.viewer_for(state, caller.id, course)
  _ = access.sheet(state, viewer, id)
  rows = state.corrections.all().under((course, id)).reversed()
  paging.reply(rows.page(wanted.from, min(wanted.limit, max_notices), (_, stored) => {
    access.read_notice(state, viewer, id, stored)
  }))
}
