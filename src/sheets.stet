// The routes by which students read solutions. Staff get the same answers from them.
import json { Json }
import server/http { SignedIn }
import server/verbs { Verbs }
import ./access
import ./paging { Page, Wanted }
import ./release { Sheet }
import ./state { database }

pub fn add_routes(edit router: http.Router<Text>) {
  router.read("GET /courses/:course/solutions", list)
  router.read("GET /courses/:course/solutions/:id", show)
}

data Summary is Json { id: Text, title: Text, solution_at: Moment, is_complete: Bool }

fn list(caller: SignedIn<Text>, course: Str, wanted: Wanted) -> Page<Summary> {
  state = database.state()
  viewer = access.viewer_for(state, caller.id, course)
  rows = state.releases.all().under(course)
  paging.reply(rows.page(wanted.from, wanted.limit, ((_, id), stored) => {
    sheet = try access.read_sheet(viewer, stored)
    Summary {
      id,
      title: sheet.title,
      solution_at: sheet.solution_at,
      is_complete: sheet.is_complete,
    }
  }))
}

fn show(caller: SignedIn<Text>, course: Str, id: Str) -> Sheet {
  state = database.state()
  viewer = access.viewer_for(state, caller.id, course)
  access.sheet(state, viewer, id)
}
