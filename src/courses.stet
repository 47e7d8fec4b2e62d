// The routes for courses.
import json { Json }
import server/http { Created, Reply, Request, Response, Staff }
import server/verbs { Verbs }
import ./solution { Title }
import ./state { Course, database }

pub fn add_routes(edit router: http.Router<Text>) { router.write("POST /courses", open) }

data NewCourse is Json { title: Title }
data OpenedCourse is Json { id: Text, title: Text }

fn open(caller: Staff<Text>, request: Request, new: NewCourse) -> Response {
  database.write(request, caller, (state, tx) => {
    id = tx.new_id()
    state.courses.insert(id, Course { title: new.title })
    Created(OpenedCourse { id, title: new.title }).respond()
  })
}
