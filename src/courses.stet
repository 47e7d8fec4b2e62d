// The routes for courses, and for who is in them.
import error
import json { Json }
import server/http { Created, Reply, Request, Response, SignedIn, Staff }
import server/members { Member }
import server/saved_state { Tx }
import server/verbs { Verbs }
import ./access
import ./paging { Page, Wanted }
import ./solution { Title }
import ./state { Course, Role, database }

pub fn add_routes(edit router: http.Router<Text>) {
  router.write("POST /courses", open)
  router.read("GET /courses", list)
  router.read("GET /courses/:course/members", list_members)
  router.write("POST /courses/:course/members", enrol)
  router.write("DELETE /courses/:course/members/:id", remove_member)
}

const max_members = 10_000

data NewCourse is Json { title: Title, lecturer: Text }
data OpenedCourse is Json { id: Text, title: Text }

fn open(caller: Staff<Text>, request: Request, new: NewCourse) -> Response {
  database.write(request, caller, (state, tx) => {
    lecturer = member_named(tx, new.lecturer)
    id = tx.new_id()
    state.courses.insert(id, Course { title: new.title })
    state.enrolments.put((id, lecturer.id), :lecturer)
    Created(OpenedCourse { id, title: new.title }).respond()
  })
}

fn member_named(tx: Tx, name: Str) -> Member {
  if tx.members.by_name(name) is some(member) { return member }
  if name.has('@') {
    fail error.conflict("they need to sign up under a name without @", code: "no_such_member")
  }

  fail error.conflict("nobody has that name", code: "no_such_member")
}

data CourseReply is Json { id: Text, title: Text, role: Role }

fn list(caller: SignedIn<Text>, request: Request, wanted: Wanted) -> Page<CourseReply> {
  database.read(request, state => {
    rows = state.enrolments.all_with_key(it => it.member, caller.id)
    paging.reply(rows.page(wanted.from, wanted.limit, ((id, _), role) => {
      course = state.courses.get(id) else panic("a course is never removed")
      CourseReply { id, title: course.title, role }
    }))
  })
}

data MemberReply is Json { id: Text, name: Text, role: Role }

fn list_members(caller: SignedIn<Text>, course: Str, wanted: Wanted) -> Page<MemberReply> {
  state = database.state()
  accounts = database.members()
  access.viewer_for(state, caller.id, course).permit(:enrol)
  rows = state.enrolments.all().under(course)
  paging.reply(rows.page(wanted.from, wanted.limit, ((_, id), role) => {
    account = accounts.get(id) else panic("an account is never removed")
    MemberReply { id, name: account.name, role }
  }))
}

data Enrolment is Json { name: Text, role: Role }

// Adds someone to the course, or changes their role.
fn enrol(caller: SignedIn<Text>, request: Request, course: Str, new: Enrolment) -> Response {
  database.write(request, caller, (state, tx) => {
    access.viewer_for(state, tx.user_id, course).permit(:enrol)
    member = member_named(tx, new.name)
    refuse_own_change(tx, member.id)
    if state.role(course, member.id) is some(role) {
      if role != new.role { tx.withhold_stored_responses(member.id) }
    } else if state.enrolments.count_under(course) >= max_members {
      fail error.conflict("a course has at most {max_members} members", code: "too_many")
    }

    state.enrolments.put((course, member.id), new.role)
    http.json_of(200, MemberReply { id: member.id, name: member.name, role: new.role })
  })
}

fn remove_member(caller: SignedIn<Text>, request: Request, course: Str, id: Str) -> Response {
  database.write(request, caller, (state, tx) => {
    access.viewer_for(state, tx.user_id, course).permit(:enrol)
    _ = error.found(state.role(course, id))
    refuse_own_change(tx, id)
    state.enrolments.remove((course, id))
    tx.withhold_stored_responses(id)
    http.empty(204)
  })
}

fn refuse_own_change(tx: Tx, member: Str) {
  if member == tx.user_id {
    fail error.conflict("only another lecturer can change your role", code: "own_role")
  }
}
