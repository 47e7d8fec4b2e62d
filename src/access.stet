// Who may do what in a course. Handlers don't test the caller's role themselves.
import error
import ./state { Role, State }

// A member of a course. Only this module can make one, or see its role.
pub check Viewer { pub readonly course: Text, role: Role }

// A course that the member isn't in gets 404, as if it didn't exist.
pub fn viewer_for(state: State, member: Str, course: Str) -> Viewer {
  claim if succeeds {
    result.course == course and state.role(course, member) == result.role
  }

  Viewer { course, role: error.found(state.role(course, member)) }
}

pub fn Viewer.key(self, id: Str) -> (Text, Text) { (@course, id) }

pub type Action = enrol

table may(role: Role, action: Action) -> Bool {
  :lecturer | _ => true
  _         | _ => false
}

pub fn Viewer.permit(self, action: Action) {
  if not may(@role, action) { fail error.forbidden(code: "not_allowed") }
}
