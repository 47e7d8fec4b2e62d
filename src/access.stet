// Who may do what in a course. Handlers don't test the caller's role themselves.
import error
import server/private_rows { Private, Reader }
import ./correction { Correction, Notice }
import ./draft { Draft }
import ./release { Release, Sheet }
import ./state { Role, State }

// A member of a course. Only this module can make one, see its role, or read rows with it.
pub check Viewer { pub readonly course: Text, role: Role, reader: Reader }

// A course that the member isn't in gets 404, as if it didn't exist.
pub fn viewer_for(state: State, member: Str, course: Str) -> Viewer {
  claim if succeeds {
    result.course == course and state.role(course, member) == result.role
  }

  role = error.found(state.role(course, member))
  Viewer { course, role, reader: private_rows.read_as(course) }
}

pub fn Viewer.key(self, id: Str) -> (Text, Text) { (@course, id) }

pub type Action = draft | approve | release | enrol

table may(role: Role, action: Action) -> Bool {
  :lecturer | _      => true
  :tutor    | :draft => true
  _         | _      => false
}

pub fn Viewer.can(self, action: Action) -> Bool { may(@role, action) }

pub fn Viewer.permit(self, action: Action) {
  if not may(@role, action) { fail error.forbidden(code: "not_allowed") }
}

// Returns none if the viewer may not see it.
pub fn read_draft(viewer: Viewer, stored: Private<Draft>) -> Draft? {
  claim if result is not none {
    viewer.role is not :student and stored.owner == viewer.reader.owner
  }

  if may(viewer.role, :draft) { stored.read(viewer.reader) } else { none }
}

pub fn draft(state: State, viewer: Viewer, id: Str, action: Action) -> Draft {
  viewer.permit(action)
  stored = error.found(state.drafts.get(viewer.key(id)))
  error.found(read_draft(viewer, stored))
}

// A whole Release can be asked for its sheet at any time, so only staff get one.
pub fn release(state: State, viewer: Viewer, id: Str, action: Action) -> Release? {
  claim if succeeds { viewer.role is not :student }

  viewer.permit(action)
  stored = try state.releases.get(viewer.key(id))
  stored.read(viewer.reader)
}

// Returns none until the hints are out. This reads the clock itself, so no handler picks the time.
pub fn read_sheet(viewer: Viewer, stored: Private<Release>) -> Sheet? {
  claim before Release.sheet(_, now) { last Clock.now returned now }

  released = try stored.read(viewer.reader)
  released.sheet(Clock.now())
}

// A solution that isn't out yet gets 404, as if it didn't exist.
pub fn sheet(state: State, viewer: Viewer, id: Str) -> Sheet {
  stored = error.found(state.releases.get(viewer.key(id)))
  error.found(read_sheet(viewer, stored))
}

pub fn read_notice(state: State, viewer: Viewer, id: Str, stored: Private<Correction>) -> Notice? {
  claim before Correction.notice(_, _, now) { last Clock.now returned now }

  corrected = try state.releases.get(viewer.key(id))
  times = (try corrected.read(viewer.reader)).schedule
  made = try stored.read(viewer.reader)
  made.notice(times, Clock.now())
}
