// Helpers for the tests that run the real server on a simulated network, disk and clock.
import json
import server/scenarios { Reply, TestClient, anonymous, as_user }
import ./drafting { differentiated, given, rearranged }
import ./main
import ./solution { Line, Solution }

pub fn with_server(scene: fn()) {
  scenarios.run(main.main, settings: ["ADMIN_NAME=dean", "ADMIN_PASSWORD=dean password"], scene)
}

pub fn sign_up(name: Str) -> TestClient {
  as_user(name).with_login(anonymous().post("/join", "name={name}&password={name}+password", :form))
}

pub fn log_in(name: Str) -> TestClient {
  as_user(name)
    .with_login(anonymous().post("/login", "name={name}&password={name}+password", :form))
}

// A course, whose routes are under `path`, with one person in each role.
pub data Class { path: Text, lecturer: TestClient, tutor: TestClient, student: TestClient }

pub fn open_class(name: Str) -> Class {
  lecturer = sign_up("{name}_lecturer")
  body = json.object().put("title", "Calculus for {name}").put("lecturer", "{name}_lecturer")
  id = log_in("dean").post("/courses", body.finish()).text_at("id")
  (tutor, student) = (sign_up("{name}_tutor"), sign_up("{name}_student"))
  class = Class { path: "/courses/{id}", lecturer, tutor, student }
  for role in ["tutor", "student"] { expect class.enrol("{name}_{role}", role).status() == 200 }
  class
}

pub fn Class.enrol(self, name: Str, role: Str) -> Reply {
  @lecturer.post("{@path}/members", json.object().put("name", name).put("role", role).finish())
}

// Its first line is a hint. It's right if `expansion` is x^2 - 6x + 9, and `slope` is 2x - 6.
pub fn worked(expansion: Str = "x^2 - 6x + 9", slope: Str = "2x - 6") -> Solution {
  Solution {
    title: "Slope of a parabola",
    problem: "Differentiate the square.",
    hints: ["Expand it first."],
    lines: [
      Line { ..given("(x - 3)^2"), is_hint: true },
      rearranged(expansion),
      differentiated("x", slope),
    ],
  }
}

// Has the tutor write a draft, and returns its id.
pub fn Class.write(self, solution: Solution) -> Text {
  @tutor.post("{@path}/drafts", json.encode(solution)).text_at("id")
}

pub fn Class.revise(self, id: Str, revision: Int, solution: Solution) -> Reply {
  @tutor.put(
    "{@path}/drafts/{id}",
    json.object().put("revision", revision).put("solution", solution).finish(),
  )
}

pub fn Class.approve(self, id: Str, revision: Int, line: Int) -> Reply {
  body = json.object().put("revision", revision).put("line", line).finish()
  @lecturer.post("{@path}/drafts/{id}/approvals", body)
}

pub fn Class.id(self) -> Text { @path.trim_prefix("/courses/") }

// Has `caller` copy one of this course's drafts into the course whose id is `to`.
pub fn Class.copy_draft(self, caller: TestClient, id: Str, revision: Int, to: Str) -> Reply {
  body = json.object().put("revision", revision).put("to", to).finish()
  caller.post("{@path}/drafts/{id}/copies", body)
}

// A scene starts on 1 March, just after 09:00, so these are just under one day and two days away.
pub const hints_day = "2027-03-02T09:00:00Z"
pub const solution_day = "2027-03-03T09:00:00Z"

pub fn Class.release(
  self,
  id: Str,
  revision: Int,
  hints_at: Str = hints_day,
  solution_at: Str = solution_day,
) -> Reply {
  body = json.object()
    .put("revision", revision)
    .put("hints_at", hints_at)
    .put("solution_at", solution_at)
  @lecturer.put("{@path}/drafts/{id}/release", body.finish())
}

pub fn Class.read(self, id: Str) -> Reply { @student.get("{@path}/solutions/{id}") }

pub fn Class.correct(self, id: Str, revision: Int, reason: Str = "Tidier") -> Reply {
  body = json.object().put("revision", revision).put("reason", reason).finish()
  @lecturer.post("{@path}/drafts/{id}/corrections", body)
}

pub fn Class.notices(self, id: Str) -> Reply { @student.get("{@path}/solutions/{id}/corrections") }
