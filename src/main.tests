// Tests of the whole server. Those that use `set_up_course` find each route by themselves.
import json
import tasks
import server/access_test { Customer }
import server/request_search
import server/scenarios { Reply, day, power_loss, start, wait }
import server/two_worlds
import ./campus { Class, hints_day, log_in, open_class, sign_up, with_server, worked }
import ./drafting {
  differentiated, equated, given, integrated, integrated_between, rearranged, rejected, substituted,
}
import ./solution { Solution }

with scenarios

// Takes one solution through approval, release and correction, and leaves others on the way there.
fn set_up_course(name: Str) -> Customer {
  class = open_class(name)
  unchecked = Solution { ..worked(slope: "2(x - 3)^2/(x - 3)"), title: "Slope for {name}" }
  out = class.write(unchecked)
  _ = class.approve(out, 1, 3)
  _ = class.release(out, 1, "now")
  _ = class.revise(out, 1, Solution { ..unchecked, problem: "A problem for {name}" })
  _ = class.correct(out, 2, "A reason for {name}")
  _ = class.copy_draft(class.lecturer, out, 2, class.id())

  waiting = class.write(Solution { ..worked(), title: "Next week for {name}" })
  _ = class.release(waiting, 1)
  _ = class.lecturer.patch(
    "{class.path}/drafts/{waiting}/release",
    `{"solution_at":"2027-03-04T09:00:00Z"}`,
  )

  every_step = Solution {
    title: "Area for {name}",
    hints: ["Substitute.", "Integrate."],
    lines: [
      given("t"),
      substituted([("t", "2x")], "2x"),
      integrated("x", "x^2"),
      differentiated("x", "2x"),
      integrated_between("x", "0", "1", "1"),
      rearranged("ln(e)"),
      equated("y^2", "y = ±1"),
      rejected("y = 1"),
    ],
  }

  _ = class.revise(class.write(every_step), 1, every_step)

  spare = sign_up("{name}_spare")
  spare_id = class.enrol("{name}_spare", "lecturer").text_at("id")
  _ = class.release(class.write(worked()), 1, "now", "now")
  course = "/courses/:course"
  Customer {
    people: [class.lecturer, class.tutor, class.student],
    staff: [log_in("dean")],
    refused: [
      (class.student, "{course}/drafts/*"),
      (class.student, "{course}/members/*"),
      (class.tutor, "{course}/members/*"),
      (class.tutor, "POST PUT PATCH DELETE {course}/drafts/:id/release"),
      (class.tutor, "{course}/drafts/:id/approvals"),
      (class.tutor, "{course}/drafts/:id/corrections"),
    ],
    leavers: [(spare, class.lecturer.new_request("DELETE", "{class.path}/members/{spare_id}", ""))],
  }
}

test "each route keeps courses and roles apart" {
  set_time_limit(5m)

  // Accounts don't belong to a course: a student takes several, so any lecturer may enrol them.
  access_test.run(with_server, set_up_course, [
    :shared_input("POST /courses/:course/members", "name"),
  ])
}

test "no sequence of requests breaks a rule" (seed: request_search.Seed) {
  set_time_limit(5m)
  request_search.run(with_server, seed, set_up_course)
}

// This runs in two worlds, whose solutions differ in the lines that aren't hints. The student then
// tries every route, and has to get the same answers in both.
test "a student can't tell anything about lines that aren't out" {
  set_time_limit(5m)
  two_worlds.run(with_server, worlds => {
    class = open_class("ann")
    id = class.write(worked())
    _ = class.release(id, 1, "now", "2030-01-01T00:00:00Z")
    _ = worlds.secretly_either(
      owner: class.lecturer,
      outsiders: [class.student],
      () => correct_to(class, id, worked("9 - 6x + xx", "2(x - 3)"), "It ends in 2(x - 3)"),
      () => correct_to(class, id, worked(), "It ends in 2x - 6"),
    )

    _ = class.student.delete("{class.path}/drafts/{id}/release")
    _ = class.student.post("{class.path}/drafts/{id}/approvals", `{"revision":2,"line":3}`)
  })
}

const far_off = "2030-01-01T00:00:00Z"

// It has the same hint as `worked()`, and more lines after it, of which the last is unchecked.
fn longer() -> Solution {
  short = worked("(x - 3)(x - 3)", "2(x - 3)")
  Solution {
    ..short,
    lines: short.lines + [substituted([("x", "1")], "-4"), rearranged("-4ln(e)")],
  }
}

test "a student can't tell that a solution exists before its hints are out" {
  set_time_limit(5m)
  two_worlds.run(with_server, worlds => {
    class = open_class("ann")
    _ = class.release(class.write(worked()), 1, "now", "now")
    later = class.write(worked())
    hidden = worlds.secretly(owner: class.lecturer, outsiders: [class.student], () => {
      report = class.tutor.post("{class.path}/drafts", json.encode(longer()))
      id = report.text_at("id")
      expect class.approve(id, 1, 5).status() == 200
      expect class.release(id, 1, far_off, far_off).status() == 200
      report
    })

    // A page may end just before the hidden one, or have to pass over it.
    _ = class.student.get("{class.path}/solutions?limit=1")
    _ = class.release(later, 1, "now")
    _ = class.student.get("{class.path}/solutions?limit=2")
    _ = class.release(class.write(worked()), 1, "now")
    worlds.also_get(["{class.path}/solutions?limit=2"])
    try_staff_routes(class, hidden.text_at("id"))
  })
}

test "a student can't tell how many lines are still to come after the hints" {
  set_time_limit(5m)
  is_corrected = each(false, true)
  two_worlds.run(with_server, worlds => {
    class = open_class("ann")
    id = class.write(worked())
    _ = class.release(id, 1, if is_corrected { "now" } else { hints_day }, far_off)
    _ = worlds.secretly_either(
      owner: class.lecturer,
      outsiders: [class.student],
      () => {
        expect class.revise(id, 1, longer()).status() == 200
        expect class.approve(id, 2, 5).status() == 200
        if is_corrected { class.correct(id, 2) } else { class.release(id, 2, hints_day, far_off) }
      },
      () => class.tutor.get("{class.path}/drafts/{id}"),
    )

    wait(day)
    expect class.read(id).int_at("lines.size") == 1
    try_staff_routes(class, id)
  })
}

// A refusal mustn't depend on whether the revision or the line is there.
fn try_staff_routes(class: Class, id: Str) {
  as_student = Class { ..class, lecturer: class.student, tutor: class.student }
  for revision in [1, 2] {
    _ = as_student.revise(id, revision, worked())
    _ = as_student.approve(id, revision, 5)
    _ = as_student.release(id, revision, "now", "now")
    _ = as_student.correct(id, revision)
    _ = class.copy_draft(class.student, id, revision, class.id())
  }

  _ = class.student.delete("{class.path}/drafts/{id}/release")
}

fn correct_to(class: Class, id: Str, solution: Solution, reason: Str) -> Reply {
  expect class.revise(id, 1, Solution { ..solution, hints: ["Multiply it out."] }).status() == 200
  class.correct(id, 2, reason)
}

test "whatever fails, a solution changes together with its notice, and just once" {
  with_server(() => {
    class = open_class("ann")
    id = class.write(worked())
    expect class.release(id, 1, "now", "now").status() == 200
    expect class.revise(id, 1, worked(slope: "2(x - 3)")).status() == 200
    replies = simulate(() => tasks.map_index(2, _ => class.correct(id, 2)))

    // One of the faults sets the clock back, and lines are then held until their time comes again.
    wait(2 * day)
    is_corrected = class.read(id).contains("2(x - 3)")
    expect class.notices(id).int_at("items.size") == if is_corrected { 1 } else { 0 }
    if replies.any(reply => reply.end is :status(200)) { expect is_corrected }
    expect class.correct(id, 2).status() == 200 and class.notices(id).int_at("items.size") == 1
  })
}

test "drafts, approvals and dates outlast a power cut" {
  with_server(() => {
    class = open_class("ann")
    id = class.write(worked(slope: "2(x - 3)^2/(x - 3)"))
    report = class.approve(id, 1, 3)
    expect class.release(id, 1).status() == 200
    power_loss()
    start([])
    expect class.tutor.get("{class.path}/drafts/{id}").body == report.body
    expect class.read(id).status() == 404
    wait(2 * day)
    expect class.read(id).int_at("lines.size") == 3
  })
}
