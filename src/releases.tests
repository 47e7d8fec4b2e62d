import tasks
import server/scenarios { Reply, day, hour, kill, move_clock, set_disk_fault, start, wait }
import ./campus { Class, open_class, with_server, worked }
import ./drafting { differentiated, equated, given, integrated, rearranged, rejected, substituted }
import ./solution { Solution }

with scenarios

test "students get nothing, then the hints, and then the whole solution" {
  with_server(() => {
    class = open_class("ann")
    id = class.write(worked())
    expect class.read(id).status() == 404
    expect class.release(id, 1).status() == 200
    wait(23 * hour)
    expect class.read(id).status() == 404
    expect class.student.get("{class.path}/solutions").int_at("items.size") == 0
    expect class.student.get("{class.path}/drafts/{id}/release").status() == 403

    wait(day)
    hints = class.read(id)
    expect hints.text_at("hints.0") == "Expand it first." and hints.int_at("lines.size") == 1
    expect hints.text_at("lines.0.expression") == "(x - 3)^2" and not hints.contains("2x - 6")
    expect class.student.get("{class.path}/solutions").json_at("items.0.is_complete") == "false"

    wait(hour)
    expect class.read(id).text_at("lines.2.expression") == "2x - 6"
  })
}

test "a mistake, an unapproved step or an unread edit blocks release" {
  with_server(() => {
    class = open_class("ann")
    id = class.write(worked("x^2 + 6x + 9", "2x + 6"))
    expect class.release(id, 1).text_at("message") == "line 2 has a mistake"
    expect class.revise(id, 1, worked(slope: "2(x - 3)^2/(x - 3)")).status() == 200
    expect class.release(id, 1).text_at("error") == "stale_revision"
    expect class.release(id, 2).text_at("error") == "needs_approval"
    expect class.approve(id, 2, 3).status() == 200

    body = `{"revision":2,"hints_at":"now","solution_at":"now"}`
    expect class.tutor.put("{class.path}/drafts/{id}/release", body).status() == 403
    expect class.release(id, 2, "2026-03-02T09:00:00Z").text_at("error") == "in_the_past"
    expect class.release(id, 2, solution_at: "now").text_at("error") == "out_of_order"
    expect class.release(id, 2, "now", "now").status() == 200
    expect class.read(id).int_at("lines.size") == 3
  })
}

test "an integral that lacks its half isn't released without an approval" {
  with_server(() => {
    class = open_class("ann")
    id = class.write(Solution {
      title: "Integral",
      lines: [
        given("(2x+1)^2"),
        substituted([("u", "2x+1")], "u^2"),
        integrated("u", "u^3/3 + C"),
        substituted([("u", "2x+1")], "(2x+1)^3/3 + C"),
      ],
    })

    refusal = class.release(id, 1, "now", "now")
    expect refusal.status() == 409 and refusal.text_at("error") == "needs_approval"
    expect class.tutor.get("{class.path}/drafts/{id}").text_at("findings.2.reason").contains("du")
  })
}

test "the textbook's substitution is released once both of its steps are approved" {
  (first, second) = each((2, 3), (3, 2))
  with_server(() => {
    class = open_class("ann")
    id = class.write(Solution {
      title: "Integral",
      lines: [
        given("2x(x^2+1)^3"),
        substituted([("u", "x^2+1")], "u^3"),
        integrated("u", "u^4/4 + C"),
        substituted([("u", "x^2+1")], "(x^2+1)^4/4 + C"),
      ],
    })

    for line in [first, second] {
      expect class.release(id, 1, "now", "now").text_at("error") == "needs_approval"
      expect class.approve(id, 1, line).text_at("findings.1.reason").contains("du/dx")
    }

    expect class.release(id, 1, "now", "now").status() == 200
    expect class.read(id).int_at("lines.size") == 4
  })
}

test "a wrong factor can't be approved or released" {
  with_server(() => {
    class = open_class("ann")
    id = class.write(Solution {
      title: "Quadratic",
      lines: [given("x^2 = 5x - 6"), rearranged("(x-2)(x+3) = 0"), rearranged("x = 2 or x = -3")],
    })

    report = class.tutor.get("{class.path}/drafts/{id}")
    expect report.json_at("findings.2") == `{"line":3,"verdict":"inherited","inherits":[2]}`
    expect class.approve(id, 1, 2).status() == 409 and class.release(id, 1).status() == 409
  })
}

fn thrown_ball(answer: Str) -> Solution {
  Solution {
    title: "When is it first 15 m up?",
    lines: [
      given("s = 20t - 5t^2"),
      substituted([("s", "15")], "t^2 - 4t + 3 = 0"),
      rejected(answer),
    ],
  }
}

test "a rejected root is released once it's approved, and reads the same after a restart" {
  with_server(() => {
    class = open_class("ann")
    id = class.write(thrown_ball("t = 1"))
    expect class.release(id, 1, "now", "now").text_at("error") == "needs_approval"
    report = class.approve(id, 1, 3)
    expect report.text_at("findings.1.verdict") == "correct"
    expect class.release(id, 1, "now", "now").status() == 200
    sheet = class.read(id)
    expect sheet.json_at("lines.2.step") == `{"type":"reject"}`

    kill()
    start([])
    expect class.read(id).body == sheet.body
    expect class.tutor.get("{class.path}/drafts/{id}").body == report.body
  })
}

test "a correction that keeps another root needs its own approval, and a wrong root gets none" {
  with_server(() => {
    class = open_class("ann")
    id = class.write(thrown_ball("t = 1"))
    _ = class.approve(id, 1, 3)
    expect class.release(id, 1, "now", "now").status() == 200

    expect class.revise(id, 1, thrown_ball("t = 2")).int_at("first_mistake") == 3
    expect class.approve(id, 2, 3).status() == 409
    expect class.correct(id, 2).text_at("error") == "has_mistake"

    _ = class.revise(id, 2, thrown_ball("t = 3"))
    expect class.correct(id, 3).text_at("error") == "needs_approval"
    expect class.approve(id, 3, 3).status() == 200 and class.correct(id, 3).status() == 200
    expect class.notices(id).text_at("items.0.changes.lines.0.after.expression") == "t = 3"
  })
}

test "a value that's put back is released once it's approved, and not before" {
  with_server(() => {
    class = open_class("ann")
    id = class.write(Solution {
      title: "How high does it rise?",
      lines: [
        given("s = 20t - 5t^2"),
        differentiated("t", "v = 20 - 10t"),
        equated("0", "10t = 20"),
        rearranged("t = 2"),
        substituted([("t", "2")], "s = 20(2) - 5(2)^2"),
        rearranged("s = 20"),
      ],
    })

    expect class.release(id, 1, "now", "now").text_at("error") == "needs_approval"
    expect class.read(id).status() == 404
    expect class.approve(id, 1, 5).status() == 200
    expect class.release(id, 1, "now", "now").status() == 200
    expect class.read(id).text_at("lines.5.expression") == "s = 20"
  })
}

test "a solved equation needs no approval, and students get its lines as they were typed" {
  with_server(() => {
    class = open_class("ann")
    lines = [
      given("x^4 - 5x^2 + 4 = 0"),
      substituted([("u", "x^2")], "u^2 - 5u + 4 = 0"),
      rearranged("u = 1 or u = 4"),
      substituted([("u", "x^2")], "x^2 = 1 or x^2 = 4"),
      rearranged("x = ±1 or x = ±2"),
    ]

    id = class.write(Solution { title: "Quartic", lines: copy lines[..] })
    expect class.release(id, 1, "now", "now").status() == 200
    sheet = class.read(id)
    for at, line in lines {
      expect sheet.text_at("lines.{at}.expression") == line.expression
    }
  })
}

test "a release can be moved, replaced or canceled only until it's out" {
  with_server(() => {
    class = open_class("ann")
    id = class.write(worked())
    (lecturer, path) = (class.lecturer, "{class.path}/drafts/{id}/release")
    expect class.release(id, 1).status() == 200 and lecturer.delete(path).status() == 204
    expect class.release(id, 1).status() == 200 and class.release(id, 1).status() == 200
    expect class.tutor.delete("{class.path}/drafts/{id}").text_at("error") == "has_release"
    expect lecturer.patch(path, `{"hints_at":"now"}`).status() == 200

    expect lecturer.delete(path).text_at("error") == "already_out"
    expect class.release(id, 1).text_at("error") == "already_out"
    expect lecturer.patch(path, `{"hints_at":"2027-03-02T00:00:00Z"}`).status() == 409
    expect lecturer.patch(path, `{"solution_at":"9999-01-01T00:00:00+13:00"}`).status() == 200
    wait(3 * day)
    expect class.read(id).int_at("lines.size") == 1
  })
}

test "an edit that races with a release, or follows it, doesn't reach students" {
  with_server(() => {
    class = open_class("ann")
    id = class.write(worked())
    replies = simulate(only: [], () => tasks.map_index(2, at => {
      if at == 0 {
        class.revise(id, 1, worked(slope: "2x + 6"))
      } else {
        class.release(id, 1, "now", "now")
      }
    }))

    expect replies[0].status() == 200
    if replies[1].status() == 200 {
      expect class.read(id).text_at("lines.2.expression") == "2x - 6"
    } else {
      expect replies[1].text_at("error") == "stale_revision" and class.read(id).status() == 404
    }
  })
}

test "a correction is held to the same checks, and tells students which lines changed" {
  with_server(() => {
    class = open_class("ann")
    id = class.write(worked())
    expect class.correct(id, 1).text_at("error") == "not_out"
    expect class.release(id, 1, "now", "now").status() == 200
    expect class.revise(id, 1, worked(slope: "2x + 6")).status() == 200
    expect class.correct(id, 2).text_at("error") == "has_mistake"
    expect class.revise(id, 2, worked(slope: "sin(x)")).status() == 200
    expect class.correct(id, 3).text_at("error") == "needs_approval"
    expect class.revise(id, 3, worked(slope: "2(x - 3)")).status() == 200
    expect class.notices(id).int_at("items.size") == 0

    body = `{"revision":4,"reason":"Mine"}`
    expect class.tutor.post("{class.path}/drafts/{id}/corrections", body).status() == 403
    expect class.correct(id, 4).json_at("tells_students") == "true"
    expect class.correct(id, 4).json_at("tells_students") == "false"
    expect class.read(id).text_at("lines.2.expression") == "2(x - 3)"
    expect class.student.get("{class.path}/solutions").int_at("items.0.corrections") == 1
    notices = class.notices(id)
    expect notices.text_at("items.0.reason") == "Tidier"
    expect notices.int_at("items.0.changes.lines.size") == 1
    expect notices.int_at("items.0.changes.lines.0.after.number") == 3
    expect notices.text_at("items.0.changes.lines.0.before.expression") == "2x - 6"
    expect notices.text_at("items.0.changes.lines.0.after.expression") == "2(x - 3)"
  })
}

test "a correction gives away no line that's still held back" {
  with_server(() => {
    class = open_class("ann")
    id = class.write(worked())
    expect class.release(id, 1, "now").status() == 200
    expect class.revise(id, 1, worked(slope: "-6 + 2x")).status() == 200
    expect class.correct(id, 2).json_at("tells_students") == "false"

    var reworded = worked(slope: "2x - 3 - 3")
    reworded.lines[0].expression = "(3 - x)^2"
    expect class.revise(id, 2, reworded).status() == 200
    expect class.correct(id, 3, "It ends in 2x - 3 - 3").status() == 200
    early = class.notices(id)
    expect early.int_at("items.size") == 1
      and early.contains("(3 - x)^2")
      and not early.contains("2x")

    wait(2 * day)
    expect class.notices(id).text_at("items.0.reason") == "It ends in 2x - 3 - 3"
    expect class.revise(id, 3, worked()).status() == 200 and class.correct(id, 4).status() == 200
    expect class.notices(id).int_at("items.0.changes.lines.size") == 2
    move_clock(-day)
    expect not class.read(id).contains("2x") and not class.notices(id).contains("2x")
  })
}

test "a release can't be canceled so late that a student may read it during the save" {
  with_server(() => {
    class = open_class("ann")
    id = class.write(worked())
    time = Clock.now() + 1h
    expect class.release(id, 1, "{time}", "{time}").status() == 200
    wait(time - Clock.now() - 1s)
    set_disk_fault(:slow(2s), optional: true)
    replies = tasks.map_index(2, at => {
      if at == 0 {
        return class.lecturer.delete("{class.path}/drafts/{id}/release")
      }

      _ = tasks.sleep(1_500ms)
      class.read(id)
    })

    expect replies[0].status() == 409 and replies[1].status() == 200
  })
}

type LateChange = cancel | replace | postpone | correct

test "whatever is changed as a time comes, what a student has read stays, or they're told" {
  change = each(LateChange.all)
  is_hints_time = each(true, false)
  lead = each(1s, 1m)
  with_server(() => {
    class = open_class("ann")
    id = class.write(worked())
    path = "{class.path}/drafts/{id}/release"
    (time, later) = (Clock.now() + 1h, "2030-01-01T00:00:00Z")
    expect class.release(id, 1, if is_hints_time { "{time}" } else { "now" }, "{time}").status()
      == 200
    expect class.revise(id, 1, worked(slope: "2(x - 3)")).status() == 200
    wait(time - Clock.now() - lead)
    set_disk_fault(:slow(2s), optional: true)

    // There are several readers, since one that shares the writer's core has to wait for it.
    replies = tasks.map_index(4, at => {
      if at > 0 {
        _ = tasks.sleep(1_500ms)
        return class.read(id)
      }

      match change {
        :cancel => class.lecturer.delete(path)
        :replace => class.release(id, 2, "{time}", "{time}")
        :postpone => class.lecturer.patch(path, json.object().put("solution_at", later).finish())
        :correct => class.correct(id, 2)
      }
    })

    set_disk_fault(:ok)
    wait(1h)
    if replies[1..].any(reply => reply.contains("2x - 6")) {
      expect class.read(id).contains("2x - 6") or class.notices(id).contains("2x - 6")
    }

    // A change that's made in good time is saved.
    is_possible = change is :postpone or is_hints_time == (change is not :correct)
    if lead == 1m and is_possible { expect replies[0].status() is 200 | 204 }
  })
}

test "a correction made under a fast clock doesn't give away a solution that's then postponed" {
  with_server(() => {
    class = open_class("ann")
    id = class.write(worked())
    expect class.release(id, 1).status() == 200
    move_clock(3 * day)
    expect class.revise(id, 1, worked(slope: "2(x - 3)")).status() == 200
    expect class.correct(id, 2).status() == 200
    move_clock(-3 * day)
    _ = class.lecturer.patch(
      "{class.path}/drafts/{id}/release",
      `{"solution_at":"2030-01-01T00:00:00Z"}`,
    )
    wait(4 * day)
    expect class.notices(id).contains("2(x - 3)") == class.read(id).contains("2(x - 3)")
  })
}

type Retraction = cancel | replace | postpone

test "whatever is done after the clock is put back, a correction quotes no line that's held back" {
  retraction = each(Retraction.all)
  lead = each(30 * hour, 3 * day)  // when just the hints are out, and when all of it is
  with_server(() => {
    class = open_class("ann")
    id = class.write(worked())
    (path, later) = ("{class.path}/drafts/{id}/release", "2030-01-01T00:00:00Z")
    expect class.release(id, 1).status() == 200
    move_clock(lead)
    var reworded = worked(slope: "2(x - 3)")
    reworded.lines[0].expression = "(3 - x)^2"
    expect class.revise(id, 1, reworded).status() == 200 and class.correct(id, 2).status() == 200
    move_clock(-lead)

    reworded.lines[0].is_hint = false
    expect class.revise(id, 2, reworded).status() == 200
    if retraction is :cancel { _ = class.lecturer.delete(path) }
    reply = match retraction {
      :cancel | :replace => class.release(id, 3, solution_at: later)
      :postpone => class.lecturer.patch(path, json.object().put("solution_at", later).finish())
    }

    wait(4 * day)
    for line in ["(3 - x)^2", "2(x - 3)"] {
      if class.notices(id).contains(line) { expect class.read(id).contains(line) }
    }

    // Only a solution that hadn't been out can still be held back.
    expect reply.status() == if retraction is :postpone and lead < 2 * day { 200 } else { 409 }
  })
}

// Corrects line 3 while it's out, and sets the clock back until it's held back again.
fn correct_and_set_back(class: Class) -> Text {
  id = class.write(worked())
  expect class.release(id, 1).status() == 200
  move_clock(3 * day)
  expect class.revise(id, 1, worked(slope: "2(x - 3)")).status() == 200
  expect class.correct(id, 2).status() == 200
  move_clock(-36 * hour)
  id
}

test "after the clock is set back, another change is no cover for a line that was out" {
  with_server(() => {
    class = open_class("ann")
    id = correct_and_set_back(class)
    retitled = Solution { ..worked(slope: "-2(3 - x)"), title: "Gradient" }
    var noted = worked(slope: "-2(3 - x)")
    noted.lines[0].note = "A square"
    for at, solution in [retitled, noted] {
      expect class.revise(id, 2 + at, solution).status() == 200
      expect class.correct(id, 3 + at).status() == 409
    }

    wait(2 * day)
    sheet = class.read(id)
    expect sheet.text_at("lines.2.expression") == "2(x - 3)" and sheet.text_at("lines.0.note") == ""
    expect sheet.text_at("title") == worked().title and class.notices(id).int_at("items.size") == 1

    expect class.revise(id, 4, retitled).status() == 200 and class.correct(id, 5).status() == 200
    notices = class.notices(id)
    expect notices.text_at("items.0.changes.title.after") == "Gradient"
    expect notices.text_at("items.0.changes.lines.0.after.expression") == "-2(3 - x)"
  })
}

test "but what's still out can be corrected" {
  with_server(() => {
    class = open_class("ann")
    id = correct_and_set_back(class)
    retitled = Solution { ..worked(slope: "2(x - 3)"), title: "Gradient" }
    expect class.revise(id, 2, retitled).status() == 200 and class.correct(id, 3).status() == 200
    expect class.read(id).text_at("title") == "Gradient"
  })
}

test "doubtful numbers and derivatives are released or put out as corrections only once approved" {
  (first, second, last) = each(
    ("x^3 - 2x + 5 = 0", substituted([("x", "2")], "8 - 4 + 5 = 0"), rearranged("7 = 0")),
    ("y = x^2", substituted([("x", "2")], "y = 4"), differentiated("x", "dy/dx = 2x")),
    ("y = (2x+1)^2", substituted([("u", "2x+1")], "y = u^2"), differentiated("u", "dy/dx = 4u")),
  )

  is_correction = each(false, true)
  with_server(() => {
    class = open_class("ann")
    id = class.write(worked())
    if is_correction { expect class.release(id, 1, "now", "now").status() == 200 }
    _ = class.revise(id, 1, Solution { title: "Tangent", lines: [given(first), second, last] })
    for is_approved in [false, true] {
      if is_approved { expect class.approve(id, 2, 3).status() == 200 }
      reply = if is_correction { class.correct(id, 2) } else { class.release(id, 2, "now", "now") }
      expect reply.status() == if is_approved { 200 } else { 409 }
      expect reply.contains("needs_approval") != is_approved
      expect class.read(id).contains(last.expression) == is_approved
    }
  })
}

// Puts out a correction whose title and reason are its number, from the draft at that revision.
fn retitle(class: Class, id: Str, number: Int) -> Reply {
  expect class.revise(id, number, Solution { ..worked(), title: "{number}" }).status() == 200
  class.correct(id, number + 1, "{number}")
}

test "corrections are listed ten at a time, newest first" {
  with_server(() => {
    class = open_class("ann")
    id = class.write(worked())
    expect class.release(id, 1, "now", "now").status() == 200
    for number in 1..=11 { expect retitle(class, id, number).status() == 200 }

    path = "{class.path}/solutions/{id}/corrections?limit=100"
    newest = class.student.get(path)
    expect newest.int_at("items.size") == 10
    for at in 0..10 { expect newest.text_at("items.{at}.reason") == "{11 - at}" }
    oldest = class.student.get("{path}&from={newest.text_at("next")}")
    expect oldest.int_at("items.size") == 1 and oldest.text_at("items.0.reason") == "1"
  })
}

test "a solution takes 1,000 corrections, and students keep the last of them" {
  set_time_limit(5m)
  with_server(() => {
    class = open_class("ann")
    id = class.write(worked())
    expect class.release(id, 1, "now", "now").status() == 200
    for number in 1..=1_000 { expect retitle(class, id, number).status() == 200 }

    refusal = retitle(class, id, 1_001)
    expect refusal.status() == 409 and refusal.text_at("error") == "too_many"
    expect class.read(id).text_at("title") == "1000"
  })
}

test "a correction's reason can't be blank" {
  with_server(() => {
    class = open_class("ann")
    id = class.write(worked())
    expect class.release(id, 1, "now", "now").status() == 200
    expect class.revise(id, 1, worked(slope: "2(x - 3)")).status() == 200
    expect class.correct(id, 2, " ").status() == 400 and class.correct(id, 2).status() == 200
  })
}
