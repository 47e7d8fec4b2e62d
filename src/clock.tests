// Releases and corrections, as a release time comes or after the clock is set back.
import json
import tasks
import server/scenarios { day, hour, move_clock, set_disk_fault, wait }
import ./campus { Class, open_class, with_server, worked }
import ./solution { Solution }

with scenarios

test "a release can't be canceled so late that a student may read it during the save" {
  with_server(() => {
    class = open_class("ann")
    id = class.write(worked())
    time = Clock.now() + 1h
    expect class.release(id, 1, "{time}", "{time}").status() == 200
    wait(time - Clock.now() - 1s)
    set_disk_fault(:slow(2s), optional: true)
    replies = tasks.map_index(2, at => {
      if at == 0 {
        return class.lecturer.delete("{class.path}/drafts/{id}/release")
      }

      _ = tasks.sleep(1_500ms)
      class.read(id)
    })

    expect replies[0].status() == 409 and replies[1].status() == 200
  })
}

type LateChange = cancel | replace | postpone | correct

test "whatever is changed as a time comes, what a student has read stays, or they're told" {
  change = each(LateChange.all)
  is_hints_time = each(true, false)
  lead = each(1s, 1m)
  with_server(() => {
    class = open_class("ann")
    id = class.write(worked())
    path = "{class.path}/drafts/{id}/release"
    (time, later) = (Clock.now() + 1h, "2030-01-01T00:00:00Z")
    expect class.release(id, 1, if is_hints_time { "{time}" } else { "now" }, "{time}").status()
      == 200
    expect class.revise(id, 1, worked(slope: "2(x - 3)")).status() == 200
    wait(time - Clock.now() - lead)
    set_disk_fault(:slow(2s), optional: true)

    // There are several readers, since one that shares the writer's core has to wait for it.
    replies = tasks.map_index(4, at => {
      if at > 0 {
        _ = tasks.sleep(1_500ms)
        return class.read(id)
      }

      match change {
        :cancel => class.lecturer.delete(path)
        :replace => class.release(id, 2, "{time}", "{time}")
        :postpone => class.lecturer.patch(path, json.object().put("solution_at", later).finish())
        :correct => class.correct(id, 2)
      }
    })

    set_disk_fault(:ok)
    wait(1h)
    if replies[1..].any(reply => reply.contains("2x - 6")) {
      expect class.read(id).contains("2x - 6") or class.notices(id).contains("2x - 6")
    }

    // A change that's made in good time is saved.
    is_possible = change is :postpone or is_hints_time == (change is not :correct)
    if lead == 1m and is_possible { expect replies[0].status() is 200 | 204 }
  })
}

test "a correction made under a fast clock doesn't give away a solution that's then postponed" {
  with_server(() => {
    class = open_class("ann")
    id = class.write(worked())
    expect class.release(id, 1).status() == 200
    move_clock(3 * day)
    expect class.revise(id, 1, worked(slope: "2(x - 3)")).status() == 200
    expect class.correct(id, 2).status() == 200
    move_clock(-3 * day)
    _ = class.lecturer.patch(
      "{class.path}/drafts/{id}/release",
      `{"solution_at":"2030-01-01T00:00:00Z"}`,
    )
    wait(4 * day)
    expect class.notices(id).contains("2(x - 3)") == class.read(id).contains("2(x - 3)")
  })
}

type Retraction = cancel | replace | postpone

test "whatever is done after the clock is put back, a correction quotes no line that's held back" {
  retraction = each(Retraction.all)
  lead = each(30 * hour, 3 * day)  // when just the hints are out, and when all of it is
  with_server(() => {
    class = open_class("ann")
    id = class.write(worked())
    (path, later) = ("{class.path}/drafts/{id}/release", "2030-01-01T00:00:00Z")
    expect class.release(id, 1).status() == 200
    move_clock(lead)
    var reworded = worked(slope: "2(x - 3)")
    reworded.lines[0].expression = "(3 - x)^2"
    expect class.revise(id, 1, reworded).status() == 200 and class.correct(id, 2).status() == 200
    move_clock(-lead)

    reworded.lines[0].is_hint = false
    expect class.revise(id, 2, reworded).status() == 200
    if retraction is :cancel { _ = class.lecturer.delete(path) }
    reply = match retraction {
      :cancel | :replace => class.release(id, 3, solution_at: later)
      :postpone => class.lecturer.patch(path, json.object().put("solution_at", later).finish())
    }

    wait(4 * day)
    for line in ["(3 - x)^2", "2(x - 3)"] {
      if class.notices(id).contains(line) { expect class.read(id).contains(line) }
    }

    // Only a solution that hadn't been out can still be held back.
    expect reply.status() == if retraction is :postpone and lead < 2 * day { 200 } else { 409 }
  })
}

// Corrects line 3 while it's out, and sets the clock back until it's held back again.
fn correct_and_set_back(class: Class) -> Text {
  id = class.write(worked())
  expect class.release(id, 1).status() == 200
  move_clock(3 * day)
  expect class.revise(id, 1, worked(slope: "2(x - 3)")).status() == 200
  expect class.correct(id, 2).status() == 200
  move_clock(-36 * hour)
  id
}

test "after the clock is set back, another change is no cover for a line that was out" {
  with_server(() => {
    class = open_class("ann")
    id = correct_and_set_back(class)
    retitled = Solution { ..worked(slope: "-2(3 - x)"), title: "Gradient" }
    var noted = worked(slope: "-2(3 - x)")
    noted.lines[0].note = "A square"
    for at, solution in [retitled, noted] {
      expect class.revise(id, 2 + at, solution).status() == 200
      expect class.correct(id, 3 + at).status() == 409
    }

    wait(2 * day)
    sheet = class.read(id)
    expect sheet.text_at("lines.2.expression") == "2(x - 3)" and sheet.text_at("lines.0.note") == ""
    expect sheet.text_at("title") == worked().title and class.notices(id).int_at("items.size") == 1

    expect class.revise(id, 4, retitled).status() == 200 and class.correct(id, 5).status() == 200
    notices = class.notices(id)
    expect notices.text_at("items.0.changes.title.after") == "Gradient"
    expect notices.text_at("items.0.changes.lines.0.after.expression") == "-2(3 - x)"
  })
}

test "after the clock is set back, what's still out can be corrected" {
  with_server(() => {
    class = open_class("ann")
    id = correct_and_set_back(class)
    retitled = Solution { ..worked(slope: "2(x - 3)"), title: "Gradient" }
    expect class.revise(id, 2, retitled).status() == 200 and class.correct(id, 3).status() == 200
    expect class.read(id).text_at("title") == "Gradient"
  })
}
