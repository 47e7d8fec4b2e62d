import tasks
import server/scenarios { day, hour, wait }
import ./campus { open_class, with_server, worked }

with scenarios

test "students get nothing, then the hints, and then the whole solution" {
  with_server(() => {
    class = open_class("ann")
    id = class.write(worked())
    expect class.read(id).status() == 404
    expect class.release(id, 1).status() == 200
    wait(23 * hour)
    expect class.read(id).status() == 404
    expect class.student.get("{class.path}/solutions").int_at("items.size") == 0
    expect class.student.get("{class.path}/drafts/{id}/release").status() == 403

    wait(day)
    hints = class.read(id)
    expect hints.text_at("hints.0") == "Expand it first." and hints.int_at("lines.size") == 1
    expect hints.text_at("lines.0.expression") == "(x - 3)^2" and not hints.contains("2x - 6")
    expect class.student.get("{class.path}/solutions").json_at("items.0.is_complete") == "false"

    wait(hour)
    expect class.read(id).text_at("lines.2.expression") == "2x - 6"
  })
}

test "a mistake, an unapproved step or an unread edit blocks release" {
  with_server(() => {
    class = open_class("ann")
    id = class.write(worked("x^2 + 6x + 9", "2x + 6"))
    expect class.release(id, 1).text_at("message") == "line 2 has a mistake"
    expect class.revise(id, 1, worked(slope: "2(x - 3)^2/(x - 3)")).status() == 200
    expect class.release(id, 1).text_at("error") == "stale_revision"
    expect class.release(id, 2).text_at("error") == "needs_approval"
    expect class.approve(id, 2, 3).status() == 200

    body = `{"revision":2,"hints_at":"now","solution_at":"now"}`
    expect class.tutor.put("{class.path}/drafts/{id}/release", body).status() == 403
    expect class.release(id, 2, "2026-03-02T09:00:00Z").text_at("error") == "in_the_past"
    expect class.release(id, 2, solution_at: "now").text_at("error") == "out_of_order"
    expect class.release(id, 2, "now", "now").status() == 200
    expect class.read(id).int_at("lines.size") == 3
  })
}

test "a release can be moved, replaced or canceled only until it's out" {
  with_server(() => {
    class = open_class("ann")
    id = class.write(worked())
    (lecturer, path) = (class.lecturer, "{class.path}/drafts/{id}/release")
    expect class.release(id, 1).status() == 200 and lecturer.delete(path).status() == 204
    expect class.release(id, 1).status() == 200 and class.release(id, 1).status() == 200
    expect class.tutor.delete("{class.path}/drafts/{id}").text_at("error") == "has_release"
    expect lecturer.patch(path, `{"hints_at":"now"}`).status() == 200

    expect lecturer.delete(path).text_at("error") == "already_out"
    expect class.release(id, 1).text_at("error") == "already_out"
    expect lecturer.patch(path, `{"hints_at":"2027-03-02T00:00:00Z"}`).status() == 409
    expect lecturer.patch(path, `{"solution_at":"9999-01-01T00:00:00+13:00"}`).status() == 200
    wait(3 * day)
    expect class.read(id).int_at("lines.size") == 1
  })
}

test "an edit that races with a release, or follows it, doesn't reach students" {
  with_server(() => {
    class = open_class("ann")
    id = class.write(worked())
    replies = simulate(only: [], () => tasks.map_index(2, at => {
      if at == 0 {
        class.revise(id, 1, worked(slope: "2x + 6"))
      } else {
        class.release(id, 1, "now", "now")
      }
    }))

    expect replies[0].status() == 200
    if replies[1].status() == 200 {
      expect class.read(id).text_at("lines.2.expression") == "2x - 6"
    } else {
      expect replies[1].text_at("error") == "stale_revision" and class.read(id).status() == 404
    }
  })
}
