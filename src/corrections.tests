// Correcting a solution that students have seen.
import server/scenarios { Reply, day, move_clock, wait }
import ./campus { Class, open_class, with_server, worked }
import ./solution { Solution }

with scenarios

test "a correction is held to the same checks, and tells students which lines changed" {
  with_server(() => {
    class = open_class("ann")
    id = class.write(worked())
    expect class.correct(id, 1).text_at("error") == "not_out"
    expect class.release(id, 1, "now", "now").status() == 200
    expect class.revise(id, 1, worked(slope: "2x + 6")).status() == 200
    expect class.correct(id, 2).text_at("error") == "has_mistake"
    expect class.revise(id, 2, worked(slope: "sin(x)")).status() == 200
    expect class.correct(id, 3).text_at("error") == "needs_approval"
    expect class.revise(id, 3, worked(slope: "2(x - 3)")).status() == 200
    expect class.notices(id).int_at("items.size") == 0

    body = `{"revision":4,"reason":"Mine"}`
    expect class.tutor.post("{class.path}/drafts/{id}/corrections", body).status() == 403
    expect class.correct(id, 4).json_at("tells_students") == "true"
    expect class.correct(id, 4).json_at("tells_students") == "false"
    expect class.read(id).text_at("lines.2.expression") == "2(x - 3)"
    expect class.student.get("{class.path}/solutions").int_at("items.0.corrections") == 1
    notices = class.notices(id)
    expect notices.text_at("items.0.reason") == "Tidier"
    expect notices.int_at("items.0.changes.lines.size") == 1
    expect notices.int_at("items.0.changes.lines.0.after.number") == 3
    expect notices.text_at("items.0.changes.lines.0.before.expression") == "2x - 6"
    expect notices.text_at("items.0.changes.lines.0.after.expression") == "2(x - 3)"
  })
}

test "a correction gives away no line that's still held back" {
  with_server(() => {
    class = open_class("ann")
    id = class.write(worked())
    expect class.release(id, 1, "now").status() == 200
    expect class.revise(id, 1, worked(slope: "-6 + 2x")).status() == 200
    expect class.correct(id, 2).json_at("tells_students") == "false"

    var reworded = worked(slope: "2x - 3 - 3")
    reworded.lines[0].expression = "(3 - x)^2"
    expect class.revise(id, 2, reworded).status() == 200
    expect class.correct(id, 3, "It ends in 2x - 3 - 3").status() == 200
    early = class.notices(id)
    expect early.int_at("items.size") == 1
      and early.contains("(3 - x)^2")
      and not early.contains("2x")

    wait(2 * day)
    expect class.notices(id).text_at("items.0.reason") == "It ends in 2x - 3 - 3"
    expect class.revise(id, 3, worked()).status() == 200 and class.correct(id, 4).status() == 200
    expect class.notices(id).int_at("items.0.changes.lines.size") == 2
    move_clock(-day)
    expect not class.read(id).contains("2x") and not class.notices(id).contains("2x")
  })
}

// Puts out a correction whose title and reason are its number, from the draft at that revision.
fn retitle(class: Class, id: Str, number: Int) -> Reply {
  expect class.revise(id, number, Solution { ..worked(), title: "{number}" }).status() == 200
  class.correct(id, number + 1, "{number}")
}

test "corrections are listed ten at a time, newest first" {
  with_server(() => {
    class = open_class("ann")
    id = class.write(worked())
    expect class.release(id, 1, "now", "now").status() == 200
    for number in 1..=11 { expect retitle(class, id, number).status() == 200 }

    path = "{class.path}/solutions/{id}/corrections?limit=100"
    newest = class.student.get(path)
    expect newest.int_at("items.size") == 10
    for at in 0..10 { expect newest.text_at("items.{at}.reason") == "{11 - at}" }
    oldest = class.student.get("{path}&from={newest.text_at("next")}")
    expect oldest.int_at("items.size") == 1 and oldest.text_at("items.0.reason") == "1"
  })
}

test "a solution takes 1,000 corrections, and students keep the last of them" {
  set_time_limit(5m)
  with_server(() => {
    class = open_class("ann")
    id = class.write(worked())
    expect class.release(id, 1, "now", "now").status() == 200
    for number in 1..=1_000 { expect retitle(class, id, number).status() == 200 }

    refusal = retitle(class, id, 1_001)
    expect refusal.status() == 409 and refusal.text_at("error") == "too_many"
    expect class.read(id).text_at("title") == "1000"
  })
}

test "a correction's reason can't be blank" {
  with_server(() => {
    class = open_class("ann")
    id = class.write(worked())
    expect class.release(id, 1, "now", "now").status() == 200
    expect class.revise(id, 1, worked(slope: "2(x - 3)")).status() == 200
    expect class.correct(id, 2, " ").status() == 400 and class.correct(id, 2).status() == 200
  })
}
