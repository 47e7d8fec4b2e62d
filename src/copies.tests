// Tests of copying a draft, into another course or its own.
import json
import tasks
import server/scenarios { Reply, power_loss, start }
import ./campus { Class, log_in, open_class, sign_up, with_server, worked }
import ./drafting { equated, given, rearranged, rejected }
import ./solution { Line, Solution }

with scenarios

// The same people have the same roles in both courses.
fn open_terms() -> (Class, Class) {
  autumn = open_class("ann")
  id = log_in("dean").post("/courses", `{"title":"Spring","lecturer":"ann_lecturer"}`).text_at("id")
  spring = Class { ..autumn, path: "/courses/{id}" }
  for role in ["tutor", "student"] { expect spring.enrol("ann_{role}", role).status() == 200 }
  (autumn, spring)
}

// Its last line is unchecked.
fn ball(roots: Str = "t = 1 or t = 3", note: Str = "Up, and then down.") -> Solution {
  Solution {
    title: "Ball",
    problem: "When is the ball first 15 m up?",
    hints: ["Set the height to 15."],
    lines: [
      Line { ..given("s = 20t - 5t^2"), is_hint: true },
      equated("15", "t^2 - 4t + 3 = 0"),
      Line { ..rearranged(roots), note },
      rejected("t = 1"),
    ],
  }
}

fn get_draft(class: Class, id: Str) -> Reply { class.lecturer.get("{class.path}/drafts/{id}") }

fn count_drafts(class: Class) -> Int {
  class.lecturer.get("{class.path}/drafts").int_at("items.size")
}

fn verdicts_in(report: Reply) -> Text {
  List
    .filled_by(report.int_at("findings.size"), at => report.text_at("findings.{at}.verdict"))
    .join(", ")
}

fn is_last_approved(report: Reply) -> Bool { report.json_at("findings.3.is_approved") == "true" }

test "a lecturer's copy has the solution and its approvals, and can be released at once" {
  with_server(() => {
    (autumn, spring) = open_terms()
    original = autumn.write(ball())
    approved = autumn.approve(original, 1, 4)
    made = autumn.copy_draft(autumn.lecturer, original, 1, spring.id())
    id = made.text_at("id")
    expect made.status() == 201 and id != original and made.int_at("revision") == 1
    expect made.json_at("solution") == json.encode(ball())
    expect verdicts_in(made) == "given, correct, correct, unchecked" and is_last_approved(made)
    expect spring.tutor.get("{spring.path}/drafts").text_at("items.0.id") == id
    expect spring.release(id, 1, "now", "now").status() == 200

    power_loss()
    start([])
    expect get_draft(spring, id).body == made.body
    expect get_draft(autumn, original).body == approved.body
  })
}

test "a tutor's copy has no approvals, in either course" {
  is_variant = each(false, true)
  with_server(() => {
    (autumn, spring) = open_terms()
    original = autumn.write(ball())
    expect is_last_approved(autumn.approve(original, 1, 4))
    to = if is_variant { autumn } else { spring }
    made = autumn.copy_draft(autumn.tutor, original, 1, to.id())
    expect made.status() == 201 and not is_last_approved(made)
    expect to.release(made.text_at("id"), 1).text_at("error") == "needs_approval"
  })
}

test "approvals come along by the caller's role in the course that gets the copy" {
  (role_here, role_there) = each(("lecturer", "tutor"), ("tutor", "lecturer"))
  with_server(() => {
    (here, there, cy) = (open_class("ann"), open_class("bo"), sign_up("cy"))
    expect here.enrol("cy", role_here).status() == 200
    expect there.enrol("cy", role_there).status() == 200
    original = here.write(ball())
    expect is_last_approved(here.approve(original, 1, 4))
    made = here.copy_draft(cy, original, 1, there.id())
    expect made.status() == 201 and is_last_approved(made) == (role_there == "lecturer")
  })
}

test "a copy of an unapproved step needs an approval, which is the copy's alone" {
  with_server(() => {
    (autumn, spring) = open_terms()
    original = autumn.write(ball())
    made = autumn.copy_draft(autumn.lecturer, original, 1, spring.id())
    id = made.text_at("id")
    expect made.status() == 201 and not is_last_approved(made)
    refusal = spring.release(id, 1)
    expect refusal.status() == 409 and refusal.text_at("error") == "needs_approval"
    expect is_last_approved(spring.approve(id, 1, 4))
    expect not is_last_approved(get_draft(autumn, original))
  })
}

test "a draft with a mistake can be copied" {
  with_server(() => {
    (autumn, spring) = open_terms()
    original = autumn.write(worked("x^2 + 6x + 9", "2x + 6"))
    made = autumn.copy_draft(autumn.tutor, original, 1, spring.id())
    expect made.status() == 201 and made.int_at("first_mistake") == 2
    expect verdicts_in(made) == "given, mistake, inherited"
  })
}

test "a copy is of the draft as it stands, and leaves its release and corrections behind" {
  with_server(() => {
    (autumn, spring) = open_terms()
    original = autumn.write(ball())
    expect autumn.approve(original, 1, 4).status() == 200
    expect autumn.release(original, 1, "now", "now").status() == 200
    corrected = ball(note: "It passes 15 m twice.")
    expect autumn.revise(original, 1, corrected).status() == 200
    expect autumn.correct(original, 2).json_at("tells_students") == "true"
    retitled = Solution { ..corrected, title: "Thrown ball" }
    expect autumn.revise(original, 2, retitled).int_at("revision") == 3
    (sheet, notices) = (autumn.read(original), autumn.notices(original))

    made = autumn.copy_draft(autumn.lecturer, original, 3, spring.id())
    id = made.text_at("id")
    expect made.json_at("solution") == json.encode(retitled) and made.int_at("revision") == 1
    expect spring.lecturer.get("{spring.path}/drafts/{id}/release").status() == 404
    expect spring.student.get("{spring.path}/solutions").int_at("items.size") == 0
    expect spring.read(id).status() == 404 and spring.notices(id).status() == 404

    expect spring.release(id, 1, "now", "now").status() == 200
    expect spring.read(id).text_at("title") == "Thrown ball"
    expect spring.notices(id).int_at("items.size") == 0
    expect autumn.read(original).body == sheet.body and autumn.read(id).status() == 404
    expect autumn.notices(original).body == notices.body
  })
}

test "a variant in the same course is edited by itself, and outlasts its original" {
  with_server(() => {
    autumn = open_class("ann")
    original = autumn.write(ball())
    approved = autumn.approve(original, 1, 4)
    made = autumn.copy_draft(autumn.lecturer, original, 1, autumn.id())
    id = made.text_at("id")
    expect is_last_approved(made) and count_drafts(autumn) == 2

    edited = autumn.revise(id, 1, ball("t = 3 or t = 1"))
    expect not is_last_approved(edited)
    expect is_last_approved(approved) and get_draft(autumn, original).body == approved.body
    expect autumn.lecturer.delete("{autumn.path}/drafts/{original}").status() == 204
    expect get_draft(autumn, id).body == edited.body
  })
}

test "only the staff of both courses can copy, whatever revision they name" {
  revision = each(1, 2)
  with_server(() => {
    (autumn, spring) = open_terms()
    (strange, attended) = (open_class("bo"), open_class("cy"))
    expect spring.enrol("bo_lecturer", "lecturer").status() == 200
    expect attended.enrol("ann_tutor", "student").status() == 200
    original = autumn.write(ball())
    for (caller, id, to, status) in [
      (autumn.student, original, spring.id(), 403),
      (strange.lecturer, original, spring.id(), 404),
      (autumn.tutor, original, strange.id(), 404),
      (autumn.tutor, original, "0".repeat(32), 404),
      (autumn.tutor, original, "", 404),
      (autumn.tutor, original, "0".repeat(60_000), 404),
      (autumn.tutor, original, attended.id(), 403),

      // The original's refusal comes first.
      (autumn.student, original, strange.id(), 403),
      (autumn.tutor, "0".repeat(32), attended.id(), 404),
    ] {
      expect autumn.copy_draft(caller, id, revision, to).status() == status
    }

    expect [autumn, spring, strange, attended].map(count_drafts) == [1, 0, 0, 0]
  })
}

test "a copy has to name the draft's revision, and a course" {
  with_server(() => {
    (autumn, spring) = open_terms()
    original = autumn.write(ball())
    stale = autumn.copy_draft(autumn.tutor, original, 2, spring.id())
    expect stale.status() == 409 and stale.text_at("error") == "stale_revision"
    for body in [`{"revision":1}`, json.object().put("to", spring.id()).finish()] {
      for caller in [autumn.tutor, autumn.student] {
        expect caller.post("{autumn.path}/drafts/{original}/copies", body).status() == 400
      }
    }

    expect [autumn, spring].map(count_drafts) == [1, 0]
  })
}

test "a full course takes no more copies, but can be copied from" {
  set_time_limit(2m)
  with_server(() => {
    (autumn, spring) = open_terms()
    original = autumn.write(ball())
    for _ in 0..999 { _ = spring.write(worked()) }
    last = autumn.copy_draft(autumn.tutor, original, 1, spring.id())
    expect last.status() == 201
    refusal = autumn.copy_draft(autumn.tutor, original, 1, spring.id())
    expect refusal.status() == 409 and refusal.text_at("error") == "too_many"
    stale = autumn.copy_draft(autumn.tutor, original, 2, spring.id())
    expect stale.text_at("error") == "stale_revision"
    expect spring.copy_draft(spring.tutor, last.text_at("id"), 1, autumn.id()).status() == 201
  })
}

test "of two copies at once into a course's last place, one is refused" {
  set_time_limit(2m)
  with_server(() => {
    (autumn, spring) = open_terms()
    original = autumn.write(ball())
    for _ in 0..999 { _ = spring.write(worked()) }
    replies = tasks.map(
      [autumn.tutor, autumn.lecturer],
      caller => autumn.copy_draft(caller, original, 1, spring.id()),
    )
    expect replies.map(reply => reply.status()).sorted() == [201, 409]
  })
}

test "a copy that races an edit is of the revision that it names, or is refused" {
  revision = each(1, 2)
  with_server(() => {
    (autumn, spring) = open_terms()
    original = autumn.write(ball())
    first = autumn.approve(original, 1, 4)
    replies = simulate(only: [], () => tasks.map_index(3, at => match at {
      0 => autumn.revise(original, 1, ball("t = 1 or t = 4"))
      1 => autumn.copy_draft(autumn.lecturer, original, revision, spring.id())
      else => autumn.copy_draft(autumn.tutor, original, revision, spring.id())
    }))

    expect replies[0].status() == 200 and get_draft(autumn, original).body == replies[0].body
    named = if revision == 1 { first } else { replies[0] }
    for at, made in replies[1..] {
      if made.status() == 201 {
        expect made.json_at("solution") == named.json_at("solution")
        expect verdicts_in(made) == verdicts_in(named)
        expect is_last_approved(made) == (revision == 1 and at == 0)
      } else {
        expect made.status() == 409 and made.text_at("error") == "stale_revision"
      }
    }

    expect count_drafts(spring) == replies.count(reply => reply.status() == 201)
  })
}

test "whatever fails, a copy is saved whole and just once, and its original stays as it was" {
  with_server(() => {
    (autumn, spring) = open_terms()
    original = autumn.write(ball())
    approved = autumn.approve(original, 1, 4)
    retrying = autumn.lecturer.with_header("idempotency-key", "ball-for-spring")
    replies =
      simulate(() => tasks.map_index(2, _ => autumn.copy_draft(retrying, original, 1, spring.id())))

    listed = spring.lecturer.get("{spring.path}/drafts")
    expect listed.int_at("items.size") <= 1
    if replies.any(reply => reply.end is :status(201)) { expect listed.int_at("items.size") == 1 }
    if listed.int_at("items.size") == 1 {
      saved = get_draft(spring, listed.text_at("items.0.id"))
      expect saved.json_at("solution") == json.encode(ball()) and is_last_approved(saved)
    }

    expect get_draft(autumn, original).body == approved.body
  })
}
