// Tests of copying a draft, into another course or its own.
import json
import server/scenarios { Reply }
import ./campus { Class, log_in, open_class, with_server, worked }
import ./drafting { equated, given, rearranged, rejected }
import ./solution { Line, Solution }

with scenarios

// The same people have the same roles in both courses.
fn open_terms() -> (Class, Class) {
  autumn = open_class("ann")
  id = log_in("dean").post("/courses", `{"title":"Spring","lecturer":"ann_lecturer"}`).text_at("id")
  spring = Class { ..autumn, path: "/courses/{id}" }
  for role in ["tutor", "student"] { expect spring.enrol("ann_{role}", role).status() == 200 }
  (autumn, spring)
}

// Its last line is unchecked.
fn ball(roots: Str = "t = 1 or t = 3", note: Str = "Up, and then down.") -> Solution {
  Solution {
    title: "Ball",
    problem: "When is the ball first 15 m up?",
    hints: ["Set the height to 15."],
    lines: [
      Line { ..given("s = 20t - 5t^2"), is_hint: true },
      equated("15", "t^2 - 4t + 3 = 0"),
      Line { ..rearranged(roots), note },
      rejected("t = 1"),
    ],
  }
}

fn get_draft(class: Class, id: Str) -> Reply { class.lecturer.get("{class.path}/drafts/{id}") }

fn count_drafts(class: Class) -> Int {
  class.lecturer.get("{class.path}/drafts").int_at("items.size")
}

fn verdicts(report: Reply) -> Text {
  List
    .filled_by(report.int_at("findings.size"), at => report.text_at("findings.{at}.verdict"))
    .join(", ")
}

fn is_last_approved(report: Reply) -> Bool { report.json_at("findings.3.is_approved") == "true" }

test "a copy of an unapproved step needs an approval, which is the copy's alone" {
  with_server(() => {
    (autumn, spring) = open_terms()
    original = autumn.write(ball())
    made = autumn.copy_draft(autumn.lecturer, original, 1, spring.id())
    id = made.text_at("id")
    expect made.status() == 201 and not is_last_approved(made)
    refusal = spring.release(id, 1)
    expect refusal.status() == 409 and refusal.text_at("error") == "needs_approval"
    expect is_last_approved(spring.approve(id, 1, 4))
    expect not is_last_approved(get_draft(autumn, original))
  })
}

test "a draft with a mistake can be copied" {
  with_server(() => {
    (autumn, spring) = open_terms()
    original = autumn.write(worked("x^2 + 6x + 9", "2x + 6"))
    made = autumn.copy_draft(autumn.tutor, original, 1, spring.id())
    expect made.status() == 201 and made.int_at("first_mistake") == 2
    expect verdicts(made) == "given, mistake, inherited"
  })
}

test "only the staff of both courses can copy, whatever revision they name" {
  revision = each(1, 2)
  with_server(() => {
    (autumn, spring) = open_terms()
    (strange, attended) = (open_class("bo"), open_class("cy"))
    expect spring.enrol("bo_lecturer", "lecturer").status() == 200
    expect attended.enrol("ann_tutor", "student").status() == 200
    original = autumn.write(ball())
    for (caller, id, to, status) in [
      (autumn.student, original, spring.id(), 403),
      (strange.lecturer, original, spring.id(), 404),
      (autumn.tutor, original, strange.id(), 404),
      (autumn.tutor, original, "0".repeat(32), 404),
      (autumn.tutor, original, "", 404),
      (autumn.tutor, original, "0".repeat(60_000), 404),
      (autumn.tutor, original, attended.id(), 403),

      // The original's refusal comes first.
      (autumn.student, original, strange.id(), 403),
      (autumn.tutor, "0".repeat(32), attended.id(), 404),
    ] {
      expect autumn.copy_draft(caller, id, revision, to).status() == status
    }

    expect [autumn, spring, strange, attended].map(count_drafts) == [1, 0, 0, 0]
  })
}

test "a copy has to name the draft's revision, and a course" {
  with_server(() => {
    (autumn, spring) = open_terms()
    original = autumn.write(ball())
    stale = autumn.copy_draft(autumn.tutor, original, 2, spring.id())
    expect stale.status() == 409 and stale.text_at("error") == "stale_revision"
    for body in [`{"revision":1}`, json.object().put("to", spring.id()).finish()] {
      for caller in [autumn.tutor, autumn.student] {
        expect caller.post("{autumn.path}/drafts/{original}/copies", body).status() == 400
      }
    }

    expect [autumn, spring].map(count_drafts) == [1, 0]
  })
}

test "a full course takes no more copies, but can be copied from" {
  set_time_limit(2m)
  with_server(() => {
    (autumn, spring) = open_terms()
    original = autumn.write(ball())
    for _ in 0..999 { _ = spring.write(worked()) }
    last = autumn.copy_draft(autumn.tutor, original, 1, spring.id())
    expect last.status() == 201
    refusal = autumn.copy_draft(autumn.tutor, original, 1, spring.id())
    expect refusal.status() == 409 and refusal.text_at("error") == "too_many"
    stale = autumn.copy_draft(autumn.tutor, original, 2, spring.id())
    expect stale.text_at("error") == "stale_revision"
    expect spring.copy_draft(spring.tutor, last.text_at("id"), 1, autumn.id()).status() == 201
  })
}
