// Which steps need a lecturer's approval before they reach students.
import server/scenarios { kill, start }
import ./campus { open_class, with_server, worked }
import ./drafting { differentiated, equated, given, integrated, rearranged, rejected, substituted }
import ./solution { Solution }

with scenarios

test "an integral that lacks its half isn't released without an approval" {
  with_server(() => {
    class = open_class("ann")
    id = class.write(Solution {
      title: "Integral",
      lines: [
        given("(2x+1)^2"),
        substituted([("u", "2x+1")], "u^2"),
        integrated("u", "u^3/3 + C"),
        substituted([("u", "2x+1")], "(2x+1)^3/3 + C"),
      ],
    })

    refusal = class.release(id, 1, "now", "now")
    expect refusal.status() == 409 and refusal.text_at("error") == "needs_approval"
    expect class.tutor.get("{class.path}/drafts/{id}").text_at("findings.2.reason").contains("du")
  })
}

test "the textbook's substitution is released once both of its steps are approved" {
  (first, second) = each((2, 3), (3, 2))
  with_server(() => {
    class = open_class("ann")
    id = class.write(Solution {
      title: "Integral",
      lines: [
        given("2x(x^2+1)^3"),
        substituted([("u", "x^2+1")], "u^3"),
        integrated("u", "u^4/4 + C"),
        substituted([("u", "x^2+1")], "(x^2+1)^4/4 + C"),
      ],
    })

    for line in [first, second] {
      expect class.release(id, 1, "now", "now").text_at("error") == "needs_approval"
      expect class.approve(id, 1, line).text_at("findings.1.reason").contains("du/dx")
    }

    expect class.release(id, 1, "now", "now").status() == 200
    expect class.read(id).int_at("lines.size") == 4
  })
}

test "a wrong factor can't be approved or released" {
  with_server(() => {
    class = open_class("ann")
    id = class.write(Solution {
      title: "Quadratic",
      lines: [given("x^2 = 5x - 6"), rearranged("(x-2)(x+3) = 0"), rearranged("x = 2 or x = -3")],
    })

    report = class.tutor.get("{class.path}/drafts/{id}")
    expect report.json_at("findings.2") == `{"line":3,"verdict":"inherited","inherits":[2]}`
    expect class.approve(id, 1, 2).status() == 409 and class.release(id, 1).status() == 409
  })
}

fn thrown_ball(answer: Str) -> Solution {
  Solution {
    title: "When is it first 15 m up?",
    lines: [
      given("s = 20t - 5t^2"),
      substituted([("s", "15")], "t^2 - 4t + 3 = 0"),
      rejected(answer),
    ],
  }
}

test "a rejected root is released once it's approved, and reads the same after a restart" {
  with_server(() => {
    class = open_class("ann")
    id = class.write(thrown_ball("t = 1"))
    expect class.release(id, 1, "now", "now").text_at("error") == "needs_approval"
    report = class.approve(id, 1, 3)
    expect report.text_at("findings.1.verdict") == "correct"
    expect class.release(id, 1, "now", "now").status() == 200
    sheet = class.read(id)
    expect sheet.json_at("lines.2.step") == `{"type":"reject"}`

    kill()
    start([])
    expect class.read(id).body == sheet.body
    expect class.tutor.get("{class.path}/drafts/{id}").body == report.body
  })
}

test "a correction that keeps another root needs its own approval, and a wrong root gets none" {
  with_server(() => {
    class = open_class("ann")
    id = class.write(thrown_ball("t = 1"))
    _ = class.approve(id, 1, 3)
    expect class.release(id, 1, "now", "now").status() == 200

    expect class.revise(id, 1, thrown_ball("t = 2")).int_at("first_mistake") == 3
    expect class.approve(id, 2, 3).status() == 409
    expect class.correct(id, 2).text_at("error") == "has_mistake"

    _ = class.revise(id, 2, thrown_ball("t = 3"))
    expect class.correct(id, 3).text_at("error") == "needs_approval"
    expect class.approve(id, 3, 3).status() == 200 and class.correct(id, 3).status() == 200
    expect class.notices(id).text_at("items.0.changes.lines.0.after.expression") == "t = 3"
  })
}

test "a value that's put back is released once it's approved, and not before" {
  with_server(() => {
    class = open_class("ann")
    id = class.write(Solution {
      title: "How high does it rise?",
      lines: [
        given("s = 20t - 5t^2"),
        differentiated("t", "v = 20 - 10t"),
        equated("0", "10t = 20"),
        rearranged("t = 2"),
        substituted([("t", "2")], "s = 20(2) - 5(2)^2"),
        rearranged("s = 20"),
      ],
    })

    expect class.release(id, 1, "now", "now").text_at("error") == "needs_approval"
    expect class.read(id).status() == 404
    expect class.approve(id, 1, 5).status() == 200
    expect class.release(id, 1, "now", "now").status() == 200
    expect class.read(id).text_at("lines.5.expression") == "s = 20"
  })
}

test "a solved equation needs no approval, and students get its lines as they were typed" {
  with_server(() => {
    class = open_class("ann")
    lines = [
      given("x^4 - 5x^2 + 4 = 0"),
      substituted([("u", "x^2")], "u^2 - 5u + 4 = 0"),
      rearranged("u = 1 or u = 4"),
      substituted([("u", "x^2")], "x^2 = 1 or x^2 = 4"),
      rearranged("x = ±1 or x = ±2"),
    ]

    id = class.write(Solution { title: "Quartic", lines: copy lines[..] })
    expect class.release(id, 1, "now", "now").status() == 200
    sheet = class.read(id)
    for at, line in lines {
      expect sheet.text_at("lines.{at}.expression") == line.expression
    }
  })
}

test "doubtful numbers and derivatives are released or put out as corrections only once approved" {
  (first, second, last) = each(
    ("x^3 - 2x + 5 = 0", substituted([("x", "2")], "8 - 4 + 5 = 0"), rearranged("7 = 0")),
    ("y = x^2", substituted([("x", "2")], "y = 4"), differentiated("x", "dy/dx = 2x")),
    ("y = (2x+1)^2", substituted([("u", "2x+1")], "y = u^2"), differentiated("u", "dy/dx = 4u")),
  )

  is_correction = each(false, true)
  with_server(() => {
    class = open_class("ann")
    id = class.write(worked())
    if is_correction { expect class.release(id, 1, "now", "now").status() == 200 }
    _ = class.revise(id, 1, Solution { title: "Tangent", lines: [given(first), second, last] })
    for is_approved in [false, true] {
      if is_approved { expect class.approve(id, 2, 3).status() == 200 }
      reply = if is_correction { class.correct(id, 2) } else { class.release(id, 2, "now", "now") }
      expect reply.status() == if is_approved { 200 } else { 409 }
      expect reply.contains("needs_approval") != is_approved
      expect class.read(id).contains(last.expression) == is_approved
    }
  })
}
