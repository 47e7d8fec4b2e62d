// Which steps need a lecturer's approval before they reach students.
import server/scenarios { Reply, kill, start }
import ./campus { Class, open_class, with_server, worked }
import ./drafting { differentiated, equated, given, integrated, rearranged, rejected, substituted }
import ./solution { Line, Solution }

with scenarios

type Kind =
  | integration_by_name
  | factor_of_du
  | rejection
  | going_back
  | other_numbers
  | calculus_after_value
  | chain_rule

// `unchecked` has the number of each line that needs an approval, with some words of its reason.
data Example { lines: List<Line>, unchecked: List<(Int, Text)> }

fn Kind.example(self) -> Example {
  match self {
    :integration_by_name => Example {
      lines: [
        given("(2x+1)^2"),
        substituted([("u", "2x+1")], "u^2"),
        integrated("u", "u^3/3 + C"),
        substituted([("u", "2x+1")], "(2x+1)^3/3 + C"),
      ],
      unchecked: [(3, "du")],
    }
    :factor_of_du => Example {
      lines: [
        given("2x(x^2+1)^3"),
        substituted([("u", "x^2+1")], "u^3"),
        integrated("u", "u^4/4 + C"),
        substituted([("u", "x^2+1")], "(x^2+1)^4/4 + C"),
      ],
      unchecked: [(2, "du/dx"), (3, "the name u")],
    }
    :rejection => Example { lines: thrown_ball("t = 1").lines, unchecked: [(3, "rejects roots")] }
    :going_back => Example {
      lines: [
        given("s = 20t - 5t^2"),
        differentiated("t", "v = 20 - 10t"),
        equated("0", "10t = 20"),
        rearranged("t = 2"),
        substituted([("t", "2")], "s = 20(2) - 5(2)^2"),
        rearranged("s = 20"),
      ],
      unchecked: [(5, "puts a value back")],
    }
    :other_numbers => Example {
      lines: [
        given("x^3 - 2x + 5 = 0"),
        substituted([("x", "2")], "8 - 4 + 5 = 0"),
        rearranged("7 = 0"),
      ],
      unchecked: [(3, "check its numbers")],
    }
    :calculus_after_value => Example {
      lines: [
        given("y = x^2"),
        substituted([("x", "2")], "y = 4"),
        differentiated("x", "dy/dx = 2x"),
      ],
      unchecked: [(3, "was given a value")],
    }
    :chain_rule => Example {
      lines: [
        given("y = (2x+1)^2"),
        substituted([("u", "2x+1")], "y = u^2"),
        differentiated("u", "dy/dx = 4u"),
      ],
      unchecked: [(3, "chain rule")],
    }
  }
}

// Sends the draft to students at once. At revision 2, that's as a correction.
fn put_out(class: Class, id: Str, revision: Int) -> Reply {
  if revision == 1 { class.release(id, 1, "now", "now") } else { class.correct(id, revision) }
}

test "each kind of unchecked step is released or put out as a correction only once it's approved" {
  Example { lines, unchecked } = each(Kind.all).example()
  is_last_first = unchecked.size > 1 and each(false, true)
  is_correction = each(false, true)
  with_server(() => {
    class = open_class("ann")
    solution = Solution { title: "Test", lines }
    id = class.write(if is_correction { worked() } else { solution })
    if is_correction {
      expect put_out(class, id, 1).status() == 200 and class.revise(id, 1, solution).status() == 200
    }

    (revision, path) = (if is_correction { 2 } else { 1 }, "{class.path}/drafts/{id}")
    (checked, seen) = (class.tutor.get(path), class.read(id))
    expect seen.status() == if is_correction { 200 } else { 404 }
    for at in 1..lines.size {
      verdict = if unchecked.any(((line, _)) => line == at + 1) { "unchecked" } else { "correct" }
      expect checked.text_at("findings.{at}.verdict") == verdict
    }

    for (line, words) in if is_last_first { unchecked.reversed() } else { unchecked } {
      refusal = put_out(class, id, revision)
      expect refusal.status() == 409 and refusal.text_at("error") == "needs_approval"
      expect class.read(id).body == seen.body
      approval = class.approve(id, revision, line)
      expect approval.status() == 200 and approval.body == class.tutor.get(path).body
      expect approval.text_at("findings.{line - 1}.reason").contains(words)
    }

    report = class.tutor.get(path)
    expect put_out(class, id, revision).status() == 200
    sheet = class.read(id)
    expect sheet.int_at("lines.size") == lines.size
    for at, line in lines {
      expect sheet.text_at("lines.{at}.expression") == line.expression
    }

    kill()
    start([])
    expect class.tutor.get(path).body == report.body and class.read(id).body == sheet.body
  })
}

test "a wrong factor can't be approved or released" {
  with_server(() => {
    class = open_class("ann")
    id = class.write(Solution {
      title: "Quadratic",
      lines: [given("x^2 = 5x - 6"), rearranged("(x-2)(x+3) = 0"), rearranged("x = 2 or x = -3")],
    })

    report = class.tutor.get("{class.path}/drafts/{id}")
    expect report.json_at("findings.2") == `{"line":3,"verdict":"inherited","inherits":[2]}`
    expect class.approve(id, 1, 2).status() == 409 and class.release(id, 1).status() == 409
  })
}

fn thrown_ball(answer: Str) -> Solution {
  Solution {
    title: "When is it first 15 m up?",
    lines: [
      given("s = 20t - 5t^2"),
      substituted([("s", "15")], "t^2 - 4t + 3 = 0"),
      rejected(answer),
    ],
  }
}

test "a correction that keeps another root needs its own approval, and a wrong root gets none" {
  with_server(() => {
    class = open_class("ann")
    id = class.write(thrown_ball("t = 1"))
    _ = class.approve(id, 1, 3)
    expect class.release(id, 1, "now", "now").status() == 200
    expect class.read(id).json_at("lines.2.step") == `{"type":"reject"}`

    expect class.revise(id, 1, thrown_ball("t = 2")).int_at("first_mistake") == 3
    expect class.approve(id, 2, 3).status() == 409
    expect class.correct(id, 2).text_at("error") == "has_mistake"

    _ = class.revise(id, 2, thrown_ball("t = 3"))
    expect class.correct(id, 3).text_at("error") == "needs_approval"
    expect class.approve(id, 3, 3).status() == 200 and class.correct(id, 3).status() == 200
    expect class.notices(id).text_at("items.0.changes.lines.0.after.expression") == "t = 3"
  })
}

test "a solved equation needs no approval, and students get its lines as they were typed" {
  with_server(() => {
    class = open_class("ann")
    lines = [
      given("x^4 - 5x^2 + 4 = 0"),
      substituted([("u", "x^2")], "u^2 - 5u + 4 = 0"),
      rearranged("u = 1 or u = 4"),
      substituted([("u", "x^2")], "x^2 = 1 or x^2 = 4"),
      rearranged("x = ±1 or x = ±2"),
    ]

    id = class.write(Solution { title: "Quartic", lines: copy lines[..] })
    expect class.release(id, 1, "now", "now").status() == 200
    sheet = class.read(id)
    for at, line in lines {
      expect sheet.text_at("lines.{at}.expression") == line.expression
    }
  })
}
