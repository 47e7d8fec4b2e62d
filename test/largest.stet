// Takes the largest solutions through the built server, and through a kill.
//
// This runs in an empty folder, with the program's path in PROGRAM and its address in URL.
import exec
import json { Json }
import settings
import web

data Step is Json { type: Text, values: Map<Text, Text>? = none, variable: Text? = none }
data Line is Json { step: Step, expression: Text, note: Text }
data Solution is Json { title: Text, lines: List<Line> }

data Session is Json { token: Text }
data Made is Json { id: Text }
data Finding is Json { verdict: Text, reason: Text? = none }
data Report is Json { id: Text, findings: List<Finding> }
data Sheet is Json { lines: List<Line> }

const most_lines = 100
const longest_expression = 500
const login = `{"name":"dean","password":"a long password"}`

fn start() -> exec.Child {
  program = settings.program("PROGRAM") else panic("PROGRAM isn't set")
  options = exec.Start {
    output: :pipe,
    error: :inherit,
    env: [
      exec.Variable { name: "ADMIN_NAME", value: "dean" },
      exec.Variable { name: "ADMIN_PASSWORD", value: "a long password" },
    ],
    overrides: exec.any_environment(),
  }

  :started(server) = exec.start(program, options) else panic("the server didn't start")
  if Exec.stream(server, :output)?.next() is none { panic("the server didn't start") }
  server
}

// With its notes, this nearly fills the largest body.
fn largest(expression: fn(Int) -> Text) -> Text {
  largest_by(Step { type: "rearrange" }, 2_000, expression)
}

fn largest_by(step: Step, note_size: Int, expression: fn(Int) -> Text) -> Text {
  lines = List.filled_by(most_lines, at => Line {
    step: if at == 0 { Step { type: "start" } } else { step },
    expression: padded(expression(at)),
    note: "n".repeat(note_size),
  })

  json.encode(Solution { title: "Largest", lines })
}

// The limit is in bytes, and ± takes two.
fn padded(expression: Str) -> Text {
  expression + " ".repeat(longest_expression - expression.size)
}

// As in "(x_0+x_1+x_2)".
fn sum_of(letter: Str, count: Int) -> Text {
  "(" + List.filled_by(count, at => "{letter}_{at}").join("+") + ")"
}

fn expect_verdicts(report: Report, verdict: Str) {
  if report.findings.count(finding => finding.verdict == verdict) != most_lines - 1 {
    panic("a step has the wrong verdict")
  }
}

fn expect_reasons(report: Report, words: Str) {
  if not report.findings[1..].all(finding => finding.reason?.contains(words) == true) {
    panic("a step has the wrong reason")
  }
}

fn put(api: web.Client, path: Url, body: Str) {
  _ = api.request(path, web.Request { method: "PUT", body: :bytes("application/json", body) })
}

fn main() {
  url = settings.url("URL") else panic("URL isn't set")
  var api = web.Client { site: web.site(url) }, server = start()
  token = api.post_json<Session>("/login", login).token
  api.auth = web.bearer_from_secret(copy token, url)
  course = api.post_json<Made>("/courses", `{"title":"Calculus","lecturer":"dean"}`).id
  drafts: Url = "/courses/{course}/drafts"

  // Wide terms, each line using most of its budget, and all wrong.
  letters = List.filled_by(70, at => "x_{at}").join("*")
  expect_verdicts(
    api.post_json<Report>(drafts, largest(at => "{letters}(a+b+c+{at})^9")),
    "mistake",
  )
  expect_verdicts(api.post_json<Report>(drafts, largest(_ => "(a+b+c+d)^999")), "unchecked")

  // Each mistake has thousands of terms to be followed down the lines.
  many_terms = largest(at => sum_of("x", 18) + sum_of("y", 18) + sum_of(["p", "q"][at % 2], 18))
  expect_verdicts(api.post_json<Report>(drafts, many_terms), "mistake")

  // Thousands of terms are each given a long value, after a 0 has wiped them out.
  long = sum_of("p", 40) + sum_of("q", 40)
  values: Map<Text, Text> = Map.of_pairs([("a", "0"), ("b", long), ("c", long), ("d", long)])
  wiped_out = largest_by(Step { type: "substitute", values }, 0, _ => {
    "a*b*c*d" + sum_of("x", 45) + sum_of("y", 45)
  })

  expect_verdicts(api.post_json<Report>(drafts, wiped_out), "unchecked")

  // Each mistake is tried with its name's derivative, and with both i and j, on thousands of terms.
  wide = sum_of("a", 20) + sum_of("b", 20) + sum_of("c", 20)
  renaming = Step { type: "substitute", values: Map.of_pairs([("u", wide)]) }
  every_reading = largest_by(renaming, 0, at => {
    "i+j+" + sum_of("x", 15) + sum_of("y", 15) + sum_of(["p", "q"][at % 2], 15)
  })

  slow = api.post_json<Report>(drafts, every_reading)
  expect_verdicts(slow, "mistake")

  // A copy is checked again.
  to_same_course = json.object().put("revision", 1).put("to", course).finish()
  expect_verdicts(api.post_json<Report>("{drafts}/{slow.id}/copies", to_same_course), "mistake")

  // Each wrong equation has thousands of terms, and is compared with the first as well.
  equations = largest(at => sum_of("x", 18) + sum_of("y", 18) + sum_of("p", 18) + " = {at + 1}")
  expect_verdicts(api.post_json<Report>(drafts, equations), "mistake")

  // Counting the roots runs out of budget.
  many_roots = largest(at => if at % 2 == 0 { "x = 1" } else { "x^{1000 - at} = 1" })
  expect_verdicts(api.post_json<Report>(drafts, many_roots), "unchecked")

  // A root goes into thousands of terms, and every step after it goes back as well.
  terms = sum_of("x", 15) + sum_of("y", 15) + sum_of("p", 8)
  put_back = largest_by(Step { type: "substitute", values: Map.of_pairs([("t", "2")]) }, 0, at => {
    if at == 0 { "t{terms} = 2{terms}" } else { "{terms} = {at}" }
  })

  gone_back = api.post_json<Report>(drafts, put_back)
  expect_verdicts(gone_back, "unchecked")
  expect_reasons(gone_back, "earlier equation")

  // Thousands of terms cancel, and leave a false equation with other numbers.
  numbers = api.post_json<Report>(drafts, largest(at => "{terms} = {terms} + {at + 1}"))
  expect_verdicts(numbers, "unchecked")
  expect_reasons(numbers, "check its numbers")

  // Each derivative of thousands of terms is labeled with another letter.
  by_u = Step { type: "differentiate", variable: "u" }
  crossed = api.post_json<Report>(drafts, largest_by(by_u, 2_000, _ => "dy/dx = u{terms}"))
  expect_verdicts(crossed, "unchecked")
  expect_reasons(crossed, "chain rule")

  // Every step is approved, and a copy of them all is released as it is.
  unreadable = api.post_json<Report>(drafts, largest(at => "sin({at}x)"))
  for line in 2..=most_lines {
    approval = json.object().put("revision", 1).put("line", line).finish()
    _ = api.post_json<Report>("{drafts}/{unreadable.id}/approvals", approval)
  }

  variant = api.post_json<Report>("{drafts}/{unreadable.id}/copies", to_same_course)
  expect_verdicts(variant, "unchecked")
  put(api, "{drafts}/{variant.id}/release", `{"revision":1,"hints_at":"now","solution_at":"now"}`)

  // As many alternatives as fit on a line are released, which checks them again.
  alternatives = largest(_ => List.filled_by(45, at => "x=±{at}").join(" or "))
  solved = api.post_json<Report>(drafts, alternatives)
  expect_verdicts(solved, "correct")
  put(api, "{drafts}/{solved.id}/release", `{"revision":1,"hints_at":"now","solution_at":"now"}`)

  report = api.post_json<Report>(drafts, largest(_ => "(x + 1)^100"))
  expect_verdicts(report, "correct")
  draft: Url = "{drafts}/{report.id}"
  put(api, "{draft}/release", `{"revision":1,"hints_at":"now","solution_at":"now"}`)
  put(api, draft, `{"revision":1,"solution":` + largest(_ => "(1 + x)^100") + "}")
  _ = api.post_json<json.Tree>("{draft}/corrections", `{"revision":2,"reason":"Reordered"}`)

  _ = exec.stop(server, :kill, 0s)
  server = start()
  solution: Url = "/courses/{course}/solutions/{report.id}"
  sheet = api.get_json<Sheet>(solution)
  if sheet.lines.count(line => line.expression.starts_with("(1 + x)")) != most_lines {
    panic("the corrected solution is lost")
  }

  notices = api.get_json<json.Tree>("{solution}/corrections")
  if notices.at("items").item(0).at("changes").at("lines").items().count() != most_lines {
    panic("the correction is lost")
  }

  if exec.stop(server, :term, 10s) is not :exited(0) { panic("the server didn't stop cleanly") }
}
