// Takes the largest solutions through the built server, and through a kill.
//
// This runs in an empty folder, with the program's path in PROGRAM and its address in URL.
import exec
import json { Json }
import settings
import web

data Step is Json { type: Text, values: Map<Text, Text>? = none, variable: Text? = none }
data Line is Json { step: Step, expression: Text, note: Text }
data Solution is Json { title: Text, lines: List<Line> }

data Session is Json { token: Text }
data Made is Json { id: Text }
data Finding is Json { verdict: Text, reason: Text? = none }
data Report is Json { id: Text, findings: List<Finding> }
data Sheet is Json { lines: List<Line> }

const most_lines = 100
const longest_expression = 500
const login = `{"name":"dean","password":"a long password"}`

fn start() -> exec.Child {
  program = settings.program("PROGRAM") else panic("PROGRAM isn't set")
  options = exec.Start {
    output: :pipe,
    error: :inherit,
    env: [
      exec.Variable { name: "ADMIN_NAME", value: "dean" },
      exec.Variable { name: "ADMIN_PASSWORD", value: "a long password" },
    ],
    overrides: exec.any_environment(),
  }

  :started(server) = exec.start(program, options) else panic("the server didn't start")
  if Exec.stream(server, :output)?.next() is none { panic("the server didn't start") }
  server
}

// With its notes, this nearly fills the largest body.
fn largest(expression: fn(Int) -> Text) -> Text {
  largest_by(Step { type: "rearrange" }, 2_000, expression)
}

fn largest_by(step: Step, note_size: Int, expression: fn(Int) -> Text) -> Text {
  lines = List.filled_by(most_lines, at => Line {
    step: if at == 0 { Step { type: "start" } } else { step },
    expression: padded(expression(at)),
    note: "n".repeat(note_size),
  })

  json.encode(Solution { title: "Largest", lines })
}

// The limit is in bytes, and ± takes two.
fn padded(expression: Str) -> Text {
  expression + " ".repeat(longest_expression - expression.size)
}

// As in "(x_0+x_1+x_2)".
fn sum_of(letter: Str, count: Int) -> Text {
  "(" + List.filled_by(count, at => "{letter}_{at}").join("+") + ")"
}

fn expect_verdicts(report: Report, verdict: Str) {
  if report.findings.count(finding => finding.verdict == verdict) != most_lines - 1 {
    panic("a step has the wrong verdict")
  }
}

fn expect_reasons(report: Report, words: Str) {
  if not report.findings[1..].all(finding => finding.reason?.contains(words) == true) {
    panic("a step has the wrong reason")
  }
}

// The administrator's course, in which they're the lecturer.
data Course { api: web.Client, id: Text }

fn open_course() -> Course {
  url = settings.url("URL") else panic("URL isn't set")
  var api = web.Client { site: web.site(url) }
  token = api.post_json<Session>("/login", login).token
  api.auth = web.bearer_from_secret(copy token, url)
  id = api.post_json<Made>("/courses", `{"title":"Calculus","lecturer":"dean"}`).id
  Course { api, id }
}

fn Course.draft_path(self, id: Str) -> Url { "/courses/{@id}/drafts/{id}" }

// Saves a draft, in which every step has to get the verdict.
fn Course.write(self, solution: Str, verdict: Str) -> Report {
  report = @api.post_json<Report>("/courses/{@id}/drafts", solution)
  expect_verdicts(report, verdict)
  report
}

// The same, for a copy in this course.
fn Course.copy_draft(self, id: Str, verdict: Str) -> Report {
  body = json.object().put("revision", 1).put("to", @id).finish()
  report = @api.post_json<Report>("{@draft_path(id)}/copies", body)
  expect_verdicts(report, verdict)
  report
}

fn Course.put(self, path: Url, body: Str) {
  _ = @api.request(path, web.Request { method: "PUT", body: :bytes("application/json", body) })
}

fn Course.release(self, id: Str) {
  @put("{@draft_path(id)}/release", `{"revision":1,"hints_at":"now","solution_at":"now"}`)
}

// Each line uses most of its budget and is wrong, or else needs more than its budget.
fn try_wide_terms(course: Course) {
  letters = List.filled_by(70, at => "x_{at}").join("*")
  _ = course.write(largest(at => "{letters}(a+b+c+{at})^9"), "mistake")
  _ = course.write(largest(_ => "(a+b+c+d)^999"), "unchecked")
}

// Each mistake has thousands of terms to be followed down the lines.
fn try_large_mistakes(course: Course) {
  solution = largest(at => sum_of("x", 18) + sum_of("y", 18) + sum_of(["p", "q"][at % 2], 18))
  _ = course.write(solution, "mistake")
}

// Thousands of terms are each given a long value, after a 0 has wiped them out.
fn try_long_values(course: Course) {
  long = sum_of("p", 40) + sum_of("q", 40)
  values: Map<Text, Text> = Map.of_pairs([("a", "0"), ("b", long), ("c", long), ("d", long)])
  solution = largest_by(Step { type: "substitute", values }, 0, _ => {
    "a*b*c*d" + sum_of("x", 45) + sum_of("y", 45)
  })

  _ = course.write(solution, "unchecked")
}

// Each mistake is tried with its name's derivative, and with both i and j, on thousands of terms.
// That's the slowest to check, and a copy is checked again.
fn try_every_reading(course: Course) {
  wide = sum_of("a", 20) + sum_of("b", 20) + sum_of("c", 20)
  renaming = Step { type: "substitute", values: Map.of_pairs([("u", wide)]) }
  solution = largest_by(renaming, 0, at => {
    "i+j+" + sum_of("x", 15) + sum_of("y", 15) + sum_of(["p", "q"][at % 2], 15)
  })

  _ = course.copy_draft(course.write(solution, "mistake").id, "mistake")
}

// Each wrong equation has thousands of terms, and is compared with the first as well.
fn try_large_equations(course: Course) {
  solution = largest(at => sum_of("x", 18) + sum_of("y", 18) + sum_of("p", 18) + " = {at + 1}")
  _ = course.write(solution, "mistake")
}

// Counting the roots runs out of budget.
fn try_many_roots(course: Course) {
  solution = largest(at => if at % 2 == 0 { "x = 1" } else { "x^{1000 - at} = 1" })
  _ = course.write(solution, "unchecked")
}

const many_terms = sum_of("x", 15) + sum_of("y", 15) + sum_of("p", 8)

// A root goes into thousands of terms, and every step after it goes back as well.
fn try_going_back(course: Course) {
  solution = largest_by(Step { type: "substitute", values: Map.of_pairs([("t", "2")]) }, 0, at => {
    if at == 0 { "t{many_terms} = 2{many_terms}" } else { "{many_terms} = {at}" }
  })

  expect_reasons(course.write(solution, "unchecked"), "earlier equation")
}

// Thousands of terms cancel, and leave a false equation with other numbers.
fn try_other_numbers(course: Course) {
  solution = largest(at => "{many_terms} = {many_terms} + {at + 1}")
  expect_reasons(course.write(solution, "unchecked"), "check its numbers")
}

// Each derivative of thousands of terms is labeled with another letter.
fn try_chain_rule(course: Course) {
  by_u = Step { type: "differentiate", variable: "u" }
  solution = largest_by(by_u, 2_000, _ => "dy/dx = u{many_terms}")
  expect_reasons(course.write(solution, "unchecked"), "chain rule")
}

// Every step is approved, and a copy of them all is released as it is.
fn try_most_approvals(course: Course) {
  id = course.write(largest(at => "sin({at}x)"), "unchecked").id
  for line in 2..=most_lines {
    approval = json.object().put("revision", 1).put("line", line).finish()
    _ = course.api.post_json<Report>("{course.draft_path(id)}/approvals", approval)
  }

  course.release(course.copy_draft(id, "unchecked").id)
}

// As many alternatives as fit on a line are released, which checks them again.
fn try_most_alternatives(course: Course) {
  solution = largest(_ => List.filled_by(45, at => "x=±{at}").join(" or "))
  course.release(course.write(solution, "correct").id)
}

// Releases a solution and corrects all of its lines, and returns its id.
fn correct_every_line(course: Course) -> Text {
  id = course.write(largest(_ => "(x + 1)^100"), "correct").id
  course.release(id)
  path = course.draft_path(id)
  course.put(path, `{"revision":1,"solution":` + largest(_ => "(1 + x)^100") + "}")
  _ = course.api.post_json<json.Tree>("{path}/corrections", `{"revision":2,"reason":"Reordered"}`)
  id
}

fn expect_every_line_corrected(course: Course, id: Str) {
  path: Url = "/courses/{course.id}/solutions/{id}"
  sheet = course.api.get_json<Sheet>(path)
  if sheet.lines.count(line => line.expression.starts_with("(1 + x)")) != most_lines {
    panic("the corrected solution is lost")
  }

  notices = course.api.get_json<json.Tree>("{path}/corrections")
  if notices.at("items").item(0).at("changes").at("lines").items().count() != most_lines {
    panic("the correction is lost")
  }
}

fn main() {
  var server = start()
  course = open_course()
  try_wide_terms(course)
  try_large_mistakes(course)
  try_long_values(course)
  try_every_reading(course)
  try_large_equations(course)
  try_many_roots(course)
  try_going_back(course)
  try_other_numbers(course)
  try_chain_rule(course)
  try_most_approvals(course)
  try_most_alternatives(course)

  corrected = correct_every_line(course)
  _ = exec.stop(server, :kill, 0s)
  server = start()
  expect_every_line_corrected(course, corrected)
  if exec.stop(server, :term, 10s) is not :exited(0) { panic("the server didn't stop cleanly") }
}
