import tasks
import server/scenarios
import ./campus { open_class, with_server, worked }
import ./drafting { given, rearranged }
import ./solution { Line }

with scenarios

test "a draft's report locates the first mistake, and the lines that inherit it" {
  with_server(() => {
    class = open_class("ann")
    body = `
      {"title":"Area","lines":[
      {"step":{"type":"start"},"expression":"(t - 3)^2"},
      {"step":{"type":"substitute","values":{"t":"2x"}},"expression":"4x^2 + 12x + 9"},
      {"step":{"type":"integrate","variable":"x","limits":{"from":"0","to":"1"}},"expression":"49/3"},
      {"step":{"type":"rearrange"},"expression":"16.33"}]}
      `
    report = class.tutor.post("{class.path}/drafts", body)
    expect report.status() == 201 and report.int_at("first_mistake") == 2
    expect report.text_at("findings.1.expected") == "4*x^2 - 12*x + 9"
    expect report.json_at("findings.2") == `{"line":3,"verdict":"inherited","inherits":[2]}`
    expect report.text_at("findings.3.verdict") == "mistake"
    expect class.lecturer.get("{class.path}/drafts/{report.text_at("id")}").body == report.body
    expect class.lecturer.get("{class.path}/drafts").int_at("items.0.first_mistake") == 2
  })
}

test "an expression is equated to another, and a line that starts with = is kept as it was typed" {
  with_server(() => {
    class = open_class("ann")
    body = `
      {"title":"Roots","lines":[
      {"step":{"type":"start"},"expression":"y = x(x - 3)"},
      {"step":{"type":"rearrange"},"expression":"= x^2 - 3x"},
      {"step":{"type":"equate","to":"0"},"expression":"x = 0 or x = 3"}]}
      `
    id = class.tutor.post("{class.path}/drafts", body).text_at("id")
    expect class.release(id, 1, "now", "now").status() == 200
    expect class.read(id).text_at("lines.1.expression") == "= x^2 - 3x"
    expect class.read(id).json_at("lines.2.step") == `{"type":"equate","to":"0"}`
  })
}

test "a draft that isn't a chain of labeled steps is refused" {
  with_server(() => {
    class = open_class("ann")
    start = `{"step":{"type":"start"},"expression":"x"}`
    for steps in [
      "",
      ",{start}",
      `,{"expression":"x"}`,
      `,{"step":{"type":"guess"},"expression":"x"}`,
      `,{"step":{"type":"differentiate","variable":"xy"},"expression":"1"}`,
      `,{"step":{"type":"equate"},"expression":"x = 0"}`,
      `,{"step":{"type":"substitute","values":{}},"expression":"x"}`,
      `,{"step":{"type":"rearrange"},"expression":"x"}`.repeat(100),
    ] {
      body = `{"title":"T","lines":[` + start + steps + "]}"
      expect class.tutor.post("{class.path}/drafts", body).status() == 400
    }
  })
}

test "students and outsiders can't read or write drafts" {
  with_server(() => {
    (class, outsider) = (open_class("ann"), open_class("bo").lecturer)
    path = "{class.path}/drafts/{class.write(worked())}"
    for (client, status) in [(class.student, 403), (outsider, 404)] {
      expect client.get(path).status() == status and client.delete(path).status() == status
      expect client.get("{class.path}/drafts").status() == status
      expect client.post("{class.path}/drafts", json.encode(worked())).status() == status
    }

    expect class.tutor.delete(path).status() == 204 and class.tutor.get(path).status() == 404
  })
}

test "of two edits to one revision, one is saved and checked, and the other is refused" {
  with_server(() => {
    class = open_class("ann")
    id = class.write(worked())
    edits =
      simulate(only: [], () => tasks.map_index(2, at => class.revise(id, 1, worked(slope: "{at}"))))
    expect edits.map(reply => reply.status()).sorted() == [200, 409]
    saved = class.tutor.get("{class.path}/drafts/{id}")
    expect saved.int_at("first_mistake") == 3 and edits.any(reply => reply.body == saved.body)
  })
}

test "a lecturer approves an unchecked step of the revision that they read" {
  with_server(() => {
    class = open_class("ann")
    id = class.write(worked(slope: "2(x - 3)^2/(x - 3)"))
    path = "{class.path}/drafts/{id}"
    expect class.tutor.get(path).text_at("findings.2.verdict") == "unchecked"
    expect class.tutor.post("{path}/approvals", `{"revision":1,"line":3}`).status() == 403
    expect class.approve(id, 1, 2).text_at("error") == "not_unchecked"
    expect class.approve(id, 1, 3).json_at("findings.2.is_approved") == "true"

    expect class.revise(id, 1, worked(slope: "sin(x)")).json_at("findings.2.is_approved") == "false"
    expect class.approve(id, 1, 3).text_at("error") == "stale_revision"
  })
}

test "a lecturer can approve a right product of complex numbers, but not a wrong one" {
  (product, status) = each(("25", 200), ("-7", 409))
  with_server(() => {
    class = open_class("ann")
    id = class.write(Solution {
      title: "Modulus",
      lines: [given("(3+4j)(3-4j)"), rearranged(product)],
    })

    expect class.approve(id, 1, 2).status() == status
    expect class.release(id, 1).status() == status
  })
}

// This is JSON, since a `Solution` can't be too large.
const smallest = `
  {"title":"T","problem":"P","hints":[],"lines":[
  {"step":{"type":"start"},"expression":"E","note":"N"},
  {"step":{"type":"substitute","values":{"x":"1"}},"expression":"1"}]}
  `

// `placeholder` is the part's value in `smallest`.
table Part   | placeholder: Str | most: Int {
  title      | `"T"`            | 200
  expression | `"E"`            | 500
  note       | `"N"`            | 4_000
  problem    | `"P"`            | 4_000
  hints      | `[]`             | 20
  letters    | `{"x":"1"}`      | 10
}

// A draft with this many bytes, hints or letters in that part.
fn Part.draft_with(self, size: Int) -> Text {
  words = List.filled_by(size, at => "x_{at}")
  smallest.replace(@placeholder, match self {
    :title | :expression | :note | :problem => json.quote("x".repeat(size))
    :hints => json.encode(words)
    :letters => json.encode(Map.of(words, letter => (letter, "1")))
  })
}

test "each part of a draft may be as large as its limit, and no larger" {
  with_server(() => {
    class = open_class("ann")
    for part in Part.all {
      expect class.tutor.post("{class.path}/drafts", part.draft_with(part.most)).status() == 201
      expect class.tutor.post("{class.path}/drafts", part.draft_with(part.most + 1)).status() == 400
    }
  })
}

test "a draft whose parts are within their limits is refused if it's too large in all" {
  lines = [given("x")] + List.filled(70, rearranged("x"))
  noted = lines.map(line => Line { ..line, note: "n".repeat(4_000) })
  body = json.encode(Solution { title: "Long", lines: noted })
  with_server(() => {
    class = open_class("ann")
    expect class.tutor.post("{class.path}/drafts", body).status() == 413
  })
}

test "a page has 1 to 100 drafts" {
  with_server(() => {
    class = open_class("ann")
    for (limit, status) in [(0, 400), (1, 200), (100, 200), (101, 400)] {
      expect class.tutor.get("{class.path}/drafts?limit={limit}").status() == status
    }
  })
}
