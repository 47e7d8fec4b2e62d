fn sheet_of(expressions: [Text]) -> Sheet {
  Sheet {
    title: "Test",
    problem: "",
    hints: [],
    lines: List.filled_by(expressions.size, at => {
      SheetLine { number: at + 1, step: :rearrange, expression: expressions[at], note: "" }
    }),
    solution_at: Moment.epoch(),
    is_complete: true,
  }
}

// Each letter is a line. Each change is given as the line's numbers before and after.
fn told(was: Str, now: Str) -> Text {
  (earlier, later) = (was.char_list().map(c => "{c}"), now.char_list().map(c => "{c}"))
  between(sheet_of(earlier), sheet_of(later)).lines
    .map(change => {
      "{change.before?.number else 0}>{change.after?.number else 0}"
    })
    .join(" ")
}

expect told("abc", "abc") == ""
expect told("abcd", "axcy") == "2>2 4>4"
expect told("abc", "axbc") == "0>2"
expect told("abcd", "acy") == "2>0 4>3"
expect told("abcde", "bcdex") == "1>0 0>5"
expect told("abcb", "acbb") == "2>2 3>3"

test "changes to a step, a note, a hint and the problem are told too" {
  was = Sheet { ..sheet_of(["a", "b", "c"]), hints: ["Expand.", "Collect."] }
  var now = Sheet { ..was, problem: "Simplify.", hints: ["Collect."] }
  now.lines[0].step = :start
  now.lines[2].note = "By the chain rule"
  changes = between(was, now)
  expect changes.title is none and changes.problem?.after == "Simplify."
  expect changes.hints == [Change { before: Hint { number: 1, text: "Expand." }, after: none }]
  expect changes.lines.map(change => change.after) == [some(now.lines[0]), some(now.lines[2])]
}

type Word = a | b | c | d

test "a student who follows a correction ends up with the new solution" (
  was: List<Word>,
  now: List<Word>,
) {
  (earlier, later) = (was.map(word => "{word.name}"), now.map(word => "{word.name}"))
  changes = between(sheet_of(earlier), sheet_of(later)).lines
  var mended = copy earlier
  for change in reverse changes {
    line = change.before else continue
    expect mended.remove(line.number - 1) == line.expression
  }

  for change in changes {
    line = change.after else continue
    mended.insert(line.number - 1, line.expression)
  }

  expect mended == later
  expect changes.all(change => change.before?.expression != change.after?.expression)
}
