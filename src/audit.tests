import ./releasing { sheet_line, sheet_of }

test "whatever changes has to be told" {
  was = sheet_of([sheet_line(1, "a"), sheet_line(3, "b")])
  now = each(
    Sheet { ..was, title: "Other" },
    Sheet { ..was, problem: "Other" },
    Sheet { ..was, hints: [] },
    Sheet { ..was, hints: ["Other"] },
    sheet_of([sheet_line(1, "a")]),
    sheet_of([sheet_line(1, "b"), sheet_line(3, "a")]),
    sheet_of([sheet_line(1, "a"), sheet_line(2, "c"), sheet_line(3, "b")]),
    sheet_of([sheet_line(1, "a"), SheetLine { ..sheet_line(3, "b"), note: "Other" }]),
    sheet_of([sheet_line(1, "a"), SheetLine { ..sheet_line(3, "b"), step: :start }]),
  )

  expect not explains(Changes {}, was, now)
  expect explains(changes.between(was, now), was, now)
  expect not explains(changes.between(was, now), was, was)
  expect not explains(changes.between(now, was), was, now)
}

expect explains(Changes {}, sheet_of([sheet_line(2, "a")]), sheet_of([sheet_line(3, "a")]))

test "a correction that leaves out a change, or has one too many, is refused" {
  was = sheet_of([sheet_line(1, "a"), sheet_line(3, "b"), sheet_line(4, "c")])
  now = sheet_of([sheet_line(1, "x"), sheet_line(3, "b"), sheet_line(4, "y")])
  told = changes.between(was, now).lines
  expect explains(Changes { lines: told }, was, now)
  expect not explains(Changes { lines: copy told[1..] }, was, now)

  extra = each(
    told[0],
    Change<SheetLine> { before: sheet_line(3, "b"), after: sheet_line(3, "b") },
    Change<SheetLine> { before: none, after: sheet_line(2, "held back") },
    Change<SheetLine> { before: none, after: none },
  )
  expect not explains(Changes { lines: told + [extra] }, was, now)
}

type Word = a | b | c
data Drawn { title: Word, problem: Word, hints: List<Word>, lines: List<(Word, Word)?> }

// A line that's none is held back.
fn Drawn.sheet(self) -> Sheet {
  var sheet = Sheet { ..sheet_of([]), title: @title.name, problem: @problem.name }
  sheet.hints = @hints.map(word => "{word.name}")
  for at, drawn in @lines {
    (expression, note) = drawn else continue
    sheet.lines.push(SheetLine { ..sheet_line(at + 1, expression.name), note: note.name })
  }

  sheet
}

test "each correction that's worked out passes the audit" (was: Drawn, now: Drawn) {
  expect explains(changes.between(was.sheet(), now.sheet()), was.sheet(), now.sheet())
}
