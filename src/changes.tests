import ./releasing { sheet_line, sheet_of }

fn lines_of(expressions: [Text]) -> List<SheetLine> {
  List.filled_by(expressions.size, at => sheet_line(at + 1, expressions[at]))
}

// Each letter is a line, and each dot is one that's held back.
fn drawn(letters: Str) -> Sheet {
  var sheet = sheet_of(lines_of(letters.char_list().map(c => "{c}")))
  sheet.lines.retain(line => line.expression != ".")
  sheet
}

// Each change is given as the line's numbers before and after.
fn told(was: Str, now: Str) -> Text {
  between(drawn(was), drawn(now)).lines
    .map(change => {
      "{change.before?.number else 0}>{change.after?.number else 0}"
    })
    .join(" ")
}

expect told("abc", "abc") == ""
expect told("abcd", "axcy") == "2>2 4>4"
expect told("abc", "axbc") == "0>2"
expect told("abcd", "acy") == "2>0 4>3"
expect told("abcde", "bcdex") == "1>0 0>5"
expect told("abcb", "acbb") == "2>2 3>3"

expect told("a.b", "a..b") == ""
expect told("a.b.", "a.x.") == "3>3"
expect told(".ab.", "..bc") == "2>0 0>4"
expect told(".aa", "..a") == "2>0"

test "changes to a step, a note, a hint and the problem are told too" {
  was = Sheet { ..sheet_of(lines_of(["a", "b", "c"])), hints: ["Expand.", "Collect."] }
  var now = Sheet { ..was, problem: "Simplify.", hints: ["Collect."] }
  now.lines[0].step = :start
  now.lines[2].note = "By the chain rule"
  changes = between(was, now)
  expect changes.title is none and changes.problem?.after == "Simplify."
  expect changes.hints == [Change { before: Hint { number: 1, text: "Expand." }, after: none }]
  expect changes.lines.map(change => change.after) == [some(now.lines[0]), some(now.lines[2])]
}

type Word = a | b | c | d

test "a student who follows a correction ends up with the new solution" (
  was: List<Word>,
  now: List<Word>,
) {
  (earlier, later) = (was.map(word => "{word.name}"), now.map(word => "{word.name}"))
  changes = between(sheet_of(lines_of(earlier)), sheet_of(lines_of(later))).lines
  var mended = copy earlier
  for change in reverse changes {
    line = change.before else continue
    expect mended.remove(line.number - 1) == line.expression
  }

  for change in changes {
    line = change.after else continue
    mended.insert(line.number - 1, line.expression)
  }

  expect mended == later
  expect changes.all(change => change.before?.expression != change.after?.expression)
}

// Every text of up to four of these characters.
fn small_sheets() -> List<Text> {
  var all: List<Text> = [""]
  for size in 0..4 {
    for stem in all.filter(text => text.size == size) {
      for line in ["a", "b", "c", "."] { all.push(stem + line) }
    }
  }

  all
}

// The most lines that two sheets have in common, in the same order.
fn most_in_common(was: [SheetLine], now: [SheetLine]) -> Int {
  if was.is_empty() or now.is_empty() { return 0 }
  if was[0].expression == now[0].expression { return 1 + most_in_common(was[1..], now[1..]) }
  max(most_in_common(was[1..], now), most_in_common(was, now[1..]))
}

test "with lines held back or not, a correction lists those that changed and no others" {
  set_time_limit(120s)
  sheets = small_sheets().map(letters => drawn(letters))
  for was in sheets {
    for now in sheets {
      changes = between(was, now).lines
      kept = was.lines.filter(line => changes.all(change => change.before != line))
      still_there = now.lines.filter(line => changes.all(change => change.after != line))
      expect kept.map(line => line.expression) == still_there.map(line => line.expression)

      // It keeps as many lines as it can, or else says that lines were edited where they stand.
      most = most_in_common(was.lines, now.lines)
      is_in_place = changes.all(change => change.before?.number == change.after?.number)
      expect kept.size == most or (is_in_place and changes.size <= 2 * (was.lines.size - most))

      // A line that hasn't moved is only listed if more of the others can be kept that way.
      unmoved = was.lines.filter(line => now.lines.has(line))
      expect kept == unmoved or kept.size > unmoved.size
    }
  }
}
