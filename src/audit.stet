// Checks a correction as a student would, by holding it against both sheets. It deliberately shares
// no code with `changes.between`, so that a slip in one doesn't silence the other.
import ./changes { Change, Changes, Hint }
import ./release { Sheet, SheetLine }

// Whether the sheets have all that the changes quote, and are the same once that's struck out.
pub fn explains(changes: Changes, was: Sheet, now: Sheet) -> Bool {
  explains_text(changes.title, was.title, now.title)
    and explains_text(changes.problem, was.problem, now.problem)
    and explains_list(changes.hints, hints_of(was), hints_of(now), hint => Hint {
      ..hint,
      number: 0,
    })
    and explains_list(changes.lines, was.lines, now.lines, without_number)
}

// Whether `was` can be turned into `now` by removing only lines that the changes quote as `before`,
// and adding only lines that they quote as `after`. Unlike in `explains`, a quoted line may also
// stay where it is, as it does when it has only been made a hint. So this tries every choice.
pub fn covers_lines(changes: Changes, was: Sheet, now: Sheet) -> Bool {
  targets = now.lines.map(without_number)
  may_add = now.lines.map(line => changes.lines.any(change => change.after == line))

  // `reaches[count]` is whether the lines of `was` so far can be turned into the first `count` of
  // `now`. With none so far, all of those have to be added.
  var reaches = List.filled_by(targets.size + 1, count => not may_add[..count].has(false))
  for line in was.lines {
    text = without_number(line)
    may_remove = changes.lines.any(change => change.before == line)
    var next: List<Bool> = [may_remove and reaches[0]]
    for at, target in targets {
      by_keeping = reaches[at] and target == text
      by_removing = may_remove and reaches[at + 1]
      by_adding = may_add[at] and next[at]
      next.push(by_keeping or by_removing or by_adding)
    }

    reaches = next
  }

  reaches[targets.size]
}

fn without_number(line: SheetLine) -> SheetLine { SheetLine { ..line, number: 0 } }

fn explains_text(told: Change<Text>?, was: Str, now: Str) -> Bool {
  change = told else return was == now
  was != now and change.before == was and change.after == now
}

fn hints_of(sheet: Sheet) -> List<Hint> {
  var hints = List<Hint>()
  for text in sheet.hints { hints.push(Hint { number: hints.size + 1, text }) }
  hints
}

fn explains_list<T: Equal + Copy + Owned>(
  told: [Change<T>],
  was: [T],
  now: [T],
  unnumbered: fn(T) -> T,
) -> Bool {
  left = struck_out(was, told.filter_map(change => change.before)) else return false
  right = struck_out(now, told.filter_map(change => change.after)) else return false
  left.map(unnumbered) == right.map(unnumbered)
    and told.all(change => change.before.map(unnumbered) != change.after.map(unnumbered))
}

// Returns none if something that's quoted isn't there.
fn struck_out<T: Equal + Copy + Owned>(items: [T], quoted: [T]) -> List<T>? {
  var rest = copy items
  for item in quoted { _ = rest.remove(try rest.find(item)) }
  rest
}
