// Checks a correction as a student would, by holding it against both sheets. It deliberately shares
// no code with `changes.between`, so that a slip in one doesn't silence the other.
import ./changes { Change, Changes, Hint }
import ./release { Sheet, SheetLine }

// Whether the sheets have all that the changes quote, and are the same once that's struck out.
pub fn explains(changes: Changes, was: Sheet, now: Sheet) -> Bool {
  explains_text(changes.title, was.title, now.title)
    and explains_text(changes.problem, was.problem, now.problem)
    and explains_list(changes.hints, hints_of(was), hints_of(now), hint => Hint {
      ..hint,
      number: 0,
    })
    and explains_list(changes.lines, was.lines, now.lines, line => SheetLine { ..line, number: 0 })
}

fn explains_text(told: Change<Text>?, was: Str, now: Str) -> Bool {
  change = told else return was == now
  was != now and change.before == was and change.after == now
}

fn hints_of(sheet: Sheet) -> List<Hint> {
  var hints = List<Hint>()
  for text in sheet.hints { hints.push(Hint { number: hints.size + 1, text }) }
  hints
}

fn explains_list<T: Equal + Copy + Owned>(
  told: [Change<T>],
  was: [T],
  now: [T],
  unnumbered: fn(T) -> T,
) -> Bool {
  left = struck_out(was, told.filter_map(change => change.before)) else return false
  right = struck_out(now, told.filter_map(change => change.after)) else return false
  left.map(unnumbered) == right.map(unnumbered)
    and told.all(change => change.before.map(unnumbered) != change.after.map(unnumbered))
}

// Returns none if something that's quoted isn't there.
fn struck_out<T: Equal + Copy + Owned>(items: [T], quoted: [T]) -> List<T>? {
  var rest = copy items
  for item in quoted { _ = rest.remove(try rest.find(item)) }
  rest
}
