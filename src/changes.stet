// What's different between two sheets, in the terms that a student needs to mend their copy.
import diff
import json { Json }
import ./release { Sheet, SheetLine }

pub data Changes is Json {
  title: Change<Text>? = none,
  problem: Change<Text>? = none,
  hints: List<Change<Hint>> = [],
  lines: List<Change<SheetLine>> = [],
}

// Something that was added has no `before`, and something that was removed has no `after`.
pub data Change<T> { before: T?, after: T? }
pub data Hint { number: Int, text: Text }

pub fn Changes.is_empty(self) -> Bool { self == Changes {} }

// A line that has only been renumbered, by one that was added or removed above it, isn't listed.
pub fn between(was: Sheet, now: Sheet) -> Changes {
  // A correction shows no line that isn't on one of the sheets.
  claim every change in result.lines {
    (if change.before is some(line) { was.lines.has(line) })
      and (if change.after is some(line) { now.lines.has(line) })
  }

  hints = differences(was.hints, now.hints).map(change => Change {
    before: change.before.map(at => Hint { number: at + 1, text: was.hints[at] }),
    after: change.after.map(at => Hint { number: at + 1, text: now.hints[at] }),
  })

  lines = differences(unnumbered(was), unnumbered(now)).map(change => Change {
    before: change.before.map(at => was.lines[at]),
    after: change.after.map(at => now.lines[at]),
  })

  Changes {
    title: reworded(was.title, now.title),
    problem: reworded(was.problem, now.problem),
    hints,
    lines,
  }
}

fn unnumbered(sheet: Sheet) -> List<SheetLine> {
  sheet.lines.map(line => SheetLine { ..line, number: 0 })
}

fn reworded(was: Str, now: Str) -> Change<Text>? {
  if was == now { none } else { Change<Text> { before: was, after: now } }
}

// The positions of the items that differ. Where lines repeat, a diff may explain an edit in place
// by a removal and an addition, so the plainer account wins if it's no longer.
fn differences<T: Equal + Copy + Owned>(was: [T], now: [T]) -> List<Change<Int>> {
  aligned = align(was, now)
  if was.size != now.size { return aligned }
  var in_place = List<Change<Int>>()
  for at in 0..was.size {
    if was[at] != now[at] { in_place.push(Change { before: at, after: at }) }
  }

  if in_place.size <= aligned.size { in_place } else { aligned }
}

fn align<T: Equal + Copy + Owned>(was: [T], now: [T]) -> List<Change<Int>> {
  // A diff needs keys, so each item is known by the first that's equal to it.
  items = copy was + copy now
  keys = items.map(item => items.find(item) else panic("an item isn't equal to itself"))

  var changes = List<Change<Int>>(), removed = List<Int>(), added = List<Int>()
  for step in diff.items(keys[..was.size], keys[was.size..]) {
    match step {
      :removed(at) => removed.push(at)
      :added(at) => added.push(at)
      :same(_, _) => changes.append(pair_up(replace(edit removed, []), replace(edit added, [])))
    }
  }

  changes + pair_up(removed, added)
}

// Items that give way to as many others were edited. Otherwise there's no telling which became
// which.
fn pair_up(removed: [Int], added: [Int]) -> List<Change<Int>> {
  if removed.size == added.size {
    return List.filled_by(added.size, at => Change<Int> { before: removed[at], after: added[at] })
  }

  removed.map(at => Change<Int> { before: at, after: none })
    + added.map(at => Change<Int> { before: none, after: at })
}
