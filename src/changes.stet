// What's different between two sheets, in the terms that a student needs to mend their copy.
import diff
import json { Json }
import ./release { Sheet, SheetLine }

pub data Changes is Json {
  title: Change<Text>? = none,
  problem: Change<Text>? = none,
  hints: List<Change<Hint>> = [],
  lines: List<Change<SheetLine>> = [],
}

// Something that was added has no `before`, and something that was removed has no `after`.
pub data Change<T> { before: T?, after: T? }
pub data Hint { number: Int, text: Text }

pub fn Changes.is_empty(self) -> Bool { self == Changes {} }

// A line or a hint.
trait Numbered {
  place(self) -> Int
  says_same(self, other: Self) -> Bool
}

Hint is Numbered {
  fn place(self) -> Int { @number }
  fn says_same(self, other: Hint) -> Bool { @text == other.text }
}

SheetLine is Numbered {
  fn place(self) -> Int { @number }
  fn says_same(self, other: SheetLine) -> Bool {
    @step == other.step and @expression == other.expression and @note == other.note
  }
}

// Whether the rows have each item of `was` once on their left, and each of `now` once on their
// right, in order.
spec fn is_side_by_side<T: Copy + Owned>(rows: [Change<T>], was: [T], now: [T]) -> Bool {
  identical(rows.flat_map(row => listed(row.before)), was)
    and identical(rows.flat_map(row => listed(row.after)), now)
}

spec fn listed<T: Copy + Owned>(item: T?) -> [T] {
  if item is some(value) { [value] } else { [] }
}

spec fn is_same_line(was: SheetLine?, now: SheetLine?) -> Bool {
  was is some(a)
    and now is some(b)
    and a.step == b.step
    and a.expression == b.expression
    and a.note == b.note
}

spec fn is_same_hint(was: Hint?, now: Hint?) -> Bool {
  was is some(a) and now is some(b) and a.text == b.text
}

// A line that has only been renumbered, by one that was added or removed above it, isn't listed.
pub fn between(was: Sheet, now: Sheet) -> Changes {
  // A correction shows no line that isn't on one of the sheets.
  claim every change in result.lines {
    (if change.before is some(line) { was.lines.has(line) })
      and (if change.after is some(line) { now.lines.has(line) })
  }

  // It lists every line that changed: set side by side, the sheets differ in just its rows.
  claim any rows: List<Change<SheetLine>> {
    is_side_by_side(rows, was.lines, now.lines)
      and identical(result.lines, rows.filter(row => not is_same_line(row.before, row.after)))
  }

  claim any rows: List<Change<Hint>> {
    is_side_by_side(rows, numbered(was.hints), numbered(now.hints))
      and identical(result.hints, rows.filter(row => not is_same_hint(row.before, row.after)))
  }

  claim (result.title is none) == (was.title == now.title)
  claim (result.problem is none) == (was.problem == now.problem)

  // If it lists none, a student's copy is still right, line for line.
  claim if result.lines.is_empty() {
    was.lines.size == now.lines.size
      and every at, line in was.lines { is_same_line(line, now.lines[at]) }
  }

  hints = line_up(numbered(was.hints), numbered(now.hints))
  lines = line_up(was.lines, now.lines)
  Changes {
    title: reworded(was.title, now.title),
    problem: reworded(was.problem, now.problem),
    hints: hints.filter(differs),
    lines: lines.filter(differs),
  }
}

fn numbered(hints: [Text]) -> List<Hint> {
  claim result.size == hints.size
  claim every at, hint in result { hint.number == at + 1 and hint.text == hints[at] }

  List.filled_by(hints.size, at => Hint { number: at + 1, text: hints[at] })
}

fn reworded(was: Str, now: Str) -> Change<Text>? {
  if was == now { none } else { Change<Text> { before: was, after: now } }
}

fn differs<T: Numbered>(row: Change<T>) -> Bool {
  not (row.before is some(before) and row.after is some(after) and before.says_same(after))
}

// Sets the two lists side by side, with a row for each item that was kept, edited, added or
// removed.
fn line_up<T: Numbered + Copy + Owned>(was: [T], now: [T]) -> List<Change<T>> {
  claim is_side_by_side(result, was, now)

  (unmoved, common) = (unmoved_pairs(was, now), common_pairs(was, now))
  (in_place, aligned) = (rows_around(unmoved, was, now), rows_around(common, was, now))

  // Where lines repeat, a diff may explain an edit in place by a removal and an addition, so the
  // plainer account wins if it's no longer.
  has_same_places = was.map(item => item.place()) == now.map(item => item.place())
  is_no_longer = if has_same_places {
    in_place.count(differs) <= aligned.count(differs)
  } else {
    unmoved.size >= common.size
  }

  if is_no_longer { in_place } else { aligned }
}

// The positions of the items that say the same under the same number.
fn unmoved_pairs<T: Numbered>(was: [T], now: [T]) -> List<(Int, Int)> {
  var pairs = List<(Int, Int)>()
  for at, item in was {
    other = now.find_where(each => each.place() == item.place()) else continue
    if item.says_same(now[other]) { pairs.push((at, other)) }
  }

  pairs
}

// The positions of as many items as both lists have in the same order.
fn common_pairs<T: Numbered + Copy + Owned>(was: [T], now: [T]) -> List<(Int, Int)> {
  // A diff needs keys, so each item is known by the first that says the same.
  items = copy was + copy now
  keys = items.map(item => {
    items.find_where(other => other.says_same(item)) else panic("an item differs from itself")
  })

  diff.items(keys[..was.size], keys[was.size..]).filter_map(step => {
    :same(before, after) = step else return none
    (Int(before), Int(after))
  })
}

// Gives each pair of positions a row, and fills in the rows between them.
fn rows_around<T: Copy + Owned>(pairs: [(Int, Int)], was: [T], now: [T]) -> List<Change<T>> {
  claim is_side_by_side(result, was, now)

  var rows = List<Change<T>>(), was_done = 0, now_done = 0
  for (before, after) in pairs {
    // This holds whichever pairs are given, so the proof doesn't have to trust the diff.
    invariant is_side_by_side(rows, was[..was_done], now[..now_done])

    rows.append(pair_up(was[was_done..before], now[now_done..after]))
    rows.push(Change<T> { before: was[before], after: now[after] })
    (was_done, now_done) = (before + 1, after + 1)
  }

  rows + pair_up(was[was_done..], now[now_done..])
}

// Items that give way to as many others were edited. Otherwise there's no telling which became
// which.
fn pair_up<T: Copy + Owned>(removed: [T], added: [T]) -> List<Change<T>> {
  claim is_side_by_side(result, removed, added)

  if removed.size == added.size {
    return List.filled_by(added.size, at => Change<T> { before: removed[at], after: added[at] })
  }

  removed.map(item => Change<T> { before: item, after: none })
    + added.map(item => Change<T> { before: none, after: item })
}
