import ./drafting { differentiated, rearranged }
import ./marking { checked }
import ./releasing { draft_of }

test "only an unchecked line can be approved" {
  var draft = draft_of("x", [rearranged("x"), rearranged("2x"), rearranged("2x^2/x")])
  for line in [Int.min_value(), 0, 1, 2, 3, 5] { expect not draft.approve(line) }
  expect draft.approve(4) and draft.approve(4) and draft.approved == [4]
}

test "an approval outlasts edits to notes and later lines, but not to its own algebra" {
  (start, slope, tidy) = ("sin(x)", differentiated("x", "cos(x)"), rearranged("1cos(x)"))
  var draft = draft_of(start, [slope, tidy])
  expect draft.approve(2) and draft.approve(3)
  draft.revise(checked(start, [Line { ..slope, note: "From the table" }, rearranged("2cos(x)")]))
  expect draft.approved == [2]

  draft.revise(
    each(
      checked("-sin(x)", [slope]),
      checked(start, [differentiated("y", "cos(x)")]),
      checked(start, [differentiated("x", "-cos(x)")]),
    )
  )
  expect draft.approved.is_empty()
}
