// Steps that README.md lists as limits of the checker. These verdicts aren't the ones that a
// lecturer would give, so if one changes, README.md should too.
import ../drafting { substituted }
import ../marking { verdicts }

test "only the difference between the sides is checked, and only f and g are functions" {
  (above, line) = each(
    ("x^2 = 4", each(substituted([("x", "3")], "10 = 5"), substituted([("x", "2")], "7 = 7"))),
    ("s = 5t^2", substituted([("t", "2")], "s(2) = 40")),
  )

  expect verdicts(above, [line]) == "correct"
}
