// Steps that are only right if the square of i or j is -1.
import ../drafting { differentiated, integrated, integrated_between, rearranged, substituted }
import ../marking { checked, verdicts }

test "a step that needs complex numbers is unchecked, and isn't inherited" {
  expect verdicts("(1+i)^2", [rearranged("1+2i+i^2"), rearranged("2i"), rearranged("i + i")])
    == "correct, unchecked, correct"
  expect verdicts("(1+i)^2", [substituted([("z", "1+i")], "z^2"), rearranged("2i")])
    == "correct, unchecked"

  (above, line) = each(
    ("(3+4j)(3-4j)", rearranged("25")),
    ("i^999 + j^2", rearranged("j^2 - i")),
    ("x^2 + 4", substituted([("x", "2i")], "0")),
    ("x^2 + 2jx - 1", substituted([("z", "x + j")], "z^2")),
    ("(ix)^2", differentiated("x", "-2x")),
    ("2(ix)^3", integrated("x", "-ix^4/2 + C")),
    ("2x", integrated_between("x", "0", "j", "-1")),
  )

  expect verdicts(above, [line]) == "unchecked"
  expect checked(above, [line]).findings[1].reason?.contains("is -1") == true
}

test "i and j are ordinary letters unless a square of -1 makes the step right" {
  expect verdicts("i^2 R", [differentiated("i", "2iR")]) == "correct"
  (above, below) =
    each(("(3+4j)(3-4j)", "-7"), ("i^2 + j^2", "-2"), ("ij", "-1"), ("i_1^2", "-1"), ("I^2", "-1"))
  expect verdicts(above, [rearranged(below)]) == "mistake"
}
