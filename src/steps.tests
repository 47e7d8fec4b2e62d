// Each kind of step between expressions. The tests of whole solutions are in verdicts/, by subject.
import ./drafting { differentiated, integrated, integrated_between, rearranged, substituted }
import ./marking { judged }

expect judged("(x - 1)^2", [rearranged("x^2 - 2x + 1")]) == "follows"
expect judged("(x - 1)^2", [rearranged("x^2 + 2x + 1")]) == "not x^2 - 2*x + 1"
expect judged("x/3", [rearranged("0.333333333333333333333333x")]) == "not 1/3*x"
expect judged("x", [rearranged("x/0")]) == "it divides by zero"
expect judged("1 + x", [rearranged("1/0! + x/1!")]) == "unknown"
expect judged("2x", [rearranged("x/0,5")]) == "unknown"

expect judged("x^2 + y", [substituted([("x", "t + 1")], "t^2 + 2t + 1 + y")]) == "follows"
expect judged("x^2 - y", [substituted([("x", "y"), ("y", "x")], "y^2 - x")]) == "follows"
expect judged("x^2", [substituted([("x", "-2")], "-2^2")]) == "not 4"
expect judged("x^2", [substituted([("x", "1/0")], "1")]) == "it divides by zero"
expect judged("x^2", [substituted([("x", "sqrt(2)")], "2")]) == "unknown"

expect judged("ax^3 + y", [differentiated("x", "3ax^2")]) == "follows"
expect judged("ax^3 + y", [differentiated("y", "3ax^2")]) == "not 1"

expect judged("x + 1", [integrated("x", "(x + 1)^2/2 + C")]) == "follows"
expect judged("x + 1", [integrated("x", "x^2/2 + x")]) == "follows"
expect judged("x + 1", [integrated("x", "x^2 + x + C")]) == "not 1/2*x^2 + x"
expect judged("x^2", [integrated_between("x", "1", "t", "(t^3 - 1)/3")]) == "follows"
expect judged("x^2", [integrated_between("x", "2", "0", "8/3 + C")]) == "not -8/3"

test "a step is judged against the line above, even a wrong one" {
  expect judged("2(x + 1)", [rearranged("2x + 1"), rearranged("1 + 2x")]) == "not 2*x + 2, follows"
}

test "a step that's too large is unknown, and the next is still checked" {
  expect judged("x^900", [substituted([("x", "a + b + c")], "1"), rearranged("2")])
    == "unknown, not 1"
}
