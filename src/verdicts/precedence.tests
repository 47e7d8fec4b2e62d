// Which reason a tutor gets where several rules apply to one step. A saved draft goes out of date
// if a reason changes, so these quote each one whole.
import ../drafting { differentiated, integrated, substituted }
import ../marking { checked }
import ../solution { Line }

// Why the last line is unchecked. It's none if it has another verdict.
fn why_unchecked(first: Str, rest: List<Line>) -> Text? {
  last = try checked(first, rest).findings.last()
  if last.verdict is :unchecked { last.reason } else { none }
}

test "calculus after the value is put in comes before the chain rule" {
  expect why_unchecked("y = x^2", [
    substituted([("x", "2")], "y = 4"),
    differentiated("x", "dy/dt = 0"),
  ]) == "the line above has no x, so check this against the work from before x was given a value"
}

test "going back comes before the chain rule" {
  expect why_unchecked("f'(x) = 2x", [
    substituted([("x", "1")], "f'(x) = 2"),
    substituted([("x", "t")], "f'(t) = 2t"),
  ]) == "it puts a value back, so check it against the earlier equation that it uses"
}

test "a left side that's kept comes before an integration by a name" {
  expect why_unchecked("y = (2x+1)^2", [
    substituted([("u", "2x+1")], "y = u^2"),
    integrated("u", "y = u^3/3"),
  ]) == "the left side is still y after the calculus, so check what it should be"
}

test "values that may go against a substitution come before a false equation's numbers" {
  expect why_unchecked("x(x+1) = 1", [
    substituted([("u", "x+1")], "xu = 1"),
    substituted([("u", "5"), ("x", "2")], "20 = 2"),
  ]) == "the values may not agree with an earlier substitution"
}

test "a step that comes under the chain rule and can't be read gets both reasons" {
  expect why_unchecked("dy/du = 2u", [substituted([("u", "ln(x)")], "dy/dx = 2x")])
    == "its label is a derivative by x, but the work is by u, so check the chain rule's factor of du/dx, and note that the step can't be read: 'ln' looks like a function or a word, and not a product"
}
