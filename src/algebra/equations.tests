import ./notation

// It gives the same answer both ways round.
fn compared(before: Str, after: Str) -> Comparison {
  var budget = Budget()
  one = notation.read_polynomial(before, edit budget)
  other = notation.read_polynomial(after, edit budget)
  expect compare(one, other) == compare(other, one)
  compare(one, other)
}

test "a multiple is equivalent, in any number of letters" {
  (before, after) =
    each(("v - u - at", "2at - 2v + 2u"), ("5x/6 - 10/3", "x - 4"), ("1", "-3"), ("0", "0"))
  expect compared(before, after) is :equivalent
}

test "in one letter, one has to divide the other and keep its real roots" {
  expect compared(each("x^3 - 8", "(x - 2)^2"), "x - 2") is :equivalent
  expect compared("x^2 + 1", "1") is :equivalent
  expect compared("x^3 - 8", "(x - 2)(x^2 - 2x + 4)") is :different
  expect compared("x^2 + 1", "x^2 + 2") is :different
  expect compared(each("x^2 - 3x", "x - 2", "0", "1"), "x - 3") is :different
  expect compared("0", "1") is :different
}

test "in several letters, a factor or another letter leaves it open" {
  expect compared("mgh - mv^2/2", "2gh - v^2") is :has_extra_factor
  expect compared(each("x^2 - xy", "(x - y)^2", "0", "1"), "x - y") is :has_extra_factor
  expect compared("2x + y - 7", "3x - 9") is :has_other_letters
  expect compared("x - 1", "y - 1") is :has_other_letters
  expect compared("v - u - at", "at - v - u") is :different
}

test "work that's too large gives no answer" {
  expect compared("x^1000 - 1", each("x - 3", "x - 1")) is :too_large
  expect compared("x^1000 - y", "x - 3y") is :too_large
  expect compared("x^1000 - y", "x - 3") is :has_other_letters
}
