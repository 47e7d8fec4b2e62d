fn number(value: Int) -> Polynomial { Polynomial.constant(Fraction.from_int(value)) }

test "like terms are collected, and those that cancel are gone" {
  var budget = Budget()
  (x, y) = (Polynomial.letter("x"), Polynomial.letter("y"))
  product = y.plus(x, edit budget).times(x.minus(y, edit budget), edit budget)
  expect "{product}" == "x^2 - y^2"
  expect product.minus(product, edit budget) == number(0)
  expect x.times(y, edit budget) == y.times(x, edit budget)
}

test "a power is expanded, and written with its highest degree first" {
  var budget = Budget()
  base = number(2).minus(Polynomial.letter("x"), edit budget)
  expect "{base.to_the(3, edit budget)}" == "-x^3 + 6*x^2 - 12*x + 8"
  expect base.to_the(0, edit budget) == number(1)
}

expect number(0).as_constant() == Fraction.from_int(0)
expect number(7).as_constant() == Fraction.from_int(7)
expect Polynomial.letter("x").as_constant() is none

test "work stops at the limits on exponents, digits and terms" {
  var budget = Budget()
  x = Polynomial.letter("x")
  expect "{x.to_the(1_000, edit budget)}" == "x^1000"
  expect x.to_the(1_001, edit budget) fails TooLarge {}
  expect not number(2).to_the(1_023, edit budget).is_zero()
  expect number(2).to_the(1_024, edit budget) fails TooLarge {}

  sum = x.plus(Polynomial.letter("y"), edit budget).plus(Polynomial.letter("z"), edit budget)
  expect sum.to_the(200, edit budget) fails TooLarge {}
}
