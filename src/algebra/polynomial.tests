import big { Integer }
import ./notation

fn number(value: Int) -> Polynomial { Polynomial.constant(Fraction.from_int(value)) }

test "like terms are collected, and those that cancel are gone" {
  var budget = Budget()
  (x, y) = (Polynomial.letter("x"), Polynomial.letter("y"))
  product = y.plus(x, edit budget).times(x.minus(y, edit budget), edit budget)
  expect "{product}" == "x^2 - y^2"
  expect product.minus(product, edit budget) == number(0)
  expect x.times(y, edit budget) == y.times(x, edit budget)
}

test "a power is expanded, and written with its highest degree first" {
  var budget = Budget()
  base = number(2).minus(Polynomial.letter("x"), edit budget)
  expect "{base.to_the(3, edit budget)}" == "-x^3 + 6*x^2 - 12*x + 8"
  expect base.to_the(0, edit budget) == number(1)
}

expect number(0).as_constant() == Fraction.from_int(0)
expect number(7).as_constant() == Fraction.from_int(7)
expect Polynomial.letter("x").as_constant() is none

test "work stops at the limits on exponents, digits and terms" {
  var budget = Budget()
  x = Polynomial.letter("x")
  expect "{x.to_the(1_000, edit budget)}" == "x^1000"
  expect x.to_the(1_001, edit budget) fails TooLarge {}
  expect not number(2).to_the(1_023, edit budget).is_zero()
  expect number(2).to_the(1_024, edit budget) fails TooLarge {}

  sum = x.plus(Polynomial.letter("y"), edit budget).plus(Polynomial.letter("z"), edit budget)
  expect sum.to_the(200, edit budget) fails TooLarge {}
}

// The model below never expands anything. It works out an expression's value and slope at one
// point, modulo a prime, and shares no arithmetic with the code.
const prime = 1_000_000_007

type Residue = Int where 0 <= it < prime
type Small = Int where 1 <= it <= 12
type Exponent = Int where 1 <= it <= 3

type Expression =
  | x
  | y
  | whole(Small)
  | sum(Expression, Expression)
  | difference(Expression, Expression)
  | product(Expression, Expression)
  | quotient(Expression, Small)
  | power(Expression, Exponent)

fn Expression.typed(self) -> Text {
  match self {
    :x => "x"
    :y => "y"
    :whole(n) => "{n}"
    :sum(a, b) => "({a.typed()} + {b.typed()})"
    :difference(a, b) => "({a.typed()} - {b.typed()})"
    :product(a, b) => "({a.typed()}*{b.typed()})"
    :quotient(a, n) => "({a.typed()}/{n})"
    :power(a, n) => "({a.typed()}^{n})"
  }
}

fn modular_power(base: Int, exponent: Int) -> Int {
  if exponent == 0 { return 1 }
  half = modular_power(base * base % prime, exponent / 2)
  if exponent % 2 == 0 { half } else { half * base % prime }
}

fn divide(a: Int, b: Int) -> Int { a * modular_power(b, prime - 2) % prime }

// Returns the value, and the slope along x.
fn Expression.at(self, x: Int, y: Int) -> (Int, Int) {
  (value, slope) = match self {
    :x => (x, 1)
    :y => (y, 0)
    :whole(n) => (Int(n), 0)
    :sum(a, b) => {
      ((u, du), (v, dv)) = (a.at(x, y), b.at(x, y))
      (u + v, du + dv)
    }
    :difference(a, b) => {
      ((u, du), (v, dv)) = (a.at(x, y), b.at(x, y))
      (u - v, du - dv)
    }
    :product(a, b) => {
      ((u, du), (v, dv)) = (a.at(x, y), b.at(x, y))
      (u * v, du * v + u * dv)
    }
    :quotient(a, n) => {
      (u, du) = a.at(x, y)
      (divide(u, n), divide(du, n))
    }
    :power(a, n) => {
      (u, du) = a.at(x, y)
      (modular_power(u, n), n * modular_power(u, n - 1) * du)
    }
  }

  (value.floor_mod(prime), slope.floor_mod(prime))
}

fn residue(number: Integer) -> Int {
  number.div_rem_floor(Integer.from_int(prime))?.remainder.to_int() else panic("not a residue")
}

fn Polynomial.at(self, x: Int, y: Int) -> Int {
  var total = 0
  for powers, coefficient in @terms {
    var term = divide(residue(coefficient.numerator), residue(coefficient.denominator))
    for (letter, exponent) in powers {
      term = term * modular_power(if letter == "x" { x } else { y }, exponent) % prime
    }

    total = (total + term) % prime
  }

  total
}

// Returns none if it's over the limits.
fn Expression.expanded(self) -> Polynomial? {
  var budget = Budget()
  notation.read_polynomial(@typed(), edit budget) catch TooLarge {} { return none }
}

test "expansion and calculus agree with the model" (
  expression: Expression,
  x: Residue,
  y: Residue,
) {
  var budget = Budget { left: 1 << 40 }
  expanded = expression.expanded() else return
  expect (expanded.at(x, y), expanded.derivative("x", edit budget).at(x, y)) == expression.at(x, y)

  integral = expanded.integral("x", edit budget)
  expect integral.derivative("x", edit budget) == expanded and integral.at(0, y) == 0
  expect (expanded.terms_with("x").at(x, y) + expression.at(0, y).0) % prime == expanded.at(x, y)
}

test "substitution agrees with the model" (
  outer: Expression,
  for_x: Expression,
  for_y: Expression,
  x: Residue,
  y: Residue,
) {
  var budget = Budget(), values = Map<Text, Polynomial>()
  values["x"] = for_x.expanded() else return
  values["y"] = for_y.expanded() else return
  expanded = outer.expanded() else return
  substituted = expanded.substituted(values, edit budget) catch TooLarge {} { return }
  expect substituted.at(x, y) == outer.at(for_x.at(x, y).0, for_y.at(x, y).0).0
}

test "equal polynomials are == however they were reached" (a: Expression, b: Expression) {
  factored = Expression.product(:sum(a, b), :difference(a, b)).expanded() else return
  expect factored == (Expression.difference(:power(a, 2), :power(b, 2)).expanded() else return)
}

fn parsed(text: Str) -> Polynomial {
  var budget = Budget()
  notation.read_polynomial(text, edit budget) catch _ { panic("it can't be read") }
}

fn divided(dividend: Str, divisor: Str) -> Text {
  var budget = Budget()
  division = parsed(dividend).divided_by(parsed(divisor), edit budget)
  "{division.quotient}, {division.remainder}"
}

expect divided("x^3 - 8", "x - 2") == "x^2 + 2*x + 4, 0"
expect divided("x^2 + 1", "2x + 2") == "1/2*x - 1/2, 2"
expect divided("mgh - mv^2/2", "2gh - v^2") == "1/2*m, 0"
expect divided("x", "0") == "0, x"
expect divided("0", "x") == "0, 0"
expect divided("x^1000 - 1", "x - 1").ends_with("x + 1, 0")
expect divided("x^1000", "x - 3") fails TooLarge {}

expect parsed("2x - 4y").is_multiple_of(parsed("y - x/2"))
expect parsed("0").is_multiple_of(parsed("0"))

test "a multiple has the same terms, all in one ratio" {
  other = parsed(each("0", "1", "x", "x + y", "x - 2y + 1", "x - 2z", "x^2 - 2xy"))
  expect not parsed("x - 2y").is_multiple_of(other) and not other.is_multiple_of(parsed("x - 2y"))
}

test "a product is divided exactly, and any other division adds up" (
  a: Expression,
  b: Expression,
  x: Residue,
  y: Residue,
) {
  var budget = Budget { left: 1 << 40 }
  (factor, divisor) = (a.expanded() else return, b.expanded() else return)
  product = Expression.product(a, b).expanded() else return
  exact = product.divided_by(divisor, edit budget)
  expect exact.remainder.is_zero() and (exact.quotient == factor or divisor.is_zero())

  division = factor.divided_by(divisor, edit budget) catch TooLarge {} { return }
  expect (division.quotient.at(x, y) * b.at(x, y).0 + division.remainder.at(x, y)) % prime
    == a.at(x, y).0
}
