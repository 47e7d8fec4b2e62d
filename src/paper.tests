// A model of the algebra that a tutor does on paper, for the tests of verdicts. It shares only
// fractions with the checker, and those are proved.
import big { Integer }
import ./algebra/fraction { Fraction }

// With only three, steps often act on the same letter.
pub table Letter | typed: Str {
  x              | "x"
  theta          | "θ"
  u              | "u"
}

pub type Numerator = Int where -2 <= it <= 2
pub type Denominator = Int where 1 <= it <= 3

pub data Ratio { numerator: Numerator, denominator: Denominator }

pub fn Ratio.value(self) -> Fraction { ratio(@numerator, @denominator) }

pub fn ratio(numerator: Int, denominator: Int) -> Fraction {
  Fraction(Integer.from_int(numerator), Integer.from_int(denominator))
}

// Each term's coefficient, by the exponents of its letters. None is 0.
pub data Sum { terms: Map<[Int; 3], Fraction> = Map() }

pub fn constant(value: Fraction) -> Sum { Sum {}.with_term([0, 0, 0], value) }

pub fn Letter.sum(self) -> Sum {
  var exponents = [0, 0, 0]
  exponents[Int(self)] = 1
  Sum {}.with_term(exponents, ratio(1, 1))
}

fn Sum.with_term(take self, exponents: [Int; 3], coefficient: Fraction) -> Sum {
  var sum = self
  total = coefficient.add(sum.terms.swap_remove(exponents) else ratio(0, 1))
  if not total.is_zero() { sum.terms[exponents] = total }
  sum
}

pub fn Sum.plus(self, other: Sum) -> Sum {
  var sum = copy self
  for exponents, coefficient in other.terms { sum = sum.with_term(exponents, coefficient) }
  sum
}

pub fn Sum.minus(self, other: Sum) -> Sum { @plus(other.times(constant(ratio(-1, 1)))) }

pub fn Sum.times(self, other: Sum) -> Sum {
  var product = Sum {}
  for a, left in @terms {
    for b, right in other.terms {
      product = product.with_term([a[0] + b[0], a[1] + b[1], a[2] + b[2]], left.mul(right))
    }
  }

  product
}

pub fn Sum.has(self, letter: Letter) -> Bool {
  @terms.any((exponents, _) => exponents[Int(letter)] > 0)
}

pub fn Sum.degree(self) -> Int { @terms.map((exponents, _) => exponents.sum()).max() else 0 }

// Replaces the letters all at once.
pub fn Sum.replaced(self, values: [(Letter, Sum)]) -> Sum {
  var total = Sum {}
  for exponents, coefficient in @terms {
    var term = constant(coefficient)
    for letter in Letter.all {
      value = values.first_where(pair => pair.0 == letter)?.1 else letter.sum()
      for _ in 0..exponents[Int(letter)] { term = term.times(value) }
    }

    total = total.plus(term)
  }

  total
}

// Takes the letter's square for -1, one square at a time.
pub fn Sum.with_imaginary(self, letter: Letter) -> Sum {
  var sum = Sum {}
  for exponents, coefficient in @terms {
    var lower = copy exponents, signed = copy coefficient
    while lower[Int(letter)] >= 2 {
      lower[Int(letter)] -= 2
      signed = signed.neg()
    }

    sum = sum.with_term(lower, signed)
  }

  sum
}

pub fn Sum.derivative(self, letter: Letter) -> Sum {
  var derivative = Sum {}
  for exponents, coefficient in @terms {
    var lower = copy exponents
    lower[Int(letter)] -= 1
    derivative = derivative.with_term(lower, coefficient.mul(ratio(exponents[Int(letter)], 1)))
  }

  derivative
}

pub fn Sum.integral(self, letter: Letter) -> Sum {
  var integral = Sum {}
  for exponents, coefficient in @terms {
    var higher = copy exponents
    higher[Int(letter)] += 1
    integral = integral.with_term(higher, coefficient.mul(ratio(1, higher[Int(letter)])))
  }

  integral
}

// As in "0 + (-1/2)x^2θ + (3)".
pub fn Sum.typed(self) -> Text {
  var text = "0"
  for exponents, coefficient in @terms {
    text.add(" + ({coefficient})")
    for letter in Letter.all {
      exponent = exponents[Int(letter)]
      if exponent > 0 { text.add(letter.typed) }
      if exponent > 1 { text.add("^{exponent}") }
    }
  }

  text
}

// A term for a test to draw, such as -1/2 xθ.
pub data Term { coefficient: Ratio, letters: [Letter?; 2] }

pub fn Term.sum(self) -> Sum {
  var term = constant(@coefficient.value())
  for letter in @letters.filter_map(letter => letter) { term = term.times(letter.sum()) }
  term
}

pub fn sum_of(terms: [Term]) -> Sum {
  var sum = Sum {}
  for term in terms { sum = sum.plus(term.sum()) }
  sum
}
