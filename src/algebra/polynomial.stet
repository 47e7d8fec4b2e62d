// Polynomials in any number of letters, with exact coefficients.
import ./fraction { Fraction }

// Each letter of a term with its exponent, which is at least 1, in the letters' order.
type Powers = List<(Text, Int)>

// No coefficient is 0, so two polynomials are the same function exactly when they're `==`.
pub type Polynomial { terms: Map<Powers, Fraction> = Map() }
pub Polynomial is Equal

// A short line such as (a+b+c+d)^999 has an enormous expansion, so all work is paid for from a
// budget. It counts terms and not time, so that a step gets the same verdict on every machine.
pub type Budget { left: Int = 100_000 }
pub data TooLarge {}

pub const max_exponent = 1_000
const max_coefficient_bits = 1_024

pub fn Budget.new() -> Budget { Budget {} }

// Whether the budget has gone down since `earlier` by at least 1 for each term that was made.
pub spec fn Budget.has_paid_for(self, made: Polynomial, earlier: Budget) -> Bool {
  made.terms.size <= earlier.left - @left
}

fn Budget.pay_for(edit self, powers: Powers, coefficient: Fraction) {
  bits = coefficient.bit_length()
  if bits > max_coefficient_bits or powers.any(((_, exponent)) => exponent > max_exponent) {
    fail TooLarge {}
  }

  // Reducing a fraction takes far longer than multiplying whole numbers does.
  @pay(2 + powers.size + if coefficient.is_whole() { bits / 128 } else { bits / 4 })
}

fn Budget.pay(edit self, cost: Int) {
  if cost > @left { fail TooLarge {} }
  @left -= cost
}

pub fn Polynomial.zero() -> Polynomial { Polynomial {} }

pub fn Polynomial.constant(take value: Fraction) -> Polynomial {
  var constant = Polynomial {}
  if not value.is_zero() { constant.terms[[]] = value }
  constant
}

pub fn Polynomial.letter(name: Str) -> Polynomial {
  var letter = Polynomial {}
  letter.terms[[(name, 1)]] = Fraction.from_int(1)
  letter
}

pub fn Polynomial.is_zero(self) -> Bool { @terms.is_empty() }

// Returns none if it has a letter.
pub fn Polynomial.as_constant(self) -> Fraction? {
  if @terms.any((powers, _) => not powers.is_empty()) { return none }
  @terms.values().first() else Fraction.from_int(0)
}

fn Polynomial.add_term(edit self, take powers: Powers, coefficient: Fraction, edit budget: Budget) {
  total = if @terms.get(powers) is some(earlier) { earlier.add(coefficient) } else { coefficient }
  budget.pay_for(powers, coefficient)
  budget.pay_for(powers, total)
  if total.is_zero() { _ = @terms.swap_remove(powers) } else { @terms[powers] = total }
}

pub fn Polynomial.plus(take self, other: Polynomial, edit budget: Budget) -> Polynomial {
  var sum = self
  for powers, coefficient in other.terms { sum.add_term(powers, coefficient, edit budget) }
  sum
}

pub fn Polynomial.copied(self, edit budget: Budget) -> Polynomial {
  claim if succeeds { budget.has_paid_for(result, old budget) }

  Polynomial.zero().plus(self, edit budget)
}

pub fn Polynomial.minus(take self, other: Polynomial, edit budget: Budget) -> Polynomial {
  var rest = self
  for powers, coefficient in other.terms { rest.add_term(powers, coefficient.neg(), edit budget) }
  rest
}

pub fn Polynomial.times(self, other: Polynomial, edit budget: Budget) -> Polynomial {
  claim if succeeds { budget.has_paid_for(result, old budget) }

  var product = Polynomial {}
  for left_powers, left in @terms {
    for right_powers, right in other.terms {
      product.add_term(multiply_powers(left_powers, right_powers), left.mul(right), edit budget)
    }
  }

  product
}

fn multiply_powers(left: Powers, right: Powers) -> Powers {
  var product = copy left
  for (letter, exponent) in right {
    at = product.partition_point(((other, _)) => other < letter)
    if at < product.size and product[at].0 == letter {
      product[at].1 += exponent
    } else {
      product.insert(at, (letter, exponent))
    }
  }

  product
}

// allow(deep-input): the exponent is halved at each level
pub fn Polynomial.to_the(self, exponent: Int, edit budget: Budget) -> Polynomial {
  require exponent >= 0
  claim terminates
  claim if succeeds { budget.left <= old budget.left }
  claim if succeeds and exponent > 0 { budget.has_paid_for(result, old budget) }

  if exponent == 0 { return Polynomial.constant(Fraction.from_int(1)) }
  if exponent == 1 { return @copied(edit budget) }
  half = @to_the(exponent / 2, edit budget)
  square = half.times(half, edit budget)
  if exponent % 2 == 0 { square } else { square.times(self, edit budget) }
}

// Whether it's a number other than 0 times the other.
pub fn Polynomial.is_multiple_of(self, other: Polynomial) -> Bool {
  if @terms.size != other.terms.size { return false }
  var ratio: Fraction? = none
  for powers, coefficient in @terms {
    share = other.terms.get(powers)?.reciprocal() else return false
    next = coefficient.mul(share)
    if ratio is some(earlier) and earlier != next { return false }
    ratio = next
  }

  true
}

pub data Division { quotient: Polynomial, remainder: Polynomial }

// Long division, which stops at the first term that the divisor's leading term doesn't go into. The
// remainder is 0 just if the divisor divides. In one letter, it has a lower degree than the
// divisor, unless that's 0.
pub fn Polynomial.divided_by(self, divisor: Polynomial, edit budget: Budget) -> Division {
  var quotient = Polynomial {}, remainder = copy self
  lead = divisor.leading_powers(edit budget) else return Division { quotient, remainder }
  share = divisor.terms[lead].reciprocal() else panic("a coefficient is 0")
  while remainder.leading_powers(edit budget) is some(highest) {
    powers = divide_powers(highest, lead) else break
    coefficient = remainder.terms[highest].mul(share)
    for other_powers, other in divisor.terms {
      taken = coefficient.mul(other).neg()
      remainder.add_term(multiply_powers(powers, other_powers), taken, edit budget)
    }

    quotient.add_term(powers, coefficient, edit budget)
  }

  Division { quotient, remainder }
}

pub data Lead { degree: Int, coefficient: Fraction }

// In one letter, this is the term of the highest degree. It's none for 0.
pub fn Polynomial.lead(self, edit budget: Budget) -> Lead? {
  powers = try @leading_powers(edit budget)
  Lead { degree: powers.sum(power => power.1), coefficient: @terms[powers] }
}

// The search is paid for, since a division makes one for each term of its quotient.
fn Polynomial.leading_powers(self, edit budget: Budget) -> Powers? {
  var lead: Powers? = none
  for powers, _ in @terms {
    budget.pay(powers.size)
    if lead is not some(highest) or outranks(powers, highest) { lead = powers }
  }

  lead
}

// Terms rank by their power of the first letter, then of the second, and so on. Multiplying two
// terms by a third keeps their order, which division needs.
fn outranks(one: Powers, other: Powers) -> Bool {
  for at, (letter, exponent) in one {
    (other_letter, other_exponent) = other.get(at) else return true
    if letter != other_letter { return letter < other_letter }
    if exponent != other_exponent { return exponent > other_exponent }
  }

  false
}

fn divide_powers(powers: Powers, divisor: Powers) -> Powers? {
  if divisor.any(((letter, exponent)) => exponent_of(powers, letter) < exponent) { return none }
  powers
    .map(((letter, exponent)) => ("{letter}", exponent - exponent_of(divisor, letter)))
    .filter(((_, exponent)) => exponent > 0)
}

pub fn Polynomial.has_letter(self, letter: Str) -> Bool {
  @terms.any((powers, _) => exponent_of(powers, letter) > 0)
}

pub fn Polynomial.letters(self) -> Set<Text> {
  var letters = Set<Text>()
  for powers, _ in @terms {
    for (letter, _) in powers { _ = letters.add(letter) }
  }

  letters
}

pub fn Polynomial.any_letter(self, is_wanted: fn(Str) -> Bool) -> Bool {
  @terms.any((powers, _) => powers.any(((letter, _)) => is_wanted(letter)))
}

fn exponent_of(powers: Powers, letter: Str) -> Int {
  powers.first_where(((other, _)) => other == letter)?.1 else 0
}

fn with_exponent(powers: Powers, letter: Str, exponent: Int) -> Powers {
  others = powers.filter(((other, _)) => other != letter)
  if exponent == 0 { others } else { multiply_powers(others, [(letter, exponent)]) }
}

// Replaces all of the letters at once, so x and y can be swapped.
pub fn Polynomial.substituted(
  self,
  values: Map<Text, Polynomial>,
  edit budget: Budget,
) -> Polynomial {
  claim if succeeds { budget.has_paid_for(result, old budget) }

  var total = Polynomial {}
  for powers, coefficient in @terms {
    var term = Polynomial {}
    term.add_term(powers.filter(((letter, _)) => not values.has(letter)), coefficient, edit budget)
    for (letter, exponent) in powers {
      value = values.get(letter) else continue
      power = value.to_the(exponent, edit budget)
      term = term.times(power, edit budget)
    }

    total = total.plus(term, edit budget)
  }

  total
}

// What it comes to if the letter's square is -1.
pub fn Polynomial.with_imaginary(self, letter: Str, edit budget: Budget) -> Polynomial {
  claim if succeeds { budget.has_paid_for(result, old budget) }

  var reduced = Polynomial {}
  for powers, coefficient in @terms {
    exponent = exponent_of(powers, letter)
    signed = if exponent % 4 < 2 { coefficient } else { coefficient.neg() }
    reduced.add_term(with_exponent(powers, letter, exponent % 2), signed, edit budget)
  }

  reduced
}

pub fn Polynomial.derivative(self, letter: Str, edit budget: Budget) -> Polynomial {
  claim if succeeds { budget.has_paid_for(result, old budget) }

  var derivative = Polynomial {}
  for powers, coefficient in @terms {
    exponent = exponent_of(powers, letter)
    if exponent == 0 { continue }
    scaled = coefficient.mul(Fraction.from_int(exponent))
    derivative.add_term(with_exponent(powers, letter, exponent - 1), scaled, edit budget)
  }

  derivative
}

// The antiderivative that has the letter in every term.
pub fn Polynomial.integral(self, letter: Str, edit budget: Budget) -> Polynomial {
  claim if succeeds { budget.has_paid_for(result, old budget) }

  var integral = Polynomial {}
  for powers, coefficient in @terms {
    exponent = exponent_of(powers, letter) + 1
    share = Fraction.from_int(exponent).reciprocal() else panic("an exponent is negative")
    integral.add_term(with_exponent(powers, letter, exponent), coefficient.mul(share), edit budget)
  }

  integral
}

// What the letter has to be for this to be 0. It's none unless the letter has just a term of its
// own, such as 2y.
pub fn Polynomial.solved_for(self, letter: Str, edit budget: Budget) -> Polynomial? {
  slope = try @derivative(letter, edit budget).as_constant()
  scale = Polynomial.constant(try slope.reciprocal())
  Polynomial.letter(letter).minus(@times(scale, edit budget), edit budget)
}

// The terms that have the letter. The others are an antiderivative's constant.
pub fn Polynomial.terms_with(self, letter: Str) -> Polynomial {
  var terms = copy @terms
  terms.retain((powers, _) => exponent_of(powers, letter) > 0)
  Polynomial { terms }
}

// Written out as in "3/2*x^2*y - x + 1", with the highest degree first.
pub Polynomial is Shown {
  fn text(self) -> Text {
    if @is_zero() { return "0" }
    var terms = @terms.map((powers, coefficient) => (powers, coefficient)), text = ""
    terms.sort_by(((powers, _)) => {
      (-powers.sum(power => power.1), powers.map(((letter, exponent)) => (letter, -exponent)))
    })

    for (powers, coefficient) in terms {
      is_negative = coefficient.is_negative()
      if not text.is_empty() {
        text.add(if is_negative { " - " } else { " + " })
      } else if is_negative {
        text.add("-")
      }

      text.add(term_text(powers, if is_negative { coefficient.neg() } else { coefficient }))
    }

    text
  }
}

fn term_text(powers: Powers, coefficient: Fraction) -> Text {
  var factors = powers.map(((letter, exponent)) => {
    if exponent == 1 { "{letter}" } else { "{letter}^{exponent}" }
  })

  if factors.is_empty() or coefficient != Fraction.from_int(1) {
    factors.insert(0, "{coefficient}")
  }

  factors.join("*")
}
