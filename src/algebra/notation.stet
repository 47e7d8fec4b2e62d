// Reads an expression as a tutor types it, such as "3x^2 - (x + 1)(x - 1)/2". Where the notation
// could mean two things, it gives up and doesn't guess.
import big { Integer }
import scan { Scanner }
import ./fraction { Fraction }
import ./polynomial { Budget, Polynomial, TooLarge }
import ./words { digits, doubtful_product, eat_letter, first_word, starts_letter }

// The text may be good mathematics, but it isn't a polynomial that this module can read.
pub data Unreadable { reason: Text }
pub data DivisionByZero {}

pub fn read_polynomial(text: Str, edit budget: Budget) -> Polynomial {
  if first_word(text) is some(word) {
    fail Unreadable { reason: "'{word}' looks like a function or a word, and not a product" }
  }

  if doubtful_product(text) is some(reason) { fail Unreadable { reason } }

  var input = scan.new(text)
  value = read_sum(edit input, edit budget) catch TooDeep {} { fail TooLarge {} }
  if input.skip_to_token() is not none { fail unreadable(input, "expected an operator") }
  value
}

// If a plus touches a minus in the text, which may be a keyboard's ±, this says what to write.
pub fn doubtful_signs(text: Str) -> Text? {
  signs = try ["+-", "-+", "+−", "−+"].first_where(pair => text.contains(pair))
  "'{signs}' could mean two things, so write ±, or put in a space"
}

fn unreadable(input: Scanner, problem: Str) -> Unreadable {
  Unreadable { reason: "{problem} at column {scan.position(input.text, input.offset()).column}" }
}

fn eat_minus(edit input: Scanner) -> Bool { input.eat_token("-") or input.eat_token("−") }

fn read_sum(edit input: Scanner, edit budget: Budget) -> Polynomial {
  var sum = read_product(edit input, edit budget)
  loop {
    if input.eat_token("+") {
      term = read_product(edit input, edit budget)
      sum = sum.plus(term, edit budget)
    } else if eat_minus(edit input) {
      term = read_product(edit input, edit budget)
      sum = sum.minus(term, edit budget)
    } else {
      return sum
    }
  }
}

fn read_product(edit input: Scanner, edit budget: Budget) -> Polynomial {
  var product = read_factor(edit input, edit budget)
  loop {
    if input.eat_token("/") {
      factor = read_divisor(edit input, edit budget)
      product = product.times(factor, edit budget)
    } else if ["*", "×", "·"].any(sign => input.eat_token(sign)) or starts_factor(input) {
      factor = read_factor(edit input, edit budget)
      product = product.times(factor, edit budget)
    } else {
      return product
    }
  }
}

// Whether a factor with no * comes next. A number can't be one, since "x2" may be a subscript.
fn starts_factor(input: Scanner) -> Bool {
  input.peek() is some(next) and (starts_letter(next) or next is '(' | '[')
}

fn touches_factor(input: Scanner) -> Bool {
  starts_factor(input) and not input.text_since(0).ends_with(" ")
}

fn ends_factor(input: Scanner) -> Bool {
  input.peek() is none | some('+' | '-' | '−' | '*' | '×' | '·' | '/' | ')' | ']')
    or starts_factor(input)
}

// Returns the divisor's reciprocal.
fn read_divisor(edit input: Scanner, edit budget: Budget) -> Polynomial {
  divisor = read_factor(edit input, edit budget)
  if touches_factor(input) {
    fail unreadable(input, "a/bc could be (a/b)c or a/(bc), so it needs brackets")
  }

  // There may be more to the divisor than was read, as in 1/0! or 1/0,5.
  if not ends_factor(input) { fail unreadable(input, "expected an operator") }
  reciprocal(divisor)
}

fn reciprocal(divisor: Polynomial) -> Polynomial {
  number = divisor.as_constant() else fail Unreadable { reason: "it divides by a variable" }
  Polynomial.constant(number.reciprocal() else fail DivisionByZero {})
}

// Reads a power with its sign, so -x^2 is -(x^2), and 2^3^2 is 2^9.
fn read_factor(edit input: Scanner, edit budget: Budget) -> Polynomial {
  max_depth 64

  if input.eat_token("+") { return read_factor(edit input, edit budget) }
  if eat_minus(edit input) {
    negated = read_factor(edit input, edit budget)
    return Polynomial.zero().minus(negated, edit budget)
  }

  base = read_atom(edit input, edit budget)
  if not input.eat_token("^") { return base }
  exponent = read_factor(edit input, edit budget)
  may_be_exponential = base.as_constant() is not none or base == Polynomial.letter("e")
  if may_be_exponential and touches_factor(input) {
    fail unreadable(input, "e^2x could be (e^2)x or e^(2x), so it needs brackets")
  }

  raise(base, exponent, edit budget)
}

fn raise(base: Polynomial, exponent: Polynomial, edit budget: Budget) -> Polynomial {
  number = exponent.as_constant() else fail Unreadable { reason: "an exponent has a variable" }
  if not number.is_whole() {
    fail Unreadable { reason: "an exponent isn't a whole number" }
  }

  if base.is_zero() and number.is_zero() { fail Unreadable { reason: "0^0 has no agreed value" } }
  count = number.numerator.abs().to_int() else fail TooLarge {}
  if number.is_negative() {
    reciprocal(base).to_the(count, edit budget)
  } else {
    base.to_the(count, edit budget)
  }
}

fn read_atom(edit input: Scanner, edit budget: Budget) -> Polynomial {
  for (opening, closing) in [("(", ")"), ("[", "]")] {
    if input.eat_token(opening) {
      inner = read_sum(edit input, edit budget)
      if not input.eat_token(closing) { fail unreadable(input, "expected {closing}") }
      return inner
    }
  }

  if input.peek() is some('0'..='9') { return Polynomial.constant(read_number(edit input)) }
  letter = eat_letter(edit input) else fail unreadable(input, "expected a number, a letter or (")
  Polynomial.letter(letter)
}

// A decimal is exact, so 0.333 isn't 1/3.
fn read_number(edit input: Scanner) -> Fraction {
  whole = input.eat_while(digits)
  has_point = input.eat(".")
  places = input.eat_while(digits)
  if has_point and places.is_empty() { fail unreadable(input, "expected a digit") }
  if starts_power_of_ten(input) {
    fail unreadable(input, "this could be a power of ten or the letter e")
  }

  numerator = Integer.parse_decimal("{whole}{places}") else fail TooLarge {}
  Fraction(numerator, Integer.from_int(10).pow(places.size))
}

// Whether what comes next is like the end of 1e-3.
fn starts_power_of_ten(input: Scanner) -> Bool {
  var ahead = copy input
  (ahead.eat("e") or ahead.eat("E"))
    and ["+", "-", "−"].any(sign => ahead.eat(sign))
    and ahead.peek() is some('0'..='9')
}
