// Compares the real roots of polynomials in one letter. It counts them exactly and never finds
// them, so it makes no difference how close they are.
import ./polynomial { Budget, Polynomial }

pub data RootChange { is_lost: Bool, is_gained: Bool }

// The two have no letter but `letter`. Every number is a root of 0.
pub fn change(
  before: Polynomial,
  after: Polynomial,
  letter: Str,
  edit budget: Budget,
) -> RootChange {
  if before.is_zero() or after.is_zero() {
    return RootChange { is_lost: not after.is_zero(), is_gained: not before.is_zero() }
  }

  common = common_factor(before, after, edit budget)
  is_lost = has_root_outside(before, common, letter, edit budget)
  is_gained = has_root_outside(after, common, letter, edit budget)
  RootChange { is_lost, is_gained }
}

// Only what's left after taking out the factor is counted, which is usually far smaller.
fn has_root_outside(
  whole: Polynomial,
  factor: Polynomial,
  letter: Str,
  edit budget: Budget,
) -> Bool {
  rest = whole.divided_by(factor, edit budget).quotient
  in_rest = count(rest, letter, edit budget)
  if in_rest == 0 { return false }
  repeated = common_factor(factor, rest, edit budget)
  in_rest > count(repeated, letter, edit budget)
}

// The greatest, by Euclid's algorithm.
fn common_factor(one: Polynomial, other: Polynomial, edit budget: Budget) -> Polynomial {
  var higher = copy one, lower = copy other
  while not lower.is_zero() {
    next = scaled_remainder(higher, lower, edit budget)
    higher = replace(edit lower, next)
  }

  higher
}

// How many different real roots it has, by Sturm's theorem: the changes of sign along its chain of
// remainders far to the left, less those far to the right.
fn count(polynomial: Polynomial, letter: Str, edit budget: Budget) -> Int {
  var higher = copy polynomial, lower = polynomial.derivative(letter, edit budget), roots = 0
  while lower.lead(edit budget) is some(low) {
    high = higher.lead(edit budget) else panic("0 has a derivative that isn't 0")

    // If the degrees differ by an even number, the sign changes on both sides or on neither.
    if (high.degree - low.degree) % 2 == 1 {
      roots += if high.coefficient.is_negative() == low.coefficient.is_negative() { 1 } else { -1 }
    }

    next = scaled_remainder(higher, lower, edit budget)
    higher = replace(edit lower, next)
  }

  roots
}

// The remainder with its sign turned, as Sturm's chain needs. It's scaled to lead with 1 or -1,
// which keeps its numbers small.
fn scaled_remainder(dividend: Polynomial, divisor: Polynomial, edit budget: Budget) -> Polynomial {
  remainder = dividend.divided_by(divisor, edit budget).remainder
  share = remainder.lead(edit budget)?.coefficient.reciprocal() else return remainder
  scale = if share.is_negative() { share } else { share.neg() }
  remainder.times(Polynomial.constant(scale), edit budget)
}
