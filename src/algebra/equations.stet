// Compares two equations by their polynomials, which are 0 just where the equations hold. Each
// piece of work has its own budget, and gives none if it's too large.
import ./polynomial { Budget, Polynomial, TooLarge }
import ./roots { RootChange }

pub type Comparison = equivalent | different | has_extra_factor | has_other_letters | too_large

// Whether going from one to the other is right, by the rules in README.md. It's none if they leave
// that to the lecturer.
pub spec fn are_equivalent(before: Polynomial, after: Polynomial) -> Bool? {
  opaque

  claim if result == true { keeps_roots(before, after) }

  if after.is_multiple_of(before) { return true }
  one_divides = divides(before, after) == true or divides(after, before) == true
  neither_divides = divides(before, after) == false and divides(after, before) == false
  if letters_between(before, after).size > 1 {
    return if neither_divides and before.letters() == after.letters() { false } else { none }
  }

  if neither_divides { return false }
  if not one_divides { return none }
  change = try root_change(before, after)
  not change.is_lost and not change.is_gained
}

// One is a multiple of the other, or their real roots were counted to the end and are the same.
pub spec fn keeps_roots(before: Polynomial, after: Polynomial) -> Bool {
  opaque
  after.is_multiple_of(before)
    or (root_change(before, after) is some(change) and not change.is_lost and not change.is_gained)
}

pub fn compare(before: Polynomial, after: Polynomial) -> Comparison {
  claim (result is :equivalent) == (are_equivalent(before, after) == true)
  claim (result is :different) == (are_equivalent(before, after) == false)

  if after.is_multiple_of(before) { return :equivalent }
  has_factor = either_divides(before, after)
  if letters_between(before, after).size <= 1 {
    if not (has_factor else return :too_large) { return :different }
    change = root_change(before, after) else return :too_large
    return if change.is_lost or change.is_gained { :different } else { :equivalent }
  }

  if has_factor == true { return :has_extra_factor }
  if before.letters() != after.letters() { return :has_other_letters }
  if has_factor is none { :too_large } else { :different }
}

fn either_divides(one: Polynomial, other: Polynomial) -> Bool? {
  forward = divides(one, other)
  if forward == true { return true }
  backward = divides(other, one)
  if backward == false { forward } else { backward }
}

pub fn divides(divisor: Polynomial, dividend: Polynomial) -> Bool? {
  var budget = Budget()
  division = dividend.divided_by(divisor, edit budget) catch TooLarge {} { return none }
  division.remainder.is_zero()
}

// It's also none if they have more than one letter between them.
pub fn root_change(before: Polynomial, after: Polynomial) -> RootChange? {
  letters = letters_between(before, after)
  if letters.size > 1 { return none }
  letter = letters.first() else "x"  // Any letter will do for two numbers.
  var budget = Budget()
  roots.change(before, after, letter, edit budget) catch TooLarge {} { return none }
}

pub fn letters_between(one: Polynomial, other: Polynomial) -> List<Text> {
  one.letters().union(other.letters()).keys()
}
