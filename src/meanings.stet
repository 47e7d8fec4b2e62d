// What letters stand for, as far as the substitutions so far have said and it can be worked out.
import ./algebra/equations
import ./algebra/polynomial { Budget, Polynomial, TooLarge }

// Each meaning is in terms of letters that have none.
pub type Meanings { by_letter: Map<Text, Polynomial> = Map() }

pub fn Meanings.new() -> Meanings { Meanings {} }

// Whether the two are the same once each letter's meaning is put in. It's false if that's too much
// to work out.
pub fn Meanings.are_equal(self, one: Polynomial, other: Polynomial, edit budget: Budget) -> Bool {
  gap = @gap_between(one, other, edit budget) catch TooLarge {} { return false }
  gap.is_zero()
}

fn Meanings.gap_between(
  self,
  one: Polynomial,
  other: Polynomial,
  edit budget: Budget,
) -> Polynomial {
  one.minus(other, edit budget).substituted(@by_letter, edit budget)
}

// The same as `are_equal`, if the square of the letter `unit` is -1.
pub fn Meanings.are_equal_if_imaginary(
  self,
  unit: Str,
  one: Polynomial,
  other: Polynomial,
) -> Bool {
  is_used = one.has_letter(unit)
    or other.has_letter(unit)
    or @by_letter.any((_, meaning) => meaning.has_letter(unit))
  if not is_used { return false }
  var budget = Budget()
  gap = @complex_gap(unit, one, other, edit budget) catch TooLarge {} { return false }
  gap.is_zero()
}

// Squares are taken out twice, since `unit` may have a meaning, or be part of one.
fn Meanings.complex_gap(
  self,
  unit: Str,
  one: Polynomial,
  other: Polynomial,
  edit budget: Budget,
) -> Polynomial {
  gap = one.minus(other, edit budget).with_imaginary(unit, edit budget)
  gap.substituted(@by_letter, edit budget).with_imaginary(unit, edit budget)
}

// Whether two equations are equivalent once each letter's meaning is put in. A meaning may have i
// or j, and real roots then say nothing, so one has to be a multiple of the other.
pub fn Meanings.are_equivalent(self, before: Polynomial, after: Polynomial) -> Bool {
  (one, other) = @put_into(before, after) else return false
  equations.compare(one, other) is :equivalent
    or are_multiples_if_imaginary("i", one, other)
    or are_multiples_if_imaginary("j", one, other)
}

fn Meanings.put_into(self, one: Polynomial, other: Polynomial) -> (Polynomial, Polynomial)? {
  var budget = Budget()
  (
    one.substituted(@by_letter, edit budget),
    other.substituted(@by_letter, edit budget),
  ) catch TooLarge {} {
    return none
  }
}

fn are_multiples_if_imaginary(unit: Str, one: Polynomial, other: Polynomial) -> Bool {
  if not one.has_letter(unit) and not other.has_letter(unit) { return false }
  (first, second) = both_with_imaginary(unit, one, other) else return false
  first.is_multiple_of(second)
}

fn both_with_imaginary(unit: Str, one: Polynomial, other: Polynomial) -> (Polynomial, Polynomial)? {
  var budget = Budget()
  (
    one.with_imaginary(unit, edit budget),
    other.with_imaginary(unit, edit budget),
  ) catch TooLarge {} {
    return none
  }
}

// Whether it's known to stand for something that isn't a number.
pub fn Meanings.varies(self, letter: Str) -> Bool {
  @by_letter.get(letter) is some(meaning) and meaning.as_constant() is none
}

pub fn Meanings.forget(edit self, letter: Str) {
  @by_letter.retain((other, meaning) => other != letter and not meaning.has_letter(letter))
}

// All that's kept is paid for again each time, so meanings can't pile up in memory.
pub fn Meanings.learn(edit self, letter: Str, value: Polynomial, edit budget: Budget) {
  @solve(letter, value, edit budget) catch TooLarge {} { @by_letter.clear() }
}

// If `letter` has a meaning already, this solves for one in `value`.
fn Meanings.solve(edit self, letter: Str, value: Polynomial, edit budget: Budget) {
  gap = @gap_between(Polynomial.letter(letter), value, edit budget)
  for unknown in ["{letter}"] + value.letters().keys().sorted() {
    meaning = gap.solved_for(unknown, edit budget) else continue
    solved = Map.of_pairs([(unknown, meaning)])
    for _, edit earlier in @by_letter { earlier = earlier.substituted(solved, edit budget) }
    @by_letter[unknown] = meaning
    return
  }
}

// The rest is for claims, which mustn't take the word of the functions that they judge.

// The gap between the two, with each letter's meaning put in, was worked out to the end, and is 0.
pub spec fn Meanings.show_equal(self, one: Polynomial, other: Polynomial) -> Bool {
  @gap_within_budget(one, other) is some(gap) and gap.is_zero()
}

// The same, if the square of i is -1, or if that of j is.
pub spec fn Meanings.show_equal_if_imaginary(self, one: Polynomial, other: Polynomial) -> Bool {
  (@complex_gap_within_budget("i", one, other) is some(gap) and gap.is_zero())
    or (@complex_gap_within_budget("j", one, other) is some(gap) and gap.is_zero())
}

// Both equations, with each letter's meaning put in, were worked out to the end, and are
// equivalent.
pub spec fn Meanings.show_equivalent(self, before: Polynomial, after: Polynomial) -> Bool {
  @put_into(before, after) is some((one, other))
    and (equations.are_equivalent(one, other) == true
      or show_multiples_if_imaginary("i", one, other)
      or show_multiples_if_imaginary("j", one, other))
}

spec fn show_multiples_if_imaginary(unit: Str, one: Polynomial, other: Polynomial) -> Bool {
  both_with_imaginary(unit, one, other) is some((first, second)) and first.is_multiple_of(second)
}

fn Meanings.gap_within_budget(self, one: Polynomial, other: Polynomial) -> Polynomial? {
  var budget = Budget()
  @gap_between(one, other, edit budget) catch TooLarge {} { return none }
}

fn Meanings.complex_gap_within_budget(
  self,
  unit: Str,
  one: Polynomial,
  other: Polynomial,
) -> Polynomial? {
  var budget = Budget()
  @complex_gap(unit, one, other, edit budget) catch TooLarge {} { return none }
}
