// The letters that substitutions have tied together. One may bring in a name, as u = x + 1 does in
// going from (x + 1)^2 to u^2, or replace a letter, as x = 2t does in going from x^2 to 4t^2. The
// algebra takes all letters to be independent, and these aren't.
import ./algebra/polynomial { Budget, Polynomial }
import ./algebra/words
import ./meanings { Meanings }
import ./solution { Step }

pub type Names {
  names: Set<Text> = Set(),
  unwritten: Set<Text> = Set(),   // names that weren't on their line, as from 2x to 1 by u = x^2
  dependents: Set<Text> = Set(),  // the names, and the other letters that stand for something
  parts: Set<Text> = Set(),       // the letters in what they stand for
  meanings: Meanings = Meanings(),
}

pub fn Names.new() -> Names { Names {} }

pub spec fn Names.is_empty(self) -> Bool {
  @names.is_empty()
    and @unwritten.is_empty()
    and @dependents.is_empty()
    and identical(@meanings, Meanings())
}

pub fn Names.has(self, letter: Str) -> Bool { @names.has(letter) or @unwritten.has(letter) }

// `new_letters` are the step's letters that the line above lacks, and `new_names` are those of them
// that its own line has.
pub fn Names.add(edit self, new_letters: [Text], new_names: [Text], step: Step) {
  claim if step is not :substitute(_) { identical(self, old self) }
  claim every letter: Text {
    if (old self).has(letter) { @has(letter) }
  }

  claim every letter in new_names {
    if step is :substitute(substitution) and substitution.values.has(letter) { @has(letter) }
  }

  :substitute(substitution) = step else return
  for letter, meaning in substitution.values {
    invariant every name in new_names {
      if substitution.values.has(name) and not _rest.has(name) { @names.has(name) }
    }

    parts = words.letters_in(meaning)
    if new_names.has(letter) {
      _ = @names.add(letter)
      @meanings.forget(letter)
    } else if parts.is_empty() or parts.any(part => substitution.values.has(part)) {
      continue  // x = 2, x = x + h and a swap tie no two letters together.
    } else {
      if new_letters.has(letter) { _ = @unwritten.add(letter) }

      // After u = x + 1, u = 2t makes t stand for (x + 1)/2.
      if @dependents.has(letter) {
        @dependents.extend(parts.filter(part => not @parts.has(part)))
      }
    }

    _ = @dependents.add(letter)
    @parts.extend(parts)
  }
}

// Notes what the letters that `add` tied together stand for.
pub fn Names.learn(edit self, new_names: [Text], values: Map<Text, Polynomial>) {
  var budget = Budget()
  for letter, value in values {
    if value.any_letter(part => values.has(part)) { continue }
    if new_names.has(letter) or value.as_constant() is none {
      @meanings.learn(letter, value, edit budget)
    }
  }
}

pub spec fn Names.show_equal(self, one: Polynomial, other: Polynomial) -> Bool {
  opaque
  @meanings.show_equal(one, other)
}

pub spec fn Names.show_equal_if_imaginary(self, one: Polynomial, other: Polynomial) -> Bool {
  opaque
  @meanings.show_equal_if_imaginary(one, other)
}

pub spec fn Names.show_equivalent(self, before: Polynomial, after: Polynomial) -> Bool {
  opaque
  @meanings.show_equivalent(before, after)
}

// Whether two equations that differ are equivalent, given what their letters stand for.
pub fn Names.are_equivalent_by_meaning(self, before: Polynomial, after: Polynomial) -> Bool {
  claim if result { not @is_empty() and @show_equivalent(before, after) }

  not @dependents.is_empty() and @meanings.are_equivalent(before, after)
}

// Whether two lines that differ are the same, given what their letters stand for.
pub fn Names.are_equal_by_meaning(self, one: Polynomial, other: Polynomial) -> Bool {
  claim if result { not @is_empty() and @show_equal(one, other) }

  var budget = Budget()
  not @dependents.is_empty() and @meanings.are_equal(one, other, edit budget)
}

// The letter, i or j, whose square has to be -1 for two lines that differ to be the same.
pub fn Names.imaginary_unit(self, one: Polynomial, other: Polynomial) -> Text? {
  claim if result is not none { @show_equal_if_imaginary(one, other) }

  if @meanings.are_equal_if_imaginary("i", one, other) { return "i" }
  if @meanings.are_equal_if_imaginary("j", one, other) { return "j" }
  none
}

// Whether substituting the values in `above` may go against an earlier substitution, as u = x - 1
// does after u = x + 1. Then u = 3 or u = 2t wouldn't, on a line that has no x. A name that's
// brought in again starts afresh.
pub fn Names.clash(
  self,
  new_names: [Text],
  values: Map<Text, Polynomial>,
  above: Polynomial,
) -> Bool {
  var budget = Budget(), involved = above.letters(), says_more = false
  for letter, value in values {
    if not (if new_names.has(letter) { not @names.has(letter) } else { above.has_letter(letter) }) {
      continue
    }

    _ = involved.add(letter)
    involved.add_all(value.letters())
    if @is_tied(letter) and not @meanings.are_equal(Polynomial.letter(letter), value, edit budget) {
      if @names.has(letter) and not @meanings.varies(letter) { return true }
      says_more = true
    }
  }

  says_more
    and involved.count(letter => @is_tied(letter)) > 1
    and involved.any(letter => @dependents.has(letter))
}

// Whether the step would take a letter in `value` for a constant, when it may not be one. If u
// stands for x + 1, then the derivative of u^2 by x isn't 0, and that of ux by u isn't x.
pub fn Names.takes_tied_letter_for_constant(self, step: Step, value: Polynomial) -> Bool {
  letters = step.letters()
  if letters.is_empty() { return false }
  if has_other(value, @names, letters) { return true }
  if step is :substitute(_) { return false }
  (@dependents.has(letters[0]) and has_other(value, @parts, letters))
    or (@is_tied(letters[0]) and has_other(value, @dependents, letters))
}

fn Names.is_tied(self, letter: Str) -> Bool { @dependents.has(letter) or @parts.has(letter) }

fn has_other(value: Polynomial, among: Set<Text>, than: [Text]) -> Bool {
  value.any_letter(letter => among.has(letter) and not than.has(letter))
}
