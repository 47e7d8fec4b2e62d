// The letters that a substitution brought in to stand for an expression, as u = x + 1 does in going
// from (x + 1)^2 to u^2. The algebra takes all letters to be independent, and these aren't.
import ./algebra/notation
import ./algebra/polynomial { Polynomial }
import ./solution { Step }

// `parts` are the letters in what they stand for.
pub type Names { names: Set<Text> = Set(), parts: Set<Text> = Set() }

pub fn Names.new() -> Names { Names {} }

pub spec fn Names.is_empty(self) -> Bool { @names.is_empty() }

pub fn Names.add(edit self, new_names: [Text], step: Step) {
  :substitute(substitution) = step else return
  for name, meaning in substitution.values {
    if not new_names.has(name) { continue }
    _ = @names.add(name)
    @parts.extend(notation.letters_in(meaning))
  }
}

// Whether the step would take a letter in `value` for a constant, when it may not be one. If u
// stands for x + 1, then the derivative of u^2 by x isn't 0, and that of ux by u isn't x.
pub fn Names.confuse(self, step: Step, value: Polynomial) -> Bool {
  letters = step.letters()
  if letters.is_empty() { return false }
  if has_other(value, @names, letters) { return true }
  step is not :substitute(_) and @names.has(letters[0]) and has_other(value, @parts, letters)
}

fn has_other(value: Polynomial, among: Set<Text>, than: [Text]) -> Bool {
  value.any_letter(letter => among.has(letter) and not than.has(letter))
}
