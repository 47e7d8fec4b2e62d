// The terms in which claims speak of a chain. None of this runs.
part of steps

pub spec fn Chain.has_names(self) -> Bool { not @names.is_empty() }

pub spec fn Chain.has_name(self, letter: Str) -> Bool { @names.has(letter) }

pub spec fn Chain.has_valued(self, letter: Str) -> Bool { @valued.has(letter) }

// Whether a substitution has given a value to one of the step's letters.
pub spec fn Chain.has_valued_any(self, step: Step) -> Bool {
  step.letters().any(letter => @valued.has(letter))
}

pub spec fn Chain.ends_with(self, line: Placed) -> Bool { @last.is_from(line) }

// It's wrong as written, but shown to be right by what the chain's letters stand for, with or
// without a square that's -1.
pub spec fn Chain.needs_meanings(self, above: Placed, line: Placed) -> Bool {
  opaque
  if line.step is :reject { return false }
  (found, expected) = sides(above, line) else return false
  if compares_equations(above, line) {
    return equations.are_equivalent(expected, found) == false
      and @names.show_equivalent(expected, found)
  }

  found != expected
    and (@names.show_equal(found, expected) or @names.show_equal_if_imaginary(found, expected))
}

// The chain of the first `count` lines.
pub spec fn chain_of(lines: [Line], count: Int) -> Chain? {
  if not (1 <= count <= lines.size) { return Chain() }
  chain_of(lines, count - 1)?.followed_by(lines, count - 1)
}

// Only claims use this, since they can't edit a chain.
fn Chain.followed_by(self, lines: [Line], at: Int) -> Chain? {
  var next = copy self
  _ = next.judge(place(lines, at))
  next
}
