// The wording of the reasons that a step is given. They're saved with a draft, so if one changes,
// each draft that has it has to be saved again before it can be released.
import ../algebra/polynomial { Polynomial }
import ../algebra/roots { RootChange }
import ../solution { Step }

// Why a step is a mistake.

pub const division_by_zero = "it divides by zero"

// `from` is the last line above line `number` that could be read.
pub fn does_not_follow(from: Int, number: Int) -> Text {
  if from == number - 1 {
    "it doesn't follow from line {from}"
  } else {
    "it doesn't follow from line {from}, so this step or an unchecked one between them is wrong"
  }
}

pub const not_a_factor = "it isn't a factor of that equation"
pub const not_a_multiple = "neither equation is a multiple of the other"

pub fn other_roots(change: RootChange?) -> Text {
  known = change
    else return "neither equation is a factor of the other, and their roots are too large to compare"

  describe(known.is_lost, known.is_gained)
}

table describe(is_lost: Bool, is_gained: Bool) -> Str {
  true  | true  => "a real root is lost, and another is gained"
  true  | false => "a real root is lost"
  false | true  => "a real root is gained"
  false | false => "the real roots are the same, but neither equation is a factor of the other"
}

// Why a rule overrides a step, whatever its line says.

pub const going_back = "it puts a value back, so check it against the earlier equation that it uses"

pub fn calculus_after_value(letter: Str) -> Text {
  "the line above has no {letter}, so check this against the work from before {letter} was given a value"
}

pub fn chain_rule(worked: Str, labeled: Str) -> Text {
  "its label is a derivative by {labeled}, but the work is by {worked}, so check the chain rule's factor of d{worked}/d{labeled}"
}

pub fn with_note(reason: Str, note: Text?) -> Text {
  if note is some(text) { "{reason}, and note that {text}" } else { reason }
}

// Why a step can't be compared with the line above, or the comparison settles nothing.

pub fn unread_step(problem: Str) -> Text { "the step can't be read: {problem}" }

pub fn unread_line(problem: Str) -> Text { "this line can't be read: {problem}" }

pub fn unread_above(advice: Text?) -> Text {
  text = advice else return "the line above can't be read"
  "the line above can't be read: {text}"
}

pub fn tied_letter(which_line: Str) -> Text {
  "{which_line} has a letter that a substitution ties to another, so put that back first"
}

pub fn wrong_kind(step: Step) -> Text {
  match step {
    :start | :rearrange | :substitute(_) =>
      "it goes between an expression and an equation, so check that it's what the problem asks"
    :differentiate(_) | :integrate(_) =>
      "it's calculus on an equation that isn't a formula, so check what it does to each side"
    :equate(_) =>
      "it should go from an expression or a formula to an equation, so check what it sets equal"
    :reject => "it should go from one equation to another, so check which roots it drops"
  }
}

pub const replaces_and_names =
  "the step replaces one letter and brings in another, so make it two steps"

pub const rejection = "it rejects roots, so check that those it drops don't suit the problem"

pub const extra_factor =
  "it cancels or brings in a factor that has a letter, so check where that's 0"

pub const other_letters = "it drops or brings in a letter, so check any other equation that it uses"

pub const large_step = "the step is too large to work out"

pub const large_equations =
  "the equations are too large to compare, so check that they have the same roots"

pub const large_rejection = "the equations are too large to compare, so check which roots it keeps"

// Why a step that's wrong as written is excused.

pub const by_meaning = "it only follows by what a letter stands for, so put that back first"

pub fn imaginary_square(unit: Str) -> Text {
  "it only follows if the square of {unit} is -1, so check that {unit} is imaginary"
}

pub fn imaginary_equation(unit: Str) -> Text {
  "it doesn't follow as written, so check it with {unit} as an imaginary number"
}

pub fn change_of_variable(name: Str, letter: Str) -> Text {
  "it only follows with a factor of d{name}/d{letter}, so check that it's part of an integral by {letter}"
}

// Why a step that's right as written is held up.

pub fn changed_label(was: Str, now: Str) -> Text {
  "the label changes from {was} to {now}, so check that they're the same thing"
}

pub fn kept_left(left: Str) -> Text {
  "the left side is still {left} after the calculus, so check what it should be"
}

pub const clash = "the values may not agree with an earlier substitution"

pub fn integration_by_name(name: Str) -> Text {
  "it integrates by the name {name}, so check the factor for d{name}, and any limits"
}

pub fn other_numbers(written: Polynomial, expected: Polynomial) -> Text {
  gives = expected.as_constant().map(gap => "{gap}") else "an equation with a letter"
  "its left minus right is {written}, where the step gives {gives}, so check its numbers, since both sides may have been scaled"
}
