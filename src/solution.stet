// A worked solution, as a tutor writes it.
import json { Json }
import ./algebra/statement { Left }
import ./algebra/words

pub type Title = Text where not it.is_blank() and it.size <= 200, "must have 1 to 200 bytes of text"
pub type Prose = Text where it.size <= 4_000

pub type Expression = Text
  where not it.is_blank() and it.size <= 500, "must have 1 to 500 bytes of text"

pub type Letter = Text where words.is_letter(it), "must be one letter, such as x or v_0"

// How a line comes from the one above it.
pub type Step =
  | start
  | rearrange
  | substitute(Substitution)
  | differentiate(Differentiation)
  | integrate(Integration)
  | equate(Equating)
  | reject

pub Step is Json { tag = :member("type") }

// The letters that it replaces, or differentiates or integrates by.
pub fn Step.letters(self) -> List<Text> {
  claim if self is :substitute(substitution) {
    every letter: Text { result.has(letter) == substitution.values.has(letter) }
  }

  claim if self is :differentiate(by) { result == [by.variable] }
  claim if self is :integrate(by) { result == [by.variable] }

  match self {
    :start | :rearrange | :equate(_) | :reject => []
    :substitute(substitution) => substitution.values.map((letter, _) => "{letter}")
    :differentiate(differentiation) => [differentiation.variable]
    :integrate(integration) => [integration.variable]
  }
}

pub fn Step.is_calculus(self) -> Bool { self is :differentiate(_) | :integrate(_) }

pub type Values = Map<Letter, Expression> where 1 <= it.size <= 10, "must have 1 to 10 letters"

pub data Substitution { values: Values }
pub data Differentiation { variable: Letter }
pub data Integration { variable: Letter, limits: Limits? = none }
pub data Limits { from: Expression, to: Expression }
pub data Equating { to: Expression }

// A line that `is_hint` is released with the hints, ahead of the rest.
pub data Line is Json {
  step: Step,
  expression: Expression,
  note: Prose = "",
  is_hint: Bool = false,
}

// A line with all that it takes to read it, since one that starts with = depends on those above.
pub data Placed { step: Step, expression: Text, left_above: Left }

pub fn Placed.left(self) -> Left { statement.left_of(@expression, @left_above) }

pub fn place(lines: [Line], at: Int) -> Placed {
  require 0 <= at < lines.size
  claim identical(result.step, lines[at].step)

  Placed {
    step: lines[at].step,
    expression: lines[at].expression,
    left_above: last_left(lines[..at]),
  }
}

fn last_left(lines: [Line]) -> Left {
  var left = Left.absent
  for line in lines { left = statement.left_of(line.expression, left) }
  left
}

pub type Lines = List<Line>
  where is_chain(it), "must be 2 to 100 lines, of which just the first is a start"

fn is_chain(lines: [Line]) -> Bool {
  2 <= lines.size <= 100
    and lines[0].step is :start
    and lines[1..].all(line => line.step is not :start)
}

pub type Hints = List<Prose> where it.size <= 20, "must be at most 20 hints"

pub data Solution is Json { title: Title, problem: Prose = "", hints: Hints = [], lines: Lines }
