// Letters that a substitution has tied together aren't independent.
import ../drafting { differentiated, integrated, integrated_between, rearranged, substituted }
import ../marking { judged }
import ../paper { Letter, Ratio, Sum, Term }
import ../solution { Line }

test "a substitution may name part of a line, and put it back later" {
  named = substituted([("u", "x + 1")], "u^2 + u")
  restored = substituted([("u", "x + 1")], "2(x + 1) + 1")
  expect judged("(x + 1)^2 + x + 1", [named, differentiated("u", "2u + 1"), restored])
    == "follows, follows, follows"
  expect judged("(x + 1)^2 + x", [named]) == "it doesn't follow from line 1"
  expect judged("x + y", [substituted([("u", "x"), ("y", "2")], "u + 2")]) == "unknown"
}

test "a name isn't taken for a constant" {
  later = each(differentiated("x", "0"), differentiated("x", "2u"), substituted([("x", "2")], "9"))
  expect judged("(x + 1)^2", [substituted([("u", "x + 1")], "u^2"), later]) == "follows, unknown"
  expect judged("sin(x)^2", [substituted([("u", "sin(x)")], "u^2"), later]) == "unknown, unknown"
}

expect judged("(x + 1)^2", [substituted([("u", "x + 1")], "u^3/u"), rearranged("u^2")])
  == "unknown, unknown"

expect judged("x^2", [substituted([("y", "2")], "4")]) == "not x^2"

test "a name for another name isn't taken for a constant" {
  (u, v) = (substituted([("u", "x + 1")], "2u"), substituted([("v", "2u")], "v"))
  expect judged("2x + 2", [u, v, differentiated("u", "0")]).ends_with("unknown")
}

test "what a name stands for isn't taken for a constant" {
  named = substituted([("u", "x^2 + 1")], "2xu^3")
  later = each(integrated("u", "xu^4/2"), differentiated("u", "6xu^2"))
  expect judged("2x(x^2 + 1)^3", [named, later]) == "follows, unknown"
  expect judged("x sin(x)", [substituted([("u", "sin(x)")], "xu"), differentiated("u", "x")])
    == "unknown, unknown"
  expect judged("a(x + 1)^2", [substituted([("u", "x + 1")], "au^2"), differentiated("u", "2au")])
    == "follows, follows"
}

test "neither a name nor what it stands for is taken for a constant of integration" {
  (named, restored) = (substituted([("u", "x + 1")], "2u"), substituted([("u", "x + 1")], "2x + 2"))
  expect judged("2x + 2", [named, integrated("u", "u^2 + x")]) == "follows, unknown"
  expect judged("2x + 2", [named, restored, integrated("x", "x^2 + 2x + C")])
    == "follows, follows, follows"
  expect judged("2x + 2", [named, restored, integrated("x", "x^2 + 2x + u")])
    == "follows, follows, unknown"
}

// This doesn't know the checker's rules on names. It puts u back, and does the calculus in x.
test "calculus that follows after a naming is true of what the name stands for" (
  offset: Ratio,
  terms: [Term; 2],
  extra: Term,
  is_by_name: Bool,
  is_integral: Bool,
) {
  meaning = Letter.x.sum().plus(paper.constant(offset.value()))
  values = [(Letter.u, meaning)]
  named = paper.sum_of(terms)
  letter: Letter = if is_by_name { :u } else { :x }
  above = named.replaced(values)
  if not named.has(:u) { return }

  written = if is_integral {
    named.integral(letter).plus(extra.sum())
  } else {
    named.derivative(letter)
  }

  line = if is_integral {
    integrated(letter.typed, written.typed())
  } else {
    differentiated(letter.typed, written.typed())
  }

  outcomes = judged(above.typed(), [substituted([("u", meaning.typed())], named.typed()), line])
  if outcomes != "follows, follows" { return }

  below = written.replaced(values)
  expect if is_integral { below.derivative(:x) == above } else { below == above.derivative(:x) }
}

// This doesn't know the checker's rules on names. A tutor works in u, and then puts it back.
test "an integral that follows by way of a name is the first line's integral" (
  meaning: [Term; 2],
  terms: [Term; 2],
  is_by_name: Bool,
) {
  value = paper.sum_of(meaning).replaced([(Letter.u, Letter.x.sum())])
  (values, typed) = ([(Letter.u, value)], value.typed())
  named = paper.sum_of(terms)
  letter: Letter = if is_by_name { :u } else { :x }
  area = named.integral(letter)
  (first, last) = (named.replaced(values), area.replaced(values))
  outcomes = judged(first.typed(), [
    substituted([("u", typed)], named.typed()),
    integrated(letter.typed, area.typed()),
    substituted([("u", typed)], last.typed()),
  ])

  if outcomes == "follows, follows, follows" and value.has(:x) {
    expect last.derivative(:x) == first
  }
}

test "a change of variable is blamed just if it's wrong both with its derivative and without" (
  meaning: [Term; 2],
  terms: [Term; 2],
  by: Letter?,
  slip: Term?,
) {
  value = paper.sum_of(meaning).replaced([(Letter.u, Letter.x.sum())])
  named = paper.sum_of(terms)
  restored = named.replaced([(Letter.u, value)])
  sound = if by is some(letter) { restored.times(value.derivative(letter)) } else { restored }
  first = sound.plus(slip?.sum().replaced([(Letter.u, Letter.theta.sum())]) else Sum {})
  outcome = judged(first.typed(), [substituted([("u", value.typed())], named.typed())])

  has_derivative = Letter.all.any(
    letter => value.has(letter) and restored.times(value.derivative(letter)) == first
  )
  if first == restored {
    expect outcome == "follows"
  } else if has_derivative {
    expect outcome == "unknown"
  } else {
    expect outcome is not "follows" | "unknown"
  }
}

test "a letter that was replaced isn't taken to be independent of its value" {
  later = each(differentiated("x", "0"), differentiated("x", "4t"), integrated("x", "4xt^2"))
  expect judged("x^2", [substituted([("x", "2t")], "4t^2"), later]) == "follows, unknown"
  expect judged("x^2", [substituted([("x", "sqrt(t)")], "t"), later]) == "unknown, unknown"
}

test "calculus is still checked after a substitution that leaves no doubt" {
  expect judged("ax^2", [substituted([("x", "2t")], "4at^2"), differentiated("t", "8at")])
    == "follows, follows"
  expect judged("x^2", [substituted([("x", "x + h")], "(x + h)^2"), differentiated("x", "2x + 2h")])
    == "follows, follows"
  expect judged("xy", [substituted([("y", "x^2")], "x^3"), differentiated("x", "3x^2")])
    == "follows, follows"
  expect judged("2x", [
    substituted([("x", "t")], "2t"),
    integrated_between("t", "0", "x", "x^2"),
    differentiated("x", "2x"),
  ]) == "follows, follows, follows"
}

test "a letter isn't put back with a different value than it was given" {
  tying = each(substituted([("u", "x + 1")], "u^2"), substituted([("x", "u - 1")], "u^2"))
  back =
    each(substituted([("u", "x - 1")], "(x - 1)^2"), substituted([("x", "u + 1")], "(x - 1)^2"))
  expect judged("(x + 1)^2", [tying, back]) == "follows, unknown"

  both = substituted([("u", "5"), ("x", "2")], "10")
  expect judged("x(x + 1)", [substituted([("u", "x + 1")], "xu"), both]) == "follows, unknown"
  expect judged("4", [substituted([("u", "2")], "u^2"), substituted([("u", "3")], "9")])
    == "follows, unknown"
}

test "a name may still be evaluated, put back through another, or used again" {
  named = substituted([("u", "x + 1")], "u^2")
  expect judged("(x + 1)^2", [named, substituted([("u", "3")], "9")]) == "follows, follows"
  expect judged("(x + 1)^2", [named, substituted([("u", "x - 1")], "x^2")])
    == "follows, not x^2 - 2*x + 1"
  expect judged("(x + 1)^2", [
    named,
    substituted([("u", "2t")], "4t^2"),
    substituted([("t", "(x + 1)/2")], "(x + 1)^2"),
    substituted([("u", "(x + 1)^2")], "u"),
    substituted([("u", "x^2 + 2x + 1")], "(x + 1)^2"),
  ]) == "follows, follows, follows, follows, follows"
}

test "using what a name stands for isn't a mistake, but misusing it is" {
  named = substituted([("u", "x + 1")], "u(x + 1)")
  right = each(rearranged("u^2"), substituted([("u", "x + 1")], "u^2"))
  expect judged("(x + 1)^2", [named, right]) == "follows, unknown"
  expect judged("(x + 1)^2", [named, rearranged("u^2 + 1")]) == "follows, not u*x + u"
  expect judged("x^2", [substituted([("x", "2t")], "x^2")]) == "not 4*t^2"
}

// The tests below know none of the checker's rules. Each letter is really x plus a number, and a
// tutor moves a line from one letter to another, by giving a value for either of the two.
data Shifts { numbers: List<Sum> }
data Hop { to: Letter, is_naming: Bool }

fn Shifts.new(drawn: [Ratio; 2]) -> Shifts {
  Shifts { numbers: [Sum {}, paper.constant(drawn[0].value()), paper.constant(drawn[1].value())] }
}

fn Shifts.of(self, letter: Letter) -> Sum { @numbers[Int(letter)] }

fn Shifts.in_terms_of(self, letter: Letter, other: Letter) -> Sum {
  other.sum().minus(@of(other)).plus(@of(letter))
}

fn Shifts.all_in(self, line: Sum, other: Letter) -> Sum {
  line.replaced(Letter.all.map(letter => (letter, @in_terms_of(letter, other))))
}

const first_line = "x^2 + x"

// The steps after `first_line`, and the letters that it has been written in, with the latest last.
data Journey {
  line: Sum,
  steps: List<Line> = [],
  letters: List<Letter> = [:x],
  names: List<Letter> = [],
}

fn Journey.new(shifts: Shifts, hops: [Hop]) -> Journey {
  x = Letter.x.sum()
  var journey = Journey { line: x.times(x).plus(x) }
  for hop in hops.first_items(3) { journey.take_hop(hop, shifts) }
  journey
}

fn Journey.letter(self) -> Letter { @letters[@letters.size - 1] }

fn Journey.take_hop(edit self, hop: Hop, shifts: Shifts) {
  from = @letter()
  if hop.to == from { return }
  (letter, other) = if hop.is_naming { (hop.to, from) } else { (from, hop.to) }
  value = shifts.in_terms_of(letter, other).typed()
  @line = shifts.all_in(@line, hop.to)
  @steps.push(substituted([("{letter.typed}", value)], @line.typed()))
  @letters.push(hop.to)
  if hop.is_naming { @names.push(hop.to) }
}

fn Journey.outcome_of(self, last: Line) -> Text {
  judged(first_line, @steps + [last]).split_text(", ").last() else panic("there's a step")
}

test "however letters were tied, calculus by any of them only follows if it's true" (
  drawn: [Ratio; 2],
  hops: List<Hop>,
) {
  shifts = Shifts(drawn)
  journey = Journey(shifts, hops)
  above = shifts.all_in(journey.line, :x)
  for letter in journey.letters {
    slope = journey.line.derivative(letter)
    if journey.outcome_of(differentiated(letter.typed, slope.typed())) == "follows" {
      expect shifts.all_in(slope, :x) == above.derivative(:x)
    }

    for constant in journey.letters.map(other => other.sum()) + [Sum {}] {
      area = journey.line.integral(letter).plus(constant)
      if journey.outcome_of(integrated(letter.typed, area.typed())) == "follows" {
        expect shifts.all_in(area, :x).derivative(:x) == above
      }
    }

    // Nor is the true derivative ever blamed.
    true_slope = journey.line.derivative(journey.letter()).typed()
    expect journey.outcome_of(differentiated(letter.typed, true_slope)) is "follows" | "unknown"
  }
}

test "a substitution that goes back to an earlier letter only follows if it keeps the line's value" (
  drawn: [Ratio; 2],
  hops: List<Hop>,
  last: Hop,
  slip: Ratio,
) {
  shifts = Shifts(drawn)
  journey = Journey(shifts, hops)
  if last.to == journey.letter() or not journey.letters.has(last.to) { return }

  // A tutor may use a name again for something else.
  if last.is_naming and journey.names.has(last.to) { return }

  // The tutor misremembers what the current letter stands for, and works on without a fault.
  var recalled = copy shifts, next = copy journey
  recalled.numbers[Int(journey.letter())] =
    shifts.of(journey.letter()).plus(paper.constant(slip.value()))
  next.take_hop(last, recalled)
  outcome = journey.outcome_of(next.steps[journey.steps.size])

  // A letter that came back may have a new meaning, and naming on top of a name is never checked.
  is_doubtful = Set.of(journey.letters).size < journey.letters.size
    or (last.is_naming and journey.names.has(journey.letter()))
  if not slip.value().is_zero() {
    expect outcome == "unknown"
  } else {
    expect outcome == "follows" or (is_doubtful and outcome == "unknown")
  }
}

test "a line that's rewritten in tied letters is a mistake just if its value changes" (
  drawn: [Ratio; 2],
  hops: List<Hop>,
  slip: Term,
) {
  shifts = Shifts(drawn)
  journey = Journey(shifts, hops)
  if Set.of(journey.letters).size < journey.letters.size { return }
  for letter in journey.letters {
    written = shifts.all_in(journey.line, letter)
    expect journey.outcome_of(rearranged(written.typed())) is "follows" | "unknown"
    if slip.sum() != Sum {} {
      expect journey.outcome_of(rearranged(written.plus(slip.sum()).typed())).starts_with("not ")
    }
  }
}
