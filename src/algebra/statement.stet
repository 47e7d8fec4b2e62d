// What a line says: an expression, which may have a label, or equations joined by "or".
import ./labels { Label, read_label }
import ./notation { Unreadable }
import ./polynomial { Budget, Polynomial, TooLarge }
import ./words

// For equations, `value` is left minus right, multiplied over the alternatives.
pub data Statement { value: Polynomial, form: Form }

pub type Form = expression | labeled(Label) | formula(Formula) | equation

// One equation whose left side is a lone letter that isn't on its right.
pub data Formula { letter: Text, right: Polynomial }

pub fn Statement.is_equation(self) -> Bool { @form is :formula(_) | :equation }

// Whether it's a false equation with no letters, such as 9 = 4.
pub fn Statement.is_false(self) -> Bool {
  @is_equation() and @value.as_constant() is some(gap) and not gap.is_zero()
}

// The expression, or the right side of a formula whose letter isn't one of `variables`.
pub fn Statement.as_expression(self, variables: [Text]) -> Polynomial? {
  match @form {
    :expression | :labeled(_) => @value
    :formula(formula) if not variables.has(formula.letter) => formula.right
    :formula(_) | :equation => none
  }
}

// The formula with these sides, if they make one.
pub fn formula_with(left: Left, right: Polynomial) -> Statement? {
  :side(letter) = left else return none
  if not words.is_letter(letter) or right.has_letter(letter) { return none }
  var budget = Budget()
  value = Polynomial.letter(letter).minus(right, edit budget) catch TooLarge {} { return none }
  Statement { value, form: :formula(Formula { letter, right }) }
}

// The equation with this polynomial, as a formula if it can be solved for that left side.
pub fn equation_with(left: Left, value: Polynomial) -> Statement {
  plain = Statement { value, form: :equation }
  :side(letter) = left else return plain
  if not words.is_letter(letter) { return plain }
  var budget = Budget()
  right = value.solved_for(letter, edit budget) catch TooLarge {} { return plain }
  Statement { value, form: :formula(Formula { letter, right: right else return plain }) }
}

// It's written as a line that reads back, though without any label.
pub Statement is Shown {
  fn text(self) -> Text {
    match @form {
      :expression | :labeled(_) => "{@value}"
      :formula(formula) => "{formula.letter} = {formula.right}"
      :equation => "{@value} = 0"
    }
  }
}

// A line's left side, whether or not the line can be read. It's unclear if there are several.
pub type Left = absent | side(Text) | unclear

pub fn Left.starts_equation(self) -> Bool {
  match self {
    :absent => false
    :side(text) => read_label(text) is none
    :unclear => true
  }
}

// The letter that it's a derivative by, if it's a label that says so.
pub fn Left.derivative_by(self) -> Text? {
  :side(text) = self else return none
  read_label(text)?.derivative_by
}

pub fn left_of(text: Str, above: Left) -> Left {
  if not text.has('=') { return :absent }
  equations = equations_in(text) catch Unreadable { .. } { return :unclear }
  [only] = equations else return :unclear
  if only.left.is_empty() { above } else { :side(only.left) }
}

// `above` is the left side of the line above, which a line that starts with = keeps.
pub fn read(text: Str, above: Left, edit budget: Budget) -> Statement {
  if not text.has('=') {
    return Statement { value: notation.read_polynomial(text, edit budget), form: :expression }
  }

  whole = with_left_side(text, above)
  if notation.doubtful_signs(whole) is some(reason) { fail Unreadable { reason } }
  equations = equations_in(whole)
  if equations is [only] { return read_one(only, edit budget) }
  if equations.any(each => read_label(each.left) is not none) {
    fail Unreadable { reason: "a line with a label can't have alternatives" }
  }

  var value = read_equation(equations[0], edit budget).value
  for alternative in equations[1..] {
    factor = read_equation(alternative, edit budget).value
    value = value.times(factor, edit budget)
  }

  Statement { value, form: :equation }
}

// The letters on a line that may not be readable, apart from those in its label or in a word.
pub fn typed_letters(text: Str, above: Left) -> Set<Text> {
  sides = match left_of(text, above) {
    :side(left) => {
      right = text.cut('=').1 else ""
      if read_label(left) is none { "{left} = {right}" } else { "{right}" }
    }
    else => "{text}"
  }

  Set.of(words.alternatives(sides).flat_map(part => words.letters_in(words.without_words(part))))
}

fn with_left_side(text: Str, above: Left) -> Text {
  if not text.trim_start().starts_with("=") { return text }
  match above {
    :absent => text
    :side(left) => "{left} {text}"
    :unclear => fail Unreadable {
      reason: "it starts with =, but there's no one left side above it",
    }
  }
}

data Sides { left: Text, right: Text }

fn equations_in(text: Str) -> List<Sides> {
  var equations = List<Sides>()
  for alternative in words.alternatives(text) {
    match alternative.count("±") {
      0 => equations.push(sides_of(alternative))
      1 => for sign in ["+", "-"] { equations.push(sides_of(alternative.replace("±", sign))) }
      else => fail Unreadable { reason: "an equation has more than one ±" }
    }
  }

  equations
}

fn sides_of(equation: Str) -> Sides {
  [left, right] = equation.split('=').list()
    else fail Unreadable { reason: "'{equation.trim()}' needs exactly one equals sign" }

  Sides { left: left.trim(), right: right.trim() }
}

fn read_one(sides: Sides, edit budget: Budget) -> Statement {
  form: Form = match read_label(sides.left) {
    some(label) => :labeled(label)
    none if sides.left.is_empty() => :expression
    none => return read_equation(sides, edit budget)
  }

  Statement { value: read_side(sides.right, edit budget), form }
}

fn read_equation(sides: Sides, edit budget: Budget) -> Statement {
  left = read_side(sides.left, edit budget)
  right = read_side(sides.right, edit budget)
  value = left.minus(right, edit budget)
  is_formula = words.is_letter(sides.left) and not right.has_letter(sides.left)
  form: Form = if is_formula { :formula(Formula { letter: sides.left, right }) } else { :equation }
  Statement { value, form }
}

// A reason's column is counted within the side, so the reason quotes it.
fn read_side(side: Str, edit budget: Budget) -> Polynomial {
  if side.is_empty() {
    fail Unreadable { reason: "an equals sign has nothing on one side" }
  }

  notation.read_polynomial(side, edit budget) catch Unreadable(unreadable) {
    fail Unreadable { reason: "in '{side}', {unreadable.reason}" }
  }
}
