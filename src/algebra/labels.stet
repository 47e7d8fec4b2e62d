// Recognizes a left side that only names the expression on its right: a derivative such as dy/dx or
// y', or a value of f or g.
import scan
import ./words { digits, eat_letter, is_letter }

pub data Label {
  spelling: Text,        // with no spaces, and with ' for ′
  derivative_by: Text?,  // the x of dy/dx or f'(x), and none for y', f(x) or f'(2)
}

pub fn read_label(text: Str) -> Label? {
  typed = text.trim().replace("′", "'")
  spelling = typed.words().list().join("")
  if is_primed_letter(spelling) { return Label { spelling, derivative_by: none } }
  if quotient_by(spelling) is some(letter) { return Label { spelling, derivative_by: letter } }

  call = try function_call(typed)
  argument = call.argument.words().list().join("")
  is_derivative = call.is_primed and is_letter(argument)
  Label { spelling, derivative_by: if is_derivative { argument } else { none } }
}

fn is_primed_letter(text: Str) -> Bool {
  text.ends_with("'") and is_letter(text.trim_chars("'")) and not text.starts_with("'")
}

// The x of dy/dx, or of d^2y/dx^2.
fn quotient_by(text: Str) -> Text? {
  var input = scan.new(text)
  if not input.eat("d") { return none }
  power = if input.eat("^") { "^{input.eat_while(digits)}" } else { "" }
  if power == "^" or eat_letter(edit input) is none or not input.eat("/d") { return none }
  letter = eat_letter(edit input)
  if input.rest == power { letter } else { none }
}

data Call { is_primed: Bool, argument: Str }

// A value of f or g. The first bracket has to close at the end, unlike in f(x) + g(x).
fn function_call(text: Str) -> Call? {
  var input = scan.new(text), depth = 1
  if not (input.eat("f") or input.eat("g")) { return none }
  primes = input.eat_while("'")
  if not input.eat("(") { return none }
  argument = try input.rest.strip_suffix(")")
  if input.eat_token(")") { return none }
  while depth > 0 {
    char = try input.next()
    if char == '(' { depth += 1 }
    if char == ')' { depth -= 1 }
  }

  if input.is_at_end() { Call { is_primed: not primes.is_empty(), argument } } else { none }
}
