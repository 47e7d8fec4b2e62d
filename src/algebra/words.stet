// Finds the letters in a text, and tells a product of them from a word such as "sin".
import scan { Scanner }

pub const digits = ascii_set("0123456789")
const max_subscript_digits = 3

// Without these, "sin(x)" would be the product of s, i, n and x. Any longer run is a word too.
const short_words: List<Text> = [
  "abs", "arg", "cos", "cot", "csc", "det", "erf", "exp", "gcd", "inf", "int", "lcm", "lg", "lim",
  "ln", "log", "max", "min", "mod", "pi", "sec", "sgn", "sin", "sum", "tan",
]

pub fn starts_letter(char: Char) -> Bool { char is 'a'..='z' | 'A'..='Z' | 'α'..='ω' }

pub fn eat_letter(edit input: Scanner) -> Text? {
  first = try input.peek()
  if not starts_letter(first) { return none }
  _ = input.eat("{first}")
  if not input.eat("_") { return "{first}" }
  subscript = input.eat_while(digits)
  if 1 <= subscript.size <= max_subscript_digits { "{first}_{subscript}" } else { none }
}

// Whether the text is one variable, such as "x", "θ" or "v_0".
pub fn is_letter(text: Str) -> Bool {
  var input = scan.new(text)
  eat_letter(edit input) is not none and input.is_at_end()
}

// What `eat` finds at each run of letters in the text. It has to move past at least one letter.
fn find_in_runs<T: Owned>(text: Str, eat: fn(edit Scanner) -> T?) -> List<T> {
  var input = scan.new(text), found = List<T>()
  loop {
    _ = input.eat_chars_while(char => not starts_letter(char))
    if input.is_at_end() { return found }
    if eat(edit input) is some(item) { found.push(item) }
  }
}

// Every letter in the text, whether or not it's a polynomial.
pub fn letters_in(text: Str) -> List<Text> { find_in_runs(text, input => eat_letter(edit input)) }

// Where a run is in its text. A subscript ends a run, and isn't part of it.
data Span { start: Size, end: Size }

fn runs_where(text: Str, is_wanted: fn(Str) -> Bool) -> List<Span> {
  find_in_runs(text, input => {
    start = input.offset()
    run = input.eat_chars_while(starts_letter)
    if is_wanted(run) { Span { start, end: input.offset() } } else { none }
  })
}

// The parts of the text on either side of each such run.
fn split_at_runs(text: Str, is_separator: fn(Str) -> Bool) -> List<Str> {
  var parts = List<Str>(), start = 0
  for run in runs_where(text, is_separator) {
    parts.push(text[start..run.start])
    start = run.end
  }

  parts.push(text[start..])
  parts
}

// The parts of the text on either side of each word "or".
pub fn alternatives(text: Str) -> List<Str> { split_at_runs(text, run => run == "or") }

// The text with a space in place of each word, such as "sqrt".
pub fn without_words(text: Str) -> Text { split_at_runs(text, is_word).join(" ") }

pub fn first_word(text: Str) -> Str? {
  word = try runs_where(text, is_word).first()
  text[word.start..word.end]
}

fn is_word(run: Str) -> Bool {
  if run.char_count() > 3 { return true }
  lower = run.lower_ascii()
  short_words.any(word => lower.contains(word))
}

// If the text can't be read because it has something like f(x) or dx, this says how to write that
// as a product. It doesn't take mg(h + 1) for a function, nor the word "radius" for a differential.
pub fn doubtful_product(text: Str) -> Text? {
  if first_word(text) is not none { return none }
  find_in_runs(text, input => eat_doubtful_product(edit input)).first()
}

// Here a run goes on past a subscript, so m_1g(h + 1) is a product too.
fn eat_doubtful_product(edit input: Scanner) -> Text? {
  var run = List<Text>()
  while eat_letter(edit input) is some(letter) {
    if run.last() == "d" {
      return "'d{letter}' looks like a differential, so leave it out, or write a product as d*{letter}"
    }

    run.push(letter)
  }

  if run is [letter] and letter is "f" | "g" and input.peek() == '(' {
    return "'{letter}(' looks like a function, so write a product as {letter}*(x+y)"
  }

  none
}
