fn expanded(text: Str) -> Text {
  var budget = Budget()
  "{read_polynomial(text, edit budget)}"
}

expect expanded("3x^2 - (x + 1)(x - 1)/2") == "5/2*x^2 + 1/2"
expect expanded("-x^2") == "-x^2"
expect expanded("2^3^2 - 2^-2") == "2047/4"
expect expanded("a - b - c + -d") == "a - b - c - d"
expect expanded("12/2/3") == "2"
expect expanded("x^2y") == "x^2*y"
expect expanded("0.1 + 0.20") == "3/10"
expect expanded("1/2 x^2 + 1/2*x") == "1/2*x^2 + 1/2*x"
expect expanded(" 2[v_0t − θ]×3·X ") == "6*X*t*v_0 - 6*X*θ"
expect expanded("x/(y - y + 2)") == "1/2*x"

test "what isn't a polynomial, or could mean two things, isn't guessed at" {
  text = each(
    "sin(x)",
    "2Sinx",
    "ln x",
    "sqrt(2)",
    "theta",
    "1/x",
    "x^-1",
    "x^(1/2)",
    "e^x",
    "e^2x",
    "3^2x",
    "0^0",
    "1/2x",
    "6/2(1 + 2)",
    "x2",
    "2 1/2",
    "1e3",
    "1e-3",
    "x²",
    "x = 1",
    "",
    "x +",
    "(x",
    "(x]",
    "x)",
    "1.",
    "x_",
    "3!",
  )
  expect expanded(text) fails Unreadable { .. }
}

expect expanded("x + * 2") fails Unreadable {
  reason: "expected a number, a letter or ( at column 5",
}

expect expanded("x/(2 - 2)") fails DivisionByZero {}
expect expanded("0^-1") fails DivisionByZero {}
expect expanded("9^9^9^9") fails TooLarge {}
expect expanded("(".repeat(400)) fails TooLarge {}
expect expanded("-".repeat(400)) fails TooLarge {}

fn is_readable(text: Str) -> Bool {
  _ = expanded(text) catch _ { return false }
  true
}

test "a zero is a divisor only where another number would be, whichever mark follows it" {
  marks = List.filled_by(95, at => "{Char(u8(at + 32))}") + ["⁰", "°", "′", "÷", "×", "·", "−", "θ"]
  for mark in marks {
    for after in [mark, " {mark}"] {
      forms = [("", ""), ("", "5"), ("", " y"), ("(", ""), ("[", ""), ("", "y)"), ("", "y]")]
      readable = forms.filter(((start, end)) => is_readable("{start}x/(2){after}{end}"))
      for (start, end) in readable {
        expect expanded("{start}x/(0){after}{end}") fails DivisionByZero {}
      }

      if readable.is_empty() { expect expanded("x/(0){after}") fails Unreadable { .. } }
    }
  }
}

type Token = x | y | two | zero | point | plus | minus | times | over | power | open | close | space

test "what's read from any run of tokens is written so that it reads back" (tokens: List<Token>) {
  spellings = ["x", "y", "2", "0", ".", "+", "-", "*", "/", "^", "(", ")", " "]
  written = expanded(tokens.map(token => spellings[Int(token)]).join("")) catch _ { return }
  expect expanded(written) == written
}

expect expanded("2πrh") == "2*h*r*π"
expect expanded("rωt") == "r*t*ω"
expect expanded("a×b·c×d") == "a*b*c*d"
expect expanded("(x−1)^2") == "x^2 - 2*x + 1"

test "a Greek letter counts as one letter of a word, and − is a sign in a power of ten" {
  expect expanded(each("2πrhω", "αβγδ", "sinθ", "ρcosφ", "a×ln", "1e−3", "1E−3")) fails Unreadable {
    ..,
  }
}

// The test below types a sum of products in each of the ways that a tutor may, and builds the same
// sum without reading anything.
table Atom  | typed: Str {
  x         | "x"
  r         | "r"
  capital   | "R"
  alpha     | "α"
  pi        | "π"
  omega     | "ω"
  subscript | "θ_0"
  decimal   | "(1.5)"
  bracket   | "(x−ω)"
  square    | "[r·π]"
}

table Times | typed: Str {
  touching  | ""
  space     | " "
  star      | "*"
  cross     | "×"
  dot       | "·"
}

table Sign | typed: Str {
  plus     | "+"
  hyphen   | "-"
  minus    | "−"
}

data Factor { times: Times, atom: Atom, is_squared: Bool }
data Term { sign: Sign, is_spaced: Bool, first: Atom, rest: List<Factor> }

fn Atom.value(self, edit budget: Budget) -> Polynomial {
  match self {
    :x | :r | :capital | :alpha | :pi | :omega | :subscript => Polynomial.letter(@typed)
    :decimal => Polynomial.constant(Fraction(Integer.from_int(3), Integer.from_int(2)))
    :bracket => Polynomial.letter("x").minus(Polynomial.letter("ω"), edit budget)
    :square => Polynomial.letter("r").times(Polynomial.letter("π"), edit budget)
  }
}

fn has_four_letters_in_a_row(text: Str) -> Bool {
  var run = 0
  for char in text.chars {
    run = if "xrRαπωθ".contains("{char}") { run + 1 } else { 0 }
    if run == 4 { return true }
  }

  false
}

test "letters and signs are read however they're put together, unless they make a word" (
  terms: List<Term>,
) {
  var text = "0", sum = Polynomial.zero(), budget = Budget()
  for term in terms.first_items(4) {
    gap = if term.is_spaced { " " } else { "" }
    text.add("{gap}{term.sign.typed}{gap}{term.first.typed}")
    var product = term.first.value(edit budget)
    for factor in term.rest.first_items(5) {
      // A power of a number that touches the next factor, as in 3^2x, is ambiguous.
      is_squared = factor.is_squared and factor.atom is not :decimal
      text.add("{factor.times.typed}{factor.atom.typed}{if is_squared { "^2" } else { "" }}")
      value = factor.atom.value(edit budget)
      product = product.times(value, edit budget)
      if is_squared { product = product.times(value, edit budget) }
    }

    sum = if term.sign is :plus {
      sum.plus(product, edit budget)
    } else {
      sum.minus(product, edit budget)
    }

    if has_four_letters_in_a_row(text) {
      expect expanded(text) fails Unreadable { .. }
      return
    }

    expect expanded(text) == "{sum}"
  }
}

// Whether these pieces have f or g alone before a round bracket, or d before a letter.
fn has_function_or_differential(pieces: [Text]) -> Bool {
  for at in 1..pieces.size {
    (before, piece) = (pieces[at - 1], pieces[at])
    is_joined = at > 1 and words.is_letter(pieces[at - 2])
    if before is "f" | "g" and piece == "(x+f)" and not is_joined { return true }
    if before == "d" and words.is_letter(piece) { return true }
  }

  false
}

test "f, g and d are read as other letters are, unless they may be a function or a differential" {
  kinds: List<Text> = ["f", "g", "d", "F", "θ", "f_1", "d_1", "(x+f)", "[x]", "+2", "^2", " ", "*"]
  start = [each(kinds), each(kinds)]
  for third in kinds {
    for fourth in kinds {
      pieces = copy start[..] + [third, fourth]
      text = pieces.join("")
      plain = text.replace("f", "p").replace("g", "q").replace("d", "r")
      expect is_readable(text) == (is_readable(plain) and not has_function_or_differential(pieces))
    }
  }
}
