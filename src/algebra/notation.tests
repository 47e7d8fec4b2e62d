fn expanded(text: Str) -> Text {
  var budget = Budget()
  "{read_polynomial(text, edit budget)}"
}

expect expanded("3x^2 - (x + 1)(x - 1)/2") == "5/2*x^2 + 1/2"
expect expanded("-x^2") == "-x^2"
expect expanded("2^3^2 - 2^-2") == "2047/4"
expect expanded("a - b - c + -d") == "a - b - c - d"
expect expanded("12/2/3") == "2"
expect expanded("x^2y") == "x^2*y"
expect expanded("0.1 + 0.20") == "3/10"
expect expanded("1/2 x^2 + 1/2*x") == "1/2*x^2 + 1/2*x"
expect expanded(" 2[v_0t − θ]×3·X ") == "6*X*t*v_0 - 6*X*θ"
expect expanded("x/(y - y + 2)") == "1/2*x"

test "what isn't a polynomial, or could mean two things, isn't guessed at" {
  text = each(
    "sin(x)",
    "2Sinx",
    "ln x",
    "sqrt(2)",
    "theta",
    "1/x",
    "x^-1",
    "x^(1/2)",
    "e^x",
    "e^2x",
    "3^2x",
    "0^0",
    "1/2x",
    "6/2(1 + 2)",
    "x2",
    "2 1/2",
    "1e3",
    "1e-3",
    "x²",
    "x = 1",
    "",
    "x +",
    "(x",
    "(x]",
    "x)",
    "1.",
    "x_",
    "3!",
  )
  expect expanded(text) fails Unreadable { .. }
}

expect expanded("x + * 2") fails Unreadable {
  reason: "expected a number, a letter or ( at column 5",
}

expect expanded("x/(2 - 2)") fails DivisionByZero {}
expect expanded("0^-1") fails DivisionByZero {}
expect expanded("9^9^9^9") fails TooLarge {}
expect expanded("(".repeat(400)) fails TooLarge {}
expect expanded("-".repeat(400)) fails TooLarge {}

expect ["x", "θ", "C_12"].all(is_letter)
expect not ["", "xy", "x_", "x_1234", " x", "2"].any(is_letter)

type Token = x | y | two | zero | point | plus | minus | times | over | power | open | close | space

test "what's read from any run of tokens is written so that it reads back" (tokens: List<Token>) {
  spellings = ["x", "y", "2", "0", ".", "+", "-", "*", "/", "^", "(", ")", " "]
  written = expanded(tokens.map(token => spellings[Int(token)]).join("")) catch _ { return }
  expect expanded(written) == written
}
