import ./notation { DivisionByZero }

// What the last of the lines says.
fn said(lines: [Str]) -> Text {
  var budget = Budget(), above = Left.absent
  for text in lines[..lines.size - 1] { above = left_of(text, above) }
  statement = read(lines[lines.size - 1], above, edit budget)
  match statement.form {
    :expression => "{statement.value}"
    :labeled(label) => "{label.spelling}: {statement.value}"
    :formula(formula) => "{formula.letter} is {formula.right}"
    :equation => "{statement.value} = 0"
  }
}

expect said(["x^2 = 5x - 6"]) == "x^2 - 5*x + 6 = 0"
expect said([" v_0 = u + at"]) == "v_0 is a*t + u"
expect said(["x = 2x - 1"]) == "-x + 1 = 0"
expect said(["2y = x"]) == "-x + 2*y = 0"
expect said(["x = 1/0"]) fails DivisionByZero {}

test "alternatives are multiplied, and a ± makes two" {
  text = each("x = 2 or x = 3", "x=2or x=3", "x = 5/2 ± 1/2", "x = (5±1)/2", "x ± 1/2 = 5/2")
  expect said([text]) == "x^2 - 5*x + 6 = 0"
  expect said(["x = ±1 or x = ±2"]) == "x^4 - 5*x^2 + 4 = 0"
}

test "o and r are still letters, except as a word among equations" {
  expect said(["2 or - 3"]) == "2*o*r - 3"
  expect said(["y = o*r + for"]) == "y is f*o*r + o*r"
}

test "what isn't a list of equations can't be read" {
  text = each(
    "2x < 6",
    "2x <= 6",
    "2x >= 6",
    "x != 3",
    "x == 3",
    "x ≤ 3",
    "=> x = 3",
    "a = b = c",
    "x =",
    "=",
    "x = 2 or -3",
    "x = 2 or",
    "x = 2 or = 3",
    "x = 2, x = 3",
    "x = ±1 ± 2",
    "±x = ±1",
    "±1",
    "= ±1",
    "= 2 or -3",
    "x = ±sqrt(2)",
    "dy/dx = ±2",
    "f(x) = 1 or x = 2",
    "2 = f(x)",
  )

  expect said([text]) fails Unreadable { .. }
}

expect said(["x = 1 or x = 2 +* 3"]) fails Unreadable {
  reason: "in '2 +* 3', expected a number, a letter or ( at column 4",
}

test "a line that starts with = keeps the left side above, even of a line that can't be read" {
  expect said([each("y = x", "y = sin(x)"), "= 1", " = 2x"]) == "y is 2*x"
  expect said(["2y = x", "= ±2"]) == "4*y^2 - 4 = 0"
  expect said(["f'(x) = x", "= 2x"]) == "f'(x): 2*x"
  expect said(["y = x", "x", "= x", "= 2x"]) == "2*x"
  expect said(["= 2x"]) == "2*x"
}

test "a line that starts with = can't be read below alternatives" {
  above = each("x = 1 or x = 2", "x = ±1", "= ±1", "a = b = c")
  expect said(["x = 1", above, "= 1"]) fails Unreadable { .. }
  expect said(["x = 1", above, "= 1", "= 1"]) fails Unreadable { .. }
}

test "a line with a label is the expression on its right" {
  label =
    each("dy/dx", "d^2y/dx^2", "dθ_1/dt", "y'", "v_0''", "f(x)", "f'(2)", "g(f(x+1))", "g''(0)")
  expect said(["{label} = 2x"]) == "{label}: 2*x"
}

expect said(["d^2 y / dx^2 = 1"]) == "d^2y/dx^2: 1"
expect said(["f′(x + h) = 1"]) == "f'(x+h): 1"
expect said(["h(x) = 1"]) == "h*x - 1 = 0"
expect said(["f (x) = 1"]) == "f*x - 1 = 0"

test "a label is a derivative by a letter only if it names one" {
  (left, letter) = each(
    (each("dy/dx", "d^2 y / dx^2", "f'(x)", "g′′( x )"), "x"),
    (each("dx/dθ_1", "f'(θ_1)"), "θ_1"),
    (each("y'", "f(x)", "f'(2)", "f'(2x)", "f'(xy)", "f'(x + h)", "f(g'(x))", "f'(g'(x))"), ""),
    (each("x", "h'(x)", "2dy/dx", "d^2y/dx"), ""),
  )

  expect (left_of("{left} = 1", :absent).derivative_by() else "") == letter
}

test "a left side with more to it isn't a label" {
  left = each(
    "2dy/dx",
    "dy/dx + y",
    "dy/dx^2",
    "d^2y/dx",
    "d^y/dx^",
    "d/dx(x^2)",
    "dy",
    "xy'",
    "'y'",
    "y'(x + 1)",
    "f(x) + g(x)",
    "f(x)(x + 1)",
    "f(x)^2",
    "2f(x)",
    "f()",
    "f(x",
  )

  expect said(["{left} = 1"]) fails Unreadable { .. }
}

test "the letters that are typed leave out labels and words, and include a left side that's kept" {
  (text, letters) = each(
    ("h_1 = 2a*sqrt(θ)", "a h_1 θ"),
    ("dy/dx = sin(t)", "t"),
    ("x = sqrt(2) or x = ±k", "k x"),
    ("= pi*r^2", "A r"),
    ("sqrt(4) = 2", ""),
  )

  expect typed_letters(text, :side("A")).keys().sorted().join(" ") == letters
}

// Lines are made of these, with a sign between each and the next.
table Piece | typed: Str {
  letter    | "x"
  number    | "2"
  bracket   | "(x ~ 1)"
  power     | "y^(2 ~ 1)"
}

// Every way to type one sign or two. Two that touch may be a keyboard's ±.
table Sign      | typed: Str | may_be_both: Bool {
  plus          | "+"        | false
  minus         | "−"        | false
  both          | "±"        | false
  plus_minus    | "+-"       | true
  minus_plus    | "-+"       | true
  plus_dash     | "+−"       | true
  dash_plus     | "−+"       | true
  spaced        | "+ -"      | false
  spaced_dash   | "− +"      | false
  two_minuses   | "-−"       | false
  plus_and_both | "+±"       | false
  both_and_plus | "±+"       | false
}

// The last of each is read.
const frames: List<List<Text>> = [
  ["z = #"],
  ["# = 1"],
  ["= #"],
  ["z = 1 or z = #"],
  ["dy/dx = #"],
  ["f(#) = 1"],
  ["# = 1", "= 2"],
]

fn reading_of(lines: [Text]) -> Text {
  said(lines.map(line => line[..])) catch failure {
    match failure {
      Unreadable(unreadable) if unreadable.reason.contains("write ±") => "doubtful"
      else => "unreadable"
    }
  }
}

test "wherever signs may be a keyboard's ±, the line isn't read, and otherwise spaces don't matter" (
  first: Piece?,
  sign: Sign,
  second: Piece,
  inner: Sign,
) {
  part = "{first?.typed else ""}{sign.typed}{second.typed}".replace("~", inner.typed)
  is_doubtful = sign.may_be_both
    or (inner.may_be_both and [first, some(second)].any(piece => piece is some(:bracket | :power)))
  for frame in frames {
    lines = frame.map(line => line.replace("#", part))
    spaced = reading_of(lines.map(line => line.replace("+", " + ")))
    expect spaced != "doubtful"

    // A left side isn't kept from a line that has a ±.
    is_on_line = lines.size == 1 or not part.contains("±")
    expect reading_of(lines) == if is_doubtful and is_on_line { "doubtful" } else { spaced }
  }
}
