import ./notation

fn changed(before: Str, after: Str) -> (Bool, Bool) {
  var budget = Budget()
  (one, other) =
    (notation.read_polynomial(before, edit budget), notation.read_polynomial(after, edit budget))
  budget = Budget()
  found = change(one, other, "x", edit budget)
  (found.is_lost, found.is_gained)
}

expect changed("x^3 - 8", "x - 2") == (false, false)
expect changed("x^2 - 3x", "x - 3") == (true, false)
expect changed("x - 3", "x^2 - 9") == (false, true)
expect changed("x^2 - 2", "x^2 - 1.414^2") == (true, true)
expect changed("x^2 + 1", "5") == (false, false)
expect changed("0", "x") == (true, false)
expect changed("1", "0") == (false, true)
expect changed("0", "0") == (false, false)

test "roots are told apart, and from a near miss, however close they are" {
  expect changed("(x - 1)(x - 1 - 10^-100)", "x - 1") == (true, false)
  expect changed("x((x - 1)^2 - 10^-100)", "x") == (true, false)
  expect changed("x((x - 1)^2 + 10^-100)", "x") == (false, false)
  expect changed("x(x^8 - 2(1000x - 1)^2)", "x") == (true, false)
}

test "high powers and many roots are within the budget" {
  twenty = List.filled_by(20, at => "(x - {at})").join("")
  expect changed("{twenty}(x - 20)", twenty) == (true, false)
  expect changed("{twenty}(x^2 + 1)", twenty) == (false, false)
  expect changed(twenty, "x - 1") == (true, false)
  expect changed("(x + 1)^100", "x + 1") == (false, false)
  expect changed("x^101 - 1", "x - 1") == (false, false)
  expect changed("x^100 - 1", "x - 1") == (true, false)
}

// The model multiplies factors whose real roots are known. Some have gaps between their powers, so
// that Sturm's chain skips degrees.
table Factor | typed: Str           | roots: Str {
  zero       | "x"                  | "0"
  one        | "(1 - x)"            | "1"
  near_one   | "(x - 1.001)"        | "1.001"
  both_ones  | "(x^4 - 1)"          | "1 -1"
  cube       | "(x^3 + 1)"          | "-1"
  surds      | "(2 - x^2)"          | "√2 -√2"
  cube_root  | "(x^3 - 2)"          | "∛2"
  quartic    | "(x^4 + x - 1)"      | "0.72… -1.22…"
  no_roots   | "(x^4 + x + 1)"      | ""
  near_miss  | "(x^2 - 2x + 1.001)" | ""
  number     | "(-2/3)"             | ""
}

fn product(factors: [Factor]) -> Text { factors.map(factor => factor.typed).join("*") }

fn has_other_root(factors: [Factor], than: [Factor]) -> Bool {
  factors.any(factor => factor.roots.words()
    .any(root => { not than.any(other => other.roots.words().has(root)) }))
}

test "a root is lost or gained just if the factors say so" (
  both: [Factor; 2],
  dropped: List<Factor>,
  added: List<Factor>,
) {
  before = copy both[..] + copy dropped.first_items(2)
  after = copy both[..] + copy added.first_items(2)
  expect changed(product(before), product(after))
    == (has_other_root(before, after), has_other_root(after, before))
}

expect changed("x^999 - 1", "x - 1") fails polynomial.TooLarge {}
