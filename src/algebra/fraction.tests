type Denominator = i32 where it > 0

fn ratio(numerator: Int, denominator: Int) -> Fraction {
  Fraction(Integer.from_int(numerator), Integer.from_int(denominator))
}

expect ratio(1, 10).add(ratio(2, 10)) == ratio(3, 10)
expect ratio(1, 3).mul(ratio(3, 1)) == Fraction.from_int(1)
expect ratio(0, 7) == Fraction.from_int(0)
expect ratio(-2, 3).reciprocal() == ratio(-3, 2)
expect ratio(0, 3).reciprocal() is none
expect "{ratio(-6, 4)} {ratio(8, 4)}" == "-3/2 2"

test "numbers outgrow a machine word" {
  large = Fraction.from_int(1 << 62)
  expect "{large.mul(large).add(ratio(1, 2))}" == "42535295865117307932921825928971026433/2"
}

test "fractions are == when they're worth the same" (a: i32, b: Denominator, k: Denominator) {
  expect ratio(Int(a) * k, Int(b) * k) == ratio(a, b)
  expect ratio(a, b).add(ratio(1, k)) != ratio(a, b)
  expect ratio(a, b).add(ratio(1, k)).add(ratio(1, k).neg()) == ratio(a, b)
}
