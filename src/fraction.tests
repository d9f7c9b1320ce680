fn over(top: Int, bottom: Int) -> Fraction {
  Fraction(Integer.from_int(top), Integer.from_int(bottom))
}

expect "{over(6, -4)}" == "-3/2"
expect "{over(0, -4)}" == "0"
expect "{over(1, 6).plus(over(5, 6))}" == "1"
expect "{over(-2, 3).times(over(9, 4))}" == "-3/2"
expect "{over(-2, 3).reciprocal()}" == "-3/2"
expect "{over(-4, 3).common_measure(over(6, 5))}" == "2/15"
expect measure_of([over(-4, 3), over(0, 1), over(6, 5)], part => part) == over(2, 15)

test "fractions with the same value are ==" (top: i32, bottom: i32, scale: i32) {
  if bottom == 0 or scale == 0 { return }
  expect over(Int(top) * scale, Int(bottom) * scale) == over(top, bottom)
}

fn euclid(a: Integer, b: Integer) -> Integer {
  var x = a.abs(), y = b.abs()
  while x.div_rem_floor(y) is some(division) { x = replace(edit y, division.remainder) }
  x
}

// A number of up to some 400 digits, whose limbs are often at their extremes.
type Limbs = List<u64> where it.size <= 20

fn long(limbs: Limbs) -> Integer { big.Nat.from_limbs(limbs).to_integer() }

test "the library's gcd is Euclid's, for long numbers with a long common factor" (
  a: Limbs,
  b: Limbs,
  common: Limbs,
) {
  (x, y) = (long(a).mul(long(common)), long(b).mul(long(common)).neg())
  expect gcd(x, y) == euclid(x, y)
}

test "every operation leaves a fraction in lowest terms" (parts: [Limbs; 3], is_negative: Bool) {
  [a, b, c] = parts.map(part => long(part).add_int(1)) else panic("three parts")
  x = Fraction(a.mul(c), if is_negative { b.mul(c).neg() } else { b.mul(c) })
  y = Fraction(b, a.mul(c))
  for found in [x, x.negated(), x.reciprocal(), x.plus(y), x.times(y), x.common_measure(y)] {
    expect euclid(found.top, found.bottom).to_int() == 1
  }

  expect x.plus(x.negated()) == Fraction.from_int(0)
}
