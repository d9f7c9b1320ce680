fn over(top: Int, bottom: Int) -> Fraction {
  Fraction(Integer.from_int(top), Integer.from_int(bottom))
}

expect "{over(6, -4)}" == "-3/2"
expect "{over(0, -4)}" == "0"
expect "{over(1, 6).plus(over(5, 6))}" == "1"
expect "{over(-2, 3).times(over(9, 4))}" == "-3/2"
expect "{over(-2, 3).reciprocal()}" == "-3/2"
expect "{over(-4, 3).common_measure(over(6, 5))}" == "2/15"

test "fractions with the same value are ==" (top: i32, bottom: i32, scale: i32) {
  if bottom == 0 or scale == 0 { return }
  expect over(Int(top) * scale, Int(bottom) * scale) == over(top, bottom)
}
