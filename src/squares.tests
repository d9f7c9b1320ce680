fn split_text(digits: Str) -> Text {
  found = split(Integer.parse_decimal(digits) else panic("a number"))
  "{found.outside}, {found.primes}, {found.rest}"
}

expect split_text("1") == "1, [], 1"
expect split_text("72") == "6, [2], 1"
expect split_text("999983") == "1, [999983], 1"
expect split_text("1000003") == "1, [], 1000003"

// These are 999983² × 1000003, 12 × 1000000007² and 1000003² × 1000033.
expect split_text("999969000187000867") == "999983, [], 1000003"
expect split_text("12000000168000000588") == "2000000014, [3], 1"
expect split_text("1000039000207000297") == "1, [], 1000039000207000297"
expect may_hide_square(Integer.from_int(1000039000207000297))
expect not may_hide_square(Integer.from_int(1000003 * 1000033))

test "small numbers are split as a search for the largest square splits them" {
  for number in 1..2000 {
    var outside = 1
    for root in 1..45 {
      if number % (root * root) == 0 { outside = root }
    }

    found = split(Integer.from_int(number))
    expect found.outside.to_int() == outside and found.rest.to_int() == 1
    for prime in found.primes {
      for divisor in 2..prime { expect prime % divisor != 0 }
    }
  }
}
