fn gap_text(first: (Int, Int), second: (Int, Int)) -> Text {
  ends = [first, second].map(((low, high)) => {
    Bounds { low: Integer.from_int(low), high: Integer.from_int(high) }
  })

  gap = find(ends[0], ends[1], Integer.from_int(1000)) else return "none"
  "{if gap.is_first_less { "<" } else { ">" }} {gap.between}"
}

expect gap_text((3140, 3141), (3146, 3147)) == "< 22/7"
expect gap_text((-1000, -999), (-2001, -2000)) == "> -3/2"
expect gap_text((0, 5), (5, 9)) == "none"

test "there's a fraction in every gap" (low: i16, width: u8) {
  high = Int(low) + width + 1
  expect gap_text((low, low), (high, high)).starts_with("< ")
}
