// What compare prints.
import server/scenarios { run_command }
import ./running { printed, refused, with_tool }

test "compare shows both standard forms, and why they are or aren't equal" with scenarios {
  with_tool(() => {
    expect run_command("compare '1/(√2 - 1)' '√(3 + 2√2)'") == printed([
      "1/(√2 - 1)",
      "  multiply top and bottom by 1 + √2: 1/(√2 - 1) = (1 + √2)/1",
      "= 1 + √2",
      "",
      "√(3 + 2√2)",
      "  unnest, to the nonnegative root: √(3 + 2√2) = √((1 + √2)²) = 1 + √2",
      "= 1 + √2",
      "",
      "first - second = 0",
      "equal: 1/(√2 - 1) = √(3 + 2√2)",
    ])
    expect run_command("compare √2+√3 √10") == printed([
      "√2+√3",
      "= √2 + √3",
      "",
      "√10",
      "= √10",
      "",
      "first - second = √2 + √3 - √10",
      "  make both sides positive: √2 + √3 < √10",
      "  square them: 5 + 2√6 < 10",
      "  make both sides positive: 2√6 < 5",
      "  square them: 24 < 25",
      "  the sign is plain: -1 < 0",
      "less: √2+√3 < √10",
    ])
    expect run_command("compare -q -√2 -√3") == printed(["greater"])
    expect run_command("compare 1/0 1/0") == refused(1, "1/0 has no value: it divides by zero")
  })
}

test "compare squares a short difference, and parts a long one by a fraction" with scenarios {
  with_tool(() => {
    expect run_command("compare '√3 + √5' '√2 + √6'") == printed([
      "√3 + √5",
      "= √3 + √5",
      "",
      "√2 + √6",
      "= √2 + √6",
      "",
      "first - second = √3 - √2 + √5 - √6",
      "  make both sides positive: √3 + √5 > √2 + √6",
      "  square them: 8 + 2√15 > 8 + 4√3",
      "  make both sides positive: 2√15 > 4√3",
      "  square them: 60 > 48",
      "  the sign is plain: 12 > 0",
      "greater: √3 + √5 > √2 + √6",
    ])
    expect run_command("compare '√2 + √3 + √5 + √7' '√11 + √13 + 1.1'") == printed([
      "√2 + √3 + √5 + √7",
      "= √2 + √3 + √5 + √7",
      "",
      "√11 + √13 + 1.1",
      "  use one denominator: √11 + √13 + 11/10 = (11 + 10√11 + 10√13)/10",
      "= (11 + 10√11 + 10√13)/10",
      "",
      "exact lower and upper bounds show that first > 289/36 > second",
      "greater: √2 + √3 + √5 + √7 > √11 + √13 + 1.1",
    ])
  })
}
