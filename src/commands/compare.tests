// What compare prints.
import server/scenarios { run_command }
import ./running { printed, refused, with_tool }

test "compare shows both standard forms, and why they are or aren't equal" with scenarios {
  with_tool(() => {
    expect run_command("compare '1/(√2 - 1)' '√(3 + 2√2)'") == printed([
      "1/(√2 - 1)",
      "  multiply top and bottom by 1 + √2: 1/(√2 - 1) = (1 + √2)/1",
      "= 1 + √2",
      "",
      "√(3 + 2√2)",
      "  unnest, to the nonnegative root: √(3 + 2√2) = √((1 + √2)²) = 1 + √2",
      "= 1 + √2",
      "",
      "first - second = 0",
      "equal: 1/(√2 - 1) = √(3 + 2√2)",
    ])
    expect run_command("compare √2+√3 √10") == printed([
      "√2+√3",
      "= √2 + √3",
      "",
      "√10",
      "= √10",
      "",
      "first - second = √2 + √3 - √10",
      "  make both sides positive: √2 + √3 < √10",
      "  square them: 5 + 2√6 < 10",
      "  make both sides positive: 2√6 < 5",
      "  square them: 24 < 25",
      "  the sign is plain: -1 < 0",
      "less: √2+√3 < √10",
    ])
    expect run_command("compare -q -√2 -√3") == printed(["greater"])
    expect run_command("compare 1/0 1/0") == refused(1, "1/0 has no value: it divides by zero")
  })
}
