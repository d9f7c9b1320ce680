// What simplify prints.
import server/scenarios { run_command }
import ./running { printed, with_tool }

test "simplify prints the standard form, after the working" with scenarios {
  with_tool(() => {
    expect run_command("simplify ' 1/2  + 1/3'")
      == printed(["1/2 + 1/3", "  collect like terms: 1/2 + 1/3 = 5/6", "= 5/6"])
    expect run_command("simplify -q '1/2 + 1/3'") == printed(["5/6"])
    expect run_command("simplify '-sqrt(2)'") == printed(["-sqrt(2)", "= -√2"])
    expect run_command("simplify √1000039000207000297") == printed([
      "√1000039000207000297",
      "  note: a number under a root is too large to factor, and may still have a square factor",
      "= √1000039000207000297",
    ])
  })
}

test "simplify works through each term, and then collects them" with scenarios {
  with_tool(() => {
    expect run_command("simplify '√(3/8) + 2/(√5 - 1) - √(6 - 2√5)'") == printed([
      "√(3/8) + 2/(√5 - 1) - √(6 - 2√5)",
      "  clear the denominator under the root: √(3/8) = √24/8 = √6/4",
      "  multiply top and bottom by 1 + √5: 2/(√5 - 1) = (2 + 2√5)/4",
      "  divide: (2 + 2√5)/4 = (1 + √5)/2",
      "  unnest, to the nonnegative root: √(6 - 2√5) = √((√5 - 1)²) = √5 - 1",
      "  collect like terms: √6/4 + (1 + √5)/2 - (√5 - 1) = (6 - 2√5 + √6)/4",
      "= (6 - 2√5 + √6)/4",
    ])
  })
}
