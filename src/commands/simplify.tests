// What simplify prints.
import server/scenarios { run_command }
import ./running { printed, with_tool }

test "simplify prints the standard form, after the working" with scenarios {
  with_tool(() => {
    expect run_command("simplify ' 1/2  + 1/3'")
      == printed(["1/2 + 1/3", "  collect like terms: 1/2 + 1/3 = 5/6", "= 5/6"])
    expect run_command("simplify -q '1/2 + 1/3'") == printed(["5/6"])
    expect run_command("simplify '-sqrt(2)'") == printed(["-sqrt(2)", "= -√2"])
    expect run_command("simplify √1000039000207000297") == printed([
      "√1000039000207000297",
      "  note: a number under a root is too large to factor, and may still have a square factor",
      "= √1000039000207000297",
    ])
  })
}
