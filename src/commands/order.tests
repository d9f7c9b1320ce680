// What order prints.
import server/scenarios { run_command }
import ./running { printed, refused, with_tool }

test "order lists each size once, with its standard form" with scenarios {
  with_tool(() => {
    expect run_command("order √10 '√(5+2√6)' -√8 22/7 √3+√2")
      == printed(["  -√8 = -2√2", "< 22/7", "< √(5+2√6) = √3+√2 = √2 + √3", "< √10"])
    expect run_command("order '√(7 + 4√3)' 15/4 -√18 '1/(2 - √3)' √14")
      == printed(["  -√18 = -3√2", "< √(7 + 4√3) = 1/(2 - √3) = 2 + √3", "< √14", "< 15/4"])
    expect run_command("order -q √8 2 2√2") == printed(["  2", "< √8 = 2√2"])
    expect run_command("order 1 0^0")
      == refused(1, "0^0 has no value: it raises zero to the power 0")
    expect run_command("order").exit_code == 2
  })
}

test "order says which standard form may still have a square factor" with scenarios {
  with_tool(() => {
    expect run_command("order √1000039000207000297 1000003√1000033 10^10") == printed([
      "  √1000039000207000297 = 1000003√1000033",
      "  note: a number under a root is too large to factor, and may still have a square factor",
      "< 10^10 = 10000000000",
    ])
    expect run_command("order -q √1000039000207000297") == printed(["  √1000039000207000297"])
  })
}
