// What all the commands share: help, refusals and how expressions may be typed. Each command's own
// tests are in commands/, where mark has a file for each group of its rules.
import server/scenarios { run_command }
import ./commands/running { printed, refused, with_tool }

test "an expression that can't be read, or has no value, is refused" with scenarios {
  with_tool(() => {
    expect run_command("simplify '√2 + x'")
      == refused(2, `can't read "√2 + x" at column 6: expected a number, a bracket, √ or sqrt`)
    expect run_command("simplify '1/(√4 - 2)'")
      == refused(1, "1/(√4 - 2) has no value: it divides by zero")
    expect run_command("simplify '√(1 - √2)'")
      == refused(1, "√(1 - √2) has no value: it takes the square root of 1 - √2, which is negative")
    expect run_command("compare √2 '0 × √(3 - √10)'") == refused(
      1,
      "0 × √(3 - √10) has no value: it takes the square root of 3 - √10, which is negative",
    )
    expect run_command("simplify").exit_code == 2
  })
}

test "every expression is read before any is worked out" with scenarios {
  with_tool(() => {
    expect run_command("order 1/0 6/2√3") == refused(
      2,
      `can't read "6/2√3" at column 4: use brackets to show whether this is in the denominator`,
    )
  })
}

test "help is printed for the command that was named" with scenarios {
  with_tool(() => {
    expect run_command("order --help") == printed([
      "usage: surd order [options] EXPRESSIONS...",
      "list them from least to greatest",
      "  -q, --quiet        print the result without the working",
      "  --time-limit TIME  how long to try to reduce or compare, each time (10s by default)",
      "  -h, --help",
    ])
  })
}

test "en dashes and no-break spaces are read, and shown as they were typed" with scenarios {
  with_tool(() => {
    input = """
      Ann–Marie: 3√2\u{a0}+\u{a0}2√2 = 5\u{2009}√2
      Bo: 7√2 – 2√2
      Cy: –5√2
      Di: 2\u{202f}1/2
      """
    expect run_command("mark '7√2 – 2√2' -", input: input) == printed(
      [
        "Ann–Marie: right",
        "Bo: right, not simplified: terms to collect",
        "Cy: wrong, too small",
        "Di: unreadable: expected +, -, * or /",
        "right 1, not simplified 1, wrong 1, blank 0, check by hand 1",
      ],
      3,
    )
    expect run_command("simplify -q '(√3\u{a0}–\u{a0}1)^–1'") == printed(["(1 + √3)/2"])
    expect run_command("simplify '–\u{a0}√2'") == printed(["–\u{a0}√2", "= -√2"])
    expect run_command("order -q '1\u{2009}– √2' –1") == printed(["  –1", "< 1\u{2009}– √2"])
    expect run_command("compare 1 '1 – x'")
      == refused(2, `can't read "1 – x" at column 5: expected a number, a bracket, √ or sqrt`)
  })
}
