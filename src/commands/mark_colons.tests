// What mark does with a colon in a step, which may be where another student's line begins.
import server/scenarios { run_command }
import ./running { printed, with_tool }

test "two students on one line are left to be checked by hand" with scenarios {
  with_tool(() => {
    input = "Ann: 7√2 = 5√2Bo: √98 = 7√2\nCy: 7√2\nDi: 5√2\u{2028}Ed: √50\n= 5√2\n"
    expect run_command("mark 5√2 -", input: input) == printed(
      [
        "Ann: unreadable: a colon in step 2",
        "Cy: wrong, too large",
        "Di: unreadable: a colon in step 1",
        "right 0, not simplified 0, wrong 1, blank 0, check by hand 2",
      ],
      3,
    )
  })
}

test "a colon in a line that carries on an answer is part of a step" with scenarios {
  with_tool(() => {
    input = "Ann: 1/√4\n= 1:2\nBo: x\n= 1/2\nCy: 1/√4\n= 1/(2 - 2)\n"
    expect run_command("mark 1/√4 -", input: input) == printed(
      [
        "Ann: unreadable: a colon in step 2",
        "Bo: right; check step 1",
        "Cy: no value: it divides by zero; step 2 is wrong",
        "right 1, not simplified 0, wrong 1, blank 0, check by hand 1",
      ],
      3,
    )
  })
}

test "nobody is marked on another's answer, whatever lies between them" with scenarios {
  answers: List<Text> = ["", "1", "2 = 1", "1\n= 2", "x ="]
  between = each("", " ", "\t", "=", "\n", "\r", "\r\n", "\u{b}", "\u{85}", "\u{2028}", "\u{feff}")
  ann = "Ann: {each(answers)}"
  with_tool(() => {
    alone = run_command("mark 1 -", input: ann).stdout.lines()[0]
    for answer in answers {
      found = run_command("mark 1 -", input: "{ann}{between}Bo: {answer}")
      verdict = found.stdout.lines()[0]
      if found.stdout.contains("\nBo: ") {
        expect verdict == alone
      } else {
        expect verdict.starts_with("Ann: unreadable") and found.exit_code == 3
      }
    }
  })
}
