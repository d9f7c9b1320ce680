// How mark reads an answer that runs over several lines.
import server/scenarios { run_command, write_file }
import ./running { printed, with_tool }

test "a line that begins with = carries on the answer above it" with scenarios {
  with_tool(() => {
    write_file(
      "class.txt",
      """
        Ann: 6/√2 + √8
           = 3√2 + 2√2
           = 5√2
        Bo: 6/√2 + √8
          = 3√2 + √8
          = 3√2 + 4√2
          = 7√2
        Cy: √98
        Di: 6/√2 + √8
          = √18 + √8

        """,
    )
    expect run_command("mark '6/√2 + √8' class.txt") == printed([
      "Ann: right",
      "Bo: wrong, too large; step 3 is wrong",
      "Cy: wrong, too large, same as Bo",
      "Di: right, not simplified: square factor",
      "right 1, not simplified 1, wrong 2, blank 0, check by hand 0",
    ])
    input = "Ann: (1 + √3)^2\n= 1 + 2√3 + 3\n= 4 + 2√3\nBo: (1 + √3)^2\n= 1 + 3\n= 4\nCy: 4 + √12\n"
    expect run_command("mark -q '(1 + √3)^2' -", input: input)
      == printed(["right 1, not simplified 1, wrong 1, blank 0, check by hand 0"])
  })
}

test "working may have blank lines, empty steps and several steps to a line" with scenarios {
  with_tool(() => {
    lines = [
      "Ann:",
      "\t= 4(3 - √5)/4",
      "",
      "\t= 3 - √5",
      "",
      "Bo:",
      "=",
      "Cy: 4/(3 + √5) =",
      "= 4(3 - √5)/(9 - 5) = (12 - √5)/4",
      "= 3 - √5",
    ]

    expect run_command("mark '4/(3 + √5)' -", input: lines.join("\r\n")) == printed([
      "Ann: right",
      "Bo: blank",
      "Cy: right; step 3 is wrong",
      "right 2, not simplified 0, wrong 0, blank 1, check by hand 0",
    ])
  })
}

test "a line that begins with = is unreadable if there's no answer to carry on" with scenarios {
  with_tool(() => {
    expect run_command("mark √12 -", input: "= 2√3\nAnn: √12\n= √4 × √3\n\n= 2√3\n2√3\n")
      == printed(
        [
          "line 1: unreadable",
          "Ann: right",
          "line 6: unreadable",
          "right 1, not simplified 0, wrong 0, blank 0, check by hand 2",
        ],
        3,
      )

    // Bo left out the colon, and Ann isn't marked on his working.
    expect run_command("mark 1 -", input: "Ann: 1\nBo 2\n= 2\n =Cy: 1\n: 1\n= 1\n") == printed(
      [
        "Ann: right",
        "line 2: unreadable",
        "line 3: unreadable",
        "line 4: unreadable",
        "line 5: unreadable",
        "line 6: unreadable",
        "right 1, not simplified 0, wrong 0, blank 0, check by hand 5",
      ],
      3,
    )
  })
}

test "invalid UTF-8 in any of a student's lines makes them one unreadable line" with scenarios {
  with_tool(() => {
    input = concat(["Ann: 1\n= 1 ", [0xd7], " 2\n= 1\nZo", [0xeb], ": 2\n= 1\nBo: 1\n"])
    expect run_command("mark 1 -", input: input) == printed(
      [
        "line 1: unreadable",
        "line 4: unreadable",
        "Bo: right",
        "right 1, not simplified 0, wrong 0, blank 0, check by hand 2",
      ],
      3,
    )
  })
}
