// The verdict that mark gives each student, and the counts.
import server/scenarios { run_command, write_file }
import ./running { printed, refused, with_tool }

test "mark gives each student a verdict, and counts them" with scenarios {
  with_tool(() => {
    write_file(
      "class.txt",
      """
        Ann: 5√2
        Bo: sqrt(50)
        Cy: 10/√2
        Di: 3√2 + 2√2
        Ed: 7.0710678118654752440084436210485
        Flo: 7√2
        Gus: √98
        Hal: 14/√2
        Ida: -5√2
        Jo:
        Kit: 10/(√2 - √2)
        """,
    )
    expect run_command("mark '6/√2 + √8' class.txt") == printed([
      "Ann: right",
      "Bo: right, not simplified: square factor",
      "Cy: right, not simplified: root in a denominator",
      "Di: right, not simplified: terms to collect",
      "Ed: wrong, too large",
      "Flo: wrong, too large",
      "Gus: wrong, too large, same as Flo",
      "Hal: wrong, too large, same as Flo",
      "Ida: wrong, too small",
      "Jo: blank",
      "Kit: no value: it divides by zero",
      "right 1, not simplified 3, wrong 6, blank 1, check by hand 0",
    ])
    expect run_command("mark -q √12 -", input: "Ann: 2√3\nBo: √12\nCy: 3√2\nDi: √3 * 2\n")
      == printed(["right 2, not simplified 1, wrong 1, blank 0, check by hand 0"])
    expect run_command("mark -q -√2 -", input: "Ann: -√2\nBo: √2\nCy: x\n")
      == printed(["right 1, not simplified 0, wrong 1, blank 0, check by hand 1"], 3)
    expect run_command("mark 1 -")
      == printed(["right 0, not simplified 0, wrong 0, blank 0, check by hand 0"])
  })
}

test "mark prints only a message if the key or the file is no good" with scenarios {
  with_tool(() => {
    write_file("class.txt", "Ann: 1\n")
    expect run_command("mark '1/(√8 - 2√2)' class.txt")
      == refused(1, "1/(√8 - 2√2) has no value: it divides by zero")
    expect run_command("mark x class.txt")
      == refused(2, `can't read "x" at column 1: expected a number, a bracket, √ or sqrt`)
    expect run_command("mark 1 other.txt")
      == refused(2, `can't read "other.txt": no such file or folder`)
  })
}
