// Which steps mark names, as wrong or as steps to check.
import server/scenarios { run_command }
import ./running { printed, with_tool }

test "mark says where the working first went wrong" with scenarios {
  with_tool(() => {
    input = """
      Ann: 1/(√3 - 1) = (√3 + 1)/((√3 - 1)(√3 + 1)) = (√3 + 1)/2
      Bo: 1/(√3 - 1) = (√3 + 1)/(3 + 1) = (√3 + 1)/4
      Cy: = (√3 + 1)/(3 - 1) = √3/2 + 1
      Di: (√3 - 1)/2 = (√3 + 1)/2
      Ed: 1/(√3 - 1) = (√3 + 1)/(1 - 1) = 1/4 + √3/4
      Flo: x = (2 + 2√3)/4
      Gus: 1/(√3 - 1) =
      Hal: =
      """
    expect run_command("mark '1/(√3 - 1)' -", input: input) == printed(
      [
        "Ann: right",
        "Bo: wrong, too small; step 2 is wrong",
        "Cy: wrong, too large; step 2 is wrong",
        "Di: right; step 1 is wrong",
        "Ed: wrong, too small, same as Bo; step 2 is wrong",
        "Flo: right, not simplified: fraction cancels; check step 1",
        "Gus: right, not simplified: root in a denominator",
        "Hal: blank",
        "right 2, not simplified 2, wrong 3, blank 1, check by hand 0",
      ],
      3,
    )
  })
}

test "a step to check doesn't hide a later wrong step" with scenarios {
  with_tool(() => {
    input = """
      Ann: x = 7√2 = 5√2
      Bo: x = √50 = y = 1/0 = 7√2
      Cy: x = 7√2
      Di: 7√2 = x = 6√2
      Ed: x = √50 = 5√2
      """
    expect run_command("mark 5√2 -", input: input) == printed(
      [
        "Ann: right; check step 1; step 2 is wrong",
        "Bo: wrong, too large; check step 1; step 4 is wrong",
        "Cy: wrong, too large, same as Bo; check step 1; step 2 is wrong",
        "Di: wrong, too large; step 1 is wrong",
        "Ed: right; check step 1",
        "right 2, not simplified 0, wrong 3, blank 0, check by hand 0",
      ],
      3,
    )
  })
}

test "the first wrong step is named, whatever comes before it" with scenarios {
  kinds: List<Text> = ["1", "2", "1/0", "x"]
  steps = [each(kinds), each(kinds), each(kinds)] + each(List<Text>(), ["1"], ["2"])
  wrong = steps.find_where(step => step is "2" | "1/0")
  to_check = steps[..wrong else steps.size].find("x")
  var remarks = List<Text>()
  if to_check is some(at) { remarks.push("check step {at + 1}") }
  if wrong is some(at) { remarks.push("step {at + 1} is wrong") }

  with_tool(() => {
    found = run_command("mark 1 -", input: "Ann: {steps.join(" = ")}")
    expect found.stdout.lines()[0].split_text("; ").list()[1..].join("; ") == remarks.join("; ")
    expect found.exit_code == if to_check is none and steps.last() != "x" { 0 } else { 3 }
  })
}

test "a step that has to be checked sets the exit code, and not the count" with scenarios {
  with_tool(() => {
    expect run_command("mark 2 -", input: "Flo: x = 2") == printed(
      ["Flo: right; check step 1", "right 1, not simplified 0, wrong 0, blank 0, check by hand 0"],
      3,
    )
    expect run_command("mark -q 2 -", input: "Flo: x = 2").exit_code == 3
    expect run_command("mark -q 2 -", input: "Flo: 3 = x = 2").exit_code == 0
  })
}
