// These tests run the real main on a simulated machine.
import server/scenarios { run_command, write_file }
import ./commands/running { printed, refused, with_tool }

test "an expression that can't be read, or has no value, is refused" with scenarios {
  with_tool(() => {
    expect run_command("simplify '√2 + x'")
      == refused(2, `can't read "√2 + x" at column 6: expected a number, a bracket, √ or sqrt`)
    expect run_command("simplify '1/(√4 - 2)'")
      == refused(1, "1/(√4 - 2) has no value: it divides by zero")
    expect run_command("simplify '√(1 - √2)'")
      == refused(1, "√(1 - √2) has no value: it takes the square root of 1 - √2, which is negative")
    expect run_command("simplify").exit_code == 2
  })
}

test "help is printed for the command that was named" with scenarios {
  with_tool(() => {
    expect run_command("order --help") == printed([
      "usage: surd order [options] EXPRESSIONS...",
      "list them from least to greatest",
      "  -q, --quiet        print the result without the working",
      "  --time-limit TIME  how long to try to reduce or compare, each time (10s by default)",
      "  -h, --help",
    ])
  })
}

test "mark gives each student a verdict, and counts them" with scenarios {
  with_tool(() => {
    write_file(
      "class.txt",
      """
        Ann: 5√2
        Bo: sqrt(50)
        Cy: 10/√2
        Di: 3√2 + 2√2
        Ed: 7.0710678118654752440084436210485
        Flo: 7√2
        Gus: √98
        Hal: 14/√2
        Ida: -5√2
        Jo:
        Kit: 10/(√2 - √2)
        """,
    )
    expect run_command("mark '6/√2 + √8' class.txt") == printed([
      "Ann: right",
      "Bo: right, not simplified: square factor",
      "Cy: right, not simplified: root in a denominator",
      "Di: right, not simplified: terms to collect",
      "Ed: wrong, too large",
      "Flo: wrong, too large",
      "Gus: wrong, too large, same as Flo",
      "Hal: wrong, too large, same as Flo",
      "Ida: wrong, too small",
      "Jo: blank",
      "Kit: no value: it divides by zero",
      "right 1, not simplified 3, wrong 6, blank 1, check by hand 0",
    ])
    expect run_command("mark -q √12 -", input: "Ann: 2√3\nBo: √12\nCy: 3√2\nDi: √3 * 2\n")
      == printed(["right 2, not simplified 1, wrong 1, blank 0, check by hand 0"])
    expect run_command("mark -q -√2 -", input: "Ann: -√2\nBo: √2\nCy: x\n")
      == printed(["right 1, not simplified 0, wrong 1, blank 0, check by hand 1"], 3)
    expect run_command("mark 1 -")
      == printed(["right 0, not simplified 0, wrong 0, blank 0, check by hand 0"])
  })
}

test "mark reads an untidy file, and goes on past what it can't read" with scenarios {
  with_tool(() => {
    lines = [
      "\u{feff}  Ann Lee :  √3/6 ",
      "",
      "Question 4",
      "Bo: 1/2√3",
      ": √3/6",
      "Ann Lee:1/√12",
      "Cy: √3:6",
      "Zoë: √(1 - √2)",
    ]

    write_file("class.txt", lines.join("\r\n"))
    expect run_command("mark √3/6 class.txt") == printed(
      [
        "Ann Lee: right",
        "line 3: unreadable",
        "Bo: unreadable: use brackets to show whether this is in the denominator",
        "line 5: unreadable",
        "Ann Lee: right, not simplified: root in a denominator",
        "Cy: unreadable: a colon in step 1",
        "Zoë: no value: it takes the square root of 1 - √2, which is negative",
        "right 1, not simplified 1, wrong 1, blank 0, check by hand 4",
      ],
      3,
    )
    input = concat([" \t\u{a0}\nZo", [0xeb], ": 1\nAl\u{a0}:\u{a0}1\n"])
    expect run_command("mark 1 -", input: input) == printed(
      [
        "line 2: unreadable",
        "Al: right",
        "right 1, not simplified 0, wrong 0, blank 0, check by hand 1",
      ],
      3,
    )
  })
}

test "mark prints only a message if the key or the file is no good" with scenarios {
  with_tool(() => {
    write_file("class.txt", "Ann: 1\n")
    expect run_command("mark '1/(√8 - 2√2)' class.txt")
      == refused(1, "1/(√8 - 2√2) has no value: it divides by zero")
    expect run_command("mark x class.txt")
      == refused(2, `can't read "x" at column 1: expected a number, a bracket, √ or sqrt`)
    expect run_command("mark 1 other.txt")
      == refused(2, `can't read "other.txt": no such file or folder`)
  })
}

test "mark says where the working first went wrong" with scenarios {
  with_tool(() => {
    input = """
      Ann: 1/(√3 - 1) = (√3 + 1)/((√3 - 1)(√3 + 1)) = (√3 + 1)/2
      Bo: 1/(√3 - 1) = (√3 + 1)/(3 + 1) = (√3 + 1)/4
      Cy: = (√3 + 1)/(3 - 1) = √3/2 + 1
      Di: (√3 - 1)/2 = (√3 + 1)/2
      Ed: 1/(√3 - 1) = (√3 + 1)/(1 - 1) = 1/4 + √3/4
      Flo: x = (2 + 2√3)/4
      Gus: 1/(√3 - 1) =
      Hal: =
      """
    expect run_command("mark '1/(√3 - 1)' -", input: input) == printed(
      [
        "Ann: right",
        "Bo: wrong, too small; step 2 is wrong",
        "Cy: wrong, too large; step 2 is wrong",
        "Di: right; step 1 is wrong",
        "Ed: wrong, too small, same as Bo; step 2 is wrong",
        "Flo: right, not simplified: fraction cancels; check step 1",
        "Gus: right, not simplified: root in a denominator",
        "Hal: blank",
        "right 2, not simplified 2, wrong 3, blank 1, check by hand 0",
      ],
      3,
    )
  })
}

test "a step that has to be checked sets the exit code, and not the count" with scenarios {
  with_tool(() => {
    expect run_command("mark 2 -", input: "Flo: x = 2") == printed(
      ["Flo: right; check step 1", "right 1, not simplified 0, wrong 0, blank 0, check by hand 0"],
      3,
    )
    expect run_command("mark -q 2 -", input: "Flo: x = 2").exit_code == 3
    expect run_command("mark -q 2 -", input: "Flo: 3 = x = 2").exit_code == 0
  })
}

test "mark gives the first reason why a right answer isn't simplified" with scenarios {
  with_tool(() => {
    input = """
      a: (√6 + √2)/2
      b: √2/2 + √6/2
      c: 0.5√2 + (1/2)√6
      d: -(-(√6) - √2)/2
      e: (1 + √3)/√2
      f: (√6 - √2)^-1 * 2
      g: √(3/2) + √8/4
      h: √0.5 + √6/2
      i: √2(1 + √3)/2
      j: (√2 + √6)/(1 + 1)
      k: (√8/2 + √6)/2
      l: (√8 + √24)/4
      m: √(8 + 4√3)/2
      n: √(2 + √3)
      o: (3√2 + √6)/2 - √2
      p: 0 + (√2 + √6)/2
      q: (2√2 + 2√6)/4
      r: √2/2 + 3√6/6
      """
    expect run_command("mark '√(2 + √3)' -", input: input) == printed([
      "a: right",
      "b: right",
      "c: right",
      "d: right",
      "e: right, not simplified: root in a denominator",
      "f: right, not simplified: root in a denominator",
      "g: right, not simplified: fraction under a root",
      "h: right, not simplified: fraction under a root",
      "i: right, not simplified: arithmetic left",
      "j: right, not simplified: arithmetic left",
      "k: right, not simplified: arithmetic left",
      "l: right, not simplified: square factor",
      "m: right, not simplified: square factor",
      "n: right, not simplified: root unnests",
      "o: right, not simplified: terms to collect",
      "p: right, not simplified: terms to collect",
      "q: right, not simplified: fraction cancels",
      "r: right, not simplified: fraction cancels",
      "right 4, not simplified 14, wrong 0, blank 0, check by hand 0",
    ])
  })
}

test "mark finds those reasons under a root that doesn't unnest" with scenarios {
  with_tool(() => {
    input = """
      a: √(4 + 2√2)
      b: √(2√2 + 4)
      c: √2√(2 + √2)
      d: √(4 + √8)
      e: √(4 + √2 + √2)
      f: √(10 + 7√2) - √(2 + √2)
      g: √(4 + 2√2)/1
      h: √(4 + 2√2) - 10^-100
      """
    expect run_command("mark '√(2 + √2) + √(2 - √2)' -", input: input) == printed([
      "a: right",
      "b: right",
      "c: right, not simplified: arithmetic left",
      "d: right, not simplified: square factor",
      "e: right, not simplified: terms to collect",
      "f: right, not simplified: terms to collect",
      "g: right, not simplified: fraction cancels",
      "h: wrong, too small",
      "right 2, not simplified 5, wrong 1, blank 0, check by hand 0",
    ])
  })
}

test "mark doesn't pass a root times 0 or 1 as simplified" with scenarios {
  with_tool(() => {
    input = "Ann: 1√2\nBo: √2 × 1\nCy: -1√2 + 2√2\nDi: √2 + 0√3\nEd: 3√2 - 2√2\n= 1√2\n= √2\n"
    expect run_command("mark '3√2 - 2√2' -", input: input) == printed([
      "Ann: right, not simplified: arithmetic left",
      "Bo: right, not simplified: arithmetic left",
      "Cy: right, not simplified: arithmetic left",
      "Di: right, not simplified: arithmetic left",
      "Ed: right",
      "right 1, not simplified 4, wrong 0, blank 0, check by hand 0",
    ])
    halves = "Ann: 1√2/2\nBo: 1/2 × √2\nCy: (1/2)√2\nDi: 3(√2/6)\n"
    expect run_command("mark 1/√2 -", input: halves) == printed([
      "Ann: right, not simplified: arithmetic left",
      "Bo: right",
      "Cy: right",
      "Di: right, not simplified: arithmetic left",
      "right 2, not simplified 2, wrong 0, blank 0, check by hand 0",
    ])
  })
}

test "a line that begins with = carries on the answer above it" with scenarios {
  with_tool(() => {
    write_file(
      "class.txt",
      """
        Ann: 6/√2 + √8
           = 3√2 + 2√2
           = 5√2
        Bo: 6/√2 + √8
          = 3√2 + √8
          = 3√2 + 4√2
          = 7√2
        Cy: √98
        Di: 6/√2 + √8
          = √18 + √8

        """,
    )
    expect run_command("mark '6/√2 + √8' class.txt") == printed([
      "Ann: right",
      "Bo: wrong, too large; step 3 is wrong",
      "Cy: wrong, too large, same as Bo",
      "Di: right, not simplified: square factor",
      "right 1, not simplified 1, wrong 2, blank 0, check by hand 0",
    ])
    input = "Ann: (1 + √3)^2\n= 1 + 2√3 + 3\n= 4 + 2√3\nBo: (1 + √3)^2\n= 1 + 3\n= 4\nCy: 4 + √12\n"
    expect run_command("mark -q '(1 + √3)^2' -", input: input)
      == printed(["right 1, not simplified 1, wrong 1, blank 0, check by hand 0"])
  })
}

test "working may have blank lines, empty steps and several steps to a line" with scenarios {
  with_tool(() => {
    lines = [
      "Ann:",
      "\t= 4(3 - √5)/4",
      "",
      "\t= 3 - √5",
      "",
      "Bo:",
      "=",
      "Cy: 4/(3 + √5) =",
      "= 4(3 - √5)/(9 - 5) = (12 - √5)/4",
      "= 3 - √5",
    ]

    expect run_command("mark '4/(3 + √5)' -", input: lines.join("\r\n")) == printed([
      "Ann: right",
      "Bo: blank",
      "Cy: right; step 3 is wrong",
      "right 2, not simplified 0, wrong 0, blank 1, check by hand 0",
    ])
  })
}

test "a line that begins with = is unreadable if there's no answer to carry on" with scenarios {
  with_tool(() => {
    expect run_command("mark √12 -", input: "= 2√3\nAnn: √12\n= √4 × √3\n\n= 2√3\n2√3\n")
      == printed(
        [
          "line 1: unreadable",
          "Ann: right",
          "line 6: unreadable",
          "right 1, not simplified 0, wrong 0, blank 0, check by hand 2",
        ],
        3,
      )

    // Bo left out the colon, and Ann isn't marked on his working.
    expect run_command("mark 1 -", input: "Ann: 1\nBo 2\n= 2\n =Cy: 1\n: 1\n= 1\n") == printed(
      [
        "Ann: right",
        "line 2: unreadable",
        "line 3: unreadable",
        "line 4: unreadable",
        "line 5: unreadable",
        "line 6: unreadable",
        "right 1, not simplified 0, wrong 0, blank 0, check by hand 5",
      ],
      3,
    )
  })
}

test "a colon in a line that carries on an answer is part of a step" with scenarios {
  with_tool(() => {
    input = "Ann: 1/√4\n= 1:2\nBo: x\n= 1/2\nCy: 1/√4\n= 1/(2 - 2)\n"
    expect run_command("mark 1/√4 -", input: input) == printed(
      [
        "Ann: unreadable: a colon in step 2",
        "Bo: right; check step 1",
        "Cy: no value: it divides by zero; step 2 is wrong",
        "right 1, not simplified 0, wrong 1, blank 0, check by hand 1",
      ],
      3,
    )
  })
}

test "invalid UTF-8 in any of a student's lines makes them one unreadable line" with scenarios {
  with_tool(() => {
    input = concat(["Ann: 1\n= 1 ", [0xd7], " 2\n= 1\nZo", [0xeb], ": 2\n= 1\nBo: 1\n"])
    expect run_command("mark 1 -", input: input) == printed(
      [
        "line 1: unreadable",
        "line 4: unreadable",
        "Bo: right",
        "right 1, not simplified 0, wrong 0, blank 0, check by hand 2",
      ],
      3,
    )
  })
}

test "a name can't move the terminal's cursor" with scenarios {
  with_tool(() => {
    expect run_command("mark 1 -", input: "A\u{1b}[1A\u{8}B\u{9b}\tC: 2\nDi: 2") == printed([
      "A�[1A�B�\tC: wrong, too large",
      "Di: wrong, too large, same as A�[1A�B�\tC",
      "right 0, not simplified 0, wrong 2, blank 0, check by hand 0",
    ])
  })
}

test "a CR alone ends a line" with scenarios {
  with_tool(() => {
    input = "Ann: 7√2 = 5√2\rBo: √98\r  = 7√2\r\nCy: √50\n\rQuestion 2\r"
    expect run_command("mark 5√2 -", input: input) == printed(
      [
        "Ann: right; step 1 is wrong",
        "Bo: wrong, too large; step 1 is wrong",
        "Cy: right, not simplified: square factor",
        "line 6: unreadable",
        "right 1, not simplified 1, wrong 1, blank 0, check by hand 1",
      ],
      3,
    )
  })
}

test "two students on one line are left to be checked by hand" with scenarios {
  with_tool(() => {
    input = "Ann: 7√2 = 5√2Bo: √98 = 7√2\nCy: 7√2\nDi: 5√2\u{2028}Ed: √50\n= 5√2\n"
    expect run_command("mark 5√2 -", input: input) == printed(
      [
        "Ann: unreadable: a colon in step 2",
        "Cy: wrong, too large",
        "Di: unreadable: a colon in step 1",
        "right 0, not simplified 0, wrong 1, blank 0, check by hand 2",
      ],
      3,
    )
  })
}

table Ending | text: Str {
  lf         | "\n"
  cr_lf      | "\r\n"
  cr         | "\r"
}

// Each line has a text, whose # stands for its position, and an ending.
table Line | text: Str {
  right    | "s#: 2 = 1"
  wrong    | "s#: 2"
  working  | "= 3"
  stray    | "Question #"
  empty    | ""
}

type Lines = List<(Line, Ending)> where it.size <= 8

test "a class is marked alike with any mixture of line endings" (lines: Lines) with scenarios {
  var mixed = "", plain = ""
  for at, (line, ending) in lines {
    text = line.text.replace("#", "{at}")

    // The space keeps a CR and the next line's LF from being one ending.
    is_ambiguous = mixed.ends_with("\r") and text.is_empty() and ending == :lf
    mixed.add("{if is_ambiguous { " " } else { text }}{ending.text}")
    plain.add("{text}\n")
  }

  with_tool(() => {
    expect run_command("mark 1 -", input: mixed) == run_command("mark 1 -", input: plain)
  })
}

test "nobody is marked on another's answer, whatever lies between them" with scenarios {
  answers: List<Text> = ["", "1", "2 = 1", "1\n= 2", "x ="]
  between = each("", " ", "\t", "=", "\n", "\r", "\r\n", "\u{b}", "\u{85}", "\u{2028}", "\u{feff}")
  ann = "Ann: {each(answers)}"
  with_tool(() => {
    alone = run_command("mark 1 -", input: ann).stdout.lines()[0]
    for answer in answers {
      found = run_command("mark 1 -", input: "{ann}{between}Bo: {answer}")
      verdict = found.stdout.lines()[0]
      if found.stdout.contains("\nBo: ") {
        expect verdict == alone
      } else {
        expect verdict.starts_with("Ann: unreadable") and found.exit_code == 3
      }
    }
  })
}

test "a line that begins with == is neither working nor a student" with scenarios {
  with_tool(() => {
    input = "Ann: 5√2\n\n=== 2 ===\nBo: √50 == 5√2\n  == Set: B ==\n= 7\nCy: √50\n= = 5√2\n"
    expect run_command("mark 5√2 -", input: input) == printed(
      [
        "Ann: right",
        "line 3: unreadable",
        "Bo: right",
        "line 5: unreadable",
        "line 6: unreadable",
        "Cy: right",
        "right 3, not simplified 0, wrong 0, blank 0, check by hand 3",
      ],
      3,
    )
  })
}

test "a root times a fraction is simplified, even if the fraction's top is 1" with scenarios {
  with_tool(() => {
    input = """
      Ann: √2 × 1/2
      Bo: (√2 × 1)/2
      Cy: √8 × 1/4
      Di: √2 - √2 × 1/2
      Ed: 1√2/2
      Flo: 1 × √2/2
      Gus: √2 × 1 - √2/2
      """
    expect run_command("mark √2/2 -", input: input) == printed([
      "Ann: right",
      "Bo: right",
      "Cy: right, not simplified: square factor",
      "Di: right, not simplified: terms to collect",
      "Ed: right, not simplified: arithmetic left",
      "Flo: right, not simplified: arithmetic left",
      "Gus: right, not simplified: arithmetic left",
      "right 2, not simplified 5, wrong 0, blank 0, check by hand 0",
    ])
  })
}

test "a step to check doesn't hide a later wrong step" with scenarios {
  with_tool(() => {
    input = """
      Ann: x = 7√2 = 5√2
      Bo: x = √50 = y = 1/0 = 7√2
      Cy: x = 7√2
      Di: 7√2 = x = 6√2
      Ed: x = √50 = 5√2
      """
    expect run_command("mark 5√2 -", input: input) == printed(
      [
        "Ann: right; check step 1; step 2 is wrong",
        "Bo: wrong, too large; check step 1; step 4 is wrong",
        "Cy: wrong, too large, same as Bo; check step 1; step 2 is wrong",
        "Di: wrong, too large; step 1 is wrong",
        "Ed: right; check step 1",
        "right 2, not simplified 0, wrong 3, blank 0, check by hand 0",
      ],
      3,
    )
  })
}

test "the first wrong step is named, whatever comes before it" with scenarios {
  kinds: List<Text> = ["1", "2", "1/0", "x"]
  steps = [each(kinds), each(kinds), each(kinds)] + each(List<Text>(), ["1"], ["2"])
  wrong = steps.find_where(step => step is "2" | "1/0")
  to_check = steps[..wrong else steps.size].find("x")
  var remarks = List<Text>()
  if to_check is some(at) { remarks.push("check step {at + 1}") }
  if wrong is some(at) { remarks.push("step {at + 1} is wrong") }

  with_tool(() => {
    found = run_command("mark 1 -", input: "Ann: {steps.join(" = ")}")
    expect found.stdout.lines()[0].split_text("; ").list()[1..].join("; ") == remarks.join("; ")
    expect found.exit_code == if to_check is none and steps.last() != "x" { 0 } else { 3 }
  })
}

test "en dashes and no-break spaces are read, and shown as they were typed" with scenarios {
  with_tool(() => {
    input = """
      Ann–Marie: 3√2\u{a0}+\u{a0}2√2 = 5\u{2009}√2
      Bo: 7√2 – 2√2
      Cy: –5√2
      Di: 2\u{202f}1/2
      """
    expect run_command("mark '7√2 – 2√2' -", input: input) == printed(
      [
        "Ann–Marie: right",
        "Bo: right, not simplified: terms to collect",
        "Cy: wrong, too small",
        "Di: unreadable: expected +, -, * or /",
        "right 1, not simplified 1, wrong 1, blank 0, check by hand 1",
      ],
      3,
    )
    expect run_command("simplify -q '(√3\u{a0}–\u{a0}1)^–1'") == printed(["(1 + √3)/2"])
    expect run_command("simplify '–\u{a0}√2'") == printed(["–\u{a0}√2", "= -√2"])
    expect run_command("order -q '1\u{2009}– √2' –1") == printed(["  –1", "< 1\u{2009}– √2"])
    expect run_command("compare 1 '1 – x'")
      == refused(2, `can't read "1 – x" at column 5: expected a number, a bracket, √ or sqrt`)
  })
}
