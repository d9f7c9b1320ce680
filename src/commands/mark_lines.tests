// How mark reads a file's lines: their endings, names and headings.
import server/scenarios { run_command, write_file }
import ./running { printed, with_tool }

test "mark reads an untidy file, and goes on past what it can't read" with scenarios {
  with_tool(() => {
    lines = [
      "\u{feff}  Ann Lee :  √3/6 ",
      "",
      "Question 4",
      "Bo: 1/2√3",
      ": √3/6",
      "Ann Lee:1/√12",
      "Cy: √3:6",
      "Zoë: √(1 - √2)",
    ]

    write_file("class.txt", lines.join("\r\n"))
    expect run_command("mark √3/6 class.txt") == printed(
      [
        "Ann Lee: right",
        "line 3: unreadable",
        "Bo: unreadable: use brackets to show whether this is in the denominator",
        "line 5: unreadable",
        "Ann Lee: right, not simplified: root in a denominator",
        "Cy: unreadable: a colon in step 1",
        "Zoë: no value: it takes the square root of 1 - √2, which is negative",
        "right 1, not simplified 1, wrong 1, blank 0, check by hand 4",
      ],
      3,
    )
    input = concat([" \t\u{a0}\nZo", [0xeb], ": 1\nAl\u{a0}:\u{a0}1\n"])
    expect run_command("mark 1 -", input: input) == printed(
      [
        "line 2: unreadable",
        "Al: right",
        "right 1, not simplified 0, wrong 0, blank 0, check by hand 1",
      ],
      3,
    )
  })
}

test "a CR alone ends a line" with scenarios {
  with_tool(() => {
    input = "Ann: 7√2 = 5√2\rBo: √98\r  = 7√2\r\nCy: √50\n\rQuestion 2\r"
    expect run_command("mark 5√2 -", input: input) == printed(
      [
        "Ann: right; step 1 is wrong",
        "Bo: wrong, too large; step 1 is wrong",
        "Cy: right, not simplified: square factor",
        "line 6: unreadable",
        "right 1, not simplified 1, wrong 1, blank 0, check by hand 1",
      ],
      3,
    )
  })
}

table Ending | text: Str {
  lf         | "\n"
  cr_lf      | "\r\n"
  cr         | "\r"
}

// Each line has a text, whose # stands for its position, and an ending.
table Line | text: Str {
  right    | "s#: 2 = 1"
  wrong    | "s#: 2"
  working  | "= 3"
  stray    | "Question #"
  empty    | ""
}

type Lines = List<(Line, Ending)> where it.size <= 8

test "a class is marked alike with any mixture of line endings" (lines: Lines) with scenarios {
  var mixed = "", plain = ""
  for at, (line, ending) in lines {
    text = line.text.replace("#", "{at}")

    // The space keeps a CR and the next line's LF from being one ending.
    is_ambiguous = mixed.ends_with("\r") and text.is_empty() and ending == :lf
    mixed.add("{if is_ambiguous { " " } else { text }}{ending.text}")
    plain.add("{text}\n")
  }

  with_tool(() => {
    expect run_command("mark 1 -", input: mixed) == run_command("mark 1 -", input: plain)
  })
}

test "a name can't move the terminal's cursor" with scenarios {
  with_tool(() => {
    expect run_command("mark 1 -", input: "A\u{1b}[1A\u{8}B\u{9b}\tC: 2\nDi: 2") == printed([
      "A�[1A�B�\tC: wrong, too large",
      "Di: wrong, too large, same as A�[1A�B�\tC",
      "right 0, not simplified 0, wrong 2, blank 0, check by hand 0",
    ])
  })
}

test "a line that begins with == is neither working nor a student" with scenarios {
  with_tool(() => {
    input = "Ann: 5√2\n\n=== 2 ===\nBo: √50 == 5√2\n  == Set: B ==\n= 7\nCy: √50\n= = 5√2\n"
    expect run_command("mark 5√2 -", input: input) == printed(
      [
        "Ann: right",
        "line 3: unreadable",
        "Bo: right",
        "line 5: unreadable",
        "line 6: unreadable",
        "Cy: right",
        "right 3, not simplified 0, wrong 0, blank 0, check by hand 3",
      ],
      3,
    )
  })
}
