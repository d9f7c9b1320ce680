// The reason that mark gives when a right answer isn't simplified.
import server/scenarios { run_command }
import ./running { printed, with_tool }

test "mark gives the first reason why a right answer isn't simplified" with scenarios {
  with_tool(() => {
    input = """
      a: (√6 + √2)/2
      b: √2/2 + √6/2
      c: 0.5√2 + (1/2)√6
      d: -(-(√6) - √2)/2
      e: (1 + √3)/√2
      f: (√6 - √2)^-1 * 2
      g: √(3/2) + √8/4
      h: √0.5 + √6/2
      i: √2(1 + √3)/2
      j: (√2 + √6)/(1 + 1)
      k: (√8/2 + √6)/2
      l: (√8 + √24)/4
      m: √(8 + 4√3)/2
      n: √(2 + √3)
      o: (3√2 + √6)/2 - √2
      p: 0 + (√2 + √6)/2
      q: (2√2 + 2√6)/4
      r: √2/2 + 3√6/6
      """
    expect run_command("mark '√(2 + √3)' -", input: input) == printed([
      "a: right",
      "b: right",
      "c: right",
      "d: right",
      "e: right, not simplified: root in a denominator",
      "f: right, not simplified: root in a denominator",
      "g: right, not simplified: fraction under a root",
      "h: right, not simplified: fraction under a root",
      "i: right, not simplified: arithmetic left",
      "j: right, not simplified: arithmetic left",
      "k: right, not simplified: arithmetic left",
      "l: right, not simplified: square factor",
      "m: right, not simplified: square factor",
      "n: right, not simplified: root unnests",
      "o: right, not simplified: terms to collect",
      "p: right, not simplified: terms to collect",
      "q: right, not simplified: fraction cancels",
      "r: right, not simplified: fraction cancels",
      "right 4, not simplified 14, wrong 0, blank 0, check by hand 0",
    ])
  })
}

test "mark finds those reasons under a root that doesn't unnest" with scenarios {
  with_tool(() => {
    input = """
      a: √(4 + 2√2)
      b: √(2√2 + 4)
      c: √2√(2 + √2)
      d: √(4 + √8)
      e: √(4 + √2 + √2)
      f: √(10 + 7√2) - √(2 + √2)
      g: √(4 + 2√2)/1
      h: √(4 + 2√2) - 10^-100
      """
    expect run_command("mark '√(2 + √2) + √(2 - √2)' -", input: input) == printed([
      "a: right",
      "b: right",
      "c: right, not simplified: arithmetic left",
      "d: right, not simplified: square factor",
      "e: right, not simplified: terms to collect",
      "f: right, not simplified: terms to collect",
      "g: right, not simplified: fraction cancels",
      "h: wrong, too small",
      "right 2, not simplified 5, wrong 1, blank 0, check by hand 0",
    ])
  })
}

test "mark doesn't pass a root times 0 or 1 as simplified" with scenarios {
  with_tool(() => {
    input = "Ann: 1√2\nBo: √2 × 1\nCy: -1√2 + 2√2\nDi: √2 + 0√3\nEd: 3√2 - 2√2\n= 1√2\n= √2\n"
    expect run_command("mark '3√2 - 2√2' -", input: input) == printed([
      "Ann: right, not simplified: arithmetic left",
      "Bo: right, not simplified: arithmetic left",
      "Cy: right, not simplified: arithmetic left",
      "Di: right, not simplified: arithmetic left",
      "Ed: right",
      "right 1, not simplified 4, wrong 0, blank 0, check by hand 0",
    ])
    halves = "Ann: 1√2/2\nBo: 1/2 × √2\nCy: (1/2)√2\nDi: 3(√2/6)\n"
    expect run_command("mark 1/√2 -", input: halves) == printed([
      "Ann: right, not simplified: arithmetic left",
      "Bo: right",
      "Cy: right",
      "Di: right, not simplified: arithmetic left",
      "right 2, not simplified 2, wrong 0, blank 0, check by hand 0",
    ])
  })
}

test "a root times a fraction is simplified, even if the fraction's top is 1" with scenarios {
  with_tool(() => {
    input = """
      Ann: √2 × 1/2
      Bo: (√2 × 1)/2
      Cy: √8 × 1/4
      Di: √2 - √2 × 1/2
      Ed: 1√2/2
      Flo: 1 × √2/2
      Gus: √2 × 1 - √2/2
      """
    expect run_command("mark √2/2 -", input: input) == printed([
      "Ann: right",
      "Bo: right",
      "Cy: right, not simplified: square factor",
      "Di: right, not simplified: terms to collect",
      "Ed: right, not simplified: arithmetic left",
      "Flo: right, not simplified: arithmetic left",
      "Gus: right, not simplified: arithmetic left",
      "right 2, not simplified 5, wrong 0, blank 0, check by hand 0",
    ])
  })
}

test "a multiplier's reason depends on how it's written, and not just on its value" with scenarios {
  with_tool(() => {
    input = """
      Ann: √2 × 1/1
      Bo: -(√2 × -1)/1
      Cy: √2 + √3 × 0/2
      Di: (√2 + √2 × 1)/2
      Ed: √2 × 0.5 + √2/2
      Flo: 2(√2/2)
      Gus: 1.0√2
        = = √2 × 2/2
       : √2
      = √2
      Hal: 1.0√2
      """
    expect run_command("mark √2 -", input: input) == printed(
      [
        "Ann: right, not simplified: fraction cancels",
        "Bo: right, not simplified: fraction cancels",
        "Cy: right, not simplified: terms to collect",
        "Di: right, not simplified: arithmetic left",
        "Ed: right, not simplified: terms to collect",
        "Flo: right, not simplified: arithmetic left",
        "Gus: right, not simplified: fraction cancels",
        "line 9: unreadable",
        "line 10: unreadable",
        "Hal: right",
        "right 1, not simplified 7, wrong 0, blank 0, check by hand 2",
      ],
      3,
    )
  })
}
