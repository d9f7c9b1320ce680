# Reviews

## 2027-01-07, second review, of d925557
**No bug was found.** This review looked where the one below didn't.

### What was tried
- Every string of two to six tokens from a set of 14, which is 8 million. `mark` agreed with a
  separate reader on which can be read, which have a value, and which side of the key each is on.
  The 70,464 with a value were also marked as right answers, and a sample of the reasons read by eye.
- 20,000 random expressions of deeply nested roots and quotients. Each line of working and each form
  had the right value, and each form simplified to itself and was plain `right`. 4,320 were rightly
  refused as having no value, and 29 printed too much to check.
- 1,500 sums of roots that share powers of primes above 1,000,000, each written in four ways, and
  100 runs of `order` on ties and on values too close for the bounds to part.
- Ramanujan's and Viète's nested roots, denominators with up to ten roots, odd values of
  `--time-limit`, whether it stops one huge division or root on time, and arguments that begin with `-`.
- For `mark`: classes of 100,000 (3 to 50 s), a file cut short or emptied during the run, and
  standard input that's a terminal, closed, or nonblocking and sent a byte at a time.

### For the owner to decide
These are in addition to the eight below, and none breaks a written rule. The key is `5√2`. The
first three give a misleading mark or count with exit code 0.

1. **Any label with a colon is taken for a student.** `Ann: 6/√2 + √8\n Answer: 5√2` gives
   `Ann: right, not simplified: root in a denominator`, and `Answer: right`. The headings
   `Date: 7/1/2027` and `Class: 10` count as two wrong answers, and `Bo: 10` is then `same as Class`.
   With `-q`, nothing shows it. Should an indented name be flagged?
2. **Two students on one line can be marked as one.** That happens when `cat` joins files that have no
   final newline, or when lines end in U+2028 or a vertical tab, as well as with CR (item 2 below).
   `Ann: 7√2 = 5√2` joined to `Bo: √98 = 7√2` gives `Ann: wrong, too large; step 1 is wrong`, and Bo
   isn't listed. Should a colon in any step always ask for a check?
3. **An exact answer followed by its rounded value is wrong.** `Ann: 5√2 = 7.07` gives
   `wrong, too small; step 2 is wrong`, and `5√2 ≈ 7.07` is unreadable. Should `≈` end an answer?
4. **A leading `x =` hides a wrong step.** `Ann: x = 7√2 = 5√2` gives `right; check step 1`, with exit
   code 3. A teacher who sees that step 1 is just `x` isn't told that step 2 is wrong.

## 2027-01-07, of 923c25b
**No bug was found.**

### What was tried
- About 100 odd expressions and command lines, the nesting limit, a sum of 70,000 roots, huge powers,
  known identities (Shanks's, Gauss's 17-gon, telescoping sums) and `order` on 3,050 answers with ties.
- 900 random nested values, some with primes above 1,000,000, each rewritten in six ways. They got
  one form unless it had the note, `mark` called that form plain `right`, and `same as` matched them
  all. Another 72 were skipped as too slow or too long.
- 1,500 rounds each of test/reference.py and test/classes.py with new seeds, and the 15 given cases.
- For `mark`: the edges of the seven reasons, every Unicode space around `=`, headings and notes
  among the answers, repeated names, Latin-1 and UTF-16, a byte-order mark in mid-file, a link, a
  pipe, a folder, its own output as input, a full or closed output, and signals.

### For the owner to decide
None of these breaks a written rule, but each could hurt a user. The first four can give a student
an unfair mark with exit code 0. `\n` and `\r` stand for line endings.

1. **A heading that begins with `=` joins the student above it.** With the key `5√2`,
   `Ann: 5√2\n\n=== 2 ===` gives `Ann: wrong, too small; step 2 is wrong`. A heading with words in it
   makes her answer unreadable. Should a line that begins with `==` carry on an answer?
2. **A file whose lines end in CR alone, as old Mac exports do, is one student's answer.** With the
   key `5√2`, `Ann: 7√2 = 5√2\rBo: √98 = 7√2\r` gives `Ann: wrong, too large; step 1 is wrong`. That
   is Bo's verdict, and Bo isn't listed or counted. If Ann has no wrong step, the exit code is 3.
   Should CR end a line, or make it unreadable?
3. **Some school notation is read another way, with no warning.** Should any of it be refused?

   | Written | May mean | Is read as |
   |-|-|-|
   | `√(1 - √2)²` | √2 - 1 | the square of a negative number's root, so it has no value |
   | `1·5` | 1.5 | 5 |
   | `0.1(6)` | 1/6 | 3/5 |
   | `1 (1/2)`, `2^1/2`, `2³√8` (already settled) | 3/2, √2, 4 | 1/2, 1, 16√2 |

4. **Two unsimplified kinds of answer are plain `right`, and a tidy one isn't.** `1.0√2` passes. So
   does `√1000039000207000297` for the key `1000003√1000033`, and `mark` has no note on a number
   that's too large to factor. `√2 × 1/3` has `arithmetic left`, though `√2 × 2/3` is `right`. That
   last one is the open question in NOTES.md.
5. **Working that begins below the name, with no `=`, isn't marked.** `Ann:\n 6/√2 + √8\n = 5√2`
   gives `Ann: blank` and two unreadable lines, with exit code 3. Should she be counted as blank?
6. **A no-break space or an en dash inside a step makes it unreadable,** as in `3√2 + 2√2` pasted from
   a word processor. The message, `expected +, -, * or /`, doesn't show what's wrong.
7. **Some long expressions are slow.** √(6 + √(6 + …)) is left intact at 26 roots deep, though 100
   roots of √(2 + √(2 + …)) take a second. A key that adds ten unrelated nested roots reduces in 3 s,
   but each right answer then takes 10 s to mark, even if it's the key's own standard form.
8. **Earlier answers can use up a later student's memory,** as README.md warns. With 128 MB and 100
   wrong answers of a million digits each, one answer that's otherwise `wrong` was `undecided`, and
   call stacks went to standard error.
