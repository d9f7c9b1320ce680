# Reviews

## 2027-01-07, of 923c25b
**No bug was found.**

### What was tried
- About 100 odd expressions and command lines, the nesting limit, a sum of 70,000 roots, huge powers,
  known identities (Shanks's, Gauss's 17-gon, telescoping sums) and `order` on 3,050 answers with ties.
- 900 random nested values, some with primes above 1,000,000, each rewritten in six ways. They got
  one form unless it had the note, `mark` called that form plain `right`, and `same as` matched them
  all. Another 72 were skipped as too slow or too long.
- 1,500 rounds each of test/reference.py and test/classes.py with new seeds, and the 15 given cases.
- For `mark`: the edges of the seven reasons, every Unicode space around `=`, headings and notes
  among the answers, repeated names, Latin-1 and UTF-16, a byte-order mark in mid-file, a link, a
  pipe, a folder, its own output as input, a full or closed output, and signals.

### For the owner to decide
None of these breaks a written rule, but each could hurt a user. The first four can give a student
an unfair mark with exit code 0. `\n` and `\r` stand for line endings.

1. **A heading that begins with `=` joins the student above it.** With the key `5√2`,
   `Ann: 5√2\n\n=== 2 ===` gives `Ann: wrong, too small; step 2 is wrong`. A heading with words in it
   makes her answer unreadable. Should a line that begins with `==` carry on an answer?
2. **A file whose lines end in CR alone, as old Mac exports do, is one student's answer.** With the
   key `5√2`, `Ann: 7√2 = 5√2\rBo: √98 = 7√2\r` gives `Ann: wrong, too large; step 1 is wrong`. That
   is Bo's verdict, and Bo isn't listed or counted. If Ann has no wrong step, the exit code is 3.
   Should CR end a line, or make it unreadable?
3. **Some school notation is read another way, with no warning.** Should any of it be refused?

   | Written | May mean | Is read as |
   |-|-|-|
   | `√(1 - √2)²` | √2 - 1 | the square of a negative number's root, so it has no value |
   | `1·5` | 1.5 | 5 |
   | `0.1(6)` | 1/6 | 3/5 |
   | `1 (1/2)`, `2^1/2`, `2³√8` (already settled) | 3/2, √2, 4 | 1/2, 1, 16√2 |

4. **Two unsimplified kinds of answer are plain `right`, and a tidy one isn't.** `1.0√2` passes. So
   does `√1000039000207000297` for the key `1000003√1000033`, and `mark` has no note on a number
   that's too large to factor. `√2 × 1/3` has `arithmetic left`, though `√2 × 2/3` is `right`. That
   last one is the open question in NOTES.md.
5. **Working that begins below the name, with no `=`, isn't marked.** `Ann:\n 6/√2 + √8\n = 5√2`
   gives `Ann: blank` and two unreadable lines, with exit code 3. Should she be counted as blank?
6. **A no-break space or an en dash inside a step makes it unreadable,** as in `3√2 + 2√2` pasted from
   a word processor. The message, `expected +, -, * or /`, doesn't show what's wrong.
7. **Some long expressions are slow.** √(6 + √(6 + …)) is left intact at 26 roots deep, though 100
   roots of √(2 + √(2 + …)) take a second. A key that adds ten unrelated nested roots reduces in 3 s,
   but each right answer then takes 10 s to mark, even if it's the key's own standard form.
8. **Earlier answers can use up a later student's memory,** as README.md warns. With 128 MB and 100
   wrong answers of a million digits each, one answer that's otherwise `wrong` was `undecided`, and
   call stacks went to standard error.
