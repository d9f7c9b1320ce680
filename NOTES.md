# Notes

## Rules that must always hold
1. A standard form, and each line of its working, has exactly the value of what I typed.
2. Two answers are called equal only if they are, however close together they lie.
3. Two answers are called unequal only if they are. One that can't be reduced is left intact, and
   that is never a reason to call it unequal.
4. When one answer is called smaller than another, it is. No rounded decimal decides that.
5. A square root is always the nonnegative one, including after unnesting.
6. A standard form has no root in its denominator, and no root that could be unnested.
7. An expression that divides by zero or takes the root of a negative number gets no value, however
   well that is hidden.
8. An answer or a step is marked right only if it exactly equals the key, and wrong only if it
   doesn't.
9. Nothing in one student's lines stops the marking or changes another's verdict, apart from
   `same as`.
10. Given time, the key's standard form is always marked plain `right`.
11. An answer gets the same verdict on several lines as it would on one.
12. No student is marked right or wrong on another student's answer.
13. Where a student with several steps is marked right or wrong, the first step that can be shown
    wrong is named, whatever comes before it.
14. A class gets the same verdicts whether its lines end in LF, CR LF or CR, whichever spaces of
    category Zs it has, and whether its minus signs are `-`, `−` or en dashes.

## Other rules
- Exact bounds aren't "a rounded decimal". Order may be found from fractions that are known to lie
  below and above each value, when the two ranges don't overlap. Equality is only found by algebra.
- A "simple form" of a root inside a root is one with fewer levels of square roots. No other kind of
  root is used, so √(4 + 3√2) stays, and √√2 + √√8 becomes it.
- A root with no simple form doesn't stop a comparison, but work that takes too long may leave one
  undecided. The work more than doubles with each unrelated nested root, so a sum of twelve such as
  √(1 + √2) + √(1 + √3) + √(1 + √5) is left intact after 10 seconds.
- Prime factors are looked for up to 1,000,000. So a square factor can only be missed where what's
  left of a number is above 10¹⁸, as in √(1000003² × 1000033). The form then comes with a note,
  which `-q` leaves out, and the exit code is 0.
- `2³√8`, `2 (1/2)` and `2^1/2` aren't refused as readable in two ways.
- In a standard form, a nested root's multiplier goes under the root unless it's a fraction, so
  (1 + √2)√(2 + √2) is √(10 + 7√2).
- Terms go by depth, and plain roots by size, except that the first positive term goes in front.
- A sign-flipped partner is taken positive, so 1 + √2 is multiplied by √2 - 1.
- A comparison shows squaring if that ends within 8 rounds, with at most 6 terms in each. Otherwise
  it shows a fraction that lies between the two.
- The time limit is for each attempt: reducing an expression, comparing two by algebra, or bounding
  them. An attempt also gives up at 2 GiB of memory, or a quarter of what the process may use if
  that's less. Neither limit writes anything to standard error.
- Wording the working counts as part of reducing, so `-q` can settle what runs out of time without
  it. Printing has no limit, and takes seconds for a gap's fraction with millions of digits.
- Bounds on an expression that wasn't reduced go to 4,096 binary places, and no further.
- `order` keeps equal answers in the order given, and lists one that it can't place last, after a `?`.
  That includes one that wasn't reduced and that bounds can't show to have a value, even by itself.
- If an expression on the command line can't be read or is found to have no value, nothing is
  printed but that message. One that runs out of time or memory before that's found is left intact.
- Up to 499 brackets and root signs can be open at once, and an exponent has to fit in 64 bits.
  `2^3^2` is refused.
- An expression that's shown as typed keeps its own minus signs and Unicode spaces. Other dashes,
  such as an em dash, and characters outside Zs, such as a zero-width space, are refused.

### Marking
- The key is read and reduced before the file is opened. If it can't be reduced in time, bounds can
  still show that an answer is wrong, but none is right.
- Names, answers and steps are trimmed of any Unicode space. Steps are numbered once the empty ones
  have been dropped.
- A line that begins with a single `=`, after any Unicode space, carries on the answer above it,
  across blank lines. A `==` heading, or a line with no name or no colon, ends that answer, and starts
  none. So each `=` line below it is unreadable too, and isn't given to an earlier student.
- Only the start of a line makes a heading. `= = 5√2` and `Bo: √50 == 5√2` just have an empty step.
- Invalid UTF-8 in any of a student's lines makes them all one `line N: unreadable`, as it would on
  one line. N is the line that has the name.
- A control character in a name, other than a tab, is printed as �, so that it can't rub out another
  student's verdict on a terminal.
- Reading a step is an attempt with its own limits, and so is looking for a REASON. An answer that
  equals the key is `undecided` if that search runs out.
- An `unreadable` or `undecided` answer can have a wrong step named too, unless it has a colon.
- A step that overflows the stack, or meets a fault of the program, is undecided too. The fault is
  logged to standard error, and the marking goes on.
- An answer that wasn't reduced is never `same as` another, and no other is the same as it.
- Products and divisions group from the left, so `1/2 * √3` is a fraction times a root. A fraction
  there is one whole number over another, and `2.0` is a decimal and not a whole number.
- A root times a whole number that's written as 0 or 1 has `arithmetic left`, in either order and
  with any sign. `01` counts as 1, but the decimal `1.0` and the fraction `1/1` don't.
- A root times one whole number over another is marked as it would be with the fraction first. So
  `√2 × 1/2` and `(√2 × 1)/2` are plain `right`, and in `√2 × 1/1` the `fraction cancels`. `1√2/2`,
  `1 × √2/2` and `(3 + √2 × 1)/2` have `arithmetic left`.
- The brackets in `3(√2/2)` aren't spare, so it has `arithmetic left`, while `3√2/2` is plain `right`.
- `square factor` searches each root by itself. So it misses a prime above 1,000,000 that `simplify`
  only finds because another root shares it.
- "A root of 0, of 1" goes by what's written, so the REASON for √(3 - 2) is `root unnests`.
- A step that's written just as the key's standard form, with any kind of space and minus sign, is
  read however deeply it's nested. That form can have twice as many brackets and root signs open as
  the key does.
