# Notes

## Open questions about the spec
- **Do exact bounds count as "a rounded decimal"?** We take it that they don't. Equality is only
  ever found by algebra. Order may be found from fractions that are known to lie below and above
  each value, and only when the two ranges don't overlap.
- **What is "a simple form" of a root inside a root?** We take it to be one with fewer levels of
  square roots. Other kinds of root aren't used, so √(4 + 3√2) stays, and isn't written as ∜2 + ∜8.
  It follows that √√2 + √√8 becomes √(4 + 3√2). Should a sum of fourth roots count as simpler?
- **When can't the command reduce an expression?** When a root has no simple form, which doesn't
  stop a comparison, or when the work takes too long, which may leave a comparison undecided.
  The work more than doubles with each unrelated nested root, so a sum of twelve such as √(1 + √2) +
  √(1 + √3) + √(1 + √5) is left intact after 10 seconds. Are longer answers than that expected?
- **Does every square factor have to come out?** We take it that a search up to 1,000,000 is enough.
  So √(1000003² × 1000033) keeps its square factor, with a note, or under `-q` with no note and exit
  code 0. Comparisons are still exact. A cleverer search would move the limit, and not remove it.
- **Should more be refused as readable in two ways?** `2³√8` is read as 2³ × √8 and not as a cube
  root, `2 (1/2)` as a product and not as two and a half, and `2^1/2` as half of 2¹. Refusing them
  would also refuse those who meant just that.

## Rules that must always hold
1. A standard form, and each line of its working, has exactly the value of what I typed.
2. Two answers are called equal only if they are, however close together they lie.
3. Two answers are called unequal only if they are. One that can't be reduced is left intact, and
   that is never a reason to call it unequal.
4. When one answer is called smaller than another, it is. No rounded decimal decides that.
5. A square root is always the nonnegative one, including after unnesting.
6. A standard form has no root in its denominator, and no root that could be unnested.
7. An expression that divides by zero or takes the root of a negative number gets no value, however
   well that is hidden.

## Other rules
- Prime factors are looked for up to 1,000,000. So a square factor can only be missed where what's
  left of a number is above 10¹⁸. The form then comes with a note, which `-q` leaves out.
- In a standard form, a nested root's multiplier goes under the root unless it's a fraction, so
  (1 + √2)√(2 + √2) is √(10 + 7√2).
- Terms go by depth, and plain roots by size, except that the first positive term goes in front.
- A sign-flipped partner is taken positive, so 1 + √2 is multiplied by √2 - 1.
- A comparison shows squaring if that ends within 8 rounds, with at most 6 terms in each. Otherwise
  it shows a fraction that lies between the two.
- The time limit is for each attempt: reducing an expression, comparing two by algebra, or bounding
  them. An attempt also gives up at 2 GiB of memory, or a quarter of what the process may use if
  that's less. Neither limit writes anything to standard error.
- Wording the working counts as part of reducing, so `-q` can settle what runs out of time without
  it. Printing has no limit, and takes seconds for a gap's fraction with millions of digits.
- Bounds on an expression that wasn't reduced go to 4,096 binary places, and no further.
- `order` keeps equal answers in the order given, and lists one that it can't place last, after a `?`.
  That includes one that wasn't reduced and that bounds can't show to have a value, even by itself.
- If any expression can't be read or is found to have no value, nothing is printed but that message.
  One that runs out of time or memory before that's found is left intact.
- Up to 499 brackets and root signs can be open at once, and an exponent has to fit in 64 bits.
  `2^3^2` is refused.
