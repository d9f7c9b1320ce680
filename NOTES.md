# Notes

## Rules that must always hold
1. A standard form, and each line of its working, has exactly the value of what was typed.
2. Two values are called equal, unequal, smaller or larger only if they are, however close together
   they lie. That includes marking an answer or a step right or wrong against the key. No rounded
   decimal decides it, though exact bounds that don't overlap may show an order.
3. An expression that can't be reduced is left intact, and that is never a reason to call it unequal.
4. A square root is always the nonnegative one, including after unnesting.
5. A standard form has no root in its denominator, and no root that could be unnested.
6. An expression that divides by zero or takes the root of a negative number gets no value, however
   well that is hidden.
7. Each student is marked on their own answer alone. Nothing in another's lines stops the marking or
   changes the verdict, apart from `same as`.
8. Given time, the key's standard form is always marked plain `right`.
9. Where a student with several steps is marked right or wrong, the first step that can be shown
   wrong is named, whatever comes before it.
10. An answer gets the same verdict on one line or several, whether they end in LF, CR LF or CR,
    whichever spaces of category Zs it has, and whether its minus signs are `-`, `−` or en dashes.

## Other rules

### Expressions
- Up to 499 brackets and root signs can be open at once, and an exponent has to fit in 64 bits.
  `2^3^2` is refused.
- If an expression on the command line can't be read or is found to have no value, nothing is
  printed but that message. One that runs out of time or memory before that's found is left intact.
- An expression that's shown as typed keeps its own minus signs and Unicode spaces.

### The standard form and the working
- A "simple form" of a root inside a root is one with fewer levels of square roots. No other kind of
  root is used, so √(4 + 3√2) stays, and √√2 + √√8 becomes it.
- Prime factors are looked for up to 1,000,000. So a square factor can only be missed where what's
  left of a number is above 10¹⁸, as in √(1000003² × 1000033). The exit code is still 0.
- A nested root's multiplier goes under the root unless it's a fraction, so (1 + √2)√(2 + √2) is
  √(10 + 7√2).
- Terms go by depth, and plain roots by size, except that the first positive term goes in front.
- A sign-flipped partner is taken positive, so 1 + √2 is multiplied by √2 - 1.

### Comparing and ordering
- A comparison shows squaring if that ends within 8 rounds, with at most 6 terms in each. Otherwise
  it shows a fraction that lies between the two.
- Bounds on an expression that wasn't reduced go to 4,096 binary places, and no further.
- `order` lists an answer that it can't place last, after a `?`. That includes one that wasn't
  reduced and that bounds can't show to have a value, even by itself.

### Time and memory
- The time limit is for each attempt: reducing an expression, comparing two by algebra, bounding
  them, reading a student's step, or looking for the reason why it isn't simplified. An attempt also
  gives up at 2 GiB of memory, or a quarter of what the process may use if that's less. Neither limit
  writes anything to standard error.
- The work more than doubles with each unrelated nested root, so a sum of twelve such as
  √(1 + √2) + √(1 + √3) + √(1 + √5) is left intact after 10 seconds.
- Wording the working counts as part of reducing, so `-q` can settle what runs out of time without
  it. Printing has no limit, and takes seconds for a gap's fraction with millions of digits.

### Marking
- The key is read and reduced before the file is opened. If it can't be reduced in time, bounds can
  still show that an answer is wrong, but none is right.
- An answer that equals the key is `undecided` if the search for a reason runs out. So is a step that
  overflows the stack, which is logged to standard error like a fault of the program.
- An `unreadable` or `undecided` answer can have a wrong step named too, unless it has a colon.
- An answer that wasn't reduced is never `same as` another, and no other is the same as it.
- A control character in a name, other than a tab, is printed as �, so that it can't rub out another
  student's verdict on a terminal.
- A step that's written just as the key's standard form, with any kind of space and minus sign, is
  read however deeply it's nested. That form can have twice as many brackets and root signs open as
  the key does.

### Why an answer isn't simplified
- Products and divisions group from the left, so `1/2 * √3` is a fraction times a root. A fraction
  there is one whole number over another, and `2.0` is a decimal and not a whole number.
- A root times a 0 or a 1 has `arithmetic left`, in either order, unless that number is the top of a
  fraction. So `1√2/2`, `1 × √2/2` and `(3 + √2 × 1)/2` have it, while `(√2 × 1)/2` is plain `right`
  and in `√2 × 1/1` the `fraction cancels`. `01` counts as 1, but the decimal `1.0` doesn't.
- The brackets in `3(√2/2)` aren't spare, so it has `arithmetic left`, while `3√2/2` is plain `right`.
- `square factor` searches each root by itself. So it misses a prime above 1,000,000 that `simplify`
  only finds because another root shares it.
- "A root of 0, of 1" goes by what's written, so the reason for √(3 - 2) is `root unnests`.
