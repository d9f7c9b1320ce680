# Notes

## Open questions about the spec
- **Do exact bounds count as "a rounded decimal"?** We take it that they don't. Equality is only
  ever found by algebra. Order may be found from fractions that are known to lie below and above
  each value, and only when the two ranges don't overlap.
- **What is "a simple form" of a root inside a root?** We take it to be one with fewer levels of
  square roots. Other kinds of root aren't used, so √(4 + 3√2) stays, and isn't written as ∜2 + ∜8.
- **When can't the command reduce an expression?** When a root has no simple form, which doesn't
  stop a comparison, or when the work takes too long, which may leave a comparison undecided.

## Rules that must always hold
1. A standard form, and each line of its working, has exactly the value of what I typed.
2. Two answers are called equal only if they are, however close together they lie.
3. Two answers are called unequal only if they are. One that can't be reduced is left intact, and
   that is never a reason to call it unequal.
4. When one answer is called smaller than another, it is. No rounded decimal decides that.
5. A square root is always the nonnegative one, including after unnesting.
6. A standard form has no root in its denominator, and no root that could be unnested.
7. An expression that divides by zero or takes the root of a negative number gets no value, however
   well that is hidden.
