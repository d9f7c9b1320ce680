// Chooses one formula to stand for all that are the same number, so that `==` can compare real
// numbers. Formulas are numbered, and the lowest number wins. Only proofs use this.
import ./formulas { Formula, converges, floor_root, is_same, roots_keep_order }
import ./limits { at_most_itself, same_chains }

spec fn pair(a: Int, b: Int) -> Int {
  opaque

  claim if a >= 0 and b >= 0 { result >= 0 }

  (a + b) * (a + b) + a
}

spec fn first_of(n: Int) -> Int {
  opaque

  claim 0 <= result <= max(n, 0)

  max(n, 0) - floor_root(n) * floor_root(n)
}

spec fn second_of(n: Int) -> Int {
  opaque

  claim result <= max(n, 0)

  floor_root(n) - first_of(n)
}

proof fn pair_splits(a: Int, b: Int) {
  require a >= 0, b >= 0
  claim first_of(pair(a, b)) == a and second_of(pair(a, b)) == b

  n = pair(a, b)
  unfold pair(a, b)
  if floor_root(n) > a + b {
    mul_monotonic(a + b + 1, floor_root(n), a + b + 1 + floor_root(n))
  }

  if floor_root(n) < a + b {
    mul_monotonic(floor_root(n) + 1, a + b, a + b + 1 + floor_root(n))
  }

  prove floor_root(n) == a + b
}

spec fn number_of(f: Formula) -> Int {
  claim result >= 0

  match f {
    :whole(n) => if n >= 0 { 7 * n } else { 1 - 7 * n }
    :negative(a) => 7 * number_of(a) + 2
    :reciprocal(a) => 7 * number_of(a) + 3
    :root(a) => 7 * number_of(a) + 4
    :sum(a, b) => 7 * pair(number_of(a), number_of(b)) + 5
    :product(a, b) => 7 * pair(number_of(a), number_of(b)) + 6
  }
}

spec fn numbered(n: Int) -> Formula {
  decreases max(n, 0)

  if n <= 0 { return :whole(0) }
  rest = n / 7
  match n % 7 {
    0 => :whole(rest)
    1 => :whole(-rest)
    2 => :negative(numbered(rest))
    3 => :reciprocal(numbered(rest))
    4 => :root(numbered(rest))
    5 => :sum(numbered(first_of(rest)), numbered(second_of(rest)))
    else => :product(numbered(first_of(rest)), numbered(second_of(rest)))
  }
}

proof fn reads_back(f: Formula) {
  claim numbered(number_of(f)) == f

  if f is :negative(a) | :reciprocal(a) | :root(a) { reads_back(a) }
  if f is :sum(a, b) | :product(a, b) {
    reads_back(a)
    reads_back(b)
    pair_splits(number_of(a), number_of(b))
  }
}

spec fn can_stand_for(n: Int, f: Formula) -> Bool {
  opaque
  converges(numbered(n)) and is_same(numbered(n), f)
}

// Returns the lowest number below `end` whose formula can stand for `f`, or else `end`.
spec fn lowest(f: Formula, end: Int) -> Int {
  claim if end >= 0 { 0 <= result <= end }
  claim result >= end or can_stand_for(result, f)
  claim every n in 0..result { not can_stand_for(n, f) }

  if end <= 0 { return 0 }
  found = lowest(f, end - 1)
  if can_stand_for(found, f) { found } else { end }
}

pub spec fn chosen(f: Formula) -> Formula {
  opaque
  numbered(lowest(f, number_of(f)))
}

proof fn lowest_is_found(f: Formula) {
  require converges(f)
  claim can_stand_for(lowest(f, number_of(f)), f)

  reads_back(f)
}

pub proof fn chosen_is_same(f: Formula) {
  require converges(f)
  claim converges(chosen(f)) and is_same(chosen(f), f)

  lowest_is_found(f)
}

pub proof fn same_are_chosen_alike(f: Formula, g: Formula) {
  require converges(f), converges(g), is_same(f, g)
  claim chosen(f) == chosen(g)

  (m, n) = (lowest(f, number_of(f)), lowest(g, number_of(g)))
  lowest_is_found(g)
  same_chains(numbered(n), g, f)
}
