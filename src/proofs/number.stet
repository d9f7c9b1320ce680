// The algebra behind each operation on plain + multiple × √r.
part of number

proof fn adds_by_parts(x: Number, y: Number) {
  claim if x is :surd(a) {
    x.real().plus(y.real())
      == a.plain.real().plus(y.real()).plus(a.multiple.real().times(a.root.real()))
  }

  claim if x is :surd(a) and y is :surd(b) and a.root == b.root {
    x.real().plus(y.real()) == a.plain.real()
      .plus(b.plain.real())
      .plus(a.multiple.real().plus(b.multiple.real()).times(a.root.real()))
  }

  if x is :surd(a) {
    (p, m, root) = (a.plain.real(), a.multiple.real(), a.root.real())
    algebra.sums_interchange(p, m.times(root), y.real(), whole(0))
    if y is :surd(b) {
      algebra.sums_interchange(p, m.times(root), b.plain.real(), b.multiple.real().times(root))
      real.times_distributes(root, m, b.multiple.real())
    }
  }
}

proof fn sum_splits(values: [Number], middle: Int) {
  require 0 <= middle <= values.size
  claim sum_of(values) == sum_of(values[..middle]).plus(sum_of(values[middle..]))

  if middle < values.size {
    before = values[..values.size - 1]
    sum_splits(before, middle)
    real.plus_regroups(
      sum_of(values[..middle]),
      sum_of(before[middle..]),
      values[values.size - 1].real(),
    )
  }
}

proof fn negates_by_parts(x: Number) {
  claim if x is :surd(a) {
    x.real().negated()
      == a.plain.real().negated().plus(a.multiple.real().negated().times(a.root.real()))
  }

  if x is :surd(a) {
    algebra.negated_sum(a.plain.real(), a.multiple.real().times(a.root.real()))
    algebra.times_negated(a.root.real(), a.multiple.real())
  }
}

proof fn times_any(p: Real, m: Real, root: Real, y: Real) {
  claim p.plus(m.times(root)).times(y) == p.times(y).plus(m.times(y).times(root))

  real.times_distributes(y, p, m.times(root))
  real.times_regroups(y, m, root)
}

// (p + m√r)(q + n√r) = (pq + mnr) + (pn + mq)√r
proof fn times_like(p: Real, m: Real, q: Real, n: Real, r: Real) {
  require whole(0).is_at_most(r)
  claim p.plus(m.times(r.root())).times(q.plus(n.times(r.root())))
    == p.times(q).plus(m.times(n).times(r)).plus(p.times(n).plus(m.times(q)).times(r.root()))

  root = r.root()
  real.root_squares_back(r)
  times_any(p, m, root, q)
  real.times_distributes(p.plus(m.times(root)), q, n.times(root))
  real.times_distributes(n.times(root), p, m.times(root))
  real.times_regroups(p, n, root)
  algebra.products_interchange(m, root, n, root)
  algebra.sums_interchange(
    p.times(q),
    m.times(q).times(root),
    m.times(n).times(r),
    p.times(n).times(root),
  )
  real.times_distributes(root, p.times(n), m.times(q))
}

proof fn multiplies_by_parts(x: Number, y: Number) {
  claim x.real().times(whole(0)) == whole(0), y.real().times(whole(0)) == whole(0)
  claim if x is :surd(a) {
    x.real().times(y.real())
      == a.plain.real().times(y.real()).plus(a.multiple.real().times(y.real()).times(a.root.real()))
  }

  claim if x is :surd(a) and y is :surd(b) and a.root == b.root {
    (p, m, q, n) = (a.plain.real(), a.multiple.real(), b.plain.real(), b.multiple.real())
    x.real().times(y.real()) == p.times(q)
      .plus(m.times(n).times(a.root.radicand.real()))
      .plus(p.times(n).plus(m.times(q)).times(a.root.real()))
  }

  algebra.times_zero(x.real())
  if x is :surd(a) {
    (p, m) = (a.plain.real(), a.multiple.real())
    times_any(p, m, a.root.real(), y.real())
    if y is :surd(b) {
      times_like(p, m, b.plain.real(), b.multiple.real(), a.root.radicand.real())
    }
  }
}

proof fn times_partner_is_norm(p: Real, m: Real, r: Real) {
  require whole(0).is_at_most(r)
  claim p.plus(m.negated().times(r.root())).times(p.plus(m.times(r.root())))
    == p.times(p).minus(m.times(m).times(r))

  real.root_squares_back(r)
  algebra.times_negated(r.root(), m)
  algebra.difference_of_squares(p, m.times(r.root()))
  algebra.products_interchange(m, r.root(), m, r.root())
}

proof fn shows_side(found: Bounds, scale: Scale, x: Real) {
  require found.contains(scale, x)
  claim if found.low.value() > 0 { whole(0).is_below(x) and not x.is_below(whole(0)) }
  claim if found.high.value() < 0 { x.is_below(whole(0)) and not whole(0).is_below(x) }

  (low, high, s) = (found.low.value(), found.high.value(), scale.value())
  algebra.ratio_sign(low, s)
  algebra.ratio_sign(high, s)
  if x.is_at_most(whole(0)) { real.order_chains(real.ratio(low, s), x, whole(0)) }
}
