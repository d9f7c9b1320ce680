import ./samples { Small, is_near, to_float }

fn Roots.of(edit self, whole: Int) -> Number { @root_of(Number.from_int(whole)) }

test "the root of a fraction agrees with floating point" (top: u16, bottom: u16) {
  if bottom == 0 { return }
  value = Fraction(Integer.from_int(top), Integer.from_int(bottom))
  root = with_roots((edit roots) => roots.root_of(:fraction(value)))
  expect is_near(to_float(root), (F64(top) / F64(bottom)).sqrt())
}

test "the product of two roots is the root of the product" (a: u8, b: u8) {
  with_roots((edit roots) => {
    product = roots.of(Int(a) * b)
    (x, y) = (roots.of(a), roots.of(b))
    expect x.times(y).equals(product)
  })
}

test "roots of numbers too large to factor still cancel, in any order" {
  (p, q, r) = (1_000_003, 1_000_033, 1_000_037)
  (a, b, c) =
    each((p * q, q * r, p * r), (p * p * q, q * r, r), (r, q * r, p * p * q), (p, q, p * q))
  with_roots((edit roots) => {
    (x, y, z) = (roots.of(a), roots.of(b), roots.of(c))
    expect x.times(y).times(z) is :fraction(_)
  })
}

test "the check refuses the negative root, and a near miss" {
  expect is_root_of(Number.from_int(3), Number.from_int(9))
  expect not is_root_of(Number.from_int(-3), Number.from_int(9))
  expect not is_root_of(Number.from_int(3), Number.from_int(10))
}

// Returns whole + multiple × √radicand.
fn Roots.binomial(edit self, whole: Int, multiple: Int, radicand: Int) -> Number {
  @of(radicand).times(Number.from_int(multiple)).plus(Number.from_int(whole))
}

test "√(a + b√r) unnests exactly when a² - b²r is a square, as the textbook says" {
  for r in [2, 3, 5, 6, 15] {
    for a in 1..=20 {
      for b in -4..=4 {
        norm = a * a - b * b * r
        if b == 0 or b < 0 and norm < 0 { continue }
        root = with_roots((edit roots) => {
          radicand = roots.binomial(a, b, r)
          roots.root_of(radicand)
        })

        expect (root.depth() == 1) == (norm > 0 and norm.isqrt().pow(2) == norm)
        expect is_near(to_float(root), (F64(a) + F64(b) * F64(r).sqrt()).sqrt())
      }
    }
  }
}

test "the root of a square times a whole number always unnests, to the nonnegative root" (
  coefficients: [Small; 7],
  scale: u8,
) {
  with_roots((edit roots) => {
    inner = roots.binomial(2, 1, 2)
    var units: List<Number> = [roots.root_of(inner)]
    for whole in [1, 2, 3, 6, 5, 35] { units.push(roots.of(whole)) }
    var base = Number.from_int(0)
    for at, unit in units {
      base = base.plus(unit.times(Number.from_int(coefficients[at])))
    }

    root = roots.root_of(base.squared().times(Number.from_int(scale)))
    expect root.equals(base.abs().times(roots.of(scale)))
  })
}

test "nested roots that don't unnest are still related to each other" (
  a: [Small; 2],
  b: [Small; 2],
) {
  with_roots((edit roots) => {
    (x, y) = (roots.binomial(a[0], a[1], 2).abs(), roots.binomial(b[0], b[1], 2).abs())
    product = roots.root_of(x.times(y))
    (x_root, y_root) = (roots.root_of(x), roots.root_of(y))
    expect x_root.times(y_root).equals(product)
  })
}
