import ./samples { is_near, to_float }

fn Roots.of(edit self, whole: Int) -> Number { @root_of(Number.from_int(whole)) }

test "the root of a fraction agrees with floating point" (top: u16, bottom: u16) {
  if bottom == 0 { return }
  value = Fraction(Integer.from_int(top), Integer.from_int(bottom))
  root = with_roots((edit roots) => roots.root_of(:fraction(value)))
  expect is_near(to_float(root), (F64(top) / F64(bottom)).sqrt())
}

test "the product of two roots is the root of the product" (a: u8, b: u8) {
  with_roots((edit roots) => {
    product = roots.of(Int(a) * b)
    (x, y) = (roots.of(a), roots.of(b))
    expect x.times(y).equals(product)
  })
}

test "roots of numbers too large to factor still cancel, in any order" {
  (p, q, r) = (1_000_003, 1_000_033, 1_000_037)
  (a, b, c) =
    each((p * q, q * r, p * r), (p * p * q, q * r, r), (r, q * r, p * p * q), (p, q, p * q))
  with_roots((edit roots) => {
    (x, y, z) = (roots.of(a), roots.of(b), roots.of(c))
    expect x.times(y).times(z) is :fraction(_)
  })
}

test "the check refuses the negative root, and a near miss" {
  expect is_root_of(Number.from_int(3), Number.from_int(9))
  expect not is_root_of(Number.from_int(-3), Number.from_int(9))
  expect not is_root_of(Number.from_int(3), Number.from_int(10))
}
