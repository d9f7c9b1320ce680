// Numbers for generated tests, and their values in floating point as a plain model.
import ./number { Number, Root }

pub type Small = Int where -4 <= it <= 4

// The coefficients of 1, √2, √3, √6, √(2 + √2) and √3 × √(2 + √2).
pub data Sample { coefficients: [Small; 6] }

fn root(depth: Int, id: Int, radicand: Number) -> Number {
  Number.from_root(Frozen.of(Root(depth, id, radicand)))
}

pub fn Sample.number(self) -> Number {
  (two, three) = (root(1, 0, Number.from_int(2)), root(1, 2, Number.from_int(3)))
  nested = root(2, 1, two.plus(Number.from_int(2)))
  var total = Number.from_int(0)
  for at, unit in [Number.from_int(1), two, three, two.times(three), nested, nested.times(three)] {
    total = total.plus(unit.times(Number.from_int(@coefficients[at])))
  }

  total
}

pub fn Sample.float(self) -> F64 {
  nested = 2.0 + F64(2).sqrt()
  var total = 0.0
  for at, square in [1.0, 2.0, 3.0, 6.0, nested, 3.0 * nested] {
    total += F64(@coefficients[at]) * square.sqrt()
  }

  total
}

pub fn to_float(number: Number) -> F64 {
  match number {
    :fraction(value) => value.top.divide_to_float(value.bottom) else panic("a small fraction")
    :surd(surd) =>
      to_float(surd.plain) + to_float(surd.multiple) * to_float(surd.root.radicand).sqrt()
  }
}

pub fn is_near(a: F64, b: F64) -> Bool { (a - b).abs() <= 1e-7 * (1.0 + b.abs()) }
