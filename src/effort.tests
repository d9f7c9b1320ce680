import sim

fn half_of(number: Int) -> Int {
  if number % 2 == 1 { panic("it's odd") }
  number / 2
}

test "a panic in an attempt ends only the work that contains it" {
  sim.allow_panics(2)
  expect contain(() => attempt(1s, () => half_of(3))) is none
  expect contain(() => attempt(1s, () => half_of(4))) is some(some(2))
}
