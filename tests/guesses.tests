// Damaged parts that touch, whose walls a repair has to guess at.

import random
import ./cells { stack }
import ./shapes { Shape, at, block, cube, is_solid, shape_of }

fn two_cubes() -> Shape { cube(0, 10).plus(block(at(10, 0, 0), at(20, 10, 10))) }

test "two loose cubes that have each lost a side are reported" {
  repaired = two_cubes().without(number => number is 10 | 11 | 18 | 19).soup().repaired()
  expect repaired.is_watertight and not repaired.problems.is_empty()
  expect is_solid(two_cubes().soup().repaired(), 2000)
}

test "eight damaged cubes come back whole or with a problem" (seed: u32) {
  var rng = random.new(seed)
  whole = stack(2, :random, edit rng)
  var is_lost = List.filled_by(96, number => number % 12 < 3)
  for part in 0..8 { rng.shuffle(edit is_lost[12 * part..12 * part + 12]) }

  given = each(whole.flipped(_ => rng.chance(0.05)).soup(), whole.without(n => is_lost[n]))
  repaired = given.shuffled(edit rng).repaired()
  expect shape_of(repaired).volume().is_near(8000, 1e-6) or not repaired.problems.is_empty()
}

test "eight undamaged cubes have no problem" (seed: u32) {
  var rng = random.new(seed)
  whole = stack(2, :random, edit rng)
  expect is_solid(each(whole, whole.soup()).shuffled(edit rng).repaired(), 8000)
}
