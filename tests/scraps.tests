import random
import /src/report { DroppedTriangle }
import ./shapes { cube, is_solid, shape_of, torus, two_cubes }
import ./warnings { but_for_guesses, but_for_pairs }

test "holes that touch at a vertex are patched one by one" {
  var rng = random.new(1)
  holed = cube(0, 10).without(number => number == 0 or number == 4)
  repaired = each(holed, holed.cracked(0.001, edit rng)).repaired()
  expect is_solid(repaired, 1000, tolerance: 1) and repaired.vertices.size == 8
  expect repaired.changes.count(change => change is :patched_hole(_)) == 2
}

test "a triangle that has lost all three neighbors is replaced by the patch" {
  whole = torus(10, 3, 12)
  repaired = whole.without(number => number is 1 | 23 | 25).repaired()
  expect is_solid(repaired, whole.volume(), tolerance: 10)
  expect repaired.changes.has(:dropped_triangle(DroppedTriangle { triangle: 0, reason: :scrap }))
}

test "a near copy of a triangle is dropped" (seed: u32) {
  var rng = random.new(seed), shape = cube(0, 10)
  shape.triangles.push(shape.triangles[rng.below(12)])
  given = shape.cracked(0.001, edit rng)
  repaired = but_for_guesses(given.repaired(), given)
  expect is_solid(repaired, 1000, tolerance: 1) and repaired.triangles.size == 12
}

test "parts that touch wall to wall keep their material" (seed: u32) {
  var rng = random.new(seed)
  pair = two_cubes().flipped(_ => rng.chance(0.5))
  given = each(pair.soup(), pair.cracked(0.001, edit rng))
  expect is_solid(but_for_pairs(but_for_guesses(given.repaired(), given)), 2000, tolerance: 1)
}

test "a model with cracks, flips and missing triangles is made solid" (seed: u32) {
  var rng = random.new(seed)
  whole = torus(10, 3, 12)
  damaged = whole.without(_ => rng.chance(0.05)).flipped(_ => rng.chance(0.5))
  repaired = each(damaged, damaged.cracked(0.002, edit rng)).repaired()
  expect is_solid(repaired, whole.volume(), tolerance: 0.02 * whole.volume())
  expect shape_of(repaired).solid_parts() == 1
}

test "a curved island in a hole isn't closed into a part of its own" {
  var rng = random.new(3840353978)
  expect shape_of(torus(10, 3, 12).without(_ => rng.chance(0.05)).repaired()).solid_parts() == 1
}
