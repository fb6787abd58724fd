// Parts that touch face to face, and whose vertex numbers don't say which wall is whose.

import random { Rng }
import /src/outcome { Repaired }
import ./shapes { Shape, at, cube, is_solid, shape_of }

// How the two squares are split where cubes touch.
type Diagonals = same | crossing | random

// Cubes of side 10, `count` each way. They're numbered along x, then y, then z.
fn stack(count: Int, diagonals: Diagonals, edit rng: Rng) -> Shape {
  var shape = Shape { vertices: [], triangles: [] }
  for n in 0..count * count * count {
    var part = cube(0, 10)
    for side in 0..6 {
      is_recut = match diagonals {
        :same => false
        :crossing => side % 2 == 0
        :random => rng.chance(0.5)
      }

      if is_recut {
        ([a, b, c], [_, _, d]) = (part.triangles[2 * side], part.triangles[2 * side + 1])
        part.triangles[2 * side] = [a, b, d]
        part.triangles[2 * side + 1] = [b, c, d]
      }
    }

    corner = at(F64(n % count), F64(n / count % count), F64(n / count / count)) * 10
    shape = shape.plus(part.moved(point => point + corner))
  }

  shape
}

// Whether it holds this much, and nothing had to be patched or turned over.
fn is_intact(repaired: Repaired, volume: F64) -> Bool {
  repaired.is_watertight
    and shape_of(repaired).volume().is_near(volume, 1e-6)
    and not repaired.changes.any(change => change is :patched_hole(_) | :flipped_triangle(_))
}

test "stacked cubes come back whole, however they're split, ordered and numbered" {
  var rng = random.new(1)
  count = each(2, 3, 4)
  var shape = stack(count, each(Diagonals.all), edit rng)
  if each(false, true) { shape = shape.shuffled(edit rng) }

  repaired = each(shape.soup(), shape.shared_by_place()).repaired()
  expect is_intact(repaired, F64(1000 * count * count * count)) and repaired.problems.is_empty()
}

test "a space that cubes seal between them stays empty" {
  var rng = random.new(1)
  shape = stack(3, each(Diagonals.all), edit rng).without(number => number / 12 == 13)
  repaired = shape.shuffled(edit rng).soup().repaired()
  expect is_intact(repaired, 26_000) and shape_of(repaired).depth_at(at(15, 15, 15)) == 0.0
}

test "a hollow through stacked cubes stays hollow" {
  var rng = random.new(1)
  shape = stack(2, each(Diagonals.all), edit rng).plus(cube(2, 18).inside_out())
  repaired = shape.soup().repaired()
  expect is_intact(repaired, 3904) and shape_of(repaired).depth_at(at(5, 5, 5)) == 0.0
}

test "a part that's given twice, or with both sides, comes back once" {
  again = each(cube(0, 10), cube(0, 10).inside_out())
  repaired = cube(0, 10).plus(again).soup().repaired()
  expect is_solid(repaired, 1000) and repaired.triangles.size == 12
}
