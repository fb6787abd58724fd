import random
import ./shapes { Shape, at, block, cube, is_solid, shape_of }
import ./warnings { but_for_guesses }

test "parts that touch along an edge come out as two solids" (seed: u32) {
  var rng = random.new(seed)
  pair = cube(0, 10).plus(block(at(10, 10, 0), at(20, 20, 10))).flipped(_ => rng.chance(0.5))
  given = each(pair.soup(), pair.cracked(0.001, edit rng))
  repaired = but_for_guesses(given.repaired(), given)
  expect is_solid(repaired, 2000, tolerance: 1) and shape_of(repaired).solid_parts() == 2
}

test "a fin doesn't keep the body from closing" {
  fin = Shape { vertices: [at(0, 0, 0), at(10, 0, 0), at(5, -5, -5)], triangles: [[0, 1, 2]] }
  repaired = cube(0, 10).plus(fin).soup().repaired()
  expect repaired.problems == [:open_sheet(12)] and repaired.triangles.size == 13
}

// The outside of a set of unit cubes, as a soup.
fn voxels(cells: Set<(Int, Int, Int)>) -> Shape {
  var shape = Shape { vertices: [], triangles: [] }
  for (x, y, z) in cells {
    beside = [
      (x - 1, y, z),
      (x + 1, y, z),
      (x, y - 1, z),
      (x, y + 1, z),
      (x, y, z - 1),
      (x, y, z + 1),
    ]
    cell = cube(0, 1).moved(point => point + at(F64(x), F64(y), F64(z)))
    shape = shape.plus(cell.without(number => cells.has(beside[number / 2])))
  }

  shape.soup()
}

fn random_voxels_are_closed(seed: u32) -> Bool {
  var rng = random.new(seed), cells = Set.of([(0, 0, 0)])
  for n in 0..27 {
    if rng.chance(0.5) { cells.add((n % 3, n / 3 % 3, n / 9)) }
  }

  repaired = voxels(cells).repaired()
  repaired.is_watertight
    and shape_of(repaired).volume().is_near(F64(cells.size), 1e-9)
    and not repaired.changes.any(change => change is :patched_hole(_) | :flipped_triangle(_))
}

test "a model made of cubes is closed, wherever it touches itself" (seed: u32) {
  expect random_voxels_are_closed(seed)
}

// These have closed loops of edges with four faces, which no zip can start on.
expect random_voxels_are_closed(2887256934) and random_voxels_are_closed(4294901767)

test "two edges that are close by chance don't join parts that touch" {
  var rng = random.new(1879148888)
  pair = cube(0, 10).plus(block(at(10, 10, 0), at(20, 20, 10))).flipped(_ => rng.chance(0.5))
  given = pair.cracked(0.001, edit rng)
  expect is_solid(but_for_guesses(given.repaired(), given), 2000, tolerance: 1)
}
