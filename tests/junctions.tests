import random { Rng }
import ./shapes { Shape, at, gridded_block, is_solid, shape_of }

fn random_steps(edit rng: Rng, most: Int = 4) -> [Int; 6] {
  var steps = [0; 6]
  for edit count in steps { count = 1 + rng.below(most) }
  steps
}

test "a finer side is joined to its neighbors by cutting them" {
  repaired = gridded_block(at(0, 0, 0), at(10, 10, 10), [2, 1, 1, 1, 1, 1]).repaired()
  expect is_solid(repaired, 1000) and repaired.triangles.size == 8 + 10 + 4
  expect repaired.changes.count(change => change is :cut_triangle(_)) == 4
  expect repaired.vertices.size == 8 + 5
}

test "sides with different grids are joined, with no patches and no slivers" (seed: u32) {
  var rng = random.new(seed)
  whole = gridded_block(at(0, 0, 0), at(10, 10, 10), random_steps(edit rng))
  damaged = whole.flipped(_ => rng.chance(0.5))
  repaired = each(damaged, damaged.cracked(0.0005, edit rng)).repaired()
  expect is_solid(repaired, 1000, tolerance: 1) and shape_of(repaired).solid_parts() == 1
  expect not repaired.changes.any(change => change is :patched_hole(_))
  expect shape_of(repaired).areas().all(area => area > 0.01)
}

test "a cut that's wide by chance is still made" {
  var rng = random.new(each(7686, 759786349))
  whole = gridded_block(at(0, 0, 0), at(10, 10, 10), random_steps(edit rng))
  repaired = whole.flipped(_ => rng.chance(0.5)).cracked(0.0005, edit rng).repaired()
  expect repaired.is_watertight and not repaired.changes.any(change => change is :patched_hole(_))
}

fn is_cleanly_joined(given: Shape) -> Bool {
  repaired = given.repaired()
  is_solid(repaired, 1000, tolerance: 1)
    and not repaired.changes.any(change => change is :patched_hole(_))
}

test "a cut that's only wider than the others by a file's rounding is made" {
  var rng = random.new(0)
  shape = gridded_block(at(0, 0, 0), at(10, 10, 10), [2, 5, 2, 2, 5, 5])
  expect is_cleanly_joined(shape.askew(edit rng))
}

test "a short edge that's slightly tilted is cut by a long one" {
  var shape = gridded_block(at(0, 0, 0), at(10, 10, 10), [25, 2, 2, 2, 2, 2])
  for number in 0..26 * 26 {
    shape.vertices[number].x = if number % 2 == 0 { 1e-4 } else { -1e-4 }
  }

  expect is_cleanly_joined(shape)
}

fn are_rough_sides_joined(seed: u32) -> Bool {
  var rng = random.new(seed)
  steps = random_steps(edit rng, most: [5, 12][rng.below(2)])
  (roughness, shift) = ([0.0, 1e-5, 5e-4][rng.below(3)], at([0.0, 100.0][rng.below(2)], 0, 0))
  rough = gridded_block(at(0, 0, 0), at(10, 10, 10), steps).moved(point => {
    point + at(rng.float(), rng.float(), rng.float()) * roughness + shift
  })

  is_cleanly_joined(rough.askew(edit rng).shuffled(edit rng))
}

test "sides are joined whatever their grids, however they're turned and rounded" (seed: u32) {
  expect are_rough_sides_joined(seed)
}

test "the halves of a hinge stay apart when their sides have different grids" (seed: u32) {
  var rng = random.new(seed)
  left = gridded_block(at(-10, 0, 0), at(-0.1, 10, 10), random_steps(edit rng))
  right = gridded_block(at(0.1, 0, 0), at(10, 10, 10), random_steps(edit rng))
  pair = left.plus(right)
  repaired = each(pair, pair.cracked(0.01, edit rng)).repaired(weld_distance: 0.3)
  expect is_solid(repaired, 1980, tolerance: 10) and shape_of(repaired).solid_parts() == 2
}
