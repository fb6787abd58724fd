import random
import /src/finishing/outcome { Repaired }
import ./shapes { Shape, at, block, is_solid, pipe, shape_of, torus }
import ./warnings { but_for_pairs, but_for_the_pair }

// Two blocks, 10 long in x. The walls of their gap are triangles 2 and 3, and 12 and 13.
fn hinge(gap: F64, width: F64 = 10, height: F64 = 10) -> Shape {
  block(at(-10, 0, 0), at(-gap / 2, width, height))
    .plus(block(at(gap / 2, 0, 0), at(10, width, height)))
}

fn has_a_gap_at_zero(repaired: Repaired) -> Bool {
  repaired.triangles.all(triangle => {
    triangle.count(corner => repaired.vertices[corner].x < 0.0) is 0 | 3
  })
}

test "the halves of a hinge stay apart, however narrow the gap is and however wide the weld" {
  gap = each(0.2, 1e-3, 1e-9)
  shape = each(hinge(gap), hinge(gap).soup())
  repaired = shape.repaired(weld_distance: each(none, 1.0))
  expect is_solid(repaired, 2000.0 - 100.0 * gap) and has_a_gap_at_zero(repaired)
}

test "the halves of a hinge stay apart when every edge of both is cracked" (seed: u32) {
  var rng = random.new(seed)
  repaired =
    hinge(0.2).flipped(_ => rng.chance(0.5)).cracked(0.04, edit rng).repaired(weld_distance: 1.0)
  expect is_solid(repaired, 1980, tolerance: 20) and has_a_gap_at_zero(repaired)
}

test "the halves of a hinge stay apart when their cracks are nearly as wide as the gap" (
  seed: u32,
) {
  var rng = random.new(seed)
  repaired = hinge(0.2).cracked(0.15, edit rng).repaired(weld_distance: 1.0)
  expect shape_of(repaired).solid_parts() == 2
}

test "half of a hinge is still made whole if its narrowest cracks all lie together" {
  var rng = random.new(3514741059)
  repaired = hinge(0.2).cracked(0.15, edit rng).repaired(weld_distance: 1.0)
  expect shape_of(repaired).solid_parts() == 2
}

fn expect_holed_walls_stay_apart(seed: u32) {
  var rng = random.new(seed)
  (width, height) = [(10.0, 10.0), (100.0, 2.0)][rng.below(2)]
  holed = hinge(0.2, width, height).without(number => number is 2 | 3 | 12 | 13 and rng.chance(0.6))
  repaired = but_for_pairs(each(holed, holed.cracked(0.04, edit rng)).repaired(weld_distance: 1.0))
  expect is_solid(repaired, 19.8 * width * height, tolerance: 80) and has_a_gap_at_zero(repaired)
}

test "a hinge stays free whichever triangles the walls of its gap have lost" (seed: u32) {
  expect_holed_walls_stay_apart(seed)
}

test "a patch with one narrow crack isn't taken for a part" {
  expect_holed_walls_stay_apart(1761957501)
}

test "the halves of a hinge stay apart across a hairline gap, if any of its walls is left" {
  missing = each([2], [2, 3], [3], List<Int>()) + each([12], [13], List<Int>())
  repaired = but_for_pairs(hinge(0.001).without(number => missing.has(number)).repaired())
  expect is_solid(repaired, 1999.9) and has_a_gap_at_zero(repaired)
}

test "two thin leaves stay apart when one has lost its whole wall" {
  leaves = hinge(0.2, 100, 100).without(number => number is 2 | 3 | 12)
  repaired = but_for_the_pair(leaves.repaired(weld_distance: 1.0))
  expect is_solid(repaired, 198_000) and has_a_gap_at_zero(repaired)
}

test "thin leaves stay apart across a hairline, when one has lost its wall and the other a side" {
  leaves = hinge(0.01, 100, 100)
  repaired = leaves.without(number => number is 2 | 3 | 17).repaired()
  expect is_solid(repaired, leaves.volume()) and has_a_gap_at_zero(repaired)
}

test "a hinge with one wall stays free whichever triangle that half has lost, at any thickness" {
  (gap, width, height) = (each(0.2, 1e-3), each(10.0, 40.0, 100.0), each(10.0, 100.0))
  whole = hinge(gap, width, height)
  for lost in 12..24 {
    holed = whole.without(number => number is 2 | 3 or number == lost)
    for given in [holed, holed.soup()] {
      repaired = but_for_pairs(given.repaired(weld_distance: 2.0 * gap))
      expect is_solid(repaired, whole.volume()) and has_a_gap_at_zero(repaired)
    }
  }
}

test "a pin stays free in its knuckle when both are cracked and flipped" (seed: u32) {
  var rng = random.new(seed)
  knuckle = pipe(3, 5, 10, 8).plus(pipe(1, 2.9, 10, 8))
  damaged = knuckle.flipped(_ => rng.chance(0.5)).cracked(0.02, edit rng)
  repaired = damaged.repaired(weld_distance: 0.5)
  expect is_solid(repaired, knuckle.volume(), tolerance: 5)
    and shape_of(repaired).solid_parts() == 2
}

test "two rings with holes across a gap stay apart" (seed: u32) {
  var rng = random.new(seed)

  // A ring of six sides has a flat top and bottom.
  ring =
    torus(10, 3, 6).moved(point => at(point.z + 3.0 * F64(3).sqrt() / 2 + 0.05, point.x, point.y))
  pair = ring.plus(ring.moved(point => at(-point.x, point.y, point.z)))
  holed = pair.without(number => number % 12 / 2 == 4 and rng.chance(0.3))
  expect has_a_gap_at_zero(holed.cracked(0.02, edit rng).repaired(weld_distance: 0.5))
}

test "two ends with no wall left are welded across a hairline, and otherwise capped" {
  (gap, parts) = each((0.001, 1), (0.2, 2))
  ends = hinge(gap).without(number => number is 2 | 3 | 12 | 13)
  var repaired = ends.repaired(weld_distance: each(none, 1.0))
  if parts == 2 { repaired = but_for_the_pair(repaired) }
  expect is_solid(repaired, 2000.0 - 100.0 * gap, tolerance: 0.2)
  expect shape_of(repaired).solid_parts() == parts
}

test "two thin leaves with no wall left are joined only by a weld that's wider than their gap" {
  leaves = hinge(0.2, 100, 100).without(number => number is 2 | 3 | 12 | 13)
  expect has_a_gap_at_zero(leaves.repaired())
  expect shape_of(leaves.repaired(weld_distance: 1.0)).solid_parts() == 1
}
