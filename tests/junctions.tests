import random { Rng }
import /src/finishing/outcome { Repaired }
import /src/model/mesh { Point }
import ./cells { Numbering, renumbered }
import ./rules { swept }
import ./shapes {
  Shape, at, block, bricks, gridded_block, is_one_solid, is_solid, pipe, shape_of, tiled_block,
}
import ./warnings { patches_of }

fn random_steps(edit rng: Rng, most: Int = 4) -> [Int; 6] {
  var steps = [0; 6]
  for edit count in steps { count = 1 + rng.below(most) }
  steps
}

test "a finer side is joined to its neighbors by cutting them" {
  repaired = gridded_block(at(0, 0, 0), at(10, 10, 10), [2, 1, 1, 1, 1, 1]).repaired()
  expect is_solid(repaired, 1000) and repaired.triangles.size == 8 + 10 + 4
  expect repaired.changes.count(change => change is :cut_triangle(_)) == 4
  expect repaired.vertices.size == 8 + 5
}

test "sides with different grids are joined, with no patches and no slivers" (seed: u32) {
  var rng = random.new(seed)
  whole = gridded_block(at(0, 0, 0), at(10, 10, 10), random_steps(edit rng))
  damaged = whole.flipped(_ => rng.chance(0.5))
  repaired = each(damaged, damaged.cracked(0.0005, edit rng)).repaired()
  expect is_solid(repaired, 1000, tolerance: 1) and shape_of(repaired).solid_parts() == 1
  expect not repaired.changes.any(change => change is :patched_hole(_))
  expect shape_of(repaired).areas().all(area => area > 0.01)
}

test "a cut that's wide by chance is still made" {
  var rng = random.new(each(7686, 759786349))
  whole = gridded_block(at(0, 0, 0), at(10, 10, 10), random_steps(edit rng))
  repaired = whole.flipped(_ => rng.chance(0.5)).cracked(0.0005, edit rng).repaired()
  expect repaired.is_watertight and not repaired.changes.any(change => change is :patched_hole(_))
}

fn is_cleanly_joined(given: Shape) -> Bool {
  repaired = given.repaired()
  is_solid(repaired, 1000, tolerance: 1)
    and not repaired.changes.any(change => change is :patched_hole(_))
}

test "a cut that's only wider than the others by a file's rounding is made" {
  var rng = random.new(0)
  shape = gridded_block(at(0, 0, 0), at(10, 10, 10), [2, 5, 2, 2, 5, 5])
  expect is_cleanly_joined(shape.askew(edit rng))
}

test "a short edge that's slightly tilted is cut by a long one" {
  var shape = gridded_block(at(0, 0, 0), at(10, 10, 10), [25, 2, 2, 2, 2, 2])
  for number in 0..26 * 26 {
    shape.vertices[number].x = if number % 2 == 0 { 1e-4 } else { -1e-4 }
  }

  expect is_cleanly_joined(shape)
}

fn are_rough_sides_joined(seed: u32) -> Bool {
  var rng = random.new(seed)
  steps = random_steps(edit rng, most: [5, 12][rng.below(2)])
  (roughness, shift) = ([0.0, 1e-5, 5e-4][rng.below(3)], at([0.0, 100.0][rng.below(2)], 0, 0))
  rough = gridded_block(at(0, 0, 0), at(10, 10, 10), steps).moved(point => {
    point + at(rng.float(), rng.float(), rng.float()) * roughness + shift
  })

  is_cleanly_joined(rough.askew(edit rng).shuffled(edit rng))
}

test "sides are joined whatever their grids, however they're turned and rounded" (seed: u32) {
  expect are_rough_sides_joined(seed)
}

test "the halves of a hinge stay apart when their sides have different grids" (seed: u32) {
  var rng = random.new(seed)
  left = gridded_block(at(-10, 0, 0), at(-0.1, 10, 10), random_steps(edit rng))
  right = gridded_block(at(0.1, 0, 0), at(10, 10, 10), random_steps(edit rng))
  pair = left.plus(right)
  repaired = each(pair, pair.cracked(0.01, edit rng)).repaired(weld_distance: 0.3)
  expect is_solid(repaired, 1980, tolerance: 10) and shape_of(repaired).solid_parts() == 2
}

// It's tried as it is, and as shuffled loose triangles.
fn repaired_widely(given: Shape) -> Repaired {
  var rng = random.new(1)
  each(given, given.soup().shuffled(edit rng)).repaired(weld_distance: 0.5)
}

// Two cubes of 10, with a gap of 0.4.
fn tiled_hinge(has_other_diagonal: Bool) -> Shape {
  left = [(1, 3), (1, 5), (5, 4), (1, 1), (4, 1), (4, 1)]
  right = [(1, 2), (1, 1), (1, 1), (1, 1), (1, 1), (1, 1)]
  tiled_block(at(0, 0, 0), at(10, 10, 10), left, has_other_diagonal)
    .plus(tiled_block(at(10.4, 0, 0), at(20.4, 10, 10), right, has_other_diagonal))
}

test "a hinge with T-junctions stays free under a weld that's wider than its gap" {
  repaired = repaired_widely(tiled_hinge(each(false, true)))
  expect is_solid(repaired, 2000) and shape_of(repaired).solid_parts() == 2
  expect not has_a_flip(repaired)
}

test "a hinge with T-junctions loses only the stray beside it to a wide weld and a speck size" {
  hinge = tiled_hinge(each(false, true))
  stray = Shape { vertices: [at(30, 0, 0), at(30.3, 0, 0), at(30, 0.3, 0)], triangles: [[0, 1, 2]] }
  repaired = hinge.plus(stray).repaired(weld_distance: 0.5, speck_size: 1)
  expect swept(repaired) == [u32(hinge.triangles.size)]
  expect repaired.changes.count(change => change is :dropped_triangle(_)) == 1
  expect not has_a_flip(repaired) and patches_of(repaired).is_empty()
  expect is_solid(repaired, 2000) and shape_of(repaired).solid_parts() == 2
}

test "a box with T-junctions isn't doubled by a wide weld" {
  tiles = [(6, 5), (6, 5), (6, 6), (6, 6), (5, 1), (1, 5)]
  given = tiled_block(at(0, 0, 0), at(10, 10, 10), tiles, each(false, true))
  expect is_one_solid(repaired_widely(given), 1000, tolerance: 1e-6)
}

test "a plate with T-junctions keeps its volume under a weld that's wider than it's thick" {
  tiles = [(1, 1), (1, 3), (1, 1), (4, 4), (3, 1), (3, 1)]
  given = tiled_block(at(0, 0, 0), at(10, 10, 0.4), tiles, each(false, true))
  expect is_one_solid(repaired_widely(given), 40, tolerance: 1e-6)
}

fn any_tiled_block(low: Point, high: Point, edit rng: Rng) -> Shape {
  var tiles = [(1, 1); 6]
  for edit side in tiles { side = (rng.between(1, 7), rng.between(1, 7)) }
  tiled_block(low, high, tiles, rng.chance(0.5))
}

// Returns a model with T-junctions and a narrow gap or a thin wall, and how many shells it has.
fn narrow_design(gap: F64, edit rng: Rng) -> (Shape, Int) {
  is_tiled = rng.chance(0.5)
  (low, high) = (at(0, 0, 0), at(10, 10, 10))
  (boxes, has_a_hollow) = match rng.below(4) {
    0 => (copy [(low, at(10, 10, gap))][..], false)
    1 => (copy [(low, high), (at(10.0 + gap, 0, 0), at(20, 10, 10))][..], false)
    2 => (copy [(low, high), (low + at(gap, gap, gap), high - at(gap, gap, gap))][..], true)
    else => {
      steps = rng.between(3, 9)
      knuckle = pipe(3, 5, 10, steps).plus(pipe(1, 3.0 - gap, 10, steps))
      return (knuckle.with_junctions(100, edit rng), 2)
    }
  }

  var design = Shape { vertices: [], triangles: [] }
  for number, (from, to) in boxes {
    part = if is_tiled {
      any_tiled_block(from, to, edit rng)
    } else {
      block(from, to).with_junctions(20, edit rng)
    }

    design = design.plus(part.flipped(_ => has_a_hollow and number == 1))
  }

  (design, boxes.size)
}

const numberings: List<Numbering> = [:as_given, :shuffled(:loose), :shuffled(:by_place)]
const wide_enough: List<F64?> = [none, 0.05, 0.5, 1e9]

fn has_a_flip(repaired: Repaired) -> Bool {
  repaired.changes.any(change => change is :flipped_triangle(_))
}

// Whether some triangle is so thin that 32-bit rounding could have folded it.
fn has_a_hair(shape: Shape) -> Bool {
  areas = shape.areas()
  List.filled_by(areas.size, number => number).any(number => {
    [a, b, c] = shape.corner_points(number)
    areas[number] < 2e-5 * max((b - a).length(), (c - a).length())
  })
}

fn expect_junctions_change_nothing(seed: u32) {
  var rng = random.new(seed)
  (design, shells) = narrow_design([0.4, 0.2, 0.001][rng.below(3)], edit rng)
  is_rounded = rng.chance(0.5)
  given = renumbered(if is_rounded { design.askew(edit rng) } else { design }, numberings, edit rng)
  repaired = given.repaired(wide_enough[rng.below(wide_enough.size)])
  made = shape_of(repaired)
  expect repaired.is_watertight and made.solid_parts() >= shells
  expect made.volume().is_near(given.volume(), 0.001) and made.area().is_near(given.area(), 0.01)

  // Such a triangle may be flipped, patched or warned of, which leaves the solid as it is.
  if is_rounded and (has_a_hair(given) or has_a_hair(made)) { return }
  expect repaired.problems.is_empty() and repaired.rims.is_empty() and not has_a_flip(repaired)
  expect made.solid_parts() == shells
}

// This fails on the seeds 70662 and 82593, and on no other below 82,600, so a long random run may
// meet one. Both are plates 0.001 thick that were turned and rounded. That leaves slivers about as
// thin as the rounding, which can fold over, and the plate is then left leaking and reported.
// README.md gives that as a limit. The test doesn't excuse such leaks, since it would then miss new
// ones.
test "a model with only T-junctions is the same solid, however wide the weld" (seed: u32) {
  expect_junctions_change_nothing(seed)
}

test "a model with only T-junctions is the same solid, though its slivers are lost in the rounding" {
  expect_junctions_change_nothing(each(216, 1971, 2015, 16303, 30800))
}

test "a sliver that's cut and then dropped as a duplicate is reported only as dropped" {
  expect_junctions_change_nothing(20137)
}

fn repaired_bricks(seed: u32) -> Repaired {
  var rng = random.new(seed), design = Shape { vertices: [], triangles: [] }
  for brick in bricks(4, edit rng) {
    design = design.plus(brick.shape().with_junctions(rng.below(12), edit rng))
  }

  renumbered(design, numberings, edit rng).repaired(wide_enough[rng.below(wide_enough.size)])
}

fn is_the_whole_cube(repaired: Repaired) -> Bool {
  repaired.is_watertight and shape_of(repaired).volume().is_near(1728, 1e-6)
}

test "bricks that touch and have only T-junctions are the same solid" {
  repaired = repaired_bricks(u32(each(0..100)))
  expect is_the_whole_cube(repaired) and repaired.rims.is_empty() and not has_a_flip(repaired)
  expect repaired.problems.all(problem => problem is :guessed_walls(_))
}

test "two bricks with T-junctions are the same solid when they're turned and rounded" {
  var rng = random.new(each(0..30))
  pair = any_tiled_block(at(0, 0, 0), at(12, 12, 6), edit rng)
    .plus(any_tiled_block(at(0, 0, 6), at(12, 12, 12), edit rng))
  repaired = pair.askew(edit rng).repaired()
  expect repaired.is_watertight and shape_of(repaired).volume().is_near(1728, 0.001)
}

test "the flipped walls of unlike bricks aren't taken for T-junctions" {
  halves = block(at(0, 0, 6), at(6, 12, 12)).plus(block(at(6, 0, 6), at(12, 12, 12)))
  given = block(at(0, 0, 0), at(12, 12, 6)).plus(halves).flipped(number => number % 12 / 2 == 2)
  repaired = given.soup().repaired()
  expect is_the_whole_cube(repaired)
  expect not repaired.changes.any(change => change is :cut_triangle(_))
}

fn is_right_or_reported(repaired: Repaired) -> Bool {
  is_the_whole_cube(repaired) or repaired.problems.any(problem => problem is :guessed_walls(_))
}

test "bricks that touch and have T-junctions come out right, or are reported" (seed: u32) {
  expect is_right_or_reported(repaired_bricks(seed))
}

test "the bricks with T-junctions that were found to come out wrong are right or reported" {
  expect is_right_or_reported(repaired_bricks(each(7226, 28609, 29902, 32674)))
}

test "a hinge stays free if its T-junctions have hairline cracks, or it has a hole too" {
  var rng = random.new(each(0..20))
  pair = any_tiled_block(at(0, 0, 0), at(10, 10, 10), edit rng)
    .plus(any_tiled_block(at(10.2, 0, 0), at(20, 10, 10), edit rng))
  rough = pair.moved(point => point + at(rng.float(), rng.float(), rng.float()) * 1e-4)
  repaired = each(rough, pair.without(number => number == 0)).repaired(weld_distance: 0.5)
  expect is_solid(repaired, 1980, tolerance: 0.1) and shape_of(repaired).solid_parts() == 2
}
