// Parts that touch face to face, and whose vertex numbers don't say which wall is whose.

import random
import /src/finishing/outcome { Repaired }
import /src/model/surface { Surface }
import /src/report { Report }
import /src/welding/layout { Layout }
import /src/welding/weld
import ./cells { Diagonals, in_patches, lattice, middle_of, outside_of, stack, touching_parts }
import ./shapes { Brick, Shape, at, block, bricks, circle, cube, is_solid, shape_of, two_cubes }

// Whether it holds this much, and nothing had to be patched or turned over.
fn is_intact(repaired: Repaired, volume: F64) -> Bool {
  repaired.is_watertight
    and shape_of(repaired).volume().is_near(volume, 1e-6)
    and not repaired.changes.any(change => change is :patched_hole(_) | :flipped_triangle(_))
}

test "stacked cubes come back whole, however they're split, ordered and numbered" {
  var rng = random.new(1)
  count = each(2, 3, 4)
  var shape = stack(count, each(Diagonals.all), edit rng)
  if each(false, true) { shape = shape.shuffled(edit rng) }

  repaired = each(shape.soup(), shape.shared_by_place()).repaired()
  expect is_intact(repaired, F64(1000 * count * count * count)) and repaired.problems.is_empty()
}

test "a space that cubes seal between them stays empty" {
  var rng = random.new(1)
  shape = stack(3, each(Diagonals.all), edit rng).without(number => number / 12 == 13)
  repaired = shape.shuffled(edit rng).soup().repaired()
  expect is_intact(repaired, 26_000) and shape_of(repaired).depth_at(at(15, 15, 15)) == 0.0
}

test "a hollow through stacked cubes stays hollow" {
  var rng = random.new(1)
  shape = stack(2, each(Diagonals.all), edit rng).plus(cube(2, 18).inside_out())
  repaired = shape.soup().repaired()
  expect is_intact(repaired, 3904) and shape_of(repaired).depth_at(at(5, 5, 5)) == 0.0
}

test "a part that's given twice, or with both sides, comes back once" {
  again = each(cube(0, 10), cube(0, 10).inside_out())
  repaired = cube(0, 10).plus(again).soup().repaired()
  expect is_solid(repaired, 1000) and repaired.triangles.size == 12
}

test "cubes come back whole when one patch has a face of each at an edge that they share" {
  pair = cube(0, 10).plus(block(at(10, 10, 0), at(20, 20, 10)))
  (one, other) = (each(0..64), each(1, 4, 5))
  is_in_first = List.filled_by(24, number => ((one + 64 * other) >> (number / 2)) % 2 == 1)
  first = pair.without(number => not is_in_first[number]).shared_by_place()
  second = pair.without(number => is_in_first[number]).shared_by_place()
  expect is_intact(first.plus(second).repaired(), 2000)
}

fn expect_the_same_solid(seed: u32) {
  var rng = random.new(seed), design = cube(20, 21)
  loose_share = [0.0, 0.5, 1.0][rng.below(3)]
  var parts = touching_parts(edit rng)

  // They may lie in another part's hollow, against its walls. One core could be the hollow's second
  // side.
  if parts.size > 1 and rng.chance(0.3) {
    hollow = if rng.chance(0.5) { cube(0, 12) } else { outside_of(lattice(false), edit rng) }
    parts.push(cube(-3, 15).plus(hollow.inside_out()))
  }

  for part in parts {
    design = design.plus(if rng.chance(loose_share) { part.soup() } else { part })
  }

  if rng.chance(0.3) { design = design.shared_by_place() }
  if rng.chance(0.5) { design = design.askew(edit rng) }

  repaired = design.shuffled(edit rng).repaired()
  expect is_intact(repaired, design.volume())
  for _ in 0..10 {
    point = design.vertices[rng.below(design.vertices.size)]
      + at(rng.normal(), rng.normal(), rng.normal())
    expect shape_of(repaired).depth_at(point) == design.depth_at(point)
  }
}

test "undamaged parts come back as the same solid, however they touch" (seed: u32) {
  expect_the_same_solid(seed)
}

test "parts in a hollow aren't taken to be inside out because the hollow is larger" {
  expect_the_same_solid(each(310, 633, 6824, 8640))
}

// Triangles share vertices only if they face the same way, as in a file that has normals.
fn Shape.shared_by_normal(self) -> Shape {
  by_normal = @triangles.group_by(([a, b, c]) => {
    normal = (@vertices[b] - @vertices[a]).cross(@vertices[c] - @vertices[a])
    [normal.x, normal.y, normal.z].map(component => (component < 0.0, component > 0.0))
  })

  var shape = Shape { vertices: [], triangles: [] }
  for _, triangles in by_normal {
    shape = shape.plus(Shape { vertices: @vertices, triangles }.shared_by_place())
  }

  shape
}

fn are_patches_the_same_solid(seed: u32) -> Bool {
  var rng = random.new(seed), design = cube(20, 21)
  for part in touching_parts(edit rng) {
    design = design.plus(in_patches(part, rng.between(1, 6), edit rng))
  }

  if rng.chance(0.3) { design = design.shared_by_normal() }
  if rng.chance(0.5) { design = design.askew(edit rng) }
  is_intact(design.shuffled(edit rng).repaired(), design.volume())
}

test "undamaged parts come back as the same solid, however they're divided up" (seed: u32) {
  expect are_patches_the_same_solid(seed)
}

test "two walls that share vertices only with each other aren't taken for a part" (seed: u32) {
  var rng = random.new(seed)
  whole = stack(2, :random, edit rng)
  is_inside = List.filled_by(whole.triangles.size, number => {
    middle_of(whole.corner_points(number)).x == 10.0
  })

  walls = whole.without(number => not is_inside[number]).shared_by_place()
  given = whole.without(number => is_inside[number]).shared_by_place().plus(walls).askew(edit rng)
  repaired = given.repaired()
  expect is_intact(repaired, given.volume()) and repaired.problems.is_empty()
}

fn expect_overlaps_are_kept(seed: u32) {
  var rng = random.new(seed), design = cube(20, 21), seen = Set<List<Int>>()
  for _ in 0..rng.between(2, 8) {
    lows = List.filled_by(3, _ => rng.below(2))
    highs = lows.map(low => rng.between(low + 1, 2))
    if not seen.add(lows + highs) { continue }

    [low, high] = [lows, highs].map(ends => at(F64(ends[0]), F64(ends[1]), F64(ends[2]))) else never
    design = design.plus(block(low, high))
  }

  given = design.shuffled(edit rng)
  repaired = (if rng.chance(0.5) { given.soup() } else { given.shared_by_place() }).repaired()
  expect is_intact(repaired, design.volume())
}

test "parts that overlap, and share faces or edges too, keep all their faces" (seed: u32) {
  expect_overlaps_are_kept(seed)
}

// Where its two squares are split differently, a warped wall has a sliver of overlap or of space.
fn expect_warped_walls_are_kept(seed: u32) {
  var rng = random.new(seed)
  warp = [1e-9, 1e-5, 1e-3, 0.1, 1.0][rng.below(5)]
  warped = stack(3, :random, edit rng)
    .shared_by_place()
    .moved(point => { point + at(rng.float(), rng.float(), rng.float()) * warp })

  expect is_intact(warped.shuffled(edit rng).soup().repaired(), warped.volume())
}

test "cubes come back whole when their walls are warped" (seed: u32) {
  expect_warped_walls_are_kept(seed)
}

test "thin slices round one edge come back whole" {
  var pie = Shape { vertices: [at(0, 0, 0), at(0, 0, 1)], triangles: [] }
  for step, (x, y) in circle(10, 7000) {
    pie.vertices.push(at(x, y, 0))
    (here, there) = (u32(2 + step), u32(2 + (step + 1) % 7000))
    pie.triangles.extend([[0, there, here], [0, here, 1], [here, there, 1], [0, 1, there]])
  }

  var rng = random.new(1), report = Report {}
  model = pie.shuffled(edit rng).model()
  expect Surface(weld.weld(Layout(model), 0.0, 1_000_000, edit report)).shells.size == 7000
}

test "a stack that's wholly inside out is turned, and keeps its hollow" {
  var rng = random.new(1)
  shape = stack(3, each(Diagonals.all), edit rng).plus(cube(2, 28).inside_out())
  repaired = shape.inside_out().shuffled(edit rng).soup().repaired()
  expect repaired.is_watertight and shape_of(repaired).volume().is_near(27_000 - 17_576, 1e-6)
}

test "cubes of a stack that are given twice come back once" (seed: u32) {
  var rng = random.new(seed)
  (shape, share) = (stack(3, Diagonals.all[rng.below(3)], edit rng), [0.1, 0.5, 1.0][rng.below(3)])
  is_repeated = List.filled_by(27, _ => rng.chance(share))
  given = shape.plus(shape.without(number => not is_repeated[number / 12])).shuffled(edit rng)
  repaired = each(given.soup(), given.shared_by_place()).repaired()
  expect is_intact(repaired, 27_000) and repaired.triangles.size == 27 * 12
}

fn expect_one_fault_is_mended(seed: u32) {
  var rng = random.new(seed)
  shape = stack(3, Diagonals.all[rng.below(3)], edit rng)
  chosen = rng.below(27 * 12)
  damaged = match rng.below(4) {
    0 => shape.without(number => number == chosen)
    1 => shape.flipped(number => number == chosen)
    2 => shape.plus(shape.without(number => number != chosen))
    else => shape.plus(shape.without(number => number != chosen).inside_out())
  }

  repaired = damaged.shuffled(edit rng).soup().repaired()
  expect repaired.is_watertight and shape_of(repaired).volume().is_near(27_000, 1e-6)
}

test "one missing, flipped or repeated triangle doesn't spoil a stack" (seed: u32) {
  expect_one_fault_is_mended(seed)
}

fn expect_both_sides_count_once(seed: u32) {
  var rng = random.new(seed)
  (count, share) = (rng.between(2, 5), [0.1, 0.5, 1.0][rng.below(3)])
  is_missing = List.filled_by(count * count * count, n => n > 1 and rng.chance(0.1))
  is_doubled = is_missing.map(_ => rng.chance(share))
  whole = stack(count, Diagonals.all[rng.below(3)], edit rng)
  design = whole.without(number => is_missing[number / 12])
  backs = whole.without(number => is_missing[number / 12] or not is_doubled[number / 12])

  repaired = design.plus(backs.inside_out()).shuffled(edit rng).soup().repaired()
  expect is_solid(repaired, design.volume()) and repaired.triangles.size == design.triangles.size
}

test "cubes of a stack that have both sides of each face come back once" (seed: u32) {
  expect_both_sides_count_once(seed)
}

test "the back of half a part isn't made into another part" {
  pair = two_cubes()
  backs = cube(0, 10).without(number => number / 2 is 1 | 3 | 5).inside_out()
  expect is_solid(pair.plus(backs).soup().repaired(), 2000)
}

test "cubes that exactly fill another part's hollow aren't taken to have both sides" {
  var rng = random.new(1)
  core = stack(2, :same, edit rng)
  skin = core.without(number => {
    middle = middle_of(core.triangles[number].map(corner => core.vertices[corner]))
    (middle - at(10, 10, 10)).max_abs_component() < 9.0
  })

  coat = cube(-5, 25).plus(skin.inside_out())
  expect is_intact(coat.plus(core).shuffled(edit rng).soup().repaired(), 27_000)
}

fn expect_hollow_along_walls_is_kept(seed: u32) {
  var rng = random.new(seed), hollow = Brick { low: [3.0; 3], high: [9.0; 3] }
  for axis in 0..3 {
    if rng.chance(0.3) { hollow.low[axis] = 6 } else if rng.chance(0.3) { hollow.high[axis] = 6 }
  }

  // A hollow that's just where a part is would be that part's second side.
  parts = bricks(rng.below(300), edit rng)
  if parts.has(hollow) { return }

  var design = hollow.shape().inside_out()
  for part in parts { design = design.plus(part.shape()) }
  expect is_intact(design.shuffled(edit rng).soup().repaired(), design.volume())
}

test "a hollow stays hollow where it shares faces and edges with the parts" (seed: u32) {
  expect_hollow_along_walls_is_kept(seed)
}

test "hollows that touch each other stay hollow" {
  var rng = random.new(1)
  shape = cube(-5, 35).plus(stack(each(2, 3), each(Diagonals.all), edit rng).inside_out())
  expect is_intact(shape.shuffled(edit rng).soup().repaired(), shape.volume())
}

test "a hinge whose halves are stacks keeps its gap" {
  var rng = random.new(1)
  half = stack(2, each(Diagonals.all), edit rng)
  gap = each(0.2, 1e-3)
  hinge = half.plus(half.moved(point => point + at(20.0 + gap, 0, 0)))
  repaired = hinge.shuffled(edit rng).soup().repaired(weld_distance: 1.0)
  expect is_solid(repaired, 16_000) and shape_of(repaired).solid_parts() == 16
}

test "telling parts apart says so if it gives up" {
  var rng = random.new(1), report = Report {}
  _ = weld.weld(Layout(stack(2, :same, edit rng).soup().model()), 0.0, 10, edit report)
  expect report.problems == [:welding_gave_up]
}
