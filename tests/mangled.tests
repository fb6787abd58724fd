// Inputs with no design to respect, which are held only to the rules that every repair is.

import random { Rng }
import /src/model/mesh { Point, Triangle }
import /src/report { Bridge, BuiltBridge }
import /src/stages
import ./litter { expect_just_specks_went, littered }
import ./rules { expect_rules_hold }
import ./shapes {
  Shape, at, bricks, circle, cube, gridded_block, lathed, mobius_strip, pipe, torus, wall,
}

type Small = u32 where it < 12

test "any numbers at all are handled" (
  vertices: List<Point>,
  corners: List<[Small; 3]>,
  distance: F64,
) {
  triangles: List<Triangle> = corners.map(([a, b, c]) => [u32(a), u32(b), u32(c)])
  weld_distance = if distance.is_finite() { distance.abs() } else { none }
  _ = Shape { vertices, triangles }.repaired(weld_distance)
}

const distances: List<F64?> = [none, 0.0, 0.05, 1.0, 1e300]

// On so few places, most edges are crowded, and most faces cross or lie along others.
fn try_a_heap(seed: u32) {
  var rng = random.new(seed), heap = Shape { vertices: [], triangles: [] }
  count = rng.between(4, 14)
  for _ in 0..count {
    heap.vertices.push(at(F64(rng.below(5)), F64(rng.below(2)), F64(rng.below(2))))
  }

  for _ in 0..rng.below(40) {
    heap.triangles.push([u32(rng.below(count)), u32(rng.below(count)), u32(rng.below(count))])
  }

  if rng.chance(0.5) { heap = heap.cracked(F64(rng.below(3)) / 50, edit rng) }
  _ = heap.repaired(distances[rng.below(distances.size)])
}

test "a heap of triangles on a small grid is handled" (seed: u32) { try_a_heap(seed) }
test "a cut triangle isn't dropped in part" { try_a_heap(4) }

const odd_numbers = [0.0, 1e-320, 1e-160, 3e38, -3e38, 1e300, F64.nan(), F64.infinity()]

fn mangle(edit shape: Shape, edit rng: Rng) {
  if shape.triangles.is_empty() { return }

  (triangle, vertex) = (rng.below(shape.triangles.size), rng.below(shape.vertices.size))
  match rng.below(8) {
    0 => shape = shape.without(_ => rng.chance(0.2))
    1 => shape = shape.flipped(_ => rng.chance(0.5))
    2 => shape = shape.cracked(F64(0.1).powi(rng.below(5)), edit rng)
    3 => shape = shape.plus(shape.without(_ => rng.chance(0.8)))
    4 => shape.triangles[triangle][rng.below(3)] = u32(vertex)
    5 => shape.vertices[vertex].x = odd_numbers[rng.below(odd_numbers.size)]
    6 => shape.vertices[vertex] = shape.vertices[rng.below(shape.vertices.size)]
    else => {
      scale = [1e-170, 1e-80, 1e-3, 1e3, 1e36][rng.below(5)]
      shape = shape.moved(point => point * scale)
    }
  }
}

fn mangled_model(edit rng: Rng) -> Shape {
  var shape = match rng.below(7) {
    0 => cube(0, 10).plus(cube(2, 8))
    1 => torus(10, 3, 5)
    2 => pipe(3, 5, 10, 4)
    3 => mobius_strip(8)
    4 => {
      var parts = cube(1, 11).inside_out()
      for brick in bricks(6, edit rng) { parts = parts.plus(brick.shape()) }
      parts.shared_by_place()
    }
    5 => wall(circle(10, 70), 0, 20)
    else => gridded_block(at(0, 0, 0), at(9, 9, 9), [1, 2, 3, 1, 2, 1])
  }

  for _ in 0..rng.below(6) { mangle(edit shape, edit rng) }
  shape
}

fn try_a_mangled_model(seed: u32) {
  var rng = random.new(seed)
  _ = mangled_model(edit rng).repaired(distances[rng.below(distances.size)])
}

test "a mangled model is handled" (seed: u32) { try_a_mangled_model(seed) }

test "a cut triangle isn't flipped in part" {
  try_a_heap(1854419391)
  try_a_mangled_model(1398232)
}

test "a wide weld may take a cut to another side of its triangle, or to a corner's place" {
  try_a_heap(each(4188486883, 9116, 34801))
}

// Nearly every triangle along the block's edges is cut.
fn try_mangled_junctions(seed: u32) {
  var rng = random.new(seed), shape = gridded_block(at(0, 0, 0), at(9, 9, 9), [1, 2, 3, 1, 2, 4])
  shape =
    shape.flipped(_ => rng.chance(0.5)).cracked([0.0, 0.001, 0.05, 0.1][rng.below(4)], edit rng)
  for _ in 0..rng.below(3) { mangle(edit shape, edit rng) }
  _ = shape.repaired(distances[rng.below(distances.size)])
}

test "triangles that are cut, moved and flipped are all accounted for" (seed: u32) {
  try_mangled_junctions(seed)
}

fn any_bridges(rims: Int, edit rng: Rng) -> List<Bridge> {
  List.filled_by(rng.below(8), _ => {
    Bridge { one: u32(rng.below(rims + 1)), other: u32(rng.below(rims + 1)) }
  })
}

// Bands that are turned on a small grid, so that rims are often in one plane or at one place.
fn turned_bands(edit rng: Rng) -> Shape {
  outline = List.filled_by(rng.between(2, 9), _ => (F64(rng.below(6)), F64(rng.below(3))))
  (steps, lost) = (rng.between(3, 6), outline.map(_ => rng.chance(0.4)))
  var shape = lathed(outline, steps).without(number => lost[number / (2 * steps)])
  if rng.chance(0.3) { mangle(edit shape, edit rng) }
  shape
}

test "any bridges leave the rims as they were, and those that are refused change nothing" (
  seed: u32,
) {
  var rng = random.new(seed)
  shape = if rng.chance(0.5) { mangled_model(edit rng) } else { turned_bands(edit rng) }
  distance = distances[rng.below(distances.size)]
  plain = shape.repaired(distance)
  asked = any_bridges(plain.rims.size, edit rng)
  var bridged = shape.repaired(distance, asked)
  expect bridged.rims.map(rim => rim.vertices) == plain.rims.map(rim => rim.vertices)

  var built = List<Bridge>()
  for edit change in bridged.changes {
    :built_bridge(bridge) = change else continue
    built.push(asked[bridge.place])
    change = :built_bridge(BuiltBridge { ..bridge, place: u32(built.size - 1) })
  }

  again = shape.repaired(distance, built)
  expect again.triangles == bridged.triangles and again.changes == bridged.changes
  expect again.problems == bridged.problems.filter(problem => problem is not :refused_bridge(_))
}

fn try_giving_up(seed: u32) {
  var rng = random.new(seed)
  shape = mangled_model(edit rng)
  (distance, max_steps) = (distances[rng.below(distances.size)], rng.below(1 << rng.between(6, 17)))
  expect_rules_hold(shape, stages.run(shape.vertices, shape.triangles, distance, max_steps))

  asked = any_bridges(4, edit rng)
  bridged = stages.run(shape.vertices, shape.triangles, distance, max_steps, asked)
  expect_rules_hold(shape, bridged, asked)
}

test "the rules hold wherever the stages give up" (seed: u32) { try_giving_up(seed) }

const speck_sizes = [1e-300, 0.5, 2.0, 6.0, 11.0, 1e300]

test "a mangled model loses just its specks, whatever the bridges" (seed: u32) {
  var rng = random.new(seed)
  model = if rng.chance(0.5) { mangled_model(edit rng) } else { turned_bands(edit rng) }
  var shape = littered(model, edit rng)
  if rng.chance(0.5) { mangle(edit shape, edit rng) }

  (distance, size) =
    (distances[rng.below(distances.size)], speck_sizes[rng.below(speck_sizes.size)])
  repaired = shape.repaired(distance, speck_size: size)
  expect_just_specks_went(shape.repaired(distance), repaired, size)

  bridged = shape.repaired(distance, any_bridges(repaired.rims.size, edit rng), size)
  expect rules.swept(bridged) == rules.swept(repaired)
  expect bridged.rims.map(rim => rim.vertices) == repaired.rims.map(rim => rim.vertices)
}

fn try_giving_up_on_specks(seed: u32) {
  var rng = random.new(seed)
  shape = littered(mangled_model(edit rng), edit rng)
  (size, max_steps) = (speck_sizes[rng.below(speck_sizes.size)], rng.below(1 << rng.between(6, 17)))
  repaired = stages.run(shape.vertices, shape.triangles, none, max_steps, speck_size: size)
  expect_rules_hold(shape, repaired, speck_size: size)
  expect_just_specks_went(
    stages.run(shape.vertices, shape.triangles, none, max_steps),
    repaired,
    size,
  )
}

test "only specks go, wherever the stages give up" (seed: u32) { try_giving_up_on_specks(seed) }

test "a crumb that's kept for want of time to place it is reported" {
  try_giving_up_on_specks(4294902272)
}
