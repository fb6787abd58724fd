// Loose pieces that are smaller than the speck size.

import random
import /meshmend { Options }
import /src/finishing/outcome { Repaired }
import /src/report { Bridge, DroppedTriangle }
import /src/stages
import ./rules { expect_rules_hold, swept }
import ./shapes {
  Shape, at, block, bricks, crumb, cube, gridded_block, is_one_solid, is_solid, shape_of, two_cubes,
}
import ./warnings { patches_of }

fn stray() -> Shape {
  Shape { vertices: [at(20, 0, 0), at(20.3, 0, 0), at(20, 0.3, 0)], triangles: [[0, 1, 2]] }
}

fn littered() -> Shape { cube(0, 10).plus(stray()).plus(crumb()) }

fn numbers(from: u32, to: u32) -> List<u32> { List.filled_by(to - from, n => from + u32(n)) }

fn dropped_vertices(repaired: Repaired) -> List<u32> {
  repaired.changes.filter_map(change => if change is :dropped_vertex(at) { at } else { none })
}

test "a stray triangle and a crumb are swept away" {
  repaired = littered().repaired(speck_size: 1)
  expect is_solid(repaired, 1000) and shape_of(repaired) == cube(0, 10) and repaired.rims.is_empty()
  expect swept(repaired) == numbers(12, 25) and dropped_vertices(repaired) == numbers(8, 19)
  expect repaired.changes.size == 13 + 11
}

test "nothing is swept away by default" {
  repaired = littered().repaired(speck_size: each(0.0, -0.0))
  expect shape_of(repaired) == littered() and repaired.problems == [:open_sheet(12)]
  expect meshmend.repair(littered().vertices, littered().triangles, Options {}) == repaired
}

test "a piece that just reaches the size stays" {
  repaired = littered().repaired(speck_size: 0.5)
  expect is_solid(repaired, 1000.125) and repaired.triangles.size == 24 and swept(repaired) == [12]
}

test "a piece is measured along each axis, and not by its diagonal" {
  long = each(at(0.1, 0.1, 5), at(0.1, 5, 0.1), at(5, 0.1, 0.1))
  given = cube(0, 10)
    .plus(block(at(20, 0, 0), at(20, 0, 0) + long))
    .plus(block(at(30, 0, 0), at(30.9, 0.9, 0.9)))
  repaired = given.repaired(speck_size: 1)
  expect is_solid(repaired, 1000.05) and swept(repaired) == numbers(24, 36)
}

test "a model that comes as tiny loose triangles isn't a heap of specks" {
  var rng = random.new(each(1, 2, 3))
  fine = gridded_block(at(0, 0, 0), at(10, 10, 10), [20; 6])
  repaired = fine.shuffled(edit rng).cracked(0.0005, edit rng).repaired(speck_size: 1)
  expect is_solid(repaired, 1000, tolerance: 0.2) and repaired.triangles.size == 4800
  expect swept(repaired).is_empty()
}

test "a speck has no rim or patch" {
  repaired = crumb().topless().plus(cube(0, 10).topless()).repaired(speck_size: 1)
  expect is_solid(repaired, 1000) and swept(repaired) == numbers(0, 10) and repaired.rims.size == 1
  expect patches_of(repaired).map(patch => patch.triangle_count) == [2]
}

test "bridges go by the rims that are left" {
  given = stray()
    .plus(block(at(0, 0, 0), at(10, 10, 20)).topless())
    .plus(block(at(0, 0, 30), at(10, 10, 40)).bottomless())
  repaired = given.repaired(bridges: [Bridge { one: 0, other: 1 }], speck_size: 1)
  expect is_one_solid(repaired, 4000) and repaired.rims.size == 2
  expect repaired.rims.all(rim => rim.closed_by is :bridge(built) and built.triangle_count == 8)
}

test "a model that's all specks is empty" {
  repaired = crumb().repaired(speck_size: 1)
  expect repaired.triangles.is_empty() and not repaired.is_watertight
  expect repaired.problems == [:empty]
}

test "a size that's negative or not finite is refused" {
  options = Options { speck_size: each(-1.0, F64.infinity(), F64.nan()) }
  expect meshmend.repair(crumb().vertices, crumb().triangles, options) fails :bad_speck_size
}

test "the default welding distance comes from the specks too" {
  distance = littered().repaired(speck_size: 1).weld_distance
  expect distance == littered().repaired().weld_distance
  expect distance > cube(0, 10).repaired().weld_distance
}

test "a small post or island that a flat patch joins to the model is no speck" {
  post = block(at(4, 4, 10), at(4.5, 4.5, 10.5)).bottomless()
  island = block(at(7, 7, 9), at(7.5, 7.5, 10)).without(number => number < 10)
  repaired = cube(0, 10).topless().plus(post).plus(island).plus(crumb()).repaired(speck_size: 1)
  expect is_one_solid(repaired, 1000.125) and swept(repaired) == numbers(22, 34)
}

test "a hole that a speck was in the way of is patched" {
  given = cube(0, 10).topless().plus(stray().moved(p => at(p.x - 15.0, 4, p.y + 9.9)))
  expect given.repaired().problems.any(problem => problem is :hole(_))
  expect is_solid(given.repaired(speck_size: 1), 1000)
}

test "a speck's welds and cuts aren't reported, and all of its vertices are dropped" (seed: u32) {
  var rng = random.new(seed)
  ragged = gridded_block(at(30, 0, 0), at(30.5, 0.5, 0.5), [1, 2, 3, 1, 2, 4])
  speck = each(crumb().soup(), ragged.flipped(_ => rng.chance(0.5)).cracked(0.0001, edit rng))
  repaired = cube(0, 10).plus(speck).repaired(speck_size: 1)
  expect dropped_vertices(repaired) == numbers(8, u32(8 + speck.vertices.size))
  expect swept(repaired) == numbers(12, u32(12 + speck.triangles.size))
  expect repaired.changes.size == speck.vertices.size + speck.triangles.size
}

test "a speck's repeated triangle is dropped as a duplicate, and not as a speck" {
  var given = cube(0, 10).plus(crumb())
  given.triangles.push(given.triangles[12])
  repaired = given.repaired(speck_size: 1)
  expect is_solid(repaired, 1000) and shape_of(repaired) == cube(0, 10)
  expect repaired.changes.has(:dropped_triangle(DroppedTriangle {
    triangle: 24,
    reason: :duplicate,
  }))

  expect swept(repaired) == numbers(12, 24) and dropped_vertices(repaired) == numbers(8, 16)
}

fn block_with_a_fin(length: F64) -> Shape {
  vertices = [at(0, 0, 0), at(length, 0, 0), at(0, -0.3, -0.3)]
  cube(0, 10).plus(Shape { vertices, triangles: [[0, 1, 2]] })
}

test "a fin along an edge of the model is a speck, unless it reaches the size" {
  short = block_with_a_fin(0.5).repaired(speck_size: 1)
  expect is_solid(short, 1000) and shape_of(short) == cube(0, 10) and swept(short) == [12]

  long = block_with_a_fin(1).repaired(speck_size: 1)
  expect not long.is_watertight and long.changes.is_empty() and long.problems == [:open_sheet(12)]
}

test "a stray that shares a vertex with the model leaves it that vertex" {
  whisker = stray().moved(point => point - at(10, 0, 0))
  given = each(whisker.plus(cube(0, 10)), cube(0, 10).plus(whisker))
  repaired = each(given, given.shared_by_place(), given.soup()).repaired(speck_size: 1)
  expect is_solid(repaired, 1000) and repaired.vertices.size == 8 and swept(repaired).size == 1
}

test "a stray that shares a vertex with the model leaves no split in the report" {
  var given = cube(0, 10)
  given.vertices.extend([at(-0.3, 0, 0), at(-0.3, -0.3, 0)])
  given.triangles.insert(each(12, 0), [0, 8, 9])
  repaired = given.repaired(speck_size: 1)
  expect is_solid(repaired, 1000) and repaired.triangles == cube(0, 10).triangles
  expect swept(repaired).size == 1 and dropped_vertices(repaired) == [8, 9]
  expect repaired.changes.size == 3
}

test "sweeping is no guess at the walls of parts that touch" {
  pair = two_cubes().flipped(number => number == 0)
  expect is_solid(pair.repaired(), 2000)
  expect is_solid(pair.plus(each(crumb(), crumb().topless().soup())).repaired(speck_size: 1), 2000)
}

test "a small sealed hollow stays hollow, however it's given" {
  bubble = cube(4, 4.5).inside_out()
  model = cube(0, 10).plus(each(bubble, bubble.topless()))
  given = each(model, model.inside_out(), model.soup()).plus(each(crumb(), crumb().inside_out()))
  repaired = given.plus(stray()).repaired(speck_size: 1)
  expect is_solid(repaired, 999.875) and swept(repaired).size == 13
}

test "a buried crumb is still made a hollow, and reported" {
  given = cube(0, 10).plus(cube(4, 4.5))
  expect given.repaired(speck_size: 1) == given.repaired()
  expect given.repaired().problems == [:unsure_if_hollow(12)]
}

test "a hollow speck goes with its hollow" {
  speck = cube(4, 4.5).plus(each(cube(4.1, 4.4), cube(4.1, 4.4).inside_out()))
  model = each(cube(20, 30), cube(0, 10).plus(cube(2, 8).inside_out()))
  repaired = model.plus(speck).repaired(speck_size: 1)
  expect shape_of(repaired) == model and repaired.problems.is_empty()
}

test "a crumb in a small hollow and a stray in a solid are specks" {
  model = cube(0, 10).plus(cube(4, 4.5).inside_out())
  given = model.plus(cube(4.1, 4.4)).plus(stray().moved(point => point + at(-13, 7, 7)))
  repaired = given.repaired(speck_size: 1)
  expect shape_of(repaired) == model and repaired.problems.is_empty()
}

test "a model that's built of small bricks stays, with the hollow that they seal" (seed: u32) {
  var rng = random.new(seed), wall = Shape { vertices: [], triangles: [] }
  for n in 0..27 {
    step = at(F64(n % 3), F64(n / 3 % 3), F64(n / 9)) / 2
    if n != 13 { wall = wall.plus(cube(0, 0.5).moved(point => point + step)) }
  }

  given = each(wall, wall.soup(), wall.shared_by_place()).plus(crumb()).shuffled(edit rng)
  repaired = given.repaired(speck_size: 1)
  expect is_solid(repaired, 3.25) and swept(repaired).size == 12
}

test "a small part stays if it touches the model or sticks out of it, at any angle" (seed: u32) {
  var rng = random.new(seed)
  low = each(at(4, 4, 10), at(4, 4, 9.8), at(4, 10, 10), at(10, 10, 10))
  given = cube(0, 10).plus(block(low, low + 0.5)).askew(edit rng)
  expect given.repaired(speck_size: 1) == given.repaired()

  cracked = given.cracked(0.001, edit rng)
  expect cracked.repaired(speck_size: 1) == cracked.repaired()
}

test "a small part stays if it lies across the model, with no corner near its faces" (seed: u32) {
  var rng = random.new(seed)
  rail = block(at(0, 0, 0), at(10, 0.1, 0.1))
  given = rail.plus(block(at(4, -0.2, 0.1), at(4.1, 0.3, 0.2))).askew(edit rng)
  expect swept(given.repaired(speck_size: 1)).is_empty()
}

test "a crumb that's just clear of the model goes, however wide the weld" (seed: u32) {
  var rng = random.new(seed)
  low = each(at(4, 4, 10.001), at(4, 10.001, 10), at(10.001, 10.001, 10.001))
  given = cube(0, 10).plus(block(low, low + 0.5)).askew(edit rng)
  expect swept(given.repaired(each(none, 0.5), speck_size: 1)) == numbers(12, 24)
}

test "parts that touch are measured together" (seed: u32) {
  var rng = random.new(seed), whole = Shape { vertices: [], triangles: [] }
  for brick in bricks(6, edit rng) { whole = whole.plus(brick.shape()) }
  expect whole.repaired(speck_size: 12) == whole.repaired()
  expect whole.repaired(speck_size: 12.001).problems == [:empty]
}

test "small parts that couldn't be checked stay, and that's reported" {
  var given = littered()
  for layer in 1..=40 {
    given = given.plus(cube(-5.0 - F64(layer) / 100, -5.0 + F64(layer) / 100))
  }

  given = given.plus(block(at(4, 4, 10), at(4.5, 4.5, 10.5)))
  expect swept(given.repaired(speck_size: 1)) == numbers(12, 25 + 40 * 12)

  repaired = stages.run(given.vertices, given.triangles, none, 50_000, speck_size: 1)
  expect_rules_hold(given, repaired, speck_size: 1)
  expect swept(repaired)[..13] == numbers(12, 25) and repaired.problems.has(:sweeping_gave_up)
  expect not repaired.problems.has(:welding_gave_up) and repaired.is_watertight
  expect repaired.triangle_sources.last_items(12) == numbers(25 + 40 * 12, 37 + 40 * 12)
}
