import graph { UnionFind }
import random
import /meshmend { Options }
import /src/report { Report }
import /src/welding/layout { Layout }
import /src/welding/weld
import ./shapes { Shape, at, circle, cube, is_solid, shape_of, torus, wall }
import ./warnings { patches_of }

test "a model that's cracked along every edge is welded whole" (seed: u32) {
  var rng = random.new(seed)
  whole = torus(10, 3, 8)
  repaired = whole.flipped(_ => rng.chance(0.5)).cracked(0.002, edit rng).repaired()
  expect is_solid(repaired, whole.volume(), tolerance: 1)
  expect repaired.vertices.size == 64 and repaired.triangles.size == 128
}

test "the default welding distance follows the model's size, up to a limit" {
  expect cube(0, 1).repaired().weld_distance.is_near(0.000173, 1e-6)
  expect cube(0, 1000).repaired().weld_distance == 0.02
}

test "a wider crack is welded only if the caller asks" {
  var rng = random.new(1)
  cracked = cube(0, 10).cracked(0.3, edit rng)
  expect cracked.repaired().problems.size == 12 and cracked.repaired().changes.is_empty()
  expect is_solid(cracked.repaired(weld_distance: 0.3), 1000, tolerance: 50)
}

// A cube of 1 whose sides have their own vertices, and are each moved straight outward.
fn burst_cube(move: F64) -> Shape {
  var shape = Shape { vertices: [], triangles: [] }
  for side, way in [
    at(-1, 0, 0),
    at(1, 0, 0),
    at(0, -1, 0),
    at(0, 1, 0),
    at(0, 0, -1),
    at(0, 0, 1),
  ] {
    square = cube(0, 1).without(number => number / 2 != side).shared_by_place()
    shape = shape.plus(square.moved(point => point + way * move))
  }

  shape
}

test "a weld that's wider than the model closes cracks of under a quarter of an edge" {
  repaired = burst_cube(0.1).repaired(weld_distance: 10)
  expect repaired.is_watertight and repaired.problems.is_empty() and patches_of(repaired).is_empty()
  expect repaired.vertices.size == 8 and repaired.triangles.size == 12
  expect shape_of(repaired).solid_parts() == 1
}

test "no weld closes a crack of over a quarter of an edge" {
  repaired = burst_cube(0.3).repaired(weld_distance: 10)
  expect not repaired.is_watertight and repaired.changes.is_empty()
  expect repaired.problems.size == 6 and repaired.problems.all(problem => problem is :open_sheet(_))
}

test "a bar that has snapped is welded back into one" {
  halves = wall(circle(5, 8), 0, 20).plus(wall(circle(5, 8), 20.001, 40))
  repaired = halves.repaired()
  expect repaired.is_watertight and repaired.vertices.size == 24
}

test "the sides of a sharp blade are welded" {
  var rng = random.new(1)
  vertices = [at(0, 0, 0), at(10, 0, 0), at(0, 10, 0), at(3, 3, 0.1)]
  blade = Shape { vertices, triangles: [[0, 2, 1], [0, 1, 3], [1, 2, 3], [2, 0, 3]] }
  expect is_solid(blade.cracked(0.001, edit rng).repaired(), 5.0 / 3.0, tolerance: 0.05)
}

test "a welding distance that's no distance is refused" {
  options = Options { weld_distance: each(-1.0, F64.nan(), F64.infinity()) }
  expect meshmend.repair([], [], options) fails :bad_weld_distance
}

test "welding says so if it gives up" {
  var rng = random.new(1), report = Report {}
  cracked = cube(0, 10).cracked(0.001, edit rng)
  welded = weld.weld(Layout(cracked.model()), 0.001, 100, edit report)
  expect report.problems == [:welding_gave_up] and welded.faces.size == 12
}

test "a closed model with an edge of no length stays closed" (seed: u32) {
  var rng = random.new(seed), shape = torus(10, 3, 6)
  [from, to, _] = shape.triangles[rng.below(72)]
  shape.vertices[from] = shape.vertices[to]

  repaired = each(shape, shape.soup()).repaired()
  expect is_solid(repaired, shape.volume()) and repaired.triangles.size == 70
}

// A spindle of 400 needles, each far narrower than the welding distance.
fn spindle() -> Shape {
  var shape = Shape { vertices: [at(0, 0, 10), at(0, 0, -10)], triangles: [] }
  for step, (x, y) in circle(0.1, 200) {
    shape.vertices.push(at(x, y, 0))
    (here, there) = (u32(2 + step), u32(2 + (step + 1) % 200))
    shape.triangles.extend([[here, there, 0], [there, here, 1]])
  }

  shape
}

// How many pieces, besides the main one, its holes have cut off that are too wide to be scraps.
fn Shape.wide_islands(self) -> Int {
  var pieces = UnionFind(), owners = Map<(u32, u32), Size>(), sizes = Map<Int, Int>()
  for number, [a, b, c] in @triangles {
    for (from, to) in [(a, b), (b, c), (c, a)] {
      _ = pieces.union(number, owners.get_or_insert((min(from, to), max(from, to)), number))
    }
  }

  for piece in pieces.labels(@triangles.size) { sizes.increment(piece) }
  sizes.count((_, needles) => needles > 12) - 1
}

test "holes between slivers are closed without crowding an edge" (seed: u32) {
  var rng = random.new(seed)
  holed = spindle().without(_ => rng.chance(0.05))
  leaks = holed.soup().repaired(weld_distance: 0.02).problems.filter(problem => problem.is_a_leak())
  expect leaks.size <= holed.wide_islands() and leaks.all(leak => leak is :open_sheet(_))
}

test "a wide, nearly flat island among slivers is kept and reported" {
  var rng = random.new(3608607706)
  holed = spindle().without(_ => rng.chance(0.05))
  expect holed.wide_islands() == 1
  expect holed.soup().repaired(weld_distance: 0.02).problems is [:open_sheet(_)]
}

test "a sliver between two curved pieces is dropped, and a slit isn't taken for a bore" {
  var rng = random.new(each(14, 2576415205))
  expect spindle().without(_ => rng.chance(0.05)).soup().repaired(weld_distance: 0.02).is_watertight
}

test "cracks are welded in a fan of slivers, with hundreds of edges in reach" {
  var rng = random.new(1)
  repaired = spindle().cracked(0.0002, edit rng).repaired(weld_distance: 0.2)
  expect repaired.is_watertight and repaired.vertices.size == 202 and repaired.triangles.size == 400
}
