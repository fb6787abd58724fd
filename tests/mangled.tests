// Holds every repair, of any input, to the rules in NOTES.md that don't depend on the design.

import random { Rng }
import /src/half_edges { no_twin }
import /src/mesh { Point, Triangle, no_source }
import /src/outcome { Repaired }
import /src/report { WeldedVertex }
import ./shapes { Shape, at, bricks, cube, gridded_block, mobius_strip, pipe, torus }

fn expect_rules_hold(given: Shape, weld_distance: F64?) {
  repaired = given.repaired(weld_distance)
  expect repaired.is_watertight or not repaired.problems.is_empty()
  expect repaired.is_watertight == (not repaired.twins.is_empty() and twins_all_agree(repaired))
  expect repaired.vertices.all(point => point.is_finite())
  expect_vertices_are_reported(given, repaired)
  expect_triangles_are_reported(given, repaired)
  expect_patches_are_reported(repaired)
}

fn twins_all_agree(repaired: Repaired) -> Bool {
  for half_edge, twin in repaired.twins {
    if twin == no_twin { return false }
    (own, other) = (repaired.triangles[half_edge / 3], repaired.triangles[twin / 3])
    if own[half_edge % 3] != other[(twin + 1) % 3] { return false }
  }

  true
}

fn expect_vertices_are_reported(given: Shape, repaired: Repaired) {
  for number, source in repaired.vertex_sources {
    if source != no_source { expect repaired.vertices[number] == given.vertices[source] }
  }

  for vertex in 0..given.vertices.size {
    copies = repaired.vertex_sources.count(source => source == vertex)
    is_welded =
      repaired.changes.any(change => change is :welded_vertex(weld) and weld.vertex == vertex)
    expect repaired.changes.has(:dropped_vertex(u32(vertex))) == (copies == 0 and not is_welded)
    expect copies <= 1 + repaired.changes.count(change => change == :split_vertex(u32(vertex)))
  }
}

fn expect_triangles_are_reported(given: Shape, repaired: Repaired) {
  for number, triangle in given.triangles {
    pieces = repaired.triangle_sources.count(source => source == number)
    drops =
      repaired.changes.count(change => change is :dropped_triangle(d) and d.triangle == number)
    expect drops == Int(pieces == 0)
    if repaired.changes.has(:cut_triangle(u32(number))) or pieces == 0 { continue }

    expect pieces == 1
    var corners = repaired.triangles[repaired.triangle_sources.find(u32(number)) else never]
    if repaired.changes.has(:flipped_triangle(u32(number))) { corners.swap(1, 2) }
    for side, vertex in triangle {
      into = repaired.vertex_sources[corners[side]]
      expect into == vertex or repaired.changes.has(:welded_vertex(WeldedVertex { vertex, into }))
      expect (given.vertices[into] - given.vertices[vertex]).length() <= repaired.weld_distance
    }
  }
}

fn expect_patches_are_reported(repaired: Repaired) {
  var patched = List.filled(repaired.triangles.size, false)
  for change in repaired.changes {
    :patched_hole(patch) = change else continue
    patched[patch.first_triangle..patch.first_triangle + patch.triangle_count].fill(true)
  }

  expect patched == repaired.triangle_sources.map(source => source == no_source)
}

type Small = u32 where it < 12

test "any numbers at all are handled" (
  vertices: List<Point>,
  corners: List<[Small; 3]>,
  distance: F64,
) {
  triangles: List<Triangle> = corners.map(([a, b, c]) => [u32(a), u32(b), u32(c)])
  weld_distance = if distance.is_finite() { distance.abs() } else { none }
  expect_rules_hold(Shape { vertices, triangles }, weld_distance)
}

const distances: List<F64?> = [none, 0.0, 0.05, 1.0, 1e300]

// On so few places, most edges are crowded, and most faces cross or lie along others.
fn try_a_heap(seed: u32) {
  var rng = random.new(seed), heap = Shape { vertices: [], triangles: [] }
  count = rng.between(4, 14)
  for _ in 0..count {
    heap.vertices.push(at(F64(rng.below(5)), F64(rng.below(2)), F64(rng.below(2))))
  }

  for _ in 0..rng.below(40) {
    heap.triangles.push([u32(rng.below(count)), u32(rng.below(count)), u32(rng.below(count))])
  }

  if rng.chance(0.5) { heap = heap.cracked(F64(rng.below(3)) / 50, edit rng) }
  expect_rules_hold(heap, distances[rng.below(distances.size)])
}

test "a heap of triangles on a small grid is handled" (seed: u32) { try_a_heap(seed) }
test "a cut triangle isn't dropped in part" { try_a_heap(4) }

const odd_numbers = [0.0, 1e-320, 1e-160, 3e38, -3e38, 1e300, F64.nan(), F64.infinity()]

fn mangle(edit shape: Shape, edit rng: Rng) {
  if shape.triangles.is_empty() { return }

  (triangle, vertex) = (rng.below(shape.triangles.size), rng.below(shape.vertices.size))
  match rng.below(8) {
    0 => shape = shape.without(_ => rng.chance(0.2))
    1 => shape = shape.flipped(_ => rng.chance(0.5))
    2 => shape = shape.cracked(F64(0.1).powi(rng.below(5)), edit rng)
    3 => shape = shape.plus(shape.without(_ => rng.chance(0.8)))
    4 => shape.triangles[triangle][rng.below(3)] = u32(vertex)
    5 => shape.vertices[vertex].x = odd_numbers[rng.below(odd_numbers.size)]
    6 => shape.vertices[vertex] = shape.vertices[rng.below(shape.vertices.size)]
    else => {
      scale = [1e-170, 1e-80, 1e-3, 1e3, 1e36][rng.below(5)]
      shape = shape.moved(point => point * scale)
    }
  }
}

test "a mangled model is handled" (seed: u32) {
  var rng = random.new(seed)
  var shape = match rng.below(6) {
    0 => cube(0, 10).plus(cube(2, 8))
    1 => torus(10, 3, 5)
    2 => pipe(3, 5, 10, 4)
    3 => mobius_strip(8)
    4 => {
      var parts = cube(1, 11).inside_out()
      for brick in bricks(6, edit rng) { parts = parts.plus(brick.shape()) }
      parts.shared_by_place()
    }
    else => gridded_block(at(0, 0, 0), at(9, 9, 9), [1, 2, 3, 1, 2, 1])
  }

  for _ in 0..rng.below(6) { mangle(edit shape, edit rng) }
  expect_rules_hold(shape, distances[rng.below(distances.size)])
}
