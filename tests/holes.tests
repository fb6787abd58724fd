import random
import /src/closing/holes
import /src/model/surface { Surface }
import /src/report { PatchedHole, Report }
import ./shapes {
  Shape, area_inside, at, block, circle, cube, is_solid, shape_of, spun, torus, wall,
}
import ./warnings { but_for_pairs, but_for_the_pair, but_for_turns }

test "a missing side is patched, and the patch is reported" {
  side = each(0..6)
  repaired = cube(0, 10).without(number => number / 2 == side).repaired()
  expect is_solid(repaired, 1000)
  expect repaired.changes == [:patched_hole(PatchedHole { first_triangle: 10, triangle_count: 2 })]
}

test "a rim is listed by the result's numbers, with the patch that closed it" {
  unused = Shape { vertices: [at(5, 5, 5)], triangles: [] }
  repaired = unused.plus(cube(0, 10).without(number => number >= 10)).repaired()
  [rim] = repaired.rims else panic("there's one rim")
  expect rim.vertices.sorted() == [4, 5, 6, 7]
  expect rim.closed_by == :patch(PatchedHole { first_triangle: 10, triangle_count: 2 })
}

test "an open sheet's rims are listed, and nothing closes them" {
  repaired = spun([(3, 0), (5, 0)]).repaired()
  expect repaired.changes.is_empty() and repaired.problems == [:open_sheet(0)]
  expect repaired.rims.map(rim => (rim.vertices.size, rim.closed_by)) == [(24, :nothing); 2]
}

test "a hole that bends round an edge gets the edge back" {
  expect is_solid(cube(0, 10).without(number => number == 0 or number == 5).repaired(), 1000)
}

test "a patch follows a concave outline, with no overlaps and no slivers" {
  ell = [
    (0.0, 0.0),
    (2.0, 0.0),
    (4.0, 0.0),
    (6.0, 0.0),
    (6.0, 1.0),
    (1.0, 1.0),
    (1.0, 6.0),
    (0.0, 6.0),
  ]
  repaired = but_for_pairs(wall(ell, 0, 2).repaired())
  expect is_solid(repaired, 22) and shape_of(repaired).area().is_near(48 + 22, 1e-9)
  expect shape_of(repaired).areas().all(area => area > 0.1)
}

test "an uneven hole in a curved surface is patched" {
  whole = torus(10, 3, 12)
  holed = whole.without(number => number / 24 < 2 and number % 24 < 5)
  expect is_solid(holed.inside_out().repaired(), whole.volume(), tolerance: 0.02 * whole.volume())
}

test "a hollow whose walls both have holes stays hollow" {
  holed = cube(0, 10).plus(cube(2, 8)).without(number => number % 12 < 2)
  expect is_solid(but_for_the_pair(but_for_turns(holed.repaired())), 1000 - 216)
}

test "a flat sheet isn't given a second skin" {
  repaired = cube(0, 10).without(number => number >= 2).repaired()
  expect repaired.triangles.size == 2 and repaired.problems == [:open_sheet(0)]
}

test "a thin plate that has lost its bottom is patched, unless it's too thin to tell from a sheet" {
  thicker = block(at(0, 0, 0), at(100, 100, 1.5)).bottomless().repaired()
  expect is_solid(thicker, 15_000)
  expect thicker.changes == [:patched_hole(PatchedHole { first_triangle: 10, triangle_count: 2 })]

  thinner = block(at(0, 0, 0), at(100, 100, 1)).bottomless().repaired()
  expect not thinner.is_watertight and thinner.changes.is_empty()
  expect thinner.problems is [:open_sheet(_)]
}

test "a patch doesn't repeat an edge that the model has" {
  // Two faces of a tetrahedron. The shorter way across their hole is the edge that they share.
  vertices = [at(0, 0, 0), at(1, 0, 0), at(0, 5, 0), at(0, 0, 6)]
  expect is_solid(Shape { vertices, triangles: [[0, 2, 1], [0, 1, 3]] }.repaired(), 5)
}

test "a hole that the budget doesn't cover is reported" {
  var report = Report {}
  _ = holes.patch_all(Surface(wall(circle(5, 20), 0, 5).model()), 0.0, 100, edit report)
  expect report.problems.size == 2 and report.changes.is_empty()
  expect report.problems.all(problem => problem is :hole(hole) and hole.reason is :too_complex)
}

// Returns whether both ends of a prism are capped exactly, with no overlaps and no empty triangles.
fn is_capped_exactly(outline: [(F64, F64)]) -> Bool {
  sides = wall(outline, 0, 1)
  repaired = but_for_the_pair(sides.repaired())
  is_solid(repaired, area_inside(outline))
    and (shape_of(repaired).area() - sides.area() - 2.0 * area_inside(outline)).abs() < 1e-6
    and shape_of(repaired).areas().all(area => area > 1e-9)
}

test "a long, round rim is capped" { expect is_capped_exactly(circle(10, 2000)) }

test "a long, jagged rim is capped" (seed: u32) {
  var rng = random.new(seed)
  expect is_capped_exactly(circle(10, 100).map(((x, y)) => {
    stretch = 1.0 + 2.0 * rng.float()
    (x * stretch, y * stretch)
  }))
}

test "a long rim with straight sides is capped" {
  var outline = List<(F64, F64)>()
  for (x, y, dx, dy) in [(0, 0, 1, 0), (200, 0, 0, 1), (200, 200, -1, 0), (0, 200, 0, -1)] {
    for step in 0..200 { outline.push((F64(x + dx * step), F64(y + dy * step))) }
  }

  expect is_capped_exactly(outline)
}

test "a long, wavy rim is capped" {
  wavy = wall(circle(10, 600), 0, 10).moved(p => at(p.x, p.y, p.z + (p.x / 2).sin()))

  // Its caps are just half their width apart, so they may be a pair.
  var repaired = wavy.repaired()
  if not repaired.problems.is_empty() { repaired = but_for_the_pair(repaired) }
  expect is_solid(repaired, 3141, tolerance: 100)
}

test "a long rim that keeps crossing itself is left open" {
  var rng = random.new(1)
  scribble = List.filled_by(1000, _ => (100.0 * rng.float(), 100.0 * rng.float()))
  repaired = wall(scribble, 0, 1).repaired(weld_distance: 0.0)
  expect repaired.problems.size == 2
  expect repaired.problems.all(problem => problem is :hole(hole) and hole.reason is :tangled)
}
