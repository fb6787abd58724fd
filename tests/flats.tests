// Flat holes that have several rims.

import math
import random { Rng }
import /src/finishing/outcome { Repaired }
import /src/model/mesh { Point, no_source }
import /src/stages
import ./shapes {
  Shape, at, block, circle, cube, is_one_solid, is_solid, jagged, prism, shape_of, spun,
}
import ./warnings { but_for_pairs, but_for_the_pair, patches_of, reasons }

fn patch_sizes(repaired: Repaired) -> List<Int> {
  patches_of(repaired).map(patch => Int(patch.triangle_count))
}

fn topless_pipe() -> Shape { spun([(3, 10), (3, 0), (5, 0), (5, 10)]) }

test "a pipe gets its top back" {
  repaired = topless_pipe().repaired()
  expect is_one_solid(repaired, 496.93) and patch_sizes(repaired) == [48]
  closed_by = repaired.rims.map(rim => (rim.vertices.size, rim.closed_by))
  expect closed_by == [(24, :patch(patches_of(repaired)[0])); 2]
}

test "a pipe that's shuffled, tilted and cracked gets its top back" (seed: u32) {
  var rng = random.new(seed)
  repaired = topless_pipe().askew(edit rng).shuffled(edit rng).cracked(0.001, edit rng).repaired()
  expect is_one_solid(repaired, 496.93, tolerance: 0.2) and patch_sizes(repaired) == [48]
}

test "a pipe gets both ends back" {
  repaired = spun([(5, 0), (5, 10)]).plus(spun([(3, 10), (3, 0)])).repaired()
  expect is_one_solid(repaired, 496.93) and patch_sizes(repaired) == [48, 48]
}

test "a bore that faces the wrong way is flipped, and reported once" {
  repaired = spun([(5, 0), (5, 10)]).plus(spun([(3, 0), (3, 10)])).repaired()
  expect repaired.problems == [:unsure_if_hollow(48)]
  expect is_one_solid(Repaired { ..repaired, problems: [] }, 496.93)
  expect repaired.changes.count(change => change is :flipped_triangle(48..=95)) == 48
}

fn plate_with_posts() -> Shape {
  block(at(0, 0, 0), at(20, 10, 3))
    .topless()
    .plus(block(at(3, 3, 3), at(7, 7, 8)).bottomless())
    .plus(block(at(13, 3, 3), at(17, 7, 8)).bottomless())
}

test "posts are joined to the face that they stood on" {
  repaired = each(plate_with_posts(), plate_with_posts().inside_out()).repaired()
  expect is_one_solid(repaired, 760) and patch_sizes(repaired) == [14]
}

test "a plate with four bores gets one patch" {
  var plate = block(at(0, 0, 0), at(20, 20, 3)).without(number => number >= 8)
  for (x, y) in [(0.0, 0.0), (10.0, 0.0), (0.0, 10.0), (10.0, 10.0)] {
    bore = block(at(x + 3.0, y + 3.0, 0), at(x + 7.0, y + 7.0, 3)).without(number => number >= 8)
    floor =
      spun([(2, 0), (5, 0)], steps: 4).moved(p => at(x + 5.0 + p.x - p.y, y + 5.0 + p.x + p.y, 0))
    plate = plate.plus(bore.inside_out()).plus(floor.moved(p => p.map(n => n.round())))
  }

  repaired = plate.soup().repaired()
  expect is_one_solid(repaired, 1008) and patches_of(repaired).size == 1
}

fn knuckle_and_pin() -> Shape {
  spun([(2.3, 10), (2.3, 0), (5, 0), (5, 10)]).plus(spun([(0, 0), (2, 0), (2, 10)]))
}

// How many of the patches' triangles hold a point.
fn patches_over(repaired: Repaired, point: Point) -> Int {
  List.filled_by(repaired.triangles.size, number => number).count(number => {
    [a, b, c] = shape_of(repaired).corner_points(number)
    whole = (b - a).cross(c - a).length()
    parts = [(a, b), (b, c), (c, a)].map(((from, to)) => (from - point).cross(to - point).length())
    repaired.triangle_sources[number] == no_source and math.sum(parts).is_near(whole, 1e-9)
  })
}

test "a knuckle and its pin each get their own top, however wide the weld" {
  repaired = knuckle_and_pin().repaired(each(none, 0.5))
  expect is_solid(repaired, 736.39, tolerance: 0.005) and shape_of(repaired).solid_parts() == 2
  expect repaired.rims.size == 3 and patches_of(repaired).size == 2
  expect patches_over(repaired, at(2.15, 0, 10)) == 0 and patches_over(repaired, at(3, 0, 10)) > 0
}

test "a flat island is joined to the face that it was part of" {
  island = cube(4, 6).moved(point => point + at(0, 0, 4)).without(number => number < 10)
  repaired = cube(0, 10).topless().plus(island).repaired()
  expect is_one_solid(repaired, 1000) and patch_sizes(repaired) == [8]
}

test "a knuckle keeps its own bore round a pin that all but fills it" {
  (knuckle, pin) = (topless_pipe(), spun([(0, -2), (2.995, -2), (2.995, 10)]))
  repaired = each(knuckle.plus(pin), pin.plus(knuckle)).repaired(weld_distance: 0.01)
  expect is_solid(repaired, 496.93 + 334.31, tolerance: 0.01) and patch_sizes(repaired) == [48, 22]
}

test "a pipe that has snapped in two gets both ends, though the weld is wider than the crack" {
  upper = spun([(5, 10.05), (5, 20), (3, 20), (3, 10.05)])
  repaired = but_for_the_pair(topless_pipe().plus(upper).repaired(weld_distance: 0.2))
  expect is_solid(repaired, 991.38, tolerance: 0.01) and shape_of(repaired).solid_parts() == 2
}

test "no patch joins a knuckle to its pin, whichever other triangle is missing" {
  lost = each(0..216)
  repaired = knuckle_and_pin().without(number => number == lost).repaired()
  expect shape_of(repaired).solid_parts() == 2
}

test "no patch joins a pin to a knuckle that has lost a chamfered top" {
  knuckle = spun([(2.3, 10), (2.3, 0), (5, 0), (5, 9.5)])
  repaired = knuckle.plus(spun([(0, 0), (2, 0), (2, 10)])).repaired()
  expect shape_of(repaired).solid_parts() == 2 and patches_over(repaired, at(2.15, 0, 10)) == 0
}

test "a pocket with a post in it gets its floor, even if the wall behind that is lost too" {
  cup = spun([(8, 0), (8, 9), (6, 9), (6, 3)]).plus(spun([(2, 3), (2, 7), (0, 7)]))
  whole = spun([(0, 0), (8, 0), (8, 9), (6, 9), (6, 3), (2, 3), (2, 7), (0, 7)])
  expect is_solid(but_for_the_pair(cup.repaired()), whole.volume())
}

test "a flat patch doesn't cover a rim that's only partly in its plane" {
  // The second post has also lost a triangle of its side.
  repaired = plate_with_posts().without(number => number == 21).repaired()
  expect reasons(repaired) == [:ring_shaped, :ring_shaped] and patch_sizes(repaired) == [3]
}

test "a patch of one rim doesn't cover a bore that has been given its ring" {
  pipe = spun([(5, 3), (5, 9), (3, 9), (3, 3)]).moved(point => point + at(5, 5, 0))
  repaired = block(at(0, 0, 0), at(20, 10, 3)).topless().plus(pipe).repaired()
  expect reasons(repaired) == [:ring_shaped] and patch_sizes(repaired) == [48]
}

test "a flat hole stays open if its patch would cut a part or lie on one" {
  repaired = plate_with_posts().plus(block(at(9, 4, each(2.0, 3.0)), at(11, 6, 5))).repaired()
  expect repaired.changes.is_empty() and reasons(repaired) == [:blocked; 3]
}

test "a flat hole is closed if its rim already cuts the part that its patch would" {
  repaired = plate_with_posts().plus(block(at(9, -1, 2), at(11, 6, 5))).repaired()
  expect is_solid(repaired, 760 + 42)
}

test "a flat hole stays open if its inner rims cross" {
  repaired = plate_with_posts().plus(block(at(6, 6, 3), at(8, 8, 5)).bottomless()).repaired()
  expect repaired.changes.is_empty() and reasons(repaired) == [:tangled; 4]
}

test "a flat hole stays open if its patch would make a shell one-sided" {
  // The top of the bore is mirrored, so that it runs the same way round as the outside.
  twisted = topless_pipe()
    .moved(p => if p.z == 10.0 and p.xy().length() < 4.0 { at(-p.x, p.y, p.z) } else { p })
  expect reasons(twisted.repaired()) == [:tangled; 2]
}

test "a hole in the bottom of a part is its own, though it lies in another part's larger one" {
  post = block(at(6, 1, 10), at(9, 3, 15)).without(number => number == 8)
  repaired = cube(0, 10).without(number => number == 10).plus(post).repaired()
  expect is_solid(but_for_pairs(repaired), 1030) and shape_of(repaired).solid_parts() == 2
}

test "a cup's rims are in one plane only within the welding distance" {
  cup = spun([(0, 0), (20, 0), (20, 40)]).plus(spun([(18, 39.5), (18, 2), (0, 2)]))
  expect is_one_solid(cup.repaired(weld_distance: 0.6), 11396.32)
  expect patch_sizes(cup.repaired(weld_distance: 0.4)) == [22, 22]
}

test "a hole in the bottom of a part is patched even if it lies on a sheet" {
  ground = cube(0, 10).without(number => number != 10)
  post = block(at(6, 1, 10), at(9, 3, 15)).without(number => number == 8)
  repaired = ground.plus(post).repaired()
  expect repaired.problems == [:open_sheet(0)] and patch_sizes(repaired) == [1]
}

test "a tiny hole that faces askew is patched, though it lies in another part's larger one" {
  var post = spun([(1e-3, 10), (1, 10), (1, 15), (0, 15)], steps: 3).moved(p => p + at(7, 3, 0))
  post.vertices[0].z += 1e-3
  repaired = cube(0, 10).without(number => number == 10).plus(post).repaired()
  expect repaired.is_watertight and patch_sizes(repaired) == [1, 1]
}

test "a washer with no thickness isn't joined to the pin in its hole" {
  repaired = spun([(3, 10), (5, 10)]).plus(spun([(0, 0), (2, 0), (2, 10)])).repaired()
  expect repaired.problems == [:open_sheet(0)] and patch_sizes(repaired) == [22]
}

// Part of a model whose whole face at z = 0 is missing, and what it should come back as.
data Design { given: Shape, volume: F64, patches: Int, rims: Int }

// A jagged block whose top has posts, pockets and islands, with more such blocks loose in the
// pockets.
fn machined(x: F64, y: F64, scale: F64, depth: F64, edit rng: Rng) -> Design {
  outline = jagged(rng.between(6, 14), edit rng).map(((a, b)) => (x + a * scale, y + b * scale))
  body = prism(outline, at(x, y, -depth)).inside_out()
  var design = Design { given: body, volume: body.volume(), patches: 1, rims: 1 }
  for (across, up) in [(-1.0, -1.0), (-1.0, 1.0), (1.0, -1.0), (1.0, 1.0)] {
    if rng.chance(0.3) { continue }

    hub = at(x + across * scale, y + up * scale, [depth, 0.0, -0.8 * depth][rng.below(3)])
    rim = circle(0.9 * scale, rng.between(5, 30)).map(((a, b)) => (hub.x + a, hub.y + b))
    feature = prism(rim, hub)
    design.given = design.given.plus(feature)
    design.volume += feature.volume()
    design.rims += 1
    if hub.z < 0.0 and scale > 1.0 and rng.chance(0.5) {
      inner = machined(hub.x, hub.y, scale / 15, 0.6 * depth, edit rng)
      design.given = design.given.plus(inner.given)
      design.volume += inner.volume
      design.patches += inner.patches
      design.rims += inner.rims
    }
  }

  design
}

test "a lost face comes back round any posts, pockets and islands, however they nest" (seed: u32) {
  var rng = random.new(seed)
  design = machined(0, 0, 10, 20, edit rng)
  is_inside_out = rng.chance(0.3)
  given = design.given.flipped(_ => is_inside_out).askew(edit rng).shuffled(edit rng)
  repaired = each(given, given.cracked(0.001, edit rng)).repaired()
  expect is_solid(repaired, design.volume, tolerance: 0.0005 * given.area())
  expect repaired.rims.size == design.rims and patches_of(repaired).size == design.patches
  expect shape_of(repaired).solid_parts() == design.patches
}

test "a hinge's gap isn't covered, wherever the stages give up" {
  given = knuckle_and_pin()
  for steps in 0..60_000 by 500 {
    repaired = stages.run(given.vertices, given.triangles, none, steps)
    expect patches_over(repaired, at(2.15, 0, 10)) == 0
  }
}
