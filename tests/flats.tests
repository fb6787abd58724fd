// Flat holes that have several rims.

import math
import random
import /src/mesh { Point, no_source }
import /src/outcome { Repaired }
import ./shapes { Shape, at, block, cube, is_solid, shape_of, spun }
import ./warnings { patches_of }

fn patch_sizes(repaired: Repaired) -> List<Int> {
  patches_of(repaired).map(patch => Int(patch.triangle_count))
}

// The volume is to two decimals.
fn is_one_solid(repaired: Repaired, volume: F64, tolerance: F64 = 0.005) -> Bool {
  is_solid(repaired, volume, tolerance) and shape_of(repaired).solid_parts() == 1
}

fn Shape.topless(self) -> Shape { @without(number => number is 10 | 11) }
fn Shape.bottomless(self) -> Shape { @without(number => number is 8 | 9) }

fn topless_pipe() -> Shape { spun([(3, 10), (3, 0), (5, 0), (5, 10)]) }

test "a pipe gets its top back" {
  repaired = topless_pipe().repaired()
  expect is_one_solid(repaired, 496.93) and patch_sizes(repaired) == [48]
  closed_by = repaired.rims.map(rim => (rim.vertices.size, rim.closed_by))
  expect closed_by == [(24, :patch(patches_of(repaired)[0])); 2]
}

test "so does one that's shuffled, tilted and cracked" (seed: u32) {
  var rng = random.new(seed)
  repaired = topless_pipe().askew(edit rng).shuffled(edit rng).cracked(0.001, edit rng).repaired()
  expect is_one_solid(repaired, 496.93, tolerance: 0.2) and patch_sizes(repaired) == [48]
}

test "a pipe gets both ends back" {
  repaired = spun([(5, 0), (5, 10)]).plus(spun([(3, 10), (3, 0)])).repaired()
  expect is_one_solid(repaired, 496.93) and patch_sizes(repaired) == [48, 48]
}

test "a bore that faces the wrong way is flipped, and reported once" {
  repaired = spun([(5, 0), (5, 10)]).plus(spun([(3, 0), (3, 10)])).repaired()
  expect repaired.problems == [:unsure_if_hollow(48)]
  expect is_one_solid(Repaired { ..repaired, problems: [] }, 496.93)
  expect repaired.changes.count(change => change is :flipped_triangle(48..=95)) == 48
}

fn plate_with_posts() -> Shape {
  block(at(0, 0, 0), at(20, 10, 3))
    .topless()
    .plus(block(at(3, 3, 3), at(7, 7, 8)).bottomless())
    .plus(block(at(13, 3, 3), at(17, 7, 8)).bottomless())
}

test "posts are joined to the face that they stood on" {
  repaired = each(plate_with_posts(), plate_with_posts().inside_out()).repaired()
  expect is_one_solid(repaired, 760) and patch_sizes(repaired) == [14]
}

test "a plate with four bores gets one patch" {
  var plate = block(at(0, 0, 0), at(20, 20, 3)).without(number => number >= 8)
  for (x, y) in [(0.0, 0.0), (10.0, 0.0), (0.0, 10.0), (10.0, 10.0)] {
    bore = block(at(x + 3.0, y + 3.0, 0), at(x + 7.0, y + 7.0, 3)).without(number => number >= 8)
    floor =
      spun([(2, 0), (5, 0)], steps: 4).moved(p => at(x + 5.0 + p.x - p.y, y + 5.0 + p.x + p.y, 0))
    plate = plate.plus(bore.inside_out()).plus(floor.moved(p => p.map(n => n.round())))
  }

  repaired = plate.soup().repaired()
  expect is_one_solid(repaired, 1008) and patches_of(repaired).size == 1
}

fn knuckle_and_pin(pin: F64 = 2.0) -> Shape {
  spun([(2.3, 10), (2.3, 0), (5, 0), (5, 10)]).plus(spun([(0, 0), (pin, 0), (pin, 10)]))
}

// How many of the patches' triangles hold a point.
fn patches_over(repaired: Repaired, point: Point) -> Int {
  List.filled_by(repaired.triangles.size, number => number).count(number => {
    [a, b, c] = shape_of(repaired).corner_points(number)
    whole = (b - a).cross(c - a).length()
    parts = [(a, b), (b, c), (c, a)].map(((from, to)) => (from - point).cross(to - point).length())
    repaired.triangle_sources[number] == no_source and math.sum(parts).is_near(whole, 1e-9)
  })
}

test "a knuckle and its pin each get their own top, however wide the weld" {
  repaired = knuckle_and_pin().repaired(each(none, 0.5))
  expect is_solid(repaired, 736.39, tolerance: 0.005) and shape_of(repaired).solid_parts() == 2
  expect repaired.rims.size == 3 and patches_of(repaired).size == 2
  expect patches_over(repaired, at(2.15, 0, 10)) == 0 and patches_over(repaired, at(3, 0, 10)) > 0
}

test "a flat island is joined to the face that it was part of" {
  island = cube(4, 6).moved(point => point + at(0, 0, 4)).without(number => number < 10)
  repaired = cube(0, 10).topless().plus(island).repaired()
  expect is_one_solid(repaired, 1000) and patch_sizes(repaired) == [8]
}
