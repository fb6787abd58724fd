// Small hollows, which sweeping mustn't take for specks.

import random { Rng }
import /src/stages
import ./rules { expect_rules_hold, swept }
import ./shapes { Shape, at, block, cube, is_solid, spun }

test "a small hollow stays when there are too many crumbs to place" {
  set_time_limit(120s)
  hollow = block(at(55, 5, 5), at(55.5, 5.5, 5.5))
  cup = spun([(0, 0), (20, 0), (20, 40), (18, 40), (18, 2), (0, 2)], 1000)
  var crumbs = Shape { vertices: [], triangles: [] }
  for n in 0..3000 {
    low = at(F64(n % 10 - 5), F64(n / 10 % 10 - 5), F64(n / 100 + 5))
    crumb = block(low, low + 0.6)
    first = u32(crumbs.vertices.size)
    crumbs.vertices.extend(crumb.vertices)
    for [a, b, c] in crumb.triangles { crumbs.triangles.push([first + a, first + b, first + c]) }
  }

  given = cup.plus(crumbs).plus(block(at(50, 0, 0), at(60, 10, 10)).inside_out()).plus(hollow)
  repaired = given.tilted(45).repaired(speck_size: 1)
  expect swept(repaired).size == 36_000
  expect is_solid(repaired, cup.volume() + 999.875)
}

fn fine_can() -> Shape {
  spun([(0, 0), (10, 0), (10, 20), (0, 20)], 1500)
    .plus(spun([(0, 19), (9, 19), (9, 1), (0, 1)], 1500))
}

test "a crumb that's buried in a can stays, though the can takes too long to place" {
  set_time_limit(120s)
  repaired = fine_can().plus(block(at(0, 0, 0.2), at(0.5, 0.5, 0.7))).repaired(speck_size: 1)
  expect swept(repaired).is_empty() and repaired.is_watertight
}

// Crumbs, a cloud of stray triangles and two wide sheets, all clear of the cube from -1 to 1. Each
// is there by chance.
fn distractions(edit rng: Rng) -> Shape {
  var all = Shape { vertices: [], triangles: [] }
  for n in 0..[0, 20][rng.below(2)] {
    crumb = cube(0, 0.5).moved(point => point + at(F64(n + 5), 0, 0))
    all = all.plus(if rng.chance(0.5) { crumb.inside_out() } else { crumb })
  }

  for _ in 0..[0, 150][rng.below(2)] {
    middle =
      at(rng.normal(), rng.normal(), rng.normal()).normalize_or_zero() * (2.3 + rng.float() / 4)
    across = (middle.unit_perpendicular() else never) * 0.45
    up = middle.normalize_or_zero().cross(across)
    vertices = [middle + across, middle + up, middle - across, middle - up]
    all = all.plus(Shape { vertices, triangles: [[0, 1, 2], [0, 2, 3]] })
  }

  has_sheets = rng.chance(0.3)
  all.plus(block(at(-90, -90, -4), at(90, 90, 4)).without(number => number < 8 or not has_sheets))
}

fn expect_the_hollow_stays(seed: u32) {
  var rng = random.new(seed), hollow = cube(-0.2, 0.2)
  if rng.chance(0.5) { hollow = hollow.inside_out() }
  if rng.chance(0.3) { hollow = hollow.cracked(1e-4, edit rng) }

  solid = if rng.chance(0.5) { cube(-1, 1).inside_out() } else { cube(-1, 1) }
  given = hollow.plus(solid).plus(distractions(edit rng))
  max_steps = rng.below(1 << rng.between(8, 24))
  repaired = stages.run(given.vertices, given.triangles, 0.001, max_steps, speck_size: 1)
  expect_rules_hold(given, repaired, speck_size: 1)
  expect swept(repaired).all(triangle => triangle >= 24)
}

test "no hollow is swept away, however it's wound, whatever is near and wherever time runs out" (
  seed: u32,
) {
  expect_the_hollow_stays(seed)
}

test "a crumb beside a can that takes too long to place is still swept away" {
  set_time_limit(120s)
  repaired = fine_can().plus(block(at(9, 9, 5), at(9.5, 9.5, 5.5))).repaired(speck_size: 1)
  expect swept(repaired).size == 12 and not repaired.problems.has(:sweeping_gave_up)
}

test "a crumb that's inside out in a cloud of strays is swept away with them" {
  var given = cube(0, 10).plus(block(at(23.2, 3.2, 3.3), at(23.7, 3.7, 3.8)).inside_out())
  for n in 0..343 {
    corner = at(F64(20 + n % 7), F64(n / 7 % 7), F64(n / 49))
    vertices = [corner, corner + at(0.9, 0, 0), corner + at(0, 0.9, 0)]
    given = given.plus(Shape { vertices, triangles: [[0, 1, 2]] })
  }

  expect is_solid(given.repaired(speck_size: 1), 1000)
}
