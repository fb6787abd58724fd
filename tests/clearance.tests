import random
import /src/report { Bridge }
import ./shapes { Shape, at, block, circle, cube, is_solid, lathed, pipe, shape_of, spun, wall }
import ./warnings { patches_of, reasons }

// A pin that stands in a pipe, 0.2 from its bore. Triangles 32 to 63 are the bore.
fn knuckle() -> Shape {
  pin = shape_of(wall(circle(2.8, 16), -2, 12).repaired())
  pipe(3, 5, 10, 16).plus(pin)
}

test "a small hole in the bore of a hinge is patched" {
  expect is_solid(knuckle().without(number => number is 32..=33).repaired(), knuckle().volume())
}

test "a hole whose patch would cut through the pin of a hinge is left open" {
  repaired = knuckle().without(number => number is 32..=41).repaired()
  expect not repaired.is_watertight and reasons(repaired) == [:blocked]
}

test "a patch doesn't pass through a pin along the pin's own edges" {
  pin = lathed([(1, -2), (2.8, -2), (2.8, 0), (2.8, 10), (2.8, 12), (1, 12), (1, 10), (1, 0)], 16)
  repaired = pipe(3, 5, 10, 16).without(number => number is 32..=63).plus(pin).repaired()
  expect repaired.changes.is_empty() and reasons(repaired) == [:blocked, :blocked]
}

fn is_the_pin_left_free(seed: u32) -> Bool {
  var rng = random.new(seed)
  rings = [0.0, 1e-4, 5.0, 10.0].filter(_ => rng.chance(0.6))
  heights = [-2.0] + rings + [12.0]
  outline = [(0.0, -2.0)] + heights.map(height => (2.0, height)) + [(0.0, 12.0)]
  pin = lathed(outline, rng.between(3, 16)).shared_by_place()

  steps = rng.between(5, 16)
  boreless = pipe(3, 5, 10, steps).without(number => number / (2 * steps) == 1)
  given = boreless.plus(pin)
  repaired = (if rng.chance(0.5) { given.askew(edit rng) } else { given }).repaired()
  reasons(repaired) == [:blocked, :blocked]
}

test "no patch passes through a pin, however it's divided into triangles" (seed: u32) {
  expect is_the_pin_left_free(seed)
}

test "a patch doesn't cut into a hollow, which stays hollow" {
  // The hole takes a corner off the outer wall.
  holed =
    cube(0, 10).plus(cube(1, 9).inside_out()).without(number => number is 0 | 1 | 4 | 5 | 8 | 9)
  repaired = holed.repaired()
  expect reasons(repaired) == [:blocked] and repaired.triangles.size == 18
  expect not repaired.changes.any(change => change is :flipped_triangle(_))
}

test "a part that already overlaps another is patched" {
  horn = block(at(8, 2, 2), at(14, 4, 14)).without(number => number is 8 | 9)
  expect is_solid(cube(0, 10).plus(horn).repaired(), 1000 + 144)
}

test "a pipe that has lost the ring at its end isn't plugged" {
  var rng = random.new(1)
  kept = each(96, 64)  // Without the top ring, or without both.
  holed = pipe(3, 5, 10, 16).without(number => number >= kept)
  repaired = each(holed, holed.cracked(0.001, edit rng)).repaired()
  expect is_solid(repaired, pipe(3, 5, 10, 16).volume(), tolerance: 0.2)
}

test "a bore isn't sealed when the flat face around it has lost a ring" {
  plate = lathed([(3, 0), (8, 0), (8, 10), (5, 10), (3, 10)], 16)
  repaired = plate.without(number => number / 32 == 3).repaired()
  expect is_solid(repaired, plate.volume()) and repaired.changes.size == 1
}

fn is_the_bore_left_open(seed: u32) -> Bool {
  // The top has three flat rings, each of which is level with the last, or a step up or down.
  var rng = random.new(seed), outline: List<(F64, F64)> = [(2, 0), (8, 0)], rings: List<Int> = [0]
  for radius in [8.0, 6.0, 4.0] {
    height = F64(4 * rng.between(1, 3))
    outline.push_unique((radius, height))
    rings.push(outline.size - 1)
    outline.push((radius - 2.0, height))
  }

  (steps, lost) = (rng.between(4, 24), rings[rng.below(4)])
  flipped_share = [0.0, 0.5, 1.0][rng.below(3)]
  whole = lathed(outline, steps)
  holed = whole.without(number => number / (2 * steps) == lost)
  repaired = holed.flipped(_ => rng.chance(flipped_share)).askew(edit rng).soup().repaired()
  is_solid(repaired, whole.volume(), tolerance: 0.01) and patches_of(repaired).size == 1
}

test "no patch goes across a bore, whichever flat ring around it is missing" (seed: u32) {
  expect is_the_bore_left_open(seed)
}

test "a pocket that a missing ring has cut loose isn't sealed" {
  dish = lathed([(0, 0), (8, 0), (8, 9), (6, 9), (4, 9), (2, 9), (2, 3), (0, 3)], 16)
  lost = each(3, 4)
  holed = dish.without(number => number / 32 == lost)
  expect is_solid(each(holed, holed.inside_out()).repaired(), dish.volume())
}

fn boreless_knuckle() -> Shape { spun([(2.3, 0), (5, 0), (5, 10), (2.3, 10)]) }
fn pin_from(low: F64, high: F64) -> Shape { spun([(0, low), (2, low), (2, high), (0, high)]) }

test "a pin that's longer by a hair is reported if its knuckle is capped over it" {
  given = boreless_knuckle().plus(pin_from(-0.0001, 10.0001))
  expect given.repaired().problems is [:unsure_if_hollow(144..=239)]

  bridged = given.repaired(bridges: [Bridge { one: 0, other: 1 }])
  expect is_solid(bridged, 736.39, tolerance: 0.005) and shape_of(bridged).solid_parts() == 2
}

test "a flush pin that's tilted and rounded is reported if its knuckle is capped over it" {
  given =
    boreless_knuckle().plus(pin_from(0, 10)).tilted(10).moved(point => point.to_f32().to_f64())
  expect given.repaired().problems is [:unsure_if_hollow(144..=239)]
}

fn expect_a_locked_pin_is_reported(seed: u32) {
  var rng = random.new(seed)
  [below, above] = [0, 1].map(_ => {
    [0.0, 1.0, -1.0][rng.below(3)] * F64(10).pow(-1.0 - 6.0 * rng.float())
  }) else never

  pin = spun([(0, -below), (2, -below), (2, 10.0 + above), (0, 10.0 + above)], rng.between(3, 24))
  is_inside_out = rng.chance(0.3)
  design = boreless_knuckle().plus(pin).flipped(_ => is_inside_out)
  given = if rng.chance(0.5) { design.askew(edit rng) } else { design }
  repaired = given.repaired([none, 0.0, 0.1][rng.below(3)])
  warnings = repaired.problems.count(problem => {
    problem is :unsure_if_hollow(at) and repaired.triangle_sources[at] >= 144
  })

  expect warnings == 1 or (warnings == 0 and reasons(repaired).has(:blocked))
}

test "a knuckle is left open or its pin is reported, however nearly flush they are" (seed: u32) {
  expect_a_locked_pin_is_reported(seed)
}
