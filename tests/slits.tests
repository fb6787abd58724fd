// Long, narrow holes in curved walls.

import random
import /src/report { Bridge }
import ./shapes { Shape, added, at, is_one_solid, is_solid, lathed, shape_of, spun }
import ./warnings { but_for_the_pair }

fn rod(steps: Size) -> Shape {
  spun([(0, 0), (10, 0), (10, 10), (10, 10.1), (10, 20), (0, 20)], steps)
}

// Takes away the first `count` quads of one band of a turned shape.
fn Shape.slit_band(self, band: Int, count: Int, steps: Size) -> Shape {
  @without(number => number / (2 * steps) == band and number / 2 % steps < count)
}

test "a slit halfway round a rod is closed across its width" {
  repaired = rod(200).slit_band(2, 100, 200).repaired()
  expect is_one_solid(repaired, 6282.15) and added(repaired).area().is_near(3.14, 0.005)
}

test "a slit most of the way round a rod is closed across its width" {
  repaired = rod(360).slit_band(2, 300, 360).repaired()
  expect is_one_solid(repaired, rod(360).volume()) and added(repaired).area().is_near(5.24, 0.005)
}

test "a slit inside a cup, or outside it, is closed across its width" {
  cup = spun(
    [(0, 0), (10, 0), (10, 10), (10, 10.1), (10, 20), (9, 20), (9, 10.1), (9, 10), (9, 1), (0, 1)],
    200,
  )

  (band, area) = each((6, 2.83), (2, 3.14))
  repaired = cup.slit_band(band, 100, 200).repaired()
  expect is_one_solid(repaired, 1448.04) and added(repaired).area().is_near(area, 0.005)
}

test "a slit in a low step is closed across its width, though the faces beside it are level" {
  steps = each(16, 24, 200)
  stepped = spun([(0, -3), (13, -3), (13, 0), (10, 0), (10, 0.1), (0, 0.1)], steps)
  holed = stepped.slit_band(3, steps / 2, steps)
  expect added(holed.repaired()).area().is_near(stepped.area() - holed.area(), 1e-9)
}

test "a slit right round a rod is capped on both sides and reported, unless it's bridged" {
  parted = rod(200).slit_band(2, 200, 200)
  capped = but_for_the_pair(parted.repaired())
  expect is_solid(capped, 6250.74, tolerance: 0.005) and shape_of(capped).solid_parts() == 2

  bridged = parted.repaired(bridges: [Bridge { one: 0, other: 1 }])
  expect is_one_solid(bridged, 6282.15) and added(bridged).triangles.size == 400
  expect bridged.rims.all(rim => rim.closed_by is :bridge(_))
}

test "a slit that branches is closed across each arm" {
  line = [(0.0, 0.0)] + List.filled_by(41, row => (10.0, F64(row) / 10)) + [(0.0, 4.0)]
  holed = spun(line, 120).without(number => {
    (row, step) = (number / 240, number / 2 % 120)
    (row == 5 and step < 100) or (step == 30 and 5 < row < 35)
  })

  repaired = holed.repaired()
  expect is_one_solid(repaired, spun(line, 120).volume())
  expect shape_of(repaired).area().is_near(spun(line, 120).area(), 1e-6)
}

test "a slit's two ends aren't joined, though they're nearer than its sides" {
  repaired = rod(1000).slit_band(2, 999, 1000).repaired()
  expect is_one_solid(repaired, rod(1000).volume()) and added(repaired).area().is_near(6.28, 0.005)
}

fn expect_the_strip_comes_back(seed: u32) {
  var rng = random.new(seed)
  (steps, width) = (rng.between(12, [60, 400][rng.below(2)]), [0.02, 0.1, 0.5][rng.below(3)])
  (slope, wave) = ([0.0, rng.float() - 0.5][rng.below(2)], [0.0, 2.0 * rng.float()][rng.below(2)])

  // It's a pipe, whose walls may slope. Its second and sixth bands are narrow, and may rise and
  // fall.
  heights = [-5.0, 0.0, width, 5.0]
  outline =
    heights.map(z => (10.0 + slope * z, z)) + heights.reversed().map(z => (9.0 + slope * z, z))
  whole = lathed(outline, steps).moved(p => at(p.x, p.y, p.z + wave * p.x * p.y / 100))
  holed = whole.slit_band([1, 5][rng.below(2)], rng.between(1, steps - 1), steps)

  given = if rng.chance(0.5) { holed.askew(edit rng).shuffled(edit rng).soup() } else { holed }
  repaired = given.repaired()
  lost = whole.area() - holed.area()
  expect is_one_solid(repaired, whole.volume(), tolerance: 0.01 * lost + 0.001)
  expect (added(repaired).area() - lost).abs() <= 0.002 * lost
}

test "a slit gets its strip back, however finely it's divided and however far it runs" (seed: u32) {
  expect_the_strip_comes_back(seed)
}

test "a slit that doubles back isn't closed across the wall between its legs" {
  rows = [0.0, 4.0, 4.1, 4.12, 4.22, 10.0]
  whole = spun([(0.0, 0.0)] + rows.map(z => (10.0, z)) + [(0.0, 10.0)], 200)
  length = each(25, 60, 150)
  holed = whole.without(number => {
    (row, step) = (number / 400, number / 2 % 200)
    (row is 2 | 4 and step < length) or (row == 3 and step == 0)
  })

  repaired = holed.repaired()
  expect is_one_solid(repaired, whole.volume())
  expect shape_of(repaired).area().is_near(whole.area(), 1e-6)
}
