// Long, narrow holes in curved walls.

import ./shapes { Shape, added, is_one_solid, spun }

fn rod(steps: Size) -> Shape {
  spun([(0, 0), (10, 0), (10, 10), (10, 10.1), (10, 20), (0, 20)], steps)
}

// Takes away the first `count` quads of one band of a turned shape.
fn Shape.slit_band(self, band: Int, count: Int, steps: Size) -> Shape {
  @without(number => number / (2 * steps) == band and number / 2 % steps < count)
}

test "a slit halfway round a rod is closed across its width" {
  repaired = rod(200).slit_band(2, 100, 200).repaired()
  expect is_one_solid(repaired, 6282.15) and added(repaired).area().is_near(3.14, 0.005)
}

test "so is one that goes most of the way round" {
  repaired = rod(360).slit_band(2, 300, 360).repaired()
  expect is_one_solid(repaired, rod(360).volume()) and added(repaired).area().is_near(5.24, 0.005)
}

test "so is one inside a cup, or outside it" {
  cup = spun(
    [(0, 0), (10, 0), (10, 10), (10, 10.1), (10, 20), (9, 20), (9, 10.1), (9, 10), (9, 1), (0, 1)],
    200,
  )

  (band, area) = each((6, 2.83), (2, 3.14))
  repaired = cup.slit_band(band, 100, 200).repaired()
  expect is_one_solid(repaired, 1448.04) and added(repaired).area().is_near(area, 0.005)
}
