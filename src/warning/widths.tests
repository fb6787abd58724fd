import random
import vectors { vec3 }

// Tries a strip along the line through each two points.
fn plain_narrowest(points: [Point], along: Point) -> F64 {
  var widths = List<F64>()
  for from in points {
    for to in points {
      across = (to - from).cross(along).normalize() else continue
      heights = points.map(point => point.dot(across)).sorted_by(height => height)
      widths.push(heights[heights.size - 1] - heights[0])
    }
  }

  widths.min_by(width => width) else 0.0
}

// On a small grid, many points are repeated or in line, and tilting it leaves them nearly so.
test "the narrowest width is that of the best strip" (seed: u32) {
  var rng = random.new(seed)
  tilt = vec3(rng.normal(), rng.normal(), 0.0) * F64(rng.below(2))
  along = (vec3(0.0, 0.0, 1.0) + tilt).normalize_or_zero()
  upright = along.unit_perpendicular() else never
  across = upright + along.cross(upright) * [0.0, 1.0, rng.normal()][rng.below(3)]
  up = along.cross(across) * [1e-3, 1.0][rng.below(2)]
  points =
    List.filled_by(rng.between(1, 30), _ => across * F64(rng.below(5)) + up * F64(rng.below(5)))
  expect narrowest(points, along).is_near(plain_narrowest(points, along), 1e-9)
}
