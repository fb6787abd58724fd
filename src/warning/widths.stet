// Measures how narrow a shape is.

import vectors { Vec2, vec2 }
import /src/model/mesh { Point }

type Flat = Vec2<F64>

// The width of the narrowest strip that holds the points, when they're seen along a unit vector.
pub fn narrowest(points: [Point], along: Point) -> F64 {
  across = along.unit_perpendicular() else panic("a unit vector has a perpendicular")
  up = along.cross(across)
  hull =
    hull_of(points.map(point => vec2((point - points[0]).dot(across), (point - points[0]).dot(up))))
  if hull.size < 3 { return 0.0 }

  // The narrowest strip lies along a side of the hull. The corner that's farthest from each side
  // only moves onward, so it goes round no more than twice.
  var least = F64.infinity(), far = 1
  for at, from in hull {
    side = side_of(hull, at)
    far = max(far, at + 1)
    for _ in far..at + hull.size {
      // Rounding can make a side that goes straight on seem to turn back.
      onward = side_of(hull, far)
      is_straight_on = side.dot(onward) > 1e9 * side.cross(onward).abs()
      if side.cross(onward) <= 0.0 and not is_straight_on { break }
      far += 1
    }

    direction = side.normalize() else continue
    least = min(least, direction.cross(hull[far % hull.size] - from).abs())
  }

  least
}

fn side_of(hull: [Flat], at: Int) -> Flat { hull[(at + 1) % hull.size] - hull[at % hull.size] }

// Returns the corners of the convex hull, counterclockwise.
fn hull_of(take points: List<Flat>) -> List<Flat> {
  points.sort_by(point => (point.x, point.y))
  points.dedup()
  half_hull(points) + half_hull(points.reversed())
}

// It leaves out the last point, which the other half begins with.
fn half_hull(sorted: [Flat]) -> List<Flat> {
  var kept = List<Flat>()
  for point in sorted {
    for last in reverse 1..kept.size {
      if (kept[last] - kept[last - 1]).cross(point - kept[last]) > 0.0 { break }
      kept.truncate(last)
    }

    kept.push(point)
  }

  _ = kept.pop()
  kept
}
