// Says how far a model's corners may have moved, for the claims about them.

import ./mesh { Face, Model, Point, Triangle }

// The distance is as 64-bit floats work it out.
pub spec fn is_near(from: Point?, to: Point?, distance: F64) -> Bool {
  from is some(a) and to is some(b) and (identical(a, b) or (a - b).length() <= distance)
}

pub spec fn corner_point(model: Model, corner: Int) -> Point? {
  if not (0 <= corner < 3 * model.faces.size) { return none }
  model.points.get(model.faces[corner / 3].corners[corner % 3])
}

// Whether each corner of the second triangle is near the same corner of the first.
pub spec fn are_near(
  from_points: [Point],
  from: Triangle,
  to_points: [Point],
  to: Triangle,
  distance: F64,
) -> Bool {
  is_near(from_points.get(from[0]), to_points.get(to[0]), distance)
    and is_near(from_points.get(from[1]), to_points.get(to[1]), distance)
    and is_near(from_points.get(from[2]), to_points.get(to[2]), distance)
}

pub spec fn keeps_points(model: Model, before: Model) -> Bool {
  model.points.size >= before.points.size
    and every at in 0..before.points.size { identical(model.points[at], before.points[at]) }
}

pub spec fn is_welded_from(model: Model, before: Model, distance: F64) -> Bool {
  model.faces.size == before.faces.size and every at, face in model.faces {
    face == Face { ..before.faces[at], corners: face.corners }
      and are_near(before.points, before.faces[at].corners, model.points, face.corners, distance)
  }
}
