// Says how far a model's corners may have moved, for the claims about them.

import /src/model/mesh { Face, Model, Point, Triangle, no_source }
import /src/report { Report }

// The distance is as 64-bit floats work it out.
pub spec fn is_near(from: Point?, to: Point?, distance: F64) -> Bool {
  from is some(a) and to is some(b) and (identical(a, b) or (a - b).length() <= distance)
}

pub spec fn corner_point(model: Model, corner: Int) -> Point? {
  if not (0 <= corner < 3 * model.faces.size) { return none }
  model.points.get(model.faces[corner / 3].corners[corner % 3])
}

// Whether each corner of the second triangle is near the same corner of the first.
pub spec fn are_near(
  from_points: [Point],
  from: Triangle,
  to_points: [Point],
  to: Triangle,
  distance: F64,
) -> Bool {
  is_near(from_points.get(from[0]), to_points.get(to[0]), distance)
    and is_near(from_points.get(from[1]), to_points.get(to[1]), distance)
    and is_near(from_points.get(from[2]), to_points.get(to[2]), distance)
}

pub spec fn begins_with(points: [Point], first: [Point]) -> Bool {
  points.size >= first.size and every at, point in first { identical(points[at], point) }
}

pub spec fn is_welded_from(model: Model, before: Model, distance: F64) -> Bool {
  model.faces.size == before.faces.size and every at, face in model.faces {
    face == Face { ..before.faces[at], corners: face.corners }
      and are_near(before.points, before.faces[at].corners, model.points, face.corners, distance)
  }
}

// Until the welds are made, each face that hasn't been cut is just as it was given.
pub spec fn is_unmoved(model: Model, report: Report) -> Bool {
  every face in model.faces {
    report.changes.has(:cut_triangle(face.source)) or is_as_given(face, report)
  } and begins_with(model.points, report.input.vertices)
}

spec fn is_as_given(face: Face, report: Report) -> Bool {
  [a, b, c] = face.corners
  not face.is_flipped
    and report.input.triangles.get(face.source) == face.corners
    and max(a, max(b, c)) < report.input.vertices.size
}

// From then on, its corners are within the welding distance of where they were given.
pub spec fn stays_near(model: Model, report: Report) -> Bool {
  every face in model.faces {
    face.source == no_source
      or report.changes.has(:cut_triangle(face.source))
      or (report.input.triangles.get(face.source) is some(given)
        and are_near(
          report.input.vertices,
          given,
          model.points,
          face.unflipped().corners,
          report.weld_distance,
        ))
  }
}
