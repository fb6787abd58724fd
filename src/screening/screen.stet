// Lets in only the triangles that the later stages can work with.

import /src/claims/progress
import /src/claims/ranges
import /src/model/mesh { Face, Model, Point, Triangle, no_source }
import /src/report { DropReason, Report }

// STL and 3MF hold 32-bit floats, so no printable model is larger. Within this range, the products
// in areas and volumes can't overflow.
const max_coordinate = F64(F32.max_value())

pub fn usable_model(vertices: [Point], triangles: [Triangle], edit report: Report) -> Model {
  proved require identical(report.input.vertices, vertices) and report.input.triangles == triangles
  proved require ranges.report_fits(report, 0)
  proved require max(vertices.size, triangles.size) < no_source
  claim never panics
  claim progress.is_screened(result, report)
  claim every face in result.faces {
    face.corners.all(corner => is_a_real_point(vertices, corner))
  }

  var faces = List<Face>()
  for at, corners in triangles {
    match flaw(vertices, corners) {
      some(reason) => report.dropped(u32(at), reason)
      none => faces.push(Face { corners, source: u32(at) })
    }
  }

  Model { points: vertices, point_sources: List.filled_by(vertices.size, at => u32(at)), faces }
}

spec fn is_a_real_point(vertices: [Point], corner: u32) -> Bool {
  vertices.get(corner) is some(point)
    and point.x.is_finite()
    and point.y.is_finite()
    and point.z.is_finite()
}

fn flaw(vertices: [Point], triangle: Triangle) -> DropReason? {
  if triangle.any(corner => corner >= vertices.size) { return :missing_vertex }

  [a, b, c] = [vertices[triangle[0]], vertices[triangle[1]], vertices[triangle[2]]]
  if not (is_usable(a) and is_usable(b) and is_usable(c)) { return :bad_coordinate }
  if a == b or b == c or c == a { return :collapsed }
  none
}

// A NaN fails each of these comparisons.
fn is_usable(point: Point) -> Bool {
  point.x.abs() <= max_coordinate
    and point.y.abs() <= max_coordinate
    and point.z.abs() <= max_coordinate
}
