// Mends T-junctions, where one side of a crack has a vertex partway along an edge of the other.
// Cutting that edge there gives the two sides edges that match, which can then be welded.
//
// Two searches say where to cut. flush_junctions.stet comes first, and needs the two sides to lie
// right along each other. cracked_junctions.stet finds the rest, once the exact seams are stitched.

import /src/claims/progress
import /src/model/mesh { Face, Model, Point, Triangle }
import /src/report { Report }

// A point at which a half-edge is to be cut.
pub data Notch { edge: Int, point: Point }

// Narrower cracks than this share of an edge's length differ only by rounding.
pub const least_width = 1e-9

// Returns how far along an edge a vertex is, and the farthest that its own edge to `onward` gets
// from that one. Returns none if that's over the limit, or it's within twice the limit of an end.
pub fn beside(from: Point, to: Point, vertex: Point, onward: Point, limit: F64) -> (F64, F64)? {
  (line, to_end, to_far_end) = (to - from, vertex - from, onward - from)
  length = line.length()
  (along, far_along) = (to_end.dot(line) / length, to_far_end.dot(line) / length)
  margin = max(2.0 * limit, least_width * length)
  if not (margin < along < length - margin) { return none }

  // Past the edge's end, the slightest tilt would take its line far from a long cutter.
  last = far_along.clamp(0.0, length)
  share = if last == far_along { 1.0 } else { (last - along) / (far_along - along) }
  to_last = to_end.mix(to_far_end, share)
  width = max(to_end.cross(line).length(), to_last.cross(line).length()) / length
  if width <= limit { (along, width) } else { none }
}

// Returns the model with a new point at each notch, and each cut face replaced by its pieces. An
// edge's notches have to be in order along it.
pub fn cut_faces(take model: Model, notches: [Notch], edit report: Report) -> Model {
  proved require progress.is_screened(model, report)
  claim progress.is_screened(result, report)

  var added = Map<Int, List<u32>>()
  for notch in notches {
    added.get_or_insert(notch.edge, []).push(model.add_point(notch.point))
  }

  // A piece may be cut again, and its triangle is still reported once.
  var reported = Set<u32>()
  for change in report.changes {
    invariant every source in reported { report.changes.has(:cut_triangle(source)) }

    if change is :cut_triangle(source) { reported.add(source) }
  }

  var faces = List<Face>(), pieces = List<Triangle>()
  for number, face in model.faces {
    pieces.clear()
    pieces.push(face.corners)
    var is_cut = false
    for side in 0..3 {
      invariant pieces.size > 0 and (is_cut or pieces == [face.corners])

      points = added.get(3 * number + side) else continue
      cut_side(edit pieces, face.corners[side], points, face.corners[(side + 1) % 3])
      is_cut = true
    }

    if is_cut and not reported.has(face.source) { report.changes.push(:cut_triangle(face.source)) }
    for corners in pieces { faces.push(Face { ..face, corners }) }
    prove faces[faces.size - 1].source == face.source
  }

  model.faces = faces
  model
}

// Replaces the piece that has this side with a fan from its third corner.
fn cut_side(edit pieces: List<Triangle>, from: u32, points: [u32], to: u32) {
  holder = pieces.find_where(piece => piece.has(from) and piece.has(to))
    else panic("one piece has each side that's uncut")
  apex = pieces.swap_remove(holder).first_where(corner => corner != from and corner != to)
    else panic("a face has three different corners")

  var last = from
  for point in points + [to] {
    pieces.push([last, point, apex])
    last = point
  }
}
