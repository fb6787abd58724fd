// The plain values that a model is made of.

import vectors { Vec3 }
import /src/claims/progress
import /src/claims/ranges
import /src/report { DropReason, Report }

pub type Point = Vec3<F64>

// A key that's the same for points at exactly the same place.
pub type Place = [u64; 3]

// Adding 0 turns -0 into 0.
pub fn place_of(point: Point) -> Place {
  [(point.x + 0.0).bits(), (point.y + 0.0).bits(), (point.z + 0.0).bits()]
}

// Three positions in a list of vertices, counterclockwise when seen from outside.
pub type Triangle = [u32; 3]

// Marks a vertex or a triangle that the repair made, and that the input didn't have.
export const no_source: u32 = 0xffff_ffff

// A triangle of the model that's being repaired.
pub data Face { corners: Triangle, source: u32, is_flipped: Bool = false }

pub spec fn Face.unflipped(self) -> Face {
  [a, b, c] = @corners
  Face { ..self, corners: if @is_flipped { [a, c, b] } else { [a, b, c] }, is_flipped: false }
}

// A model partway through its repair. `points` begins with the caller's vertices, in their order,
// so that each stage can report its changes by the caller's numbers.
pub data Model {
  points: List<Point>,
  // The caller's vertex that each point is, or is a copy of, or `no_source`.
  point_sources: List<u32>,
  faces: List<Face>,
}

pub spec fn Model.triangles(self) -> [Triangle] { @faces.map(face => face.corners) }

// Whether the only difference is that some faces have been turned over.
pub spec fn Model.is_turned_from(self, before: Model) -> Bool {
  identical(@points, before.points)
    and @point_sources == before.point_sources
    and @faces.size == before.faces.size
    and every at in 0..@faces.size { @faces[at].unflipped() == before.faces[at].unflipped() }
}

// Adds a point that the input didn't have, and returns its number.
pub fn Model.add_point(edit self, point: Point) -> u32 {
  @points.push(point)
  @point_sources.push(no_source)
  u32(@points.size - 1)
}

pub fn Model.is_added(self, point: u32) -> Bool { @point_sources[point] == no_source }

pub fn Model.source_of(self, point: u32) -> u32? {
  if @is_added(point) { none } else { @point_sources[point] }
}

// Adds a second point at the same place as an existing one, and returns its number.
pub fn Model.copy_point(edit self, point: u32) -> u32 {
  @points.push(@points[point])
  @point_sources.push(@point_sources[point])
  u32(@points.size - 1)
}

// Whether a face is one of the pieces of a cut triangle, which are next to each other.
pub fn Model.is_piece(self, face: Int) -> Bool {
  source = @faces[face].source
  @faces.get(face - 1)?.source == source or @faces.get(face + 1)?.source == source
}

// The pieces of a cut triangle are dropped together or not at all, since the report names it whole.
pub fn Model.drop_faces(edit self, is_dropped: [Bool], reason: DropReason, edit report: Report) {
  proved require ranges.all_fit_early(self, report)
  claim ranges.all_fit_early(self, report)
  claim report.adds_to(old report) and every face in @faces { (old @faces).has(face) }
  claim every face in old @faces { progress.is_accounted_for(face.source, @faces, report) }

  var kept = List<Face>(), first = 0
  for at, face in @faces {
    invariant every piece in first..at { @faces[piece].source == @faces[at].source }
    invariant every done in 0..first {
      progress.is_accounted_for(@faces[done].source, kept, report)
    }

    if @faces.get(at + 1)?.source == face.source { continue }

    if is_dropped[first..at + 1].has(false) {
      kept.extend(@faces[first..at + 1])
    } else {
      report.dropped(face.source, reason)
    }

    first = at + 1
  }

  @faces = kept
}

pub fn Model.points_of(self, corners: Triangle) -> [Point; 3] {
  [@points[corners[0]], @points[corners[1]], @points[corners[2]]]
}

pub fn Model.corner_points(self, face: Int) -> [Point; 3] { @points_of(@faces[face].corners) }

// It's the same for triangles that have the same three places and face the same way.
pub type Side = [Place; 3]

pub fn side_of(corners: Triangle, model: Model) -> Side {
  [first, second, third] = model.points_of(corners)
  (a, b, c) = (place_of(first), place_of(second), place_of(third))
  min([a, b, c], min([b, c, a], [c, a, b]))
}

// Points out of the face's front, and is as long as its area.
pub fn Model.area_vector(self, face: Int) -> Point { area_vector_of(@corner_points(face)) }

pub fn area_vector_of(corners: [Point; 3]) -> Point {
  (corners[1] - corners[0]).cross(corners[2] - corners[0]) / 2
}

// The same for any surface that spans a loop.
pub fn area_vector_of_loop(points: [Point]) -> Point {
  var total = Point.zero()
  for at in 2..points.size {
    total += area_vector_of([points[0], points[at - 1], points[at]])
  }

  total
}
