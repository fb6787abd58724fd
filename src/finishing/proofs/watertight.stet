// Why each half-edge of a watertight mesh has a twin.

part of watertight

pub proof fn sealed_edges_have_twins(triangles: [Triangle], twins: [u32]) {
  require are_twins(edges_of(triangles), twins)
  claim if every_edge_is_sealed(triangles) { not twins.has(no_twin) }

  if every_edge_is_sealed(triangles) {
    prove every at in 0..twins.size { twins[at] != no_twin } by {
      sealed_edge_is_a_pair(triangles, at)
    }
  }
}

proof fn one_face_runs_along(triangles: [Triangle], from: u32, to: u32, face: Int) {
  require faces_along(triangles, from, to) == 1
  require 0 <= face < triangles.size, runs_along(triangles[face], from, to)
  claim every at in 0..triangles.size { at == face or not runs_along(triangles[at], from, to) }
}

proof fn sealed_edge_is_a_pair(triangles: [Triangle], at: Int) {
  require every_edge_is_sealed(triangles), 0 <= at < 3 * triangles.size
  claim any twin in 0..3 * triangles.size { are_a_pair(edges_of(triangles), at, twin) }

  own = triangles[at / 3]
  (from, to) = (own[at % 3], own[(at + 1) % 3])
  prove joins_two_agreeing_faces(triangles, from, to) and runs_along(own, from, to)
  face = triangles.find_where(triangle => runs_along(triangle, to, from)) else return
  other = triangles[face]
  twin = 3 * face + if other[0] == to { 0 } else if other[1] == to { 1 } else { 2 }
  one_face_runs_along(triangles, from, to, at / 3)
  one_face_runs_along(triangles, to, from, face)
  prove every third in 0..3 * triangles.size {
    (pairing.edge_at(triangles, third) == (min(from, to), max(from, to)))
      == (third == at or third == twin)
  }

  prove are_a_pair(edges_of(triangles), at, twin)
}
