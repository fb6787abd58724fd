// Decides whether a mesh is watertight. It looks only at the finished triangles, so no mistake in
// a repair can make it say yes.

part proofs/watertight

import /src/claims/pairing { are_a_pair, are_twins, edges_of }
import /src/model/half_edges { no_twin }
import /src/model/mesh { Triangle }

spec fn runs_along(triangle: Triangle, from: u32, to: u32) -> Bool {
  (triangle[0] == from and triangle[1] == to)
    or (triangle[1] == from and triangle[2] == to)
    or (triangle[2] == from and triangle[0] == to)
}

spec fn faces_along(triangles: [Triangle], from: u32, to: u32) -> Int {
  triangles.count(triangle => runs_along(triangle, from, to))
}

// Two faces agree about which side is out if they run along their edge in opposite directions.
spec fn joins_two_agreeing_faces(triangles: [Triangle], a: u32, b: u32) -> Bool {
  a != b and faces_along(triangles, a, b) == 1 and faces_along(triangles, b, a) == 1
}

spec fn is_sealed(triangles: [Triangle], triangle: Triangle) -> Bool {
  joins_two_agreeing_faces(triangles, triangle[0], triangle[1])
    and joins_two_agreeing_faces(triangles, triangle[1], triangle[2])
    and joins_two_agreeing_faces(triangles, triangle[2], triangle[0])
}

pub spec fn every_edge_is_sealed(triangles: [Triangle]) -> Bool {
  every triangle in triangles { is_sealed(triangles, triangle) }
}

// A mesh with no triangles holds no water, so it isn't watertight.
pub fn is_watertight(triangles: [Triangle]) -> Bool {
  claim result == (triangles.size > 0 and every_edge_is_sealed(triangles))

  var edges = Set<(u32, u32)>()
  for at, [a, b, c] in triangles {
    invariant every from: u32, to: u32 {
      faces_along(triangles[..at], from, to) == Int(edges.has((from, to)))
    }

    if a == b or b == c or c == a { return false }
    if edges.has((a, b)) or edges.has((b, c)) or edges.has((c, a)) { return false }
    edges.add((a, b))
    edges.add((b, c))
    edges.add((c, a))
  }

  for at, [a, b, c] in triangles {
    invariant every done in 0..at { is_sealed(triangles, triangles[done]) }

    if not (edges.has((b, a)) and edges.has((c, b)) and edges.has((a, c))) { return false }
  }

  triangles.size > 0
}
