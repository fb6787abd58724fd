// Says what a right list of twins is, for the claims about them.

part proofs/pairing

import /src/model/half_edges { no_twin }
import /src/model/mesh { Triangle }

// The two vertices that a half-edge joins, lower number first.
pub type Edge = (u32, u32)

pub spec fn edge_at(triangles: [Triangle], half_edge: Int) -> Edge {
  [a, b, c] = triangles.get(half_edge / 3) else return (0, 0)
  (from, to) = if half_edge % 3 == 0 {
    (a, b)
  } else if half_edge % 3 == 1 {
    (b, c)
  } else {
    (c, a)
  }

  (min(from, to), max(from, to))
}

pub spec fn edges_of(triangles: [Triangle]) -> [Edge] {
  opaque

  claim result.size == 3 * triangles.size
  claim every at in 0..result.size { result[at] == edge_at(triangles, at) }

  range_list(0, 3 * triangles.size).map(at => edge_at(triangles, at))
}

// Whether these two half-edges are on one edge, and no other is.
pub spec fn are_a_pair(edges: [Edge], one: Int, other: Int) -> Bool {
  0 <= one < edges.size
    and 0 <= other < edges.size
    and one != other
    and edges[one] == edges[other]
    and every third in 0..edges.size {
      edges[third] != edges[one] or third == one or third == other
    }
}

// The two half-edges of each pair are each other's twins, and no other half-edge has one.
pub spec fn are_twins(edges: [Edge], twins: [u32]) -> Bool {
  twins.size == edges.size
    and twins.size <= no_twin
    and every at in 0..twins.size { twins[at] == no_twin or are_a_pair(edges, at, twins[at]) }
    and every one in 0..twins.size {
      every other in 0..twins.size { not are_a_pair(edges, one, other) or twins[one] == other }
    }
}
