// Keeps track of which pairs of vertices have an edge, since a patch or a bridge mustn't give them
// another.

import ./mesh { Triangle }

// An edge's two vertices, lower number first.
pub type EdgeKey = (u32, u32)
pub type EdgeSet = Set<EdgeKey>

pub fn edge_key(a: u32, b: u32) -> EdgeKey { (min(a, b), max(a, b)) }

pub fn edge_keys(corners: Triangle) -> [EdgeKey; 3] {
  [a, b, c] = corners
  [edge_key(a, b), edge_key(b, c), edge_key(c, a)]
}

// Whether a patch or a bridge would give some edge a third face.
pub fn repeats_an_edge(triangles: [Triangle], joined: EdgeSet) -> Bool {
  var uses = Map<EdgeKey, Int>()
  for corners in triangles {
    for edge in edge_keys(corners) { uses.increment(edge) }
  }

  // The rims' edges are those that it has once.
  uses.any((edge, count) => count > 2 or (count == 2 and joined.has(edge)))
}
