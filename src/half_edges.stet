// Half-edge connectivity. Half-edge 3f + k is the side of face f that starts at its corner k, and
// that corner goes by the same number.

import ./mesh { Model, Point }

// The twin of a half-edge whose edge doesn't have exactly two faces.
export const no_twin: u32 = 0xffff_ffff

pub fn face_of(half_edge: Int) -> Int { half_edge / 3 }

pub fn next(half_edge: Int) -> Int {
  if half_edge % 3 == 2 { half_edge - 2 } else { half_edge + 1 }
}

pub fn previous(half_edge: Int) -> Int {
  if half_edge % 3 == 0 { half_edge + 2 } else { half_edge - 1 }
}

pub fn start(model: Model, half_edge: Int) -> u32 {
  model.faces[face_of(half_edge)].corners[half_edge % 3]
}

pub fn end(model: Model, half_edge: Int) -> u32 { start(model, next(half_edge)) }

pub fn point_at(model: Model, corner: Int) -> Point { model.points[start(model, corner)] }

// From an edge, at right angles, to the third corner of its face.
pub fn rise(model: Model, edge: Int) -> Point {
  along = (point_at(model, next(edge)) - point_at(model, edge)).normalize_or_zero()
  to_apex = point_at(model, previous(edge)) - point_at(model, edge)
  to_apex - along * to_apex.dot(along)
}

// A half-edge, with a key that's the same for all that join the same two vertices.
pub data Keyed { key: Int, half_edge: u32 }

pub fn keyed(half_edge: Int, from: u32, to: u32) -> Keyed {
  Keyed { key: (Int(min(from, to)) << 31) | Int(max(from, to)), half_edge: u32(half_edge) }
}

// Calls `visit` with the half-edges of each edge in turn.
pub fn each_edge<E>(take half_edges: List<Keyed>, visit: fn([Keyed]) fails E) fails E {
  half_edges.sort_by_int(each_one => each_one.key)

  var first = 0
  for at, half_edge in half_edges {
    if half_edges.get(at + 1)?.key != half_edge.key {
      visit(half_edges[first..at + 1])
      first = at + 1
    }
  }
}

pub data Links {
  // The other half-edge on each one's edge, whichever way it runs, or `no_twin`.
  twins: List<u32>,
  // Whether each half-edge is on an edge with more than two faces.
  is_crowded: List<Bool>,
}

pub fn connect(model: Model) -> Links {
  count = 3 * model.faces.size
  var links = Links { twins: List.filled(count, no_twin), is_crowded: List.filled(count, false) }
  each_edge(List.filled_by(count, at => keyed(at, start(model, at), end(model, at))), edge => {
    match edge {
      [_] => {}
      [one, other] => {
        links.twins[one.half_edge] = other.half_edge
        links.twins[other.half_edge] = one.half_edge
      }
      else => for side in edge { links.is_crowded[side.half_edge] = true }
    }
  })

  links
}
