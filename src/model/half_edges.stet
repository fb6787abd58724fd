// Half-edge connectivity. Half-edge 3f + k is the side of face f that starts at its corner k, and
// that corner goes by the same number.

part proofs/half_edges

import /src/claims/pairing { Edge, are_a_pair, are_twins, edges_of }
import ./mesh { Model, Point }

// The twin of a half-edge whose edge doesn't have exactly two faces.
export const no_twin: u32 = 0xffff_ffff

pub fn face_of(half_edge: Int) -> Int { half_edge / 3 }

pub fn next(half_edge: Int) -> Int {
  if half_edge % 3 == 2 { half_edge - 2 } else { half_edge + 1 }
}

pub fn previous(half_edge: Int) -> Int {
  if half_edge % 3 == 0 { half_edge + 2 } else { half_edge - 1 }
}

pub fn start(model: Model, half_edge: Int) -> u32 {
  model.faces[face_of(half_edge)].corners[half_edge % 3]
}

pub fn end(model: Model, half_edge: Int) -> u32 { start(model, next(half_edge)) }

pub fn point_at(model: Model, corner: Int) -> Point { model.points[start(model, corner)] }

// From an edge, at right angles, to the third corner of its face.
pub fn rise(model: Model, edge: Int) -> Point {
  along = (point_at(model, next(edge)) - point_at(model, edge)).normalize_or_zero()
  to_apex = point_at(model, previous(edge)) - point_at(model, edge)
  to_apex - along * to_apex.dot(along)
}

// A half-edge, with a key that's the same for all that join the same two vertices.
pub data Keyed { key: Int, half_edge: u32 }

pub fn keyed(half_edge: Int, from: u32, to: u32) -> Keyed {
  require max(from, to) < 1 << 31

  Keyed { key: Int(min(from, to)) * (1 << 31) + Int(max(from, to)), half_edge: u32(half_edge) }
}

// Calls `visit` with the half-edges of each edge in turn.
pub fn each_edge<E>(take half_edges: List<Keyed>, visit: fn([Keyed]) fails E) fails E {
  half_edges.sort_by_int(each_one => each_one.key)

  var first = 0
  for at, half_edge in half_edges {
    if half_edges.get(at + 1)?.key != half_edge.key {
      visit(half_edges[first..at + 1])
      first = at + 1
    }
  }
}

pub data Links {
  // The other half-edge on each one's edge, whichever way it runs, or `no_twin`.
  twins: List<u32>,
  // Whether each half-edge is on an edge with more than two faces.
  is_crowded: List<Bool>,
}

// Has two half-edges change numbers. `edges` is what each half-edge joined before.
pub fn Links.swap(edit self, one: Int, other: Int, edges: ProofOnly<List<Edge>>) {
  proved require are_twins(edges, @twins) and one != other
  claim 0 <= one < edges.size and 0 <= other < edges.size
  claim are_twins(pairing.swapped(edges, one, other), @twins)

  (one_twin, other_twin) = (@twins[one], @twins[other])
  if one_twin != no_twin { @twins[one_twin] = u32(other) }
  if other_twin != no_twin { @twins[other_twin] = u32(one) }
  @twins.swap(one, other)
  @is_crowded.swap(one, other)

  proof pairing.swap_keeps_twins(edges, old @twins, @twins, one, other)
}

pub fn connect(model: Model) -> Links {
  require 3 * model.faces.size <= no_twin
  claim are_twins(edges_of(model.triangles()), result.twins)

  count = 3 * model.faces.size
  spec edges = edges_of(model.triangles())
  var all = List.filled_by(count, at => keyed(at, start(model, at), end(model, at)))

  all.sort_by_int(each_one => each_one.key)

  var links = Links { twins: List.filled(count, no_twin), is_crowded: List.filled(count, false) }
  for at, own in all {
    // Each half-edge comes up once, so no twin is overwritten.
    invariant every done in 0..at { links.twins[all[done].half_edge] == twin_at(all, done) }

    links.twins[own.half_edge] = twin_at(all, at)
    if run_from(all, at - 2, 3) or run_from(all, at - 1, 3) or run_from(all, at, 3) {
      links.is_crowded[own.half_edge] = true
    }
  }

  proof neighbors_are_twins(edges, all, links.twins)
  links
}

// Whether this many in a row of the sorted half-edges are on one edge.
fn run_from(all: [Keyed], first: Int, length: u8) -> Bool {
  length > 0 and 0 <= first <= all.size - length and all[first].key == all[first + length - 1].key
}

fn twin_at(all: [Keyed], at: Size) -> u32 {
  (before, after) = (run_from(all, at - 1, 2), run_from(all, at, 2))
  if after and not before and not run_from(all, at + 1, 2) { return all[at + 1].half_edge }
  if before and not after and not run_from(all, at - 2, 2) { return all[at - 1].half_edge }
  no_twin
}
