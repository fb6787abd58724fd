// Finds the loops of open edges round a shell's holes.

import ./edge_sets { EdgeSet, edge_key }
import ./half_edges { end, face_of, next, no_twin, point_at, rise, start }
import ./mesh { Model, Point }
import ./surface { Shell, Surface }

// Half-edges without twins, each starting where the last one ended. No vertex is passed twice.
pub data Rim { half_edges: List<u32> }

pub fn Rim.points(self, model: Model) -> List<Point> {
  @half_edges.map(half_edge => point_at(model, half_edge))
}

pub fn Rim.vertices(self, model: Model) -> List<u32> {
  @half_edges.map(half_edge => start(model, half_edge))
}

pub fn Rim.first_face(self) -> Int { face_of(@half_edges[0]) }

// The mean direction in which the faces along it lead away.
pub fn Rim.lean(self, model: Model) -> Point {
  var lean = Point.zero()
  for half_edge in @half_edges {
    lean += rise(model, half_edge).normalize_or_zero() / F64(@half_edges.size)
  }

  lean
}

pub fn Rim.is_crowded(self, surface: Surface) -> Bool {
  @half_edges.any(half_edge => surface.links.is_crowded[half_edge])
}

// Connects a model that has had spans added, which may turn shells over, and has the rims follow.
pub fn reconnect(take model: Model, edit all: [Rim]) -> Surface {
  claim result.model.is_turned_from(model)

  were_flipped = all.map(rim => model.faces[rim.first_face()].is_flipped)
  surface = Surface(model)
  for at, edit rim in all {
    if surface.model.faces[rim.first_face()].is_flipped == were_flipped[at] { continue }

    // A face's first and last half-edges have changed places.
    rim.half_edges.reverse()
    for edit half_edge in rim.half_edges { half_edge = half_edge / 3 * 3 + (2 - half_edge % 3) }
  }

  surface
}

// A one-sided shell has no direction to follow, so it's given no rims.
pub fn of(surface: Surface, shell: Shell) -> List<Rim> {
  var rims = List<Rim>(), followed = Set<Int>()
  if shell.is_one_sided { return rims }

  for face in shell.faces {
    for first in 3 * Int(face)..3 * Int(face) + 3 {
      if surface.links.twins[first] != no_twin or followed.has(first) { continue }

      var border = List<u32>(), half_edge = first
      for _ in 0..surface.links.twins.size {
        if not followed.add(half_edge) { break }
        border.push(u32(half_edge))
        half_edge = next_open(surface.links.twins, half_edge)
      }

      cut_into_loops(surface.model, border, edit rims)
    }
  }

  rims
}

// Turns about the end of an open half-edge, from face to face, until it meets another.
fn next_open(twins: [u32], half_edge: Int) -> Int {
  var candidate = next(half_edge)
  for _ in twins {
    if twins[candidate] == no_twin { return candidate }
    candidate = next(twins[candidate])
  }

  panic("a fan of faces that begins at an open edge ends at one")
}

// Holes that touch at a vertex have one border, which passes that vertex once for each of them.
fn cut_into_loops(model: Model, border: [u32], edit rims: List<Rim>) {
  var path = List<u32>(), positions = Map<u32, Int>()
  for half_edge in border {
    positions[start(model, half_edge)] = path.size
    path.push(half_edge)

    loop_start = positions.get(end(model, half_edge)) else continue
    rim = Rim { half_edges: path.split_off(loop_start) }
    for passed in rim.half_edges { _ = positions.swap_remove(start(model, passed)) }
    rims.push(rim)
  }
}

// The model's edges that join two of the rims' vertices.
pub fn edges_between(model: Model, open_rims: [Rim]) -> EdgeSet {
  var is_on_rim = List.filled(model.points.size, false), joined = EdgeSet()
  for rim in open_rims {
    for half_edge in rim.half_edges { is_on_rim[start(model, half_edge)] = true }
  }

  for half_edge in 0..3 * model.faces.size {
    (from, to) = (start(model, half_edge), end(model, half_edge))
    if is_on_rim[from] and is_on_rim[to] { joined.add(edge_key(from, to)) }
  }

  joined
}
