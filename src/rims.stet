// Finds the loops of open edges round a shell's holes.

import ./half_edges { end, face_of, next, no_twin, point_at, start }
import ./mesh { Model, Point }
import ./surface { Shell, Surface }

// Half-edges without twins, each starting where the last one ended. No vertex is passed twice.
pub data Rim { half_edges: List<u32> }

pub fn Rim.points(self, model: Model) -> List<Point> {
  @half_edges.map(half_edge => point_at(model, half_edge))
}

pub fn Rim.vertices(self, model: Model) -> List<u32> {
  @half_edges.map(half_edge => start(model, half_edge))
}

pub fn Rim.first_face(self) -> Int { face_of(@half_edges[0]) }

// A one-sided shell has no direction to follow, so it's given no rims.
pub fn of(surface: Surface, shell: Shell) -> List<Rim> {
  var rims = List<Rim>(), followed = Set<Int>()
  if shell.is_one_sided { return rims }

  for face in shell.faces {
    for first in 3 * Int(face)..3 * Int(face) + 3 {
      if surface.links.twins[first] != no_twin or followed.has(first) { continue }

      var border = List<u32>(), half_edge = first
      for _ in 0..surface.links.twins.size {
        if not followed.add(half_edge) { break }
        border.push(u32(half_edge))
        half_edge = next_open(surface.links.twins, half_edge)
      }

      cut_into_loops(surface.model, border, edit rims)
    }
  }

  rims
}

// Turns about the end of an open half-edge, from face to face, until it meets another.
fn next_open(twins: [u32], half_edge: Int) -> Int {
  var candidate = next(half_edge)
  for _ in twins {
    if twins[candidate] == no_twin { return candidate }
    candidate = next(twins[candidate])
  }

  panic("a fan of faces that begins at an open edge ends at one")
}

// Holes that touch at a vertex have one border, which passes that vertex once for each of them.
fn cut_into_loops(model: Model, border: [u32], edit rims: List<Rim>) {
  var path = List<u32>(), positions = Map<u32, Int>()
  for half_edge in border {
    positions[start(model, half_edge)] = path.size
    path.push(half_edge)

    loop_start = positions.get(end(model, half_edge)) else continue
    rim = Rim { half_edges: path.split_off(loop_start) }
    for passed in rim.half_edges { _ = positions.swap_remove(start(model, passed)) }
    rims.push(rim)
  }
}
