// Gathers shells into the pieces that a print would come apart into, and finds the small ones.

import graph { UnionFind }
import ./box_tree { Bounds }
import ./bulk { Bulk }
import ./mesh { no_source }
import ./nesting { Placement }
import ./surface { Shell, Surface }

// Shells are given by their numbers.
pub type Pieces {
  surface: read Surface,
  // A piece is small if it measures less than this along each axis.
  size: F64,
  shell_of_face: List<u32>,
  joined: UnionFind = UnionFind(),
  // Each piece's box is at the shell that `joined` finds for it.
  bounds: List<Bounds>,
}

// Begins with the shells that share a vertex, or a triangle of the input.
pub fn Pieces.new(surface: Surface, size: F64) -> Pieces {
  from surface

  (model, shell_of) = (surface.model, surface.shell_of_each_face())
  bounds = surface.shells.map(shell => bounds_of(surface, shell))
  var pieces = Pieces { surface, size, shell_of_face: shell_of, bounds }
  var shell_at = List<u32?>.filled(model.points.size, none)
  for at, face in model.faces {
    for corner in face.corners {
      if replace(edit shell_at[corner], shell_of[at]) is some(other) {
        pieces.join(shell_of[at], other)
      }
    }

    if face.source != no_source and model.faces.get(at - 1)?.source == face.source {
      pieces.join(shell_of[at], shell_of[at - 1])
    }
  }

  pieces
}

fn bounds_of(surface: Surface, shell: Shell) -> Bounds {
  var bounds = Bounds.empty()
  for face in shell.faces { bounds.include(Bounds.of(surface.model.corner_points(face))) }
  bounds
}

fn Pieces.join(edit self, one: Int, other: Int) {
  (first, second) = (@joined.find(one), @joined.find(other))
  if not @joined.union(first, second) { return }

  var both = @bounds[first]
  both.include(@bounds[second])
  @bounds[@joined.find(first)] = both
}

fn Pieces.is_small(edit self, shell: Int) -> Bool {
  bounds = @bounds[@joined.find(shell)]
  (bounds.high - bounds.low).max_abs_component() < @size
}

// A hollow is part of the solid around it. The shells have to have been turned the right way.
pub fn Pieces.join_hollows(edit self, bulks: [Bulk], placed: [Placement]) {
  for shell, measured in bulks {
    if measured.volume < 0.0 and placed[shell].holder() is some(outer) { @join(shell, outer) }
  }
}

// Returns whether each face is in a small piece.
pub fn Pieces.small_faces(take self) -> List<Bool> {
  is_small = List.filled_by(@bounds.size, shell => @is_small(shell))
  @shell_of_face.map(shell => is_small[shell])
}
