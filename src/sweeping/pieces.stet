// Gathers shells into the pieces that a print would come apart into, and finds the small ones.

import graph { UnionFind }
import /src/common/box_tree { Bounds, BoxTree, Item }
import /src/common/budget { Budget }
import /src/common/geometry { Facet }
import /src/model/bulk { Bulk }
import /src/model/mesh { Model, no_source }
import /src/model/surface { Surface }
import /src/turning/material
import /src/turning/nesting { Nesting, Placement }

// Shells are given by their numbers.
pub type Pieces {
  surface: read Surface,
  // A piece is small if it measures less than this along each axis.
  size: F64,
  shell_of_face: List<u32>,
  joined: UnionFind = UnionFind(),
  // Each piece's box is at the shell that `joined` finds for it.
  bounds: List<Bounds>,
  // The shells that may be joined to others, if there had been time to look.
  in_doubt: List<Int> = [],
}

// Begins with the shells that share a vertex, or a triangle of the input.
pub fn Pieces.new(surface: Surface, size: F64) -> Pieces {
  from surface

  (model, shell_of) = (surface.model, surface.shell_of_each_face())
  bounds = surface.shells.map(shell => shell.bounds)
  var pieces = Pieces { surface, size, shell_of_face: shell_of, bounds }
  var shell_at = List<u32?>.filled(model.points.size, none)
  for at, face in model.faces {
    for corner in face.corners {
      if replace(edit shell_at[corner], shell_of[at]) is some(other) {
        pieces.join(shell_of[at], other)
      }
    }

    if face.source != no_source and model.faces.get(at - 1)?.source == face.source {
      pieces.join(shell_of[at], shell_of[at - 1])
    }
  }

  pieces
}

fn Pieces.join(edit self, one: Int, other: Int) {
  (first, second) = (@joined.find(one), @joined.find(other))
  if not @joined.union(first, second) { return }

  var both = @bounds[first]
  both.include(@bounds[second])
  @bounds[@joined.find(first)] = both
}

fn Pieces.is_small(edit self, shell: Int) -> Bool {
  bounds = @bounds[@joined.find(shell)]
  (bounds.high - bounds.low).max_abs_component() < @size
}

// Measures each shell, and marks the small sheets as strays. Otherwise a cloud of them would pass
// for a wall that leaks.
pub fn Pieces.bulks(edit self) -> List<Bulk> {
  var bulks = bulk.of_each(@surface)
  for shell, edit measured in bulks {
    if measured.form is :sheet and @is_small(shell) { measured.form = :stray }
  }

  bulks
}

// A hollow is part of the solid around it. The shells have to have been turned the right way.
pub fn Pieces.join_hollows(edit self, bulks: [Bulk], placed: [Placement]) {
  for shell, measured in bulks {
    if measured.volume >= 0.0 { continue }
    if placed[shell] is :untested(_) { @in_doubt.push(shell) }
    if placed[shell].holder() is some(outer) { @join(shell, outer) }
  }
}

// A small shell that faces outward may still be a hollow, if it or the shell around it was only
// left as it was given. So this looks at what's around each one that isn't known to be in the open.
pub fn Pieces.join_enclosed(edit self, bulks: [Bulk], placed: [Placement], max_steps: Int) {
  unsure = List.filled_by(bulks.size, shell => shell).filter(shell => {
    placed[shell] is not :exposed and bulks[shell].volume >= 0.0 and @is_small(shell)
  })

  if unsure.is_empty() { return }

  nested = Nesting(@surface, bulks)
  var allowed = Budget(max_steps)
  for shell in unsure {
    around = @shells_around(shell, placed[shell], nested, edit allowed) catch _ {
      @in_doubt.push(shell)
      continue
    }

    if around.any(other => placed[other] is :untested(_))
        or (placed[shell] is :untested(_) and around.any(other => bulks[other].is_cup())) {
      @in_doubt.push(shell)
    } else if material.is_sealed_in_a_solid(around, bulks, placed) {
      @join(shell, around[0])
    }
  }
}

// Returns the shells of other pieces that hold one, smallest first.
fn Pieces.shells_around(
  edit self,
  shell: Int,
  placed: Placement,
  nested: Nesting,
  edit allowed: Budget,
) -> List<Int> {
  if placed is :nested(around) { return around }

  nested.shells_holding(nested.sampled_face(shell, 0)[0], shell, edit allowed)
    .filter(other => @joined.find(other) != @joined.find(shell))
    .sorted_by(other => nested.bulks[other].size)
}

// Parts that touch or overlap print as one. A small sheet is no part, and holds on to nothing.
// `widest_move` is the farthest that welding has moved a corner.
pub fn Pieces.join_touching(edit self, bulks: [Bulk], widest_move: F64, max_steps: Int) {
  var parts = List<Int>(), faces = List<u32>()
  for shell, measured in bulks {
    if @is_small(shell) and not measured.has_an_inside() { continue }

    parts.push(shell)
    faces.extend(@surface.shells[shell].faces)
  }

  // Simple shells go first, so that a huge one can't use up their share of the budget.
  parts.sort_by_int(shell => @surface.shells[shell].faces.size)

  tree = tree_of(@surface.model, faces, 0.0)
  var allowed = Budget(max_steps)
  for shell in parts {
    if not @is_small(shell) { continue }
    @join_neighbors(shell, tree, widest_move, edit allowed) catch _ { @in_doubt.push(shell) }
  }
}

fn tree_of(model: Model, faces: [u32], margin: F64) -> BoxTree {
  BoxTree(faces.map(id => Item { bounds: Bounds.of(model.corner_points(id)).widened(margin), id }))
}

// However rough the model is, a gap of this share of a shell's diagonal was meant.
const widest_parting = 0.1

// What it costs to find whether two faces are apart.
const steps_per_test = 32

// Joins a shell to those that it touches, until its piece isn't small.
fn Pieces.join_neighbors(
  edit self,
  shell: Int,
  tree: BoxTree,
  widest_move: F64,
  edit allowed: Budget,
) {
  (model, bounds) = (@surface.model, @surface.shells[shell].bounds)
  doubt = geometry.blur_of(bounds.low, bounds.high) + widest_move
  gap = min(2.0 * doubt, widest_parting * bounds.diagonal())
  reach = bounds.widened(gap)
  var near = List<Int>()
  tree.search(
    edit allowed,
    box => box.overlaps(reach),
    face => {
      if @shell_of_face[face] != shell { near.push(face) }
      true
    },
  )

  // A long face that's askew has a box far larger than itself.
  near.retain(face => Facet.of(model.corner_points(face))?.plane_divides_box(reach, 0.0) != false)
  if near.is_empty() { return }

  own = tree_of(model, @surface.shells[shell].faces, gap)
  for face in near {
    other = @shell_of_face[face]
    if @joined.find(other) == @joined.find(shell) { continue }

    corners = model.corner_points(face)
    around = Bounds.of(corners)
    var is_apart = true
    own.search(
      edit allowed,
      box => box.overlaps(around),
      id => {
        is_apart = geometry.are_apart(model.corner_points(id), corners, gap)
        is_apart
      },
      visit_steps: steps_per_test,
    )

    if not is_apart { @join(shell, other) }
    if not @is_small(shell) { return }
  }
}

// Whether a piece that seems small may not be.
pub fn Pieces.has_doubts(edit self) -> Bool { (copy @in_doubt).any(shell => @is_small(shell)) }

// Returns whether each face is in a piece that's known to be small.
pub fn Pieces.small_faces(take self) -> List<Bool> {
  var is_small = List.filled_by(@bounds.size, shell => @is_small(shell))
  piece_of = @joined.labels(@bounds.size)
  for shell in @in_doubt { is_small[piece_of[shell]] = false }
  @shell_of_face.map(shell => is_small[piece_of[shell]])
}
