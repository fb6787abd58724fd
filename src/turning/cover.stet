// Decides whether the other shells, taken together, cover a closed one.

import /src/common/box_tree { Bounds }
import /src/common/budget { Budget, Exhausted }
import /src/common/geometry { Facet }
import /src/model/mesh { Point }
import ./nesting { Nesting }

pub type Cover {
  nesting: read Nesting,
  shell: Int,
  // A point that's this near to another shell isn't out in the open. Parts that were made to touch
  // may have been parted by twice as much.
  pub readonly tolerance: F64,
}

// `widest_move` is the farthest that welding has moved a corner.
pub fn Cover.new(nesting: Nesting, shell: Int, widest_move: F64) -> Cover {
  from nesting

  size = nesting.bulks[shell].size
  corner = nesting.surface.model.corner_points(nesting.surface.shells[shell].faces[0])[0]
  blur = geometry.file_rounding * (corner.max_abs_component() + size)
  Cover { nesting, shell, tolerance: min(blur + widest_move, 1e-3 * size) }
}

// A buried shell is covered on both sides. A part that others only touch all round is bare on its
// inside, and one that's a copy of another is bare on its outside.
pub fn Cover.both_sides(self) -> [F64; 2] { [2.0 * @tolerance, -2.0 * @tolerance] }

// Returns the shells that cover a few spots on this one, or nothing if one of those is in the open.
// That's a quick way to rule out most shells.
pub fn Cover.sampled_walls(self, edit budget: Budget) -> List<Int> fails Exhausted {
  var walls = Set<Int>()
  for sample in 0..nesting.sample_count {
    facet = Facet.of(@nesting.sampled_face(@shell, sample)) else continue
    for height in @both_sides() {
      point = facet.lifted(height).middle()
      walls.extend(@walls_at(point, edit budget) else return [])
    }
  }

  walls.keys()
}

pub fn Cover.is_buried(self, edit budget: Budget) -> Bool fails Exhausted {
  @is_covered_at(@both_sides(), edit budget)
}

// Whether some of it stands clear of all the others.
pub fn Cover.pokes_out(self, edit budget: Budget) -> Bool fails Exhausted {
  not @is_covered_at([0.0], edit budget)
}

// Whether the whole shell is covered at each of these heights above its faces.
fn Cover.is_covered_at(self, heights: [F64], edit budget: Budget) -> Bool {
  for at, face in @nesting.surface.shells[@shell].faces {
    facet = Facet.of(@nesting.surface.model.corner_points(face)) else continue

    // Each face but the first is joined to an earlier one, and with nothing near it's as that one
    // is.
    reach = Bounds.of(facet.corners).widened(3.0 * @tolerance)
    if at > 0 and @nesting.first_facet(@shell, reach, _ => true, edit budget) is none { continue }

    for height in heights {
      if not @is_all_covered(facet.lifted(height), edit budget) { return false }
    }
  }

  true
}

// Splits a triangle until no other shell passes through any piece. One point then speaks for each
// piece, so a narrow gap or a small window isn't missed.
fn Cover.is_all_covered(self, whole: Facet, edit budget: Budget) -> Bool {
  var pieces: List<Facet> = [whole]
  for _ in 0..budget.steps_left {
    piece = pieces.pop() else return true
    cutter = @nesting.first_facet(
      @shell,
      Bounds.of(piece.corners),
      other => other.plane_divides(piece, @tolerance) and other.touches(piece),
      edit budget,
    )

    match cutter {
      some(other) => pieces.extend(piece.split_by(other))
      none => if @walls_at(piece.middle(), edit budget) is none { return false }
    }
  }

  fail Exhausted {}
}

// Returns the shells that a point is inside, or none if it's out in the open.
fn Cover.walls_at(self, point: Point, edit budget: Budget) -> List<Int>? {
  walls = @nesting.shells_holding(point, @shell, edit budget)
  if not walls.is_empty() { return walls }

  near = Bounds.of([point]).widened(@tolerance)
  _ = try @nesting.first_facet(
    @shell,
    near,
    other => other.is_beside(point, @tolerance),
    edit budget,
  )
  walls
}
