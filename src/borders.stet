// The loops of open edges partway through welding, and what they say about which matches are cracks
// and which reach across a gap between two parts.

import ./half_edges { face_of }
import ./matches { Match }
import ./mesh { Point, area_vector_of }
import ./seams { Piece, Seams, edge_of, far_end }

pub data Border {
  // Whether it's an opening in something that has an inside, and not the outline of a patch.
  is_mouth: Bool,
  // The widest crack that has been welded in its piece.
  widest_seam: F64,
  unmatched_edges: Int,
}

pub type Borders {
  pub readonly all: List<Border>,
  of_edge: List<u32?>,
  // The pairs of borders that have walls face to face somewhere, in both orders.
  opposed: Set<(Int, Int)> = Set(),
}

// A border is a mouth if it spans less than this share of its piece's area.
const mouth_share = 0.5

// A match stands out from a piece's own cracks if it's more than this many times as wide.
const stands_out = 3.0

// `pending` is the matches that may yet be welded.
pub fn Borders.new(stitched: Seams, pending: [Match]) -> Borders {
  pieces = stitched.piece_of_each_face()
  var borders = Borders { all: [], of_edge: List.filled(stitched.is_open.size, none) }
  for edge, is_open in stitched.is_open {
    if is_open and borders.of_edge[edge] is none {
      borders.trace(stitched, edge, pieces[face_of(edge)])
    }
  }

  for found in pending {
    (one, other) = borders.sides_of(found)
    borders.all[one].unmatched_edges -= 1
    borders.all[other].unmatched_edges -= 1
    if one != other and found.is_face_to_face(stitched.model) {
      borders.opposed.extend([(one, other), (other, one)])
    }
  }

  borders
}

fn Borders.trace(edit self, stitched: Seams, first_edge: Int, piece: Piece) {
  origin = stitched.point_of(2 * first_edge)
  var end = 2 * first_edge, edges = 0, span = Point.zero()
  for _ in stitched.is_open {
    if @of_edge[edge_of(end)] is not none { break }
    @of_edge[edge_of(end)] = u32(@all.size)

    edges += 1
    span += area_vector_of([origin, stitched.point_of(end), stitched.point_of(far_end(end))])
    end = stitched.across[far_end(end)]
  }

  @all.push(Border {
    is_mouth: span.length() < mouth_share * piece.area,
    widest_seam: piece.widest_seam,
    unmatched_edges: edges,
  })
}

// The numbers of the borders that a match's two edges are on.
pub fn Borders.sides_of(self, found: Match) -> (Int, Int) {
  (@border_at(found.one), @border_at(found.other))
}

pub fn Borders.border_at(self, end: Int) -> Int {
  @of_edge[edge_of(end)] else panic("the edge was open when the borders were traced")
}

pub fn Borders.are_opposed(self, found: Match) -> Bool { @opposed.has(@sides_of(found)) }

// Two parts may each have a hole in the wall that faces the other. Then either some of the two
// walls lies face to face, or the holes don't match edge for edge. Neither is so of a part that has
// snapped. A part that's cracked all over may be in two such halves for a while, but then what's
// between them is no wider than its other cracks.
pub fn Borders.spans_a_gap(self, found: Match) -> Bool {
  (one, other) = @sides_of(found)
  if one == other { return false }
  if @are_opposed(found) { return true }

  both = [@all[one], @all[other]]
  both.all(border => border.is_mouth)
    and both.any(border => border.unmatched_edges > 0)
    and both.any(border => found.width > stands_out * border.widest_seam)
}
