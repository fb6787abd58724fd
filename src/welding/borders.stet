// The loops of open edges partway through welding, and what they say about which matches are cracks
// and which reach across a gap between two parts.

import /src/common/budget { Budget, Exhausted }
import /src/model/bulk
import /src/model/half_edges { face_of }
import /src/model/mesh { Point, area_vector_of }
import ./contacts
import ./matches { Match }
import ./seams { Piece, Seams, edge_of, far_end }

pub data Border {
  // The area that it spans, as a share of its piece's. That's 1 for the outline of a flat patch.
  openness: F64,
  piece: Piece,
  first_edge: Int,
  edges: Int,
  unmatched_edges: Int,
}

pub const bowl_openness = 0.5

// Whether it's an opening in something that's more closed than a bowl.
pub fn Border.is_mouth(self) -> Bool { @openness < bowl_openness }

// Whether its piece could be a part by itself, if only a shallow one.
fn Border.has_depth(self) -> Bool { @openness < bulk.sheet_openness }

pub type Borders {
  pub readonly all: List<Border>,
  of_edge: List<u32?>,
  // The pairs of borders that have walls face to face somewhere, in both orders.
  opposed: Set<(Int, Int)> = Set(),
  // The pairs where one runs on beside a closed edge of the other's piece, in both orders. That
  // piece already has a wall there, so the two can't be the sides of one crack.
  walled: Set<(Int, Int)> = Set(),
  // The pairs that are holes in two parts that touch, in both orders.
  touching: Set<(Int, Int)> = Set(),
}

// A match stands out from a piece's own cracks if it's more than this many times as wide.
pub const stands_out = 4.0

// `pending` is the matches that may yet be welded.
pub fn Borders.new(stitched: Seams, pending: [Match], edit budget: Budget) -> Borders
    fails Exhausted {
  pieces = stitched.piece_of_each_face()
  var borders = Borders { all: [], of_edge: List.filled(stitched.is_open.size, none) }
  for edge, is_open in stitched.is_open {
    if is_open and borders.of_edge[edge] is none {
      borders.trace(stitched, edge, pieces[face_of(edge)])
    }
  }

  var is_matched = List.filled(stitched.is_open.size, false)
  for found in pending {
    for end in [found.one, found.other] {
      if not is_matched[edge_of(end)] { borders.all[borders.border_at(end)].unmatched_edges -= 1 }
      is_matched[edge_of(end)] = true
    }

    (one, other) = borders.sides_of(found)
    if one != other and found.is_face_to_face(stitched.model) {
      borders.opposed.extend([(one, other), (other, one)])
    }

    could_be_parts = one != other and [one, other].all(side => borders.all[side].has_depth())
    if could_be_parts and found.width > 0.0 and found.passes_a_wall(stitched, edit budget) {
      borders.walled.extend([(one, other), (other, one)])
    }
  }

  borders.touching = contacts.find(stitched, borders, pending, edit budget)
  borders
}

fn Borders.trace(edit self, stitched: Seams, first_edge: Int, piece: Piece) {
  origin = stitched.point_of(2 * first_edge)
  var end = 2 * first_edge, edges = 0, span = Point.zero()
  for _ in stitched.is_open {
    if @of_edge[edge_of(end)] is not none { break }
    @of_edge[edge_of(end)] = u32(@all.size)

    edges += 1
    span += area_vector_of([origin, stitched.point_of(end), stitched.point_of(far_end(end))])
    end = stitched.across[far_end(end)]
  }

  @all.push(Border {
    openness: if piece.area > 0.0 { span.length() / piece.area } else { 1.0 },
    piece,
    first_edge,
    edges,
    unmatched_edges: edges,
  })
}

// The numbers of the borders that a match's two edges are on.
pub fn Borders.sides_of(self, found: Match) -> (Int, Int) {
  (@border_at(found.one), @border_at(found.other))
}

pub fn Borders.border_at(self, end: Int) -> Int {
  @of_edge[edge_of(end)] else panic("the edge was open when the borders were traced")
}

// Whether a match is between holes in two parts that touch, each of which should get its own patch.
pub fn Borders.only_touch(self, found: Match) -> Bool { @touching.has(@sides_of(found)) }

// Whether a match joins two parts that each have a hole in the wall that faces the other, and not
// one part that has snapped. `hairline` is a width that's too narrow to have been designed.
pub fn Borders.spans_a_gap(self, found: Match, hairline: F64) -> Bool {
  (one, other) = @sides_of(found)
  if one == other { return false }
  if @opposed.has((one, other)) or @only_touch(found) { return true }

  // A part that's cracked all over may be in two halves for a while, but then what's between them
  // is much like its other cracks.
  both = [@all[one], @all[other]]
  if both.any(border => found.width <= stands_out * border.piece.usual_crack()) { return false }

  are_mouths = both.all(border => border.is_mouth())
  are_unlike = both.any(border => border.unmatched_edges > 0)
  if found.width > hairline {
    return are_mouths or (are_unlike and both.all(border => border.has_depth()))
  }

  // A hole beside a crack leaves a few edges unmatched, so a hairline needs more evidence.
  barely_meet = both.all(border => 2 * border.unmatched_edges > border.edges)
  (are_mouths and barely_meet) or (are_unlike and @walled.has((one, other)))
}
