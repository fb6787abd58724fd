// Tells holes that lie side by side, in parts that touch, from the two sides of a seam. Welding
// such holes together would give one part's wall to the other, and could turn it inside out.

import graph { UnionFind }
import /src/common/budget { Budget, Exhausted }
import /src/model/mesh { Place, Point, area_vector_of, place_of }
import ./borders { Borders }
import ./matches { Match }
import ./seams { Seams, edge_of, far_end }

// Holes in two parts can have this many edges in common by chance.
const max_chance_edges = 3

// Returns the pairs of borders that only touch, in both orders.
pub fn find(
  stitched: Seams,
  traced: Borders,
  pending: [Match],
  edit budget: Budget,
) -> Set<(Int, Int)> fails Exhausted {
  var touching = Set<(Int, Int)>()
  doubtful = pending.filter(found => {
    (one, other) = traced.sides_of(found)
    [one, other].all(side => traced.all[side].is_mouth() and traced.all[side].piece.is_numbered())
      and traced.all[one].piece.number != traced.all[other].piece.number
  })

  if doubtful.is_empty() { return touching }

  (group_of, groups) = grouped(traced, pending)
  var has_a_wall = List.filled(groups.size, false)
  for found in doubtful {
    (one, other) = traced.sides_of(found)
    if not groups[group_of[one]].is_sound() and has_a_wall_between(stitched, found, edit budget) {
      touching.extend([(one, other), (other, one)])
      has_a_wall[group_of[one]] = true
    }
  }

  (missing, common) = (missing_areas(stitched, traced), common_edges(traced, doubtful))
  for found in doubtful {
    (one, other) = traced.sides_of(found)
    (a, b) = (traced.all[one].piece, traced.all[other].piece)
    are_parts = [a, b].all(piece => missing[piece.number] < borders.bowl_openness * piece.area)
    edges = min(common[(a.number, b.number)].size, common[(b.number, a.number)].size)
    if are_parts and not groups[group_of[one]].is_seam(edges, has_a_wall[group_of[one]]) {
      touching.extend([(one, other), (other, one)])
    }
  }

  touching
}

// All the borders that matches lead to from one of them. Where several pipes meet, it takes all
// their ends to close each one.
data Group { edges: Int = 0, unmatched_edges: Int = 0, has_a_crack_or_a_flip: Bool = false }

fn Group.is_sound(self) -> Bool { @unmatched_edges == 0 and not @has_a_crack_or_a_flip }

// The fewer edges two pieces have in common, the more of their group has to match.
fn Group.is_seam(self, common_edges: Int, has_a_wall: Bool) -> Bool {
  if common_edges > max_chance_edges { return true }
  if has_a_wall { return false }
  if common_edges > 1 { 3 * @unmatched_edges <= @edges } else { @unmatched_edges == 0 }
}

// Returns the number of each border's group, and the groups.
fn grouped(traced: Borders, pending: [Match]) -> (List<Size>, List<Group>) {
  var joined = UnionFind()
  for found in pending {
    _ = joined.union(traced.border_at(found.one), traced.border_at(found.other))
  }

  group_of = joined.labels(traced.all.size)
  var groups = List.filled(group_of.size, Group {})
  for number, border in traced.all {
    groups[group_of[number]].edges += border.edges
    groups[group_of[number]].unmatched_edges += border.unmatched_edges
  }

  for found in pending {
    if found.width > 0.0 or found.one % 2 == found.other % 2 {
      groups[group_of[traced.border_at(found.one)]].has_a_crack_or_a_flip = true
    }
  }

  (group_of, groups)
}

fn has_a_wall_between(stitched: Seams, found: Match, edit budget: Budget) -> Bool {
  // If each edge is one side of a crack in its own piece, four faces meet here.
  [found.one, found.other].all(end => can_zip(stitched, end) or can_zip(stitched, far_end(end)))
    or found.is_face_to_face(stitched.model)
    or stitched.fans_overlap(found.one, found.other, edit budget)
    or stitched.fans_overlap(far_end(found.one), far_end(found.other), edit budget)
}

fn can_zip(stitched: Seams, end: Int) -> Bool {
  matches.between(stitched, end, stitched.across[end]) is not none
}

// Returns, for each two pieces, the edges of the first that match one of the second's.
fn common_edges(traced: Borders, pending: [Match]) -> Map<(Int, Int), Set<Int>> {
  var common = Map<(Int, Int), Set<Int>>()
  for found in pending {
    (one, other) = traced.sides_of(found)
    (piece, other_piece) = (traced.all[one].piece.number, traced.all[other].piece.number)
    common.get_or_insert((piece, other_piece), Set()).add(edge_of(found.one))
    common.get_or_insert((other_piece, piece), Set()).add(edge_of(found.other))
  }

  common
}

// Returns about how much surface it would take to close each piece. A border's openness doesn't
// say that, since the shadows of one that winds about cancel out.
fn missing_areas(stitched: Seams, traced: Borders) -> Map<Int, F64> {
  var areas = Map<Int, F64>()
  for border in traced.all {
    edit area = areas.get_or_insert(border.piece.number, 0.0)
    var end = 2 * border.first_edge, path = List<Point>(), positions = Map<Place, Int>()
    for _ in 0..border.edges {
      positions[place_of(stitched.point_of(end))] = path.size
      path.push(stitched.point_of(end))
      end = stitched.across[far_end(end)]

      // Holes that touch at a vertex have one border, and are measured one by one.
      hole = path.split_off(positions.get(place_of(stitched.point_of(end))) else continue)
      for point in hole { _ = positions.swap_remove(place_of(point)) }
      area += hole_area(hole)
    }
  }

  areas
}

// The area of the smallest of a few fans across a hole.
fn hole_area(rim: [Point]) -> F64 {
  var least = F64.infinity()
  for hub in rim.first_items(8) {
    var area = 0.0
    for at, point in rim {
      area += area_vector_of([hub, point, rim[(at + 1) % rim.size]]).length()
    }

    least = min(least, area)
  }

  least
}
