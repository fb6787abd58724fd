// Welds open edges that are near each other without being at the same place.

import graph { UnionFind }
import /src/common/budget { Budget, Exhausted }
import ./borders { Borders }
import ./matches { Match }
import ./seams { Seams, edge_of, far_end }

// Cracks are welded in rounds, each this many times as wide as the last. So a part whose own cracks
// are that much narrower than a gap is whole again before anything across the gap is considered.
const widening = 4.0
const rounds = 12

// Welds the edges that plainly belong together.
pub fn weld_clear(
  edit stitched: Seams,
  take pending: List<Match>,
  hairline: F64,
  edit budget: Budget,
) fails Exhausted {
  var last_limit = -1.0
  for round in reverse 0..rounds {
    limit = stitched.max_move / F64(widening).powi(round)
    if pending.any(found => last_limit < found.width <= limit) {
      traced = Borders(stitched, pending, edit budget)
      for found in pending {
        if found.width <= limit and not traced.spans_a_gap(found, hairline) {
          stitched.stitch(found.one, found.other, edit budget)
        }
      }

      pending.retain(found => found.is_open(stitched))
    }

    last_limit = limit
  }
}

// Welds each two open edges that leave a vertex side by side, and carries on from where they end.
// They're on one piece already, so this is safe however many other edges are near.
pub fn zip_all(edit stitched: Seams, edit budget: Budget) fails Exhausted {
  for end in 0..stitched.across.size { zip_from(edit stitched, end, edit budget) }
}

fn zip_from(edit stitched: Seams, first_end: Int, edit budget: Budget) {
  var end = first_end
  for _ in 0..stitched.is_open.size {
    if not stitched.is_open[edge_of(end)] { return }

    found = matches.between(stitched, end, stitched.across[end]) else return
    end = stitched.across[far_end(end)]
    if not stitched.stitch(found.one, found.other, edit budget) { return }
  }
}

// How many of an edge's matches are tried.
const max_rivals = 4

// Welds edges that have rival matches, as they do where parts touch. A loose patch may go to
// whichever part is nearest, but no space between two parts is closed on such evidence, even
// through a patch.
pub fn weld_contested(edit stitched: Seams, hairline: F64, edit budget: Budget) fails Exhausted {
  var rivals = List<Match>()
  matches.of_each_edge(stitched, edit budget, found => rivals.extend(found.first_items(max_rivals)))
  if rivals.is_empty() { return }

  // Of equal matches, those whose faces already agree about which side is out come first.
  rivals.sort_by(found => (found.width, found.one % 2 == found.other % 2))

  traced = Borders(stitched, rivals, edit budget)
  var groups = UnionFind(), has_mouth = traced.all.map(border => border.is_mouth())
  for found in rivals {
    if not found.is_open(stitched) or traced.spans_a_gap(found, hairline) { continue }

    (one_border, other_border) = traced.sides_of(found)
    (one, other) = (groups.find(one_border), groups.find(other_border))
    if found.width > 0.0 and one != other and has_mouth[one] and has_mouth[other] { continue }

    onward = [stitched.across[found.one], stitched.across[far_end(found.one)]]
    if not stitched.stitch(found.one, found.other, edit budget) { continue }

    _ = groups.union(one, other)
    has_mouth[groups.find(one)] = has_mouth[one] or has_mouth[other]
    for end in onward { zip_from(edit stitched, end, edit budget) }
  }
}
