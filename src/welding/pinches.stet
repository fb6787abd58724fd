// Where two holes touch at a vertex, no seam reaches from one side of that vertex to the other.
// This welds the two sides, so that each hole can be patched by itself.

import /src/common/budget { Budget, Exhausted }
import ./borders { Borders }
import ./matches
import ./seams { Seams }

// Welds the vertices where one border comes back to a place that it has passed.
pub fn weld(edit stitched: Seams, edit budget: Budget) fails Exhausted {
  if not stitched.is_open.has(true) { return }

  traced = Borders(stitched, [], edit budget)
  tree = stitched.open_fans()
  var nearby = List<Int>()
  for item in tree.items {
    // Vertices that are farther apart than the piece's own cracks are the corners of a thin hole.
    noise = borders.stands_out * traced.all[traced.border_at(item.id)].piece.usual_crack()
    near = item.bounds.widened(min(matches.reach(stitched, item.id), noise))
    nearby.clear()
    tree.search(
      edit budget,
      bounds => bounds.overlaps(near),
      other => {
        nearby.push(other)
        nearby.size < matches.max_neighbors
      },
    )

    for other in nearby {
      if other < item.id and traced.border_at(other) == traced.border_at(item.id) {
        stitched.pinch(other, item.id, edit budget)
      }
    }
  }
}
