// Where two holes touch at a vertex, no seam reaches from one side of that vertex to the other.
// This welds the two sides, so that each hole can be patched by itself.

import ./borders { Borders }
import ./box_tree { Bounds, BoxTree, Item }
import ./budget { Budget, Exhausted }
import ./matches
import ./seams { Seams, edge_of }

// Welds the vertices where one border comes back to a place that it has passed.
pub fn weld(edit stitched: Seams, edit budget: Budget) fails Exhausted {
  var open_fans = List<Item>()
  for end, other_end in stitched.across {
    if stitched.is_open[edge_of(end)] and end < other_end {
      open_fans.push(Item { bounds: Bounds.of([stitched.point_of(end)]), id: end })
    }
  }

  if open_fans.is_empty() { return }

  traced = Borders(stitched, [])
  tree = BoxTree(open_fans)
  var nearby = List<Int>()
  for item in tree.items {
    near = item.bounds.widened(matches.reach(stitched, item.id))
    nearby.clear()
    tree.search(
      edit budget,
      bounds => bounds.overlaps(near),
      other => {
        nearby.push(other)
        nearby.size < matches.max_neighbors
      },
    )

    for other in nearby {
      if other < item.id and traced.border_at(other) == traced.border_at(item.id) {
        stitched.pinch(other, item.id, edit budget)
      }
    }
  }
}
