// Welds open edges that are near each other without being at the same place.

import ./borders { Borders }
import ./budget { Budget, Exhausted }
import ./matches
import ./seams { Seams }

// Cracks are welded in rounds, each this many times as wide as the last. So a part whose own cracks
// are that much narrower than a gap is whole again before anything across the gap is considered.
const widening = 4.0
const rounds = 12

// Welds the edges that plainly belong together.
pub fn weld_clear(edit stitched: Seams, edit budget: Budget) fails Exhausted {
  var pending = matches.clear_ones(stitched, edit budget), last_limit = -1.0
  for round in reverse 0..rounds {
    limit = stitched.max_move / F64(widening).powi(round)
    if pending.any(found => last_limit < found.width <= limit) {
      traced = Borders(stitched, pending)
      for found in pending {
        if found.width <= limit and not traced.spans_a_gap(found) {
          stitched.stitch(found.one, found.other, edit budget)
        }
      }

      pending.retain(found => found.is_open(stitched))
    }

    last_limit = limit
  }
}
