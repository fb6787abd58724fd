// Finds the T-junctions whose two sides have a crack between them. Each cut has to be far narrower
// than any match that its edges have, since it could otherwise reach across a gap.

import /src/common/budget { Budget, Exhausted }
import /src/common/geometry { Rod }
import /src/model/half_edges { next, point_at, previous }
import /src/model/mesh { Model }
import ./borders { Borders }
import ./cutting { Notch, beside, least_width }
import ./matches { Match, Survey, clear_lead, reach }
import ./seams { Seams, corner_of, edge_of, far_end }

pub data Cut {
  edge: Int,
  // The edge that runs along it, and has the vertex at one end.
  cutter: Int,
  // How far the vertex is along the edge.
  along: F64,
  // The farthest that the cutter is from the edge, while they run side by side.
  width: F64,
  // A cut that's nearer than this to another, or to an end of the edge, would be the same vertex.
  margin: F64,
}

// The two edges that a cut would let be welded. It doesn't say which of their ends would meet.
pub fn Cut.as_match(self) -> Match {
  Match { one: u32(2 * @edge), other: u32(2 * @cutter), width: @width }
}

fn Cut.could_be_rounding(self, model: Model) -> Bool {
  @width <= geometry.blur_of(point_at(model, @edge), point_at(model, next(@edge)))
}

// A cut comes from across a gap if it's more than this many times as wide as the model's usual cut
// and as another on the same edges.
const widest_kin = 4.0

// Returns the notches in order of their edges, and along each.
pub fn find(stitched: Seams, survey: Survey, edit budget: Budget) -> List<Notch> fails Exhausted {
  var candidates = nearest_cuts(stitched, survey.best_widths, edit budget)
  var narrowest = Map<Int, F64>()
  for cut in candidates {
    for edge in [cut.edge, cut.cutter] {
      edit width = narrowest.get_or_insert(edge, cut.width)
      width = min(width, cut.width)
    }
  }

  usual = matches.median(candidates.map(cut => cut.width)) else return []
  candidates.retain(cut => {
    cut.width <= widest_kin * max(min(narrowest[cut.edge], narrowest[cut.cutter]), usual)
      or cut.could_be_rounding(stitched.model)
  })

  traced = Borders(stitched, survey.clear + candidates.map(cut => cut.as_match()), edit budget)
  candidates.retain(cut => not traced.only_touch(cut.as_match()))
  candidates.sort_by(cut => (cut.edge, cut.along))

  var cuts = List<Cut>()
  for cut in candidates {
    is_repeat =
      cuts.last() is some(last) and last.edge == cut.edge and cut.along - last.along <= cut.margin
    if not is_repeat { cuts.push(cut) }
  }

  cuts.map(cut => {
    (from, to) = (stitched.point_of(2 * cut.edge), stitched.point_of(2 * cut.edge + 1))
    Notch { edge: cut.edge, point: from.mix(to, cut.along / (to - from).length()) }
  })
}

// No more than this share of an edge, at each end, goes unsearched.
const end_share = 1e-3

// Returns each vertex's narrowest cut, if that's far narrower than any match of the edges as they
// are.
fn nearest_cuts(stitched: Seams, best_widths: [F64], edit budget: Budget) -> List<Cut> {
  tree = stitched.open_fans()
  var nearest = Map<Int, Cut>()
  for edge, is_open in stitched.is_open {
    if not is_open or best_widths[edge] == 0.0 { continue }

    (from, to) = (stitched.point_of(2 * edge), stitched.point_of(2 * edge + 1))
    length = (to - from).length()
    limit = reach(stitched, 2 * edge)

    // The ends are left out, since thousands of edges may meet at one.
    inset = min(2.0 * limit / length, end_share)
    radius = min(limit, best_widths[edge] / clear_lead) + least_width * length
    near = Rod(from.mix(to, inset), to.mix(from, inset), radius)
    tree.search(
      edit budget,
      bounds => near.may_hit(bounds),
      fan => {
        for end in [fan, stitched.across[fan]] {
          cut = cut_by(stitched, edge, end) else continue
          if clear_lead * cut.width >= min(best_widths[edge], best_widths[cut.cutter]) { continue }

          edit best = nearest.get_or_insert(fan, cut)
          if cut.width < best.width { best = cut }
        }

        true
      },
      visit_steps: 64,
    )
  }

  nearest.values()
}

// Returns the cut that an end makes in an edge, if it's beside that edge and its own runs along it.
fn cut_by(stitched: Seams, edge: Int, end: Int) -> Cut? {
  if stitched.fans.of[corner_of(end)] == stitched.fans.of[previous(edge)] { return none }

  (from, to) = (stitched.point_of(2 * edge), stitched.point_of(2 * edge + 1))
  limit = min(reach(stitched, 2 * edge), reach(stitched, end))
  (along, width) =
    try beside(from, to, stitched.point_of(end), stitched.point_of(far_end(end)), limit)
  Cut {
    edge,
    cutter: edge_of(end),
    along,
    width: max(width, least_width * (to - from).length()),
    margin: 2.0 * limit,
  }
}
