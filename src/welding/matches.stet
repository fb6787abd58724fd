// Finds pairs of open edges that lie along each other, and so may be the two sides of a crack.

import /src/common/box_tree { Bounds, BoxTree, Item }
import /src/common/budget { Budget, Exhausted }
import /src/model/half_edges { rise }
import /src/model/mesh { Model }
import ./seams { Seams, edge_of, far_end }

// `one` and `other` are ends that would meet, and `width` is the wider of the gaps at the two ends.
pub data Match { one: u32, other: u32, width: F64 }

// A match is clear if each edge's next best is more than this many times as wide.
pub const clear_lead = 3.0

// If an edge has more neighbors than this, as in a fan of slivers, it's searched for again with the
// next share of its reach. If it's in a heap even then, it's given no matches.
pub const max_neighbors = 64
const search_shares = [1.0, 0.1, 0.01]

// Returns the match in which these ends meet, if the edges are near enough to be welded. That's
// also limited by their length, so that a generous welding distance doesn't blur fine detail.
pub fn between(stitched: Seams, one: Int, other: Int) -> Match? {
  width = stitched.width_between(one, other)
  if width > reach(stitched, one) or width > reach(stitched, other) { return none }
  Match { one: u32(one), other: u32(other), width }
}

// How far an end's edge may be from one that it's welded to.
pub fn reach(stitched: Seams, end: Int) -> F64 {
  min(stitched.max_move, (stitched.point_of(end) - stitched.point_of(far_end(end))).length() / 4)
}

// Calls `visit` with each open edge's matches, narrowest first. The edge's start is their `one`.
pub fn of_each_edge(stitched: Seams, edit budget: Budget, visit: fn([Match])) fails Exhausted {
  var middles = List<Item>()
  for edge, is_open in stitched.is_open {
    if not is_open { continue }
    middle = (stitched.point_of(2 * edge) + stitched.point_of(2 * edge + 1)) / 2
    middles.push(Item { bounds: Bounds.of([middle]), id: edge })
  }

  tree = BoxTree(middles)
  var found = List<Match>()
  for item in tree.items {
    for share in search_shares {
      radius = share * reach(stitched, 2 * item.id)
      if collect(stitched, tree, item, radius, edit found, edit budget) {
        found.sort_by(each_one => each_one.width)
        visit(found)
        break
      }
    }
  }
}

// Puts an edge's matches within the radius in `found`. Returns false if there are too many to try.
fn collect(
  stitched: Seams,
  tree: BoxTree,
  edge: Item,
  radius: F64,
  edit found: List<Match>,
  edit budget: Budget,
) -> Bool {
  near = edge.bounds.widened(radius)
  var neighbors = 0
  found.clear()
  tree.search(
    edit budget,
    bounds => bounds.overlaps(near),
    other => {
      if half_edges.face_of(other) == half_edges.face_of(edge.id) { return true }

      matched =
        between(stitched, 2 * edge.id, 2 * other) else between(stitched, 2 * edge.id, 2 * other + 1)
      if matched is some(one_more) and one_more.width <= radius { found.push(one_more) }
      neighbors += 1
      neighbors <= max_neighbors
    },
    visit_steps: 32,
  )

  neighbors <= max_neighbors
}

// Two edges that are each other's best match, and the width of the next best that either has.
data Mutual { best: Match, runner_up: F64 }

pub data Survey {
  // The pairs of edges that are each other's best match by far. No edge is in two of them.
  clear: List<Match>,
  // The width of each edge's best match, or infinity.
  best_widths: List<F64>,
}

pub fn survey(stitched: Seams, edit budget: Budget) -> Survey fails Exhausted {
  var favorites = List<u32?>.filled(stitched.is_open.size, none), mutuals = List<Mutual>()
  var best_widths = List.filled(stitched.is_open.size, F64.infinity())
  var runners_up = List.filled(stitched.is_open.size, F64.infinity())
  of_each_edge(stitched, edit budget, found => {
    best = found.first() else return
    (edge, favorite) = (edge_of(best.one), edge_of(best.other))
    favorites[edge] = u32(favorite)
    best_widths[edge] = best.width
    if found.get(1) is some(second) { runners_up[edge] = second.width }
    if favorites[favorite] == u32(edge) {
      mutuals.push(Mutual { best, runner_up: min(runners_up[edge], runners_up[favorite]) })
    }
  })

  // Where parts touch, the wrong two edges can be very close by chance. So the runner-up also has
  // to be well beyond the model's usual crack.
  // An exact pair with no rival is still open only if it's where parts touch, so it isn't a crack.
  cracks = mutuals.filter(mutual => mutual.best.width > 0.0 or mutual.runner_up == 0.0)
  usual = median(cracks.map(mutual => mutual.best.width)) else 0.0
  mutuals.retain(mutual => mutual.runner_up > clear_lead * max(mutual.best.width, usual))

  Survey { clear: mutuals.map(mutual => mutual.best), best_widths }
}

pub fn median(take widths: List<F64>) -> F64? {
  widths.sort_by(width => width)
  widths.get(widths.size / 2)
}

pub fn Match.is_open(self, stitched: Seams) -> Bool {
  stitched.is_open[edge_of(@one)] and stitched.is_open[edge_of(@other)]
}

// Whether the two faces lie one over the other and stay about as far apart as their edges are, as
// the walls of a gap do. The two sides of a blade draw apart, however sharp it is.
pub fn Match.is_face_to_face(self, model: Model) -> Bool {
  (one, other) = (rise(model, edge_of(@one)), rise(model, edge_of(@other)))
  one_way = one.normalize() else return false
  other_way = other.normalize() else return false

  height = min(one.length(), other.length())
  parting = (one_way - other_way).length() * height
  one_way.dot(other_way) > 0.9 and parting <= 3.0 * @width + 1e-6 * height
}

// Whether, at either end, one side's border goes on beside an edge that the other has already
// closed.
pub fn Match.passes_a_wall(self, stitched: Seams, edit budget: Budget) -> Bool fails Exhausted {
  for (a, b) in [(Int(@one), Int(@other)), (far_end(@one), far_end(@other))] {
    for (one, other) in [(a, b), (b, a)] {
      if stitched.runs_beside_a_seam(one, other, @width, edit budget) { return true }
    }
  }

  false
}
