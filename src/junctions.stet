// Mends T-junctions, where one side of a crack has a vertex partway along an edge of the other.
// Cutting that edge there gives the two sides edges that match, which can then be welded.

import ./borders { Borders }
import ./budget { Budget, Exhausted }
import ./geometry { Rod }
import ./half_edges { next, point_at, previous }
import ./matches { Match, Survey, clear_lead, reach }
import ./mesh { Face, Model, Point, Triangle }
import ./progress
import ./report { Report }
import ./seams { Seams, corner_of, edge_of, far_end }

// A place at which a half-edge is to be cut.
pub data Notch { edge: Int, point: Point }

pub data Cut {
  edge: Int,
  // The edge that runs along it, and has the vertex at one end.
  cutter: Int,
  // How far the vertex is along the edge.
  along: F64,
  // The farthest that the cutter is from the edge, while they run side by side.
  width: F64,
  // A cut that's nearer than this to another, or to an end of the edge, would be the same vertex.
  margin: F64,
}

// The two edges that a cut would let be welded. It doesn't say which of their ends would meet.
pub fn Cut.as_match(self) -> Match {
  Match { one: u32(2 * @edge), other: u32(2 * @cutter), width: @width }
}

fn Cut.could_be_rounding(self, model: Model) -> Bool {
  @width <= geometry.blur_of(point_at(model, @edge), point_at(model, next(@edge)))
}

// A cut comes from across a gap if it's more than this many times as wide as the model's usual cut
// and as another on the same edges.
const widest_kin = 4.0

// Returns the notches in order of their edges, and along each.
pub fn find(stitched: Seams, survey: Survey, edit budget: Budget) -> List<Notch> fails Exhausted {
  var candidates = nearest_cuts(stitched, survey.best_widths, edit budget)
  var narrowest = Map<Int, F64>()
  for cut in candidates {
    for edge in [cut.edge, cut.cutter] {
      edit width = narrowest.get_or_insert(edge, cut.width)
      width = min(width, cut.width)
    }
  }

  usual = matches.median(candidates.map(cut => cut.width)) else return []
  candidates.retain(cut => {
    cut.width <= widest_kin * max(min(narrowest[cut.edge], narrowest[cut.cutter]), usual)
      or cut.could_be_rounding(stitched.model)
  })

  traced = Borders(stitched, survey.clear + candidates.map(cut => cut.as_match()), edit budget)
  candidates.retain(cut => not traced.only_touch(cut.as_match()))
  candidates.sort_by(cut => (cut.edge, cut.along))

  var cuts = List<Cut>()
  for cut in candidates {
    is_repeat =
      cuts.last() is some(last) and last.edge == cut.edge and cut.along - last.along <= cut.margin
    if not is_repeat { cuts.push(cut) }
  }

  cuts.map(cut => {
    (from, to) = (stitched.point_of(2 * cut.edge), stitched.point_of(2 * cut.edge + 1))
    Notch { edge: cut.edge, point: from.mix(to, cut.along / (to - from).length()) }
  })
}

// No more than this share of an edge, at each end, goes unsearched.
const end_share = 1e-3

// Returns each vertex's narrowest cut, if that's far narrower than any match of the edges as they
// are.
fn nearest_cuts(stitched: Seams, best_widths: [F64], edit budget: Budget) -> List<Cut> {
  tree = stitched.open_fans()
  var nearest = Map<Int, Cut>()
  for edge, is_open in stitched.is_open {
    if not is_open or best_widths[edge] == 0.0 { continue }

    (from, to) = (stitched.point_of(2 * edge), stitched.point_of(2 * edge + 1))
    length = (to - from).length()
    limit = reach(stitched, 2 * edge)

    // The ends are left out, since thousands of edges may meet at one.
    inset = min(2.0 * limit / length, end_share)
    radius = min(limit, best_widths[edge] / clear_lead) + least_width * length
    near = Rod(from.mix(to, inset), to.mix(from, inset), radius)
    tree.search(
      edit budget,
      bounds => near.may_hit(bounds),
      fan => {
        for end in [fan, stitched.across[fan]] {
          cut = cut_by(stitched, edge, end) else continue
          if clear_lead * cut.width >= min(best_widths[edge], best_widths[cut.cutter]) { continue }

          edit best = nearest.get_or_insert(fan, cut)
          if cut.width < best.width { best = cut }
        }

        true
      },
      visit_steps: 64,
    )
  }

  nearest.values()
}

// Narrower cracks than this share of an edge's length differ only by rounding.
const least_width = 1e-9

// Returns the cut that an end makes in an edge, if it's beside that edge and its own runs along it.
fn cut_by(stitched: Seams, edge: Int, end: Int) -> Cut? {
  if stitched.fans.of[corner_of(end)] == stitched.fans.of[previous(edge)] { return none }

  (from, to) = (stitched.point_of(2 * edge), stitched.point_of(2 * edge + 1))
  limit = min(reach(stitched, 2 * edge), reach(stitched, end))
  (along, width) =
    try beside(from, to, stitched.point_of(end), stitched.point_of(far_end(end)), limit)
  Cut {
    edge,
    cutter: edge_of(end),
    along,
    width: max(width, least_width * (to - from).length()),
    margin: 2.0 * limit,
  }
}

// Returns how far along an edge a vertex is, and the farthest that its own edge to `onward` gets
// from that one. Returns none if that's over the limit, or it's within twice the limit of an end.
pub fn beside(from: Point, to: Point, vertex: Point, onward: Point, limit: F64) -> (F64, F64)? {
  (line, to_end, to_far_end) = (to - from, vertex - from, onward - from)
  length = line.length()
  (along, far_along) = (to_end.dot(line) / length, to_far_end.dot(line) / length)
  margin = max(2.0 * limit, least_width * length)
  if not (margin < along < length - margin) { return none }

  // Past the edge's end, the slightest tilt would take its line far from a long cutter.
  last = far_along.clamp(0.0, length)
  share = if last == far_along { 1.0 } else { (last - along) / (far_along - along) }
  to_last = to_end.mix(to_far_end, share)
  width = max(to_end.cross(line).length(), to_last.cross(line).length()) / length
  if width <= limit { (along, width) } else { none }
}

// Returns the model with a new point at each notch, and each cut face replaced by its pieces. An
// edge's notches have to be in order along it.
pub fn cut_faces(take model: Model, notches: [Notch], edit report: Report) -> Model {
  proved require progress.is_screened(model, report)
  claim progress.is_screened(result, report)

  var added = Map<Int, List<u32>>()
  for notch in notches {
    added.get_or_insert(notch.edge, []).push(model.add_point(notch.point))
  }

  // A piece may be cut again, and its triangle is still reported once.
  var reported = Set<u32>()
  for change in report.changes {
    invariant every source in reported { report.changes.has(:cut_triangle(source)) }

    if change is :cut_triangle(source) { reported.add(source) }
  }

  var faces = List<Face>(), pieces = List<Triangle>()
  for number, face in model.faces {
    pieces.clear()
    pieces.push(face.corners)
    var is_cut = false
    for side in 0..3 {
      invariant pieces.size > 0 and (is_cut or pieces == [face.corners])

      points = added.get(3 * number + side) else continue
      cut_side(edit pieces, face.corners[side], points, face.corners[(side + 1) % 3])
      is_cut = true
    }

    if is_cut and not reported.has(face.source) { report.changes.push(:cut_triangle(face.source)) }
    for corners in pieces { faces.push(Face { ..face, corners }) }
    prove faces[faces.size - 1].source == face.source
  }

  model.faces = faces
  model
}

// Replaces the piece that has this side with a fan from its third corner.
fn cut_side(edit pieces: List<Triangle>, from: u32, points: [u32], to: u32) {
  holder = pieces.find_where(piece => piece.has(from) and piece.has(to))
    else panic("one piece has each side that's uncut")
  apex = pieces.swap_remove(holder).first_where(corner => corner != from and corner != to)
    else panic("a face has three different corners")

  var last = from
  for point in points + [to] {
    pieces.push([last, point, apex])
    last = point
  }
}
