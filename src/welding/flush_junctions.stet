// Cuts the T-junctions where open edges lie right along each other, and leave nothing over. Those
// can be cut however near together their vertices are, and then match exactly. So a wide welding
// distance has no say in how they're joined.

import graph { UnionFind }
import math
import /src/claims/progress
import /src/common/box_tree { Bounds, BoxTree, Item }
import /src/common/budget { Budget, Exhausted }
import /src/common/geometry { Rod }
import /src/model/distances
import /src/model/half_edges { Keyed, end, face_of, keyed, next, point_at, previous, start }
import /src/model/mesh { Model, Place, Point, Side, place_of, side_of }
import /src/report { Report }
import ./cutting { Notch }
import ./layout { Layout }

// The open half-edges between two places.
data Line { from: Point, to: Point, half_edges: List<u32> }

fn Line.length(self) -> F64 { (@to - @from).length() }

// Line n has the ends 2n and 2n + 1.
fn point_of(lines: [Line], end_number: Int) -> Point {
  if end_number % 2 == 0 { lines[end_number / 2].from } else { lines[end_number / 2].to }
}

// One line's end, `cutter`, is partway along another that it runs beside.
data Junction { line: Int, cutter: Int, along: F64, width: F64 }

type Search {
  model: read Model,
  lines: List<Line>,
  ends: BoxTree,
  is_settled: List<Bool>,
  // A heap of edges on one line could need a notch for each two of them, so they're counted.
  room: Budget,
  notches: List<Notch> = [],
  // Each face that has a notch, with its place.
  notched: Set<(Int, Place)> = Set(),
}

// There's room for one notch for each open half-edge, and this many more for parts that touch.
const spare_notches = 10_000

// The lines of a run may be apart by this share of their reach.
data Leeway { share: F64, allows_slivers: Bool = true }

// The widest leeway is tried first, or rounding would part the lines of an edge where parts touch.
// But beside a sliver the narrowest is, so that its two sides aren't taken for one line.
const rounding_leeways = [
  Leeway { share: 1.0, allows_slivers: false },
  Leeway { share: 1e-6 },
  Leeway { share: 1.0 / 64 },
  Leeway { share: 1.0 / 16 },
  Leeway { share: 1.0 / 4 },
  Leeway { share: 1.0 },
]

// Under a wide weld, a crack of up to a quarter of the default distance counts as flush too.
const hairline_leeways = [
  Leeway { share: 1.0 / 64 },
  Leeway { share: 1.0 / 16 },
  Leeway { share: 1.0 / 4 },
]

// A sliver is no wider than this many times the reach of its edge.
const sliver_width = 256.0

// A model that has only flush T-junctions is sound after this. If it takes too long to look for
// them, they're left to be found among the cracks.
pub fn cut_all(
  take laid_out: Layout,
  distance: F64,
  max_steps: Int,
  edit report: Report,
) -> Layout {
  proved require progress.is_screened(laid_out.model, report)
  claim progress.is_screened(result.model, report)

  var allowed = Budget(max_steps)
  notches = find(laid_out, distance, edit allowed) catch _ { [] }
  laid_out.cut_at(notches, edit report)
}

fn find(laid_out: Layout, distance: F64, edit budget: Budget) -> List<Notch> {
  Layout { model, places, edges, .. } = laid_out

  // If each edge has an even number of faces, some of them are only flipped.
  uneven = edges.uneven.chunks_by(side => side.key)
  if uneven.all(edge => edge.size % 2 == 0) or is_cracked_all_over(model, places) { return [] }

  lines = uneven.map(edge => line_of(model, edge))
  ends = BoxTree(List.filled_by(2 * lines.size, id => {
    Item { bounds: Bounds.of([point_of(lines, id)]), id }
  }))

  room = Budget(edges.uneven.size + spare_notches)
  var search = Search { model, is_settled: lines.map(_ => false), lines, ends, room }
  hairline = distances.default_distance(model)
  limit = min(distance, hairline)
  search.settle(
    line => min(geometry.blur_of(line.from, line.to), limit),
    rounding_leeways,
    edit budget,
  )
  if distance > hairline { search.settle(_ => hairline, hairline_leeways, edit budget) }
  search.notches
}

// Whether no two corners are at one place.
fn is_cracked_all_over(model: Model, places: [u32]) -> Bool {
  var is_met = places.map(_ => false)
  not model.faces.any(face => face.corners.any(at => replace(edit is_met[places[at]], true)))
}

// It leaves out the half-edges that the caller's numbers pair, as they do in a sound part.
fn line_of(model: Model, edge: [Keyed]) -> Line {
  var open = edge.map(side => side.half_edge)
  if edge.size > 2 {
    numbered = open.map(at => keyed(at, start(model, at), end(model, at)))
    open.clear()
    half_edges.each_edge(numbered, same => {
      if same is [a, b] and start(model, a.half_edge) == end(model, b.half_edge) { return }
      for side in same { open.push(side.half_edge) }
    })
  }

  Line { from: point_at(model, open[0]), to: point_at(model, next(open[0])), half_edges: open }
}

// Notches the runs that are flush, within one of these leeways. A *run* is all the lines that
// overlap, one after another.
fn Search.settle(edit self, reach_of: fn(Line) -> F64, leeways: [Leeway], edit budget: Budget) {
  reaches = @lines.map(line => min(reach_of(line), line.length() / 4))
  var found = @junctions(reaches, edit budget)
  for leeway in leeways {
    found.retain(junction => not (@is_settled[junction.line] or @is_settled[junction.cutter / 2]))
    close = found.filter(junction => junction.width <= leeway.share * reaches[junction.line])
    var runs = UnionFind()
    for junction in close { _ = runs.union(junction.line, junction.cutter / 2) }
    for _, own in close.group_by(junction => runs.find(junction.line)) {
      run = Set.of(own.flat_map(junction => copy [junction.line, junction.cutter / 2][..])).keys()
      if not @is_flush(run, reaches) { continue }
      if not leeway.allows_slivers and run.any(line => @has_sliver(line, reaches[line])) {
        continue
      }

      for line in run { @is_settled[line] = true }
      for on_one in own.chunks_by(junction => junction.line) { @notch(on_one, reaches) }
    }
  }
}

// Returns them in order of their lines, and along each.
fn Search.junctions(self, reaches: [F64], edit budget: Budget) -> List<Junction> {
  var found = List<Junction>()
  for number, line in @lines {
    if @is_settled[number] { continue }

    // The ends are left out, since thousands of edges may meet at one.
    inset = 2.0 * reaches[number] / line.length()
    near = Rod(line.from.mix(line.to, inset), line.to.mix(line.from, inset), reaches[number])
    first = found.size
    @ends.search(
      edit budget,
      bounds => near.may_hit(bounds),
      cutter => {
        (point, onward) = (point_of(@lines, cutter), point_of(@lines, cutter ^ 1))
        reach = min(reaches[number], (onward - point).length() / 4)
        (along, width) = cutting.beside(line.from, line.to, point, onward, reach) else return true
        found.push(Junction { line: number, cutter, along, width })
        true
      },
    )

    // Each notch has a line that ends there from either hand.
    if found.size > 2 * @room.steps_left { fail Exhausted {} }
    found[first..].sort_by(junction => junction.along)
  }

  found
}

// Whether a run's lines cover each other and leave nothing over, and it's safe to cut them.
fn Search.is_flush(self, run: [Int], reaches: [F64]) -> Bool {
  if @has_a_face_twice(run) { return false }

  // Lines of two half-edges may be whole edges with a flipped face, unless they cancel out.
  ends = @ends_along(run, reaches)
  may_be_flips = run.any(number => @lines[number].half_edges.size % 2 == 0)
  (not may_be_flips or ends.cancel_out()) and ends.come_in_pairs()
}

// A face that comes up twice is a sliver, or has a copy that has to be dropped whole.
fn Search.has_a_face_twice(self, run: [Int]) -> Bool {
  var faces = Set<Side>()
  run.any(number => @lines[number].half_edges.any(edge => {
    not faces.add(side_of(@model.faces[face_of(edge)].corners, @model))
  }))
}

// How far along a run each of its half-edges starts and finishes, and the widest reach of its
// lines.
data Ends { starts: List<F64> = [], finishes: List<F64> = [], reach: F64 = 0.0 }

fn Search.ends_along(self, run: [Int], reaches: [F64]) -> Ends {
  way = (@lines[run[0]].to - @lines[run[0]].from).normalize_or_zero()
  var ends = Ends {}
  for number in run {
    ends.reach = max(ends.reach, reaches[number])
    for edge in @lines[number].half_edges {
      ends.starts.push(point_at(@model, edge).dot(way))
      ends.finishes.push(point_at(@model, next(edge)).dot(way))
    }
  }

  ends
}

// Whether the half-edges run as far one way as the other.
fn Ends.cancel_out(self) -> Bool {
  (math.sum(@finishes) - math.sum(@starts)).abs() <= @reach * F64(@starts.size)
}

// If they do, every stretch of the run has an even number of half-edges.
fn Ends.come_in_pairs(self) -> Bool {
  sorted = (@starts + @finishes).sorted_by(along => along)
  sorted.chunks(2).all(pair => pair[1] - pair[0] <= 2.0 * @reach)
}

fn Search.has_sliver(self, number: Int, reach: F64) -> Bool {
  line = @lines[number]
  if line.length() <= sliver_width * reach { return true }

  way = (line.to - line.from).normalize_or_zero()
  line.half_edges.any(edge => {
    (point_at(@model, previous(edge)) - line.from).cross(way).length() <= sliver_width * reach
  })
}

// Notches a line's half-edges at its junctions, which have to be in order along it.
fn Search.notch(edit self, found: [Junction], reaches: [F64]) {
  number = found[0].line
  var points = List<Point>(), last = -F64.infinity()
  for junction in found {
    if junction.along - last <= 2.0 * min(reaches[number], reaches[junction.cutter / 2]) {
      continue
    }

    points.push(point_of(@lines, junction.cutter))
    last = junction.along
  }

  for edge in @lines[number].half_edges {
    @room.spend(points.size)
    is_forward = point_at(@model, edge) == @lines[number].from
    for point in if is_forward { copy points } else { points.reversed() } {
      // No piece may have two corners at one place, as a sliver's could.
      is_new = point != point_at(@model, previous(edge))
      if is_new and @notched.add((face_of(edge), place_of(point))) {
        @notches.push(Notch { edge, point })
      }
    }
  }
}
