// Finds a band between two loops, which are lists of positions in `points`. A *rung* is an edge
// from one loop to the other, and each triangle leads from a rung to the next, by a step along one
// of the loops.

import /src/common/budget { Budget, Exhausted }
import /src/model/mesh { Point, Triangle, area_vector_of, area_vector_of_loop }

// Its triangles run against the first loop. `is_turned` says that they run with the second.
pub data Band { triangles: List<Triangle>, is_turned: Bool }

// Two triangles whose normals have at least this product make a flat quad.
const flat = 0.999

// Returns the wall of flat quads between two loops that match edge for edge, if they do.
pub fn matching(points: [Point], one: [u32], other: [u32]) -> Band? {
  if one.size != other.size { return none }

  for is_turned in [false, true] {
    ring = if is_turned { copy other } else { other.reversed() }
    (a, b) = rotated(one, ring, outermost_rung(points, one, ring))
    var triangles = List<Triangle>()
    for at in 0..a.size {
      next = (at + 1) % a.size
      quad = [[a[at], b[at], a[next]], [a[next], b[at], b[next]]]
      if normal_of(points, quad[0]).dot(normal_of(points, quad[1])) < flat { break }
      triangles.extend(quad)
    }

    if triangles.size == 2 * a.size { return Band { triangles, is_turned } }
  }

  none
}

fn normal_of(points: [Point], corners: Triangle) -> Point {
  area_vector_of([points[corners[0]], points[corners[1]], points[corners[2]]]).normalize_or_zero()
}

// What a band is chosen for. The one with the least area would pinch a long bore into two cones.
pub type Aim =
  // It bends least.
  | smooth
  // Its rungs are shortest, once the loops have been given the same middle and size.
  | direct

pub fn best(points: [Point], one: [u32], other: [u32], aim: Aim, edit budget: Budget) -> Band
    fails Exhausted {
  (against, cost) = best_forward(points, one, other.reversed(), aim, edit budget)
  (along, turned_cost) = best_forward(points, one, other, aim, edit budget)
  is_turned = turned_cost < cost
  Band { triangles: if is_turned { along } else { against }, is_turned }
}

// Angles of less than this many radians are taken for noise.
const least_angle = 0.05

// Whether a smooth band is the natural one. It is between convex loops, and where it's a wall of
// flat faces. Otherwise it may twist a long way round to save a little bending.
pub fn suits(smooth: Band, points: [Point], one: [u32], other: [u32]) -> Bool {
  var sides = Map<u32, [Point; 2]>(), dents = 0.0
  for ring in [one, other] {
    facing = area_vector_of_loop(ring.map(vertex => points[vertex])).normalize_or_zero()
    for at, vertex in ring {
      before = (points[vertex] - points[ring[(at + ring.size - 1) % ring.size]]).normalize_or_zero()
      after = (points[ring[(at + 1) % ring.size]] - points[vertex]).normalize_or_zero()
      sides[vertex] = [before, after]
      dents += max(-before.cross(after).dot(facing), 0.0)
    }
  }

  dents <= least_angle or smooth.triangles.all(corners => {
    normal = normal_of(points, corners)
    corners.all(corner => sides[corner].any(side => side.dot(normal).abs() <= least_angle))
  })
}

// Where a loop's vertices are taken to be.
fn placed(points: [Point], ring: [u32], aim: Aim) -> List<Point> {
  own = ring.map(vertex => points[vertex])
  if aim is :smooth { return own }

  middle = middle_of(own)
  size = own.map(point => (point - middle).length()).max_by(length => length) else 0.0
  own.map(point => if size > 0.0 { (point - middle) / size } else { Point.zero() })
}

// It's weighted by the edges' lengths, so it doesn't depend on how they're divided.
pub fn middle_of(ring: [Point]) -> Point {
  var total = Point.zero(), length = 0.0
  for at, from in ring {
    side = ring[(at + 1) % ring.size] - from
    total += (from - ring[0] + side / 2) * side.length()
    length += side.length()
  }

  if length > 0.0 { ring[0] + total / length } else { ring[0] }
}

// A rung, by how many steps have been taken along each loop.
type Steps = (Int, Int)

// It goes once round each loop, and its last step is along the second.
data Path { rungs: List<Steps>, cost: F64 }

// Follows both loops forward, and returns the band and its cost.
fn best_forward(
  points: [Point],
  one: [u32],
  other: [u32],
  aim: Aim,
  edit budget: Budget,
) -> (List<Triangle>, F64) {
  budget.spend(steps_per_rung * (one.size + other.size))

  // A path has to start at some rung. The first is a guess, and the second is as far from that as
  // can be, where the guess has done no harm.
  (a, b) = rotated(one, other, outermost_rung(points, one, other))
  rough = best_path(placed(points, a, aim), placed(points, b, aim), aim, edit budget)
  starts = List
    .filled_by(rough.rungs.size - 1, at => at + 1)
    .filter(at => { rough.rungs[at].1 > rough.rungs[at - 1].1 })

  halfway = starts.min_by(at => (2 * at - rough.rungs.size).abs()) else panic("a path goes round")

  (c, d) = rotated(a, b, rough.rungs[halfway])
  path = best_path(placed(points, c, aim), placed(points, d, aim), aim, edit budget)
  triangles = List.filled_by(path.rungs.size - 1, at => {
    ((i, j), (next_i, next_j)) = (path.rungs[at], path.rungs[at + 1])
    [c[i % c.size], d[j % d.size], if next_i > i { c[next_i % c.size] } else { d[next_j % d.size] }]
  })

  (triangles, path.cost)
}

fn rotated(one: [u32], other: [u32], first: Steps) -> (List<u32>, List<u32>) {
  (one[first.0..] + one[..first.0], other[first.1..] + other[..first.1])
}

// Joins the vertices that reach farthest in one direction, as seen from one loop toward the other.
fn outermost_rung(points: [Point], one: [u32], other: [u32]) -> Steps {
  middle = mean_of(points, one)
  axis = (mean_of(points, other) - middle).normalize_or_zero()
  offsets = one.map(vertex => points[vertex] - middle - axis * axis.dot(points[vertex] - middle))
  first = offsets.find_max_by(offset => offset.length_squared()) else panic("a loop has vertices")
  second = other.find_max_by(vertex => (points[vertex] - middle).dot(offsets[first]))
    else panic("a loop has vertices")
  (first, second)
}

fn mean_of(points: [Point], ring: [u32]) -> Point {
  var mean = Point.zero()
  for vertex in ring { mean += points[vertex] / F64(ring.size) }
  mean
}

// Every rung is tried if there are no more than this many for each edge.
const rungs_per_edge = 96

// Otherwise the loops are halved, and those are tried that are within this many steps of that path.
const leeway = 16

const steps_per_rung = 3

fn best_path(one: [Point], other: [Point], aim: Aim, edit budget: Budget) -> Path {
  decreases one.size

  if one.size < 2 or one.size * other.size <= rungs_per_edge * (one.size + other.size) {
    return path_within(List.filled(one.size + 1, (0, other.size)), one, other, aim, edit budget)
  }

  // allow(deep-input): halving keeps this under 32 levels.
  coarse = best_path(halved(one), halved(other), aim, edit budget)
  var windows = List.filled(one.size + 1, (other.size, 0))
  for (i, j) in coarse.rungs {
    for edit window in windows[max(2 * i - leeway, 0)..min(2 * i + leeway, one.size) + 1] {
      window =
        (min(window.0, max(2 * j - leeway, 0)), max(window.1, min(2 * j + leeway, other.size)))
    }
  }

  path_within(windows, one, other, aim, edit budget)
}

fn halved(points: [Point]) -> List<Point> {
  claim result.size == (points.size + 1) / 2

  List.filled_by((points.size + 1) / 2, at => points[2 * at])
}

// The cheapest way to a rung, by a step along one of the loops, and the normal of that triangle.
data Way { cost: F64 = F64.infinity(), normal: Point = Point.zero() }

// A rung's length, and the ways to it along the first loop and along the second.
data Arrival { length: F64, ways: [Way; 2] }

// A rung costs its length times its bend. This is added to each bend, so that short rungs are
// chosen where the band is flat.
const least_bend = 1e-3

// A direct band pays nothing for its bends.
fn Aim.normal_of(self, corners: [Point; 3]) -> Point {
  if self is :smooth { area_vector_of(corners).normalize_or_zero() } else { Point.zero() }
}

// Returns the cheapest way on to a triangle, and whether that comes along the second loop.
fn Arrival.onward(self, corners: [Point; 3], aim: Aim) -> (Way, Bool) {
  normal = aim.normal_of(corners)
  [first, second] =
    @ways.map(way => way.cost + @length * ((normal - way.normal).length() + least_bend)) else never
  (Way { cost: min(first, second), normal }, second < first)
}

// `windows` has the first and last vertices of the second loop that each of the first may be joined
// to.
fn path_within(
  windows: [(Int, Int)],
  one: [Point],
  other: [Point],
  aim: Aim,
  edit budget: Budget,
) -> Path {
  budget.spend(steps_per_rung * windows.sum(((first, last)) => last - first + 1))

  var row = List<Arrival>(), above = List<Arrival>(), choices = List<List<[Bool; 2]>>()
  for i, (first, last) in windows {
    swap(edit row, edit above)
    row.clear()
    var chosen = List<[Bool; 2]>()
    a = one[i % one.size]
    for j in first..last + 1 {
      b = other[j % other.size]
      var ways = [Way {}; 2], choice = [false; 2]
      if i > 0 and above.get(j - windows[i - 1].0) is some(before) {
        (ways[0], choice[0]) = before.onward([one[i - 1], b, a], aim)
      }

      if row.last() is some(before) {
        (ways[1], choice[1]) = before.onward([a, other[j - 1], b], aim)
      } else if i == 0 {
        // The last triangle comes before the first.
        normal = aim.normal_of([a, other[other.size - 1], b])
        ways[1] = Way { cost: 0.0, normal }
      }

      row.push(Arrival { length: (a - b).length(), ways })
      chosen.push(choice)
    }

    choices.push(chosen)
  }

  var rungs: List<Steps> = [(one.size, other.size)], is_along_other = true
  for step in 0..one.size + other.size {
    (i, j) = rungs[step]
    rungs.push(if is_along_other { (i, j - 1) } else { (i - 1, j) })
    is_along_other = choices[i][j - windows[i].0][Int(is_along_other)]
  }

  Path { rungs: rungs.reversed(), cost: row[row.size - 1].ways[1].cost }
}
