// Takes a warning out of a report if the rules allow it, as worked out plainly from the triangles.
// A test that then expects no problems still fails on a needless warning.

import graph { UnionFind }
import /src/finishing/outcome { Repaired }
import /src/model/mesh { Point, no_source }
import /src/report { HoleReason, PatchPair, PatchedHole }
import ./rules
import ./shapes { Shape, shape_of }

// Leaves out the warning on a shell that's in material, and was turned relative to a solid there.
pub fn but_for_turns(take repaired: Repaired) -> Repaired {
  repaired.problems = repaired.problems.filter(problem => {
    not (problem is :unsure_if_hollow(triangle) and is_turned_in_a_solid(repaired, triangle))
  })

  repaired
}

fn is_turned_in_a_solid(repaired: Repaired, triangle: Int) -> Bool {
  var joined = UnionFind()
  for half_edge, twin in repaired.twins {
    if twin < half_edge { _ = joined.union(half_edge / 3, twin / 3) }
  }

  (shell_of, whole) = (joined.labels(repaired.triangles.size), shape_of(repaired))
  [a, b, c] = whole.corner_points(triangle)
  own = flipped_share(repaired, shell_of, shell_of[triangle])
  var depth = 0.0, is_turned = false
  for shell in Set.of(shell_of) {
    if shell == shell_of[triangle] { continue }

    wraps = whole.without(number => shell_of[number] != shell).depth_at((a + b + c) / 3)
    depth += wraps

    // A shell that has just half of its area flipped can be taken either way.
    share = flipped_share(repaired, shell_of, shell)
    if wraps > 0.0 and min(own, share) < 0.501 and max(own, share) > 0.499 { is_turned = true }
  }

  depth > 0.0 and is_turned
}

fn flipped_share(repaired: Repaired, shell_of: [Size], shell: Int) -> F64 {
  var flipped = 0.0, total = 0.0
  for number, area in shape_of(repaired).areas() {
    source = repaired.triangle_sources[number]
    if shell_of[number] != shell or source == no_source { continue }

    total += area
    if repaired.changes.has(:flipped_triangle(source)) { flipped += area }
  }

  flipped / total
}

pub fn patches_of(repaired: Repaired) -> List<PatchedHole> {
  repaired.changes.filter_map(change => if change is :patched_hole(patch) { patch } else { none })
}

// Why each hole was left open.
pub fn reasons(repaired: Repaired) -> List<HoleReason> {
  repaired.problems.filter_map(problem => if problem is :hole(hole) { hole.reason } else { none })
}

fn has(patch: PatchedHole, triangle: Int) -> Bool {
  patch.first_triangle <= triangle < patch.first_triangle + patch.triangle_count
}

// Takes out the one problem, which has to name each of the only two patches.
pub fn but_for_the_pair(take repaired: Repaired) -> Repaired {
  [:paired_patches(pair)] = repaired.problems else panic("the one problem is a pair")
  named = patches_of(repaired).map(patch => [pair.smaller, pair.larger].count(n => has(patch, n)))
  expect named == [1, 1]
  Repaired { ..repaired, problems: [] }
}

// Leaves out the warning on two patches that lie one close over the other, or nearly do.
pub fn but_for_pairs(take repaired: Repaired) -> Repaired {
  repaired.problems = repaired.problems.filter(problem => {
    not (problem is :paired_patches(pair) and may_be_a_pair(repaired, pair))
  })

  repaired
}

fn may_be_a_pair(repaired: Repaired, pair: PatchPair) -> Bool {
  [smaller, larger] = [pair.smaller, pair.larger].map(triangle => {
    patch = patches_of(repaired).first_where(patch => has(patch, triangle)) else never
    List.filled_by(patch.triangle_count, n => {
      shape_of(repaired).corner_points(patch.first_triangle + n)
    })
  }) else never

  var facing = Point.zero()
  for [a, b, c] in smaller { facing += (b - a).cross(c - a) }
  normal = facing.normalize_or_zero()
  step = normal * (0.55 * width_of(smaller.flat_map(corners => copy corners[..]), normal))

  var lead = 0.0
  for [a, b, c] in smaller {
    for n in 0..64 {
      spot = a.mix(b.mix(c, (F64(n % 8) + 0.5) / 8), ((F64(n / 8) + 0.5) / 8).sqrt())
      is_over = larger.any(corners => pierces(spot - step, spot + step, corners))
      lead += (b - a).cross(c - a).dot(normal).abs() * if is_over { 0.6 } else { -0.4 }
    }
  }

  lead > 0.0 and smaller != larger
}

fn width_of(points: [Point], normal: Point) -> F64 {
  var least = F64.infinity()
  for from in points {
    for to in points {
      across = (to - from).cross(normal).normalize() else continue
      heights = points.map(point => point.dot(across)).sorted_by(height => height)
      least = min(least, heights[heights.size - 1] - heights[0])
    }
  }

  least
}

fn pierces(from: Point, to: Point, corners: [Point; 3]) -> Bool {
  [a, b, c] = corners.map(corner => corner - from) else never
  (line, normal) = (to - from, (b - a).cross(c - a))
  turns = [a.cross(b), b.cross(c), c.cross(a)].map(side => side.dot(line))
  0.0 <= a.dot(normal) / line.dot(normal) <= 1.0
    and (turns.all(turn => turn >= 0.0) or turns.all(turn => turn <= 0.0))
}

// Leaves out the guessed walls of a damaged shape, if they're named where parts touch.
pub fn but_for_guesses(take repaired: Repaired, given: Shape) -> Repaired {
  repaired.problems = repaired.problems.filter(problem => {
    not (problem is :guessed_walls(at) and is_at_a_fork(given, repaired.triangle_sources[at]))
  })

  repaired
}

// Whether more than two triangles meet somewhere along a triangle's sides, but for cracks.
pub fn is_at_a_fork(given: Shape, triangle: Int) -> Bool {
  own = given.corner_points(triangle)
  all = List.filled_by(given.triangles.size, number => given.corner_points(number))
  for n in 0..3 * 12 {
    spot = own[n % 3].mix(own[(n + 1) % 3], (F64(n / 3) + 0.4) / 12)
    met = all.filter(([a, b, c]) => {
      [(a, b), (b, c), (c, a)].any(((from, to)) => rules.distance_to(spot, from, to) < 0.002)
    })

    if Set.of(met.map(corners => corners.map(mesh.place_of).sorted())).size > 2 { return true }
  }

  false
}
