// Takes a warning out of a report if the rules allow it, as worked out plainly from the triangles.
// A test that then expects no problems still fails on a needless warning.

import graph { UnionFind }
import /src/mesh { no_source }
import /src/outcome { Repaired }
import ./shapes { Shape, shape_of }

// Leaves out the warning on a shell that's in material, and was turned relative to a solid there.
pub fn but_for_turns(take repaired: Repaired) -> Repaired {
  repaired.problems = repaired.problems.filter(problem => {
    not (problem is :unsure_if_hollow(triangle) and is_turned_in_a_solid(repaired, triangle))
  })

  repaired
}

fn is_turned_in_a_solid(repaired: Repaired, triangle: Int) -> Bool {
  var joined = UnionFind()
  for half_edge, twin in repaired.twins {
    if twin < half_edge { _ = joined.union(half_edge / 3, twin / 3) }
  }

  (shell_of, whole) = (joined.labels(repaired.triangles.size), shape_of(repaired))
  [a, b, c] = whole.corner_points(triangle)
  own = flipped_share(repaired, shell_of, shell_of[triangle])
  var depth = 0.0, is_turned = false
  for shell in Set.of(shell_of) {
    if shell == shell_of[triangle] { continue }

    wraps = whole.without(number => shell_of[number] != shell).depth_at((a + b + c) / 3)
    depth += wraps

    // A shell that has just half of its area flipped can be taken either way.
    share = flipped_share(repaired, shell_of, shell)
    if wraps > 0.0 and min(own, share) < 0.501 and max(own, share) > 0.499 { is_turned = true }
  }

  depth > 0.0 and is_turned
}

fn flipped_share(repaired: Repaired, shell_of: [Size], shell: Int) -> F64 {
  var flipped = 0.0, total = 0.0
  for number, area in shape_of(repaired).areas() {
    source = repaired.triangle_sources[number]
    if shell_of[number] != shell or source == no_source { continue }

    total += area
    if repaired.changes.has(:flipped_triangle(source)) { flipped += area }
  }

  flipped / total
}
