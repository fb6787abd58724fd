// Spans a loop of points with triangles, adding no points of its own.

import /src/common/box_tree { Bounds }
import /src/common/budget { Budget, Exhausted }
import /src/model/edge_sets { EdgeSet, edge_key }
import /src/model/mesh { Point, area_vector_of }

// One point of a loop, which runs the way that a patch's own faces do.
pub data Post {
  vertex: u32,
  point: Point,
  // The normal of the face beyond the side that leads to the next post, or zero if there's none.
  beyond: Point,
}

// The same loop with no faces beyond it, so that its span is just the one of least area.
pub fn bare(posts: [Post]) -> List<Post> {
  posts.map(post => Post { ..post, beyond: Point.zero() })
}

// Returns the triangles of the smoothest small span, or none if each would repeat an edge.
pub fn span(posts: [Post], joined: EdgeSet, edit budget: Budget) -> List<[u32; 3]>?
    fails Exhausted {
  require posts.size >= 3

  count = posts.size
  size = Bounds.of(posts.map(post => post.point)).diagonal()
  budget.spend(count * count)

  // At `first * count + last` is the cheapest span of the posts from first to last.
  var best = List.filled(count * count, Choice { cost: 0.0, apex: 0 })
  for length in 2..count {
    budget.spend(steps_per_triangle * length * (count - length))
    for first in 0..count - length {
      last = first + length
      var choice = Choice { cost: F64.infinity(), apex: 0 }
      if length == count - 1 or not joined.has(edge_key(posts[first].vertex, posts[last].vertex)) {
        for apex in first + 1..last {
          cost = best[first * count + apex].cost
            + best[apex * count + last].cost
            + triangle_cost(posts, [first, apex, last], size)
          if cost < choice.cost { choice = Choice { cost, apex } }
        }
      }

      best[first * count + last] = choice
    }
  }

  if not best[count - 1].cost.is_finite() { return none }

  var triangles = List<[u32; 3]>(), chords: List<(Int, Int)> = [(0, count - 1)]
  for _ in 2..count {
    (first, last) = chords.pop() else panic("n posts are spanned by n - 2 triangles")
    apex = best[first * count + last].apex
    triangles.push([posts[first].vertex, posts[apex].vertex, posts[last].vertex])
    if apex - first > 1 { chords.push((first, apex)) }
    if last - apex > 1 { chords.push((apex, last)) }
  }

  triangles
}

data Choice { cost: F64, apex: Int }

const steps_per_triangle = 4

// The cost is mostly area, since a span that overlaps itself has more. The rest keeps a patch from
// folding back over the faces beside it, and chooses against slivers where areas are equal.
fn triangle_cost(posts: [Post], corners: [Int; 3], loop_size: F64) -> F64 {
  [first, apex, last] = corners
  area_vector = area_vector_of([posts[first].point, posts[apex].point, posts[last].point])
  area = area_vector.length()

  var cost = area, longest = 0.0
  for side in 0..3 {
    (from, to) = (corners[side], corners[(side + 1) % 3])
    squared = (posts[to].point - posts[from].point).length_squared()
    longest = max(longest, squared)
    if to == from + 1 or (to == 0 and from == posts.size - 1) {
      cost += squared * (1.0 - area_vector.normalize_or_zero().dot(posts[from].beyond)) / 4
    }
  }

  // A sliver is charged by the loop's size, or a tiny one with no area would beat a long, thin one.
  fatness = if longest > 0.0 { area / longest } else { 0.0 }
  cost + 1e-9 * loop_size * loop_size / (fatness + 1e-7)
}
