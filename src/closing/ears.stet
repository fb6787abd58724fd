// Spans a loop of any length. The best span takes cubic time to find, so a long loop is first
// shortened by clipping off ears, which are corners with nothing in the way when it's seen face on.

import vectors
import /src/common/box_tree { Bounds, BoxTree, Item }
import /src/common/budget { Budget, Exhausted }
import /src/model/edge_sets { EdgeSet, edge_key }
import /src/model/mesh { Point, Triangle, area_vector_of, area_vector_of_loop }
import ./triangulate { Post }

// A loop this short is spanned whole.
pub const short_loop = 64

// A loop that crosses itself when it's seen face on may run out of ears. If more than this is left
// of it then, it's given up on.
const longest_loop = 512

// A corner that turns by less than this many radians is straight.
const least_turn = 1e-6

// Returns the patch's triangles, or none if the loop is too tangled.
pub fn fill(take posts: List<Post>, joined: EdgeSet, edit budget: Budget) -> List<Triangle>?
    fails Exhausted {
  if posts.size <= short_loop { return triangulate.span(posts, joined, edit budget) }

  var polygon = Polygon(posts)
  ears = polygon.clip_ears(joined, edit budget)
  rest = polygon.remaining()
  if rest.size > longest_loop { return none }
  ears + try triangulate.span(rest, joined, edit budget)
}

type Corner { post: Post, flat: Point, before: Int, after: Int, is_clipped: Bool = false }

// A loop as a linked list, with each point's shadow on the plane that it faces.
type Polygon { corners: List<Corner> }

fn Polygon.new(posts: [Post]) -> Polygon {
  origin = posts[0].point
  facing = area_vector_of_loop(posts.map(post => post.point))

  // A loop that faces nowhere gets a shadow with no size, and so has no ears.
  across = facing.unit_perpendicular() else Point.zero()
  up = facing.normalize_or_zero().cross(across)
  Polygon {
    corners: List.filled_by(posts.size, at => Corner {
      post: posts[at],
      flat: vectors.vec3(
        (posts[at].point - origin).dot(across),
        (posts[at].point - origin).dot(up),
        0.0,
      ),
      before: (at + posts.size - 1) % posts.size,
      after: (at + 1) % posts.size,
    }),
  }
}

fn Polygon.remaining(self) -> List<Post> {
  @corners.filter(corner => not corner.is_clipped).map(corner => corner.post)
}

fn Polygon.clip_ears(edit self, joined: EdgeSet, edit budget: Budget) -> List<Triangle> {
  // If anything is inside an ear, one of the corners that aren't convex is.
  var dents = List<Item>()
  for at, corner in @corners {
    if not @is_convex(at) {
      dents.push(Item { bounds: Bounds.of([corner.flat]), id: at })
    }
  }

  // A clipped ear's neighbors go to the back of the queue, so each lap halves a smooth loop, and
  // the patch isn't one long fan. Each corner is live only at its latest place in the queue.
  obstacles = BoxTree(dents)
  var queue = List.filled_by(@corners.size, at => at)
  var latest = List.filled_by(@corners.size, at => at)
  var ears = List<Triangle>()
  for turn in 0..3 * @corners.size {
    at = queue.get(turn) else break
    if @corners.size - ears.size <= short_loop { break }
    if latest[at] != turn or not @is_ear(at, obstacles, joined, edit budget) { continue }

    for neighbor in [@corners[at].before, @corners[at].after] {
      latest[neighbor] = queue.size
      queue.push(neighbor)
    }

    ears.push(@clip(at))
  }

  ears
}

fn Polygon.clip(edit self, at: Int) -> Triangle {
  (before, after) = (@corners[at].before, @corners[at].after)
  [a, b, c] = [@corners[before].post, @corners[at].post, @corners[after].post]
  @corners[before].post.beyond = area_vector_of([a.point, b.point, c.point]).normalize_or_zero()
  @corners[before].after = after
  @corners[after].before = before
  @corners[at].is_clipped = true
  [a.vertex, b.vertex, c.vertex]
}

fn Polygon.flat_corner(self, at: Int) -> [Point; 3] {
  [@corners[@corners[at].before].flat, @corners[at].flat, @corners[@corners[at].after].flat]
}

fn Polygon.is_convex(self, at: Int) -> Bool {
  [a, b, c] = @flat_corner(at)
  is_left_of(a, b, c)
}

fn Polygon.is_ear(self, at: Int, obstacles: BoxTree, joined: EdgeSet, edit budget: Budget) -> Bool {
  (before, after) = (@corners[at].before, @corners[at].after)
  if not @is_convex(at) { return false }
  if joined.has(edge_key(@corners[before].post.vertex, @corners[after].post.vertex)) {
    return false
  }

  [a, b, c] = @flat_corner(at)
  reach = Bounds.of([a, b, c])
  var is_clear = true
  obstacles.search(
    edit budget,
    bounds => bounds.overlaps(reach),
    other => {
      if other == before or other == at or other == after or @corners[other].is_clipped {
        return true
      }

      point = @corners[other].flat
      is_clear = is_left_of(b, a, point) or is_left_of(c, b, point) or is_left_of(a, c, point)
      is_clear
    },
  )

  is_clear
}

// Whether a point is clearly to the left of the line from a to b.
fn is_left_of(a: Point, b: Point, point: Point) -> Bool {
  (b - a).cross(point - b).z > least_turn * (b - a).length() * (point - b).length()
}
