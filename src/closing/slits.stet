// Spans a long, narrow loop across its width, however it winds or branches. It's divided again and
// again by a *rung* from one side to the other, until the pieces are short enough to span whole.

import /src/common/budget { Budget, Exhausted }
import /src/model/edge_sets { EdgeSet, edge_key }
import /src/model/mesh { Point, Triangle, area_vector_of }
import ./ears
import ./triangulate { Post }

// A piece this short isn't divided.
const short_piece = 12

// A rung has to be no longer than this share of the way round between its ends, or than twice the
// rung that made its piece.
const widest_neck = 0.25

// Returns none if the loop is nowhere narrow, or a piece is too tangled.
pub fn fill(posts: [Post], joined: EdgeSet, edit budget: Budget) -> List<Triangle>?
    fails Exhausted {
  var pending: List<(List<Post>, F64)> = [(triangulate.bare(posts), 0.0)]
  var triangles = List<Triangle>()

  // There are fewer pieces than posts, and fewer rungs than pieces.
  for _ in 0..2 * posts.size {
    (piece, last_width) = pending.pop() else break
    rung = if piece.size > short_piece { Loop(piece).best_rung(joined, edit budget) } else { none }
    if rung is some(found) and (found.share <= widest_neck or found.width <= 2.0 * last_width) {
      pending.push((copy piece[found.first..found.last + 1], found.width))
      pending.push((piece[found.last..] + piece[..found.first + 1], found.width))
    } else if piece.size < posts.size {
      triangles.append(try ears.fill(piece, joined, edit budget))
    } else {
      return none
    }
  }

  triangles
}

// `share` is its width as a share of the shorter way round from one of its posts to the other.
data Rung { first: Int, last: Int, width: F64, share: F64 }

type Loop {
  posts: [Post],
  // These have the length up to each post, and the area of a fan from the first to there. The last
  // of each is for the whole loop.
  lengths: List<F64>,
  areas: List<Point>,
}

fn Loop.new(posts: [Post]) -> Loop {
  var lengths: List<F64> = [0.0], areas: List<Point> = [Point.zero()]
  for at, post in posts {
    onward = posts[(at + 1) % posts.size].point
    lengths.push(lengths[at] + (onward - post.point).length())
    areas.push(areas[at] + area_vector_of([posts[0].point, post.point, onward]))
  }

  Loop { posts, lengths, areas }
}

// How many posts are tried as one end of a rung.
const tries = 7

// Returns the rung with the least share, of a few. That tends to be near the middle of a slit.
fn Loop.best_rung(self, joined: EdgeSet, edit budget: Budget) -> Rung? {
  budget.spend((tries + 2) * @posts.size)

  starts = List.filled_by(tries, number => (2 * number + 1) * @posts.size / (2 * tries))
  best = try starts.filter_map(from => @rung_from(from, joined)).min_by(rung => rung.share)

  // If one side has fewer posts, the rung may be askew.
  [best.first, best.last].filter_map(from => @rung_from(from, joined)).min_by(rung => rung.width)
}

// Returns the best rung to a post where the loop comes back to its nearest.
fn Loop.rung_from(self, from: Int, joined: EdgeSet) -> Rung? {
  count = @posts.size
  widths = List.filled_by(count, steps => {
    (@posts[(from + steps) % count].point - @posts[from].point).length()
  })

  var best: Rung? = none
  for steps in 2..count - 1 {
    width = widths[steps]
    if width > min(widths[steps - 1], widths[steps + 1]) { continue }

    (first, last) = (min(from, (from + steps) % count), max(from, (from + steps) % count))
    along = @lengths[last] - @lengths[first]
    rung = Rung { first, last, width, share: width / min(along, @lengths[count] - along) }
    if rung.share < (best?.share else 1.0)
        and @is_within(rung)
        and not joined.has(edge_key(@posts[first].vertex, @posts[last].vertex)) {
      best = rung
    }
  }

  best
}

// Whether a rung seems to cross the hole. One that crosses a wall, as between the two ends of a
// slit that goes nearly all the way round, leaves pieces that enclose far more than the whole does.
fn Loop.is_within(self, rung: Rung) -> Bool {
  whole = @areas[@posts.size]
  fan = area_vector_of([@posts[0].point, @posts[rung.first].point, @posts[rung.last].point])
  piece = @areas[rung.last] - @areas[rung.first] - fan
  piece.length() + (whole - piece).length() - whole.length() <= rung.width * @lengths[@posts.size]
}
