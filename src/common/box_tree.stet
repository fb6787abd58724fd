// A bounding volume hierarchy, for finding the few things that are near a place or along a ray.

import vectors { Axis }
import /src/model/mesh { Point }
import ./budget { Budget, Exhausted }

pub data Bounds { low: Point, high: Point }

pub fn Bounds.empty() -> Bounds {
  far = vectors.vec3(F64.infinity(), F64.infinity(), F64.infinity())
  Bounds { low: far, high: -far }
}

pub fn Bounds.of(points: [Point]) -> Bounds {
  var bounds = Bounds.empty()
  for point in points { bounds.include(Bounds { low: point, high: point }) }
  bounds
}

pub fn Bounds.include(edit self, other: Bounds) {
  @low = @low.min(other.low)
  @high = @high.max(other.high)
}

pub fn Bounds.widened(self, margin: F64) -> Bounds {
  step = vectors.vec3(margin, margin, margin)
  Bounds { low: @low - step, high: @high + step }
}

pub fn Bounds.center(self) -> Point { (@low + @high) / 2 }
pub fn Bounds.diagonal(self) -> F64 { (@high - @low).length() }

pub fn Bounds.overlaps(self, other: Bounds) -> Bool {
  (@low.x <= other.high.x)
    & (other.low.x <= @high.x)
    & (@low.y <= other.high.y)
    & (other.low.y <= @high.y)
    & (@low.z <= other.high.z)
    & (other.low.z <= @high.z)
}

pub fn Bounds.holds(self, other: Bounds) -> Bool {
  @low.min(other.low) == @low and @high.max(other.high) == @high
}

pub data Item { bounds: Bounds, id: Int }

// A node's descendants come straight after it, and `after` is the first node past them.
data TreeNode { bounds: Bounds, from: u32, to: u32, after: u32 }

pub type BoxTree {
  // Neighbors in this list are near each other in space.
  pub readonly items: List<Item>,
  nodes: List<TreeNode>,
}

const leaf_size = 8

// Items that are spaced in a geometric series would be split off one at a time. Below this depth
// they're halved by count instead, which takes fewer than 32 more levels.
const max_spatial_depth = 64

pub fn BoxTree.new(take items: List<Item>) -> BoxTree {
  var tree = BoxTree { items, nodes: [] }
  tree.add_node(0, tree.items.size, 0)
  tree
}

pub fn BoxTree.bounds(self) -> Bounds { @nodes[0].bounds }

fn BoxTree.add_node(edit self, from: Size, to: Size, depth: Int) {
  decreases to - from

  var bounds = Bounds.empty(), centers = Bounds.empty()
  for item in @items[from..to] {
    bounds.include(item.bounds)
    centers.include(Bounds { low: item.bounds.center(), high: item.bounds.center() })
  }

  at = @nodes.size
  @nodes.push(TreeNode { bounds, from: u32(from), to: u32(to), after: 0 })
  if to - from > leaf_size {
    axis = (centers.high - centers.low).dominant_axis()
    below = partition(edit @items[from..to], axis, centers.center().component(axis))
    is_useful = 0 < below < to - from and depth < max_spatial_depth
    middle = if is_useful { from + below } else { (from + to) / 2 }

    // allow(deep-input): `max_spatial_depth` keeps this under 100 levels.
    @add_node(from, middle, depth + 1)
    @add_node(middle, to, depth + 1)
  }

  @nodes[at].after = u32(@nodes.size)
}

// Moves the items whose centers are below the cut to the front, and returns how many they are.
fn partition(edit items: [Item], axis: Axis, cut: F64) -> Size {
  var below = 0
  for at in 0..items.size {
    if items[at].bounds.center().component(axis) < cut {
      items.swap(below, at)
      below += 1
    }
  }

  below
}

// What a visit costs if it does little but take note.
pub const steps_per_visit = 8

// Calls `visit` with the id of each item whose box passes `may_hold`, until it returns false.
// `may_hold` has to pass any box that contains one that it passes. Each box costs a step, and each
// visit costs `visit_steps`.
pub fn BoxTree.search(
  self,
  edit budget: Budget,
  may_hold: fn(Bounds) -> Bool,
  visit: fn(Int) -> Bool,
  visit_steps: Size = steps_per_visit,
) fails Exhausted {
  var at = 0
  for _ in @nodes {
    node = @nodes.get(at) else return
    budget.spend(1)
    if not may_hold(node.bounds) {
      at = node.after
      continue
    }

    at += 1
    if node.after != at { continue }

    budget.spend(leaf_size)
    for item in @items[node.from..node.to] {
      if not may_hold(item.bounds) { continue }
      budget.spend(visit_steps)
      if not visit(item.id) { return }
    }
  }
}
