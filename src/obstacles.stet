// The surfaces that a span between several rims mustn't cut. Spans are added one at a time, and
// each is then in the way of the rest.

import ./box_tree { Bounds, BoxTree, Item }
import ./budget { Budget, Exhausted }
import ./geometry { Facet, Frame, Rod }
import ./mesh { Model, Triangle }
import ./surface { Surface }

// A flat patch or a bridge, as it lies in a frame whose z runs along the walls that it meets. Long
// slivers have thin boxes there, however the model is turned.
pub type Span {
  frame: Frame,
  facets: List<Facet>,
  tree: BoxTree,
  framed_bounds: Bounds,
  bounds: Bounds,
  // Surfaces that are nearer than this only touch.
  tolerance: F64,
}

// A surface passes through a span if it reaches this many tolerances to each side.
const clear_of = 2.0

pub fn Span.new(model: Model, triangles: [Triangle], frame: Frame, tolerance: F64) -> Span {
  facets = triangles.filter_map(corners => frame.facet(model.points_of(corners)))
  var items = List<Item>(), framed_bounds = Bounds.empty(), bounds = Bounds.empty()
  for id, facet in facets {
    items.push(Item { bounds: Bounds.of(facet.corners).widened(clear_of * tolerance), id })
    framed_bounds.include(items[id].bounds)
  }

  for corners in triangles {
    bounds.include(Bounds.of(model.points_of(corners)).widened(clear_of * tolerance))
  }

  Span { frame, facets, tree: BoxTree(items), framed_bounds, bounds, tolerance }
}

// Most faces that are tested against each other are soon found to be apart.
const steps_per_test = 8

// Calls `visit` with each of its facets that may touch another, and its number, until that returns
// false.
fn Span.each_near(self, other: Facet, edit budget: Budget, visit: fn(Int, Facet) -> Bool) {
  reach = other.bounds_between(@framed_bounds.low.z, @framed_bounds.high.z)
  @tree.search(
    edit budget,
    bounds => bounds.overlaps(reach),
    id => visit(id, @facets[id]),
    visit_steps: steps_per_test,
  )
}

// Whether two of its triangles pass through each other, or lie on each other.
pub fn Span.cuts_itself(self, edit budget: Budget) -> Bool fails Exhausted {
  var is_found = false
  for later, other in @facets {
    @each_near(other, edit budget, (number, own) => {
      is_found = number < later and (own.cuts(other, @tolerance) or own.lies_on(other, @tolerance))
      not is_found
    })

    if is_found { break }
  }

  is_found
}

data Obstacle { corners: Triangle, shell: u32 }

pub type Obstacles {
  model: read Model,
  all: List<Obstacle> = [],
  // Each has over twice the items of the next, so they're few, and an item is seldom moved.
  trees: List<BoxTree> = [],
  shell_count: Int,
}

pub fn Obstacles.new(surface: Surface) -> Obstacles {
  from surface

  shell_of = surface.shell_of_each_face()
  var found = Obstacles { model: surface.model, shell_count: surface.shells.size }
  found.extend(List.filled_by(shell_of.size, face => {
    Obstacle { corners: surface.model.faces[face].corners, shell: shell_of[face] }
  }))

  found
}

// A span counts as a shell of its own.
pub fn Obstacles.add(edit self, triangles: [Triangle]) {
  @extend(triangles.map(corners => Obstacle { corners, shell: u32(@shell_count) }))
  @shell_count += 1
}

fn Obstacles.extend(edit self, more: [Obstacle]) {
  var items = List<Item>()
  for obstacle in more {
    items.push(Item { bounds: Bounds.of(@model.points_of(obstacle.corners)), id: @all.size })
    @all.push(obstacle)
  }

  for last in reverse 0..@trees.size {
    if @trees[last].items.size > 2 * items.size { break }
    items.extend(@trees.remove(last).items)
  }

  @trees.push(BoxTree(items))
}

fn Obstacles.search(self, may_hold: fn(Bounds) -> Bool, edit budget: Budget) -> List<Obstacle> {
  var found = List<Obstacle>()
  for tree in @trees {
    tree.search(edit budget, may_hold, id => {
      found.push(@all[id])
      true
    })
  }

  found
}

// Whether a span lies on any face.
pub fn Obstacles.lie_on(self, span: Span, edit budget: Budget) -> Bool fails Exhausted {
  var is_found = false
  for obstacle in @search(bounds => bounds.overlaps(span.bounds), edit budget) {
    other = span.frame.facet(@model.points_of(obstacle.corners)) else continue
    span.each_near(other, edit budget, (_, own) => {
      is_found = own.lies_on(other, span.tolerance)
      not is_found
    })

    if is_found { break }
  }

  is_found
}

// Whether a span cuts a shell that its rims don't. `rims` has their vertices, in order.
pub fn Obstacles.block(self, span: Span, rims: [List<u32>], edit budget: Budget) -> Bool
    fails Exhausted {
  on_a_rim = Set.of(rims.join([]))
  var cut = Set<u32>(), reached = Set<(u32, Int, Bool)>()
  for obstacle in @search(bounds => bounds.overlaps(span.bounds), edit budget) {
    if cut.has(obstacle.shell) { continue }

    other = span.frame.facet(@model.points_of(obstacle.corners)) else continue
    is_at_a_rim = obstacle.corners.any(corner => on_a_rim.has(corner))
    span.each_near(other, edit budget, (number, own) => {
      if own.cuts(other, span.tolerance) { cut.add(obstacle.shell) }
      if is_at_a_rim { return true }

      // A shell can pass through along its own edges, though none of its triangles is cut.
      for is_above in [false, true] {
        height = span.tolerance * if is_above { clear_of } else { -clear_of }
        if not own.lifted(height).cuts(other, span.tolerance) { continue }

        reached.add((obstacle.shell, number, is_above))
        if reached.has((obstacle.shell, number, not is_above)) { cut.add(obstacle.shell) }
      }

      true
    })
  }

  not (cut.is_empty() or @shells_at(rims, on_a_rim, span.tolerance, edit budget).has_all(cut))
}

// Returns the shells that some rims touch or pass through, other than where they're joined to them.
fn Obstacles.shells_at(
  self,
  rims: [List<u32>],
  on_a_rim: Set<u32>,
  tolerance: F64,
  edit budget: Budget,
) -> Set<u32> {
  var shells = Set<u32>()
  for rim in rims {
    for at, first in rim {
      last = rim[(at + 1) % rim.size]
      (from, to) = (@model.points[first], @model.points[last])
      near = Rod(from, to, tolerance)
      for obstacle in @search(bounds => near.may_hit(bounds), edit budget) {
        if obstacle.corners.has(first) or obstacle.corners.has(last) { continue }

        other = Facet.of(@model.points_of(obstacle.corners)) else continue
        is_apart = not obstacle.corners.any(corner => on_a_rim.has(corner))
        if other.meets(from, to) or (is_apart and other.is_beside(from, tolerance)) {
          shells.add(obstacle.shell)
        }
      }
    }
  }

  shells
}
