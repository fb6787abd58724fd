// Holds the triangles of a flat patch or a bridge, ready to be tested against other faces.

import /src/common/box_tree { Bounds, BoxTree, Item }
import /src/common/budget { Budget, Exhausted }
import /src/common/geometry { Facet, Frame }
import /src/model/mesh { Model, Triangle }

// A flat patch or a bridge, as it lies in a frame whose z runs along the walls that it meets. Long
// slivers have thin boxes there, however the model is turned.
pub type Span {
  pub readonly frame: Frame,
  facets: List<Facet>,
  tree: BoxTree,
  framed_bounds: Bounds,
  pub readonly bounds: Bounds,
  // Surfaces that are nearer than this only touch.
  pub readonly tolerance: F64,
}

// A surface passes through a span if it reaches this many tolerances to each side.
pub const clear_of = 2.0

pub fn Span.new(model: Model, triangles: [Triangle], frame: Frame, tolerance: F64) -> Span {
  facets = triangles.filter_map(corners => frame.facet(model.points_of(corners)))
  var items = List<Item>(), framed_bounds = Bounds.empty(), bounds = Bounds.empty()
  for id, facet in facets {
    items.push(Item { bounds: Bounds.of(facet.corners).widened(clear_of * tolerance), id })
    framed_bounds.include(items[id].bounds)
  }

  for corners in triangles {
    bounds.include(Bounds.of(model.points_of(corners)).widened(clear_of * tolerance))
  }

  Span { frame, facets, tree: BoxTree(items), framed_bounds, bounds, tolerance }
}

// Most faces that are tested against each other are soon found to be apart.
const steps_per_test = 8

// Calls `visit` with each of its facets that may touch another, and its number, until that returns
// false.
pub fn Span.each_near(self, other: Facet, edit budget: Budget, visit: fn(Int, Facet) -> Bool)
    fails Exhausted {
  reach = other.bounds_between(@framed_bounds.low.z, @framed_bounds.high.z)
  @tree.search(
    edit budget,
    bounds => bounds.overlaps(reach),
    id => visit(id, @facets[id]),
    visit_steps: steps_per_test,
  )
}

// Whether two of its triangles pass through each other, or lie on each other.
pub fn Span.cuts_itself(self, edit budget: Budget) -> Bool fails Exhausted {
  var is_found = false
  for later, other in @facets {
    @each_near(other, edit budget, (number, own) => {
      is_found = number < later and (own.cuts(other, @tolerance) or own.lies_on(other, @tolerance))
      not is_found
    })

    if is_found { break }
  }

  is_found
}
