// Finds patches that lie one close over the other. Their rims may be the two edges of one missing
// band, and then the patches seal an opening or cut a part in two.

import /src/common/box_tree { Bounds, BoxTree, Item }
import /src/common/budget { Budget }
import /src/common/geometry { Facet, Rod }
import /src/common/majority { Poll, Vote }
import /src/model/mesh { Model, Point }
import /src/report { Change, PatchPair, PatchedHole, Problem }
import ./widths

type Patch {
  first_triangle: u32,
  facets: List<Facet>,
  tree: BoxTree,
  bounds: Bounds,
  area: F64,
  // The way that it faces on the whole.
  normal: Point,
}

// Returns none for a patch with no area.
fn Patch.of(model: Model, hole: PatchedHole) -> Patch? {
  var facets = List<Facet>(), items = List<Item>()
  var bounds = Bounds.empty(), area = 0.0, facing = Point.zero()
  for face in hole.first_triangle..hole.first_triangle + hole.triangle_count {
    facet = Facet.of(model.corner_points(face)) else continue
    items.push(Item { bounds: Bounds.of(facet.corners), id: facets.size })
    facets.push(facet)
    bounds.include(Bounds.of(facet.corners))
    area += facet.area()
    facing += facet.normal * facet.area()
  }

  normal = try (facing.normalize() else facets.first()?.normal)
  Patch { first_triangle: hole.first_triangle, facets, tree: BoxTree(items), bounds, area, normal }
}

pub fn warnings(model: Model, changes: [Change], max_steps: Int) -> List<Problem> {
  var patches = changes.filter_map(change => {
    if change is :patched_hole(hole) { Patch.of(model, hole) } else { none }
  })

  // Large patches go first, since they do the most harm if the budget runs out.
  patches.sort_by(patch => -patch.area)

  tree = BoxTree(List.filled_by(patches.size, id => Item { bounds: patches[id].bounds, id }))
  var found = List<Problem>(), allowed = Budget(max_steps)
  for smaller in 1..patches.size {
    add_pairs(patches, smaller, tree, edit found, edit allowed) catch _ {
      found.push(:checking_gave_up)
      break
    }
  }

  found
}

// Adds the pairs that a patch makes with those before it.
fn add_pairs(
  patches: [Patch],
  smaller: Int,
  tree: BoxTree,
  edit found: List<Problem>,
  edit allowed: Budget,
) {
  own = patches[smaller]
  reach = widths.narrowest(own.facets.flat_map(facet => copy facet.corners[..]), own.normal) / 2
  step = own.normal * reach
  swept = Bounds { low: own.bounds.low - step.abs(), high: own.bounds.high + step.abs() }
  var near = List<Int>()
  tree.search(
    edit allowed,
    bounds => bounds.overlaps(swept),
    other => {
      if other < smaller { near.push(other) }
      true
    },
  )

  if near.is_empty() { return }

  poll = Poll(own.facets, facet => facet.area() * facet.normal.dot(own.normal).abs())
  for larger in near {
    other = patches[larger]
    if poll.is_carried(
      spot => Vote.of(other.meets(spot.point - step, spot.point + step, edit allowed))
    ) {
      found.push(:paired_patches(PatchPair {
        smaller: own.first_triangle,
        larger: other.first_triangle,
      }))
    }
  }
}

// What it costs to pick a spot, or to test a triangle against a segment.
const steps_per_test = 4

fn Patch.meets(self, from: Point, to: Point, edit allowed: Budget) -> Bool {
  allowed.spend(steps_per_test)
  rod = Rod(from, to, geometry.blur_of(from, to))
  var is_met = false
  @tree.search(
    edit allowed,
    bounds => rod.may_hit(bounds),
    facet => {
      is_met = @facets[facet].meets(from, to)
      not is_met
    },
    visit_steps: steps_per_test,
  )

  is_met
}
