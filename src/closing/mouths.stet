// Finds the rims that a patch would cover. Each may be the mouth of a bore, or the edge of a gap.
//
// There are two tests, since not every rim under a patch is a mouth:
// - `Mouths.are_under` is the strict one, and any part of a rim is enough. It's for a flat patch,
//   which has already taken in each rim that belongs to its face, and for a rim that a bridge or a
//   flat patch has closed, which is known to be meant.
// - `veto_rings` is for two holes that would each get a patch of their own. Where parts touch,
//   one's hole often lies in the other's, and both patches are right. So the whole rim has to be
//   under the patch, with walls that make it a bore, and then neither hole is patched.

import /src/common/box_tree { Bounds, BoxTree, Item }
import /src/common/budget { Budget, Exhausted }
import /src/common/geometry { Facet }
import /src/model/half_edges { face_of }
import /src/model/mesh { Model, Point, Triangle }
import /src/model/rims { Rim }
import ./obstacles { Obstacles }
import ./outlines { Outline }
import ./plans { Plan }
import ./shadows { Shadow }

// A point on a rim, and that rim's number in the report.
data RimPoint { point: Point, rim_number: Int }

pub type Mouths { model: read Model, all: [Rim], spots: List<RimPoint>, tree: BoxTree }

// It knows only of the rims that have these numbers.
pub fn Mouths.new(model: Model, all: [Rim], rim_numbers: [Int]) -> Mouths {
  from model, all

  spots = rim_numbers.flat_map(rim_number => {
    outlines.spots_along(all[rim_number].points(model)).map(point => RimPoint { point, rim_number })
  })

  items = List.filled_by(spots.size, id => Item { bounds: Bounds.of([spots[id].point]), id })
  Mouths { model, all, spots, tree: BoxTree(items) }
}

// Whether a patch covers any part of another rim. `own` is the numbers of the rims that it closes,
// and a rim that only runs along those isn't covered.
pub fn Mouths.are_under(
  self,
  patch: [Triangle],
  outer: Outline,
  own: [Int],
  edit budget: Budget,
) -> Bool fails Exhausted {
  var found = Map<Int, F64>(), skipped = Set.of(own)
  for corners in patch {
    facet = Facet.of(@model.points_of(corners)) else continue
    reach = Bounds.of(facet.corners).widened(outer.slack)
    @tree.search(
      edit budget,
      bounds => bounds.overlaps(reach),
      id => {
        RimPoint { point, rim_number } = @spots[id]
        if not skipped.has(rim_number) and facet.holds(point, outer.slack) {
          found[id] = facet.height_of(point).abs()
        }

        true
      },
    )
  }

  if found.is_empty() { return false }

  border = Shadow(outer.frame, own.map(number => @all[number].points(@model)), edit budget)
  found.any((id, offset) => {
    point = @spots[id].point
    not border.is_near(point, point, outer.clearance(offset), edit budget)
  })
}

// Refuses each patch of one rim that would cover one of these.
pub fn veto_covers(edit plans: [Plan], closed: Mouths, edit allowed: Budget) {
  if closed.spots.is_empty() { return }

  for edit plan in plans {
    :patch(triangles) = plan.verdict else continue
    covers = closed.are_under(
      triangles,
      plan.outline,
      [plan.outline.rim_number],
      edit allowed,
    ) catch _ {
      plan.verdict = :leave(:too_complex)
      continue
    }

    if covers { plan.verdict = :leave(:ring_shaped) }
  }
}

// Refuses the patches of each two holes that are the edges of one missing ring, such as the end of
// a pipe. `obstacles` has to have the patches.
pub fn veto_rings(edit plans: [Plan], obstacles: Obstacles, edit allowed: Budget) {
  rings = Rings { obstacles, collars: plans.map(plan => Collar(obstacles.model, plan)) }
  for inner in 0..plans.size {
    around = rings.hole_around(inner, plans, edit allowed) catch _ {
      plans[inner].verdict = :leave(:too_complex)
      continue
    }

    if around is some(outer) {
      plans[inner].verdict = :leave(:ring_shaped)
      plans[outer].verdict = :leave(:ring_shaped)
    }
  }
}

// The faces along a rim.
data Collar {
  // The mean direction in which they lead away.
  lean: Point,
  // Whether they lie flat within the rim, so that its patch would lie back on them.
  is_a_flange: Bool,
}

fn Collar.new(model: Model, plan: Plan) -> Collar {
  var facing = Point.zero()
  for half_edge in plan.rim.half_edges {
    facing += model.area_vector(face_of(half_edge)).normalize_or_zero()
      / F64(plan.rim.half_edges.size)
  }

  Collar { lean: plan.rim.lean(model), is_a_flange: facing.dot(plan.outline.frame.normal) > 0.999 }
}

// Holes are given by the numbers of their plans, and each has a collar.
type Rings { obstacles: read Obstacles, collars: List<Collar> }

// Returns a larger hole whose patch this one's rim lies in, as the mouth of a bore.
fn Rings.hole_around(self, inner: Int, plans: [Plan], edit allowed: Budget) -> u32? {
  // A slit is no bore.
  outline = plans[inner].outline
  if outline.is_negligible(outline.area) { return none }

  var around: u32? = none
  for point in outline.points {
    outer = try @patch_over(point, inner, plans, edit allowed)
    if around is some(earlier) and earlier != outer { return none }
    around = outer
  }

  around
}

// Returns a larger hole that makes a ring with this one, and whose patch holds a point of its rim.
fn Rings.patch_over(self, point: Point, inner: Int, plans: [Plan], edit allowed: Budget) -> u32? {
  (size, tolerance) = (plans[inner].outline.size, plans[inner].outline.tolerance)
  near = Bounds.of([point]).widened(tolerance)
  var found: u32? = none
  @obstacles.search(
    edit allowed,
    bounds => bounds.overlaps(near),
    obstacle => {
      outer = obstacle.plan else return true
      if plans[outer].outline.size <= size + 2.0 * tolerance { return true }

      facet = Facet.of(@obstacles.model.points_of(obstacle.corners)) else return true

      // The two edges of a ring don't meet, as those of holes in parts that touch may.
      if facet.corners.has(point) { return true }

      if @make_a_ring(inner, outer, facet, plans) and facet.holds(point, tolerance) {
        found = outer
      }

      found is none
    },
    visit_steps: 16,
  )

  found
}

// A slope from a patch, or the product of two, counts as level unless it's more than this.
const least_slope = 0.05

// Whether a rim that lies in a larger hole's patch is the inner edge of a ring, and not a hole in a
// part that stands on that patch.
fn Rings.make_a_ring(self, inner: Int, outer: Int, patch: Facet, plans: [Plan]) -> Bool {
  if plans[inner].shell == plans[outer].shell or @collars[inner].is_a_flange { return true }

  // Its walls have to lead into the outer shell, or the way that the outer walls do.
  slope = @collars[inner].lean.dot(patch.normal)
  inward_slope = if plans[outer].is_inside_out { slope } else { -slope }
  max(inward_slope, slope * @collars[outer].lean.dot(patch.normal)) > least_slope
}
