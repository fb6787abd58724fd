// Finds the rims that a patch would cover. Each may be the mouth of a bore, or the edge of a gap.

import ./box_tree { Bounds, BoxTree, Item }
import ./budget { Budget, Exhausted }
import ./geometry { Facet }
import ./holes { Plan }
import ./mesh { Model, Point, Triangle }
import ./outlines { Outline }
import ./rims { Rim }
import ./shadows { Shadow }

// A point on a rim, and that rim's place in the report.
data Spot { point: Point, place: Int }

pub type Mouths { model: read Model, all: [Rim], spots: List<Spot>, tree: BoxTree }

// It knows only of the rims at these places.
pub fn Mouths.new(model: Model, all: [Rim], places: [Int]) -> Mouths {
  from model, all

  spots = places.flat_map(place => {
    outlines.spots_along(all[place].points(model)).map(point => Spot { point, place })
  })

  items = List.filled_by(spots.size, id => Item { bounds: Bounds.of([spots[id].point]), id })
  Mouths { model, all, spots, tree: BoxTree(items) }
}

// Whether a patch covers any part of another rim. `own` is the places of the rims that it closes,
// and a rim that only runs along those isn't covered.
pub fn Mouths.are_under(
  self,
  patch: [Triangle],
  outer: Outline,
  own: [Int],
  edit budget: Budget,
) -> Bool fails Exhausted {
  var found = Map<Int, F64>(), skipped = Set.of(own)
  for corners in patch {
    facet = Facet.of(@model.points_of(corners)) else continue
    reach = Bounds.of(facet.corners).widened(outer.slack)
    @tree.search(
      edit budget,
      bounds => bounds.overlaps(reach),
      id => {
        Spot { point, place } = @spots[id]
        if not skipped.has(place) and facet.holds(point, outer.slack) {
          found[id] = facet.height_of(point).abs()
        }

        true
      },
    )
  }

  if found.is_empty() { return false }

  border = Shadow(outer.frame, own.map(place => @all[place].points(@model)), edit budget)
  found.any((id, offset) => {
    point = @spots[id].point
    not border.is_near(point, point, outer.clearance(offset), edit budget)
  })
}

// Refuses each patch of one rim that would cover one of these.
pub fn veto(edit plans: [Plan], closed: Mouths, distance: F64, edit allowed: Budget) {
  if closed.spots.is_empty() { return }

  for edit plan in plans {
    :patch(triangles) = plan.verdict else continue
    outline = Outline(closed.model, plan.rim, plan.place, distance)
    covers = closed.are_under(triangles, outline, [plan.place], edit allowed) catch _ {
      plan.verdict = :leave(:too_complex)
      continue
    }

    if covers { plan.verdict = :leave(:ring_shaped) }
  }
}
