// Measures a rim against the plane that it faces, and finds which rims lie in one plane and inside
// each other.

import /src/common/box_tree { Bounds, BoxTree, Item }
import /src/common/budget { Budget, Exhausted }
import /src/common/geometry { Frame }
import /src/model/mesh { Model, Point, area_vector_of_loop }
import /src/model/rims { Rim }
import ./shadows { Shadow }

pub data Outline {
  // Its rim's number in the report.
  rim_number: Int,
  points: List<Point>,
  bounds: Bounds,
  // The diagonal of its box.
  size: F64,
  area: F64,
  // It runs counterclockwise about this frame's z, and reaches equally far to each side.
  frame: Frame,
  thickness: F64,
  // Surfaces that are nearer than this only touch.
  tolerance: F64,
  // How far a point of its plane may be from it. That's the welding distance, but for rounding.
  slack: F64,
}

pub fn Outline.new(model: Model, rim: Rim, rim_number: Int, distance: F64) -> Outline {
  points = rim.points(model)
  (bounds, facing) = (Bounds.of(points), area_vector_of_loop(points))
  var frame = Frame(points[0], facing)
  (low, high) = heights_of(points, frame)
  frame.origin += frame.normal * ((low + high) / 2)

  size = bounds.diagonal()
  tolerance = geometry.tolerance_at(size, distance)
  slack = max(distance, tolerance)
  Outline {
    rim_number,
    points,
    bounds,
    size,
    area: facing.length(),
    frame,
    thickness: high - low,
    tolerance,
    slack,
  }
}

// The least and the greatest.
pub fn heights_of(points: [Point], frame: Frame) -> (F64, F64) {
  var low = F64.infinity(), high = -F64.infinity()
  for point in points {
    low = min(low, frame.height_of(point))
    high = max(high, frame.height_of(point))
  }

  (low, high)
}

// A loop's vertices, and the middles of its edges.
pub fn spots_along(points: [Point]) -> List<Point> {
  points + List.filled_by(points.size, at => (points[at] + points[(at + 1) % points.size]) / 2)
}

// Returns how far another rim gets from this one's plane, or none if they aren't in one plane.
pub fn Outline.offset_of(self, inner: Outline) -> F64? {
  (low, high) = heights_of(inner.points, @frame)
  is_in_a_slab = max(high, @thickness / 2) - min(low, -@thickness / 2) <= 2.0 * @slack

  // With a wide enough weld, a small hole that faces any way would fit in that.
  is_parallel = inner.frame.normal.dot(@frame.normal).abs() > 0.5
  if is_in_a_slab and is_parallel and max(low, -high) <= @slack { max(high, -low) } else { none }
}

// Rims that are farther out of one plane than they're apart in it are more likely the two sides of
// a gap than the two edges of a face, so they count as touching.
pub fn Outline.clearance(self, offset: F64) -> F64 { max(@tolerance, offset) }

// A patch's faces run against its rim, so they face the other way from it.
pub fn Outline.patch_frame(self) -> Frame { Frame(@frame.origin, -@frame.normal) }

// Whether an area is no more than that of a strip across it, as wide as its tolerance.
pub fn Outline.is_negligible(self, area: F64) -> Bool { area <= @tolerance * @size }

pub fn Outline.length(self) -> F64 {
  var length = 0.0
  for at, point in @points {
    length += (@points[(at + 1) % @points.size] - point).length()
  }

  length
}

// Whether the two are the same but for the clearance, given that the other is inside it.
fn Outline.is_filled_by(self, inner: Outline, clearance: F64) -> Bool {
  @area - inner.area <= clearance * inner.length()
}

// Where a rim lies in another's shadow.
pub type Fit = outside | clear | touching

pub fn Outline.fit_in(self, shadow: Shadow, clearance: F64, edit budget: Budget) -> Fit
    fails Exhausted {
  is_inside = shadow.holds(@points[0], edit budget)
  if not is_inside and not shadow.is_near(@points[0], @points[0], clearance, edit budget) {
    return :outside
  }

  for at, from in @points {
    if not shadow.is_near(from, @points[(at + 1) % @points.size], clearance, edit budget) {
      continue
    }

    is_within = spots_along(@points).all(spot => {
      shadow.is_near(spot, spot, clearance, edit budget) or shadow.holds(spot, edit budget)
    })

    return if is_within { :touching } else { :outside }
  }

  :clear
}

// Rims that lie on each other, as a bore's and a tight pin's do. Usually there's just one.
pub data Nest {
  // These are numbers of outlines.
  own: List<Int>,
  // The nests that are directly inside it, and whether each is clear of it.
  inner: List<(Int, Bool)> = [],
}

pub fn tree_of(outlines: [Outline]) -> BoxTree {
  BoxTree(List.filled_by(outlines.size, id => Item { bounds: outlines[id].bounds, id }))
}

// Returns each nest by the number of its largest outline, leaving out those that are just one with
// nothing inside. The outlines have to be in order of their areas.
pub fn nests_of(outlines: [Outline], tree: BoxTree, edit budget: Budget) -> Map<Int, Nest>
    fails Exhausted {
  var nests = Map<Int, Nest>(), is_held = outlines.map(_ => false), near = List<Int>()
  for number, outer in outlines {
    if outer.thickness > 2.0 * outer.slack { continue }

    reach = outer.bounds.widened(2.0 * outer.slack)
    near.clear()
    tree.search(
      edit budget,
      bounds => bounds.overlaps(reach),
      other => {
        if other < number and not is_held[other] { near.push(other) }
        true
      },
    )

    near.retain(other => reach.holds(outlines[other].bounds) and outlines[other].area > 0.0)
    budget.spend(near.sum(other => outlines[other].points.size))
    in_plane = near.filter_map(other => (other, try outer.offset_of(outlines[other])))
    if in_plane.is_empty() { continue }

    shadow = Shadow(outer.frame, [copy outer.points], edit budget)
    var nest = Nest { own: [number] }
    for (other, offset) in in_plane {
      (inner, clearance) = (outlines[other], outer.clearance(offset))
      fit = inner.fit_in(shadow, clearance, edit budget)
      if fit is :outside { continue }

      is_held[other] = true
      if fit is :touching and outer.is_filled_by(inner, clearance) {
        same = nests.swap_remove(other) else Nest { own: [other] }
        budget.spend(same.own.size + same.inner.size)
        nest.own.append(same.own)
        nest.inner.append(same.inner)
      } else {
        nest.inner.push((other, fit is :clear))
      }
    }

    if nest.own.size > 1 or not nest.inner.is_empty() { nests[number] = nest }
  }

  nests
}
