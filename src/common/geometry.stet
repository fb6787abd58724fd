// Where rays and segments meet triangles.

import vectors { vec3 }
import /src/model/mesh { Point, area_vector_of }
import ./box_tree { Bounds }

// Lengths that differ by less than this share are taken to be equal.
const rounding = 1e-9

// A file's 32-bit floats, or its seven digits, can move a point by this share of its coordinates.
pub const file_rounding = 1e-6

// How far that can move a point of a segment.
pub fn blur_of(from: Point, to: Point) -> F64 {
  file_rounding * max(from.max_abs_component(), to.max_abs_component())
}

// Surfaces that are nearer than this only touch, at a hole of this size. It has to cover rounding
// even if nothing is welded, and stay small if much is.
pub fn tolerance_at(size: F64, weld_distance: F64) -> F64 {
  weld_distance.clamp(rounding * size, 1e-3 * size)
}

// Three axes at right angles, of which z is `normal`.
pub data Frame { origin: Point, across: Point, up: Point, normal: Point }

// If `along` has no length, any axes will do.
pub fn Frame.new(origin: Point, along: Point) -> Frame {
  normal = along.normalize() else vec3(0.0, 0.0, 1.0)
  across = normal.unit_perpendicular() else panic("a unit vector has a perpendicular")
  Frame { origin, across, up: normal.cross(across), normal }
}

pub fn Frame.height_of(self, point: Point) -> F64 { (point - @origin).dot(@normal) }

// Where a point is along its axes.
pub fn Frame.locate(self, point: Point) -> Point {
  vec3((point - @origin).dot(@across), (point - @origin).dot(@up), @height_of(point))
}

pub fn Frame.facet(self, corners: [Point; 3]) -> Facet? {
  Facet.of([@locate(corners[0]), @locate(corners[1]), @locate(corners[2])])
}

// A triangle, with what's needed to measure from its plane.
pub type Facet { pub readonly corners: [Point; 3], area_vector: Point, pub readonly normal: Point }

// Returns none for a triangle with no area, which has no plane and blocks nothing.
pub fn Facet.of(corners: [Point; 3]) -> Facet? {
  area_vector = area_vector_of(corners)
  Facet { corners, area_vector, normal: try area_vector.normalize() }
}

pub fn Facet.area(self) -> F64 { @area_vector.length() }

// How far a point is in front of the plane.
pub fn Facet.height_of(self, point: Point) -> F64 { (point - @corners[0]).dot(@normal) }

// The least barycentric coordinate of a point's shadow on the plane. That's positive inside the
// triangle, and negative outside.
fn Facet.insideness(self, point: Point) -> F64 {
  [a, b, c] = @corners
  least = min(
    area_vector_of([point, a, b]).dot(@normal),
    min(area_vector_of([point, b, c]).dot(@normal), area_vector_of([point, c, a]).dot(@normal)),
  )

  least / @area_vector.length()
}

// Whether a segment passes through the triangle or touches it. One that lies in its plane doesn't.
pub fn Facet.meets(self, from: Point, to: Point) -> Bool {
  (first, last) = (@height_of(from), @height_of(to))
  if first == last { return false }

  share = first / (first - last)
  -rounding <= share <= 1.0 + rounding and @insideness(from.mix(to, share)) >= -rounding
}

pub fn Facet.touches(self, other: Facet) -> Bool {
  @meets_a_side(other) or other.meets_a_side(self)
}

fn Facet.meets_a_side(self, other: Facet) -> Bool {
  [a, b, c] = other.corners
  @meets(a, b) or @meets(b, c) or @meets(c, a)
}

// Whether two triangles pass through each other by more than the tolerance. Two that only meet at
// a point of their borders don't, though each one's plane may divide the other.
pub fn Facet.cuts(self, other: Facet, tolerance: F64) -> Bool {
  @plane_divides(other, tolerance)
    and other.plane_divides(self, tolerance)
    and @shrunk(tolerance).touches(other)
}

// Whether two triangles are in one plane, and overlap there by more than the tolerance.
pub fn Facet.lies_on(self, other: Facet, tolerance: F64) -> Bool {
  @normal.dot(other.normal).abs() > 0.9
    and (@is_level_with(other, tolerance) or other.is_level_with(self, tolerance))
    and not (@has_beyond_a_side(other, tolerance) or other.has_beyond_a_side(self, tolerance))
}

fn Facet.is_level_with(self, other: Facet, tolerance: F64) -> Bool {
  other.corners.all(corner => @height_of(corner).abs() <= tolerance)
}

fn Facet.has_beyond_a_side(self, other: Facet, tolerance: F64) -> Bool {
  [0, 1, 2].any(side => {
    from = @corners[side]
    inward = @normal.cross(@corners[(side + 1) % 3] - from).normalize_or_zero()
    other.corners.all(corner => (corner - from).dot(inward) <= tolerance)
  })
}

// The box round as much of it as has a z between these two.
pub fn Facet.bounds_between(self, low: F64, high: F64) -> Bounds {
  var bounds = Bounds.empty()
  for at, from in @corners {
    to = @corners[(at + 1) % 3]
    if low <= from.z <= high { bounds.include(Bounds.of([from])) }
    for level in [low, high] {
      if min(from.z, to.z) < level < max(from.z, to.z) {
        bounds.include(Bounds.of([from.mix(to, (level - from.z) / (to.z - from.z))]))
      }
    }
  }

  bounds
}

// Moves each corner this far toward the middle, but no more than halfway.
fn Facet.shrunk(self, distance: F64) -> Facet {
  var corners = @corners
  for edit corner in corners {
    corner = corner.mix(@middle(), min(distance / (@middle() - corner).length(), 0.5))
  }

  Facet { ..self, corners, area_vector: area_vector_of(corners) }
}

pub fn Facet.plane_divides(self, other: Facet, tolerance: F64) -> Bool {
  other.corners.any(corner => @height_of(corner) > tolerance)
    and other.corners.any(corner => @height_of(corner) < -tolerance)
}

// Whether a box reaches more than the tolerance to each side of the plane.
pub fn Facet.plane_divides_box(self, bounds: Bounds, tolerance: F64) -> Bool {
  @height_of(bounds.center()).abs() + tolerance < @normal.abs().dot(bounds.high - bounds.low) / 2
}

// Whether a point is on the triangle, or no more than the tolerance above or below it.
pub fn Facet.holds(self, point: Point, tolerance: F64) -> Bool {
  @height_of(point).abs() <= tolerance and @insideness(point) >= -rounding
}

// Whether a point is within about the tolerance of the triangle, in any direction.
pub fn Facet.is_beside(self, point: Point, tolerance: F64) -> Bool {
  @height_of(point).abs() <= tolerance and [0, 1, 2].all(side => {
    (from, to) = (@corners[side], @corners[(side + 1) % 3])
    (to - from).cross(point - from).dot(@normal) >= -tolerance * (to - from).length()
  })
}

pub fn Facet.middle(self) -> Point { (@corners[0] + @corners[1] + @corners[2]) / 3 }

pub fn Facet.lifted(self, height: F64) -> Facet {
  ([a, b, c], step) = (@corners, @normal * height)
  Facet { ..self, corners: [a + step, b + step, c + step] }
}

// Returns triangles that make up this one, each of which is on one side of the other's plane.
pub fn Facet.split_by(self, other: Facet) -> List<Facet> {
  var pieces = List<Facet>()
  for sign in [1.0, -1.0] {
    var outline = List<Point>()
    for at, from in @corners {
      to = @corners[(at + 1) % 3]
      (first, last) = (sign * other.height_of(from), sign * other.height_of(to))
      if first >= 0.0 { outline.push(from) }
      if min(first, last) < 0.0 < max(first, last) {
        outline.push(from.mix(to, first / (first - last)))
      }
    }

    for at in 2..outline.size {
      pieces.push(Facet.of([outline[0], outline[at - 1], outline[at]]) else continue)
    }
  }

  pieces
}

// Whether a slab that's wider than `gap` fits between two triangles. It tries each way that can
// part their faces or sides, so two whose corners are a little farther apart than that may be
// missed.
pub fn are_apart(one: [Point; 3], other: [Point; 3], gap: F64) -> Bool {
  for corners in [one, other] {
    normal = area_vector_of(corners)
    if are_apart_along(normal, one, other, gap) { return true }

    for side in sides_of(corners) {
      if [side, side.cross(normal)].any(axis => are_apart_along(axis, one, other, gap)) {
        return true
      }
    }
  }

  sides_of(one).any(side => {
    sides_of(other).any(across => are_apart_along(side.cross(across), one, other, gap))
  })
}

fn sides_of(corners: [Point; 3]) -> [Point; 3] {
  [a, b, c] = corners
  [b - a, c - b, a - c]
}

fn are_apart_along(axis: Point, one: [Point; 3], other: [Point; 3], gap: F64) -> Bool {
  unit = axis.normalize() else return false
  ((low, high), (first, last)) = (reach_along(unit, one), reach_along(unit, other))
  max(first - high, low - last) > gap
}

// The least and the greatest.
fn reach_along(axis: Point, corners: [Point; 3]) -> (F64, F64) {
  (a, b, c) = (corners[0].dot(axis), corners[1].dot(axis), corners[2].dot(axis))
  (min(a, min(b, c)), max(a, max(b, c)))
}

// A segment with a thickness.
pub type Rod { middle: Point, half: Point, radius: F64 }

pub fn Rod.new(from: Point, to: Point, radius: F64) -> Rod {
  Rod { middle: (from + to) / 2, half: (to - from) / 2, radius }
}

// A box misses a segment if they're apart along an axis, or at right angles to an axis and to it.
pub fn Rod.may_hit(self, bounds: Bounds) -> Bool {
  wide = bounds.widened(@radius)
  (size, offset, span) = ((wide.high - wide.low) / 2, wide.center() - @middle, @half.abs())
  (apart, across) = (offset.abs() - span, offset.cross(@half).abs())
  (apart.x <= size.x) & (apart.y <= size.y) & (apart.z <= size.z)
    and across.x <= size.y * span.z + size.z * span.y
    and across.y <= size.z * span.x + size.x * span.z
    and across.z <= size.x * span.y + size.y * span.x
}

pub type Ray { origin: Point, direction: Point, inverse: Point }

// No component of `direction` may be 0.
pub fn Ray.new(origin: Point, direction: Point) -> Ray {
  Ray { origin, direction, inverse: direction.map(component => 1.0 / component) }
}

// A ray grazes a triangle if it starts on it or passes through its border, where rounding decides
// between a hit and a miss. It enters if it hits the front, and leaves if it hits the back.
pub type Hit = misses | grazes | enters | leaves

pub fn Ray.hit(self, facet: Facet) -> Hit {
  approach = @direction.dot(facet.normal)
  if approach == 0.0 { return :misses }

  distance = -facet.height_of(@origin) / approach
  insideness = facet.insideness(@origin + @direction * distance)
  margin = rounding * (facet.corners[0] - @origin).length()
  if distance < -margin or not (insideness >= -rounding) { return :misses }
  if distance <= margin or insideness <= rounding { return :grazes }
  if approach < 0.0 { :enters } else { :leaves }
}

pub fn Ray.may_hit(self, bounds: Bounds) -> Bool {
  (one, other) = ((bounds.low - @origin) * @inverse, (bounds.high - @origin) * @inverse)
  (entries, exits) = (one.min(other), one.max(other))
  entry = max(max(entries.x, entries.y), max(entries.z, 0.0))
  entry <= min(min(exits.x, exits.y), exits.z) * (1.0 + rounding)
}
