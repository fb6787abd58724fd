// Loops as they're seen along a frame's z, and the space between them.

import /src/common/box_tree { Bounds, BoxTree, Item }
import /src/common/budget { Budget, Exhausted }
import /src/common/geometry { Frame, Rod }
import /src/model/mesh { Point }

// Its ends are in the frame, and have a z of 0.
data Segment { from: Point, to: Point }

fn Segment.of(frame: Frame, from: Point, to: Point) -> Segment {
  Segment { from: Point.of(frame.locate(from).xy(), 0.0), to: Point.of(frame.locate(to).xy(), 0.0) }
}

fn Segment.distance_to(self, point: Point) -> F64 {
  share = (point - @from).dot(@to - @from) / (@to - @from).length_squared()
  (point - @from.mix(@to, if share > 0.0 { min(share, 1.0) } else { 0.0 })).length()
}

// Whether the other's ends are on opposite sides of its line.
fn Segment.parts(self, other: Segment) -> Bool {
  (first, last) = ((@to - @from).cross(other.from - @from), (@to - @from).cross(other.to - @from))
  min(first.z, last.z) < 0.0 < max(first.z, last.z)
}

fn Segment.is_near(self, other: Segment, reach: F64) -> Bool {
  min(@distance_to(other.from), @distance_to(other.to)) <= reach
    or min(other.distance_to(@from), other.distance_to(@to)) <= reach
    or (@parts(other) and other.parts(self))
}

pub type Shadow { frame: Frame, sides: List<Segment>, tree: BoxTree }

// What it costs to put a side in the tree.
const steps_per_side = 32

pub fn Shadow.new(frame: Frame, loops: [List<Point>], edit budget: Budget) -> Shadow
    fails Exhausted {
  var sides = List<Segment>(), items = List<Item>()
  for points in loops {
    budget.spend(steps_per_side * points.size)
    for at, from in points {
      side = Segment.of(frame, from, points[(at + 1) % points.size])
      items.push(Item { bounds: Bounds.of([side.from, side.to]), id: sides.size })
      sides.push(side)
    }
  }

  Shadow { frame, sides, tree: BoxTree(items) }
}

// Whether a segment's shadow comes this near to a loop.
pub fn Shadow.is_near(self, from: Point, to: Point, reach: F64, edit budget: Budget) -> Bool
    fails Exhausted {
  own = Segment.of(@frame, from, to)
  rod = Rod(own.from, own.to, reach)
  var is_found = false
  @tree.search(
    edit budget,
    bounds => rod.may_hit(bounds),
    id => {
      is_found = own.is_near(@sides[id], reach)
      not is_found
    },
  )

  is_found
}

// Whether a point's shadow is inside an odd number of the loops.
pub fn Shadow.holds(self, point: Point, edit budget: Budget) -> Bool fails Exhausted {
  spot = @frame.locate(point)
  var is_inside = false
  @tree.search(
    edit budget,
    bounds => bounds.low.y <= spot.y <= bounds.high.y and spot.x <= bounds.high.x,
    id => {
      Segment { from, to } = @sides[id]
      if (from.y > spot.y) != (to.y > spot.y)
          and from.mix(to, (spot.y - from.y) / (to.y - from.y)).x > spot.x {
        is_inside = not is_inside
      }

      true
    },
  )

  is_inside
}
