// Bands that are built between two rims on request.

import /src/outcome { Repaired }
import /src/report { Bridge, BridgeReason, BuiltBridge }
import ./shapes { Shape, at, block, cube, is_one_solid, is_solid, shape_of, spun }
import ./warnings { but_for_the_pair, patches_of }

fn Shape.bridged(self, pairs: [(u32, u32)] = [(0, 1)]) -> Repaired {
  @repaired(bridges: pairs.map(((one, other)) => Bridge { one, other }))
}

// Each one's place in the request, and how many triangles it has.
fn built(repaired: Repaired) -> List<(u32, u32)> {
  repaired.changes.filter_map(change => {
    if change is :built_bridge(bridge) { (bridge.place, bridge.triangle_count) } else { none }
  })
}

fn refusals(repaired: Repaired) -> List<(u32, BridgeReason)> {
  repaired.problems.filter_map(problem => {
    if problem is :refused_bridge(refused) { (refused.place, refused.reason) } else { none }
  })
}

fn but_for_refusals(take repaired: Repaired) -> Repaired {
  repaired.problems.retain(problem => problem is not :refused_bridge(_))
  repaired
}

test "a cup that has lost its sloped lip gets it back, whichever way its walls face" {
  (outside, inside) = (spun([(0, 0), (20, 0), (20, 40)]), spun([(18, 39.5), (18, 2), (0, 2)]))
  sealed = but_for_the_pair(outside.plus(inside).repaired())
  expect is_solid(sealed, 11957.44, tolerance: 0.005) and shape_of(sealed).solid_parts() == 2

  repaired = each(outside, outside.inside_out()).plus(each(inside, inside.inside_out())).bridged()
  expect is_one_solid(repaired, 11396.32) and built(repaired) == [(0, 48)]
  expect patches_of(repaired).is_empty()
}

test "a bridge may open a hollow" {
  boxes = cube(0, 10).topless().plus(cube(1, 9).topless().inside_out())
  expect is_solid(but_for_the_pair(boxes.repaired()), 488)
  expect is_one_solid(boxes.bridged(), 406.67)
}

test "a pipe gets its bore or its outside back, but only on request" {
  boreless = spun([(3, 0), (5, 0), (5, 10), (3, 10)])
  expect is_one_solid(boreless.repaired(), 776.46)
  expect is_one_solid(each(boreless, spun([(5, 10), (3, 10), (3, 0), (5, 0)])).bridged(), 496.93)
}

test "two discs with unlike numbers of edges are bridged" {
  repaired = spun([(0, 0), (5, 0)]).plus(spun([(5, 10), (0, 10)], steps: 36)).bridged()
  expect is_one_solid(repaired, 778, tolerance: 8) and built(repaired) == [(0, 60)]
}

fn parted_bar() -> Shape {
  block(at(0, 0, 0), at(10, 10, 20))
    .topless()
    .plus(block(at(0, 0, 30), at(10, 10, 40)).bottomless())
}

test "bridges are tried in order, and each that isn't built says why" {
  plain = parted_bar().repaired()
  expect is_solid(plain, 3000) and shape_of(plain).solid_parts() == 2

  repaired = parted_bar().bridged([(0, 0), (0, 7), (1, 0), (0, 1)])
  expect is_one_solid(but_for_refusals(repaired), 4000) and built(repaired) == [(2, 8)]
  expect refusals(repaired) == [(0, :same_rim), (1, :no_such_rim), (3, :already_closed)]
}

test "a bridge that would cut a part is reported, and changes nothing else" {
  given = parted_bar().plus(block(at(-5, 4, 24), at(15, 6, 26)))
  (plain, repaired) = (given.repaired(), given.bridged())
  expect refusals(repaired) == [(0, :blocked)] and but_for_refusals(repaired) == plain
  expect is_solid(plain, 3080)
    and patches_of(plain).size == 2
    and shape_of(plain).solid_parts() == 3
}

test "a bridge on a part that touches another is no guess at its walls" {
  given = parted_bar().plus(block(at(10, 0, 0), at(20, 5, 5)))
  expect given.repaired().problems.any(problem => problem is :guessed_walls(_))
  expect is_solid(each(given, given.soup(), given.inside_out().soup()).bridged(), 4250)
}
