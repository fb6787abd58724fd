// Bands that are built between two rims on request.

import random { Rng }
import /src/finishing/outcome { Repaired }
import /src/model/mesh { Point, no_source }
import /src/report { Bridge, BridgeReason }
import /src/stages
import ./shapes {
  Shape, at, block, circle, cube, divided, is_one_solid, is_solid, jagged, lathed, shape_of, spun,
}
import ./warnings { but_for_the_pair, patches_of }

fn Shape.bridged(self, pairs: [(u32, u32)] = [(0, 1)]) -> Repaired {
  @repaired(bridges: pairs.map(((one, other)) => Bridge { one, other }))
}

// Each one's place in the request, and how many triangles it has.
fn built(repaired: Repaired) -> List<(u32, u32)> {
  repaired.changes.filter_map(change => {
    if change is :built_bridge(bridge) { (bridge.place, bridge.triangle_count) } else { none }
  })
}

fn refusals(repaired: Repaired) -> List<(u32, BridgeReason)> {
  repaired.problems.filter_map(problem => {
    if problem is :refused_bridge(refused) { (refused.place, refused.reason) } else { none }
  })
}

fn but_for_refusals(take repaired: Repaired) -> Repaired {
  repaired.problems.retain(problem => problem is not :refused_bridge(_))
  repaired
}

test "a cup that has lost its sloped lip gets it back, whichever way its walls face" {
  (outside, inside) = (spun([(0, 0), (20, 0), (20, 40)]), spun([(18, 39.5), (18, 2), (0, 2)]))
  sealed = but_for_the_pair(outside.plus(inside).repaired())
  expect is_solid(sealed, 11957.44, tolerance: 0.005) and shape_of(sealed).solid_parts() == 2

  repaired = each(outside, outside.inside_out()).plus(each(inside, inside.inside_out())).bridged()
  expect is_one_solid(repaired, 11396.32) and built(repaired) == [(0, 48)]
  expect patches_of(repaired).is_empty()
}

test "a bridge may open a hollow" {
  boxes = cube(0, 10).topless().plus(cube(1, 9).topless().inside_out())
  expect is_solid(but_for_the_pair(boxes.repaired()), 488)
  expect is_one_solid(boxes.bridged(), 406.67)
}

test "a pipe gets its bore or its outside back, but only on request" {
  boreless = spun([(3, 0), (5, 0), (5, 10), (3, 10)])
  expect is_one_solid(boreless.repaired(), 776.46)
  expect is_one_solid(each(boreless, spun([(5, 10), (3, 10), (3, 0), (5, 0)])).bridged(), 496.93)
}

test "two discs with unlike numbers of edges are bridged" {
  repaired = spun([(0, 0), (5, 0)]).plus(spun([(5, 10), (0, 10)], steps: 36)).bridged()
  expect is_one_solid(repaired, 778, tolerance: 8) and built(repaired) == [(0, 60)]
}

fn parted_bar() -> Shape {
  block(at(0, 0, 0), at(10, 10, 20))
    .topless()
    .plus(block(at(0, 0, 30), at(10, 10, 40)).bottomless())
}

test "bridges are tried in order, and each that isn't built says why" {
  plain = parted_bar().repaired()
  expect is_solid(plain, 3000) and shape_of(plain).solid_parts() == 2

  repaired = parted_bar().bridged([(0, 0), (0, 7), (1, 0), (0, 1)])
  expect is_one_solid(but_for_refusals(repaired), 4000) and built(repaired) == [(2, 8)]
  expect refusals(repaired) == [(0, :same_rim), (1, :no_such_rim), (3, :already_closed)]
}

test "a bridge that would cut a part is reported, and changes nothing else" {
  given = parted_bar().plus(block(at(-5, 4, 24), at(15, 6, 26)))
  (plain, repaired) = (given.repaired(), given.bridged())
  expect refusals(repaired) == [(0, :blocked)] and but_for_refusals(repaired) == plain
  expect is_solid(plain, 3080)
    and patches_of(plain).size == 2
    and shape_of(plain).solid_parts() == 3
}

test "a bridge on a part that touches another is no guess at its walls" {
  given = parted_bar().plus(block(at(10, 0, 0), at(20, 5, 5)))
  expect given.repaired().problems.any(problem => problem is :guessed_walls(_))
  expect is_solid(each(given, given.soup(), given.inside_out().soup()).bridged(), 4250)
}

// Returns the reason why the one bridge isn't built, which has to change nothing else.
fn Shape.refusal(self, one: u32 = 0, other: u32 = 1) -> BridgeReason {
  repaired = @bridged([(one, other)])
  [(0, reason)] = refusals(repaired) else panic("it's refused")
  expect but_for_refusals(repaired) == @repaired()
  reason
}

expect cube(0, 10).refusal() == :no_such_rim
expect Shape { vertices: [], triangles: [] }.refusal(0xffff_ffff, 0) == :no_such_rim
expect cube(0, 10).without(number => number is 0 | 4).refusal() == :shared_vertex

test "the ends of a tube aren't bridged, since its wall is there" {
  expect spun([(5, 0), (5, 10)]).refusal() == :tangled
}

test "rims that are side by side in one plane aren't bridged" {
  second = block(at(20, 0, 0), at(30, 10, 10))
  expect cube(0, 10).topless().plus(second.topless()).refusal() == :cuts_itself
}

test "a bridge doesn't make a shell one-sided" {
  boreless = spun([(3, 0), (5, 0), (5, 10), (3, 10)])
  mirrored = boreless.moved(p => if p.z == 10.0 { at(-p.x, p.y, p.z) } else { p })
  expect mirrored.refusal() == :one_sided
}

test "a bridge doesn't cut its own shell, at a ring of its edges or between two" {
  dent: List<(F64, F64)> = each([(1, 5)], [(3, 4), (1, 5), (3, 6)])
  expect spun([(3, 0), (5, 0)] + dent + [(5, 10), (3, 10)]).refusal() == :blocked
}

test "a bridge may lie against a part, or cut one that a rim does" {
  against = each(block(at(10, -5, 22), at(15, 15, 28)), block(at(5, 4, 15), at(15, 6, 25)))
  expect is_solid(parted_bar().plus(against).bridged(), 4000.0 + against.volume())
}

test "a bridge doesn't cut an earlier one, and nor does a patch" {
  across = parted_bar().moved(p => at(p.z - 20.0, p.y / 2 + 2.0, p.x / 2 + 22.0))
  wide = across.moved(p => at(3.0 * p.x - 10.0, p.y, p.z))
  expect refusals(parted_bar().plus(wide).bridged([(2, 3), (0, 1)])) == [(1, :blocked)]

  tray = spun([(0, -10), (30, -10), (30, 25)])
  expect parted_bar()
    .plus(tray)
    .bridged().problems
    .any(problem => { problem is :hole(hole) and hole.reason is :blocked })
}

// The numbers of the rims that are this near the z axis.
fn rims_within(repaired: Repaired, radius: F64) -> List<u32> {
  List.filled_by(repaired.rims.size, number => u32(number)).filter(number => {
    repaired.vertices[repaired.rims[number].vertices[0]].xy().length() < radius
  })
}

test "a patch doesn't cover a bore that a bridge has carried on" {
  pipes = spun([(3, 10), (3, 0), (5, 0), (5, 10)]).plus(spun([(5, 20), (5, 30), (3, 30), (3, 20)]))
  [lower, upper] = rims_within(pipes.repaired(), 4) else panic("the bore has two rims")
  repaired = pipes.bridged([(lower, upper)])
  expect built(repaired) == [(0, 48)] and patches_of(repaired).is_empty()
}

test "a bridge may join a hinge, and then no patch does" {
  pin = spun([(0, 0), (2, 0), (2, 10)])
  given = spun([(2.3, 10), (2.3, 0), (5, 0), (5, 10)]).plus(each(pin, pin.inside_out()))
  plain = given.repaired()
  [bore, top] = rims_within(plain, 4) else panic("two rims are inside the knuckle's outer one")
  repaired = given.bridged([(bore, top)])
  expect built(repaired) == [(0, 48)] and shape_of(repaired).solid_parts() == 1
  expect repaired.problems is [:hole(_)] and patches_of(repaired).is_empty()
}

test "a bridge that would take too long is reported, and leaves steps for the next" {
  discs = spun([(0, 0), (5, 0)], steps: 500).plus(spun([(5, 10), (0, 10)], steps: 499))
  given = discs.plus(parted_bar().moved(point => point + at(20, 0, 0)))
  asked = [Bridge { one: 0, other: 1 }, Bridge { one: 2, other: 3 }]
  repaired = stages.run(given.vertices, given.triangles, none, 400_000, asked)
  expect refusals(repaired) == [(0, :too_complex)] and built(repaired) == [(1, 8)]
}

test "whichever band a turned part has lost, a bridge brings it back" (seed: u32) {
  var rng = random.new(seed)
  outline = jagged(rng.between(4, 9), edit rng).map(((x, y)) => (x + 12.0, y))
  (steps, lost) = (rng.between(3, 30), rng.below(outline.size))
  whole = lathed(outline, steps)
  var given = whole.without(number => number / (2 * steps) == lost).flipped(_ => rng.chance(0.5))
  given = given.askew(edit rng).shuffled(edit rng)
  repaired = each(given, given.cracked(0.001, edit rng)).bridged()
  expect is_solid(repaired, whole.volume(), tolerance: 0.001 * whole.area())
}

fn fan(rim: [Point], hub: Point) -> Shape {
  steps = rim.size
  triangles = List.filled_by(steps, step => [u32(step), u32((step + 1) % steps), u32(steps)])
  Shape { vertices: rim + [hub], triangles }
}

// A flat fan whose rim is smooth or jagged.
fn disc(is_jagged: Bool, edit rng: Rng) -> Shape {
  (steps, stretch) = (rng.between(3, 40), 0.3 + rng.float())
  outline = if not is_jagged {
    circle(3.0 + 7.0 * rng.float(), steps)
  } else {
    jagged(steps, edit rng)
  }

  (tilt, turn) = (0.6 * rng.float(), 7.0 * rng.float())
  rim = outline.map(((x, y)) => {
    (across, up) =
      (x * turn.cos() - y * stretch * turn.sin(), x * turn.sin() + y * stretch * turn.cos())
    at(across * tilt.cos(), up, across * tilt.sin())
  })

  fan(rim, Point.zero())
}

// Whether some edge passes well through a triangle.
fn Shape.passes_through_itself(self) -> Bool {
  edges =
    @triangles.flat_map(([a, b, c]) => [(a, b), (b, c), (c, a)].filter(((from, to)) => from < to))
  @triangles.any(pierced => {
    [a, b, c] = pierced.map(corner => @vertices[corner]) else never
    normal = (b - a).cross(c - a).normalize_or_zero()
    edges.any(((from, to)) => {
      (first, last) = ((@vertices[from] - a).dot(normal), (@vertices[to] - a).dot(normal))
      point = @vertices[from].mix(@vertices[to], first / (first - last))
      min(first, last) < -0.05
        and max(first, last) > 0.05
        and [(a, b), (b, c), (c, a)].all(((p, q)) => {
          (q - p).normalize_or_zero().cross(point - p).dot(normal) > 0.05
        })
    })
  })
}

fn repaired_discs(are_jagged: [Bool; 2], edit rng: Rng) -> Repaired {
  shift = at(5.0 * rng.normal(), 5.0 * rng.normal(), [20.0, 200.0][rng.below(2)])
  upper = disc(are_jagged[1], edit rng).moved(point => point + shift)
  given = disc(are_jagged[0], edit rng).plus(upper).flipped(_ => rng.chance(0.5))
  given.askew(edit rng).shuffled(edit rng).bridged()
}

test "convex rims are bridged, whatever their sizes, shapes and tilts" (seed: u32) {
  var rng = random.new(seed)
  repaired = repaired_discs([false, false], edit rng)
  expect repaired.is_watertight and repaired.problems.is_empty()
  expect not shape_of(repaired).passes_through_itself()
}

test "a bridge between jagged rims doesn't cut itself" (seed: u32) {
  var rng = random.new(seed)
  repaired = repaired_discs([true, true], edit rng)
  expect repaired.problems.is_empty() or refusals(repaired) == [(0, :cuts_itself)]
  expect not shape_of(repaired).passes_through_itself()
}

test "jagged rims are nearly always bridged" {
  var rng = random.new(1)
  expect List
    .filled_by(100, _ => repaired_discs([true, true], edit rng))
    .all(one => one.is_watertight)
}

test "a bridge from a star to a circle isn't twisted" {
  (points, height) = (each(5, 12, 40), each(2.0, 10.0, 100.0))
  var star = spun([(0, 0), (10, 0)], steps: 2 * points)
  for number, edit vertex in star.vertices {
    if number % 2 == 1 { vertex = vertex * 0.4 }
  }

  repaired = star.plus(spun([(7, height), (0, height)], steps: 48)).bridged()
  expect repaired.is_watertight
  for number, source in repaired.triangle_sources {
    [a, b, c] =
      shape_of(repaired).corner_points(number).map(p => p.xy().normalize_or_zero()) else never
    expect source != no_source or min(a.dot(b), a.dot(c)) > 0.8
  }
}

test "an upright wall comes back, however its rims' sides are divided" (seed: u32) {
  var rng = random.new(seed)
  (outline, height) = (jagged(rng.between(3, 20), edit rng), [0.5, 10.0, 200.0][rng.below(3)])
  ends = [0.0, height].map(
    z => fan(divided(outline.map(((x, y)) => at(x, y, z)), edit rng), at(0, 0, z))
  )
  repaired = ends[0].plus(ends[1]).askew(edit rng).bridged()
  expect is_solid(repaired, 3.0 * ends[1].volume(), tolerance: 1e-5 * ends[1].volume())
}
