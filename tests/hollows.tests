import random
import /src/model/bulk
import /src/model/surface { Surface }
import /src/report { Report }
import /src/turning/facing
import ./shapes { Shape, at, block, coil, cube, is_solid }
import ./warnings { but_for_turns }

fn hollow_cube() -> Shape { cube(0, 10).plus(cube(2, 8).inside_out()) }

test "a sound hollow is left as it is" {
  repaired = hollow_cube().repaired()
  expect is_solid(repaired, 1000 - 216) and repaired.changes.is_empty()
}

test "a hollow stays hollow, whichever of its walls is inside out" {
  (outer, inner) = (each(false, true), each(false, true))
  damaged = hollow_cube().flipped(number => if number < 12 { outer } else { inner })
  expect damaged.repaired().triangles == hollow_cube().triangles
}

test "a solid in a hollow in a solid keeps all three, however it's wound" (seed: u32) {
  var rng = random.new(seed)
  rattle = cube(4, 6).plus(hollow_cube()).flipped(_ => rng.chance(0.5)).soup()
  expect is_solid(but_for_turns(rattle.repaired()), 1000 - 216 + 8)
}

test "a part that overlaps another, or copies it, isn't taken for a hollow" {
  (part, volume) = each((cube(5, 11), 216.0), (cube(0, 10), 1000.0))

  // Without the small cube, the copy would only be the back of a model that has both sides.
  given = cube(0, 10).plus(part.inside_out()).plus(cube(20, 21))
  expect is_solid(given.repaired(), 1001.0 + volume)
}

test "a part that just pokes out of another isn't taken for a hollow" {
  var spiked = cube(2, 8)
  spiked.vertices[7] = at(10.01, 8, 8)
  repaired = cube(0, 10).plus(spiked).repaired()
  expect repaired.changes.is_empty() and repaired.problems == [:unsure_if_hollow(12)]
  expect cube(0, 10).plus(spiked.inside_out()).repaired().triangles == repaired.triangles
}

test "a hollow that's shared by two overlapping solids stays hollow" {
  shape = hollow_cube().plus(block(at(1, 1, 1), at(15, 9, 9)))
  expect shape.inside_out().repaired().triangles == shape.triangles
}

test "a hollow stays hollow where the wall around it passes through itself" {
  shape = coil(1.25, 20).plus(block(at(6, 6, -1), at(8, 8, 1)).inside_out())
  repaired = shape.repaired()
  expect is_solid(repaired, shape.volume()) and repaired.changes.is_empty()
}

test "a hollow stays hollow when each face has a back with vertices of its own" {
  repaired = hollow_cube().plus(hollow_cube().inside_out()).repaired()
  expect is_solid(repaired, 1000 - 216) and repaired.triangles == hollow_cube().triangles
}

test "a hollow with a strut across it keeps both" {
  shape = hollow_cube().plus(block(at(1, 4, 4), at(9, 5, 5)))
  repaired = each(shape, shape.inside_out()).repaired()
  expect repaired.triangles == shape.triangles
  expect repaired.problems == [:unsure_if_hollow(12), :unsure_if_hollow(24)]
}

fn turned(shape: Shape, steps: Int) -> (Shape, Report) {
  var surface = Surface(shape.model()), report = Report {}
  facing.turn_shells(edit surface, bulk.of_each(surface), steps, edit report)
  (Shape { ..shape, triangles: surface.model.faces.map(face => face.corners) }, report)
}

test "a hollow stays hollow inside a shell that leaks" {
  leaking = hollow_cube().without(number => number < 2)
  (shape, report) = turned(each(leaking, leaking.inside_out()), 1_000_000)
  expect shape == leaking and report.problems == [:unsure_if_hollow(10)]
}

test "a hollow stays hollow when the budget runs out" {
  (shape, report) = turned(each(hollow_cube(), hollow_cube().inside_out()), 0)
  expect shape == hollow_cube() and report.problems == [:unsure_if_hollow(12)]
}

test "a hollow is never filled in silence, whatever the budget" {
  poking = cube(0, 10).plus(block(at(2, 2, 2), at(8, 8, 10.1)).inside_out())
  reports = List.filled_by(24, power => turned(poking, 1 << power).1.problems)
  expect reports.all(problems => problems is [:unsure_if_hollow(12)] | [:checking_gave_up])
  expect reports.has([:checking_gave_up])
}

test "a hollow stays hollow when the wall around it has fallen to pieces" {
  var rng = random.new(1)
  shattered = cube(0, 10).cracked(0.3, edit rng).plus(cube(2, 8).inside_out())
  repaired = shattered.repaired()
  expect repaired.changes.is_empty() and repaired.problems.has(:unsure_if_hollow(12))
}

test "a hollow stays hollow when the wall around it has snapped in two" {
  halves = block(at(0, 0, 0), at(4.9, 10, 10))
    .plus(block(at(5.1, 0, 0), at(10, 10, 10)))
    .without(number => number is 2 | 3 | 12 | 13)
  snapped = halves.plus(cube(0.5, 9.5).inside_out())
  repaired = each(snapped, snapped.inside_out()).repaired()
  expect repaired.triangles == snapped.triangles and repaired.problems.has(:unsure_if_hollow(20))
}

test "a part that stands over a sheet is still turned outward" {
  ground = cube(-1000, 1000).without(number => number / 2 != 4).moved(p => at(p.x, p.y, -1))
  repaired = cube(0, 10).inside_out().plus(ground).repaired()
  expect repaired.changes.count(change => change is :flipped_triangle(_)) == 12
  expect repaired.problems == [:open_sheet(12)]
}
