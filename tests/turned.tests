// Parts that a repair makes into hollows, and hollows that it makes into parts.

import random { Rng }
import /src/finishing/outcome { Repaired }
import ./shapes { Brick, Shape, at, block, cube, gridded_block, is_solid, shape_of }

test "a buried part is made a hollow, and reported" {
  head = cube(0, 10).plus(cube(4, 6))
  repaired = each(head, head.inside_out()).repaired()
  expect repaired.is_watertight and shape_of(repaired).volume().is_near(992, 1e-6)
  expect repaired.problems is [:unsure_if_hollow(12..=23)]
}

test "a hollow isn't reported if it's sound, or the whole model is inside out" {
  hollow = cube(0, 10).plus(cube(4, 6).inside_out())
  expect is_solid(each(hollow, hollow.inside_out()).repaired(), 992)
}

test "a hollow that just pokes out is filled, and reported" {
  repaired = cube(0, 10).plus(block(at(2, 2, 2), at(8, 8, 10.1)).inside_out()).repaired()
  expect repaired.is_watertight and shape_of(repaired).volume().is_near(1291.6, 1e-6)
  expect repaired.changes.all(change => change is :flipped_triangle(12..=23))
  expect repaired.problems is [:unsure_if_hollow(12..=23)]
}

test "a part that's mostly in the open is turned outward with no warning" {
  repaired = cube(0, 10).plus(block(at(4, 4, 9), at(6, 6, 20)).inside_out()).repaired()
  expect is_solid(repaired, 1044) and repaired.changes.size == 12
}

// Each brick lies within an earlier one, except that some of its sides may stick out.
fn bricks_in_bricks(edit rng: Rng) -> List<Brick> {
  var all: List<Brick> = [Brick { low: [0.0; 3], high: [10.0; 3] }]
  for _ in 0..rng.between(1, 4) {
    var brick = all[rng.below(all.size)]
    for axis in 0..3 {
      size = brick.high[axis] - brick.low[axis]
      brick.low[axis] += size * (0.02 + 0.4 * rng.float())
      brick.high[axis] += size * (0.02 + 0.4 * rng.float()) * if rng.chance(0.25) { 2 } else { -1 }
    }

    all.push(brick)
  }

  all
}

// What a repair made of a brick, whose triangles are numbered from `first` up to `end`.
data Fate { brick: Brick, first: Int, end: Int, is_flipped: Bool = false, is_hollow: Bool }

// The middle and the length of each stretch of a brick that no other's side divides.
fn stretches(own: Brick, all: [Fate], axis: Int) -> List<(F64, F64)> {
  planes = (all.map(fate => fate.brick.low[axis]) + all.map(fate => fate.brick.high[axis]))
    .filter(plane => own.low[axis] <= plane <= own.high[axis])
    .sorted_by(plane => plane)
  List.filled_by(planes.size - 1, n => ((planes[n] + planes[n + 1]) / 2, planes[n + 1] - planes[n]))
}

// The share of a brick's area that's in material, and whose solids there pass `counts`.
fn share_in_material(own: Fate, all: [Fate], counts: fn([Fate]) -> Bool) -> F64 {
  var inside = 0.0, total = 0.0
  for axis in 0..3 {
    (across, up) = ((axis + 1) % 3, (axis + 2) % 3)
    for plane in [own.brick.low[axis], own.brick.high[axis]] {
      for (u, width) in stretches(own.brick, all, across) {
        for (v, height) in stretches(own.brick, all, up) {
          var point = [plane; 3]
          point[across] = u
          point[up] = v
          around = all.filter(other => other.brick.has(point))
          solids = around.filter(other => not other.is_hollow)
          if 2 * solids.size > around.size and counts(solids) { inside += width * height }
          total += width * height
        }
      }
    }
  }

  inside / total
}

fn warnings_on(own: Fate, repaired: Repaired) -> Int {
  repaired.problems.count(problem => problem is :unsure_if_hollow(n) and own.first <= n < own.end)
}

fn expect_turns_are_reported(seed: u32) {
  var rng = random.new(seed), design = Shape { vertices: [], triangles: [] }, all = List<Fate>()
  for brick in bricks_in_bricks(edit rng) {
    // One side may have most of the triangles, though not most of the area.
    var steps = [1; 6]
    steps[rng.below(6)] = [1, 4][rng.below(2)]
    corners = brick.shape().vertices
    (first, is_hollow) = (design.triangles.size, rng.chance(0.5))
    part = shape_of(gridded_block(corners[0], corners[7], steps).repaired())
    design = design.plus(part.flipped(_ => is_hollow))
    all.push(Fate { brick, first, end: design.triangles.size, is_hollow })
  }

  if rng.chance(0.5) { design = design.askew(edit rng) }
  repaired = design.repaired()
  for edit fate in all {
    fate.is_flipped = repaired.triangles[fate.first] != design.triangles[fate.first]
    fate.is_hollow = fate.is_hollow != fate.is_flipped
  }

  for own in all {
    surely = share_in_material(own, all, solids => solids.all(s => s.is_flipped != own.is_flipped))
    maybe = share_in_material(own, all, solids => solids.any(s => s.is_flipped != own.is_flipped))
    expect Int(surely > 0.55) <= warnings_on(own, repaired) <= 1
    if maybe < 0.2 or share_in_material(own, all, _ => true) < 0.45 {
      // It may be reported for where it lies, as it would be with nothing turned against it.
      alike = shape_of(repaired).flipped(_ => own.is_flipped)
      expect warnings_on(own, repaired) <= warnings_on(own, alike.repaired())
    }
  }
}

test "a shell is reported when it's turned against the solid that holds most of it" (seed: u32) {
  expect_turns_are_reported(seed)
}
