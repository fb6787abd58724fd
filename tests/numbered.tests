// Damaged pieces that touch, each of which is held together by vertex numbers of its own. They may
// be parts, which have to stay apart, or patches of one surface, which have to be welded.

import random { Rng }
import ./cells { in_patches, lattice, outside_of }
import ./shapes { Shape, at, block, bricks, cube, is_solid, pipe, shape_of, torus, two_cubes }
import ./warnings { but_for_guesses, but_for_pairs }

test "a cube that has lost part of a side doesn't take the wall of one that has lost its own" {
  pair = two_cubes()
  lost = [[at(10, 0, 0), at(10, 0, 10), at(0, 0, 10)], [at(10, 0, 0), at(10, 0, 10), at(10, 10, 0)]]
  var given = copy pair
  given.triangles[4] = [0, 1, 4]
  given.triangles[5] = [1, 5, 4]
  given.triangles[12] = [8, 12, 10]
  given.triangles[13] = [12, 14, 10]
  expect given.corner_points(5) == lost[0] and given.corner_points(12) == lost[1]

  holed = given.without(number => number is 5 | 12)
  repaired = holed.repaired()
  expect is_solid(but_for_guesses(repaired, holed), 2000)
  expect repaired.changes.size == 2 and repaired.changes.all(change => change is :patched_hole(_))
}

test "two blocks are mended whichever triangle each has lost, however they touch" {
  second = each(
    block(at(10, 0, 0), at(20, 10, 10)),
    block(at(10, 10, 0), at(20, 20, 10)),
    block(at(10, 0, 0), at(20, 5, 5)),
    cube(0, 10).moved(point => at(20.0 - point.x, 10.0 - point.y, point.z)),
  )

  pair = cube(0, 10).plus(second)
  for lost in 0..144 {
    holed = pair.without(number => number == lost / 12 or number == 12 + lost % 12)
    expect is_solid(but_for_pairs(but_for_guesses(holed.repaired(), holed)), pair.volume())
  }
}

fn damaged(part: Shape, edit rng: Rng) -> Shape {
  (lost, flipped_share) = (rng.below(part.triangles.size), [0.0, 0.3, 1.0][rng.below(3)])
  broken = match rng.below(4) {
    0 => part
    1 => part.slit([0.0, 1e-4][rng.below(2)], edit rng)
    else => part.without(number => number == lost)
  }

  broken.flipped(_ => rng.chance(flipped_share))
}

fn are_parts_mended(seed: u32) -> Bool {
  var rng = random.new(seed), design = cube(20, 21), given = cube(20, 21)
  parts = if rng.chance(0.4) {
    bricks(12, edit rng).map(brick => brick.shape())
  } else {
    lattice(rng.chance(0.5)).first_items(18).map(cell => outside_of([cell], edit rng))
  }

  for part in parts {
    design = design.plus(part)
    given = given.plus(damaged(part, edit rng))
  }

  if rng.chance(0.5) { given = given.askew(edit rng) }
  repaired = given.shuffled(edit rng).repaired()

  // An inward part with others all round it could be a hollow's lining, and is reported.
  repaired.is_watertight
    and (shape_of(repaired).volume().is_near(design.volume(), 0.1)
      or repaired.problems.any(problem => problem is :unsure_if_hollow(_)))
}

test "touching parts are mended when every one has a hole or a crack, and flips" (seed: u32) {
  expect are_parts_mended(seed)
}

test "parts aren't joined when their holes or cracks match all round by chance" {
  expect are_parts_mended(each(6769, 15065, 9593, 13834, 23261))
}

// Each vertex is moved by up to `roughness` along each axis.
fn are_patches_welded(seed: u32, roughness: F64) -> Bool {
  var rng = random.new(seed)
  whole = if rng.chance(0.5) {
    torus(10, 3, rng.between(4, 9))
  } else {
    pipe(3, 5, 10, rng.between(4, 16))
  }

  lost = rng.below(whole.triangles.size)
  given = in_patches(whole.without(number => number == lost), rng.between(2, 6), edit rng)
  flipped = given.flipped(_ => rng.chance(0.3))
  rough = flipped.moved(point => point + at(rng.float(), rng.float(), rng.float()) * roughness)
  repaired = rough.repaired()
  is_solid(repaired, whole.volume(), tolerance: 1e-6 + roughness * whole.area())
    and repaired.vertices.size == whole.vertices.size
}

test "the patches of one surface are still welded, with a hole at a seam or not" (seed: u32) {
  expect are_patches_welded(seed, roughness: each(0.0, 1e-7, 3e-4))
}

test "a hairline crack is welded though a triangle beside it is missing" {
  whole = pipe(3, 5, 10, 16)
  bore = whole.without(number => number is not 33..=63).moved(point => point + at(1e-4, 0, 0))
  given = whole.without(number => number is 32..=63).plus(bore)
  expect is_solid(given.repaired(), whole.volume(), tolerance: 0.1)
}

test "six pipes that meet are welded, though each two have only one edge in common" {
  var cross = Shape { vertices: [], triangles: [] }
  steps = [at(1, 0, 0), at(-1, 0, 0), at(0, 1, 0), at(0, -1, 0), at(0, 0, 1), at(0, 0, -1)]
  for side, step in steps {
    cross =
      cross.plus(cube(0, 1).moved(point => point + step).without(number => number / 2 == side))
  }

  expect is_solid(cross.repaired(), 7)
}

test "a patch isn't blocked by a part that it only touches at a point" {
  pair = block(at(0, 0, 0), at(6, 12, 9)).plus(block(at(0, 6, 9), at(12, 9, 12)))
  for lost in 0..144 {
    alone = block(at(0, 0, 0), at(6, 12, 9)).without(n => n == lost / 12 or n == lost % 12)
    holed = alone.plus(pair.without(number => number < 12))
    repaired = but_for_guesses(holed.repaired(), holed)
    expect is_solid(repaired, shape_of(alone.repaired()).volume() + 108.0)
  }
}

test "a hole that lies in another part's larger one isn't taken for a bore" {
  lost = each([1, 7, 9, 13], [0, 4, 10, 12])
  holed = two_cubes().without(number => lost.has(number))
  expect is_solid(but_for_guesses(holed.repaired(), holed), 2000)
}
