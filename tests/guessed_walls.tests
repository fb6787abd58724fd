// Damaged parts that touch, whose walls a repair has to guess at.

import random { Rng }
import /src/finishing/outcome { Repaired }
import /src/model/surface { Surface }
import /src/warning/guessed_walls
import ./cells { Diagonals, Numbering, renumbered, stack }
import ./shapes { Shape, at, block, bricks, cube, gridded_block, is_solid, shape_of, two_cubes }
import ./warnings { is_at_a_fork }

test "two loose cubes that have each lost a side are reported" {
  repaired = two_cubes().without(number => number is 10 | 11 | 18 | 19).soup().repaired()
  expect repaired.is_watertight and repaired.problems.any(problem => problem is :guessed_walls(_))
  expect is_solid(two_cubes().soup().repaired(), 2000)
}

test "eight damaged cubes come back whole or with a problem" (seed: u32) {
  var rng = random.new(seed)
  whole = stack(2, :random, edit rng)
  var is_lost = List.filled_by(96, number => number % 12 < 3)
  for part in 0..8 { rng.shuffle(edit is_lost[12 * part..12 * part + 12]) }

  given = each(whole.flipped(_ => rng.chance(0.05)).soup(), whole.without(n => is_lost[n]))
  repaired = given.shuffled(edit rng).repaired()
  expect shape_of(repaired).volume().is_near(8000, 1e-6) or not repaired.problems.is_empty()
}

test "eight undamaged cubes have no problem" (seed: u32) {
  var rng = random.new(seed)
  whole = stack(2, :random, edit rng)
  expect is_solid(each(whole, whole.soup()).shuffled(edit rng).repaired(), 8000)
}

test "touching parts aren't reported if their numbers close them, or they're merely inside out" {
  given = each(two_cubes().flipped(number => number == 0), two_cubes().inside_out().soup())
  expect is_solid(given.repaired(), 2000)
}

test "a part doesn't touch itself where a sliver of no width lies along an edge" {
  var shape = cube(0, 10)
  shape.vertices.push(at(0, 0, 4))
  shape.triangles[0] = [0, 8, 6]
  shape.triangles.extend([[8, 4, 6], [0, 4, 8]])
  expect is_solid(shape.without(number => number == 3).soup().repaired(), 1000)
}

test "looking for guessed walls says so if it gives up, and still finds those on one edge" {
  given = two_cubes().without(number => number == 0).flipped(number => number == 0)
  problems = guessed_walls.warnings(Surface(given.model()), given.triangles, [], 0)
  expect problems is [:guessed_walls(0..=10), :checking_gave_up]
}

// Blocks that fill the box from 0 to 12, or two that share only an edge or only stretches of edges.
fn touching_blocks(edit rng: Rng) -> Shape {
  match rng.below(6) {
    0 => cube(0, 6).plus(block(at(6, 6, 0), at(12, 12, 6)))
    1 => cube(0, 6).plus(block(at(6, 0, 0), at(12, 4, 5)))
    2 => cube(0, 6).plus(block(at(6, 0, 5), at(12, 6, 12)))
    3 | 4 => {
      count = rng.between(2, 3)
      stack(count, Diagonals.all[rng.below(3)], edit rng).moved(point => point * 1.2 / F64(count))
    }
    else => {
      var shape = block(at(0, 0, 0), at(12, 12, 6))
      for brick in bricks(6, edit rng) {
        shape = shape.plus(brick.shape().moved(point => point * at(1, 1, 0.5) + at(0, 0, 6)))
      }

      shape
    }
  }
}

// Within the same box, and with no more than two different triangles along any edge.
fn lone_blocks(edit rng: Rng) -> Shape {
  match rng.below(5) {
    0 => cube(0, 12)
    1 => cube(0, 6).plus(cube(6, 12))
    2 => cube(0, 6).plus(block(at(6.01, 0, 0), at(12, 6, 6)))
    3 => cube(0, 12).plus(cube(1, 11).inside_out())
    else => gridded_block(at(0, 0, 0), at(12, 12, 12), [1, 2, 3, 1, 2, 4])
  }
}

const numberings: List<Numbering> = [:by_place, :patches(3), :loose, :loose]
const crack = 1e-3

fn Shape.with_a_fault(self, edit rng: Rng) -> Shape {
  chosen = rng.below(@triangles.size)
  match rng.below(6) {
    0 => @without(number => number == chosen)
    1 => renumbered(@without(number => number == chosen), numberings, edit rng)
    2 => @flipped(number => number == chosen).soup()
    3 => renumbered(@slit(crack / 2, edit rng), numberings, edit rng)
    4 => @cracked(crack, edit rng)
    else => {
      is_cracked = List.filled_by(@triangles.size, number => number / 12 == chosen / 12)
      @without(n => is_cracked[n]).plus(@without(n => not is_cracked[n]).cracked(crack, edit rng))
    }
  }
}

// Whether guessed walls are reported at one of the input's triangles from `first` up to `end`.
fn has_a_guess(repaired: Repaired, first: Int, end: Int) -> Bool {
  repaired.problems.any(problem => {
    problem is :guessed_walls(triangle) and first <= repaired.triangle_sources[triangle] < end
  })
}

// The groups stand in a diagonal row, so each may meet the next at a corner.
fn expect_guesses_are_reported(seed: u32) {
  var rng = random.new(seed), given = Shape { vertices: [], triangles: [] }
  var groups = List<(Int, Int, Bool)>()
  for number in 0..rng.between(1, 3) {
    (do_touch, is_damaged) = (rng.chance(0.6), rng.chance(0.6))
    design = if do_touch { touching_blocks(edit rng) } else { lone_blocks(edit rng) }
    var group = if is_damaged {
      design.with_a_fault(edit rng)
    } else {
      renumbered(design, numberings, edit rng)
    }

    if rng.chance(0.2) {
      // A back for each face would hide a flip. More than two bricks that have backs may lose
      // walls as duplicates and be patched, which is a guess.
      may_have_backs = not do_touch or (not is_damaged and design.triangles.size == 24)
      has_backs = may_have_backs and rng.chance(0.5)
      group = group.plus(group.flipped(_ => has_backs)).soup()
    }

    first = given.triangles.size
    given =
      given.plus(group.shuffled(edit rng).moved(point => point + at(12, 12, 12) * F64(number)))
    groups.push((first, given.triangles.size, do_touch and is_damaged))
  }

  repaired = (if rng.chance(0.5) { given.askew(edit rng) } else { given }).repaired()
  for (first, end, is_a_guess) in groups { expect has_a_guess(repaired, first, end) == is_a_guess }
}

test "guessed walls are reported just where parts both touch and are damaged" (seed: u32) {
  expect_guesses_are_reported(seed)
}

fn is_right_or_reported(seed: u32) -> Bool {
  var rng = random.new(seed)
  design = touching_blocks(edit rng)
  (lost_share, flipped_share) = ([0.0, 0.01, 0.1][rng.below(3)], [0.0, 0.01, 0.3][rng.below(3)])

  // Each block that's holed loses one triangle, which it could be mended for by itself.
  lost = List.filled_by(design.triangles.size / 12, _ => {
    if rng.chance(10.0 * lost_share) { rng.below(12) } else { none }
  })

  holed = design.without(number => lost[number / 12] == number % 12)

  // Two blocks that share only an edge no longer touch if each has lost a triangle there.
  if not List.filled_by(holed.triangles.size, n => n).any(n => is_at_a_fork(holed, n)) {
    return true
  }

  given = match rng.below(3) {
    0 => holed
    1 => holed.cracked(crack, edit rng)
    else => renumbered(holed, numberings, edit rng)
  }

  repaired = given.flipped(_ => rng.chance(flipped_share)).shuffled(edit rng).repaired()
  shape_of(repaired).volume().is_near(design.volume(), 2) or not repaired.problems.is_empty()
}

test "touching parts never come back wrong with no problem" (seed: u32) {
  expect is_right_or_reported(seed)
}
