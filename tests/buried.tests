// Shells that run through several parts.

import random
import /src/finishing/outcome { Repaired }
import ./shapes { Brick, Shape, at, block, bricks, cube, gridded_block, shape_of }

// Two boxes along x, from 0 to `left_end` and from `right_start` to 40.
fn walls(left_end: F64, right_start: F64) -> Shape {
  block(at(0, 0, 0), at(left_end, 10, 10)).plus(block(at(right_start, 0, 0), at(40, 10, 10)))
}

// It's longer than either box.
fn rod() -> Shape { block(at(2, 2, 2), at(38, 8, 8)) }

fn holds(repaired: Repaired, volume: F64) -> Bool {
  repaired.is_watertight and shape_of(repaired).volume().is_near(volume, 1e-6)
}

test "a hollow through two parts that overlap or touch is left as it is, and reported" {
  (around, volume) = each((walls(21, 19), 2904.0), (walls(20, 20), 2704.0))
  repaired = around.plus(rod().inside_out()).repaired()
  expect holds(repaired, volume) and repaired.changes.is_empty()
  expect repaired.problems == [:unsure_if_hollow(24)]
}

test "a hollow through two parts stays hollow if the model is loose or inside out" {
  shape = walls(21, 19).plus(rod().inside_out())
  expect holds(each(shape.soup(), shape.inside_out()).repaired(), 2904)
}

test "a rod that's buried in two parts stays a rod" {
  repaired = walls(21, 19).plus(rod()).repaired()
  expect holds(repaired, 5496) and repaired.changes.is_empty()
}

test "a shell that's out in the open between two parts is a solid" {
  repaired = walls(19, 21).plus(rod().inside_out()).repaired()
  expect holds(repaired, 5096) and repaired.problems == [:unsure_if_hollow(24)]
  expect repaired.changes.size == 12
  expect repaired.changes.all(change => change is :flipped_triangle(24..=35))
}

test "a narrow gap or a small window is enough to leave a shell in the open" {
  windowed = walls(19, 21)
    .plus(block(at(19, 0, 0), at(21, 7, 10)))
    .plus(block(at(19, 7, 0), at(21, 10, 4)))
    .plus(block(at(19, 7, 4.01), at(21, 10, 10)))
  around = each(walls(19.999, 20), walls(2.5, 2.501), windowed)
  expect holds(around.plus(rod().inside_out()).repaired(), around.volume() + 1296.0)
}

fn repaired_with_cracked_walls(seed: u32) -> Repaired {
  var rng = random.new(seed)
  around = block(at(0, 0, 0), at(20, 10, 10)).plus(block(at(20, -1, -1), at(40, 11, 11)))
  repaired = around.plus(rod().inside_out()).cracked(0.002, edit rng).repaired()
  expect repaired.is_watertight and shape_of(repaired).volume().is_near(4880 - 1296, 2)
  repaired
}

test "a hollow stays hollow when cracks have parted the walls around it" (seed: u32) {
  _ = repaired_with_cracked_walls(seed)
}

// The smaller wall's diagonal lies along the larger's, and cuts it by chance.
test "a wall that's cut by the one against it is mended, and reported" {
  repaired = repaired_with_cracked_walls(65664)
  expect repaired.changes.has(:cut_triangle(13))
  expect repaired.problems.any(problem => problem is :guessed_walls(_))
}

test "a hollow stays hollow when only one of its walls is inside out" {
  joint = each(10.0, 20.0, 30.0)
  shape = walls(joint + 1.0, joint).plus(rod().inside_out())
  wrong = each(0, 1)
  expect shape.flipped(number => number / 12 == wrong).repaired().triangles == shape.triangles
}

test "a hollow stays hollow when one of its walls leaks" {
  // A patch across the missing corner would cut the hollow.
  leaking = walls(21, 19).without(number => number is 0 | 1 | 4 | 5 | 8 | 9)
  repaired = leaking.plus(rod().inside_out()).repaired()
  expect not repaired.changes.any(change => change is :flipped_triangle(_))
  expect repaired.problems.has(:unsure_if_hollow(18))
}

test "a loose piece in a hollow through two parts is a solid, whichever way it faces" {
  shape = walls(21, 19).plus(rod().inside_out()).plus(cube(4, 6))
  (is_reversed, is_piece_reversed) = (each(false, true), each(false, true))
  damaged = shape.flipped(number => if number < 36 { is_reversed } else { is_piece_reversed })
  repaired = damaged.repaired()
  expect repaired.triangles == shape.triangles and repaired.problems == [:unsure_if_hollow(24)]
}

test "a piece where two parts and a hollow overlap is left as it is, and reported" {
  // It could be loose in the hollow, or a bubble in a part that reaches into the hollow.
  piece = block(at(19.5, 4, 4), at(20.5, 6, 6))
  shape = walls(21, 19).plus(rod().inside_out()).plus(each(piece, piece.inside_out()))
  repaired = each(shape, shape.inside_out()).repaired()
  expect repaired.triangles == shape.triangles and repaired.problems.has(:unsure_if_hollow(36))
}

test "a bubble in the wall beside a hollow through two parts is a hollow" {
  shape = walls(21, 19).plus(rod().inside_out())
  expect holds(shape.plus(cube(0.5, 1.5)).repaired(), 2903)
}

test "a snowman keeps the cavity through its body and head" {
  snowman = ball(10).plus(ball(7).moved(point => point + at(0, 0, 12)))
  cavity = ball(1).moved(point => point * at(4, 4, 12) + at(0, 0, 4.5))
  shape = snowman.plus(cavity.inside_out())
  expect each(shape, shape.inside_out()).repaired().triangles == shape.triangles
}

fn ball(radius: F64) -> Shape {
  gridded = gridded_block(at(-1, -1, -1), at(1, 1, 1), [8; 6])
  shape_of(gridded.moved(point => point.normalize_or_zero() * radius).repaired())
}

// Between each two neighboring planes of the bricks along an axis, and beyond them all.
fn slab_middles(all: [Brick], axis: Int) -> List<F64> {
  var planes = all.map(brick => brick.low[axis]) + all.map(brick => brick.high[axis]) + [-9.0, 99.0]
  planes.sort_by(plane => plane)
  planes.dedup()
  List.filled_by(planes.size - 1, slab => (planes[slab] + planes[slab + 1]) / 2)
}

// Returns the least number of sides, from 0 to 2, on which the parts cover a spot of the shell. The
// bricks' planes divide space into cells that are wholly covered or not, and this visits them all.
fn fewest_covered_sides(shell: Brick, parts: [Brick]) -> Int {
  middles = [0, 1, 2].map(axis => slab_middles(parts + [shell], axis))
  var fewest = 2
  for axis in 0..3 {
    (across, up) = ((axis + 1) % 3, (axis + 2) % 3)
    for plane in [shell.low[axis], shell.high[axis]] {
      for u in middles[across].filter(u => shell.low[across] < u < shell.high[across]) {
        for v in middles[up].filter(v => shell.low[up] < v < shell.high[up]) {
          covered = [-1e-3, 1e-3].count(step => {
            var point = [plane + step; 3]
            point[across] = u
            point[up] = v
            parts.any(part => part.has(point))
          })

          fewest = min(fewest, covered)
        }
      }
    }
  }

  fewest
}

fn expect_cover_decides(seed: u32) {
  var rng = random.new(seed), parts = bricks(rng.below(16), edit rng)
  for edit part in parts {
    if rng.chance(0.3) { part.low[rng.below(3)] -= 1.0 }
    if rng.chance(0.1) { part.high[rng.below(3)] -= [0.01, 1.0][rng.below(2)] }
  }

  var shell = Brick { low: [0.0; 3], high: [0.0; 3] }
  for axis in 0..3 {
    shell.low[axis] = [0.5, 1.5, 3.0, 4.5][rng.below(4)]
    shell.high[axis] = [6.0, 7.5, 10.5, 11.5][rng.below(4)]
  }

  // An outward shell that's in one part, and touches none, would be made a hollow. Rounding can
  // part it from a wall that it only touches.
  may_be_nested = parts.any(part => {
    part.has(shell.low.map(x => x + 1e-3)) and part.has(shell.high.map(x => x - 1e-3))
  })

  is_hollow = may_be_nested or rng.chance(0.7)
  var design = shell.shape().flipped(_ => is_hollow)
  for part in parts { design = design.plus(part.shape()) }
  if rng.chance(0.5) { design = design.askew(edit rng) }

  is_reversed = rng.chance(0.5)
  repaired = design.flipped(_ => is_reversed).repaired()
  expect repaired.is_watertight

  // A shell that's only covered on one side somewhere is flush with the parts, and may be either.
  sides = fewest_covered_sides(shell, parts)
  if sides == 0 { expect repaired.triangles[..12] == shell.shape().triangles }
  if sides == 2 {
    expect repaired.triangles == design.triangles
    expect may_be_nested or repaired.problems.has(:unsure_if_hollow(0))
  }
}

test "a shell is buried just when the parts cover it, however they meet" (seed: u32) {
  expect_cover_decides(seed)
}
