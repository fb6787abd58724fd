// Openings that are closed by two patches, one over the other.

import random
import /src/finishing/outcome { Repaired }
import /src/warning/paired_patches
import ./cells { middle_of }
import ./shapes { Brick, Shape, at, block, cube, gridded_block, is_solid, shape_of, spun }
import ./warnings { but_for_the_pair, patches_of }

fn has_just_a_pair(repaired: Repaired) -> Bool { but_for_the_pair(repaired).is_watertight }

test "a cup that has lost its sloped lip is sealed, and reported" {
  cup = spun([(0, 0), (20, 0), (20, 40)]).plus(spun([(18, 39.5), (18, 2), (0, 2)]))
  expect has_just_a_pair(cup.repaired())
}

test "a pipe with a crack round its bore is plugged, and reported" {
  expect has_just_a_pair(spun([(3, 5), (3, 0), (5, 0), (5, 10), (3, 10), (3, 5.05)]).repaired())
}

fn snapped_bar() -> Shape {
  halves = block(at(0, 0, 0), at(10, 10, 20)).plus(block(at(0, 0, 20.05), at(10, 10, 40)))
  halves.without(number => number is 10 | 11 | 20 | 21)
}

test "a bar with a crack right round it comes back in two, and is reported" {
  repaired = snapped_bar().repaired(weld_distance: 0.2)
  expect has_just_a_pair(repaired) and shape_of(repaired).volume().is_near(3995, 1e-6)
}

test "patches that are far apart or side by side are no pair" {
  gridded = gridded_block(at(0, 0, 0), at(10, 10, 10), [5; 6])
  pricked = gridded.without(number => {
    middle = middle_of(gridded.corner_points(number))
    [3.0, 7.0].any(x => (middle - at(x, 5, 10)).max_abs_component() < 1.0)
  })

  repaired = each(cube(0, 10).without(number => number >= 8), pricked).repaired()
  expect is_solid(repaired, 1000) and patches_of(repaired).size == 2
}

// The missing top or bottom of a brick.
data Opening { brick: Brick, height: F64 }

fn Opening.side(self, axis: Int) -> F64 { @brick.high[axis] - @brick.low[axis] }
fn Opening.area(self) -> F64 { @side(0) * @side(1) }

// Whether two openings make a pair, with each threshold eased by this factor.
fn are_a_pair(one: Opening, other: Opening, ease: F64) -> Bool {
  smaller = if one.area() < other.area() { one } else { other }
  common = [0, 1].map(axis => {
    low = max(one.brick.low[axis], other.brick.low[axis])
    max(min(one.brick.high[axis], other.brick.high[axis]) - low, 0.0)
  })

  ease * common[0] * common[1] > smaller.area() / 2
    and (one.height - other.height).abs() < ease * min(smaller.side(0), smaller.side(1)) / 2
}

// Bricks of any proportions are piled with gaps between them, and each loses its top and bottom.
fn expect_pairs_are_reported(seed: u32) {
  var rng = random.new(seed), pile = Shape { vertices: [], triangles: [] }
  var openings = List<Opening>(), height = 0.0
  for _ in 0..rng.between(1, 4) {
    low = [3.0 * rng.float(), 3.0 * rng.float(), height + 0.05 + 3.0 * rng.float()]
    height = low[2] + 0.5 + 5.0 * rng.float()
    brick = Brick { low, high: [4.0 + 20.0 * rng.float(), 4.0 + 10.0 * rng.float(), height] }
    is_reversed = rng.chance(0.3)
    pile = pile.plus(brick.shape().without(number => number >= 8).flipped(_ => is_reversed))
    openings.extend([Opening { brick, height: low[2] }, Opening { brick, height }])
  }

  scale = [1e-3, 1.0, 1e3][rng.below(3)]
  if rng.chance(0.7) { pile = pile.askew(edit rng) }
  repaired = pile.moved(point => point * scale).shuffled(edit rng).repaired()

  // Each opening has four vertices in a row.
  named = repaired.problems.map(problem => {
    :paired_patches(pair) = problem else panic("there's no other problem")
    [pair.smaller, pair.larger].map(number => Int(repaired.triangles[number][0] / 4)).sorted()
  })

  for later, one in openings {
    for earlier, other in openings[..later] {
      count = named.count(pair => pair == [earlier, later])
      expect Int(are_a_pair(one, other, 0.9)) <= count <= Int(are_a_pair(one, other, 1.1))
    }
  }
}

test "two patches are reported just when most of one lies close over the other" (seed: u32) {
  expect_pairs_are_reported(seed)
}

test "looking for pairs says so if it gives up" {
  repaired = snapped_bar().repaired(weld_distance: 0.2)
  expect paired_patches.warnings(shape_of(repaired).model(), repaired.changes, 20)
    == [:checking_gave_up]
}
