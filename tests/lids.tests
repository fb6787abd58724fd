// Openings that are closed by two patches, one over the other.

import /src/outcome { Repaired }
import /src/report { PatchedHole }
import ./cells { middle_of }
import ./shapes { Shape, at, block, cube, gridded_block, is_solid, lathed, shape_of }

// It has no side from its last point to its first.
fn spun(line: [(F64, F64)]) -> Shape {
  lathed(line, 24).without(number => number / 48 == line.size - 1)
}

fn patches_of(repaired: Repaired) -> List<PatchedHole> {
  repaired.changes.filter_map(change => if change is :patched_hole(patch) { patch } else { none })
}

fn has_just_a_pair(repaired: Repaired) -> Bool {
  repaired.is_watertight and patches_of(repaired).size == 2 and repaired.problems.size == 1
}

test "a cup that has lost its sloped lip is sealed, and reported" {
  cup = spun([(0, 0), (20, 0), (20, 40)]).plus(spun([(18, 39.5), (18, 2), (0, 2)]))
  expect has_just_a_pair(cup.repaired())
}

test "a pipe with a crack round its bore is plugged, and reported" {
  expect has_just_a_pair(spun([(3, 5), (3, 0), (5, 0), (5, 10), (3, 10), (3, 5.05)]).repaired())
}

fn snapped_bar() -> Shape {
  halves = block(at(0, 0, 0), at(10, 10, 20)).plus(block(at(0, 0, 20.05), at(10, 10, 40)))
  halves.without(number => number is 10 | 11 | 20 | 21)
}

test "a bar with a crack right round it comes back in two, and is reported" {
  repaired = snapped_bar().repaired(weld_distance: 0.2)
  expect has_just_a_pair(repaired) and shape_of(repaired).volume().is_near(3995, 1e-6)
}

test "patches that are far apart or side by side are no pair" {
  gridded = gridded_block(at(0, 0, 0), at(10, 10, 10), [5; 6])
  pricked = gridded.without(number => {
    middle = middle_of(gridded.corner_points(number))
    [3.0, 7.0].any(x => (middle - at(x, 5, 10)).max_abs_component() < 1.0)
  })

  repaired = each(cube(0, 10).without(number => number >= 8), pricked).repaired()
  expect is_solid(repaired, 1000) and patches_of(repaired).size == 2
}
