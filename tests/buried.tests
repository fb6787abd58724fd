// Shells that run through several parts.

import /src/outcome { Repaired }
import ./shapes { Shape, at, block, is_solid, shape_of }

// Two boxes along x, from 0 to `left_end` and from `right_start` to 40.
fn walls(left_end: F64, right_start: F64) -> Shape {
  block(at(0, 0, 0), at(left_end, 10, 10)).plus(block(at(right_start, 0, 0), at(40, 10, 10)))
}

// It's longer than either box.
fn rod() -> Shape { block(at(2, 2, 2), at(38, 8, 8)) }

fn holds(repaired: Repaired, volume: F64) -> Bool {
  repaired.is_watertight and shape_of(repaired).volume().is_near(volume, 1e-6)
}

test "a hollow through two parts that overlap or touch is left as it is, and reported" {
  (around, volume) = each((walls(21, 19), 2904.0), (walls(20, 20), 2704.0))
  repaired = around.plus(rod().inside_out()).repaired()
  expect holds(repaired, volume) and repaired.changes.is_empty()
  expect repaired.problems == [:unsure_if_hollow(24)]
}

test "it stays hollow if the model is loose or inside out" {
  shape = walls(21, 19).plus(rod().inside_out())
  expect holds(each(shape.soup(), shape.inside_out()).repaired(), 2904)
}

test "a rod that's buried in two parts stays a rod" {
  repaired = walls(21, 19).plus(rod()).repaired()
  expect holds(repaired, 5496) and repaired.changes.is_empty()
}

test "a shell that's out in the open between two parts is a solid" {
  repaired = walls(19, 21).plus(rod().inside_out()).repaired()
  expect is_solid(repaired, 5096)
  expect repaired.changes.size == 12
  expect repaired.changes.all(change => change is :flipped_triangle(24..=35))
}
