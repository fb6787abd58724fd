// Parts that a repair makes into hollows, and hollows that it makes into parts.

import ./shapes { at, block, cube, is_solid, shape_of }

test "a buried part is made a hollow, and reported" {
  head = cube(0, 10).plus(cube(4, 6))
  repaired = each(head, head.inside_out()).repaired()
  expect repaired.is_watertight and shape_of(repaired).volume().is_near(992, 1e-6)
  expect repaired.problems is [:unsure_if_hollow(12..=23)]
}

test "a hollow isn't reported if it's sound, or the whole model is inside out" {
  hollow = cube(0, 10).plus(cube(4, 6).inside_out())
  expect is_solid(each(hollow, hollow.inside_out()).repaired(), 992)
}

test "a hollow that just pokes out is filled, and reported" {
  repaired = cube(0, 10).plus(block(at(2, 2, 2), at(8, 8, 10.1)).inside_out()).repaired()
  expect repaired.is_watertight and shape_of(repaired).volume().is_near(1291.6, 1e-6)
  expect repaired.changes.all(change => change is :flipped_triangle(12..=23))
  expect repaired.problems is [:unsure_if_hollow(12..=23)]
}

test "a part that's mostly in the open is turned outward with no warning" {
  repaired = cube(0, 10).plus(block(at(4, 4, 9), at(6, 6, 20)).inside_out()).repaired()
  expect is_solid(repaired, 1044) and repaired.changes.size == 12
}
