import ./shapes { at, cube, is_solid }

test "a model that's mostly or wholly inside out is turned outward" {
  flips = each(7, 12)
  repaired = cube(0, 10).flipped(number => number < flips).repaired()
  expect repaired.triangles == cube(0, 10).triangles and repaired.changes.size == flips
}

test "each part is turned by itself" {
  expect is_solid(cube(0, 10).plus(cube(20, 22).inside_out()).repaired(), 1008)
}

test "a model is turned outward, whatever its size and its distance from the origin" {
  (scale, shift) = each((1e-30, 0.0), (1e30, 0.0), (1e-3, 1e9))
  shape = cube(0, 1).moved(point => point * scale + at(shift, shift, shift))
  expect shape.inside_out().repaired().triangles == shape.triangles
}

test "a closed shell with no thickness is reported" {
  flattened = cube(0, 10).moved(point => at(point.x + point.z / 5, point.y + point.z / 4, 0))
  expect flattened.repaired().problems == [:no_volume(0)]
}
