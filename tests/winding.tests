import ./shapes { cube, mobius_strip }

test "triangles that disagree with their neighbors are flipped" {
  first = each(0..11)
  repaired = cube(0, 10).flipped(number => number == first or number == 11).repaired()
  expect repaired.triangles == cube(0, 10).triangles and repaired.is_watertight
  expect repaired.changes == [:flipped_triangle(u32(first)), :flipped_triangle(11)]
}

test "each half-edge's twin runs back along the same edge" {
  repaired = cube(0, 10).flipped(number => number % 3 == 0).repaired()
  expect repaired.twins.size == 36
  for half_edge, twin in repaired.twins {
    (own, other) = (repaired.triangles[half_edge / 3], repaired.triangles[twin / 3])
    expect repaired.twins[twin] == half_edge
    expect own[half_edge % 3] == other[(twin + 1) % 3]
    expect own[(half_edge + 1) % 3] == other[twin % 3]
  }
}

test "a Möbius strip is left alone and reported" {
  repaired = mobius_strip(12).repaired()
  expect not repaired.is_watertight and repaired.changes.is_empty()
  expect repaired.problems == [:one_sided(0)]
}
