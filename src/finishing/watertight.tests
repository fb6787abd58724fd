const tetrahedron: List<Triangle> = [[0, 2, 1], [0, 1, 3], [1, 2, 3], [2, 0, 3]]

expect is_watertight(tetrahedron)
expect not is_watertight([])

test "a missing, flipped, repeated or collapsed face is a leak" {
  expect not is_watertight(tetrahedron[1..])
  expect not is_watertight([[0, 1, 2], [0, 1, 3], [1, 2, 3], [2, 0, 3]])
  expect not is_watertight(tetrahedron + [[0, 2, 1]])
  expect not is_watertight(tetrahedron + [[4, 4, 5]])
}

test "an edge with four faces is a leak, even if they pair up" {
  expect not is_watertight(tetrahedron + [[0, 4, 1], [0, 1, 5], [1, 4, 5], [4, 0, 5]])
}
