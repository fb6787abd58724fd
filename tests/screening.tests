import /src/report { Change, DropReason, DroppedTriangle }
import ./shapes { Shape, at, cube, is_solid, shape_of }

fn dropped(triangle: u32, reason: DropReason) -> Change {
  :dropped_triangle(DroppedTriangle { triangle, reason })
}

test "a sound model comes back as it was" {
  shape = cube(0, 10)
  repaired = shape.repaired()
  expect repaired.vertices == shape.vertices and repaired.triangles == shape.triangles
  expect repaired.is_watertight and repaired.changes.is_empty() and repaired.problems.is_empty()
}

test "an empty model isn't watertight" {
  repaired = Shape { vertices: [], triangles: [] }.repaired()
  expect not repaired.is_watertight and repaired.problems == [:empty]
}

test "a triangle that names a missing vertex or has collapsed is dropped" {
  var shape = cube(0, 10)
  shape.vertices.push(shape.vertices[0])
  shape.triangles.extend([[0, 1, 9], [3, 3, 4], [0, 8, 7]])

  repaired = shape.repaired()
  expect repaired.triangles == cube(0, 10).triangles
  expect repaired.changes == [
    dropped(12, :missing_vertex),
    dropped(13, :collapsed),
    dropped(14, :collapsed),
    :dropped_vertex(8),
  ]
}

test "a triangle with an impossible coordinate is dropped, and the rest are renumbered" {
  var shape = cube(0, 10)
  shape.vertices.insert(0, at(0, each(F64.nan(), F64.infinity(), -1e39), 0))
  shape.triangles = shape.triangles.map(([a, b, c]) => [a + 1, b + 1, c + 1])
  shape.triangles.insert(0, [0, 1, 2])

  repaired = shape.repaired()
  expect repaired.changes == [dropped(0, :bad_coordinate), :dropped_vertex(0)]
  expect repaired.triangles == cube(0, 10).triangles
  expect repaired.vertex_sources[0] == 1 and repaired.triangle_sources[0] == 1
}

test "vertices that no triangle uses are dropped, and have no say in the welding distance" {
  var shape = cube(0, 10)
  shape.vertices.extend([at(1_000_000, 0, 0), at(F64.nan(), 0, 0)])

  repaired = shape.repaired()
  expect is_solid(repaired, 1000) and shape_of(repaired) == cube(0, 10)
  expect repaired.changes == [:dropped_vertex(8), :dropped_vertex(9)]
  expect repaired.weld_distance == cube(0, 10).repaired().weld_distance
  expect repaired.weld_distance.is_near(0.001732, 5e-7)
}
