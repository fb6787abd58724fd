import /src/report { DroppedTriangle }
import ./shapes { at, cube, is_solid, two_cubes }

test "a soup of triangles is welded, whichever way each is wound" {
  soup = cube(0, 10).flipped(number => number % 2 == 0).soup()
  repaired = soup.repaired()
  expect is_solid(repaired, 1000) and repaired.vertices.size == 8
  expect repaired.changes.count(change => change is :welded_vertex(_)) == 36 - 8
  expect repaired.changes.size == 36 - 8 + 6
}

test "zero and minus zero are the same place" {
  var soup = cube(0, 10).soup()
  soup.vertices[0] = at(-0.0, 0, -0.0)
  expect is_solid(soup.repaired(), 1000)
}

test "a repeated triangle is dropped, whichever way it's wound" {
  var shape = cube(0, 10)
  shape.triangles.push(each([0, 4, 6], [6, 4, 0]))
  if each(false, true) { shape = shape.soup() }

  repaired = shape.repaired()
  expect is_solid(repaired, 1000)
  expect repaired.changes[0]
    == :dropped_triangle(DroppedTriangle { triangle: 12, reason: :duplicate })
}

test "closed parts that touch wall to wall are left as they are" {
  shape = two_cubes()
  repaired = shape.repaired()
  expect is_solid(repaired, 2000) and repaired.changes.is_empty()
}

test "parts that share a vertex get one each" {
  var shape = cube(0, 10).plus(cube(10, 20))
  for edit triangle in shape.triangles {
    for edit corner in triangle {
      if corner == 8 { corner = 7 }
    }
  }

  repaired = shape.repaired()
  expect is_solid(repaired, 2000) and repaired.vertices.size == 16
  expect repaired.changes == [:split_vertex(7), :dropped_vertex(8)]
}
