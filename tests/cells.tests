// Makes parts that touch, out of the cells of a lattice.

import random { Rng }
import /src/model/mesh { Point }
import ./shapes { Shape, at, bricks, cube }

// A cell's faces, each of which runs counterclockwise from outside.
pub type Cell = List<List<Point>>

const cube_faces = [
  [0, 4, 6, 2],
  [1, 3, 7, 5],
  [0, 1, 5, 4],
  [2, 6, 7, 3],
  [0, 2, 3, 1],
  [4, 5, 7, 6],
]

// Divides the cube from 0 to 12 into 27 cubes, or into six times as many tetrahedra.
pub fn lattice(has_tetrahedra: Bool) -> List<Cell> {
  var cells = List<Cell>()
  for n in 0..27 {
    low = at(F64(n % 3), F64(n / 3 % 3), F64(n / 9)) * 4
    corners = cube(0, 4).vertices.map(point => point + low)
    if not has_tetrahedra {
      cells.push(cube_faces.map(face => face.map(corner => corners[corner])))
      continue
    }

    for (second, third) in [(1, 3), (3, 2), (2, 6), (6, 4), (4, 5), (5, 1)] {
      (a, b, c, d) = (corners[0], corners[second], corners[third], corners[7])
      cells.push([[a, c, b], [a, b, d], [b, c, d], [a, d, c]])
    }
  }

  cells
}

pub fn middle_of(face: [Point]) -> Point {
  var total = Point.zero()
  for point in face { total += point }
  total / F64(face.size)
}

// The outside of some cells. Each face is a fan from any of its corners, or from its middle.
pub fn outside_of(cells: [Cell], edit rng: Rng) -> Shape {
  faces = cells.flat_map(cell => cell)
  middles = faces.map(face => middle_of(face))
  var shape = Shape { vertices: [], triangles: [] }
  for number, face in faces {
    if middles.count(middle => middle == middles[number]) > 1 { continue }

    hub = face.get(rng.below(face.size + 1)) else middles[number]
    for side, from in face {
      to = face[(side + 1) % face.size]
      if from == hub or to == hub { continue }

      first = u32(shape.vertices.size)
      shape.vertices.extend([hub, from, to])
      shape.triangles.push([first, first + 1, first + 2])
    }
  }

  shape.shared_by_place()
}

// Closed parts that touch each other, and themselves, at faces, edges and corners.
pub fn touching_parts(edit rng: Rng) -> List<Shape> {
  emptiness = [0.0, 0.1, 0.5][rng.below(3)]
  if rng.chance(0.25) {
    return bricks(30, edit rng).filter(_ => not rng.chance(emptiness)).map(brick => brick.shape())
  }

  var members = List<List<Cell>>.filled([1, 4, 10, 1000][rng.below(4)], [])
  for cell in lattice(rng.chance(0.3)) {
    if not rng.chance(emptiness) { members[rng.below(members.size)].push(cell) }
  }

  members.filter(cells => not cells.is_empty()).map(cells => outside_of(cells, edit rng))
}

// Divides a shape into patches that share no vertices, as a texture's seams do.
pub fn in_patches(shape: Shape, count: Size, edit rng: Rng) -> Shape {
  hubs = List.filled_by(count, _ => shape.vertices[rng.below(shape.vertices.size)])
  nearest = List.filled_by(shape.triangles.size, number => {
    hubs.find_min_by(hub => (hub - middle_of(shape.corner_points(number))).length())
  })

  var patches = Shape { vertices: [], triangles: [] }
  for hub in 0..count {
    patches = patches.plus(shape.without(number => nearest[number] != hub))
  }

  patches
}

// Which of a shape's triangles share vertices, and whether they keep their order.
pub type Numbering = as_given | loose | by_place | patches(Size) | shuffled(Numbering)

// Numbers a shape in one of these ways, drawn at random.
pub fn renumbered(shape: Shape, ways: [Numbering], edit rng: Rng) -> Shape {
  numbered(shape, ways[rng.below(ways.size)], edit rng)
}

fn numbered(shape: Shape, way: Numbering, edit rng: Rng) -> Shape {
  match way {
    :as_given => shape
    :loose => shape.soup()
    :by_place => shape.shared_by_place()
    :patches(count) => in_patches(shape, count, edit rng)
    :shuffled(first) => numbered(shape, first, edit rng).shuffled(edit rng)
  }
}

// How the two squares are split where cubes touch.
pub type Diagonals = same | crossing | random

// Cubes of side 10, `count` each way. They're numbered along x, then y, then z.
pub fn stack(count: Int, diagonals: Diagonals, edit rng: Rng) -> Shape {
  var shape = Shape { vertices: [], triangles: [] }
  for n in 0..count * count * count {
    var part = cube(0, 10)
    for side in 0..6 {
      is_recut = match diagonals {
        :same => false
        :crossing => side % 2 == 0
        :random => rng.chance(0.5)
      }

      if is_recut {
        ([a, b, c], [_, _, d]) = (part.triangles[2 * side], part.triangles[2 * side + 1])
        part.triangles[2 * side] = [a, b, d]
        part.triangles[2 * side + 1] = [b, c, d]
      }
    }

    corner = at(F64(n % count), F64(n / count % count), F64(n / count / count)) * 10
    shape = shape.plus(part.moved(point => point + corner))
  }

  shape
}
