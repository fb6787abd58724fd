import math
import random
import /tests/shapes { Shape, area_inside, at, circle }

type Corners = List<(F64, F64)>

fn square(x: F64, y: F64, side: F64) -> Corners {
  [(x, y), (x + side, y), (x + side, y + side), (x, y + side)]
}

// The outlines all run counterclockwise, and the first is round the others.
fn filled(outlines: [Corners]) -> Shape? {
  var vertices = List<Point>(), loops = List<List<u32>>()
  for number, outline in outlines {
    ring = List.filled_by(outline.size, step => u32(vertices.size + step))
    loops.push(if number == 0 { ring } else { ring.reversed() })
    vertices.extend(outline.map(((x, y)) => at(x, y, 1)))
  }

  var allowed = Budget(2_000 * vertices.size)
  triangles = fill(loops, vertex => vertices[vertex], edit allowed) catch _ { panic("it's quick") }
  Shape { vertices, triangles: try triangles }
}

// The triangles have to face up, and cover the space just once.
fn expect_it_is_filled(outlines: [Corners]) {
  shape = filled(outlines) else panic("it can be filled")
  area = 2.0 * area_inside(outlines[0]) - math.sum(outlines.map(area_inside))
  expect shape.triangles.size == shape.vertices.size + 2 * outlines.size - 4
  expect shape.area().is_near(area, 1e-6) and (3.0 * shape.volume()).is_near(area, 1e-6)
  expect shape.areas().all(each_one => each_one > 1e-9)
}

test "a ring is filled, though all of its points are on two circles" {
  expect_it_is_filled([circle(5, each(3, 24, 2000)), circle(2, each(3, 24, 2000))])
}

test "the space round a grid of squares is filled, though its points are in lines" {
  squares = List.filled_by(400, n => square(F64(n % 20 * 3 + 1), F64(n / 20 * 3 + 1), 2))
  expect_it_is_filled([square(0, 0, 61)] + squares)
}

test "the space round jagged outlines is filled" (seed: u32) {
  var rng = random.new(seed), outlines = List<Corners>()
  for (x, y, radius) in [(0.0, 0.0, 40.0), (-6.0, 0.0, 1.0), (5.0, 5.0, 1.0), (5.0, -6.0, 1.0)] {
    outlines.push(circle(radius, rng.between(4, 40)).map(((across, up)) => {
      stretch = 0.5 + 4.0 * rng.float()
      (x + across * stretch, y + up * stretch)
    }))
  }

  expect_it_is_filled(outlines)
}

test "loops that cross, meet, or aren't directly inside the first aren't filled" {
  other =
    each(square(3, 3, 2), square(4, 4, 2), square(4, 3, 2), square(20, 0, 1), square(2.5, 2.5, 1))
  expect filled([square(0, 0, 10), square(2, 2, 2), other]) is none
}

// On so few places, most loops cross or meet.
test "any loops at all are filled exactly or refused" (seed: u32) {
  var rng = random.new(seed)
  outlines = List.filled_by(rng.between(1, 2), _ => {
    List.filled_by(rng.between(3, 5), _ => (F64(rng.below(5)), F64(rng.below(5))))
  })

  shape = filled(outlines) else Shape { vertices: [], triangles: [] }
  expect shape.area().is_near(3.0 * shape.volume(), 1e-6)
}
