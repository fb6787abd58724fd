import /src/common/geometry { Frame }
import /tests/shapes { Shape, at, block, cube, spun }

// Where a square at z = 0, from 0 to 10, would be laid among other things.
fn square_among(others: Shape) -> Surface {
  vertices = [at(0, 0, 0), at(10, 0, 0), at(10, 10, 0), at(0, 10, 0)]
  Surface(Shape { vertices, triangles: [] }.plus(others).model())
}

// Returns whether the square would cut them, and whether it would lie on them.
fn verdicts(found: Obstacles) -> (Bool, Bool) {
  span = Span(found.model, [[0, 1, 2], [0, 2, 3]], Frame(at(0, 0, 0), at(0, 0, 1)), 1e-3)
  var allowed = Budget(1_000_000)
  (found.block_span(span, [[0, 1, 2, 3]], edit allowed), found.lie_on(span, edit allowed)) catch _ {
    panic("it's quick")
  }
}

fn verdicts_among(others: Shape) -> (Bool, Bool) { verdicts(Obstacles(square_among(others))) }

test "a span is blocked by a part that passes through it, even at its own edges" {
  heights = each([-1.0, 0.5, 1.0], [-1.0, 0.0, 1.0])
  pin = spun(heights.map(height => (1.0, height))).moved(point => point + at(5, 5, 0))
  expect verdicts_among(pin) == (true, false)
}

test "a span isn't blocked by a part that its rim passes through too" {
  expect verdicts_among(cube(-2, 2)) == (false, false)
}

test "a span lies on a part that stands on it, and not on one that stands beside it or over it" {
  expect verdicts_among(block(at(2, 2, each(0.0, 5e-4, -5e-4)), at(4, 4, 2))) == (false, true)
  expect verdicts_among(block(at(10, 2, 0), at(14, 4, 2))) == (false, false)
  expect verdicts_among(block(at(2, 2, 0.01), at(4, 4, 2))) == (false, false)
}

test "a span that was added is in the way, however many came after it" {
  surface = square_among(cube(20, 21).plus(block(at(2, 2, -1), at(4, 4, 1)).without(_ => true)))
  var found = Obstacles(surface)
  expect verdicts(found) == (false, false)

  found.add([[12, 13, 16]])
  for _ in 0..each(0, 1, 100) { found.add([[4, 5, 6]]) }
  expect verdicts(found) == (true, false)
}
