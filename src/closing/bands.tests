import random { Rng }
import /tests/shapes { Shape, at, circle, divided, jagged }

// A band's shape, whichever way the second loop is listed and wherever it starts.
fn band_of(low: [Point], high: [Point], edit rng: Rng) -> Shape {
  one = List.filled_by(low.size, number => u32(number))
  (start, is_reversed) = (rng.below(high.size), rng.chance(0.5))
  var other = List.filled_by(high.size, number => u32(low.size + (start + number) % high.size))
  if is_reversed { other.reverse() }

  var allowed = Budget(10_000 * (low.size + high.size))
  band = matching(low + high, one, other)
    else (best(low + high, one, other, :smooth, edit allowed) catch _ { panic("it's quick") })
  expect band.triangles.size == low.size + high.size and band.is_turned != is_reversed
  Shape { vertices: low + high, triangles: band.triangles }
}

// The area of the wall whose quads join the same corners of two loops.
fn wall_area(low: [Point], high: [Point]) -> F64 {
  var wall = Shape { vertices: low + high, triangles: [] }
  for step in 0..low.size {
    next = (step + 1) % low.size
    wall.add_quad(step, next, low.size + next, low.size + step)
  }

  wall.area()
}

fn is_the_lost_wall(seed: u32) -> Bool {
  var rng = random.new(seed)
  stretch = [1.0, 0.1][rng.below(2)]
  low = jagged(rng.between(3, 30), edit rng).map(((x, y)) => at(x, y * stretch, 0))
  height = [0.05, 1.0, 10.0, 1000.0][rng.below(4)]
  shift = at(rng.normal(), rng.normal(), 0) * (height * F64(rng.below(2))) + at(0, 0, height)

  // The wall is a prism, a cone or a prism with a sloping end.
  kind = rng.below(3)
  scale = 0.3 + rng.float()
  high = low.map(point => match kind {
    0 => point + shift
    1 => point * scale + shift
    else => point + shift * (1.0 + point.x / 20)
  })

  (band_of(low, high, edit rng).area() / wall_area(low, high)).is_near(1, 1e-9)
}

test "a band between matching loops is the wall that was lost" (seed: u32) {
  expect is_the_lost_wall(seed)
}

test "an upright wall comes back however its sides are divided, and however many they are" (
  seed: u32,
) {
  var rng = random.new(seed)
  low = jagged(rng.between(3, [30, 150][rng.below(2)]), edit rng).map(((x, y)) => at(x, y, 0))
  height = [0.05, 1.0, 10.0, 1000.0][rng.below(4)]
  high = low.map(point => point + at(0, 0, height))
  band = band_of(divided(low, edit rng), divided(high, edit rng), edit rng)
  expect (band.area() / wall_area(low, high)).is_near(1, 1e-9)
}

test "a long band between circles of unlike steps isn't twisted or pinched" {
  var rng = random.new(1)
  low = circle(5, each(24, 3001)).map(((x, y)) => at(x, y, 0))
  high = circle(5, 2000).map(((x, y)) => at(x + 30.0, y, 100))
  band = band_of(low, high, edit rng)
  for number in 0..band.triangles.size {
    [a, b, c] = band.corner_points(number).map(p => at(p.x - 0.3 * p.z, p.y, 0)) else never
    expect max((a - b).length(), (a - c).length()) < 40.0 / F64(min(low.size, high.size))
  }
}

test "a band between loops in one plane is flat, with no overlaps" {
  var rng = random.new(1)
  square = [at(0, 0, 0), at(20, 0, 0), at(20, 20, 0), at(0, 20, 0)]
  bore = circle(2, 24).map(((x, y)) => at(x + 4.0, y + 5.0, 0))
  expect band_of(square, bore, edit rng).area().is_near(400 - 12.42, 0.01)
}
