// Small hollows, which sweeping mustn't take for specks.

import ./rules { swept }
import ./shapes { Shape, at, block, is_solid, spun }

test "a small hollow stays when there are too many crumbs to place" {
  set_time_limit(120s)
  hollow = block(at(55, 5, 5), at(55.5, 5.5, 5.5))
  cup = spun([(0, 0), (20, 0), (20, 40), (18, 40), (18, 2), (0, 2)], 1000)
  var crumbs = Shape { vertices: [], triangles: [] }
  for n in 0..3000 {
    low = at(F64(n % 10 - 5), F64(n / 10 % 10 - 5), F64(n / 100 + 5))
    crumb = block(low, low + 0.6)
    first = u32(crumbs.vertices.size)
    crumbs.vertices.extend(crumb.vertices)
    for [a, b, c] in crumb.triangles { crumbs.triangles.push([first + a, first + b, first + c]) }
  }

  given = cup.plus(crumbs).plus(block(at(50, 0, 0), at(60, 10, 10)).inside_out()).plus(hollow)
  repaired = given.tilted(45).repaired(speck_size: 1)
  expect swept(repaired).size == 36_000
  expect is_solid(repaired, cup.volume() + 999.875)
}

fn fine_can() -> Shape {
  spun([(0, 0), (10, 0), (10, 20), (0, 20)], 1500)
    .plus(spun([(0, 19), (9, 19), (9, 1), (0, 1)], 1500))
}

test "a crumb that's buried in a can stays, though the can takes too long to place" {
  set_time_limit(120s)
  repaired = fine_can().plus(block(at(0, 0, 0.2), at(0.5, 0.5, 0.7))).repaired(speck_size: 1)
  expect swept(repaired).is_empty() and repaired.is_watertight
}
