// Flat holes of one rim, whose walls slope.

import math
import random { Rng }
import /src/model/mesh { Point }
import /src/report { Hole }
import ./rules { swept }
import ./shapes {
  Shape, added, at, block, circle, crumb, divided, is_one_solid, is_solid, jagged, prism, shape_of,
  wall,
}

fn faces_down(patch: Shape) -> Bool {
  patch.triangles.all(([a, b, c]) => {
    (patch.vertices[b] - patch.vertices[a]).cross(patch.vertices[c] - patch.vertices[a]).z < 0.0
  })
}

// It has no base, and its top is its outline with each side moved in by 0.5.
fn fork() -> Shape {
  var shape =
    wall([(0, 0), (20, 0), (20, 20), (10.5, 20), (10.5, 5), (9.5, 5), (9.5, 20), (0, 20)], 0, 2)
  top: List<(F64, F64)> = [
    (0.5, 0.5),
    (19.5, 0.5),
    (19.5, 19.5),
    (11, 19.5),
    (11, 4.5),
    (9, 4.5),
    (9, 19.5),
    (0.5, 19.5),
  ]
  for step, (x, y) in top { shape.vertices[2 * step + 1] = at(x, y, 2) }
  for [a, b, c, d] in [[1, 3, 9, 11], [3, 5, 7, 9], [1, 11, 13, 15]] { shape.add_quad(a, b, c, d) }
  shape
}

test "a fork with sloped walls gets its base, with no web across its slot" {
  has_a_tongue = each(false, true)
  tongue = block(at(9.7, 5.2, 0), at(10.3, 30, 2)).without(_ => not has_a_tongue)
  repaired = fork().plus(tongue).repaired()
  expect is_solid(repaired, fork().plus(tongue).volume())
  expect shape_of(repaired).solid_parts() == 1 + Int(has_a_tongue)
  expect added(repaired).triangles.size == 6 and faces_down(added(repaired))
  expect added(repaired).area().is_near(385, 1e-9)
}

test "a fork of loose triangles that's inside out gets its base, and the crumb beside it goes" {
  repaired = fork().inside_out().plus(crumb()).soup().repaired(speck_size: 1)
  expect swept(repaired).size == 12 and swept(repaired).all(triangle => triangle >= 22)
  expect repaired.changes.count(change => change is :flipped_triangle(_)) == 22
  expect is_one_solid(repaired, 715.67) and added(repaired).area().is_near(385, 1e-9)
}

test "a pyramid on a star gets just the star for its base" {
  var pyramid = Shape { vertices: [], triangles: [] }
  for step, (x, y) in circle(1, 10) {
    radius = if step % 2 == 0 { 10.0 } else { 7.0 }
    pyramid.vertices.push(at(x * radius, y * radius, 0))
    pyramid.triangles.push([u32(step), u32((step + 1) % 10), 10])
  }

  pyramid.vertices.push(at(0, 0, 5))
  repaired = pyramid.repaired()
  expect is_solid(repaired, pyramid.volume()) and added(repaired).area().is_near(205.72, 0.005)
}

// A part with no base, on an outline that has to be all in sight from the origin. Its walls lead to
// the same outline at another scale.
fn drafted(outline: [Point], scale: F64, height: F64) -> Shape {
  prism(outline.map(point => (point.x, point.y)), at(0, 0, height)).moved(point => {
    if point.z == 0.0 { point } else { at(point.x * scale, point.y * scale, height) }
  })
}

fn area_spanned_by(rim: [Point]) -> F64 {
  var area = Point.zero()
  for step, from in rim { area += from.cross(rim[(step + 1) % rim.size]) / 2 }
  area.length()
}

fn any_outline(edit rng: Rng) -> List<Point> {
  steps = [rng.between(5, 16), rng.between(5, 100)][rng.below(2)]
  corners = jagged(steps, edit rng).map(((x, y)) => at(x, y, 0))
  if rng.chance(0.5) { divided(corners, edit rng) } else { corners }
}

// A patch has at least the area that its rim encloses, and more if it covers anything else.
fn expect_just_the_base_is_covered(seed: u32) {
  var rng = random.new(seed)
  part = drafted(any_outline(edit rng), 0.1 + 1.5 * rng.float(), 3.0 + 5.0 * rng.float())
  turned = part.askew(edit rng).shuffled(edit rng)
  given = [part, part.inside_out(), turned, turned.soup()][rng.below(4)]
  repaired = given.repaired([none, 0.0, 0.5][rng.below(3)])
  rims = repaired.rims.map(rim => rim.vertices.map(vertex => repaired.vertices[vertex]))
  expect added(repaired).area().is_near(math.sum(rims.map(rim => area_spanned_by(rim))), 0.001)

  // A wide weld closes the outline's narrow notches first, which changes the volume and may be a
  // guess.
  expect repaired.is_watertight
  expect repaired.weld_distance == 0.5 or is_solid(repaired, part.volume(), tolerance: 0.001)
}

test "a flat patch covers just what its rim encloses, however the walls slope" (seed: u32) {
  expect_just_the_base_is_covered(seed)
}

test "with no welding, a straight side of a base's rim isn't cut at its own vertices" {
  expect_just_the_base_is_covered(each(332, 343, 2041782353))
}

test "the patch of a base that's a little warped doesn't spill" {
  warped = fork().moved(point => at(point.x, point.y, point.z + point.x * point.y / 1000))
  expect faces_down(added(warped.repaired()))
}

test "a base that could only be patched by spilling is left open" {
  // The valley of its roof runs along the only diagonal that's inside it.
  dart = Shape {
    vertices: [at(0, 0, 0), at(10, -8, 0), at(6, 0, 0), at(10, 8, 0), at(6, -3, 5), at(6, 3, 5)],
    triangles: [[0, 1, 4], [1, 2, 4], [2, 0, 4], [0, 2, 5], [2, 3, 5], [3, 0, 5]],
  }

  expect dart.repaired().problems is [:hole(Hole { reason: :tangled, .. })]
}

test "the patch of a long, thin base that's rough doesn't spill" {
  var rng = random.new(1), outline = List<(F64, F64)>()
  corners = [
    at(0, 0, 0),
    at(40, 0, 0),
    at(40, 0.5, 0),
    at(1, 0.5, 0),
    at(1, 0.6, 0),
    at(40, 0.6, 0),
    at(40, 1.1, 0),
    at(0, 1.1, 0),
  ]
  for step, from in corners {
    to = corners[(step + 1) % 8]
    count = if (to - from).length() > 2.0 { 40 } else { 1 }
    for part in 0..count {
      outline.push((from.mix(to, F64(part) / F64(count)).x, from.y))
    }
  }

  rough = wall(outline, 0, 10).moved(point => point + at(0, 0, 0.02 * rng.float()))
  shadow = added(rough.repaired()).moved(point => at(point.x, point.y, 0))
  expect shadow.area().is_near(2.0 * area_spanned_by(corners), 1e-6)
}
