// Makes shapes, damages them and measures them, with none of the library's code.

import graph
import math { tau }
import random { Rng }
import vectors { vec3 }
import /meshmend
import /src/finishing/outcome { Repaired }
import /src/model/mesh { Face, Model, Point, Triangle, no_source }
import /src/report { Bridge }
import ./rules

pub data Shape { vertices: List<Point>, triangles: List<Triangle> }

pub fn at(x: F64, y: F64, z: F64) -> Point { vec3(x, y, z) }

// Its sides are two triangles each, in the order -x, +x, -y, +y, -z, +z.
pub fn block(low: Point, high: Point) -> Shape {
  vertices = List.filled_by(
    8,
    corner => at(
      if corner % 2 == 0 { low.x } else { high.x },
      if corner / 2 % 2 == 0 { low.y } else { high.y },
      if corner / 4 == 0 { low.z } else { high.z },
    ),
  )

  var shape = Shape { vertices, triangles: [] }
  sides: List<[u32; 4]> = [
    [0, 4, 6, 2],
    [1, 3, 7, 5],
    [0, 1, 5, 4],
    [2, 6, 7, 3],
    [0, 2, 3, 1],
    [4, 5, 7, 6],
  ]
  for [a, b, c, d] in sides { shape.add_quad(a, b, c, d) }
  shape
}

pub fn cube(low: F64, high: F64) -> Shape { block(at(low, low, low), at(high, high, high)) }

// They touch wall to wall.
pub fn two_cubes() -> Shape { cube(0, 10).plus(block(at(10, 0, 0), at(20, 10, 10))) }

// It's well clear of `cube(0, 10)`, and below a speck size of 1.
pub fn crumb() -> Shape { block(at(30, 0, 0), at(30.5, 0.5, 0.5)) }

pub data Brick { low: [F64; 3], high: [F64; 3] }

pub fn Brick.shape(self) -> Shape {
  block(at(@low[0], @low[1], @low[2]), at(@high[0], @high[1], @high[2]))
}

pub fn Brick.has(self, point: [F64]) -> Bool {
  [0, 1, 2].all(axis => @low[axis] < point[axis] < @high[axis])
}

// Cuts the cube from 0 to 12 into bricks whose sides are multiples of 3.
pub fn bricks(cuts: Int, edit rng: Rng) -> List<Brick> {
  var pieces: List<Brick> = [Brick { low: [0.0; 3], high: [12.0; 3] }]
  for _ in 0..cuts {
    (chosen, axis, cut) = (rng.below(pieces.size), rng.below(3), F64(3 * rng.between(1, 3)))
    var upper = pieces[chosen]
    if not (upper.low[axis] < cut < upper.high[axis]) { continue }

    upper.low[axis] = cut
    pieces[chosen].high[axis] = cut
    pieces.push(upper)
  }

  pieces
}

pub fn Shape.add_quad(edit self, a: Int, b: Int, c: Int, d: Int) {
  @triangles.push([u32(a), u32(b), u32(c)])
  @triangles.push([u32(a), u32(c), u32(d)])
}

// A grid of quads, which faces the way that turns from its rows' direction to its columns'.
fn grid(
  rows: Int,
  columns: Int,
  point_at: fn(F64, F64) -> Point,
  has_other_diagonal: Bool = false,
) -> Shape {
  var shape = Shape { vertices: [], triangles: [] }
  for i in 0..=rows {
    for j in 0..=columns {
      shape.vertices.push(point_at(F64(i), F64(j)))
      if i == rows or j == columns { continue }

      (a, b) = (i * (columns + 1) + j, (i + 1) * (columns + 1) + j)
      if has_other_diagonal {
        shape.add_quad(b, b + 1, a + 1, a)
      } else {
        shape.add_quad(a, b, b + 1, a + 1)
      }
    }
  }

  shape
}

// A block whose sides share no vertices. Side n is a grid of `steps[n]` by `steps[n]` quads.
pub fn gridded_block(low: Point, high: Point, steps: [Int; 6]) -> Shape {
  var shape = Shape { vertices: [], triangles: [] }
  for side, count in steps {
    [a, b, c] = block(low, high).corner_points(2 * side)
    shape = shape.plus(grid(count, count, (i, j) => a + ((b - a) * i + (c - b) * j) / F64(count)))
  }

  shape
}

// The same, with a side cut into equal rectangles along its two axes, in the order x, y, z. It
// numbers and rounds its vertices differently, and the seeds that the tests keep depend on which is
// used.
pub fn tiled_block(
  low: Point,
  high: Point,
  tiles: [(Int, Int); 6],
  has_other_diagonal: Bool = false,
) -> Shape {
  var shape = Shape { vertices: [], triangles: [] }
  for side, (rows, columns) in tiles {
    tiled = grid(rows, columns, (i, j) => {
      var shares: List<F64> = [i / F64(rows), j / F64(columns)]
      shares.insert(side / 2, F64(side % 2))
      low + (high - low) * at(shares[0], shares[1], shares[2])
    }, has_other_diagonal)

    shape = shape.plus(tiled.flipped(_ => side is 0 | 3 | 4))
  }

  shape
}

// An upright prism on an outline that runs counterclockwise, with no top or bottom.
pub fn wall(outline: [(F64, F64)], bottom: F64, top: F64) -> Shape {
  var shape = Shape { vertices: [], triangles: [] }
  for step, (x, y) in outline {
    shape.vertices.extend([at(x, y, bottom), at(x, y, top)])
    following = (step + 1) % outline.size
    shape.add_quad(2 * step, 2 * following, 2 * following + 1, 2 * step + 1)
  }

  shape
}

// A prism that's open at z = 0, and closed by a fan round `hub`. It faces as a post, a pocket or a
// flat island would.
pub fn prism(outline: [(F64, F64)], hub: Point) -> Shape {
  var shape = wall(outline, 0, hub.z).without(_ => hub.z == 0.0)
  shape.vertices.push(hub)
  count = u32(2 * outline.size)
  for step in 0..count by 2 { shape.triangles.push([step + 1, (step + 3) % count, count]) }
  shape
}

pub fn circle(radius: F64, steps: Size) -> List<(F64, F64)> {
  List.filled_by(steps, step => {
    angle = tau * F64(step) / F64(steps)
    (radius * angle.cos(), radius * angle.sin())
  })
}

// It's negative if the outline runs clockwise.
pub fn area_inside(outline: [(F64, F64)]) -> F64 {
  var area = 0.0
  for step, (x, y) in outline {
    (next_x, next_y) = outline[(step + 1) % outline.size]
    area += (x * next_y - next_x * y) / 2
  }

  area
}

// An outline whose corners are between 3 and 10 from the origin.
pub fn jagged(steps: Size, edit rng: Rng) -> List<(F64, F64)> {
  circle(1, steps).map(((x, y)) => {
    radius = 3.0 + 7.0 * rng.float()
    (x * radius, y * radius)
  })
}

// Adds vertices along some of a loop's sides.
pub fn divided(points: [Point], edit rng: Rng) -> List<Point> {
  var finer = List<Point>()
  for step, from in points {
    pieces = if rng.chance(0.3) { rng.between(2, 4) } else { 1 }
    for piece in 0..pieces {
      finer.push(from.mix(points[(step + 1) % points.size], F64(piece) / F64(pieces)))
    }
  }

  finer
}

// A pipe about the z axis. The ring at its top is its last 2 * steps triangles.
pub fn pipe(inner: F64, outer: F64, height: F64, steps: Size) -> Shape {
  var shape =
    wall(circle(outer, steps), 0, height).plus(wall(circle(inner, steps), 0, height).inside_out())
  for level in 0..2 {
    for step in 0..steps {
      (here, there) = (2 * step + level, 2 * ((step + 1) % steps) + level)
      (from, to) = if level == 1 { (here, there) } else { (there, here) }
      shape.add_quad(from, to, to + 2 * steps, from + 2 * steps)
    }
  }

  shape
}

// Turns a counterclockwise outline of radii and heights about the z axis. Each side of the outline
// makes a band of 2 * steps triangles.
pub fn lathed(outline: [(F64, F64)], steps: Size) -> Shape {
  var shape = Shape { vertices: [], triangles: [] }
  for band, (radius, height) in outline {
    (row, next_row) = (band * steps, (band + 1) % outline.size * steps)
    for step, (x, y) in circle(radius, steps) {
      shape.vertices.push(at(x, y, height))
      following = (step + 1) % steps
      shape.add_quad(row + step, row + following, next_row + following, next_row + step)
    }
  }

  shape
}

// Turns a line about the z axis. It has no side from its last point to its first.
pub fn spun(line: [(F64, F64)], steps: Size = 24) -> Shape {
  lathed(line, steps).without(number => number / (2 * steps) == line.size - 1)
}

// A ring about the z axis, of 2 * steps * steps triangles.
pub fn torus(radius: F64, thickness: F64, steps: Size) -> Shape {
  var shape = Shape { vertices: [], triangles: [] }
  for i, (x, y) in circle(1, steps) {
    for j, (out, up) in circle(thickness, steps) {
      shape.vertices.push(at(x * (radius + out), y * (radius + out), up))
      (row, next_row, next_j) = (i * steps, (i + 1) % steps * steps, (j + 1) % steps)
      shape.add_quad(row + j, next_row + j, next_row + next_j, row + next_j)
    }
  }

  shape
}

// A bar 6 wide and 6 high, bent round the z axis at a radius of 10. It drifts out and up by a half
// on each turn, so after the first it passes through itself, as a curled tail may.
pub fn coil(turns: F64, steps: Size) -> Shape {
  var shape = Shape { vertices: [], triangles: [] }
  for step in 0..=steps {
    turn = turns * F64(step) / F64(steps)
    for side, (out, up) in [(7.0, -3.0), (13.0, -3.0), (13.0, 3.0), (7.0, 3.0)] {
      (radius, angle) = (out + turn / 2, tau * turn)
      shape.vertices.push(at(radius * angle.cos(), radius * angle.sin(), up + turn / 2))
      (here, beside) = (4 * step + side, 4 * step + (side + 1) % 4)
      if step < steps { shape.add_quad(here, here + 4, beside + 4, beside) }
    }
  }

  shape.add_quad(0, 1, 2, 3)
  shape.add_quad(4 * steps, 4 * steps + 3, 4 * steps + 2, 4 * steps + 1)
  shape
}

// A strip of quads round a circle, with a half twist.
pub fn mobius_strip(steps: Size) -> Shape {
  var shape = Shape { vertices: [], triangles: [] }
  for step in 0..steps {
    angle = tau * F64(step) / F64(steps)
    for offset in [-1.0, 1.0] {
      radius = 5.0 + offset * (angle / 2).cos()
      shape.vertices.push(
        at(radius * angle.cos(), radius * angle.sin(), offset * (angle / 2).sin())
      )
    }

    (low, high) = if step + 1 < steps { (2 * step + 2, 2 * step + 3) } else { (1, 0) }
    shape.add_quad(2 * step, low, high, 2 * step + 1)
  }

  shape
}

// Turns over the triangles that `is_chosen` picks by number.
pub fn Shape.flipped(take self, is_chosen: fn(Int) -> Bool) -> Shape {
  for number in 0..@triangles.size {
    if is_chosen(number) { @triangles[number].swap(1, 2) }
  }

  self
}

pub fn Shape.inside_out(take self) -> Shape { @flipped(_ => true) }

// Removes the triangles that `is_chosen` picks by number.
pub fn Shape.without(self, is_chosen: fn(Int) -> Bool) -> Shape {
  var kept = List<Triangle>()
  for number, triangle in @triangles {
    if not is_chosen(number) { kept.push(triangle) }
  }

  Shape { vertices: @vertices, triangles: kept }
}

// These two are for a block.
pub fn Shape.topless(self) -> Shape { @without(number => number is 10 | 11) }
pub fn Shape.bottomless(self) -> Shape { @without(number => number is 8 | 9) }

pub fn Shape.moved(self, to: fn(Point) -> Point) -> Shape {
  Shape { vertices: @vertices.map(to), triangles: @triangles }
}

// Turns it about the x axis.
pub fn Shape.tilted(self, degrees: F64) -> Shape {
  (cos, sin) = (degrees.to_radians().cos(), degrees.to_radians().sin())
  @moved(point => at(point.x, point.y * cos - point.z * sin, point.y * sin + point.z * cos))
}

// Turns it about a random axis, and rounds it to 32-bit floats as a file would.
pub fn Shape.askew(self, edit rng: Rng) -> Shape {
  axis = at(rng.normal(), rng.normal(), rng.normal()).normalize_or_zero()
  angle = tau * rng.float()
  @moved(point => {
    along = axis * axis.dot(point)
    (along + (point - along) * angle.cos() + axis.cross(point) * angle.sin()).to_f32().to_f64()
  })
}

// Gives each triangle three vertices of its own, as an STL file does.
pub fn Shape.soup(self) -> Shape {
  var soup = Shape { vertices: [], triangles: [] }
  for triangle in @triangles {
    first = u32(soup.vertices.size)
    for corner in triangle { soup.vertices.push(@vertices[corner]) }
    soup.triangles.push([first, first + 1, first + 2])
  }

  soup
}

// Gives all the triangles one vertex for each place.
pub fn Shape.shared_by_place(self) -> Shape {
  var joined = Shape { vertices: [], triangles: @triangles }, numbers = Map<[u64; 3], u32>()
  for edit triangle in joined.triangles {
    for edit corner in triangle {
      point = @vertices[corner]
      key = [point.x.bits(), point.y.bits(), point.z.bits()]
      corner = numbers.get_or_insert(key, u32(joined.vertices.size))
      if corner == joined.vertices.size { joined.vertices.push(point) }
    }
  }

  joined
}

// Puts the triangles in a random order, and starts each at a random corner.
pub fn Shape.shuffled(take self, edit rng: Rng) -> Shape {
  rng.shuffle(edit @triangles)
  for edit triangle in @triangles {
    for _ in 0..rng.below(3) { triangle = [triangle[1], triangle[2], triangle[0]] }
  }

  self
}

// Makes a soup, and moves its vertices at random so that every edge is a crack up to `width` wide.
pub fn Shape.cracked(self, width: F64, edit rng: Rng) -> Shape {
  @soup().moved(point => {
    point + (at(rng.float(), rng.float(), rng.float()) - 0.5) * (width / F64(3).sqrt())
  })
}

// Gives a corner a vertex of its own, which opens a crack along its two edges.
pub fn Shape.slit(take self, width: F64, edit rng: Rng) -> Shape {
  edit corner = @triangles[rng.below(@triangles.size)][rng.below(3)]
  @vertices.push(@vertices[corner] + at(rng.float(), rng.float(), rng.float()) * width)
  corner = u32(@vertices.size - 1)
  self
}

// Cuts triangles in two at a point on one side, and leaves their neighbors as they are. Some of the
// points are very near to a corner.
pub fn Shape.with_junctions(take self, count: Int, edit rng: Rng) -> Shape {
  for _ in 0..count {
    (number, side) = (rng.below(@triangles.size), rng.below(3))
    [a, b, c] = [0, 1, 2].map(step => @triangles[number][(side + step) % 3]) else never
    share = [0.5, 0.25, 1.0 / 16, 1.0 / 256][rng.below(4)]
    if (@vertices[b] - @vertices[a]).length() < 1.0 { continue }

    (from, to) = if rng.chance(0.5) { (a, b) } else { (b, a) }
    @vertices.push(@vertices[from].mix(@vertices[to], share))
    @triangles[number] = [a, u32(@vertices.size - 1), c]
    @triangles.push([u32(@vertices.size - 1), b, c])
  }

  self
}

pub fn Shape.plus(self, other: Shape) -> Shape {
  shift = u32(@vertices.size)
  Shape {
    vertices: @vertices + other.vertices,
    triangles: @triangles + other.triangles.map(([a, b, c]) => [a + shift, b + shift, c + shift]),
  }
}

pub fn Shape.corner_points(self, triangle: Int) -> [Point; 3] {
  [a, b, c] = @triangles[triangle]
  [@vertices[a], @vertices[b], @vertices[c]]
}

pub fn Shape.volume(self) -> F64 {
  var total = 0.0
  for [a, b, c] in @triangles {
    total += @vertices[a].dot(@vertices[b].cross(@vertices[c])) / 6
  }

  total
}

// How many times the surface wraps round a point: 1 in a solid, and 0 in empty space.
pub fn Shape.depth_at(self, point: Point) -> F64 {
  var total = 0.0
  for triangle in @triangles {
    [a, b, c] = triangle.map(corner => (@vertices[corner] - point).normalize_or_zero()) else never
    total += a.dot(b.cross(c)).atan2(1.0 + a.dot(b) + b.dot(c) + c.dot(a))
  }

  (total / tau).round()
}

pub fn Shape.areas(self) -> List<F64> {
  @triangles.map(([a, b, c]) => {
    (@vertices[b] - @vertices[a]).cross(@vertices[c] - @vertices[a]).length() / 2
  })
}

pub fn Shape.area(self) -> F64 { math.sum(@areas()) }

// How many sets of more than four triangles are held together by their vertices.
pub fn Shape.solid_parts(self) -> Int {
  var parts = graph.UnionFind(), sizes = Map<Int, Int>()
  for [a, b, c] in @triangles {
    _ = parts.union(a, b)
    _ = parts.union(a, c)
  }

  for triangle in @triangles { sizes.increment(parts.find(triangle[0])) }
  sizes.count((_, size) => size > 4)
}

pub fn shape_of(repaired: Repaired) -> Shape {
  Shape { vertices: repaired.vertices, triangles: repaired.triangles }
}

// The triangles that a repair added.
pub fn added(repaired: Repaired) -> Shape {
  shape_of(repaired).without(number => repaired.triangle_sources[number] != no_source)
}

// Whether a repair left nothing wrong, and its result holds this much material.
pub fn is_solid(repaired: Repaired, volume: F64, tolerance: F64 = 1e-6) -> Bool {
  repaired.is_watertight
    and repaired.problems.is_empty()
    and (shape_of(repaired).volume() - volume).abs() <= tolerance
}

// The volume is to two decimals.
pub fn is_one_solid(repaired: Repaired, volume: F64, tolerance: F64 = 0.005) -> Bool {
  is_solid(repaired, volume, tolerance) and shape_of(repaired).solid_parts() == 1
}

// For the tests of a single stage.
pub fn Shape.model(self) -> Model {
  Model {
    points: @vertices,
    point_sources: List.filled_by(@vertices.size, number => u32(number)),
    faces: List.filled_by(@triangles.size, n => Face { corners: @triangles[n], source: u32(n) }),
  }
}

// Repairs it, and expects the rules that hold for any input.
pub fn Shape.repaired(
  self,
  weld_distance: F64? = none,
  bridges: [Bridge] = [],
  speck_size: F64 = 0.0,
) -> Repaired {
  repaired = meshmend.repair(@vertices, @triangles, meshmend.Options {
    weld_distance,
    bridges,
    speck_size,
  }) catch _ {
    panic("the repair was refused")
  }

  expect weld_distance is none or weld_distance == repaired.weld_distance
  rules.expect_rules_hold(self, repaired, bridges, speck_size)
  repaired
}
