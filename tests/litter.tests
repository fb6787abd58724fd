// Scatters debris, and works out plainly which of it has to be swept away.

import graph { UnionFind }
import random { Rng }
import /src/finishing/outcome { Repaired }
import /src/model/mesh { Point, no_source }
import ./rules { swept }
import ./shapes { Shape, at, block }

// Adds boxes and bits of boxes, in and around the cube from 0 to 12.
pub fn littered(take shape: Shape, edit rng: Rng) -> Shape {
  for _ in 0..rng.below(6) {
    low = at(rng.float(), rng.float(), rng.float()) * 30 - 9
    (high, loss) =
      (low + at(rng.float(), rng.float(), rng.float()) * 3, [0.0, 0.2, 0.8][rng.below(3)])
    shape = shape.plus(block(low, high).without(_ => rng.chance(loss)))
  }

  shape
}

// Triangles that are held together by their vertices. `sources` has their numbers in the input.
data Piece { low: Point, high: Point, sources: List<u32> = [] }

fn pieces_of(repaired: Repaired) -> List<Piece> {
  var joined = UnionFind(), pieces = Map<Int, Piece>()
  for [a, b, c] in repaired.triangles {
    _ = joined.union(a, b)
    _ = joined.union(a, c)
  }

  for number, triangle in repaired.triangles {
    first = repaired.vertices[triangle[0]]
    edit piece = pieces.get_or_insert(joined.find(triangle[0]), Piece { low: first, high: first })
    for corner in triangle {
      piece.low = piece.low.min(repaired.vertices[corner])
      piece.high = piece.high.max(repaired.vertices[corner])
    }

    source = repaired.triangle_sources[number]
    if source != no_source { piece.sources.push(source) }
  }

  pieces.values()
}

fn Piece.is_well_clear_of(self, other: Piece) -> Bool {
  gaps = (other.low - @high).max(@low - other.high)
  max(gaps.x, max(gaps.y, gaps.z))
    > max((@high - @low).length(), (other.high - other.low).length()) / 5
}

// `plain` is the same repair with no speck size. Only its small pieces may go, and each goes whole.
// One that's well clear of all the others has to.
pub fn expect_just_specks_went(plain: Repaired, repaired: Repaired, size: F64) {
  (pieces, gone) = (pieces_of(plain), Set.of(swept(repaired)))
  gave_up = repaired.problems.any(problem => problem is :sweeping_gave_up | :welding_gave_up)
  expect Set.of(plain.triangle_sources).has_all(gone)
  expect not gone.is_empty() or gave_up or repaired == plain
  for piece in pieces {
    extent = piece.high - piece.low
    is_small = extent.x < size and extent.y < size and extent.z < size
    if piece.sources.any(source => gone.has(source)) {
      expect is_small and piece.sources.all(source => gone.has(source))
    } else if is_small and not gave_up {
      expect pieces.count(other => not piece.is_well_clear_of(other)) > 1
    }
  }
}

// Whether two boxes have anything in common, even a corner.
fn meet(one: Piece, other: Piece) -> Bool {
  gaps = (other.low - one.high).max(one.low - other.high)
  max(gaps.x, max(gaps.y, gaps.z)) <= 0.0
}

test "of cubes on a grid, just those go whose whole clump is small" (seed: u32) {
  var rng = random.new(seed), cubes = List<Piece>(), given = Shape { vertices: [], triangles: [] }
  for n in 0..125 {
    if not rng.chance(0.1) { continue }

    low = at(F64(n % 5), F64(n / 5 % 5), F64(n / 25))
    cubes.push(Piece { low, high: low + 1 })
    given = given.plus(block(low, low + 1))
  }

  var clumps = UnionFind()
  for one in 0..cubes.size {
    for other in 0..one {
      if meet(cubes[one], cubes[other]) { _ = clumps.union(one, other) }
    }
  }

  (size, clump_of) = (F64(rng.between(1, 5)), clumps.labels(cubes.size))
  var large = Set<Int>()
  for one in 0..cubes.size {
    for other in 0..cubes.size {
      reach = (cubes[one].high - cubes[other].low).max_abs_component()
      if clump_of[one] == clump_of[other] and reach >= size { large.add(clump_of[one]) }
    }
  }

  repaired = each(given, given.soup().shuffled(edit rng)).repaired(speck_size: size)
  kept = clump_of.count(clump => large.has(clump))
  expect swept(repaired).size == 12 * (cubes.size - kept)
  expect kept == 0 or shapes.is_solid(repaired, F64(kept))
}
