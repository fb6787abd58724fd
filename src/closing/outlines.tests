import /src/model/surface { Surface }
import /tests/shapes { Shape, at, spun }

// Returns the nests of these cones' rims, which have to be in order of their areas.
fn nests_among(cones: [Shape], distance: F64 = 0.01) -> Map<Int, Nest> {
  found = List.filled_by(cones.size, number => {
    surface = Surface(cones[number].shared_by_place().model())
    rim = rims.of(surface, surface.shells[0]).max_by(rim => rim.half_edges.size) else never
    Outline(surface.model, rim, number, distance)
  })

  var allowed = Budget(1_000_000)
  nests_of(found, tree_of(found), edit allowed) catch _ { panic("it's quick") }
}

// A cone that hangs from a rim about this point.
fn cone(radius: F64, x: F64 = 0.0, z: F64 = 0.0) -> Shape {
  spun([(0, -5), (radius, 0)])
    .without(number => number % 2 == 0)
    .moved(point => point + at(x, 0, z))
}

test "each rim is in the nest of the smallest one around it" {
  nests = nests_among([cone(1), cone(1.5, x: 6), cone(2), cone(3, x: 20), cone(9)])
  expect nests.size == 2 and nests[2] == Nest { own: [2], inner: [(0, true)] }
  expect nests[4].own == [4] and nests[4].inner.sorted() == [(1, true), (2, true)]
}

test "a rim isn't inside one that it crosses, or that's farther than the welding distance above it" {
  expect nests_among([each(cone(1, x: 4.5), cone(1, z: -0.011)), cone(5)]).is_empty()
  expect nests_among([cone(1, z: -0.009), cone(5)]).size == 1
}

test "a rim that's inside another may touch it" {
  expect nests_among([cone(1, x: each(4.0, 3.995)), cone(5)])[1].inner == [(0, false)]
}

test "rims that lie on each other make one nest" {
  upper = each(cone(5), cone(5.001), cone(5.05, z: 0.1))
  nests = nests_among([cone(1), cone(5), upper], distance: 0.2)
  expect nests.values() == [Nest { own: [2, 1], inner: [(0, true)] }]
}
