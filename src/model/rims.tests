import /tests/shapes { cube }

fn rim_sizes(missing: [Int]) -> List<Int> {
  surface = Surface(cube(0, 10).without(number => missing.has(number)).model())
  of(surface, surface.shells[0]).map(rim => rim.half_edges.size)
}

expect rim_sizes([]) == []
expect rim_sizes([0, 1, 2, 3]) == [4, 4]

// These two triangles touch at one vertex.
expect rim_sizes([0, 4]) == [3, 3]
