import random

fn found_in(tree: BoxTree, wanted: Bounds, steps: Int = 1_000_000) -> List<Int> {
  var found = List<Int>(), allowed = Budget(steps)
  tree.search(
    edit allowed,
    bounds => bounds.overlaps(wanted),
    id => {
      found.push(id)
      true
    },
  )

  found.sorted()
}

fn tree_of(boxes: [Bounds]) -> BoxTree {
  BoxTree(List.filled_by(boxes.size, id => Item { bounds: boxes[id], id }))
}

fn dot_at(x: F64) -> Bounds { Bounds.of([vectors.vec3(x, 0.0, 0.0)]) }

test "a search finds the boxes that a scan does" (seed: u32, count: u8) {
  var rng = random.new(seed)
  boxes = List.filled_by(Int(count) + 1, _ => {
    center = vectors.vec3(F64(rng.below(8)), F64(rng.below(8)), F64(rng.below(8)))
    Bounds.of([center]).widened(F64(rng.below(3)))
  })

  (wanted, others) = (boxes[0], boxes[1..])
  scanned = List.filled_by(others.size, id => id).filter(id => {
    (a, b) = (others[id], wanted)
    a.low.max(b.low).min(a.high.min(b.high)) == a.low.max(b.low)
  })

  expect found_in(tree_of(others), wanted) == scanned
}

test "items in a geometric series, or all at one place, don't make the tree too deep" {
  expect found_in(tree_of(List.filled_by(900, n => dot_at(F64(0.5).powi(n)))), dot_at(0.25)) == [2]
  expect found_in(tree_of(List.filled(900, dot_at(1))), dot_at(1)).size == 900
}

test "a search stops when its budget runs out" {
  expect found_in(tree_of(List.filled(900, dot_at(1))), dot_at(1), steps: 500) fails Exhausted {}
}
