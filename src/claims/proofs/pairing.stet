// Why twins stay right when a face is turned over, and when vertices are renumbered.

part of pairing

// The number that a half-edge has after two have changed theirs.
pub spec fn after_swap(at: Int, one: Int, other: Int) -> Int {
  if at == one { other } else if at == other { one } else { at }
}

pub spec fn swapped(edges: [Edge], one: Int, other: Int) -> [Edge] {
  if not (0 <= one < edges.size and 0 <= other < edges.size) { return edges }
  edges.with_item_at(one, edges[other]).with_item_at(other, edges[one])
}

pub proof fn flip_swaps_edges(before: [Triangle], after: [Triangle], face: Int) {
  require after.size == before.size, 0 <= face < before.size
  require after[face] == [before[face][0], before[face][2], before[face][1]]
  require every at in 0..before.size { at == face or after[at] == before[at] }
  claim edges_of(after) == swapped(edges_of(before), 3 * face, 3 * face + 2)
}

proof fn swap_keeps_pair(edges: [Edge], one: Int, other: Int, a: Int, b: Int) {
  require 0 <= one < edges.size, 0 <= other < edges.size
  claim are_a_pair(swapped(edges, one, other), a, b)
    == are_a_pair(edges, after_swap(a, one, other), after_swap(b, one, other))
}

pub proof fn swap_keeps_twins(edges: [Edge], before: [u32], after: [u32], one: Int, other: Int) {
  require are_twins(edges, before), after.size == before.size
  require 0 <= one < edges.size, 0 <= other < edges.size
  require every at in 0..after.size {
    after[at] == after_swap(before[after_swap(at, one, other)], one, other)
  }

  claim are_twins(swapped(edges, one, other), after)

  prove every a in 0..edges.size {
    every b in 0..edges.size {
      are_a_pair(swapped(edges, one, other), a, b) == (after[a] == b)
    }
  } by {
    swap_keeps_pair(edges, one, other, a, b)
  }
}

// Twins don't depend on how the vertices are numbered.
pub proof fn renumbering_keeps_twins(before: [Edge], after: [Edge], twins: [u32]) {
  require are_twins(before, twins), after.size == before.size
  require every a in 0..before.size {
    every b in 0..before.size { (before[a] == before[b]) == (after[a] == after[b]) }
  }

  claim are_twins(after, twins)
}
