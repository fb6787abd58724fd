// Why sorting the half-edges by their keys brings each pair together.

part of half_edges

spec fn key_of(edge: Edge) -> Int { Int(edge.0) * (1 << 31) + Int(edge.1) }

// Whether `all` has each half-edge once, in the order of their edges.
spec fn is_in_order(edges: [Edge], all: [Keyed]) -> Bool {
  all.size == edges.size
    and every own in all {
      own.half_edge < edges.size
        and own.key == key_of(edges[own.half_edge])
        and edges[own.half_edge].1 < 1 << 31
    }
    and every at in 0..edges.size {
      any own in all { own.half_edge == at }
    }
    and every j in 0..all.size {
      every i in 0..j {
        all[i].key <= all[j].key and all[i].half_edge != all[j].half_edge
      }
    }
}

proof fn neighbors_are_twins(edges: [Edge], all: [Keyed], twins: [u32]) {
  require is_in_order(edges, all), twins.size == edges.size, edges.size <= no_twin
  require every at in 0..all.size { twins[all[at].half_edge] == twin_at(all, at) }
  claim are_twins(edges, twins)

  prove every i in 0..all.size {
    every j in 0..all.size {
      are_a_pair(edges, all[i].half_edge, all[j].half_edge) == (twin_at(all, i) == all[j].half_edge)
    }
  }
}
