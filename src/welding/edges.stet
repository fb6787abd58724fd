// Gathers a model's half-edges by where their ends are, whatever their vertices' numbers.

import /src/model/half_edges { Keyed, end, face_of, keyed, no_twin, previous, start }
import /src/model/mesh { Model }
import ./wedges

// A model's edges, by the places of their ends.
pub data Edges {
  // Only faces that agree about which side is out are twins.
  twins: List<u32>,
  // The half-edges of each edge where more than two walls meet.
  forks: List<List<u32>> = [],
  // The same for each other edge that has more than two faces.
  repeated: List<List<u32>> = [],
  // The half-edges of each edge that has more of them one way than the other, which shows damage.
  uneven: List<Keyed> = [],
}

pub fn Edges.new(model: Model, places: [u32]) -> Edges {
  var edges = Edges { twins: List.filled(3 * model.faces.size, no_twin) }
  all = List.filled_by(edges.twins.size, at => {
    keyed(at, places[start(model, at)], places[end(model, at)])
  })

  half_edges.each_edge(all, edge => {
    from = places[start(model, edge[0].half_edge)]
    if 2 * edge.count(side => places[start(model, side.half_edge)] == from) != edge.size {
      edges.uneven.extend(edge)
    }

    if edge.size == 2 { edges.join(model, places, edge) }
    if edge.size > 2 {
      edges.add_crowded(model, places, edge.map(side => side.half_edge))
    }
  })

  edges
}

fn Edges.join(edit self, model: Model, places: [u32], pair: [Keyed]) {
  (one, other) = (pair[0].half_edge, pair[1].half_edge)
  if places[start(model, one)] != places[start(model, other)] {
    wedges.join(one, other, edit @twins)
  }
}

fn Edges.add_crowded(edit self, model: Model, places: [u32], take edge: List<u32>) {
  var apexes = edge.map(at => places[start(model, previous(at))])
  apexes.sort()
  apexes.dedup()
  if apexes.size > 2 { @forks.push(edge) } else { @repeated.push(edge) }
}

// Joins the half-edges of a crowded edge that the caller's numbering pairs, and returns the rest.
// It pairs no face that `is_free`, except at a point that was added, which holds its pieces
// together.
pub fn Edges.pair_by_number(
  edit self,
  model: Model,
  places: [u32],
  edge: [u32],
  is_free: [Bool],
) -> List<u32> {
  var rest = List<u32>(), in_parts = List<u32>()
  for at in edge {
    is_at_a_cut = model.is_added(start(model, at)) or model.is_added(end(model, at))
    if is_free[face_of(at)] and not is_at_a_cut { rest.push(at) } else { in_parts.push(at) }
  }

  half_edges.each_edge(in_parts.map(at => keyed(at, start(model, at), end(model, at))), same => {
    if same.size == 2 {
      @join(model, places, same)
    } else {
      for side in same { rest.push(side.half_edge) }
    }
  })

  rest
}
