// Finds the faces that are at the same three places. Together they're a *wall*, which has two
// sides.

import arrays
import ./mesh { Model, Triangle }

pub type Walls {
  // How many faces come before each one on its side of its wall.
  pub readonly repeats: List<u32>,
}

// A face that has its vertices to itself is the likelier to be a copy, so those come last.
pub fn Walls.new(model: Model, places: [u32], is_alone: [Bool]) -> Walls {
  var walls = Walls { repeats: List.filled(model.faces.size, u32(0)) }
  var counts = Map<Triangle, u32>()
  for are_alone in [false, true] {
    for at, face in model.faces {
      if is_alone[at] != are_alone { continue }

      [a, b, c] = arrays.map(face.corners, corner => places[corner])
      edit count = counts.get_or_insert(min([a, b, c], min([b, c, a], [c, a, b])), 0)
      walls.repeats[at] = count
      count += 1
    }
  }

  walls
}
