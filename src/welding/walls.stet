// Finds the faces that are at the same three places. Together they're a *wall*, which has two
// sides. Faces on opposite sides *mirror* each other.

import vectors { vec3 }
import /src/model/mesh { Model, Triangle }

pub type Walls {
  // Each face's side. Those of one wall are 2n and 2n + 1.
  pub readonly sides: List<u32>,
  // How many faces come before each one on its side.
  pub readonly repeats: List<u32>,
  // How many faces each side has, and the first of them if it has any.
  pub readonly counts: List<u32> = [],
  firsts: List<u32?> = [],
}

// A face that has its vertices to itself is the likelier to be a copy, so those come last.
pub fn Walls.new(model: Model, places: [u32], is_alone: [Bool]) -> Walls {
  zeros = List.filled(model.faces.size, u32(0))
  var walls = Walls { sides: zeros, repeats: zeros }, numbers = Map<Triangle, u32>()
  for are_alone in [false, true] {
    for at, face in model.faces {
      if is_alone[at] != are_alone { continue }

      (front, back) = sides_of(face.corners, places)
      side = 2 * numbers.get_or_insert(min(front, back), u32(numbers.size)) + u32(Int(back < front))
      walls.counts.grow_to(2 * numbers.size, 0)
      walls.firsts.grow_to(2 * numbers.size, none)

      walls.sides[at] = side
      walls.repeats[at] = walls.counts[side]
      walls.counts[side] += 1
      if walls.firsts[side] is none { walls.firsts[side] = u32(at) }
    }
  }

  walls
}

// Returns keys for a face's front and back, which don't depend on its first corner.
fn sides_of(corners: Triangle, places: [u32]) -> (Triangle, Triangle) {
  (a, b, c) = (places[corners[0]], places[corners[1]], places[corners[2]])
  (least_turn(a, b, c), least_turn(a, c, b))
}

fn least_turn(a: u32, b: u32, c: u32) -> Triangle { min([a, b, c], min([b, c, a], [c, a, b])) }

pub fn Walls.mirror_of(self, face: Int) -> u32? { @firsts[@sides[face] ^ 1] }

// Whether a face's wall has as many faces on each side.
pub fn Walls.cancels_out(self, face: Int) -> Bool {
  @counts[@sides[face]] == @counts[@sides[face] ^ 1]
}

// Whether every face has a mirror. No solid's outside does, so each face was given with its back.
pub fn are_all_mirrored(model: Model, places: [u32]) -> Bool {
  first = model.faces.first() else return false

  // One face rules out most models, without a table of all their walls.
  (_, back) = sides_of(first.corners, places)
  if not model.faces.any(face => sides_of(face.corners, places).0 == back) { return false }

  not Walls(model, places, model.faces.map(_ => false)).counts.has(0)
}

// Few faces of a regular model are edge-on to this.
const askew = vec3(0.83, 0.41, 0.37)

// Orders faces that lie on each other and face the same way, so that a part takes its own at every
// edge. `sheet` numbers the stretch of surface that a face is in. Of two sheets that each have both
// sides, the parts on either hand take different ones.
pub fn Walls.rank(self, model: Model, face: Int, sheet: Int) -> (u32, Bool, Int) {
  is_mirrored = @mirror_of(face) is not none
  is_reversed = is_mirrored and model.area_vector(face).dot(askew) < 0.0
  (@repeats[face], is_mirrored, if is_reversed { -sheet } else { sheet })
}
