// A model with its connectivity, divided into shells whose faces agree about which side is out.

import /src/claims/pairing { are_twins, edges_of }
import /src/common/box_tree { Bounds }
import ./half_edges { Links, face_of, no_twin, start }
import ./mesh { Model }

// A largest set of faces that are joined by their edges.
pub data Shell {
  faces: List<u32>,
  bounds: Bounds,
  // Whether it's like a Möbius strip, whose faces can't all agree.
  is_one_sided: Bool,
}

pub type Surface {
  pub readonly model: Model,
  pub readonly links: Links,
  pub readonly shells: List<Shell>,
}
  claim are_twins(edges_of(@model.triangles()), @links.twins)
  claim every shell in @shells {
    every face in shell.faces { face < @model.faces.size }
  }

// Connects a model's faces, and flips those that disagree with most of their shell, by area. A
// one-sided shell is left as it is.
pub fn Surface.new(take model: Model) -> Surface {
  claim result.model.is_turned_from(model)

  links = half_edges.connect(model)
  var surface = Surface { model, links, shells: [] }
  var is_against_seed = List<Bool?>.filled(surface.model.faces.size, none)
  for seed in 0..is_against_seed.size {
    if is_against_seed[seed] is not none { continue }

    shell = surface.explore(seed, edit is_against_seed)
    if not shell.is_one_sided { surface.flip_minority(shell, is_against_seed) }
    surface.shells.push(shell)
  }

  surface
}

// Finds the seed's shell, and marks each of its faces with whether it's wound against the seed.
fn Surface.explore(self, seed: Int, edit is_against_seed: [Bool?]) -> Shell {
  claim every face in result.faces { face < is_against_seed.size }

  var shell = Shell { faces: [u32(seed)], bounds: Bounds.empty(), is_one_sided: false }
  is_against_seed[seed] = false
  for done in 0..is_against_seed.size {
    face: Int = shell.faces.get(done) else break
    shell.bounds.include(Bounds.of(@model.corner_points(face)))
    for half_edge in 3 * face..3 * face + 3 {
      twin = @links.twins[half_edge]
      if twin == no_twin { continue }

      runs_the_same_way = start(@model, half_edge) == start(@model, twin)
      is_against = (is_against_seed[face] == true) != runs_the_same_way
      match is_against_seed[face_of(twin)] {
        some(marked) => if marked != is_against { shell.is_one_sided = true }
        none => {
          is_against_seed[face_of(twin)] = is_against
          shell.faces.push(u32(face_of(twin)))
        }
      }
    }
  }

  shell
}

fn Surface.flip_minority(edit self, shell: Shell, is_against_seed: [Bool?]) {
  claim @model.is_turned_from(old @model)

  var lead = 0.0
  for face in shell.faces {
    area = @model.area_vector(face).length()
    lead += if is_against_seed[face] == true { -area } else { area }
  }

  for face in shell.faces {
    if is_against_seed[face] == (lead >= 0.0) { @flip(face) }
  }
}

pub fn Surface.into_model(take self) -> Model { @model }

pub fn Surface.shell_of_each_face(self) -> List<u32> {
  var numbers = List.filled(@model.faces.size, u32(0))
  for number, shell in @shells {
    for face in shell.faces { numbers[face] = u32(number) }
  }

  numbers
}

pub fn Surface.flip_shell(edit self, number: Int) {
  claim @model.is_turned_from(old @model)

  for face in copy @shells[number].faces { @flip(face) }
}

// Turns a face over, by swapping its last two corners. Its first and last half-edges change places.
fn Surface.flip(edit self, face: Int) {
  claim @model.is_turned_from(old @model)

  spec before = self
  @model.faces[face].corners.swap(1, 2)
  @model.faces[face].is_flipped = not @model.faces[face].is_flipped

  proof pairing.flip_swaps_edges(before.model.triangles(), @model.triangles(), face)
  @links.swap(3 * face, 3 * face + 2, proof_only(edges_of(before.model.triangles())))
}
