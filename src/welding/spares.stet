// Finds the shells that are only there because a part was given twice, or with both sides of each
// face. One shell doesn't show that by itself: the middle cube of a stack is mirrored all over, and
// so is an empty space among cubes that have both sides. So this works inward from the shells that
// are sure, and counts off the faces that each one accounts for.

import /src/model/half_edges { face_of }
import ./walls { Walls }

pub data Candidate {
  faces: List<u32> = [],
  is_open: Bool = false,
  // This is negative if it faces the other way from the parts around it.
  volume: F64 = 0.0,
}

// Returns whether each shell is needed. `shell_of` has each face's shell, and `forks` has the
// half-edges of each edge where more than two walls meet.
pub fn needed(
  shells: [Candidate],
  shell_of: [Size],
  stacked: Walls,
  forks: [List<u32>],
) -> List<Bool> {
  is_sure = sure_shells(shells.size, shell_of, stacked, forks)
  var walk = Walk { is_met: List.filled(shells.size, false) }
  walk.spread(shell => is_sure[shell], shells, shell_of, stacked)

  // What's left has both sides throughout, and the way into it is by its outer back.
  is_inward =
    List.filled_by(shells.size, shell => not is_sure[shell] and shells[shell].volume <= 0.0)
  is_back = List.filled_by(shells.size, shell => {
    is_inward[shell] and (shells[shell].is_open or not walk.is_met[shell])
  })

  walk.spread(shell => is_back[shell], shells, shell_of, stacked)

  var stock = stacked.counts.map(count => Int(count)), is_needed = List.filled(shells.size, false)
  for shell in walk.order {
    sides = shells[shell].faces.map(face => stacked.sides[face])
    if not is_sure[shell] and (is_back[shell] or sides.any(side => stock[side] <= 0)) { continue }

    is_needed[shell] = true
    for side in sides { stock[side] -= 1 }
    if not is_sure[shell] and sides.all(side => stock[side ^ 1] > 0) {
      for side in sides { stock[side ^ 1] -= 1 }
    }
  }

  is_needed
}

// Returns whether each shell has a face that can't be a copy, or one side of a part that has both.
fn sure_shells(count: Size, shell_of: [Size], stacked: Walls, forks: [List<u32>]) -> List<Bool> {
  var is_sure = List.filled(count, false)
  for face, shell in shell_of {
    if stacked.repeats[face] == 0 and stacked.mirror_of(face) is none { is_sure[shell] = true }
  }

  // Parts that have both sides bring four faces each to an edge.
  for edge in forks {
    is_plain =
      edge.all(at => stacked.repeats[face_of(at)] == 0 and stacked.cancels_out(face_of(at)))
    if is_plain and edge.size % 4 != 0 {
      for at in edge { is_sure[shell_of[face_of(at)]] = true }
    }
  }

  is_sure
}

data Walk { is_met: List<Bool>, order: List<Size> = [] }

fn Walk.meet(edit self, shell: Size) {
  if not @is_met[shell] { @order.push(shell) }
  @is_met[shell] = true
}

// Meets the shells that `is_start` picks, and goes on from each shell to those that mirror it.
fn Walk.spread(
  edit self,
  is_start: fn(Int) -> Bool,
  shells: [Candidate],
  shell_of: [Size],
  stacked: Walls,
) {
  first = @order.size
  for shell in 0..shells.size {
    if is_start(shell) { @meet(shell) }
  }

  for done in first..shells.size {
    shell = @order.get(done) else return
    for face in shells[shell].faces { @meet(shell_of[stacked.mirror_of(face) else continue]) }
  }
}
