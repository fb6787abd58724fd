// Tells apart closed parts that touch, where vertex numbers don't. Their walls lie on each other,
// so they'd otherwise be taken for duplicates, and their shared edges would be welded by guesswork.

import graph { UnionFind }
import /src/common/budget { Budget, Exhausted }
import /src/common/geometry
import /src/model/bulk
import /src/model/half_edges { Keyed, end, face_of, keyed, next, no_twin, start }
import /src/model/mesh { Face, Model, Point }
import ./edges { Edges }
import ./spares { Candidate }
import ./walls { Walls }
import ./wedges

// Duplicates are looked for in this order, so an unsettled face isn't lost to a whole part's wall.
pub type Role =
  // It's left to the rest of the repair.
  | unsettled
  // It's in a closed part that touches another, and so is never a duplicate.
  | whole
  // It's in a shell that only repeats others.
  | spare

pub data Parts {
  roles: List<Role>,
  // The corners of whole parts that should become one vertex have the same number here. It goes by
  // the faces themselves, so it stays right when others are dropped or cut.
  fans: Map<Face, [u32; 3]>,
}

pub fn Parts.unsettled(model: Model) -> Parts {
  Parts { roles: List.filled(model.faces.size, :unsettled), fans: Map() }
}

pub fn Parts.fan_at(self, model: Model, corner: Int) -> u32? {
  (try @fans.get(model.faces[face_of(corner)]))[corner % 3]
}

// `places` has a number for each point, which is the same for all at one place. `is_alone` has
// whether each face's numbers are known not to tie it to a part.
pub fn find(
  model: Model,
  places: [u32],
  take edges: Edges,
  is_alone: [Bool],
  edit budget: Budget,
) -> Parts fails Exhausted {
  if edges.forks.is_empty() { return Parts.unsettled(model) }

  // A clump is all the parts that share edges.
  crowded = edges.repeated + edges.forks
  clumps = groups_of(edges.twins, crowded)
  is_in_a_patch = faces_in_patches(model, places, clumps, edges.uneven)
  is_free = List.filled_by(clumps.size, face => is_alone[face] or is_in_a_patch[face])
  var unpaired = crowded.map(edge => edges.pair_by_number(model, places, edge, is_free))
  unpaired.retain(edge => not edge.is_empty())
  if unpaired.is_empty() { return Parts.unsettled(model) }

  // A sheet ends where parts meet.
  stacked = Walls(model, places, is_alone)
  sheets = groups_of(edges.twins, edges.repeated)

  // A clump with a negative volume may be inside out, or may be a hollow with parts in it.
  clump_volumes = volumes(model, clumps)
  var votes = List.filled(clump_volumes.size, 0)
  for edge in unpaired {
    clump = clumps[face_of(edge[0])]
    if clump_volumes[clump] < 0.0 { votes[clump] += wedges.inside_out_vote(model, edge) }
  }

  is_inside_out = clumps.map(clump => votes[clump] > 0)
  for edge in unpaired {
    wedges.pair(
      model,
      edge,
      is_inside_out[face_of(edge[0])],
      half_edge => stacked.rank(model, face_of(half_edge), sheets[face_of(half_edge)]),
      edit edges.twins,
    )
  }

  shell_of = groups_of(edges.twins, [])
  shells = candidates(model, shell_of, edges.twins, is_inside_out)
  is_needed = spares.needed(shells, shell_of, stacked, edges.forks)

  var is_forked = List.filled(clumps.size, false)
  for edge in edges.forks { is_forked[clumps[face_of(edge[0])]] = true }

  roles = List<Role>.filled_by(shell_of.size, face => {
    role(is_forked[clumps[face]], is_needed[shell_of[face]], shells[shell_of[face]].is_open)
  })

  Parts { fans: fans_of(model, roles, edit edges.twins, edit budget), roles }
}

table role(is_forked: Bool, is_needed: Bool, is_open: Bool) -> Role {
  true | false | _     => :spare
  true | true  | false => :whole
  _    | _     | _     => :unsettled
}

// Returns whether each face is in a patch, whose numbers don't say which part it belongs to. That's
// a piece that numbers hold together, and that encloses nothing though its clump is undamaged.
fn faces_in_patches(model: Model, places: [u32], clumps: [Size], uneven: [Keyed]) -> List<Bool> {
  twins = half_edges.connect(model).twins
  pieces = groups_of(twins, [])
  (is_open, is_flat) = (open_groups(model, places, twins, pieces), flat_groups(model, pieces))
  damaged =
    Set.of(uneven.chunks_by(side => side.key).map(edge => clumps[face_of(edge[0].half_edge)]))
  List.filled_by(pieces.size, face => {
    (is_flat[pieces[face]] or is_open[pieces[face]]) and not damaged.has(clumps[face])
  })
}

// Returns whether each group has an edge that's open even when its own cracks are closed.
fn open_groups(model: Model, places: [u32], twins: [u32], groups: [Size]) -> List<Bool> {
  var loose = List<Keyed>(), is_open = List.filled(groups.size, false)
  for at, twin in twins {
    if twin == no_twin {
      loose.push(keyed(at, places[start(model, at)], places[end(model, at)]))
    }
  }

  half_edges.each_edge(loose, edge => {
    owners = edge.map(side => groups[face_of(side.half_edge)]).sorted()
    for own in owners.chunks_by(group => group) {
      if own.size % 2 == 1 { is_open[own[0]] = true }
    }
  })

  is_open
}

// Returns whether each group has no more volume than rounding could have given it.
fn flat_groups(model: Model, groups: [Size]) -> List<Bool> {
  var sure_volumes = volumes(model, groups).map(volume => volume.abs())
  for face, group in groups {
    [a, b, _] = model.corner_points(face)
    sure_volumes[group] -= model.area_vector(face).length() * geometry.blur_of(a, b)
  }

  sure_volumes.map(volume => volume <= 0.0)
}

// Returns, for each face, the number of the group that twins and these edges join it to.
fn groups_of(twins: [u32], edges: [List<u32>]) -> List<Size> {
  var groups = UnionFind()
  for half_edge, twin in twins {
    if twin < half_edge { _ = groups.union(face_of(half_edge), face_of(twin)) }
  }

  for edge in edges {
    for half_edge in edge { _ = groups.union(face_of(edge[0]), face_of(half_edge)) }
  }

  var numbers = Map<Size, Size>()
  groups.labels(twins.size / 3).map(label => numbers.get_or_insert(label, numbers.size))
}

// Returns each group's signed volume.
fn volumes(model: Model, groups: [Size]) -> List<F64> {
  var totals = List<F64>(), origins = List<Point>()
  for face, group in groups {
    totals.grow_to(group + 1, 0.0)
    origins.grow_to(group + 1, model.corner_points(face)[0])
    totals[group] += bulk.cone_volume(origins[group], model.corner_points(face))
  }

  totals
}

fn candidates(
  model: Model,
  shell_of: [Size],
  twins: [u32],
  is_inside_out: [Bool],
) -> List<Candidate> {
  shell_volumes = volumes(model, shell_of)
  var shells = List.filled(shell_volumes.size, Candidate {})
  for face, number in shell_of {
    edit shell = shells[number]
    shell.faces.push(u32(face))
    if twins[3 * face..3 * face + 3].has(no_twin) { shell.is_open = true }
    shell.volume = if is_inside_out[face] { -shell_volumes[number] } else { shell_volumes[number] }
  }

  shells
}

// Where a part touches itself along an edge, two pairs of faces can have the same fan at each end,
// which would give that edge four faces. Changing their partners splits both fans.
fn fans_of(
  model: Model,
  roles: [Role],
  edit twins: [u32],
  edit budget: Budget,
) -> Map<Face, [u32; 3]> {
  var fans = List.filled(twins.size, no_twin), rising = List<Keyed>()
  for corner in 0..twins.size {
    if roles[face_of(corner)] is :whole and fans[corner] == no_twin {
      name_fan(corner, twins, edit fans, edit budget)
    }
  }

  for at, fan in fans {
    if fan < fans[next(at)] { rising.push(keyed(at, fan, fans[next(at)])) }
  }

  half_edges.each_edge(rising, edge => {
    for at, later in edge {
      budget.spend(at)
      for earlier in edge[..at] {
        (one, other) = (earlier.half_edge, later.half_edge)
        if fans[one] != fans[other] or fans[next(one)] != fans[next(other)] { continue }

        (one_twin, other_twin) = (twins[one], twins[other])
        wedges.join(one, other_twin, edit twins)
        wedges.join(other, one_twin, edit twins)
        for corner in [Int(one), Int(other), next(one), next(other)] {
          name_fan(corner, twins, edit fans, edit budget)
        }
      }
    }
  })

  var by_face = Map<Face, [u32; 3]>()
  for at, face in model.faces {
    if roles[at] is :whole {
      by_face[face] = [fans[3 * at], fans[3 * at + 1], fans[3 * at + 2]]
    }
  }

  by_face
}

// Names all the corners of a closed fan after one of them.
fn name_fan(first: Int, twins: [u32], edit fans: [u32], edit budget: Budget) {
  var corner = first
  for _ in twins {
    budget.spend(1)
    fans[corner] = u32(first)
    corner = next(twins[corner])
    if corner == first { return }
  }
}
