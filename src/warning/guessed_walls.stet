// Finds the shells that were mended where parts touch. The input doesn't say whose each wall there
// is, so the repair can only guess.

import /src/model/half_edges { no_twin }
import /src/model/mesh { Face, Model, Side, Triangle, no_source, side_of }
import /src/model/surface { Surface }
import /src/report { Change, DroppedTriangle, Problem, dropped_as }
import ./forks

// `given` is the caller's triangles. Each shell is named at most once.
pub fn warnings(
  surface: Surface,
  given: [Triangle],
  changes: [Change],
  max_steps: Int,
) -> List<Problem> {
  (model, scraps) = (surface.model, dropped_as(:scrap, changes))
  if scraps.is_empty() and is_only_turned(surface, given, changes) { return [] }

  is_mended = mended_shells(surface, given, changes)
  if scraps.is_empty() and not is_mended.has(true) { return [] }

  // The walls are the faces before the patches, and then the scraps, which are in no shell.
  kept = model.faces[..model.faces.partition_point(face => face.source != no_source)]
  walls = kept.map(face => face.corners) + scraps.map(source => given[source])
  sources = kept.map(face => face.source) + scraps
  twins = List.filled_by(3 * walls.size, edge => {
    if edge < 3 * kept.size and surface.links.twins[edge] < 3 * kept.size {
      surface.links.twins[edge]
    } else {
      no_twin
    }
  })

  shell_of = surface.shell_of_each_face()
  var named = List<u32?>.filled(surface.shells.size, none)
  is_complete = forks.visit_each(model.points, walls, twins, changes, max_steps, met => {
    has_a_scrap = met.any(wall => wall >= kept.size)
    unnamed = met.filter(wall => {
      wall < kept.size
        and named[shell_of[wall]] is none
        and (has_a_scrap or is_mended[shell_of[wall]])
    })

    if not unnamed.is_empty() and are_over_two(met.map(wall => given[sources[wall]]), model) {
      for wall in unnamed { named[shell_of[wall]] = u32(wall) }
    }
  })

  var found = named.filter_map(face => Problem.guessed_walls(try face))
  if not is_complete { found.push(:checking_gave_up) }
  found
}

// Returns whether each shell was patched, cut, welded across a crack or flipped. Where a face was
// given with its back and the wrong one was kept, its flip mends nothing.
fn mended_shells(surface: Surface, given: [Triangle], changes: [Change]) -> List<Bool> {
  model = surface.model
  copies = Set.of(dropped_as(:duplicate, changes).map(source => side_of(given[source], model)))
  is_bridge = bridge_faces(model, changes)
  surface.shells.map(shell => shell.faces.any(at => {
    if is_bridge[at] { return false }

    face = model.faces[at]
    is_reshaped(face, model, given)
      or (face.is_flipped and not copies.has(side_of(face.corners, model)))
  }))
}

// Returns whether each face is in a bridge. The caller chose those, so they're no guess.
fn bridge_faces(model: Model, changes: [Change]) -> List<Bool> {
  var is_bridge = model.faces.map(_ => false)
  for change in changes {
    :built_bridge(bridge) = change else continue
    for at in 0..bridge.triangle_count { is_bridge[bridge.first_triangle + at] = true }
  }

  is_bridge
}

// Whether a face is a patch or a piece, or has had a corner moved.
fn is_reshaped(face: Face, model: Model, given: [Triangle]) -> Bool {
  if face.source == no_source { return true }

  before = model.points_of(given[face.source])
  model.points_of(face.corners).any(point => not before.has(point))
}

// Whether each part is closed by its own vertex numbers and bridges, or all are merely inside out.
// The changes don't have the flips yet.
fn is_only_turned(surface: Surface, given: [Triangle], changes: [Change]) -> Bool {
  model = surface.model
  if changes.all(was_asked_for) and not surface.links.twins.has(no_twin) { return true }

  is_bridge = bridge_faces(model, changes)
  for at, face in model.faces {
    if not is_bridge[at] and (not face.is_flipped or is_reshaped(face, model, given)) {
      return false
    }
  }

  true
}

fn was_asked_for(change: Change) -> Bool {
  change is :built_bridge(_) | :dropped_triangle(DroppedTriangle { reason: :speck, .. })
}

// Exact copies count once, whichever way they're wound.
fn are_over_two(triangles: [Triangle], model: Model) -> Bool {
  var seen = List<Side>()
  for [a, b, c] in triangles {
    seen.push_unique(min(side_of([a, b, c], model), side_of([a, c, b], model)))
    if seen.size > 2 { return true }
  }

  false
}
