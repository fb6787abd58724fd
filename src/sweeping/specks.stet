// Sweeps away the loose pieces that are smaller than the caller's speck size.

import /src/claims/progress
import /src/closing/holes
import /src/model/distances
import /src/model/mesh { Triangle }
import /src/model/surface { Surface }
import /src/report { Report }
import /src/turning/facing
import ./leftovers
import ./pieces { Pieces }

// `given` is the caller's triangles.
pub fn sweep(
  take surface: Surface,
  given: [Triangle],
  size: F64,
  distance: F64,
  max_steps: Int,
  edit report: Report,
) -> Surface {
  proved require progress.is_welded(surface.model, report)
  claim progress.is_settled(result.model, report)
  claim if size == 0.0 { identical(result, surface) and identical(report, old report) }

  // The later stages can only make a piece larger.
  if size == 0.0 or not Pieces(surface, size).small_faces().has(true) { return surface }

  (is_speck, is_complete) = find(surface, size, distance, max_steps, report)
  if not is_complete { report.problems.push(:sweeping_gave_up) }
  if not is_speck.has(true) { return surface }

  var model = surface.into_model()
  model.drop_faces(is_speck, :speck, edit report)
  leftovers.take_back_vertices(edit model, report)
  leftovers.forget(:speck, model, given, edit report)
  Surface(model)
}

// Returns whether each face is in a speck, and whether it found them all. A small shell may turn
// out to be a hollow, or be joined to a large one by a flat patch. So this goes on with a copy of
// the repair, and measures what comes of that.
fn find(
  take surface: Surface,
  size: F64,
  distance: F64,
  max_steps: Int,
  take report: Report,
) -> (List<Bool>, Bool) {
  proved require progress.is_settled(surface.model, report)

  // What welding didn't get to may be part of anything.
  count = surface.model.faces.size
  if report.problems.has(:welding_gave_up) { return (List.filled(count, false), false) }

  surface = holes.patch_all(surface, distance, max_steps, edit report)
  given_bulks = Pieces(surface, size).bulks()
  placed = facing.turn_shells(edit surface, given_bulks, max_steps, edit report)

  var found = Pieces(surface, size)
  bulks = found.bulks()
  found.join_hollows(bulks, placed)
  found.join_touching(bulks, distances.widest_move(surface.model, report), max_steps)
  found.join_enclosed(bulks, placed, max_steps)
  is_complete = not found.has_doubts()
  (copy found.small_faces()[..count], is_complete)
}
