// Sweeps away the loose pieces that are smaller than the caller's speck size.

import ./holes
import ./pieces { Pieces }
import ./progress
import ./report { Report }
import ./surface { Surface }

pub fn sweep(
  take surface: Surface,
  size: F64,
  distance: F64,
  max_steps: Int,
  edit report: Report,
) -> Surface {
  proved require progress.is_welded(surface.model, report)
  claim progress.is_settled(result.model, report)

  // The later stages can only make a piece larger.
  if size == 0.0 or not Pieces(surface, size).small_faces().has(true) { return surface }

  is_speck = find(surface, size, distance, max_steps, report)
  if not is_speck.has(true) { return surface }

  var model = surface.into_model()
  model.drop_faces(is_speck, :speck, edit report)
  Surface(model)
}

// Returns whether each face is in a speck. A flat patch can join a small shell to a large one, so
// this goes on with a copy of the repair, and measures what comes of that.
fn find(
  take surface: Surface,
  size: F64,
  distance: F64,
  max_steps: Int,
  take report: Report,
) -> List<Bool> {
  proved require progress.is_settled(surface.model, report)

  count = surface.model.faces.size
  surface = holes.patch_all(surface, distance, max_steps, edit report)
  copy Pieces(surface, size).small_faces()[..count]
}
