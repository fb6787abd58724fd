// Takes a model through each stage of a repair.

import /src/closing/holes
import /src/finishing/outcome { Repaired }
import /src/model/bulk
import /src/model/distances
import /src/model/mesh { Point, Triangle, no_source }
import /src/model/surface { Surface }
import /src/screening/screen
import /src/sweeping/leftovers
import /src/sweeping/scraps
import /src/sweeping/specks
import /src/turning/facing
import /src/warning/guessed_walls
import /src/warning/paired_patches
import /src/welding/flush_junctions
import /src/welding/layout { Layout }
import /src/welding/weld
import ./report { Bridge, Input, Report }

// Each stage gives up after `max_steps`.
pub fn run(
  vertices: [Point],
  triangles: [Triangle],
  weld_distance: F64?,
  max_steps: Int,
  bridges: [Bridge] = [],
  speck_size: F64 = 0.0,
) -> Repaired {
  require max(vertices.size, triangles.size) < no_source

  var report = Report {
    input: proof_only(Input { vertices, triangles, bridge_count: bridges.size }),
  }

  model = screen.usable_model(vertices, triangles, edit report)
  distance = weld_distance else distances.default_distance(model)
  cut = flush_junctions.cut_all(Layout(model), distance, max_steps, edit report)
  var surface = Surface(weld.weld(cut, distance, max_steps, edit report))
  surface = scraps.drop_all(surface, distance, max_steps, edit report)
  surface = specks.sweep(surface, triangles, speck_size, distance, max_steps, edit report)
  surface = holes.patch_all(surface, distance, max_steps, edit report, bridges)
  facing.turn_shells(edit surface, bulk.of_each(surface), max_steps, edit report)

  count = surface.model.faces.size
  report.warn(guessed_walls.warnings(surface, triangles, report.changes, max_steps), count)
  report.warn(paired_patches.warnings(surface.model, report.changes, max_steps), count)

  // A scrap's welds were needed until now, since they show how rough the model is.
  leftovers.forget(:scrap, surface.model, triangles, edit report)
  outcome.finish(surface, vertices.size, report)
}
