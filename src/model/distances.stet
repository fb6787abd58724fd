// How far welding may move a corner by default, and how far it did.

import /src/common/box_tree { Bounds }
import /src/report { Report }
import ./mesh { Model }

// The default welding distance is this share of the model's diagonal, so that it suits any unit.
// It's capped at a width, in millimeters, that no printer can leave open.
const default_share = 1e-4
const widest_default = 0.02

pub fn default_distance(model: Model) -> F64 {
  if model.faces.is_empty() { return 0.0 }

  var bounds = Bounds.empty()
  for face in 0..model.faces.size { bounds.include(Bounds.of(model.corner_points(face))) }
  min(default_share * bounds.diagonal(), widest_default)
}

// The farthest that any corner was moved, which says how rough the model is.
pub fn widest_move(model: Model, report: Report) -> F64 {
  var widest = 0.0
  for change in report.changes {
    :welded_vertex(moved) = change else continue
    widest = max(widest, (model.points[moved.vertex] - model.points[moved.into]).length())
  }

  widest
}
