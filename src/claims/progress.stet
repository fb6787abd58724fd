// What holds of a model and its report between the stages. Each stage needs one of these, and
// claims the same one or the next.

import /src/model/mesh { Face, Model }
import /src/report { Change, Problem, Report }
import ./moves
import ./ranges

pub spec fn is_screened(model: Model, report: Report) -> Bool {
  ranges.all_fit_early(model, report)
    and moves.is_unmoved(model, report)
    and none_is_lost(model, report)
}

pub spec fn is_welded(model: Model, report: Report) -> Bool {
  ranges.all_fit_early(model, report)
    and moves.stays_near(model, report)
    and none_is_lost(model, report)
}

// From here on, faces keep their positions.
pub spec fn is_settled(model: Model, report: Report) -> Bool {
  ranges.all_fit(model, report) and moves.stays_near(model, report) and none_is_lost(model, report)
}

pub spec fn none_is_lost(model: Model, report: Report) -> Bool {
  every triangle in 0..report.input.triangles.size {
    is_accounted_for(triangle, model.faces, report)
  }
}

pub spec fn is_accounted_for(triangle: Int, faces: [Face], report: Report) -> Bool {
  any face in faces { face.source == triangle } or was_dropped(triangle, report.changes)
}

pub spec fn was_dropped(triangle: Int, changes: [Change]) -> Bool {
  any change in changes {
    change is :dropped_triangle(dropped) and dropped.triangle == triangle
  }
}

// Whether each of this many bridges is reported as built or as refused.
pub spec fn are_answered(count: Int, changes: [Change], problems: [Problem]) -> Bool {
  every place in 0..count { was_built(place, changes) or was_refused(place, problems) }
}

pub spec fn was_built(place: Int, changes: [Change]) -> Bool {
  any change in changes { change is :built_bridge(bridge) and bridge.place == place }
}

pub spec fn was_refused(place: Int, problems: [Problem]) -> Bool {
  any problem in problems { problem is :refused_bridge(bridge) and bridge.place == place }
}
