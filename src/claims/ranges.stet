// Says when the numbers in a model and its report are safe to index by, for the claims about them.

import /src/model/mesh { Model, no_source }
import /src/report { Change, Input, ListedRim, Problem, Report }

// `count` is how many triangles the result has.
pub spec fn change_fits(change: Change, input: Input, count: Int) -> Bool {
  match change {
    :dropped_triangle(dropped) => dropped.triangle < input.triangles.size
    :cut_triangle(triangle) | :flipped_triangle(triangle) => triangle < input.triangles.size
    :dropped_vertex(vertex) | :split_vertex(vertex) => vertex < input.vertices.size
    :welded_vertex(weld) => max(weld.vertex, weld.into) < input.vertices.size
    :patched_hole(patch) => Int(patch.first_triangle) + Int(patch.triangle_count) <= count
    :built_bridge(bridge) => bridge.place < input.bridge_count
      and Int(bridge.first_triangle) + Int(bridge.triangle_count) <= count
  }
}

pub fn problem_fits(problem: Problem, count: Int, bridge_count: Int) -> Bool {
  match problem {
    :empty | :welding_gave_up | :checking_gave_up | :sweeping_gave_up => true
    :paired_patches(pair) => max(pair.smaller, pair.larger) < count
    :hole(hole) => hole.triangle < count
    :open_sheet(at) | :one_sided(at) | :crowded_edge(at) | :no_volume(at) => at < count
    :unsure_if_hollow(at) | :guessed_walls(at) => at < count
    :refused_bridge(refused) => refused.place < bridge_count
  }
}

pub fn rim_fits(rim: ListedRim, vertex_count: Int, count: Int) -> Bool {
  rim.vertices.all(vertex => vertex < vertex_count) and match rim.closed_by {
    :nothing => true
    :bridge(bridge) => Int(bridge.first_triangle) + Int(bridge.triangle_count) <= count
    :patch(patch) => Int(patch.first_triangle) + Int(patch.triangle_count) <= count
  }
}

pub spec fn report_fits(report: Report, count: Int) -> Bool {
  every change in report.changes { change_fits(change, report.input, count) }
    and every problem in report.problems { problem_fits(problem, count, report.input.bridge_count) }
}

pub spec fn source_fits(source: u32, count: Int) -> Bool { source < count or source == no_source }

pub spec fn model_fits(model: Model, input: Input) -> Bool {
  every source in model.point_sources { source_fits(source, input.vertices.size) }
    and every face in model.faces { source_fits(face.source, input.triangles.size) }
}

pub spec fn all_fit(model: Model, report: Report) -> Bool {
  model_fits(model, report.input) and report_fits(report, model.faces.size)
}

// While faces may still be dropped or cut, none is a patch, and the report names none by its
// position.
pub spec fn all_fit_early(model: Model, report: Report) -> Bool {
  model_fits(model, report.input)
    and report_fits(report, 0)
    and every face in model.faces { face.source < report.input.triangles.size }
}
