// Turns a repaired model into what the caller gets.

import ./mesh { Model, Point, Triangle, no_source }
import ./report { Change, Problem, Report }
import ./surface { Surface }
import ./watertight

pub data Repaired {
  vertices: List<Point>,
  triangles: List<Triangle>,
  // Half-edge 3t + k starts at corner k of triangle t. This has the other half-edge on each one's
  // edge, or `no_twin`.
  twins: List<u32>,
  // The input's number for each vertex, or `no_source`. Colors can be carried over by these.
  vertex_sources: List<u32>,
  // The input's number for each triangle, or `no_source`.
  triangle_sources: List<u32>,
  // Whether there are triangles, and every edge joins exactly two that agree about which side is
  // out.
  is_watertight: Bool,
  // The welding distance that was used. No corner was moved farther.
  weld_distance: F64,
  changes: List<Change>,
  problems: List<Problem>,
}

pub fn finish(
  surface: Surface,
  vertex_count: Size,
  weld_distance: F64,
  take report: Report,
) -> Repaired {
  claim result.is_watertight
    == (result.triangles.size > 0 and watertight.every_edge_is_sealed(result.triangles))

  model = surface.model
  report_flips(model, edit report)
  report_tangles(surface, edit report)

  kept = kept_points(model)
  var numbers = List.filled(model.points.size, no_source)
  for number, point in kept { numbers[point] = u32(number) }

  vertex_sources = kept.map(point => model.point_sources[point])
  report_unused(vertex_count, vertex_sources, edit report)

  triangles = model.faces.map(face => renumbered(face.corners, numbers))
  if triangles.is_empty() { report.problems.push(:empty) }

  Repaired {
    is_watertight: watertight.is_watertight(triangles),
    vertices: kept.map(point => model.points[point]),
    triangles,
    twins: surface.links.twins,
    vertex_sources,
    triangle_sources: model.faces.map(face => face.source),
    weld_distance,
    changes: report.changes,
    problems: report.problems,
  }
}

// The pieces of a cut triangle are next to each other, and are reported once.
fn report_flips(model: Model, edit report: Report) {
  var last = no_source
  for face in model.faces {
    if face.is_flipped and face.source != no_source and face.source != last {
      last = face.source
      report.changes.push(:flipped_triangle(face.source))
    }
  }
}

fn report_unused(vertex_count: Size, vertex_sources: [u32], edit report: Report) {
  var is_accounted_for = List.filled(vertex_count, false)
  for source in vertex_sources {
    if source != no_source { is_accounted_for[source] = true }
  }

  for change in report.changes {
    if change is :welded_vertex(weld) { is_accounted_for[weld.vertex] = true }
  }

  for vertex, accounted_for in is_accounted_for {
    if not accounted_for { report.changes.push(:dropped_vertex(u32(vertex))) }
  }
}

fn report_tangles(surface: Surface, edit report: Report) {
  for shell in surface.shells {
    if shell.is_one_sided { report.problems.push(:one_sided(shell.faces[0])) }
  }

  for face in 0..surface.model.faces.size {
    if surface.links.is_crowded[3 * face..3 * face + 3].has(true) {
      report.problems.push(:crowded_edge(u32(face)))
    }
  }
}

// Returns the points that some face uses, in order.
fn kept_points(model: Model) -> List<Int> {
  var is_used = List.filled(model.points.size, false)
  for face in model.faces {
    for corner in face.corners { is_used[corner] = true }
  }

  var kept = List<Int>()
  for point, used in is_used {
    if used { kept.push(point) }
  }

  kept
}

fn renumbered(triangle: Triangle, numbers: [u32]) -> Triangle {
  [numbers[triangle[0]], numbers[triangle[1]], numbers[triangle[2]]]
}
