// Turns a repaired model into what the caller gets.

part proofs/outcome

import /src/claims/moves
import /src/claims/pairing { are_twins, edges_of }
import /src/claims/progress { are_answered }
import /src/claims/ranges
import /src/model/half_edges { no_twin }
import /src/model/mesh { Model, Point, Triangle, no_source }
import /src/model/surface { Surface }
import /src/report { Change, Input, ListedRim, Problem, Report }
import ./watertight

pub data Repaired {
  vertices: List<Point>,
  triangles: List<Triangle>,
  // Half-edge 3t + k starts at corner k of triangle t. This has the other half-edge on each one's
  // edge, or `no_twin`.
  twins: List<u32>,
  // The input's number for each vertex, or `no_source`. Colors can be carried over by these.
  vertex_sources: List<u32>,
  // The input's number for each triangle, or `no_source`.
  triangle_sources: List<u32>,
  // Whether there are triangles, and every edge joins exactly two that agree about which side is
  // out.
  is_watertight: Bool,
  // The welding distance that was used. No corner was moved farther.
  weld_distance: F64,
  changes: List<Change>,
  problems: List<Problem>,
  // Each rim that was left for patching, including an open sheet's.
  rims: List<ListedRim>,
}

// Whether each number in it can be used as an index into the list that it refers to. The twins have
// a claim of their own.
pub spec fn Repaired.is_in_range(self, input: Input) -> Bool {
  every corners in @triangles {
    max(corners[0], max(corners[1], corners[2])) < @vertices.size
  }
    and @vertex_sources.size == @vertices.size
    and every source in @vertex_sources { ranges.source_fits(source, input.vertices.size) }
    and @triangle_sources.size == @triangles.size
    and every source in @triangle_sources { ranges.source_fits(source, input.triangles.size) }
    and every change in @changes { ranges.change_fits(change, input, @triangles.size) }
    and every problem in @problems {
      ranges.problem_fits(problem, @triangles.size, input.bridge_count)
    }
    and every rim in @rims { ranges.rim_fits(rim, @vertices.size, @triangles.size) }
}

// Whether each corner of each triangle is within the welding distance of where it was given,
// leaving out the patches and the triangles that are reported as cut.
pub spec fn Repaired.stays_near(self, input: Input) -> Bool {
  every at, source in @triangle_sources {
    source == no_source or @changes.has(:cut_triangle(source)) or @is_near(at, input, source)
  }
}

spec fn Repaired.is_near(self, at: Int, input: Input, source: Int) -> Bool {
  given = input.triangles.get(source) else return false
  [a, b, c] = @triangles.get(at) else return false
  moves.are_near(input.vertices, given, @vertices, [a, b, c], @weld_distance)
    or moves.are_near(input.vertices, given, @vertices, [a, c, b], @weld_distance)
}

// Whether each of this many triangles is either in the result, or reported as dropped.
pub spec fn Repaired.accounts_for(self, count: Int) -> Bool {
  every triangle in 0..count {
    any source in @triangle_sources { source == triangle }
      or progress.was_dropped(triangle, @changes)
  }
}

pub fn finish(surface: Surface, vertex_count: Size, take report: Report) -> Repaired {
  proved require progress.is_settled(surface.model, report)
  proved require vertex_count == report.input.vertices.size
  proved require are_answered(report.input.bridge_count, report.changes, report.problems)
  claim are_answered(report.input.bridge_count, result.changes, result.problems)
  claim result.accounts_for(report.input.triangles.size)
  claim result.is_in_range(report.input)
  claim result.stays_near(report.input) and identical(result.weld_distance, report.weld_distance)
  claim result.is_watertight
    == (result.triangles.size > 0 and watertight.every_edge_is_sealed(result.triangles))
  claim result.is_watertight or result.problems.any(problem => problem.is_a_leak())
  claim are_twins(edges_of(result.triangles), result.twins)
  claim if result.is_watertight { not result.twins.has(no_twin) }

  model = surface.model
  report_flips(model, edit report)
  report_tangles(surface, edit report)

  (kept, triangles) = compacted(model)
  proof renumbering_keeps_edges(model.triangles(), triangles, kept)
  proof pairing.renumbering_keeps_twins(
    edges_of(model.triangles()),
    edges_of(triangles),
    surface.links.twins,
  )
  proof watertight.sealed_edges_have_twins(triangles, surface.links.twins)

  vertex_sources = kept.map(point => model.point_sources[point])
  report_unused(vertex_count, vertex_sources, edit report)

  rims = renumbered_rims(report.rims, kept, triangles.size)
  if triangles.is_empty() { report.problems.push(:empty) }

  is_watertight = watertight.is_watertight(triangles)
  if not is_watertight and not report.problems.any(problem => problem.is_a_leak()) {
    panic("each hole is either patched or reported")
  }

  Repaired {
    is_watertight,
    vertices: kept.map(point => model.points[point]),
    triangles,
    twins: surface.links.twins,
    vertex_sources,
    triangle_sources: model.faces.map(face => face.source),
    weld_distance: report.weld_distance,
    changes: report.changes,
    problems: report.problems,
    rims,
  }
}

// The pieces of a cut triangle are next to each other, and are reported once.
fn report_flips(model: Model, edit report: Report) {
  proved require ranges.all_fit(model, report)
  claim ranges.all_fit(model, report)
  claim report.adds_to(old report)

  var last = no_source
  for face in model.faces {
    if face.is_flipped and face.source != no_source and face.source != last {
      last = face.source
      report.changes.push(:flipped_triangle(face.source))
    }
  }
}

fn report_unused(vertex_count: Size, vertex_sources: [u32], edit report: Report) {
  claim report.adds_to(old report)
  claim every change in report.changes {
    (old report.changes).has(change)
      or (change is :dropped_vertex(vertex) and vertex < vertex_count)
  }

  var is_accounted_for = List.filled(vertex_count, false)
  for source in vertex_sources {
    if source != no_source { is_accounted_for[source] = true }
  }

  for change in report.changes {
    if change is :welded_vertex(weld) { is_accounted_for[weld.vertex] = true }
  }

  for vertex, accounted_for in is_accounted_for {
    if not accounted_for { report.changes.push(:dropped_vertex(u32(vertex))) }
  }
}

fn report_tangles(surface: Surface, edit report: Report) {
  proved require ranges.all_fit(surface.model, report)
  claim ranges.all_fit(surface.model, report)
  claim report.adds_to(old report)

  for shell in surface.shells {
    if shell.is_one_sided { report.problems.push(:one_sided(shell.faces[0])) }
  }

  for face in 0..surface.model.faces.size {
    if surface.links.is_crowded[3 * face..3 * face + 3].has(true) {
      report.problems.push(:crowded_edge(u32(face)))
    }
  }
}

// Whether `after` is `before` with each vertex numbered by its one position in `kept`.
spec fn is_renumbered(before: [Triangle], after: [Triangle], kept: [Size]) -> Bool {
  after.size == before.size
    and every j in 0..kept.size {
      every i in 0..j { kept[i] < kept[j] }
    }
    and every at in 0..after.size { stands_for(after[at], before[at], kept) }
}

spec fn stands_for(after: Triangle, before: Triangle, kept: [Size]) -> Bool {
  [a, b, c] = after
  max(a, max(b, c)) < kept.size
    and kept[a] == before[0]
    and kept[b] == before[1]
    and kept[c] == before[2]
}

// Returns the points that some face uses, in order, and the faces by those points' positions.
fn compacted(model: Model) -> (List<Size>, List<Triangle>) {
  claim is_renumbered(model.triangles(), result.1, result.0)

  var is_used = List.filled(model.points.size, false)
  for at, face in model.faces {
    invariant every done in 0..at { are_used(model.faces[done].corners, is_used) }

    for corner in face.corners { is_used[corner] = true }
  }

  var kept = List<Size>(), numbers = List<u32>()
  for point, used in is_used {
    invariant numbers.size == point

    invariant every done in 0..point {
      not is_used[done] or (numbers[done] < kept.size and kept[numbers[done]] == done)
    }

    numbers.push(u32(kept.size))
    if used { kept.push(point) }
  }

  (kept, model.faces.map(face => renumbered(face.corners, numbers)))
}

spec fn are_used(corners: Triangle, is_used: [Bool]) -> Bool {
  [a, b, c] = corners
  max(a, max(b, c)) < is_used.size and is_used[a] and is_used[b] and is_used[c]
}

// `kept` is the points that are left, in order, and `count` is how many triangles there are.
fn renumbered_rims(rims: [ListedRim], kept: [Size], count: Int) -> List<ListedRim> {
  claim every rim in result { ranges.rim_fits(rim, kept.size, count) }

  var listed = List<ListedRim>()
  for rim in rims {
    vertices = rim.vertices.map(vertex => u32(kept.partition_point(point => point < vertex)))
    numbered = ListedRim { vertices, closed_by: rim.closed_by }
    if not ranges.rim_fits(numbered, kept.size, count) { panic("a rim is part of the model") }
    listed.push(numbered)
  }

  listed
}

fn renumbered(triangle: Triangle, numbers: [u32]) -> Triangle {
  [numbers[triangle[0]], numbers[triangle[1]], numbers[triangle[2]]]
}
