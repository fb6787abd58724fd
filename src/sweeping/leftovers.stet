// Clears up after triangles that are dropped once they've been welded, split or cut, so that the
// report stays true and the caller's vertices keep their order.

import /src/claims/progress
import /src/model/mesh { Face, Model, Point, Triangle, no_source }
import /src/report { DropReason, Report, WeldedVertex, dropped_as }

// Takes out the mending that only the triangles which were dropped for this reason had. `model` is
// what's left, and `given` is the caller's triangles.
pub fn forget(reason: DropReason, model: Model, given: [Triangle], edit report: Report) {
  proved require progress.is_settled(model, report)
  claim progress.is_settled(model, report)
  claim every problem in old report.problems { report.problems.has(problem) }
  claim every change in old report.changes {
    change is not :built_bridge(_) or report.changes.has(change)
  }

  forget_cuts(model, given.size, edit report)
  dropped = dropped_as(reason, report.changes)
  if dropped.is_empty() { return }

  var in_doubt = model.points.map(_ => false)
  for triangle in dropped {
    for corner in given[triangle] { in_doubt[corner] = true }
  }

  welds = welds_of(model, given, in_doubt)
  report.changes.retain(change => match change {
    :welded_vertex(weld) => not in_doubt[weld.vertex] or welds.has(weld)
    :split_vertex(vertex) => not in_doubt[vertex]
    else => true
  })

  report_splits(model, in_doubt, edit report)
}

// Takes out the cuts of all the triangles that were dropped, since even a duplicate may have one.
fn forget_cuts(model: Model, given_count: Int, edit report: Report) {
  proved require progress.is_settled(model, report)
  claim progress.is_settled(model, report) and identical(report.problems, old report.problems)
  claim every change in old report.changes {
    change is not :built_bridge(_) or report.changes.has(change)
  }

  var is_kept = List.filled(given_count, false)
  for at, face in model.faces {
    invariant every done in 0..at {
      model.faces[done].source == no_source or is_kept.get(model.faces[done].source) == true
    }

    if face.source != no_source { is_kept[face.source] = true }
  }

  report.changes.retain(change => match change {
    :cut_triangle(triangle) => is_kept[triangle]
    else => true
  })
}

// Returns what the wanted vertices may have been welded into, in the faces that had them.
fn welds_of(model: Model, given: [Triangle], is_wanted: [Bool]) -> Set<WeldedVertex> {
  var welds = Set<WeldedVertex>()
  for face in model.faces {
    for vertex in given.get(face.source) else continue {
      if not is_wanted[vertex] { continue }
      for corner in face.corners {
        welds.add(WeldedVertex { vertex, into: model.source_of(corner) else continue })
      }
    }
  }

  welds
}

// Reports each wanted vertex once for each copy of it that's in use, after the first.
fn report_splits(model: Model, is_wanted: [Bool], edit report: Report) {
  proved require progress.is_settled(model, report)
  claim progress.is_settled(model, report) and report.adds_to(old report)

  var is_met = model.points.map(_ => false)
  for point, is_used in used_points(model) {
    source = model.source_of(u32(point)) else continue
    if is_used and is_wanted[source] and replace(edit is_met[source], true) {
      report.changes.push(:split_vertex(source))
    }
  }
}

fn used_points(model: Model) -> List<Bool> {
  var is_used = model.points.map(_ => false)
  for face in model.faces {
    for corner in face.corners { is_used[corner] = true }
  }

  is_used
}

// Where only dropped triangles had one of the caller's vertices, gives it to those that had a copy.
// So it keeps its place in the result.
pub fn take_back_vertices(edit model: Model, report: Report) {
  proved require progress.is_welded(model, report)
  claim progress.is_welded(model, report)

  var is_used = used_points(model), heirs = List<u32>()
  for point in 0..model.points.size {
    invariant heirs.size == point
    invariant every done, heir in heirs {
      identical(model.points.get(heir), model.points.get(done))
    }

    source = model.source_of(u32(point)) else u32(point)
    is_free = is_used[point] and not replace(edit is_used[source], true)
    heirs.push(
      if is_free and are_the_same(model.points[source], model.points[point]) {
        source
      } else {
        u32(point)
      }
    )
  }

  model.faces = model.faces.map(face => {
    [a, b, c] = face.corners
    Face { ..face, corners: [heirs[a], heirs[b], heirs[c]] }
  })
}

fn are_the_same(a: Point, b: Point) -> Bool {
  claim not result or identical(a, b)

  a.x.bits() == b.x.bits() and a.y.bits() == b.y.bits() and a.z.bits() == b.z.bits()
}
