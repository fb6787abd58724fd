// Bridges and patches holes, and says why it leaves any open.

import /src/claims/progress
import /src/common/budget { Budget }
import /src/model/bulk
import /src/model/edge_sets { EdgeSet, edge_keys }
import /src/model/half_edges { end, face_of }
import /src/model/mesh { Face, Model, Triangle, no_source }
import /src/model/rims { Rim }
import /src/model/surface { Surface }
import /src/report {
  Bridge, BuiltBridge, Closure, Hole, ListedRim, PatchedHole, RefusedBridge, Report,
}
import ./bridges { Answer }
import ./clearance
import ./flats { FlatHole }
import ./mouths { Mouths }
import ./outlines { Outline }
import ./patches { Opening }
import ./plans { Plan, Verdict, obstacles_among }
import ./triangulate { Post }

pub fn patch_all(
  take surface: Surface,
  distance: F64,
  max_steps: Int,
  edit report: Report,
  asked: [Bridge] = [],
) -> Surface {
  proved require asked.size <= report.input.bridge_count
  proved require progress.is_settled(surface.model, report)
  claim progress.is_settled(result.model, report)
  claim progress.are_answered(asked.size, report.changes, report.problems)

  var all = surface.shells.flat_map(shell => rims.of(surface, shell))
  report.rims =
    all.map(rim => ListedRim { vertices: rim.vertices(surface.model), closed_by: :nothing })

  answers = bridges.plan_all(surface, all, asked, distance, max_steps)
  surface = build_bridges(surface, asked, answers, edit all, edit report)
  if all.is_empty() { return surface }

  flat_holes = flats.plan_all(surface, all, open_rims(report), distance, max_steps)
  surface = close_flat_holes(surface, flat_holes, edit all, edit report)

  open = holes_among(all, surface, edit report)
  if open.is_empty() { return surface }

  var plans = plan_patches(surface, all, open, flat_holes, distance, max_steps)
  vet(edit plans, surface, all, rims_where(report, closure => closure is not :nothing), max_steps)
  report.warn(clearance.warnings(plans, surface), surface.model.faces.size)
  var model = surface.into_model()
  for plan in plans { carry_out(plan, edit model, edit report) }
  Surface(model)
}

// Returns their numbers, which are the same in `all` as in the report.
fn rims_where(report: Report, is_wanted: fn(Closure) -> Bool) -> List<Int> {
  numbers = List.filled_by(report.rims.size, number => number)
  numbers.filter(number => is_wanted(report.rims[number].closed_by))
}

fn open_rims(report: Report) -> List<Int> { rims_where(report, closure => closure is :nothing) }

fn build_bridges(
  take surface: Surface,
  asked: [Bridge],
  answers: [Answer],
  edit all: [Rim],
  edit report: Report,
) -> Surface {
  proved require progress.is_settled(surface.model, report)
  proved require answers.size <= report.input.bridge_count
  claim progress.is_settled(result.model, report)
  claim progress.are_answered(answers.size, report.changes, report.problems)

  for place, answer in answers {
    invariant every done in 0..place {
      answers[done] is :build(_) or progress.was_refused(done, report.problems)
    }

    :refuse(reason) = answer else continue
    report.problems.push(:refused_bridge(RefusedBridge { place: u32(place), reason }))
  }

  if not answers.any(answer => answer is :build(_)) { return surface }

  var model = surface.into_model()
  for place, answer in answers {
    invariant progress.is_settled(model, report)

    :build(triangles) = answer else continue
    build(triangles, u32(place), asked[place], edit model, edit report)
  }

  rims.reconnect(model, edit all)
}

// Adds the bridge that has this place in the request.
fn build(triangles: [Triangle], place: u32, ends: Bridge, edit model: Model, edit report: Report) {
  proved require progress.is_settled(model, report) and place < report.input.bridge_count
  claim progress.is_settled(model, report)
  claim report.adds_to(old report) and progress.was_built(place, report.changes)

  bridge = BuiltBridge {
    place,
    first_triangle: u32(model.faces.size),
    triangle_count: u32(triangles.size),
  }

  report.changes.push(:built_bridge(bridge))
  for rim in [ends.one, ends.other] { report.rims[rim].closed_by = :bridge(bridge) }
  for corners in triangles { model.faces.push(Face { corners, source: no_source }) }
}

fn close_flat_holes(
  take surface: Surface,
  flat_holes: [FlatHole],
  edit all: [Rim],
  edit report: Report,
) -> Surface {
  proved require progress.is_settled(surface.model, report)
  claim progress.is_settled(result.model, report)
  claim report.adds_to(old report)

  if not flat_holes.any(hole => hole.verdict is :patch(_)) { return surface }

  report.warn(flats.warnings(flat_holes, surface, all), surface.model.faces.size)
  var model = surface.into_model()
  for hole in flat_holes {
    :patch(triangles) = hole.verdict else continue
    lay(triangles, hole.members.map(member => member.rim_number), edit model, edit report)
  }

  rims.reconnect(model, edit all)
}

// Reports the open sheets, and returns the numbers of the other shells' open rims.
fn holes_among(all: [Rim], surface: Surface, edit report: Report) -> List<Int> {
  proved require progress.is_settled(surface.model, report)
  claim progress.is_settled(surface.model, report)
  claim report.adds_to(old report)

  shell_of = surface.shell_of_each_face()
  var found = List<Int>()
  for owner, own in open_rims(report).group_by(number => shell_of[all[number].first_face()]) {
    shell = surface.shells[owner]
    if bulk.of(surface, shell, own.map(number => all[number])).form is :sheet {
      report.problems.push(:open_sheet(shell.faces[0]))
    } else {
      found.extend(own)
    }
  }

  found
}

fn plan_patches(
  surface: Surface,
  all: [Rim],
  take open: List<Int>,
  flat_holes: [FlatHole],
  distance: F64,
  max_steps: Int,
) -> List<Plan> {
  // Small holes go first, so that a huge one can't use up their share of the budget.
  open.sort_by_int(number => all[number].half_edges.size)

  // The rims of a flat hole that's still open aren't patched one by one.
  var verdicts = Map<Int, Verdict>()
  for hole in flat_holes {
    :leave(reason) = hole.verdict else continue
    for member in hole.members { verdicts[member.rim_number] = :leave(reason) }
  }

  (shell_of, bulks) = (surface.shell_of_each_face(), bulk.of_each(surface))
  var joined = rims.edges_between(surface.model, all), plans = List<Plan>()
  var allowed = Budget(max_steps)
  for rim_number in open {
    rim = all[rim_number]
    outline = Outline(surface.model, rim, rim_number, distance)
    verdict = verdicts.get(rim_number)
      else (verdict_on(surface, rim, outline, joined, edit allowed) catch _ {
        :leave(:too_complex)
      })

    if verdict is :patch(triangles) {
      for corners in triangles { joined.extend(edge_keys(corners)) }
    }

    shell = shell_of[rim.first_face()]
    plans.push(Plan { rim, outline, shell, is_inside_out: bulks[shell].faces_inward(), verdict })
  }

  plans
}

// Refuses the patches that would change the design. `closed` is the rims that have a bridge or a
// flat patch. It has a budget of its own, so that it can pass the patches that were found.
fn vet(edit plans: [Plan], surface: Surface, all: [Rim], closed: [Int], max_steps: Int) {
  obstacles = obstacles_among(plans, surface)
  var allowed = Budget(max_steps)
  clearance.veto_cuts(edit plans, obstacles, edit allowed)
  mouths.veto_rings(edit plans, obstacles, edit allowed)
  mouths.veto_covers(edit plans, Mouths(surface.model, all, closed), edit allowed)
}

fn verdict_on(
  surface: Surface,
  rim: Rim,
  outline: Outline,
  joined: EdgeSet,
  edit allowed: Budget,
) -> Verdict {
  if rim.is_crowded(surface) { return :leave(:tangled) }

  // A patch's faces run against the rim.
  posts = rim.half_edges.reversed().map(half_edge => Post {
    vertex: end(surface.model, half_edge),
    point: surface.model.points[end(surface.model, half_edge)],
    beyond: surface.model.area_vector(face_of(half_edge)).normalize_or_zero(),
  })

  found = Opening(surface.model, posts, outline, joined).patch(edit allowed)
  :patch(found else return :leave(:tangled))
}

fn carry_out(plan: Plan, edit model: Model, edit report: Report) {
  require face_of(plan.rim.half_edges[0]) < model.faces.size
  proved require progress.is_settled(model, report)
  claim progress.is_settled(model, report)
  claim report.adds_to(old report)

  match plan.verdict {
    :patch(triangles) => lay(triangles, [plan.outline.rim_number], edit model, edit report)
    :leave(reason) => report.problems.push(:hole(Hole {
      triangle: u32(face_of(plan.rim.half_edges[0])),
      edge_count: u32(plan.rim.half_edges.size),
      reason,
    }))
  }
}

// Adds a patch that closes the rims that have these numbers.
fn lay(triangles: [Triangle], rim_numbers: [Int], edit model: Model, edit report: Report) {
  proved require progress.is_settled(model, report)
  claim progress.is_settled(model, report)
  claim report.adds_to(old report)

  patch = PatchedHole { first_triangle: u32(model.faces.size), triangle_count: u32(triangles.size) }
  report.changes.push(:patched_hole(patch))
  for rim_number in rim_numbers { report.rims[rim_number].closed_by = :patch(patch) }
  for corners in triangles { model.faces.push(Face { corners, source: no_source }) }
}
