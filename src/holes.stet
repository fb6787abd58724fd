// Patches holes, and says why it leaves any open.

import ./budget { Budget }
import ./bulk
import ./clearance
import ./ears
import ./half_edges { end, face_of, start }
import ./mesh { Face, Model, Triangle, no_source }
import ./progress
import ./report { Hole, HoleReason, ListedRim, PatchedHole, Report }
import ./rims { Rim }
import ./surface { Surface }
import ./triangulate { Joined, Post, pair }

// What's to be done about one hole. `place` is its rim's in the report.
pub data Plan { place: Int, rim: Rim, verdict: Verdict }
pub type Verdict = patch(List<Triangle>) | leave(HoleReason)

pub fn patch_all(
  take surface: Surface,
  distance: F64,
  max_steps: Int,
  edit report: Report,
) -> Surface {
  proved require progress.is_settled(surface.model, report)
  claim progress.is_settled(result.model, report)

  all = surface.shells.flat_map(shell => rims.of(surface, shell))
  if all.is_empty() { return surface }

  report.rims =
    all.map(rim => ListedRim { vertices: rim.vertices(surface.model), closed_by: :nothing })

  places = holes_among(all, surface, edit report)
  if places.is_empty() { return surface }

  var allowed = Budget(max_steps)
  var plans = plan_patches(surface, all, places, edit allowed)

  // The check has a budget of its own, so that it can pass the patches that were found.
  allowed = Budget(max_steps)
  clearance.veto(edit plans, surface, distance, edit allowed)

  var model = surface.into_model()
  for plan in plans { carry_out(plan, edit model, edit report) }
  Surface(model)
}

// Reports the open sheets, and returns the places of the other shells' rims.
fn holes_among(all: [Rim], surface: Surface, edit report: Report) -> List<Int> {
  proved require progress.is_settled(surface.model, report)
  claim progress.is_settled(surface.model, report)

  shell_of = surface.shell_of_each_face()
  places = List.filled_by(all.size, place => place)
  var found = List<Int>()
  for number, own in places.group_by(place => shell_of[all[place].first_face()]) {
    shell = surface.shells[number]
    if bulk.of(surface, shell, own.map(place => all[place])).form is :sheet {
      report.problems.push(:open_sheet(shell.faces[0]))
    } else {
      found.extend(own)
    }
  }

  found
}

fn plan_patches(
  surface: Surface,
  all: [Rim],
  take places: List<Int>,
  edit allowed: Budget,
) -> List<Plan> {
  // Small holes go first, so that a huge one can't use up their share of the budget.
  places.sort_by_int(place => all[place].half_edges.size)

  var joined = edges_between_rims(surface.model, all), plans = List<Plan>()
  for place in places {
    rim = all[place]
    verdict = verdict_on(surface, rim, joined, edit allowed) catch _ { :leave(:too_complex) }
    if verdict is :patch(triangles) {
      for [a, b, c] in triangles { joined.extend([pair(a, b), pair(b, c), pair(c, a)]) }
    }

    plans.push(Plan { place, rim, verdict })
  }

  plans
}

fn edges_between_rims(model: Model, open_rims: [Rim]) -> Joined {
  var is_on_rim = List.filled(model.points.size, false), joined = Joined()
  for rim in open_rims {
    for half_edge in rim.half_edges { is_on_rim[start(model, half_edge)] = true }
  }

  for half_edge in 0..3 * model.faces.size {
    (from, to) = (start(model, half_edge), end(model, half_edge))
    if is_on_rim[from] and is_on_rim[to] { joined.add(pair(from, to)) }
  }

  joined
}

fn verdict_on(surface: Surface, rim: Rim, joined: Joined, edit allowed: Budget) -> Verdict {
  if rim.half_edges.any(half_edge => surface.links.is_crowded[half_edge]) {
    return :leave(:tangled)
  }

  // A patch's faces run against the rim.
  posts = rim.half_edges.reversed().map(half_edge => Post {
    vertex: end(surface.model, half_edge),
    point: surface.model.points[end(surface.model, half_edge)],
    beyond: surface.model.area_vector(face_of(half_edge)).normalize_or_zero(),
  })

  :patch(ears.fill(posts, joined, edit allowed) else return :leave(:tangled))
}

fn carry_out(plan: Plan, edit model: Model, edit report: Report) {
  require face_of(plan.rim.half_edges[0]) < model.faces.size
  proved require progress.is_settled(model, report)
  claim progress.is_settled(model, report)

  match plan.verdict {
    :patch(triangles) => {
      patch = PatchedHole {
        first_triangle: u32(model.faces.size),
        triangle_count: u32(triangles.size),
      }

      report.changes.push(:patched_hole(patch))
      report.rims[plan.place].closed_by = :patch(patch)

      for corners in triangles { model.faces.push(Face { corners, source: no_source }) }
    }
    :leave(reason) => report.problems.push(:hole(Hole {
      triangle: u32(face_of(plan.rim.half_edges[0])),
      edge_count: u32(plan.rim.half_edges.size),
      reason,
    }))
  }
}
