// Patches holes, and says why it leaves any open.

import ./budget { Budget }
import ./bulk
import ./clearance
import ./ears
import ./half_edges { end, face_of, start }
import ./mesh { Face, Model, Triangle, no_source }
import ./progress
import ./report { Hole, HoleReason, PatchedHole, Report }
import ./rims { Rim }
import ./surface { Surface }
import ./triangulate { Joined, Post, pair }

// What's to be done about one hole.
pub data Plan { rim: Rim, verdict: Verdict }
pub type Verdict = patch(List<Triangle>) | leave(HoleReason)

pub fn patch_all(
  take surface: Surface,
  distance: F64,
  max_steps: Int,
  edit report: Report,
) -> Surface {
  proved require progress.is_settled(surface.model, report)
  claim progress.is_settled(result.model, report)

  var open_rims = List<Rim>()
  for shell in surface.shells {
    shell_rims = rims.of(surface, shell)
    if shell_rims.is_empty() { continue }

    if bulk.of(surface, shell, shell_rims).form is :sheet {
      report.problems.push(:open_sheet(shell.faces[0]))
    } else {
      open_rims.append(shell_rims)
    }
  }

  if open_rims.is_empty() { return surface }

  var allowed = Budget(max_steps)
  var plans = plan_patches(surface, open_rims, edit allowed)

  // The check has a budget of its own, so that it can pass the patches that were found.
  allowed = Budget(max_steps)
  clearance.veto(edit plans, surface, distance, edit allowed)

  var model = surface.into_model()
  for plan in plans { carry_out(plan, edit model, edit report) }
  Surface(model)
}

fn plan_patches(surface: Surface, take open_rims: List<Rim>, edit allowed: Budget) -> List<Plan> {
  // Small holes go first, so that a huge one can't use up their share of the budget.
  open_rims.sort_by_int(rim => rim.half_edges.size)

  var joined = edges_between_rims(surface.model, open_rims), plans = List<Plan>()
  for rim in take open_rims {
    verdict = verdict_on(surface, rim, joined, edit allowed) catch _ { :leave(:too_complex) }
    if verdict is :patch(triangles) {
      for [a, b, c] in triangles { joined.extend([pair(a, b), pair(b, c), pair(c, a)]) }
    }

    plans.push(Plan { rim, verdict })
  }

  plans
}

fn edges_between_rims(model: Model, open_rims: [Rim]) -> Joined {
  var is_on_rim = List.filled(model.points.size, false), joined = Joined()
  for rim in open_rims {
    for half_edge in rim.half_edges { is_on_rim[start(model, half_edge)] = true }
  }

  for half_edge in 0..3 * model.faces.size {
    (from, to) = (start(model, half_edge), end(model, half_edge))
    if is_on_rim[from] and is_on_rim[to] { joined.add(pair(from, to)) }
  }

  joined
}

fn verdict_on(surface: Surface, rim: Rim, joined: Joined, edit allowed: Budget) -> Verdict {
  if rim.half_edges.any(half_edge => surface.links.is_crowded[half_edge]) {
    return :leave(:tangled)
  }

  // A patch's faces run against the rim.
  posts = rim.half_edges.reversed().map(half_edge => Post {
    vertex: end(surface.model, half_edge),
    point: surface.model.points[end(surface.model, half_edge)],
    beyond: surface.model.area_vector(face_of(half_edge)).normalize_or_zero(),
  })

  :patch(ears.fill(posts, joined, edit allowed) else return :leave(:tangled))
}

fn carry_out(plan: Plan, edit model: Model, edit report: Report) {
  require face_of(plan.rim.half_edges[0]) < model.faces.size
  proved require progress.is_settled(model, report)
  claim progress.is_settled(model, report)

  match plan.verdict {
    :patch(triangles) => {
      report.changes.push(:patched_hole(PatchedHole {
        first_triangle: u32(model.faces.size),
        triangle_count: u32(triangles.size),
      }))

      for corners in triangles { model.faces.push(Face { corners, source: no_source }) }
    }
    :leave(reason) => report.problems.push(:hole(Hole {
      triangle: u32(face_of(plan.rim.half_edges[0])),
      edge_count: u32(plan.rim.half_edges.size),
      reason,
    }))
  }
}
