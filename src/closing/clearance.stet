// Refuses the patch of one rim if it would cut through another surface, and warns of one that shuts
// another part in.

import /src/common/box_tree { Bounds, BoxTree, Item }
import /src/common/budget { Budget }
import /src/common/geometry { Facet }
import /src/model/bulk
import /src/model/half_edges { face_of, point_at, start }
import /src/model/mesh { Model, Triangle, area_vector_of }
import /src/model/rims
import /src/model/surface { Surface }
import /src/report { Problem }
import ./obstacles { Obstacles }
import ./plans { Plan }

type Scene {
  model: read Model,
  obstacles: read Obstacles,
  // The model's vertices. Each one's id is a corner that's at it.
  vertices: BoxTree,
}

pub fn veto_cuts(edit plans: [Plan], obstacles: Obstacles, edit allowed: Budget) {
  scene = Scene { model: obstacles.model, obstacles, vertices: vertex_tree(obstacles.model) }
  for number, edit plan in plans {
    :patch(triangles) = plan.verdict else continue
    found = scene.clearance_of(u32(number), plan, triangles, edit allowed) catch _ {
      plan.verdict = :leave(:too_complex)
      continue
    }

    match found {
      :blocked => plan.verdict = :leave(:blocked)
      :clear(shut_in) => plan.shut_in = shut_in
    }
  }
}

// A part that a patch shuts in may have been free, as a pin is in a bore. Each is named once.
pub fn warnings(plans: [Plan], surface: Surface) -> List<Problem> {
  laid = plans.filter(plan => not plan.shut_in.is_empty() and plan.verdict is :patch(_))
  Set.of(laid.flat_map(plan => copy plan.shut_in)).filter_map(number => {
    shell = surface.shells[number]
    if not bulk.of(surface, shell, rims.of(surface, shell)).has_an_inside() { return none }
    Problem.unsure_if_hollow(shell.faces[0])
  })
}

fn vertex_tree(model: Model) -> BoxTree {
  var is_seen = List.filled(model.points.size, false), items = List<Item>()
  for corner in 0..3 * model.faces.size {
    if replace(edit is_seen[start(model, corner)], true) { continue }
    items.push(Item { bounds: Bounds.of([point_at(model, corner)]), id: corner })
  }

  BoxTree(items)
}

// A patch that's clear has the shells that it shuts in.
type Clearance = blocked | clear(List<u32>)

fn Scene.clearance_of(
  self,
  number: u32,
  plan: Plan,
  patch: [Triangle],
  edit allowed: Budget,
) -> Clearance {
  (rim, tolerance) = (plan.rim.vertices(@model), plan.outline.tolerance)
  if @obstacles.block_patch(patch, number, rim, tolerance, edit allowed) {
    return if @mends_a_cut(plan, patch) { :clear([]) } else { :blocked }
  }

  // A shell that goes on to both sides passes through the patch, though no triangle may be cut.
  (outside, inside) = @shells_from_vertices(plan, patch, edit allowed)
  if inside.is_empty() { return :clear([]) }

  // Its visits cost more steps than a span's do, though the work is the same. Changing either would
  // change where the stage gives up.
  at_rim = @obstacles.shells_at([rim], tolerance, edit allowed, visit_steps: 32)
  apart = inside.difference(at_rim)
  if outside.has_any(apart) { :blocked } else { :clear(apart.keys()) }
}

// Whether a patch only fills the slit along a triangle that was cut for nothing, by the edge of a
// part that lies against it. Its slivers may face any way, but they reach no farther than its rim.
fn Scene.mends_a_cut(self, plan: Plan, patch: [Triangle]) -> Bool {
  var area = 0.0
  for corners in patch { area += area_vector_of(@model.points_of(corners)).length() }
  plan.outline.is_negligible(area)
    and patch.any(corners => corners.any(corner => @model.is_added(corner)))
}

// Returns the other shells that have vertices on a patch and go on from them to the outside of its
// shell, and then those that go on to the inside.
fn Scene.shells_from_vertices(
  self,
  plan: Plan,
  patch: [Triangle],
  edit allowed: Budget,
) -> (Set<u32>, Set<u32>) {
  tolerance = plan.outline.tolerance
  var above = Set<u32>(), below = Set<u32>()
  for corners in patch {
    own = Facet.of(@model.points_of(corners)) else continue
    for vertex in @vertices_on(own, plan, edit allowed) {
      spot = Bounds.of([@model.points[vertex]])
      @obstacles.search(
        edit allowed,
        bounds => bounds.overlaps(spot),
        obstacle => {
          if not obstacle.corners.has(vertex) { return true }

          for point in @model.points_of(obstacle.corners) {
            if own.height_of(point) > tolerance { above.add(obstacle.shell) }
            if own.height_of(point) < -tolerance { below.add(obstacle.shell) }
          }

          true
        },
      )
    }
  }

  if plan.is_inside_out { (below, above) } else { (above, below) }
}

// Returns the other shells' vertices that lie on a triangle of a hole's patch.
fn Scene.vertices_on(self, own: Facet, plan: Plan, edit allowed: Budget) -> List<u32> {
  tolerance = plan.outline.tolerance
  reach = Bounds.of(own.corners).widened(tolerance)
  var found = List<u32>()
  @vertices.search(
    edit allowed,
    bounds => bounds.overlaps(reach) and own.plane_divides_box(bounds.widened(tolerance), 0.0),
    corner => {
      is_foreign = @obstacles.shell_of(face_of(corner)) != plan.shell
      if is_foreign and own.holds(point_at(@model, corner), tolerance) {
        found.push(start(@model, corner))
      }

      true
    },
  )

  found
}
