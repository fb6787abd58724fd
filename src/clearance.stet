// Refuses patches that would change the design: those that cut through another surface, and those
// that would plug a bore.

import ./box_tree { Bounds, BoxTree, Item }
import ./budget { Budget, Exhausted }
import ./geometry { Facet }
import ./half_edges { end, face_of, rise, start }
import ./holes { Plan }
import ./mesh { Model, Point, Triangle, area_vector_of_loop }
import ./surface { Surface }

// A face of the model, or of a patch that's planned.
data Obstacle { corners: Triangle, shell: u32, plan: Int? = none }

// What's needed of a hole's rim.
data Outline {
  shell: u32,
  size: F64,
  // Surfaces that are nearer than this only touch.
  tolerance: F64,
  // The mean direction in which the faces along it lead away.
  lean: Point,
}

type Scene { model: read Model, outlines: List<Outline>, obstacles: List<Obstacle>, tree: BoxTree }

pub fn veto(edit plans: [Plan], surface: Surface, distance: F64, edit allowed: Budget) {
  scene = Scene(surface, plans, distance)
  for number, edit plan in plans {
    :patch(triangles) = plan.verdict else continue
    cuts = scene.cuts_a_new_shell(number, plan, triangles, edit allowed) catch _ {
      plan.verdict = :leave(:too_complex)
      continue
    }

    if cuts { plan.verdict = :leave(:blocked) }
  }

  for inner in 0..plans.size {
    outer = scene.ring_around(inner, plans[inner], edit allowed) catch _ {
      plans[inner].verdict = :leave(:too_complex)
      continue
    }

    if outer is some(number) {
      plans[inner].verdict = :leave(:ring_shaped)
      plans[number].verdict = :leave(:ring_shaped)
    }
  }
}

fn Scene.new(surface: Surface, plans: [Plan], distance: F64) -> Scene {
  from surface

  shells = surface.shell_of_each_face()
  var obstacles = List<Obstacle>(), outlines = List<Outline>()
  for number, face in surface.model.faces {
    obstacles.push(Obstacle { corners: face.corners, shell: shells[number] })
  }

  for number, plan in plans {
    shell = shells[face_of(plan.rim.half_edges[0])]
    size = Bounds.of(plan.rim.points(surface.model)).diagonal()
    var lean = Point.zero()
    for half_edge in plan.rim.half_edges {
      lean += rise(surface.model, half_edge).normalize_or_zero() / F64(plan.rim.half_edges.size)
    }

    // It has to cover rounding even if nothing is welded, and stay small if much is.
    tolerance = distance.clamp(1e-9 * size, 1e-3 * size)
    outlines.push(Outline { shell, size, tolerance, lean })
    if plan.verdict is :patch(triangles) {
      for corners in triangles { obstacles.push(Obstacle { corners, shell, plan: number }) }
    }
  }

  tree = BoxTree(List.filled_by(obstacles.size, id => {
    Item { bounds: Bounds.of(surface.model.points_of(obstacles[id].corners)), id }
  }))

  Scene { model: surface.model, outlines, obstacles, tree }
}

// Whether a patch cuts a shell that its rim doesn't. If the rim does too, the two parts already
// overlap, as a horn does with the head that it's stuck in, and the patch joins nothing new.
fn Scene.cuts_a_new_shell(
  self,
  number: Int,
  plan: Plan,
  patch: [Triangle],
  edit allowed: Budget,
) -> Bool {
  tolerance = @outlines[number].tolerance
  rim_edges = Map.of(plan.rim.half_edges, edge => (end(@model, edge), start(@model, edge)))
  var cut_by_patch = Set<u32>(), cut_by_rim = Set<u32>()
  for corners in patch {
    own = Facet.of(@model.points_of(corners)) else continue
    reach = Bounds.of(own.corners)
    @tree.search(
      edit allowed,
      bounds => bounds.overlaps(reach) and own.plane_divides_box(bounds, tolerance),
      id => {
        obstacle = @obstacles[id]
        if obstacle.plan == number or obstacle.corners.any(corner => rim_edges.has(corner)) {
          return true
        }

        other = Facet.of(@model.points_of(obstacle.corners)) else return true
        if own.cuts(other, tolerance) { cut_by_patch.add(obstacle.shell) }
        for side in 0..3 {
          is_on_rim = rim_edges.get(corners[side]) == corners[(side + 1) % 3]
          if is_on_rim and other.meets(own.corners[side], own.corners[(side + 1) % 3]) {
            cut_by_rim.add(obstacle.shell)
          }
        }

        true
      },
      visit_steps: 64,
    )
  }

  not cut_by_rim.has_all(cut_by_patch)
}

// Returns a larger hole whose patch this one's rim lies in, with the walls of both leading away on
// the same side. They're then the two edges of one missing ring, such as the end of a pipe.
fn Scene.ring_around(self, inner: Int, plan: Plan, edit allowed: Budget) -> Int? {
  // A slit is no bore.
  points = plan.rim.points(@model)
  if area_vector_of_loop(points).length() <= @outlines[inner].tolerance * @outlines[inner].size {
    return none
  }

  var around: Int? = none
  for point in points {
    outer = try @patch_under(point, inner, edit allowed)
    if around is some(earlier) and earlier != outer { return none }
    around = outer
  }

  around
}

// Walls lead away on the same side if the product of their slopes from a patch is more than this.
const least_shared_lean = 0.05

fn Scene.patch_under(self, point: Point, inner: Int, edit allowed: Budget) -> Int? {
  own = @outlines[inner]
  near = Bounds.of([point]).widened(own.tolerance)
  var found: Int? = none
  @tree.search(
    edit allowed,
    bounds => bounds.overlaps(near),
    id => {
      outer = @obstacles[id].plan else return true
      if @outlines[outer].size <= own.size + 2.0 * own.tolerance { return true }

      facet = Facet.of(@model.points_of(@obstacles[id].corners)) else return true

      // The two edges of a ring don't meet, as those of holes in parts that touch may.
      if facet.corners.has(point) { return true }

      shared_lean = own.lean.dot(facet.normal) * @outlines[outer].lean.dot(facet.normal)
      if shared_lean > least_shared_lean and facet.holds(point, own.tolerance) { found = outer }
      found is none
    },
    visit_steps: 16,
  )

  found
}
