// Refuses patches that would change the design: those that cut through another surface, and those
// that would plug a bore. It also warns of those that shut another part in.

import ./box_tree { Bounds, BoxTree, Item }
import ./budget { Budget, Exhausted }
import ./bulk
import ./geometry { Facet }
import ./half_edges { face_of, point_at, start }
import ./holes { Plan }
import ./mesh { Model, Point, Triangle, area_vector_of, area_vector_of_loop }
import ./obstacles { Obstacle, Obstacles }
import ./report { Problem }
import ./rims { Rim }
import ./surface { Surface }

// What's needed of a hole's rim.
data Outline {
  shell: u32,
  size: F64,
  // Surfaces that are nearer than this only touch.
  tolerance: F64,
  // The mean direction in which the faces along it lead away.
  lean: Point,
  // Whether its shell faces inward, as its patch then does.
  is_inside_out: Bool,
  // Whether the faces along it lie flat within it, so that its patch would lie back on them.
  is_a_flange: Bool,
}

// `volume` is the shell's, and `distance` is the welding distance.
fn Outline.new(model: Model, rim: Rim, shell: u32, volume: F64, distance: F64) -> Outline {
  points = rim.points(model)
  size = Bounds.of(points).diagonal()
  lean = rim.lean(model)
  var facing = Point.zero()
  for half_edge in rim.half_edges {
    facing += model.area_vector(face_of(half_edge)).normalize_or_zero() / F64(points.size)
  }

  tolerance = geometry.tolerance_at(size, distance)
  is_a_flange = facing.dot(area_vector_of_loop(points).normalize_or_zero()) > 0.999
  Outline { shell, size, tolerance, lean, is_inside_out: volume < 0.0, is_a_flange }
}

type Scene {
  model: read Model,
  outlines: List<Outline>,
  obstacles: Obstacles,
  // The model's vertices. Each one's id is a corner that's at it.
  vertices: BoxTree,
}

pub fn veto(edit plans: [Plan], surface: Surface, distance: F64, edit allowed: Budget) {
  scene = Scene(surface, plans, distance)
  for number, edit plan in plans {
    :patch(triangles) = plan.verdict else continue
    found = scene.clearance_of(number, plan, triangles, edit allowed) catch _ {
      plan.verdict = :leave(:too_complex)
      continue
    }

    match found {
      :blocked => plan.verdict = :leave(:blocked)
      :clear(shut_in) => plan.shut_in = shut_in
    }
  }

  for inner in 0..plans.size {
    outer = scene.ring_around(inner, plans[inner], edit allowed) catch _ {
      plans[inner].verdict = :leave(:too_complex)
      continue
    }

    if outer is some(number) {
      plans[inner].verdict = :leave(:ring_shaped)
      plans[number].verdict = :leave(:ring_shaped)
    }
  }
}

// A part that a patch shuts in may have been free, as a pin is in a bore. Each is named once.
pub fn warnings(plans: [Plan], surface: Surface) -> List<Problem> {
  laid = plans.filter(plan => not plan.shut_in.is_empty() and plan.verdict is :patch(_))
  Set.of(laid.flat_map(plan => copy plan.shut_in)).filter_map(number => {
    shell = surface.shells[number]
    if not bulk.of(surface, shell, rims.of(surface, shell)).has_an_inside() { return none }
    Problem.unsure_if_hollow(shell.faces[0])
  })
}

fn Scene.new(surface: Surface, plans: [Plan], distance: F64) -> Scene {
  from surface

  (shells, bulks) = (surface.shell_of_each_face(), bulk.of_each(surface))
  var planned = List<Obstacle>(), outlines = List<Outline>()
  for number, plan in plans {
    shell = shells[face_of(plan.rim.half_edges[0])]
    outlines.push(Outline(surface.model, plan.rim, shell, bulks[shell].volume, distance))
    if plan.verdict is :patch(triangles) {
      for corners in triangles { planned.push(Obstacle { corners, shell, plan: number }) }
    }
  }

  obstacles = Obstacles(surface, planned)
  Scene { model: surface.model, outlines, obstacles, vertices: vertex_tree(surface.model) }
}

fn vertex_tree(model: Model) -> BoxTree {
  var is_seen = List.filled(model.points.size, false), items = List<Item>()
  for corner in 0..3 * model.faces.size {
    if replace(edit is_seen[start(model, corner)], true) { continue }
    items.push(Item { bounds: Bounds.of([point_at(model, corner)]), id: corner })
  }

  BoxTree(items)
}

// A patch that's clear has the shells that it shuts in.
type Clearance = blocked | clear(List<u32>)

fn Scene.clearance_of(
  self,
  number: Int,
  plan: Plan,
  patch: [Triangle],
  edit allowed: Budget,
) -> Clearance {
  (outline, rim) = (@outlines[number], plan.rim.vertices(@model))
  if @obstacles.block_patch(patch, number, rim, outline.tolerance, edit allowed) {
    return if @mends_a_cut(outline, patch) { :clear([]) } else { :blocked }
  }

  // A shell that goes on to both sides passes through the patch, though no triangle may be cut.
  (outside, inside) = @shells_from_vertices(outline, patch, edit allowed)
  if inside.is_empty() { return :clear([]) }

  at_rim = @obstacles.shells_at([rim], outline.tolerance, edit allowed, visit_steps: 32)
  apart = inside.difference(at_rim)
  if outside.has_any(apart) { :blocked } else { :clear(apart.keys()) }
}

// Whether a patch only fills the slit along a triangle that was cut for nothing, by the edge of a
// part that lies against it. Its slivers may face any way, but they reach no farther than its rim.
fn Scene.mends_a_cut(self, outline: Outline, patch: [Triangle]) -> Bool {
  var area = 0.0
  for corners in patch { area += area_vector_of(@model.points_of(corners)).length() }
  area <= outline.tolerance * outline.size
    and patch.any(corners => corners.any(corner => @model.is_added(corner)))
}

// Returns the other shells that have vertices on a patch and go on from them to the outside of its
// shell, and then those that go on to the inside.
fn Scene.shells_from_vertices(
  self,
  outline: Outline,
  patch: [Triangle],
  edit allowed: Budget,
) -> (Set<u32>, Set<u32>) {
  var above = Set<u32>(), below = Set<u32>()
  for corners in patch {
    own = Facet.of(@model.points_of(corners)) else continue
    for vertex in @vertices_on(own, outline, edit allowed) {
      spot = Bounds.of([@model.points[vertex]])
      @obstacles.search(
        edit allowed,
        bounds => bounds.overlaps(spot),
        obstacle => {
          if not obstacle.corners.has(vertex) { return true }

          for point in @model.points_of(obstacle.corners) {
            if own.height_of(point) > outline.tolerance { above.add(obstacle.shell) }
            if own.height_of(point) < -outline.tolerance { below.add(obstacle.shell) }
          }

          true
        },
      )
    }
  }

  if outline.is_inside_out { (below, above) } else { (above, below) }
}

// Returns the other shells' vertices that lie on a triangle of a hole's patch.
fn Scene.vertices_on(self, own: Facet, outline: Outline, edit allowed: Budget) -> List<u32> {
  reach = Bounds.of(own.corners).widened(outline.tolerance)
  var found = List<u32>()
  @vertices.search(
    edit allowed,
    bounds => bounds.overlaps(reach)
      and own.plane_divides_box(bounds.widened(outline.tolerance), 0.0),
    corner => {
      is_foreign = @obstacles.shell_of(face_of(corner)) != outline.shell
      if is_foreign and own.holds(point_at(@model, corner), outline.tolerance) {
        found.push(start(@model, corner))
      }

      true
    },
  )

  found
}

// Returns a larger hole whose patch this one's rim lies in, as the mouth of a bore. They're then
// the two edges of one missing ring, such as the end of a pipe.
fn Scene.ring_around(self, inner: Int, plan: Plan, edit allowed: Budget) -> Int? {
  // A slit is no bore.
  points = plan.rim.points(@model)
  if area_vector_of_loop(points).length() <= @outlines[inner].tolerance * @outlines[inner].size {
    return none
  }

  var around: Int? = none
  for point in points {
    outer = try @patch_under(point, inner, edit allowed)
    if around is some(earlier) and earlier != outer { return none }
    around = outer
  }

  around
}

// A slope from a patch, or the product of two, counts as level unless it's more than this.
const least_slope = 0.05

// Whether a rim that lies in a larger hole's patch is the inner edge of a ring, and not a hole in a
// part that stands on that patch.
fn Outline.makes_a_ring(self, outer: Outline, patch: Facet) -> Bool {
  if @shell == outer.shell or @is_a_flange { return true }

  // Its walls have to lead into the outer shell, or the way that the outer walls do.
  slope = @lean.dot(patch.normal)
  inward_slope = if outer.is_inside_out { slope } else { -slope }
  max(inward_slope, slope * outer.lean.dot(patch.normal)) > least_slope
}

fn Scene.patch_under(self, point: Point, inner: Int, edit allowed: Budget) -> Int? {
  own = @outlines[inner]
  near = Bounds.of([point]).widened(own.tolerance)
  var found: Int? = none
  @obstacles.search(
    edit allowed,
    bounds => bounds.overlaps(near),
    obstacle => {
      outer = obstacle.plan else return true
      if @outlines[outer].size <= own.size + 2.0 * own.tolerance { return true }

      facet = Facet.of(@model.points_of(obstacle.corners)) else return true

      // The two edges of a ring don't meet, as those of holes in parts that touch may.
      if facet.corners.has(point) { return true }

      if own.makes_a_ring(@outlines[outer], facet) and facet.holds(point, own.tolerance) {
        found = outer
      }

      found is none
    },
    visit_steps: 16,
  )

  found
}
