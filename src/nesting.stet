// Finds which shells lie inside which.

import vectors { vec3 }
import ./box_tree { Bounds, BoxTree, Item }
import ./budget { Budget, Exhausted }
import ./bulk { Bulk }
import ./geometry { Facet, Ray }
import ./mesh { Point }
import ./surface { Surface }

// Where a shell lies among the larger ones. Each case holds a shell's number.
pub type Placement =
  // Some of it is outside them all.
  | exposed
  // It's inside closed shells, of which this is the innermost, and it touches nothing.
  | nested(Int)
  // It's enclosed, but touches another shell or lies in one that leaks. This is the outermost.
  | entangled(Int)

// One ray is cast along each of these. They're askew, so as to miss the edges of a regular model.
const directions: List<Point> = [
  vec3(0.83, 0.41, 0.37),
  vec3(-0.79, -0.47, -0.31),
  vec3(-0.29, 0.89, -0.43),
  vec3(0.23, -0.97, 0.53),
  vec3(0.59, -0.19, -0.73),
  vec3(-0.61, 0.17, 0.71),
  vec3(0.13, 0.67, 0.91),
]

// What it costs to test a face against a ray or another face.
const steps_per_test = 32

pub type Nesting { surface: read Surface, bulks: [Bulk], shell_of_face: List<u32>, faces: BoxTree }

pub fn Nesting.new(surface: Surface, bulks: [Bulk]) -> Nesting {
  var items = List<Item>()
  for number, shell in surface.shells {
    if not bulks[number].has_an_inside() { continue }
    for face in shell.faces {
      items.push(Item { bounds: Bounds.of(surface.model.corner_points(face)), id: face })
    }
  }

  Nesting { surface, bulks, shell_of_face: surface.shell_of_each_face(), faces: BoxTree(items) }
}

pub fn Nesting.placement(self, shell: Int, edit budget: Budget) -> Placement fails Exhausted {
  var votes = Map<Int, Int>(), rays = 0, sealed_rays = 0
  faces = @surface.shells[shell].faces
  for at, direction in directions {
    [a, b, c] = @surface.model.corner_points(faces[at * faces.size / directions.size])
    ray = Ray(a + (b - a) * 0.31 + (c - a) * 0.37, direction)
    around = @shells_around(ray, @bulks[shell].size, edit budget) else continue
    rays += 1
    if around.any(other => @is_closed(other)) { sealed_rays += 1 }
    for other in around { votes.increment(other) }
  }

  // A ray can leave a shell through a hole, so one that has holes is judged by most of the rays.
  containers = votes.keys().filter(other => {
    if @is_closed(other) { sealed_rays == rays } else { 2 * votes[other] > rays }
  })

  innermost = containers.min_by(other => @bulks[other].size) else return :exposed
  outermost = containers.max_by(other => @bulks[other].size) else return :exposed
  is_clear = @is_closed(innermost) and not @touches_another(shell, edit budget)
  if is_clear { :nested(innermost) } else { :entangled(outermost) }
}

fn Nesting.is_closed(self, shell: Int) -> Bool { @bulks[shell].form is :closed }

// Returns the shells larger than `size` that the ray crosses an odd number of times, or none if it
// grazes one of them.
fn Nesting.shells_around(self, ray: Ray, size: F64, edit budget: Budget) -> List<Int>? {
  var around = Set<Int>(), is_grazing = false, tested = 0
  @faces.search(
    edit budget,
    bounds => ray.may_hit(bounds),
    face => {
      shell: Int = @shell_of_face[face]
      if @bulks[shell].size <= size { return true }

      tested += 1
      facet = Facet.of(@surface.model.corner_points(face)) else return true
      match ray.hit(facet) {
        :misses => {}
        :grazes => is_grazing = true
        :crosses => if not around.swap_remove(shell) { around.add(shell) }
      }

      not is_grazing
    },
  )

  budget.spend(steps_per_test * tested)
  if is_grazing { none } else { around.keys() }
}

fn Nesting.touches_another(self, shell: Int, edit budget: Budget) -> Bool {
  var is_touching = false
  for face in @surface.shells[shell].faces {
    own = Facet.of(@surface.model.corner_points(face)) else continue
    reach = Bounds.of(own.corners)
    @faces.search(
      edit budget,
      bounds => bounds.overlaps(reach),
      other => {
        if @shell_of_face[other] == shell { return true }
        facet = Facet.of(@surface.model.corner_points(other)) else return true
        is_touching = own.touches(facet)
        not is_touching
      },
      visit_steps: steps_per_test,
    )

    if is_touching { return true }
  }

  false
}
