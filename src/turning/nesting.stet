// Finds which shells lie inside which.

import vectors { vec3 }
import /src/common/box_tree { Bounds, BoxTree, Item }
import /src/common/budget { Budget, Exhausted }
import /src/common/geometry { Facet, Ray }
import /src/model/bulk { Bulk }
import /src/model/mesh { Point }
import /src/model/surface { Surface }

// Where a shell lies among the others. Shells are given by their numbers.
pub type Placement =
  // Some of it is outside them all.
  | exposed
  // It's inside these closed shells, smallest first, and it touches nothing.
  | nested(List<Int>)
  // Larger closed shells seem to enclose it, but it touches another. This is the largest of them.
  | touching(Int)
  // It takes smaller shells to cover it. These are some of the shells that do.
  | buried(List<Int>)
  // It has leaks around it. This is the largest of the shells around it.
  | entangled(Int)
  // Testing it would have taken too long. This is the largest shell of all.
  | untested(Int)

// The shell that it's directly inside, or one that's around it if that isn't known.
pub fn Placement.holder(self) -> Int? {
  match self {
    :exposed | :untested(_) => none
    :nested(around) | :buried(around) => around[0]
    :touching(outer) | :entangled(outer) => outer
  }
}

// A ray is cast each way along each of these, so a plane that passes a shell stops only half of
// them. They're askew, so as to miss the edges of a regular model.
const axes: List<Point> = [
  vec3(0.83, 0.41, 0.37),
  vec3(-0.29, 0.89, -0.43),
  vec3(0.59, -0.19, -0.73),
  vec3(-0.31, -0.47, -0.91),
]

pub const sample_count = 2 * axes.size

fn direction_of(sample: Int) -> Point {
  if sample < axes.size { axes[sample] } else { -axes[sample - axes.size] }
}

// What it costs to test a face against a ray or another face.
const steps_per_test = 32

pub type Nesting {
  pub readonly surface: read Surface,
  pub readonly bulks: [Bulk],
  shell_of_face: List<u32>,
  faces: BoxTree,
  has_leaks: Bool,
}

pub fn Nesting.new(surface: Surface, bulks: [Bulk]) -> Nesting {
  var items = List<Item>()
  for number, shell in surface.shells {
    if bulks[number].form is :flat | :stray { continue }
    for face in shell.faces {
      items.push(Item { bounds: Bounds.of(surface.model.corner_points(face)), id: face })
    }
  }

  Nesting {
    surface,
    bulks,
    shell_of_face: surface.shell_of_each_face(),
    faces: BoxTree(items),
    has_leaks: bulks.any(measured => measured.may_leak()),
  }
}

// The samples are spread over the shell.
pub fn Nesting.sampled_face(self, shell: Int, sample: Int) -> [Point; 3] {
  faces = @surface.shells[shell].faces
  @surface.model.corner_points(faces[sample * faces.size / sample_count])
}

// Places a shell among those that are larger or that leak, so it's never found to be `buried`.
pub fn Nesting.placement(self, shell: Int, edit budget: Budget) -> Placement fails Exhausted {
  var crossed = Set<Int>(), rays = 0, sealed_rays = 0, leaky_rays = 0, cupped_rays = 0
  for sample in 0..sample_count {
    [a, b, c] = @sampled_face(shell, sample)
    ray = Ray(a + (b - a) * 0.31 + (c - a) * 0.37, direction_of(sample))
    around = @shells_around(ray, shell, @bulks[shell].size, _ => true, edit budget) else continue
    if around.is_empty() and not @has_leaks { return :exposed }

    rays += 1
    if around.any(other => @is_closed(other)) { sealed_rays += 1 }
    if around.count(other => not @is_closed(other)) % 2 == 1 { leaky_rays += 1 }
    if around.any(other => @could_cup(other, shell)) { cupped_rays += 1 }
    crossed.extend(around)
  }

  // A wall that leaks may be in many pieces, and lets some rays out. So its pieces are counted
  // together, and most of the rays are enough. If it's one large piece, a quarter of them are.
  outermost = crossed.keys().max_by(other => @bulks[other].size) else return :exposed
  if 2 * leaky_rays > rays or 4 * cupped_rays >= rays { return :entangled(outermost) }
  if sealed_rays < rays { return :exposed }
  if @touches_another(shell, edit budget) { return :touching(outermost) }

  :nested(crossed.keys().filter(other => @is_closed(other)).sorted_by(other => @bulks[other].size))
}

fn Nesting.is_closed(self, shell: Int) -> Bool { @bulks[shell].form is :closed }

fn Nesting.could_cup(self, outer: Int, inner: Int) -> Bool {
  @bulks[outer].is_cup() and @bulks[outer].size > @bulks[inner].size
}

// Returns the shells that a point is inside, whatever their size, apart from `inner`. Walls that
// leak count if they stop a quarter of the rays.
pub fn Nesting.shells_holding(self, point: Point, inner: Int, edit budget: Budget) -> List<Int>
    fails Exhausted {
  var cups = Set<Int>(), rays = 0, cupped_rays = 0
  for sample in 0..sample_count {
    ray = Ray(point, direction_of(sample))
    around = @shells_around(ray, inner, 0.0, _ => true, edit budget) else continue
    closed = around.filter(other => @is_closed(other))
    if not closed.is_empty() or not @has_leaks { return closed }

    rays += 1
    crossed = around.filter(other => @bulks[other].is_cup())
    if not crossed.is_empty() { cupped_rays += 1 }
    cups.extend(crossed)
  }

  if 4 * cupped_rays >= rays { cups.keys() } else { [] }
}

// Returns the shells that a point is inside, apart from `inner`, by one ray that stops at the edge
// of `reach`. So it's right only about the shells that lie within that.
pub fn Nesting.shells_holding_within(
  self,
  reach: Bounds,
  point: Point,
  inner: Int,
  edit budget: Budget,
) -> List<Int> fails Exhausted {
  for sample in 0..sample_count {
    ray = Ray(point, direction_of(sample))
    around = @shells_around(ray, inner, 0.0, bounds => bounds.overlaps(reach), edit budget)
    if around is some(shells) { return shells }
  }

  // Every ray grazes, so the point is on a surface.
  []
}

// Returns the other shells that the ray starts inside, leaving out closed ones that are no larger
// than `size`. Returns none if it grazes one of them.
fn Nesting.shells_around(
  self,
  ray: Ray,
  inner: Int,
  size: F64,
  is_in_reach: fn(Bounds) -> Bool,
  edit budget: Budget,
) -> List<Int>? {
  var depths = Map<Int, Int>(), is_grazing = false, tested = 0
  @faces.search(
    edit budget,
    bounds => is_in_reach(bounds) and ray.may_hit(bounds),
    face => {
      shell: Int = @shell_of_face[face]
      is_too_small = @is_closed(shell) and @bulks[shell].size <= size
      if shell == inner or is_too_small { return true }

      tested += 1
      facet = Facet.of(@surface.model.corner_points(face)) else return true
      match ray.hit(facet) {
        :misses => {}
        :grazes => is_grazing = true
        :enters => depths.get_or_insert(shell, 0) -= 1
        :leaves => depths.get_or_insert(shell, 0) += 1
      }

      not is_grazing
    },
  )

  budget.spend(steps_per_test * tested)
  if is_grazing { return none }

  // A shell that passes through itself wraps some points twice. A one-sided shell has no front or
  // back, so there the crossings can only be counted.
  depths.retain((shell, depth) => {
    if @bulks[shell].form is :one_sided { depth % 2 != 0 } else { depth != 0 }
  })

  depths.keys()
}

fn Nesting.touches_another(self, shell: Int, edit budget: Budget) -> Bool {
  for face in @surface.shells[shell].faces {
    own = Facet.of(@surface.model.corner_points(face)) else continue
    touched = @first_facet(shell, Bounds.of(own.corners), other => own.touches(other), edit budget)
    if touched is not none { return true }
  }

  false
}

// Returns a face that reaches the box and is wanted, of some other shell that has an inside.
pub fn Nesting.first_facet(
  self,
  shell: Int,
  reach: Bounds,
  is_wanted: fn(Facet) -> Bool,
  edit budget: Budget,
) -> Facet? fails Exhausted {
  var found: Facet? = none
  @faces.search(
    edit budget,
    bounds => bounds.overlaps(reach),
    other => {
      other_shell = @shell_of_face[other]
      if other_shell == shell or not @bulks[other_shell].has_an_inside() { return true }

      facet = Facet.of(@surface.model.corner_points(other)) else return true
      if is_wanted(facet) { found = facet }
      found is none
    },
    visit_steps: steps_per_test,
  )

  found
}
