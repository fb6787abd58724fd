// The surfaces that are in the way of a new patch or bridge.
//
// One rule holds for all of them: they mustn't cut a shell that their rims don't. If a rim does,
// the two parts already overlap, as a horn does with the head that it's stuck in, and nothing new
// is joined. `block_span` tests that for a span between several rims, and `block_patch` for the
// patch of one. They differ in these ways:
// - A span may be a great many long slivers, so each face near it is looked up in the span's own
//   frame. A patch may bend any way and has no such frame, so its triangles are looked up here.
// - A span is blocked by the faces at its own rims too, since a bridge may lead back through its
//   own wall. A patch isn't, since an uneven one runs close along them. README.md gives what that
//   costs, as the limit for a large bite.
// - A span's rims need only touch a shell, since they're only level to within a tolerance. A
//   patch's rim has to meet one of the faces that the patch comes to.
// - A shell can also pass through along its own edges, so that no triangle is cut. `block_span`
//   looks for that too. For a patch it's left to clearance.stet, which has to know which side such
//   a shell is on, to warn of one that's shut in.

import /src/common/box_tree { Bounds, BoxTree, Item }
import /src/common/budget { Budget, Exhausted }
import /src/common/geometry { Facet, Rod }
import /src/model/mesh { Model, Triangle }
import /src/model/surface { Surface }
import ./spans { Span, clear_of }

// A face of the model, or of something that's to be added to it.
pub data Obstacle {
  corners: Triangle,
  shell: u32,
  // If it's in the patch of one rim, this is the number of that patch's plan.
  plan: u32? = none,
}

pub type Obstacles {
  pub readonly model: read Model,
  // The model's faces come first, in their order.
  all: List<Obstacle> = [],
  // Each has over twice the items of the next, so they're few, and an item is seldom moved.
  trees: List<BoxTree> = [],
  shell_count: Int,
}

// Begins with the model's faces, and those that are `planned`.
pub fn Obstacles.new(surface: Surface, planned: [Obstacle] = []) -> Obstacles {
  from surface

  shell_of = surface.shell_of_each_face()
  var all = List.filled_by(shell_of.size, face => {
    Obstacle { corners: surface.model.faces[face].corners, shell: shell_of[face] }
  })

  all.extend(planned)
  var found = Obstacles { model: surface.model, shell_count: surface.shells.size }
  found.extend(all)
  found
}

pub fn Obstacles.shell_of(self, face: Int) -> u32 { @all[face].shell }

// A span counts as a shell of its own.
pub fn Obstacles.add(edit self, triangles: [Triangle]) {
  @extend(triangles.map(corners => Obstacle { corners, shell: u32(@shell_count) }))
  @shell_count += 1
}

fn Obstacles.extend(edit self, take more: List<Obstacle>) {
  var items = List.filled_by(more.size, at => {
    Item { bounds: Bounds.of(@model.points_of(more[at].corners)), id: @all.size + at }
  })

  @all.append(more)
  for last in reverse 0..@trees.size {
    if @trees[last].items.size > 2 * items.size { break }
    items.extend(@trees.remove(last).items)
  }

  @trees.push(BoxTree(items))
}

// Works as `BoxTree.search` does.
pub fn Obstacles.search(
  self,
  edit budget: Budget,
  may_hold: fn(Bounds) -> Bool,
  visit: fn(Obstacle) -> Bool,
  visit_steps: Size = box_tree.steps_per_visit,
) fails Exhausted {
  var goes_on = true
  for tree in @trees {
    tree.search(edit budget, may_hold, id => {
      goes_on = visit(@all[id])
      goes_on
    }, visit_steps)

    if not goes_on { return }
  }
}

fn Obstacles.near(self, span: Span, edit budget: Budget) -> List<Obstacle> {
  var found = List<Obstacle>()
  @search(
    edit budget,
    bounds => bounds.overlaps(span.bounds),
    obstacle => {
      found.push(obstacle)
      true
    },
  )

  found
}

// Whether a span lies on any face.
pub fn Obstacles.lie_on(self, span: Span, edit budget: Budget) -> Bool fails Exhausted {
  var is_found = false
  for obstacle in @near(span, edit budget) {
    other = span.frame.facet(@model.points_of(obstacle.corners)) else continue
    span.each_near(other, edit budget, (_, own) => {
      is_found = own.lies_on(other, span.tolerance)
      not is_found
    })

    if is_found { break }
  }

  is_found
}

// Whether a span cuts a shell that its rims don't. `rims` has their vertices, in order.
pub fn Obstacles.block_span(self, span: Span, rims: [List<u32>], edit budget: Budget) -> Bool
    fails Exhausted {
  on_a_rim = Set.of(rims.join([]))
  var cut = Set<u32>(), reached = Set<(u32, Int, Bool)>()
  for obstacle in @near(span, edit budget) {
    if cut.has(obstacle.shell) { continue }

    other = span.frame.facet(@model.points_of(obstacle.corners)) else continue
    is_at_a_rim = obstacle.corners.any(corner => on_a_rim.has(corner))
    span.each_near(other, edit budget, (number, own) => {
      if own.cuts(other, span.tolerance) { cut.add(obstacle.shell) }
      if is_at_a_rim { return true }

      // A shell can pass through along its own edges, though none of its triangles is cut.
      for is_above in [false, true] {
        height = span.tolerance * if is_above { clear_of } else { -clear_of }
        if not own.lifted(height).cuts(other, span.tolerance) { continue }

        reached.add((obstacle.shell, number, is_above))
        if reached.has((obstacle.shell, number, not is_above)) { cut.add(obstacle.shell) }
      }

      true
    })
  }

  not (cut.is_empty() or @shells_at(rims, span.tolerance, edit budget, on_a_rim).has_all(cut))
}

// Whether the patch of one rim cuts a shell that its rim doesn't. `plan` is its own plan's number,
// and `rim` has the vertices in order.
pub fn Obstacles.block_patch(
  self,
  patch: [Triangle],
  plan: u32,
  rim: [u32],
  tolerance: F64,
  edit budget: Budget,
) -> Bool fails Exhausted {
  // A patch's faces run against its rim.
  var rim_edges = Map<u32, u32>()
  for at, vertex in rim { rim_edges[rim[(at + 1) % rim.size]] = vertex }

  var cut_by_patch = Set<u32>(), cut_by_rim = Set<u32>()
  for corners in patch {
    own = Facet.of(@model.points_of(corners)) else continue
    reach = Bounds.of(own.corners)
    @search(
      edit budget,
      bounds => bounds.overlaps(reach) and own.plane_divides_box(bounds, tolerance),
      obstacle => {
        if obstacle.plan == plan or obstacle.corners.any(corner => rim_edges.has(corner)) {
          return true
        }

        other = Facet.of(@model.points_of(obstacle.corners)) else return true
        if own.cuts(other, tolerance) { cut_by_patch.add(obstacle.shell) }
        for side in 0..3 {
          is_on_rim = rim_edges.get(corners[side]) == corners[(side + 1) % 3]
          if is_on_rim and other.meets(own.corners[side], own.corners[(side + 1) % 3]) {
            cut_by_rim.add(obstacle.shell)
          }
        }

        true
      },
      visit_steps: 64,
    )
  }

  not cut_by_rim.has_all(cut_by_patch)
}

// Returns the shells that some rims touch or pass through. A rim always touches its own shell,
// which would let a span cut that. So a face doesn't count just for being joined at a vertex in
// `ignored`.
pub fn Obstacles.shells_at(
  self,
  rims: [List<u32>],
  tolerance: F64,
  edit budget: Budget,
  ignored: Set<u32> = Set(),
  visit_steps: Size = box_tree.steps_per_visit,
) -> Set<u32> fails Exhausted {
  var shells = Set<u32>()
  for rim in rims {
    for at, first in rim {
      last = rim[(at + 1) % rim.size]
      (from, to) = (@model.points[first], @model.points[last])
      near = Rod(from, to, tolerance)
      @search(
        edit budget,
        bounds => near.may_hit(bounds),
        obstacle => {
          if [first, last].any(end => obstacle.corners.has(end) and ignored.has(end)) {
            return true
          }

          other = Facet.of(@model.points_of(obstacle.corners)) else return true
          is_apart = not obstacle.corners.any(corner => ignored.has(corner))
          if other.meets(from, to) or (is_apart and other.is_beside(from, tolerance)) {
            shells.add(obstacle.shell)
          }

          true
        },
        visit_steps,
      )
    }
  }

  shells
}
