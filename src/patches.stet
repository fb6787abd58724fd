// Chooses the patch for a hole of one rim. The smoothest one suits most holes, but it may spill out
// of a flat one to line up with sloped walls.

import math
import ./budget { Budget, Exhausted }
import ./delaunay
import ./ears
import ./geometry { Frame }
import ./mesh { Model, Triangle, area_vector_of }
import ./outlines { Outline }
import ./triangulate { Joined, Post }

// A rim that's no thicker than this share of its size is only warped.
const most_warp = 0.05

// Returns none if the rim is too tangled. `posts` runs against the outline.
pub fn choose(
  model: Model,
  posts: [Post],
  outline: Outline,
  joined: Joined,
  edit budget: Budget,
) -> List<Triangle>? fails Exhausted {
  smooth = ears.fill(copy posts, joined, edit budget)
  if outline.thickness > max(2.0 * outline.slack, most_warp * outline.bounds.diagonal()) {
    return smooth
  }

  // In a rim that isn't quite flat, a triangle that stands on edge may be a wall that was lost.
  frame = Frame(outline.frame.origin, -outline.frame.normal)
  tolerance = max(outline.tolerance, geometry.blur_of(outline.bounds.low, outline.bounds.high))
  is_flat = outline.thickness <= 2.0 * tolerance
  if smooth is some(found) and all_face(found, model, frame, if is_flat { 0.5 } else { -0.5 }) {
    return smooth
  }

  ring = posts.map(post => post.vertex)
  level = delaunay.fill([ring], vertex => frame.locate(model.points[vertex]), edit budget)
  if level is some(found) and not triangulate.repeats_an_edge(found, joined) {
    return if is_flat { level } else { smaller(smooth, level, model) }
  }

  if not is_flat or smooth is none { return smooth }

  // The rim meets itself, or the model has an edge across it. If that forces a spill, it stays
  // open.
  least = try smaller(smooth, ears.fill(triangulate.bare(posts), joined, edit budget), model)
  spill = area_of(least, model) - outline.area
  if level is none or spill <= tolerance * outline.bounds.diagonal() { least } else { none }
}

// Whether each triangle's normal has more than this much along a frame's z.
fn all_face(triangles: [Triangle], model: Model, frame: Frame, least: F64) -> Bool {
  triangles.all(corners => {
    area_vector_of(model.points_of(corners)).normalize_or_zero().dot(frame.normal) > least
  })
}

fn area_of(triangles: [Triangle], model: Model) -> F64 {
  math.sum(triangles.map(corners => area_vector_of(model.points_of(corners)).length()))
}

// The patch that has less area, or the first if they're alike.
fn smaller(
  take one: List<Triangle>?,
  take other: List<Triangle>?,
  model: Model,
) -> List<Triangle>? {
  some(first) = one else return other
  some(second) = other else return one
  if area_of(second, model) < (1.0 - 1e-9) * area_of(first, model) { other } else { one }
}
