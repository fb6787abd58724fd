// Chooses the patch for a hole of one rim. The smoothest one suits most holes. But it may spill out
// of a flat one to line up with sloped walls, and it misses the way across a long slit.

import math
import ./budget { Budget, Exhausted }
import ./delaunay
import ./ears
import ./geometry { Frame }
import ./mesh { Model, Point, Triangle, area_vector_of }
import ./spans { Span }
import ./outlines { Outline }
import ./slits
import ./triangulate { Joined, Post, pair }

pub type Site { model: read Model, posts: [Post], outline: read Outline, joined: read Joined }

// `posts` runs against the outline.
pub fn Site.new(model: Model, posts: [Post], outline: Outline, joined: Joined) -> Site {
  from model, posts, outline, joined

  Site { model, posts, outline, joined }
}

// Two normals whose product is less than this face opposite ways.
const backward = -0.5

// Returns none if the rim is too tangled.
pub fn Site.patch(self, edit budget: Budget) -> List<Triangle>? fails Exhausted {
  if @is_flat() { return @smooth_patch(edit budget) }
  if @posts.size <= ears.short_loop { return @short_patch(edit budget) }

  across = slits.fill(@posts, @joined, edit budget) else return @smooth_patch(edit budget)
  if @is_a_slit(@area_of(across)) and not @folds(across) { return across }
  if @smooth_patch(edit budget) is some(smooth) { return @smaller(smooth, across) }

  span = Span(@model, across, @outline.frame, @tolerance())
  if span.cuts_itself(edit budget) { none } else { across }
}

// A hole is surely a slit if its mean width is no more than this share of its size.
const widest_slit = 0.025

fn Site.is_a_slit(self, area: F64) -> Bool {
  2.0 * area <= widest_slit * @outline.size * @outline.length()
}

// Whether a patch doubles back at some edge, as it does where a rung has strayed out of the hole.
fn Site.folds(self, triangles: [Triangle]) -> Bool {
  var normals = Map<(u32, u32), Point>()
  for [a, b, c] in triangles {
    normal = @normal_of([a, b, c])
    for edge in [pair(a, b), pair(b, c), pair(c, a)] {
      if normals.get_or_insert(edge, normal).dot(normal) < backward { return true }
    }
  }

  false
}

// A smooth patch may have this many times the area of a slit, as it does if it gives back an edge.
const most_excess = 1.5

// A rim this short may be round the two faces of a thin plate's lost corner.
const corner_loop = 6

fn Site.short_patch(self, edit budget: Budget) -> List<Triangle>? {
  smooth = try @smooth_patch(edit budget)
  if @posts.size <= corner_loop or not @is_a_slit(@outline.area) { return smooth }

  across = try triangulate.span(triangulate.bare(@posts), @joined, edit budget)
  least = @area_of(across)
  if @is_a_slit(least) and @area_of(smooth) > most_excess * least { across } else { smooth }
}

fn Site.tolerance(self) -> F64 {
  max(@outline.tolerance, geometry.blur_of(@outline.bounds.low, @outline.bounds.high))
}

fn Site.is_flat(self) -> Bool { @outline.thickness <= 2.0 * @tolerance() }

// A rim that's no thicker than this share of its size is only warped.
const most_warp = 0.05

fn Site.smooth_patch(self, edit budget: Budget) -> List<Triangle>? {
  smooth = ears.fill(copy @posts, @joined, edit budget)
  size = @outline.size
  if @outline.thickness > max(2.0 * @outline.slack, most_warp * size) { return smooth }

  // In a rim that isn't quite flat, a triangle that stands on edge may be a wall that was lost.
  frame = Frame(@outline.frame.origin, -@outline.frame.normal)
  if smooth is some(found)
      and @all_face(found, frame, if @is_flat() { -backward } else { backward }) {
    return smooth
  }

  ring = @posts.map(post => post.vertex)
  level = delaunay.fill([ring], vertex => frame.locate(@model.points[vertex]), edit budget)
  if level is some(found) and not triangulate.repeats_an_edge(found, @joined) {
    return if smooth is some(other) and not @is_flat() { @smaller(other, found) } else { found }
  }

  if not @is_flat() { return smooth }

  // The rim meets itself, or the model has an edge across it. If that forces a spill, it stays
  // open.
  least = @smaller(try smooth, try ears.fill(triangulate.bare(@posts), @joined, edit budget))
  if level is none or @area_of(least) - @outline.area <= @tolerance() * size { least } else { none }
}

// Whether each triangle's normal has more than this much along a frame's z.
fn Site.all_face(self, triangles: [Triangle], frame: Frame, least: F64) -> Bool {
  triangles.all(corners => @normal_of(corners).dot(frame.normal) > least)
}

fn Site.normal_of(self, corners: Triangle) -> Point {
  area_vector_of(@model.points_of(corners)).normalize_or_zero()
}

fn Site.area_of(self, triangles: [Triangle]) -> F64 {
  math.sum(triangles.map(corners => area_vector_of(@model.points_of(corners)).length()))
}

// The patch that has less area, or the first if they're alike.
fn Site.smaller(self, take one: List<Triangle>, take other: List<Triangle>) -> List<Triangle> {
  if @area_of(other) < (1.0 - 1e-9) * @area_of(one) { other } else { one }
}
