// Chooses the patch for a hole of one rim, by what kind of hole it is. There are four to choose
// from:
// - The *smooth* patch lines up best with the faces beside it. It suits most holes, but may spill
//   out of a flat one to follow sloped walls, and misses the way across a long slit.
// - The *level* patch fills just what the rim encloses, as that's seen face on.
// - The *least* patch has the least area, whatever is beside it.
// - The *ladder* goes across a long slit, rung by rung.

import math
import /src/common/budget { Budget, Exhausted }
import /src/common/geometry
import /src/model/edge_sets { EdgeKey, EdgeSet, edge_keys, repeats_an_edge }
import /src/model/mesh { Model, Point, Triangle, area_vector_of }
import ./delaunay
import ./ears
import ./outlines { Outline }
import ./slits
import ./spans { Span }
import ./triangulate { Post }

// A hole that's to be patched.
pub type Opening { model: read Model, posts: [Post], outline: read Outline, joined: read EdgeSet }

// `posts` runs against the outline.
pub fn Opening.new(model: Model, posts: [Post], outline: Outline, joined: EdgeSet) -> Opening {
  from model, posts, outline, joined

  Opening { model, posts, outline, joined }
}

type Kind =
  // Its rim is in one plane.
  | flat
  // It's so small, for its distance from the origin, that rounding could be all that bends it.
  | blurred
  // Its rim is short and isn't flat, and it's too wide or has too few edges to be a slit.
  | uneven
  // Its rim is short and isn't flat, and it looks as narrow as a slit when it's seen face on.
  | narrow
  // Its rim is long and isn't flat. It may be a slit that winds about, however wide it looks.
  | long

// Returns none if the rim is too tangled.
pub fn Opening.patch(self, edit budget: Budget) -> List<Triangle>? fails Exhausted {
  match @kind() {
    :flat => @patch_if_flat(edit budget)
    :blurred => @smooth(edit budget)
    :uneven => @patch_if_uneven(edit budget)
    :narrow => @patch_if_narrow(edit budget)
    :long => @patch_if_long(edit budget)
  }
}

// A rim this short may be round the two faces of a thin plate's lost corner.
const corner_loop = 6

fn Opening.kind(self) -> Kind {
  if @outline.thickness <= 2.0 * @tolerance() {
    return if @is_bent() { :blurred } else { :flat }
  }

  if @posts.size > ears.short_loop { return :long }
  if @posts.size > corner_loop and @is_a_slit(@outline.area) { :narrow } else { :uneven }
}

fn Opening.tolerance(self) -> F64 {
  max(@outline.tolerance, geometry.blur_of(@outline.bounds.low, @outline.bounds.high))
}

// A rim that's no thicker than this share of its size is only warped.
const most_warp = 0.05

// Whether it's too far from any plane for a level patch to mean much.
fn Opening.is_bent(self) -> Bool {
  @outline.thickness > max(2.0 * @outline.slack, most_warp * @outline.size)
}

// A hole is surely a slit if its mean width is no more than this share of its size.
const widest_slit = 0.025

fn Opening.is_a_slit(self, area: F64) -> Bool {
  2.0 * area <= widest_slit * @outline.size * @outline.length()
}

// Two normals face the same way if their product is more than `forward`, and opposite ways if it's
// less than `backward`. In between, one stands on edge to the other.
const forward = 0.5
const backward = -0.5

// The smooth patch if it lies flat, or else the level one, or else the least.
fn Opening.patch_if_flat(self, edit budget: Budget) -> List<Triangle>? {
  smooth = @smooth(edit budget)
  if smooth is some(found) and @all_face(found, forward) { return smooth }

  level = @level(edit budget)
  if level is some(found) and not repeats_an_edge(found, @joined) { return level }

  // With no level patch, the rim meets itself and has no one inside. Otherwise the model has an
  // edge across it, and if that forces a spill, it stays open.
  least = @smaller(try smooth, try @least(edit budget))
  is_within = @area_of(least) - @outline.area <= @tolerance() * @outline.size
  if level is none or is_within { least } else { none }
}

// The smooth patch, or the level one if that saves a warped hole from a spill.
fn Opening.patch_if_uneven(self, edit budget: Budget) -> List<Triangle>? {
  smooth = @smooth(edit budget)
  if @is_bent() { return smooth }

  // Here a triangle that stands on edge may be a wall that was lost.
  if smooth is some(found) and @all_face(found, backward) { return smooth }

  level = @level(edit budget) else return smooth
  if repeats_an_edge(level, @joined) { return smooth }
  @smaller(smooth else return level, level)
}

// A patch may have this many times the area of a slit, as it does if it gives back an edge.
const most_excess = 1.5

// The patch of an uneven hole, or the least if that shows it to be a slit and is much smaller.
fn Opening.patch_if_narrow(self, edit budget: Budget) -> List<Triangle>? {
  usual = try @patch_if_uneven(edit budget)
  least = try @least(edit budget)
  area = @area_of(least)
  if @is_a_slit(area) and @area_of(usual) > most_excess * area { least } else { usual }
}

// The ladder if that shows it to be a slit, or else the smaller of that and the patch of an uneven
// hole.
fn Opening.patch_if_long(self, edit budget: Budget) -> List<Triangle>? {
  ladder = @ladder(edit budget) else return @patch_if_uneven(edit budget)
  if @is_a_slit(@area_of(ladder)) and not @folds(ladder) { return ladder }
  if @patch_if_uneven(edit budget) is some(usual) { return @smaller(usual, ladder) }

  span = Span(@model, ladder, @outline.frame, @tolerance())
  if span.cuts_itself(edit budget) { none } else { ladder }
}

fn Opening.smooth(self, edit budget: Budget) -> List<Triangle>? {
  ears.fill(copy @posts, @joined, edit budget)
}

// Unlike the others, it may repeat an edge that the model has.
fn Opening.level(self, edit budget: Budget) -> List<Triangle>? {
  frame = @outline.patch_frame()
  ring = @posts.map(post => post.vertex)
  delaunay.fill([ring], vertex => frame.locate(@model.points[vertex]), edit budget)
}

fn Opening.least(self, edit budget: Budget) -> List<Triangle>? {
  ears.fill(triangulate.bare(@posts), @joined, edit budget)
}

fn Opening.ladder(self, edit budget: Budget) -> List<Triangle>? {
  slits.fill(@posts, @joined, edit budget)
}

// Whether each triangle's normal has more than this much along the way that the patch should face.
fn Opening.all_face(self, triangles: [Triangle], threshold: F64) -> Bool {
  way = @outline.patch_frame().normal
  triangles.all(corners => @normal_of(corners).dot(way) > threshold)
}

// Whether a patch doubles back at some edge, as it does where a rung has strayed out of the hole.
fn Opening.folds(self, triangles: [Triangle]) -> Bool {
  var normals = Map<EdgeKey, Point>()
  for corners in triangles {
    normal = @normal_of(corners)
    for edge in edge_keys(corners) {
      if normals.get_or_insert(edge, normal).dot(normal) < backward { return true }
    }
  }

  false
}

fn Opening.normal_of(self, corners: Triangle) -> Point {
  area_vector_of(@model.points_of(corners)).normalize_or_zero()
}

fn Opening.area_of(self, triangles: [Triangle]) -> F64 {
  math.sum(triangles.map(corners => area_vector_of(@model.points_of(corners)).length()))
}

// The patch that has less area, or the first if they're alike.
fn Opening.smaller(self, take one: List<Triangle>, take other: List<Triangle>) -> List<Triangle> {
  if @area_of(other) < (1.0 - 1e-9) * @area_of(one) { other } else { one }
}
