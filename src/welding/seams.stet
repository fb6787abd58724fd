// Stitches faces together, edge to edge. Vertices are only ever welded as the ends of open edges,
// so a part that's already closed has nothing that another part could be welded to.

import graph { UnionFind }
import /src/claims/moves
import /src/claims/ranges
import /src/common/box_tree { Bounds, BoxTree, Item }
import /src/common/budget { Budget, Exhausted }
import /src/model/half_edges { face_of, next, point_at, previous, start }
import /src/model/mesh { Face, Model, Place, Point, place_of }
import /src/report { Report, WeldedVertex }
import ./fans { Fans }

// Each half-edge h has two *ends*: 2h at its start and 2h + 1 at its finish.
pub fn edge_of(end: Int) -> Int { end / 2 }
pub fn far_end(end: Int) -> Int { end ^ 1 }

pub fn corner_of(end: Int) -> Int {
  if end % 2 == 0 { end / 2 } else { next(end / 2) }
}

pub type Seams {
  // The model as it was before any welding.
  pub readonly model: Model,
  // No corner is moved farther than this.
  pub readonly max_move: F64,
  pub readonly is_open: List<Bool>,
  // A fan that isn't closed is bounded by two ends of open edges. This leads from each to the
  // other.
  pub readonly across: List<u32>,
  pub readonly fans: Fans,
  // Whether each fan has a corner of a cut triangle's piece.
  is_at_a_cut: List<Bool>,
  // The sets of faces' sides that seams hold together. Face f has a front, 2f, and a back, 2f + 1.
  sides: UnionFind,
  // Each seam's width is added to the total of one of its faces.
  seam_widths: List<F64>,
  // The same for a count of the seams whose two edges have the same vertex numbers.
  numbered_seams: List<u8>,
}
  claim @fans.of.size == 3 * @model.faces.size
  // No corner is moved too far, however many welds it goes through.
  claim every corner, fan in @fans.of { may_move(@model, corner, fan, @max_move) }
  // No face collapses.
  claim every corner, fan in @fans.of { not is_beside(@fans, corner, fan) }

spec fn may_move(model: Model, corner: Int, to: Int, distance: F64) -> Bool {
  corner == to
    or moves.is_near(moves.corner_point(model, corner), moves.corner_point(model, to), distance)
}

// Whether another corner of this one's face is in the fan.
spec fn is_beside(all: Fans, corner: Int, fan: Int) -> Bool {
  after = if corner % 3 == 2 { corner - 2 } else { corner + 1 }
  before = if corner % 3 == 0 { corner + 2 } else { corner - 1 }
  0 <= corner < all.of.size / 3 * 3 and (all.of[after] == fan or all.of[before] == fan)
}

// Begins with every face by itself.
pub fn Seams.new(take model: Model, max_move: F64) -> Seams {
  corners = 3 * model.faces.size
  is_at_a_cut = List.filled_by(corners, corner => model.is_piece(face_of(corner)))
  Seams {
    model,
    max_move,
    is_open: List.filled(corners, true),
    across: List.filled_by(2 * corners, end => {
      u32(if end % 2 == 0 { 2 * previous(edge_of(end)) + 1 } else { 2 * next(edge_of(end)) })
    }),
    fans: Fans(corners),
    is_at_a_cut,
    sides: UnionFind(),
    seam_widths: List.filled(corners / 3, 0.0),
    numbered_seams: List.filled(corners / 3, u8(0)),
  }
}

// Where an end was before any welding.
pub fn Seams.point_of(self, end: Int) -> Point { point_at(@model, corner_of(end)) }

// Returns a tree of the fans that aren't closed. Each one's id is the lower of its two open ends.
pub fn Seams.open_fans(self) -> BoxTree {
  var items = List<Item>()
  for end, other_end in @across {
    if @is_open[edge_of(end)] and end < other_end {
      items.push(Item { bounds: Bounds.of([@point_of(end)]), id: end })
    }
  }

  BoxTree(items)
}

// How far apart two edges are, at the worse of their ends, if the given ends are to meet.
pub fn Seams.width_between(self, one: Int, other: Int) -> F64 {
  max(
    (@point_of(one) - @point_of(other)).length(),
    (@point_of(far_end(one)) - @point_of(far_end(other))).length(),
  )
}

// Whether two ends are at one place, and their fans have more than two faces on some edge from it.
pub fn Seams.fans_overlap(self, one: Int, other: Int, edit budget: Budget) -> Bool fails Exhausted {
  if @point_of(one) != @point_of(other) { return false }

  var faces = Map<Place, Int>()
  for end in [one, other] {
    var corner = corner_of(end)
    size = @fans.sizes[@fans.of[corner]]
    budget.spend(steps_per_corner * Int(size))
    for _ in 0..size {
      faces.increment(place_of(point_at(@model, next(corner))))
      faces.increment(place_of(point_at(@model, previous(corner))))
      corner = @fans.next[corner]
    }
  }

  faces.any((_, count) => count > 2)
}

// Whether the other open edge at the end `one` runs beside a seam at the end `other`.
pub fn Seams.runs_beside_a_seam(
  self,
  one: Int,
  other: Int,
  distance: F64,
  edit budget: Budget,
) -> Bool fails Exhausted {
  onward = @point_of(far_end(@across[one])) - @point_of(@across[one])
  var corner = corner_of(other)
  size = @fans.sizes[@fans.of[corner]]
  budget.spend(steps_per_corner * Int(size))
  for _ in 0..size {
    for end in [2 * corner, 2 * previous(corner) + 1] {
      spoke = @point_of(far_end(end)) - @point_of(end)
      if @is_open[edge_of(end)] or spoke.dot(onward) <= 0.0 { continue }

      longer = max(spoke.length(), onward.length())
      if spoke.cross(onward).length() <= distance * longer { return true }
    }

    corner = @fans.next[corner]
  }

  false
}

const steps_per_corner = 8

// A set of faces that seams hold together.
pub data Piece {
  number: Int,
  area: F64 = 0.0,
  seams: F64 = 0.0,
  numbered_seams: F64 = 0.0,
  total_width: F64 = 0.0,
}

// Whether it's mostly the caller's vertex numbers that hold it together.
pub fn Piece.is_numbered(self) -> Bool { 2.0 * @numbered_seams >= @seams }

// The mean width of its seams, including those that were never cracks.
pub fn Piece.usual_crack(self) -> F64 {
  if @seams > 0.0 { @total_width / @seams } else { 0.0 }
}

pub fn Seams.piece_of_each_face(self) -> List<Piece> {
  of_side = @sides.labels(2 * @model.faces.size)
  labels =
    List.filled_by(@model.faces.size, face => min(of_side[2 * face], of_side[2 * face + 1]) / 2)
  var measured = List.filled_by(labels.size, number => Piece { number })
  for face, label in labels {
    edit piece = measured[label]
    piece.area += @model.area_vector(face).length()
    piece.seams += F64(@is_open[3 * face..3 * face + 3].count(is_open => not is_open)) / 2
    piece.numbered_seams += F64(@numbered_seams[face])
    piece.total_width += @seam_widths[face]
  }

  labels.map(label => measured[label])
}

// Stitches two open edges so that the given ends meet. Returns false, and changes nothing, if that
// would collapse a face, move a corner too far, bring a third face onto an edge, or put a half
// twist in the surface to close a crack.
pub fn Seams.stitch(edit self, one: Int, other: Int, edit budget: Budget) -> ignorable Bool
    fails Exhausted {
  require one >= 0 and other >= 0
  require @is_open[edge_of(one)] and @is_open[edge_of(other)]

  (near, far) = (@fans_at(one, other), @fans_at(far_end(one), far_end(other)))
  if not (@can_merge(near, edit budget) and @can_merge(far, edit budget)) { return false }

  // No fan is at both ends, so the first merge doesn't change what was checked for the second.
  proof far_end_is_beside(one)
  proof far_end_is_beside(other)
  prove near.0 != far.0 and near.0 != far.1 and near.1 != far.0 and near.1 != far.1

  // If a start meets a finish, the faces agree, and the front of one leads to the front of the
  // other.
  face = face_of(edge_of(one))
  (front, beyond) = (2 * face, 2 * face_of(edge_of(other)) + Int(one % 2 == other % 2))

  width = @width_between(one, other)
  if width > 0.0 {
    if @sides.find(front) != @sides.find(beyond) and @sides.find(front) == @sides.find(beyond ^ 1) {
      return false
    }
  }

  // Edges that are exactly together are joined as they were given, for better or worse. But a
  // crowded edge between a triangle's pieces would let one be turned over without the other.
  if width > 0.0 or @is_beside_a_cut(edge_of(one), edge_of(other)) {
    if @would_crowd(near, far, edit budget) or @would_crowd(far, near, edit budget) { return false }
  }

  @merge(near)
  @merge(far)

  meetings = [(one, other), (far_end(one), far_end(other))]
  for (a, b) in meetings {
    (past_a, past_b) = (@across[a], @across[b])
    @across[past_a] = past_b
    @across[past_b] = past_a
  }

  _ = @sides.union(front, beyond)
  _ = @sides.union(front ^ 1, beyond ^ 1)
  @seam_widths[face] += width
  if meetings.all(((a, b)) => start(@model, corner_of(a)) == start(@model, corner_of(b))) {
    @numbered_seams[face] += 1
  }

  @is_open[edge_of(one)] = false
  @is_open[edge_of(other)] = false
  true
}

// Whether two triangles' edges have an end at a piece. The edges within a triangle don't count.
fn Seams.is_beside_a_cut(self, one: Int, other: Int) -> Bool {
  [one, next(one), other, next(other)].any(corner => @is_at_a_cut[@fans.of[corner]])
    and @model.faces[face_of(one)].source != @model.faces[face_of(other)].source
}

// Welds the vertices at two ends without stitching their edges, if `stitch` would allow that. It
// leaves a fan with more than two open ends, so no stitching may follow.
pub fn Seams.pinch(edit self, one: Int, other: Int, edit budget: Budget) fails Exhausted {
  merged = @fans_at(one, other)
  if @can_merge(merged, edit budget) and not @would_crowd(merged, merged, edit budget) {
    @merge(merged)
  }
}

fn Seams.fans_at(self, one: Int, other: Int) -> (Int, Int) {
  @staying_and_moving(corner_of(one), corner_of(other))
}

// Whether merging two fans would give some edge a third face, as it can among slivers that are
// narrower than the welding distance. `also` is two more that are merged at the same time.
fn Seams.would_crowd(self, merged: (Int, Int), also: (Int, Int), edit budget: Budget) -> Bool {
  (staying, moving) = merged
  if staying == moving { return false }

  var corner = moving
  for _ in 0..@fans.sizes[moving] {
    for neighbor in [Int(@fans.of[next(corner)]), Int(@fans.of[previous(corner)])] {
      ends = if neighbor == also.0 or neighbor == also.1 { also } else { (neighbor, neighbor) }
      var faces = 0
      for fan in [staying, moving] {
        faces += @faces_between(fan, ends.0, edit budget)
        if ends.1 != ends.0 { faces += @faces_between(fan, ends.1, edit budget) }
      }

      if faces > 2 { return true }
    }

    corner = @fans.next[corner]
  }

  false
}

fn Seams.faces_between(self, one: Int, other: Int, edit budget: Budget) -> Int {
  (smaller, larger) = if @fans.sizes[one] <= @fans.sizes[other] {
    (one, other)
  } else {
    (other, one)
  }

  budget.spend(@fans.sizes[smaller])

  var corner = smaller, faces = 0
  for _ in 0..@fans.sizes[smaller] {
    if @fans.of[next(corner)] == larger or @fans.of[previous(corner)] == larger { faces += 1 }
    corner = @fans.next[corner]
  }

  faces
}

// Returns the fan that stays where it is, and then the one that moves to it. Moving the smaller
// keeps the total work near linear. But a point that the repair added always gives way to one of
// the caller's, so that a weld can be reported by the caller's numbers.
fn Seams.staying_and_moving(self, one_corner: Int, other_corner: Int) -> (Int, Int) {
  one: Int = min(@fans.of[one_corner], @fans.of[other_corner])
  other: Int = max(@fans.of[one_corner], @fans.of[other_corner])
  if @standing(one) >= @standing(other) { (one, other) } else { (other, one) }
}

fn Seams.standing(self, fan: Int) -> (Bool, u32) {
  (not @model.is_added(start(@model, fan)), @fans.sizes[fan])
}

spec fn Seams.may_merge(self, staying: Int, moving: Int) -> Bool {
  staying == moving or every corner, fan in @fans.of { fan != moving or @may_join(corner, staying) }
}

spec fn Seams.may_join(self, corner: Int, fan: Int) -> Bool {
  may_move(@model, corner, fan, @max_move) and not is_beside(@fans, corner, fan)
}

fn Seams.can_merge(self, merged: (Int, Int), edit budget: Budget) -> Bool {
  proved require @fans.has(merged.0) and @fans.has(merged.1)
  claim if succeeds { not result or @may_merge(merged.0, merged.1) }

  (staying, moving) = merged
  if staying == moving { return true }

  budget.spend(@fans.sizes[moving])
  target = point_at(@model, staying)
  var corner = moving
  for step in 0..@fans.sizes[moving] {
    invariant 0 <= corner < @fans.of.size and @fans.of[corner] == moving
    invariant step == @fans.sizes[moving] or @fans.steps[corner] == step
    invariant every at, fan in @fans.of {
      fan != moving or @fans.steps[at] >= step or @may_join(at, staying)
    }

    if @fans.of[next(corner)] == staying or @fans.of[previous(corner)] == staying { return false }
    if not is_within(point_at(@model, corner), target, @max_move) { return false }
    corner = @fans.next[corner]
  }

  true
}

// The first test is for distances so small that their squares round to 0.
fn is_within(a: Point, b: Point, distance: F64) -> Bool {
  (a - b).max_abs_component() <= distance and (a - b).length() <= distance
}

fn Seams.merge(edit self, merged: (Int, Int)) {
  proved require @fans.has(merged.0) and @fans.has(merged.1) and @may_merge(merged.0, merged.1)
  claim every corner, fan in old @fans.of {
    @fans.of[corner] == if fan == merged.1 { merged.0 } else { fan }
  }

  (staying, moving) = merged
  if staying == moving { return }

  @fans.merge(staying, moving)
  if @is_at_a_cut[moving] { @is_at_a_cut[staying] = true }
}

// Returns the model with one vertex for each fan. A vertex that several fans share is copied.
pub fn Seams.welded(self, edit report: Report) -> Model {
  proved require ranges.all_fit_early(@model, report)
  claim ranges.all_fit_early(result, report)
  claim report.adds_to(old report)
  claim moves.is_welded_from(result, @model, @max_move)

  var model = copy @model
  var is_taken = List.filled(model.points.size, false)
  var last_fan = List<u32?>.filled(model.points.size, none)
  var vertices = List.filled(@fans.of.size, u32(0))
  for at, fan in @fans.of {
    invariant ranges.all_fit_early(model, report) and vertices.size == @fans.of.size
    invariant model.faces == @model.faces and moves.begins_with(model.points, @model.points)
    invariant every done in 0..at {
      not @fans.has(done) or is_at(model, vertices[done], @model, done)
    }

    if at != fan { continue }

    kept = start(@model, fan)
    vertices[fan] = if is_taken[kept] { model.copy_point(kept) } else { kept }
    if is_taken[kept] and @model.source_of(kept) is some(source) {
      report.changes.push(:split_vertex(source))
    }

    is_taken[kept] = true
    @report_welds(fan, edit last_fan, edit report)
  }

  prove every corner, fan in @fans.of {
    moves.is_near(moves.corner_point(@model, corner), model.points.get(vertices[fan]), @max_move)
  }

  model.faces = List.filled_by(@model.faces.size, at => {
    (a, b, c) = (@fans.of[3 * at], @fans.of[3 * at + 1], @fans.of[3 * at + 2])
    Face { ..@model.faces[at], corners: [vertices[a], vertices[b], vertices[c]] }
  })

  model
}

spec fn is_at(model: Model, vertex: u32, before: Model, corner: Int) -> Bool {
  vertex < model.points.size
    and identical(model.points.get(vertex), moves.corner_point(before, corner))
}

// `last_fan` has the fan that each vertex was last reported in.
fn Seams.report_welds(self, fan: u32, edit last_fan: [u32?], edit report: Report) {
  proved require ranges.all_fit_early(@model, report)
  claim ranges.all_fit_early(@model, report)
  claim report.adds_to(old report)

  kept = start(@model, fan)
  var corner = fan
  for _ in 0..@fans.sizes[fan] {
    given = start(@model, corner)
    if given != kept and last_fan[given] != fan and @model.source_of(given) is some(source) {
      into = @model.source_of(kept) else panic("an added point gives way to one of the caller's")
      report.changes.push(:welded_vertex(WeldedVertex { vertex: source, into }))
      last_fan[given] = fan
    }

    corner = @fans.next[corner]
  }
}

proof fn far_end_is_beside(end: Int) {
  require 0 <= end < 1 << 60
  claim corner_of(far_end(end))
    == if end % 2 == 0 { next(corner_of(end)) } else { previous(corner_of(end)) }
}
