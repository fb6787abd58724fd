// Pairs the faces at an edge that several parts share. Going round the edge, each part is a wedge
// of material that one face opens and another closes.

import math { tau }
import /src/common/geometry
import /src/model/half_edges { next, point_at, rise }
import /src/model/mesh { Model, Point }

data Blade { half_edge: u32, opens: Bool, angle: F64, height: F64 }

// Faces that are farther apart than this angle don't lie on each other, however thin they are.
const widest_tie = 1e-3

// Gives a twin to each half-edge that has one. Where faces lie on each other and face the same way,
// those with the least `rank` are paired first.
pub fn pair<Rank: Ordered>(
  model: Model,
  half_edges: [u32],
  is_inside_out: Bool,
  rank: fn(u32) -> Rank,
  edit twins: [u32],
) {
  // Wedges nest as brackets do. One that's open at the end of the turn is closed by its start.
  var open = List<u32>(), early = List<u32>()
  for tied in in_turn(model, half_edges, is_inside_out) {
    // Where two parts touch, one ends before the other begins.
    for blade in tied.filter(blade => not blade.opens).sorted_by(blade => rank(blade.half_edge)) {
      match open.pop() {
        some(opener) => join(opener, blade.half_edge, edit twins)
        none => early.push(blade.half_edge)
      }
    }

    openers = tied.filter(blade => blade.opens).sorted_by(blade => rank(blade.half_edge))
    for blade in reverse openers { open.push(blade.half_edge) }
  }

  for closer in early { join(open.pop() else return, closer, edit twins) }
}

pub fn join(one: u32, other: u32, edit twins: [u32]) {
  twins[one] = other
  twins[other] = one
}

// Returns 1 if the wedges at an edge would overlap less with every face turned over, -1 if they'd
// overlap more, and otherwise 0. Sound parts don't overlap at all.
pub fn inside_out_vote(model: Model, half_edges: [u32]) -> Int {
  var depth = 0, depths: List<Int> = [0], dips = List<Int>(), peaks = List<Int>()
  for tied in in_turn(model, half_edges, false) {
    openers = tied.count(blade => blade.opens)
    dips.push(depth - (tied.size - openers))
    peaks.push(depth + openers)
    depth += openers - (tied.size - openers)
    depths.push(depth)
  }

  if depth != 0 { 0 } else { (spread(depths + dips) - spread(depths + peaks)).sign() }
}

fn spread(depths: [Int]) -> Int { (depths.max() else 0) - (depths.min() else 0) }

// Returns the faces in their order round the edge, in groups that lie on each other.
fn in_turn(model: Model, half_edges: [u32], is_inside_out: Bool) -> List<List<Blade>> {
  (from, to) = (point_at(model, half_edges[0]), point_at(model, next(half_edges[0])))
  axis = (to - from).normalize_or_zero()
  across = axis.unit_perpendicular() else Point.zero()
  up = axis.cross(across)
  var blades = half_edges.map(half_edge => {
    out = rise(model, half_edge)
    Blade {
      half_edge,
      // A face that runs against the axis has its back to the greater angles.
      opens: (point_at(model, half_edge) == to) != is_inside_out,
      angle: out.dot(up).atan2(out.dot(across)),
      height: out.length(),
    }
  })

  blades.sort_by(blade => blade.angle)

  blur = geometry.blur_of(from, to)
  var groups = List<List<Blade>>()
  for at, blade in blades {
    if at == 0 or not are_tied(blades[at - 1], blade, blur, (to - from).length()) {
      groups.push([])
    }

    groups[groups.size - 1].push(blade)
  }

  if groups.size > 1 and are_tied(blades[blades.size - 1], blades[0], blur, (to - from).length()) {
    groups[0].append(groups.remove(groups.size - 1))
  }

  groups
}

// Whether moving their corners by `blur` could bring one face round to the next.
fn are_tied(one: Blade, following: Blade, blur: F64, length: F64) -> Bool {
  turn = following.angle - one.angle
  doubt = 4.0 * (geometry.file_rounding + blur / min(length, min(one.height, following.height)))
  (if turn < 0.0 { turn + tau } else { turn }) <= min(doubt, widest_tie)
}
