// What a repair tells its caller.

import /src/claims/ranges
import /src/model/mesh { Point, Triangle }

pub type DropReason =
  // It names a vertex that isn't in the list.
  | missing_vertex
  // It has a coordinate that's not a number, or is too large for a 32-bit float.
  | bad_coordinate
  // Two of its corners are at the same place.
  | collapsed
  // Another triangle has the same three corners.
  | duplicate
  // It's in a scrap that was left over from welding, with every corner at a solid's vertex.
  | scrap
  // It's in a loose piece that measures less than the speck size along each axis.
  | speck

pub data DroppedTriangle { triangle: u32, reason: DropReason }
pub data WeldedVertex { vertex: u32, into: u32 }

// A run of new triangles, by their numbers in the result.
pub data PatchedHole { first_triangle: u32, triangle_count: u32 }

// A band that the caller asks for, by the numbers of its two rims in the result's list.
pub data Bridge { one: u32, other: u32 }

// A bridge's place in the request, and its run of new triangles by their numbers in the result.
pub data BuiltBridge { place: u32, first_triangle: u32, triangle_count: u32 }

// One thing that was changed. Vertices and triangles have their numbers in the input.
pub type Change =
  | dropped_triangle(DroppedTriangle)
  // No triangle that was kept uses this vertex.
  | dropped_vertex(u32)
  // Triangles that used one vertex now use another, at or near the same place.
  | welded_vertex(WeldedVertex)
  // This vertex was copied, because surfaces that only touch there each need their own.
  | split_vertex(u32)
  // It was cut into pieces, at vertices that lay along its edges. Each piece has it as its source.
  | cut_triangle(u32)
  // Its last two corners were swapped.
  | flipped_triangle(u32)
  | patched_hole(PatchedHole)
  | built_bridge(BuiltBridge)

// The triangles that were dropped for a reason.
pub fn dropped_as(reason: DropReason, changes: [Change]) -> List<u32> {
  changes.filter_map(change => {
    :dropped_triangle(dropped) = change else return none
    if dropped.reason == reason { dropped.triangle } else { none }
  })
}

pub type HoleReason =
  // Its rim is too twisted to span, its rims cross, or a patch would give some edge a third face or
  // make a shell one-sided.
  | tangled
  // A patch would cut through another surface, such as the other half of a hinge. Or the hole has
  // several rims, and its patch would lie on faces that are there.
  | blocked
  // A patch would cover another rim, or plug the bore of a ring that couldn't be laid between them.
  | ring_shaped
  // Patching it would have taken too long.
  | too_complex

// A hole that was left open, and a triangle on its rim.
pub data Hole { triangle: u32, edge_count: u32, reason: HoleReason }

// A triangle of each of two patches.
pub data PatchPair { smaller: u32, larger: u32 }

pub type BridgeReason =
  // One of its numbers is past the end of the list of rims.
  | no_such_rim
  | same_rim
  // Its two rims have a vertex in common.
  | shared_vertex
  // An earlier bridge has closed one of its rims.
  | already_closed
  // It would pass through itself, or lie on itself.
  | cuts_itself
  // It would cut an earlier bridge, or a surface that its rims don't already cut.
  | blocked
  // Its rims are joined already, in such a way that their shell would be like a Möbius strip.
  | one_sided
  // It would give some edge a third face, as it would if the wall between its rims is still there.
  | tangled
  // Building it would have taken too long.
  | too_complex

// A bridge's place in the request, and why it wasn't built.
pub data RefusedBridge { place: u32, reason: BridgeReason }

// One thing that's still wrong, or may be. Vertices and triangles have their numbers in the result.
pub type Problem =
  // There are no triangles left.
  | empty
  // Telling parts apart or looking for cracks would have taken too long, so cracks may be left.
  | welding_gave_up
  | hole(Hole)
  // This triangle's shell is open and nearly flat, so it has no inside to seal.
  | open_sheet(u32)
  // This triangle's shell is like a Möbius strip, so its faces can't agree about which side is out.
  | one_sided(u32)
  // This triangle has an edge with more than two faces.
  | crowded_edge(u32)
  // This triangle's shell is closed, but has no thickness.
  | no_volume(u32)
  // This triangle's shell could be a hollow or a solid, so it was made whichever it seemed to be.
  // It's inside a shell that leaks, it's buried and touches another, it only just pokes out, it was
  // turned relative to the solid that holds most of it, or there were too many to test. Or it was
  // turned to join the shell that has the outer rim of a flat patch, and is now part of that. Or it
  // ends flush with another shell's patch, which shuts it in.
  | unsure_if_hollow(u32)
  // Looking for the repair's guesses would have taken too long, so some may not be reported.
  | checking_gave_up
  // Two patches lie one close over the other, so they may seal an opening or cut a part in two.
  | paired_patches(PatchPair)
  // This triangle is where parts touch, and its shell was mended for holes, cracks or winding. So
  // it was a guess which walls are whose, and the shell may have gained or lost material.
  | guessed_walls(u32)
  // The rest of the repair is as if this bridge hadn't been asked for.
  | refused_bridge(RefusedBridge)
  // Finding which small shells are loose would have taken too long, so specks may be left.
  | sweeping_gave_up

// Whether it's a reason for a mesh not to be watertight.
pub fn Problem.is_a_leak(self) -> Bool {
  match self {
    :empty | :hole(_) | :open_sheet(_) | :one_sided(_) | :crowded_edge(_) => true
    :welding_gave_up | :no_volume(_) | :unsure_if_hollow(_) | :checking_gave_up => false
    :paired_patches(_) | :guessed_walls(_) | :refused_bridge(_) | :sweeping_gave_up => false
  }
}

// What closed a rim. It's among the changes too.
pub type Closure = nothing | patch(PatchedHole) | bridge(BuiltBridge)

// A loop of open edges that welding left. Its vertices have their numbers in the result, and are in
// order round it, one way or the other.
pub data ListedRim { vertices: List<u32>, closed_by: Closure }

// What the caller gave.
pub spec data Input { vertices: List<Point>, triangles: List<Triangle>, bridge_count: Size }

pub data Report {
  input: ProofOnly<Input> = proof_only(Input { vertices: [], triangles: [], bridge_count: 0 }),
  weld_distance: F64 = 0.0,
  changes: List<Change> = [],
  problems: List<Problem> = [],
  // Until the repair is finished, their vertices are the model's points.
  rims: List<ListedRim> = [],
}

pub spec fn Report.adds_to(self, before: Report) -> Bool {
  every change in before.changes { @changes.has(change) }
    and every problem in before.problems { @problems.has(problem) }
}

pub fn Report.dropped(edit self, triangle: u32, reason: DropReason) {
  @changes.push(:dropped_triangle(DroppedTriangle { triangle, reason }))
}

// Adds warnings about a model that has `count` triangles. Giving up is reported only once.
pub fn Report.warn(edit self, warnings: [Problem], count: Int) {
  proved require ranges.report_fits(self, count)
  claim ranges.report_fits(self, count)
  claim @adds_to(old self)

  for warning in warnings {
    if not ranges.problem_fits(warning, count, 0) { panic("a warning names the model's triangles") }
    if warning is not :checking_gave_up or not @problems.has(warning) { @problems.push(warning) }
  }
}
