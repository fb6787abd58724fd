// Says whether the space inside some shells is filled. Shells are given by their numbers, and
// `around` is those that hold the space. It's asked three times, each with different facts at hand:
// - `is_filled` decides which way a shell should face. Larger shells have been decided, and the
//   answer has to be sure, so it goes by how they nest and may have none.
// - `is_sealed_in_a_solid` keeps a small shell from being swept away. It's the same test, made
//   after the shells have been turned. Some may only have been left as they were given, so one that
//   faces inward isn't always a hollow.
// - `solids_filling` is for a warning about a shell that may run through several others. They need
//   not nest, so it can only count them, and it has to say which solids are there.

import /src/model/bulk { Bulk }
import ./nesting { Placement }

// Whether a shell faces inward once it has been turned, if it has to be.
pub fn is_hollow(shell: Int, bulks: [Bulk], must_turn: [Bool]) -> Bool {
  bulks[shell].faces_inward() != must_turn[shell]
}

// Returns none if the shells don't settle it. The smallest comes first, and decides unless it's
// part of a larger hollow's wall.
pub fn is_filled(around: [Int], hollows: [Int], placed: [Placement]) -> Bool? {
  if placed[around[0]] is not :exposed { return not hollows.has(around[0]) }
  if 2 * hollows.size >= around.size { return false }

  // A second part could be more of that wall, or could reach into the hollow.
  if hollows.any(hollow => placed[hollow] is :buried(_)) { none } else { true }
}

// A shell that faces inward is a solid that's still inside out, unless another has an inside to
// hold it.
pub fn is_sealed_in_a_solid(around: [Int], bulks: [Bulk], placed: [Placement]) -> Bool {
  hollows = around.filter(shell => {
    bulks[shell].faces_inward()
      and placed[shell].holder() is some(outer)
      and bulks[outer].has_an_inside()
  })

  around.any(shell => bulks[shell].form is :closed) and is_filled(around, hollows, placed) == true
}

// Each hollow empties one of the largest solids.
pub fn solids_filling(around: [Int], bulks: [Bulk], must_turn: [Bool]) -> List<Int> {
  var solids = around.filter(shell => not is_hollow(shell, bulks, must_turn))
  solids.sort_by(solid => bulks[solid].size)
  for shell in around {
    if is_hollow(shell, bulks, must_turn) { _ = solids.pop() }
  }

  solids
}
