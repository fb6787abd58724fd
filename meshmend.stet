// Mends cracked, inside-out triangle models for printing.

import ./src/claims/pairing { are_twins, edges_of }
import ./src/claims/progress { are_answered }
import ./src/common/budget
import ./src/finishing/outcome { Repaired }
import ./src/finishing/watertight
import ./src/model/half_edges { no_twin }
import ./src/model/mesh { Point, Triangle }
import ./src/report { Bridge, Input }
import ./src/stages

// The most vertices, and the most triangles, that a model may have. It leaves room in 32 bits to
// number all that a repair can add.
export const max_count = 50_000_000

// Why a repair wasn't tried.
pub type Refusal =
  // There are more than `max_count` vertices or triangles.
  | too_large
  // The welding distance is negative, infinite or not a number.
  | bad_weld_distance
  // The speck size is negative, infinite or not a number.
  | bad_speck_size

pub data Options {
  // The widest crack to weld, in the model's units. Keep it below the narrowest gap in the design.
  // If it's none, it's chosen from the model's size.
  weld_distance: F64? = none,
  // The bands to build between rims, in order. Any that can't be built is reported.
  bridges: List<Bridge> = [],
  // A loose piece is dropped if it measures less than this along each axis, in the model's units.
  speck_size: F64 = 0.0,
}

fn is_a_length(number: F64) -> Bool { 0.0 <= number < F64.infinity() }

// Repairs a model, and reports each change and each thing that's still wrong. Any numbers are
// allowed in the two lists.
export fn repair(vertices: [Point], triangles: [Triangle], options: Options) -> Repaired
    fails Refusal {
  spec input = Input { vertices, triangles, bridge_count: options.bridges.size }

  claim terminates
  claim fails
    == (max(vertices.size, triangles.size) > 50_000_000
      or (options.weld_distance is some(distance) and (distance < 0.0 or not distance.is_finite()))
      or options.speck_size < 0.0
      or not options.speck_size.is_finite())
  claim if succeeds {
    result.is_watertight
      == (result.triangles.size > 0 and watertight.every_edge_is_sealed(result.triangles))
  }

  // The caller can follow the twins, and index by any other number.
  claim if succeeds { are_twins(edges_of(result.triangles), result.twins) }
  claim if succeeds { not (result.is_watertight and result.twins.has(no_twin)) }
  claim if succeeds { result.is_in_range(input) }

  // No leak and no lost triangle goes unreported.
  claim if succeeds {
    result.is_watertight or result.problems.any(problem => problem.is_a_leak())
  }

  claim if succeeds { result.accounts_for(triangles.size) }

  // Each bridge that's asked for is built or reported.
  claim if succeeds {
    are_answered(options.bridges.size, result.changes, result.problems)
  }

  // The corners of an uncut triangle move no farther than the caller allows.
  claim if succeeds { result.stays_near(input) }
  claim if succeeds {
    options.weld_distance is none or options.weld_distance == result.weld_distance
  }

  if vertices.size > max_count or triangles.size > max_count { fail :too_large }
  if options.weld_distance is some(distance) and not is_a_length(distance) {
    fail :bad_weld_distance
  }

  if not is_a_length(options.speck_size) { fail :bad_speck_size }

  stages.run(
    vertices,
    triangles,
    options.weld_distance,
    budget.steps_for(u32(triangles.size)),
    options.bridges,
    options.speck_size,
  )
}
