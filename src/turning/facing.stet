// Turns each shell to face away from the material: outward for a solid, and inward for a hollow.

import /src/claims/progress
import /src/common/budget { Budget }
import /src/model/bulk { Bulk }
import /src/model/distances
import /src/model/surface { Surface }
import /src/report { Report }
import ./cover { Cover }
import ./material
import ./nesting { Nesting, Placement }
import ./unsure_shells

// What's to be done with each shell, by its number.
pub data Turning {
  placed: List<Placement>,
  must_turn: List<Bool>,
  // Whether where it lies leaves a doubt about which way it should face.
  is_unsure: List<Bool>,
}

// Returns where each shell lies among the others. `bulks` has the measure of each.
pub fn turn_shells(
  edit surface: Surface,
  bulks: [Bulk],
  max_steps: Int,
  edit report: Report,
) -> ignorable List<Placement> {
  proved require progress.is_settled(surface.model, report)
  claim progress.is_settled(surface.model, report)
  claim report.adds_to(old report)

  var turning = Turning.as_if_exposed(bulks)
  if bulks.size > 1 and bulks.any(measured => measured.has_an_inside()) {
    (nested, order) = (Nesting(surface, bulks), largest_first(bulks))
    widest_move = distances.widest_move(surface.model, report)
    turning.place(nested, order, widest_move, max_steps)
    turning.decide(nested, order, widest_move, max_steps)
    unsure_shells.warn(nested, order, turning, widest_move, max_steps, edit report)
  }

  for shell, measured in bulks {
    if turning.must_turn[shell] { surface.flip_shell(shell) }
    if measured.form is :flat {
      report.problems.push(:no_volume(surface.shells[shell].faces[0]))
    }
  }

  turning.placed
}

fn Turning.as_if_exposed(bulks: [Bulk]) -> Turning {
  Turning {
    placed: bulks.map(_ => Placement.exposed),
    must_turn: bulks.map(measured => measured.form is :open | :closed and measured.faces_inward()),
    is_unsure: bulks.map(_ => false),
  }
}

// Returns the shells that have an inside.
fn largest_first(bulks: [Bulk]) -> List<Int> {
  var order = List.filled_by(bulks.size, shell => shell)
  order.retain(shell => bulks[shell].has_an_inside())
  order.sort_by(shell => -bulks[shell].size)
  order
}

// Finds where each shell in `order` lies.
fn Turning.place(edit self, nested: Nesting, order: [Int], widest_move: F64, max_steps: Int) {
  // The full test of a cover has a budget of its own, so that one shell can't use up the others'.
  var allowed = Budget(max_steps), allowed_for_covers = Budget(max_steps)
  for shell in order {
    fallback: Placement = if shell == order[0] { :exposed } else { :untested(order[0]) }
    @placed[shell] = nested.placement(shell, edit allowed) catch _ { fallback }
    if @placed[shell] is not :exposed or nested.bulks[shell].form is not :closed { continue }

    around = Cover(nested, shell, widest_move)
    walls = around.sampled_walls(edit allowed) catch _ {
      @placed[shell] = fallback
      continue
    }

    if not walls.is_empty() and (around.is_buried(edit allowed_for_covers) catch _ { true }) {
      @placed[shell] = :buried(walls)
    }
  }
}

// Decides whether to turn each shell in `order`. A wall can be smaller than what it encloses, and
// so be decided after it. Until then it's taken to be exposed.
fn Turning.decide(edit self, nested: Nesting, order: [Int], widest_move: F64, max_steps: Int) {
  var allowed = Budget(max_steps)
  for shell in order {
    if nested.bulks[shell].form is :one_sided { continue }

    decision = @decision_on(shell, nested, widest_move, edit allowed)
    @must_turn[shell] = decision.must_turn
    @is_unsure[shell] = decision.is_unsure
  }
}

data Decision { must_turn: Bool, is_unsure: Bool }

fn sure(must_turn: Bool) -> Decision { Decision { must_turn, is_unsure: false } }
fn unsure(must_turn: Bool) -> Decision { Decision { must_turn, is_unsure: true } }

fn Turning.decision_on(
  self,
  shell: Int,
  nested: Nesting,
  widest_move: F64,
  edit allowed: Budget,
) -> Decision {
  faces_inward = nested.bulks[shell].faces_inward()
  match @placed[shell] {
    :exposed => sure(faces_inward)
    // What's inside a solid is a hollow, and what's inside a hollow is a solid.
    :nested(around) => {
      hollows = around.filter(outer => material.is_hollow(outer, nested.bulks, @must_turn))
      match material.is_filled(around, hollows, @placed) {
        some(is_hollow) => sure(faces_inward != is_hollow)
        none => unsure(@must_turn[around[0]])
      }
    }
    // The rest could be either, so each goes on being what it was to the walls around it.
    :entangled(outer) | :untested(outer) => unsure(@must_turn[outer])
    :buried(walls) => {
      exposed = walls.filter(wall => @placed[wall] is :exposed)
      unsure(turns_with(if exposed.is_empty() { walls } else { exposed }, @must_turn, faces_inward))
    }
    :touching(outer) => {
      // Its tip may have been missed. That only matters if it would be a hollow.
      is_solid = faces_inward == @must_turn[outer]
        or (Cover(nested, shell, widest_move).pokes_out(edit allowed) catch _ { false })
      unsure(if is_solid { faces_inward } else { @must_turn[outer] })
    }
  }
}

// Where the walls disagree, this leans toward a hollow.
fn turns_with(walls: [Int], must_turn: [Bool], faces_inward: Bool) -> Bool {
  turned = walls.count(wall => must_turn[wall])
  if faces_inward { turned == walls.size } else { 2 * turned >= walls.size }
}
