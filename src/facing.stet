// Turns each shell to face away from the material: outward for a solid, and inward for a hollow.

import ./budget { Budget }
import ./bulk { Bulk }
import ./cover { Cover }
import ./distances
import ./nesting { Nesting, Placement }
import ./progress
import ./ranges
import ./report { Report }
import ./surface { Surface }
import ./turns { Turns }

// Returns where each shell lies among the others. `bulks` has the measure of each.
pub fn turn_shells(
  edit surface: Surface,
  bulks: [Bulk],
  max_steps: Int,
  edit report: Report,
) -> ignorable List<Placement> {
  proved require progress.is_settled(surface.model, report)
  claim progress.is_settled(surface.model, report)
  claim report.adds_to(old report)

  (must_turn, placed) = if bulks.size > 1 and bulks.any(measured => measured.has_an_inside()) {
    decide(Nesting(surface, bulks), max_steps, edit report)
  } else {
    (bulks.map(would_turn_if_exposed), bulks.map(_ => Placement.exposed))
  }

  for shell, measured in bulks {
    if must_turn[shell] { surface.flip_shell(shell) }
    if measured.form is :flat {
      report.problems.push(:no_volume(surface.shells[shell].faces[0]))
    }
  }

  placed
}

fn would_turn_if_exposed(measured: Bulk) -> Bool {
  measured.form is :open | :closed and measured.volume < 0.0
}

// Returns whether to turn each shell, and where it lies.
fn decide(nested: Nesting, max_steps: Int, edit report: Report) -> (List<Bool>, List<Placement>) {
  proved require ranges.report_fits(report, nested.surface.model.faces.size)
  claim ranges.report_fits(report, nested.surface.model.faces.size)
  claim report.adds_to(old report)

  bulks = nested.bulks
  var order = List.filled_by(bulks.size, shell => shell)
  order.retain(shell => bulks[shell].has_an_inside())
  order.sort_by(shell => -bulks[shell].size)

  widest_move = distances.widest_move(nested.surface.model, report)
  placed = placements(nested, order, widest_move, max_steps)

  // A wall can be smaller than what it encloses, and so be decided after it. Until then it's taken
  // to be exposed.
  var must_turn = bulks.map(would_turn_if_exposed), allowed = Budget(max_steps)
  var unreported = List<Int>()
  named = Set.of(report.problems.filter_map(problem => {
    if problem is :unsure_if_hollow(face) { face } else { none }
  }))

  for shell in order {
    faces_inward = bulks[shell].volume < 0.0
    if bulks[shell].form is :one_sided { continue }

    var is_unsure = placed[shell] is :entangled(_) | :untested(_) | :buried(_) | :touching(_)
    must_turn[shell] = match placed[shell] {
      :exposed => faces_inward
      // What's inside a solid is a hollow, and what's inside a hollow is a solid.
      :nested(around) => {
        hollows = around.filter(outer => (bulks[outer].volume < 0.0) != must_turn[outer])
        in_material = is_material(around, hollows, placed)
        is_unsure = in_material is none
        if in_material is some(is_hollow) {
          faces_inward != is_hollow
        } else {
          must_turn[around[0]]
        }
      }
      // The rest could be either, so each goes on being what it was to the walls around it.
      :entangled(outer) | :untested(outer) => must_turn[outer]
      :buried(walls) => {
        outer_walls = walls.filter(wall => placed[wall] is :exposed)
        turns_with(
          if outer_walls.is_empty() { walls } else { outer_walls },
          must_turn,
          faces_inward,
        )
      }
      :touching(outer) => {
        // Its tip may have been missed. That only matters if it would be a hollow.
        is_solid = faces_inward == must_turn[outer]
          or (Cover(nested, shell, widest_move).pokes_out(edit allowed) catch _ { false })
        if is_solid { faces_inward } else { must_turn[outer] }
      }
    }

    // A patch may have had it reported already.
    face = nested.surface.shells[shell].faces[0]
    if named.has(face) { continue }
    if is_unsure {
      report.problems.push(:unsure_if_hollow(face))
    } else if bulks[shell].form is :closed {
      unreported.push(shell)
    }
  }

  if order.any(shell => must_turn[shell] != must_turn[order[0]]) {
    guesses = Turns(nested, must_turn, widest_move).warnings(unreported, placed, max_steps)
    report.warn(guesses, nested.surface.model.faces.size)
  }

  (must_turn, placed)
}

// Whether the space inside all the shells `around` is filled, or none if they don't settle it. The
// smallest decides, unless it's part of a larger hollow's wall.
pub fn is_material(around: [Int], hollows: [Int], placed: [Placement]) -> Bool? {
  if placed[around[0]] is not :exposed { return not hollows.has(around[0]) }
  if 2 * hollows.size >= around.size { return false }

  // A second part could be more of that wall, or could reach into the hollow.
  if hollows.any(hollow => placed[hollow] is :buried(_)) { none } else { true }
}

// Where the walls disagree, this leans toward a hollow.
fn turns_with(walls: [Int], must_turn: [Bool], faces_inward: Bool) -> Bool {
  turned = walls.count(wall => must_turn[wall])
  if faces_inward { turned == walls.size } else { 2 * turned >= walls.size }
}

// Places the shells in `order`, which has the largest first.
fn placements(nested: Nesting, order: [Int], widest_move: F64, max_steps: Int) -> List<Placement> {
  var placed = List<Placement>.filled(nested.bulks.size, :exposed)

  // The full test of a cover has a budget of its own, so that one shell can't use up the others'.
  var allowed = Budget(max_steps), allowed_for_covers = Budget(max_steps)
  for shell in order {
    fallback: Placement = if shell == order[0] { :exposed } else { :untested(order[0]) }
    placed[shell] = nested.placement(shell, edit allowed) catch _ { fallback }
    if placed[shell] is not :exposed or nested.bulks[shell].form is not :closed { continue }

    around = Cover(nested, shell, widest_move)
    walls = around.sampled_walls(edit allowed) catch _ {
      placed[shell] = fallback
      continue
    }

    if not walls.is_empty() and (around.is_buried(edit allowed_for_covers) catch _ { true }) {
      placed[shell] = :buried(walls)
    }
  }

  placed
}
