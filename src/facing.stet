// Turns each shell to face away from the material: outward for a solid, and inward for a hollow.

import ./budget { Budget }
import ./bulk { Bulk }
import ./nesting { Nesting, Placement }
import ./report { Report }
import ./surface { Surface }

pub fn turn_shells(edit surface: Surface, max_steps: Int, edit report: Report) {
  bulks = bulk.of_each(surface)

  // A piece of a broken wall can be smaller than what it encloses, and so be placed after it. Until
  // then it's taken to be exposed.
  var must_turn = bulks.map(measured => measured.form is :open and measured.volume < 0.0)
  for (shell, placement) in placements(surface, bulks, max_steps) {
    faces_inward = bulks[shell].volume < 0.0
    if bulks[shell].form is :one_sided { continue }

    must_turn[shell] = match placement {
      :exposed => faces_inward
      // What's inside a solid is a hollow, and what's inside a hollow is a solid.
      :nested(parent) => faces_inward == ((bulks[parent].volume < 0.0) != must_turn[parent])
      // It could be either, so it goes on being what it was to the shell around it.
      :entangled(outer) => must_turn[outer]
    }

    if placement is :entangled(_) {
      report.problems.push(:unsure_if_hollow(surface.shells[shell].faces[0]))
    }
  }

  for shell, measured in bulks {
    if must_turn[shell] { surface.flip_shell(shell) }
    if measured.form is :flat {
      report.problems.push(:no_volume(surface.shells[shell].faces[0]))
    }
  }
}

// Places each shell that has an inside, largest first. Any that the budget doesn't reach count as
// entangled with the largest.
fn placements(surface: Surface, bulks: [Bulk], max_steps: Int) -> List<(Int, Placement)> {
  var order = List.filled_by(bulks.size, shell => shell)
  order.retain(shell => bulks[shell].has_an_inside())
  order.sort_by(shell => -bulks[shell].size)

  largest = order.first() else return []
  if bulks.size == 1 { return [(largest, :exposed)] }

  nested = Nesting(surface, bulks)
  var placed = List<(Int, Placement)>(), allowed = Budget(max_steps)
  for shell in order {
    fallback: Placement = if shell == largest { :exposed } else { :entangled(largest) }
    placed.push((shell, nested.placement(shell, edit allowed) catch _ { fallback }))
  }

  placed
}
