// Turns each shell to face away from the material.

import ./bulk
import ./report { Report }
import ./rims
import ./surface { Surface }

pub fn turn_shells(edit surface: Surface, edit report: Report) {
  bulks = surface.shells.map(shell => bulk.of(surface, shell, rims.of(surface, shell)))
  for number, measured in bulks {
    match measured.form {
      :closed | :open => if measured.volume < 0.0 { surface.flip_shell(number) }
      :flat => report.problems.push(:no_volume(surface.shells[number].faces[0]))
      :sheet | :one_sided => {}
    }
  }
}
