// Measures how much space a shell encloses, even if it has holes.

import ./mesh { Point, area_vector_of }
import ./rims { Rim }
import ./surface { Shell, Surface }

pub type Form =
  // It has no open edges, and encloses some space.
  | closed
  // It has holes, but is curved enough to have an inside.
  | open
  // It has open edges and is nearly flat, so closing it would only give it a second skin.
  | sheet
  // It has no open edges, but encloses nothing.
  | flat
  | one_sided
  // It's a sheet that's about to be swept away, so it's taken not to be there. Only the search for
  // specks gives a shell this form.
  | stray

pub data Bulk {
  form: Form,
  // This is negative if the shell faces inward. It counts each hole as capped.
  volume: F64,
  // The diagonal of its bounding box. A closed shell can only hold one whose size is less.
  size: F64,
  // Its largest shadow as a share of its area: 0 if it's closed, a half for a bowl and 1 if it's
  // flat.
  openness: F64,
}

pub fn Bulk.faces_inward(self) -> Bool { @volume < 0.0 }
pub fn Bulk.has_an_inside(self) -> Bool { @form is :closed | :open | :one_sided }

// Whether it has an inside, but may leak.
pub fn Bulk.is_cup(self) -> Bool { @form is :open | :one_sided }

// Whether it has open edges or only one side, so that a ray may find a way through.
pub fn Bulk.may_leak(self) -> Bool { @is_cup() or @form is :sheet }

// A shell with holes is a sheet if it's at least this open.
pub const sheet_openness = 0.95

// Less volume than this, for a shell whose area is 1, is rounding error.
const least_volume = 1e-12

pub fn of_each(surface: Surface) -> List<Bulk> {
  surface.shells.map(shell => of(surface, shell, rims.of(surface, shell)))
}

pub fn of(surface: Surface, shell: Shell, shell_rims: [Rim]) -> Bulk {
  // Measuring from a point of the shell keeps the precision of a model that's far from the origin.
  origin = surface.model.corner_points(shell.faces[0])[0]
  var area = 0.0, shadow = Point.zero(), volume = 0.0
  for face in shell.faces {
    corners = surface.model.corner_points(face)
    area += area_vector_of(corners).length()
    shadow += area_vector_of(corners)
    volume += cone_volume(origin, corners)
  }

  for rim in shell_rims { volume += cap_volume(origin, rim.points(surface.model)) }

  openness = if area > 0.0 { shadow.length() / area } else { 1.0 }
  form: Form = if shell.is_one_sided {
    :one_sided
  } else if shell_rims.is_empty() {
    if volume.abs() > least_volume * area * area.sqrt() { :closed } else { :flat }
  } else {
    if openness < sheet_openness { :open } else { :sheet }
  }

  Bulk { form, volume, size: shell.bounds.diagonal(), openness }
}

pub fn cone_volume(tip: Point, base: [Point; 3]) -> F64 {
  area_vector_of(base).dot(base[0] - tip) / 3
}

// What a fan of triangles from the middle of a rim would add to its shell's volume.
fn cap_volume(origin: Point, rim: [Point]) -> F64 {
  var middle = Point.zero(), volume = 0.0
  for point in rim { middle += point / F64(rim.size) }
  for at, point in rim {
    volume += cone_volume(origin, [middle, rim[(at + 1) % rim.size], point])
  }

  volume
}
