// Drops the scraps that welding leaves lying on a solid: near copies of its triangles, slivers
// from its cracks, walls between parts that touch, and islands in its holes. A sheet that reaches
// anywhere else is part of the design, and is kept.

import /src/claims/progress
import /src/common/box_tree { Bounds, BoxTree, Item }
import /src/common/budget { Budget }
import /src/model/bulk { Bulk }
import /src/model/surface { Shell, Surface }
import /src/report { Report }
import ./leftovers

// A patch of surface is still this open if it's folded at a right angle.
const patch_openness = 0.7

fn is_patch(measured: Bulk) -> Bool {
  measured.form is :sheet | :open and measured.openness > patch_openness
}

pub fn drop_all(
  take surface: Surface,
  distance: F64,
  max_steps: Int,
  edit report: Report,
) -> Surface {
  proved require progress.is_welded(surface.model, report)
  claim progress.is_welded(result.model, report)

  bulks = bulk.of_each(surface)
  if not bulks.any(is_patch) { return surface }

  // A sheet may lie on a curved patch, but two curved patches mustn't each count as lying on the
  // other.
  under_sheets = points_of(surface, shell => bulks[shell].has_an_inside())
  under_patches =
    points_of(surface, shell => bulks[shell].has_an_inside() and not is_patch(bulks[shell]))

  // If the budget runs out, the rest are kept, to be closed or reported as any other shell is.
  var is_scrap = List.filled(surface.model.faces.size, false), allowed = Budget(max_steps)
  for number, shell in surface.shells {
    if not is_patch(bulks[number]) { continue }

    tree = if bulks[number].form is :sheet { under_sheets } else { under_patches }
    if (lies_on(tree, surface, shell, distance, edit allowed) catch _ { false }) {
      for face in shell.faces { is_scrap[face] = true }
    }
  }

  if not is_scrap.has(true) { return surface }

  var model = surface.into_model()
  model.drop_faces(is_scrap, :scrap, edit report)
  leftovers.take_back_vertices(edit model, report)
  Surface(model)
}

// Returns a tree of the vertices of the shells that `is_wanted` picks by number.
fn points_of(surface: Surface, is_wanted: fn(Int) -> Bool) -> BoxTree {
  var is_used = List.filled(surface.model.points.size, false), items = List<Item>()
  for number, shell in surface.shells {
    if not is_wanted(number) { continue }
    for face in shell.faces {
      for corner in surface.model.faces[face].corners { is_used[corner] = true }
    }
  }

  for id, point in surface.model.points {
    if is_used[id] { items.push(Item { bounds: Bounds.of([point]), id }) }
  }

  BoxTree(items)
}

// Whether each of a shell's vertices is near one of the tree's points.
fn lies_on(
  tree: BoxTree,
  surface: Surface,
  shell: Shell,
  distance: F64,
  edit allowed: Budget,
) -> Bool {
  for face in shell.faces {
    for point in surface.model.corner_points(face) {
      near = Bounds.of([point]).widened(distance)
      var is_found = false
      tree.search(
        edit allowed,
        bounds => bounds.overlaps(near),
        _ => {
          is_found = true
          false
        },
      )

      if not is_found { return false }
    }
  }

  true
}
