// Joins a model's faces up, going from the surest evidence to the least sure.

import /src/claims/progress
import /src/common/budget { Budget }
import /src/model/distances
import /src/model/half_edges { Keyed, keyed, next, start }
import /src/model/mesh { Model, Triangle }
import /src/report { Report }
import ./borders { Borders }
import ./cracked_junctions
import ./cracks
import ./cutting
import ./layout { Layout, places_of }
import ./matches { Match }
import ./parts { Parts, Role }
import ./pinches
import ./seams { Seams }

pub fn weld(take laid_out: Layout, distance: F64, max_steps: Int, edit report: Report) -> Model {
  proved require progress.is_screened(laid_out.model, report)
  claim progress.is_welded(result, report) and identical(report.weld_distance, distance)

  report.weld_distance = distance
  (places, is_alone) = (take laid_out.places, take laid_out.is_alone)
  var model = take laid_out.model, allowed = Budget(max_steps), gave_up = false
  touching = parts.find(model, places, take laid_out.edges, is_alone, edit allowed) catch _ {
    gave_up = true
    Parts.unsettled(model)
  }

  drop_duplicates(edit model, places, is_alone, touching.roles, edit report)

  var stitched = Seams(model, distance)
  close_cracks(edit stitched, places, touching, max_steps, edit report) catch _ { gave_up = true }
  if gave_up { report.problems.push(:welding_gave_up) }
  stitched.welded(edit report)
}

fn close_cracks(
  edit stitched: Seams,
  places: [u32],
  touching: Parts,
  max_steps: Int,
  edit report: Report,
) {
  proved require progress.is_screened(stitched.model, report)
  claim progress.is_screened(stitched.model, report)
    and identical(stitched.max_move, old stitched.max_move)

  var allowed = Budget(max_steps)
  stitch_exact(edit stitched, places, touching, edit allowed)
  if not stitched.is_open.has(true) { return }

  // T-junctions are cut before any crack is welded. Until then, an edge's best match could be
  // across a gap.
  var survey = matches.survey(stitched, edit allowed)
  cuts = cracked_junctions.find(stitched, survey, edit allowed)
  if not cuts.is_empty() {
    stitched = Seams(cutting.cut_faces(stitched.model, cuts, edit report), stitched.max_move)
    allowed = Budget(max_steps)
    stitch_exact(edit stitched, places_of(stitched.model.points), touching, edit allowed)
    survey = matches.survey(stitched, edit allowed)
  }

  hairline = distances.default_distance(stitched.model)
  cracks.weld_clear(edit stitched, survey.clear, hairline, edit allowed)
  cracks.zip_all(edit stitched, edit allowed)
  cracks.weld_contested(edit stitched, hairline, edit allowed)
  pinches.weld(edit stitched, edit allowed)
}

fn stitch_exact(edit stitched: Seams, places: [u32], touching: Parts, edit allowed: Budget) {
  if not touching.fans.is_empty() {
    in_whole_parts = exact_matches(stitched, (model, corner) => touching.fan_at(model, corner))
    for found in in_whole_parts { stitched.stitch(found.one, found.other, edit allowed) }
  }

  // The caller's own numbering comes before places, since it tells parts apart where they touch.
  by_number = exact_matches(stitched, (model, corner) => start(model, corner))
  for found in by_number { stitched.stitch(found.one, found.other, edit allowed) }

  var by_place = exact_matches(stitched, (model, corner) => places[start(model, corner)])
  has_pieces = stitched.is_open.has(false)
  if has_pieces and not by_place.is_empty() {
    traced = Borders(stitched, by_place, edit allowed)
    by_place.retain(found => not traced.only_touch(found))
  }

  for found in by_place { stitched.stitch(found.one, found.other, edit allowed) }
}

// Drops each face that repeats another, whichever way it's wound. Two faces that are only at the
// same place both stay if they have neighbors of their own, since they're then two parts' walls.
fn drop_duplicates(
  edit model: Model,
  places: [u32],
  is_alone: [Bool],
  roles: [Role],
  edit report: Report,
) {
  proved require progress.is_screened(model, report)
  claim progress.is_screened(model, report)

  var order = List.filled_by(model.faces.size, at => at)
  order.sort_by_int(at => 2 * Int(roles[at]) + Int(is_alone[at]))

  var is_duplicate = List.filled(model.faces.size, false)
  var seen_vertices = Set<Triangle>(), seen_places = Set<Triangle>()
  for at in order {
    corners = model.faces[at].corners
    var is_new = seen_places.add(sorted_names(corners, vertex => places[vertex]))
    if not is_alone[at] {
      is_new = seen_vertices.add(sorted_names(corners, vertex => vertex))
    }

    is_duplicate[at] = not is_new and roles[at] is not :whole
  }

  model.drop_faces(is_duplicate, :duplicate, edit report)
}

fn sorted_names(corners: Triangle, name: fn(u32) -> u32) -> Triangle {
  var names = [name(corners[0]), name(corners[1]), name(corners[2])]
  names.sort()
  names
}

// Matches each two open edges whose corners have the same names, unless a third has them too.
fn exact_matches(stitched: Seams, name: fn(Model, Int) -> u32?) -> List<Match> {
  var open = List<Keyed>(), found = List<Match>()
  for half_edge, is_open in stitched.is_open {
    if not is_open { continue }
    from = name(stitched.model, half_edge) else continue
    to = name(stitched.model, next(half_edge)) else continue
    open.push(keyed(half_edge, from, to))
  }

  half_edges.each_edge(open, edge => {
    [one, other] = edge else return
    starts_meet = name(stitched.model, one.half_edge) == name(stitched.model, other.half_edge)
    meeting_end = 2 * other.half_edge + u32(Int(not starts_meet))
    found.push(Match { one: 2 * one.half_edge, other: meeting_end, width: 0.0 })
  })

  found
}
