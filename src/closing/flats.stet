// Plans the patches of flat holes that have several rims, such as the end of a pipe.

import /src/common/box_tree { BoxTree }
import /src/common/budget { Budget }
import /src/common/geometry { Frame, Rod }
import /src/model/half_edges { next, point_at, previous }
import /src/model/mesh { Model }
import /src/model/rims { Rim }
import /src/model/surface { Surface }
import /src/report { Problem }
import ./delaunay
import ./joins { Joins, Member }
import ./mouths { Mouths }
import ./outlines { Nest, Outline }
import ./plans { Verdict }
import ./shadows { Shadow }
import ./spans { Span }

// The first member is the outer rim.
pub data FlatHole { members: List<Member>, verdict: Verdict }

// `open` has the numbers of the rims that are still open. If it takes too long to find which are
// inside which, they're all left to be patched one by one, which refuses any that would plug a
// bore.
pub fn plan_all(
  surface: Surface,
  all: [Rim],
  open: [Int],
  distance: F64,
  max_steps: Int,
) -> List<FlatHole> {
  var measured = open.map(number => Outline(surface.model, all[number], number, distance))
  measured.sort_by(outline => outline.area)

  var allowed = Budget(max_steps)
  var groups = groups_of(surface, all, measured, edit allowed) catch _ { return [] }
  if groups.is_empty() { return [] }

  // Small holes go first, so that a huge one can't use up their share of the budget.
  groups.sort_by_int(group => group.sum(number => measured[number].points.size))

  allowed = Budget(max_steps)
  others = Mouths(surface.model, all, List.filled_by(all.size, number => number))
  var made = Joins(surface, all), found = List<FlatHole>()
  for group in groups {
    outer = measured[group[0]]
    members = group.map(number => Member {
      rim_number: measured[number].rim_number,
      is_turned: number != group[0] and must_turn(measured[number], outer),
    })

    verdict = verdict_on(outer, members, others, edit made, edit allowed) catch _ {
      :leave(:too_complex)
    }

    if verdict is :patch(triangles) { made.add(members, triangles) }
    found.push(FlatHole { members, verdict })
  }

  found
}

// A shell that a patch turns relative to its outer rim's may have been a part. Each is named once.
pub fn warnings(found: [FlatHole], surface: Surface, all: [Rim]) -> List<Problem> {
  shell_of = surface.shell_of_each_face()
  var turned = Set<u32>()
  for hole in found {
    for member in hole.members {
      if member.is_turned and hole.verdict is :patch(_) {
        turned.add(shell_of[all[member.rim_number].first_face()])
      }
    }
  }

  turned.map(shell => Problem.unsure_if_hollow(surface.shells[shell].faces[0]))
}

// The two edges of a ring run opposite ways round it, if their shells agree.
fn must_turn(inner: Outline, outer: Outline) -> Bool {
  inner.frame.normal.dot(outer.frame.normal) > 0.0
}

// Returns the numbers of each hole's outlines, with the outer one first.
fn groups_of(
  surface: Surface,
  all: [Rim],
  measured: [Outline],
  edit allowed: Budget,
) -> List<List<Int>> {
  tree = outlines.tree_of(measured)
  nests = outlines.nests_of(measured, tree, edit allowed)
  if nests.is_empty() { return [] }

  var grouping = Grouping {
    model: surface.model,
    all,
    measured,
    shell_of_face: surface.shell_of_each_face(),
    is_taken: measured.map(_ => false),
  }

  // A rim that's taken as an inner one can't be an outer one, so those inside it start afresh.
  var groups = List<List<Int>>()
  for number in reverse 0..measured.size {
    for outer, inner in grouping.share_out(nests.get(number) else continue, nests, edit allowed) {
      if not inner.any(((_, is_clear)) => is_clear) { continue }

      group = [outer] + inner.map(((other, _)) => other)
      if grouping.is_round_a_gap(group, tree, edit allowed) { continue }

      for member in group { grouping.is_taken[member] = true }
      groups.push(group)
    }
  }

  groups
}

type Grouping {
  model: read Model,
  all: [Rim],
  measured: [Outline],
  shell_of_face: List<u32>,
  // Whether each outline is in a group.
  is_taken: List<Bool>,
}

fn Grouping.shell_of(self, outline: Outline) -> u32 {
  @shell_of_face[@all[outline.rim_number].first_face()]
}

// What it costs to weigh up an outer rim and an inner one, for each edge of the inner.
const steps_per_edge = 16

// Gives each free outline of a nest at most one from each nest inside it, and says whether that one
// is clear of it.
fn Grouping.share_out(
  self,
  nest: Nest,
  nests: Map<Int, Nest>,
  edit allowed: Budget,
) -> Map<Int, List<(Int, Bool)>> {
  free = nest.own.filter(outer => not @is_taken[outer]).map(outer => {
    around = @measured[outer]
    (outer, has_a_face(@model, @all[around.rim_number], around, around, :within))
  })

  var shares = Map<Int, List<(Int, Bool)>>()
  for (largest, is_clear) in nest.inner {
    var choices = List<((Bool, Bool, F64), Int, Int)>()
    for inner in nests.get(largest)?.own else [largest] {
      own = @measured[inner]
      allowed.spend(steps_per_edge * own.points.size * free.size)

      // A hole in a face that's there is that face's own, and not an edge of a hole around it. It's
      // only paired with that face's outline, so that the rims inside it start afresh.
      is_in_a_face = has_a_face(@model, @all[own.rim_number], own, @measured[nest.own[0]], :around)
      for (outer, is_round_a_face) in free {
        around = @measured[outer]
        offset = around.offset_of(own) else continue
        is_foreign = @shell_of(own) != @shell_of(around)
        if is_in_a_face and (is_foreign or not is_round_a_face) { continue }

        doubts = (is_foreign, must_turn(own, around), offset)
        choices.push((doubts, outer, inner))
      }
    }

    choices.sort_by(choice => choice.0)
    var chosen = Set<Int>()
    for (_, outer, inner) in choices {
      if chosen.has(outer) or chosen.has(inner) { continue }

      chosen.extend([outer, inner])
      shares.get_or_insert(outer, []).push((inner, is_clear))
    }
  }

  shares
}

// Whether a group's outer rim may be the inner edge of a lost face that wasn't flat, or lost more
// than that face. Then the space inside it is a bore, and another shell there is a pin.
fn Grouping.is_round_a_gap(self, group: [Int], tree: BoxTree, edit allowed: Budget) -> Bool {
  own = @measured[group[0]]
  if group.all(member => @shell_of(@measured[member]) == @shell_of(own)) { return false }

  // Its walls lead along this frame's z.
  slope = @all[own.rim_number].lean(@model).dot(own.frame.normal)
  if slope.abs() <= least_slope { return false }
  frame = Frame(own.frame.origin, own.frame.normal * slope)

  far = own.points[0] + frame.normal * tree.bounds().diagonal()
  along_walls = Rod(own.points[0], far, own.slack)
  var near = List<Int>()
  tree.search(
    edit allowed,
    bounds => along_walls.may_hit(bounds),
    other => {
      if @measured[other].area > own.area and not @is_taken[other] { near.push(other) }
      true
    },
  )

  // That face's outer edge is round it, and has walls that lead the same way. One that's wholly
  // short of the plane leaves room for a floor, so it doesn't count.
  near.any(other => {
    around = @measured[other]
    allowed.spend(steps_per_edge * around.points.size)
    (first, last) = outlines.heights_of(around.points, frame)
    last >= -own.slack
      and (first <= own.slack or @shell_of(around) == @shell_of(own))
      and @all[around.rim_number].lean(@model).dot(frame.normal) > least_slope
      and own.fit_in(Shadow(frame, [copy around.points], edit allowed), own.tolerance, edit allowed)
        is :clear
  })
}

type Hand = within | around

// A face counts as level unless it slopes by more than this.
const least_slope = 0.05

// Whether a face along a rim lies in an outline's plane, on one hand of the rim. That outline may
// be a larger one, since a rim that's no wider than its cracks doesn't say which way it faces.
fn has_a_face(model: Model, rim: Rim, own: Outline, level: Outline, hand: Hand) -> Bool {
  is_on_the_left = (hand is :within) == (own.frame.normal.dot(level.frame.normal) > 0.0)
  up = if is_on_the_left { level.frame.normal } else { -level.frame.normal }
  rim.half_edges.any(edge => {
    along = point_at(model, next(edge)) - point_at(model, edge)
    to_apex = point_at(model, previous(edge)) - point_at(model, edge)
    width = to_apex.dot(up.cross(along).normalize_or_zero())
    width > own.tolerance and to_apex.dot(up).abs() <= min(least_slope * width, level.slack)
  })
}

fn verdict_on(
  outer: Outline,
  members: [Member],
  others: Mouths,
  edit made: Joins,
  edit allowed: Budget,
) -> Verdict {
  model = made.surface.model
  if has_a_face(model, made.all[outer.rim_number], outer, outer, :within) {
    return :leave(:blocked)
  }

  if made.would_be_one_sided(members) { return :leave(:tangled) }

  frame = outer.patch_frame()
  var loops = made.vertices_of(members)
  for at, member in members {
    if not member.is_turned { loops[at].reverse() }
  }

  triangles = delaunay.fill(loops, vertex => frame.locate(model.points[vertex]), edit allowed)
    else return :leave(:tangled)
  if made.would_crowd(members, triangles) { return :leave(:tangled) }

  if others.are_under(triangles, outer, members.map(member => member.rim_number), edit allowed) {
    return :leave(:ring_shaped)
  }

  span = Span(model, triangles, frame, outer.tolerance)
  if made.obstacles.lie_on(span, edit allowed)
      or made.obstacles.block_span(span, loops, edit allowed) {
    return :leave(:blocked)
  }

  :patch(triangles)
}
