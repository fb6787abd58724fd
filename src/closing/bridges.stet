// Plans the bridges that the caller asks for, and says why any can't be built.

import /src/common/box_tree { Bounds }
import /src/common/budget { Budget }
import /src/common/geometry { Frame }
import /src/model/mesh { Model, Point, Triangle, area_vector_of_loop }
import /src/model/rims { Rim }
import /src/model/surface { Surface }
import /src/report { Bridge, BridgeReason }
import ./bands { Band }
import ./joins { Joins, Member }
import ./spans { Span }

pub type Answer = build(List<Triangle>) | refuse(BridgeReason)

// Returns an answer for each bridge.
pub fn plan_all(
  surface: Surface,
  all: [Rim],
  asked: [Bridge],
  distance: F64,
  max_steps: Int,
) -> List<Answer> {
  claim result.size == asked.size

  if asked.is_empty() { return [] }

  var made = Joins(surface, all), is_closed = all.map(_ => false), steps_left = max_steps
  var answers = List<Answer>(), refused = Map<(u32, u32), BridgeReason>()
  for bridge in asked {
    ends = (min(bridge.one, bridge.other), max(bridge.one, bridge.other))
    if (plain_refusal(ends, is_closed) else refused.get(ends)) is some(reason) {
      answers.push(:refuse(reason))
      continue
    }

    // One that takes too long leaves some steps for the rest.
    var allowed = Budget(steps_left / 2)
    steps_left -= allowed.steps_left
    answer = try_out(ends, distance, edit made, edit allowed) catch _ { :refuse(:too_complex) }
    steps_left += allowed.steps_left

    match answer {
      :build(_) => for rim_number in [ends.0, ends.1] { is_closed[rim_number] = true }
      :refuse(reason) => refused[ends] = reason
    }

    answers.push(answer)
  }

  answers
}

// The lower number comes first.
fn plain_refusal(ends: (u32, u32), is_closed: [Bool]) -> BridgeReason? {
  if ends.1 >= is_closed.size { return :no_such_rim }
  if ends.0 == ends.1 { return :same_rim }
  if is_closed[ends.0] or is_closed[ends.1] { return :already_closed }
  none
}

// What it costs to measure a band, for each of its triangles.
const steps_per_triangle = 64

// Adds the bridge to `made` if it can be built.
fn try_out(ends: (u32, u32), distance: F64, edit made: Joins, edit allowed: Budget) -> Answer {
  model = made.surface.model
  (first, second) = (made.all[ends.0], made.all[ends.1])
  allowed.spend(steps_per_triangle * (first.half_edges.size + second.half_edges.size))

  (one, other) = (first.vertices(model), second.vertices(model))
  if Set.of(one).has_any(Set.of(other)) { return :refuse(:shared_vertex) }
  if first.is_crowded(made.surface) or second.is_crowded(made.surface) { return :refuse(:tangled) }

  crossing = Crossing(first.points(model), second.points(model), distance)
  band = crossing.band(model, one, other, edit allowed) else return :refuse(:cuts_itself)
  members = [
    Member { rim_number: ends.0, is_turned: false },
    Member { rim_number: ends.1, is_turned: band.is_turned },
  ]
  if made.would_be_one_sided(members) { return :refuse(:one_sided) }
  if made.would_crowd(members, band.triangles) { return :refuse(:tangled) }
  if made.obstacles.block_span(crossing.span(model, band), [one, other], edit allowed) {
    return :refuse(:blocked)
  }

  made.add(members, band.triangles)
  :build(band.triangles)
}

// Where a bridge would go.
data Crossing { frame: Frame, tolerance: F64 }

fn Crossing.new(one: [Point], other: [Point], distance: F64) -> Crossing {
  size = min(Bounds.of(one).diagonal(), Bounds.of(other).diagonal())
  origin = bands.middle_of(one)
  axis = bands.middle_of(other) - origin
  Crossing {
    frame: Frame(origin, if axis.length() > size / 100 { axis } else { area_vector_of_loop(one) }),
    tolerance: geometry.tolerance_at(size, distance),
  }
}

fn Crossing.span(self, model: Model, band: Band) -> Span {
  Span(model, band.triangles, @frame, @tolerance)
}

// Returns the best band that doesn't cut itself, if there's one.
fn Crossing.band(self, model: Model, one: [u32], other: [u32], edit allowed: Budget) -> Band? {
  if bands.matching(model.points, one, other) is some(wall) {
    if not @span(model, wall).cuts_itself(edit allowed) { return wall }
  }

  var choices: List<Band> = [bands.best(model.points, one, other, :smooth, edit allowed)]
  if bands.suits(choices[0], model.points, one, other) {
    smooth = choices.remove(0)
    if not @span(model, smooth).cuts_itself(edit allowed) { return smooth }
  }

  choices.insert(0, bands.best(model.points, one, other, :direct, edit allowed))
  choices.first_where(band => not @span(model, band).cuts_itself(edit allowed))
}
