// Warns of the shells that may face the wrong way. Either where one lies leaves a doubt, or it's
// turned relative to the solid around it. That makes a part into a hollow, or a hollow into a part,
// and the input can't say whether that was meant.

import /src/claims/ranges
import /src/common/box_tree { Bounds, BoxTree, Item }
import /src/common/budget { Budget }
import /src/common/geometry { Facet }
import /src/common/majority { Poll, Spot, Vote }
import /src/model/mesh { Point }
import /src/model/surface { Surface }
import /src/report { Problem, Report }
import ./cover { Cover }
import ./facing { Turning }
import ./material
import ./nesting { Nesting, Placement }

// Looks at the shells in `order`, and names each at most once.
pub fn warn(
  nested: Nesting,
  order: [Int],
  turning: Turning,
  widest_move: F64,
  max_steps: Int,
  edit report: Report,
) {
  proved require ranges.report_fits(report, nested.surface.model.faces.size)
  claim ranges.report_fits(report, nested.surface.model.faces.size)
  claim report.adds_to(old report)

  unnamed = not_yet_named(order, nested.surface, report.problems)
  for shell in unnamed {
    if turning.is_unsure[shell] {
      report.problems.push(:unsure_if_hollow(nested.surface.shells[shell].faces[0]))
    }
  }

  // If all are turned or none is, each is what it was to the rest.
  if order.all(shell => turning.must_turn[shell] == turning.must_turn[order[0]]) { return }

  rest =
    unnamed.filter(shell => not turning.is_unsure[shell] and nested.bulks[shell].form is :closed)
  found = Turns(nested, turning.must_turn, widest_move).warnings(rest, turning.placed, max_steps)
  report.warn(found, nested.surface.model.faces.size)
}

// Leaves out the shells that a patch has had reported already.
fn not_yet_named(shells: [Int], surface: Surface, problems: [Problem]) -> List<Int> {
  named = Set.of(problems.filter_map(problem => {
    if problem is :unsure_if_hollow(face) { face } else { none }
  }))

  shells.filter(shell => not named.has(surface.shells[shell].faces[0]))
}

type Turns {
  nesting: read Nesting,
  must_turn: [Bool],
  // The farthest that welding has moved a corner.
  widest_move: F64,
  // The shells that have an inside and an outside.
  shells: BoxTree,
}

fn Turns.new(nesting: Nesting, must_turn: [Bool], widest_move: F64) -> Turns {
  from nesting, must_turn

  var items = List<Item>()
  for id, shell in nesting.surface.shells {
    if nesting.bulks[id].form is :closed | :open { items.push(Item { bounds: shell.bounds, id }) }
  }

  Turns { nesting, must_turn, widest_move, shells: BoxTree(items) }
}

// Looks at the closed shells that are given. `placed` has where each shell of the model lies.
fn Turns.warnings(self, shells: [Int], placed: [Placement], max_steps: Int) -> List<Problem> {
  var warnings = List<Problem>(), allowed = Budget(max_steps), gave_up = false
  for shell in shells {
    is_a_guess = @is_a_guess(shell, placed[shell], edit allowed) catch _ {
      gave_up = true
      continue
    }

    if is_a_guess {
      warnings.push(:unsure_if_hollow(@nesting.surface.shells[shell].faces[0]))
    }
  }

  if gave_up { warnings.push(:checking_gave_up) }
  warnings
}

// Whether most of a shell is inside material, and it's turned relative to most of that.
fn Turns.is_a_guess(self, shell: Int, placed: Placement, edit budget: Budget) -> Bool {
  bulks = @nesting.bulks
  if placed is :nested(around) {
    return @is_turned_against(shell, material.solids_filling(around, bulks, @must_turn))
  }

  // A solid whose box only touches this one's can't hold any of it.
  own = @nesting.surface.shells[shell]
  inner_box = own.bounds.widened(-Cover(@nesting, shell, @widest_move).tolerance)
  near = @shells_near(inner_box, shell, edit budget)
  near_solids = near.filter(other => not material.is_hollow(other, bulks, @must_turn))
  if not @is_turned_against(shell, near_solids) { return false }

  model = @nesting.surface.model
  poll =
    Poll(own.faces.filter_map(face => Facet.of(model.corner_points(face))), facet => facet.area())
  poll.is_carried(spot => Vote.of(not @solids_around(spot, shell, edit budget).is_empty()))
    and poll.is_carried(spot => {
      solids = @solids_around(spot, shell, edit budget)
      if solids.is_empty() { :abstain } else { Vote.of(@is_turned_against(shell, solids)) }
    })
}

fn Turns.is_turned_against(self, shell: Int, solids: [Int]) -> Bool {
  solids.any(solid => @must_turn[solid] != @must_turn[shell])
}

// Returns the solids whose material is on both sides of a spot on a shell. Where parts only touch,
// it's on one side.
fn Turns.solids_around(self, spot: Spot, shell: Int, edit budget: Budget) -> List<Int> {
  var solids = List<Int>()
  for height in Cover(@nesting, shell, @widest_move).both_sides() {
    found = @solids_at(spot.point + spot.normal * height, shell, edit budget)
    if found.is_empty() { return [] }
    solids.append(found)
  }

  solids
}

fn Turns.solids_at(self, point: Point, shell: Int, edit budget: Budget) -> List<Int> {
  near = @shells_near(Bounds.of([point]), shell, edit budget)
  if near.is_empty() { return [] }

  var reach = Bounds.empty()
  for other in near { reach.include(@nesting.surface.shells[other].bounds) }
  holding = Set.of(@nesting.shells_holding_within(reach, point, shell, edit budget))
  material.solids_filling(near.filter(other => holding.has(other)), @nesting.bulks, @must_turn)
}

// Returns the other shells whose boxes reach this one.
fn Turns.shells_near(self, reach: Bounds, shell: Int, edit budget: Budget) -> List<Int> {
  var near = List<Int>()
  @shells.search(
    edit budget,
    bounds => bounds.overlaps(reach),
    other => {
      if other != shell { near.push(other) }
      true
    },
  )

  near
}
