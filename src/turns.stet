// Finds the shells that a repair turns relative to the solid around them. That makes a part into a
// hollow, or a hollow into a part, and the input can't say whether that was meant.

import ./box_tree { Bounds, BoxTree, Item }
import ./budget { Budget }
import ./cover { Cover }
import ./geometry { Facet }
import ./majority { Poll, Spot, Vote }
import ./mesh { Point }
import ./nesting { Nesting, Placement }
import ./report { Problem }

pub type Turns {
  nesting: read Nesting,
  must_turn: [Bool],
  // The farthest that welding has moved a corner.
  widest_move: F64,
  // The shells that have an inside and an outside.
  shells: BoxTree,
}

pub fn Turns.new(nesting: Nesting, must_turn: [Bool], widest_move: F64) -> Turns {
  from nesting, must_turn

  var items = List<Item>()
  for id, shell in nesting.surface.shells {
    if nesting.bulks[id].form is :closed | :open { items.push(Item { bounds: shell.bounds, id }) }
  }

  Turns { nesting, must_turn, widest_move, shells: BoxTree(items) }
}

// Looks at the closed shells that are given. `placed` has where each shell of the model lies.
pub fn Turns.warnings(self, shells: [Int], placed: [Placement], max_steps: Int) -> List<Problem> {
  var warnings = List<Problem>(), allowed = Budget(max_steps), gave_up = false
  for shell in shells {
    is_a_guess = @is_a_guess(shell, placed[shell], edit allowed) catch _ {
      gave_up = true
      continue
    }

    if is_a_guess {
      warnings.push(:unsure_if_hollow(@nesting.surface.shells[shell].faces[0]))
    }
  }

  if gave_up { warnings.push(:checking_gave_up) }
  warnings
}

// Whether most of a shell is inside material, and it's turned relative to most of that.
fn Turns.is_a_guess(self, shell: Int, placed: Placement, edit budget: Budget) -> Bool {
  if placed is :nested(around) { return @is_turned_against(shell, @solids_among(around)) }

  // A solid whose box only touches this one's can't hold any of it.
  own = @nesting.surface.shells[shell]
  inner_box = own.bounds.widened(-Cover(@nesting, shell, @widest_move).tolerance)
  near = @shells_near(inner_box, shell, edit budget)
  if not @is_turned_against(shell, near.filter(other => not @is_hollow(other))) { return false }

  model = @nesting.surface.model
  poll =
    Poll(own.faces.filter_map(face => Facet.of(model.corner_points(face))), facet => facet.area())
  poll.is_carried(spot => Vote.of(not @solids_around(spot, shell, edit budget).is_empty()))
    and poll.is_carried(spot => {
      solids = @solids_around(spot, shell, edit budget)
      if solids.is_empty() { :abstain } else { Vote.of(@is_turned_against(shell, solids)) }
    })
}

fn Turns.is_turned_against(self, shell: Int, solids: [Int]) -> Bool {
  solids.any(solid => @must_turn[solid] != @must_turn[shell])
}

// Whether a shell faces inward once it has been turned.
fn Turns.is_hollow(self, shell: Int) -> Bool {
  (@nesting.bulks[shell].volume < 0.0) != @must_turn[shell]
}

// Returns the solids whose material is on both sides of a spot on a shell. Where parts only touch,
// it's on one side.
fn Turns.solids_around(self, spot: Spot, shell: Int, edit budget: Budget) -> List<Int> {
  var solids = List<Int>()
  for height in Cover(@nesting, shell, @widest_move).both_sides() {
    found = @solids_at(spot.point + spot.normal * height, shell, edit budget)
    if found.is_empty() { return [] }
    solids.append(found)
  }

  solids
}

fn Turns.solids_at(self, point: Point, shell: Int, edit budget: Budget) -> List<Int> {
  near = @shells_near(Bounds.of([point]), shell, edit budget)
  if near.is_empty() { return [] }

  var reach = Bounds.empty()
  for other in near { reach.include(@nesting.surface.shells[other].bounds) }
  holding = Set.of(@nesting.shells_holding_within(reach, point, shell, edit budget))
  @solids_among(near.filter(other => holding.has(other)))
}

// Returns the solids that fill the space inside all these shells. Each hollow empties one of the
// largest.
fn Turns.solids_among(self, around: [Int]) -> List<Int> {
  var solids = around.filter(other => not @is_hollow(other))
  solids.sort_by(solid => @nesting.bulks[solid].size)
  for other in around {
    if @is_hollow(other) { _ = solids.pop() }
  }

  solids
}

// Returns the other shells whose boxes reach this one.
fn Turns.shells_near(self, reach: Bounds, shell: Int, edit budget: Budget) -> List<Int> {
  var near = List<Int>()
  @shells.search(
    edit budget,
    bounds => bounds.overlaps(reach),
    other => {
      if other != shell { near.push(other) }
      true
    },
  )

  near
}
