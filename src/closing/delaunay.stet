// Fills the flat space between some loops with a constrained Delaunay triangulation, which has no
// needless slivers. The points are rounded to a fine grid, so that each test of them is exact.

import /src/common/box_tree { Bounds, BoxTree, Item }
import /src/common/budget { Budget, Exhausted }
import /src/model/mesh { Point, Triangle }

// The space is to the left of each loop of vertices, and `point_of` gives their x and y. Returns
// none if the loops don't bound it, or if they cross or meet other than at a vertex that they
// share.
pub fn fill(loops: [List<u32>], point_of: fn(u32) -> Point, edit budget: Budget) -> List<Triangle>?
    fails Exhausted {
  var numbers = Map<u32, Int>()
  for vertices in loops {
    for vertex in vertices { _ = numbers.get_or_insert(vertex, numbers.size) }
  }

  vertices = numbers.keys()
  var net = try Net.of(vertices.map(point_of), edit budget)
  var sides = List<Int>()
  for ring in loops {
    for at, from in ring {
      sides.push(try net.add_side(numbers[from], numbers[ring[(at + 1) % ring.size]], edit budget))
    }
  }

  (try net.triangles_left_of(sides)).map(([a, b, c]) => [vertices[a], vertices[b], vertices[c]])
}

// It's as fine as it can be for the test of a circle to fit in 128 bits.
const grid_steps = 1 << 28

data Node { x: Int, y: Int }

// This is positive if the three run counterclockwise, and 0 if they're in line.
fn turn(a: Node, b: Node, c: Node) -> Int { (b.x - a.x) * (c.y - a.y) - (b.y - a.y) * (c.x - a.x) }

// Whether a node is inside the circle through three that run counterclockwise.
fn is_in_circle(node: Node, a: Node, b: Node, c: Node) -> Bool {
  var total: i128 = 0
  for (one, second, third) in [(a, b, c), (b, c, a), (c, a, b)] {
    (x, y) = (one.x - node.x, one.y - node.y)
    total += i128(x * x + y * y) * i128(turn(node, second, third))
  }

  total > 0
}

// Triangles that fill one large one, whose corners are the last three nodes. Half-edges 2n and
// 2n + 1 are twins, and keep their numbers when their edge is flipped.
type Net {
  nodes: List<Node>,
  // A half-edge that starts at each node.
  leaving: List<Int>,
  starts: List<Int> = [],
  nexts: List<Int> = [],
  // Whether each half-edge is a side of a loop, or of the large triangle's outside.
  is_side: List<Bool> = [],
}

// What it costs to test an edge, and perhaps to flip it.
const steps_per_edge = 4

// Returns none if two points are at the same node.
fn Net.of(points: [Point], edit budget: Budget) -> Net? {
  bounds = Bounds.of(points)
  size = (bounds.high - bounds.low).xy().max_abs_component()
  var nodes = points.map(point => {
    on_grid = (point - bounds.low) / size * F64(grid_steps)
    Node {
      x: on_grid.x.round().to_int_clamped(0, grid_steps),
      y: on_grid.y.round().to_int_clamped(0, grid_steps),
    }
  })

  (low, high) = (-grid_steps, 4 * grid_steps)
  nodes.extend([Node { x: low, y: low }, Node { x: high, y: low }, Node { x: low, y: high }])
  var net = Net { leaving: nodes.map(_ => 0), nodes }
  for corner in 0..3 {
    _ = net.add_edge(points.size + corner, points.size + (corner + 1) % 3)
  }

  net.link(0, 2, 4)
  net.link(5, 3, 1)
  for outside in [1, 3, 5] { net.is_side[outside] = true }

  // Each round doubles the nodes, in an order that keeps each near the last. So few edges are
  // walked over or flipped.
  order = BoxTree(List.filled_by(points.size, id => Item { bounds: Bounds.of([points[id]]), id }))
  var near = 0
  for round in reverse 0..32 {
    for at in (1 << round) - 1..points.size by 2 << round {
      near = try net.add_node(order.items[at].id, near, edit budget)
    }
  }

  net
}

fn Net.start(self, half_edge: Int) -> Node { @nodes[@starts[half_edge]] }
fn Net.end(self, half_edge: Int) -> Node { @start(half_edge ^ 1) }
fn Net.previous(self, half_edge: Int) -> Int { @nexts[@nexts[half_edge]] }

// The corner of its triangle that a half-edge doesn't have.
fn Net.apex(self, half_edge: Int) -> Node { @start(@previous(half_edge)) }

fn Net.is_fixed(self, half_edge: Int) -> Bool { @is_side[half_edge] or @is_side[half_edge ^ 1] }

fn Net.add_edge(edit self, from: Int, to: Int) -> Int {
  @starts.extend([from, to])
  @nexts.grow_by(2, 0)
  @is_side.grow_by(2, false)
  @starts.size - 2
}

// Makes three half-edges a triangle.
fn Net.link(edit self, a: Int, b: Int, c: Int) {
  for (half_edge, next) in [(a, b), (b, c), (c, a)] {
    @nexts[half_edge] = next
    @leaving[@starts[half_edge]] = half_edge
  }
}

// Makes an edge the other diagonal of its two triangles, and returns the four edges round them.
fn Net.flip(edit self, edge: Int) -> [Int; 4] {
  [a, b, c, d] = [@nexts[edge], @previous(edge), @nexts[edge ^ 1], @previous(edge ^ 1)]
  @starts[edge] = @starts[d]
  @starts[edge ^ 1] = @starts[b]
  @link(edge, b, c)
  @link(edge ^ 1, d, a)
  [a, b, c, d]
}

// Flips these edges, and then those beside them, until no triangle's circle holds a neighbor's
// apex.
fn Net.relax(edit self, take edges: List<Int>, edit budget: Budget) {
  for _ in 0..=budget.steps_left {
    edge = edges.pop() else return
    budget.spend(steps_per_edge)
    if not @is_fixed(edge)
        and is_in_circle(@apex(edge ^ 1), @start(edge), @end(edge), @apex(edge)) {
      edges.extend(@flip(edge))
    }
  }
}

// Walks from a half-edge to the triangle that holds a node, and splits that in three. Returns a
// half-edge of the node, or none if another is at its place.
fn Net.add_node(edit self, number: Int, near: Int, edit budget: Budget) -> Int? {
  node = @nodes[number]
  var sides = [near, @nexts[near], @previous(near)]
  for _ in 0..=budget.steps_left {
    budget.spend(steps_per_edge)
    way_out = sides.first_where(side => turn(@start(side), @end(side), node) < 0) else break
    sides = [way_out ^ 1, @nexts[way_out ^ 1], @previous(way_out ^ 1)]
  }

  if sides.any(side => @start(side) == node) { return none }

  // If the node is on a side, that makes a triangle with no area, which is then flipped away.
  spokes = sides.map(side => @add_edge(number, @starts[side]))
  for at, side in sides { @link(spokes[at], side, spokes[(at + 1) % 3] ^ 1) }
  @relax(sides[..], edit budget)
  @leaving[number]
}

// Gives two nodes an edge that stays, and returns its half-edge from the first. Returns none if a
// node or another such edge is in the way.
fn Net.add_side(edit self, from: Int, to: Int, edit budget: Budget) -> Int? {
  (a, b) = (@nodes[from], @nodes[to])
  var crossing = try @edges_across(from, to, edit budget), flipped = List<Int>()
  for _ in 0..=budget.steps_left {
    edge = crossing.pop_front() else break
    budget.spend(steps_per_edge)

    // One of them can always be flipped, and the others wait their turn.
    if are_parted(@start(edge), @end(edge), @apex(edge), @apex(edge ^ 1)) { _ = @flip(edge) }
    if are_parted(@start(edge), @end(edge), a, b) {
      crossing.push_back(edge)
    } else {
      flipped.push(edge)
    }
  }

  side = try @spoke_toward(from, to, edit budget)
  if @is_fixed(side) { return none }

  @is_side[side] = true
  @relax(flipped, edit budget)
  side
}

// Whether two nodes are on opposite sides of the line through two others.
fn are_parted(one: Node, other: Node, from: Node, to: Node) -> Bool {
  turn(from, to, one).sign() * turn(from, to, other).sign() < 0
}

// Returns the half-edge from one node that leads straight toward another, or is next to the right.
fn Net.spoke_toward(self, from: Int, to: Int, edit budget: Budget) -> Int? {
  (a, b) = (@nodes[from], @nodes[to])
  var spoke = @leaving[from]
  for _ in @starts {
    budget.spend(1)
    if turn(a, @end(spoke), b) >= 0 and turn(a, @apex(spoke), b) < 0 { return spoke }
    spoke = @previous(spoke) ^ 1
  }

  none
}

// Returns the edges that the line between two nodes crosses, or none if it meets a node or a side.
fn Net.edges_across(self, from: Int, to: Int, edit budget: Budget) -> Deque<Int>? {
  var crossed = Deque<Int>()
  spoke = try @spoke_toward(from, to, edit budget)
  if @starts[spoke ^ 1] == to { return crossed }

  (a, b) = (@nodes[from], @nodes[to])
  var edge = @nexts[spoke]
  for _ in @starts {
    budget.spend(steps_per_edge)
    if @is_fixed(edge) or not are_parted(@start(edge), @end(edge), a, b) { return none }

    crossed.push_back(edge)
    beyond = @apex(edge ^ 1)
    if beyond == b { return crossed }
    edge = if turn(a, b, beyond) > 0 { @nexts[edge ^ 1] } else { @previous(edge ^ 1) }
  }

  none
}

// Spreads from these sides without crossing any. Returns none if it reaches the back of one.
fn Net.triangles_left_of(self, take reached: List<Int>) -> List<[Int; 3]>? {
  var is_taken = @starts.map(_ => false), triangles = List<[Int; 3]>()
  for done in 0..@starts.size {
    first = reached.get(done) else break
    if is_taken[first] { continue }

    [a, b, c] = [first, @nexts[first], @previous(first)]
    for half_edge in [a, b, c] {
      if @is_side[half_edge ^ 1] { return none }

      is_taken[half_edge] = true
      if not @is_side[half_edge] { reached.push(half_edge ^ 1) }
    }

    triangles.push([@starts[a], @starts[b], @starts[c]])
  }

  triangles
}
