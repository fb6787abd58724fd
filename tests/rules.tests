// The rules in NOTES.md that don't depend on the design, worked out plainly from the input and the
// result. `Shape.repaired` holds every repair in the tests to them.

import graph { UnionFind }
import /src/finishing/outcome { Repaired }
import /src/model/half_edges { no_twin }
import /src/model/mesh { Point, Triangle, no_source }
import /src/report { Bridge, Change, Closure, DropReason, WeldedVertex }
import ./shapes { Shape }

pub fn expect_rules_hold(
  given: Shape,
  repaired: Repaired,
  bridges: [Bridge] = [],
  speck_size: F64 = 0.0,
) {
  var reported = Reported()
  for change in repaired.changes { reported.increment(change) }

  expect_edges_are_described(repaired)
  expect_leaks_are_explained(repaired)
  expect_vertices_are_reported(given, repaired, reported)
  expect_triangles_are_reported(given, repaired, reported)
  expect_welds_were_made(given, repaired)
  expect_patches_are_reported(repaired)
  expect_rims_are_listed(repaired)
  expect_bridges_are_answered(repaired, bridges)
  expect speck_size > 0.0 or swept(repaired).is_empty()
  expect not repaired.changes.is_empty() or not repaired.problems.any(problem => {
    problem is :guessed_walls(_) | :paired_patches(_) | :checking_gave_up
  })
}

// The triangles that were dropped as specks.
pub fn swept(repaired: Repaired) -> List<u32> {
  repaired.changes.filter_map(change => {
    :dropped_triangle(dropped) = change else return none
    if dropped.reason is :speck { dropped.triangle } else { none }
  })
}

// How many times each change is in the report.
type Reported = Map<Change, Int>

fn ends_of(repaired: Repaired, half_edge: Int) -> (u32, u32) {
  triangle = repaired.triangles[half_edge / 3]
  (triangle[half_edge % 3], triangle[(half_edge + 1) % 3])
}

fn expect_edges_are_described(repaired: Repaired) {
  var edges = Map<(u32, u32), List<u32>>()
  for half_edge in 0..3 * repaired.triangles.size {
    (from, to) = ends_of(repaired, half_edge)
    expect from != to
    edges.get_or_insert((min(from, to), max(from, to)), []).push(u32(half_edge))
  }

  var twins = List.filled(3 * repaired.triangles.size, no_twin), crowded = Set<u32>()
  for _, edge in edges {
    if edge is [one, other] {
      twins[one] = other
      twins[other] = one
    }

    if edge.size > 2 { crowded.extend(edge.map(half_edge => half_edge / 3)) }
  }

  expect repaired.twins == twins
  expect crowded.keys().sorted()
    == repaired.problems.filter_map(problem => if problem is :crowded_edge(at) { at } else { none })
}

// Each shell has to have the problems that its own edges call for, and no others.
fn expect_leaks_are_explained(repaired: Repaired) {
  var shells = UnionFind(), open_edges = Map<Int, Int>(), one_sided = Set<Int>()
  for half_edge, twin in repaired.twins {
    if twin != no_twin { _ = shells.union(half_edge / 3, twin / 3) }
  }

  shell_of = shells.labels(repaired.triangles.size)
  for half_edge, twin in repaired.twins {
    if twin == no_twin {
      open_edges.increment(shell_of[half_edge / 3])
    } else if ends_of(repaired, half_edge) == ends_of(repaired, twin) {
      one_sided.add(shell_of[half_edge / 3])
    }
  }

  is_empty = repaired.triangles.is_empty()
  expect repaired.problems.has(:empty) == is_empty
  expect repaired.is_watertight == (not is_empty and open_edges.is_empty() and one_sided.is_empty())
  expect repaired.is_watertight != repaired.problems.any(problem => problem.is_a_leak())
  for problem in repaired.problems {
    match problem {
      :hole(hole) => open_edges[shell_of[hole.triangle]] -= hole.edge_count
      :open_sheet(at) => expect open_edges.swap_remove(shell_of[at]) is not none
      :one_sided(at) => {
        expect one_sided.swap_remove(shell_of[at])
        _ = open_edges.swap_remove(shell_of[at])
      }
      :crowded_edge(at) | :no_volume(at) | :unsure_if_hollow(at) => expect at < shell_of.size
      :paired_patches(pair) => {
        expect [pair.smaller, pair.larger].all(at => repaired.triangle_sources[at] == no_source)
      }
      :guessed_walls(at) => expect repaired.triangle_sources[at] != no_source
      :empty | :welding_gave_up | :checking_gave_up | :sweeping_gave_up | :refused_bridge(_) => {}
    }
  }

  expect one_sided.is_empty() and open_edges.all((_, unexplained) => unexplained == 0)
}

fn expect_vertices_are_reported(given: Shape, repaired: Repaired, reported: Reported) {
  var copies = List.filled(given.vertices.size, 0), is_welded = copies.map(_ => false)
  expect repaired.vertex_sources.size == repaired.vertices.size
  for number, source in repaired.vertex_sources {
    expect repaired.vertices[number].is_finite()
    if source == no_source { continue }

    expect repaired.vertices[number] == given.vertices[source]
    copies[source] += 1
  }

  for change in repaired.changes {
    :welded_vertex(weld) = change else continue
    expect weld.vertex != weld.into
    expect (given.vertices[weld.into] - given.vertices[weld.vertex]).length()
      <= repaired.weld_distance
    is_welded[weld.vertex] = true
  }

  for vertex, count in copies {
    expect reported.has(:dropped_vertex(u32(vertex))) == (count == 0 and not is_welded[vertex])
    expect (reported.get(:split_vertex(u32(vertex))) else 0) == max(count - 1, 0)
  }
}

// Some triangle that had the one vertex has the other in the result.
fn expect_welds_were_made(given: Shape, repaired: Repaired) {
  var made = Set<WeldedVertex>()
  for number, source in repaired.triangle_sources {
    if source == no_source { break }
    for vertex in given.triangles[source] {
      for corner in repaired.triangles[number] {
        made.add(WeldedVertex { vertex, into: repaired.vertex_sources[corner] })
      }
    }
  }

  for change in repaired.changes {
    if change is :welded_vertex(weld) { expect made.has(weld) }
  }
}

fn expect_triangles_are_reported(given: Shape, repaired: Repaired, reported: Reported) {
  expect repaired.triangle_sources.is_sorted()

  // Each triangle's pieces, as they'd be without the flips that were reported.
  var pieces = List<List<Triangle>>.filled(given.triangles.size, [])
  for number, [a, b, c] in repaired.triangles {
    source = repaired.triangle_sources[number]
    if source == no_source { continue }
    pieces[source].push(if reported.has(:flipped_triangle(source)) { [a, c, b] } else { [a, b, c] })
  }

  var drops = List.filled(given.triangles.size, 0)
  for change in repaired.changes {
    :dropped_triangle(dropped) = change else continue
    expect could_be_dropped(given, dropped.triangle, dropped.reason)
    drops[dropped.triangle] += 1
  }

  for number, triangle in given.triangles {
    own = pieces[number]
    expect drops[number] == Int(own.is_empty())
    expect (reported.get(:flipped_triangle(u32(number))) else 0) <= min(own.size, 1)
    expect (reported.get(:cut_triangle(u32(number))) else 0) == Int(own.size > 1)
    if own.is_empty() { continue }

    var heirs = List<Heir>()
    for side, vertex in triangle {
      candidates: List<u32> = if own is [whole] { [whole[side]] } else { corners_of(own) }
      found = candidates.filter(corner => {
        into = repaired.vertex_sources[corner]
        into == vertex or reported.has(:welded_vertex(WeldedVertex { vertex, into }))
      })

      expect not found.is_empty()
      for corner in found {
        move = (repaired.vertices[corner] - given.vertices[vertex]).length()
        heirs.push(Heir { corner, move, is_sure: found.all(other => other == corner) })
      }
    }

    expect heirs.all(heir => heir.move <= repaired.weld_distance)
    if own.size > 1 {
      expect_pieces_make_up(given.corner_points(number), own, heirs, repaired)
    }
  }
}

// A vertex of the result that stands for a corner of the input. Where a cut was welded to a copy of
// that vertex, it isn't sure which is which.
data Heir { corner: u32, move: F64, is_sure: Bool }

fn corners_of(pieces: [Triangle]) -> List<u32> { pieces.flat_map(piece => copy piece[..]) }

fn could_be_dropped(given: Shape, triangle: Int, reason: DropReason) -> Bool {
  if given.triangles[triangle].any(corner => corner >= given.vertices.size) {
    return reason is :missing_vertex
  }

  [a, b, c] = given.corner_points(triangle)
  if [a, b, c].any(point => not point.is_finite() or point.max_abs_component() > F32.max_value()) {
    return reason is :bad_coordinate
  }

  if a == b or b == c or c == a { return reason is :collapsed }
  reason is :duplicate | :scrap | :speck
}

// Smaller areas than this have lost their digits.
const underflow = 1e-300

// The pieces' corners have to be near the triangle's outline, and the pieces have to cover as much
// as it did and face its way, as nearly as their moves allow.
fn expect_pieces_make_up(whole: [Point; 3], pieces: [Triangle], heirs: [Heir], repaired: Repaired) {
  [a, b, c] = whole
  rounding = 1e-12 * (a.abs() + b.abs() + c.abs()).max_abs_component()
  var moves = heirs.map(heir => heir.move), twice_area = Point.zero()
  for cut in corners_of(pieces)
      .filter(corner => not heirs.any(heir => heir.is_sure and heir.corner == corner)) {
    // It may have come from any side that's near enough.
    point = repaired.vertices[cut]
    distances = [distance_to(point, a, b), distance_to(point, b, c), distance_to(point, c, a)]
    possible = distances.filter(distance => distance <= repaired.weld_distance + rounding)
    expect not possible.is_empty()
    moves.extend(possible)
  }

  for piece in pieces {
    [p, q, r] = piece.map(corner => repaired.vertices[corner]) else never
    twice_area += (q - p).cross(r - p)
  }

  widest = moves.max_by(move => move) else never
  perimeter = (b - a).length() + (c - b).length() + (a - c).length()
  expect (twice_area - (b - a).cross(c - a)).max_abs_component()
    <= 4.0 * (widest + rounding) * perimeter + underflow
}

pub fn distance_to(point: Point, from: Point, to: Point) -> F64 {
  share = (point - from).dot(to - from) / (to - from).length_squared()
  (point - from.mix(to, if share > 0.0 { min(share, 1.0) } else { 0.0 })).length()
}

// What a change closed rims with, and its first triangle and their count.
fn run_of(change: Change) -> (Closure, Int, Int)? {
  match change {
    :patched_hole(patch) => (:patch(patch), patch.first_triangle, patch.triangle_count)
    :built_bridge(bridge) => (:bridge(bridge), bridge.first_triangle, bridge.triangle_count)
    else => none
  }
}

fn expect_patches_are_reported(repaired: Repaired) {
  var patches = List.filled(repaired.triangles.size, 0)
  for change in repaired.changes {
    (_, first, count) = run_of(change) else continue
    for at in first..first + count { patches[at] += 1 }
  }

  expect patches == repaired.triangle_sources.map(source => Int(source == no_source))
}

fn edge_of(from: u32, to: u32) -> (u32, u32) { (min(from, to), max(from, to)) }

// The sides that only one of a run of triangles has.
fn border_of(repaired: Repaired, first: Int, count: Int) -> List<(u32, u32)> {
  var uses = Map<(u32, u32), Int>()
  for half_edge in 3 * first..3 * (first + count) {
    (from, to) = ends_of(repaired, half_edge)
    uses.increment(edge_of(from, to))
  }

  uses.keys().filter(edge => uses[edge] == 1).sorted()
}

// The border of each patch or bridge is just the rims that name it, and the other rims are just the
// open edges.
fn expect_rims_are_listed(repaired: Repaired) {
  var edges = Map<Closure, List<(u32, u32)>>()
  for rim in repaired.rims {
    expect Set.of(rim.vertices).size == rim.vertices.size
    for at, from in rim.vertices {
      to = rim.vertices[(at + 1) % rim.vertices.size]
      edges.get_or_insert(rim.closed_by, []).push(edge_of(from, to))
    }
  }

  for change in repaired.changes {
    (closure, first, count) = run_of(change) else continue
    expect (edges.swap_remove(closure) else []).sorted() == border_of(repaired, first, count)
  }

  var open = List<(u32, u32)>()
  for half_edge, twin in repaired.twins {
    (from, to) = ends_of(repaired, half_edge)
    if twin == no_twin { open.push(edge_of(from, to)) }
  }

  // A one-sided shell has no rims.
  listed = edges.swap_remove(:nothing) else []
  expect edges.is_empty() and Set.of(open).has_all(Set.of(listed))
  expect listed.sorted() == open.sorted() or repaired.problems.any(found => found is :one_sided(_))
}

// Each is either built between just its two rims, with a triangle for each edge, or reported.
fn expect_bridges_are_answered(repaired: Repaired, bridges: [Bridge]) {
  var answers = bridges.map(_ => 0)
  for problem in repaired.problems {
    if problem is :refused_bridge(refused) { answers[refused.place] += 1 }
  }

  for change in repaired.changes {
    :built_bridge(built) = change else continue
    answers[built.place] += 1

    ends = [bridges[built.place].one, bridges[built.place].other].map(rim => repaired.rims[rim])
    expect repaired.rims.count(rim => rim.closed_by == :bridge(built)) == 2
    expect ends.all(rim => rim.closed_by == :bridge(built))
    expect built.triangle_count == ends.sum(rim => rim.vertices.size)
    for number in built.first_triangle..built.first_triangle + built.triangle_count {
      counts = ends.map(rim => repaired.triangles[number].count(corner => rim.vertices.has(corner)))
      expect counts.sorted() == [1, 2]
    }
  }

  expect answers.all(count => count == 1)
}
