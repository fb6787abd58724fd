// Hollows and hinges that are curved, lumpy and turned any way, drawn at random.

import graph { UnionFind }
import math { tau }
import random { Rng }
import /src/finishing/outcome { Repaired }
import /src/model/mesh { no_source }
import ./cells { Numbering, renumbered }
import ./shapes { Shape, at, coil, gridded_block, is_solid, pipe, shape_of, torus }
import ./warnings { but_for_pairs, but_for_turns }

// It lies between the balls of radius 0.6 and 1.
fn lump(edit rng: Rng) -> Shape {
  gridded_block(at(-1, -1, -1), at(1, 1, 1), [2; 6])
    .shared_by_place()
    .moved(point => point.normalize_or_zero() * (0.8 + 0.2 * rng.float()))
}

// A sound model within the ball of radius 1, with up to `depth` more shells inside each other.
fn nest(depth: Int, edit rng: Rng) -> Shape {
  (body, ring) = (lump(edit rng), torus(0.7, 0.3, 6))
  if depth == 0 {
    return if rng.chance(0.5) { body } else { ring }
  }

  inner = nest(depth - 1, edit rng).askew(edit rng)
  match rng.below(5) {
    0 => body.plus(inner.moved(point => point * 0.55).inside_out())
    1 => {
      beside = nest(0, edit rng).moved(point => point * 0.27 - at(0.3, 0, 0))
      body.plus(inner.moved(point => point * 0.27 + at(0.3, 0, 0)).plus(beside).inside_out())
    }
    // A thin wall, with something loose inside.
    2 => body
      .plus(body.moved(point => point * 0.99).inside_out())
      .plus(inner.moved(point => point / 2))
    3 => ring.plus(inner.moved(point => point * 0.2 + at(0.7, 0, 0)).inside_out())
    // What's in the eye of a hollow ring is outside it.
    else => ring.plus(torus(0.7, 0.25, 6).inside_out()).plus(inner.moved(point => point * 0.3))
  }
}

fn hollow_design(edit rng: Rng) -> Shape {
  stretch = at(10, [2.0, 10.0, 50.0][rng.below(3)], 10)
  shift = at([0.0, 100.0][rng.below(2)], 0, 0)
  nest(rng.between(1, 3), edit rng).moved(point => point * stretch + shift).askew(edit rng)
}

// Takes out a few triangles, no two of which touch.
fn Shape.pricked(self, edit rng: Rng) -> Shape {
  var on_a_rim = Set<u32>()
  @without(number => {
    is_lost = rng.chance(0.05) and not @triangles[number].any(corner => on_a_rim.has(corner))
    if is_lost { on_a_rim.extend(@triangles[number]) }
    is_lost
  })
}

fn Shape.damaged(take self, crack: F64, edit rng: Rng) -> Shape {
  if rng.chance(0.5) { self = @pricked(edit rng) }

  flipped_share = [0.0, 0.5, 1.0][rng.below(3)]
  flipped = @flipped(_ => rng.chance(flipped_share))
  if rng.chance(0.3) { flipped } else { flipped.cracked([0.0, crack][rng.below(2)], edit rng) }
}

fn expect_no_change(seed: u32) {
  var rng = random.new(seed)
  design = hollow_design(edit rng).shuffled(edit rng)
  repaired = design.repaired(if rng.chance(0.5) { none } else { 5.0 })
  expect repaired.vertices == design.vertices and repaired.triangles == design.triangles
  expect repaired.is_watertight and repaired.changes.is_empty() and repaired.problems.is_empty()
}

test "a sound model comes back exactly as it was, however its shells nest" (seed: u32) {
  expect_no_change(seed)
}

fn expect_hollows_are_kept(seed: u32) {
  var rng = random.new(seed)
  design = hollow_design(edit rng)
  given = design.damaged(1e-5, edit rng).shuffled(edit rng)
  repaired = but_for_pairs(but_for_turns(given.repaired()))
  expect is_solid(repaired, design.volume(), tolerance: 1e-5 * design.area())

  // A small shell could face the wrong way within that tolerance.
  found = shape_of(repaired).part_volumes()
  for number, volume in design.part_volumes() { expect (found[number] / volume).is_near(1, 0.01) }
}

// The signed volume of each set of triangles that vertices hold together, least first.
fn Shape.part_volumes(self) -> List<F64> {
  parts = @part_of_each_vertex()
  by_part = @triangles.group_by(triangle => parts[triangle[0]])
  by_part.map((_, triangles) => Shape { vertices: @vertices, triangles }.volume()).sorted_by(v => v)
}

fn Shape.part_of_each_vertex(self) -> List<Size> {
  var parts = UnionFind()
  for [a, b, c] in @triangles {
    _ = parts.union(a, b)
    _ = parts.union(a, c)
  }

  parts.labels(@vertices.size)
}

test "each hollow stays hollow and each solid stays solid, however they nest" (seed: u32) {
  expect_hollows_are_kept(seed)
}

fn expect_coils_hold_what_they_did(seed: u32) {
  var rng = random.new(seed)
  (bar, angle) = (coil(1.0 + 2.0 * rng.float(), 40), tau * rng.float())
  middle = at(10.5 * angle.cos(), 10.5 * angle.sin(), 0.5)
  contents = nest(rng.below(2), edit rng).moved(point => point + middle)
  var design = bar.plus(contents.inside_out())

  // The coil may itself be a hollow, with something loose in it.
  if rng.chance(0.5) {
    design = lump(edit rng).moved(point => point * 40).plus(design.inside_out())
  }

  design = design.askew(edit rng)

  is_reversed = rng.chance(0.5)
  expect design.flipped(_ => is_reversed).repaired().triangles == design.triangles
}

test "hollows and solids are kept, however many times one shell wraps them" (seed: u32) {
  expect_coils_hold_what_they_did(seed)
}

const numberings: List<Numbering> = [:loose, :patches(1), :patches(2), :patches(3), :patches(4)]

fn do_both_sides_count_once(seed: u32) -> Bool {
  var rng = random.new(seed)
  design = hollow_design(edit rng)
  var given = renumbered(design, numberings, edit rng)
    .plus(renumbered(design.inside_out(), numberings, edit rng))
  if rng.chance(0.5) { given = given.shuffled(edit rng) }

  repaired = but_for_turns(given.repaired())
  is_solid(repaired, design.volume()) and repaired.triangles.size == design.triangles.size
}

test "a model with both sides of every face comes back once, however it's numbered" (seed: u32) {
  expect do_both_sides_count_once(seed)
}

// Two halves that are at least `gap` apart, and not much more. That has to be 0.2 or less.
fn hinge_design(gap: F64, edit rng: Rng) -> (Shape, Shape) {
  match rng.below(4) {
    // A ball in a socket that closes round it.
    0 => {
      ball = lump(edit rng).moved(point => point * 10)
      socket = ball.moved(point => point * (1.0 + gap / 6)).inside_out()
      (ball, socket.plus(lump(edit rng).moved(point => point * 20)))
    }
    // A pin in a knuckle, whose ends may be flush.
    1 => {
      (steps, length) = (rng.between(6, 12), [10.0, 13.0][rng.below(2)])
      (pipe(1, 3.0 - 1.2 * gap, length, steps), pipe(3, 5, 10, steps))
    }
    // Two links of a chain.
    2 => {
      link = torus(10, 3, 8)
      (link, link.moved(point => at(point.x + 13.0 - gap, -point.z, point.y)))
    }
    // Two leaves whose facing walls are rippled alike.
    else => {
      ripples = List.filled_by(16, _ => rng.float())
      leaf = gridded_block(at(0, 0, 0), at(9, 9, 3), [3; 6]).shared_by_place().moved(point => {
        point + at(0, 0, ripples[((4.0 * point.x + point.y) / 3).round().to_int() else never])
      })

      (leaf, leaf.moved(point => point + at(0, 0, 3.0 + 1.2 * gap)))
    }
  }
}

// Whether no weld or patch leads from the first `count` triangles of the input to the rest.
fn are_apart(repaired: Repaired, count: Int) -> Bool {
  parts = shape_of(repaired).part_of_each_vertex()
  var halves = [Set<Size>(), Set<Size>()]
  for number, source in repaired.triangle_sources {
    if source != no_source {
      halves[Int(source < count)].add(parts[repaired.triangles[number][0]])
    }
  }

  not halves[0].has_any(halves[1])
}

fn expect_hinge_stays_free(seed: u32) {
  var rng = random.new(seed)
  gap = [0.2, 0.01, 1e-4][rng.below(3)]
  (one, other) = hinge_design(gap, edit rng)
  first = one.damaged(gap / 5, edit rng)
  given = first.plus(other.damaged(gap / 5, edit rng)).askew(edit rng)
  repaired = given.repaired(weld_distance: [gap / 2, 2.0 * gap, 1.0][rng.below(3)])
  expect are_apart(repaired, first.triangles.size)

  // A hole that's narrower than the welding distance may be cut and welded shut, and not patched.
  was_cut = repaired.changes.any(change => change is :cut_triangle(_))
  (design, widest_move) = (one.plus(other), if was_cut { repaired.weld_distance } else { gap / 10 })
  tolerance = widest_move * design.area()
  expect is_solid(but_for_pairs(but_for_turns(repaired)), design.volume(), tolerance)
  expect shape_of(repaired).solid_parts() == design.solid_parts()
}

test "a hinge stays free if its cracks are a fifth of its gap, whatever its shape" (seed: u32) {
  expect_hinge_stays_free(seed)
}

test "half of a hinge that's cracked all over isn't taken for two parts that touch" {
  expect_hinge_stays_free(each(16431, 37368))
}

test "a narrow hole may be welded shut" {
  expect_hinge_stays_free(5667)
  expect_hollows_are_kept(6646)
}
