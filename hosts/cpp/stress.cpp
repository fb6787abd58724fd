// Repairs large models and hostile ones, and fails if one throws, hangs or comes out wrong.
// Its argument is about how many triangles each model has.
#include <unistd.h>

#include <algorithm>
#include <chrono>
#include <cstdio>
#include <cstdlib>

#include "meshmend.hpp"
#include "shapes.hpp"

using namespace shapes;

static std::mt19937 rng(1);
static uint32_t size;

static Point anywhere() { return {100 * draw(rng), 100 * draw(rng), 100 * draw(rng)}; }

static meshmend::Repaired run(const char *name, const Mesh &mesh, std::optional<double> weld = {},
                              const std::vector<meshmend::Bridge> &bridges = {}, double speck_size = 0) {
  std::printf("%-34s %8zu triangles ", name, mesh.triangles.size());
  std::fflush(stdout);

  // The limits are many times what's needed, and far below what quadratic work would take.
  alarm(60 + size / 5'000);
  meshmend::Options options{weld, 50'000'000 + 4'000 * mesh.triangles.size(), bridges, speck_size};
  const auto start = std::chrono::steady_clock::now();
  auto repaired = meshmend::repair(mesh, options);
  const std::chrono::duration<double> took = std::chrono::steady_clock::now() - start;
  alarm(0);

  std::printf("%6.2f s  %s, %zu problems\n", took.count(),
              repaired.is_watertight ? "watertight" : "leaking", repaired.problems.size());
  if (!repaired.is_watertight && repaired.problems.empty()) std::exit(1);
  return repaired;
}

// How many of a model's shells are turned relative to the solid around them. One that has half of
// its area flipped can be taken either way.
struct Turned {
  size_t least = 0, most = 0;
};

// How far a volume may be out, as a share of it.
constexpr double roughly = 1e-3, exactly = 1e-6;

// Expects a watertight mesh of this volume, whatever its problems.
static void expect_volume(const meshmend::Repaired &repaired, double expected, double tolerance) {
  const double found = volume(repaired.mesh);
  if (repaired.is_watertight && std::abs(found / expected - 1) < tolerance) return;
  std::printf("FAILED: expected a watertight mesh of volume %g, and got %g\n", expected, found);
  std::exit(1);
}

// The same, with no problems but the warnings about shells that were turned.
static void expect_solid(const meshmend::Repaired &repaired, double expected, double tolerance, Turned turned = {}) {
  expect_volume(repaired, expected, tolerance);
  const size_t warnings = repaired.problems.size();
  bool is_as_expected = turned.least <= warnings && warnings <= turned.most;
  for (const auto &problem : repaired.problems) is_as_expected &= problem.kind == meshmend_Problem_unsure_if_hollow;
  if (is_as_expected) return;
  std::printf("FAILED: expected %zu to %zu of unsure_if_hollow, and no other problem\n", turned.least, turned.most);
  std::exit(1);
}

static void expect_to_give_up(const char *name, const Mesh &mesh) {
  for (const auto &problem : run(name, mesh).problems) {
    if (problem.kind == meshmend_Problem_checking_gave_up) return;
  }
  std::puts("FAILED: expected checking_gave_up");
  std::exit(1);
}

static void large_models() {
  const auto steps = uint32_t(std::sqrt(size / 4));
  const Mesh outer = ball({0, 0, 0}, 50, steps), inner = ball({0, 0, 0}, 45, steps);
  Mesh hollow = outer;
  add(hollow, inner);
  const double wall = volume(outer) - volume(inner);
  expect_solid(run("hollow ball", hollow), wall, roughly, {1, 1});
  expect_solid(run("  as a soup, flipped and holed", damaged(hollow, {0, 0.5, 0.01}, rng)), wall, roughly, {0, 1});
  expect_solid(run("  and cracked on every edge", damaged(hollow, {0.0002, 0.5, 0.01}, rng)), wall, roughly, {0, 1});

  Mesh foam = tetrahedron({0, 0, 0}, 1000);
  for (uint32_t i = 0; i < size / 4; i++) {
    add(foam, tetrahedron({double(i % 100), double(i / 100 % 100), double(i / 10'000)}, 0.25));
  }
  expect_solid(run("foam", foam), 8e9 / 3 - size / 4 / 24.0, roughly, {size / 4, size / 4});
  expect_solid(run("cone with no base", cone({0, 0, 900}, circle({0, 0, 0}, 900, size / 10))), M_PI * 243e6, roughly);
}

// Each long, thin side is divided its own way, and has hundreds of others within the weld.
static void model_with_t_junctions() {
  const auto outline = circle({0, 0, 0}, 10, size / 10);
  Mesh rod = cone({0, 0, 100}, circle({0, 0, 100}, 10, size / 10));
  add(rod, inside_out(cone({0, 0, 0}, outline)));
  for (size_t i = 0; i < outline.size(); i++) {
    const Point a = outline[i], b = outline[(i + 1) % outline.size()];
    for (int step = 0, steps = 2 + i % 5; step < steps; step++) {
      const double low = 100.0 * step / steps, high = 100.0 * (step + 1) / steps;
      add(rod, {{{a.x, a.y, low}, {b.x, b.y, low}, {b.x, b.y, high}, {a.x, a.y, high}}, {{0, 1, 2}, {0, 2, 3}}});
    }
  }
  expect_solid(run("rod with T-junctions, wide weld", rod, 5), volume(rod), roughly);
}

static void model_with_a_slit() {
  const uint32_t steps = size / 8;
  Mesh ring = spun({{9, 0}, {10, 0}, {10, 0.1}, {9, 0.1}, {9, 0}}, steps);
  const double whole = volume(ring);
  ring.triangles.erase(ring.triangles.begin() + 2 * steps, ring.triangles.begin() + 2 * (steps + steps * 9 / 10));
  expect_solid(run("fine ring with a slit", ring), whole, roughly);
}

static void models_of_many_parts() {
  const auto count = uint32_t(std::cbrt(size / 12));
  Mesh stack;
  for (uint32_t i = 0; i < count * count * count; i++) {
    const Point low{double(i % count), double(i / count % count), double(i / count / count)};
    add(stack, block(low, {low.x + 1, low.y + 1, low.z + 1}));
  }
  expect_solid(run("stacked cubes", stack), volume(stack), roughly);
  Mesh holed{stack.vertices, {}};
  for (size_t i = 0, lost = 0; i < stack.triangles.size(); i++) {
    if (i % 12 == 0) lost = i + rng() % 12;
    if (i != lost) holed.triangles.push_back(stack.triangles[i]);
  }
  expect_volume(run("  each with a hole", holed), volume(stack), exactly);
  std::shuffle(stack.triangles.begin(), stack.triangles.end(), rng);
  expect_solid(run("  as a shuffled soup", damaged(stack, {}, rng)), volume(stack), roughly);
  add(stack, inside_out(block({0.5, 0.5, 0.5}, {count - 0.5, count - 0.5, count - 0.5})));
  expect_volume(run("  with a hollow through them", damaged(stack, {}, rng)), volume(stack), exactly);

  const auto steps = uint32_t(std::sqrt(size / 6));
  Mesh snowman = ball({0, 0, 0}, 10, steps), cavity = ball({0, 0, 0}, 4, steps);
  for (auto &point : cavity.vertices) point.z = 3 * point.z + 4.5;
  add(snowman, ball({0, 0, 12}, 7, steps));
  add(snowman, inside_out(cavity));
  expect_volume(run("hollow snowman", snowman), volume(snowman), exactly);

  Mesh lobes{circle({0, 0, 0}, 10, size / 2), {}};
  add(lobes, {{{0, 0, -5}, {0, 0, 5}}, {}});
  for (uint32_t i = 0, low = size / 2, high = low + 1; i + 1 < size / 2; i += 2) {
    lobes.triangles.insert(lobes.triangles.end(),
                           {{low, i + 1, i}, {low, i, high}, {i, i + 1, high}, {low, high, i + 1}});
  }
  expect_volume(run("every part on one edge", lobes), volume(lobes), exactly);
}

static void hostile_models() {
  Mesh copies = tetrahedron({0, 0, 0}, 1);
  copies.triangles.assign(size, {0, 1, 2});
  run("one triangle, repeated", copies);
  run("  and nudged", damaged(copies, {1e-5, 0.5, 0}, rng));

  Mesh book{circle({0, 0, 0}, 10, size), {}};
  add(book, {{{0, 0, -5}, {0, 0, 5}}, {}});
  for (uint32_t i = 0; i < size; i++) book.triangles.push_back({size, size + 1, i});
  run("every face on one edge", book);

  Mesh tangle;
  for (uint32_t i = 0; i < 1000; i++) tangle.vertices.push_back(anywhere());
  auto corner = [] { return uint32_t(rng() % 1000); };
  for (uint32_t i = 0; i < size; i++) tangle.triangles.push_back({corner(), corner(), corner()});
  run("random triangles", tangle);
  run("  nudged, with a huge weld", damaged(tangle, {1, 0, 0}, rng), 1e9);

  Mesh onion, pile, cups;
  for (uint32_t i = 0; i < size / 4; i++) add(onion, tetrahedron({0, 0, 0}, 1 + i));
  for (uint32_t i = 0; i < size / 4; i++) add(pile, tetrahedron(anywhere(), 50 + 50 * draw(rng)));
  for (uint32_t i = 0; i < size / 64; i++) add(cups, cone(anywhere(), circle(anywhere(), 20, 64)));
  run("shells within shells", onion);
  run("overlapping shells", pile);
  run("overlapping holes", cups);

  std::vector<Point> scribble;
  for (uint32_t i = 0; i < size; i++) scribble.push_back(anywhere());
  run("a scribble for a rim", cone({0, 0, 900}, scribble));
  run("one vertex in every face, cracked", damaged(cone({0, 0, 900}, circle({0, 0, 0}, 900, size)), {1e-3, 0.5, 0}, rng));

  Mesh needles;
  for (uint32_t i = 0; i < size; i++) {
    const double from = 100 * draw(rng), to = 100 * draw(rng);
    add(needles, {{{from, 0, 0}, {to, 0, 0}, {(from + to) / 2, 1e-3 * draw(rng), 0}}, {{0, 1, 2}}});
  }
  run("T-junctions all on one line", needles);
}

// There are too many pairs to try in each of these, and the report has to say so.
static void models_that_are_slow_to_check() {
  Mesh plates, bars;
  for (uint32_t i = 0; i < size / 8; i++) {
    Mesh plate = block({0, 0, 2.0 * i}, {1e6, 1e6, 2.0 * i + 1});
    plate.triangles.resize(8);  // It has no top or bottom.
    add(plates, plate);
  }
  for (uint32_t i = 0; i < size / 12; i++) add(bars, block({double(i), 0, 0}, {double(i + size), 1, 1}));
  expect_to_give_up("patches over patches", plates);
  expect_to_give_up("edges along edges", damaged(bars, {0, 0.1, 0}, rng));
}

static Mesh tilted(Mesh mesh) {
  for (auto &p : mesh.vertices) p = {(2 * p.x - p.y + 2 * p.z) / 3, (2 * p.x + 2 * p.y - p.z) / 3, (2 * p.y - p.x + 2 * p.z) / 3};
  return mesh;
}

static void holes_of_many_rims() {
  const auto cells = uint32_t(std::sqrt(size / 16));
  expect_solid(run("plate of bores with no top", topless_plate(cells, cells)), 252.0 * cells * cells, roughly);
  expect_solid(run("  tilted and cracked", damaged(tilted(topless_plate(cells, cells)), {0.001, 0, 0}, rng)),
               252.0 * cells * cells, roughly);
  expect_solid(run("  in one row", topless_plate(size / 20, 1)), 252.0 * (size / 20), roughly);

  const uint32_t steps = size / 100;
  const double pipe = M_PI * 16e7;
  expect_solid(run("fine pipe with no top", tilted(spun({{300, 1000}, {300, 0}, {500, 0}, {500, 1000}}, steps))),
               pipe, roughly);
  expect_solid(run("  with its bore bridged", tilted(spun({{300, 0}, {500, 0}, {500, 1000}, {300, 1000}}, steps)), {}, {{0, 1}}),
               pipe, roughly);

  Mesh cones = cone({0, 0, 1100}, circle({0, 0, 1000}, 500, steps));
  add(cones, cone({0, 0, -100}, circle({0, 0, 0}, 500, steps + 7)));
  expect_solid(run("fine cones, bridged", tilted(cones), {}, {{0, 1}}), M_PI * 25e4 * (1000 + 200 / 3.0), roughly);

  Mesh bars;
  std::vector<meshmend::Bridge> joints, any_two;
  for (uint32_t i = 0; i < size / 20; i++) {
    const double x = 2 * (i % 200), y = 2 * (i / 200);
    add(bars, open_block({x, y, 0}, {x + 1, y + 1, 1}, 5));
    add(bars, open_block({x, y, 2}, {x + 1, y + 1, 3}, 4));
    joints.push_back({2 * i, 2 * i + 1});
  }
  expect_solid(run("parted bars, each bridged", bars, {}, joints), 3.0 * joints.size(), roughly);
  for (uint32_t i = 0; i < size; i++) any_two.push_back({uint32_t(rng() % (size / 10)), uint32_t(rng() % (size / 10))});
  run("  bridged at random", bars, {}, any_two);

  Mesh pipes;
  for (uint32_t i = 0; i < size / 24; i++) add(pipes, spun({{2 * i + 1, 1}, {2 * i + 1, 0}, {2 * i + 2, 0}, {2 * i + 2, 1}}, 4));
  run("pipes within pipes, with no tops", pipes);
}

static void models_with_specks() {
  auto cell = [](uint32_t i) { return Point{double(i % 100), double(i / 100 % 100), double(i / 10'000)}; };
  const Mesh model = ball({-60, 0, 0}, 50, uint32_t(std::sqrt(size / 4)));
  Mesh dusty = model;
  for (uint32_t i = 0; i < size / 7; i++) {
    Mesh speck = tetrahedron(cell(i), 0.25);
    speck.triangles.resize(1 + i % 4);
    add(dusty, speck);
  }
  expect_solid(run("ball in a cloud of specks", dusty, {}, {}, 1), volume(model), exactly);
  expect_solid(run("  as a soup", damaged(dusty, {}, rng), {}, {}, 1), volume(model), exactly);

  // Each crumb is in the boxes of many long, thin faces.
  const Mesh pipe = spun({{300, 1000}, {300, 0}, {500, 0}, {500, 1000}, {300, 1000}}, 1000);
  Mesh crumby = pipe;
  for (const Point &at : circle({0, 0, 500}, 502, 2000)) add(crumby, block(at, {at.x + 0.5, at.y + 0.5, at.z + 0.5}));
  expect_solid(run("crumbs round a tilted pipe", tilted(crumby), {}, {}, 1), volume(pipe), exactly);

  Mesh foam = tetrahedron({0, 0, 0}, 1000), bricks;
  for (uint32_t i = 0; i < size / 4; i++) add(foam, inside_out(tetrahedron(cell(i), 0.25)));
  expect_solid(run("foam of small hollows", foam, {}, {}, 1), volume(foam), exactly);
  for (uint32_t i = 0; i < size / 12; i++) {
    const Point low{cell(i).x / 16, cell(i).y / 16, cell(i).z / 16};
    add(bricks, block(low, {low.x + 0.0625, low.y + 0.0625, low.z + 0.0625}));
  }
  expect_solid(run("slab of small bricks", bricks, {}, {}, 1), volume(bricks), exactly);
}

static void hostile_specks() {
  Mesh onion, pile, cups;
  for (uint32_t i = 0; i < size / 4; i++) add(onion, tetrahedron({0, 0, 0}, 1 + i));
  for (uint32_t i = 0; i < size / 4; i++) add(pile, tetrahedron(anywhere(), 50 + 50 * draw(rng)));
  for (uint32_t i = 0; i < size / 64; i++) add(cups, cone(anywhere(), circle(anywhere(), 20, 64)));
  run("specks within specks", onion, {}, {}, 1e9);
  run("overlapping specks", pile, {}, {}, 1e9);
  run("overlapping holes, some small", cups, {}, {}, 50);
}

int main(int count, char **arguments) {
  size = count > 1 ? uint32_t(std::atol(arguments[1])) : 50'000;
  large_models();
  model_with_t_junctions();
  model_with_a_slit();
  hostile_models();
  models_of_many_parts();
  models_that_are_slow_to_check();
  holes_of_many_rims();
  models_with_specks();

  // These take seconds at any size, so they're left to slow/million.sh.
  if (count > 1) hostile_specks();
}
