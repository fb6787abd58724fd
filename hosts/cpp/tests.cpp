// Calls the built library as a printing application would.
#include <pthread.h>

#include <algorithm>
#include <chrono>
#include <cstdio>
#include <cstdlib>
#include <map>
#include <new>
#include <thread>

#include "meshmend.hpp"
#include "shapes.hpp"

using namespace shapes;
using meshmend::Error;
using meshmend::repair;

#define EXPECT(condition)                                             \
  do {                                                                \
    if (!(condition)) {                                               \
      std::printf("%s:%d: failed: %s\n", __FILE__, __LINE__, #condition); \
      std::exit(1);                                                   \
    }                                                                 \
  } while (false)

// How many more of this thread's allocations succeed before one fails. None fails if it's negative.
static thread_local int allocations_left = -1;

void *operator new(size_t size) {
  const bool must_fail = allocations_left >= 0 && allocations_left-- == 0;
  if (void *memory = must_fail ? nullptr : std::malloc(size ? size : 1)) return memory;
  throw std::bad_alloc();
}

// If these were inlined, GCC would take them for a mismatch with `new`.
[[gnu::noinline]] void operator delete(void *memory) noexcept { std::free(memory); }
[[gnu::noinline]] void operator delete(void *memory, size_t) noexcept { std::free(memory); }

// The spec's rule, counted plainly.
static bool is_watertight(const Mesh &mesh) {
  std::map<std::pair<uint32_t, uint32_t>, int> uses;
  for (const auto &t : mesh.triangles) {
    for (int side = 0; side < 3; side++) uses[{t[side], t[(side + 1) % 3]}]++;
  }
  for (const auto &[edge, count] : uses) {
    if (count != 1 || edge.first == edge.second || !uses.count({edge.second, edge.first})) return false;
  }
  return !uses.empty();
}

// Indexes by the result's numbers as an application would. `at` throws if one is out of range.
static void follow_the_numbers(const Mesh &given, const meshmend::Repaired &repaired) {
  const Mesh &mesh = repaired.mesh;
  EXPECT(repaired.twins.size() == 3 * mesh.triangles.size());
  for (uint32_t edge = 0; edge < repaired.twins.size(); edge++) {
    const uint32_t twin = repaired.twins[edge], vertex = mesh.triangles[edge / 3][edge % 3];
    EXPECT(twin == meshmend_no_twin || repaired.twins.at(twin) == edge);
    EXPECT(!repaired.is_watertight || mesh.triangles.at(twin / 3)[(twin + 1) % 3] == vertex);

    const uint32_t face_source = repaired.triangle_sources.at(edge / 3);
    EXPECT(face_source == meshmend_no_source || face_source < given.triangles.size());

    const uint32_t source = repaired.vertex_sources.at(vertex);
    if (source == meshmend_no_source) continue;
    const Point now = mesh.vertices.at(vertex), before = given.vertices.at(source);
    EXPECT(now.x == before.x && now.y == before.y && now.z == before.z);
  }
  for (const auto &rim : repaired.rims) {
    for (uint32_t vertex : rim.vertices) EXPECT(vertex < mesh.vertices.size());
  }
}

static void a_sound_model_comes_back_as_it_was() {
  const Mesh mesh = ball({0, 0, 0}, 10, 20);
  const auto repaired = repair(mesh);
  EXPECT(repaired.is_watertight && repaired.changes.empty() && repaired.problems.empty());
  EXPECT(repaired.mesh.triangles == mesh.triangles && volume(repaired.mesh) == volume(mesh));
}

static void the_report_reaches_the_caller() {
  const auto repaired = repair({{}, {{0, 1, 2}}});
  EXPECT(!repaired.is_watertight && repaired.changes.size() == 1 && repaired.problems.size() == 1);
  EXPECT(repaired.changes[0].kind == meshmend_Change_dropped_triangle);
  EXPECT(repaired.changes[0].dropped_triangle.reason == meshmend_DropReason_missing_vertex);
}

static meshmend::Problem only_warning(const meshmend::Repaired &repaired) {
  EXPECT(repaired.is_watertight && repaired.problems.size() == 1);
  return repaired.problems[0];
}

static void each_guess_reaches_the_caller(std::mt19937 &rng) {
  const auto walls = only_warning(repair(damaged(open_cubes(), {}, rng)));
  EXPECT(walls.kind == meshmend_Problem_guessed_walls && walls.guessed_walls < 20);

  const auto eye = only_warning(repair(head_with_an_eye()));
  EXPECT(eye.kind == meshmend_Problem_unsure_if_hollow && eye.unsure_if_hollow / 12 == 1);

  // The patches are triangles 20 and 21, and 22 and 23.
  const auto pair = only_warning(repair(snapped_bar(), {0.2, 0}));
  EXPECT(pair.kind == meshmend_Problem_paired_patches);
  const auto [first, second] = std::minmax(pair.paired_patches.smaller, pair.paired_patches.larger);
  EXPECT(first / 2 == 10 && second / 2 == 11);
}

static void rims_and_bridges_reach_the_caller() {
  const auto sealed = repair(lipless_cup());
  EXPECT(only_warning(sealed).kind == meshmend_Problem_paired_patches && sealed.rims.size() == 2);

  meshmend::Options options;
  options.bridges = {{0, 7}, {1, 0}};
  const auto bridged = repair(lipless_cup(), options);
  const auto refused = only_warning(bridged);
  EXPECT(refused.kind == meshmend_Problem_refused_bridge && refused.refused_bridge.place == 0);
  EXPECT(refused.refused_bridge.reason == meshmend_BridgeReason_no_such_rim);
  EXPECT(std::abs(volume(bridged.mesh) - 11396.32) < 0.005 && bridged.rims.size() == 2);
  for (size_t number : {0, 1}) {
    const auto &before = sealed.rims[number], &after = bridged.rims[number];
    EXPECT(before.vertices.size() == 24 && before.vertices == after.vertices);
    EXPECT(before.closed_by.kind == meshmend_Closure_patch && before.closed_by.patch.triangle_count == 22);
    EXPECT(after.closed_by.kind == meshmend_Closure_bridge && after.closed_by.bridge.place == 1);
    EXPECT(after.closed_by.bridge.triangle_count == 48);
  }
}

static void a_plate_with_many_bores_gets_one_patch(uint32_t cells, double expected) {
  const auto repaired = repair(topless_plate(cells, cells));
  EXPECT(repaired.is_watertight && repaired.problems.empty() && repaired.rims.size() == cells * cells + 1);
  EXPECT(std::abs(volume(repaired.mesh) - expected) < 0.005);
  auto is_a_patch = [](const meshmend::Change &change) { return change.kind == meshmend_Change_patched_hole; };
  EXPECT(std::count_if(repaired.changes.begin(), repaired.changes.end(), is_a_patch) == 1);
}

static meshmend::Options sweeping(double speck_size) {
  meshmend::Options options;
  options.speck_size = speck_size;
  return options;
}

static size_t count_swept(const meshmend::Repaired &repaired) {
  return std::count_if(repaired.changes.begin(), repaired.changes.end(), [](const meshmend::Change &change) {
    return change.kind == meshmend_Change_dropped_triangle && change.dropped_triangle.reason == meshmend_DropReason_speck;
  });
}

static void specks_are_swept_away_on_request() {
  const auto plain = repair(littered_block()), swept = repair(littered_block(), sweeping(1));
  EXPECT(!plain.is_watertight && plain.mesh.triangles.size() == 25);
  EXPECT(swept.is_watertight && swept.problems.empty() && swept.mesh.triangles.size() == 12);
  EXPECT(count_swept(swept) == 13 && swept.changes.size() == 13 + 11);
}

static void ten_thousand_crumbs_take_a_few_seconds_at_most() {
  const Mesh model = block({0, 0, 0}, {10, 10, 10});
  Mesh mesh = model;
  for (int i = 0; i < 100; i++) {
    for (int j = 0; j < 100; j++) add(mesh, block({30.0 + 2 * i, 2.0 * j, 0}, {30.5 + 2 * i, 0.5 + 2 * j, 0.5}));
  }
  const auto start = std::chrono::steady_clock::now();
  const auto repaired = repair(mesh, sweeping(1));
  EXPECT(std::chrono::steady_clock::now() - start < std::chrono::seconds(5));
  EXPECT(repaired.is_watertight && repaired.problems.empty() && count_swept(repaired) == 120'000);
  EXPECT(repaired.mesh.triangles == model.triangles && repaired.mesh.vertices.size() == 8);
}

static void a_bad_speck_size_is_an_exception(double size) {
  try {
    repair(littered_block(), sweeping(size));
    EXPECT(false);
  } catch (const Error &error) {
    EXPECT(error.kind == Error::bad_speck_size);
  }
}

static void running_out_of_memory_is_an_exception() {
  const Mesh mesh = ball({0, 0, 0}, 10, 200);
  meshmend::Options options;
  options.memory_limit = 100'000;
  try {
    repair(mesh, options);
    EXPECT(false);
  } catch (const Error &error) {
    EXPECT(error.kind == Error::out_of_memory);
  }
  EXPECT(repair(mesh).is_watertight);
}

// Each of the wrapper's own allocations fails in turn, until there are none left to fail.
static void any_failed_allocation_is_the_same_exception() {
  const Mesh mesh{{{0, 0, 0}, {1, 0, 0}, {0, 1, 0}}, {{0, 1, 2}, {0, 1, 2}}};
  for (int allowed = 0;; allowed++) {
    try {
      allocations_left = allowed;
      const auto repaired = repair(mesh);
      allocations_left = -1;
      EXPECT(allowed > 0 && repaired.changes.size() == 1 && repaired.problems.size() == 1);
      return;
    } catch (const Error &error) {
      EXPECT(error.kind == Error::out_of_memory);
    }
  }
}

static void a_bad_welding_distance_is_an_exception() {
  try {
    repair({}, {NAN, 0});
    EXPECT(false);
  } catch (const Error &error) {
    EXPECT(error.kind == Error::bad_weld_distance);
  }
}

static void a_damaged_hollow_stays_hollow(std::mt19937 &rng) {
  Mesh hollow = ball({0, 0, 0}, 20, 24);
  add(hollow, inside_out(ball({0, 0, 0}, 18, 24)));
  const auto repaired = repair(damaged(hollow, {0.002, 0.5, 0.02}, rng));
  EXPECT(repaired.is_watertight && is_watertight(repaired.mesh));
  EXPECT(std::abs(volume(repaired.mesh) / volume(hollow) - 1) < 0.01);

  // With half of each ball flipped, the inner one may count as turned relative to the outer.
  for (const auto &problem : repaired.problems) {
    EXPECT(repaired.problems.size() == 1 && problem.kind == meshmend_Problem_unsure_if_hollow);
    const Point corner = repaired.mesh.vertices[repaired.mesh.triangles.at(problem.unsure_if_hollow)[0]];
    EXPECT(std::hypot(corner.x, corner.y, corner.z) < 19);
  }
}

static void a_damaged_hinge_keeps_its_gap(std::mt19937 &rng) {
  const auto repaired = repair(damaged(hinge(0.2), {0.02, 0.5, 0}, rng), {1.0, 0});
  EXPECT(repaired.is_watertight && repaired.weld_distance == 1.0);
  for (const auto &t : repaired.mesh.triangles) {
    auto is_left = [&](int corner) { return repaired.mesh.vertices[t[corner]].x < 0; };
    EXPECT(is_left(0) == is_left(1) && is_left(1) == is_left(2));
  }
}

static void flip_a_bit(void *data, size_t size, std::mt19937 &rng) {
  static_cast<unsigned char *>(data)[rng() % size] ^= 1 << rng() % 8;
}

static void corrupt_bytes_get_a_true_verdict(std::mt19937 &rng, double speck_size = 0) {
  Mesh mesh = damaged(ball({0, 0, 0}, 20, 6), {0.001 * (rng() % 2), 0.5, 0.05}, rng);
  for (auto flips = rng() % 20; flips > 0; flips--) {
    flip_a_bit(mesh.vertices.data(), mesh.vertices.size() * sizeof(Point), rng);
    flip_a_bit(mesh.triangles.data(), mesh.triangles.size() * sizeof(meshmend::Triangle), rng);
  }
  meshmend::Options options = sweeping(speck_size);
  for (auto count = rng() % 3; count > 0; count--) options.bridges.push_back({uint32_t(rng() % 9), uint32_t(rng() % 9)});
  const auto repaired = repair(mesh, options);
  EXPECT(repaired.is_watertight == is_watertight(repaired.mesh));
  EXPECT(repaired.is_watertight || !repaired.problems.empty());
  follow_the_numbers(mesh, repaired);
}

static void threads_get_the_same_answer(std::mt19937 &rng) {
  const Mesh mesh = damaged(ball({0, 0, 0}, 20, 60), {0.002, 0.5, 0.02}, rng);
  const auto expected = repair(mesh);
  std::vector<std::thread> threads;
  for (int i = 0; i < 4; i++) {
    threads.emplace_back([&] { EXPECT(repair(mesh).mesh.triangles == expected.mesh.triangles); });
  }
  for (auto &thread : threads) thread.join();
}

// This is the stack that README.md asks for.
static void a_small_stack_is_enough() {
  pthread_attr_t attributes;
  pthread_attr_init(&attributes);
  EXPECT(pthread_attr_setstacksize(&attributes, 128 * 1024) == 0);
  auto work = [](void *) -> void * {
    std::mt19937 rng(2);
    a_damaged_hollow_stays_hollow(rng);
    rims_and_bridges_reach_the_caller();
    specks_are_swept_away_on_request();
    return nullptr;
  };
  pthread_t thread;
  EXPECT(pthread_create(&thread, &attributes, work, nullptr) == 0);
  pthread_join(thread, nullptr);
  pthread_attr_destroy(&attributes);
}

int main() {
  std::mt19937 rng(1);
  a_sound_model_comes_back_as_it_was();
  the_report_reaches_the_caller();
  running_out_of_memory_is_an_exception();
  any_failed_allocation_is_the_same_exception();
  a_bad_welding_distance_is_an_exception();
  for (int i = 0; i < 20; i++) a_damaged_hollow_stays_hollow(rng);
  for (int i = 0; i < 200; i++) a_damaged_hinge_keeps_its_gap(rng);
  for (int i = 0; i < 2000; i++) corrupt_bytes_get_a_true_verdict(rng);
  threads_get_the_same_answer(rng);
  a_small_stack_is_enough();
  each_guess_reaches_the_caller(rng);
  rims_and_bridges_reach_the_caller();
  a_plate_with_many_bores_gets_one_patch(2, 1008);
  a_plate_with_many_bores_gets_one_patch(100, 2'520'000);
  specks_are_swept_away_on_request();
  ten_thousand_crumbs_take_a_few_seconds_at_most();
  for (double size : {-1.0, double(INFINITY), double(NAN)}) a_bad_speck_size_is_an_exception(size);
  for (int i = 0; i < 2000; i++) corrupt_bytes_get_a_true_verdict(rng, /*speck_size=*/rng() % 50);
  std::puts("The C++ tests passed.");
}
