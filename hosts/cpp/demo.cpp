// Damages a few models, repairs them, and prints what a printing application would show.
#include <cstdio>
#include <map>
#include <string>

#include "meshmend.hpp"
#include "shapes.hpp"

static std::string describe(const meshmend::Change &change) {
  switch (change.kind) {
    case meshmend_Change_dropped_triangle:
      return change.dropped_triangle.reason == meshmend_DropReason_speck ? "triangles swept away" : "triangles dropped";
    case meshmend_Change_dropped_vertex: return "unused vertices dropped";
    case meshmend_Change_welded_vertex: return "vertices welded";
    case meshmend_Change_split_vertex: return "vertices split";
    case meshmend_Change_cut_triangle: return "triangles cut";
    case meshmend_Change_flipped_triangle: return "triangles flipped";
    case meshmend_Change_patched_hole: return "holes patched";
    case meshmend_Change_built_bridge: return "bridges built";
  }
  return "other changes";
}

static std::string describe(const meshmend::Problem &problem) {
  auto at = [](uint32_t triangle) { return " at triangle " + std::to_string(triangle); };
  switch (problem.kind) {
    case meshmend_Problem_empty: return "no triangles";
    case meshmend_Problem_welding_gave_up: return "too many edges in one place to weld";
    case meshmend_Problem_hole: return "a hole" + at(problem.hole.triangle);
    case meshmend_Problem_open_sheet: return "a sheet with no thickness" + at(problem.open_sheet);
    case meshmend_Problem_one_sided: return "a one-sided surface" + at(problem.one_sided);
    case meshmend_Problem_crowded_edge: return "an edge with too many faces" + at(problem.crowded_edge);
    case meshmend_Problem_no_volume: return "a part with no volume" + at(problem.no_volume);
    case meshmend_Problem_unsure_if_hollow: return "a part that may be a hollow" + at(problem.unsure_if_hollow);
    case meshmend_Problem_checking_gave_up: return "too much to check for guesses";
    case meshmend_Problem_sweeping_gave_up: return "too much to check for specks";
    case meshmend_Problem_paired_patches:
      return "a patch" + at(problem.paired_patches.smaller) + " over another" + at(problem.paired_patches.larger);
    case meshmend_Problem_guessed_walls: return "guessed walls" + at(problem.guessed_walls);
    case meshmend_Problem_refused_bridge: return "bridge " + std::to_string(problem.refused_bridge.place) + " wasn't built";
  }
  return "another problem";
}

static void show(const char *name, const meshmend::Mesh &mesh, const meshmend::Options &options = {}) {
  try {
    const meshmend::Repaired repaired = meshmend::repair(mesh, options);
    std::printf("%s: %s, volume %.0f\n", name, repaired.is_watertight ? "watertight" : "not watertight",
                shapes::volume(repaired.mesh));

    std::map<std::string, size_t> counts;
    for (const auto &change : repaired.changes) counts[describe(change)]++;
    for (const auto &[what, count] : counts) std::printf("  %6zu %s\n", count, what.c_str());
    for (const auto &problem : repaired.problems) std::printf("  problem: %s\n", describe(problem).c_str());
  } catch (const meshmend::Error &error) {
    std::printf("%s: not repaired: %s\n", name, error.what());
  }
}

// The number of a rim that was closed by the patch that has this triangle.
static uint32_t rim_of(const meshmend::Repaired &repaired, uint32_t triangle) {
  for (uint32_t number = 0;; number++) {
    const meshmend::Closure closure = repaired.rims.at(number).closed_by;
    if (closure.kind == meshmend_Closure_patch && closure.patch.first_triangle <= triangle &&
        triangle < closure.patch.first_triangle + closure.patch.triangle_count) {
      return number;
    }
  }
}

// Answers each pair of patches with a bridge. An application would draw the two rims, and ask first.
static meshmend::Options with_pairs_bridged(const meshmend::Repaired &repaired) {
  meshmend::Options options;
  for (const auto &problem : repaired.problems) {
    if (problem.kind != meshmend_Problem_paired_patches) continue;
    const auto pair = problem.paired_patches;
    options.bridges.push_back({rim_of(repaired, pair.smaller), rim_of(repaired, pair.larger)});
  }
  return options;
}

int main() {
  std::mt19937 rng(1);
  const shapes::Damage damage{/*crack_width=*/0.002, /*flipped_share=*/0.3, /*missing_share=*/0.02};

  meshmend::Mesh hollow = shapes::ball({0, 0, 0}, 20, 32);
  shapes::add(hollow, shapes::inside_out(shapes::ball({0, 0, 0}, 18, 32)));
  show("A sound hollow ball", hollow);
  show("The same ball, damaged", shapes::damaged(hollow, damage, rng));

  meshmend::Options generous;
  generous.weld_distance = 0.5;
  show("A cracked hinge", shapes::damaged(shapes::hinge(0.2), {0.02, 0.3, 0}, rng), generous);
  show("Two open cubes that touch", shapes::damaged(shapes::open_cubes(), {}, rng));
  show("A head with a buried eye", shapes::head_with_an_eye());
  show("A bar with a crack round it", shapes::snapped_bar(), generous);
  show("A pipe without its top", shapes::spun({{3, 10}, {3, 0}, {5, 0}, {5, 10}}));

  const meshmend::Mesh cup = shapes::lipless_cup();
  show("A cup without its lip", cup);
  show("The same cup, with that warning answered", cup, with_pairs_bridged(meshmend::repair(cup)));

  meshmend::Options sweeping;
  sweeping.speck_size = 1;
  show("A block with a stray triangle and a crumb", shapes::littered_block());
  show("The same block, with a speck size of 1", shapes::littered_block(), sweeping);
  show("A lone triangle", {{{0, 0, 0}, {1, 0, 0}, {0, 1, 0}}, {{0, 1, 2}}});
}
