// Calls the built library as a printing application would.
#include <cstdio>
#include <cstdlib>

#include "meshmend.hpp"
#include "shapes.hpp"

using namespace shapes;
using meshmend::Error;
using meshmend::repair;

#define EXPECT(condition)                                             \
  do {                                                                \
    if (!(condition)) {                                               \
      std::printf("%s:%d: failed: %s\n", __FILE__, __LINE__, #condition); \
      std::exit(1);                                                   \
    }                                                                 \
  } while (false)

static void a_sound_model_comes_back_as_it_was() {
  const Mesh mesh = ball({0, 0, 0}, 10, 20);
  const auto repaired = repair(mesh);
  EXPECT(repaired.is_watertight && repaired.changes.empty() && repaired.problems.empty());
  EXPECT(repaired.mesh.triangles == mesh.triangles && volume(repaired.mesh) == volume(mesh));
}

static void the_report_reaches_the_caller() {
  const auto repaired = repair({{}, {{0, 1, 2}}});
  EXPECT(!repaired.is_watertight && repaired.changes.size() == 1 && repaired.problems.size() == 1);
  EXPECT(repaired.changes[0].kind == meshmend_Change_dropped_triangle);
  EXPECT(repaired.changes[0].dropped_triangle.reason == meshmend_DropReason_missing_vertex);
}

static void running_out_of_memory_is_an_exception() {
  const Mesh mesh = ball({0, 0, 0}, 10, 200);
  meshmend::Options options;
  options.memory_limit = 100'000;
  try {
    repair(mesh, options);
    EXPECT(false);
  } catch (const Error &error) {
    EXPECT(error.kind == Error::out_of_memory);
  }
  EXPECT(repair(mesh).is_watertight);
}

int main() {
  a_sound_model_comes_back_as_it_was();
  the_report_reaches_the_caller();
  running_out_of_memory_is_an_exception();
  std::puts("The C++ tests passed.");
}
