// The C++ interface of meshmend. It wraps the generated meshmend.h, which documents each kind of
// change and problem, so that a repair that can't finish is an exception and never an abort.
#pragma once

#include <array>
#include <cstdint>
#include <new>
#include <optional>
#include <stdexcept>
#include <string>
#include <vector>

// Without this, GCC warns about each class of the application's that holds one of the library's types.
#ifndef STET_HIDES_NOTHING
#define STET_HIDES_NOTHING
#endif
#include "meshmend.h"

namespace meshmend {

using Point = meshmend_Vec3F64;
using Triangle = std::array<uint32_t, 3>;  // Counterclockwise, seen from outside.
using Change = meshmend_Change;
using Problem = meshmend_Problem;
using Bridge = meshmend_Bridge;  // The numbers of two rims in `Repaired::rims`.
using Closure = meshmend_Closure;

struct Mesh {
  std::vector<Point> vertices;
  std::vector<Triangle> triangles;
};

struct Options {
  // The widest crack to weld, in the model's units. Keep it below the narrowest gap in the design.
  // By default it's chosen from the model's size.
  std::optional<double> weld_distance;
  // The most bytes that the library may allocate for this repair, or 0 for no limit.
  size_t memory_limit = 0;
  // The bands to build between rims, in order. Any that can't be built is reported.
  std::vector<Bridge> bridges = {};
  // A loose piece is dropped if it measures less than this along each axis, in the model's units.
  double speck_size = 0;
};

// A loop of open edges that was left for patching.
struct Rim {
  std::vector<uint32_t> vertices;  // In order round it, by their numbers in the result.
  Closure closed_by;               // Nothing, a patch or a bridge.
};

struct Repaired {
  Mesh mesh;
  // Half-edge 3t + k starts at corner k of triangle t. This has the other half-edge on each one's
  // edge, or meshmend_no_twin.
  std::vector<uint32_t> twins;
  // The input's number for each vertex and triangle, or meshmend_no_source for a new one.
  std::vector<uint32_t> vertex_sources, triangle_sources;
  bool is_watertight = false;
  double weld_distance = 0;  // The one that was used. No corner was moved farther.
  std::vector<Change> changes;
  std::vector<Problem> problems;
  // The same mesh, welding distance and speck size always give the same rims, whatever the bridges.
  std::vector<Rim> rims;
};

// The repair didn't finish. All of its memory has been freed, and the library can be called again.
struct Error : std::runtime_error {
  enum Kind { too_large, bad_weld_distance, out_of_memory, internal, bad_speck_size } kind;
  Error(Kind kind, const std::string &message) : std::runtime_error(message), kind(kind) {}
};

namespace detail {

// Owns all that one call allocates, including its result.
struct Heap {
  meshmend_Heap heap{};
  Heap() = default;
  Heap(const Heap &) = delete;
  Heap &operator=(const Heap &) = delete;
  ~Heap() { meshmend_free_heap(&heap); }
};

template <class List>
auto to_vector(const List &list) {
  return std::vector(list.data, list.data + list.size);
}

}  // namespace detail

// Repairs a mesh, which may hold any numbers at all. Several threads may call this at once.
inline Repaired repair(const Mesh &mesh, const Options &options = {}) try {
  static_assert(sizeof(Triangle) == sizeof(meshmend_U32Array3));
  const auto *triangles = reinterpret_cast<const meshmend_U32Array3 *>(mesh.triangles.data());

  meshmend_Options settings{};
  settings.weld_distance = {options.weld_distance.has_value(), options.weld_distance.value_or(0)};
  // A list with no capacity is only read, and stays the caller's.
  settings.bridges = {const_cast<Bridge *>(options.bridges.data()), options.bridges.size(), 0};
  settings.speck_size = options.speck_size;

  detail::Heap owner;
  owner.heap.limit = options.memory_limit;
  meshmend_RepairedOrRefusal answer;
  const meshmend_TryStatus status =
      meshmend_try_repair(&owner.heap, {mesh.vertices.data(), mesh.vertices.size()},
                          {triangles, mesh.triangles.size()}, &settings, &answer);

  if (status == meshmend_OUT_OF_MEMORY) throw std::bad_alloc();
  if (status != meshmend_RETURNED) throw Error(Error::internal, meshmend_stopped());
  if (answer.kind == meshmend_RepairedOrRefusal_failed) {
    if (answer.failed == meshmend_Refusal_bad_weld_distance) {
      throw Error(Error::bad_weld_distance, "the welding distance must be finite, and not negative");
    }
    if (answer.failed == meshmend_Refusal_bad_speck_size) {
      throw Error(Error::bad_speck_size, "the speck size must be finite, and not negative");
    }
    throw Error(Error::too_large, "more than meshmend_max_count vertices or triangles");
  }

  const meshmend_Repaired &made = answer.ok;
  Repaired repaired;
  repaired.mesh.vertices = detail::to_vector(made.vertices);
  repaired.mesh.triangles.reserve(made.triangles.size);
  for (size_t i = 0; i < made.triangles.size; i++) {
    const uint32_t *corners = made.triangles.data[i].data;
    repaired.mesh.triangles.push_back({corners[0], corners[1], corners[2]});
  }
  repaired.twins = detail::to_vector(made.twins);
  repaired.vertex_sources = detail::to_vector(made.vertex_sources);
  repaired.triangle_sources = detail::to_vector(made.triangle_sources);
  repaired.is_watertight = made.is_watertight;
  repaired.weld_distance = made.weld_distance;
  repaired.changes = detail::to_vector(made.changes);
  repaired.problems = detail::to_vector(made.problems);
  repaired.rims.reserve(made.rims.size);
  for (size_t i = 0; i < made.rims.size; i++) {
    repaired.rims.push_back({detail::to_vector(made.rims.data[i].vertices), made.rims.data[i].closed_by});
  }
  return repaired;
} catch (const std::bad_alloc &) {
  // The heap has been freed by now, which leaves room for the message.
  throw Error(Error::out_of_memory, "out of memory");
}

}  // namespace meshmend
