// Makes shapes, damages them and measures them, for the demo and the tests.
#pragma once

#include <cmath>
#include <random>
#include <utility>

#include "meshmend.hpp"

namespace shapes {

using meshmend::Mesh;
using meshmend::Point;

inline void add_quad(Mesh &mesh, uint32_t a, uint32_t b, uint32_t c, uint32_t d) {
  mesh.triangles.push_back({a, b, c});
  mesh.triangles.push_back({a, c, d});
}

// A ball of 2 * steps * (steps - 1) triangles.
inline Mesh ball(Point center, double radius, uint32_t steps) {
  Mesh mesh;
  mesh.vertices = {{center.x, center.y, center.z + radius}, {center.x, center.y, center.z - radius}};
  auto at = [&](uint32_t ring, uint32_t step) { return 2 + (ring - 1) * steps + step % steps; };
  for (uint32_t ring = 1; ring < steps; ring++) {
    for (uint32_t step = 0; step < steps; step++) {
      const double down = M_PI * ring / steps, around = 2 * M_PI * step / steps;
      mesh.vertices.push_back({center.x + radius * std::sin(down) * std::cos(around),
                               center.y + radius * std::sin(down) * std::sin(around),
                               center.z + radius * std::cos(down)});
      if (ring == 1) mesh.triangles.push_back({0, at(ring, step), at(ring, step + 1)});
      if (ring == steps - 1) {
        mesh.triangles.push_back({1, at(ring, step + 1), at(ring, step)});
      } else {
        add_quad(mesh, at(ring, step), at(ring + 1, step), at(ring + 1, step + 1), at(ring, step + 1));
      }
    }
  }
  return mesh;
}

inline double volume(const Mesh &mesh) {
  double total = 0;
  for (const auto &triangle : mesh.triangles) {
    const Point a = mesh.vertices[triangle[0]], b = mesh.vertices[triangle[1]],
                c = mesh.vertices[triangle[2]];
    total += a.x * (b.y * c.z - b.z * c.y) + a.y * (b.z * c.x - b.x * c.z) +
             a.z * (b.x * c.y - b.y * c.x);
  }
  return total / 6;
}

}  // namespace shapes
