// Makes shapes, damages them and measures them, for the demo and the tests.
#pragma once

#include <cmath>
#include <random>
#include <utility>

#include "meshmend.hpp"

namespace shapes {

using meshmend::Mesh;
using meshmend::Point;

inline void add_quad(Mesh &mesh, uint32_t a, uint32_t b, uint32_t c, uint32_t d) {
  mesh.triangles.push_back({a, b, c});
  mesh.triangles.push_back({a, c, d});
}

// A ball of 2 * steps * (steps - 1) triangles.
inline Mesh ball(Point center, double radius, uint32_t steps) {
  Mesh mesh;
  mesh.vertices = {{center.x, center.y, center.z + radius}, {center.x, center.y, center.z - radius}};
  auto at = [&](uint32_t ring, uint32_t step) { return 2 + (ring - 1) * steps + step % steps; };
  for (uint32_t ring = 1; ring < steps; ring++) {
    for (uint32_t step = 0; step < steps; step++) {
      const double down = M_PI * ring / steps, around = 2 * M_PI * step / steps;
      mesh.vertices.push_back({center.x + radius * std::sin(down) * std::cos(around),
                               center.y + radius * std::sin(down) * std::sin(around),
                               center.z + radius * std::cos(down)});
      if (ring == 1) mesh.triangles.push_back({0, at(ring, step), at(ring, step + 1)});
      if (ring == steps - 1) {
        mesh.triangles.push_back({1, at(ring, step + 1), at(ring, step)});
      } else {
        add_quad(mesh, at(ring, step), at(ring + 1, step), at(ring + 1, step + 1), at(ring, step + 1));
      }
    }
  }
  return mesh;
}

inline Mesh tetrahedron(Point c, double size) {
  return {{{c.x + size, c.y + size, c.z + size}, {c.x + size, c.y - size, c.z - size},
           {c.x - size, c.y + size, c.z - size}, {c.x - size, c.y - size, c.z + size}},
          {{0, 1, 2}, {0, 3, 1}, {0, 2, 3}, {1, 3, 2}}};
}

// The side of a cone on an outline, with no base.
inline Mesh cone(Point tip, const std::vector<Point> &outline) {
  Mesh mesh{outline, {}};
  const auto count = uint32_t(outline.size());
  mesh.vertices.push_back(tip);
  for (uint32_t i = 0; i < count; i++) mesh.triangles.push_back({i, (i + 1) % count, count});
  return mesh;
}

inline std::vector<Point> circle(Point center, double radius, uint32_t steps) {
  std::vector<Point> points;
  for (uint32_t i = 0; i < steps; i++) {
    const double angle = 2 * M_PI * i / steps;
    points.push_back({center.x + radius * std::cos(angle), center.y + radius * std::sin(angle), center.z});
  }
  return points;
}

inline void add(Mesh &mesh, const Mesh &part) {
  const auto shift = uint32_t(mesh.vertices.size());
  mesh.vertices.insert(mesh.vertices.end(), part.vertices.begin(), part.vertices.end());
  for (const auto &t : part.triangles) mesh.triangles.push_back({t[0] + shift, t[1] + shift, t[2] + shift});
}

inline Mesh block(Point low, Point high) {
  Mesh mesh;
  for (int i = 0; i < 8; i++) {
    mesh.vertices.push_back({i & 1 ? high.x : low.x, i & 2 ? high.y : low.y, i & 4 ? high.z : low.z});
  }
  const uint32_t sides[6][4] = {{0, 4, 6, 2}, {1, 3, 7, 5}, {0, 1, 5, 4},
                                {2, 6, 7, 3}, {0, 2, 3, 1}, {4, 5, 7, 6}};
  for (const auto &side : sides) add_quad(mesh, side[0], side[1], side[2], side[3]);
  return mesh;
}

// Turns a line of radii and heights about the z axis. It faces to the right of the way that it runs.
inline Mesh spun(const std::vector<std::pair<double, double>> &line, uint32_t steps = 24) {
  Mesh mesh;
  for (const auto &[radius, height] : line) add(mesh, {circle({0, 0, height}, radius, steps), {}});
  for (uint32_t here = 0; here + steps < mesh.vertices.size(); here++) {
    const uint32_t beside = here / steps * steps + (here + 1) % steps;
    add_quad(mesh, here, beside, beside + steps, here + steps);
  }
  return mesh;
}

// A cup that has lost its sloped lip.
inline Mesh lipless_cup() {
  Mesh mesh = spun({{0, 0}, {20, 0}, {20, 40}});
  add(mesh, spun({{18, 39.5}, {18, 2}, {0, 2}}));
  return mesh;
}

// Two cubes of 10, with a gap at x = 0.
inline Mesh hinge(double gap) {
  Mesh mesh = block({-10 - gap / 2, 0, 0}, {-gap / 2, 10, 10});
  add(mesh, block({gap / 2, 0, 0}, {10 + gap / 2, 10, 10}));
  return mesh;
}

// A block without one of its sides, which are numbered in the order -x, +x, -y, +y, -z, +z.
inline Mesh open_block(Point low, Point high, int side) {
  Mesh mesh = block(low, high);
  mesh.triangles.erase(mesh.triangles.begin() + 2 * side, mesh.triangles.begin() + 2 * side + 2);
  return mesh;
}

// Two cubes that share a wall, and have each lost a side.
inline Mesh open_cubes() {
  Mesh mesh = open_block({0, 0, 0}, {10, 10, 10}, 5);
  add(mesh, open_block({10, 0, 0}, {20, 10, 10}, 3));
  return mesh;
}

// A bar with a crack of 0.05 right round it.
inline Mesh snapped_bar() {
  Mesh mesh = open_block({0, 0, 0}, {10, 10, 20}, 5);
  add(mesh, open_block({0, 0, 20.05}, {10, 10, 40}, 4));
  return mesh;
}

// A plate that's 3 thick and has lost its top. Each cell is 10 by 10, with a bore of 4 by 4.
inline Mesh topless_plate(uint32_t columns, uint32_t rows) {
  Mesh mesh;
  auto quad = [&](Point a, Point b, Point c, Point d) { add(mesh, {{a, b, c, d}, {{0, 1, 2}, {0, 2, 3}}}); };
  auto wall = [&](Point a, Point b) { quad(a, b, {b.x, b.y, 3}, {a.x, a.y, 3}); };
  for (uint32_t cell = 0; cell < columns * rows; cell++) {
    const uint32_t column = cell % columns, row = cell / columns;
    auto corner = [&](int at, double reach) {
      return Point{10.0 * column + 5 + ((at + 1) & 2 ? reach : -reach), 10.0 * row + 5 + (at & 2 ? reach : -reach), 0};
    };
    const bool is_outside[] = {row == 0, column + 1 == columns, row + 1 == rows, column == 0};
    for (int side = 0; side < 4; side++) {
      quad(corner(side, 5), corner(side, 2), corner(side + 1, 2), corner(side + 1, 5));
      wall(corner(side + 1, 2), corner(side, 2));
      if (is_outside[side]) wall(corner(side, 5), corner(side + 1, 5));
    }
  }
  return mesh;
}

inline Mesh head_with_an_eye() {
  Mesh mesh = block({0, 0, 0}, {10, 10, 10});
  add(mesh, block({4, 4, 4}, {6, 6, 6}));
  return mesh;
}

// A block of 10, with a stray triangle and a crumb beside it.
inline Mesh littered_block() {
  Mesh mesh = block({0, 0, 0}, {10, 10, 10});
  add(mesh, {{{20, 0, 0}, {20.3, 0, 0}, {20, 0.3, 0}}, {{0, 1, 2}}});
  add(mesh, block({30, 0, 0}, {30.5, 0.5, 0.5}));
  return mesh;
}

inline Mesh inside_out(Mesh mesh) {
  for (auto &triangle : mesh.triangles) std::swap(triangle[1], triangle[2]);
  return mesh;
}

// A number from 0 to 1, which is the same with every standard library.
inline double draw(std::mt19937 &rng) { return rng() / 4294967296.0; }

struct Damage {
  double crack_width = 0, flipped_share = 0, missing_share = 0;
};

// Gives each triangle vertices of its own, as an STL file does, and then damages it at random.
inline Mesh damaged(const Mesh &mesh, Damage damage, std::mt19937 &rng) {
  Mesh soup;
  auto nudge = [&] { return (draw(rng) - 0.5) * damage.crack_width / std::sqrt(3); };
  for (auto triangle : mesh.triangles) {
    if (draw(rng) < damage.missing_share) continue;
    if (draw(rng) < damage.flipped_share) std::swap(triangle[1], triangle[2]);

    const auto first = uint32_t(soup.vertices.size());
    for (uint32_t corner : triangle) {
      const Point p = mesh.vertices[corner];
      soup.vertices.push_back({p.x + nudge(), p.y + nudge(), p.z + nudge()});
    }
    soup.triangles.push_back({first, first + 1, first + 2});
  }
  return soup;
}

inline double volume(const Mesh &mesh) {
  double total = 0;
  for (const auto &triangle : mesh.triangles) {
    const Point a = mesh.vertices[triangle[0]], b = mesh.vertices[triangle[1]],
                c = mesh.vertices[triangle[2]];
    total += a.x * (b.y * c.z - b.z * c.y) + a.y * (b.z * c.x - b.x * c.z) +
             a.z * (b.x * c.y - b.y * c.x);
  }
  return total / 6;
}

}  // namespace shapes
