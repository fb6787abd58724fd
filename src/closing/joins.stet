// Keeps track of the spans that join several rims, so that each new one can be tested against the
// model and those before it.

import graph { UnionFind }
import /src/model/edge_sets { EdgeSet, edge_keys, repeats_an_edge }
import /src/model/mesh { Triangle }
import /src/model/rims { Rim }
import /src/model/surface { Surface }
import ./obstacles { Obstacles }

// One of a span's rims, by its number in the report. A span's faces run against a rim, unless the
// rim's shell has to be turned over to agree with them.
pub data Member { rim_number: Int, is_turned: Bool }

pub type Joins {
  pub readonly surface: read Surface,
  pub readonly all: [Rim],
  pub readonly obstacles: Obstacles,
  shell_of_face: List<u32>,
  joined: EdgeSet,
  // The sets of shells' sides that spans hold together. Shell s has a front, 2s, and a back,
  // 2s + 1.
  sides: UnionFind = UnionFind(),
}

pub fn Joins.new(surface: Surface, all: [Rim]) -> Joins {
  from surface, all

  Joins {
    surface,
    all,
    obstacles: Obstacles(surface),
    shell_of_face: surface.shell_of_each_face(),
    joined: rims.edges_between(surface.model, all),
  }
}

pub fn Joins.shell_of(self, rim_number: Int) -> Int {
  @shell_of_face[@all[rim_number].first_face()]
}

pub fn Joins.vertices_of(self, members: [Member]) -> List<List<u32>> {
  members.map(member => @all[member.rim_number].vertices(@surface.model))
}

// The side of its shell that a span's front leads to.
fn Joins.side_of(self, member: Member) -> Int {
  2 * @shell_of(member.rim_number) + Int(member.is_turned)
}

// Whether a span would join some shell's front to its own back.
pub fn Joins.would_be_one_sided(edit self, members: [Member]) -> Bool {
  var fronts = Set<Int>()
  for member in members { fronts.add(@sides.find(@side_of(member))) }
  members.any(member => fronts.has(@sides.find(@side_of(member) ^ 1)))
}

// Whether a span would leave an edge with more than two faces.
pub fn Joins.would_crowd(self, members: [Member], triangles: [Triangle]) -> Bool {
  members.any(member => @all[member.rim_number].is_crowded(@surface))
    or repeats_an_edge(triangles, @joined)
}

pub fn Joins.add(edit self, members: [Member], triangles: [Triangle]) {
  for member in members {
    (first, side) = (@side_of(members[0]), @side_of(member))
    _ = @sides.union(first, side)
    _ = @sides.union(first ^ 1, side ^ 1)
  }

  for corners in triangles { @joined.extend(edge_keys(corners)) }
  @obstacles.add(triangles)
}
