// Finds where more than two faces meet along an edge. That's by where they lie, so it goes for
// edges that a crack has parted, and for creases that share only a stretch.

import graph { UnionFind }
import /src/common/box_tree { Bounds, BoxTree, Item }
import /src/common/budget { Budget }
import /src/common/geometry { Rod }
import /src/model/half_edges { Keyed, face_of, keyed, next, no_twin }
import /src/model/mesh { Place, Point, Triangle, area_vector_of, place_of }
import /src/report { Change }

// Calls `visit` with the faces along each such edge. Returns false if the budget ran out, and then
// only the edges that have the very same ends are sure to have been visited.
pub fn visit_each(
  points: [Point],
  faces: [Triangle],
  twins: [u32],
  changes: [Change],
  max_steps: Int,
  visit: fn([Int]),
) -> Bool {
  sites = Sites(points, faces, changes)
  var allowed = Budget(max_steps), is_complete = true, joined = UnionFind()
  sites.join_near(edit joined, edit allowed) catch _ { is_complete = false }

  var stops = Map<Int, List<u32>>()
  sites.find_stops(creases(points, faces, twins), edit stops, edit allowed) catch _ {
    is_complete = false
  }

  half_edges.each_edge(sites.stretches(twins, stops, joined.labels(sites.all.size)), together => {
    if together.size == 1 { return }

    var met = List<Int>()
    for stretch in together {
      met.push(face_of(stretch.half_edge))
      if twins[stretch.half_edge] != no_twin { met.push(face_of(twins[stretch.half_edge])) }
    }

    met.retain(face => not sites.is_lost_in_a_crack(face))
    if met.size > 2 { visit(met) }
  })

  is_complete
}

// Faces whose normals have at least this product make a smooth edge. That's about 11 degrees.
const smooth = 0.98

// Returns a half-edge of each edge that's open or isn't smooth. Parts that touch nearly always meet
// at some of those, and to search along every edge would make a repair take half as long again.
fn creases(points: [Point], faces: [Triangle], twins: [u32]) -> List<Int> {
  normals =
    faces.map(([a, b, c]) => area_vector_of([points[a], points[b], points[c]]).normalize_or_zero())
  var found = List<Int>()
  for edge, twin in twins {
    if twin < edge { continue }
    if twin == no_twin or normals[face_of(edge)].dot(normals[face_of(twin)]) < smooth {
      found.push(edge)
    }
  }

  found
}

// Parts that touch may be this many times as far apart as welding has moved their corners.
const widest_parting = 3.0

// A place that has vertices.
data Site {
  point: Point,
  // How far cracks may have taken it from what it touches.
  doubt: F64 = 0.0,
  // Half of the way across its narrowest face. Nothing farther is taken to touch it, so that a
  // surface isn't found to touch itself where it has slivers.
  room: F64 = F64.infinity(),
}

fn Site.reach(self) -> F64 { min(@doubt, @room) }

type Sites { all: List<Site> = [], of_corner: List<u32> = [] }

fn Sites.new(points: [Point], faces: [Triangle], changes: [Change]) -> Sites {
  var sites = Sites {}, numbers = Map<Place, u32>(), of_point = List<u32?>.filled(points.size, none)
  for corners in faces {
    [a, b, c] = corners
    area = area_vector_of([points[a], points[b], points[c]]).length()
    for at, corner in corners {
      number =
        of_point[corner] else numbers.get_or_insert(place_of(points[corner]), u32(sites.all.size))
      if number == sites.all.size { sites.all.push(Site { point: points[corner] }) }
      of_point[corner] = number
      sites.of_corner.push(number)

      base = (points[corners[(at + 1) % 3]] - points[corners[(at + 2) % 3]]).length()
      edit site = sites.all[number]
      if area < site.room * base { site.room = area / base }
    }
  }

  for change in changes {
    :welded_vertex(weld) = change else continue
    move = (points[weld.vertex] - points[weld.into]).length()
    if move == 0.0 { continue }

    edit site = sites.all[numbers.get(place_of(points[weld.into])) else continue]
    site.doubt = max(site.doubt, widest_parting * move)
  }

  sites
}

fn Sites.tree_of(self, ids: [Int]) -> BoxTree {
  BoxTree(ids.map(id => Item { bounds: Bounds.of([@all[id].point]).widened(@all[id].reach()), id }))
}

// Joins the sites that are at one spot but for cracks.
fn Sites.join_near(self, edit joined: UnionFind, edit allowed: Budget) {
  if @all.all(site => site.reach() == 0.0) { return }

  tree = @tree_of(List.filled_by(@all.size, id => id))
  for item in tree.items {
    own = @all[item.id]
    if own.reach() == 0.0 { continue }

    tree.search(
      edit allowed,
      bounds => bounds.overlaps(item.bounds),
      other => {
        if (@all[other].point - own.point).length() <= own.reach() {
          _ = joined.union(item.id, other)
        }

        true
      },
    )
  }
}

// What it costs to keep and sort a stop.
const steps_per_stop = 128

// Finds the *stops* of each of these edges, which are the others' ends that lie partway along it.
fn Sites.find_stops(self, edges: [Int], edit stops: Map<Int, List<u32>>, edit allowed: Budget) {
  var is_an_end = List.filled(@all.size, false)
  for edge in edges {
    for corner in [edge, next(edge)] { is_an_end[@of_corner[corner]] = true }
  }

  tree = @tree_of(List.filled_by(@all.size, id => id).filter(id => is_an_end[id]))
  for edge in edges {
    found = @sites_between(@all[@of_corner[edge]], @all[@of_corner[next(edge)]], tree, edit allowed)
    allowed.spend(steps_per_stop * found.size)
    if not found.is_empty() { stops[edge] = found }
  }
}

// Returns them in order.
fn Sites.sites_between(
  self,
  from: Site,
  to: Site,
  tree: BoxTree,
  edit allowed: Budget,
) -> List<u32> {
  (line, blur) = (to.point - from.point, geometry.blur_of(from.point, to.point))
  radius = max(from.reach(), to.reach()) + blur
  (box, rod) =
    (Bounds.of([from.point, to.point]).widened(radius), Rod(from.point, to.point, radius))
  var found = List<u32>()
  tree.search(
    edit allowed,
    bounds => bounds.overlaps(box) and rod.may_hit(bounds),
    id => {
      site = @all[id]
      share = (site.point - from.point).dot(line) / line.length_squared()
      doubt = max(site.doubt, from.reach() + (to.reach() - from.reach()) * share) + blur
      is_beside = (site.point - from.point - line * share).length() < min(doubt, site.room)
      if is_beside and doubt < min(share, 1.0 - share) * line.length() { found.push(u32(id)) }
      true
    },
  )

  found.sort_by(id => (@all[id].point - from.point).dot(line))
  found
}

// Divides each edge at its stops, so that edges which overlap have a stretch with the same ends.
// `spots` has a number for each site, which is the same for those that were joined.
fn Sites.stretches(self, twins: [u32], stops: Map<Int, List<u32>>, spots: [Size]) -> List<Keyed> {
  var found = List<Keyed>()
  for edge, twin in twins {
    if twin < edge { continue }

    (from, to) = (@of_corner[edge], @of_corner[next(edge)])
    between = stops.get(edge) else {
      found.push(keyed(edge, u32(spots[from]), u32(spots[to])))
      continue
    }

    var last = from
    for site in between + [to] {
      if @are_well_apart(last, site) { found.push(keyed(edge, u32(spots[last]), u32(spots[site]))) }
      last = site
    }
  }

  found
}

// Edges that only meet end to end can seem to share a stretch about as long as a crack is wide.
fn Sites.are_well_apart(self, one: Int, other: Int) -> Bool {
  (from, to) = (@all[one], @all[other])
  doubt = max(from.doubt, to.doubt) + geometry.blur_of(from.point, to.point)
  (to.point - from.point).length() > 8.0 * doubt
}

// Whether a face is so thin that the cracks at its corners could have held it.
fn Sites.is_lost_in_a_crack(self, face: Int) -> Bool {
  [a, b, c] = [0, 1, 2].map(corner => @all[@of_corner[3 * face + corner]]) else never
  doubt = max(a.doubt, max(b.doubt, c.doubt))
  [b.point - a.point, c.point - b.point, a.point - c.point].any(side => {
    2.0 * area_vector_of([a.point, b.point, c.point]).length() < doubt * side.length()
  })
}
