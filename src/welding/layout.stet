// A model that's yet to be welded, with the tables that say where its faces meet.

import /src/claims/progress
import /src/model/mesh { Model, Place, Point, place_of }
import /src/report { Report }
import ./cutting { Notch }
import ./edges { Edges }
import ./walls

pub data Layout {
  model: Model,
  // A number for each point, which is the same for all at one place.
  places: List<u32>,
  // Whether each face is alone, in that its vertex numbers don't tie it to a part.
  is_alone: List<Bool>,
  edges: Edges,
}

pub fn Layout.new(take model: Model) -> Layout {
  claim identical(result.model, model)

  places = places_of(model.points)
  Layout { is_alone: faces_alone(model, places), edges: Edges(model, places), places, model }
}

// Returns the layout of the model once it's cut at these notches.
pub fn Layout.cut_at(take self, notches: [Notch], edit report: Report) -> Layout {
  proved require progress.is_screened(@model, report)
  claim progress.is_screened(result.model, report)

  if notches.is_empty() { return self }

  // The pieces of a face share vertices, but are just as alone as it was.
  sources = @model.faces.map(face => face.source)
  model = cutting.cut_faces(take @model, notches, edit report)
  is_alone = model.faces.map(face => @is_alone[sources.partition_point(at => at < face.source)])
  places = places_of(model.points)
  Layout { is_alone, edges: Edges(model, places), places, model }
}

// Returns, for each point, the first one that's at exactly the same place.
pub fn places_of(points: [Point]) -> List<u32> {
  var firsts = Map<Place, u32>(), places = List<u32>()
  for at, point in points { places.push(firsts.get_or_insert(place_of(point), u32(at))) }
  places
}

// A face is alone if it has its vertices to itself. In a model that has both sides, all are, or the
// backs would pass for parts.
fn faces_alone(model: Model, places: [u32]) -> List<Bool> {
  if walls.are_all_mirrored(model, places) { return model.faces.map(_ => true) }

  var uses = List.filled(model.points.size, u32(0))
  for face in model.faces {
    for corner in face.corners { uses[corner] += 1 }
  }

  model.faces.map(face => face.corners.all(corner => uses[corner] == 1))
}
