// Makes shapes, damages them and measures them, with none of the library's code.

import vectors { vec3 }
import /meshmend
import /src/mesh { Point, Triangle }
import /src/outcome { Repaired }

pub data Shape { vertices: List<Point>, triangles: List<Triangle> }

pub fn at(x: F64, y: F64, z: F64) -> Point { vec3(x, y, z) }

// Its sides are two triangles each, in the order -x, +x, -y, +y, -z, +z.
pub fn block(low: Point, high: Point) -> Shape {
  vertices = List.filled_by(
    8,
    corner => at(
      if corner % 2 == 0 { low.x } else { high.x },
      if corner / 2 % 2 == 0 { low.y } else { high.y },
      if corner / 4 == 0 { low.z } else { high.z },
    ),
  )

  var shape = Shape { vertices, triangles: [] }
  sides: List<[u32; 4]> = [
    [0, 4, 6, 2],
    [1, 3, 7, 5],
    [0, 1, 5, 4],
    [2, 6, 7, 3],
    [0, 2, 3, 1],
    [4, 5, 7, 6],
  ]
  for [a, b, c, d] in sides { shape.add_quad(a, b, c, d) }
  shape
}

pub fn cube(low: F64, high: F64) -> Shape { block(at(low, low, low), at(high, high, high)) }

pub fn Shape.add_quad(edit self, a: Int, b: Int, c: Int, d: Int) {
  @triangles.push([u32(a), u32(b), u32(c)])
  @triangles.push([u32(a), u32(c), u32(d)])
}

pub fn Shape.repaired(self) -> Repaired {
  meshmend.repair(@vertices, @triangles) catch _ { panic("the repair was refused") }
}
