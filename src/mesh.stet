// The plain values that a model is made of.

import vectors { Vec3 }

pub type Point = Vec3<F64>

// Three positions in a list of vertices, counterclockwise when seen from outside.
pub type Triangle = [u32; 3]
