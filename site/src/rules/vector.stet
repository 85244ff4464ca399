// A position or a direction in the picture, with y pointing down.
pub data Vector { x: F64 = 0.0, y: F64 = 0.0 }
pub Vector is vector

// A step of length 1. Bearings are degrees clockwise from straight up.
pub fn Vector.toward(bearing: F64) -> Vector {
  Vector { x: bearing.to_radians().sin(), y: -bearing.to_radians().cos() }
}

pub fn Vector.bearing(self) -> F64 { @x.atan2(-@y).to_degrees() }
pub fn Vector.length(self) -> F64 { (@x * @x + @y * @y).sqrt() }
pub fn Vector.along(self, direction: Vector) -> F64 { @x * direction.x + @y * direction.y }

// The point that's `share` of the way from here to `end`.
pub fn Vector.part_way(self, end: Vector, share: F64) -> Vector { self + (end - self) * share }

expect Vector { x: 5.0 }.bearing() == 90.0
expect Vector.toward(-135.0).bearing().is_near(-135.0, 0.001)
