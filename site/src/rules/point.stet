// A position or a velocity in a plane. In the storm, x is meters east and y is meters up.
pub data Point { x: F64 = 0.0, y: F64 = 0.0 }
pub Point is vector

pub fn Point.length(self) -> F64 { (@x * @x + @y * @y).sqrt() }

// The point that's this share of the way to another.
pub fn Point.toward(self, other: Point, share: F64) -> Point { self + (other - self) * share }
